// Reads the report as its user would, and checks what it says against the model.
import ../models/acceptance { Accepted }
import ../models/convention { Convention, judged_part }
import ../models/facts { Named }
import ../models/repeats
import ./harness { place_of }

// `details` has the indented lines, beginning with the statement.
type Printed { place: Text, label: Text, name: Text, details: List<Text> }

fn Printed.after(self, start: Str) -> Text? {
  @details.filter_map(line => "{try line.strip_prefix(start)}").first()
}

fn read_report(text: Str) -> List<Printed> {
  text.split_text("\n\n").filter_map(block => {
    lines = block.lines()
    [place, label, name] = lines[0].split_text(": ").list() else return none
    Printed { place, label, name, details: lines[1..].map(line => "{line.trim()}") }
  })
}

// Splits a statement at the arrows that are outside all parentheses.
fn top_parts(statement: Str) -> List<Text> {
  var parts = List<Text>()
  for piece in statement.split_text(" -> ") {
    if edit parts.last() is some(open) and open.count("(") > open.count(")") {
      open.add(" -> {piece}")
    } else {
      parts.push(piece)
    }
  }

  parts
}

// Does to a duplicate's printed statement what its finding says, which has to give the original's.
fn expect_same_text(finding: Printed) {
  var renaming = Map<Text, Text>()
  if finding.after("after renaming ") is some(pairs) {
    for pair in pairs.split_text(", ") {
      [from, "to", to] = pair.words().list() else panic("a pair is two names")
      expect not renaming.has(from) and not renaming.values().has(to)
      renaming[from] = to
    }
  }

  var renamed = "", sources = Map<Text, Text>()
  for chunk in finding.details[0].bytes.chunks_by(
    byte => byte is ' ' | '(' | ')' | ',' | '~' | '-'
  ) {
    word = chunk.utf8_lossy()
    new_word = renaming.get(word) else word
    expect sources.get_or_insert(new_word, word) == word
    renamed.add(new_word)
  }

  parts = top_parts(renamed)
  var reordered = copy parts
  if finding.after("with its assumptions in the order ") is some(order) {
    places = order.split_text(", ").map(number => number.to_int() else panic("it's a number"))
    expect places.sorted() == List.filled_by(parts.size - 1, at => at + 1)
    for at, place in places { reordered[place - 1] = parts[at] }
  }

  expect reordered.join(" -> ") == finding.details[2]
}

table kind_of(label: Str) -> Str? {
  "misleading name" => "misleading"
  "swapped variant" => "swapped"
  "unjudged name"   => "unjudged"
  "duplicate"       => "duplicate"
  else              => none
}

fn accepts(entry: Accepted, lemma: Named, label: Str) -> Bool {
  kind_of(label) == entry.kind and entry.covers(lemma)
}

fn summary_of(lemma_count: Int, findings: [Printed], accepted_count: Int) -> Text {
  labels = [
    "misleading name", "swapped variant", "reused name", "unjudged name", "duplicate",
    "unused entry",
  ]
  counts = labels.filter_map(label => {
    count = findings.count(finding => finding.label == label)
    noun = "{label}{if count == 1 { "" } else { "s" }}".replace("entrys", "entries")
    if count == 0 { none } else { "{count} {noun}" }
  })

  outcome = if counts.is_empty() { "nothing to report" } else { counts.join(", ") }
  remark = if accepted_count == 0 { "" } else { " ({accepted_count} accepted)" }
  "Checked {lemma_count} lemmas: {outcome}{remark}."
}

// `hidden` has the lemma and the label of each finding that's accepted. The entries are in the file
// ok, one on each line.
fn expect_unused_last(
  findings: [Printed],
  named: [Named],
  entries: [Accepted],
  hidden: [(Int, Text)],
) {
  var expected = List<Text>()
  for number, entry in entries {
    if hidden.any(((at, label)) => accepts(entry, named[at], label)) { continue }
    reason = if named.any(lemma => entry.covers(lemma)) {
      "the lemma has no such finding"
    } else if named.any(lemma => lemma.name == entry.named.name) {
      "no lemma with this name has this statement"
    } else {
      "no lemma has this name"
    }

    expected.push("ok:{number + 1} unused entry {entry.named.name} {reason}")
  }

  start = findings.find_where(finding => finding.place.starts_with("ok:")) else findings.size
  expect findings[start..].map(
    each => "{each.place} {each.label} {each.name} {each.details[1..].join("\n")}"
  ) == expected
}

pub fn expect_true_report(
  named: [Named],
  model: Convention,
  report: Str,
  entries: [Accepted] = [],
) {
  findings = read_report(report)
  var used = named.map(lemma => lemma.name), hidden = List<(Int, Text)>()
  for at, lemma in named {
    own = findings.filter(finding => finding.place == place_of(at))
    all_names = model.names(lemma.fact)
    verdict = model.verdict(judged_part(lemma.name), lemma.fact, all_names)
    var found = List<Text>(), labels = List<Text>()
    if verdict.sort().label is some(label) { found.push(label) }
    if used[..at].has(lemma.name) { found.push("reused name") }
    original = repeats.original_of(at, named, entries)
    if original is not none { found.push("duplicate") }
    for label in found {
      is_accepted = entries.any(entry => accepts(entry, lemma, label))
      if is_accepted { hidden.push((at, label)) } else { labels.push(label) }
    }

    needs_name = labels.any(label => label != "duplicate") and not found.has("unjudged name")
    expect own.map(finding => finding.label) == labels
    expect own.all(finding => finding.name == lemma.name)
    expect own.filter_map(finding => finding.after("the name is already used at ")).first()
      == used[..at].find(lemma.name).map(first => place_of(first))

    for line in own.flat_map(finding => finding.details) {
      (quoted, some(place)) = line.cut_text("` is taken at ") else continue
      owner = used[..named.size].find(quoted[1..]) else panic("a name that's taken is a lemma's")
      expect place.cut(',').0 == place_of(owner)
    }

    suggestions = own.filter_map(finding => finding.after("suggested name: "))
    expect suggestions.size == if needs_name { 1 } else { 0 }
    for suggestion in suggestions {
      expect model.verdict(judged_part(suggestion), lemma.fact, all_names) is :passes
      expect not used.has(suggestion)
      used.push(suggestion)
    }

    if original is some(first) and labels.has("duplicate") and own.last() is some(finding) {
      expect finding.after("repeats ") == "{named[first].name} at {place_of(first)}"
      expect_same_text(finding)
    }
  }

  expect_unused_last(findings, named, entries, hidden)
  expect report.lines().last() == summary_of(named.size, findings, hidden.size)
}

// Returns what `--record` should print in place of this report. `lines` are the lemmas' own.
pub fn record_for(report: Str, lines: [Text]) -> Text {
  read_report(report)
    .filter_map(finding => {
      kind = try kind_of(finding.label)
      at = List.filled_by(lines.size, at => place_of(at)).find(finding.place)
        else panic("it's a lemma's")
      var line = "{kind} {lines[at]}\n"
      while line.contains("  ") { line = line.replace("  ", " ") }
      line
    })
    .join("")
}

pub fn labels_in(report: Str) -> List<Text> { read_report(report).map(finding => finding.label) }
