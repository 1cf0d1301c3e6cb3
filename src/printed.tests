// Reads the report as its user would, and checks what it says against the model.
import ./convention { Convention, judged_part }
import ./drawing { Named }

// `details` has the indented lines, beginning with the statement.
type Printed { place: Text, label: Text, name: Text, details: List<Text> }

fn Printed.after(self, start: Str) -> Text? {
  @details.filter_map(line => "{try line.strip_prefix(start)}").first()
}

fn read_report(text: Str) -> List<Printed> {
  text.split_text("\n\n").filter_map(block => {
    lines = block.lines()
    [place, label, name] = lines[0].split_text(": ").list() else return none
    Printed { place, label, name, details: lines[1..].map(line => "{line.trim()}") }
  })
}

// The first three lemmas are in the file a, and the rest in b.
fn place_of(at: Int) -> Text {
  if at < 3 { "a:{at + 1}" } else { "b:{at - 2}" }
}

table label_of(verdict: Str) -> Str? {
  "passes"               => none
  "misleading"           => "misleading name"
  "unknown" or "nothing" => "unjudged name"
  else                   => "swapped variant"
}

// Splits a statement at the arrows that are outside all parentheses.
fn top_parts(statement: Str) -> List<Text> {
  var parts = List<Text>()
  for piece in statement.split_text(" -> ") {
    if edit parts.last() is some(open) and open.count("(") > open.count(")") {
      open.add(" -> {piece}")
    } else {
      parts.push(piece)
    }
  }

  parts
}

// Does to a duplicate's printed statement what its finding says, which has to give the original's.
fn expect_same_text(finding: Printed) {
  var renaming = Map<Text, Text>()
  if finding.after("after renaming ") is some(pairs) {
    for pair in pairs.split_text(", ") {
      [from, "to", to] = pair.words().list() else panic("a pair is two names")
      expect not renaming.has(from) and not renaming.values().has(to)
      renaming[from] = to
    }
  }

  var renamed = "", sources = Map<Text, Text>()
  for chunk in finding.details[0].bytes.chunks_by(
    byte => byte is ' ' | '(' | ')' | ',' | '~' | '-'
  ) {
    word = chunk.utf8_lossy()
    new_word = renaming.get(word) else word
    expect sources.get_or_insert(new_word, word) == word
    renamed.add(new_word)
  }

  parts = top_parts(renamed)
  var reordered = copy parts
  if finding.after("with its assumptions in the order ") is some(order) {
    places = order.split_text(", ").map(number => number.to_int() else panic("it's a number"))
    expect places.sorted() == List.filled_by(parts.size - 1, at => at + 1)
    for at, place in places { reordered[place - 1] = parts[at] }
  }

  expect reordered.join(" -> ") == finding.details[2]
}

fn summary_of(lemma_count: Int, findings: [Printed]) -> Text {
  labels = ["misleading name", "swapped variant", "reused name", "unjudged name", "duplicate"]
  counts = labels.filter_map(label => {
    count = findings.count(finding => finding.label == label)
    if count == 0 { none } else { "{count} {label}{if count == 1 { "" } else { "s" }}" }
  })

  "Checked {lemma_count} lemmas: {if counts.is_empty() { "nothing to report" } else { counts.join(", ") }}."
}

pub fn expect_true_report(named: [Named], model: Convention, report: Str) {
  findings = read_report(report)
  expect report.lines().last() == summary_of(named.size, findings)
  var used = named.map(lemma => lemma.name)
  for at, lemma in named {
    own = findings.filter(finding => finding.place == place_of(at))
    all_names = model.names(lemma.fact)
    verdict = model.verdict(judged_part(lemma.name), lemma.fact, all_names)
    var labels = List<Text>()
    if label_of(verdict.cut(' ').0) is some(label) { labels.push(label) }
    if used[..at].has(lemma.name) { labels.push("reused name") }
    needs_name = not labels.is_empty() and not labels.has("unjudged name")
    original = named[..at].find_where(earlier => convention.is_same_fact(lemma.fact, earlier.fact))
    if original is not none { labels.push("duplicate") }
    expect own.map(finding => finding.label) == labels
    expect own.all(finding => finding.name == lemma.name)
    expect own.filter_map(finding => finding.after("the name is already used at ")).first()
      == used[..at].find(lemma.name).map(first => place_of(first))

    for line in own.flat_map(finding => finding.details) {
      (quoted, some(place)) = line.cut_text("` is taken at ") else continue
      owner = used[..named.size].find(quoted[1..]) else panic("a name that's taken is a lemma's")
      expect place.cut(',').0 == place_of(owner)
    }

    suggestions = own.filter_map(finding => finding.after("suggested name: "))
    expect suggestions.size == if needs_name { 1 } else { 0 }
    for suggestion in suggestions {
      expect model.verdict(judged_part(suggestion), lemma.fact, all_names) == "passes"
      expect not used.has(suggestion)
      used.push(suggestion)
    }

    if original is some(first) and own.last() is some(finding) {
      expect finding.after("repeats ") == "{named[first].name} at {place_of(first)}"
      expect_same_text(finding)
    }
  }
}
