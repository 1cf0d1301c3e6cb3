// Words the findings for the person who reads them.
import ./correspondence
import ./findings { Advice, Finding, Findings, WhyUnused }
import ./kinds { Kind }
import ./library { Lemma }
import ./matching { Match }
import ./names
import ./printing
import ./reading { Mismatch }
import ./verdicts { Verdict }

pub fn write_report(found: Findings) -> Text {
  claim every finding in found.shown { result.contains(finding_text(finding)) }

  var text = ""
  for at, finding in found.shown {
    invariant every done in 0..at { text.contains(finding_text(found.shown[done])) }

    text.add(finding_text(finding))
  }

  text.add(summary(found))
  text
}

fn summary(found: Findings) -> Text {
  var counts = List<Text>()
  for kind in Kind.all {
    count = found.shown.count(finding => finding.kind == kind)
    if count > 0 { counts.push(count.with_noun(kind.label, kind.plural)) }
  }

  outcome = if counts.is_empty() { "nothing to report" } else { counts.join(", ") }
  remark = if found.accepted_count == 0 {
    ""
  } else {
    " ({found.accepted_count.with_commas()} accepted)"
  }

  "Checked {found.lemma_count.with_noun("lemma", "lemmas")}: {outcome}{remark}.\n"
}

fn finding_text(finding: Finding) -> Text {
  claim every line in indented_lines(finding) { result.contains("    {line}\n") }

  var text = "{finding.lemma.location.text()}: {finding.kind.label}: {finding.lemma.name}\n"
  lines = indented_lines(finding)
  for at, line in lines {
    invariant every done in 0..at { text.contains("    {lines[done]}\n") }

    text.add("    {line}\n")
  }

  text.add("\n")
  text
}

// The statement, then what's wrong, and then any advice.
fn indented_lines(finding: Finding) -> List<Text> {
  claim if finding.cause is :repeats(original, _) {
    result.get(1) == "repeats {original.name} at {original.location.text()}"
  }

  claim if finding.advice is some(advice) { result.last() == "suggested name: {advice.suggestion}" }

  lemma = finding.lemma

  // A renaming can only be followed if each variable has a name to itself.
  variables = if finding.cause is :repeats(_, _) {
    printing.distinct_names(lemma.statement, lemma.variable_names)
  } else {
    printing.unambiguous_names(lemma.statement, lemma.variable_names)
  }

  var lines: List<Text> = [printing.statement_text(lemma.statement, variables)]
  lines += match finding.cause {
    :verdict(verdict) => verdict_lines(lemma.name, variables, verdict)
    :name_used_by(earlier) => ["the name is already used at {earlier.location.text()}"]
    :repeats(original, found) => duplicate_lines(lemma, variables, original, found)
    :unused(why) => [unused_line(why)]
  }

  if finding.advice is some(advice) { lines += advice_lines(advice) }
  lines
}

fn verdict_lines(name: Str, variables: [Text], verdict: Verdict) -> List<Text> {
  match verdict {
    :passes => panic("a name that passes has no finding")
    :misleading(mismatch) | :wrong_side(mismatch, _) => disagreement(name, variables, mismatch)
    :swapped_operands(swapped) => swapped.map(
      term => "the name has the operands the other way round in: {printing.term_text(term, variables)}"
    )
    :swapped_assumptions(mended, start) => [
      "the name has the assumptions out of order, which read: {mended[start..].join("_")}",
    ]
    :unknown_symbols(symbols) =>
      symbols.map(symbol => "`{symbol.spelling()}` is neither in the vocabulary nor declared")
    :nothing_to_name => ["the vocabulary gives no name for this statement"]
  }
}

// Shows the first word that's wrong, beside the parts of the statement that could be named there.
fn disagreement(name: Str, variables: [Text], mismatch: Mismatch) -> List<Text> {
  words = names.split(name).words
  place = if mismatch.agreed == 0 {
    "at its start"
  } else {
    "after `{words[..mismatch.agreed].join("_")}`"
  }

  said = if words.get(mismatch.agreed) is some(word) { "says `{word}`" } else { "stops" }
  if mismatch.expected.is_empty() {
    return ["{place} the name {said}, but the statement has nothing more"]
  }

  var lines: List<Text> = ["{place} the name {said}, but the statement has"]
  for expected in mismatch.expected {
    lines.push("  `{expected.word}` for: {printing.term_text(expected.term, variables)}")
  }

  lines
}

fn duplicate_lines(lemma: Lemma, variables: [Text], original: Lemma, found: Match) -> List<Text> {
  proved require matching.makes_equal(found, lemma.statement, original.statement)
  proved require variables.size == lemma.variable_names.size
    and variables.all_distinct(name => name)
  claim result.first() == "repeats {original.name} at {original.location.text()}"

  others = printing.distinct_names(original.statement, original.variable_names)
  var lines: List<Text> = [
    "repeats {original.name} at {original.location.text()}",
    printing.statement_text(original.statement, others),
  ]

  renamed = correspondence.renamings(variables, others, found).map(((from, to)) => "{from} to {to}")
  if not renamed.is_empty() { lines.push("after renaming {renamed.join(", ")}") }
  order = correspondence.assumption_order(lemma.statement, original.statement, found)
  if not order.is_sorted() {
    lines.push("with its assumptions in the order {order.map(n => "{n}").join(", ")}")
  }

  lines
}

table unused_line(why: WhyUnused) -> Str {
  :no_such_name      => "no lemma has this name"
  :no_such_statement => "no lemma with this name has this statement"
  :no_such_finding   => "the lemma has no such finding"
}

fn advice_lines(advice: Advice) -> List<Text> {
  var lines = List<Text>()
  if advice.rival is some(rival) {
    remark = if rival.are_names_exchanged {
      ", and the two lemmas have each other's names"
    } else {
      ""
    }

    lines.push("`{rival.lemma.name}` is taken at {rival.lemma.location.text()}{remark}")
  }

  lines.push("suggested name: {advice.suggestion}")
  lines
}
