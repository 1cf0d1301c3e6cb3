// Words the findings for the person who reads them.
import ./accepted
import ./checking { Review }
import ./correspondence
import ./covering { Coverage }
import ./duplicates { Repeat }
import ./kinds { Kind }
import ./library { Lemma }
import ./matching { Match }
import ./names
import ./printing
import ./reading { Mismatch }
import ./verdicts { Verdict }

pub data Report { text: Text, has_findings: Bool }

pub spec fn is_name_faulty(review: Review) -> Bool {
  review.verdict is not :passes and not review.is_accepted or review.namesake is not none
}

// The lemma has a finding that isn't accepted.
pub spec fn is_faulty(at: Size, reviews: [Review], repeats: [Repeat?], coverage: Coverage) -> Bool {
  at < reviews.size and is_name_faulty(reviews[at])
    or at < repeats.size and repeats[at] is not none and not coverage.has(at, :duplicate)
}

// There is a review and a repeat for each lemma, and they keep the promises of their makers.
pub spec fn are_checked(
  lemmas: [Lemma],
  reviews: [Review],
  repeats: [Repeat?],
  coverage: Coverage,
) -> Bool {
  reviews.size == lemmas.size
    and repeats.size == lemmas.size
    and (every review in reviews { review.suggestion is none or is_name_faulty(review) })
    and (every at, review in reviews {
      review.is_accepted == (review.verdict.kind() is some(kind) and coverage.has(at, kind))
    })
    and every at, entry in repeats {
      if entry is some(repeat) { duplicates.is_true_repeat(repeat, lemmas, at) }
    }
}

// With `is_record`, the text is just the entries that would accept the findings.
pub fn write_report(
  lemmas: [Lemma],
  reviews: [Review],
  repeats: [Repeat?],
  coverage: Coverage,
  is_record: Bool,
) -> Report {
  proved require are_checked(lemmas, reviews, repeats, coverage)
  claim result.has_findings
    == ((any at in 0..lemmas.size { is_faulty(at, reviews, repeats, coverage) })
      or any first in coverage.first_copies { not is_used(first, reviews, repeats, coverage) })
  claim every finding in list_findings(lemmas, reviews, repeats, coverage) {
    if not is_record {
      result.text.contains(finding.text())
    } else if finding.kind.can_be_accepted {
      result.text.contains(accepted.entry_line(finding.kind, finding.lemma))
    }
  }

  accepting = accepting_entries(reviews, repeats, coverage)
  findings =
    list_findings(lemmas, reviews, repeats, coverage) + unused_entries(lemmas, coverage, accepting)
  text = if is_record {
    acceptable = findings.filter(finding => finding.kind.can_be_accepted)
    surround("", acceptable.map(finding => accepted.entry_line(finding.kind, finding.lemma)), "")
  } else {
    last_line = summary(lemmas.size, findings, accepting.size)
    surround("", findings.map(finding => finding.text()), last_line)
  }

  Report { text, has_findings: not findings.is_empty() }
}

// Whether a lemma has a finding of this kind, be it accepted or not.
fn has_finding(review: Review, repeat: Repeat?, kind: Kind) -> Bool {
  match kind {
    :misleading | :swapped | :unjudged => review.verdict.kind() == kind
    :reused_name => review.namesake is not none
    :duplicate => repeat is not none
    :unused_entry => false
  }
}

// The entry with this number covers a lemma that has a finding of its kind.
pub spec fn is_used(
  number: Size,
  reviews: [Review],
  repeats: [Repeat?],
  coverage: Coverage,
) -> Bool {
  any (at, kind), covering in coverage.covering {
    covering == number
      and at < reviews.size
      and at < repeats.size
      and has_finding(reviews[at], repeats[at], kind)
  }
}

// Returns, for each finding that's accepted, the entry that accepts it.
fn accepting_entries(reviews: [Review], repeats: [Repeat?], coverage: Coverage) -> List<Size> {
  claim every number: Size {
    result.has(number) == is_used(number, reviews, repeats, coverage)
  }

  var numbers = List<Size>()
  for (at, kind), number in coverage.covering {
    if has_finding(reviews[at], repeats[at], kind) { numbers.push(number) }
  }

  numbers
}

// Returns a finding for each entry that accepts nothing, in the file's order.
fn unused_entries(lemmas: [Lemma], coverage: Coverage, accepting: [Size]) -> List<Finding> {
  from coverage
  claim (not result.is_empty()) == any first in coverage.first_copies { not accepting.has(first) }

  (used, matched) = (Set.of(accepting), Set.of(coverage.covering.values()))
  lemma_names = Set.of(lemmas.map(lemma => lemma.name[..]))
  var findings = List<Finding>()
  for number, first in coverage.first_copies {
    if used.has(first) { continue }
    lemma = coverage.entries[number].lemma
    reason: Text = if not lemma_names.has(lemma.name) {
      "no lemma has this name"
    } else if not matched.has(first) {
      "no lemma with this name has this statement"
    } else {
      "the lemma has no such finding"
    }

    variables = printing.unambiguous_names(lemma.statement, lemma.variable_names)
    findings.push(Finding { kind: :unused_entry, lemma, variables, details: [reason] })
  }

  findings
}

spec fn is_shown(
  kind: Kind,
  at: Size,
  reviews: [Review],
  repeats: [Repeat?],
  coverage: Coverage,
) -> Bool {
  at < reviews.size
    and at < repeats.size
    and has_finding(reviews[at], repeats[at], kind)
    and (kind is :reused_name or not coverage.has(at, kind))
}

spec fn suggests(finding: Finding, lemma: Lemma, name: Text) -> Bool {
  finding.lemma == lemma and finding.details.last() == "suggested name: {name}"
}

fn list_findings(
  lemmas: [Lemma],
  reviews: [Review],
  repeats: [Repeat?],
  coverage: Coverage,
) -> List<Finding> {
  proved require are_checked(lemmas, reviews, repeats, coverage)
  claim (not result.is_empty())
    == any at in 0..lemmas.size { is_faulty(at, reviews, repeats, coverage) }

  // A finding is hidden exactly if an entry of its kind covers its lemma. A reused name never is.
  claim every at, lemma in lemmas {
    every kind: Kind {
      if is_shown(kind, at, reviews, repeats, coverage) {
        any finding in result { finding.lemma == lemma and finding.kind == kind }
      }
    }
  }

  claim every finding in result {
    any at, lemma in lemmas {
      finding.lemma == lemma and is_shown(finding.kind, at, reviews, repeats, coverage)
    }
  }

  // Each suggestion is given letter for letter, under its own lemma.
  claim every at, review in reviews {
    if review.suggestion is some(name) {
      any finding in result { suggests(finding, lemmas[at], name) }
    }
  }

  // The duplicates that are reported are just those that were checked, and aren't accepted.
  claim every at, entry in repeats {
    if entry is some(repeat) and not coverage.has(at, :duplicate) {
      result.has(duplicate(lemmas[at], lemmas[repeat.original], repeat.found))
    }
  }

  claim every finding in result {
    if finding.kind is :duplicate {
      any at, entry in repeats {
        entry is not none and not coverage.has(at, :duplicate) and finding.lemma == lemmas[at]
      }
    }
  }

  owners = library.first_with_each_name(lemmas)
  var findings = List<Finding>()
  for at, lemma in lemmas {
    findings += name_findings(at, lemmas, reviews, owners)
    if repeats[at] is some(repeat) and not coverage.has(at, :duplicate) {
      findings.push(duplicate(lemma, lemmas[repeat.original], repeat.found))
    }
  }

  findings
}

fn name_findings(
  at: Size,
  lemmas: [Lemma],
  reviews: [Review],
  owners: Map<Text, Size>,
) -> List<Finding> {
  from lemmas
  claim (not result.is_empty()) == is_name_faulty(reviews[at])
  claim every finding in result {
    finding.lemma == lemmas[at] and finding.kind is not :duplicate
  }

  claim every kind: Kind {
    (any finding in result { finding.kind == kind })
      == (kind is :reused_name and reviews[at].namesake is not none
        or reviews[at].verdict.kind() == kind and not reviews[at].is_accepted)
  }

  claim if reviews[at].suggestion is some(name) and result.last() is some(finding) {
    suggests(finding, lemmas[at], name)
  }

  lemma = lemmas[at]
  review = reviews[at]
  if (review.verdict is :passes or review.is_accepted) and review.namesake is none { return [] }
  variables = printing.unambiguous_names(lemma.statement, lemma.variable_names)
  var findings = List<Finding>()
  if not review.is_accepted and verdict_finding(lemma, variables, review.verdict) is some(finding) {
    findings.push(finding)
  }

  if review.namesake is some(earlier) {
    details: List<Text> = ["the name is already used at {lemmas[earlier].location.text()}"]
    findings.push(Finding { kind: :reused_name, lemma, variables, details })
  }

  findings[findings.size - 1].details += advice(at, lemmas, reviews, owners)
  findings
}

// `variables` has the name that each of the lemma's variables is shown by.
type Finding { kind: Kind, lemma: read Lemma, variables: List<Text>, details: List<Text> }

fn Finding.text(self) -> Text {
  claim every line in @details { result.contains("    {line}\n") }

  heading = "{@lemma.location.text()}: {@kind.label}: {@lemma.name}\n"
  statement = "    {printing.statement_text(@lemma.statement, @variables)}\n"
  surround(heading + statement, @details.map(line => "    {line}\n"), "\n")
}

fn surround(take text: Text, parts: [Text], end: Str) -> Text {
  claim every part in parts { result.contains(part) }

  text.reserve(parts.sum(part => part.size) + end.size)
  for at, part in parts {
    invariant every done in 0..at { text.contains(parts[done]) }

    text.add(part)
  }

  text.add(end)
  text
}

fn summary(lemma_count: Size, findings: [Finding], accepted_count: Size) -> Text {
  var counts = List<Text>()
  for kind in Kind.all {
    count = findings.count(finding => finding.kind == kind)
    if count > 0 { counts.push(count.with_noun(kind.label, kind.plural)) }
  }

  outcome = if counts.is_empty() { "nothing to report" } else { counts.join(", ") }
  remark = if accepted_count == 0 { "" } else { " ({accepted_count.with_commas()} accepted)" }
  "Checked {lemma_count.with_noun("lemma", "lemmas")}: {outcome}{remark}.\n"
}

fn verdict_finding(lemma: Lemma, variables: [Text], verdict: Verdict) -> Finding? {
  from lemma

  kind = try verdict.kind()
  details: List<Text> = match verdict {
    :passes => return none
    :misleading(mismatch) | :wrong_side(mismatch, _) =>
      disagreement(lemma.name, variables, mismatch)
    :swapped_operands(swapped) => swapped.map(
      term => "the name has the operands the other way round in: {printing.term_text(term, variables)}"
    )
    :swapped_assumptions(mended, start) => [
      "the name has the assumptions out of order, which read: {mended[start..].join("_")}",
    ]
    :unknown_symbols(symbols) =>
      symbols.map(symbol => "`{symbol.spelling()}` is neither in the vocabulary nor declared")
    :nothing_to_name => ["the vocabulary gives no name for this statement"]
  }

  Finding { kind, lemma, variables, details }
}

// Shows the first word that's wrong, beside the parts of the statement that could be named there.
fn disagreement(name: Str, variables: [Text], mismatch: Mismatch) -> List<Text> {
  words = names.split(name).words
  place = if mismatch.agreed == 0 {
    "at its start"
  } else {
    "after `{words[..mismatch.agreed].join("_")}`"
  }

  said = if words.get(mismatch.agreed) is some(word) { "says `{word}`" } else { "stops" }
  if mismatch.expected.is_empty() {
    return ["{place} the name {said}, but the statement has nothing more"]
  }

  var lines: List<Text> = ["{place} the name {said}, but the statement has"]
  for expected in mismatch.expected {
    lines.push("  `{expected.word}` for: {printing.term_text(expected.term, variables)}")
  }

  lines
}

// Gives the suggestion, and says why if it isn't the name that a reader would expect.
fn advice(at: Size, lemmas: [Lemma], reviews: [Review], owners: Map<Text, Size>) -> List<Text> {
  suggestion = reviews[at].suggestion else return []
  var lines = List<Text>()
  if reviews[at].natural_name is some(natural)
      and natural != lemmas[at].name
      and owners.get(natural) is some(owner) {
    is_exchanged =
      reviews[owner].verdict is not :passes and reviews[owner].natural_name == lemmas[at].name
    remark = if is_exchanged { ", and the two lemmas have each other's names" } else { "" }
    lines.push("`{natural}` is taken at {lemmas[owner].location.text()}{remark}")
  }

  lines + ["suggested name: {suggestion}"]
}

fn duplicate(lemma: Lemma, original: Lemma, found: Match) -> Finding {
  proved require matching.makes_equal(found, lemma.statement, original.statement)
  claim result.kind is :duplicate and result.lemma == lemma
  claim result.details.first() == "repeats {original.name} at {original.location.text()}"

  // A renaming can only be followed if each variable has a name to itself.
  variables = printing.distinct_names(lemma.statement, lemma.variable_names)
  others = printing.distinct_names(original.statement, original.variable_names)
  var details: List<Text> = [
    "repeats {original.name} at {original.location.text()}",
    printing.statement_text(original.statement, others),
  ]

  renamed = correspondence.renamings(variables, others, found).map(((from, to)) => "{from} to {to}")
  if not renamed.is_empty() { details.push("after renaming {renamed.join(", ")}") }
  order = correspondence.assumption_order(lemma.statement, original.statement, found)
  if not order.is_sorted() {
    details.push("with its assumptions in the order {order.map(n => "{n}").join(", ")}")
  }

  Finding { kind: :duplicate, lemma, variables, details }
}
