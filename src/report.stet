// Words the findings for the person who reads them.
import ./checking { Review }
import ./duplicates { Repeat }
import ./grammar
import ./library { Lemma }
import ./matching { Match }
import ./names
import ./printing
import ./reading { Mismatch }
import ./verdicts { Verdict }

pub data Report { text: Text, has_findings: Bool }

// `reviews` and `repeats` have an item for each lemma.
pub fn write_report(lemmas: [Lemma], reviews: [Review], repeats: [Repeat?]) -> Report {
  var owners = Map<Text, Size>()
  for at, lemma in reverse lemmas { owners[lemma.name] = at }

  var findings = List<Finding>()
  for at, lemma in lemmas {
    var about_name = List<Finding>()
    if verdict_finding(lemma, reviews[at].verdict) is some(finding) { about_name.push(finding) }
    if reviews[at].namesake is some(earlier) {
      details: List<Text> = ["the name is already used at {lemmas[earlier].location.text()}"]
      about_name.push(Finding {
        kind: :reused_name,
        lemma,
        variables: shown_variables(lemma),
        details,
      })
    }

    if edit about_name.last() is some(finding) {
      finding.details += advice(at, lemmas, reviews, owners)
    }

    findings += about_name
    if repeats[at] is some(repeat) {
      findings.push(duplicate(lemma, lemmas[repeat.original], repeat.found))
    }
  }

  text = findings.map(finding => finding.text()).join("") + summary(lemmas.size, findings)
  Report { text, has_findings: not findings.is_empty() }
}

table Kind    | label: Str        | plural: Str {
  misleading  | "misleading name" | "misleading names"
  swapped     | "swapped variant" | "swapped variants"
  reused_name | "reused name"     | "reused names"
  unjudged    | "unjudged name"   | "unjudged names"
  duplicate   | "duplicate"       | "duplicates"
}

// `variables` has the name that each of the lemma's variables is shown by.
type Finding { kind: Kind, lemma: read Lemma, variables: List<Text>, details: List<Text> }

fn Finding.text(self) -> Text {
  lines = [printing.statement_text(@lemma.statement, @variables)] + @details
  "{@lemma.location.text()}: {@kind.label}: {@lemma.name}\n    {lines.join("\n    ")}\n\n"
}

fn summary(lemma_count: Size, findings: [Finding]) -> Text {
  var counts = List<Text>()
  for kind in Kind.all {
    count = findings.count(finding => finding.kind == kind)
    if count > 0 { counts.push(count.with_noun(kind.label, kind.plural)) }
  }

  outcome = if counts.is_empty() { "nothing to report" } else { counts.join(", ") }
  "Checked {lemma_count.with_noun("lemma", "lemmas")}: {outcome}.\n"
}

fn shown_variables(lemma: Lemma) -> List<Text> {
  printing.unambiguous_names(lemma.statement, lemma.variable_names)
}

fn verdict_finding(lemma: Lemma, verdict: Verdict) -> Finding? {
  variables = if verdict is :passes { List<Text>() } else { shown_variables(lemma) }
  (kind, details): (Kind, List<Text>) = match verdict {
    :passes => return none
    :misleading(mismatch) => (:misleading, disagreement(lemma.name, variables, mismatch))
    :wrong_side(mismatch, _) => (:swapped, disagreement(lemma.name, variables, mismatch))
    :swapped_operands(swapped) => (
      :swapped,
      swapped.map(
        term => "the name has the operands the other way round in: {printing.term_text(term, variables)}"
      ),
    )
    :swapped_assumptions(mended) => (
      :swapped,
      ["the name has the assumptions out of order, which read: {assumptions_in(mended)}"],
    )
    :unknown_symbols(symbols) => (
      :unjudged,
      symbols.map(symbol => "`{symbol.spelling()}` is neither in the vocabulary nor declared"),
    )
    :nothing_to_name => (:unjudged, ["the vocabulary gives no name for this statement"])
  }

  Finding { kind, lemma, variables, details }
}

fn assumptions_in(words: [Text]) -> Text {
  start = words.find(grammar.connective) else panic("a name with assumptions has the connective")
  words[start..].join("_")
}

// Shows the first word that's wrong, beside the parts of the statement that could be named there.
fn disagreement(name: Str, variables: [Text], mismatch: Mismatch) -> List<Text> {
  words = names.split(name).words
  place = if mismatch.agreed == 0 {
    "at its start"
  } else {
    "after `{words[..mismatch.agreed].join("_")}`"
  }

  said = if words.get(mismatch.agreed) is some(word) { "says `{word}`" } else { "stops" }
  if mismatch.expected.is_empty() {
    return ["{place} the name {said}, but the statement has nothing more"]
  }

  var lines: List<Text> = ["{place} the name {said}, but the statement has"]
  for expected in mismatch.expected {
    lines.push("  `{expected.word}` for: {printing.term_text(expected.term, variables)}")
  }

  lines
}

// Gives the suggestion, and says why if it isn't the name that a reader would expect.
fn advice(at: Size, lemmas: [Lemma], reviews: [Review], owners: Map<Text, Size>) -> List<Text> {
  suggestion = reviews[at].suggestion else return []
  var lines = List<Text>()
  if reviews[at].natural_name is some(natural)
      and natural != lemmas[at].name
      and owners.get(natural) is some(owner) {
    is_exchanged =
      reviews[owner].verdict is not :passes and reviews[owner].natural_name == lemmas[at].name
    remark = if is_exchanged { ", and the two lemmas have each other's names" } else { "" }
    lines.push("`{natural}` is taken at {lemmas[owner].location.text()}{remark}")
  }

  lines + ["suggested name: {suggestion}"]
}

fn duplicate(lemma: Lemma, original: Lemma, found: Match) -> Finding {
  // A renaming can only be followed if each variable has a name to itself.
  variables = printing.distinct_names(lemma.statement, lemma.variable_names)
  others = printing.distinct_names(original.statement, original.variable_names)
  var details: List<Text> = [
    "repeats {original.name} at {original.location.text()}",
    printing.statement_text(original.statement, others),
  ]

  var renamed = List<Text>()
  for number, name in variables {
    other = others[found.variables[number]]
    if name != other { renamed.push("{name} to {other}") }
  }

  if not renamed.is_empty() { details.push("after renaming {renamed.join(", ")}") }
  order = assumption_order(original, found)
  if not order.is_sorted() {
    details.push("with its assumptions in the order {order.map(n => "{n}").join(", ")}")
  }

  Finding { kind: :duplicate, lemma, variables, details }
}

// Returns which of the original's assumptions each of the lemma's is, counting from 1.
fn assumption_order(original: Lemma, found: Match) -> List<Int> {
  var numbers = Map<Size, Int>()
  for at, premise in original.statement.premises {
    if not premise.is_declaration() { numbers.put(at, numbers.size + 1) }
  }

  found.premises.filter_map(counterpart => numbers.get(counterpart))
}
