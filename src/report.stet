// Words the findings for the person who reads them.
import ./duplicates { Repeat }
import ./library { Lemma }
import ./matching { Match }
import ./printing

pub data Report { text: Text, has_findings: Bool }

pub fn write_report(lemmas: [Lemma], repeats: [Repeat?]) -> Report {
  var findings = List<Finding>()
  for at, lemma in lemmas {
    if repeats[at] is some(repeat) {
      findings.push(duplicate(lemma, lemmas[repeat.original], repeat.found))
    }
  }

  text = findings.map(finding => finding.text()).join("") + summary(lemmas.size, findings)
  Report { text, has_findings: not findings.is_empty() }
}

table Kind  | label: Str  | plural: Str {
  duplicate | "duplicate" | "duplicates"
}

type Finding { kind: Kind, lemma: read Lemma, details: List<Text> }

fn Finding.text(self) -> Text {
  lines = [statement_text(@lemma)] + @details
  "{@lemma.location.text()}: {@kind.label}: {@lemma.name}\n    {lines.join("\n    ")}\n\n"
}

fn summary(lemma_count: Size, findings: [Finding]) -> Text {
  var counts = List<Text>()
  for kind in Kind.all {
    count = findings.count(finding => finding.kind == kind)
    if count > 0 { counts.push(count.with_noun(kind.label, kind.plural)) }
  }

  outcome = if counts.is_empty() { "nothing to report" } else { counts.join(", ") }
  "Checked {lemma_count.with_noun("lemma", "lemmas")}: {outcome}.\n"
}

fn statement_text(lemma: Lemma) -> Text {
  printing.statement_text(lemma.statement, lemma.variable_names)
}

fn duplicate(lemma: Lemma, original: Lemma, found: Match) -> Finding {
  var details: List<Text> = [
    "repeats {original.name} at {original.location.text()}",
    statement_text(original),
  ]

  var renamed = List<Text>()
  for number, name in lemma.variable_names {
    other = original.variable_names[found.variables[number]]
    if name != other { renamed.push("{name} to {other}") }
  }

  if not renamed.is_empty() { details.push("after renaming {renamed.join(", ")}") }
  order = assumption_order(original, found)
  if not order.is_sorted() {
    details.push("with its assumptions in the order {order.map(n => "{n}").join(", ")}")
  }

  Finding { kind: :duplicate, lemma, details }
}

// Returns which of the original's assumptions each of the lemma's is, counting from 1.
fn assumption_order(original: Lemma, found: Match) -> List<Int> {
  var numbers = Map<Size, Int>()
  for at, premise in original.statement.premises {
    if not premise.is_declaration() { numbers.put(at, numbers.size + 1) }
  }

  found.premises.filter_map(counterpart => numbers.get(counterpart))
}
