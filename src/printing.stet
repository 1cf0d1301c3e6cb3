// Writes terms in the notation, with only the parentheses that they need. `names` has the name of
// each variable.
import ./terms { Statement, Term }

// Higher than any operator's power.
const call_power = 100

pub fn term_text(term: Term, names: [Text]) -> Text { text_at(term, 0, names) }

// Leaves out the declarations of the statement's own variables.
pub fn statement_text(statement: Statement, names: [Text]) -> Text {
  arrow = terms.Operator.implies
  var parts = statement.assumptions().map(term => text_at(term, arrow.left_power(), names))
  power = if parts.is_empty() { 0 } else { arrow.right_power() }
  parts.push(text_at(statement.conclusion, power, names))
  parts.join(" -> ")
}

// Numbers each variable that shares its name with a constant or an earlier variable, as in `x#2`.
// No name in a library has a `#`, since that begins a comment.
pub fn distinct_names(statement: Statement, names: [Text]) -> List<Text> {
  claim result.size == names.size
  claim every at, name in result {
    every earlier in 0..at { result[earlier] != name }
  }

  // For each name that's taken, the last number that it was given.
  var taken = Map<Text, Int>(), distinct = List<Text>()
  for premise in statement.premises { add_constants(edit taken, premise) }
  add_constants(edit taken, statement.conclusion)
  for name in names {
    invariant every shown in distinct { taken.has(shown) }

    var shown = copy name
    while taken.has(shown) {
      taken.increment(name)
      shown = "{name}#{taken[name]}"
    }

    taken[shown] = 1
    distinct.push(shown)
  }

  distinct
}

// `statement_text` doesn't show where the statement's own variables are declared, so one that
// shares its name would be taken for something else. Other names are left as they are, if they can
// be.
pub fn unambiguous_names(statement: Statement, names: [Text]) -> List<Text> {
  distinct = distinct_names(statement, names)
  is_ambiguous = statement.premises.any(premise => {
    premise is :apply(:declaration, [:variable(number), ..]) and distinct[number] != names[number]
  })

  has_hidden_name = statement.premises.any(premise => hides_name(premise, [], names))
    or hides_name(statement.conclusion, [], names)
  if is_ambiguous or has_hidden_name { distinct } else { names }
}

// Whether a name would be taken for a quantifier's variable that it isn't. That can happen because
// `exists N n : N` is written as `exists N : N, exists n : N`.
fn hides_name(term: Term, bound: [Size], names: [Text]) -> Bool {
  match term {
    :variable(number) =>
      bound.last_where(other => names[other] == names[number]) is some(meant) and meant != number
    :apply(:constant(name), _) if bound.any(number => names[number] == name) => true
    :apply(:binder(_), [declaration, body])
        if declaration is :apply(:declaration, [:variable(number), ..]) => {
      hides_name(declaration, bound, names) or hides_name(body, bound + [number], names)
    }
    :apply(:declaration, operands) =>
      operands[1..].any(type_term => hides_name(type_term, bound, names))
    :apply(_, operands) => operands.any(operand => hides_name(operand, bound, names))
  }
}

fn add_constants(edit taken: Map<Text, Int>, term: Term) {
  :apply(symbol, operands) = term else return
  if symbol is :constant(name) { taken[name] = 1 }
  for operand in operands { add_constants(edit taken, operand) }
}

fn text_at(term: Term, least_power: Int, names: [Text]) -> Text {
  text = bare_text(term, names)
  if power_of(term) < least_power { "({text})" } else { text }
}

fn power_of(term: Term) -> Int {
  match term {
    :apply(:operator(operator), _) => operator.power
    :apply(:binder(_), _) => 0
    else => call_power
  }
}

fn bare_text(term: Term, names: [Text]) -> Text {
  match term {
    :variable(number) => names[number]
    :apply(symbol, operands) => application_text(symbol, operands, names)
  }
}

fn application_text(symbol: terms.Symbol, operands: [Term], names: [Text]) -> Text {
  match symbol {
    :operator(operator) => {
      right = text_at(operands[operands.size - 1], operator.right_power(), names)
      if operator.fixity is :prefix { return "{operator.plain}{right}" }
      "{text_at(operands[0], operator.left_power(), names)} {operator.plain} {right}"
    }
    :constant(name) | :numeral(name) => "{name}{arguments_text(operands, names)}"
    :binder(binder) => {
      gap = if binder is :function { " " } else { "" }
      declared = term_text(operands[0], names)
      "{binder.plain} {declared}{gap}{binder.separator} {term_text(operands[1], names)}"
    }
    :declaration => operands.map(operand => text_at(operand, 1, names)).join(" : ")
    :call => text_at(operands[0], call_power, names) + arguments_text(operands[1..], names)
  }
}

fn arguments_text(arguments: [Term], names: [Text]) -> Text {
  if arguments.is_empty() { return "" }
  "({arguments.map(argument => term_text(argument, names)).join(", ")})"
}

test "parentheses appear only where they are needed" {
  a = Term.variable(0)
  difference = Term.apply(:operator(:minus), [a, a])
  expect term_text(:apply(:operator(:minus), [difference, difference]), ["a"]) == "a - a - (a - a)"
  expect term_text(:apply(:operator(:negative), [difference]), ["a"]) == "-(a - a)"
  expect term_text(:apply(:constant("max"), [difference, a]), ["a"]) == "max(a - a, a)"
}
