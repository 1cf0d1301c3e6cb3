// Writes terms in the notation, with only the parentheses that they need. `names` has the name of
// each variable.
import ./terms { Statement, Term }

// Higher than any operator's power.
const call_power = 100

pub fn term_text(term: Term, names: [Text]) -> Text { text_at(term, 0, names) }

// Leaves out the declarations of the statement's own variables.
pub fn statement_text(statement: Statement, names: [Text]) -> Text {
  arrow = terms.Operator.implies
  var parts = statement.assumptions().map(term => text_at(term, arrow.left_power(), names))
  power = if parts.is_empty() { 0 } else { arrow.right_power() }
  parts.push(text_at(statement.conclusion, power, names))
  parts.join(" -> ")
}

fn text_at(term: Term, least_power: Int, names: [Text]) -> Text {
  text = bare_text(term, names)
  if power_of(term) < least_power { "({text})" } else { text }
}

fn power_of(term: Term) -> Int {
  match term {
    :apply(:operator(operator), _) => operator.power
    :apply(:binder(_), _) => 0
    else => call_power
  }
}

fn bare_text(term: Term, names: [Text]) -> Text {
  match term {
    :variable(number) => names[number]
    :apply(symbol, operands) => application_text(symbol, operands, names)
  }
}

fn application_text(symbol: terms.Symbol, operands: [Term], names: [Text]) -> Text {
  match symbol {
    :operator(operator) => {
      right = text_at(operands[operands.size - 1], operator.right_power(), names)
      if operator.fixity is :prefix { return "{operator.plain}{right}" }
      "{text_at(operands[0], operator.left_power(), names)} {operator.plain} {right}"
    }
    :constant(name) | :numeral(name) => "{name}{arguments_text(operands, names)}"
    :binder(binder) => {
      gap = if binder is :function { " " } else { "" }
      declared = term_text(operands[0], names)
      "{binder.plain} {declared}{gap}{binder.separator} {term_text(operands[1], names)}"
    }
    :declaration => operands.map(operand => text_at(operand, 1, names)).join(" : ")
    :call => text_at(operands[0], call_power, names) + arguments_text(operands[1..], names)
  }
}

fn arguments_text(arguments: [Term], names: [Text]) -> Text {
  if arguments.is_empty() { return "" }
  "({arguments.map(argument => term_text(argument, names)).join(", ")})"
}

test "parentheses appear only where they are needed" {
  a = Term.variable(0)
  difference = Term.apply(:operator(:minus), [a, a])
  expect term_text(:apply(:operator(:minus), [difference, difference]), ["a"]) == "a - a - (a - a)"
  expect term_text(:apply(:operator(:negative), [difference]), ["a"]) == "-(a - a)"
  expect term_text(:apply(:constant("max"), [difference, a]), ["a"]) == "max(a - a, a)"
}
