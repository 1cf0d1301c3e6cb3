// Turns a variable that only names an assumption, as in `(h : a < b)`, into that assumption. The
// variable leaves no trace, so nothing later can tell how an assumption was written.
import ./notation { Written }
import ./terms { Statement, Term }

// `predicates` has the named constants that make propositions.
pub fn drop_names(take written: Written, predicates: Set<Text>) -> Written {
  names = find_names(written.statement, predicates)
  if names.is_empty() { written } else { without_variables(written, names) }
}

// Returns the statement's own variables that are unused, and whose types are propositions.
fn find_names(statement: Statement, predicates: Set<Text>) -> Set<Size> {
  var survey = Survey { predicates, variables: List.filled(statement.variable_count, Usage {}) }
  for premise in statement.premises { survey.add(premise) }
  survey.add(statement.conclusion)
  var names = Set<Size>()
  for premise in statement.premises {
    :apply(:declaration, [:variable(number), kind]) = premise else continue
    if not survey.variables[number].is_used and survey.is_proposition(kind) { names.add(number) }
  }

  names
}

type Usage { is_used: Bool = false, is_predicate: Bool = false }

// What's known of the constants, and of every variable in a statement, even a quantifier's.
type Survey { predicates: read Set<Text>, variables: List<Usage> }

fn Survey.add(edit self, term: Term) {
  match term {
    :variable(number) => @variables[number].is_used = true
    :apply(:declaration, [:variable(number), kind]) => {
      @variables[number].is_predicate = is_prop(kind) or returns_prop(kind)
      @add(kind)
    }
    :apply(:declaration, _) => {}
    :apply(_, operands) => for operand in operands { @add(operand) }
  }
}

fn is_prop(kind: Term) -> Bool { kind is :apply(:constant("Prop"), []) }

// Whether the type ends in `-> Prop`.
fn returns_prop(kind: Term) -> Bool {
  match kind {
    :apply(:operator(:implies), [_, last]) => is_prop(last) or returns_prop(last)
    :apply(:binder(:universal), [_, last]) => returns_prop(last)
    else => false
  }
}

fn Survey.is_proposition(self, term: Term) -> Bool {
  match term {
    :apply(:operator(:implies) | :binder(:universal), [_, last]) => @is_proposition(last)
    :apply(:operator(operator), _) => operator.makes_proposition()
    :apply(:binder(binder), _) => binder is :existential
    else => @is_predicate(term)
  }
}

// Whether the term is a predicate, called any number of times.
fn Survey.is_predicate(self, term: Term) -> Bool {
  match term {
    :variable(number) => @variables[number].is_predicate
    :apply(:constant(name), _) => @predicates.has(name)
    :apply(:call, operands) => @is_predicate(operands[0])
    else => false
  }
}

// Puts each of these variables' types in place of its declaration, and closes the gaps in the
// numbers of the rest.
fn without_variables(written: Written, dropped: Set<Size>) -> Written {
  var numbers = Map<Size, Size>(), variable_names = List<Text>()
  for number, name in written.variable_names {
    if dropped.has(number) { continue }
    numbers[number] = variable_names.size
    variable_names.push(name)
  }

  premises = written.statement.premises.map(premise => {
    if premise is :apply(:declaration, [:variable(number), kind]) and dropped.has(number) {
      renumbered(kind, numbers)
    } else {
      renumbered(premise, numbers)
    }
  })

  conclusion = renumbered(written.statement.conclusion, numbers)
  statement = Statement { variable_count: variable_names.size, premises, conclusion }
  Written { statement, variable_names }
}

fn renumbered(term: Term, numbers: Map<Size, Size>) -> Term {
  match term {
    :variable(number) => :variable(numbers.get(number) else panic("a dropped variable is used"))
    :apply(symbol, operands) =>
      :apply(symbol, operands.map(operand => renumbered(operand, numbers)))
  }
}
