// Turns a variable that only names an assumption, as in `(h : a < b)`, into that assumption. The
// variable leaves no trace, so nothing later can tell how an assumption was written.
part proofs/assumptions

import ./matching { renames_to }
import ./notation { Written }
import ./terms { Statement, Term }

// `predicates` has the named constants that make propositions.
pub fn drop_names(take written: Written, predicates: Set<Text>) -> Written {
  proved require written.is_well_formed()
  claim result.is_well_formed()

  names = find_names(written.statement, predicates)
  if names.is_empty() { return written }
  Renumbering.without(names, written.statement.variable_count).rewrite(written)
}

// Returns the statement's own variables that are unused, and whose types are propositions.
fn find_names(statement: Statement, predicates: Set<Text>) -> Set<Size> {
  var survey = Survey { predicates, variables: List.filled(statement.variable_count, Usage {}) }
  for premise in statement.premises { survey.add(premise) }
  survey.add(statement.conclusion)
  var names = Set<Size>()
  for premise in statement.premises {
    :apply(:declaration, [:variable(number), type_term]) = premise else continue
    if not survey.variables[number].is_used and survey.is_proposition(type_term) {
      names.add(number)
    }
  }

  names
}

type Usage { is_used: Bool = false, is_predicate: Bool = false }

// What's known of the constants, and of every variable in a statement, even a quantifier's.
type Survey { predicates: read Set<Text>, variables: List<Usage> }

fn Survey.add(edit self, term: Term) {
  match term {
    :variable(number) => @variables[number].is_used = true
    :apply(:declaration, [:variable(number), type_term]) => {
      @variables[number].is_predicate = is_prop(type_term) or returns_prop(type_term)
      @add(type_term)
    }
    :apply(:declaration, _) => {}
    :apply(_, operands) => for operand in operands { @add(operand) }
  }
}

fn is_prop(type_term: Term) -> Bool { type_term is :apply(:constant("Prop"), []) }

// Whether the type ends in `-> Prop`.
fn returns_prop(type_term: Term) -> Bool {
  match type_term {
    :apply(:operator(:implies), [_, last]) => is_prop(last) or returns_prop(last)
    :apply(:binder(:universal), [_, last]) => returns_prop(last)
    else => false
  }
}

fn Survey.is_proposition(self, term: Term) -> Bool {
  match term {
    :apply(:operator(:implies) | :binder(:universal), [_, last]) => @is_proposition(last)
    :apply(:operator(operator), _) => operator.makes_proposition()
    :apply(:binder(binder), _) => binder is :existential
    else => @is_predicate(term)
  }
}

// Whether the term is a predicate, called any number of times.
fn Survey.is_predicate(self, term: Term) -> Bool {
  match term {
    :variable(number) => @variables[number].is_predicate
    :apply(:constant(name), _) => @predicates.has(name)
    :apply(:call, operands) => @is_predicate(operands[0])
    else => false
  }
}

// Closes the gaps that some of a statement's variables leave. The rest keep their order.
type Renumbering {
  kept: List<Size>,              // The old number of each variable that's left.
  new_numbers: Map<Size, Size>,  // The inverse of that.
}
  claim is_rising(@kept) and every number in @kept { @new_numbers.has(number) }
  claim every number, new in @new_numbers { new < @kept.size and @kept[new] == number }

fn Renumbering.without(dropped: Set<Size>, variable_count: Size) -> Renumbering {
  claim every number: Size {
    result.kept.has(number) == (number < variable_count and not dropped.has(number))
  }

  var kept = List<Size>(), new_numbers = Map<Size, Size>()
  for number in 0..variable_count {
    if dropped.has(number) { continue }
    new_numbers[number] = kept.size
    kept.push(number)
  }

  Renumbering { kept, new_numbers }
}

// The premise is what it was, or else it's the type of a variable that was dropped.
spec fn stands_for(premise: Term, was: Term, kept: [Size]) -> Bool {
  if was is :apply(:declaration, [:variable(number), type_term]) and not kept.has(number) {
    renames_to(premise, type_term, kept)
  } else {
    renames_to(premise, was, kept)
  }
}

// No premise is lost, added or moved, and the conclusion is what it was.
spec fn is_rewritten(statement: Statement, was: Statement, kept: [Size]) -> Bool {
  statement.variable_count == kept.size
    and statement.premises.size == was.premises.size
    and renames_to(statement.conclusion, was.conclusion, kept)
    and every at, premise in statement.premises { stands_for(premise, was.premises[at], kept) }
}

// Puts each dropped variable's type in place of its declaration.
fn Renumbering.rewrite(self, written: Written) -> Written {
  proved require written.is_well_formed()
  proved require every number in @kept { number < written.statement.variable_count }
  claim is_rewritten(result.statement, written.statement, @kept) and result.is_well_formed()
  claim every new, name in result.variable_names { name == written.variable_names[@kept[new]] }

  premises = written.statement.premises.map(premise => @rewrite_premise(premise))
  conclusion = @rewrite_term(written.statement.conclusion)
  statement = Statement { variable_count: @kept.size, premises, conclusion }
  proof stays_well_formed(statement, written.statement, @kept)
  Written { statement, variable_names: @kept.map(number => written.variable_names[number]) }
}

fn Renumbering.rewrite_premise(self, premise: Term) -> Term {
  claim stands_for(result, premise, @kept)

  if premise is :apply(:declaration, [:variable(number), type_term])
      and not @new_numbers.has(number) {
    return @rewrite_term(type_term)
  }

  @rewrite_term(premise)
}

fn Renumbering.rewrite_term(self, term: Term) -> Term {
  claim renames_to(result, term, @kept)

  match term {
    :variable(number) =>
      :variable(@new_numbers.get(number) else panic("a dropped variable is used"))
    :apply(symbol, operands) => :apply(symbol, operands.map(operand => @rewrite_term(operand)))
  }
}
