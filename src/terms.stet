// Statements as trees. A variable is only a number here, so no code that judges or compares a
// statement can depend on what its variables were called.

pub type Fixity = infix_left | infix_right | infix_alone | prefix

// An operator with a greater power binds more tightly. An `infix_alone` one doesn't chain.
pub table Operator | plain: Str | fancy: Str | power: Int | fixity: Fixity {
  iff              | "<->"      | "↔"        | 20         | :infix_alone
  implies          | "->"       | "→"        | 25         | :infix_right
  either           | `\/`       | "∨"        | 30         | :infix_right
  both             | `/\`       | "∧"        | 35         | :infix_right
  negation         | "~"        | "¬"        | 40         | :prefix
  equal            | "="        | "="        | 50         | :infix_alone
  unequal          | "!="       | "≠"        | 50         | :infix_alone
  less             | "<"        | "<"        | 50         | :infix_alone
  at_most          | "<="       | "≤"        | 50         | :infix_alone
  greater          | ">"        | ">"        | 50         | :infix_alone
  at_least         | ">="       | "≥"        | 50         | :infix_alone
  divides          | "|"        | "∣"        | 50         | :infix_alone
  member           | "∈"        | "∈"        | 50         | :infix_alone
  subset           | "⊆"        | "⊆"        | 50         | :infix_alone
  plus             | "+"        | "+"        | 65         | :infix_left
  minus            | "-"        | "−"        | 65         | :infix_left
  append           | "++"       | "++"       | 65         | :infix_left
  union            | "∪"        | "∪"        | 65         | :infix_left
  times            | "*"        | "*"        | 70         | :infix_left
  over             | "/"        | "/"        | 70         | :infix_left
  modulo           | "%"        | "%"        | 70         | :infix_left
  intersection     | "∩"        | "∩"        | 70         | :infix_left
  negative         | "-"        | "−"        | 75         | :prefix
  raised           | "^"        | "^"        | 80         | :infix_right
  composed         | "∘"        | "∘"        | 90         | :infix_right
}

// The least power that an operator in the left operand can have without parentheses.
pub fn Operator.left_power(self) -> Int {
  if @fixity is :infix_left { @power } else { @power + 1 }
}

// The same for the right operand, which is a prefix operator's only one.
pub fn Operator.right_power(self) -> Int {
  if @fixity is :infix_right | :prefix { @power } else { @power + 1 }
}

// Whether the result is a proposition, whatever the operands are. An `->` may be a function's type.
pub fn Operator.makes_proposition(self) -> Bool {
  match self {
    :iff | :either | :both | :negation | :equal | :unequal | :less | :at_most => true
    :greater | :at_least | :divides | :member | :subset => true
    :implies | :plus | :minus | :append | :union | :times | :over | :modulo => false
    :intersection | :negative | :raised | :composed => false
  }
}

pub table Binder | plain: Str | fancy: Str | separator: Str {
  universal      | "forall"   | "∀"        | ","
  existential    | "exists"   | "∃"        | ","
  function       | "fun"      | "λ"        | "=>"
}

pub type Symbol =
  | operator(Operator)
  | constant(Text)  // A named constant, function or predicate.
  | numeral(Text)
  | binder(Binder)  // Its operands are a declaration and a body.
  | declaration     // Its operands are a variable and, if one was given, its type.
  | call            // Its first operand is applied to the others, as in f(x) for a variable f.

// How a vocabulary refers to the symbol.
pub fn Symbol.spelling(self) -> Text {
  match self {
    :operator(:negative) => "unary-"
    :operator(operator) => operator.plain
    :constant(text) | :numeral(text) => text
    :binder(binder) => binder.plain
    :declaration => ":"
    :call => "()"
  }
}

// Whether the symbol can have a left and a right operand, as in `a < b` or `Coprime(a, b)`.
pub fn Symbol.has_sides(self) -> Bool {
  self is :constant(_) or self is :operator(operator) and operator.fixity is not :prefix
}

// Whether the symbol is written after its first operand, as in `a + b` or `(f ∘ g)(x)`.
pub fn Symbol.follows_operand(self) -> Bool {
  self is :call or self is :operator(operator) and operator.fixity is not :prefix
}

// Every declaration in a statement, even a quantifier's, has a variable number of its own. So one
// renaming covers both free and bound variables, and can't capture any.
pub type Term = variable(Size) | apply(Symbol, List<Term>)

pub fn Term.is_declaration(self) -> Bool { self is :apply(:declaration, _) }

// The premises are the declarations of the statement's own variables, and its assumptions.
pub data Statement { variable_count: Size, premises: List<Term>, conclusion: Term }

pub spec fn assumed(premises: [Term]) -> [Term] {
  premises.filter(premise => not premise.is_declaration())
}

pub fn Statement.assumptions(self) -> List<Term> {
  claim result == assumed(@premises)

  @premises.filter(premise => not premise.is_declaration())
}

// The statement has variables of its own, and the type of each is just this named constant.
pub spec fn Statement.is_about(self, type_name: Str) -> Bool {
  (any premise in @premises { premise.is_declaration() }) and every premise in @premises {
    if premise.is_declaration() {
      premise is :apply(_, [_, :apply(:constant(name), [])]) and name == type_name
    }
  }
}

// Returns the type that the statement is about, if there is one.
pub fn Statement.subject_type(self) -> Str? {
  claim every type_name: Text { (result == type_name) == @is_about(type_name) }

  var subject: Str? = none
  for at, premise in @premises {
    invariant (subject is none) == every done in 0..at { not @premises[done].is_declaration() }
    invariant every done in 0..at {
      if @premises[done].is_declaration() {
        @premises[done] is :apply(_, [_, :apply(:constant(name), [])]) and name == subject
      }
    }

    :apply(:declaration, operands) = premise else continue
    [_, :apply(:constant(name), [])] = operands else return none
    if subject is some(other) and other != name { return none }
    subject = name
  }

  subject
}

// Adds a variable's number for each place where it occurs.
pub fn Term.add_variables(self, edit numbers: List<Size>) {
  match self {
    :variable(number) => numbers.push(number)
    :apply(_, operands) => for operand in operands { operand.add_variables(edit numbers) }
  }
}

// This term is the declaration of that variable.
pub spec fn Term.introduces(self, number: Int) -> Bool {
  self is :apply(:declaration, [:variable(declared), ..]) and declared == number
}

pub spec fn Term.times_declared(self, number: Int) -> Int {
  :apply(_, operands) = self else return 0
  (if @introduces(number) { 1 } else { 0 })
    + operands.sum(operand => operand.times_declared(number))
}

// Between them, the terms declare each number from `first` up to `end` once, and no other.
pub spec fn declare_once(terms: [Term], first: Int, end: Int) -> Bool {
  first <= end and every number: Size {
    terms.sum(term => term.times_declared(number)) == if first <= number < end { 1 } else { 0 }
  }
}

pub spec fn Statement.has_own_numbers(self) -> Bool {
  declare_once(@premises + [@conclusion], 0, @variable_count)
}

// The term uses the variable outside any quantifier of its own that declares it.
pub spec fn Term.is_free(self, number: Int) -> Bool {
  match self {
    :variable(used) => used == number
    :apply(symbol, operands) => any i in 0..operands.size {
      operands[i].is_free(number) and match symbol {
        :declaration => i > 0
        :binder(_) => i == 0 or not operands[0].introduces(number)
        else => true
      }
    }
  }
}

// Each term uses only the variables in `scope`, and those that the terms before it declare.
pub spec fn are_scoped(terms: [Term], scope: [Size]) -> Bool {
  every at in 0..terms.size {
    every number: Size {
      if terms[at].is_free(number) {
        scope.has(number) or any earlier in 0..at { terms[earlier].introduces(number) }
      }
    }
  }
}

pub spec fn Statement.is_closed(self) -> Bool { are_scoped(@premises + [@conclusion], []) }
