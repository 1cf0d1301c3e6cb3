// The statements and lemmas that the models work on. The trees are the tests' own, and have no
// names for their variables, so renaming doesn't change one.
import ../terms { Statement, Term }

pub type Tree =
  | own(Int)                // One of the lemma's own variables, in the order that they're declared.
  | inner(Int)              // A quantifier's variable, where 0 is the nearest quantifier's.
  | node(Text, List<Tree>)  // A symbol, as a vocabulary spells it, and its operands.

// There is an item in `types` for each of the lemma's own variables.
pub data Fact { types: List<Tree?>, assumptions: List<Tree>, conclusion: Tree }

pub data Named { name: Text, fact: Fact }

// The operands of one of these are its variable's type, if it has one, and then its body.
pub const quantifiers: List<Text> = ["forall", "exists", "fun"]

pub fn is_infix(symbol: Str) -> Bool { symbol != "()" and symbol != "~" and not is_named(symbol) }

fn is_named(symbol: Str) -> Bool { symbol[0].is_letter() or symbol[0].is_digit() }

// The tree itself, and all those inside it.
pub fn Tree.parts(self) -> List<Tree> {
  :node(_, operands) = self else return [self]
  [self] + operands.flat_map(operand => operand.parts())
}

// Replaces each of the lemma's own variables. One that's called may be given a symbol.
pub fn Tree.with_own(self, values: [Tree]) -> Tree {
  if self is :own(number) { return values[number] }
  :node(symbol, operands) = self else return self
  replaced = operands.map(operand => operand.with_own(values))
  if symbol == "()" and replaced[0] is :node(name, []) { return :node(name, replaced[1..]) }
  :node(symbol, replaced)
}

pub fn Fact.trees(self) -> List<Tree> { @assumptions + [@conclusion] }

pub fn permutations(count: Size) -> List<List<Int>> {
  if count == 0 { return [[]] }
  var all = List<List<Int>>()
  for shorter in permutations(count - 1) {
    for at in 0..count { all.push(shorter[..at] + [count - 1] + shorter[at..]) }
  }

  all
}

// The statement with its variables declared in each order that their types allow.
pub fn Fact.redeclared(self) -> List<Fact> {
  permutations(@types.size).filter_map(places => {
    values = places.map(place => Tree.own(place))
    var types = copy @types
    for number, type_tree in @types {
      moved = type_tree.map(tree => tree.with_own(values))
      if moved is some(tree) and tree.parts().any(part => part is :own(n) and n >= places[number]) {
        return none
      }

      types[places[number]] = moved
    }

    assumptions = @assumptions.map(tree => tree.with_own(values))
    Fact { types, assumptions, conclusion: @conclusion.with_own(values) }
  })
}

// Turns a statement that was read back into trees. It panics at a variable that's out of scope.
pub fn fact_of(statement: Statement) -> Fact {
  var own = List<Size>(), types = List<Tree?>(), assumptions = List<Tree>()
  for premise in statement.premises {
    if premise is :apply(:declaration, [:variable(number), ..]) and premise is :apply(_, operands) {
      types.push(operands.get(1).map(type_tree => tree_of(type_tree, own, [])))
      own.push(number)
    } else {
      assumptions.push(tree_of(premise, own, []))
    }
  }

  Fact { types, assumptions, conclusion: tree_of(statement.conclusion, own, []) }
}

fn tree_of(term: Term, own: [Size], inner: [Size]) -> Tree {
  match term {
    :variable(number) => {
      if inner.find(number) is some(up) { return :inner(up) }
      :own(own.find(number) else panic("variable {number} is out of scope"))
    }
    :apply(:binder(binder), [:apply(:declaration, declared), body]) => {
      :variable(number) = declared[0] else panic("a declaration begins with its variable")
      type_trees = declared[1..].map(type_tree => tree_of(type_tree, own, inner))
      :node(binder.plain, type_trees + [tree_of(body, own, [number] + inner)])
    }
    :apply(symbol, operands) =>
      :node(symbol.spelling(), operands.map(operand => tree_of(operand, own, inner)))
  }
}
