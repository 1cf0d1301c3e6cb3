// A plain model of which variables are really assumptions, on the tests' own trees.
import ./facts { Fact, Tree }

const logical_symbols: Str = `= != < <= > >= | ∈ ⊆ ~ /\ \/ <-> exists`

// The only one that the example vocabulary lists.
const predicate: Str = "Prime"

// `own` has the types of the lemma's variables, and `inner` those of the quantifiers around the
// tree, with the nearest first.
pub fn is_proposition(tree: Tree, own: [Tree?], inner: [Tree?] = []) -> Bool {
  match tree {
    :node("->", [_, last]) => is_proposition(last, own, inner)
    :node("forall", [last]) => is_proposition(last, own, [none] + inner)
    :node("forall", [type_tree, last]) => is_proposition(last, own, [some(type_tree)] + inner)
    :node(symbol, _) if logical_symbols.words().has(symbol) => true
    else => match callee(tree) {
      :own(number) => is_type_of_predicate(own[number])
      :inner(up) => is_type_of_predicate(inner[up])
      :node(symbol, _) => symbol == predicate
    }
  }
}

fn callee(tree: Tree) -> Tree {
  if tree is :node("()", operands) { callee(operands[0]) } else { tree }
}

fn is_type_of_predicate(type_tree: Tree?) -> Bool {
  var tree = type_tree else return false
  prop = Tree.node("Prop", [])
  if tree == prop { return true }
  while tree is :node("->" | "forall", operands) {
    if tree is :node("->", [_, last]) and last == prop { return true }
    tree = operands[operands.size - 1]
  }

  false
}

// Turns each unused variable whose type is a proposition into an assumption, ahead of the others.
pub fn as_meant(fact: Fact) -> Fact {
  used =
    (fact.types.filter_map(type_tree => type_tree) + fact.trees()).flat_map(tree => tree.parts())
  var types = List<Tree?>(), named = List<Tree>(), values = List<Tree>()
  for number, type_tree in fact.types {
    values.push(:own(types.size))
    if type_tree is some(tree) and is_proposition(tree, fact.types) and not used.has(:own(number)) {
      named.push(tree.with_own(values))
    } else {
      types.push(type_tree.map(tree => tree.with_own(values)))
    }
  }

  assumptions = named + fact.assumptions.map(tree => tree.with_own(values))
  Fact { types, assumptions, conclusion: fact.conclusion.with_own(values) }
}
