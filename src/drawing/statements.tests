// Draws statements that use every part of the notation. `random_fact` is for any test,
// `random_statement` for tests of names, and `random_declarations` for tests of named assumptions.
import random
import ../helpers { pick }
import ../models/convention { Convention, Shape }
import ../models/facts { Fact, Tree, quantifiers }
import ../models/propositions { as_meant }

// How many variables of each kind can be used.
data Visible { own: Int, inner: Int = 0 }

const unary: List<Text> = ["unary-", "~", "abs", "succ"]
const operations: List<Text> = ["+", "*", "max", "gcd"]
const relations: List<Text> = ["<", "<=", "="]

// The example vocabulary has no word for 7, or for c.
const leaves: List<Text> = ["0", "0", "0", "1", "2", "7", "succ"]

fn random_variable(edit rng: random.Rng, visible: Visible) -> Tree {
  if visible.inner > 0 and rng.chance(0.6) { return :inner(rng.below(visible.inner)) }
  if visible.own > 0 and rng.chance(0.99) { :own(rng.below(visible.own)) } else { :node("c", []) }
}

fn random_tree(edit rng: random.Rng, visible: Visible, depth: Int) -> Tree {
  var operands = List<Tree>()
  (symbol, count): (Text, Int) = match rng.below(if depth == 0 { 4 } else { 13 }) {
    0..=2 => return random_variable(edit rng, visible)
    3 => (pick(edit rng, leaves), 0)
    4 | 5 => (pick(edit rng, unary), 1)
    6..=8 => (pick(edit rng, operations), 2)
    9 => (pick(edit rng, relations + ["->"]), 2)
    10 => {
      callee = if rng.chance(0.5) {
        random_variable(edit rng, visible)
      } else {
        random_tree(edit rng, visible, depth - 1)
      }

      if callee is :node(_, []) { return callee }
      operands.push(callee)
      ("()", 1 + rng.below(2))
    }
    else => {
      if ordinary_type(edit rng, visible, depth - 1) is some(type_tree) { operands.push(type_tree) }
      operands.push(random_tree(edit rng, Visible { ..visible, inner: visible.inner + 1 }, depth))
      (pick(edit rng, quantifiers), 0)
    }
  }

  for _ in 0..count { operands.push(random_tree(edit rng, visible, depth - 1)) }
  :node(symbol, operands)
}

// Half of the variables get no type.
fn ordinary_type(edit rng: random.Rng, visible: Visible, depth: Int) -> Tree? {
  match rng.below(8) {
    0 => Tree.node("Nat", [])
    1 => random_tree(edit rng, visible, depth)
    2 => Tree.node("Prop", [])
    3 => random_variable(edit rng, visible)
    else => none
  }
}

fn random_claim(edit rng: random.Rng, visible: Visible, depth: Int) -> Tree {
  if rng.chance(0.3) { return random_tree(edit rng, visible, depth + 1) }
  left = random_tree(edit rng, visible, depth)
  :node(pick(edit rng, relations), [left, random_tree(edit rng, visible, depth)])
}

// Returns any statement, of any size.
pub fn random_fact(edit rng: random.Rng) -> Fact {
  var types = List<Tree?>(), assumptions = List<Tree>()
  for own in 0..1 + rng.below(4) {
    is_repeated = own > 0 and rng.chance(0.3)
    types.push(
      if is_repeated { types[own - 1] } else { ordinary_type(edit rng, Visible { own }, 1) }
    )
  }

  visible = Visible { own: types.size }
  for _ in 0..rng.below(4) {
    assumptions.push(random_claim(edit rng, visible, rng.below(2)))
  }

  loop {
    conclusion = random_claim(edit rng, visible, rng.below(3))
    if can_conclude(conclusion) { return Fact { types, assumptions, conclusion } }
  }
}

// An implication or a `forall` would be read as one more premise.
fn can_conclude(tree: Tree) -> Bool { tree is not :node("->" | "forall", _) }

// Returns nearly the same statement, and now and then the very same.
pub fn with_slip(edit rng: random.Rng, original: Fact) -> Fact {
  if original.types.is_empty() { return Fact { ..original, types: [none] } }
  var fact = copy original, values = List.filled_by(original.types.size, number => Tree.own(number))
  values[rng.below(values.size)] = :own(rng.below(values.size))
  at = rng.below(max(original.assumptions.size, 1))
  match rng.below(if original.assumptions.is_empty() { 3 } else { 6 }) {
    0 => fact.conclusion = original.conclusion.with_own(values)
    1 => fact.types[rng.below(original.types.size)] = Tree.node("Nat", [])
    2 => fact.types.push(none)
    3 => fact.assumptions[at] = original.assumptions[at].with_own(values)
    4 => fact.assumptions[at] = pick(edit rng, original.assumptions)
    else => _ = fact.assumptions.remove(at)
  }

  fact
}

// Returns a shape's assumptions and conclusion, with random values for its variables.
fn instance(edit rng: random.Rng, shape: Shape, visible: Visible) -> List<Tree> {
  var values = List<Tree>()
  for slot in shape.variables {
    symbols: List<Text> = match slot {
      "\{r}" => relations
      "\{f}" => ["abs", "succ"]
      "\{op}" => operations
      else => []
    }

    values.push(
      if symbols.is_empty() {
        random_tree(edit rng, visible, if rng.chance(0.2) { 1 } else { 0 })
      } else if rng.chance(0.2) {
        :own(0)
      } else {
        :node(pick(edit rng, symbols), [])
      }
    )
  }

  shape.fact.trees().map(tree => tree.with_own(values))
}

fn pattern_instance(edit rng: random.Rng, model: Convention, visible: Visible) -> Tree {
  pattern = pick(edit rng, model.patterns)
  instance(edit rng, pattern, visible)[0]
}

// The model lists every name, so a statement can have only this many symbols.
const most_symbols = 9

// Returns a statement that the model of the convention can name. It's often an instance of one of
// that model's laws or patterns.
pub fn random_statement(edit rng: random.Rng, model: Convention) -> Fact {
  loop {
    var fact = random_fact(edit rng)
    visible = Visible { own: fact.types.size }
    match rng.below(5) {
      0 | 1 => {
        law = pick(edit rng, model.laws)
        var trees = instance(edit rng, law, visible)
        fact.conclusion = trees.pop() else panic("a law has a conclusion")
        fact.assumptions = trees + fact.assumptions.first_items(rng.below(3))
        rng.shuffle(edit fact.assumptions)
        if rng.chance(0.3) { fact = with_slip(edit rng, fact) }
      }
      2 => {
        left = pattern_instance(edit rng, model, visible)
        right = pattern_instance(edit rng, model, visible)
        fact.conclusion = :node(pick(edit rng, relations), [left, right])
      }
      3 => fact.assumptions.push(pattern_instance(edit rng, model, visible))
      else => {}
    }

    fact = as_meant(fact)
    symbols = fact.trees().sum(tree => tree.parts().count(part => part is :node(_, _)))
    if symbols <= most_symbols and can_conclude(fact.conclusion) { return fact }
  }
}

const infix_symbols: Str = `<-> -> \/ /\ = != < <= > >= | ∈ ⊆ + - ++ ∪ * / % ∩ ^ ∘`

// Returns a type, which may have any symbol, and is often a proposition or nearly one.
fn near_proposition(edit rng: random.Rng, visible: Visible, depth: Int) -> Tree {
  var operands = List<Tree>()
  (symbol, count): (Text, Int) = match rng.below(if depth == 0 { 5 } else { 14 }) {
    0 | 1 => return random_variable(edit rng, visible)
    2 | 3 => ("Prop", 0)
    4 => (pick(edit rng, ["Prime", "Nat", "1"]), 0)
    5 => (pick(edit rng, ["Prime", "Fin", "Prop", "~", "unary-"]), 1)
    6 | 7 => (pick(edit rng, infix_symbols.words().list()), 2)
    8 | 9 => ("->", 2)
    10 | 11 => {
      callee = near_proposition(edit rng, visible, depth - 1)
      if callee is :node(_, []) { return callee }
      operands.push(callee)
      ("()", 1)
    }
    else => {
      if rng.chance(0.7) {
        operands.push(near_proposition(edit rng, visible, depth - 1))
      }

      inside = Visible { ..visible, inner: visible.inner + 1 }
      operands.push(near_proposition(edit rng, inside, depth - 1))
      (pick(edit rng, facts.quantifiers + ["forall", "forall"]), 0)
    }
  }

  for _ in 0..count {
    operands.push(near_proposition(edit rng, visible, depth - 1))
  }

  :node(symbol, operands)
}

// Returns a statement whose premises are all declarations. Many of its variables are unused.
pub fn random_declarations(edit rng: random.Rng) -> Fact {
  var types = List<Tree?>()
  for own in 0..1 + rng.below(6) {
    types.push(match rng.below(8) {
      0 => none
      1 if own > 0 => types[own - 1]
      else => near_proposition(edit rng, Visible { own }, rng.below(4))
    })
  }

  last = near_proposition(edit rng, Visible { own: types.size }, 2)
  Fact { types, assumptions: [], conclusion: :node("~", [last]) }
}
