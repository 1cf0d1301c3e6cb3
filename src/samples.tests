// Draws statements that use every part of the notation, and writes them with random names for their
// variables.
import random
import scan
import ./models/facts { Fact, Tree, is_infix, quantifiers }
import ./notation

pub fn pick<T: Copy>(edit rng: random.Rng, items: [T]) -> T {
  rng.choice(items) else panic("there is something to pick")
}

// How many variables of each kind can be used.
pub data Visible { own: Int, inner: Int = 0 }

const unary: List<Text> = ["unary-", "~", "abs", "succ"]
pub const operations: List<Text> = ["+", "*", "max", "gcd"]
pub const relations: List<Text> = ["<", "<=", "="]

// The example vocabulary has no word for 7, or for c.
const leaves: List<Text> = ["0", "0", "0", "1", "2", "7", "succ"]

pub fn random_variable(edit rng: random.Rng, visible: Visible) -> Tree {
  if visible.inner > 0 and rng.chance(0.6) { return :inner(rng.below(visible.inner)) }
  if visible.own > 0 and rng.chance(0.99) { :own(rng.below(visible.own)) } else { :node("c", []) }
}

pub fn random_tree(edit rng: random.Rng, visible: Visible, depth: Int) -> Tree {
  var operands = List<Tree>()
  (symbol, count): (Text, Int) = match rng.below(if depth == 0 { 4 } else { 13 }) {
    0..=2 => return random_variable(edit rng, visible)
    3 => (pick(edit rng, leaves), 0)
    4 | 5 => (pick(edit rng, unary), 1)
    6..=8 => (pick(edit rng, operations), 2)
    9 => (pick(edit rng, relations + ["->"]), 2)
    10 => {
      callee = if rng.chance(0.5) {
        random_variable(edit rng, visible)
      } else {
        random_tree(edit rng, visible, depth - 1)
      }

      if callee is :node(_, []) { return callee }
      operands.push(callee)
      ("()", 1 + rng.below(2))
    }
    else => {
      if random_type(edit rng, visible, depth - 1) is some(type_tree) { operands.push(type_tree) }
      operands.push(random_tree(edit rng, Visible { ..visible, inner: visible.inner + 1 }, depth))
      (pick(edit rng, quantifiers), 0)
    }
  }

  for _ in 0..count { operands.push(random_tree(edit rng, visible, depth - 1)) }
  :node(symbol, operands)
}

fn random_type(edit rng: random.Rng, visible: Visible, depth: Int) -> Tree? {
  match rng.below(8) {
    0 => Tree.node("Nat", [])
    1 => random_tree(edit rng, visible, depth)
    2 => Tree.node("Prop", [])
    3 => random_variable(edit rng, visible)
    else => none
  }
}

pub fn random_claim(edit rng: random.Rng, visible: Visible, depth: Int) -> Tree {
  if rng.chance(0.3) { return random_tree(edit rng, visible, depth + 1) }
  left = random_tree(edit rng, visible, depth)
  :node(pick(edit rng, relations), [left, random_tree(edit rng, visible, depth)])
}

pub fn random_fact(edit rng: random.Rng) -> Fact {
  var types = List<Tree?>(), assumptions = List<Tree>()
  for own in 0..1 + rng.below(4) {
    is_repeated = own > 0 and rng.chance(0.3)
    types.push(if is_repeated { types[own - 1] } else { random_type(edit rng, Visible { own }, 1) })
  }

  visible = Visible { own: types.size }
  for _ in 0..rng.below(4) {
    assumptions.push(random_claim(edit rng, visible, rng.below(2)))
  }

  loop {
    conclusion = random_claim(edit rng, visible, rng.below(3))
    if can_conclude(conclusion) { return Fact { types, assumptions, conclusion } }
  }
}

// An implication or a `forall` would be read as one more premise.
pub fn can_conclude(tree: Tree) -> Bool { tree is not :node("->" | "forall", _) }

// Returns nearly the same statement, and now and then the very same.
pub fn with_slip(edit rng: random.Rng, original: Fact) -> Fact {
  if original.types.is_empty() { return Fact { ..original, types: [none] } }
  var fact = copy original, values = List.filled_by(original.types.size, number => Tree.own(number))
  values[rng.below(values.size)] = :own(rng.below(values.size))
  at = rng.below(max(original.assumptions.size, 1))
  match rng.below(if original.assumptions.is_empty() { 3 } else { 6 }) {
    0 => fact.conclusion = original.conclusion.with_own(values)
    1 => fact.types[rng.below(original.types.size)] = Tree.node("Nat", [])
    2 => fact.types.push(none)
    3 => fact.assumptions[at] = original.assumptions[at].with_own(values)
    4 => fact.assumptions[at] = pick(edit rng, original.assumptions)
    else => _ = fact.assumptions.remove(at)
  }

  fact
}

// These are also symbols, words of the vocabulary, or close to the notation's own words.
const letters: List<Text> = [
  "a", "b", "c", "abs", "succ", "max", "Nat", "zero", "of", "left", "lemma", "funny", "α₁", "x'",
  "Prop", "Prime",
]

// Writes a statement. Names are used again wherever that hides nothing that's needed. The
// assumptions whose positions are in `named` are written as variables, which changes no other name.
pub fn written(edit rng: random.Rng, fact: Fact, named: [Int] = []) -> Text {
  var writer = Writer { rng: random.new(rng.next()), pool: rng.sample(letters, 3) }
  var style = random.new(rng.next()), head = "", body = ""
  trees = fact.trees()
  for at, tree in trees {
    var count = writer.own.size
    while count < fact.types.size and (at == trees.size - 1 or rng.chance(0.5)) { count += 1 }
    for part in tree.parts() {
      if part is :own(number) { count = max(count, number + 1) }
    }

    groups = writer.declare(fact.types, count, trees[at..])
    is_in_head = body.is_empty() and style.chance(0.8)
    if is_in_head {
      head.add(groups)
    } else if not groups.is_empty() {
      body.add("forall {groups}, ")
    }

    text = writer.write(tree)
    if named.has(at) {
      free =
        writer.free_names(trees[at + 1..] + fact.types[count..].filter_map(type_tree => type_tree))
      declared = "{style.choice(free) else "h"} : {text}"
      if is_in_head { head.add("({declared})") } else { body.add("forall {declared}, ") }
    } else {
      body.add(if at == trees.size - 1 { text } else { "{text} -> " })
    }
  }

  "{head} : {body}"
}

type Writer { rng: random.Rng, pool: List<Text>, own: List<Text> = [], inner: List<Text> = [] }

// Declares the lemma's own variables until there are `count`. Some of one type share a group.
fn Writer.declare(edit self, types: [Tree?], count: Int, later: [Tree]) -> Text {
  var text = ""
  while @own.size < count {
    type_tree = types[@own.size]
    suffix = if type_tree is some(tree) { " : {@write(tree)}" } else { "" }
    var group = List<Text>()
    while group.is_empty()
        or @own.size < count and types[@own.size] == type_tree and @rng.chance(0.7) {
      scope = later + types[@own.size + 1..].filter_map(other => other)
      name = @new_name(scope, 0)
      @own.push(name)
      group.push(name)
    }

    text.add("({group.join(" ")}{suffix})")
  }

  text
}

// The names that would hide nothing that the trees need, inside `depth` more quantifiers.
fn Writer.free_names(self, scope: [Tree], depth: Int = 0) -> List<Text> {
  needed = scope.flat_map(tree => @names_in(tree, depth))
  @pool.filter(name => not needed.has(name))
}

fn Writer.new_name(edit self, scope: [Tree], depth: Int) -> Text {
  free = @free_names(scope, depth)
  @rng.choice(free) else "v{@own.size}.{@inner.size}"
}

// The names given so far that the tree needs, when it's inside `depth` more quantifiers.
fn Writer.names_in(self, tree: Tree, depth: Int) -> List<Text> {
  match tree {
    :own(number) => if number < @own.size { [@own[number]] } else { [] }
    :inner(up) => if up < depth { [] } else { [@inner[@inner.size - 1 - (up - depth)]] }
    :node(symbol, operands) => {
      var needed: List<Text> = [symbol]
      for at, operand in operands {
        is_body = quantifiers.has(symbol) and at == operands.size - 1
        needed += @names_in(operand, if is_body { depth + 1 } else { depth })
      }

      needed
    }
  }
}

fn Writer.write(edit self, tree: Tree) -> Text {
  :node(symbol, operands) = tree else return @names_in(tree, 0)[0]
  if quantifiers.has(symbol) { return @write_quantifier(symbol, operands) }
  var texts = List<Text>()
  for operand in operands { texts.push(@write(operand)) }
  match symbol {
    "()" => "{texts[0]}({texts[1..].join(", ")})"
    "unary-" | "~" => "({symbol.trim_prefix("unary")}{texts[0]})"
    _ if is_infix(symbol) => "({texts[0]} {symbol} {texts[1]})"
    _ if texts.is_empty() => symbol
    _ if @rng.chance(0.1) => "({symbol})({texts.join(", ")})"
    else => "{symbol}({texts.join(", ")})"
  }
}

fn Writer.write_quantifier(edit self, symbol: Str, operands: [Tree]) -> Text {
  body = operands[operands.size - 1]
  suffix = if operands.size == 2 { " : {@write(operands[0])}" } else { "" }
  name = @new_name([body], 1)
  declared = if @rng.chance(0.5) { "({name}{suffix})" } else { "{name}{suffix}" }
  @inner.push(name)
  text = "({symbol} {declared}{if symbol == "fun" { " =>" } else { "," }} {@write(body)})"
  _ = @inner.pop()
  text
}

test "the samples have every way that a name is looked up" {
  var rng = random.new(1), counts = Map<Text, Int>()
  for _ in 0..200 {
    fact = random_fact(edit rng)
    names = notation.read_statement(scan.new(written(edit rng, fact))).variable_names
    if Set.of(names).size < names.size { counts.increment("a name that's used again") }
    if fact.types.any(type_tree => type_tree is some(:own(_))) {
      counts.increment("a variable as a type")
    }

    for part in fact.trees().flat_map(tree => tree.parts()) {
      :node(symbol, operands) = part else continue
      if names.has(symbol) { counts.increment("a constant with a variable's name") }
      if symbol == "()" {
        counts.increment(
          if operands[0] is :node(_, _) { "a compound call" } else { "a called variable" }
        )
      }

      if quantifiers.has(symbol) and operands.size == 2 { counts.increment("a typed quantifier") }
    }
  }

  expect counts.size == 6 and counts.all((_, count) => count >= 5)
}
