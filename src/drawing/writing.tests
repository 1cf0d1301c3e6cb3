// Writes drawn statements, lemmas and entries as text, with random names for their variables.
import random
import scan
import ../models/acceptance { Accepted }
import ../models/facts { Fact, Named, Tree, is_infix, quantifiers }
import ../models/propositions { is_proposition }
import ../notation
import ./statements

// These are also symbols, words of the vocabulary, or close to the notation's own words.
const letters: List<Text> = [
  "a", "b", "c", "abs", "succ", "max", "Nat", "zero", "of", "left", "lemma", "funny", "α₁", "x'",
  "Prop", "Prime",
]

// Writes a statement. Names are used again wherever that hides nothing that's needed. The
// assumptions whose positions are in `named` are written as variables, which changes no other name.
pub fn written(edit rng: random.Rng, fact: Fact, named: [Int] = []) -> Text {
  var writer = Writer { rng: random.new(rng.next()), pool: rng.sample(letters, 3) }
  var style = random.new(rng.next()), head = "", body = ""
  trees = fact.trees()
  for at, tree in trees {
    var count = writer.own.size
    while count < fact.types.size and (at == trees.size - 1 or rng.chance(0.5)) { count += 1 }
    for part in tree.parts() {
      if part is :own(number) { count = max(count, number + 1) }
    }

    groups = writer.declare(fact.types, count, trees[at..])
    is_in_head = body.is_empty() and style.chance(0.8)
    if is_in_head {
      head.add(groups)
    } else if not groups.is_empty() {
      body.add("forall {groups}, ")
    }

    text = writer.write(tree)
    if named.has(at) {
      free =
        writer.free_names(trees[at + 1..] + fact.types[count..].filter_map(type_tree => type_tree))
      declared = "{style.choice(free) else "h"} : {text}"
      if is_in_head { head.add("({declared})") } else { body.add("forall {declared}, ") }
    } else {
      body.add(if at == trees.size - 1 { text } else { "{text} -> " })
    }
  }

  "{head} : {body}"
}

type Writer { rng: random.Rng, pool: List<Text>, own: List<Text> = [], inner: List<Text> = [] }

// Declares the lemma's own variables until there are `count`. Some of one type share a group.
fn Writer.declare(edit self, types: [Tree?], count: Int, later: [Tree]) -> Text {
  var text = ""
  while @own.size < count {
    type_tree = types[@own.size]
    suffix = if type_tree is some(tree) { " : {@write(tree)}" } else { "" }
    var group = List<Text>()
    while group.is_empty()
        or @own.size < count and types[@own.size] == type_tree and @rng.chance(0.7) {
      scope = later + types[@own.size + 1..].filter_map(other => other)
      name = @new_name(scope, 0)
      @own.push(name)
      group.push(name)
    }

    text.add("({group.join(" ")}{suffix})")
  }

  text
}

// The names that would hide nothing that the trees need, inside `depth` more quantifiers.
fn Writer.free_names(self, scope: [Tree], depth: Int = 0) -> List<Text> {
  needed = scope.flat_map(tree => @names_in(tree, depth))
  @pool.filter(name => not needed.has(name))
}

fn Writer.new_name(edit self, scope: [Tree], depth: Int) -> Text {
  free = @free_names(scope, depth)
  @rng.choice(free) else "v{@own.size}.{@inner.size}"
}

// The names given so far that the tree needs, when it's inside `depth` more quantifiers.
fn Writer.names_in(self, tree: Tree, depth: Int) -> List<Text> {
  match tree {
    :own(number) => if number < @own.size { [@own[number]] } else { [] }
    :inner(up) => if up < depth { [] } else { [@inner[@inner.size - 1 - (up - depth)]] }
    :node(symbol, operands) => {
      var needed: List<Text> = [symbol]
      for at, operand in operands {
        is_body = quantifiers.has(symbol) and at == operands.size - 1
        needed += @names_in(operand, if is_body { depth + 1 } else { depth })
      }

      needed
    }
  }
}

fn Writer.write(edit self, tree: Tree) -> Text {
  :node(symbol, operands) = tree else return @names_in(tree, 0)[0]
  if quantifiers.has(symbol) { return @write_quantifier(symbol, operands) }
  var texts = List<Text>()
  for operand in operands { texts.push(@write(operand)) }
  match symbol {
    "()" => "{texts[0]}({texts[1..].join(", ")})"
    "unary-" | "~" => "({symbol.trim_prefix("unary")}{texts[0]})"
    _ if is_infix(symbol) => "({texts[0]} {symbol} {texts[1]})"
    _ if texts.is_empty() => symbol
    _ if @rng.chance(0.1) => "({symbol})({texts.join(", ")})"
    else => "{symbol}({texts.join(", ")})"
  }
}

fn Writer.write_quantifier(edit self, symbol: Str, operands: [Tree]) -> Text {
  body = operands[operands.size - 1]
  suffix = if operands.size == 2 { " : {@write(operands[0])}" } else { "" }
  name = @new_name([body], 1)
  declared = if @rng.chance(0.5) { "({name}{suffix})" } else { "{name}{suffix}" }
  @inner.push(name)
  text = "({symbol} {declared}{if symbol == "fun" { " =>" } else { "," }} {@write(body)})"
  _ = @inner.pop()
  text
}

// Writes each lemma, with new names for its variables, but without the word `lemma`. Assumptions
// are written either way, or else with `only_arrows`, which changes nothing else.
pub fn lines_of(edit rng: random.Rng, library: [Named], only_arrows: Bool = false) -> List<Text> {
  var lines = List<Text>()
  for Named { name, fact } in library {
    var named = List<Int>()
    for at, tree in fact.assumptions {
      if rng.chance(0.6) and is_proposition(tree, fact.types) and not only_arrows { named.push(at) }
    }

    lines.push("{name} {written(edit rng, fact, named)}")
  }

  lines
}

pub fn entry_lines_of(edit rng: random.Rng, entries: [Accepted]) -> List<Text> {
  lines = lines_of(edit rng, entries.map(entry => entry.named))
  List.filled_by(lines.size, at => "{entries[at].kind} {lines[at]}")
}

// Gives a lemma's line one more variable, which has no type.
pub fn about_no_type(line: Str) -> Text {
  (name, rest) = line.cut(' ')
  "{name} (spare) {rest else panic("a lemma has a statement")}"
}

pub fn entry_about_no_type(line: Str) -> Text {
  (kind, lemma) = line.cut(' ')
  "{kind} {about_no_type(lemma else panic("an entry has a lemma"))}"
}

test "the written statements have every way that a name is looked up" {
  var rng = random.new(1), counts = Map<Text, Int>()
  for _ in 0..200 {
    fact = statements.random_fact(edit rng)
    names = notation.read_statement(scan.new(written(edit rng, fact))).variable_names
    if Set.of(names).size < names.size { counts.increment("a name that's used again") }
    if fact.types.any(type_tree => type_tree is some(:own(_))) {
      counts.increment("a variable as a type")
    }

    for part in fact.trees().flat_map(tree => tree.parts()) {
      :node(symbol, operands) = part else continue
      if names.has(symbol) { counts.increment("a constant with a variable's name") }
      if symbol == "()" {
        counts.increment(
          if operands[0] is :node(_, _) { "a compound call" } else { "a called variable" }
        )
      }

      if quantifiers.has(symbol) and operands.size == 2 { counts.increment("a typed quantifier") }
    }
  }

  expect counts.size == 6 and counts.all((_, count) => count >= 5)
}
