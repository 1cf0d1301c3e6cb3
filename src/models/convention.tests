// A plain model of the naming convention, which lists every name of a statement. It has its own
// trees and its own matching. All that it shares with the checker is the reader of statements.
import ../helpers { mathlib_text, parsed, words_of }
import ./facts { Fact, Tree, quantifiers }
import ./outlines { Agreement, Outline }

// These add a phrase of two words, more sides, laws whose assumptions fill or share a slot, and
// one whose conclusion has nothing to name.
pub const vocabulary_text: Text = mathlib_text + """
  symbol <= not_gt
  symbol Monotone monotone
  pattern \{op}_one_left (op a) : op(1, a)
  pattern \{op}_one_right (op a) : op(a, 1)
  law lt_from_\{a} (a b c) : a <= b -> b < c
  law absurd (p q) : ~p -> q
  law \{f}_mono (f a b) : Monotone(f) -> a <= b -> f(a) <= f(b)
  """

// A pattern or a law. `variables` has the slot that stands for each, such as `{a}`.
pub data Shape { name: List<Text>, variables: List<Text>, fact: Fact }

pub data Convention {
  phrases: Map<Text, List<Text>> = Map(),
  implied: List<Text> = [],
  patterns: List<Shape> = [],
  laws: List<Shape> = [],
}

pub fn Convention.new() -> Convention {
  var convention = Convention {}
  for line in vocabulary_text.lines() {
    entry = line.cut('#').0
    fields: List<Text> = entry.words().map(field => "{field}")
    match fields.first() else "" {
      "symbol" => convention.phrases.get_or_insert(fields[1], []).extend(fields[2..])
      "implied" => convention.implied.extend(fields[1..])
      "pattern" => convention.patterns.push(shape_of(fields[1], fields[2..].join(" ")))
      "law" => convention.laws.push(shape_of(fields[1], fields[2..].join(" ")))
      else => {}
    }
  }

  convention
}

fn shape_of(name: Str, statement: Str) -> Shape {
  variables = statement[1..].cut(')').0.words().map(variable => "\{{variable}}")
  Shape { name: words_of(name), variables, fact: facts.fact_of(parsed(statement)) }
}

// Each description, with the fewest pairs of operands that it reads the wrong way round. Every
// word here has an underscore before it, so that descriptions can be joined as they are.
pub type Names = Map<Text, Int>

fn said(phrases: [Text]) -> Names { Map.of(phrases, phrase => ("_{phrase}", 0)) }

fn silence() -> Names { Map.of_pairs([("", 0)]) }

fn either(choices: [Names]) -> Names {
  var all = Names()
  for names in choices {
    for name, swaps in names { all[name] = min(swaps, all.get(name) else swaps) }
  }

  all
}

fn joined(parts: [Names]) -> Names {
  var all = silence()
  for part in parts {
    all = either(all.map((start, m) => Map.of_pairs(part.map((end, n) => (start + end, m + n)))))
  }

  all
}

fn or_nothing(names: Names) -> Names { either([names, silence()]) }

fn swapped(names: Names) -> Names { Map.of_pairs(names.map((name, swaps) => (name, swaps + 1))) }

fn Convention.words_for(self, symbol: Text) -> Names { said(@phrases.get(symbol) else []) }

fn Convention.descriptions(self, tree: Tree) -> Names {
  :node(symbol, operands) = tree else return Names()
  var choices =
    @patterns.map(shape => @shape_names(shape, [(shape.fact.conclusion, tree)], assumptions: []))
  word = @words_for(symbol)
  named = if quantifiers.has(symbol) { operands.last_items(1) } else { operands[..] }
  parts = named.map(operand => or_nothing(@descriptions(operand)))
  if facts.is_infix(symbol) {
    choices += [joined([parts[0], word, parts[1]]), swapped(joined([parts[1], word, parts[0]]))]
  } else if symbol == "()" {
    choices.push(joined([parts[0], word] + parts[1..]))
  } else {
    choices.push(joined([word] + parts))
    if parts.size == 2 { choices.push(swapped(joined([word, parts[1], parts[0]]))) }
  }

  either(choices)
}

// What a shape's variable stands for. A symbol that's called is a node with no operands.
type Binding { variable: Int, tree: Tree, is_called: Bool = false }

// Lists what each occurrence of a variable would have to be, whether or not those agree.
fn bindings(shape: Tree, tree: Tree) -> List<Binding>? {
  if shape is :own(variable) { return [Binding { variable, tree }] }
  (:node(wanted, shapes), :node(symbol, operands)) = (shape, tree) else return none
  var found = List<Binding>(), inside = copy shapes
  if wanted != symbol {
    if wanted != "()" or quantifiers.has(symbol) { return none }
    :own(variable) = inside.remove(0) else return none
    found.push(Binding { variable, tree: :node(symbol, []), is_called: true })
  }

  if inside.size != operands.size { return none }
  for at, operand in operands { found += try bindings(inside[at], operand) }
  found
}

// `paired` has the shape's conclusion and first few assumptions, each with the tree that it has to
// match. Tries each of the remaining `assumptions` for the next.
fn Convention.shape_names(
  self,
  shape: Shape,
  paired: [(Tree, Tree)],
  assumptions: [Tree],
) -> Names {
  var found = List<Binding>()
  for (wanted, tree) in paired { found += bindings(wanted, tree) else return Names() }
  if found.any(a => found.any(b => a.variable == b.variable and a.tree != b.tree)) {
    return Names()
  }

  if shape.fact.assumptions.get(paired.size - 1) is some(wanted) {
    return either(List.filled_by(assumptions.size, at => {
      @shape_names(
        shape,
        paired + [(wanted, assumptions[at])],
        assumptions[..at] + assumptions[at + 1..],
      )
    }))
  }

  joined(shape.name.map(word => {
    variable = shape.variables.find(word) else return said([word])
    binding = found.first_where(each => each.variable == variable) else panic("a slot is filled")
    if binding.is_called and binding.tree is :node(symbol, _) { return @words_for(symbol) }
    or_nothing(@descriptions(binding.tree))
  }))
}

pub fn Convention.law_names(self, fact: Fact) -> Names {
  either(
    @laws.map(law => @shape_names(law, [(law.fact.conclusion, fact.conclusion)], fact.assumptions))
  )
}

pub fn Convention.names(self, fact: Fact) -> Names {
  var choices: List<Names> = [@descriptions(fact.conclusion)]
  if fact.conclusion is :node(symbol, [left, right]) and @implied.has(symbol) {
    choices += [@descriptions(left), swapped(@descriptions(right))]
  }

  conclusion = either(choices)
  start = if conclusion.is_empty() { silence() } else { conclusion }
  var parts: List<Names> = [either([@law_names(fact), start])]
  for tree in fact.assumptions {
    parts.push(or_nothing(joined([said(["of"]), @descriptions(tree)])))
  }

  Map.of_pairs(joined(parts).filter_map((name, swaps) => ("{try name.strip_prefix("_")}", swaps)))
}

fn Convention.unknown_symbols(self, tree: Tree) -> List<Text> {
  :node(symbol, operands) = tree else return []
  named = if quantifiers.has(symbol) { operands.last_items(1) } else { operands[..] }
  inside = named.flat_map(operand => @unknown_symbols(operand))
  if @phrases.has(symbol) or symbol[0].is_digit() { inside } else { inside + [symbol] }
}

// The name with any of its `left`s and `right`s changed to the other. The fewest changes come
// first, and then the earliest.
pub fn other_sides(name: Str) -> List<Text> {
  words = words_of(name)
  var choices: List<List<Int>> = [[]]
  for at, word in words {
    if word is "left" | "right" { choices += choices.map(places => places + [at]) }
  }

  choices[1..].sorted_by(places => (places.size, copy places)).map(places => {
    var changed = copy words
    for at in places {
      changed[at] = if words[at] == "left" { "right" } else { "left" }
    }

    changed.join("_")
  })
}

// The name with each two neighboring `of` parts exchanged.
pub fn other_orders(name: Str) -> List<Text> {
  words = words_of(name)
  starts = List.filled_by(words.size + 1, at => at).filter(at => (words.get(at) else "of") == "of")
  List.filled_by(max(starts.size - 2, 0), n => {
    (first, second, end) = (starts[n], starts[n + 1], starts[n + 2])
    (words[..first] + words[second..end] + words[first..second] + words[end..]).join("_")
  })
}

fn agreement(name: Str, acceptable: [Text]) -> Agreement {
  words = words_of(name)
  for agreed in reverse 0..words.size + 1 {
    start = words[..agreed].map(word => "{word}_").join("")
    rests = acceptable.filter_map(other => "{try "{other}_".strip_prefix(start)}")
    if rests.is_empty() { continue }
    next = Set.of(rests.filter(rest => rest != "").map(rest => "{rest.cut('_').0}"))
    return Agreement { agreed, next_words: next.keys().sorted() }
  }

  panic("the statement has a name")
}

// `names` are the fact's.
pub fn Convention.verdict(self, name: Str, fact: Fact, names: Names) -> Outline {
  unknown = Set.of(fact.trees().flat_map(tree => @unknown_symbols(tree)))
  if not unknown.is_empty() { return :unknown_symbols(unknown.keys().sorted()) }
  acceptable: List<Text> = names.filter_map((other, swaps) => if swaps == 0 { other } else { none })
  if acceptable.is_empty() { return :nothing_to_name }
  if acceptable.has(name) { return :passes }
  if other_sides(name).first_where(other => acceptable.has(other)) is some(mended) {
    return :wrong_side(agreement(name, acceptable), mended)
  }

  if other_orders(name).first_where(other => acceptable.has(other)) is some(mended) {
    return :swapped_assumptions(mended)
  }

  if names.get(name) is some(swaps) { return :swapped_operands(swaps) }
  :misleading(agreement(name, acceptable))
}

// The name up to its last dot, if it has one.
pub fn namespace_of(name: Str) -> Str {
  if name.find_last('.') is some(dot) { name[..dot + 1] } else { "" }
}

// A namespace and a tag aren't judged.
pub fn judged_part(name: Str) -> Str { name.trim_prefix(namespace_of(name)).cut('\'').0 }
