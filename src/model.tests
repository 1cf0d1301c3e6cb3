// Checks whole libraries against a plain model of the convention, which lists every acceptable
// name. The model has its own trees and text, and shares no code with the checker.
import random
import ./checking
import ./duplicates
import ./helpers { lemmas_of, mathlib, vocabulary_of }
import ./verdicts { Verdict }

const small_vocabulary = """
  symbol + add
  symbol * mul
  symbol < lt
  symbol = eq
  symbol unary- neg
  symbol 0 zero
  implied =
  pattern \{a}_pos (a) : 0 < a
  law \{op}_comm (op a b) : op(a, b) = op(b, a)
  """

const all_words: List<Text> = ["add", "mul", "lt", "eq", "neg", "zero", "pos", "comm", "of"]

table Sign | text: Str {
  add      | "+"
  mul      | "*"
  lt       | "<"
  eq       | "="
}

type Tree = letter(Int) | zero | neg(Tree) | pair(Sign, Tree, Tree)
type Fact { assumptions: List<Tree>, conclusion: Tree }

fn random_value(edit rng: random.Rng, depth: Int) -> Tree {
  match rng.below(if depth == 0 { 3 } else { 6 }) {
    0 | 1 => :letter(rng.below(3))
    2 => :zero
    3 => :neg(random_value(edit rng, depth - 1))
    else => {
      sign: Sign = if rng.chance(0.5) { :add } else { :mul }
      left = random_value(edit rng, depth - 1)
      :pair(sign, left, random_value(edit rng, depth - 1))
    }
  }
}

fn random_relation(edit rng: random.Rng, depth: Int) -> Tree {
  left = random_value(edit rng, depth)
  if left is :pair(sign, a, b) and rng.chance(0.2) { return :pair(:eq, left, :pair(sign, b, a)) }
  sign: Sign = if rng.chance(0.5) { :lt } else { :eq }
  :pair(sign, left, random_value(edit rng, depth))
}

fn random_fact(edit rng: random.Rng) -> Fact {
  var assumptions = List<Tree>()
  for _ in 0..rng.below(3) { assumptions.push(random_relation(edit rng, 1)) }
  depth = rng.below(3)
  Fact { assumptions, conclusion: random_relation(edit rng, depth) }
}

fn Tree.written(self, letters: [Text]) -> Text {
  match self {
    :letter(n) => letters[n]
    :zero => "0"
    :neg(inner) => "(-{inner.written(letters)})"
    :pair(sign, left, right) => "({left.written(letters)} {sign.text} {right.written(letters)})"
  }
}

// Variables are declared in alphabetical order, so a renaming reorders the declarations too.
fn Fact.line(self, name: Str, letters: [Text] = plain_letters) -> Text {
  parts = (@assumptions + [@conclusion]).map(tree => tree.written(letters))
  "{name} ({letters.sorted().join(" ")}) : {parts.join(" -> ")}"
}

const plain_letters: List<Text> = ["a", "b", "c"]

// Every description here begins with an underscore, so that they can be joined as they are.
fn joined(firsts: [Text], seconds: [Text]) -> List<Text> {
  firsts.flat_map(first => seconds.map(second => first + second))
}

fn or_nothing(descriptions: List<Text>) -> List<Text> { descriptions + [""] }

fn descriptions(tree: Tree) -> List<Text> {
  match tree {
    :letter(_) => []
    :zero => ["_zero"]
    :neg(inner) => joined(["_neg"], or_nothing(descriptions(inner)))
    :pair(sign, left, right) => {
      rights = or_nothing(descriptions(right))
      plain = joined(joined(or_nothing(descriptions(left)), ["_{sign.name}"]), rights)
      if sign is :lt and left is :zero { plain + joined(rights, ["_pos"]) } else { plain }
    }
  }
}

fn acceptable_names(fact: Fact) -> Set<Text> {
  var names = descriptions(fact.conclusion)
  if fact.conclusion is :pair(:eq, left, right) {
    names += descriptions(left)
    if left is :pair(sign, a, b) and right == :pair(sign, b, a) { names.push("_{sign.name}_comm") }
  }

  for assumption in fact.assumptions {
    names = joined(names, or_nothing(joined(["_of"], descriptions(assumption))))
  }

  Set.of(names.map(name => "{name[1..]}"))
}

// Returns an acceptable name, after a few slips or none.
fn random_name(edit rng: random.Rng, fact: Fact) -> Text {
  name = rng.choice(acceptable_names(fact).keys()) else panic("a relation has a name")
  var words = helpers.words_of(name)
  for _ in 0..rng.below(3) {
    at = rng.below(words.size)
    word = all_words[rng.below(all_words.size)]
    match rng.below(4) {
      0 => words[at] = word
      1 => words.insert(at, word)
      2 => if words.size > 1 { _ = words.remove(at) }
      else => words.swap(at, rng.below(words.size))
    }
  }

  words.join("_")
}

fn random_library(edit rng: random.Rng) -> List<(Text, Fact)> {
  var named = List<(Text, Fact)>()
  for _ in 0..6 {
    var fact = random_fact(edit rng)
    if rng.choice(named) is some((_, earlier)) and rng.chance(0.3) { fact = earlier }
    rng.shuffle(edit fact.assumptions)
    named.push((random_name(edit rng, fact), fact))
  }

  named
}

test "names are judged and suggested as the model says" (seed: u32) {
  var rng = random.new(seed)
  named = random_library(edit rng)
  lemmas = lemmas_of(named.map(((name, fact)) => fact.line(name)))
  var used = named.map(((name, _)) => name)
  for at, review in checking.review_names(lemmas, vocabulary_of(small_vocabulary)) {
    (name, fact) = named[at]
    acceptable = acceptable_names(fact)
    expect (review.verdict is :passes) == acceptable.has(name)
    expect (review.suggestion is none) == (acceptable.has(name) and not used[..at].has(name))
    suggestion = review.suggestion else continue
    expect acceptable.has(suggestion.cut('\'').0) and not used.has(suggestion)
    used.push(suggestion)
  }
}

// Some of these are also words of the vocabulary, or symbols that the statements don't use.
fn random_letters(edit rng: random.Rng) -> List<Text> {
  pool: List<Text> = ["a", "b", "c", "zero", "add", "abs", "op", "of", "left", "lemma", "α₁", "x'"]
  var letters = rng.sample(pool, 3)
  rng.shuffle(edit letters)
  letters
}

// All of a verdict but its terms, whose variables are numbered in the order of their declarations.
fn outline(verdict: Verdict) -> Text {
  match verdict {
    :misleading(mismatch) =>
      "misleading {mismatch.agreed} {mismatch.expected.map(each => each.word)}"
    :wrong_side(mismatch, mended) => "side {mismatch.agreed} {mended}"
    :swapped_operands(swapped) => "operands {swapped.size}"
    :swapped_assumptions(mended) => "assumptions {mended}"
    :unknown_symbols(symbols) => "unknown {symbols.map(symbol => symbol.spelling())}"
    :nothing_to_name => "nothing"
    :passes => "passes"
  }
}

test "renaming variables changes no verdict, suggestion or duplicate" (seed: u32) {
  var rng = random.new(seed), lines = List<Text>()
  named = random_library(edit rng)
  for (name, fact) in named { lines.push(fact.line(name, random_letters(edit rng))) }
  plain = lemmas_of(named.map(((name, fact)) => fact.line(name)))
  renamed = lemmas_of(lines)
  convention = mathlib()
  expect checking.review_names(renamed, convention)
      .map(each => (outline(each.verdict), each.suggestion))
    == checking.review_names(plain, convention)
      .map(each => (outline(each.verdict), each.suggestion))
  expect duplicates.find_repeats(renamed).map(repeat => repeat?.original)
    == duplicates.find_repeats(plain).map(repeat => repeat?.original)
}

fn Fact.sorted_parts(self, letters: [Text]) -> List<Text> {
  @assumptions.map(tree => tree.written(letters)).sorted() + [@conclusion.written(letters)]
}

fn is_same_fact(a: Fact, b: Fact) -> Bool {
  ["a b c", "a c b", "b a c", "b c a", "c a b", "c b a"].any(order => {
    a.sorted_parts(order.words().map(letter => "{letter}")) == b.sorted_parts(plain_letters)
  })
}

test "each lemma is a duplicate of the first that the model finds the same" (seed: u32) {
  var rng = random.new(seed), lines = List<Text>()
  facts = random_library(edit rng).map(((_, fact)) => fact)
  for fact in facts { lines.push(fact.line("x", random_letters(edit rng))) }
  for at, repeat in duplicates.find_repeats(lemmas_of(lines)) {
    expect repeat?.original == facts[..at].find_where(earlier => is_same_fact(facts[at], earlier))
  }
}
