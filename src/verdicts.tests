import random
import ./drawing/libraries
import ./drawing/statements
import ./drawing/writing
import ./helpers { mathlib, parsed, vocabulary_of, words_of }
import ./models/convention { Convention }
import ./models/outlines { Sort, outline }

fn verdict(name: Str, text: Str) -> Verdict { judge(name, parsed(text), mathlib()) }

test "names from Mathlib pass" {
  (name, text) = each(
    ("Nat.add_zero'", "(a : Nat) : a + 0 = a"),
    ("mul_add", "(a b c) : a * (b + c) = a * b + a * c"),
    ("neg_neg", "(a) : - -a = a"),
    ("sub_self", "(a) : a - a = 0"),
    ("sq_nonneg", "(a) : 0 <= a ^ 2"),
    ("abs_add_le", "(a b) : abs(a + b) <= abs(a) + abs(b)"),
    ("succ_le_of_lt", "(a b) : a < b -> succ(a) <= b"),
    ("not_forall", "(p) : ~(forall x, p(x)) <-> exists x, ~p(x)"),
    ("map_add", "(f a b) : f(a + b) = f(a) + f(b)"),
    ("mem_union", `(x s t) : x ∈ s ∪ t <-> x ∈ s \/ x ∈ t`),
    ("mul_right_cancel", "(a b c) : c != 0 -> a * c = b * c -> a = b"),
  )
  expect verdict(name, text) == :passes
}

test "a name that says what the statement doesn't is misleading" {
  expect verdict("mul_comm", "(a b) : a + b = b + a") is :misleading(Mismatch { agreed: 0, .. })
  expect verdict("mul_zero", "(a) : a * 1 = a") is :misleading(Mismatch { agreed: 1, .. })
  expect verdict("le_of_lt", "(a b) : a = b -> a <= b") is :misleading(Mismatch { agreed: 2, .. })
  expect verdict("le_add_left", "(a b c) : a <= b + c") is :misleading(_)
}

test "left for right, or right for left, is a swap" {
  expect verdict("add_le_add_left", "(a b c) : a <= b -> a + c <= b + c")
    is :wrong_side(_, ["add", "le", "add", "right"])
  expect verdict("right_distrib", "(a b c) : a * (b + c) = a * b + a * c")
    is :wrong_side(_, ["left", "distrib"])
  expect verdict("gcd_zero_left_eq_gcd_zero_right", "(a) : gcd(a, 0) = gcd(0, a)")
    is :wrong_side(_, [_, _, "right", _, _, _, "left"])
}

test "two wrong sides out of three are a swap" {
  name = "gcd_zero_left_add_gcd_zero_left_eq_gcd_zero_left"
  expect verdict(name, "(a) : gcd(a, 0) + gcd(a, 0) = gcd(0, a)")
    is :wrong_side(_, [_, _, "right", _, _, _, "right", _, _, _, "left"])
}

table Side | term: Str {
  left     | "gcd(0, a)"
  right    | "gcd(a, 0)"
}

type Summand { side: Side, named_side: Side }
type Summands = List<Summand> where 1 <= it.size <= 20

fn sum_name(sides: [Side]) -> Text { sides.map(side => "gcd_zero_{side.name}").join("_add_") }

test "a name that's wrong only in its sides is a swap, whichever they are" (summands: Summands) {
  name = sum_name(summands.map(summand => summand.named_side))
  true_name = sum_name(summands.map(summand => summand.side))
  found = verdict(name, "(a) : {summands.map(summand => summand.side.term).join(" + ")}")
  if name == true_name {
    expect found is :passes
  } else {
    expect found is :wrong_side(_, mended) and mended == words_of(true_name)
  }
}

test "operands or assumptions in the wrong order are a swap" {
  sum = parsed("(a) : a + 0").conclusion
  expect verdict("zero_add", "(a) : a + 0 = a") == :swapped_operands([sum])
  expect verdict("add_zero", "(a) : a = a + 0")
    == :swapped_operands([parsed("(a) : a = a + 0").conclusion])
  expect verdict("lt_of_lt_of_le", "(a b c) : a <= b -> b < c -> a < c")
    == :swapped_assumptions(words_of("lt_of_le_of_lt"), 1)
}

test "a function and its argument aren't operands that could be swapped" {
  text = "(f g a) : (f ∘ g)(a + a)"
  expect verdict("comp_map_add", text) == :passes
  expect verdict(each("add_map_comp", "map_comp_add", "map_add_comp"), text) is :misleading(_)
}

test "a name isn't passed if it can't be judged" {
  expect verdict("add", "(a) : a + b = sqrt(a)")
    == :unknown_symbols([:constant("b"), :constant("sqrt")])
  expect verdict("id", "(p) : p -> p") == :nothing_to_name
  expect verdict("add", "(a : Ring(Z)) : a + 17 = 17") == :passes
}

test "a name that passes still does when the vocabulary gains a law" (seed: u32) {
  var rng = random.new(seed)
  model = Convention()
  shapes = ["p", "q", "7", "r(p)", "r(p, q)"]
  laws = shapes.map(shape => "\nlaw bare (r p q) : {shape}\nlaw assuming (r p q) : p -> {shape}")
  words = vocabulary_of(convention.vocabulary_text)
  more_words = vocabulary_of(convention.vocabulary_text + rng.sample(laws, 2).join(""))
  for _ in 0..5 {
    fact = statements.random_statement(edit rng, model)
    text = writing.written(edit rng, fact)
    name = libraries.random_name(edit rng, model, fact, model.names(fact))
    if judge(name, parsed(text), words) is :passes {
      expect (name, text, outline(judge(name, parsed(text), more_words))) == (name, text, :passes)
    }
  }
}

// Each of these is the last word of a symbol's entry, and is in no pattern's or law's name.
const respelled: List<Text> = ["add", "mul", "eq", "abs", "succ", "exists", "forall", "fun", "two"]

fn with_of(words: [Text]) -> Text {
  words.map(word => if respelled.has(word) { "of_{word}" } else { "{word}" }).join("_")
}

test "a verdict is the same when the symbols' words begin with `of`" (seed: u32) {
  var rng = random.new(seed), other_text = copy convention.vocabulary_text
  for word in respelled { other_text = other_text.replace(" {word}\n", " of_{word}\n") }
  model = Convention()
  (words, other_words) = (vocabulary_of(convention.vocabulary_text), vocabulary_of(other_text))
  for _ in 0..10 {
    fact = statements.random_statement(edit rng, model)
    statement = parsed(writing.written(edit rng, fact))
    name = libraries.random_name(edit rng, model, fact, model.names(fact))
    plain = outline(judge(name, statement, words))
    other = outline(judge(with_of(words_of(name)), statement, other_words))
    expect (name, other.sort()) == (name, plain.sort())
    if plain is :swapped_assumptions(mended) {
      expect other == :swapped_assumptions(with_of(words_of(mended)))
    }
  }
}

// Returns the sort of each verdict.
fn compare_with_model(seed: u32, statement_count: Int) -> List<Sort> {
  var rng = random.new(seed), sorts = List<Sort>()
  (model, words) = (Convention(), vocabulary_of(convention.vocabulary_text))
  for _ in 0..statement_count {
    fact = statements.random_statement(edit rng, model)
    (text, all_names) = (writing.written(edit rng, fact), model.names(fact))
    for _ in 0..4 {
      name = libraries.random_name(edit rng, model, fact, all_names)
      expected = model.verdict(name, fact, all_names)
      expect (name, text, outline(judge(name, parsed(text), words))) == (name, text, expected)
      sorts.push(expected.sort())
    }
  }

  sorts
}

test "each verdict, and where the name disagrees, is the model's" (seed: u32) {
  _ = compare_with_model(seed, 4)
}

test "the drawn names get every kind of verdict" {
  set_time_limit(120s)
  sorts = compare_with_model(1, 400)
  for sort in Sort.all {
    least = if sort is :unknown_symbols | :nothing_to_name { 1 } else { 40 }
    expect sorts.count(each => each == sort) >= least
  }
}
