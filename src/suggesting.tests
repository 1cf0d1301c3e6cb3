import random
import ./drawing/libraries
import ./drawing/writing
import ./helpers { lemmas_of, mathlib, proposals_for, vocabulary_of }
import ./models/convention { Convention, judged_part, namespace_of }
import ./models/facts { Named }
import ./models/namespaces
import ./models/outlines { outline }

fn suggestions(lines: List<Text>) -> List<Text?> {
  proposals_for(lemmas_of(lines), mathlib()).map(proposal => proposal.suggestion)
}

test "only a name that needs it gets a suggestion, which keeps its namespace" {
  lines: List<Text> = [
    "add_zero (a) : a + 0 = a",
    "Nat.add_zero' (a) : 0 + a = a",
    "x (a) : sqrt(a) = a",
  ]
  expect suggestions(lines) == [none, "Nat.zero_add", none]
}

test "a swap is mended with the rest of the name kept" {
  expect suggestions(["le_sup_left (a b) : b <= max(a, b)"]) == ["le_sup_right"]
}

test "a name isn't free even if its owner comes later, or is misnamed too" {
  expect suggestions(["zero_add (a) : a + 0 = a", "add_zero (a) : 0 + a = a"])
    == ["add_zero_eq", "zero_add_eq"]
}

test "once the other names run out, tags that are free are used" {
  lines = List.filled_by(4, i => "x{i} (a) : a + 0 = a") + ["add_zero'2 (a) : a + 0 = a"]
  expect suggestions(lines) == ["add_zero", "add_zero_eq", "add_zero'", "add_zero'3", none]
}

test "the second lemma with a name is given another" {
  lines: List<Text> = ["add_le (a b) : a + b <= b", "add_le (a b) : a + 0 <= b"]
  reviews = checking.review_names(lemmas_of(lines), mathlib())
  expect reviews.map(review => review.namesake) == [none, 0]
  expect suggestions(lines) == [none, "add_zero_le"]
}

fn mul_one(name: Str, type_name: Str) -> Text { "{name} (a : {type_name}) : a * 1 = a" }

test "a type isn't suggested if that name is a lemma's too, wherever it comes" {
  var lines: List<Text> = [mul_one("mul_one", "Int"), mul_one("mul_one", "Nat")]
  lines.insert(each(0..=2), mul_one("Nat.mul_one", "Rat"))
  expect suggestions(lines).filter_map(name => name) == ["mul_one_eq"]
}

test "a name with a type goes to the earliest lemma that wants it" {
  first = mul_one("mul_one", "Int")
  (bare, spaced) = (mul_one("mul_one", "Nat"), mul_one("Nat.x", "Nat"))
  expect suggestions([first, bare, bare, bare]) == [none, "Nat.mul_one", "mul_one_eq", "mul_one'"]
  expect suggestions([first, bare, spaced]) == [none, "Nat.mul_one", "Nat.mul_one_eq"]
  expect suggestions([first, spaced, bare]) == [none, "Nat.mul_one", "mul_one_eq"]
}

test "a best name that was only suggested doesn't call for a type" {
  expect suggestions([mul_one("x", "Int"), mul_one("y", "Nat")]) == ["mul_one", "mul_one_eq"]
}

test "only the earliest lemma with the best name is compared" {
  lines: List<Text> = [mul_one("x", "Nat"), mul_one("mul_one", "Nat"), mul_one("mul_one", "Int")]
  expect suggestions(lines) == ["mul_one_eq", none, "Int.mul_one"]
}

test "a lemma that's offered its type uses up no tag" {
  lines = ["Int", "Int", "Nat", "Int"].map(type_name => mul_one("mul_one", type_name))
  expect suggestions(lines) == [none, "mul_one_eq", "Nat.mul_one", "mul_one'"]
}

test "a type goes before a mended name, and before the names of two lemmas that have each other's" {
  lines: List<Text> = [
    "le_sup_left (a b : Nat) : b <= max(a, b)",
    "le_sup_right (a b : Int) : a <= max(a, b)",
  ]
  expect suggestions(lines) == ["Nat.le_sup_right", "Int.le_sup_left"]
}

// The rest of this file compares drawn libraries with the models, and so uses their vocabulary.

fn drawn_reviews(lines: [Text]) -> List<Review> {
  checking.review_names(lemmas_of(lines), vocabulary_of(convention.vocabulary_text))
}

fn drawn_suggestions(lines: [Text]) -> List<Text?> {
  proposals_for(lemmas_of(lines), vocabulary_of(convention.vocabulary_text))
    .map(proposal => proposal.suggestion)
}

// `lines` has the lemmas as they're written.
fn expect_true_reviews(named: [Named], lines: [Text], model: Convention) {
  var used = named.map(lemma => lemma.name)
  suggestions = drawn_suggestions(lines)
  for at, review in drawn_reviews(lines) {
    Named { name, fact } = named[at]
    all_names = model.names(fact)
    verdict = model.verdict(judged_part(name), fact, all_names)
    expect outline(review.verdict) == verdict
    expect review.namesake == used[..at].find(name)
    is_unjudged = verdict is :unknown_symbols(_) | :nothing_to_name
    can_keep_name = verdict is :passes and not used[..at].has(name)
    expect (suggestions[at] is none) == (is_unjudged or can_keep_name)
    suggestion = suggestions[at] else continue
    expect model.verdict(judged_part(suggestion), fact, all_names) is :passes
    expect not used.has(suggestion)

    // Alone, a lemma is offered its best name, unless its own will do.
    best_name = drawn_suggestions([lines[at]])[0] else "{namespace_of(name)}{judged_part(name)}"
    if namespaces.typed_name(named[at], best_name, named) is some(typed) and not used.has(typed) {
      expect suggestion == typed
    } else {
      expect namespace_of(suggestion) == namespace_of(name)
    }

    // A swap of sides or assumptions is just put right, if that name is free.
    if review.verdict is :wrong_side(_, words) | :swapped_assumptions(words, _) {
      mended = "{namespace_of(name)}{words.join("_")}"
      expect suggestion == mended or used.has(mended)
    }

    used.push(suggestion)
  }
}

test "names are judged and suggested as the model says" (seed: u32) {
  var rng = random.new(seed)
  model = Convention()
  named = libraries.random_library(edit rng, model)
  expect_true_reviews(named, writing.lines_of(edit rng, named), model)
}

test "a type is suggested as a namespace just when the model says" (seed: u32) {
  var rng = random.new(seed)
  model = Convention()
  named = libraries.random_typed_library(edit rng, model)
  expect_true_reviews(named, writing.lines_of(edit rng, named), model)
}

// In the second library no lemma is about a type. Each that was offered its type can't be judged
// there, so it's offered nothing, and another lemma has the name that it was offered.
test "the other suggestions are as if no lemma were about a type" (seed: u32) {
  var rng = random.new(seed)
  named = libraries.random_typed_library(edit rng, Convention())
  lines = writing.lines_of(edit rng, named)
  var expected = drawn_suggestions(lines)
  var untyped = lines.map(line => writing.about_no_type(line))
  for at, lemma in named {
    suggestion = copy expected[at] else continue
    if namespace_of(suggestion) == namespace_of(lemma.name) { continue }
    untyped[at] = "{lemma.name} : unknown"
    untyped.push("{suggestion} : unknown")
    expected[at] = none
  }

  expect drawn_suggestions(untyped)[..named.size] == expected
}
