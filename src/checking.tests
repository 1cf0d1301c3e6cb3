import ./helpers { lemmas_of, mathlib, no_coverage }

fn suggestions(lines: List<Text>) -> List<Text?> {
  review_names(lemmas_of(lines), mathlib(), no_coverage()).map(review => review.suggestion)
}

test "only a name that needs it gets a suggestion, which keeps its namespace" {
  lines: List<Text> = [
    "add_zero (a) : a + 0 = a",
    "Nat.add_zero' (a) : 0 + a = a",
    "x (a) : sqrt(a) = a",
  ]
  expect suggestions(lines) == [none, "Nat.zero_add", none]
}

test "a swap is mended with the rest of the name kept" {
  expect suggestions(["le_sup_left (a b) : b <= max(a, b)"]) == ["le_sup_right"]
}

test "a name isn't free even if its owner comes later, or is misnamed too" {
  expect suggestions(["zero_add (a) : a + 0 = a", "add_zero (a) : 0 + a = a"])
    == ["add_zero_eq", "zero_add_eq"]
}

test "once the natural names run out, tags that are free are used" {
  lines = List.filled_by(4, i => "x{i} (a) : a + 0 = a") + ["add_zero'2 (a) : a + 0 = a"]
  expect suggestions(lines) == ["add_zero", "add_zero_eq", "add_zero'", "add_zero'3", none]
}

test "the second lemma with a name is given another" {
  reviews = review_names(
    lemmas_of(["add_le (a b) : a + b <= b", "add_le (a b) : a + 0 <= b"]),
    mathlib(),
    no_coverage(),
  )
  expect reviews.map(review => review.namesake) == [none, 0]
  expect reviews.map(review => review.suggestion) == [none, "add_zero_le"]
}
