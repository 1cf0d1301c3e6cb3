import ./helpers { mathlib, parsed }

fn best(text: Str, prefers_assumptions: Bool = false) -> Text? {
  statement = parsed(text)
  names = ranked_names(grammar.derive(statement, mathlib()), prefers_assumptions)
  names.first().map(words => words.join("_"))
}

test "the best name is the one that Mathlib uses" {
  expect best("(a) : 0 + a = a") == "zero_add"
  expect best("(a b) : a * b = b * a") == "mul_comm"
  expect best("(a) : 0 <= a * a") == "mul_self_nonneg"
  expect best(`(a b) : a * b = 0 <-> a = 0 \/ b = 0`) == "mul_eq_zero"
  expect best("(a b c) : a <= b -> b < c -> a < c") == "lt_of_le_of_lt"
  expect best("(p) : ~~p -> p") == "of_not_not"
}

test "assumptions are added if they're wanted, unless a law covers them" {
  expect best("(a b) : a < b -> succ(a) <= b") == "succ_le"
  expect best("(a b) : a < b -> succ(a) <= b", true) == "succ_le_of_lt"
  expect best("(a b c) : a <= b -> b <= c -> a <= c", true) == "le_trans"
}

test "a large statement gets a short name, and an empty one gets none" {
  expect best("(a b) : abs(a + 1) * abs(b - 1) <= abs(a * 2) + abs(b / 2)") == "mul_le_add"
  expect best("(p) : p -> p") is none
}
