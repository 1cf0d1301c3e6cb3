import ./helpers { accepts, mathlib, parsed, words_of }
import ./printing

test "a name reads the conclusion from left to right, and may leave out any operand" {
  text = "(a b c) : a * (b + 1) <= abs(-c)"
  expect accepts(each("mul_add_one_le_abs_neg", "mul_add_le", "mul_le_abs", "le"), text)
  expect not accepts(each("add_mul_le", "mul_one_le", "le_neg", "mul_add", "le_le", ""), text)
}

test "only the conclusion's own relation can be implied" {
  expect accepts(each("add_zero", "add_zero_eq", "add"), "(a) : a + 0 = a")
  expect not accepts("add_zero", "(a) : a = a + 0")
  expect accepts("mul_eq_zero", "(a b) : a * b = 0 <-> a = 0")
  expect not accepts("mul", "(a b) : a * b = 0 <-> a = 0")
}

test "assumptions follow `of`, in their order, and any may be left out" {
  text = "(a b c) : a <= b -> b < c -> a < c"
  expect accepts(each("lt_of_le_of_lt", "lt_of_lt", "lt_of_le"), text)
  expect not accepts(each("lt_of_lt_of_le", "lt_of_le_of_le", "lt_of", "of_le"), text)
  expect accepts("of_not_not", "(p) : ~~p -> p")
}

test "a mismatch says how far the name agrees, and what could come next" {
  statement = parsed("(a) : a * 1 = a")
  mismatch =
    find_mismatch(words_of("mul_zero"), grammar.derive(statement, mathlib())) else panic("fits")
  expect mismatch.agreed == 1
  expect mismatch.expected.map(each => "{each.word}: {printing.term_text(each.term, ["a"])}")
    == ["one: 1", "eq: a * 1 = a"]
}

test "the operands that a name reads backwards are found" {
  statement = parsed("(a) : (a + 0) * a = a")
  names = grammar.derive(statement, mathlib())
  expect find_swaps(words_of("zero_add_mul"), names) == [parsed("(a) : a + 0").conclusion]
  expect find_swaps(words_of("mul_zero_add"), names)?.size == 2
  expect find_swaps(words_of("one_add_mul"), names) is none
}
