import ./helpers { accepts }

test "a pattern names a part of a statement, wherever it is" {
  expect accepts("mul_pos_of_pos_of_pos", "(a b) : 0 < a -> 0 < b -> 0 < a * b")
  expect accepts(each("mul_self_nonneg", "mul_nonneg", "zero_le_mul"), "(a) : 0 <= a * a")
  expect not accepts("mul_self_nonneg", "(a b) : 0 <= a * b")
  expect not accepts("mul_pos", "(a b) : a * b < 0")
}

test "a variable that a law calls stands for one symbol throughout" {
  expect accepts("add_comm", "(a b) : a + b = b + a")
  expect accepts(each("max_comm", "sup_comm"), "(a b) : max(a, b) = max(b, a)")
  expect accepts("comm", "(f a b) : f(a, b) = f(b, a)")
  expect not accepts(each("mul_comm", "comm"), "(a b) : a + b = b + a")
  expect not accepts(each("add_comm", "mul_comm"), "(a b) : a + b = b * a")
}

test "a law names only a whole statement" {
  expect accepts("le_refl", "(a) : a <= a")
  expect not accepts("sub_refl", "(a) : a - a = 0")
}

test "a law's assumptions match different ones, in any order" {
  expect accepts("le_trans", "(a b c) : b <= c -> 0 < a -> a <= b -> a <= c")
  expect not accepts("le_trans", "(a b c) : a <= b -> c <= b -> a <= c")
  expect not accepts("le_trans", "(a) : a <= a -> a <= a")
}

test "a law doesn't take away the names that begin with `of`" {
  law = "law by_contra (p) : ~~p -> p"
  expect accepts(each("by_contra", "of_not_not"), "(p) : ~~p -> p", law)
  expect not accepts("of_not_not", "(a) : ~~a < 0 -> a < 0", law)
}

test "a slot may be filled from any assumption" {
  law = `law lt_from_{a} (a b c) : a <= b -> b < c`
  expect accepts(each("lt_from_one", "lt_from_two"), "(x y) : 1 <= x -> 2 <= x -> x < y", law)
}

test "a function is the same whether it's called or passed" {
  law = "law mono (f a b) : Monotone(f) -> f(a) <= f(b)"
  expect accepts("mono", "(a b) : Monotone(succ) -> succ(a) <= succ(b)", law)
  expect not accepts("mono", "(a b) : Monotone(abs) -> succ(a) <= succ(b)", law)
}

test "parts that differ only in their bound variables are the same" {
  expect accepts("and_self", `(a) : (exists x, x < a) /\ (exists y, y < a)`)
  expect not accepts("and_self", `(a) : (exists x, x < a) /\ (exists y, a < y)`)
  expect not accepts("and_self", `(a) : (exists x, x < x) /\ (exists y, y < a)`)
  expect not accepts("and_self", `: (exists x y, x < y) /\ (exists x y, y < x)`)
}
