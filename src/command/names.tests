// What the command says about names that are right, misleading, swapped, reused or unjudged.
import server/scenarios { run_command, write_file }
import ../helpers { mathlib_text }
import ./harness { clean, expect_run, reported, with_files }

test "a misleading name is shown with the part that disagrees" with scenarios {
  expect_run(
    """
      lemma mul_zero (a) : a * 1 = a
      lemma succ (a) : 0 != 1 -> succ(a) != a
      lemma le_of_lt_of_lt (a b) : a < b -> a <= b
      lemma pos (a) : abs(a) >= a
      """,
    reported("""
      l:1: misleading name: mul_zero
          a * 1 = a
          after `mul` the name says `zero`, but the statement has
            `one` for: 1
            `eq` for: a * 1 = a
          suggested name: mul_one

      l:2: misleading name: succ
          0 != 1 -> succ(a) != a
          after `succ` the name stops, but the statement has
            `ne` for: succ(a) != a
          suggested name: succ_ne

      l:3: misleading name: le_of_lt_of_lt
          a < b -> a <= b
          after `le_of_lt` the name says `of`, but the statement has nothing more
          suggested name: le_of_lt

      l:4: misleading name: pos
          abs(a) >= a
          at its start the name says `pos`, but the statement has
            `abs` for: abs(a)
            `ge` for: abs(a) >= a
          suggested name: abs_ge

      Checked 4 lemmas: 4 misleading names.
      """),
    vocabulary: mathlib_text,
  )
}

test "each kind of swap is shown, and exchanged names are pointed out" with scenarios {
  expect_run(
    """
      lemma min_le_left (a b) : min(a, b) <= b
      lemma min_le_right (a b) : min(a, b) <= a
      lemma zero_add (a) : a + 0 = a
      lemma lt_of_lt_of_le (a b c) : a <= b -> b < c -> a < c
      """,
    reported("""
      l:1: swapped variant: min_le_left
          min(a, b) <= b
          after `min_le` the name says `left`, but the statement has
            `right` for: min(a, b) <= b
          `min_le_right` is taken at l:2, and the two lemmas have each other's names
          suggested name: min_le_right'

      l:2: swapped variant: min_le_right
          min(a, b) <= a
          after `min_le` the name says `right`, but the statement has
            `left` for: min(a, b) <= a
          `min_le_left` is taken at l:1, and the two lemmas have each other's names
          suggested name: min_le_left'

      l:3: swapped variant: zero_add
          a + 0 = a
          the name has the operands the other way round in: a + 0
          suggested name: add_zero

      l:4: swapped variant: lt_of_lt_of_le
          a <= b -> b < c -> a < c
          the name has the assumptions out of order, which read: of_le_of_lt
          suggested name: lt_of_le_of_lt

      Checked 4 lemmas: 4 swapped variants.
      """),
    vocabulary: mathlib_text,
  )
}

test "assumptions that are out of order by more than one exchange are misleading" with scenarios {
  expect_run(
    """
      lemma lt_of_le_of_pos_of_lt (a b c) : 0 < a -> a < b -> b <= c -> a < c
      """,
    reported("""
      l:1: misleading name: lt_of_le_of_pos_of_lt
          0 < a -> a < b -> b <= c -> a < c
          after `lt_of_le` the name says `of`, but the statement has nothing more
          suggested name: lt_of_pos_of_lt_of_le

      Checked 1 lemma: 1 misleading name.
      """),
  )
}

test "an `of` in a symbol's words isn't taken for an assumption" with scenarios {
  with_files(vocabulary: "{mathlib_text}symbol ofNat of_nat\nsymbol ofInt of_int", () => {
    write_file(
      "a",
      """
        lemma of_int_of_nat (a) : ofNat(ofInt(a)) = a
        lemma lt_of_lt_of_of_nat_le (a b c) : ofNat(a) <= b -> b < c -> a < c
        lemma of_nat_lt_of_lt_of_le (a b c) : a <= b -> b < c -> ofNat(a) < c
        """,
    )
    lines = run_command("v a").stdout.lines()
    expect lines.filter(line => line.starts_with("a:") or line.contains("out of order")) == [
      "a:1: misleading name: of_int_of_nat",
      "a:2: swapped variant: lt_of_lt_of_of_nat_le",
      "    the name has the assumptions out of order, which read: of_of_nat_le_of_lt",
      "a:3: swapped variant: of_nat_lt_of_lt_of_le",
      "    the name has the assumptions out of order, which read: of_le_of_lt",
    ]
  })
}

test "a name that's taken isn't called exchanged unless both lemmas have the other's"
    with scenarios {
  with_files(vocabulary: mathlib_text, () => {
    write_file(
      "a",
      """
        lemma zero_add (a) : a + 0 = a
        lemma add_zero (a) : a * 1 = a
        lemma add_zero (a) : a * 2 = a
        """,
    )
    expect run_command("v a").stdout.lines().filter(line => line.contains("is taken"))
      == ["    `add_zero` is taken at a:2"]
  })
}

test "a name that can't be judged, or is used twice, is a finding" with scenarios {
  expect_run(
    """
      lemma add_zero (a) : a + 0 = b
      lemma add_zero (a) : a + 0 = a
      lemma id (p) : p -> p
      """,
    reported("""
      l:1: unjudged name: add_zero
          a + 0 = b
          `b` is neither in the vocabulary nor declared

      l:2: reused name: add_zero
          a + 0 = a
          the name is already used at l:1
          suggested name: add_zero_eq

      l:3: unjudged name: id
          p -> p
          the vocabulary gives no name for this statement

      Checked 3 lemmas: 1 reused name, 2 unjudged names.
      """),
    vocabulary: mathlib_text,
  )
}

test "a name says what's called, then the call, then the arguments" with scenarios {
  expect_run(
    """
      lemma comp_apply (f g x) : (f ∘ g)(x) = f(g(x))
      lemma add_apply (f g x) : (f + g)(x) = f(x) + g(x)
      lemma neg_apply (f x) : (-f)(x) = -f(x)
      lemma max_apply_zero (f g) : max(f, g)(0) = max(f(0), g(0))
      lemma apply_zero_apply_one (f) : f(0)(1) = 1
      lemma map_add (f a b) : f(a + b) = f(a) + f(b)
      """,
    clean("Checked 6 lemmas: nothing to report."),
  )
}

test "a name that says the call before what's called doesn't pass" with scenarios {
  expect_run(
    """
      lemma map_add (f g x) : (f + g)(x) = f(x) + g(x)
      lemma map_comp (f g x) : (f ∘ g)(x) = f(g(x))
      """,
    reported("""
      l:1: swapped variant: map_add
          (f + g)(x) = f(x) + g(x)
          the name has the operands the other way round in: (f + g)(x) = f(x) + g(x)
          suggested name: add_apply

      l:2: misleading name: map_comp
          (f ∘ g)(x) = f(g(x))
          after `map` the name says `comp`, but the statement has
            `eq` for: (f ∘ g)(x) = f(g(x))
          suggested name: comp_apply

      Checked 2 lemmas: 1 misleading name, 1 swapped variant.
      """),
  )
}
