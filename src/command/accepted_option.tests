// `--accepted` hides the findings that its file covers, and reports the entries that hide none.
import server/scenarios { run_command, write_file }
import ./harness { clean, expect_run, refused, reported, small_vocabulary, with_files }

test "each kind of finding can be accepted, and the summary counts them" with scenarios {
  expect_run(
    """
      lemma le_total (a b : Int) : a <= b \\/ b <= a
      lemma zero_add (a) : a + 0 = a
      lemma dvd_refl (a) : a | a
      lemma lt_of_le_of_lt (a b c) : a <= b -> b < c -> a < c
      lemma lt_of_lt_of_le (x y z) (h : y < z) (k : x <= y) : x < z
      """,
    clean("Checked 5 lemmas: nothing to report (4 accepted)."),
    accepted: """
      # Agreed by the group.
      misleading le_total (y x : Int) :  # traditional
          x ≤ y ∨ y ≤ x
      swapped zero_add (n) : n + 0 = n
      unjudged dvd_refl (a) : a | a
      duplicate lt_of_lt_of_le (a b c) : a <= b -> b < c -> a < c
      unjudged dvd_refl (b) : b | b
      """,
  )
}

test "an accepted name is offered no other, unless it's reused" with scenarios {
  expect_run(
    """
      lemma mul_zero (a : Nat) : a * 1 = a
      lemma mul_add (a : Int) : a * 1 = a
      lemma mul_sub (a) : a * 0 = 0
      lemma sub_add_cancel (a b : Int) : a - b + b = a
      lemma sub_add_cancel (a b : Rat) : a - b + b = a
      """,
    reported("""
      l:2: misleading name: mul_add
          a * 1 = a
          after `mul` the name says `add`, but the statement has
            `one` for: 1
            `eq` for: a * 1 = a
          suggested name: mul_one

      l:3: misleading name: mul_sub
          a * 0 = 0
          after `mul` the name says `sub`, but the statement has
            `zero` for: 0
            `eq` for: a * 0 = 0
          `mul_zero` is taken at l:1
          suggested name: mul_zero_eq_zero

      l:5: reused name: sub_add_cancel
          a - b + b = a
          the name is already used at l:4
          suggested name: sub_add

      Checked 5 lemmas: 2 misleading names, 1 reused name (3 accepted).
      """),
    accepted: """
      misleading mul_zero (a : Nat) : a * 1 = a
      misleading sub_add_cancel (a b : Int) : a - b + b = a
      misleading sub_add_cancel (a b : Rat) : a - b + b = a
      """,
  )
}

test "an accepted name is still taken, and can still be called exchanged" with scenarios {
  expect_run(
    "lemma zero_add (a) : a + 0 = a\nlemma add_zero (a) : 0 + a = a",
    reported("""
      l:2: swapped variant: add_zero
          0 + a = a
          the name has the operands the other way round in: 0 + a
          `zero_add` is taken at l:1, and the two lemmas have each other's names
          suggested name: zero_add_eq

      Checked 2 lemmas: 1 swapped variant (1 accepted).
      """),
    accepted: "swapped zero_add (a) : a + 0 = a",
  )
}

test "an accepted name with the wrong side is called exchanged too" with scenarios {
  expect_run(
    """
      lemma min_le_left (a b) : min(a, b) <= b
      lemma min_le_right (a b) : min(a, b) <= a
      """,
    reported("""
      l:2: swapped variant: min_le_right
          min(a, b) <= a
          after `min_le` the name says `right`, but the statement has
            `left` for: min(a, b) <= a
          `min_le_left` is taken at l:1, and the two lemmas have each other's names
          suggested name: min_le_left'

      Checked 2 lemmas: 1 swapped variant (1 accepted).
      """),
    accepted: "swapped min_le_left (x y) : min(x, y) <= y",
  )
}

test "an alias that comes first isn't the original" with scenarios {
  expect_run(
    """
      lemma add_zero_eq (x) : x + 0 = x
      lemma add_zero (a) : a + 0 = a
      lemma add_zero' (n) : n + 0 = n
      """,
    reported("""
      l:3: duplicate: add_zero'
          n + 0 = n
          repeats add_zero at l:2
          a + 0 = a
          after renaming n to a

      Checked 3 lemmas: 1 duplicate (1 accepted).
      """),
    accepted: "duplicate add_zero_eq (a) : a + 0 = a",
  )
}

test "an entry that accepts nothing is reported last, with the reason" with scenarios {
  expect_run(
    """
      lemma le_total (a b : Nat) : a <= b \\/ b <= a
      lemma zero_add (a) : a + 0 = a
      lemma Int.dvd_refl (a) : a | a
      lemma mul_one (a) : a * 1 = a
      """,
    reported("""
      l:1: misleading name: le_total
          a <= b \\/ b <= a
          after `le` the name says `total`, but the statement has
            `or` for: a <= b \\/ b <= a
          suggested name: le_or_le

      l:2: swapped variant: zero_add
          a + 0 = a
          the name has the operands the other way round in: a + 0
          suggested name: add_zero

      l:3: unjudged name: Int.dvd_refl
          a | a
          `|` is neither in the vocabulary nor declared

      ok:1: unused entry: le_total
          a <= b \\/ b <= a
          no lemma with this name has this statement

      ok:2: unused entry: zero_add
          x + 0 = x
          the lemma has no such finding

      ok:3: unused entry: dvd_refl
          a | a
          no lemma has this name

      ok:4: unused entry: mul_one
          a * 1 = a
          the lemma has no such finding

      Checked 4 lemmas: 1 misleading name, 1 swapped variant, 1 unjudged name, 4 unused entries.
      """),
    accepted: """
      misleading le_total (a b : Int) : a <= b \\/ b <= a
      misleading zero_add (x) : x + 0 = x
      unjudged dvd_refl (a) : a | a
      duplicate mul_one (a) : a * 1 = a
      """,
  )
}

test "if all are aliases, the earliest is the original and its entry is unused" with scenarios {
  expect_run(
    """
      lemma add_zero_eq (x) : x + 0 = x
      lemma add_zero (a) : a + 0 = a
      lemma add_zero' (n) : n + 0 = n
      lemma mul_one (a) : a * 1 = a
      lemma mul_one' (b) : b * 1 = b
      """,
    reported("""
      l:3: duplicate: add_zero'
          n + 0 = n
          repeats add_zero at l:2
          a + 0 = a
          after renaming n to a

      ok:3: unused entry: mul_one
          a * 1 = a
          the lemma has no such finding

      Checked 5 lemmas: 1 duplicate, 1 unused entry (2 accepted).
      """),
    accepted: """
      duplicate add_zero_eq (a) : a + 0 = a
      duplicate mul_one' (a) : a * 1 = a
      duplicate mul_one (a) : a * 1 = a
      """,
  )
}

test "each copy of an unused entry is reported, and its variables are told apart" with scenarios {
  expect_run(
    "lemma add_zero (a) : a + 0 = a",
    reported("""
      ok:1: unused entry: lt
          0 < a -> a#2 < 1
          no lemma has this name

      ok:3: unused entry: lt
          0 < x -> y < 1
          no lemma has this name

      Checked 1 lemma: 2 unused entries.
      """),
    accepted: "swapped lt (a) : 0 < a -> forall a, a < 1\n\nswapped lt (x y) : 0 < x -> y < 1",
  )
}

test "an entry takes no name" with scenarios {
  with_files("lemma mul_zero (a) : a * 1 = a", "misleading mul_one (a) : a * 1 = a", () => {
    stdout = run_command("--accepted ok v l").stdout
    expect stdout.contains("suggested name: mul_one\n") and not stdout.contains("duplicate")
  })
}

test "an entry's assumptions are read with the vocabulary's predicates" with scenarios {
  expect_run(
    "lemma x (p) : Even(p) -> 1 < p",
    clean("Checked 1 lemma: nothing to report (1 accepted)."),
    accepted: "unjudged x (n) (h : Even(n)) : 1 < n",
    vocabulary: "{small_vocabulary}\npredicate Even",
  )
}

test "a reused name can't be accepted" with scenarios {
  expect_run(
    "lemma add_zero (a) : a + 0 = a\nlemma add_zero (a : Int) : a + 0 = a\n",
    refused("ok:2:1: expected `misleading`, `swapped`, `unjudged` or `duplicate`"),
    accepted: "# A reused name is never accepted.\nreused add_zero (a : Int) : a + 0 = a\n",
  )
}

test "entries don't make up for an export that has no lemmas" with scenarios {
  expect_run(
    "# exported 0 lemmas\n",
    refused("lemma-names: no lemmas"),
    accepted: "swapped zero_add (a) : a + 0 = a\n",
  )
}

test "an accepted file that can't be read is refused as a library is" with scenarios {
  with_files("lemma a : 1 +", "swapped b", () => {
    expect run_command("--accepted ok v l")
      == refused("l:1:14: expected an expression\nok:1:10: expected `:`")
    expect run_command("--accepted x v l") == run_command("v l x")
    write_file("l", "")
    expect run_command("--accepted ok v l") == refused("ok:1:10: expected `:`")
  })
}

test "an empty accepted file changes nothing, and a second one is refused" with scenarios {
  with_files(each("lemma add_zero (a) : a + 0 = a", "lemma zero_add (a) : a + 0 = a"), () => {
    expect run_command("--accepted ok v l") == run_command("v l")
    ended = run_command("--accepted ok --accepted ok v l")
    expect ended.exit_code == 2 and ended.stdout.is_empty()
  })
}
