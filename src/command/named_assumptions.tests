// The command treats `(h : a < b)` as it does `a < b ->`.
import random
import server/scenarios { CommandResult, run_command, write_file }
import ../drawing/libraries
import ../drawing/writing
import ../models/convention { Convention }
import ./harness { clean, expect_run, reported, small_vocabulary, with_files, write_drawn_library }

test "a name may describe an assumption that's written as a variable" with scenarios {
  with_files(() => {
    write_file("empty", "# nothing was exported from this module\n")
    write_file(
      "a",
      """
        lemma le_of_lt (a b : Int) (h : a < b) : a <= b
        lemma lt_of_le_of_lt (a b c : Int) (first : a <= b) : b < c -> a < c
        lemma le_trans (a b : Int) (h : a ≤ b) (c : Int) (h : b ≤ c) : a ≤ c
        lemma ne_zero_of_pos (n : Nat) : forall h : 0 < n, n != 0
        """,
    )
    expect run_command("v empty a") == clean("Checked 4 lemmas: nothing to report.")
  })
}

test "named assumptions count in their order when lemmas are compared" with scenarios {
  expect_run(
    """
      lemma lt_of_le_of_lt (a b c : Int) : a <= b -> b < c -> a < c
      lemma lt_of_lt_of_le (x y z : Int) (h : y < z) (k : x <= y) : x < z
      lemma le_of_lt (a b : Int) (h : a < b) : a <= b
      lemma le_of_lt_of_lt (a b : Int) (h k : a < b) : a <= b
      """,
    reported("""
      l:2: duplicate: lt_of_lt_of_le
          y < z -> x <= y -> x < z
          repeats lt_of_le_of_lt at l:1
          a <= b -> b < c -> a < c
          after renaming x to a, y to b, z to c
          with its assumptions in the order 2, 1

      Checked 4 lemmas: 1 duplicate.
      """),
  )
}

test "a named assumption is judged and shown like any other" with scenarios {
  expect_run(
    """
      lemma lt_of_lt_of_le (a b c : Int) (h : a <= b) : b < c -> a < c
      lemma ne_of_le (a b : Int) (h : a < b) : a != b
      lemma le (a b : Nat) (h : a | b) : a <= b
      """,
    reported("""
      l:1: swapped variant: lt_of_lt_of_le
          a <= b -> b < c -> a < c
          the name has the assumptions out of order, which read: of_le_of_lt
          suggested name: lt_of_le_of_lt

      l:2: misleading name: ne_of_le
          a < b -> a != b
          after `ne_of` the name says `le`, but the statement has
            `lt` for: a < b
          suggested name: ne_of_lt

      l:3: unjudged name: le
          a | b -> a <= b
          `|` is neither in the vocabulary nor declared

      Checked 3 lemmas: 1 misleading name, 1 swapped variant, 1 unjudged name.
      """),
  )
}

test "a predicate or a variable can make a proposition" with scenarios {
  expect_run(
    """
      lemma two_le_of_prime (p : Nat) (hp : Prime(p)) : 2 <= p
      lemma and (p q : Prop) (hp : p) (hq : q) : p /\\ q
      lemma and' (r s : Prop) : s -> r -> r /\\ s
      lemma apply_zero_of_forall_apply (P : Nat -> Prop) (h : forall n, P(n)) : P(0)
      """,
    reported("""
      l:3: duplicate: and'
          s -> r -> r /\\ s
          repeats and at l:2
          p -> q -> p /\\ q
          after renaming r to p, s to q
          with its assumptions in the order 2, 1

      Checked 4 lemmas: 1 duplicate.
      """),
    vocabulary: "{small_vocabulary}\npredicate Prime False",
  )
}

test "a variable that's used, or whose type isn't a proposition, is no assumption" with scenarios {
  expect_run(
    """
      lemma two_le_of_prime (p : Nat) (hp : Prime(p)) : 2 <= p
      lemma get_eq_of_lt (i n : Nat) (h : i < n) : get(i, h) = i
      lemma pos (n : Nat) (h : Fin(n)) (f : Nat -> Prop) : 0 < n
      """,
    reported("""
      l:1: misleading name: two_le_of_prime
          2 <= p
          after `two_le` the name says `of`, but the statement has nothing more
          suggested name: two_le

      l:2: misleading name: get_eq_of_lt
          get(i, h) = i
          after `get_eq` the name says `of`, but the statement has nothing more
          suggested name: get_eq

      Checked 3 lemmas: 2 misleading names.
      """),
  )
}

test "naming assumptions changes not a letter of the report" (seed: u32) with scenarios {
  var rng = random.new(seed)
  library = libraries.random_library(edit rng, Convention())
  with_files(vocabulary: convention.vocabulary_text, () => {
    var endings = List<CommandResult>()
    for only_arrows in [false, true] {
      var same_rng = random.new(seed)
      write_drawn_library(writing.lines_of(edit same_rng, library, only_arrows))
      endings.push(run_command("v a b"))
    }

    expect endings[0] == endings[1] and endings[0].stderr.is_empty()
  })
}
