// How the command shows a lemma that repeats another.
import server/scenarios { run_command, write_file }
import ../helpers { mathlib_text }
import ./harness { clean, expect_run, reported, with_files }

test "a duplicate in another file is shown with its renaming and its order" with scenarios {
  with_files(vocabulary: mathlib_text, () => {
    write_file("a", "lemma lt_of_le_of_lt (a b c) : a <= b -> b < c -> a < c")
    write_file("b", "\nlemma lt_of_lt_of_le (x y c) : y < c -> x <= y -> x < c")
    expect run_command("v a") == clean("Checked 1 lemma: nothing to report.")
    expected = """
      b:2: duplicate: lt_of_lt_of_le
          y < c -> x <= y -> x < c
          repeats lt_of_le_of_lt at a:1
          a <= b -> b < c -> a < c
          after renaming x to a, y to b
          with its assumptions in the order 2, 1

      Checked 2 lemmas: 1 duplicate.
      """
    expect run_command("v a b") == reported(expected)
  })
}

test "a name is taken, and a statement repeated, whichever file has it" with scenarios {
  files = ["b", "c", "d", "e"]
  chosen = each("b", "c", "d", "e")
  with_files(vocabulary: mathlib_text, () => {
    write_file("a", "lemma mul_zero (a) : a * 1 = a")
    for file in files {
      write_file(file, if file == chosen { "lemma mul_one (x) : x * 1 = x" } else { "" })
    }

    lines = run_command("v a b c d e").stdout.lines()
    expect lines.has("    suggested name: mul_one_eq")
    expect lines.has("{chosen}:1: duplicate: mul_one")
  })
}

test "variables that share a name are told apart where it matters" with scenarios {
  expect_run(
    """
      lemma lt_trans (a b) : a < b -> forall a, b < a -> a < a
      lemma exists (p) : (exists x, p(x)) -> ~(exists x, p(x))
      lemma not (p) : (exists y, p(y)) -> ~(exists x, p(x))
      lemma eq (a) : succ(a) = 0 -> forall succ, succ = a
      lemma eq' (a b) : succ(a) = 0 -> b = a
      """,
    reported("""
      l:1: misleading name: lt_trans
          a < b -> b < a#2 -> a#2 < a#2
          after `lt` the name says `trans`, but the statement has
            `refl` for: a#2 < a#2
            `self` for: a#2 < a#2
            `of` for: a < b
          suggested name: lt_refl

      l:2: misleading name: exists
          (exists x, p(x)) -> ~(exists x, p(x))
          at its start the name says `exists`, but the statement has
            `not` for: ~(exists x, p(x))
          suggested name: not_exists_map

      l:3: duplicate: not
          (exists y, p(y)) -> ~(exists x, p(x))
          repeats exists at l:2
          (exists x, p(x)) -> ~(exists x#2, p(x#2))
          after renaming y to x, x to x#2

      l:5: duplicate: eq'
          succ(a) = 0 -> b = a
          repeats eq at l:4
          succ(a) = 0 -> succ#2 = a
          after renaming b to succ#2

      Checked 5 lemmas: 2 misleading names, 2 duplicates.
      """),
    vocabulary: mathlib_text,
  )
}

test "a renaming names the original's variables as they're shown" with scenarios {
  expect_run(
    """
      lemma lt_of_lt_of_pos (a b) : a < b -> forall a, 0 < a -> a < b
      lemma lt_of_pos_of_lt (x y z) : 0 < z -> x < y -> z < y
      """,
    reported("""
      l:2: duplicate: lt_of_pos_of_lt
          0 < z -> x < y -> z < y
          repeats lt_of_lt_of_pos at l:1
          a < b -> 0 < a#2 -> a#2 < b
          after renaming x to a, y to b, z to a#2
          with its assumptions in the order 2, 1

      Checked 2 lemmas: 1 duplicate.
      """),
  )
}
