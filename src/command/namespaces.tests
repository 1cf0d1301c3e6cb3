// A lemma that proves one fact for another type is offered that type as a namespace.
import random
import server/scenarios { CommandResult, run_command, write_file }
import ../drawing/libraries
import ../drawing/writing
import ../models/convention { Convention }
import ./harness { expect_run, reported, with_files, write_drawn_library }
import ./printed

test "a reused name is offered its lemma's type as a namespace" with scenarios {
  expect_run(
    """
      lemma mul_one (a : Int) : a * 1 = a
      lemma mul_one (a : Nat) : a * 1 = a
      lemma mul_one (x : Real) : x * 1 = x
      """,
    reported("""
      l:2: reused name: mul_one
          a * 1 = a
          the name is already used at l:1
          suggested name: Nat.mul_one

      l:3: reused name: mul_one
          x * 1 = x
          the name is already used at l:1
          suggested name: Real.mul_one

      Checked 3 lemmas: 2 reused names.
      """),
  )
}

test "so is a misleading or swapped name, even if the best name's lemma comes later"
    with scenarios {
  expect_run(
    """
      lemma mul_zero (a : Nat) : a * 1 = a
      lemma zero_add (a : Rat) : a + 0 = a
      lemma mul_one (a) : a * 1 = a
      lemma add_zero (a : Int) : a + 0 = a
      """,
    reported("""
      l:1: misleading name: mul_zero
          a * 1 = a
          after `mul` the name says `zero`, but the statement has
            `one` for: 1
            `eq` for: a * 1 = a
          `mul_one` is taken at l:3
          suggested name: Nat.mul_one

      l:2: swapped variant: zero_add
          a + 0 = a
          the name has the operands the other way round in: a + 0
          `add_zero` is taken at l:4
          suggested name: Rat.add_zero

      Checked 4 lemmas: 1 misleading name, 1 swapped variant.
      """),
  )
}

test "a lemma that's about no type is offered no namespace" with scenarios {
  expect_run(
    """
      lemma add_sub (a b : Int) : a + (b - a) = b
      lemma add_sub (a : Nat) (b : Int) : a + (b - a) = b
      lemma add_sub (a : Nat) (b) : a + (b - a) = b
      lemma append_nil (s : Str) : s ++ nil = s
      lemma append_nil (s : List(Nat)) : s ++ nil = s
      lemma add_zero (a : Int) : a + 0 = a
      lemma add_zero : 1 + 0 = 1
      """,
    reported("""
      l:2: reused name: add_sub
          a + (b - a) = b
          the name is already used at l:1
          suggested name: add_sub_eq

      l:3: reused name: add_sub
          a + (b - a) = b
          the name is already used at l:1
          suggested name: add_sub'

      l:5: reused name: append_nil
          s ++ nil = s
          the name is already used at l:4
          suggested name: append_nil_eq

      l:7: reused name: add_zero
          1 + 0 = 1
          the name is already used at l:6
          suggested name: one_add_zero

      Checked 7 lemmas: 4 reused names.
      """),
  )
}

test "nor is one with the same type, a namespace of its own or a best name that's free"
    with scenarios {
  expect_run(
    """
      lemma mul_add (a b c : Nat) : a * (b + c) = a * b + a * c
      lemma mul_add (a b : Nat) : a * (b + b) = a * b + a * b
      lemma Foo.mul_one (a : Int) : a * 1 = a
      lemma Foo.mul_one (a : Nat) : a * 1 = a
      lemma mul_sub (a : Real) : a * 1 = a
      """,
    reported("""
      l:2: reused name: mul_add
          a * (b + b) = a * b + a * b
          the name is already used at l:1
          suggested name: mul_add_eq_mul_add_mul

      l:4: reused name: Foo.mul_one
          a * 1 = a
          the name is already used at l:3
          suggested name: Foo.mul_one_eq

      l:5: misleading name: mul_sub
          a * 1 = a
          after `mul` the name says `sub`, but the statement has
            `one` for: 1
            `eq` for: a * 1 = a
          suggested name: mul_one

      Checked 5 lemmas: 1 misleading name, 2 reused names.
      """),
  )
}

test "no type is offered if no lemma has the best name yet" with scenarios {
  expect_run(
    """
      lemma mul_zero (a : Int) : a * 1 = a
      lemma one_mul (a : Nat) : a * 1 = a
      lemma mul_add (a : Real) : a * 1 = a
      """,
    reported("""
      l:1: misleading name: mul_zero
          a * 1 = a
          after `mul` the name says `zero`, but the statement has
            `one` for: 1
            `eq` for: a * 1 = a
          suggested name: mul_one

      l:2: swapped variant: one_mul
          a * 1 = a
          the name has the operands the other way round in: a * 1
          suggested name: mul_one_eq

      l:3: misleading name: mul_add
          a * 1 = a
          after `mul` the name says `add`, but the statement has
            `one` for: 1
            `eq` for: a * 1 = a
          suggested name: mul_one'

      Checked 3 lemmas: 2 misleading names, 1 swapped variant.
      """),
  )
}

test "no type is offered if that name is taken too" with scenarios {
  expect_run(
    """
      lemma mul_one (a : Int) : a * 1 = a
      lemma mul_one (a : Nat) : a * 1 = a
      lemma mul_one (a) : a * 1 = a
      lemma Nat.mul_one (a : Rat) : a * 1 = a
      lemma mul_one' (a : Real) : a * 1 = a
      """,
    reported("""
      l:2: reused name: mul_one
          a * 1 = a
          the name is already used at l:1
          suggested name: mul_one_eq

      l:3: reused name: mul_one
          a * 1 = a
          the name is already used at l:1
          suggested name: mul_one'2

      Checked 5 lemmas: 2 reused names.
      """),
  )
}

test "a type may be declared by a `forall` or have a namespace, and a tag is dropped"
    with scenarios {
  expect_run(
    """
      lemma exists_lt (a : Int) : exists b : Int, a < b
      lemma exists_lt : forall n : Nat, exists x : Real, n < x
      lemma mul_one (a : Int) : a * 1 = a
      lemma mul_one' (a : Rat) : a * 1 = a
      lemma mul_one' (w : Data.Word) : w * 1 = w
      """,
    reported("""
      l:2: reused name: exists_lt
          exists x : Real, n < x
          the name is already used at l:1
          suggested name: Nat.exists_lt

      l:5: reused name: mul_one'
          w * 1 = w
          the name is already used at l:4
          `mul_one` is taken at l:3
          suggested name: Data.Word.mul_one

      Checked 5 lemmas: 2 reused names.
      """),
  )
}

test "a lemma that's offered its type leaves the other names for later lemmas" with scenarios {
  expect_run(
    """
      lemma mul_one (a : Int) : a * 1 = a
      lemma mul_zero (a : Rat) : a * 1 = a
      lemma mul_zero (a : Nat) : a * 1 = a
      lemma mul_add (a) : a * 1 = a
      """,
    reported("""
      l:3: reused name: mul_zero
          a * 1 = a
          the name is already used at l:2
          `mul_one` is taken at l:1
          suggested name: Nat.mul_one

      l:4: misleading name: mul_add
          a * 1 = a
          after `mul` the name says `add`, but the statement has
            `one` for: 1
            `eq` for: a * 1 = a
          `mul_one` is taken at l:1
          suggested name: mul_one_eq

      Checked 4 lemmas: 1 misleading name, 1 reused name (2 accepted).
      """),
    accepted: """
      misleading mul_zero (x : Rat) : x * 1 = x
      misleading mul_zero (x : Nat) : x * 1 = x
      """,
  )
}

fn without_suggested_names(ended: CommandResult) -> CommandResult {
  lines = ended.stdout.lines().map(line => "{line.cut_text("suggested name: ").0}")
  CommandResult { ..ended, stdout: lines.join("\n") }
}

// The spare variable leaves each lemma about no type, and changes nothing else that's reported.
test "types change nothing but the suggested names" (seed: u32) with scenarios {
  var rng = random.new(seed)
  model = Convention()
  named = libraries.random_typed_library(edit rng, model)
  entries = libraries.random_entries(edit rng, named)
  lines = writing.lines_of(edit rng, named)
  entry_lines = writing.entry_lines_of(edit rng, entries)
  with_files(accepted: entry_lines.join("\n"), vocabulary: convention.vocabulary_text, () => {
    write_drawn_library(lines)
    ended = run_command("--accepted ok v a b")
    printed.expect_true_report(named, model, ended.stdout, entries)
    expect run_command("--record --accepted ok v a b") == CommandResult {
      exit_code: ended.exit_code,
      stdout: printed.record_for(ended.stdout, lines),
    }

    write_drawn_library(lines.map(line => writing.about_no_type(line)))
    write_file("ok", entry_lines.map(line => writing.entry_about_no_type(line)).join("\n"))
    expect without_suggested_names(run_command("--accepted ok v a b"))
      == without_suggested_names(ended)
  })
}
