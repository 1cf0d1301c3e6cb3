// These tests run the real main with an accepted file.
import random
import server/scenarios { CommandResult, read_file, run_command, write_file }
import ./convention { Convention }
import ./drawing
import ./main
import ./printed
import ./samples

const ticket_vocabulary: Text = """
  symbol = eq
  symbol != ne
  symbol < lt
  symbol <= le
  symbol \\/ or
  symbol + add
  symbol - sub
  symbol * mul
  symbol 0 zero
  symbol 1 one
  implied =
  pattern \{a}_pos (a) : 0 < a
  """

// Runs a test's commands on a machine that has a vocabulary in the file v, a library in l, and
// entries in ok.
fn with_files(lemmas: Str, entries: Str, scene: fn()) {
  files: [(Str, [u8])] = [("v", ticket_vocabulary), ("l", lemmas), ("ok", entries)]
  scenarios.run(main.main, autostart: false, files: files, scene)
}

fn expect_accepted(lemmas: Str, entries: Str, stdout: Str, exit_code: u8 = 1) {
  with_files(lemmas, entries, () => {
    expect run_command("--accepted ok v l") == CommandResult { exit_code, stdout: "{stdout}\n" }
  })
}

test "each kind of finding can be accepted, and the summary counts them" with scenarios {
  expect_accepted(
    """
      lemma le_total (a b : Int) : a <= b \\/ b <= a
      lemma zero_add (a) : a + 0 = a
      lemma dvd_refl (a) : a | a
      lemma lt_of_le_of_lt (a b c) : a <= b -> b < c -> a < c
      lemma lt_of_lt_of_le (x y z) (h : y < z) (k : x <= y) : x < z
      """,
    """
      # Agreed by the group.
      misleading le_total (y x : Int) :  # traditional
          x ≤ y ∨ y ≤ x
      swapped zero_add (n) : n + 0 = n
      unjudged dvd_refl (a) : a | a
      duplicate lt_of_lt_of_le (a b c) : a <= b -> b < c -> a < c
      unjudged dvd_refl (b) : b | b
      """,
    """
      Checked 5 lemmas: nothing to report (4 accepted).
      """,
    exit_code: 0,
  )
}

test "an accepted name is offered no other, unless it's reused" with scenarios {
  expect_accepted(
    """
      lemma mul_zero (a : Nat) : a * 1 = a
      lemma mul_add (a : Int) : a * 1 = a
      lemma mul_sub (a) : a * 0 = 0
      lemma sub_add_cancel (a b : Int) : a - b + b = a
      lemma sub_add_cancel (a b : Rat) : a - b + b = a
      """,
    """
      misleading mul_zero (a : Nat) : a * 1 = a
      misleading sub_add_cancel (a b : Int) : a - b + b = a
      misleading sub_add_cancel (a b : Rat) : a - b + b = a
      """,
    """
      l:2: misleading name: mul_add
          a * 1 = a
          after `mul` the name says `add`, but the statement has
            `one` for: 1
            `eq` for: a * 1 = a
          suggested name: mul_one

      l:3: misleading name: mul_sub
          a * 0 = 0
          after `mul` the name says `sub`, but the statement has
            `zero` for: 0
            `eq` for: a * 0 = 0
          `mul_zero` is taken at l:1
          suggested name: mul_zero_eq_zero

      l:5: reused name: sub_add_cancel
          a - b + b = a
          the name is already used at l:4
          suggested name: sub_add

      Checked 5 lemmas: 2 misleading names, 1 reused name (3 accepted).
      """,
  )
}

test "an accepted name is still taken, and can still be called exchanged" with scenarios {
  expect_accepted(
    "lemma zero_add (a) : a + 0 = a\nlemma add_zero (a) : 0 + a = a",
    "swapped zero_add (a) : a + 0 = a",
    """
      l:2: swapped variant: add_zero
          0 + a = a
          the name has the operands the other way round in: 0 + a
          `zero_add` is taken at l:1, and the two lemmas have each other's names
          suggested name: zero_add_eq

      Checked 2 lemmas: 1 swapped variant (1 accepted).
      """,
  )
}

test "an alias that comes first isn't the original" with scenarios {
  expect_accepted(
    """
      lemma add_zero_eq (x) : x + 0 = x
      lemma add_zero (a) : a + 0 = a
      lemma add_zero' (n) : n + 0 = n
      """,
    "duplicate add_zero_eq (a) : a + 0 = a",
    """
      l:3: duplicate: add_zero'
          n + 0 = n
          repeats add_zero at l:2
          a + 0 = a
          after renaming n to a

      Checked 3 lemmas: 1 duplicate (1 accepted).
      """,
  )
}

test "an entry that accepts nothing is reported last, with the reason" with scenarios {
  expect_accepted(
    """
      lemma le_total (a b : Nat) : a <= b \\/ b <= a
      lemma zero_add (a) : a + 0 = a
      lemma Int.dvd_refl (a) : a | a
      lemma mul_one (a) : a * 1 = a
      """,
    """
      misleading le_total (a b : Int) : a <= b \\/ b <= a
      misleading zero_add (x) : x + 0 = x
      unjudged dvd_refl (a) : a | a
      duplicate mul_one (a) : a * 1 = a
      """,
    """
      l:1: misleading name: le_total
          a <= b \\/ b <= a
          after `le` the name says `total`, but the statement has
            `or` for: a <= b \\/ b <= a
          suggested name: le_or_le

      l:2: swapped variant: zero_add
          a + 0 = a
          the name has the operands the other way round in: a + 0
          suggested name: add_zero

      l:3: unjudged name: Int.dvd_refl
          a | a
          `|` is neither in the vocabulary nor declared

      ok:1: unused entry: le_total
          a <= b \\/ b <= a
          no lemma with this name has this statement

      ok:2: unused entry: zero_add
          x + 0 = x
          the lemma has no such finding

      ok:3: unused entry: dvd_refl
          a | a
          no lemma has this name

      ok:4: unused entry: mul_one
          a * 1 = a
          the lemma has no such finding

      Checked 4 lemmas: 1 misleading name, 1 swapped variant, 1 unjudged name, 4 unused entries.
      """,
  )
}

test "if all are aliases, the earliest is the original and its entry is unused" with scenarios {
  expect_accepted(
    """
      lemma add_zero_eq (x) : x + 0 = x
      lemma add_zero (a) : a + 0 = a
      lemma add_zero' (n) : n + 0 = n
      lemma mul_one (a) : a * 1 = a
      lemma mul_one' (b) : b * 1 = b
      """,
    """
      duplicate add_zero_eq (a) : a + 0 = a
      duplicate mul_one' (a) : a * 1 = a
      duplicate mul_one (a) : a * 1 = a
      """,
    """
      l:3: duplicate: add_zero'
          n + 0 = n
          repeats add_zero at l:2
          a + 0 = a
          after renaming n to a

      ok:3: unused entry: mul_one
          a * 1 = a
          the lemma has no such finding

      Checked 5 lemmas: 1 duplicate, 1 unused entry (2 accepted).
      """,
  )
}

test "each copy of an unused entry is reported, and its variables are told apart" with scenarios {
  expect_accepted(
    "lemma add_zero (a) : a + 0 = a",
    "swapped lt (a) : 0 < a -> forall a, a < 1\n\nswapped lt (x y) : 0 < x -> y < 1",
    """
      ok:1: unused entry: lt
          0 < a -> a#2 < 1
          no lemma has this name

      ok:3: unused entry: lt
          0 < x -> y < 1
          no lemma has this name

      Checked 1 lemma: 2 unused entries.
      """,
  )
}

test "an entry takes no name" with scenarios {
  with_files("lemma mul_zero (a) : a * 1 = a", "misleading mul_one (a) : a * 1 = a", () => {
    stdout = run_command("--accepted ok v l").stdout
    expect stdout.contains("suggested name: mul_one\n") and not stdout.contains("duplicate")
  })
}

test "an entry's assumptions are read with the vocabulary's predicates" with scenarios {
  with_files("lemma x (p) : Prime(p) -> 1 < p", "unjudged x (n) (h : Prime(n)) : 1 < n", () => {
    write_file("v", "{ticket_vocabulary}\npredicate Prime")
    expect run_command("--accepted ok v l")
      == CommandResult { stdout: "Checked 1 lemma: nothing to report (1 accepted).\n" }
  })
}

test "a reused name can't be accepted" with scenarios {
  with_files(
    "lemma add_zero (a) : a + 0 = a\nlemma add_zero (a : Int) : a + 0 = a\n",
    "# A reused name is never accepted.\nreused add_zero (a : Int) : a + 0 = a\n",
    () => {
      stderr = "ok:2:1: expected `misleading`, `swapped`, `unjudged` or `duplicate`\n"
      expect run_command("--accepted ok v l") == CommandResult { exit_code: 2, stderr }
    },
  )
}

test "entries don't make up for an export that has no lemmas" with scenarios {
  with_files("# exported 0 lemmas\n", "swapped zero_add (a) : a + 0 = a\n", () => {
    expect run_command("--accepted ok v l")
      == CommandResult { exit_code: 2, stderr: "lemma-names: no lemmas\n" }
  })
}

test "an accepted file that can't be read is refused as a library is" with scenarios {
  with_files("lemma a : 1 +", "swapped b", () => {
    stderr = "l:1:14: expected an expression\nok:1:10: expected `:`\n"
    expect run_command("--accepted ok v l") == CommandResult { exit_code: 2, stderr }
    expect run_command("--accepted x v l") == run_command("v l x")
    write_file("l", "")
    expect run_command("--accepted ok v l")
      == CommandResult { exit_code: 2, stderr: "ok:1:10: expected `:`\n" }
  })
}

test "an empty accepted file changes nothing, and a second one is refused" with scenarios {
  with_files(each("lemma add_zero (a) : a + 0 = a", "lemma zero_add (a) : a + 0 = a"), "", () => {
    expect run_command("--accepted ok v l") == run_command("v l")
    ended = run_command("--accepted ok --accepted ok v l")
    expect ended.exit_code == 2 and ended.stdout.is_empty()
  })
}

test "asking for help isn't a check, and exits with 0" with scenarios {
  with_files("", "", () => {
    ended = run_command("--help")
    expect ended.exit_code == 0 and ended.stdout.contains("--accepted FILE")
  })
}

const untidy_library: Text = """
  theorem le_total (a b : Int) :   # traditional
      a ≤ b

  \t∨ b ≤ a\u{20}\u{20}
  lemma add_zero (a) : a + 0 = a
  lemma  zero_add(x): x+0 = x  # an old spelling
  lemma add_zero (a : Int) : a + 0 = a
  lemma le_of_dvd (a b : Nat) (h : a | b) : a <= b
  """

test "each finding that can be accepted is recorded as it was exported, on one line"
    with scenarios {
  with_files(untidy_library, "", () => {
    stdout = """
      misleading le_total (a b : Int) : a ≤ b ∨ b ≤ a
      swapped zero_add(x): x+0 = x
      duplicate zero_add(x): x+0 = x
      unjudged le_of_dvd (a b : Nat) (h : a | b) : a <= b

      """
    expect run_command("--record v l") == CommandResult { exit_code: 1, stdout }
  })
}

test "only the entries that are missing are recorded" with scenarios {
  entries = """
    misleading le_total (a b : Int) : a <= b \\/ b <= a
    duplicate zero_add (a) : a + 0 = a
    misleading gone (a) : a = a
    """
  with_files(untidy_library, entries, () => {
    stdout = """
      swapped zero_add(x): x+0 = x
      unjudged le_of_dvd (a b : Nat) (h : a | b) : a <= b

      """
    expect run_command("--record --accepted ok v l") == CommandResult { exit_code: 1, stdout }
    expect read_file("ok") == entries
  })
}

test "a recorded line has no indent, byte-order mark or line ending of the library's"
    with scenarios {
  with_files("\u{feff} \tlemma\r\n zero_add (a) :\r\u{c}a + 0 = a\r\n", "", () => {
    expect run_command("--record v l").stdout == "swapped zero_add (a) : a + 0 = a\n"
  })
}

test "with nothing to record, the exit code and the errors are the report's" with scenarios {
  (lemmas, entries, exit_code) = each(
    ("lemma add_zero (a) : a + 0 = a", "", u8(0)),
    ("lemma add_zero (a) : a + 0 = a", "swapped gone : 1", 1),
    ("lemma add_zero (a) : a + 0 = a\nlemma add_zero (a : Int) : a + 0 = a", "", 1),
    ("lemma zero_add (a) : a + 0 = a", "swapped", 2),
    ("", "", 2),
  )
  with_files(lemmas, entries, () => {
    stderr = run_command("--accepted ok v l").stderr
    expect run_command("--record --accepted ok v l") == CommandResult { exit_code, stderr }
  })
}

// Writes the model's vocabulary to v, the first three lemmas to a and the rest to b.
fn write_library(lines: [Text]) {
  write_file("v", convention.vocabulary_text)
  write_file("a", lines[..3].map(line => "lemma {line}\n").join(""))
  write_file("b", lines[3..].map(line => "theorem {line}\n").join(""))
}

test "the report and the record are the model's, whatever is accepted" (seed: u32) with scenarios {
  var rng = random.new(seed)
  model = Convention()
  named = drawing.random_library(edit rng, model)
  entries = drawing.random_entries(edit rng, named)
  lines = drawing.lines_of(edit rng, named)
  with_files("", drawing.entry_lines_of(edit rng, entries).join("\n"), () => {
    write_library(lines)
    ended = run_command("--accepted ok v a b")
    printed.expect_true_report(named, model, ended.stdout, entries)
    expect ended.exit_code == if printed.labels_in(ended.stdout).is_empty() { 0 } else { 1 }
    expect run_command("--record --accepted ok v a b") == CommandResult {
      exit_code: ended.exit_code,
      stdout: printed.record_for(ended.stdout, lines),
    }
  })
}

test "adding the record leaves only reused names and unused entries" (seed: u32) with scenarios {
  var rng = random.new(seed)
  named = drawing.random_library(edit rng, Convention())
  lines = drawing.lines_of(edit rng, named)
  entries = drawing.entry_lines_of(edit rng, drawing.random_entries(edit rng, named))
  with_files("", "", () => {
    write_library(lines)
    for listed in ["", entries.map(line => "{line}\n").join("")] {
      write_file("ok", listed)
      write_file("ok", listed + run_command("--record --accepted ok v a b").stdout)
      ended = run_command("--accepted ok v a b")
      expect ended.stderr.is_empty()
      for label in printed.labels_in(ended.stdout) {
        expect label == "reused name" or label == "unused entry" and not listed.is_empty()
      }
    }
  })
}

// Nearly any library has a finding, so this begins with its record, and makes one change or none.
test "renaming variables or reordering lemmas never changes the exit code" (seed: u32)
    with scenarios {
  var rng = random.new(seed)
  var named = drawing.random_library(edit rng, Convention())
  if rng.chance(0.8) {
    for at, edit lemma in named { lemma.name = "N{at}.{lemma.name}" }
  }

  with_files("", "", () => {
    write_library(drawing.lines_of(edit rng, named))
    var entries = List<drawing.Accepted>()
    for line in run_command("--record v a b").stdout.lines() {
      [kind, name, ..] = line.words().list() else panic("an entry has a kind and a name")
      for lemma in named.filter(lemma => lemma.name == name) {
        entries.push(drawing.Accepted { kind, named: lemma })
      }
    }

    match rng.below(4) {
      0 => entries.push(drawing.Accepted {
        kind: "duplicate",
        named: samples.pick(edit rng, named),
      })
      1 if not entries.is_empty() => _ = entries.remove(rng.below(entries.size))
      else => {}
    }

    var exit_codes = List<Int>()
    for _ in 0..3 {
      write_library(drawing.lines_of(edit rng, named))
      write_file("ok", drawing.entry_lines_of(edit rng, entries).join("\n"))
      exit_codes.push(run_command("--accepted ok v a b").exit_code)
      rng.shuffle(edit named)
      for edit lemma in named { lemma.fact = samples.pick(edit rng, lemma.fact.redeclared()) }
    }

    expect exit_codes == [0, 0, 0] or exit_codes == [1, 1, 1]
  })
}
