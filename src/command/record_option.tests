// `--record` prints the entries that would accept the findings.
import random
import server/scenarios { CommandResult, read_file, run_command, write_file }
import ../drawing/libraries
import ../drawing/writing
import ../models/convention { Convention }
import ./harness { with_files, write_drawn_library }
import ./printed

const untidy_library: Text = """
  theorem le_total (a b : Int) :   # traditional
      a ≤ b

  \t∨ b ≤ a\u{20}\u{20}
  lemma add_zero (a) : a + 0 = a
  lemma  zero_add(x): x+0 = x  # an old spelling
  lemma add_zero (a : Int) : a + 0 = a
  lemma le_of_dvd (a b : Nat) (h : a | b) : a <= b
  """

test "each finding that can be accepted is recorded as it was exported, on one line"
    with scenarios {
  with_files(untidy_library, () => {
    stdout = """
      misleading le_total (a b : Int) : a ≤ b ∨ b ≤ a
      swapped zero_add(x): x+0 = x
      duplicate zero_add(x): x+0 = x
      unjudged le_of_dvd (a b : Nat) (h : a | b) : a <= b

      """
    expect run_command("--record v l") == CommandResult { exit_code: 1, stdout }
  })
}

test "only the entries that are missing are recorded" with scenarios {
  entries = """
    misleading le_total (a b : Int) : a <= b \\/ b <= a
    duplicate zero_add (a) : a + 0 = a
    misleading gone (a) : a = a
    """
  with_files(untidy_library, entries, () => {
    stdout = """
      swapped zero_add(x): x+0 = x
      unjudged le_of_dvd (a b : Nat) (h : a | b) : a <= b

      """
    expect run_command("--record --accepted ok v l") == CommandResult { exit_code: 1, stdout }
    expect read_file("ok") == entries
  })
}

test "a recorded line has no indent, byte-order mark or line ending of the library's"
    with scenarios {
  with_files("\u{feff} \tlemma\r\n zero_add (a) :\r\u{c}a + 0 = a\r\n", () => {
    expect run_command("--record v l").stdout == "swapped zero_add (a) : a + 0 = a\n"
  })
}

test "with nothing to record, the exit code and the errors are the report's" with scenarios {
  (lemmas, entries, exit_code) = each(
    ("lemma add_zero (a) : a + 0 = a", "", u8(0)),
    ("lemma add_zero (a) : a + 0 = a", "swapped gone : 1", 1),
    ("lemma add_zero (a) : a + 0 = a\nlemma add_zero (a : Int) : a + 0 = a", "", 1),
    ("lemma zero_add (a) : a + 0 = a", "swapped", 2),
    ("", "", 2),
  )
  with_files(lemmas, entries, () => {
    stderr = run_command("--accepted ok v l").stderr
    expect run_command("--record --accepted ok v l") == CommandResult { exit_code, stderr }
  })
}

test "adding the record leaves only reused names and unused entries" (seed: u32) with scenarios {
  var rng = random.new(seed)
  named = libraries.random_library(edit rng, Convention())
  lines = writing.lines_of(edit rng, named)
  entries = writing.entry_lines_of(edit rng, libraries.random_entries(edit rng, named))
  with_files(vocabulary: convention.vocabulary_text, () => {
    write_drawn_library(lines)
    for listed in ["", entries.map(line => "{line}\n").join("")] {
      write_file("ok", listed)
      write_file("ok", listed + run_command("--record --accepted ok v a b").stdout)
      ended = run_command("--accepted ok v a b")
      expect ended.stderr.is_empty()
      for label in printed.labels_in(ended.stdout) {
        expect label == "reused name" or label == "unused entry" and not listed.is_empty()
      }
    }
  })
}
