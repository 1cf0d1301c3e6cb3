// Runs the real main on a simulated machine. Every test of the whole command is set up here.
import server/scenarios { CommandResult, run_command, write_file }
import ../main

// What a test gets unless it names another vocabulary. It has few patterns and laws, so that a name
// is mostly its symbols' words. It has no predicates, and no word for `|` or `Even`.
pub const small_vocabulary: Text = """
  symbol = eq
  symbol != ne
  symbol < lt
  symbol <= le
  symbol /\\ and
  symbol \\/ or
  symbol ~ not
  symbol -> imp
  symbol forall forall
  symbol exists exists
  symbol () apply map
  symbol ∘ comp
  symbol + add
  symbol - sub
  symbol unary- neg
  symbol * mul
  symbol ++ append
  symbol 0 zero
  symbol 1 one
  symbol 2 two
  symbol get get
  symbol max max
  symbol min min inf
  symbol nil nil
  symbol Prime prime
  implied =
  pattern \{a}_pos (a) : 0 < a
  law \{r}_trans (r a b c) : r(a, b) -> r(b, c) -> r(a, c)
  law \{op}_le_left (op a b) : op(a, b) <= a
  law \{op}_le_right (op) : forall a b, op(a, b) <= b
  """

// Runs a test's commands on a machine that has the library in the file l, the accepted entries in
// ok and the vocabulary in v.
pub fn with_files(
  lemmas: Str = "",
  accepted: Str = "",
  vocabulary: Str = small_vocabulary,
  scene: fn(),
) {
  files: [(Str, [u8])] = [("l", lemmas), ("ok", accepted), ("v", vocabulary)]
  scenarios.run(main.main, autostart: false, files: files, scene)
}

// Checks those files once, and expects just this ending. `--accepted` is given if there are
// entries.
pub fn expect_run(
  lemmas: Str,
  ending: CommandResult,
  accepted: Str = "",
  vocabulary: Str = small_vocabulary,
) {
  command = if accepted.is_empty() { "v l" } else { "--accepted ok v l" }
  with_files(lemmas, accepted, vocabulary, () => { expect run_command(command) == ending })
}

// The three ways that a check can end. Each adds a line break to its text.
pub fn clean(summary: Str) -> CommandResult { CommandResult { stdout: "{summary}\n" } }

pub fn reported(report: Str) -> CommandResult {
  CommandResult { exit_code: 1, stdout: "{report}\n" }
}

pub fn refused(errors: Str) -> CommandResult {
  CommandResult { exit_code: 2, stderr: "{errors}\n" }
}

// A drawn library has this many lemmas in the file a, and the rest in b.
const first_file_size = 3

// `lines` has the lemmas without their keyword.
pub fn write_drawn_library(lines: [Text]) {
  write_file("a", lines[..first_file_size].map(line => "lemma {line}\n").join(""))
  write_file("b", lines[first_file_size..].map(line => "theorem {line}\n").join(""))
}

// Where `write_drawn_library` puts the lemma with this position.
pub fn place_of(at: Int) -> Text {
  if at < first_file_size { "a:{at + 1}" } else { "b:{at - first_file_size + 1}" }
}
