// Runs the command on drawn libraries, and compares all that it prints with the models.
import random
import server/scenarios { CommandResult, run_command, write_file }
import ../drawing/libraries
import ../drawing/writing
import ../helpers { pick }
import ../models/acceptance { Accepted }
import ../models/convention { Convention }
import ./harness { with_files, write_drawn_library }
import ./printed

test "the printed findings, names, renamings and orders are true" (seed: u32) with scenarios {
  var rng = random.new(seed)
  model = Convention()
  named = libraries.random_library(edit rng, model)
  lines = writing.lines_of(edit rng, named)
  with_files(vocabulary: convention.vocabulary_text, () => {
    write_drawn_library(lines)
    ended = run_command("v a b")
    printed.expect_true_report(named, model, ended.stdout)
    expect ended.exit_code == if ended.stdout.ends_with("nothing to report.\n") { 0 } else { 1 }
  })
}

test "the report and the record are the model's, whatever is accepted" (seed: u32) with scenarios {
  var rng = random.new(seed)
  model = Convention()
  named = libraries.random_library(edit rng, model)
  entries = libraries.random_entries(edit rng, named)
  lines = writing.lines_of(edit rng, named)
  accepted = writing.entry_lines_of(edit rng, entries).join("\n")
  with_files(accepted: accepted, vocabulary: convention.vocabulary_text, () => {
    write_drawn_library(lines)
    ended = run_command("--accepted ok v a b")
    printed.expect_true_report(named, model, ended.stdout, entries)
    expect ended.exit_code == if printed.labels_in(ended.stdout).is_empty() { 0 } else { 1 }
    expect run_command("--record --accepted ok v a b") == CommandResult {
      exit_code: ended.exit_code,
      stdout: printed.record_for(ended.stdout, lines),
    }
  })
}

// Nearly any library has a finding, so this begins with its record, and makes one change or none.
test "renaming variables or reordering lemmas never changes the exit code" (seed: u32)
    with scenarios {
  var rng = random.new(seed)
  var named = libraries.random_library(edit rng, Convention())
  if rng.chance(0.8) {
    for at, edit lemma in named { lemma.name = "N{at}.{lemma.name}" }
  }

  with_files(vocabulary: convention.vocabulary_text, () => {
    write_drawn_library(writing.lines_of(edit rng, named))
    var entries = List<Accepted>()
    for line in run_command("--record v a b").stdout.lines() {
      [kind, name, ..] = line.words().list() else panic("an entry has a kind and a name")
      for lemma in named.filter(lemma => lemma.name == name) {
        entries.push(Accepted { kind, named: lemma })
      }
    }

    match rng.below(4) {
      0 => entries.push(Accepted { kind: "duplicate", named: pick(edit rng, named) })
      1 if not entries.is_empty() => _ = entries.remove(rng.below(entries.size))
      else => {}
    }

    var exit_codes = List<Int>()
    for _ in 0..3 {
      write_drawn_library(writing.lines_of(edit rng, named))
      write_file("ok", writing.entry_lines_of(edit rng, entries).join("\n"))
      exit_codes.push(run_command("--accepted ok v a b").exit_code)
      rng.shuffle(edit named)
      for edit lemma in named { lemma.fact = pick(edit rng, lemma.fact.redeclared()) }
    }

    expect exit_codes == [0, 0, 0] or exit_codes == [1, 1, 1]
  })
}
