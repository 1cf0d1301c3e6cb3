// The command: reads the files, checks the lemmas and prints the report.
import cli
import io
import printf
import system
import ./accepted { Entry }
import ./findings
import ./library { Lemma }
import ./record
import ./report
import ./vocabulary { Vocabulary }

// Checks that lemmas' names describe their statements, and finds lemmas that repeat one another.
data Options {
  vocabulary: cli.File,  // the group's naming vocabulary
  libraries: Libraries,  // files of exported lemmas, which are checked as one library
  accepted: cli.File?,   // a file of findings that the group means to keep
  record: Bool,          // in place of the report, print the entries that would accept its findings
}

type Libraries = List<cli.File> where it.size > 0

Options is cli.Cli {
  vocabulary as "VOCABULARY", libraries as "LIBRARY", accepted as "--accepted FILE"
}

table Outcome | exit_code: u8 {
  clean       | 0
  findings    | 1
  bad_input   | 2
  lost_output | 3
}

fn main() -> u8 {
  options = cli.read<Options>("lemma-names", reject_repeats: true) catch e { return cli.report(e) }
  outcome = run(options) catch e {
    return io.report(Outcome.bad_input.exit_code, "lemma-names: {e}")
  }

  outcome.exit_code
}

fn run(options: Options) -> Outcome {
  // There is no report unless every entry was read.
  claim before write_output(_, _) {
    (every library.read_lemmas(_, _, _, _) returned found { found.is_empty() })
      and (every vocabulary.read_vocabulary(_, _, _) returned found { found.is_empty() })
      and (every accepted.read_entries(_, _, _, _) returned found { found.is_empty() })
  }

  // No file is skipped, unless it was given before.
  claim if succeeds {
    library.read_lemmas.calls.size == without_repeats(options.libraries).size
  }

  claim if succeeds {
    (accepted.read_entries.calls.size == 1) == (options.accepted is not none)
  }

  // A run that checked no lemma never exits with 0.
  claim if succeeds and result.exit_code == 0 {
    any findings.check(given, _, _) returned _ { not given.is_empty() }
  }

  // Files that could be opened are refused only for a mistake, or if they have no lemma between
  // them.
  claim if succeeds and result is :bad_input {
    (any library.read_lemmas(_, _, _, _) returned found { not found.is_empty() })
      or (any vocabulary.read_vocabulary(_, _, _) returned found { not found.is_empty() })
      or (any accepted.read_entries(_, _, _, _) returned found { not found.is_empty() })
      or (last library.read_lemmas(_, _, _, gathered) returned _ and gathered.is_empty())
  }

  // The report is about the very lemmas that were checked, and it's all that is printed.
  claim before write_output(reported, _) {
    any findings.check(_, _, _) returned answer { reported == answer.findings() }
  }

  claim if succeeds and result is :clean | :findings {
    any write_output(reported, _) returned answer {
      io.printed() == answer.bytes and (result is :clean) == reported.shown.is_empty()
    }
  }

  var convention = Vocabulary {}, lemmas = List<Lemma>()
  text = io.read_text(options.vocabulary.path())
  var mistakes = vocabulary.read_vocabulary(shown_name(options.vocabulary), text, edit convention)
  for file in without_repeats(options.libraries) {
    invariant if mistakes.is_empty() {
      (every library.read_lemmas(_, _, _, _) returned found { found.is_empty() })
        and (every vocabulary.read_vocabulary(_, _, _) returned found { found.is_empty() })
    }

    exported = io.read_text(file.path())
    mistakes += library.read_lemmas(shown_name(file), exported, convention.predicates, edit lemmas)
  }

  var entries = List<Entry>()
  if options.accepted is some(file) {
    listed = io.read_text(file.path())
    mistakes += accepted.read_entries(shown_name(file), listed, convention.predicates, edit entries)
  }

  // A report on part of a library could miss a duplicate, or suggest a name that's taken.
  if not mistakes.is_empty() {
    for mistake in mistakes { Log.line("{system.unquoted_line(mistake.text())}") }
    return :bad_input
  }

  // A broken export mustn't look like a clean library.
  if lemmas.is_empty() {
    Log.line("lemma-names: no lemmas")
    return :bad_input
  }

  checked = findings.check(lemmas, convention, entries)
  results = checked.findings()
  output = write_output(results, options.record)
  io.with_stdout(add => add(output)) catch e {
    Log.line("lemma-names: the report is incomplete: {e}")
    return :lost_output
  }

  if results.shown.is_empty() { :clean } else { :findings }
}

fn write_output(found: findings.Findings, is_record: Bool) -> Text {
  claim result == if is_record { record.write_record(found) } else { report.write_report(found) }

  if is_record { record.write_record(found) } else { report.write_report(found) }
}

spec fn has_path_of(files: [cli.File], file: cli.File) -> Bool {
  any other in files { plain_path(other) == plain_path(file) }
}

// Keeps each path where it's first given, and under that spelling.
fn without_repeats(files: [cli.File]) -> List<cli.File> {
  claim result.is_empty() == files.is_empty()
  claim every file in files { has_path_of(result, file) }
  claim every at, kept in result { files.has(kept) and not has_path_of(result[..at], kept) }

  var firsts = List<cli.File>(), seen = Set<List<u8>>()
  for file in files {
    invariant every path: List<u8> {
      seen.has(path) == any kept in firsts { plain_path(kept) == path }
    }

    path = plain_path(file)
    if seen.has(path) { continue }
    seen.add(path)
    firsts.push(file)
  }

  firsts
}

// Drops `.` parts and repeated slashes. It goes by bytes, since names that aren't UTF-8 can have
// the same text.
fn plain_path(file: cli.File) -> List<u8> {
  given = file.setting().exact_bytes()
  parts = given.split('/').list()
  var kept = List<List<u8>>()
  for at, part in parts {
    // An empty part at either end stands for a slash there, which makes a different path.
    is_between_slashes = part.is_empty() and 0 < at < parts.size - 1
    if part != "." and not is_between_slashes { kept.push(part) }
  }

  kept.join("/")
}

fn shown_name(file: cli.File) -> Text { printf.replace_control_chars(file.text()) }
