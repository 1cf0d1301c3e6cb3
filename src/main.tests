// README.md's example, and how a run ends when its files are empty, oddly laid out or damaged. The
// other tests of the whole command are in command/, with a file for each subject.
import server/scenarios { run_command, write_file }
import ./helpers { mathlib_text }
import ./command/harness { expect_run, refused, reported, with_files }

test "asking for help isn't a check, and exits with 0" with scenarios {
  with_files(() => {
    ended = run_command("--help")
    expect ended.exit_code == 0 and ended.stdout.contains("--accepted FILE")
  })
}

test "input that can't be read gives exit code 2, and no report" with scenarios {
  with_files("lemma a : 1 +\nlemma b : 1\nlemma c", () => {
    errors = "l:1:14: expected an expression\nl:3:8: expected `:`"
    expect run_command("v l") == refused(errors)
    expect run_command("v x") == refused("lemma-names: \"x\": no such file or folder")
    write_file("w", "symbol +")
    expect run_command("w l") == refused("w:1:9: expected a word\n{errors}")
    write_file("binary", [u8(255)])
    expect run_command("v binary").exit_code == 2
    expect run_command("v").exit_code == 2
  })
}

test "an export with no lemmas gives exit code 2, and no report" with scenarios {
  with_files(() => {
    write_file("a", "")
    write_file("b", "# exported 0 lemmas\n\n")
    expect run_command("v a b") == refused("lemma-names: no lemmas")
  })
}

table Export | content: Str {
  empty      | ""
  comment    | "\u{feff}# lemma lt (a b) : a < b\r\n \n"
  lemma      | "lemma lt (a b) : a < b"
  broken     | "lemma"
}

test "a library passes only if some file has a lemma, and a mistake is said first" with scenarios {
  exports = [each(Export.all), each(Export.all), each(Export.all)]
  is_vocabulary_broken = each(false, true)
  with_files(() => {
    if is_vocabulary_broken { write_file("v", "predicate") }
    for at, export in exports { write_file("f{at}", export.content) }
    ended = run_command("v f0 f1 f2")
    count = exports.count(export => export is :lemma)
    if is_vocabulary_broken or exports.has(:broken) {
      expect ended.exit_code == 2 and ended.stdout.is_empty()
      expect ended.stderr.contains("expected") and not ended.stderr.contains("no lemmas")
    } else if count == 0 {
      expect ended == refused("lemma-names: no lemmas")
    } else {
      expect ended.exit_code == if count == 1 { 0 } else { 1 }
      expect ended.stdout.contains("Checked {count} lemma") and ended.stderr.is_empty()
    }
  })
}

test "a byte-order mark, a first indent and mixed line endings are all read" with scenarios {
  expect_run(
    "\u{feff}  lemma of_not_not (p) :\r\n  ~~p -> p\rlemma id (p) : p -> p # why\r\n"
      + "theorem id' (q) : q → q\r",
    reported("""
      l:3: unjudged name: id
          p -> p
          the vocabulary gives no name for this statement

      l:4: unjudged name: id'
          q -> q
          the vocabulary gives no name for this statement

      l:4: duplicate: id'
          q -> q
          repeats id at l:3
          p -> p
          after renaming q to p

      Checked 3 lemmas: 2 unjudged names, 1 duplicate.
      """),
  )
}

const example_library: Str = embed "../examples/algebra.lemmas"

const readme: Str = embed "../README.md"

test "README.md shows all that its example prints" with scenarios {
  with_files(vocabulary: mathlib_text, () => {
    write_file("examples/algebra.lemmas", example_library)
    lines = run_command("v examples/algebra.lemmas").stdout.lines()
    indented = lines.map(line => if line.is_empty() { "\n" } else { "    {line}\n" })
    expect readme.contains("so it prints:\n\n{indented.join("")}\nIt exits with 1")
  })
}

// Overwrites one byte, or cuts the file short there.
fn damaged(text: Str, position: u16, new_byte: u8?) -> List<u8> {
  var bytes = copy text.bytes
  at = Int(position) % bytes.size
  if new_byte is some(byte) { bytes[at] = byte } else { bytes.truncate(at) }
  bytes
}

test "a damaged file gives a report or an error, and never a panic" (
  is_vocabulary: Bool,
  position: u16,
  new_byte: u8?,
) with scenarios {
  with_files(vocabulary: mathlib_text, () => {
    write_file("a", example_library)
    (file, text) = if is_vocabulary { ("v", mathlib_text) } else { ("a", example_library) }
    write_file(file, damaged(text, position, new_byte))
    ended = run_command("v a")
    if ended.exit_code == 2 {
      expect ended.stdout.is_empty() and not ended.stderr.is_empty()
    } else {
      expect ended.stderr.is_empty() and ended.stdout.contains("Checked ")
      expect ended.exit_code == if ended.stdout.ends_with("nothing to report.\n") { 0 } else { 1 }
    }
  })
}
