// The command reads a library file once, however often it's given.
import random
import server/scenarios { run_command, write_file }
import ../helpers { pick }
import ./harness { clean, refused, reported, with_files }

test "a file that's given twice doesn't repeat itself" with scenarios {
  with_files("lemma mul_one (a) : a * 1 = a", () => {
    expect run_command("v l l") == clean("Checked 1 lemma: nothing to report.")
  })
}

test "a file is read where it's first given, and under that spelling" with scenarios {
  with_files(() => {
    write_file("lib/a", "lemma mul_one (a) : a * 1 = a\nlemma zero_add (a) : a + 0 = a")
    write_file("lib/b", "lemma mul_one_eq (x) : x * 1 = x")
    expected = """
      ./lib/a:2: swapped variant: zero_add
          a + 0 = a
          the name has the operands the other way round in: a + 0
          suggested name: add_zero

      lib/b:1: duplicate: mul_one_eq
          x * 1 = x
          repeats mul_one at ./lib/a:1
          a * 1 = a
          after renaming x to a

      Checked 3 lemmas: 1 swapped variant, 1 duplicate.
      """
    expect run_command("v ./lib/a lib/b lib/a lib//b") == reported(expected)
  })
}

test "a path that ends in a slash isn't the file's" with scenarios {
  with_files("lemma mul_one (a) : a * 1 = a", () => {
    expect run_command("v l l/") == refused("lemma-names: \"l/\": it isn't a folder")
  })
}

// No two of these count as the same path, though the last leads to the first file.
const separate_paths: List<Text> = ["a", ".a", "a.", "lib/a", "liba", "/lib/a", "lib/../a"]

// Adds `.` parts and slashes, anywhere before the file's own name.
fn respelled(edit rng: random.Rng, path: Str) -> Text {
  var spelling: Text = if path.starts_with("/") { "" } else { pick(edit rng, ["", "./", ".//./"]) }
  parts = path.split('/').list()
  for folder in parts[..parts.size - 1] {
    spelling.add("{folder}{pick(edit rng, ["/", "//", "/./", "///.//"])}")
  }

  spelling + parts[parts.size - 1]
}

test "each path is read once, however often it's given again" (seed: u32) with scenarios {
  var rng = random.new(seed), given = List<Text>(), firsts = Map<Text, Text>()
  for _ in 0..1 + rng.below(12) {
    path = pick(edit rng, separate_paths)
    spelling = respelled(edit rng, path)
    given.push(spelling)
    if not firsts.has(path) { firsts[path] = spelling }
  }

  (content, option) = (pick(edit rng, ["lemma x : 1", "lemma"]), pick(edit rng, ["", "--record"]))
  with_files(() => {
    for path in separate_paths[..6] { write_file(path, content) }
    expect run_command("{option} v {given.join(" ")}")
      == run_command("{option} v {firsts.values().join(" ")}")

    // Every file has something to report, so each that was read is named, in its turn.
    ended = run_command("v {given.join(" ")}")
    var named = (ended.stdout + ended.stderr).lines().filter_map(line => {
      (file, some(_)) = line.cut_text(":1:") else return none
      "{file}"
    })

    named.dedup()
    expect named == firsts.values()
  })
}
