// These tests run the real main on a simulated machine.
import random
import server/scenarios { CommandResult, run_command, write_file }
import ./command/harness {
  clean, expect_run, refused, reported, small_vocabulary, with_files, write_drawn_library,
}
import ./convention { Convention }
import ./drawing
import ./helpers { mathlib_text }
import ./printed
import ./samples { pick }

test "a duplicate in another file is shown with its renaming and its order" with scenarios {
  with_files(vocabulary: mathlib_text, () => {
    write_file("a", "lemma lt_of_le_of_lt (a b c) : a <= b -> b < c -> a < c")
    write_file("b", "\nlemma lt_of_lt_of_le (x y c) : y < c -> x <= y -> x < c")
    expect run_command("v a") == clean("Checked 1 lemma: nothing to report.")
    expected = """
      b:2: duplicate: lt_of_lt_of_le
          y < c -> x <= y -> x < c
          repeats lt_of_le_of_lt at a:1
          a <= b -> b < c -> a < c
          after renaming x to a, y to b
          with its assumptions in the order 2, 1

      Checked 2 lemmas: 1 duplicate.
      """
    expect run_command("v a b") == reported(expected)
  })
}

test "a name is taken, and a statement repeated, whichever file has it" with scenarios {
  files = ["b", "c", "d", "e"]
  chosen = each("b", "c", "d", "e")
  with_files(vocabulary: mathlib_text, () => {
    write_file("a", "lemma mul_zero (a) : a * 1 = a")
    for file in files {
      write_file(file, if file == chosen { "lemma mul_one (x) : x * 1 = x" } else { "" })
    }

    lines = run_command("v a b c d e").stdout.lines()
    expect lines.has("    suggested name: mul_one_eq")
    expect lines.has("{chosen}:1: duplicate: mul_one")
  })
}

test "a file that's given twice doesn't repeat itself" with scenarios {
  with_files("lemma mul_one (a) : a * 1 = a", () => {
    expect run_command("v l l") == clean("Checked 1 lemma: nothing to report.")
  })
}

test "a file is read where it's first given, and under that spelling" with scenarios {
  with_files(() => {
    write_file("lib/a", "lemma mul_one (a) : a * 1 = a\nlemma zero_add (a) : a + 0 = a")
    write_file("lib/b", "lemma mul_one_eq (x) : x * 1 = x")
    expected = """
      ./lib/a:2: swapped variant: zero_add
          a + 0 = a
          the name has the operands the other way round in: a + 0
          suggested name: add_zero

      lib/b:1: duplicate: mul_one_eq
          x * 1 = x
          repeats mul_one at ./lib/a:1
          a * 1 = a
          after renaming x to a

      Checked 3 lemmas: 1 swapped variant, 1 duplicate.
      """
    expect run_command("v ./lib/a lib/b lib/a lib//b") == reported(expected)
  })
}

test "a path that ends in a slash isn't the file's" with scenarios {
  with_files("lemma mul_one (a) : a * 1 = a", () => {
    expect run_command("v l l/") == refused("lemma-names: \"l/\": it isn't a folder")
  })
}

// No two of these count as the same path, though the last leads to the first file.
const separate_paths: List<Text> = ["a", ".a", "a.", "lib/a", "liba", "/lib/a", "lib/../a"]

// Adds `.` parts and slashes, anywhere before the file's own name.
fn respelled(edit rng: random.Rng, path: Str) -> Text {
  var spelling: Text = if path.starts_with("/") { "" } else { pick(edit rng, ["", "./", ".//./"]) }
  parts = path.split('/').list()
  for folder in parts[..parts.size - 1] {
    spelling.add("{folder}{pick(edit rng, ["/", "//", "/./", "///.//"])}")
  }

  spelling + parts[parts.size - 1]
}

test "each path is read once, however often it's given again" (seed: u32) with scenarios {
  var rng = random.new(seed), given = List<Text>(), firsts = Map<Text, Text>()
  for _ in 0..1 + rng.below(12) {
    path = pick(edit rng, separate_paths)
    spelling = respelled(edit rng, path)
    given.push(spelling)
    if not firsts.has(path) { firsts[path] = spelling }
  }

  (content, option) = (pick(edit rng, ["lemma x : 1", "lemma"]), pick(edit rng, ["", "--record"]))
  with_files(() => {
    for path in separate_paths[..6] { write_file(path, content) }
    expect run_command("{option} v {given.join(" ")}")
      == run_command("{option} v {firsts.values().join(" ")}")

    // Every file has something to report, so each that was read is named, in its turn.
    ended = run_command("v {given.join(" ")}")
    var named = (ended.stdout + ended.stderr).lines().filter_map(line => {
      (file, some(_)) = line.cut_text(":1:") else return none
      "{file}"
    })

    named.dedup()
    expect named == firsts.values()
  })
}

test "input that can't be read gives exit code 2, and no report" with scenarios {
  with_files("lemma a : 1 +\nlemma b : 1\nlemma c", () => {
    errors = "l:1:14: expected an expression\nl:3:8: expected `:`"
    expect run_command("v l") == refused(errors)
    expect run_command("v x") == refused("lemma-names: \"x\": no such file or folder")
    write_file("w", "symbol +")
    expect run_command("w l") == refused("w:1:9: expected a word\n{errors}")
    write_file("binary", [u8(255)])
    expect run_command("v binary").exit_code == 2
    expect run_command("v").exit_code == 2
  })
}

test "an export with no lemmas gives exit code 2, and no report" with scenarios {
  with_files(() => {
    write_file("a", "")
    write_file("b", "# exported 0 lemmas\n\n")
    expect run_command("v a b") == refused("lemma-names: no lemmas")
  })
}

table Export | content: Str {
  empty      | ""
  comment    | "\u{feff}# lemma lt (a b) : a < b\r\n \n"
  lemma      | "lemma lt (a b) : a < b"
  broken     | "lemma"
}

test "a library passes only if some file has a lemma, and a mistake is said first" with scenarios {
  exports = [each(Export.all), each(Export.all), each(Export.all)]
  is_vocabulary_broken = each(false, true)
  with_files(() => {
    if is_vocabulary_broken { write_file("v", "predicate") }
    for at, export in exports { write_file("f{at}", export.content) }
    ended = run_command("v f0 f1 f2")
    count = exports.count(export => export is :lemma)
    if is_vocabulary_broken or exports.has(:broken) {
      expect ended.exit_code == 2 and ended.stdout.is_empty()
      expect ended.stderr.contains("expected") and not ended.stderr.contains("no lemmas")
    } else if count == 0 {
      expect ended == refused("lemma-names: no lemmas")
    } else {
      expect ended.exit_code == if count == 1 { 0 } else { 1 }
      expect ended.stdout.contains("Checked {count} lemma") and ended.stderr.is_empty()
    }
  })
}

test "a misleading name is shown with the part that disagrees" with scenarios {
  expect_run(
    """
      lemma mul_zero (a) : a * 1 = a
      lemma succ (a) : 0 != 1 -> succ(a) != a
      lemma le_of_lt_of_lt (a b) : a < b -> a <= b
      lemma pos (a) : abs(a) >= a
      """,
    reported("""
      l:1: misleading name: mul_zero
          a * 1 = a
          after `mul` the name says `zero`, but the statement has
            `one` for: 1
            `eq` for: a * 1 = a
          suggested name: mul_one

      l:2: misleading name: succ
          0 != 1 -> succ(a) != a
          after `succ` the name stops, but the statement has
            `ne` for: succ(a) != a
          suggested name: succ_ne

      l:3: misleading name: le_of_lt_of_lt
          a < b -> a <= b
          after `le_of_lt` the name says `of`, but the statement has nothing more
          suggested name: le_of_lt

      l:4: misleading name: pos
          abs(a) >= a
          at its start the name says `pos`, but the statement has
            `abs` for: abs(a)
            `ge` for: abs(a) >= a
          suggested name: abs_ge

      Checked 4 lemmas: 4 misleading names.
      """),
    vocabulary: mathlib_text,
  )
}

test "each kind of swap is shown, and exchanged names are pointed out" with scenarios {
  expect_run(
    """
      lemma min_le_left (a b) : min(a, b) <= b
      lemma min_le_right (a b) : min(a, b) <= a
      lemma zero_add (a) : a + 0 = a
      lemma lt_of_lt_of_le (a b c) : a <= b -> b < c -> a < c
      """,
    reported("""
      l:1: swapped variant: min_le_left
          min(a, b) <= b
          after `min_le` the name says `left`, but the statement has
            `right` for: min(a, b) <= b
          `min_le_right` is taken at l:2, and the two lemmas have each other's names
          suggested name: min_le_right'

      l:2: swapped variant: min_le_right
          min(a, b) <= a
          after `min_le` the name says `right`, but the statement has
            `left` for: min(a, b) <= a
          `min_le_left` is taken at l:1, and the two lemmas have each other's names
          suggested name: min_le_left'

      l:3: swapped variant: zero_add
          a + 0 = a
          the name has the operands the other way round in: a + 0
          suggested name: add_zero

      l:4: swapped variant: lt_of_lt_of_le
          a <= b -> b < c -> a < c
          the name has the assumptions out of order, which read: of_le_of_lt
          suggested name: lt_of_le_of_lt

      Checked 4 lemmas: 4 swapped variants.
      """),
    vocabulary: mathlib_text,
  )
}

test "an `of` in a symbol's words isn't taken for an assumption" with scenarios {
  with_files(vocabulary: "{mathlib_text}symbol ofNat of_nat\nsymbol ofInt of_int", () => {
    write_file(
      "a",
      """
        lemma of_int_of_nat (a) : ofNat(ofInt(a)) = a
        lemma lt_of_lt_of_of_nat_le (a b c) : ofNat(a) <= b -> b < c -> a < c
        lemma of_nat_lt_of_lt_of_le (a b c) : a <= b -> b < c -> ofNat(a) < c
        """,
    )
    lines = run_command("v a").stdout.lines()
    expect lines.filter(line => line.starts_with("a:") or line.contains("out of order")) == [
      "a:1: misleading name: of_int_of_nat",
      "a:2: swapped variant: lt_of_lt_of_of_nat_le",
      "    the name has the assumptions out of order, which read: of_of_nat_le_of_lt",
      "a:3: swapped variant: of_nat_lt_of_lt_of_le",
      "    the name has the assumptions out of order, which read: of_le_of_lt",
    ]
  })
}

test "a name that's taken isn't called exchanged unless both lemmas have the other's"
    with scenarios {
  with_files(vocabulary: mathlib_text, () => {
    write_file(
      "a",
      """
        lemma zero_add (a) : a + 0 = a
        lemma add_zero (a) : a * 1 = a
        lemma add_zero (a) : a * 2 = a
        """,
    )
    expect run_command("v a").stdout.lines().filter(line => line.contains("is taken"))
      == ["    `add_zero` is taken at a:2"]
  })
}

test "a name that can't be judged, or is used twice, is a finding" with scenarios {
  expect_run(
    """
      lemma add_zero (a) : a + 0 = b
      lemma add_zero (a) : a + 0 = a
      lemma id (p) : p -> p
      """,
    reported("""
      l:1: unjudged name: add_zero
          a + 0 = b
          `b` is neither in the vocabulary nor declared

      l:2: reused name: add_zero
          a + 0 = a
          the name is already used at l:1
          suggested name: add_zero_eq

      l:3: unjudged name: id
          p -> p
          the vocabulary gives no name for this statement

      Checked 3 lemmas: 1 reused name, 2 unjudged names.
      """),
    vocabulary: mathlib_text,
  )
}

test "variables that share a name are told apart where it matters" with scenarios {
  expect_run(
    """
      lemma lt_trans (a b) : a < b -> forall a, b < a -> a < a
      lemma exists (p) : (exists x, p(x)) -> ~(exists x, p(x))
      lemma not (p) : (exists y, p(y)) -> ~(exists x, p(x))
      lemma eq (a) : succ(a) = 0 -> forall succ, succ = a
      lemma eq' (a b) : succ(a) = 0 -> b = a
      """,
    reported("""
      l:1: misleading name: lt_trans
          a < b -> b < a#2 -> a#2 < a#2
          after `lt` the name says `trans`, but the statement has
            `refl` for: a#2 < a#2
            `self` for: a#2 < a#2
            `of` for: a < b
          suggested name: lt_refl

      l:2: misleading name: exists
          (exists x, p(x)) -> ~(exists x, p(x))
          at its start the name says `exists`, but the statement has
            `not` for: ~(exists x, p(x))
          suggested name: not_exists_map

      l:3: duplicate: not
          (exists y, p(y)) -> ~(exists x, p(x))
          repeats exists at l:2
          (exists x, p(x)) -> ~(exists x#2, p(x#2))
          after renaming y to x, x to x#2

      l:5: duplicate: eq'
          succ(a) = 0 -> b = a
          repeats eq at l:4
          succ(a) = 0 -> succ#2 = a
          after renaming b to succ#2

      Checked 5 lemmas: 2 misleading names, 2 duplicates.
      """),
    vocabulary: mathlib_text,
  )
}

test "a name may describe an assumption that's written as a variable" with scenarios {
  with_files(() => {
    write_file("empty", "# nothing was exported from this module\n")
    write_file(
      "a",
      """
        lemma le_of_lt (a b : Int) (h : a < b) : a <= b
        lemma lt_of_le_of_lt (a b c : Int) (first : a <= b) : b < c -> a < c
        lemma le_trans (a b : Int) (h : a ≤ b) (c : Int) (h : b ≤ c) : a ≤ c
        lemma ne_zero_of_pos (n : Nat) : forall h : 0 < n, n != 0
        """,
    )
    expect run_command("v empty a") == clean("Checked 4 lemmas: nothing to report.")
  })
}

test "named assumptions count in their order when lemmas are compared" with scenarios {
  expect_run(
    """
      lemma lt_of_le_of_lt (a b c : Int) : a <= b -> b < c -> a < c
      lemma lt_of_lt_of_le (x y z : Int) (h : y < z) (k : x <= y) : x < z
      lemma le_of_lt (a b : Int) (h : a < b) : a <= b
      lemma le_of_lt_of_lt (a b : Int) (h k : a < b) : a <= b
      """,
    reported("""
      l:2: duplicate: lt_of_lt_of_le
          y < z -> x <= y -> x < z
          repeats lt_of_le_of_lt at l:1
          a <= b -> b < c -> a < c
          after renaming x to a, y to b, z to c
          with its assumptions in the order 2, 1

      Checked 4 lemmas: 1 duplicate.
      """),
  )
}

test "a named assumption is judged and shown like any other" with scenarios {
  expect_run(
    """
      lemma lt_of_lt_of_le (a b c : Int) (h : a <= b) : b < c -> a < c
      lemma ne_of_le (a b : Int) (h : a < b) : a != b
      lemma le (a b : Nat) (h : a | b) : a <= b
      """,
    reported("""
      l:1: swapped variant: lt_of_lt_of_le
          a <= b -> b < c -> a < c
          the name has the assumptions out of order, which read: of_le_of_lt
          suggested name: lt_of_le_of_lt

      l:2: misleading name: ne_of_le
          a < b -> a != b
          after `ne_of` the name says `le`, but the statement has
            `lt` for: a < b
          suggested name: ne_of_lt

      l:3: unjudged name: le
          a | b -> a <= b
          `|` is neither in the vocabulary nor declared

      Checked 3 lemmas: 1 misleading name, 1 swapped variant, 1 unjudged name.
      """),
  )
}

test "a predicate or a variable can make a proposition" with scenarios {
  expect_run(
    """
      lemma two_le_of_prime (p : Nat) (hp : Prime(p)) : 2 <= p
      lemma and (p q : Prop) (hp : p) (hq : q) : p /\\ q
      lemma and' (r s : Prop) : s -> r -> r /\\ s
      lemma apply_zero_of_forall_apply (P : Nat -> Prop) (h : forall n, P(n)) : P(0)
      """,
    reported("""
      l:3: duplicate: and'
          s -> r -> r /\\ s
          repeats and at l:2
          p -> q -> p /\\ q
          after renaming r to p, s to q
          with its assumptions in the order 2, 1

      Checked 4 lemmas: 1 duplicate.
      """),
    vocabulary: "{small_vocabulary}\npredicate Prime False",
  )
}

test "a variable that's used, or whose type isn't a proposition, is no assumption" with scenarios {
  expect_run(
    """
      lemma two_le_of_prime (p : Nat) (hp : Prime(p)) : 2 <= p
      lemma get_eq_of_lt (i n : Nat) (h : i < n) : get(i, h) = i
      lemma pos (n : Nat) (h : Fin(n)) (f : Nat -> Prop) : 0 < n
      """,
    reported("""
      l:1: misleading name: two_le_of_prime
          2 <= p
          after `two_le` the name says `of`, but the statement has nothing more
          suggested name: two_le

      l:2: misleading name: get_eq_of_lt
          get(i, h) = i
          after `get_eq` the name says `of`, but the statement has nothing more
          suggested name: get_eq

      Checked 3 lemmas: 2 misleading names.
      """),
  )
}

test "a predicate that isn't a named constant gives exit code 2" with scenarios {
  expect_run(
    "lemma lt (a b) : a < b\n",
    refused("v:2:17: expected a named constant"),
    vocabulary: "symbol < lt\npredicate Prime +\n",
  )
}

test "a name says what's called, then the call, then the arguments" with scenarios {
  expect_run(
    """
      lemma comp_apply (f g x) : (f ∘ g)(x) = f(g(x))
      lemma add_apply (f g x) : (f + g)(x) = f(x) + g(x)
      lemma neg_apply (f x) : (-f)(x) = -f(x)
      lemma max_apply_zero (f g) : max(f, g)(0) = max(f(0), g(0))
      lemma apply_zero_apply_one (f) : f(0)(1) = 1
      lemma map_add (f a b) : f(a + b) = f(a) + f(b)
      """,
    clean("Checked 6 lemmas: nothing to report."),
  )
}

test "a name that says the call before what's called doesn't pass" with scenarios {
  expect_run(
    """
      lemma map_add (f g x) : (f + g)(x) = f(x) + g(x)
      lemma map_comp (f g x) : (f ∘ g)(x) = f(g(x))
      """,
    reported("""
      l:1: swapped variant: map_add
          (f + g)(x) = f(x) + g(x)
          the name has the operands the other way round in: (f + g)(x) = f(x) + g(x)
          suggested name: add_apply

      l:2: misleading name: map_comp
          (f ∘ g)(x) = f(g(x))
          after `map` the name says `comp`, but the statement has
            `eq` for: (f ∘ g)(x) = f(g(x))
          suggested name: comp_apply

      Checked 2 lemmas: 1 misleading name, 1 swapped variant.
      """),
  )
}

test "a constant that begins with a variable and a dot gives exit code 2" with scenarios {
  expect_run(
    """
      lemma pred_le_max_right (a b) : a.pred <= max(b, a)
      lemma pred_le_max_left (a b) : a.pred <= max(a, b)
      """,
    refused("""
      l:1:33: `a.pred` begins with the variable `a`, so write a call, as in `f(a)`
      l:2:32: `a.pred` begins with the variable `a`, so write a call, as in `f(a)`
      """),
  )
}

test "such a constant is refused in a pattern, a law, a type or an entry" with scenarios {
  errors = ["v:1:19", "v:3:8", "l:1:19", "ok:1:25"].map(
    place => "{place}: `p.1` begins with the variable `p`, so write a call, as in `f(p)`"
  )
  expect_run(
    "lemma le (p) (a : p.1) : a <= a",
    refused(errors.join("\n")),
    accepted: "unjudged le : exists p, p.1",
    vocabulary: "pattern fst (p) : p.1\nlaw fst (p) :\n  0 <= p.1",
  )
}

test "any other constant may have a dot, and so may a variable" with scenarios {
  expect_run(
    """
      lemma le_succ (N : Data.Word) : N <= Nat.succ(N)
      lemma le_add (a a.b) : a <= a + a.b
      lemma exists_and_le_top (a) : (exists x, a <= x) /\\ a <= x.top
      """,
    clean("Checked 3 lemmas: nothing to report."),
    vocabulary: """
      {small_vocabulary}
      symbol Nat.succ succ
      symbol x.top top
      """,
  )
}

test "an indented vocabulary entry gives exit code 2" with scenarios {
  expect_run(
    "lemma min_comm (a b) : max(a, b) = max(b, a)",
    refused("v:3:2: `symbol` begins an entry, so it can't be indented"),
    vocabulary: """
      symbol = eq
      symbol max max sup
       symbol min min inf
      law \{op}_comm (op a b) : op(a, b) = op(b, a)
      """,
  )
}

test "any other indented line continues its entry, and a keyword may be a word" with scenarios {
  expect_run(
    """
      lemma sup_comm (a b) : max(a, b) = max(b, a)
      lemma law_symbolic (a b) : Law(max(a, b)) = a
      """,
    clean("Checked 2 lemmas: nothing to report."),
    vocabulary: """
      symbol = eq
      symbol max max
          sup
          symbolic
      symbol Law law
      law \{op}_comm (op) :
          forall a b, op(a, b) = op(b, a)
      implied =
      """,
  )
}

test "a pattern that begins with `forall` gives exit code 2" with scenarios {
  error = "v:5:1: a pattern or a law can't have types or inner quantifiers, "
    + "and only a law can begin with `forall`"
  expect_run("lemma all_abs_nonneg (a) : 0 <= abs(a)", refused(error), vocabulary: """
    symbol <= le
    symbol 0 zero
    symbol abs abs
    pattern \{a}_nonneg (a) : 0 <= a
    pattern all_\{p} (p) : forall x, p(x)
    """)
}

test "the printed findings, names, renamings and orders are true" (seed: u32) with scenarios {
  var rng = random.new(seed)
  model = Convention()
  named = drawing.random_library(edit rng, model)
  lines = drawing.lines_of(edit rng, named)
  with_files(vocabulary: convention.vocabulary_text, () => {
    write_drawn_library(lines)
    ended = run_command("v a b")
    printed.expect_true_report(named, model, ended.stdout)
    expect ended.exit_code == if ended.stdout.ends_with("nothing to report.\n") { 0 } else { 1 }
  })
}

test "naming assumptions changes not a letter of the report" (seed: u32) with scenarios {
  var rng = random.new(seed)
  library = drawing.random_library(edit rng, Convention())
  with_files(vocabulary: convention.vocabulary_text, () => {
    var endings = List<CommandResult>()
    for only_arrows in [false, true] {
      var same_rng = random.new(seed)
      write_drawn_library(drawing.lines_of(edit same_rng, library, only_arrows))
      endings.push(run_command("v a b"))
    }

    expect endings[0] == endings[1] and endings[0].stderr.is_empty()
  })
}

const example_library: Str = embed "../examples/algebra.lemmas"

// Overwrites one byte, or cuts the file short there.
fn damaged(text: Str, position: u16, new_byte: u8?) -> List<u8> {
  var bytes = copy text.bytes
  at = Int(position) % bytes.size
  if new_byte is some(byte) { bytes[at] = byte } else { bytes.truncate(at) }
  bytes
}

test "a damaged file gives a report or an error, and never a panic" (
  is_vocabulary: Bool,
  position: u16,
  new_byte: u8?,
) with scenarios {
  with_files(vocabulary: mathlib_text, () => {
    write_file("a", example_library)
    (file, text) = if is_vocabulary { ("v", mathlib_text) } else { ("a", example_library) }
    write_file(file, damaged(text, position, new_byte))
    ended = run_command("v a")
    if ended.exit_code == 2 {
      expect ended.stdout.is_empty() and not ended.stderr.is_empty()
    } else {
      expect ended.stderr.is_empty() and ended.stdout.contains("Checked ")
      expect ended.exit_code == if ended.stdout.ends_with("nothing to report.\n") { 0 } else { 1 }
    }
  })
}
