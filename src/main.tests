// These tests run the real main on a simulated machine.
import random
import server/scenarios { CommandResult, run_command, write_file }
import ./convention { Convention }
import ./drawing
import ./helpers { mathlib_text }
import ./printed
import ./samples { pick }

// Runs a test's commands on a machine that has a vocabulary in the file v.
fn with_tool(scene: fn()) {
  scenarios.run(main, autostart: false, files: [("v", mathlib_text)], scene)
}

fn expect_ending(lemmas: Str, words: Str, ending: CommandResult) {
  with_tool(() => {
    write_file("v", words)
    write_file("a", lemmas)
    expect run_command("v a") == ending
  })
}

fn expect_findings(lemmas: Str, stdout: Str, words: Str = mathlib_text) {
  expect_ending(lemmas, words, CommandResult { exit_code: 1, stdout: "{stdout}\n" })
}

fn expect_clean(lemmas: Str, stdout: Str, words: Str) {
  expect_ending(lemmas, words, CommandResult { stdout: "{stdout}\n" })
}

test "a duplicate in another file is shown with its renaming and its order" with scenarios {
  with_tool(() => {
    write_file("a", "lemma lt_of_le_of_lt (a b c) : a <= b -> b < c -> a < c")
    write_file("b", "\nlemma lt_of_lt_of_le (x y c) : y < c -> x <= y -> x < c")
    expect run_command("v a") == CommandResult { stdout: "Checked 1 lemma: nothing to report.\n" }
    stdout = """
      b:2: duplicate: lt_of_lt_of_le
          y < c -> x <= y -> x < c
          repeats lt_of_le_of_lt at a:1
          a <= b -> b < c -> a < c
          after renaming x to a, y to b
          with its assumptions in the order 2, 1

      Checked 2 lemmas: 1 duplicate.

      """
    expect run_command("v a b") == CommandResult { exit_code: 1, stdout }
  })
}

test "a name is taken, and a statement repeated, whichever file has it" with scenarios {
  files = ["b", "c", "d", "e"]
  chosen = each("b", "c", "d", "e")
  with_tool(() => {
    write_file("a", "lemma mul_zero (a) : a * 1 = a")
    for file in files {
      write_file(file, if file == chosen { "lemma mul_one (x) : x * 1 = x" } else { "" })
    }

    lines = run_command("v a b c d e").stdout.lines()
    expect lines.has("    suggested name: mul_one_eq")
    expect lines.has("{chosen}:1: duplicate: mul_one")
  })
}

test "a file that's given twice doesn't repeat itself" with scenarios {
  with_tool(() => {
    write_file("l", "lemma mul_one (a) : a * 1 = a")
    expect run_command("v l l") == CommandResult { stdout: "Checked 1 lemma: nothing to report.\n" }
  })
}

test "a file is read where it's first given, and under that spelling" with scenarios {
  with_tool(() => {
    write_file("v", calls_vocabulary)
    write_file("lib/a", "lemma mul_one (a) : a * 1 = a\nlemma zero_add (a) : a + 0 = a")
    write_file("lib/b", "lemma mul_one_eq (x) : x * 1 = x")
    stdout = """
      ./lib/a:2: swapped variant: zero_add
          a + 0 = a
          the name has the operands the other way round in: a + 0
          suggested name: add_zero

      lib/b:1: duplicate: mul_one_eq
          x * 1 = x
          repeats mul_one at ./lib/a:1
          a * 1 = a
          after renaming x to a

      Checked 3 lemmas: 1 swapped variant, 1 duplicate.

      """
    expect run_command("v ./lib/a lib/b lib/a lib//b") == CommandResult { exit_code: 1, stdout }
  })
}

test "a path that ends in a slash isn't the file's" with scenarios {
  with_tool(() => {
    write_file("l", "lemma mul_one (a) : a * 1 = a")
    expect run_command("v l l/")
      == CommandResult { exit_code: 2, stderr: "lemma-names: \"l/\": it isn't a folder\n" }
  })
}

// No two of these count as the same path, though the last leads to the first file.
const separate_paths: List<Text> = ["a", ".a", "a.", "lib/a", "liba", "/lib/a", "lib/../a"]

// Adds `.` parts and slashes, anywhere before the file's own name.
fn respelled(edit rng: random.Rng, path: Str) -> Text {
  var spelling: Text = if path.starts_with("/") { "" } else { pick(edit rng, ["", "./", ".//./"]) }
  parts = path.split('/').list()
  for folder in parts[..parts.size - 1] {
    spelling.add("{folder}{pick(edit rng, ["/", "//", "/./", "///.//"])}")
  }

  spelling + parts[parts.size - 1]
}

test "each path is read once, however often it's given again" (seed: u32) with scenarios {
  var rng = random.new(seed), given = List<Text>(), firsts = Map<Text, Text>()
  for _ in 0..1 + rng.below(12) {
    path = pick(edit rng, separate_paths)
    spelling = respelled(edit rng, path)
    given.push(spelling)
    if not firsts.has(path) { firsts[path] = spelling }
  }

  (content, option) = (pick(edit rng, ["lemma x : 1", "lemma"]), pick(edit rng, ["", "--record"]))
  with_tool(() => {
    for path in separate_paths[..6] { write_file(path, content) }
    expect run_command("{option} v {given.join(" ")}")
      == run_command("{option} v {firsts.values().join(" ")}")

    // Every file has something to report, so each that was read is named, in its turn.
    ended = run_command("v {given.join(" ")}")
    var named = (ended.stdout + ended.stderr).lines().filter_map(line => {
      (file, some(_)) = line.cut_text(":1:") else return none
      "{file}"
    })

    named.dedup()
    expect named == firsts.values()
  })
}

test "input that can't be read gives exit code 2, and no report" with scenarios {
  with_tool(() => {
    write_file("a", "lemma a : 1 +\nlemma b : 1\nlemma c")
    stderr = "a:1:14: expected an expression\na:3:8: expected `:`\n"
    expect run_command("v a") == CommandResult { exit_code: 2, stderr }
    expect run_command("v x")
      == CommandResult { exit_code: 2, stderr: "lemma-names: \"x\": no such file or folder\n" }
    write_file("w", "symbol +")
    expect run_command("w a")
      == CommandResult { exit_code: 2, stderr: "w:1:9: expected a word\n{stderr}" }
    write_file("binary", [u8(255)])
    expect run_command("v binary").exit_code == 2
    expect run_command("v").exit_code == 2
  })
}

const no_lemmas: Str = "lemma-names: no lemmas\n"

test "an export with no lemmas gives exit code 2, and no report" with scenarios {
  with_tool(() => {
    write_file("a", "")
    write_file("b", "# exported 0 lemmas\n\n")
    expect run_command("v a b") == CommandResult { exit_code: 2, stderr: no_lemmas }
  })
}

table Export | content: Str {
  empty      | ""
  comment    | "\u{feff}# lemma lt (a b) : a < b\r\n \n"
  lemma      | "lemma lt (a b) : a < b"
  broken     | "lemma"
}

test "a library passes only if some file has a lemma, and a mistake is said first" with scenarios {
  exports = [each(Export.all), each(Export.all), each(Export.all)]
  is_vocabulary_broken = each(false, true)
  with_tool(() => {
    if is_vocabulary_broken { write_file("v", "predicate") }
    for at, export in exports { write_file("f{at}", export.content) }
    ended = run_command("v f0 f1 f2")
    count = exports.count(export => export is :lemma)
    if is_vocabulary_broken or exports.has(:broken) {
      expect ended.exit_code == 2 and ended.stdout.is_empty()
      expect ended.stderr.contains("expected") and not ended.stderr.contains("no lemmas")
    } else if count == 0 {
      expect ended == CommandResult { exit_code: 2, stderr: no_lemmas }
    } else {
      expect ended.exit_code == if count == 1 { 0 } else { 1 }
      expect ended.stdout.contains("Checked {count} lemma") and ended.stderr.is_empty()
    }
  })
}

test "a misleading name is shown with the part that disagrees" with scenarios {
  expect_findings(
    """
      lemma mul_zero (a) : a * 1 = a
      lemma succ (a) : 0 != 1 -> succ(a) != a
      lemma le_of_lt_of_lt (a b) : a < b -> a <= b
      lemma pos (a) : abs(a) >= a
      """,
    """
      a:1: misleading name: mul_zero
          a * 1 = a
          after `mul` the name says `zero`, but the statement has
            `one` for: 1
            `eq` for: a * 1 = a
          suggested name: mul_one

      a:2: misleading name: succ
          0 != 1 -> succ(a) != a
          after `succ` the name stops, but the statement has
            `ne` for: succ(a) != a
          suggested name: succ_ne

      a:3: misleading name: le_of_lt_of_lt
          a < b -> a <= b
          after `le_of_lt` the name says `of`, but the statement has nothing more
          suggested name: le_of_lt

      a:4: misleading name: pos
          abs(a) >= a
          at its start the name says `pos`, but the statement has
            `abs` for: abs(a)
            `ge` for: abs(a) >= a
          suggested name: abs_ge

      Checked 4 lemmas: 4 misleading names.
      """,
  )
}

test "each kind of swap is shown, and exchanged names are pointed out" with scenarios {
  expect_findings(
    """
      lemma min_le_left (a b) : min(a, b) <= b
      lemma min_le_right (a b) : min(a, b) <= a
      lemma zero_add (a) : a + 0 = a
      lemma lt_of_lt_of_le (a b c) : a <= b -> b < c -> a < c
      """,
    """
      a:1: swapped variant: min_le_left
          min(a, b) <= b
          after `min_le` the name says `left`, but the statement has
            `right` for: min(a, b) <= b
          `min_le_right` is taken at a:2, and the two lemmas have each other's names
          suggested name: min_le_right'

      a:2: swapped variant: min_le_right
          min(a, b) <= a
          after `min_le` the name says `right`, but the statement has
            `left` for: min(a, b) <= a
          `min_le_left` is taken at a:1, and the two lemmas have each other's names
          suggested name: min_le_left'

      a:3: swapped variant: zero_add
          a + 0 = a
          the name has the operands the other way round in: a + 0
          suggested name: add_zero

      a:4: swapped variant: lt_of_lt_of_le
          a <= b -> b < c -> a < c
          the name has the assumptions out of order, which read: of_le_of_lt
          suggested name: lt_of_le_of_lt

      Checked 4 lemmas: 4 swapped variants.
      """,
  )
}

test "an `of` in a symbol's words isn't taken for an assumption" with scenarios {
  with_tool(() => {
    write_file("v", "{mathlib_text}symbol ofNat of_nat\nsymbol ofInt of_int")
    write_file(
      "a",
      """
        lemma of_int_of_nat (a) : ofNat(ofInt(a)) = a
        lemma lt_of_lt_of_of_nat_le (a b c) : ofNat(a) <= b -> b < c -> a < c
        lemma of_nat_lt_of_lt_of_le (a b c) : a <= b -> b < c -> ofNat(a) < c
        """,
    )
    lines = run_command("v a").stdout.lines()
    expect lines.filter(line => line.starts_with("a:") or line.contains("out of order")) == [
      "a:1: misleading name: of_int_of_nat",
      "a:2: swapped variant: lt_of_lt_of_of_nat_le",
      "    the name has the assumptions out of order, which read: of_of_nat_le_of_lt",
      "a:3: swapped variant: of_nat_lt_of_lt_of_le",
      "    the name has the assumptions out of order, which read: of_le_of_lt",
    ]
  })
}

test "a name that's taken isn't called exchanged unless both lemmas have the other's"
    with scenarios {
  with_tool(() => {
    write_file(
      "a",
      """
        lemma zero_add (a) : a + 0 = a
        lemma add_zero (a) : a * 1 = a
        lemma add_zero (a) : a * 2 = a
        """,
    )
    expect run_command("v a").stdout.lines().filter(line => line.contains("is taken"))
      == ["    `add_zero` is taken at a:2"]
  })
}

test "a name that can't be judged, or is used twice, is a finding" with scenarios {
  expect_findings(
    """
      lemma add_zero (a) : a + 0 = b
      lemma add_zero (a) : a + 0 = a
      lemma id (p) : p -> p
      """,
    """
      a:1: unjudged name: add_zero
          a + 0 = b
          `b` is neither in the vocabulary nor declared

      a:2: reused name: add_zero
          a + 0 = a
          the name is already used at a:1
          suggested name: add_zero_eq

      a:3: unjudged name: id
          p -> p
          the vocabulary gives no name for this statement

      Checked 3 lemmas: 1 reused name, 2 unjudged names.
      """,
  )
}

test "variables that share a name are told apart where it matters" with scenarios {
  expect_findings(
    """
      lemma lt_trans (a b) : a < b -> forall a, b < a -> a < a
      lemma exists (p) : (exists x, p(x)) -> ~(exists x, p(x))
      lemma not (p) : (exists y, p(y)) -> ~(exists x, p(x))
      lemma eq (a) : succ(a) = 0 -> forall succ, succ = a
      lemma eq' (a b) : succ(a) = 0 -> b = a
      """,
    """
      a:1: misleading name: lt_trans
          a < b -> b < a#2 -> a#2 < a#2
          after `lt` the name says `trans`, but the statement has
            `refl` for: a#2 < a#2
            `self` for: a#2 < a#2
            `of` for: a < b
          suggested name: lt_refl

      a:2: misleading name: exists
          (exists x, p(x)) -> ~(exists x, p(x))
          at its start the name says `exists`, but the statement has
            `not` for: ~(exists x, p(x))
          suggested name: not_exists_map

      a:3: duplicate: not
          (exists y, p(y)) -> ~(exists x, p(x))
          repeats exists at a:2
          (exists x, p(x)) -> ~(exists x#2, p(x#2))
          after renaming y to x, x to x#2

      a:5: duplicate: eq'
          succ(a) = 0 -> b = a
          repeats eq at a:4
          succ(a) = 0 -> succ#2 = a
          after renaming b to succ#2

      Checked 5 lemmas: 2 misleading names, 2 duplicates.
      """,
  )
}

// It has no predicates, and no word for `|`.
const small_vocabulary: Text = """
  symbol = eq
  symbol != ne
  symbol < lt
  symbol <= le
  symbol /\\ and
  symbol ~ not
  symbol forall forall
  symbol () apply
  symbol + add
  symbol 0 zero
  symbol 2 two
  symbol Prime prime
  symbol get get
  implied =
  pattern \{a}_pos (a) : 0 < a
  law \{r}_trans (r a b c) : r(a, b) -> r(b, c) -> r(a, c)
  """

test "a name may describe an assumption that's written as a variable" with scenarios {
  with_tool(() => {
    write_file("v", small_vocabulary)
    write_file("empty", "# nothing was exported from this module\n")
    write_file(
      "a",
      """
        lemma le_of_lt (a b : Int) (h : a < b) : a <= b
        lemma lt_of_le_of_lt (a b c : Int) (first : a <= b) : b < c -> a < c
        lemma le_trans (a b : Int) (h : a ≤ b) (c : Int) (h : b ≤ c) : a ≤ c
        lemma ne_zero_of_pos (n : Nat) : forall h : 0 < n, n != 0
        """,
    )
    expect run_command("v empty a")
      == CommandResult { stdout: "Checked 4 lemmas: nothing to report.\n" }
  })
}

test "named assumptions count in their order when lemmas are compared" with scenarios {
  expect_findings(
    """
      lemma lt_of_le_of_lt (a b c : Int) : a <= b -> b < c -> a < c
      lemma lt_of_lt_of_le (x y z : Int) (h : y < z) (k : x <= y) : x < z
      lemma le_of_lt (a b : Int) (h : a < b) : a <= b
      lemma le_of_lt_of_lt (a b : Int) (h k : a < b) : a <= b
      """,
    """
      a:2: duplicate: lt_of_lt_of_le
          y < z -> x <= y -> x < z
          repeats lt_of_le_of_lt at a:1
          a <= b -> b < c -> a < c
          after renaming x to a, y to b, z to c
          with its assumptions in the order 2, 1

      Checked 4 lemmas: 1 duplicate.
      """,
    words: small_vocabulary,
  )
}

test "a named assumption is judged and shown like any other" with scenarios {
  expect_findings(
    """
      lemma lt_of_lt_of_le (a b c : Int) (h : a <= b) : b < c -> a < c
      lemma ne_of_le (a b : Int) (h : a < b) : a != b
      lemma le (a b : Nat) (h : a | b) : a <= b
      """,
    """
      a:1: swapped variant: lt_of_lt_of_le
          a <= b -> b < c -> a < c
          the name has the assumptions out of order, which read: of_le_of_lt
          suggested name: lt_of_le_of_lt

      a:2: misleading name: ne_of_le
          a < b -> a != b
          after `ne_of` the name says `le`, but the statement has
            `lt` for: a < b
          suggested name: ne_of_lt

      a:3: unjudged name: le
          a | b -> a <= b
          `|` is neither in the vocabulary nor declared

      Checked 3 lemmas: 1 misleading name, 1 swapped variant, 1 unjudged name.
      """,
    words: small_vocabulary,
  )
}

test "a predicate or a variable can make a proposition" with scenarios {
  expect_findings(
    """
      lemma two_le_of_prime (p : Nat) (hp : Prime(p)) : 2 <= p
      lemma and (p q : Prop) (hp : p) (hq : q) : p /\\ q
      lemma and' (r s : Prop) : s -> r -> r /\\ s
      lemma apply_zero_of_forall_apply (P : Nat -> Prop) (h : forall n, P(n)) : P(0)
      """,
    """
      a:3: duplicate: and'
          s -> r -> r /\\ s
          repeats and at a:2
          p -> q -> p /\\ q
          after renaming r to p, s to q
          with its assumptions in the order 2, 1

      Checked 4 lemmas: 1 duplicate.
      """,
    words: "{small_vocabulary}\npredicate Prime False",
  )
}

test "a variable that's used, or whose type isn't a proposition, is no assumption" with scenarios {
  expect_findings(
    """
      lemma two_le_of_prime (p : Nat) (hp : Prime(p)) : 2 <= p
      lemma get_eq_of_lt (i n : Nat) (h : i < n) : get(i, h) = i
      lemma pos (n : Nat) (h : Fin(n)) (f : Nat -> Prop) : 0 < n
      """,
    """
      a:1: misleading name: two_le_of_prime
          2 <= p
          after `two_le` the name says `of`, but the statement has nothing more
          suggested name: two_le

      a:2: misleading name: get_eq_of_lt
          get(i, h) = i
          after `get_eq` the name says `of`, but the statement has nothing more
          suggested name: get_eq

      Checked 3 lemmas: 2 misleading names.
      """,
    words: small_vocabulary,
  )
}

test "a predicate that isn't a named constant gives exit code 2" with scenarios {
  with_tool(() => {
    write_file("v", "symbol < lt\npredicate Prime +\n")
    write_file("a", "lemma lt (a b) : a < b\n")
    expect run_command("v a")
      == CommandResult { exit_code: 2, stderr: "v:2:17: expected a named constant\n" }
  })
}

const calls_vocabulary: Text = """
  symbol = eq
  symbol <= le
  symbol ~ not
  symbol + add
  symbol * mul
  symbol unary- neg
  symbol ∘ comp
  symbol () apply map
  symbol 0 zero
  symbol 1 one
  symbol max max
  implied =
  """

test "a name says what's called, then the call, then the arguments" with scenarios {
  expect_clean(
    """
      lemma comp_apply (f g x) : (f ∘ g)(x) = f(g(x))
      lemma add_apply (f g x) : (f + g)(x) = f(x) + g(x)
      lemma neg_apply (f x) : (-f)(x) = -f(x)
      lemma max_apply_zero (f g) : max(f, g)(0) = max(f(0), g(0))
      lemma apply_zero_apply_one (f) : f(0)(1) = 1
      lemma map_add (f a b) : f(a + b) = f(a) + f(b)
      """,
    "Checked 6 lemmas: nothing to report.",
    words: calls_vocabulary,
  )
}

test "a name that says the call before what's called doesn't pass" with scenarios {
  expect_findings(
    """
      lemma map_add (f g x) : (f + g)(x) = f(x) + g(x)
      lemma map_comp (f g x) : (f ∘ g)(x) = f(g(x))
      """,
    """
      a:1: swapped variant: map_add
          (f + g)(x) = f(x) + g(x)
          the name has the operands the other way round in: (f + g)(x) = f(x) + g(x)
          suggested name: add_apply

      a:2: misleading name: map_comp
          (f ∘ g)(x) = f(g(x))
          after `map` the name says `comp`, but the statement has
            `eq` for: (f ∘ g)(x) = f(g(x))
          suggested name: comp_apply

      Checked 2 lemmas: 1 misleading name, 1 swapped variant.
      """,
    words: calls_vocabulary,
  )
}

test "a constant that begins with a variable and a dot gives exit code 2" with scenarios {
  stderr = """
    a:1:33: `a.pred` begins with the variable `a`, so write a call, as in `f(a)`
    a:2:32: `a.pred` begins with the variable `a`, so write a call, as in `f(a)`

    """
  expect_ending(
    """
      lemma pred_le_max_right (a b) : a.pred <= max(b, a)
      lemma pred_le_max_left (a b) : a.pred <= max(a, b)
      """,
    calls_vocabulary,
    CommandResult { exit_code: 2, stderr },
  )
}

test "such a constant is refused in a pattern, a law, a type or an entry" with scenarios {
  with_tool(() => {
    write_file("v", "pattern fst (p) : p.1\nlaw fst (p) :\n  0 <= p.1")
    write_file("a", "lemma le (p) (a : p.1) : a <= a")
    write_file("ok", "unjudged le : exists p, p.1")
    stderr = ["v:1:19", "v:3:8", "a:1:19", "ok:1:25"]
      .map(place => "{place}: `p.1` begins with the variable `p`, so write a call, as in `f(p)`\n")
      .join("")
    expect run_command("--accepted ok v a") == CommandResult { exit_code: 2, stderr }
  })
}

test "any other constant may have a dot, and so may a variable" with scenarios {
  expect_clean(
    """
      lemma le_succ (N : Data.Word) : N <= Nat.succ(N)
      lemma le_add (a a.b) : a <= a + a.b
      lemma exists_and_le_top (a) : (exists x, a <= x) /\\ a <= x.top
      """,
    "Checked 3 lemmas: nothing to report.",
    words: """
      {calls_vocabulary}
      symbol Nat.succ succ
      symbol x.top top
      symbol exists exists
      symbol /\\ and
      """,
  )
}

test "an indented vocabulary entry gives exit code 2" with scenarios {
  expect_ending(
    "lemma min_comm (a b) : max(a, b) = max(b, a)",
    """
      symbol = eq
      symbol max max sup
       symbol min min inf
      law \{op}_comm (op a b) : op(a, b) = op(b, a)
      """,
    CommandResult {
      exit_code: 2,
      stderr: "v:3:2: `symbol` begins an entry, so it can't be indented\n",
    },
  )
}

test "any other indented line continues its entry, and a keyword may be a word" with scenarios {
  expect_clean(
    """
      lemma sup_comm (a b) : max(a, b) = max(b, a)
      lemma law_symbolic (a b) : Law(max(a, b)) = a
      """,
    "Checked 2 lemmas: nothing to report.",
    words: """
      symbol = eq
      symbol max max
          sup
          symbolic
      symbol Law law
      law \{op}_comm (op) :
          forall a b, op(a, b) = op(b, a)
      implied =
      """,
  )
}

test "a pattern that begins with `forall` gives exit code 2" with scenarios {
  stderr = "v:5:1: a pattern or a law can't have types or inner quantifiers, "
    + "and only a law can begin with `forall`\n"
  expect_ending(
    "lemma all_abs_nonneg (a) : 0 <= abs(a)",
    """
      symbol <= le
      symbol 0 zero
      symbol abs abs
      pattern \{a}_nonneg (a) : 0 <= a
      pattern all_\{p} (p) : forall x, p(x)
      """,
    CommandResult { exit_code: 2, stderr },
  )
}

test "the printed findings, names, renamings and orders are true" (seed: u32) with scenarios {
  var rng = random.new(seed)
  model = Convention()
  named = drawing.random_library(edit rng, model)
  lines = drawing.lines_of(edit rng, named).map(line => "lemma {line}\n")
  with_tool(() => {
    write_file("v", convention.vocabulary_text)
    write_file("a", lines[..3].join(""))
    write_file("b", lines[3..].join(""))
    ended = run_command("v a b")
    printed.expect_true_report(named, model, ended.stdout)
    expect ended.exit_code == if ended.stdout.ends_with("nothing to report.\n") { 0 } else { 1 }
  })
}

test "naming assumptions changes not a letter of the report" (seed: u32) with scenarios {
  var rng = random.new(seed)
  library = drawing.random_library(edit rng, Convention())
  with_tool(() => {
    write_file("v", convention.vocabulary_text)
    var endings = List<CommandResult>()
    for only_arrows in [false, true] {
      var same_rng = random.new(seed)
      lines = drawing.lines_of(edit same_rng, library, only_arrows)
      write_file("a", lines.map(line => "lemma {line}\n").join(""))
      endings.push(run_command("v a"))
    }

    expect endings[0] == endings[1] and endings[0].stderr.is_empty()
  })
}

const example_library: Str = embed "../examples/algebra.lemmas"

// Overwrites one byte, or cuts the file short there.
fn damaged(text: Str, position: u16, new_byte: u8?) -> List<u8> {
  var bytes = copy text.bytes
  at = Int(position) % bytes.size
  if new_byte is some(byte) { bytes[at] = byte } else { bytes.truncate(at) }
  bytes
}

test "a damaged file gives a report or an error, and never a panic" (
  is_vocabulary: Bool,
  position: u16,
  new_byte: u8?,
) with scenarios {
  with_tool(() => {
    write_file("a", example_library)
    (file, text) = if is_vocabulary { ("v", mathlib_text) } else { ("a", example_library) }
    write_file(file, damaged(text, position, new_byte))
    ended = run_command("v a")
    if ended.exit_code == 2 {
      expect ended.stdout.is_empty() and not ended.stderr.is_empty()
    } else {
      expect ended.stderr.is_empty() and ended.stdout.contains("Checked ")
      expect ended.exit_code == if ended.stdout.ends_with("nothing to report.\n") { 0 } else { 1 }
    }
  })
}
