import ./helpers
import ./printing

fn mistakes_in(text: Str) -> List<Text> {
  var lemmas = List<Lemma>()
  read_lemmas("f", text, Set(), edit lemmas).map(mistake => mistake.text())
}

test "a lemma may have comments, and go on over indented lines" {
  text = "\u{feff}# Sums\r\nlemma Nat.a'(x): # why\r\n\r\n# more\r\n  x = x\r\ntheorem b : 1"
  var lemmas = List<Lemma>()
  expect read_lemmas("f", text, Set(), edit lemmas).is_empty()
  expect lemmas.map(lemma => "{lemma.location.text()} {lemma.name}") == ["f:2 Nat.a'", "f:6 b"]
}

test "a comment doesn't hide the lemmas of a file whose lines end in carriage returns" {
  var lemmas = List<Lemma>()
  expect read_lemmas("f", "# Sums\rlemma a : 1 # why\rlemma b : 1\r", Set(), edit lemmas).is_empty()
  expect lemmas.map(lemma => "{lemma.location.text()} {lemma.name}") == ["f:2 a", "f:3 b"]
}

test "every entry that can't be read is reported, at its own line and column" {
  expect mistakes_in("  stray\nlemma : 1\nlemma a-b : 1\nlemma c :\n\n  1 +  # gone\n\nlemma d : 1")
    == [
      "f:1:1: expected `lemma` or `theorem`",
      "f:2:7: expected the lemma's name",
      "f:3:7: expected the lemma's name",
      "f:6:6: expected an expression",
    ]
}

test "a file with no lemmas has no mistakes" {
  expect mistakes_in(each("", "\n \n", "# none")).is_empty()
}

fn read_with_prime(text: Str) -> (Statement, List<Text>) {
  lemma = helpers.lemmas_of(["x {text}"])[0]
  (lemma.statement, lemma.variable_names)
}

test "a named assumption leaves no trace of its variable" {
  (named, plain) = each(
    ("(a) (h : 0 < a) (h : Nat) : a < h", "(a) : 0 < a -> forall h : Nat, a < h"),
    ("(h k : exists x, x) : 1", ": (exists x, x) -> (exists x, x) -> 1"),
    ("(a) : 0 < a -> forall h : Prime(a), 1", "(a) : 0 < a -> Prime(a) -> 1"),
    ("(h : 0 < 1) (k : g(h) = 1) : 1", "(h : 0 < 1) : g(h) = 1 -> 1"),
    ("(h : forall p : Prop, p) : 1", ": (forall p : Prop, p) -> 1"),
  )
  expect read_with_prime(named) == read_with_prime(plain)
}

test "any other declaration stays a variable with a type" {
  text = each(
    "(Prop) (p : Prop) (h : p) : 1",
    "(Prime a) (h : Prime(a)) : 1",
    "(p) (h : p) : 1",
    "(a) (f : 0 < a -> Nat) : 1",
    ": ~(forall h : 0 < 1, 1)",
    ": exists h : 0 < 1, 1",
  )
  expect read_with_prime(text).0 == helpers.parsed(text)
}

type Line = good | broken | continuation | stray_word | comment | indented_comment | blank
type Entry { line: Int, is_good: Bool, continuations: Int = 0 }

table Ending      | chars: Str {
  line_feed       | "\n"
  carriage_return | "\r"
  both            | "\r\n"
}

test "each entry is either read in full or reported" (lines: List<(Line, Ending)>) {
  var text = "", written = List<Entry>()
  for at, (line, ending) in lines {
    text.add(match line {
      :good => "lemma a : 1 # lemma b : 1"
      :broken => "lemma a : )"
      :continuation => "\t+ 1"
      :stray_word => "def a : 1"
      :comment => "# lemma a : 1"
      :indented_comment => "  # + 1"
      :blank => " "
    })

    text.add(ending.chars)
    if line is :continuation and edit written.last() is some(entry) {
      entry.continuations += 1
    } else if line is :good | :broken | :stray_word | :continuation {
      written.push(Entry { line: at + 1, is_good: line is :good })
    }
  }

  var lemmas = List<Lemma>()
  mistakes = read_lemmas("f", text, Set(), edit lemmas)
  expect mistakes.map(mistake => mistake.location.line)
    == written.filter(entry => not entry.is_good).map(entry => entry.line)
  expect lemmas.map(
    lemma => (lemma.location.line, printing.statement_text(lemma.statement, []).count("+"))
  ) == written.filter(entry => entry.is_good).map(entry => (entry.line, entry.continuations))
}
