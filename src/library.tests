fn mistakes_in(text: Str) -> List<Text> {
  var lemmas = List<Lemma>()
  read_lemmas("f", text, edit lemmas).map(mistake => mistake.text())
}

test "a lemma may have comments, and go on over indented lines" {
  text = "\u{feff}# Sums\r\nlemma Nat.a'(x): # why\r\n\r\n# more\r\n  x = x\r\ntheorem b : 1"
  var lemmas = List<Lemma>()
  expect read_lemmas("f", text, edit lemmas).is_empty()
  expect lemmas.map(lemma => "{lemma.location.text()} {lemma.name}") == ["f:2 Nat.a'", "f:6 b"]
}

test "every entry that can't be read is reported, at its own line and column" {
  expect mistakes_in("  stray\nlemma : 1\nlemma a-b : 1\nlemma c :\n\n  1 +  # gone\n\nlemma d : 1")
    == [
      "f:1:1: expected `lemma` or `theorem`",
      "f:2:7: expected the lemma's name",
      "f:3:7: expected the lemma's name",
      "f:6:6: expected an expression",
    ]
}

test "a file with no lemmas is fine" { expect mistakes_in(each("", "\n \n", "# none")).is_empty() }
