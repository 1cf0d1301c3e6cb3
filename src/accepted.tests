import ./helpers { entries_of, lemmas_of }

fn mistakes_in(text: Str) -> List<Text> {
  var read = List<Entry>()
  read_entries("ok", text, Set(), edit read).map(mistake => mistake.text())
}

test "an entry is a kind, and then a lemma as a library has it" {
  word = each("misleading", "swapped", "unjudged", "duplicate")
  rest = "Nat.two_le' (p)  # why\n  (h : Prime(p)) : 2 ≤ p"
  [entry] = entries_of(["{word} {rest}"]) else panic("there is one entry")
  lemma = lemmas_of([rest])[0]
  expect entry.kind.name == word
  expect (entry.lemma.name, entry.lemma.statement) == (lemma.name, lemma.statement)
}

test "no other word begins an entry" {
  word = each("reused", "reused_name", "unused", "unused_entry", "lemma", "theorem", "Swapped")
  expect mistakes_in("{word} a : 1")
    == ["ok:1:1: expected `misleading`, `swapped`, `unjudged` or `duplicate`"]
}

test "every entry that can't be read is reported, at its own line and column" {
  expect mistakes_in("swapped : 1\nswapped a : 1\nduplicate c :\n  1 +")
    == ["ok:1:9: expected the lemma's name", "ok:4:6: expected an expression"]
}

test "a file with no entries has no mistakes" {
  expect mistakes_in(each("", "# none\n")).is_empty()
}
