// The parts of a lemma's name. `Nat.add_zero'2` has the namespace `Nat.`, two words and the tag
// `'2`. Only the words are judged. A tag tells apart lemmas that would otherwise have one name.

const tag_chars = ascii_set("'0123456789")

pub data Name { namespace: Text, words: List<Text> }

pub fn split(name: Str) -> Name {
  start = if name.find_last('.') is some(dot) { dot + 1 } else { 0 }
  (untagged, tag) = name[start..].cut('\'')
  is_tagged = tag is some(rest) and rest.skip(0, tag_chars) == rest.size
  body = if is_tagged { untagged } else { name[start..] }
  Name { namespace: name[..start], words: body.split('_').map(word => "{word}") }
}

pub fn Name.text(self) -> Text { @namespace + @words.join("_") }

test "a namespace and a tag are not words" {
  name = each("Data.Nat.add_zero", "Data.Nat.add_zero''", "Data.Nat.add_zero'2")
  expect split(name) == Name { namespace: "Data.Nat.", words: ["add", "zero"] }
}

test "no word can hide behind a prime" { expect split("add'_mul").words == ["add'", "mul"] }
