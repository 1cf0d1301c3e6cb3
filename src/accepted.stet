// Reads and writes the findings that a group means to keep, such as
// `swapped zero_add (a) : a + 0 = a`.
import scan
import ./entries { Location, Mistake }
import ./kinds { Kind }
import ./library { Lemma }

// `lemma` is the entry's own copy of a name and a statement, and isn't part of the library.
pub type Entry { pub readonly kind: Kind, pub readonly lemma: Lemma }
  claim @kind is :misleading | :swapped | :unjudged | :duplicate

// Adds the file's entries to `accepted`, and returns a mistake for each that can't be read.
// `predicates` are the vocabulary's.
pub fn read_entries(
  file: Str,
  text: Str,
  predicates: Set<Text>,
  edit accepted: List<Entry>,
) -> List<Mistake> {
  entries.each_entry(
    file,
    text,
    (location, input) => accepted.push(read_entry(location, input, predicates)),
  )
}

fn read_entry(location: Location, take input: scan.Scanner, predicates: Set<Text>) -> Entry {
  if Kind.from_name(entries.eat_name(edit input)) is some(kind) and kind.can_be_accepted {
    return Entry { kind, lemma: library.read_after_keyword(location, input, predicates) }
  }

  fail input.error_at(0, "expected `misleading`, `swapped`, `unjudged` or `duplicate`")
}

// Returns the entry that would accept a lemma's finding, on one line.
pub fn entry_line(kind: Kind, lemma: Lemma) -> Text {
  "{kind.name} {lemma.exported.words().list().join(" ")}\n"
}
