// Finds the entries of the accepted file that cover each lemma.
import ./accepted { Entry }
import ./coloring
import ./kinds { Kind }
import ./library { Lemma }
import ./search

// The entry is of this kind, and has the lemma's name and, as a duplicate would, its statement.
pub spec fn covers(entry: Entry, lemma: Lemma, kind: Kind) -> Bool {
  entry.kind == kind
    and entry.lemma.name == lemma.name
    and search.finds(lemma.statement, entry.lemma.statement)
}

// The first copy of a repeated entry stands for them all, so that many copies of an entry and of
// its lemma aren't compared pair by pair.
pub type Coverage {
  pub readonly entries: List<Entry>,
  pub readonly first_copies: List<Size>,  // For each entry, the one that stands for it.
  // For a lemma and a kind, the entry that covers it.
  pub readonly covering: Map<(Size, Kind), Size>,
}

pub fn Coverage.has(self, at: Size, kind: Kind) -> Bool { @covering.has((at, kind)) }

pub fn find_coverage(lemmas: [Lemma], take entries: List<Entry>) -> Coverage {
  // A lemma is covered only by an entry of that kind, with its name and its statement.
  claim every at, lemma in lemmas {
    every kind: Kind {
      if result.has(at, kind) {
        any entry in result.entries { covers(entry, lemma, kind) }
      }
    }
  }

  claim result.entries == old entries

  if entries.is_empty() {
    return Coverage { entries, first_copies: [], covering: Map() }
  }

  var firsts_by_key = Map<Key, List<Size>>(), first_copies = List<Size>()
  for number, entry in entries {
    edit firsts = firsts_by_key.get_or_insert(key_of(entry.lemma), [])
    earlier = find_entry(entry.lemma, entry.kind, entries, firsts)
    if earlier is none { firsts.push(number) }
    first_copies.push(earlier else number)
  }

  var covering = Map<(Size, Kind), Size>()
  for at, lemma in lemmas {
    firsts = firsts_by_key.get(key_of(lemma)) else continue
    for kind in Kind.all {
      if find_entry(lemma, kind, entries, firsts) is some(number) { covering[(at, kind)] = number }
    }
  }

  Coverage { entries, first_copies, covering }
}

// An entry can only cover a lemma that has the same key.
type Key = (Text, u64)

fn key_of(lemma: Lemma) -> Key { (lemma.name, coloring.fingerprint(lemma.statement)) }

// Returns the first of `numbers` whose entry covers the lemma.
fn find_entry(lemma: Lemma, kind: Kind, entries: [Entry], numbers: [Size]) -> Size? {
  claim if result is some(number) {
    number < entries.size and covers(entries[number], lemma, kind)
  }

  for number in numbers {
    entry = entries[number]
    if entry.kind != kind or entry.lemma.name != lemma.name { continue }
    if search.find_match(lemma.statement, entry.lemma.statement) is not none { return number }
  }

  none
}
