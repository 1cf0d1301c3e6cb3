// Finds the entries of the accepted file that cover each lemma.
import ./accepted { Entry }
import ./coloring
import ./kinds { Kind }
import ./library { Lemma }
import ./search

// The entry is of this kind, and has the lemma's name and, as a duplicate would, its statement.
pub spec fn covers(entry: Entry, lemma: Lemma, kind: Kind) -> Bool {
  entry.kind == kind
    and entry.lemma.name == lemma.name
    and search.finds(lemma.statement, entry.lemma.statement)
}

// They differ at most in the names of their variables.
spec fn is_alike(a: Lemma, b: Lemma) -> Bool { a.name == b.name and a.statement == b.statement }

// The entry covers the lemma, or is so like it that no search is needed to tell.
spec fn stands_for(entry: Entry, lemma: Lemma, kind: Kind) -> Bool {
  covers(entry, lemma, kind) or entry.kind == kind and is_alike(entry.lemma, lemma)
}

// The first copy of a repeated entry stands for them all, so that many copies of an entry and of
// its lemma aren't compared pair by pair.
pub type Coverage {
  pub readonly entries: List<Entry>,
  pub readonly first_copies: List<Size>,  // For each entry, the one that stands for it.
  // For a lemma and a kind, the entry that covers it.
  pub readonly covering: Map<(Size, Kind), Size>,
}

pub fn Coverage.has(self, at: Size, kind: Kind) -> Bool { @covering.has((at, kind)) }

pub fn find_coverage(lemmas: [Lemma], take entries: List<Entry>) -> Coverage {
  claim result.entries == old entries

  // A lemma is covered only by an entry of that kind, with its name and its statement.
  claim every (at, kind), number in result.covering {
    at < lemmas.size
      and number < result.entries.size
      and covers(result.entries[number], lemmas[at], kind)
  }

  // An entry that differs from a lemma only in the names of its variables always covers it.
  claim every at, lemma in lemmas {
    every entry in result.entries {
      if is_alike(entry.lemma, lemma) { result.has(at, entry.kind) }
    }
  }

  // An entry stands only for itself and its copies.
  claim result.first_copies.size == result.entries.size
  claim every number, first in result.first_copies {
    first <= number
      and stands_for(
        result.entries[first],
        result.entries[number].lemma,
        result.entries[number].kind,
      )
  }

  if entries.is_empty() {
    return Coverage { entries, first_copies: [], covering: Map() }
  }

  var firsts_by_key = Map<Key, List<Size>>(), first_copies = List<Size>()
  for number, entry in entries {
    invariant first_copies.size == number
    invariant every _, firsts in firsts_by_key {
      every first in firsts { first < number }
    }

    invariant every done, first in first_copies {
      first <= done and stands_for(entries[first], entries[done].lemma, entries[done].kind)
    }

    invariant every done, first in first_copies {
      is_listed(first, entries[done].lemma, firsts_by_key)
    }

    edit firsts = firsts_by_key.get_or_insert(key_of(entry.lemma), [])
    earlier = find_entry(entry.lemma, entry.kind, entries, firsts)
    if earlier is none { firsts.push(number) }
    first_copies.push(earlier else number)
  }

  var covering = Map<(Size, Kind), Size>()
  for at, lemma in lemmas {
    invariant every done in 0..at {
      every entry in entries {
        if is_alike(entry.lemma, lemmas[done]) { covering.has((done, entry.kind)) }
      }
    }

    prove every number, entry in entries {
      if is_alike(entry.lemma, lemma) {
        is_listed(first_copies[number], lemma, firsts_by_key)
          and stands_for(entries[first_copies[number]], lemma, entry.kind)
      }
    }

    firsts = firsts_by_key.get(key_of(lemma)) else continue
    for kind in Kind.all {
      if find_entry(lemma, kind, entries, firsts) is some(number) { covering[(at, kind)] = number }
    }
  }

  Coverage { entries, first_copies, covering }
}

// An entry can only cover a lemma that has the same key.
type Key = (Text, u64)

fn key_of(lemma: Lemma) -> Key {
  claim result == (lemma.name, coloring.fingerprint_of(lemma.statement))

  (lemma.name, coloring.fingerprint(lemma.statement))
}

spec fn is_listed(number: Size, lemma: Lemma, firsts_by_key: Map<Key, List<Size>>) -> Bool {
  firsts_by_key.get((lemma.name, coloring.fingerprint_of(lemma.statement))) is some(firsts)
    and firsts.has(number)
}

// Returns the first of `numbers` whose entry covers the lemma.
fn find_entry(lemma: Lemma, kind: Kind, entries: [Entry], numbers: [Size]) -> Size? {
  claim if result is some(number) {
    numbers.has(number) and number < entries.size and covers(entries[number], lemma, kind)
  }

  claim every number in numbers {
    if number < entries.size and stands_for(entries[number], lemma, kind) { result is not none }
  }

  for number in numbers {
    entry = entries[number]
    if entry.kind != kind or entry.lemma.name != lemma.name { continue }
    if search.find_match(lemma.statement, entry.lemma.statement) is not none { return number }
  }

  none
}
