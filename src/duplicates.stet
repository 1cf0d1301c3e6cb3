// Finds the lemmas that repeat an earlier one.
import ./coloring
import ./library { Lemma }
import ./matching { Match }
import ./search

// `original` is the position of the earlier lemma, and `found` turns the repeat into it.
pub data Repeat { original: Size, found: Match }

pub spec fn is_true_repeat(repeat: Repeat, lemmas: [Lemma], at: Size) -> Bool {
  repeat.original < at < lemmas.size
    and matching.makes_equal(repeat.found, lemmas[at].statement, lemmas[repeat.original].statement)
}

// Returns, for each lemma, the first one that has the same statement, unless that is itself.
pub fn find_repeats(lemmas: [Lemma]) -> List<Repeat?> {
  claim result.size == lemmas.size
  claim every at, entry in result {
    if entry is some(repeat) { is_true_repeat(repeat, lemmas, at) }
  }

  var repeats = List<Repeat?>(), originals_by_fingerprint = Map<u64, List<Size>>()
  for at, lemma in lemmas {
    edit originals =
      originals_by_fingerprint.get_or_insert(coloring.fingerprint(lemma.statement), [])
    repeat = find_repeat(lemmas, at, originals)
    if repeat is none { originals.push(at) }
    repeats.push(repeat)
  }

  repeats
}

fn find_repeat(lemmas: [Lemma], at: Size, originals: [Size]) -> Repeat? {
  claim if result is some(repeat) { is_true_repeat(repeat, lemmas, at) }

  for original in originals {
    if original >= at { panic("an original comes before its repeats") }
    if search.find_match(lemmas[at].statement, lemmas[original].statement) is some(found) {
      return Repeat { original, found }
    }
  }

  none
}
