// Finds the lemmas that repeat an earlier one.
import ./coloring
import ./library { Lemma }
import ./matching { Match }
import ./search

// `original` is the position of the earlier lemma, and `found` turns the repeat into it.
pub data Repeat { original: Size, found: Match }

pub spec fn is_true_repeat(repeat: Repeat, lemmas: [Lemma], at: Size) -> Bool {
  repeat.original < at < lemmas.size
    and matching.makes_equal(repeat.found, lemmas[at].statement, lemmas[repeat.original].statement)
}

spec fn is_found(lemmas: [Lemma], at: Int, original: Int) -> Bool {
  0 <= original < at < lemmas.size
    and search.finds(lemmas[at].statement, lemmas[original].statement)
}

// Returns, for each lemma, the first one that has the same statement, unless that is itself.
pub fn find_repeats(lemmas: [Lemma]) -> List<Repeat?> {
  claim result.size == lemmas.size
  claim every at, entry in result {
    if entry is some(repeat) { is_true_repeat(repeat, lemmas, at) }
  }

  // No fingerprint hides a match from the search.
  claim every at, entry in result {
    every earlier in 0..at {
      if result[earlier] is none and is_found(lemmas, at, earlier) { entry is not none }
    }
  }

  claim every at, entry in result {
    if entry is some(repeat) {
      result[repeat.original] is none and is_found(lemmas, at, repeat.original)
    }
  }

  // A lemma that differs from an earlier one only in the names of its variables is always found.
  claim every at, entry in result {
    if any earlier in 0..at { lemmas[earlier].statement == lemmas[at].statement } {
      entry is not none
    }
  }

  var repeats = List<Repeat?>(), originals_by_fingerprint = Map<u64, List<Size>>()
  for at, lemma in lemmas {
    invariant repeats.size == at
    invariant every _, originals in originals_by_fingerprint {
      every original in originals { original < at and repeats[original] is none }
    }

    invariant every earlier, entry in repeats {
      if entry is none {
        originals_by_fingerprint.get(coloring.fingerprint_of(lemmas[earlier].statement))
            is some(originals)
          and originals.has(earlier)
      }
    }

    edit originals =
      originals_by_fingerprint.get_or_insert(coloring.fingerprint(lemma.statement), [])
    repeat = find_repeat(lemmas, at, originals)
    prove every earlier in 0..at {
      if is_found(lemmas, at, earlier) {
        coloring.fingerprint_of(lemma.statement)
          == coloring.fingerprint_of(lemmas[earlier].statement)
      }
    } by {
      if search.find_match(lemma.statement, lemmas[earlier].statement) is some(found) {
        coloring.same_fingerprint(found, lemma.statement, lemmas[earlier].statement)
      }
    }

    if repeat is none { originals.push(at) }
    repeats.push(repeat)
  }

  repeats
}

fn find_repeat(lemmas: [Lemma], at: Size, originals: [Size]) -> Repeat? {
  claim if result is some(repeat) { is_true_repeat(repeat, lemmas, at) }
  claim if result is some(repeat) {
    originals.has(repeat.original) and is_found(lemmas, at, repeat.original)
  }

  claim every original in originals {
    if is_found(lemmas, at, original)
        or lemmas.get(at)?.statement == lemmas.get(original)?.statement {
      result is not none
    }
  }

  for original in originals {
    if original >= at { panic("an original comes before its repeats") }
    if search.find_match(lemmas[at].statement, lemmas[original].statement) is some(found) {
      return Repeat { original, found }
    }
  }

  none
}
