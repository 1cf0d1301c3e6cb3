// Finds the lemmas that repeat another.
import ./coloring
import ./covering { Coverage }
import ./library { Lemma }
import ./matching { Match }
import ./search

// `original` is the position of the other lemma, and `found` turns the repeat into it.
pub data Repeat { original: Size, found: Match }

pub spec fn is_true_repeat(repeat: Repeat, lemmas: [Lemma], at: Size) -> Bool {
  at < lemmas.size
    and repeat.original < lemmas.size
    and repeat.original != at
    and matching.makes_equal(repeat.found, lemmas[at].statement, lemmas[repeat.original].statement)
}

spec fn is_found(lemmas: [Lemma], at: Size, original: Size) -> Bool {
  at < lemmas.size
    and original < lemmas.size
    and search.finds(lemmas[at].statement, lemmas[original].statement)
}

// Of two lemmas that repeat one another, `first` is the better original. It's the one that isn't an
// alias, or else the earlier.
pub spec fn goes_before(first: Size, second: Size, coverage: Coverage) -> Bool {
  if coverage.has(first, :duplicate) == coverage.has(second, :duplicate) {
    first < second
  } else {
    coverage.has(second, :duplicate)
  }
}

// Returns, for each lemma, the original of its statement, unless that is itself.
pub fn find_repeats(lemmas: [Lemma], coverage: Coverage) -> List<Repeat?> {
  claim result.size == lemmas.size
  claim every at, entry in result {
    if entry is some(repeat) {
      is_true_repeat(repeat, lemmas, at) and goes_before(repeat.original, at, coverage)
    }
  }

  // No fingerprint hides a match from the search.
  claim every at, entry in result {
    every other in 0..lemmas.size {
      if goes_before(other, at, coverage)
          and result[other] is none
          and is_found(lemmas, at, other) {
        entry is not none
      }
    }
  }

  claim every at, entry in result {
    if entry is some(repeat) {
      result[repeat.original] is none and is_found(lemmas, at, repeat.original)
    }
  }

  // A lemma that differs from a better original only in the names of its variables is always found.
  claim every at, entry in result {
    every other in 0..lemmas.size {
      if goes_before(other, at, coverage) and lemmas[other].statement == lemmas[at].statement {
        entry is not none
      }
    }
  }

  var repeats: List<Repeat?> = List.filled(lemmas.size, none)
  var originals_by_fingerprint = Map<u64, List<Size>>()
  order = aliases_last(lemmas.size, coverage)
  for turn, at in order {
    invariant repeats.size == lemmas.size
    invariant every other, entry in repeats {
      if entry is some(repeat) {
        order[..turn].has(other)
          and is_true_repeat(repeat, lemmas, other)
          and goes_before(repeat.original, other, coverage)
          and repeats[repeat.original] is none
          and is_found(lemmas, other, repeat.original)
      }
    }

    invariant every _, originals in originals_by_fingerprint {
      every original in originals { order[..turn].has(original) and repeats[original] is none }
    }

    invariant every done in order[..turn] {
      if repeats[done] is none {
        originals_by_fingerprint.get(coloring.fingerprint_of(lemmas[done].statement))
            is some(originals)
          and originals.has(done)
      }
    }

    invariant every done in order[..turn] {
      every other in 0..lemmas.size {
        if goes_before(other, done, coverage)
            and (repeats[other] is none and is_found(lemmas, done, other)
              or lemmas[other].statement == lemmas[done].statement) {
          repeats[done] is not none
        }
      }
    }

    prove every other in 0..lemmas.size {
      order[..turn].has(other) == goes_before(other, at, coverage)
    }

    lemma = lemmas[at]
    edit originals =
      originals_by_fingerprint.get_or_insert(coloring.fingerprint(lemma.statement), [])
    repeat = find_repeat(lemmas, at, originals)
    prove every other in 0..lemmas.size {
      if is_found(lemmas, at, other) {
        coloring.fingerprint_of(lemma.statement) == coloring.fingerprint_of(lemmas[other].statement)
      }
    } by {
      if search.find_match(lemma.statement, lemmas[other].statement) is some(found) {
        coloring.same_fingerprint(found, lemma.statement, lemmas[other].statement)
      }
    }

    if repeat is none { originals.push(at) }
    repeats[at] = repeat
  }

  repeats
}

// Returns the lemmas' positions, with the better originals first.
fn aliases_last(count: Size, coverage: Coverage) -> List<Size> {
  claim every at: Size { result.has(at) == (at < count) }
  claim every turn, at in result {
    every earlier in 0..turn { goes_before(result[earlier], at, coverage) }
  }

  var others = List<Size>(), aliases = List<Size>()
  for at in 0..count {
    if coverage.has(at, :duplicate) { aliases.push(at) } else { others.push(at) }
  }

  others + aliases
}

fn find_repeat(lemmas: [Lemma], at: Size, originals: [Size]) -> Repeat? {
  claim if result is some(repeat) { is_true_repeat(repeat, lemmas, at) }
  claim if result is some(repeat) {
    originals.has(repeat.original) and is_found(lemmas, at, repeat.original)
  }

  claim every original in originals {
    if is_found(lemmas, at, original)
        or lemmas.get(at)?.statement == lemmas.get(original)?.statement {
      result is not none
    }
  }

  for original in originals {
    if original == at { panic("a lemma is looked at only once") }
    if search.find_match(lemmas[at].statement, lemmas[original].statement) is some(found) {
      return Repeat { original, found }
    }
  }

  none
}
