import random
import ./drawing/libraries
import ./drawing/writing
import ./helpers { entries_of, lemmas_of, no_coverage }
import ./models/convention { Convention }
import ./models/repeats

test "each lemma is a duplicate of the first that the model finds the same" (seed: u32) {
  var rng = random.new(seed)
  named = libraries.random_library(edit rng, Convention())
  lemmas = lemmas_of(writing.lines_of(edit rng, named))
  for at, repeat in find_repeats(lemmas, no_coverage()) {
    expect repeat?.original
      == named[..at].find_where(earlier => repeats.is_same_fact(named[at].fact, earlier.fact))
  }
}

test "the original is the earliest lemma that isn't an alias, or else the earliest" (seed: u32) {
  var rng = random.new(seed)
  named = libraries.random_library(edit rng, Convention())
  entries = libraries.random_entries(edit rng, named)
  lemmas = lemmas_of(writing.lines_of(edit rng, named))
  coverage = covering.find_coverage(lemmas, entries_of(writing.entry_lines_of(edit rng, entries)))
  for at, repeat in find_repeats(lemmas, coverage) {
    expect repeat?.original == repeats.original_of(at, named, entries)
  }
}
