import random
import ./drawing/libraries
import ./drawing/writing
import ./helpers { lemmas_of, pick, vocabulary_of }
import ./models/convention { Convention }
import ./models/outlines { outline }

// The variables are declared in another order too, so that they get other numbers.
test "renaming variables changes no verdict, suggestion or duplicate" (seed: u32) {
  var rng = random.new(seed)
  var named = libraries.random_library(edit rng, Convention())
  plain = lemmas_of(writing.lines_of(edit rng, named))
  for edit lemma in named { lemma.fact = pick(edit rng, lemma.fact.redeclared()) }
  renamed = lemmas_of(writing.lines_of(edit rng, named))
  words = vocabulary_of(convention.vocabulary_text)
  (before, after) = (check(plain, words, []), check(renamed, words, []))
  expect after.reviews.map(review => outline(review.verdict))
    == before.reviews.map(review => outline(review.verdict))
  expect after.proposals.map(proposal => proposal.suggestion)
    == before.proposals.map(proposal => proposal.suggestion)
  expect after.repeats.map(repeat => repeat?.original)
    == before.repeats.map(repeat => repeat?.original)
}
