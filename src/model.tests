// Checks whole libraries against the plain model in convention.tests.
import random
import ./checking
import ./covering
import ./drawing/libraries
import ./drawing/statements
import ./drawing/writing
import ./duplicates
import ./helpers { entries_of, lemmas_of, no_coverage, outline, pick, proposals_for, vocabulary_of }
import ./kinds { Kind }
import ./models/convention { Convention, judged_part, namespace_of }
import ./models/facts { Named }
import ./models/namespaces
import ./models/propositions
import ./models/repeats

test "a variable is an assumption just when the model says, whatever it's called" (seed: u32) {
  var rng = random.new(seed)
  for _ in 0..50 {
    fact = statements.random_declarations(edit rng)
    line = "x {writing.written(edit rng, fact)}"
    expect (line, facts.fact_of(lemmas_of([line])[0].statement))
      == (line, propositions.as_meant(fact))
  }
}

fn reviews_of(lines: [Text]) -> List<checking.Review> {
  checking.review_names(lemmas_of(lines), vocabulary_of(convention.vocabulary_text))
}

fn suggestions_for(lines: [Text]) -> List<Text?> {
  proposals_for(lemmas_of(lines), vocabulary_of(convention.vocabulary_text))
    .map(proposal => proposal.suggestion)
}

// `lines` has the lemmas as they're written.
fn expect_true_reviews(named: [Named], lines: [Text], model: Convention) {
  var used = named.map(lemma => lemma.name)
  suggestions = suggestions_for(lines)
  for at, review in reviews_of(lines) {
    Named { name, fact } = named[at]
    all_names = model.names(fact)
    verdict = model.verdict(judged_part(name), fact, all_names)
    expect outline(review.verdict) == verdict
    expect review.namesake == used[..at].find(name)
    is_unjudged = verdict.starts_with("unknown") or verdict == "nothing"
    can_keep_name = verdict == "passes" and not used[..at].has(name)
    expect (suggestions[at] is none) == (is_unjudged or can_keep_name)
    suggestion = suggestions[at] else continue
    expect model.verdict(judged_part(suggestion), fact, all_names) == "passes"
    expect not used.has(suggestion)

    // Alone, a lemma is offered its best name, unless its own will do.
    best_name = suggestions_for([lines[at]])[0] else "{namespace_of(name)}{judged_part(name)}"
    if namespaces.typed_name(named[at], best_name, named) is some(typed) and not used.has(typed) {
      expect suggestion == typed
    } else {
      expect namespace_of(suggestion) == namespace_of(name)
    }

    // A swap of sides or assumptions is just put right, if that name is free.
    if review.verdict is :wrong_side(_, words) | :swapped_assumptions(words, _) {
      mended = "{namespace_of(name)}{words.join("_")}"
      expect suggestion == mended or used.has(mended)
    }

    used.push(suggestion)
  }
}

test "names are judged and suggested as the model says" (seed: u32) {
  var rng = random.new(seed)
  model = Convention()
  named = libraries.random_library(edit rng, model)
  expect_true_reviews(named, writing.lines_of(edit rng, named), model)
}

test "a type is suggested as a namespace just when the model says" (seed: u32) {
  var rng = random.new(seed)
  model = Convention()
  named = libraries.random_typed_library(edit rng, model)
  expect_true_reviews(named, writing.lines_of(edit rng, named), model)
}

// In the second library no lemma is about a type. Each that was offered its type can't be judged
// there, so it's offered nothing, and another lemma has the name that it was offered.
test "the other suggestions are as if no lemma were about a type" (seed: u32) {
  var rng = random.new(seed)
  named = libraries.random_typed_library(edit rng, Convention())
  lines = writing.lines_of(edit rng, named)
  var expected = suggestions_for(lines)
  var untyped = lines.map(line => writing.about_no_type(line))
  for at, lemma in named {
    suggestion = copy expected[at] else continue
    if namespace_of(suggestion) == namespace_of(lemma.name) { continue }
    untyped[at] = "{lemma.name} : unknown"
    untyped.push("{suggestion} : unknown")
    expected[at] = none
  }

  expect suggestions_for(untyped)[..named.size] == expected
}

// The variables are declared in another order too, so that they get other numbers.
test "renaming variables changes no verdict, suggestion or duplicate" (seed: u32) {
  var rng = random.new(seed)
  var named = libraries.random_library(edit rng, Convention())
  plain = writing.lines_of(edit rng, named)
  for edit lemma in named { lemma.fact = pick(edit rng, lemma.fact.redeclared()) }
  renamed = writing.lines_of(edit rng, named)
  expect reviews_of(renamed).map(review => outline(review.verdict))
    == reviews_of(plain).map(review => outline(review.verdict))
  expect suggestions_for(renamed) == suggestions_for(plain)
  expect duplicates.find_repeats(lemmas_of(renamed), no_coverage()).map(repeat => repeat?.original)
    == duplicates.find_repeats(lemmas_of(plain), no_coverage()).map(repeat => repeat?.original)
}

test "each lemma is a duplicate of the first that the model finds the same" (seed: u32) {
  var rng = random.new(seed)
  named = libraries.random_library(edit rng, Convention())
  lemmas = lemmas_of(writing.lines_of(edit rng, named))
  for at, repeat in duplicates.find_repeats(lemmas, no_coverage()) {
    expect repeat?.original
      == named[..at].find_where(earlier => repeats.is_same_fact(named[at].fact, earlier.fact))
  }
}

test "an entry covers just the lemmas that the model says" (seed: u32) {
  var rng = random.new(seed)
  named = libraries.random_library(edit rng, Convention())
  entries = libraries.random_entries(edit rng, named)
  coverage = covering.find_coverage(
    lemmas_of(writing.lines_of(edit rng, named)),
    entries_of(writing.entry_lines_of(edit rng, entries)),
  )
  for at, lemma in named {
    for kind in Kind.all {
      expect coverage.has(at, kind)
        == entries.any(entry => entry.kind == kind.name and entry.covers(lemma))
    }
  }
}

test "the original is the earliest lemma that isn't an alias, or else the earliest" (seed: u32) {
  var rng = random.new(seed)
  named = libraries.random_library(edit rng, Convention())
  entries = libraries.random_entries(edit rng, named)
  lemmas = lemmas_of(writing.lines_of(edit rng, named))
  coverage = covering.find_coverage(lemmas, entries_of(writing.entry_lines_of(edit rng, entries)))
  for at, repeat in duplicates.find_repeats(lemmas, coverage) {
    expect repeat?.original == repeats.original_of(at, named, entries)
  }
}
