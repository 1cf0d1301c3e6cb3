// Judges every name in a library, and suggests a free name for each lemma that needs one.
import ./covering { Coverage }
import ./grammar
import ./library { Lemma }
import ./names { Name }
import ./spelling
import ./verdicts { Verdict }
import ./vocabulary { Vocabulary }

pub data Review {
  verdict: Verdict,
  namesake: Size?,      // An earlier lemma that has the very same name.
  natural_name: Text?,  // The name that it would be given, if every name were free.
  suggestion: Text?,
}

// A name that was judged has to change if it's an earlier lemma's, or if it's wrong and no entry
// accepts that.
pub spec fn needs_name(review: Review, at: Size, coverage: Coverage) -> Bool {
  review.verdict.is_judged()
    and (review.namesake is not none
      or review.verdict.kind() is some(kind) and not coverage.has(at, kind))
}

pub spec fn is_name_reused(lemmas: [Lemma], at: Size) -> Bool {
  at < lemmas.size and any earlier in 0..at { lemmas[earlier].name == lemmas[at].name }
}

// The lemma has no namespace and is about this type. Some lemma has the name `best`, and the
// earliest that does isn't about this type.
spec fn calls_for_type(lemma: Lemma, kind: Text, best: Text, lemmas: [Lemma]) -> Bool {
  not lemma.name.has('.') and lemma.statement.is_about(kind) and any at, owner in lemmas {
    owner.name == best and not is_name_reused(lemmas, at) and not owner.statement.is_about(kind)
  }
}

// The name is a lemma's, or one of these reviews suggests it.
spec fn is_taken(name: Text, lemmas: [Lemma], reviews: [Review]) -> Bool {
  (any lemma in lemmas { lemma.name == name })
    or any review in reviews { review.suggestion == name }
}

// If the review suggests a name, it passes over the best name, or the one that the lemma's type
// calls for, only because that's taken. `earlier` has the reviews that chose before it.
spec fn is_first_choice(review: Review, lemma: Lemma, lemmas: [Lemma], earlier: [Review]) -> Bool {
  name = review.suggestion else return true
  best = review.natural_name else return false
  (name == best or is_taken(best, lemmas, earlier)) and every kind: Text {
    if calls_for_type(lemma, kind, best, lemmas) {
      name == "{kind}.{best}" or is_taken("{kind}.{best}", lemmas, earlier)
    }
  }
}

pub fn review_names(lemmas: [Lemma], vocabulary: Vocabulary, coverage: Coverage) -> List<Review> {
  claim result.size == lemmas.size
  claim every at, review in result {
    review.verdict == verdicts.judge(lemmas[at].name, lemmas[at].statement, vocabulary)
  }

  // Every reused name is noticed, and traced to a lemma that has it.
  claim every at, review in result { (review.namesake is not none) == is_name_reused(lemmas, at) }
  claim every at, review in result {
    if review.namesake is some(earlier) { earlier < at and lemmas[earlier].name == lemmas[at].name }
  }

  // Each lemma that needs another name is offered one, and no other lemma is.
  claim every at, review in result {
    (review.suggestion is not none) == needs_name(review, at, coverage)
  }

  // A suggested name passes the convention.
  claim every at, review in result {
    if review.suggestion is some(name) {
      verdicts.judge(name, lemmas[at].statement, vocabulary) is :passes
    }
  }

  // It's no lemma's name, and it's suggested for no other lemma.
  claim every review in result {
    every lemma in lemmas { review.suggestion != lemma.name }
  }

  claim every at, review in result {
    every earlier in 0..at {
      review.suggestion is none or review.suggestion != result[earlier].suggestion
    }
  }

  // The best name is offered if it's free, and so is the type's name to a lemma that calls for it.
  claim every at, review in result { is_first_choice(review, lemmas[at], lemmas, result[..at]) }

  // A suggestion begins with its lemma's namespace.
  claim every at, review in result {
    if review.suggestion is some(name) { name.starts_with(names.split(lemmas[at].name).namespace) }
  }

  var taken = Set.of(lemmas.map(lemma => lemma.name)), next_tags = Map<Text, Int>()
  var reviews = List<Review>()
  first_with_name = library.first_with_each_name(lemmas)
  subjects = lemmas.map(lemma => lemma.statement.subject_type())
  for at, lemma in lemmas {
    invariant reviews.size == at
    invariant every other in lemmas { taken.has(other.name) }
    invariant every review in reviews {
      if review.suggestion is some(name) { taken.has(name) }
    }

    invariant every name in taken { is_taken(name, lemmas, reviews) }
    invariant every done, review in reviews {
      is_first_choice(review, lemmas[done], lemmas, reviews[..done])
    }

    verdict = verdicts.judge(lemma.name, lemma.statement, vocabulary)
    is_accepted = verdict.kind() is some(kind) and coverage.has(at, kind)
    first = first_with_name.get(lemma.name) else panic("each lemma's name is listed")
    namesake: Size? = if first < at { first } else { none }
    candidates = candidate_names(lemma, verdict, namesake is not none, vocabulary)
    var suggestion: Text? = none
    keeps_name = is_accepted and namesake is none
    if not candidates.is_empty() and not keeps_name {
      typed = typed_name(at, candidates[0], lemmas, subjects, first_with_name)
      name = if typed is some(wanted) and not taken.has(wanted) {
        wanted
      } else {
        free_name(candidates, taken, edit next_tags)
      }

      if verdicts.judge(name, lemma.statement, vocabulary) is not :passes {
        panic("a derived name doesn't pass the convention")
      }

      taken.add(name)
      suggestion = name
    }

    reviews.push(Review { verdict, namesake, natural_name: candidates.first(), suggestion })
  }

  reviews
}

// Returns the names to try, with the best first. There are none if the lemma can keep its name, or
// if no name can be derived for it.
fn candidate_names(
  lemma: Lemma,
  verdict: Verdict,
  is_name_taken: Bool,
  vocabulary: Vocabulary,
) -> List<Text> {
  proved require verdict == verdicts.judge(lemma.name, lemma.statement, vocabulary)
  claim (not result.is_empty())
    == (verdict.is_judged() and (verdict is not :passes or is_name_taken))
  claim every name in result { name.starts_with(names.split(lemma.name).namespace) }

  name = names.split(lemma.name)
  var candidates: List<List<Text>> = match verdict {
    :unknown_symbols(_) | :nothing_to_name => return []
    :passes => if is_name_taken { [name.words] } else { return [] }
    :wrong_side(_, mended) | :swapped_assumptions(mended, _) => [mended]
    :misleading(_) | :swapped_operands(_) => []
  }

  acceptable = grammar.derive(lemma.statement, vocabulary)
  candidates += spelling.natural_names(acceptable, name.words.has(grammar.connective))

  // A tag on the best name is better than a name that says less.
  candidates
    .filter(words => words.size >= candidates[0].size)
    .map(words => Name { ..name, words }.text())
}

// Returns the best name with the lemma's type as its namespace, if that tells it from the lemma
// that has the best name. `subjects` has the type that each lemma is about.
fn typed_name(
  at: Size,
  best: Text,
  lemmas: [Lemma],
  subjects: [Str?],
  first_with_name: Map<Text, Size>,
) -> Text? {
  proved require at < lemmas.size and library.are_firsts(first_with_name, lemmas)
  proved require subjects.size == lemmas.size and every other, lemma in lemmas {
    every kind: Text { (subjects[other] == kind) == lemma.statement.is_about(kind) }
  }

  claim every kind: Text {
    if calls_for_type(lemmas[at], kind, best, lemmas) { result == "{kind}.{best}" }
  }

  claim result is none or any kind: Text { calls_for_type(lemmas[at], kind, best, lemmas) }

  subject = try subjects[at]
  spec kind: Text = subject
  prove lemmas[at].statement.is_about(kind)  // This is the type that the last claim asks for.
  owner = try first_with_name.get(best)
  if subjects[owner] == subject or lemmas[at].name.has('.') { return none }
  "{subject}.{best}"
}

// If every candidate is taken, this tags the best one: `'`, then `'2`, `'3` and so on. `next_tags`
// saves counting from the start each time.
fn free_name(candidates: [Text], taken: Set<Text>, edit next_tags: Map<Text, Int>) -> Text {
  require not candidates.is_empty()
  claim not taken.has(result)
  claim result == candidates[0] or taken.has(candidates[0])
  claim any candidate in candidates { result.starts_with(candidate) }

  if candidates.first_where(name => not taken.has(name)) is some(name) { return name }
  edit tag = next_tags.get_or_insert(candidates[0], 1)
  loop {
    name = if tag == 1 { "{candidates[0]}'" } else { "{candidates[0]}'{tag}" }
    tag += 1
    if not taken.has(name) { return name }
  }
}
