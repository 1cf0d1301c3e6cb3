// Judges every name in a library, and suggests a free name for each lemma that needs one.
import ./covering { Coverage }
import ./grammar
import ./library { Lemma }
import ./names { Name }
import ./spelling
import ./verdicts { Verdict }
import ./vocabulary { Vocabulary }

pub data Review {
  verdict: Verdict,
  is_accepted: Bool,    // The verdict is a finding, and an entry accepts it.
  namesake: Size?,      // An earlier lemma that has the very same name.
  natural_name: Text?,  // The name that it would be given, if every name were free.
  suggestion: Text?,
}

// A lemma needs another name if its own is wrong, or is an earlier lemma's.
spec fn needs_name(verdict: Verdict, is_name_taken: Bool) -> Bool {
  verdict.is_judged() and (verdict is not :passes or is_name_taken)
}

pub spec fn is_name_reused(lemmas: [Lemma], at: Size) -> Bool {
  at < lemmas.size and any earlier in 0..at { lemmas[earlier].name == lemmas[at].name }
}

pub fn review_names(lemmas: [Lemma], vocabulary: Vocabulary, coverage: Coverage) -> List<Review> {
  claim result.size == lemmas.size
  claim every at, review in result {
    review.verdict == verdicts.judge(lemmas[at].name, lemmas[at].statement, vocabulary)
  }

  claim every at, review in result {
    review.is_accepted == (review.verdict.kind() is some(kind) and coverage.has(at, kind))
  }

  // Every reused name is noticed, and traced to a lemma that has it.
  claim every at, review in result { (review.namesake is not none) == is_name_reused(lemmas, at) }
  claim every at, review in result {
    if review.namesake is some(earlier) { earlier < at and lemmas[earlier].name == lemmas[at].name }
  }

  // Each lemma that needs another name is offered one, and no other lemma is. A name that's
  // accepted is kept, unless it's reused.
  claim every review in result {
    (review.suggestion is not none)
      == (needs_name(review.verdict, review.namesake is not none)
        and (not review.is_accepted or review.namesake is not none))
  }

  // A suggested name passes the convention.
  claim every at, review in result {
    if review.suggestion is some(name) {
      verdicts.judge(name, lemmas[at].statement, vocabulary) is :passes
    }
  }

  // It's no lemma's name, and it's suggested for no other lemma.
  claim every review in result {
    every lemma in lemmas { review.suggestion != lemma.name }
  }

  claim every at, review in result {
    every earlier in 0..at {
      review.suggestion is none or review.suggestion != result[earlier].suggestion
    }
  }

  var taken = Set.of(lemmas.map(lemma => lemma.name)), next_tags = Map<Text, Int>()
  var first_with_name = Map<Text, Size>(), reviews = List<Review>()
  for at, lemma in reverse lemmas { first_with_name[lemma.name] = at }
  subjects = lemmas.map(lemma => lemma.statement.subject_type())
  for at, lemma in lemmas {
    invariant reviews.size == at
    invariant every other in lemmas { taken.has(other.name) }
    invariant every review in reviews {
      if review.suggestion is some(name) { taken.has(name) }
    }

    verdict = verdicts.judge(lemma.name, lemma.statement, vocabulary)
    is_accepted = verdict.kind() is some(kind) and coverage.has(at, kind)
    first = first_with_name.get(lemma.name) else panic("each lemma's name is listed")
    namesake: Size? = if first < at { first } else { none }
    candidates = candidate_names(lemma, verdict, namesake is not none, vocabulary)
    var suggestion: Text? = none
    keeps_name = is_accepted and namesake is none
    if not candidates.is_empty() and not keeps_name {
      typed = typed_name(at, candidates[0], lemmas, subjects, first_with_name)
      name = if typed is some(wanted) and not taken.has(wanted) {
        wanted
      } else {
        free_name(candidates, taken, edit next_tags)
      }

      if verdicts.judge(name, lemma.statement, vocabulary) is not :passes {
        panic("a derived name doesn't pass the convention")
      }

      taken.add(name)
      suggestion = name
    }

    reviews.push(Review {
      verdict,
      is_accepted,
      namesake,
      natural_name: candidates.first(),
      suggestion,
    })
  }

  reviews
}

// Returns the names to try, with the best first. There are none if the lemma can keep its name, or
// if no name can be derived for it.
fn candidate_names(
  lemma: Lemma,
  verdict: Verdict,
  is_name_taken: Bool,
  vocabulary: Vocabulary,
) -> List<Text> {
  proved require verdict == verdicts.judge(lemma.name, lemma.statement, vocabulary)
  claim (not result.is_empty()) == needs_name(verdict, is_name_taken)

  name = names.split(lemma.name)
  var candidates: List<List<Text>> = match verdict {
    :unknown_symbols(_) | :nothing_to_name => return []
    :passes => if is_name_taken { [name.words] } else { return [] }
    :wrong_side(_, mended) | :swapped_assumptions(mended, _) => [mended]
    :misleading(_) | :swapped_operands(_) => []
  }

  acceptable = grammar.derive(lemma.statement, vocabulary)
  candidates += spelling.natural_names(acceptable, name.words.has(grammar.connective))

  // A tag on the best name is better than a name that says less.
  candidates
    .filter(words => words.size >= candidates[0].size)
    .map(words => Name { ..name, words }.text())
}

// Returns the best name with the lemma's type as its namespace, if that tells it from the lemma
// that has the best name. `subjects` has the type that each lemma is about.
fn typed_name(
  at: Size,
  best: Text,
  lemmas: [Lemma],
  subjects: [Str?],
  first_with_name: Map<Text, Size>,
) -> Text? {
  subject = try subjects[at]
  owner = try first_with_name.get(best)
  if subjects[owner] == subject or lemmas[at].name.has('.') { return none }
  "{subject}.{best}"
}

// If every candidate is taken, this tags the best one: `'`, then `'2`, `'3` and so on. `next_tags`
// saves counting from the start each time.
fn free_name(candidates: [Text], taken: Set<Text>, edit next_tags: Map<Text, Int>) -> Text {
  require not candidates.is_empty()
  claim not taken.has(result)

  if candidates.first_where(name => not taken.has(name)) is some(name) { return name }
  edit tag = next_tags.get_or_insert(candidates[0], 1)
  loop {
    name = if tag == 1 { "{candidates[0]}'" } else { "{candidates[0]}'{tag}" }
    tag += 1
    if not taken.has(name) { return name }
  }
}
