// Judges every name in a library, and notices those that are used twice.
import ./library { Lemma }
import ./verdicts { Verdict }
import ./vocabulary { Vocabulary }

pub data Review {
  verdict: Verdict,
  namesake: Size?,  // An earlier lemma that has the very same name.
}

pub spec fn is_name_reused(lemmas: [Lemma], at: Size) -> Bool {
  at < lemmas.size and any earlier in 0..at { lemmas[earlier].name == lemmas[at].name }
}

pub fn review_names(lemmas: [Lemma], vocabulary: Vocabulary) -> List<Review> {
  claim result.size == lemmas.size
  claim every at, review in result {
    review.verdict == verdicts.judge(lemmas[at].name, lemmas[at].statement, vocabulary)
  }

  // Every reused name is noticed, and traced to a lemma that has it.
  claim every at, review in result { (review.namesake is not none) == is_name_reused(lemmas, at) }
  claim every at, review in result {
    if review.namesake is some(earlier) { earlier < at and lemmas[earlier].name == lemmas[at].name }
  }

  owners = library.first_with_each_name(lemmas)
  var reviews = List<Review>()
  for at, lemma in lemmas {
    first = owners.get(lemma.name) else panic("each lemma's name is listed")
    reviews.push(Review {
      verdict: verdicts.judge(lemma.name, lemma.statement, vocabulary),
      namesake: if first < at { first } else { none },
    })
  }

  reviews
}
