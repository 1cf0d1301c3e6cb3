// Suggests a free name for each lemma that needs one.
import ./checking { Review, is_name_reused }
import ./covering { Coverage }
import ./grammar
import ./library { Lemma }
import ./names { Name }
import ./spelling
import ./verdicts { Verdict }
import ./vocabulary { Vocabulary }

// `best_name` is what the lemma would be offered if every name were free. It's only worked out for
// a name that's wrong or reused.
pub data Proposal { best_name: Text? = none, suggestion: Text? = none }

// A name that was judged has to change if it's an earlier lemma's, or if it's wrong and no entry
// accepts that.
pub spec fn needs_name(review: Review, at: Size, coverage: Coverage) -> Bool {
  review.verdict.is_judged()
    and (review.namesake is not none
      or review.verdict.kind() is some(kind) and not coverage.has(at, kind))
}

// The lemma has no namespace and is about this type. Some lemma has the best name, and the earliest
// that does isn't about this type.
spec fn calls_for_type(lemma: Lemma, type_name: Text, best_name: Text, lemmas: [Lemma]) -> Bool {
  not lemma.name.has('.') and lemma.statement.is_about(type_name) and any at, owner in lemmas {
    owner.name == best_name
      and not is_name_reused(lemmas, at)
      and not owner.statement.is_about(type_name)
  }
}

// The name is a lemma's, or one of these proposals suggests it.
spec fn is_taken(name: Text, lemmas: [Lemma], proposals: [Proposal]) -> Bool {
  (any lemma in lemmas { lemma.name == name })
    or any proposal in proposals { proposal.suggestion == name }
}

// If a name is suggested, it passes over the best name, or the one that the lemma's type calls for,
// only because that's taken. `earlier` has the proposals that chose before it.
spec fn is_first_choice(
  proposal: Proposal,
  lemma: Lemma,
  lemmas: [Lemma],
  earlier: [Proposal],
) -> Bool {
  name = proposal.suggestion else return true
  best_name = proposal.best_name else return false
  (name == best_name or is_taken(best_name, lemmas, earlier)) and every type_name: Text {
    if calls_for_type(lemma, type_name, best_name, lemmas) {
      name == "{type_name}.{best_name}" or is_taken("{type_name}.{best_name}", lemmas, earlier)
    }
  }
}

// Returns a proposal for each lemma. Earlier lemmas choose first.
pub fn suggest_names(
  lemmas: [Lemma],
  reviews: [Review],
  vocabulary: Vocabulary,
  coverage: Coverage,
) -> List<Proposal> {
  proved require reviews.size == lemmas.size and every at, review in reviews {
    review.verdict == verdicts.judge(lemmas[at].name, lemmas[at].statement, vocabulary)
  }

  claim result.size == lemmas.size

  // Each lemma that needs another name is offered one, and no other lemma is.
  claim every at, proposal in result {
    (proposal.suggestion is not none) == needs_name(reviews[at], at, coverage)
  }

  // A suggested name passes the convention.
  claim every at, proposal in result {
    if proposal.suggestion is some(name) {
      verdicts.judge(name, lemmas[at].statement, vocabulary) is :passes
    }
  }

  // It's no lemma's name, and it's suggested for no other lemma.
  claim every proposal in result {
    every lemma in lemmas { proposal.suggestion != lemma.name }
  }

  claim every at, proposal in result {
    every earlier in 0..at {
      proposal.suggestion is none or proposal.suggestion != result[earlier].suggestion
    }
  }

  // The best name is offered if it's free, and so is the type's name to a lemma that calls for it.
  claim every at, proposal in result { is_first_choice(proposal, lemmas[at], lemmas, result[..at]) }

  // A suggestion begins with its lemma's namespace.
  claim every at, proposal in result {
    if proposal.suggestion is some(name) {
      name.starts_with(names.split(lemmas[at].name).namespace)
    }
  }

  var registry = Registry(lemmas), proposals = List<Proposal>()
  for at, lemma in lemmas {
    invariant proposals.size == at and registry.lemmas == lemmas
    invariant every name: Text {
      registry.offered.has(name) == any proposal in proposals { proposal.suggestion == name }
    }

    invariant every done, proposal in proposals {
      is_first_choice(proposal, lemmas[done], lemmas, proposals[..done])
    }

    verdict = reviews[at].verdict
    proposals.push(match need_of(reviews[at], at, coverage) {
      :nothing => Proposal {}
      :best_name_only => Proposal { best_name: candidate_names(lemma, verdict, vocabulary)[0] }
      :new_name => {
        candidates = candidate_names(lemma, verdict, vocabulary)
        suggestion = registry.offer(at, candidates)
        check_suggestion(suggestion, lemma, vocabulary)
        Proposal { best_name: candidates[0], suggestion }
      }
    })
  }

  proposals
}

// A lemma whose wrong name is accepted keeps that name. Its best name is still needed, so that the
// report can tell when it and another lemma have each other's names.
type Need = nothing | best_name_only | new_name

fn need_of(review: Review, at: Size, coverage: Coverage) -> Need {
  if review.verdict.kind() is some(:unjudged) { return :nothing }
  if review.namesake is not none { return :new_name }
  kind = review.verdict.kind() else return :nothing
  if coverage.has(at, kind) { :best_name_only } else { :new_name }
}

// Returns names for a lemma that was judged, with the best first, whether or not they're free.
fn candidate_names(lemma: Lemma, verdict: Verdict, vocabulary: Vocabulary) -> List<Text> {
  proved require verdict == verdicts.judge(lemma.name, lemma.statement, vocabulary)
  proved require verdict.is_judged()
  claim not result.is_empty()
  claim every name in result { name.starts_with(names.split(lemma.name).namespace) }

  name = names.split(lemma.name)
  var candidates: List<List<Text>> = match verdict {
    :passes => [name.words]
    :wrong_side(_, mended) | :swapped_assumptions(mended, _) => [mended]
    :misleading(_) | :swapped_operands(_) | :unknown_symbols(_) | :nothing_to_name => []
  }

  acceptable = grammar.derive(lemma.statement, vocabulary)
  candidates += spelling.ranked_names(acceptable, name.words.has(grammar.connective))

  // A tag on the best name is better than a name that says less.
  candidates
    .filter(words => words.size >= candidates[0].size)
    .map(words => Name { ..name, words }.text())
}

fn check_suggestion(name: Str, lemma: Lemma, vocabulary: Vocabulary) {
  claim verdicts.judge(name, lemma.statement, vocabulary) is :passes

  if verdicts.judge(name, lemma.statement, vocabulary) is not :passes {
    panic("a derived name doesn't pass the convention")
  }
}

// The names that a library has, and those that have been offered so far.
type Registry {
  lemmas: [Lemma],
  owners: Map<Text, Size>,
  subjects: List<Str?>,  // The type that each lemma is about.
  offered: Set<Text> = Set(),
  last_tags: Map<Text, Int> = Map(),  // This saves counting from the start each time.
}
  claim library.are_firsts(@owners, @lemmas)
  claim @subjects.size == @lemmas.size and every at, lemma in @lemmas {
    every type_name: Text {
      (@subjects[at] == type_name) == lemma.statement.is_about(type_name)
    }
  }

fn Registry.new(lemmas: [Lemma]) -> Registry {
  Registry {
    lemmas,
    owners: library.first_with_each_name(lemmas),
    subjects: lemmas.map(lemma => lemma.statement.subject_type()),
  }
}

fn Registry.is_free(self, name: Text) -> Bool { not @owners.has(name) and not @offered.has(name) }

fn Registry.offer(edit self, at: Size, candidates: [Text]) -> Text {
  name = @first_free(at, candidates)
  @offered.add(name)
  name
}

// This is the order in which names are tried.
fn Registry.first_free(edit self, at: Size, candidates: [Text]) -> Text {
  best_name = candidates[0]
  if @is_free(best_name) { return best_name }
  if @typed_name(at, best_name) is some(typed) and @is_free(typed) { return typed }
  if candidates[1..].first_where(name => @is_free(name)) is some(other) { return other }
  @tagged_name(best_name)
}

// Returns the best name with the lemma's type as its namespace, if that tells it from the lemma
// that has the best name.
fn Registry.typed_name(self, at: Size, best_name: Text) -> Text? {
  claim every type_name: Text {
    if calls_for_type(@lemmas[at], type_name, best_name, @lemmas) {
      result == "{type_name}.{best_name}"
    }
  }

  claim result is none
    or any type_name: Text { calls_for_type(@lemmas[at], type_name, best_name, @lemmas) }

  subject = try @subjects[at]
  spec type_name: Text = subject
  prove @lemmas[at].statement.is_about(type_name)  // This is the type that the last claim asks for.
  owner = try @owners.get(best_name)
  if @subjects[owner] == subject or @lemmas[at].name.has('.') { return none }
  "{subject}.{best_name}"
}

// Adds the first tag that makes the name free: `'`, then `'2`, `'3` and so on.
fn Registry.tagged_name(edit self, untagged: Text) -> Text {
  claim @is_free(result) and result.starts_with(untagged)

  loop {
    @last_tags.increment(untagged)
    tag = @last_tags[untagged]
    name = if tag == 1 { "{untagged}'" } else { "{untagged}'{tag}" }
    if @is_free(name) { return name }
  }
}
