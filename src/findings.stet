// Decides what there is to report: which findings each lemma has, which of them are accepted, and
// which entries accept nothing. report.stet and record.stet write the answer out.
import ./accepted { Entry }
import ./checking { Review }
import ./covering { Coverage }
import ./duplicates { Repeat }
import ./kinds { Kind }
import ./library { Lemma }
import ./matching { Match }
import ./suggesting { Proposal }
import ./verdicts { Verdict }
import ./vocabulary { Vocabulary }

// For an unused entry, `lemma` is the entry's own.
pub type Finding {
  pub readonly kind: Kind,
  pub readonly lemma: read Lemma,
  pub readonly cause: Cause,
  pub readonly advice: Advice? = none,
}
  claim if @cause is :repeats(original, found) {
    matching.makes_equal(found, @lemma.statement, original.statement)
  }

pub type Cause =
  | verdict(read Verdict)
  | name_used_by(read Lemma)
  | repeats(original: read Lemma, read Match)
  | unused(WhyUnused)

pub type WhyUnused = no_such_name | no_such_statement | no_such_finding

// `rival` says why the suggestion isn't the best name, if another lemma has that.
pub data Advice { suggestion: Str, rival: Rival? }
pub data Rival { lemma: read Lemma, are_names_exchanged: Bool }

// `shown` is in the report's order, and leaves out the findings that are accepted.
pub data Findings { shown: List<Finding>, lemma_count: Size, accepted_count: Size }

// A library, and all that was found out about it. Each list has an item for each lemma.
pub type Checked {
  pub readonly lemmas: [Lemma],
  pub readonly coverage: Coverage,
  pub readonly reviews: List<Review>,
  pub readonly proposals: List<Proposal>,
  pub readonly repeats: List<Repeat?>,
}
  claim @reviews.size == @lemmas.size
    and @proposals.size == @lemmas.size
    and @repeats.size == @lemmas.size
  claim every at, proposal in @proposals {
    proposal.suggestion is none or suggesting.needs_name(@reviews[at], at, @coverage)
  }

  claim every at, entry in @repeats {
    if entry is some(repeat) { duplicates.is_true_repeat(repeat, @lemmas, at) }
  }

pub fn check(lemmas: [Lemma], vocabulary: Vocabulary, take entries: List<Entry>) -> Checked {
  from lemmas

  // Each answer is about these very lemmas.
  claim result.lemmas == lemmas
  claim result.coverage == covering.find_coverage(lemmas, old entries)
  claim result.reviews == checking.review_names(lemmas, vocabulary)
  claim result.proposals
    == suggesting.suggest_names(lemmas, result.reviews, vocabulary, result.coverage)
  claim result.repeats == duplicates.find_repeats(lemmas, result.coverage)

  coverage = covering.find_coverage(lemmas, entries)
  reviews = checking.review_names(lemmas, vocabulary)
  proposals = suggesting.suggest_names(lemmas, reviews, vocabulary, coverage)
  repeats = duplicates.find_repeats(lemmas, coverage)
  Checked { lemmas, coverage, reviews, proposals, repeats }
}

// Whether a lemma has a finding of this kind, be it accepted or not.
fn Checked.has_finding(self, at: Size, kind: Kind) -> Bool {
  at < @lemmas.size and match kind {
    :misleading | :swapped | :unjudged => @reviews[at].verdict.kind() == kind
    :reused_name => @reviews[at].namesake is not none
    :duplicate => @repeats[at] is not none
    :unused_entry => false
  }
}

// A finding is hidden exactly if an entry of its kind covers its lemma. A reused name never is.
spec fn Checked.is_shown(self, at: Size, kind: Kind) -> Bool {
  @has_finding(at, kind) and (kind is :reused_name or not @coverage.has(at, kind))
}

// The entry with this number covers a lemma that has a finding of its kind.
spec fn Checked.is_used(self, number: Size) -> Bool {
  any (at, kind), covering in @coverage.covering { covering == number and @has_finding(at, kind) }
}

pub fn Checked.findings(self) -> Findings {
  claim result.shown == @lemma_findings() + @unused_entries(@accepting_entries())

  // There is nothing to show exactly if every finding is accepted, and every entry is used.
  claim result.shown.is_empty()
    == ((every at in 0..@lemmas.size {
      every kind: Kind { not @is_shown(at, kind) }
    }) and every first in @coverage.first_copies { @is_used(first) })

  accepting = @accepting_entries()
  Findings {
    shown: @lemma_findings() + @unused_entries(accepting),
    lemma_count: @lemmas.size,
    accepted_count: accepting.size,
  }
}

fn Checked.lemma_findings(self) -> List<Finding> {
  claim every at, lemma in @lemmas {
    every kind: Kind {
      if @is_shown(at, kind) {
        any finding in result { finding.lemma == lemma and finding.kind == kind }
      }
    }
  }

  claim every finding in result {
    any at, lemma in @lemmas { finding.lemma == lemma and @is_shown(at, finding.kind) }
  }

  // Each suggestion is given letter for letter, under its own lemma.
  claim every at, proposal in @proposals {
    if proposal.suggestion is some(name) {
      any finding in result {
        finding.lemma == @lemmas[at] and finding.advice?.suggestion == name
      }
    }
  }

  // Each duplicate that isn't accepted comes with the original and the match that were checked.
  claim every at, entry in @repeats {
    if entry is some(repeat) and not @coverage.has(at, :duplicate) {
      any finding in result {
        finding.kind is :duplicate
          and finding.lemma == @lemmas[at]
          and finding.advice is none
          and finding.cause is :repeats(original, found)
          and original == @lemmas[repeat.original]
          and found == repeat.found
      }
    }
  }

  owners = library.first_with_each_name(@lemmas)
  var findings = List<Finding>()
  for at, lemma in @lemmas {
    findings += @name_findings(at, owners)
    if @repeats[at] is some(repeat) and not @coverage.has(at, :duplicate) {
      cause = Cause.repeats(@lemmas[repeat.original], repeat.found)
      findings.push(Finding { kind: :duplicate, lemma, cause })
    }
  }

  findings
}

// A name can be both wrong and reused. Its suggestion is given once, with the last finding.
fn Checked.name_findings(self, at: Size, owners: Map<Text, Size>) -> List<Finding> {
  from self
  claim every finding in result { finding.lemma == @lemmas[at] }
  claim every kind: Kind {
    (any finding in result { finding.kind == kind })
      == (kind is not :duplicate and @is_shown(at, kind))
  }

  claim if @proposals[at].suggestion is some(name) {
    result.last() is some(finding) and finding.advice?.suggestion == name
  }

  lemma = @lemmas[at]
  review = @reviews[at]
  var findings = List<Finding>()
  if review.verdict.kind() is some(kind) and not @coverage.has(at, kind) {
    findings.push(Finding { kind, lemma, cause: :verdict(review.verdict) })
  }

  if review.namesake is some(earlier) {
    findings.push(Finding { kind: :reused_name, lemma, cause: :name_used_by(@lemmas[earlier]) })
  }

  if @proposals[at].suggestion is some(suggestion) {
    findings[findings.size - 1].advice = Advice { suggestion, rival: @rival_of(at, owners) }
  }

  findings
}

// Finds the earliest lemma that has this one's best name, unless this one has that name too.
fn Checked.rival_of(self, at: Size, owners: Map<Text, Size>) -> Rival? {
  from self

  name = @lemmas[at].name
  best_name = try @proposals[at].best_name
  if best_name == name { return none }
  owner = try owners.get(best_name)
  are_names_exchanged =
    @reviews[owner].verdict is not :passes and @proposals[owner].best_name == name
  Rival { lemma: @lemmas[owner], are_names_exchanged }
}

// Returns, for each finding that's accepted, the entry that accepts it.
fn Checked.accepting_entries(self) -> List<Size> {
  claim every number: Size { result.has(number) == @is_used(number) }

  var numbers = List<Size>()
  for (at, kind), number in @coverage.covering {
    if @has_finding(at, kind) { numbers.push(number) }
  }

  numbers
}

// Returns a finding for each entry that accepts nothing, in the file's order.
fn Checked.unused_entries(self, accepting: [Size]) -> List<Finding> {
  from self
  claim result.is_empty() == every first in @coverage.first_copies { accepting.has(first) }

  (used, matched) = (Set.of(accepting), Set.of(@coverage.covering.values()))
  lemma_names = Set.of(@lemmas.map(lemma => lemma.name[..]))
  var findings = List<Finding>()
  for number, first in @coverage.first_copies {
    if used.has(first) { continue }
    lemma = @coverage.entries[number].lemma
    why: WhyUnused = if not lemma_names.has(lemma.name) {
      :no_such_name
    } else if not matched.has(first) {
      :no_such_statement
    } else {
      :no_such_finding
    }

    findings.push(Finding { kind: :unused_entry, lemma, cause: :unused(why) })
  }

  findings
}
