// A plain model of duplicates: which statements are the same, and which lemma is the original.
import ./acceptance { Accepted }
import ./facts { Fact, Named }

// Tries every renaming. The order of assumptions doesn't matter, but how often each occurs does.
pub fn is_same_fact(a: Fact, b: Fact) -> Bool {
  a.redeclared().any(renamed => {
    (renamed.types, renamed.conclusion) == (b.types, b.conclusion)
      and (renamed.assumptions + b.assumptions).all(tree => {
        renamed.assumptions.count(each => each == tree) == b.assumptions.count(each => each == tree)
      })
  })
}

// Which lemma another is a duplicate of, if any.
pub fn original_of(at: Size, library: [Named], entries: [Accepted]) -> Int? {
  same = List
    .filled_by(library.size, other => Int(other))
    .filter(other => is_same_fact(library[at].fact, library[other].fact))
  original = same.first_where(
    other => not entries.any(entry => entry.kind == "duplicate" and entry.covers(library[other]))
  ) else same[0]
  if original == at { none } else { original }
}
