import random
import ./drawing/libraries
import ./drawing/writing
import ./helpers { entries_of, lemmas_of }
import ./models/convention { Convention }

fn covered_kinds(lemma: Text, lines: List<Text>) -> List<Kind> {
  coverage = find_coverage(lemmas_of([lemma]), entries_of(lines))
  Kind.all.filter(kind => coverage.has(0, kind))
}

const chain: Text = "Int.lt' (a b c : Int) : a <= b -> b < c -> a < c"

test "an entry covers its lemma however the statement is written" {
  entry = each(
    "Int.lt' (z y x : Int) : x ≤ y → y < z → x < z",
    "Int.lt' (a b c : Int) : b < c -> a <= b -> a < c",
    "Int.lt' (a b c : Int) (h : b < c) (k : a <= b) : a < c",
  )
  expect covered_kinds(chain, ["swapped {entry}"]) == [:swapped]
}

test "an entry covers no lemma with another namespace, tag, type or assumption" {
  entry = each(
    "lt' (a b c : Int) : a <= b -> b < c -> a < c",
    "Int.lt (a b c : Int) : a <= b -> b < c -> a < c",
    "Int.lt' (a b c : Nat) : a <= b -> b < c -> a < c",
    "Int.lt' (a b c d : Int) : a <= b -> b < c -> a < c",
    "Int.lt' (a b c : Int) : b < c -> a < c",
    "Int.lt' (a b c : Int) : b >= a -> b < c -> a < c",
  )
  expect covered_kinds(chain, ["swapped {entry}"]).is_empty()
}

test "a lemma may be covered by several kinds, and by an entry that's repeated" {
  expect covered_kinds(chain, ["duplicate {chain}", "misleading {chain}", "duplicate {chain}"])
    == [:misleading, :duplicate]
}

// In both, each variable is once on the left and once on the right, so they have one fingerprint.
test "an entry isn't taken for another that only has its fingerprint" {
  hexagon = "x (a b c d e f) : a < b -> b < c -> c < d -> d < e -> e < f -> f < a -> False"
  triangles = "x (a b c d e f) : a < b -> b < c -> c < a -> d < e -> e < f -> f < d -> False"
  expect key_of(lemmas_of([hexagon])[0]) == key_of(lemmas_of([triangles])[0])
  expect covered_kinds(hexagon, ["unjudged {triangles}"]).is_empty()
  expect covered_kinds(hexagon, ["unjudged {triangles}", "unjudged {hexagon}"]) == [:unjudged]
}

test "an entry covers just the lemmas that the model says" (seed: u32) {
  var rng = random.new(seed)
  named = libraries.random_library(edit rng, Convention())
  entries = libraries.random_entries(edit rng, named)
  coverage = find_coverage(
    lemmas_of(writing.lines_of(edit rng, named)),
    entries_of(writing.entry_lines_of(edit rng, entries)),
  )
  for at, lemma in named {
    for kind in Kind.all {
      expect coverage.has(at, kind)
        == entries.any(entry => entry.kind == kind.name and entry.covers(lemma))
    }
  }
}
