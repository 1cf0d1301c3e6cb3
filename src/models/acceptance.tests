// A plain model of the accepted file.
import ./facts { Named }
import ./repeats

// An entry of the accepted file. `kind` is its first word.
pub data Accepted { kind: Text, named: Named }

pub const acceptable_kinds: List<Text> = ["misleading", "swapped", "unjudged", "duplicate"]

pub fn Accepted.covers(self, lemma: Named) -> Bool {
  @named.name == lemma.name and repeats.is_same_fact(@named.fact, lemma.fact)
}
