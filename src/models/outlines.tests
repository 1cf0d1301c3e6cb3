// All of a verdict but its terms. It's what the model of the convention answers, and a real verdict
// is turned into one to be compared.
import ../reading { Mismatch }
import ../verdicts { Verdict }

pub type Outline =
  | passes
  | misleading(Agreement)
  | wrong_side(Agreement, mended: Text)
  | swapped_operands(count: Int)
  | swapped_assumptions(mended: Text)
  | unknown_symbols(sorted: List<Text>)
  | nothing_to_name

// How many words could begin an acceptable name, and which could come next, sorted.
pub data Agreement { agreed: Int, next_words: List<Text> }

// An outline's case, without what it holds, and what the report calls it.
pub table Sort        | label: Str? {
  passes              | none
  misleading          | "misleading name"
  wrong_side          | "swapped variant"
  swapped_operands    | "swapped variant"
  swapped_assumptions | "swapped variant"
  unknown_symbols     | "unjudged name"
  nothing_to_name     | "unjudged name"
}

pub fn Outline.sort(self) -> Sort {
  match self {
    :passes => :passes
    :misleading(_) => :misleading
    :wrong_side(_, _) => :wrong_side
    :swapped_operands(_) => :swapped_operands
    :swapped_assumptions(_) => :swapped_assumptions
    :unknown_symbols(_) => :unknown_symbols
    :nothing_to_name => :nothing_to_name
  }
}

pub fn outline(verdict: Verdict) -> Outline {
  match verdict {
    :passes => :passes
    :misleading(mismatch) => :misleading(agreement_of(mismatch))
    :wrong_side(mismatch, mended) => :wrong_side(agreement_of(mismatch), mended.join("_"))
    :swapped_operands(swapped) => :swapped_operands(swapped.size)
    :swapped_assumptions(mended, _) => :swapped_assumptions(mended.join("_"))
    :unknown_symbols(symbols) => :unknown_symbols(symbols.map(symbol => symbol.spelling()).sorted())
    :nothing_to_name => :nothing_to_name
  }
}

fn agreement_of(mismatch: Mismatch) -> Agreement {
  Agreement {
    agreed: mismatch.agreed,
    next_words: mismatch.expected.map(each => each.word).sorted(),
  }
}
