// Draws lemmas for the model of the convention. Their statements are often instances of its laws
// and patterns, and their names are right or nearly so.
import random
import ./convention { Convention, Names, Shape }
import ./helpers { words_of }
import ./samples { Fact, Tree, Visible, pick }

// Returns a shape's assumptions and conclusion, with random values for its variables.
fn instance(edit rng: random.Rng, shape: Shape, visible: Visible) -> List<Tree> {
  var values = List<Tree>()
  for slot in shape.variables {
    symbols: List<Text> = match slot {
      "\{r}" => samples.relations
      "\{f}" => ["abs", "succ"]
      "\{op}" => samples.operations
      else => []
    }

    values.push(
      if symbols.is_empty() {
        samples.random_tree(edit rng, visible, if rng.chance(0.2) { 1 } else { 0 })
      } else if rng.chance(0.2) {
        :own(0)
      } else {
        :node(pick(edit rng, symbols), [])
      }
    )
  }

  shape.fact.trees().map(tree => tree.with_own(values))
}

fn pattern_instance(edit rng: random.Rng, model: Convention, visible: Visible) -> Tree {
  pattern = pick(edit rng, model.patterns)
  instance(edit rng, pattern, visible)[0]
}

// The model lists every name, so a statement can have only this many symbols.
const most_symbols = 9

pub fn random_statement(edit rng: random.Rng, model: Convention) -> Fact {
  loop {
    var fact = samples.random_fact(edit rng)
    visible = Visible { own: fact.types.size }
    match rng.below(5) {
      0 | 1 => {
        law = pick(edit rng, model.laws)
        var trees = instance(edit rng, law, visible)
        fact.conclusion = trees.pop() else panic("a law has a conclusion")
        fact.assumptions = trees + fact.assumptions.first_items(rng.below(3))
        rng.shuffle(edit fact.assumptions)
        if rng.chance(0.3) { fact = fact.with_slip(edit rng) }
      }
      2 => {
        left = pattern_instance(edit rng, model, visible)
        right = pattern_instance(edit rng, model, visible)
        fact.conclusion = :node(pick(edit rng, samples.relations), [left, right])
      }
      3 => fact.assumptions.push(pattern_instance(edit rng, model, visible))
      else => {}
    }

    symbols = fact.trees().sum(tree => tree.parts().count(part => part is :node(_, _)))
    if symbols <= most_symbols and samples.can_conclude(fact.conclusion) { return fact }
  }
}

const stray_words: List<Text> = [
  "add", "mul", "lt", "le", "eq", "neg", "zero", "pos", "comm", "trans", "of", "left", "right",
]

// Returns an acceptable name, after a few slips or none. `names` are the fact's.
pub fn random_name(edit rng: random.Rng, model: Convention, fact: Fact, names: Names) -> Text {
  most_swaps = if rng.chance(0.2) { 9 } else { 0 }
  all = names.filter_map((name, swaps) => if swaps <= most_swaps { name } else { none })
  laws = model.law_names(fact).keys()
  favored = match rng.below(4) {
    0 => all.filter(name => laws.any(law => "_{name}".starts_with(law)))
    1 => all.filter(name => name.contains("_left") or name.contains("_right"))
    2 => all.filter(name => name.count("of_") >= 2)
    else => all
  }

  var name: Text = rng.choice(if favored.is_empty() { all } else { favored }) else "add"
  for _ in 0..rng.below(3) {
    others = convention.other_sides(name) + convention.other_orders(name)
    name = if rng.chance(0.6) and rng.choice(others) is some(other) {
      other
    } else {
      misspelled(edit rng, name)
    }
  }

  name
}

fn misspelled(edit rng: random.Rng, name: Str) -> Text {
  var words = words_of(name)
  at = rng.below(words.size)
  word = pick(edit rng, stray_words)
  match rng.below(4) {
    0 => words[at] = word
    1 => words.insert(at, word)
    2 => if words.size > 1 { _ = words.remove(at) }
    else => words.swap(at, rng.below(words.size))
  }

  words.join("_")
}

pub data Named { name: Text, fact: Fact }

// Many of the lemmas repeat an earlier one's statement, or nearly do, and some its name.
pub fn random_library(edit rng: random.Rng, model: Convention) -> List<Named> {
  var library = List<Named>()
  for _ in 0..6 {
    var fact = random_statement(edit rng, model)
    earlier = rng.choice(library)
    if earlier is some(original) and rng.chance(0.5) {
      fact = pick(edit rng, original.fact.redeclared())
      rng.shuffle(edit fact.assumptions)
      if rng.chance(0.3) { fact = fact.with_slip(edit rng) }
    }

    var name = random_name(edit rng, model, fact, model.names(fact))
    if rng.chance(0.1) { name = "Nat.{name}" }
    if rng.chance(0.1) { name.add(pick(edit rng, ["'", "'2"])) }
    if earlier is some(namesake) and rng.chance(0.2) { name = namesake.name }
    library.push(Named { name, fact })
  }

  library
}

// Writes each lemma, with new names for its variables, but without the word `lemma`.
pub fn lines_of(edit rng: random.Rng, library: [Named]) -> List<Text> {
  var lines = List<Text>()
  for lemma in library { lines.push("{lemma.name} {lemma.fact.written(edit rng)}") }
  lines
}
