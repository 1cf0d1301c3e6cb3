// Draws lemmas for the model of the convention. Their statements are often instances of its laws
// and patterns, and their names are right or nearly so.
import random
import ./helpers { lemmas_of, proposals_for, vocabulary_of, words_of }
import ./models/acceptance { Accepted, acceptable_kinds }
import ./models/convention { Convention, Names, Shape }
import ./models/facts { Fact, Named, Tree }
import ./models/propositions { as_meant, is_proposition }
import ./samples { Visible, pick }

// Returns a shape's assumptions and conclusion, with random values for its variables.
fn instance(edit rng: random.Rng, shape: Shape, visible: Visible) -> List<Tree> {
  var values = List<Tree>()
  for slot in shape.variables {
    symbols: List<Text> = match slot {
      "\{r}" => samples.relations
      "\{f}" => ["abs", "succ"]
      "\{op}" => samples.operations
      else => []
    }

    values.push(
      if symbols.is_empty() {
        samples.random_tree(edit rng, visible, if rng.chance(0.2) { 1 } else { 0 })
      } else if rng.chance(0.2) {
        :own(0)
      } else {
        :node(pick(edit rng, symbols), [])
      }
    )
  }

  shape.fact.trees().map(tree => tree.with_own(values))
}

fn pattern_instance(edit rng: random.Rng, model: Convention, visible: Visible) -> Tree {
  pattern = pick(edit rng, model.patterns)
  instance(edit rng, pattern, visible)[0]
}

// The model lists every name, so a statement can have only this many symbols.
const most_symbols = 9

pub fn random_statement(edit rng: random.Rng, model: Convention) -> Fact {
  loop {
    var fact = samples.random_fact(edit rng)
    visible = Visible { own: fact.types.size }
    match rng.below(5) {
      0 | 1 => {
        law = pick(edit rng, model.laws)
        var trees = instance(edit rng, law, visible)
        fact.conclusion = trees.pop() else panic("a law has a conclusion")
        fact.assumptions = trees + fact.assumptions.first_items(rng.below(3))
        rng.shuffle(edit fact.assumptions)
        if rng.chance(0.3) { fact = samples.with_slip(edit rng, fact) }
      }
      2 => {
        left = pattern_instance(edit rng, model, visible)
        right = pattern_instance(edit rng, model, visible)
        fact.conclusion = :node(pick(edit rng, samples.relations), [left, right])
      }
      3 => fact.assumptions.push(pattern_instance(edit rng, model, visible))
      else => {}
    }

    fact = as_meant(fact)
    symbols = fact.trees().sum(tree => tree.parts().count(part => part is :node(_, _)))
    if symbols <= most_symbols and samples.can_conclude(fact.conclusion) { return fact }
  }
}

const stray_words: List<Text> = [
  "add", "mul", "lt", "le", "eq", "neg", "zero", "pos", "comm", "trans", "of", "left", "right",
]

// Returns an acceptable name, after a few slips or none. `names` are the fact's.
pub fn random_name(edit rng: random.Rng, model: Convention, fact: Fact, names: Names) -> Text {
  most_swaps = if rng.chance(0.2) { 9 } else { 0 }
  all = names.filter_map((name, swaps) => if swaps <= most_swaps { name } else { none })
  laws = model.law_names(fact).keys()
  favored = match rng.below(4) {
    0 => all.filter(name => laws.any(law => "_{name}".starts_with(law)))
    1 => all.filter(name => name.contains("_left") or name.contains("_right"))
    2 => all.filter(name => name.count("of_") >= 2)
    else => all
  }

  var name: Text = rng.choice(if favored.is_empty() { all } else { favored }) else "add"
  for _ in 0..rng.below(3) {
    others = convention.other_sides(name) + convention.other_orders(name)
    name = if rng.chance(0.6) and rng.choice(others) is some(other) {
      other
    } else {
      misspelled(edit rng, name)
    }
  }

  name
}

fn misspelled(edit rng: random.Rng, name: Str) -> Text {
  var words = words_of(name)
  at = rng.below(words.size)
  word = pick(edit rng, stray_words)
  match rng.below(4) {
    0 => words[at] = word
    1 => words.insert(at, word)
    2 => if words.size > 1 { _ = words.remove(at) }
    else => words.swap(at, rng.below(words.size))
  }

  words.join("_")
}

// Many of the lemmas repeat an earlier one's statement, or nearly do, and some its name.
pub fn random_library(edit rng: random.Rng, model: Convention) -> List<Named> {
  var library = List<Named>()
  for _ in 0..6 {
    var fact = random_statement(edit rng, model)
    earlier = rng.choice(library)
    if earlier is some(original) and rng.chance(0.5) {
      fact = pick(edit rng, original.fact.redeclared())
      rng.shuffle(edit fact.assumptions)
      if rng.chance(0.3) { fact = as_meant(samples.with_slip(edit rng, fact)) }
    }

    var name = random_name(edit rng, model, fact, model.names(fact))
    if rng.chance(0.1) { name = "Nat.{name}" }
    if rng.chance(0.1) { name.add(pick(edit rng, ["'", "'2"])) }
    if earlier is some(namesake) and rng.chance(0.2) { name = namesake.name }
    library.push(Named { name, fact })
  }

  library
}

// Each lemma states one of two facts, mostly for a single type. Many have the name that's suggested
// for one of the facts, so that the best name is often taken.
pub fn random_typed_library(edit rng: random.Rng, model: Convention) -> List<Named> {
  facts = List.filled_by(2, _ => random_statement(edit rng, model))
  lemmas = lemmas_of(facts.map(fact => "x {samples.written(edit rng, fact)}"))
  best_names = proposals_for(lemmas, vocabulary_of(convention.vocabulary_text))
    .map(proposal => proposal.best_name else "add")
  var library = List<Named>()
  for _ in 0..6 {
    var fact = pick(edit rng, facts)
    type_names: List<Text> = ["Nat", "Nat", "Int", "Data.Word"]
    (type_name, is_mixed) = (pick(edit rng, type_names), rng.chance(0.25))
    for edit declared in fact.types {
      if is_mixed and rng.chance(0.5) { continue }
      declared = Tree.node(if is_mixed { pick(edit rng, type_names) } else { type_name }, [])
    }

    fact = as_meant(fact)
    var name = if rng.chance(0.7) {
      pick(edit rng, best_names)
    } else {
      random_name(edit rng, model, fact, model.names(fact))
    }

    if rng.chance(0.3) { name = "Nat.{name}" }
    if rng.chance(0.1) { name.add("'") }
    library.push(Named { name, fact })
  }

  library
}

// Writes each lemma, with new names for its variables, but without the word `lemma`. Assumptions
// are written either way, or else with `only_arrows`, which changes nothing else.
pub fn lines_of(edit rng: random.Rng, library: [Named], only_arrows: Bool = false) -> List<Text> {
  var lines = List<Text>()
  for Named { name, fact } in library {
    var named = List<Int>()
    for at, tree in fact.assumptions {
      if rng.chance(0.6) and is_proposition(tree, fact.types) and not only_arrows { named.push(at) }
    }

    lines.push("{name} {samples.written(edit rng, fact, named)}")
  }

  lines
}

// Gives a lemma's line one more variable, which has no type.
pub fn about_no_type(line: Str) -> Text {
  (name, rest) = line.cut(' ')
  "{name} (spare) {rest else panic("a lemma has a statement")}"
}

// Most of the entries are about one of the library's lemmas, and the rest nearly are.
pub fn random_entries(edit rng: random.Rng, library: [Named]) -> List<Accepted> {
  var entries = List<Accepted>()
  for _ in 0..rng.below(16) {
    var named = pick(edit rng, library)
    named.fact = pick(edit rng, named.fact.redeclared())
    rng.shuffle(edit named.fact.assumptions)
    match rng.below(12) {
      0 => named.fact = as_meant(samples.with_slip(edit rng, named.fact))
      1 => named.name = pick(edit rng, library).name
      2 => named.name = if rng.chance(0.5) { "Nat.{named.name}" } else { "{named.name}'" }
      else => {}
    }

    entries.push(Accepted { kind: pick(edit rng, acceptable_kinds + ["duplicate"]), named })
  }

  entries
}

pub fn entry_lines_of(edit rng: random.Rng, entries: [Accepted]) -> List<Text> {
  lines = lines_of(edit rng, entries.map(entry => entry.named))
  List.filled_by(lines.size, at => "{entries[at].kind} {lines[at]}")
}

const infix_symbols: Str = `<-> -> \/ /\ = != < <= > >= | ∈ ⊆ + - ++ ∪ * / % ∩ ^ ∘`

// Returns a type, which may have any symbol, and is often a proposition or nearly one.
fn random_type(edit rng: random.Rng, visible: Visible, depth: Int) -> Tree {
  var operands = List<Tree>()
  (symbol, count): (Text, Int) = match rng.below(if depth == 0 { 5 } else { 14 }) {
    0 | 1 => return samples.random_variable(edit rng, visible)
    2 | 3 => ("Prop", 0)
    4 => (pick(edit rng, ["Prime", "Nat", "1"]), 0)
    5 => (pick(edit rng, ["Prime", "Fin", "Prop", "~", "unary-"]), 1)
    6 | 7 => (pick(edit rng, infix_symbols.words().list()), 2)
    8 | 9 => ("->", 2)
    10 | 11 => {
      callee = random_type(edit rng, visible, depth - 1)
      if callee is :node(_, []) { return callee }
      operands.push(callee)
      ("()", 1)
    }
    else => {
      if rng.chance(0.7) { operands.push(random_type(edit rng, visible, depth - 1)) }
      inside = Visible { ..visible, inner: visible.inner + 1 }
      operands.push(random_type(edit rng, inside, depth - 1))
      (pick(edit rng, facts.quantifiers + ["forall", "forall"]), 0)
    }
  }

  for _ in 0..count { operands.push(random_type(edit rng, visible, depth - 1)) }
  :node(symbol, operands)
}

// Returns a statement whose premises are all declarations. Many of its variables are unused.
pub fn random_declarations(edit rng: random.Rng) -> Fact {
  var types = List<Tree?>()
  for own in 0..1 + rng.below(6) {
    types.push(match rng.below(8) {
      0 => none
      1 if own > 0 => types[own - 1]
      else => random_type(edit rng, Visible { own }, rng.below(4))
    })
  }

  last = random_type(edit rng, Visible { own: types.size }, 2)
  Fact { types, assumptions: [], conclusion: :node("~", [last]) }
}
