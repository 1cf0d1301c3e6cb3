// Derives the acceptable names of a statement. There can be exponentially many, so they're kept as
// a grammar, with a rule for each part of the statement.
import ./patterns { Binding }
import ./terms { Statement, Symbol, Term }
import ./vocabulary { Pattern, Phrase, Vocabulary }

// The word that comes before the description of an assumption.
pub const connective = "of"

pub type RuleId = Size

// A `may` piece can be left out of the name.
pub type Piece = word(Text) | must(RuleId) | may(RuleId)

// A `mirrored` form reads two operands the wrong way round. It only serves to diagnose a swap.
pub type FormKind = law | pattern | plain | mirrored

pub data Form { kind: FormKind, pieces: List<Piece> }

// The ways to describe a term, with the preferred one first. A variable has none.
pub data Rule { term: read Term, operands: List<RuleId> = [], forms: List<Form> = [] }

pub type Grammar {
  pub readonly rules: List<Rule> = [],
  pub readonly conclusion: RuleId = 0,
  pub readonly assumptions: List<RuleId> = [],  // Each of these begins with the connective.
}

pub fn derive(statement: Statement, vocabulary: Vocabulary) -> Grammar {
  var grammar = Grammar {}
  conclusion = grammar.add_term(statement.conclusion, vocabulary)
  var assumptions = List<RuleId>()
  for premise in statement.premises {
    if not premise.is_declaration() { assumptions.push(grammar.add_term(premise, vocabulary)) }
  }

  var forms = List<Form>()
  for law in vocabulary.laws {
    forms += grammar.pattern_forms(:law, law, conclusion, assumptions, vocabulary)
  }

  forms += grammar.conclusion_forms(conclusion, vocabulary)
  grammar.conclusion = grammar.add(Rule { term: statement.conclusion, forms })
  for assumption in assumptions {
    if not grammar.can_describe(assumption) { continue }
    form = Form { kind: :plain, pieces: [:word(connective), :must(assumption)] }
    id = grammar.add(Rule { term: grammar.rules[assumption].term, forms: [form] })
    grammar.assumptions.push(id)
  }

  grammar
}

pub spec fn Grammar.has_name(self) -> Bool {
  not @assumptions.is_empty()
    or @conclusion < @rules.size
      and any form in @rules[@conclusion].forms { form.kind is not :mirrored }
}

// The pieces of a whole name. There are none if the statement has nothing to name.
pub fn Grammar.name_pieces(self) -> List<Piece> {
  claim (not result.is_empty()) == @has_name()

  @conclusion_pieces() + @assumptions.map(assumption => Piece.may(assumption))
}

// A law only adds a name. If the conclusion itself has nothing to name, it can still be left out.
pub fn Grammar.conclusion_pieces(self) -> List<Piece> {
  if not @can_describe(@conclusion) { return [] }
  has_only_laws = @rules[@conclusion].forms.all(form => form.kind is :law | :mirrored)
  if has_only_laws { [:may(@conclusion)] } else { [:must(@conclusion)] }
}

pub fn Grammar.can_describe(self, id: RuleId) -> Bool {
  @rules[id].forms.any(form => form.kind is not :mirrored)
}

// What has no description is silent, even where one is called for.
fn Grammar.must(self, id: RuleId) -> List<Piece> {
  if @can_describe(id) { [:must(id)] } else { [] }
}

fn Grammar.add(edit self, take rule: Rule) -> RuleId {
  @rules.push(rule)
  @rules.size - 1
}

fn Grammar.add_term(edit self, term: read Term, vocabulary: Vocabulary) -> RuleId {
  from term

  :apply(symbol, inner) = term else return @add(Rule { term })
  if symbol is :declaration { return @add(Rule { term }) }
  var operands = List<RuleId>()
  for operand in inner { operands.push(@add_term(operand, vocabulary)) }
  id = @add(Rule { term, operands })
  var forms = List<Form>()
  for pattern in vocabulary.patterns {
    forms += @pattern_forms(:pattern, pattern, id, [], vocabulary)
  }

  for phrase in vocabulary.phrases_for(symbol) {
    forms.push(Form { kind: :plain, pieces: reading(symbol, phrase, operands) })
    if operands.size == 2 and symbol.has_sides() {
      forms.push(Form { kind: :mirrored, pieces: reading(symbol, phrase, operands.reversed()) })
    }
  }

  @rules[id].forms = forms
  id
}

fn Grammar.pattern_forms(
  edit self,
  kind: FormKind,
  pattern: Pattern,
  subject: RuleId,
  assumptions: [RuleId],
  vocabulary: Vocabulary,
) -> List<Form> {
  var forms = List<Form>()
  for bindings in patterns.find_matches(pattern, subject, assumptions, @rules) {
    var pieces = List<Piece>()
    for part in pattern.name {
      match part {
        :word(word) => pieces.push(:word(word))
        :slot(number) => {
          binding = bindings[number] else panic("a slot's variable occurs in its pattern")
          pieces += @slot_pieces(binding, subject, vocabulary)
        }
      }
    }

    forms.push(Form { kind, pieces })
  }

  forms
}

// A term in a slot may be left out, as an operand may. A symbol has to be said.
fn Grammar.slot_pieces(
  edit self,
  binding: Binding,
  subject: RuleId,
  vocabulary: Vocabulary,
) -> List<Piece> {
  match binding {
    :term(id) => [:may(id)]
    :head(symbol) => {
      forms = vocabulary.phrases_for(symbol)
        .map(phrase => Form { kind: :plain, pieces: word_pieces(phrase) })
      id = @add(Rule { term: @rules[subject].term, forms })
      @must(id)
    }
  }
}

fn word_pieces(phrase: Phrase) -> List<Piece> { phrase.map(word => Piece.word(word)) }

// A term is read in the order that it's written.
fn reading(symbol: Symbol, phrase: Phrase, operands: [RuleId]) -> List<Piece> {
  words = word_pieces(phrase)
  parts = operands.map(operand => Piece.may(operand))
  if symbol.follows_operand() { parts[..1] + words + parts[1..] } else { words + parts }
}

// If the conclusion's relation is implied, a name may describe just its left side.
fn Grammar.conclusion_forms(self, conclusion: RuleId, vocabulary: Vocabulary) -> List<Form> {
  rule = @rules[conclusion]
  var forms = rule.forms.filter(form => form.kind is :pattern)
  if rule.term is :apply(symbol, _)
      and vocabulary.implied.has(symbol)
      and rule.operands is [left, right] {
    if @can_describe(left) { forms.push(Form { kind: :plain, pieces: [:must(left)] }) }
    forms.push(Form { kind: :mirrored, pieces: [:must(right)] })
  }

  forms + rule.forms.filter(form => form.kind is not :pattern)
}
