// Hashes that don't depend on how variables are numbered or on the order of premises. They only
// rule matches out, so a collision costs time and never changes an answer.
part proofs/coloring

import ./matching { Match }
import ./terms { Statement, Symbol, Term }

// Each round lets a variable's color reflect one more step of its surroundings.
const rounds = 3

// Gives each variable a color, by where it occurs. A match can only pair variables of one color.
pub fn variable_colors(statement: Statement) -> List<u64> {
  claim result == colors_after(statement, rounds)

  var colors = List.filled(statement.variable_count, u64(0))
  for round in 0..rounds {
    invariant colors == colors_after(statement, round)

    var next = copy colors
    add_occurrences(edit next, statement.conclusion, 1)
    for at, premise in statement.premises {
      invariant every number, color in next {
        color == recolored(statement, statement.premises[..at], colors, number)
      }

      add_occurrences(edit next, premise, hash(premise, colors))
    }

    colors = next
  }

  colors
}

fn add_occurrences(edit colors: [u64], term: Term, context: u64) {
  claim every number, color in colors {
    color == u64.wrap((old colors)[number] + weight(term, context, number))
  }

  match term {
    :variable(number) => colors[number] = colors[number] +% context
    :apply(_, operands) => for i, operand in operands {
      invariant every number, color in colors {
        color == u64.wrap((old colors)[number] + operands_weight(operands, i, context, number))
      }

      add_occurrences(edit colors, operand, mix(context, u64(i)))
    }
  }
}

// Statements that match have the same fingerprint.
pub fn fingerprint(statement: Statement) -> u64 {
  claim result == fingerprint_of(statement)

  colors = variable_colors(statement)
  var premises: u64 = 0
  for at, premise in statement.premises {
    invariant premises == u64.wrap(statement.premises[..at].sum(each => hashed(each, colors)))

    premises = premises +% hash(premise, colors)
  }

  mix(premises, hash(statement.conclusion, colors))
}

pub fn hash(term: Term, colors: [u64]) -> u64 {
  claim result == hashed(term, colors)

  match term {
    :variable(number) => mix(0, colors[number])
    :apply(symbol, operands) => {
      var state = symbol_hash(symbol)
      for operand in operands { state = mix(state, hash(operand, colors)) }
      state
    }
  }
}

fn symbol_hash(symbol: Symbol) -> u64 {
  match symbol {
    :operator(operator) => mix(1, u64(Int(operator)))
    :binder(binder) => mix(2, u64(Int(binder)))
    :constant(text) | :numeral(text) => {
      var state: u64 = 3
      for byte in text.bytes { state = mix(state, byte) }
      state
    }
    :declaration => mix(4, 0)
    :call => mix(5, 0)
  }
}

pub fn mix(state: u64, value: u64) -> u64 {
  var bits = (state *% 0x9e37_79b9_7f4a_7c15) +% value +% 1
  bits = (bits ^ (bits >> 30)) *% 0xbf58_476d_1ce4_e5b9
  bits = (bits ^ (bits >> 27)) *% 0x94d0_49bb_1331_11eb
  bits ^ (bits >> 31)
}
