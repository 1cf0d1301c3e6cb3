// What it means for two statements to be the same, and the check that every reported duplicate has
// to pass. The search for a match is in search.stet, and nothing here trusts it.
import ./terms { Statement, Term }

// For each variable and each premise of one statement, its counterpart in another.
pub data Match { variables: List<Size>, premises: List<Size> }

// Each of the numbers below `count` is the counterpart of exactly one of them.
pub spec fn is_one_to_one(counterparts: [Size], count: Int) -> Bool {
  counterparts.size == count
    and (every i in 0..count { counterparts[i] < count })
    and (every i in 0..count {
      every j in 0..i { counterparts[i] != counterparts[j] }
    })
}

// Replacing each variable of `from` with its counterpart gives `to`.
pub spec fn renames_to(from: Term, to: Term, variables: [Size]) -> Bool {
  match from {
    :variable(a) => to is :variable(b) and a < variables.size and variables[a] == b
    :apply(symbol, operands) => to is :apply(other, others)
      and symbol == other
      and operands.size == others.size
      and every i in 0..operands.size { renames_to(operands[i], others[i], variables) }
  }
}

pub spec fn makes_equal(found: Match, from: Statement, to: Statement) -> Bool {
  from.variable_count == to.variable_count
    and from.premises.size == to.premises.size
    and is_one_to_one(found.variables, to.variable_count)
    and is_one_to_one(found.premises, to.premises.size)
    and renames_to(from.conclusion, to.conclusion, found.variables)
    and every i in 0..from.premises.size {
      renames_to(from.premises[i], to.premises[found.premises[i]], found.variables)
    }
}

pub fn Match.holds(self, from: Statement, to: Statement) -> Bool {
  claim result == makes_equal(self, from, to)

  if from.variable_count != to.variable_count or from.premises.size != to.premises.size {
    return false
  }

  if not is_reordering(@variables, to.variable_count) { return false }
  if not is_reordering(@premises, to.premises.size) { return false }
  for i, premise in from.premises {
    if not is_renamed(premise, to.premises[@premises[i]], @variables) { return false }
  }

  is_renamed(from.conclusion, to.conclusion, @variables)
}

fn is_reordering(counterparts: [Size], count: Size) -> Bool {
  claim result == is_one_to_one(counterparts, count)

  if counterparts.size != count { return false }
  var is_taken = List.filled(count, false)
  for counterpart in counterparts {
    if counterpart >= count or is_taken[counterpart] { return false }
    is_taken[counterpart] = true
  }

  true
}

fn is_renamed(from: Term, to: Term, variables: [Size]) -> Bool {
  claim result == renames_to(from, to, variables)

  match from {
    :variable(a) => to is :variable(b) and variables.get(a) == b
    :apply(symbol, operands) => {
      :apply(other, others) = to else return false
      if symbol != other or operands.size != others.size { return false }
      for i, operand in operands {
        if not is_renamed(operand, others[i], variables) { return false }
      }

      true
    }
  }
}
