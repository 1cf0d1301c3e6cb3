// Shows that statements that match have the same fingerprint. Each hash is first restated with
// sums in place of loops, since a sum doesn't depend on the order of its terms.
part of coloring

spec fn hashed(term: Term, colors: [u64]) -> u64 {
  match term {
    :variable(number) => mix(0, colors.get(number) else 0)
    :apply(symbol, operands) => hashed_operands(symbol, operands, operands.size, colors)
  }
}

spec fn hashed_operands(symbol: Symbol, operands: [Term], count: Int, colors: [u64]) -> u64 {
  if count <= 0 or count > operands.size { return symbol_hash(symbol) }
  mix(hashed_operands(symbol, operands, count - 1, colors), hashed(operands[count - 1], colors))
}

// What the variable's occurrences in the term add to its color.
spec fn weight(term: Term, context: u64, number: Int) -> Int {
  match term {
    :variable(used) => if used == number { Int(context) } else { 0 }
    :apply(_, operands) => operands_weight(operands, operands.size, context, number)
  }
}

spec fn operands_weight(operands: [Term], count: Int, context: u64, number: Int) -> Int {
  if count <= 0 or count > operands.size { return 0 }
  operands_weight(operands, count - 1, context, number)
    + weight(operands[count - 1], mix(context, u64.wrap(count - 1)), number)
}

spec fn recolored(statement: Statement, premises: [Term], colors: [u64], number: Int) -> u64 {
  u64.wrap(
    (colors.get(number) else 0)
      + weight(statement.conclusion, 1, number)
      + premises.sum(premise => weight(premise, hashed(premise, colors), number))
  )
}

spec fn colors_after(statement: Statement, round: Int) -> [u64] {
  claim result.size == statement.variable_count

  numbers = range_list(0, statement.variable_count)
  if round <= 0 { return numbers.map(_ => u64(0)) }
  colors = colors_after(statement, round - 1)
  numbers.map(number => recolored(statement, statement.premises, colors, number))
}

pub spec fn fingerprint_of(statement: Statement) -> u64 {
  colors = colors_after(statement, rounds)
  premises = statement.premises.sum(premise => hashed(premise, colors))
  mix(u64.wrap(premises), hashed(statement.conclusion, colors))
}

// Each variable has the color of its counterpart.
spec fn colors_agree(from: [u64], to: [u64], variables: [Size]) -> Bool {
  from.size == to.size
    and matching.is_one_to_one(variables, to.size)
    and every number in 0..from.size { from[number] == to[variables[number]] }
}

proof fn same_hash(from: Term, to: Term, variables: [Size], colors: [u64], others: [u64]) {
  require matching.renames_to(from, to, variables), colors_agree(colors, others, variables)
  claim hashed(from, colors) == hashed(to, others)

  if from is :apply(symbol, a) and to is :apply(_, b) {
    prove every i in 0..a.size { hashed(a[i], colors) == hashed(b[i], others) } by {
      same_hash(a[i], b[i], variables, colors, others)
    }
  }
}

proof fn same_weight(from: Term, to: Term, variables: [Size], context: u64, number: Int) {
  require matching.renames_to(from, to, variables), 0 <= number < variables.size
  require matching.is_one_to_one(variables, variables.size)
  claim weight(from, context, number) == weight(to, context, variables[number])

  if from is :apply(_, a) and to is :apply(_, b) {
    prove every i in 0..a.size {
      weight(a[i], mix(context, u64.wrap(i)), number)
        == weight(b[i], mix(context, u64.wrap(i)), variables[number])
    } by {
      same_weight(a[i], b[i], variables, mix(context, u64.wrap(i)), number)
    }

    prove every count in 0..=a.size {
      operands_weight(a, count, context, number)
        == operands_weight(b, count, context, variables[number])
    }
  }
}

// Adding up the premises in another order gives the same total.
proof fn same_total(
  from: [Term],
  to: [Term],
  places: [Size],
  f: fn(Term) -> Int,
  g: fn(Term) -> Int,
) {
  require from.size == to.size, matching.is_one_to_one(places, to.size)
  require every i in 0..from.size { f(from[i]) == g(to[places[i]]) }
  claim from.sum(f) == to.sum(g)
  decreases from.size

  last = places.last() else return
  count = from.size - 1
  rest = places[..count].map(place => if place > last { Size(place - 1) } else { place })
  same_total(from[..count], to.without(last), rest, f, g)
}

proof fn same_colors(found: Match, from: Statement, to: Statement, round: Int) {
  require matching.makes_equal(found, from, to)
  claim colors_agree(colors_after(from, round), colors_after(to, round), found.variables)
  decreases round

  if round <= 0 { return }
  same_colors(found, from, to, round - 1)
  (colors, others) = (colors_after(from, round - 1), colors_after(to, round - 1))
  prove every number in 0..colors.size {
    recolored(from, from.premises, colors, number)
      == recolored(to, to.premises, others, found.variables[number])
  } by {
    same_color(found, from, to, colors, others, number)
  }
}

proof fn same_color(
  found: Match,
  from: Statement,
  to: Statement,
  colors: [u64],
  others: [u64],
  number: Int,
) {
  require matching.makes_equal(found, from, to), colors_agree(colors, others, found.variables)
  require 0 <= number < colors.size
  claim recolored(from, from.premises, colors, number)
    == recolored(to, to.premises, others, found.variables[number])

  other = found.variables[number]
  same_weight(from.conclusion, to.conclusion, found.variables, 1, number)
  prove every i, place in found.premises {
    weight(from.premises[i], hashed(from.premises[i], colors), number)
      == weight(to.premises[place], hashed(to.premises[place], others), other)
  } by {
    (premise, counterpart) = (from.premises[i], to.premises[place])
    same_hash(premise, counterpart, found.variables, colors, others)

    // The two have the same hash, so the variable's occurrences start from the same context.
    same_weight(premise, counterpart, found.variables, hashed(premise, colors), number)
  }

  same_total(
    from.premises,
    to.premises,
    found.premises,
    premise => weight(premise, hashed(premise, colors), number),
    premise => weight(premise, hashed(premise, others), other),
  )
}

pub proof fn same_fingerprint(found: Match, from: Statement, to: Statement) {
  require matching.makes_equal(found, from, to)
  claim fingerprint_of(from) == fingerprint_of(to)

  same_colors(found, from, to, rounds)
  (colors, others) = (colors_after(from, rounds), colors_after(to, rounds))
  same_hash(from.conclusion, to.conclusion, found.variables, colors, others)

  // Each premise has its counterpart's hash, so only the order of the sum differs.
  prove every i, premise in from.premises {
    hashed(premise, colors) == hashed(to.premises[found.premises[i]], others)
  } by {
    // The match renames the one to the other, and keeps the colors.
    same_hash(premise, to.premises[found.premises[i]], found.variables, colors, others)
  }

  same_total(
    from.premises,
    to.premises,
    found.premises,
    premise => hashed(premise, colors),
    premise => hashed(premise, others),
  )
}
