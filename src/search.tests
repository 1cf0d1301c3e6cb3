import random
import ./drawing/statements
import ./drawing/writing
import ./helpers { parsed, pick }
import ./models/facts { permutations }
import ./models/repeats

fn is_same(a: Str, b: Str) -> Bool { find_match(parsed(a), parsed(b)) is not none }

test "the match says which variables and premises correspond" {
  from = parsed("(a b c) : a <= b -> b < c -> a < c")
  to = parsed("(z y x) : y < z -> x <= y -> x < z")
  expect find_match(from, to) == Match { variables: [2, 1, 0], premises: [2, 1, 0, 4, 3] }
}

test "an instance of a lemma isn't the same lemma" {
  expect not is_same("(a b) : a + b = b + a", "(a b) : a + a = a + a")
  expect not is_same("(a b) : a + a = a + a", "(a b) : a + b = b + a")
  expect not is_same("(a) : a = a", ": 0 = 0")
  expect not is_same("(a) : p(a) -> p(a) -> q(a)", "(a) : p(a) -> q(a)")
}

test "conclusions have to have the same symbols" {
  expect not is_same("(a) : a + 0", each("(a) : a * 0", "(a) : a + 1", "(a) : a + a"))
  expect not is_same("(a) : g(a)", "(a) : g(a, a)")
}

test "bound variables are renamed too, but not confused with free ones" {
  expect is_same("(a) : exists b, a < b", "(b) : exists a, b < a")
  expect not is_same("(a) : exists b, a < b", "(b) : exists a, a < b")
  expect not is_same("(a) : exists b, a < a", "(a) : exists a, a < a")
}

test "types have to agree, after the renaming" {
  expect is_same("(S T) (a : S) (b : T) : r(a, b)", "(U V) (y : U) (x : V) : r(x, y)")
  expect not is_same("(S T) (a : S) (b : T) : r(a, b)", "(S T) (a b : S) : r(a, b)")
  expect not is_same("(a : Nat) : a = a", "(a : Int) : a = a")
}

// A statement whose assumptions are the edges of a graph. `labels` renames its vertices.
fn graph(edges: [(Int, Int)], labels: [Int]) -> Text {
  names = List.filled_by(labels.size, i => "v{i}").join(" ")
  "({names}) : {edges.map(((a, b)) => "v{labels[a]} < v{labels[b]} -> ").join("")}False"
}

fn in_order(count: Size) -> List<Int> { List.filled_by(count, i => i) }

fn cycles(sizes: [Int]) -> List<(Int, Int)> {
  var edges = List<(Int, Int)>()
  for size in sizes {
    first = edges.size
    for i in 0..size { edges.push((first + i, first + (i + 1) % size)) }
  }

  edges
}

test "many interchangeable assumptions don't make the search explode" {
  // Every vertex looks like every other, and a hub joins them all into one group.
  spokes = List.filled_by(102, i => (102, Int(i)))
  triangles = graph(cycles(List.filled(34, 3)) + spokes, in_order(103))
  with_hexagon = cycles(List.filled(32, 3) + [6]) + spokes
  expect not is_same(triangles, graph(with_hexagon, in_order(103)))
  expect is_same(
    graph(with_hexagon, in_order(103)),
    graph(with_hexagon.reversed(), in_order(103).reversed()),
  )
}

// Every vertex has the same number of edges in and out, so that colors tell the search nothing.
fn regular_graph(edit rng: random.Rng, count: Size, degree: Int) -> List<(Int, Int)> {
  var edges = List<(Int, Int)>()
  for _ in 0..degree {
    var targets = in_order(count)
    rng.shuffle(edit targets)
    for vertex, target in targets { edges.push((vertex, target)) }
  }

  edges
}

test "the search agrees with trying every renaming" (seed: u32) {
  var rng = random.new(seed)
  count = 2 + rng.below(4)
  degree = 1 + rng.below(2)
  edges = regular_graph(edit rng, count, degree)
  others = regular_graph(edit rng, count, degree)
  expected =
    permutations(count).any(to => edges.map(((a, b)) => (to[a], to[b])).sorted() == others.sorted())
  expect is_same(graph(edges, in_order(count)), graph(others, in_order(count))) == expected
}

test "a renamed and reordered copy is always found" (seed: u32) {
  var rng = random.new(seed)
  count = 1 + rng.below(14)
  var edges = regular_graph(edit rng, count, 1 + rng.below(3)), labels = in_order(count)
  edges.truncate(edges.size - rng.below(2))
  original = graph(edges, labels)
  rng.shuffle(edit edges)
  rng.shuffle(edit labels)
  expect is_same(original, graph(edges, labels))
  expect coloring.fingerprint(parsed(original))
    == coloring.fingerprint(parsed(graph(edges, labels)))
}

// No fingerprint stands in front of the search here, so it has to refuse the near misses itself.
test "the search agrees with the model, on statements with types and quantifiers" (seed: u32) {
  var rng = random.new(seed)
  for _ in 0..5 {
    fact = statements.random_fact(edit rng)
    var other = pick(edit rng, fact.redeclared())
    rng.shuffle(edit other.assumptions)
    if rng.chance(0.5) { other = statements.with_slip(edit rng, other) }
    (a, b) = (writing.written(edit rng, fact), writing.written(edit rng, other))
    expect (a, b, is_same(a, b)) == (a, b, repeats.is_same_fact(fact, other))
  }
}
