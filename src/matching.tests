import ./helpers { parsed }

test "a renaming with a reordering is a match" {
  found = Match { variables: [1, 0], premises: [1, 0, 3, 2] }
  expect found.holds(
    parsed("(a b) : p(a) -> q(b) -> a < b"),
    parsed("(x y) : q(x) -> p(y) -> y < x"),
  )
}

test "two variables can't be renamed to one" {
  merging = Match { variables: [0, 0], premises: [0, 0] }
  expect not merging.holds(parsed("(a b) : a + b = b"), parsed("(x y) : x + x = x"))
}

test "an assumption can't be used twice, or left over" {
  twice = Match { variables: [], premises: [0, 0] }
  expect not twice.holds(parsed(": p -> p -> r"), parsed(": p -> q -> r"))
  expect not Match { variables: [], premises: [0] }.holds(
    parsed(": p -> r"),
    parsed(": p -> q -> r"),
  )
}

test "symbols and types have to agree" {
  same = Match { variables: [0], premises: [0] }
  expect not same.holds(parsed("(a) : a + 0"), parsed("(a) : a * 0"))
  expect not same.holds(parsed("(a : Nat) : a"), parsed("(a : Int) : a"))
}
