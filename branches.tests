fn apart(a: Size, b: Size) -> Formula { :at_most(1, [:equals(a, 1), :equals(b, 1)]) }

test "a short branch is taken before a long one" {
  // Option 0 has a chain that starts at 1, another that starts at 5, and then 9 by itself.
  pairs: List<(Size, Size)> = [
    (0, 1),
    (1, 2),
    (2, 3),
    (3, 4),
    (0, 5),
    (5, 6),
    (6, 7),
    (7, 8),
    (0, 9),
  ]
  order = try branch_order(:all_of(pairs.map(((a, b)) => apart(a, b))), 10)
  expect (try order.find(9)) < max(try order.find(4), try order.find(8))
}

test "there's no order for options that all share rules with each other" {
  var rules = List<Formula>()
  for a in 0..max_links + 2 {
    for b in 0..a { rules.push(apart(a, b)) }
  }

  expect branch_order(:all_of(rules), max_links + 2) is none
}
