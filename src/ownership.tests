fn register_of(holdings: [(Code, Percent, Code)]) -> Register {
  var register = Register()
  for (owner, percent, company) in holdings {
    register.get_or_insert(company, []).push(Stake { owner, percent })
  }

  register
}

fn listed(holdings: [(Code, Percent, Code)], head: Code) -> Text {
  found = shares(register_of(holdings), head)
  found.map((code, share) => "{code} {share.text().without_trailing_zeros()}").sorted().join(", ")
}

test "control passes down a chain, and shares multiply" {
  expect listed([("b", 60, "c"), ("a", 60, "b")], "a") == "a 100, b 60, c 36"
}

test "a subgroup leaves out its parent and its sisters" {
  expect listed([("a", 80, "b"), ("b", 75, "c"), ("a", 100, "d")], "b") == "b 100, c 75"
}

test "exactly half isn't control" {
  expect listed([("a", 50, "b"), ("a", 50.0001, "c"), ("b", 100, "d")], "a") == "a 100, c 50.0001"
}

test "members' stakes add up, and an outsider's don't count" {
  holdings: List<(Code, Percent, Code)> = [
    ("a", 30, "joint"),
    ("b", 30, "joint"),
    ("out", 40, "joint"),
    ("a", 80, "b"),
    ("a", 40, "out"),
  ]
  expect listed(holdings, "a") == "a 100, b 80, joint 54"
}

test "a circle is found, however long, and a diamond isn't one" {
  expect owns_itself(register_of([("a", 1, "a")]), "a")
  expect owns_itself(register_of([("a", 60, "b"), ("b", 60, "c"), ("c", 1, "a")]), "b")
  diamond = register_of([("a", 60, "b"), ("a", 60, "c"), ("b", 50, "d"), ("c", 50, "d")])
  expect not owns_itself(diamond, "d")
}

// The model pushes each company's votes and profit down to the later ones, in whole numbers.
test "every group of four companies agrees with a model" {
  codes: List<Code> = ["a", "b", "c", "d"]
  pairs = [(2, 3), (1, 3), (0, 3), (1, 2), (0, 2), (0, 1)]
  held = pairs.map(_ => each(0, 25, 50, 75))
  head = each(0, 1)
  var register = Register()
  for at, (owner, company) in pairs {
    percent = Percent.of(Points(held[at])) else continue
    register.get_or_insert(codes[company], []).push(Stake { owner: codes[owner], percent })
  }

  if register.any((_, stakes) => is_over_allotted(stakes)) { return }

  var votes = [0; 4], millionths = [0; 4], expected = Map<Code, Share>()
  votes[head] = 100
  millionths[head] = 1_000_000
  for member in 0..4 {
    if votes[member] <= 50 { continue }
    expected[codes[member]] = FinePoints.units(millionths[member] * 1_000_000_000_000)
    for at, (owner, company) in pairs {
      if owner != member { continue }
      votes[company] += held[at]
      millionths[company] += millionths[member] * held[at] / 100
    }
  }

  expect shares(register, codes[head]) == expected
}
