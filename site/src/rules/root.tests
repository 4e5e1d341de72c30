fn root_with(hatchlings: [Kind], pulses: Int) -> Root {
  var root = Root.new(3, 4)
  _ = root.settle(hatchlings)
  for _ in 0..pulses { root.pulse() }
  root
}

test "a cicada comes up at its own number, and not one pulse sooner" (kind: Kind) {
  number = if kind == :seventeen { 17 } else { 13 }
  var root = root_with([kind], number - 1)
  expect root.emerge(25).is_empty()

  root.pulse()
  expect root.emerge(25) == [Adult { kind, count: number, grove: 3, burrow: 0 }]
  expect root.population() == 0
}

test "a cicada whose count is complete waits for warm soil" {
  var root = root_with([:seventeen], 17)
  expect root.emerge(17).is_empty()

  root.pulse()
  expect root.emerge(18) == [Adult { kind: :seventeen, count: 18, grove: 3, burrow: 0 }]
}

test "a hatchling doesn't count the pulses that came before it" {
  var root = root_with([:seventeen], 5)
  _ = root.settle([:seventeen])
  root.pulse()
  expect root.burrows.filter_map(burrow => burrow?.count) == [6, 1]
}

test "hatchlings only take the burrows that are empty" {
  var root = root_with([:seventeen, :thirteen, :seventeen], 13)
  _ = root.emerge(20)
  expect root.settle([:thirteen, :thirteen, :thirteen]) == 2
  expect root.burrows.filter_map(burrow => burrow?.count) == [13, 0, 13, 0]
}
