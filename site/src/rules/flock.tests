fn swarm(size: Size) -> List<Adult> {
  List.filled_by(size, burrow => Adult { kind: :seventeen, count: 17, grove: 0, burrow })
}

test "a huge brood overwhelms the birds" {
  feast = Flock().hunt(swarm(100_000))
  expect (feast.eaten.size, feast.survivors.size) == (6000, 94_000)
}

test "a small brood is mostly eaten" {
  feast = Flock().hunt(swarm(4000))
  expect (feast.eaten.size, feast.survivors.size) == (3500, 500)
}

test "a lone cicada is eaten, and an empty summer feeds nobody" {
  expect Flock().hunt(swarm(1)) == Feast { eaten: swarm(1), survivors: [] }
  expect Flock().hunt([]) == Feast { eaten: [], survivors: [] }
}

test "each part of a swarm loses its own share" {
  feast = Flock().hunt(swarm(30_000))
  expect feast.eaten.count(adult => adult.burrow < 10_000) == 2000
}

test "a feast swells the flock for a few years" {
  var flock = Flock(), sizes = List<Int>()
  for eaten in [6000, 0, 0, 0, 0] {
    flock.breed(eaten)
    sizes.push(flock.birds)
  }

  expect sizes == [55, 50, 45, 40, 40]
}

test "a flock stops growing at its limit" {
  var flock = Flock()
  for _ in 0..5 { flock.breed(flock.appetite()) }
  expect flock.hunt(swarm(50_000)).eaten.size == 9600
}
