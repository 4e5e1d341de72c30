fn swarm(size: Size) -> List<Adult> {
  List.filled_by(size, burrow => Adult { kind: :seventeen, count: 17, grove: 0, burrow })
}

test "a huge brood overwhelms the birds" {
  feast = Flock().hunt(swarm(100_000))
  expect (feast.eaten.size, feast.survivors.size) == (6000, 94_000)
}

test "a small brood is mostly eaten" {
  feast = Flock().hunt(swarm(4000))
  expect (feast.eaten.size, feast.survivors.size) == (3500, 500)
}

test "a lone cicada is eaten, and an empty summer feeds nobody" {
  expect Flock().hunt(swarm(1)) == Feast { eaten: swarm(1), survivors: [] }
  expect Flock().hunt([]) == Feast { eaten: [], survivors: [] }
}

test "each part of a swarm loses its own share" {
  feast = Flock().hunt(swarm(30_000))
  expect feast.eaten.count(adult => adult.burrow < 10_000) == 2000
}

test "a brood of 499 is eaten whole, and one of 500 isn't" {
  expect Flock().hunt(swarm(499)) == Feast { eaten: swarm(499), survivors: [] }
  feast = Flock().hunt(swarm(500))
  expect (feast.eaten.size, feast.survivors.size) == (438, 62)
}

// The seventeen-year kind comes up first.
fn two_broods(seventeens: Size, thirteens: Size) -> List<Adult> {
  swarm(seventeens)
    + List.filled_by(thirteens, burrow => Adult { kind: :thirteen, count: 13, grove: 1, burrow })
}

fn losses(seventeens: Size, thirteens: Size) -> List<Int> {
  feast = Flock().hunt(two_broods(seventeens, thirteens))
  Kind.all.map(kind => Int(feast.eaten.count(adult => adult.kind == kind)))
}

test "each brood is judged by its own size" {
  expect losses(499, 499) == [499, 499]
  expect losses(499, 501) == [499, 439]
  expect losses(501, 499) == [438, 499]
  expect losses(500, 500) == [437, 438]
}

test "beside a remnant, a larger brood loses its usual share until the birds have no room" {
  // The larger brood's usual shares are 5,593, 5,600, 5,601 and 5,940.
  expect losses(400, 6392) == [400, 5593]
  expect losses(400, 6400) == [400, 5600]
  expect losses(400, 6401) == [400, 5600]
  expect losses(400, 39_600) == [400, 5600]
}

test "those that the birds have no room for are spared evenly" {
  feast = Flock().hunt(two_broods(400, 39_600))
  expect feast.eaten.count(adult => adult.kind == :thirteen and adult.burrow < 9900) == 1400
}

test "a feast swells the flock for a few years" {
  var flock = Flock(), sizes = List<Int>()
  for eaten in [6000, 0, 0, 0, 0] {
    flock.breed(eaten)
    sizes.push(flock.birds)
  }

  expect sizes == [55, 50, 45, 40, 40]
}

test "a flock stops growing at its limit" {
  var flock = Flock()
  for _ in 0..5 { flock.breed(flock.appetite()) }
  expect flock.hunt(swarm(50_000)).eaten.size == 9600
}
