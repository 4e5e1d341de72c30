import random
import ./forest { SoilDegrees }
import ./root { Adult }
import ./weather { Weather }

// Begins the next season, and returns what came up in it.
pub fn pass_season(edit forest: Forest, weather: Weather = Weather {}) -> List<Emergence> {
  match forest.season {
    :winter => {
      for grove in weather.thawed { _ = forest.thaw(grove) }
      forest.begin_spring()
    }
    :spring => return almanac.emergences(forest.year, forest.begin_summer(weather.soil()))
    :summer => _ = forest.begin_autumn()
    :autumn => forest.begin_winter()
  }

  []
}

// A forest that has had a thaw and a cold summer in about a third of its years each.
pub fn battered_forest(seed: Int, seasons: Int) -> Forest {
  var forest = Forest(), rng = random.new(seed)
  for _ in 0..seasons {
    _ = pass_season(edit forest, Weather { thawed: front(edit rng), chilled: front(edit rng) })
  }

  forest
}

fn front(edit rng: random.Rng) -> List<Grove> {
  if rng.below(3) > 0 { return [] }
  first = rng.below(grove_count)
  List.filled_by(1 + rng.below(grove_count - first), step => first + step)
}

// Whose each burrow is, for comparing sketches whose stretches are cut differently.
fn burrows_of(sketch: Sketch) -> List<Brood?> {
  sketch.roots.flat_map(root => root.flat_map(stretch => List.filled(stretch.size, stretch.brood)))
}

test "from any season of any history, a sketch keeps step with the forest, to the burrow" (
  seed: u16,
  seasons: u8,
) {
  set_time_limit(8m)
  var forest = battered_forest(seed, seasons), sketch = Sketch.of(forest)
  for _ in 0..36 {
    foreseen = sketch.live_a_year()
    var seen = List<Emergence>()
    while (forest.year, forest.season) != (sketch.year, :autumn) {
      seen.append(pass_season(edit forest))
    }

    expect foreseen == seen and sketch.flock == forest.flock
  }

  expect burrows_of(sketch) == burrows_of(Sketch.of(forest))
}

// Few histories bring a remnant up beside a brood that just about fills the birds.
test "a sketch's birds eat the same of each party as the forest's, remnant or not" (
  small: [u8; 3],
  large: [u16; 3],
  small_kind: Kind,
) {
  large_kind = if small_kind == :seventeen { Kind.thirteen } else { :seventeen }
  largest = each(255, 4500, 10_000)
  var swarm = List<Party>(), adults = List<Adult>()
  for grove in 0..3 {
    swarm.push(Party { kind: small_kind, grove, size: small[grove] })
    swarm.push(Party { kind: large_kind, grove, size: Int(large[grove]) % largest })
  }

  for party in swarm {
    adult = Adult { kind: party.kind, count: party.kind.pulses, grove: party.grove, burrow: 0 }
    adults.grow_by(party.size, adult)
  }

  eaten = Flock().hunt(adults).eaten
  expect hunt(swarm, Flock()) == swarm.map(
    party => eaten.count(adult => (adult.kind, adult.grove) == (party.kind, party.grove))
  )
}

test "a new forest's roots have the seventeen-year kind first" {
  sketch = Sketch.of(Forest())
  expect sketch.year == 1999
  expect sketch.roots[3] == [
    Stretch { brood: Brood { kind: :seventeen, summer: 2004 }, size: 9000 },
    Stretch { brood: Brood { kind: :thirteen, summer: 2011 }, size: 1000 },
  ]
}
