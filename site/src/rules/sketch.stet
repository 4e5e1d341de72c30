// A copy of the forest that's quick to run on through calm years. Neighboring burrows mostly hold
// the same brood, so it keeps stretches of them in place of nymphs. Their order is kept too, since
// that decides just who is eaten when both kinds come up together.
import ./almanac { Emergence }
import ./broods { Brood }
import ./eggs { Eggs }
import ./flock { Flock }
import ./forest { Forest }
import ./root { Grove, Kind, Nymph, grove_count }

// Neighboring burrows that all hold one brood, or are all empty.
data Stretch { brood: Brood?, size: Size }

// A sketch stands in the autumn of `year`, once the eggs have hatched.
pub type Sketch { roots: List<List<Stretch>>, flock: Flock, pub readonly year: Int }

// If this year's summer hasn't begun, the sketch stands in last year's autumn.
pub fn Sketch.of(forest: Forest) -> Sketch {
  var sketch = Sketch {
    roots: forest.roots.map(root => stretches(root.burrows, forest)),
    flock: forest.flock,
    year: if forest.season is :winter | :spring { forest.year - 1 } else { forest.year },
  }

  if forest.season == :summer { sketch.hatch(forest.eggs) }
  sketch
}

fn stretches(burrows: [Nymph?], forest: Forest) -> List<Stretch> {
  var found = List<Stretch>(), first = 0
  for at, burrow in burrows {
    if at + 1 < burrows.size and are_alike(burrow, burrows[at + 1]) { continue }
    brood = burrow.map(nymph => Brood {
      kind: nymph.kind,
      summer: broods.summer_due(forest.year, forest.season, nymph.kind.pulses - nymph.count),
    })

    lengthen(edit found, brood, at + 1 - first)
    first = at + 1
  }

  found
}

fn are_alike(one: Nymph?, other: Nymph?) -> Bool {
  first = one else return other is none
  second = other else return false
  first.kind == second.kind and first.count == second.count
}

// Adds some burrows to the end of a root.
fn lengthen(edit root: List<Stretch>, brood: Brood?, size: Size) {
  if size == 0 { return }
  if root.last() is some(last) and last.brood == brood {
    root[root.size - 1].size += size
  } else {
    root.push(Stretch { brood, size })
  }
}

// A brood is listed once for each stretch that it has.
pub fn Sketch.underground(self) -> List<Brood> {
  @roots.flat_map(root => root.filter_map(stretch => stretch.brood))
}

// The cicadas that have come up from one stretch.
data Party { kind: Kind, grove: Grove, size: Size }

// Lives on to the next autumn, and returns what came up.
pub fn Sketch.live_a_year(edit self) -> List<Emergence> {
  claim @year == old @year + 1 and every entry in result { entry.brood.summer == @year }

  // The birds are no hungrier in the outlook than they are in the forest.
  claim result.sum(entry => entry.eaten) <= (old @flock.birds) * 150

  // Nor do they leave any of a remnant.
  claim every entry in result {
    if entry.size() < 500 { entry.eaten == entry.size() }
  }

  @year += 1
  swarm = @emerge()
  losses = hunt(swarm, @flock)
  @flock.breed(losses.sum())
  if swarm.is_empty() { return [] }

  var entries = Kind.all.map(kind => Emergence {
    brood: Brood { kind, summer: @year },
    skins: [0; grove_count],
    eaten: 0,
  })

  var survivors: [[Size; grove_count]; 2] = [[0; grove_count]; 2]
  for at, party in swarm {
    invariant entries[0].eaten + entries[1].eaten == losses[..at].sum()
    invariant every kind: Kind {
      entry = entries[Int(kind)]
      entry.skins.sum() == head_count(swarm[..at], kind)
        and (head_count(swarm, kind) >= 500 or entry.eaten == entry.skins.sum())
    }

    entries[Int(party.kind)].skins[party.grove] += party.size
    entries[Int(party.kind)].eaten += losses[at]
    survivors[Int(party.kind)][party.grove] += party.size - losses[at]
  }

  @hatch(eggs.lay_by_count(survivors))
  entries.filter(entry => entry.size() > 0)
}

// How many the birds eat of each party. This follows `Flock.hunt`, step for step.
fn hunt(swarm: [Party], birds: Flock) -> List<Size> {
  claim result.size == swarm.size and result.sum() <= birds.appetite()
  claim every at, party in swarm {
    if head_count(swarm, party.kind) < 500 { result[at] == party.size }
  }

  sizes = swarm.map(party => party.size)
  usual = take_evenly(sizes, birds.meal(sizes.sum()))
  doomed = Kind.all.filter(
    kind => flock.is_remnant(swarm.filter(party => party.kind == kind).sum(party => party.size))
  )

  if doomed.is_empty() { return usual }
  remnants = swarm.map(party => if doomed.has(party.kind) { party.size } else { 0 })
  caught = List.filled_by(swarm.size, at => if doomed.has(swarm[at].kind) { 0 } else { usual[at] })
  rest = take_evenly(caught, min(caught.sum(), birds.appetite() - remnants.sum()))
  List.filled_by(swarm.size, at => remnants[at] + rest[at])
}

spec fn head_count(swarm: [Party], kind: Kind) -> Int {
  swarm.filter(party => party.kind == kind).sum(party => party.size)
}

// The birds take evenly from the whole swarm, in the order that it came up.
fn take_evenly(sizes: [Size], meal: Size) -> List<Size> {
  require meal <= sizes.sum()
  claim result.size == sizes.size and result.sum() == meal
  claim every at, size in sizes { result[at] <= size }

  whole = sizes.sum()
  var taken = List<Size>(), hunger = 0
  for at, size in sizes {
    invariant 0 <= hunger < max(whole, 1)
      and taken.sum() * whole + hunger == meal * sizes[..at].sum()
    invariant every earlier in 0..at { taken[earlier] <= sizes[earlier] }

    hunger += meal * size
    taken.push(if size == 0 { 0 } else { hunger / whole })
    hunger -= taken[at] * whole
  }

  prove taken.sum() * whole + hunger == meal * whole

  taken
}

fn Sketch.emerge(edit self) -> List<Party> {
  var swarm = List<Party>()
  for grove, edit root in @roots {
    for edit stretch in root {
      brood = stretch.brood else continue
      if brood.summer > @year { continue }
      swarm.push(Party { kind: brood.kind, grove, size: stretch.size })
      stretch.brood = none
    }
  }

  swarm
}

// The hatchlings take the empty burrows in order, with the seventeen-year kind first.
fn Sketch.hatch(edit self, laid: [Eggs; grove_count]) {
  for grove, edit root in @roots {
    room = root.filter(stretch => stretch.brood is none).sum(stretch => stretch.size)
    young = laid[grove].that_fit(room)
    for kind in Kind.all {
      settle(edit root, Brood { kind, summer: @year + kind.pulses }, young.of_kind(kind))
    }
  }
}

fn settle(edit root: List<Stretch>, brood: Brood, hatchlings: Size) {
  if hatchlings == 0 { return }
  var settled = List<Stretch>(), waiting = hatchlings
  for stretch in root {
    taken = if stretch.brood is none { min(waiting, stretch.size) } else { 0 }
    lengthen(edit settled, brood, taken)
    lengthen(edit settled, stretch.brood, stretch.size - taken)
    waiting -= taken
  }

  root = settled
}
