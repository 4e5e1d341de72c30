// The forest's birds. They eat all of a remnant and most of a small brood, and are full long before
// a large one is gone.
import ./root { Adult, Kind }

pub const cicadas_per_bird = 150
pub const usual_birds = 40
pub const most_birds = 64

// One cicada in this many is never found, however hungry the birds are, unless it's of a remnant.
const one_hidden_in = 8

// A brood is a remnant if fewer than this many of it come up, in all the groves together.
const smallest_brood = 500

// A flock gains a bird for each this many cicadas that it eats.
const cicadas_per_chick = 300

// This many of the extra birds move away each year.
const yearly_departures = 5

pub type BirdCount = Int where usual_birds <= it <= most_birds
pub type Flock { pub readonly birds: BirdCount = usual_birds }

// What became of the cicadas that came up in one summer.
pub data Feast { eaten: List<Adult>, survivors: List<Adult> }

pub fn Flock.new() -> Flock { Flock {} }

// The most that all the birds can eat between them in one summer.
pub fn Flock.appetite(self) -> Size {
  claim result == @birds * 150

  @birds * cicadas_per_bird
}

pub fn is_remnant(came_up: Int) -> Bool { 0 < came_up < smallest_brood }

// How many the birds catch when this many come up, before they go back for the rest of a remnant.
pub fn Flock.meal(self, came_up: Size) -> Size {
  min(@appetite(), came_up - came_up / one_hidden_in)
}

pub fn Flock.hunt(self, adults: [Adult]) -> Feast {
  claim result.eaten.size <= @appetite()
  claim is_permutation(result.eaten + result.survivors, adults)

  // Either the birds are full, or they've eaten at least seven in every eight.
  claim result.eaten.size == @appetite() or result.eaten.size * 8 >= adults.size * 7

  // Nobody of a remnant survives.
  claim every kind: Kind {
    if count_of(adults, kind) < 500 { count_of(result.survivors, kind) == 0 }
  }

  // A larger brood loses its even share of the usual meal, or else all that there's room for beside
  // a remnant. So a remnant never costs it more.
  claim every kind: Kind {
    others = adults.size - count_of(adults, kind)
    room = @appetite() - (if others < 500 { others } else { 0 })
    meal = min(@appetite(), adults.size - adults.size / 8)
    if count_of(adults, kind) >= 500 {
      count_of(result.eaten, kind) == min(even_share(adults, meal, kind, adults.size), room)
    }
  }

  usual = take_evenly(adults, @meal(adults.size))

  // All of one kind that come up in a summer are one brood.
  doomed = Kind.all.filter(kind => is_remnant(adults.count(adult => adult.kind == kind)))
  if doomed.is_empty() { return usual }
  remnants = adults.filter(adult => doomed.has(adult.kind))
  caught = usual.eaten.filter(adult => not doomed.has(adult.kind))
  missed = usual.survivors.filter(adult => not doomed.has(adult.kind))

  // The remnants are eaten first, so a larger brood is let off any that the birds have no room for.
  rest = take_evenly(caught, min(caught.size, @appetite() - remnants.size))

  // These steps follow each kind's head count through the lists above.
  prove every kind: Kind { doomed.has(kind) == (0 < count_of(adults, kind) < 500) }
  prove every kind: Kind {
    count_of(usual.eaten, kind) + count_of(usual.survivors, kind) == count_of(adults, kind)
  }

  prove every kind: Kind {
    count_of(remnants, kind) == (if doomed.has(kind) { count_of(adults, kind) } else { 0 })
  }

  prove every kind: Kind {
    count_of(caught, kind) == (if doomed.has(kind) { 0 } else { count_of(usual.eaten, kind) })
  }

  prove every kind: Kind {
    count_of(missed, kind) == (if doomed.has(kind) { 0 } else { count_of(usual.survivors, kind) })
  }

  prove every kind: Kind {
    count_of(rest.eaten, kind) + count_of(rest.survivors, kind) == count_of(caught, kind)
  }

  Feast { eaten: remnants + rest.eaten, survivors: missed + rest.survivors }
}

pub spec fn count_of(adults: [Adult], kind: Kind) -> Int {
  adults.count(adult => adult.kind == kind)
}

// How many of one kind are eaten among the first few, if a meal is spaced evenly along the swarm.
spec fn even_share(adults: [Adult], meal: Int, kind: Kind, first: Int) -> Int {
  require 0 <= first <= adults.size

  range_list(0, first).count(
    at => adults[at].kind == kind and meal * (at + 1) / adults.size > meal * at / adults.size
  )
}

// The birds take evenly from the whole swarm, so no grove or brood pays more than its share.
fn take_evenly(adults: [Adult], meal: Size) -> Feast {
  require meal <= adults.size
  claim result.eaten.size == meal
  claim is_permutation(result.eaten + result.survivors, adults)
  claim every kind: Kind {
    count_of(result.eaten, kind) == even_share(adults, meal, kind, adults.size)
  }

  var eaten = List<Adult>(), survivors = List<Adult>(), hunger = 0
  for at, adult in adults {
    invariant 0 <= hunger < max(adults.size, 1) and eaten.size * adults.size + hunger == meal * at
    invariant every kind: Kind { count_of(eaten, kind) == even_share(adults, meal, kind, at) }

    hunger += meal
    if hunger >= adults.size {
      hunger -= adults.size
      eaten.push(adult)
    } else {
      survivors.push(adult)
    }
  }

  Feast { eaten, survivors }
}

// A feast raises chicks, so a brood that follows close behind another meets more birds.
pub fn Flock.breed(edit self, eaten: Size) {
  birds = @birds + eaten / cicadas_per_chick - yearly_departures
  @birds = birds.clamp(usual_birds, most_birds)
}
