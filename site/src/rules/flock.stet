// The forest's birds. They eat most of a small brood, and are full long before a large one is gone.
import ./root { Adult }

pub const cicadas_per_bird = 150
pub const usual_birds = 40
pub const most_birds = 64

// One cicada in this many is never found, however hungry the birds are.
const one_hidden_in = 8

// A flock gains a bird for each this many cicadas that it eats.
const cicadas_per_chick = 300

// This many of the extra birds move away each year.
const yearly_departures = 5

pub type BirdCount = Int where usual_birds <= it <= most_birds
pub type Flock { pub readonly birds: BirdCount = usual_birds }

// What became of the cicadas that came up in one summer.
pub data Feast { eaten: List<Adult>, survivors: List<Adult> }

pub fn Flock.new() -> Flock { Flock {} }

// The most that all the birds can eat between them in one summer.
pub fn Flock.appetite(self) -> Size {
  claim result == @birds * 150

  @birds * cicadas_per_bird
}

// How many the birds eat when this many come up.
pub fn Flock.meal(self, came_up: Size) -> Size {
  min(@appetite(), came_up - came_up / one_hidden_in)
}

pub fn Flock.hunt(self, adults: [Adult]) -> Feast {
  claim result.eaten.size <= @appetite()
  claim is_permutation(result.eaten + result.survivors, adults)

  // Either the birds are full, or they've eaten at least seven in every eight.
  claim result.eaten.size == @appetite() or result.eaten.size * 8 >= adults.size * 7

  take_evenly(adults, @meal(adults.size))
}

// The birds take evenly from the whole swarm, so no grove or brood pays more than its share.
fn take_evenly(adults: [Adult], meal: Size) -> Feast {
  require meal <= adults.size
  claim result.eaten.size == meal
  claim is_permutation(result.eaten + result.survivors, adults)

  var eaten = List<Adult>(), survivors = List<Adult>(), hunger = 0
  for at, adult in adults {
    invariant 0 <= hunger < max(adults.size, 1) and eaten.size * adults.size + hunger == meal * at

    hunger += meal
    if hunger >= adults.size {
      hunger -= adults.size
      eaten.push(adult)
    } else {
      survivors.push(adult)
    }
  }

  Feast { eaten, survivors }
}

// A feast raises chicks, so a brood that follows close behind another meets more birds.
pub fn Flock.breed(edit self, eaten: Size) {
  birds = @birds + eaten / cicadas_per_chick - yearly_departures
  @birds = birds.clamp(usual_birds, most_birds)
}
