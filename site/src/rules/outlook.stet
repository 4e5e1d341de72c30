// What will happen to the forest if it's left alone. It's worked out from the forest and nothing
// else, so it knows of no weather that hasn't happened.
import ./almanac { Emergence }
import ./broods { Brood }
import ./forest { Forest }
import ./root { Kind }
import ./sketch { Sketch }

pub const years_ahead = 300

// `brood` is a living brood's present generation, and `next_size` is how many will next come up.
// `dies_out` is its last summer, or none if it lasts.
pub data Fate { brood: Brood, next_size: Int, dies_out: Int? }

// `emergences` are those still to come, from the soonest. `fates` is in the order of the broods'
// numbers.
pub data Outlook { emergences: List<Emergence> = [], fates: List<Fate> = [] }

pub fn Outlook.of(forest: Forest) -> Outlook {
  claim every entry in result.emergences { forest.year <= entry.brood.summer <= forest.year + 300 }

  var sketch = Sketch.of(forest), emergences = List<Emergence>()
  living = broods.one_of_each(sketch.underground() + up_in_the_trees(forest))
  while sketch.year < forest.year + years_ahead { emergences.append(sketch.live_a_year()) }
  lasting = sketch.underground()
  Outlook { emergences, fates: living.map(brood => Fate.of(brood, emergences, lasting)) }
}

// These live on in their eggs, though those may all starve in the autumn.
fn up_in_the_trees(forest: Forest) -> List<Brood> {
  if forest.season != :summer { return [] }
  Kind.all
    .filter(kind => forest.eggs.any(laid => laid.of_kind(kind) > 0))
    .map(kind => Brood { kind, summer: forest.year })
}

fn Fate.of(brood: Brood, emergences: [Emergence], lasting: [Brood]) -> Fate {
  own = emergences.filter(entry => entry.brood.number() == brood.number())
  lasts = lasting.any(other => other.number() == brood.number())

  // Only a brood whose eggs are all about to starve never comes up again.
  next_size = own.first().map(entry => entry.size()) else 0
  last_summer = own.last()?.brood.summer else brood.summer
  Fate { brood, next_size, dies_out: if lasts { none } else { last_summer } }
}

pub fn Outlook.fate_of(self, brood: Brood) -> Fate? {
  @fates.first_where(fate => fate.brood.number() == brood.number())
}

// Of the broods that will die out, the one that's largest when it next comes up.
pub fn Outlook.greatest_loss(self) -> Fate? {
  claim (result is none) == @fates.all(fate => fate.dies_out is none)
  claim if result is some(named) {
    named.dies_out is not none and @fates.has(named) and every fate in @fates {
      fate.dies_out is none
        or fate.next_size < named.next_size
        or (fate.next_size == named.next_size and fate.brood.number() >= named.brood.number())
    }
  }

  @fates
    .filter(fate => fate.dies_out is not none)
    .min_by(fate => (-fate.next_size, fate.brood.number()))
}
