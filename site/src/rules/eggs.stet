// The eggs that wait in a grove's twigs from summer until autumn.
import ./root { Adult, Grove, Kind, grove_count }

const eggs_per_survivor = 3

// Out of each this many survivors, one flies to the grove on the left and one to the right.
const one_wanderer_in = 8

pub data Eggs { seventeen: Size = 0, thirteen: Size = 0 }

// The grove that an adult sings and lays in.
pub fn nesting_grove(adult: Adult) -> Grove {
  claim (result - adult.grove).abs() <= 1

  step = match adult.burrow % one_wanderer_in {
    0 => -1
    1 => 1
    else => 0
  }

  Grove.of(adult.grove + step) else adult.grove
}

// How many of these adults are of this kind, and came up in this grove.
spec fn natives(adults: [Adult], kind: Kind, grove: Int) -> Int {
  adults.count(adult => adult.kind == kind and adult.grove == grove)
}

// Whether a grove has the eggs of three quarters of its own survivors and an eighth of each
// neighbor's, and none from farther off.
spec fn is_fair_share(eggs: Int, survivors: [Adult], kind: Kind, grove: Int) -> Bool {
  (left, own, right) = (
    natives(survivors, kind, grove - 1),
    natives(survivors, kind, grove),
    natives(survivors, kind, grove + 1),
  )
  own - own / 4 + left / 8 + right / 8 <= eggs / 3 <= own + left + right
}

// Returns the eggs that each grove gets.
pub fn lay(survivors: [Adult]) -> [Eggs; grove_count] {
  // Each survivor leaves three eggs of its own kind.
  claim result.sum(eggs => eggs.seventeen) == survivors.count(adult => adult.kind == :seventeen) * 3
  claim result.sum(eggs => eggs.thirteen) == survivors.count(adult => adult.kind == :thirteen) * 3

  // Whichever cicadas the birds have spared, most lay at home and some to each side.
  claim every grove, eggs in result {
    is_fair_share(eggs.seventeen, survivors, :seventeen, grove)
      and is_fair_share(eggs.thirteen, survivors, :thirteen, grove)
  }

  var laid = [Eggs {}; grove_count]
  for adult in survivors {
    edit eggs = laid[nesting_grove(adult)]
    match adult.kind {
      :seventeen => eggs.seventeen += eggs_per_survivor
      :thirteen => eggs.thirteen += eggs_per_survivor
    }
  }

  laid
}

// If there isn't room for them all, the two kinds share it in proportion to their eggs.
pub fn Eggs.hatch(self, room: Size) -> List<Kind> {
  claim result.size == min(@seventeen + @thirteen, room)

  // Nothing hatches that wasn't laid.
  claim result.count(kind => kind == :seventeen) <= @seventeen
  claim result.count(kind => kind == :thirteen) <= @thirteen

  total = @seventeen + @thirteen
  if total == 0 { return [] }
  hatching = min(total, room)
  seventeens = hatching * @seventeen / total
  List.filled(seventeens, Kind.seventeen) + List.filled(hatching - seventeens, Kind.thirteen)
}
