// The eggs that wait in a grove's twigs from summer until autumn.
import ./root { Adult, Grove, Kind, grove_count }

const eggs_per_survivor = 3

pub data Eggs { seventeen: Size = 0, thirteen: Size = 0 }

pub fn Eggs.of_kind(self, kind: Kind) -> Size {
  if kind == :seventeen { @seventeen } else { @thirteen }
}

// How many adults of each kind, from each grove, have been given a nest so far.
pub type Nesting { turns: [[Size; grove_count]; 2] = [[0; grove_count]; 2] }

pub fn Nesting.new() -> Nesting { Nesting {} }

// The grove that an adult sings and lays in. Every fourth of its kind and grove flies next door, to
// the left and right by turns, unless that would be out of the forest.
pub fn Nesting.choose_grove(edit self, adult: Adult) -> Grove {
  claim (result - adult.grove).abs() <= 1
  claim every grove in 0..grove_count {
    nesters(@turns[Int(adult.kind)], grove)
      == nesters((old @turns)[Int(adult.kind)], grove) + (if grove == result { 1 } else { 0 })
  }

  edit turn = @turns[Int(adult.kind)][adult.grove]
  turn += 1
  step = match turn % 8 {
    4 => -1
    0 => 1
    else => 0
  }

  Grove.of(adult.grove + step) else adult.grove
}

// How many of one kind have nested in a grove, once this many have had their turn in each.
spec fn nesters(turns: [Size; grove_count], grove: Grove) -> Int {
  from_left = if grove == 0 { flown_left(turns[grove]) } else { flown_right(turns[grove - 1]) }
  from_right = if grove == grove_count - 1 {
    flown_right(turns[grove])
  } else {
    flown_left(turns[grove + 1])
  }

  turns[grove] - flown_left(turns[grove]) - flown_right(turns[grove]) + from_left + from_right
}

spec fn flown_left(turns: Int) -> Int { (turns + 4) / 8 }
spec fn flown_right(turns: Int) -> Int { turns / 8 }

// How many of these adults are of this kind, and came up in this grove.
spec fn natives(adults: [Adult], kind: Kind, grove: Int) -> Int {
  adults.count(adult => adult.kind == kind and adult.grove == grove)
}

// Whether a grove has the eggs of three quarters of its own survivors and an eighth of each
// neighbor's, and no more than those three groves' survivors laid.
spec fn is_fair_share(eggs: Int, survivors: [Adult], kind: Kind, grove: Int) -> Bool {
  (left, own, right) = (
    natives(survivors, kind, grove - 1),
    natives(survivors, kind, grove),
    natives(survivors, kind, grove + 1),
  )
  own - own / 4 + left / 8 + right / 8 <= eggs / 3 <= own + left + right
}

// Returns the eggs that each grove gets.
pub fn lay(survivors: [Adult]) -> [Eggs; grove_count] {
  // Each survivor leaves three eggs of its own kind.
  claim result.sum(eggs => eggs.seventeen) == survivors.count(adult => adult.kind == :seventeen) * 3
  claim result.sum(eggs => eggs.thirteen) == survivors.count(adult => adult.kind == :thirteen) * 3

  // Whichever cicadas the birds have spared, most lay at home and some to each side.
  claim every grove, eggs in result {
    is_fair_share(eggs.seventeen, survivors, :seventeen, grove)
      and is_fair_share(eggs.thirteen, survivors, :thirteen, grove)
  }

  var laid = [Eggs {}; grove_count], nesting = Nesting()
  for at, adult in survivors {
    invariant every grove in 0..grove_count {
      nesting.turns[0][grove] == natives(survivors[..at], :seventeen, grove)
        and nesting.turns[1][grove] == natives(survivors[..at], :thirteen, grove)
    }

    invariant every grove in 0..grove_count {
      laid[grove].seventeen == nesters(nesting.turns[0], grove) * 3
        and laid[grove].thirteen == nesters(nesting.turns[1], grove) * 3
    }

    edit eggs = laid[nesting.choose_grove(adult)]
    match adult.kind {
      :seventeen => eggs.seventeen += eggs_per_survivor
      :thirteen => eggs.thirteen += eggs_per_survivor
    }
  }

  laid
}

// The same as `lay`, given just how many of each kind have survived in each grove.
pub fn lay_by_count(survivors: [[Size; grove_count]; 2]) -> [Eggs; grove_count] {
  var laid = [Eggs {}; grove_count]
  for grove in 0..grove_count {
    laid[grove] = Eggs {
      seventeen: count_nesters(survivors[0], grove) * eggs_per_survivor,
      thirteen: count_nesters(survivors[1], grove) * eggs_per_survivor,
    }
  }

  laid
}

fn count_nesters(survivors: [Size; grove_count], grove: Grove) -> Int {
  claim result == nesters(survivors, grove)

  var count = survivors[grove] - survivors[grove] / 4
  for from, size in survivors {
    if max(from - 1, 0) == grove { count += (size + 4) / 8 }
    if min(from + 1, grove_count - 1) == grove { count += size / 8 }
  }

  count
}

// If there isn't room for them all, the two kinds share it in proportion to their eggs.
pub fn Eggs.that_fit(self, room: Size) -> Eggs {
  total = @seventeen + @thirteen
  if total == 0 { return Eggs {} }
  hatching = min(total, room)
  seventeens = hatching * @seventeen / total
  Eggs { seventeen: seventeens, thirteen: hatching - seventeens }
}

pub fn Eggs.hatch(self, room: Size) -> List<Kind> {
  claim result.size == min(@seventeen + @thirteen, room)

  // Nothing hatches that wasn't laid.
  claim result.count(kind => kind == :seventeen) <= @seventeen
  claim result.count(kind => kind == :thirteen) <= @thirteen

  young = @that_fit(room)
  List.filled(young.seventeen, Kind.seventeen) + List.filled(young.thirteen, Kind.thirteen)
}
