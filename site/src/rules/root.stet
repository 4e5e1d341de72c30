// One grove's root, and the young cicadas that feed on it. Other modules can only change a Root
// through these methods, so the rules here hold whatever they do.

pub const grove_count = 10
pub type Grove = Int where 0 <= it < grove_count

// Soil feels warm from this many degrees Celsius.
pub const warm_degrees = 18

// `pulses` is the number that a cicada of this kind counts to.
pub table Kind | pulses: Int {
  seventeen    | 17
  thirteen     | 13
}

// `missed` is how many pulses had already run through the root when the nymph arrived. The nymph
// never looks at it. It's only there so that a claim can say what the count has to be.
pub data Nymph { kind: Kind, count: Size, missed: Size }

// A cicada that has left the ground, and the burrow that it came from.
pub data Adult { kind: Kind, count: Size, grove: Grove, burrow: Size }

pub type Root {
  pub readonly grove: Grove,
  pub readonly burrows: List<Nymph?>,
  pub readonly pulses: Size = 0,
}
  // Each nymph has counted every pulse in this root since it arrived, once, and nothing else.
  claim every burrow in @burrows {
    if burrow is some(nymph) { nymph.count == @pulses - nymph.missed }
  }

  // No method rewrites a nymph's past, so `missed` can't be used to hide a wrong count.
  claim every method { keeps_faith(old self, self) }

// Whether each nymph of `before` has counted just the pulses since then, or has left with its count
// complete, and any newcomer has yet to count anything.
spec fn keeps_faith(before: Root, after: Root) -> Bool {
  after.grove == before.grove
    and after.pulses >= before.pulses
    and after.burrows.size == before.burrows.size
    and every at, burrow in before.burrows {
      match (burrow, after.burrows[at]) {
        (some(was), some(now)) => now.kind == was.kind and now.missed == was.missed
        (some(was), none) => is_complete(was.kind, was.count)
        (none, some(now)) => now.count == 0
        (none, none) => true
      }
    }
}

// Whether every nymph of `before` is still in its burrow.
pub spec fn has_lost_nobody(before: Root, after: Root) -> Bool {
  after.burrows.size == before.burrows.size and every at, burrow in before.burrows {
    if burrow is some(was) {
      after.burrows[at]?.kind == was.kind and after.burrows[at]?.missed == was.missed
    }
  }
}

// The numbers are written out again, so that a slip in Kind's table would break a claim.
pub spec fn is_complete(kind: Kind, count: Int) -> Bool {
  count >= (if kind == :seventeen { 17 } else { 13 })
}

pub fn Root.new(grove: Grove, burrow_count: Size) -> Root {
  claim result.burrows.size == burrow_count and result.population() == 0
  claim result.grove == grove and result.pulses == 0

  Root { grove, burrows: List.filled(burrow_count, none) }
}

pub fn Root.population(self) -> Size { @burrows.count(burrow => burrow is not none) }

// Whether `after` is `before` with one more pulse, which each nymph has counted once.
pub spec fn has_pulsed_once(before: Root, after: Root) -> Bool {
  after.pulses == before.pulses + 1
    and after.burrows.size == before.burrows.size
    and every at, burrow in before.burrows { has_counted_one(burrow, after.burrows[at]) }
}

spec fn has_counted_one(before: Nymph?, after: Nymph?) -> Bool {
  was = before else return after is none
  now = after else return false
  now.count == was.count + 1 and now.kind == was.kind and now.missed == was.missed
}

// Sap runs down the root. A nymph can't tell a real spring from a false one.
pub fn Root.pulse(edit self) {
  claim has_pulsed_once(old self, self)

  @pulses += 1
  for edit burrow in @burrows {
    if edit burrow is some(nymph) { nymph.count += 1 }
  }
}

// Whether this burrow has a nymph whose count is complete, in soil that feels warm.
pub spec fn is_ready(burrow: Nymph?, soil_degrees: Int) -> Bool {
  nymph = burrow else return false
  soil_degrees >= 18 and is_complete(nymph.kind, nymph.count)
}

// Whether the nymphs that were ready have left `before`, and all the others are as they were.
pub spec fn has_emptied(before: Root, after: Root, soil_degrees: Int) -> Bool {
  after.pulses == before.pulses
    and after.burrows.size == before.burrows.size
    and every at, burrow in before.burrows {
      after.burrows[at] == (if is_ready(burrow, soil_degrees) { none } else { burrow })
    }
}

// Whether this adult is the nymph that was ready in its burrow of this root.
pub spec fn came_from(adult: Adult, root: Root, soil_degrees: Int) -> Bool {
  burrow = root.burrows.get(adult.burrow) else return false
  nymph = burrow else return false
  adult.grove == root.grove
    and adult.kind == nymph.kind
    and adult.count == nymph.count
    and is_ready(burrow, soil_degrees)
}

// Whether no cicada is listed twice.
pub spec fn has_no_twins(adults: [Adult]) -> Bool {
  every adult: Adult { adults.count(other => other == adult) <= 1 }
}

// Returns the cicadas that come up when the soil is at this temperature.
pub fn Root.emerge(edit self, soil_degrees: Int) -> List<Adult> {
  claim has_emptied(old self, self, soil_degrees)
  claim result.size == (old @burrows).count(burrow => is_ready(burrow, soil_degrees))
  claim every adult in result { adult.count >= adult.kind.pulses }
  claim every adult in result { came_from(adult, old self, soil_degrees) }
  claim has_no_twins(result)

  var adults = List<Adult>()
  if soil_degrees < warm_degrees { return adults }
  for at in 0..@burrows.size {
    invariant has_no_twins(adults) and every adult in adults { adult.burrow < at }

    nymph = @burrows[at] else continue
    if nymph.count < nymph.kind.pulses { continue }
    adults.push(Adult { kind: nymph.kind, count: nymph.count, grove: @grove, burrow: at })
    @burrows[at] = none
  }

  adults
}

// Whether every nymph of `before` is as it was, and any newcomer has yet to count anything.
pub spec fn has_only_gained_hatchlings(before: Root, after: Root) -> Bool {
  after.pulses == before.pulses
    and after.burrows.size == before.burrows.size
    and every at, burrow in after.burrows {
      burrow == before.burrows[at] or (before.burrows[at] is none and burrow?.count == 0)
    }
}

pub spec fn head_count(root: Root, kind: Kind) -> Int {
  root.burrows.count(burrow => burrow?.kind == kind)
}

// The hatchlings take the empty burrows in order, and any that find no room starve. Returns how
// many have settled.
pub fn Root.settle(edit self, hatchlings: [Kind]) -> Size {
  claim has_only_gained_hatchlings(old self, self)
  claim result == min(hatchlings.size, (old @burrows).count(burrow => burrow is none))
  claim every kind: Kind {
    head_count(self, kind)
      == head_count(old self, kind) + hatchlings[..result].count(young => young == kind)
  }

  var settled = 0
  for at in 0..@burrows.size {
    if settled < hatchlings.size and @burrows[at] is none {
      @burrows[at] = Nymph { kind: hatchlings[settled], count: 0, missed: @pulses }
      settled += 1
    }
  }

  settled
}
