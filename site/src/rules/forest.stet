// Ten groves and their birds, a season at a time. Each season can only follow the one before it, so
// a year has one true spring and one hunt.
import ./eggs { Eggs }
import ./flock { Feast, Flock }
import ./root { Adult, Grove, Kind, Root, grove_count }

pub const burrows_per_root = 10_000

pub type Season = winter | spring | summer | autumn

// How warm each grove's soil gets in one summer, in degrees Celsius.
pub type SoilDegrees = [Int; grove_count]

// The roots' pulses are counted from this year's spring.
const first_spring = 1988

data Thaw { year: Int, grove: Grove }

// `thaws` lists every thaw that there has been. It's only there for the claims, and isn't stored.
pub type Forest {
  pub readonly roots: List<Root>,
  pub readonly flock: Flock = Flock(),
  pub readonly year: Int,
  pub readonly season: Season = :winter,
  pub readonly has_thawed: [Bool; grove_count] = [false; grove_count],
  pub readonly eggs: [Eggs; grove_count] = [Eggs {}; grove_count],
  thaws: ProofOnly<List<Thaw>> = proof_only([]),
} where roots.size == grove_count
  claim every grove in 0..grove_count {
    @roots[grove].grove == grove and @roots[grove].burrows.size == burrows_per_root
  }

  // A root has had one pulse for each spring and each thaw of its own grove, and no others.
  claim every grove in 0..grove_count {
    @roots[grove].pulses
      == springs_so_far(@year, @season) + @thaws.count(thaw => thaw.grove == grove)
  }
  claim every method except [thaw] { @thaws == old @thaws }

  // No grove has thawed twice in one winter.
  claim every later in 0..@thaws.size {
    every earlier in 0..later { @thaws[earlier] != @thaws[later] }
  }
  claim every thaw in @thaws { thaw.year <= @year }
  claim every grove in 0..grove_count {
    @has_thawed[grove] == @thaws.has(Thaw { year: @year, grove })
  }

  // A method stays in its season or moves to the next, so a year has one spring and one hunt.
  claim every method {
    0 <= seasons_so_far(@year, @season) - seasons_so_far(old @year, old @season) <= 1
  }

  // Only the coming of summer takes a nymph from its burrow, or changes the flock or the eggs.
  claim every method except [begin_summer] {
    identical(@flock, old @flock)
      and @eggs == old @eggs
      and every grove in 0..grove_count { root.has_lost_nobody((old @roots)[grove], @roots[grove]) }
  }

spec fn seasons_so_far(year: Int, season: Season) -> Int {
  year * 4 + match season {
    :winter => 0
    :spring => 1
    :summer => 2
    :autumn => 3
  }
}

spec fn springs_so_far(year: Int, season: Season) -> Int {
  year - first_spring + (if season == :winter { 0 } else { 1 })
}

// Brood X lives to the left and Brood XIX to the right, and they overlap in the middle.
const brood_x_sizes: [Size; grove_count] = [
  10_000, 10_000, 10_000, 9000, 7000, 6000, 5000, 3000, 0, 0,
]

// The forest as the year 2000 begins. Brood X hatched in 1987 and Brood XIX in 1998, as the real
// ones did.
pub fn Forest.new() -> Forest {
  roots = List.filled_by(grove_count, grove => {
    var root = Root.new(grove, burrows_per_root)
    _ = root.settle(List.filled(brood_x_sizes[grove], Kind.seventeen))
    for _ in first_spring..1999 { root.pulse() }
    _ = root.settle(List.filled(burrows_per_root, Kind.thirteen))
    root.pulse()
    root
  })

  Forest { roots, year: 2000 }
}

pub fn Forest.population(self) -> Int { @roots.sum(root => root.population()) }

// Eggs are laid as summer begins, and have all hatched or starved by autumn.
pub fn Forest.has_eggs(self) -> Bool { @season == :summer and @eggs.any(laid => laid != Eggs {}) }

// A false spring sends a pulse down one grove's root. It only works in winter, and once in each.
// Returns whether it did.
pub fn Forest.thaw(edit self, grove: Grove) -> Bool {
  claim result == (old @season == :winter and not (old @has_thawed)[grove])
  claim if result {
    root.has_pulsed_once((old @roots)[grove], @roots[grove]) and @has_thawed[grove]
  }

  claim if result { @thaws == old @thaws + [Thaw { year: @year, grove }] }
  claim if not result { identical(self, old self) }
  claim @season == old @season and @year == old @year

  // No cicada hears of a thaw in another grove.
  claim every other in 0..grove_count {
    if other != grove {
      identical(@roots[other], (old @roots)[other])
        and @has_thawed[other] == (old @has_thawed)[other]
    }
  }

  if @season != :winter or @has_thawed[grove] { return false }
  @has_thawed[grove] = true
  @thaws = proof_only(@thaws + [Thaw { year: @year, grove }])
  @roots[grove].pulse()
  true
}

// The true spring sends one pulse down every root.
pub fn Forest.begin_spring(edit self) {
  proved require @season == :winter
  claim @season == :spring and @year == old @year
  claim every grove in 0..grove_count { root.has_pulsed_once((old @roots)[grove], @roots[grove]) }

  for grove in 0..grove_count { @roots[grove].pulse() }
  @season = :spring
}

// The cicadas that are ready come up, the birds eat what they can, and the survivors lay.
pub fn Forest.begin_summer(edit self, soil: SoilDegrees) -> Feast {
  proved require @season == :spring
  claim @season == :summer and @year == old @year
  claim every grove in 0..grove_count {
    root.has_emptied((old @roots)[grove], @roots[grove], soil[grove])
  }

  claim every adult in result.eaten + result.survivors { adult.count >= adult.kind.pulses }

  // Each adult is the very nymph that was ready in its burrow, and no burrow gives two.
  claim every adult in result.eaten + result.survivors {
    root.came_from(adult, (old @roots)[adult.grove], soil[adult.grove])
  }

  claim root.has_no_twins(result.eaten + result.survivors)

  claim result.eaten.size <= (old @flock).appetite()
  claim result.eaten.size <= 9600  // That's all that the largest flock can hold.
  claim result.eaten.size == (old @flock).appetite()
    or result.eaten.size >= result.survivors.size * 7

  // No cicada is lost or made on the way up, so the birds can't get any that aren't counted.
  claim result.eaten.size + result.survivors.size == ready_count(old @roots, soil, grove_count)

  claim @eggs == eggs.lay(result.survivors)

  // No remnant leaves an egg. Only those that came up are counted.
  claim every kind: Kind {
    if flock.count_of(result.eaten + result.survivors, kind) < 500 {
      every laid in @eggs { laid.of_kind(kind) == 0 }
    }
  }

  var adults = List<Adult>()
  for grove in 0..grove_count {
    invariant root.has_no_twins(adults) and every adult in adults { adult.grove < grove }
    invariant every adult in adults {
      root.came_from(adult, (old @roots)[adult.grove], soil[adult.grove])
    }

    invariant adults.size == ready_count(old @roots, soil, grove)

    adults.append(@roots[grove].emerge(soil[grove]))
  }

  feast = @flock.hunt(adults)
  @flock.breed(feast.eaten.size)
  @eggs = eggs.lay(feast.survivors)
  @season = :summer
  feast
}

// How many cicadas are ready to come up in the first few groves.
spec fn ready_count(roots: [Root], soil: SoilDegrees, groves: Int) -> Int {
  require 0 <= groves <= roots.size == grove_count

  range_list(0, groves)
    .sum(grove => roots[grove].burrows.count(burrow => root.is_ready(burrow, soil[grove])))
}

// Whether a root has gained as many of these eggs as it had room for, and no others.
spec fn has_hatched(laid: Eggs, before: Root, after: Root) -> Bool {
  seventeens = root.head_count(after, :seventeen) - root.head_count(before, :seventeen)
  thirteens = root.head_count(after, :thirteen) - root.head_count(before, :thirteen)
  room = before.burrows.count(burrow => burrow is none)
  seventeens <= laid.seventeen
    and thirteens <= laid.thirteen
    and seventeens + thirteens == min(laid.seventeen + laid.thirteen, room)
}

// The eggs hatch. Returns how many of the young find a place on a root.
pub fn Forest.begin_autumn(edit self) -> Int {
  proved require @season == :summer
  claim @season == :autumn and @year == old @year
  claim every grove in 0..grove_count {
    root.has_only_gained_hatchlings((old @roots)[grove], @roots[grove])
  }

  claim every grove in 0..grove_count {
    has_hatched((old @eggs)[grove], (old @roots)[grove], @roots[grove])
  }

  var settled = 0
  for grove in 0..grove_count {
    room = @roots[grove].burrows.size - @roots[grove].population()
    settled += @roots[grove].settle(@eggs[grove].hatch(room))
  }

  @season = :autumn
  settled
}

// A new year begins, and the roots are still.
pub fn Forest.begin_winter(edit self) {
  proved require @season == :autumn
  claim @season == :winter and @year == old @year + 1
  claim identical(@roots, old @roots)
  claim not @has_thawed.has(true)

  @year += 1
  @has_thawed = [false; grove_count]
  @season = :winter
}
