// What each brood did in the summer that it came up.
import ./broods { Brood }
import ./flock { Feast }
import ./root { Adult, Kind, grove_count }

// `skins` is how many came up in each grove, since each leaves its skin there.
pub data Emergence { brood: Brood, skins: [Size; grove_count], eaten: Size }

pub fn Emergence.size(self) -> Int { @skins.sum() }

// Every skin is put down to the grove that it came up in, and every meal to its own brood.
fn Emergence.of(brood: Brood, feast: Feast) -> Emergence {
  claim result.brood == brood
  claim result.eaten == feast.eaten.count(adult => adult.kind == brood.kind)
  claim every grove in 0..grove_count {
    result.skins[grove] == (feast.eaten + feast.survivors).count(
      adult => adult.kind == brood.kind and adult.grove == grove
    )
  }

  var skins: [Size; grove_count] = [0; grove_count]
  add_skins(edit skins, feast.eaten, brood.kind)
  add_skins(edit skins, feast.survivors, brood.kind)
  Emergence { brood, skins, eaten: feast.eaten.count(adult => adult.kind == brood.kind) }
}

fn add_skins(edit skins: [Size; grove_count], adults: [Adult], kind: Kind) {
  claim every grove in 0..grove_count {
    skins[grove]
      == (old skins)[grove] + adults.count(adult => adult.kind == kind and adult.grove == grove)
  }

  for adult in adults {
    if adult.kind == kind { skins[adult.grove] += 1 }
  }
}

// A summer has two emergences if both kinds came up in it.
pub fn emergences(summer: Int, feast: Feast) -> List<Emergence> {
  Kind.all
    .map(kind => Emergence.of(Brood { kind, summer }, feast))
    .filter(entry => entry.size() > 0)
}

pub table Cause | label: Str {
  brush         | "Your thaw"
  freak_thaw    | "Freak thaw"
  cold_summer   | "Cold summer"
}

// A year that had a thaw, or a cold summer that kept anyone down.
pub data Upset { year: Int, cause: Cause }
