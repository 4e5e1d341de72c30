// What each brood did in the summer that it came up.
import ./broods { Brood }
import ./flock { Feast }
import ./root { Kind, grove_count }

// `skins` is how many came up in each grove, since each leaves its skin there.
pub data Emergence { brood: Brood, skins: [Size; grove_count], eaten: Size }

pub fn Emergence.size(self) -> Int { @skins.sum() }

// A summer has two emergences if both kinds came up in it.
pub fn emergences(summer: Int, feast: Feast) -> List<Emergence> {
  adults = feast.eaten + feast.survivors
  var found = List<Emergence>()
  for kind in Kind.all {
    var skins: [Size; grove_count] = [0; grove_count]
    for adult in adults {
      if adult.kind == kind { skins[adult.grove] += 1 }
    }

    eaten = feast.eaten.count(adult => adult.kind == kind)
    if skins.sum() > 0 {
      found.push(Emergence { brood: Brood { kind, summer }, skins, eaten })
    }
  }

  found
}
