import ./root { Grove }

fn adults(kind: Kind, grove: Grove, size: Size) -> List<Adult> {
  List.filled_by(size, burrow => Adult { kind, count: kind.pulses, grove, burrow })
}

test "two kinds that come up together each get their own skins and losses" {
  feast = Feast {
    eaten: adults(:thirteen, 9, 4) + adults(:seventeen, 2, 1),
    survivors: adults(:seventeen, 3, 5) + adults(:thirteen, 2, 2),
  }

  expect emergences(2089, feast) == [
    Emergence {
      brood: Brood { kind: :seventeen, summer: 2089 },
      skins: [0, 0, 1, 5, 0, 0, 0, 0, 0, 0],
      eaten: 1,
    },
    Emergence {
      brood: Brood { kind: :thirteen, summer: 2089 },
      skins: [0, 0, 2, 0, 0, 0, 0, 0, 0, 4],
      eaten: 4,
    },
  ]
}

test "a lone cicada that's eaten is recorded, and a kind that stayed down isn't" {
  found = emergences(2076, Feast { eaten: adults(:thirteen, 0, 1), survivors: [] })
  expect found.map(entry => (entry.brood.kind, entry.size(), entry.eaten))
    == [(Kind.thirteen, 1, 1)]
  expect emergences(2077, Feast { eaten: [], survivors: [] }).is_empty()
}
