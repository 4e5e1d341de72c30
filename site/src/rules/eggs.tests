import ./flock { Flock }

fn survivors_from(grove: Grove) -> List<Adult> {
  List.filled_by(80, burrow => Adult { kind: :thirteen, count: 13, grove, burrow })
}

test "most survivors lay at home, and the rest next door" {
  expect lay(survivors_from(4)).map(eggs => eggs.thirteen) == [0, 0, 0, 30, 180, 30, 0, 0, 0, 0]
}

test "nobody flies out of the forest" {
  expect lay(survivors_from(9)).map(eggs => eggs.thirteen) == [0, 0, 0, 0, 0, 0, 0, 0, 30, 210]
}

test "the survivors of a small brood lay mostly at home too" {
  brood = List.filled_by(640, burrow => Adult { kind: :thirteen, count: 13, grove: 4, burrow })
  expect lay(Flock().hunt(brood).survivors).map(eggs => eggs.thirteen)
    == [0, 0, 0, 30, 180, 30, 0, 0, 0, 0]
}

test "two kinds share a crowded root fairly" {
  hatchlings = Eggs { seventeen: 300, thirteen: 100 }.hatch(40)
  expect (hatchlings.size, hatchlings.count(kind => kind == :seventeen)) == (40, 30)
}

test "spare room hatches no more than was laid" {
  expect Eggs { seventeen: 2, thirteen: 1 }.hatch(40) == [Kind.seventeen, :seventeen, :thirteen]
}
