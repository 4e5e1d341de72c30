import ./forest { live_a_year }

fn describe(forest: Forest) -> List<Text> {
  forecast(census(forest)).map(entry => "{entry.brood.name()} {entry.brood.summer} {entry.size}")
}

test "broods have the numbers that the real ones do" {
  expect Brood { kind: :seventeen, summer: 2021 }.name() == "Brood X"
  expect Brood { kind: :seventeen, summer: 2025 }.name() == "Brood XIV"
  expect Brood { kind: :thirteen, summer: 2024 }.name() == "Brood XIX"
  expect Brood { kind: :thirteen, summer: 2022 }.name() == "Brood XXX"
}

test "a thaw moves a grove's cicadas to the broods of a year sooner" {
  var forest = Forest()
  expect describe(forest) == ["Brood X 2004 60000", "Brood XIX 2011 40000"]
  _ = forest.thaw(4)
  expect describe(forest)
    == ["Brood IX 2003 7000", "Brood X 2004 53000", "Brood XVIII 2010 3000", "Brood XIX 2011 37000"]
}

test "thawing the groves that were left behind joins the broods again" {
  var forest = Forest()
  for grove in 0..5 { _ = forest.thaw(grove) }
  _ = live_a_year(edit forest)
  for grove in 5..10 { _ = forest.thaw(grove) }
  expect describe(forest) == ["Brood IX 2003 60000", "Brood XVIII 2010 40000"]
}

test "the forecast is the same in every season of a quiet year" {
  var forest = Forest()
  expected = describe(forest)
  forest.begin_spring()
  expect describe(forest) == expected
  _ = forest.begin_summer([20; 10])
  expect describe(forest) == expected
  _ = forest.begin_autumn()
  expect describe(forest) == expected
}

// In each of the first few winters, one grove thaws. That's enough to finish some counts early.
test "the forecast comes true after any thaws" (thaws: [Grove; 4]) {
  var forest = Forest()
  for grove in thaws {
    _ = forest.thaw(grove)
    _ = forest.thaw(0)
    due = forecast(census(forest)).filter(entry => entry.brood.summer == forest.year)
    feast = live_a_year(edit forest)
    expect feast.eaten.size + feast.survivors.size == due.sum(entry => entry.size)
  }
}
