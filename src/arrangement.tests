import ./testing/samples {
  acid, baking, cumin, flour, names_on, pepper, salt, sample, spices, spot, sugar,
}

test "positions are counted from the left, starting at one" {
  expect sample().at(spot(spices, 1)) == pepper and sample().at(spot(spices, 3)) == salt
  expect sample().at(spot(spices, each(-1, 0, 5))) is none
  expect sample().find(acid.id)?.spot == spot(baking, 2)
}

test "a moved container ends up at the position given, whichever way it goes" {
  var arrangement = sample()
  arrangement.place(pepper, spot(spices, 3))
  expect names_on(arrangement, spices) == "cumin, salt, pepper, sugar"
  arrangement.place(sugar, spot(spices, 1))
  expect names_on(arrangement, spices) == "sugar, cumin, salt, pepper"
  arrangement.place(cumin, spot(baking, 3))
  expect names_on(arrangement, spices) == "sugar, salt, pepper"
  expect names_on(arrangement, baking) == "flour, citric acid, cumin"
}

test "a row has one more spot for a newcomer than for one of its own containers" {
  expect sample().has_spot_for(flour.id, spot(spices, 5))
  expect not sample().has_spot_for(salt.id, spot(spices, each(0, 5)))
  expect not sample().has_spot_for(salt.id, spot(3, 1))
}
