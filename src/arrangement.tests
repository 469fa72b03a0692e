pub const spices = 1
pub const baking = 2

pub fn jar(id: Int, name: ContainerName, feel: Feel? = none) -> Container {
  Container { id, name, feel: feel else :group(id) }
}

// Salt, sugar and citric acid feel alike.
pub const pepper = jar(11, "pepper")
pub const cumin = jar(12, "cumin")
pub const salt = jar(13, "salt", :group(13))
pub const sugar = jar(14, "sugar", :group(13))
pub const flour = jar(21, "flour")
pub const acid = jar(22, "citric acid", :group(13))

pub fn sample() -> Arrangement {
  var arrangement = Arrangement {}
  arrangement.shelves[spices] = Shelf {
    name: "Spice shelf",
    containers: [pepper, cumin, salt, sugar],
  }

  arrangement.shelves[baking] = Shelf { name: "Baking shelf", containers: [flour, acid] }
  arrangement
}

pub fn spot(shelf_id: Int, position: Int) -> Spot { Spot { shelf_id, position } }

pub fn names_on(arrangement: Arrangement, shelf_id: Int) -> Text {
  arrangement.row(shelf_id).map(container => Text(container.name)).join(", ")
}

test "positions are counted from the left, starting at one" {
  expect sample().at(spot(spices, 1)) == pepper and sample().at(spot(spices, 3)) == salt
  expect sample().at(spot(spices, each(-1, 0, 5))) is none
  expect sample().find(acid.id)?.spot == spot(baking, 2)
}

test "a moved container ends up at the position given, whichever way it goes" {
  var arrangement = sample()
  arrangement.place(pepper, spot(spices, 3))
  expect names_on(arrangement, spices) == "cumin, salt, pepper, sugar"
  arrangement.place(sugar, spot(spices, 1))
  expect names_on(arrangement, spices) == "sugar, cumin, salt, pepper"
  arrangement.place(cumin, spot(baking, 3))
  expect names_on(arrangement, spices) == "sugar, salt, pepper"
  expect names_on(arrangement, baking) == "flour, citric acid, cumin"
}

test "a row has one more spot for a newcomer than for one of its own containers" {
  expect sample().has_spot_for(flour.id, spot(spices, 5))
  expect not sample().has_spot_for(salt.id, spot(spices, each(0, 5)))
  expect not sample().has_spot_for(salt.id, spot(3, 1))
}
