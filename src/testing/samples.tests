// Shelves and kitchens as plain values, for the tests that need no server.
import ../arrangement { Arrangement, Container, ContainerName, Feel, Shelf, Spot }
import ../kitchen { Kitchen }
import ../putting_back { PuttingBack, putting_back }

pub const spices = 1
pub const baking = 2

pub fn jar(id: Int, name: ContainerName, feel: Feel? = none) -> Container {
  Container { id, name, feel: feel else :group(id) }
}

// Salt, sugar and citric acid feel alike.
pub const pepper = jar(11, "pepper")
pub const cumin = jar(12, "cumin")
pub const salt = jar(13, "salt", :group(13))
pub const sugar = jar(14, "sugar", :group(13))
pub const flour = jar(21, "flour")
pub const acid = jar(22, "citric acid", :group(13))

pub fn sample() -> Arrangement {
  var arrangement = Arrangement {}
  arrangement.shelves[spices] = Shelf {
    name: "Spice shelf",
    containers: [pepper, cumin, salt, sugar],
  }

  arrangement.shelves[baking] = Shelf { name: "Baking shelf", containers: [flour, acid] }
  arrangement
}

pub fn sample_kitchen() -> Kitchen {
  Kitchen { normal: sample(), current: sample(), revision: 100 }
}

pub fn spot(shelf_id: Int, position: Int) -> Spot { Spot { shelf_id, position } }

pub fn names_on(arrangement: Arrangement, shelf_id: Int) -> Text {
  arrangement.row(shelf_id).map(container => Text(container.name)).join(", ")
}

// ## Shelves that are written out

// Reads shelves such as "Baking: flour salt; Drinks: tea". The same word is the same container, and
// a capital makes it another of that name. The shelves' ids count from 0.
pub fn shelves_of(text: Str) -> Arrangement {
  var arrangement = Arrangement {}
  for index, part in text.split(';').list() {
    (name, some(words)) = part.cut(':') else never
    containers = words.words()
      .list()
      .map(word => jar(id_for(word), ContainerName.of(word.lower_ascii()) else never))
    arrangement.shelves[index] = Shelf { name: name.trim(), containers }
  }

  arrangement
}

fn id_for(word: Str) -> Int {
  var id = 0
  for byte in word.bytes { id = (id * 131 + byte) % 1_000_000_007 }
  id
}

// All that's read out, in order. `shelves_of` says how the shelves are written.
pub fn lines_for(normal: Str, current: Str) -> List<Text> {
  PuttingBack { steps, notes } = putting_back(shelves_of(normal), shelves_of(current))
  steps.map(step => step.sentence) + notes
}
