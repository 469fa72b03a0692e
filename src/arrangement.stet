// Where everything in a kitchen stands: shelves, each a row of containers from left to right.
import unicode

pub type ShelfName = Text
  where not it.is_blank() and it.char_count() <= 40, "Name the shelf, in up to 40 characters."

pub type ContainerName = Text
  where not it.is_blank() and it.char_count() <= 40, "Say what it holds, in up to 40 characters."

// Containers in the same group feel alike. One that feels like nothing else has a group to itself.
// It's unknown if whoever added the container wasn't sure.
pub type Feel = group(Int) | unknown

pub data Container {
  id: Int,
  name: ContainerName,
  feel: Feel,
  is_empty: Bool = false,
  // The revision at which somebody last moved it, which doesn't change when it's only shifted.
  moved_at: Int = 0,
}

pub data Shelf { name: ShelfName, containers: List<Container> = [] }

// The leftmost container is at position 1.
pub data Spot { shelf_id: Int, position: Int }

pub data Placed { container: Container, spot: Spot }

// The shelves are by id, in the order that the cook listed them.
pub data Arrangement { shelves: Map<Int, Shelf> = Map() }

pub fn Arrangement.shelf_name(self, shelf_id: Int) -> Text { @shelves.get(shelf_id)?.name else "" }

// A shelf's containers, from the left. There are none if there's no such shelf.
pub fn Arrangement.row(self, shelf_id: Int) -> List<Container> {
  @shelves.get(shelf_id)?.containers else []
}

pub fn Arrangement.at(self, spot: Spot) -> Container? {
  // Positions are counted from the left, starting at one.
  claim (result is not none) == (1 <= spot.position <= @row(spot.shelf_id).size)
  claim if result is some(found) { found == @row(spot.shelf_id)[spot.position - 1] }

  if spot.position < 1 { return none }
  shelf = try @shelves.get(spot.shelf_id)
  shelf.containers.get(spot.position - 1)
}

// Whether an id picks out one container.
pub spec fn Arrangement.has_distinct_ids(self) -> Bool {
  every one: Spot, other: Spot {
    if @at(one) is some(a) and @at(other) is some(b) and a.id == b.id { one == other }
  }
}

pub spec fn Arrangement.has_container(self, id: Int) -> Bool {
  any spot: Spot { @at(spot)?.id == id }
}

pub spec fn Arrangement.has_name(self, name: Str) -> Bool {
  any spot: Spot {
    @at(spot) is some(it) and unicode.name_key(it.name) == unicode.name_key(name)
  }
}

pub spec fn Arrangement.holds(self, container: Container) -> Bool {
  any spot: Spot { @at(spot) == container }
}

// Whether the shelves are the same apart from that container: none is lost, altered or put out of
// order, and no shelf is added, removed or renamed.
pub spec fn Arrangement.differs_only_in(self, id: Int, before: Arrangement) -> Bool {
  every shelf_id: Int {
    @row_without(shelf_id, id) == before.row_without(shelf_id, id)
      and @shelves.get(shelf_id)?.name == before.shelves.get(shelf_id)?.name
  }
}

// Whether that container is at that spot and nowhere else.
pub spec fn Arrangement.has_only_at(self, id: Int, spot: Spot) -> Bool {
  every other: Spot { (@at(other)?.id == id) == (other == spot) }
}

pub spec fn Arrangement.has_shelves_of(self, other: Arrangement) -> Bool {
  every shelf_id: Int { @shelves.has(shelf_id) == other.shelves.has(shelf_id) }
}

// Every container with its spot, a shelf at a time and from the left.
pub fn Arrangement.placements(self) -> List<Placed> {
  claim every placed in result { @at(placed.spot) == placed.container }
  claim result.all_distinct(placed => placed.spot)
  claim every spot: Spot {
    if @at(spot) is some(container) { result.has(Placed { container, spot }) }
  }

  var placements = List<Placed>()
  for shelf_id, shelf in @shelves {
    invariant every spot: Spot {
      if not _rest.has(spot.shelf_id) and @at(spot) is some(listed) {
        placements.has(Placed { container: listed, spot })
      }
    }

    invariant every placed in placements { not _rest.has(placed.spot.shelf_id) }
    invariant placements.all_distinct(placed => placed.spot)

    spec earlier = placements
    for index, container in shelf.containers {
      invariant placements.all_distinct(placed => placed.spot)
      invariant every placed in placements {
        earlier.has(placed) or (placed.spot.shelf_id == shelf_id and placed.spot.position <= index)
      }

      invariant every placed in earlier { placements.has(placed) }
      invariant every position in 1..=index {
        placements.has(Placed {
          container: shelf.containers[position - 1],
          spot: Spot { shelf_id, position },
        })
      }

      placements.push(Placed { container, spot: Spot { shelf_id, position: index + 1 } })
    }
  }

  placements
}

pub fn Arrangement.find(self, id: Int) -> Placed? {
  claim if result is some(found) {
    found.container.id == id and @at(found.spot) == found.container
  }

  claim every spot: Spot { @at(spot)?.id != id or result is not none }

  @placements().first_where(placed => placed.container.id == id)
}

// A shelf's containers, leaving one out.
pub fn Arrangement.row_without(self, shelf_id: Int, id: Int) -> List<Container> {
  @row(shelf_id).filter(container => container.id != id)
}

// Takes a container off its shelf. Those to its right then count one place further left.
pub fn Arrangement.take_off(edit self, id: Int) {
  claim every shelf_id: Int { @row(shelf_id) == (old self).row_without(shelf_id, id) }
  claim every shelf_id: Int { @shelves.has(shelf_id) == (old @shelves).has(shelf_id) }
  claim @differs_only_in(id, old self) and not @has_container(id)

  for _, edit shelf in @shelves { shelf.containers.retain(container => container.id != id) }
}

// Whether a container could go there, once it's been taken from wherever it is now.
pub fn Arrangement.has_spot_for(self, id: Int, spot: Spot) -> Bool {
  @shelves.has(spot.shelf_id) and 1 <= spot.position <= @row_without(spot.shelf_id, id).size + 1
}

// Puts a container at a spot, whether it's new or comes from another one.
pub fn Arrangement.place(edit self, container: Container, spot: Spot) {
  require @has_spot_for(container.id, spot)
  claim @at(spot) == container

  // It's there once and nowhere else, and no other container is lost or put out of order.
  claim every shelf_id: Int {
    @row(shelf_id).count(other => other.id == container.id) == Int(shelf_id == spot.shelf_id)
  }

  claim @has_only_at(container.id, spot) and @differs_only_in(container.id, old self)

  @take_off(container.id)
  edit shelf = @shelves.get(spot.shelf_id) else panic("has_spot_for has found the shelf")
  shelf.containers.insert(spot.position - 1, container)
}
