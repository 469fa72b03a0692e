// Where everything in a kitchen stands: shelves, each a row of containers from left to right.

pub type ShelfName = Text
  where not it.is_blank() and it.char_count() <= 40, "Name the shelf, in up to 40 characters."

pub type ContainerName = Text
  where not it.is_blank() and it.char_count() <= 40, "Say what it holds, in up to 40 characters."

// Containers in the same group feel alike. One that feels like nothing else has a group to itself.
// It's unknown if whoever added the container wasn't sure.
pub type Feel = group(Int) | unknown

pub data Container {
  id: Int,
  name: ContainerName,
  feel: Feel,
  is_empty: Bool = false,
  // The revision at which somebody last moved it, which doesn't change when it's only shifted.
  moved_at: Int = 0,
}

pub data Shelf { name: ShelfName, containers: List<Container> = [] }

// The leftmost container is at position 1.
pub data Spot { shelf_id: Int, position: Int }

pub data Placed { container: Container, spot: Spot }

// The shelves are by id, in the order that the cook listed them.
pub data Arrangement { shelves: Map<Int, Shelf> = Map() }

pub fn Arrangement.shelf_name(self, shelf_id: Int) -> Text { @shelves.get(shelf_id)?.name else "" }

// A shelf's containers, from the left. There are none if there's no such shelf.
pub fn Arrangement.row(self, shelf_id: Int) -> List<Container> {
  @shelves.get(shelf_id)?.containers else []
}

pub fn Arrangement.at(self, spot: Spot) -> Container? {
  // Positions are counted from the left, starting at one.
  claim (result is not none) == (1 <= spot.position <= @row(spot.shelf_id).size)
  claim if result is some(found) { found == @row(spot.shelf_id)[spot.position - 1] }

  if spot.position < 1 { return none }
  shelf = try @shelves.get(spot.shelf_id)
  shelf.containers.get(spot.position - 1)
}

// Whether an id picks out one container.
pub spec fn Arrangement.has_distinct_ids(self) -> Bool {
  every one: Spot, other: Spot {
    if @at(one) is some(a) and @at(other) is some(b) and a.id == b.id { one == other }
  }
}

// Whether any higher id is free for a new shelf or container.
pub spec fn Arrangement.has_ids_up_to(self, highest: Int) -> Bool {
  shelves_are_low = every id: Int { not @shelves.has(id) or id <= highest }
  shelves_are_low and every spot: Spot {
    if @at(spot) is some(container) { container.id <= highest }
  }
}

pub spec fn Arrangement.has_container(self, id: Int) -> Bool {
  any spot: Spot { @at(spot)?.id == id }
}

pub spec fn Arrangement.holds(self, container: Container) -> Bool {
  any spot: Spot { @at(spot) == container }
}

// Whether the shelves are the same apart from that container: none is lost, altered or put out of
// order, and no shelf is added, removed or renamed.
pub spec fn Arrangement.differs_only_in(self, id: Int, before: Arrangement) -> Bool {
  opaque

  every shelf_id: Int {
    @row_without(shelf_id, id) == before.row_without(shelf_id, id)
      and @shelves.get(shelf_id)?.name == before.shelves.get(shelf_id)?.name
  }
}

// Whether that container is at that spot and nowhere else.
pub spec fn Arrangement.has_only_at(self, id: Int, spot: Spot) -> Bool {
  every other: Spot { (@at(other)?.id == id) == (other == spot) }
}

pub spec fn Arrangement.has_shelves_of(self, other: Arrangement) -> Bool {
  every shelf_id: Int { @shelves.has(shelf_id) == other.shelves.has(shelf_id) }
}

// Every container with its spot, a shelf at a time and from the left.
pub fn Arrangement.placements(self) -> List<Placed> {
  claim every placed in result { @at(placed.spot) == placed.container }
  claim result.all_distinct(placed => placed.spot)
  claim every spot: Spot {
    if @at(spot) is some(container) { result.has(Placed { container, spot }) }
  }

  var placements = List<Placed>()
  for shelf_id, shelf in @shelves {
    invariant every spot: Spot {
      if not _rest.has(spot.shelf_id) and @at(spot) is some(listed) {
        placements.has(Placed { container: listed, spot })
      }
    }

    invariant every placed in placements { not _rest.has(placed.spot.shelf_id) }
    invariant placements.all_distinct(placed => placed.spot)

    spec earlier = placements
    for index, container in shelf.containers {
      invariant placements.all_distinct(placed => placed.spot)
      invariant every placed in placements {
        earlier.has(placed) or (placed.spot.shelf_id == shelf_id and placed.spot.position <= index)
      }

      invariant every placed in earlier { placements.has(placed) }
      invariant every position in 1..=index {
        placements.has(Placed {
          container: shelf.containers[position - 1],
          spot: Spot { shelf_id, position },
        })
      }

      placements.push(Placed { container, spot: Spot { shelf_id, position: index + 1 } })
    }
  }

  placements
}

pub fn Arrangement.ids(self) -> Set<Int> {
  claim every id: Int { result.has(id) == @has_container(id) }

  Set.of(@placements().map(placed => placed.container.id))
}

pub fn Arrangement.find(self, id: Int) -> Placed? {
  claim if result is some(found) {
    found.container.id == id and @at(found.spot) == found.container
  }

  claim every spot: Spot { @at(spot)?.id != id or result is not none }

  // Planning the steps calls this for each one, so it doesn't list the placements.
  for shelf_id, shelf in @shelves {
    invariant every spot: Spot { _rest.has(spot.shelf_id) or @at(spot)?.id != id }

    index = shelf.containers.find_where(container => container.id == id) else continue
    return Placed {
      container: shelf.containers[index],
      spot: Spot { shelf_id, position: index + 1 },
    }
  }

  none
}

// A shelf's containers, leaving one out.
pub fn Arrangement.row_without(self, shelf_id: Int, id: Int) -> List<Container> {
  @row(shelf_id).filter(container => container.id != id)
}

// Takes a container off its shelf. Those to its right then count one place further left.
pub fn Arrangement.take_off(edit self, id: Int) {
  claim every shelf_id: Int { @row(shelf_id) == (old self).row_without(shelf_id, id) }
  claim every shelf_id: Int { @shelves.has(shelf_id) == (old @shelves).has(shelf_id) }
  claim @differs_only_in(id, old self) and not @has_container(id)
  claim every spot: Spot {
    if @at(spot) is some(other) { (old self).holds(other) }
  }

  claim if (old self).has_distinct_ids() { @has_distinct_ids() }

  for _, edit shelf in @shelves { shelf.containers.retain(container => container.id != id) }
  proof others_are_kept(old self, self, id)
}

// Whether a container could go there, once it's been taken from wherever it is now.
pub fn Arrangement.has_spot_for(self, id: Int, spot: Spot) -> Bool {
  @shelves.has(spot.shelf_id) and 1 <= spot.position <= @row_without(spot.shelf_id, id).size + 1
}

// Puts a container at a spot, whether it's new or comes from another one.
pub fn Arrangement.place(edit self, container: Container, spot: Spot) {
  require @has_spot_for(container.id, spot)
  claim @at(spot) == container
  spec others = (old self).row_without(spot.shelf_id, container.id)
  claim @row(spot.shelf_id)
    == others[..spot.position - 1] + [container] + others[spot.position - 1..]

  // It's there once and nowhere else, and no other container is lost or put out of order.
  claim every shelf_id: Int {
    @row(shelf_id).count(other => other.id == container.id) == Int(shelf_id == spot.shelf_id)
  }

  claim @has_only_at(container.id, spot) and @differs_only_in(container.id, old self)
  claim every other: Spot {
    if other != spot and @at(other) is some(it) { (old self).holds(it) }
  }

  claim if (old self).has_distinct_ids() { @has_distinct_ids() }

  @take_off(container.id)
  edit shelf = @shelves.get(spot.shelf_id) else panic("has_spot_for has found the shelf")
  shelf.containers.insert(spot.position - 1, container)
  proof others_are_kept(old self, self, container.id)
}

// Makes those shelves as they are in `source`.
pub fn Arrangement.copy_shelves(edit self, source: Arrangement, shelf_ids: [Int]) {
  claim every id: Int {
    @shelves.get(id)
      == if shelf_ids.has(id) and source.shelves.has(id) {
        source.shelves.get(id)
      } else {
        (old @shelves).get(id)
      }
  }

  for id in shelf_ids {
    if source.shelves.get(id) is some(shelf) { @shelves[id] = shelf }
  }
}

// ## Lemmas

pub proof fn others_are_kept(was: Arrangement, now: Arrangement, id: Int) {
  require now.differs_only_in(id, was)
  claim every spot: Spot {
    if now.at(spot) is some(other) and other.id != id { was.holds(other) }
  }

  claim if was.has_distinct_ids() {
    every one: Spot, other: Spot {
      if now.at(one) is some(a) and now.at(other) is some(b) and a.id == b.id and a.id != id {
        one == other
      }
    }
  }

  prove every spot: Spot {
    if now.at(spot) is some(other) and other.id != id { was.holds(other) }
  } by {
    was_on_that_shelf(was, now, id, spot)
  }

  prove every one: Spot, other: Spot {
    if was.has_distinct_ids()
        and now.at(one) is some(a)
        and now.at(other) is some(b)
        and a.id == b.id
        and a.id != id {
      one == other
    }
  } by {
    was_on_that_shelf(was, now, id, one)
    was_on_that_shelf(was, now, id, other)
    row_has_distinct_ids(was, one.shelf_id)
    distinct_apart_from(
      was.row(one.shelf_id),
      now.row(one.shelf_id),
      id,
      one.position - 1,
      other.position - 1,
    )
  }
}

pub proof fn was_on_that_shelf(was: Arrangement, now: Arrangement, id: Int, spot: Spot) {
  require now.differs_only_in(id, was)
  claim if now.at(spot) is some(other) and other.id != id {
    was.row(spot.shelf_id).find(other) is some(index)
      and was.at(Spot { shelf_id: spot.shelf_id, position: index + 1 }) == other
  }

  if now.at(spot) is some(other) and other.id != id {
    prove now.row_without(spot.shelf_id, id).has(other)
    prove was.row_without(spot.shelf_id, id).has(other)
    prove was.row(spot.shelf_id).has(other)
  }
}

proof fn row_has_distinct_ids(arrangement: Arrangement, shelf_id: Int) {
  require arrangement.has_distinct_ids()
  claim arrangement.row(shelf_id).all_distinct(container => container.id)

  row = arrangement.row(shelf_id)
  prove every i in 0..row.size { arrangement.at(Spot { shelf_id, position: i + 1 }) == row[i] }
}

proof fn distinct_apart_from(was: [Container], now: [Container], id: Int, i: Int, j: Int) {
  require was.all_distinct(it => it.id)
  require was.filter(it => it.id != id) == now.filter(it => it.id != id)
  claim if 0 <= i < now.size and 0 <= j < now.size and now[i].id == now[j].id and now[i].id != id {
    i == j
  }

  prove now.filter(it => it.id != id).all_distinct(it => it.id)
}
