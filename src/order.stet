// Whether a shelf is in order: each container that the cook expects there is in its spot, with only
// new ones to their right. A replacement counts as the container that it replaces.
import ./arrangement { Arrangement, Container, Placed, Spot }
import ./names { has_distinct_spellings_spec, mean_the_same, mean_the_same_spec, sound_of }

pub spec fn is_in_order(normal: Arrangement, current: Arrangement, shelf_id: Int) -> Bool {
  opaque

  (hers, row) = (normal.row(shelf_id), current.row(shelf_id))
  row.size >= hers.size and every i in 0..row.size {
    if i < hers.size {
      row[i].id == hers[i].id or replaces(normal, current, row[i], hers[i])
    } else {
      is_new(normal, current, row[i])
    }
  }
}

pub spec fn replaces(
  normal: Arrangement,
  current: Arrangement,
  added: Container,
  expected: Container,
) -> Bool {
  opaque

  not normal.has_container(added.id)
    and not current.has_container(expected.id)
    and mean_the_same_spec(added.name, expected.name, normal, current)
}

// Whether she doesn't expect it, and it replaces nothing.
pub spec fn is_new(normal: Arrangement, current: Arrangement, container: Container) -> Bool {
  opaque

  not normal.has_container(container.id) and every spot: Spot {
    if normal.at(spot) is some(expected) { not replaces(normal, current, container, expected) }
  }
}

// The ids of the shelves that aren't in order.
pub fn out_of_order(normal: Arrangement, current: Arrangement) -> List<Int> {
  claim every id: Int {
    result.has(id) == (current.shelves.has(id) and not is_in_order(normal, current, id))
  }

  (expected_ids, gone) = (normal.ids(), gone_by_name(normal, current))
  current.shelves.keys()
    .filter(shelf_id => not stands_in_order(normal, current, expected_ids, gone, shelf_id))
}

fn stands_in_order(
  normal: Arrangement,
  current: Arrangement,
  expected_ids: Set<Int>,
  gone: Map<Text?, List<Spot>>,
  shelf_id: Int,
) -> Bool {
  proved require every id: Int { expected_ids.has(id) == normal.has_container(id) }
  proved require lists_the_gone(gone, normal, current)
  claim result == is_in_order(normal, current, shelf_id)

  (hers, row) = (normal.row(shelf_id), current.row(shelf_id))
  for index, container in row {
    if hers.get(index)?.id == container.id { continue }
    if expected_ids.has(container.id) { return false }
    vacant = spots_left_for(container, normal, current, gone)
    fits = if index < hers.size {
      vacant.has(Spot { shelf_id, position: index + 1 })
    } else {
      vacant.is_empty()
    }

    if not fits { return false }
  }

  row.size >= hers.size
}

// The spots of the containers that a new one replaces.
fn spots_left_for(
  container: Container,
  normal: Arrangement,
  current: Arrangement,
  gone: Map<Text?, List<Spot>>,
) -> List<Spot> {
  proved require lists_the_gone(gone, normal, current) and not normal.has_container(container.id)
  claim every spot: Spot {
    result.has(spot) == stands_for(normal, current, Placed { container, spot })
  }

  vacant = gone.get(sound_of(container.name)) else return []
  vacant.filter(spot => {
    normal.at(spot) is some(expected)
      and mean_the_same(container.name, expected.name, normal, current)
  })
}

// The spots of the containers that are gone, by their names' sounds. She may expect two of one
// name, if she added one while the report had the other as gone.
fn gone_by_name(normal: Arrangement, current: Arrangement) -> Map<Text?, List<Spot>> {
  claim lists_the_gone(result, normal, current)

  present_ids = current.ids()
  var gone = Map<Text?, List<Spot>>()
  expected = normal.placements()
  for index, Placed { container, spot } in expected {
    invariant every sound: Text?, listed: Spot {
      (gone.get(sound) is some(spots) and spots.has(listed)) == any it in expected[..index] {
        it.spot == listed
          and not present_ids.has(it.container.id)
          and sound_of(it.container.name) == sound
      }
    }

    if not present_ids.has(container.id) {
      gone.get_or_insert(sound_of(container.name), []).push(spot)
    }
  }

  gone
}

spec fn lists_the_gone(
  gone: Map<Text?, List<Spot>>,
  normal: Arrangement,
  current: Arrangement,
) -> Bool {
  every sound: Text?, spot: Spot {
    (gone.get(sound) is some(spots) and spots.has(spot))
      == (normal.at(spot) is some(it)
        and not current.has_container(it.id)
        and sound_of(it.name) == sound)
  }
}

// Each replacement, with the spot where she expects the container that it replaces.
pub fn replacements(normal: Arrangement, current: Arrangement) -> List<Placed> {
  claim every it: Placed {
    result.has(it) == (current.holds(it.container) and stands_for(normal, current, it))
  }

  (expected_ids, gone) = (normal.ids(), gone_by_name(normal, current))
  var found = List<Placed>()
  present = current.placements().map(it => it.container)
  for index, container in present {
    invariant every it: Placed {
      found.has(it) == (present[..index].has(it.container) and stands_for(normal, current, it))
    }

    if expected_ids.has(container.id) { continue }
    vacant = spots_left_for(container, normal, current, gone)
    found.append(vacant.map(spot => Placed { container, spot }))
  }

  found
}

// Whether that container replaces the one that she expects at that spot.
pub spec fn stands_for(normal: Arrangement, current: Arrangement, it: Placed) -> Bool {
  normal.at(it.spot) is some(expected) and replaces(normal, current, it.container, expected)
}

// What she expects, with each replacement in the spot of the container that it replaces.
pub fn with_replacements(normal: Arrangement, current: Arrangement) -> Arrangement {
  claim result.has_shelves_of(normal) and is_filled_in(result, normal, current)
  claim if normal.has_distinct_ids() and current.has_distinct_ids() { result.has_distinct_ids() }
  claim if has_distinct_spellings_spec(current) { leaves_out_only_new(result, normal, current) }

  (expected_ids, gone) = (normal.ids(), gone_by_name(normal, current))
  var wanted = normal
  present = current.placements()
  for index, Placed { container, spot } in present {
    invariant wanted.has_shelves_of(normal) and is_filled_in(wanted, normal, current)
    invariant every usual: Spot {
      wanted.at(usual) == normal.at(usual)
        or any it in present[..index] { wanted.at(usual) == it.container }
    }

    invariant if normal.has_distinct_ids() and current.has_distinct_ids() {
      wanted.has_distinct_ids()
    }

    invariant if has_distinct_spellings_spec(current) {
      every it in present[..index] {
        normal.has_container(it.container.id)
          or wanted.has_container(it.container.id)
          or is_new(normal, current, it.container)
      }
    }

    if expected_ids.has(container.id) { continue }
    vacant = spots_left_for(container, normal, current, gone)
    home = vacant.first_where(it => it.shelf_id == spot.shelf_id) else vacant.first() else continue
    proof has_one_replacement(normal, current, spot, home)
    overwrite(edit wanted, home, container)
  }

  wanted
}

// Even if the shelves have twins, nothing else replaces the container that the one at `spot` does.
proof fn has_one_replacement(normal: Arrangement, current: Arrangement, spot: Spot, home: Spot) {
  claim every other: Spot {
    if has_distinct_spellings_spec(current)
        and normal.at(home) is some(expected)
        and current.at(spot) is some(a)
        and current.at(other) is some(b)
        and replaces(normal, current, a, expected)
        and replaces(normal, current, b, expected) {
      a.id == b.id
    }
  }
}

// Whether each spot has what she expects there, or else its replacement.
pub spec fn is_filled_in(wanted: Arrangement, normal: Arrangement, current: Arrangement) -> Bool {
  every spot: Spot {
    wanted.at(spot) == normal.at(spot)
      or (wanted.at(spot) is some(added)
        and normal.at(spot) is some(expected)
        and current.holds(added)
        and replaces(normal, current, added, expected))
  }
}

pub spec fn leaves_out_only_new(
  wanted: Arrangement,
  normal: Arrangement,
  current: Arrangement,
) -> Bool {
  every spot: Spot {
    if current.at(spot) is some(it) { wanted.has_container(it.id) or is_new(normal, current, it) }
  }
}

fn overwrite(edit wanted: Arrangement, spot: Spot, container: Container) {
  claim wanted.has_shelves_of(old wanted) and (old wanted).at(spot) is not none
  claim every other: Spot {
    wanted.at(other) == if other == spot { container } else { (old wanted).at(other) }
  }

  wanted.shelves[spot.shelf_id].containers[spot.position - 1] = container
}
