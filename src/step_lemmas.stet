// The terms and the lemmas with which steps.stet proves what step_promises.stet says. None of this
// is built, and none of it adds to what's promised.
import ./arrangement { Arrangement, Container, Placed, Spot }
import ./names { has_twins }
import ./order { is_in_order }
import ./replacements { is_filled_in, is_new, leaves_out_only_new, replaces }
import ./step_promises { is_step, leads, leaves_a_gap }
import ./steps { Step }

pub proof fn leads_on(
  steps: [Step],
  step: Step,
  start: Arrangement,
  was: Arrangement,
  now: Arrangement,
) {
  require leads(steps, start, was) and is_step(step, was, now)
  claim leads(steps + [step], start, now)

  prove (steps + [step])[..steps.size] == steps
}

// ## Where a container stands

// Its position is 0 if it's gone.
pub spec fn spot_of(shelves: Arrangement, id: Int) -> Spot {
  opaque

  claim if shelves.has_container(id) { shelves.at(result)?.id == id } else { result.position == 0 }

  shelves.find(id)?.spot else Spot { shelf_id: 0, position: 0 }
}

pub spec fn is_on(shelves: Arrangement, id: Int, shelf_id: Int) -> Bool {
  spot_of(shelves, id).position > 0 and spot_of(shelves, id).shelf_id == shelf_id
}

pub spec fn position_of(shelves: Arrangement, id: Int) -> Int { spot_of(shelves, id).position }

pub spec fn has_same_containers(was: Arrangement, now: Arrangement) -> Bool {
  now.has_distinct_ids()
    and now.has_shelves_of(was)
    and (every id: Int { now.has_container(id) == was.has_container(id) })
    and every spot: Spot {
      if now.at(spot) is some(it) { was.holds(it) }
    }
}

// Whether each container but that one is on the shelf that it was on, and in the same order.
pub spec fn moves_only(id: Int, was: Arrangement, now: Arrangement) -> Bool {
  (every other: Int, shelf_id: Int {
    other == id or is_on(now, other, shelf_id) == is_on(was, other, shelf_id)
  })
    and every a: Int, b: Int, shelf_id: Int {
      if a != id
          and b != id
          and is_on(was, a, shelf_id)
          and is_on(was, b, shelf_id)
          and position_of(was, a) < position_of(was, b) {
        position_of(now, a) < position_of(now, b)
      }
    }
}

pub spec fn has_moved(id: Int, shelf_id: Int, was: Arrangement, now: Arrangement) -> Bool {
  opaque

  has_same_containers(was, now) and moves_only(id, was, now) and is_on(now, id, shelf_id)
}

pub proof fn step_has_moved(step: Step, was: Arrangement, now: Arrangement) {
  require is_step(step, was, now) and was.has_distinct_ids() and now.has_distinct_ids()
  claim has_moved(step.container.id, step.to.shelf_id, was, now) and now.has_distinct_ids()
  claim spot_of(now, step.container.id) == step.to

  id = step.container.id
  step_moves_only_one(id, was, now)
  arrangement.others_are_kept(was, now, id)
  arrangement.others_are_kept(now, was, id)
  prove every other: Int { now.has_container(other) == was.has_container(other) }
}

proof fn step_moves_only_one(id: Int, was: Arrangement, now: Arrangement) {
  require now.differs_only_in(id, was) and was.has_distinct_ids() and now.has_distinct_ids()
  claim moves_only(id, was, now)

  prove every other: Int, shelf_id: Int {
    other == id or is_on(now, other, shelf_id) == is_on(was, other, shelf_id)
  } by {
    stays_on_its_shelf(id, was, now, other)
    stays_on_its_shelf(id, now, was, other)
  }

  prove every a: Int, b: Int, shelf_id: Int {
    if a != id
        and b != id
        and is_on(was, a, shelf_id)
        and is_on(was, b, shelf_id)
        and position_of(was, a) < position_of(was, b) {
      position_of(now, a) < position_of(now, b)
    }
  } by {
    stays_left_of(id, was, now, a, b, shelf_id)
  }
}

proof fn stays_on_its_shelf(id: Int, was: Arrangement, now: Arrangement, other: Int) {
  require now.differs_only_in(id, was) and was.has_distinct_ids()
  claim if other != id and now.has_container(other) {
    is_on(was, other, spot_of(now, other).shelf_id)
  }

  arrangement.was_on_that_shelf(was, now, id, spot_of(now, other))
}

proof fn stays_left_of(id: Int, was: Arrangement, now: Arrangement, a: Int, b: Int, shelf_id: Int) {
  require now.differs_only_in(id, was) and now.has_distinct_ids()
  require a != id and b != id and is_on(was, a, shelf_id) and is_on(was, b, shelf_id)
  require position_of(was, a) < position_of(was, b)
  claim position_of(now, a) < position_of(now, b)

  (before, after) = (was.row(shelf_id), now.row(shelf_id))
  prove before[position_of(was, a) - 1].id == a and before[position_of(was, b) - 1].id == b
  prove comes_before(before, a, b)
  order_survives_filter(before, id, a, b)
  order_survives_filter(after, id, a, b)
  prove comes_before(after, a, b)
  prove every i in 0..after.size {
    spot_of(now, after[i].id) == Spot { shelf_id, position: i + 1 }
  } by {
    prove now.at(Spot { shelf_id, position: i + 1 }) == after[i]
  }
}

spec fn comes_before(row: [Container], a: Int, b: Int) -> Bool {
  any j in 0..row.size {
    row[j].id == b and any i in 0..j { row[i].id == a }
  }
}

proof fn order_survives_filter(row: [Container], id: Int, a: Int, b: Int) {
  require a != id and b != id
  claim comes_before(row.filter(it => it.id != id), a, b) == comes_before(row, a, b)
}

// ## A shelf's turn

// Whether nothing has happened but that some of `hers` have come to that shelf, and its containers
// have changed places.
pub spec fn only_tends(shelf_id: Int, hers: [Int], was: Arrangement, now: Arrangement) -> Bool {
  opaque

  has_same_containers(was, now)
    and (every id: Int, on: Int { hers.has(id) or is_on(now, id, on) == is_on(was, id, on) })
    and every a: Int, b: Int, on: Int {
      if on != shelf_id
          and not hers.has(a)
          and not hers.has(b)
          and is_on(was, a, on)
          and is_on(was, b, on)
          and position_of(was, a) < position_of(was, b) {
        position_of(now, a) < position_of(now, b)
      }
    }
}

pub spec fn are_home(shelves: Arrangement, shelf_id: Int, hers: [Int]) -> Bool {
  every id in hers { is_on(shelves, id, shelf_id) }
}

// Whether hers stand in her order, with the shelf's new ones to their right. Other shelves'
// containers may still be among them.
pub spec fn are_lined_up(
  shelves: Arrangement,
  shelf_id: Int,
  hers: [Int],
  wanted_ids: Set<Int>,
) -> Bool {
  opaque

  (every j in 0..hers.size {
    every i in 0..j {
      position_of(shelves, hers[i]) < position_of(shelves, hers[j])
    }
  })
    and every new: Int {
      if is_on(shelves, new, shelf_id) and not wanted_ids.has(new) {
        every id in hers { position_of(shelves, id) < position_of(shelves, new) }
      }
    }
}

pub proof fn tends_on(
  id: Int,
  shelf_id: Int,
  hers: [Int],
  start: Arrangement,
  was: Arrangement,
  now: Arrangement,
) {
  require only_tends(shelf_id, hers, start, was) and has_moved(id, shelf_id, was, now)
  require hers.has(id) or is_on(start, id, shelf_id)
  claim only_tends(shelf_id, hers, start, now) and now.has_distinct_ids()
  claim is_on(now, id, shelf_id)
  claim every other: Int {
    if is_on(was, other, shelf_id) { is_on(now, other, shelf_id) }
  }
}

// A container's place in her order. All the new ones come last.
pub spec fn rank(hers: [Int], id: Int) -> Int { hers.find(id) else hers.size }

// Whether those containers, which need no more moving, are on the shelf in the order of their
// ranks.
pub spec fn are_settled(shelves: Arrangement, shelf_id: Int, hers: [Int], settled: [Int]) -> Bool {
  opaque

  are_home(shelves, shelf_id, settled) and every a in settled {
    every b in settled {
      rank(hers, a) >= rank(hers, b) or position_of(shelves, a) < position_of(shelves, b)
    }
  }
}

// Whether no settled container is on the wrong side of this one.
spec fn fits_among(shelves: Arrangement, hers: [Int], settled: [Int], id: Int) -> Bool {
  every other in settled {
    (rank(hers, other) >= rank(hers, id) or position_of(shelves, other) < position_of(shelves, id))
      and (rank(hers, id) >= rank(hers, other)
        or position_of(shelves, id) < position_of(shelves, other))
  }
}

pub proof fn hers_settles(
  index: Int,
  shelf_id: Int,
  hers: [Int],
  settled: [Int],
  was: Arrangement,
  now: Arrangement,
) {
  require 0 <= index < hers.size and hers.all_distinct(id => id) and not settled.has(hers[index])
  require are_settled(was, shelf_id, hers, settled) and has_moved(hers[index], shelf_id, was, now)
  require index == 0 or settled.has(hers[index - 1])
  require position_of(now, hers[index])
    == if index == 0 { 1 } else { position_of(now, hers[index - 1]) + 1 }
  claim are_settled(now, shelf_id, hers, settled + [hers[index]])

  prove are_settled(now, shelf_id, hers, settled)
  prove rank(hers, hers[index]) == index
  prove index == 0 or rank(hers, hers[index - 1]) == index - 1
  prove every other in settled { position_of(now, other) != position_of(now, hers[index]) }
  prove fits_among(now, hers, settled, hers[index])
}

pub proof fn new_one_settles(
  id: Int,
  shelf_id: Int,
  hers: [Int],
  settled: [Int],
  was: Arrangement,
  now: Arrangement,
) {
  require not hers.has(id) and not settled.has(id)
  require are_settled(was, shelf_id, hers, settled) and has_moved(id, shelf_id, was, now)
  require every other: Int {
    if other != id and is_on(now, other, shelf_id) {
      position_of(now, other) < position_of(now, id)
    }
  }

  claim are_settled(now, shelf_id, hers, settled + [id])

  prove are_settled(now, shelf_id, hers, settled)
  prove fits_among(now, hers, settled, id)
}

pub proof fn settled_are_lined_up(
  shelves: Arrangement,
  shelf_id: Int,
  hers: [Int],
  settled: [Int],
  wanted_ids: Set<Int>,
) {
  require are_settled(shelves, shelf_id, hers, settled) and hers.all_distinct(id => id)
  require every id in hers { settled.has(id) and wanted_ids.has(id) }
  require every id: Int {
    if is_on(shelves, id, shelf_id) and not wanted_ids.has(id) { settled.has(id) }
  }

  claim are_home(shelves, shelf_id, hers) and are_lined_up(shelves, shelf_id, hers, wanted_ids)

  prove every i in 0..hers.size { rank(hers, hers[i]) == i }
}

// ## All the shelves

// The ids of the containers that belong on a shelf and aren't gone, in her order.
pub spec fn hers_on(wanted: Arrangement, current: Arrangement, shelf_id: Int) -> [Int] {
  wanted.row(shelf_id).map(it => it.id).filter(id => current.has_container(id))
}

pub spec fn has_gap(wanted: Arrangement, current: Arrangement, shelf_id: Int) -> Bool {
  any it in wanted.row(shelf_id) { not current.has_container(it.id) }
}

pub spec fn has_had_turn(
  shelf_id: Int,
  wanted: Arrangement,
  current: Arrangement,
  wanted_ids: Set<Int>,
  now: Arrangement,
) -> Bool {
  opaque

  hers = hers_on(wanted, current, shelf_id)
  are_home(now, shelf_id, hers)
    and (has_gap(wanted, current, shelf_id) or are_lined_up(now, shelf_id, hers, wanted_ids))
}

pub proof fn hers_are_wanted(wanted: Arrangement, current: Arrangement, shelf_id: Int) {
  require wanted.has_distinct_ids()
  claim hers_on(wanted, current, shelf_id).all_distinct(id => id)
  claim every id in hers_on(wanted, current, shelf_id) {
    wanted.has_container(id) and is_on(wanted, id, shelf_id)
  }

  row = wanted.row(shelf_id)
  prove every i in 0..row.size { wanted.at(Spot { shelf_id, position: i + 1 }) == row[i] }
  prove row.map(it => it.id).all_distinct(id => id)
}

// One shelf's turn doesn't undo another's.
pub proof fn turns_last(
  shelf_id: Int,
  wanted: Arrangement,
  current: Arrangement,
  wanted_ids: Set<Int>,
  was: Arrangement,
  now: Arrangement,
) {
  require wanted.has_distinct_ids()
    and only_tends(shelf_id, hers_on(wanted, current, shelf_id), was, now)
  require every id: Int { wanted_ids.has(id) == wanted.has_container(id) }
  require has_same_containers(current, was)
  claim has_same_containers(current, now)
  claim every other: Int {
    if other != shelf_id and has_had_turn(other, wanted, current, wanted_ids, was) {
      has_had_turn(other, wanted, current, wanted_ids, now)
    }
  }

  hers_are_wanted(wanted, current, shelf_id)
  prove every other: Int {
    if other != shelf_id and has_had_turn(other, wanted, current, wanted_ids, was) {
      has_had_turn(other, wanted, current, wanted_ids, now)
    }
  } by {
    hers_are_wanted(wanted, current, other)
    others_stay_lined_up(
      shelf_id,
      hers_on(wanted, current, shelf_id),
      other,
      hers_on(wanted, current, other),
      wanted_ids,
      was,
      now,
    )
  }
}

proof fn others_stay_lined_up(
  shelf_id: Int,
  hers: [Int],
  other: Int,
  others: [Int],
  wanted_ids: Set<Int>,
  was: Arrangement,
  now: Arrangement,
) {
  require other != shelf_id
    and only_tends(shelf_id, hers, was, now)
    and are_home(was, other, others)
  require every id in hers { wanted_ids.has(id) and not others.has(id) }
  claim are_home(now, other, others)
  claim if are_lined_up(was, other, others, wanted_ids) {
    are_lined_up(now, other, others, wanted_ids)
  }
}

// With nothing else among them, hers take up the first spots.
proof fn fill_the_left(
  shelves: Arrangement,
  shelf_id: Int,
  hers: [Int],
  wanted_ids: Set<Int>,
  count: Int,
) {
  require 0 <= count <= hers.size and shelves.has_distinct_ids()
  require are_home(shelves, shelf_id, hers) and are_lined_up(shelves, shelf_id, hers, wanted_ids)
  require every id: Int {
    if is_on(shelves, id, shelf_id) and wanted_ids.has(id) { hers.has(id) }
  }

  claim every i in 0..count { position_of(shelves, hers[i]) == i + 1 }

  if count == 0 { return }
  fill_the_left(shelves, shelf_id, hers, wanted_ids, count - 1)
  prove count == 1 or position_of(shelves, hers[count - 2]) < position_of(shelves, hers[count - 1])
  prove position_of(shelves, hers[count - 1]) >= count
  if shelves.at(Spot { shelf_id, position: count }) is some(there) {
    prove spot_of(shelves, there.id) == Spot { shelf_id, position: count }
    prove position_of(shelves, hers[count - 1]) <= position_of(shelves, there.id)
  }
}

pub proof fn gaps_are_real(
  gone: [Placed],
  normal: Arrangement,
  current: Arrangement,
  wanted: Arrangement,
) {
  require is_filled_in(wanted, normal, current) and leaves_out_only_new(wanted, normal, current)
  require current.has_distinct_ids()
  require every it in gone {
    wanted.at(it.spot) == it.container and not current.has_container(it.container.id)
  }

  claim every it in gone { leaves_a_gap(it, normal, current) }
}

pub proof fn all_end_in_order(
  gone: [Placed],
  normal: Arrangement,
  current: Arrangement,
  wanted: Arrangement,
  wanted_ids: Set<Int>,
  end: Arrangement,
) {
  require wanted.has_distinct_ids()
    and current.has_distinct_ids()
    and has_same_containers(current, end)
  require is_filled_in(wanted, normal, current) and leaves_out_only_new(wanted, normal, current)
  require every id: Int { wanted_ids.has(id) == wanted.has_container(id) }
  require every id: Int {
    if wanted.shelves.has(id) { has_had_turn(id, wanted, current, wanted_ids, end) }
  }

  require every spot: Spot {
    if wanted.at(spot) is some(container) {
      current.has_container(container.id) or gone.has(Placed { container, spot })
    }
  }

  claim every id: Int {
    gone.any(it => it.spot.shelf_id == id) or is_in_order(normal, end, id)
  }

  prove every shelf_id: Int {
    if not gone.any(it => it.spot.shelf_id == shelf_id) { is_in_order(normal, end, shelf_id) }
  } by {
    prove every i in 0..wanted.row(shelf_id).size {
      wanted.at(Spot { shelf_id, position: i + 1 }) == wanted.row(shelf_id)[i]
    }

    prove not has_gap(wanted, current, shelf_id)
    ends_in_order(shelf_id, normal, current, wanted, wanted_ids, end)
  }
}

proof fn ends_in_order(
  shelf_id: Int,
  normal: Arrangement,
  current: Arrangement,
  wanted: Arrangement,
  wanted_ids: Set<Int>,
  end: Arrangement,
) {
  require wanted.has_distinct_ids()
    and current.has_distinct_ids()
    and is_filled_in(wanted, normal, current)
  require leaves_out_only_new(wanted, normal, current)
  require every id: Int { wanted_ids.has(id) == wanted.has_container(id) }
  require has_same_containers(current, end) and not has_gap(wanted, current, shelf_id)
  require every other: Int {
    if wanted.shelves.has(other) { has_had_turn(other, wanted, current, wanted_ids, end) }
  }

  claim is_in_order(normal, end, shelf_id)

  (hers, row) = (hers_on(wanted, current, shelf_id), end.row(shelf_id))
  twins_stay(current, end)
  prove hers == wanted.row(shelf_id).map(it => it.id)
  prove are_home(end, shelf_id, hers) and are_lined_up(end, shelf_id, hers, wanted_ids)
  prove every id: Int {
    if is_on(end, id, shelf_id) and wanted_ids.has(id) { hers.has(id) }
  } by {
    home = spot_of(wanted, id).shelf_id
    prove hers_on(wanted, current, home).has(id)
    prove has_had_turn(home, wanted, current, wanted_ids, end)
  }

  fill_the_left(end, shelf_id, hers, wanted_ids, hers.size)
  prove every i in 0..hers.size { end.at(Spot { shelf_id, position: i + 1 })?.id == hers[i] }
  same_row_size(wanted, normal, current, shelf_id)
  prove hers.size == 0 or end.at(Spot { shelf_id, position: hers.size })?.id == hers[hers.size - 1]
  prove every i in 0..hers.size {
    row[i].id == normal.row(shelf_id)[i].id
      or replaces(normal, end, row[i], normal.row(shelf_id)[i])
  } by {
    spot = Spot { shelf_id, position: i + 1 }
    prove end.at(spot) == row[i]
      and wanted.at(spot)?.id == row[i].id
      and normal.at(spot) == normal.row(shelf_id)[i]
  }

  prove every i in hers.size..row.size { is_new(normal, end, row[i]) } by {
    prove end.at(Spot { shelf_id, position: i + 1 }) == row[i]
    prove spot_of(end, row[i].id) == Spot { shelf_id, position: i + 1 }
    prove not wanted.has_container(row[i].id)
    prove is_new(normal, current, row[i])
  }

  both_parts_are_in_order(normal, end, shelf_id)
}

proof fn twins_stay(was: Arrangement, now: Arrangement) {
  require was.has_distinct_ids() and has_same_containers(was, now)
  claim every sound: Text? { has_twins(now, sound) == has_twins(was, sound) }

  prove every spot: Spot {
    if was.at(spot) is some(it) { now.holds(it) }
  } by {
    if was.at(spot) is some(it) {
      prove now.has_container(it.id)
      prove now.at(spot_of(now, it.id)) == it
    }
  }
}

proof fn same_row_size(
  wanted: Arrangement,
  normal: Arrangement,
  current: Arrangement,
  shelf_id: Int,
) {
  require is_filled_in(wanted, normal, current)
  claim wanted.row(shelf_id).size == normal.row(shelf_id).size

  last = Spot { shelf_id, position: max(wanted.row(shelf_id).size, normal.row(shelf_id).size) }
  prove (wanted.at(last) is none) == (normal.at(last) is none)
}

proof fn both_parts_are_in_order(normal: Arrangement, end: Arrangement, shelf_id: Int) {
  spec hers = normal.row(shelf_id)
  spec row = end.row(shelf_id)

  require row.size >= hers.size
  require every i in 0..hers.size {
    row[i].id == hers[i].id or replaces(normal, end, row[i], hers[i])
  }

  require every i in hers.size..row.size { is_new(normal, end, row[i]) }

  claim is_in_order(normal, end, shelf_id)
}
