// The fewest moves that put the shelves in order. `hers` is always the ids of the containers that
// belong on a shelf, in her order. step_promises.stet says what `plan` achieves, and
// step_lemmas.stet has the terms that the other claims use.
import ../share/limits { max_per_shelf }
import ./arrangement { Arrangement, Container, Placed, Spot }
import ./promised_limits
import ./replacements { with_replacements }
import ./step_lemmas {
  all_end_in_order, are_home, are_lined_up, are_settled, gaps_are_real, has_gap, has_had_turn,
  has_moved, has_same_containers, hers_are_wanted, hers_on, hers_settles, is_on, leads_on,
  new_one_settles, only_tends, position_of, rank, settled_are_lined_up, spot_of, step_has_moved,
  tends_on, turns_last,
}
import ./step_promises { can_plan, is_step, leads, leaves_a_gap, puts_in_order }

// The spots assume that the earlier steps are done. `after` names what's then to its left.
pub data Step { container: Container, from: Spot, to: Spot, after: Text? }

pub data NoRoom { shelf_id: Int, name: Text }

// `no_room` is why the steps end early, if they do. `gone` has what leaves a gap, where she expects
// it.
pub data Plan { steps: List<Step>, no_room: NoRoom?, gone: List<Placed> }

pub fn plan(normal: Arrangement, current: Arrangement) -> Plan {
  claim if can_plan(normal, current) {
    (any end: Arrangement { puts_in_order(result, normal, current, end) })
      and every it in result.gone { leaves_a_gap(it, normal, current) }
  }

  wanted = with_replacements(normal, current)
  (wanted_ids, present_ids) = (wanted.ids(), current.ids())
  gone = wanted.placements().filter(it => not present_ids.has(it.container.id))
  proof if can_plan(normal, current) { gaps_are_real(gone, normal, current, wanted) }
  var tidying = Tidying { start: proof_only(current), shelves: current }, no_room: NoRoom? = none
  tidying.put_all_in_order(wanted, wanted_ids, present_ids) catch full { no_room = full }
  spec end = tidying.shelves
  proof if can_plan(normal, current) and no_room is none {
    all_end_in_order(gone, normal, current, wanted, wanted_ids, end)
  }

  planned = Plan { steps: tidying.steps, no_room, gone }
  prove if can_plan(normal, current) { puts_in_order(planned, normal, current, end) }
  planned
}

// The steps so far, and the shelves as they leave them.
type Tidying { start: ProofOnly<Arrangement>, shelves: Arrangement, steps: List<Step> = [] }
  claim leads(@steps, @start, @shelves)

fn Tidying.put_all_in_order(
  edit self,
  wanted: Arrangement,
  wanted_ids: Set<Int>,
  present_ids: Set<Int>,
) {
  spec current = old @shelves
  spec is_sound = wanted.has_distinct_ids() and current.has_distinct_ids()
  proved require every id: Int {
    wanted_ids.has(id) == wanted.has_container(id)
      and present_ids.has(id) == @shelves.has_container(id)
  }

  claim identical(@start, old @start)
  claim if fails full {
    @shelves.row(full.shelf_id).size >= promised_limits.per_shelf
  }

  claim if succeeds and is_sound {
    has_same_containers(current, @shelves) and every id: Int {
      if wanted.shelves.has(id) { has_had_turn(id, wanted, current, wanted_ids, @shelves) }
    }
  }

  for shelf_id, shelf in wanted.shelves {
    invariant identical(@start, old @start)
    invariant if is_sound {
      has_same_containers(current, @shelves) and every id: Int {
        if wanted.shelves.has(id) and not _rest.has(id) {
          has_had_turn(id, wanted, current, wanted_ids, @shelves)
        }
      }
    }

    hers = shelf.containers.map(it => it.id).filter(id => present_ids.has(id))
    spec before = @shelves
    prove hers == hers_on(wanted, current, shelf_id)
    prove (hers.size < shelf.containers.size) == has_gap(wanted, current, shelf_id)
    proof if is_sound { hers_are_wanted(wanted, current, shelf_id) }

    // Closing a gap could put a container in the spot of one that feels like it.
    if hers.size < shelf.containers.size {
      @bring_home(shelf_id, hers)
    } else {
      @put_in_order(shelf_id, hers, wanted_ids)
    }

    proof if is_sound {
      turns_last(shelf_id, wanted, current, wanted_ids, before, @shelves)
    }

    prove if is_sound {
      has_had_turn(shelf_id, wanted, current, wanted_ids, @shelves)
    }
  }
}

fn Tidying.bring_home(edit self, shelf_id: Int, hers: [Int]) {
  spec was = old @shelves
  claim identical(@start, old @start)
  claim if fails full {
    @shelves.row(full.shelf_id).size >= promised_limits.per_shelf
  }

  claim if succeeds and was.has_distinct_ids() {
    only_tends(shelf_id, hers, was, @shelves) and are_home(@shelves, shelf_id, hers)
  }

  for index, id in hers {
    invariant identical(@start, old @start)
    invariant if was.has_distinct_ids() {
      @shelves.has_distinct_ids()
        and only_tends(shelf_id, hers, was, @shelves)
        and are_home(@shelves, shelf_id, hers[..index])
    }

    if ids_on(@shelves, shelf_id).has(id) { continue }
    spec before = @shelves
    @move_into_her_order(shelf_id, hers, index)
    proof if was.has_distinct_ids() { tends_on(id, shelf_id, hers, was, before, @shelves) }
  }
}

// Other shelves' containers stay where they are until their own shelf's turn.
fn Tidying.put_in_order(edit self, shelf_id: Int, hers: [Int], wanted_ids: Set<Int>) {
  spec was = old @shelves
  spec is_sound = was.has_distinct_ids()
    and hers.all_distinct(id => id)
    and every id in hers { wanted_ids.has(id) }
  claim identical(@start, old @start)
  claim if fails full {
    @shelves.row(full.shelf_id).size >= promised_limits.per_shelf
  }

  claim if succeeds and is_sound {
    only_tends(shelf_id, hers, was, @shelves)
      and are_home(@shelves, shelf_id, hers)
      and are_lined_up(@shelves, shelf_id, hers, wanted_ids)
  }

  belonging = belonging_on(@shelves, shelf_id, hers, wanted_ids)
  var settled = left_alone(belonging, hers)
  prove if is_sound { are_settled(@shelves, shelf_id, hers, settled) }
  for index, id in hers {
    invariant identical(@start, old @start)
    invariant every done in hers[..index] { settled.has(done) }
    invariant if is_sound {
      @shelves.has_distinct_ids()
        and only_tends(shelf_id, hers, was, @shelves)
        and are_settled(@shelves, shelf_id, hers, settled)
    }

    if settled.has(id) { continue }
    spec before = @shelves
    @move_into_her_order(shelf_id, hers, index)
    proof if is_sound {
      tends_on(id, shelf_id, hers, was, before, @shelves)
      hers_settles(index, shelf_id, hers, settled, before, @shelves)
    }

    settled.push(id)
  }

  for index, id in belonging {
    invariant identical(@start, old @start)
    invariant every done in hers { settled.has(done) }
    invariant every done in belonging[..index] { settled.has(done) }
    invariant if is_sound {
      @shelves.has_distinct_ids()
        and only_tends(shelf_id, hers, was, @shelves)
        and are_settled(@shelves, shelf_id, hers, settled)
    }

    if settled.has(id) { continue }
    spec before = @shelves
    @move_to_right_end(id, shelf_id)
    proof if is_sound {
      tends_on(id, shelf_id, hers, was, before, @shelves)
      new_one_settles(id, shelf_id, hers, settled, before, @shelves)
    }

    settled.push(id)
  }

  proof if is_sound {
    settled_are_lined_up(@shelves, shelf_id, hers, settled, wanted_ids)
  }
}

fn ids_on(shelves: Arrangement, shelf_id: Int) -> List<Int> {
  claim if shelves.has_distinct_ids() {
    (every id: Int { result.has(id) == is_on(shelves, id, shelf_id) })
      and every i in 0..result.size { position_of(shelves, result[i]) == i + 1 }
  }

  row = shelves.row(shelf_id)
  prove every i in 0..row.size { shelves.at(Spot { shelf_id, position: i + 1 }) == row[i] }
  row.map(container => container.id)
}

// Her containers that are on that shelf and its new ones, from the left.
fn belonging_on(
  shelves: Arrangement,
  shelf_id: Int,
  hers: [Int],
  wanted_ids: Set<Int>,
) -> List<Int> {
  claim if shelves.has_distinct_ids() {
    (every id: Int {
      result.has(id) == (is_on(shelves, id, shelf_id) and (hers.has(id) or not wanted_ids.has(id)))
    })
      and every j in 0..result.size {
        every i in 0..j {
          position_of(shelves, result[i]) < position_of(shelves, result[j])
        }
      }
  }

  ids_on(shelves, shelf_id).filter(id => hers.has(id) or not wanted_ids.has(id))
}

// As many of those as already stand in her order, with new ones last.
fn left_alone(belonging: [Int], hers: [Int]) -> List<Int> {
  claim every id in result { belonging.has(id) }
  claim every a in result {
    every b in result {
      rank(hers, a) >= rank(hers, b) or any j in 0..belonging.size {
        belonging[j] == b and any i in 0..j { belonging[i] == a }
      }
    }
  }

  ranks = belonging.map(id => hers.find(id) else hers.size)
  longest_run(ranks).map(index => belonging[index])
}

// The indexes of as many ranks as possible that never go down. Of equally long runs, it's the one
// with the lowest first rank, then the lowest second, and so on.
fn longest_run(ranks: [Int]) -> List<Int> {
  claim every a in result {
    0 <= a < ranks.size and every b in result { a >= b or ranks[a] <= ranks[b] }
  }

  var lengths = List.filled(ranks.size, 1)  // of the longest run that starts at each index
  for start in reverse 0..ranks.size {
    for next in start + 1..ranks.size {
      if ranks[next] >= ranks[start] { lengths[start] = max(lengths[start], lengths[next] + 1) }
    }
  }

  var run = List<Int>(), candidates = List.filled_by(ranks.size, index => index)
  while candidates.min_by(index => (-lengths[index], ranks[index])) is some(best) {
    invariant every a in run {
      0 <= a < ranks.size and every b in run { a >= b or ranks[a] <= ranks[b] }
    }

    invariant every b in candidates {
      0 <= b < ranks.size and every a in run { a < b and ranks[a] <= ranks[b] }
    }

    run.push(best)
    candidates = candidates.filter(index => index > best and ranks[index] >= ranks[best])
  }

  run
}

// Those before it in her order have to be home already.
fn Tidying.move_into_her_order(edit self, shelf_id: Int, hers: [Int], index: Int) {
  if index == 0 {
    @move(hers[index], Spot { shelf_id, position: 1 })
  } else {
    @move_after(hers[index], shelf_id, hers[index - 1])
  }
}

fn Tidying.move_after(edit self, id: Int, shelf_id: Int, left_id: Int) {
  claim identical(@start, old @start)
  claim if fails full {
    @shelves.row(full.shelf_id).size >= promised_limits.per_shelf
  }

  claim if succeeds and (old @shelves).has_distinct_ids() {
    has_moved(id, shelf_id, old @shelves, @shelves)
      and position_of(@shelves, id) == position_of(@shelves, left_id) + 1
  }

  left = @shelves.row_without(shelf_id, id).find_where(it => it.id == left_id)
    else panic("the one that she expects before it is already home")
  @move(id, Spot { shelf_id, position: left + 2 })
  prove @shelves.at(Spot { shelf_id, position: left + 1 })?.id == left_id
}

fn Tidying.move_to_right_end(edit self, id: Int, shelf_id: Int) {
  claim identical(@start, old @start)
  claim if fails full {
    @shelves.row(full.shelf_id).size >= promised_limits.per_shelf
  }

  claim if succeeds and (old @shelves).has_distinct_ids() {
    has_moved(id, shelf_id, old @shelves, @shelves) and every other: Int {
      if other != id and is_on(@shelves, other, shelf_id) {
        position_of(@shelves, other) < position_of(@shelves, id)
      }
    }
  }

  @move(id, Spot { shelf_id, position: @shelves.row_without(shelf_id, id).size + 1 })
}

fn Tidying.move(edit self, id: Int, to: Spot) {
  spec others = (old @shelves).row_without(to.shelf_id, id)
  claim identical(@start, old @start)
  claim if fails full {
    @shelves.row(full.shelf_id).size >= promised_limits.per_shelf
  }

  claim if succeeds {
    @shelves.row(to.shelf_id).size == others.size + 1
      and every i in 0..to.position - 1 { @shelves.row(to.shelf_id)[i] == others[i] }
  }

  claim if succeeds and (old @shelves).has_distinct_ids() {
    has_moved(id, to.shelf_id, old @shelves, @shelves) and spot_of(@shelves, id) == to
  }

  Placed { container, spot: from } = @shelves.find(id) else panic("only what's there is moved")
  neighbors = @shelves.row_without(to.shelf_id, id)
  if neighbors.size >= max_per_shelf { fail NoRoom { shelf_id: to.shelf_id, name: container.name } }
  step = Step { container, from, to, after: neighbors.get(to.position - 2)?.name }

  // allow(slow-guard): it only goes through one shelf.
  @shelves.place(container, to)
  prove is_step(step, old @shelves, @shelves)
  proof leads_on(@steps, step, @start, old @shelves, @shelves)
  proof if (old @shelves).has_distinct_ids() { step_has_moved(step, old @shelves, @shelves) }

  @steps.push(step)
}
