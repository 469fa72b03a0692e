// The fewest moves that put the shelves in order.
import ../share/limits { max_per_shelf }
import ./arrangement { Arrangement, Container, Placed, Spot }
import ./order { with_replacements }

// The spots assume that the earlier steps are done. `after` names what's then to its left.
pub data Step { container: Container, from: Spot, to: Spot, after: Text? }

pub data NoRoom { shelf_id: Int, name: Text }

// `no_room` is why the steps end early, if they do. `gone` has what leaves a gap, where she expects
// it.
pub data Plan { steps: List<Step>, no_room: NoRoom?, gone: List<Placed> }

pub fn plan(normal: Arrangement, current: Arrangement) -> Plan {
  wanted = with_replacements(normal, current)
  (wanted_ids, present_ids) = (wanted.ids(), current.ids())
  gone = wanted.placements().filter(it => not present_ids.has(it.container.id))
  var tidying = Tidying { shelves: current }
  for shelf_id, shelf in wanted.shelves {
    present = shelf.containers.map(it => it.id).filter(id => present_ids.has(id))
    {
      // Closing a gap could put a container in the spot of one that feels like it.
      if present.size < shelf.containers.size {
        tidying.bring_home(shelf_id, present)
      } else {
        tidying.put_in_order(shelf_id, present, wanted_ids)
      }
    } catch no_room {
      return Plan { steps: tidying.steps, no_room, gone }
    }
  }

  Plan { steps: tidying.steps, no_room: none, gone }
}

// The steps so far, and the shelves as they leave them.
type Tidying { shelves: Arrangement, steps: List<Step> = [] }

fn Tidying.bring_home(edit self, shelf_id: Int, hers: [Int]) {
  for id in hers {
    if not @shelves.row(shelf_id).any(it => it.id == id) { @move_to_right_end(id, shelf_id) }
  }
}

// Other shelves' containers stay where they are until their own shelf's turn.
fn Tidying.put_in_order(edit self, shelf_id: Int, hers: [Int], wanted_ids: Set<Int>) {
  belonging =
    @shelves.row(shelf_id).map(it => it.id).filter(id => hers.has(id) or not wanted_ids.has(id))
  staying = longest_run(belonging.map(id => hers.find(id) else hers.size)).map(at => belonging[at])
  for index, id in hers {
    if staying.has(id) { continue }
    if index == 0 {
      @move(id, Spot { shelf_id, position: 1 })
    } else {
      @move_after(id, shelf_id, hers[index - 1])
    }
  }

  for id in belonging {
    if not hers.has(id) and not staying.has(id) { @move_to_right_end(id, shelf_id) }
  }
}

// The indexes of as many ranks as possible that never go down. Of equally long runs, it's the one
// with the lowest first rank, then the lowest second, and so on.
fn longest_run(ranks: [Int]) -> List<Int> {
  var lengths = List.filled(ranks.size, 1)  // of the longest run that starts at each index
  for start in reverse 0..ranks.size {
    for next in start + 1..ranks.size {
      if ranks[next] >= ranks[start] { lengths[start] = max(lengths[start], lengths[next] + 1) }
    }
  }

  var run = List<Int>(), candidates = List.filled_by(ranks.size, index => index)
  while candidates.min_by(index => (-lengths[index], ranks[index])) is some(best) {
    run.push(best)
    candidates = candidates.filter(index => index > best and ranks[index] >= ranks[best])
  }

  run
}

fn Tidying.move_after(edit self, id: Int, shelf_id: Int, left_id: Int) {
  left = @shelves.row_without(shelf_id, id).find_where(it => it.id == left_id)
    else panic("the one that she expects before it is already home")
  @move(id, Spot { shelf_id, position: left + 2 })
}

fn Tidying.move_to_right_end(edit self, id: Int, shelf_id: Int) {
  @move(id, Spot { shelf_id, position: @shelves.row_without(shelf_id, id).size + 1 })
}

fn Tidying.move(edit self, id: Int, to: Spot) {
  Placed { container, spot: from } = @shelves.find(id) else panic("only what's there is moved")
  others = @shelves.row_without(to.shelf_id, id)
  if others.size >= max_per_shelf { fail NoRoom { shelf_id: to.shelf_id, name: container.name } }
  @steps.push(Step { container, from, to, after: others.get(to.position - 2)?.name })
  @shelves.place(container, to)
}
