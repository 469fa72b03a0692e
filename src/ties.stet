// A container that has moved between two shelves ties them, and neither can be accepted by itself.
// She would then expect it in two places, or in none.
import ./arrangement { Arrangement, Placed, Spot }

pub spec fn is_tied(normal: Arrangement, shown: Arrangement, shelf_id: Int) -> Bool {
  any spot: Spot { has_crossed(normal, shown, spot, shelf_id) }
}

// Whether the container at that spot has come to that shelf from another, or has left it.
spec fn has_crossed(normal: Arrangement, shown: Arrangement, spot: Spot, shelf_id: Int) -> Bool {
  shown.at(spot) is some(container) and any usual: Spot {
    normal.at(usual)?.id == container.id
      and (usual.shelf_id == shelf_id) != (spot.shelf_id == shelf_id)
  }
}

// What to tell her about each shelf that's tied to another, by its id.
pub fn ties(normal: Arrangement, shown: Arrangement) -> Map<Int, Text> {
  claim if normal.has_distinct_ids() {
    every id: Int { result.has(id) == is_tied(normal, shown, id) }
  }

  var reasons = Map<Int, Text>()
  placements = shown.placements()
  for index, Placed { container, spot } in placements {
    invariant if normal.has_distinct_ids() {
      every id: Int {
        reasons.has(id) == any it in placements[..index] { has_crossed(normal, shown, it.spot, id) }
      }
    }

    usual = normal.find(container.id) else continue
    (from, to) = (usual.spot.shelf_id, spot.shelf_id)
    if from == to { continue }
    move = "{container.name} moved from {shown.shelf_name(from)} to {shown.shelf_name(to)}"
    for id in [from, to] {
      if reasons.has(id) { continue }
      reasons[id] = "{shown.shelf_name(id)} can't be accepted by itself, because {move}."
    }
  }

  reasons
}
