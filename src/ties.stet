// A container that has moved between two shelves ties them, and neither can be accepted by itself.
// She would then expect it in two places, or in none.
import ./arrangement { Arrangement, Placed }

// What to tell her about each shelf that's tied to another, by its id.
pub fn ties(normal: Arrangement, shown: Arrangement) -> Map<Int, Text> {
  var reasons = Map<Int, Text>()
  for Placed { container, spot } in shown.placements() {
    usual = normal.find(container.id) else continue
    (from, to) = (usual.spot.shelf_id, spot.shelf_id)
    if from == to { continue }
    move = "{container.name} moved from {shown.shelf_name(from)} to {shown.shelf_name(to)}"
    for id in [from, to] {
      if reasons.has(id) { continue }
      reasons[id] = "{shown.shelf_name(id)} can't be accepted by itself, because {move}."
    }
  }

  reasons
}
