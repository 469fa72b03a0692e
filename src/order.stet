// Whether a shelf is in order: each container that the cook expects there is in its spot, with only
// new ones to their right. A replacement counts as the container that it replaces.
import unicode
import ./arrangement { Arrangement, Placed, Spot }

// What she expects, with each replacement in the spot of the container that it replaces.
pub fn with_replacements(normal: Arrangement, current: Arrangement) -> Arrangement {
  (expected_ids, present_ids) = (normal.ids(), current.ids())
  var gone_by_name = Map<Text, List<Spot>>()
  for Placed { container, spot } in normal.placements() {
    if not present_ids.has(container.id) {
      gone_by_name.get_or_insert(unicode.name_key(container.name), []).push(spot)
    }
  }

  var wanted = normal
  for Placed { container, spot } in current.placements() {
    if expected_ids.has(container.id) { continue }

    // She may expect two of that name, if she added one while the report had the other as gone.
    vacant = gone_by_name.get(unicode.name_key(container.name)) else continue
    home = vacant.first_where(it => it.shelf_id == spot.shelf_id) else vacant[0]
    wanted.shelves[home.shelf_id].containers[home.position - 1] = container
  }

  wanted
}

// The ids of the shelves that aren't in order, in the order that she listed them.
pub fn out_of_order(normal: Arrangement, current: Arrangement) -> List<Int> {
  wanted = with_replacements(normal, current)
  wanted_ids = wanted.ids()
  current.shelves.keys().filter(id => {
    (hers, row) = (wanted.row(id).map(it => it.id), current.row(id).map(it => it.id))
    row.size < hers.size
      or row[..hers.size] != hers
      or row[hers.size..].any(it => wanted_ids.has(it))
  })
}
