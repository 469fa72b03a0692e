// Whether a shelf is in order: each container that the cook expects there is in its spot, with only
// new ones to their right. A replacement counts as the container that it replaces.
import ./arrangement { Arrangement, Spot }
import ./replacements { Vacancies, is_new, replaces }

pub spec fn is_in_order(normal: Arrangement, current: Arrangement, shelf_id: Int) -> Bool {
  opaque

  (hers, row) = (normal.row(shelf_id), current.row(shelf_id))
  row.size >= hers.size and every i in 0..row.size {
    if i < hers.size {
      row[i].id == hers[i].id or replaces(normal, current, row[i], hers[i])
    } else {
      is_new(normal, current, row[i])
    }
  }
}

// The ids of the shelves that aren't in order.
pub fn out_of_order(normal: Arrangement, current: Arrangement) -> List<Int> {
  claim every id: Int {
    result.has(id) == (current.shelves.has(id) and not is_in_order(normal, current, id))
  }

  vacancies = Vacancies(normal, current)
  current.shelves.keys().filter(shelf_id => not stands_in_order(vacancies, shelf_id))
}

fn stands_in_order(vacancies: Vacancies, shelf_id: Int) -> Bool {
  claim result == is_in_order(vacancies.normal, vacancies.current, shelf_id)

  (hers, row) = (vacancies.normal.row(shelf_id), vacancies.current.row(shelf_id))
  for index, container in row {
    if hers.get(index)?.id == container.id { continue }
    if vacancies.is_expected(container) { return false }
    vacant = vacancies.left_for(container)
    fits = if index < hers.size {
      vacant.has(Spot { shelf_id, position: index + 1 })
    } else {
      vacant.is_empty()
    }

    if not fits { return false }
  }

  row.size >= hers.size
}
