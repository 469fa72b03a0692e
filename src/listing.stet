// The cook's own account of her shelves. Each edit goes in both arrangements, since it changes how
// the kitchen is described and moves nothing.
import calls
import unicode
import ../share/limits { max_per_shelf, max_shelves }
import ./arrangement { Arrangement, Container, ContainerName, Feel, Shelf, ShelfName, Spot }
import ./change { standing }
import ./kitchen { Kitchen }
import ./kitchen_rules
import ./names {
  check_has_no_comma, check_name_is_free_in_both, check_shelf_name_is_free,
  has_distinct_spellings_spec,
}

// What each edit here has to keep to.
spec fn only_describes(was: Kitchen, now: Kitchen) -> Bool {
  identical(now.visits, was.visits)
    and kitchen_rules.keeps_shelf_rules(was, now)
    and (identical(now, was)
      or kitchen_rules.keeps_requests_spec(was.requests, now.requests, now.normal, now.current))
    and (if was.is_sound() { kitchen_rules.keeps_unaccepted_spec(was, now) })
}

spec fn changes_no_other(was: Kitchen, now: Kitchen, id: Int) -> Bool {
  every spot: Spot {
    (was.current.at(spot)?.id == id or now.current.at(spot) == was.current.at(spot))
      and (was.normal.at(spot)?.id == id or now.normal.at(spot) == was.normal.at(spot))
  }
}

// `contents` names its containers from the left, with commas or line breaks between them.
pub fn add_shelf(edit kitchen: Kitchen, name: ShelfName, contents: Str) {
  claim if succeeds { only_describes(old kitchen, kitchen) }

  if kitchen.current.shelves.size >= max_shelves {
    fail calls.invalid("A kitchen can have {max_shelves} shelves.")
  }

  check_shelf_name_is_free(kitchen.current, name)
  shelf_id = kitchen.new_id()
  kitchen.current.shelves[shelf_id] = Shelf { name }
  var containers = List<Container>()
  for container_name in read_names(contents) {
    invariant identical(kitchen.visits, old kitchen.visits)
    invariant identical(kitchen.requests, old kitchen.requests)
    invariant kitchen.revision >= shelf_id and identical(kitchen.normal, old kitchen.normal)
    invariant every id: Int {
      kitchen.current.shelves.get(id)
        == if id == shelf_id {
          Shelf { name, containers }
        } else {
          (old kitchen.current).shelves.get(id)
        }
    }

    invariant every container in containers { shelf_id < container.id <= kitchen.revision }
    invariant every container in containers { not container.name.has(',') }
    invariant containers.all_distinct(container => container.id)
    invariant if has_distinct_spellings_spec(old kitchen.current) {
      has_distinct_spellings_spec(kitchen.current)
    }

    invariant kitchen_rules.adds_no_twins_spec(kitchen.normal, old kitchen.current, kitchen.current)

    check_name_is_free_in_both(kitchen.normal, kitchen.current, container_name)
    id = kitchen.new_id()
    containers.push(Container { id, name: container_name, feel: :group(id) })
    kitchen.current.shelves[shelf_id] = Shelf { name, containers }
  }

  kitchen.normal.shelves[shelf_id] = Shelf { name, containers }
  kitchen.outdate_reports()
  prove if (old kitchen).is_sound() {
    kitchen.current.has_distinct_ids() and kitchen.normal.has_distinct_ids()
  }

  prove if (old kitchen).is_sound() {
    kitchen.current.has_ids_up_to(kitchen.revision)
      and kitchen.normal.has_ids_up_to(kitchen.revision)
  }

  prove if (old kitchen).is_sound() { kitchen.normal.has_shelves_of(kitchen.current) }
}

fn read_names(contents: Str) -> List<ContainerName> {
  claim if succeeds {
    every name in result { not name.has(',') }
  }

  var names = List<ContainerName>()
  for part in contents.replace("\n", ",").split(',') {
    typed = unicode.trim(part)
    if typed.is_empty() { continue }
    if names.size == max_per_shelf {
      fail calls.invalid("A shelf can have {max_per_shelf} containers.", field: "contents")
    }

    names.push(ContainerName.of(typed) else fail calls.invalid(name_too_long, field: "contents"))
  }

  names
}

const name_too_long =
  "A name can have 40 characters. Put a comma between one container and the next."

pub fn shelf(kitchen: Kitchen, id: Int) -> Shelf {
  kitchen.current.shelves.get(id) else fail calls.invalid("That shelf has been removed.")
}

pub fn rename_shelf(edit kitchen: Kitchen, id: Int, name: ShelfName) {
  claim if succeeds { only_describes(old kitchen, kitchen) }

  // A shelf that was saved with a twin may keep its name.
  if kitchen.current.shelf_name(id) != name {
    check_shelf_name_is_free(kitchen.current, name, for_id: id)
  }

  if edit kitchen.normal.shelves.get(id) is some(renamed) { renamed.name = name }
  if edit kitchen.current.shelves.get(id) is some(renamed) { renamed.name = name }
  kitchen.outdate_reports()
}

// Its containers go with it.
pub fn remove_shelf(edit kitchen: Kitchen, id: Int) {
  claim if succeeds { only_describes(old kitchen, kitchen) }

  // She can't miss a change by removing the shelf that it happened on.
  claim succeeds == (old kitchen).is_as_expected(id)

  if not kitchen.is_as_expected(id) {
    fail calls.invalid("This shelf has changes that you haven't accepted. Read your report first.")
  }

  kitchen.normal.shelves.retain((other, _) => other != id)
  kitchen.current.shelves.retain((other, _) => other != id)
  kitchen.outdate_reports()
  prove every spot: Spot {
    kitchen.normal.at(spot)
        == (if spot.shelf_id == id { none } else { (old kitchen.normal).at(spot) })
      and kitchen.current.at(spot)
        == (if spot.shelf_id == id { none } else { (old kitchen.current).at(spot) })
  }

  prove if has_distinct_spellings_spec(old kitchen.current) {
    has_distinct_spellings_spec(kitchen.current)
  }

  prove if (old kitchen).is_sound() {
    kitchen.current.has_distinct_ids() and kitchen.normal.has_distinct_ids()
  }

  prove if (old kitchen).is_sound() {
    kitchen.current.has_ids_up_to(kitchen.revision)
      and kitchen.normal.has_ids_up_to(kitchen.revision)
  }

  prove if (old kitchen).is_sound() { (old kitchen.normal).has_shelves_of(old kitchen.current) }
  prove if (old kitchen).is_sound() { kitchen.normal.has_shelves_of(kitchen.current) }
}

pub fn rename_container(edit kitchen: Kitchen, id: Int, name: ContainerName) {
  claim changes_no_other(old kitchen, kitchen, id)
  claim if succeeds { only_describes(old kitchen, kitchen) }

  if standing(kitchen.current, id).container.name == name { return }
  check_has_no_comma(name)
  check_name_is_free_in_both(kitchen.normal, kitchen.current, name, for_id: id)
  describe(edit kitchen, it => if it.id == id { Container { ..it, name } } else { it })
}

// Whatever already felt like one of them now feels like them all.
pub fn note_alike(edit kitchen: Kitchen, ids: Set<Int>) {
  // She's now warned if one of them takes another's spot.
  claim if succeeds {
    every one: Spot, other: Spot {
      if kitchen.current.at(one) is some(a) and ids.has(a.id) {
        (if kitchen.current.at(other) is some(b) and ids.has(b.id) { a.feel == b.feel })
          and (if kitchen.normal.at(other) is some(b) and ids.has(b.id) { a.feel == b.feel })
      }
    }
  }

  claim if succeeds { only_describes(old kitchen, kitchen) }

  if ids.size < 2 { fail calls.invalid("Pick two or more containers.") }
  var known_feels = List<Feel>()
  for id in ids {
    feel = standing(kitchen.current, id).container.feel
    if feel is not :unknown { known_feels.push(feel) }
  }

  group = kitchen.new_id()
  describe(edit kitchen, it => {
    is_alike = ids.has(it.id) or known_feels.has(it.feel)
    if is_alike { Container { ..it, feel: :group(group) } } else { it }
  })
}

// Notes that a container feels like no other.
pub fn note_distinct(edit kitchen: Kitchen, id: Int) {
  claim changes_no_other(old kitchen, kitchen, id)
  claim if succeeds { only_describes(old kitchen, kitchen) }

  _ = standing(kitchen.current, id)
  group = kitchen.new_id()
  describe(edit kitchen, it => if it.id == id {
    Container { ..it, feel: :group(group) }
  } else {
    it
  })
}

// Replaces each container in both arrangements.
fn describe(edit kitchen: Kitchen, described: fn(Container) -> Container) {
  describe_in(edit kitchen.normal, described)
  describe_in(edit kitchen.current, described)
  kitchen.outdate_reports()
}

fn describe_in(edit arrangement: Arrangement, described: fn(Container) -> Container) {
  claim arrangement.has_shelves_of(old arrangement)
  claim every id: Int {
    arrangement.row(id) == (old arrangement).row(id).map(described)
  }

  claim every spot: Spot {
    arrangement.at(spot) == (old arrangement).at(spot).map(described)
  }

  for _, edit each_shelf in arrangement.shelves {
    each_shelf.containers = each_shelf.containers.map(described)
  }
}
