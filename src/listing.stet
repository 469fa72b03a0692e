// The cook's own account of her shelves. Each edit goes in both arrangements, since it changes how
// the kitchen is described and moves nothing.
import calls
import unicode
import ../share/limits { max_per_shelf, max_shelves }
import ./arrangement { Arrangement, Container, ContainerName, Feel, Shelf, ShelfName }
import ./change { check_name_is_free, standing }
import ./kitchen { Kitchen }

// `contents` names its containers from the left, with commas or line breaks between them.
pub fn add_shelf(edit kitchen: Kitchen, name: ShelfName, contents: Str) {
  if kitchen.current.shelves.size >= max_shelves {
    fail calls.invalid("A kitchen can have {max_shelves} shelves.")
  }

  check_shelf_name_is_free(kitchen.current, name)
  shelf_id = kitchen.new_id()
  kitchen.current.shelves[shelf_id] = Shelf { name }
  var containers = List<Container>()
  for container_name in read_names(contents) {
    check_container_name_is_free(kitchen, container_name)
    id = kitchen.new_id()
    containers.push(Container { id, name: container_name, feel: :group(id) })
    kitchen.current.shelves[shelf_id] = Shelf { name, containers }
  }

  kitchen.normal.shelves[shelf_id] = Shelf { name, containers }
  kitchen.outdate_reports()
}

fn read_names(contents: Str) -> List<ContainerName> {
  var names = List<ContainerName>()
  for part in contents.replace("\n", ",").split(',') {
    typed = unicode.trim(part)
    if typed.is_empty() { continue }
    if names.size == max_per_shelf {
      fail calls.invalid("A shelf can have {max_per_shelf} containers.", field: "contents")
    }

    names.push(ContainerName.of(typed) else fail calls.invalid(name_too_long, field: "contents"))
  }

  names
}

const name_too_long =
  "A name can have 40 characters. Put a comma between one container and the next."

fn check_shelf_name_is_free(current: Arrangement, name: Str, for_id: Int? = none) {
  key = unicode.name_key(name)
  if current.shelves.any((id, shelf) => id != for_id and unicode.name_key(shelf.name) == key) {
    fail calls.invalid("You already have a shelf called {name}.")
  }
}

pub fn shelf(kitchen: Kitchen, id: Int) -> Shelf {
  kitchen.current.shelves.get(id) else fail calls.invalid("That shelf has been removed.")
}

pub fn rename_shelf(edit kitchen: Kitchen, id: Int, name: ShelfName) {
  check_shelf_name_is_free(kitchen.current, name, for_id: id)
  if edit kitchen.normal.shelves.get(id) is some(renamed) { renamed.name = name }
  if edit kitchen.current.shelves.get(id) is some(renamed) { renamed.name = name }
  kitchen.outdate_reports()
}

// Its containers go with it.
pub fn remove_shelf(edit kitchen: Kitchen, id: Int) {
  // She can't lose the news of a change by removing the shelf that it happened on.
  claim succeeds == (old kitchen).is_as_expected(id)

  if not kitchen.is_as_expected(id) {
    fail calls.invalid("This shelf has changes that you haven't accepted. Read your report first.")
  }

  kitchen.normal.shelves.retain((other, _) => other != id)
  kitchen.current.shelves.retain((other, _) => other != id)
  kitchen.outdate_reports()
}

pub fn rename_container(edit kitchen: Kitchen, id: Int, name: ContainerName) {
  if standing(kitchen.current, id).container.name == name { return }
  check_container_name_is_free(kitchen, name, for_id: id)
  describe(edit kitchen, container => {
    if container.id == id { container.name = name }
  })
}

// A container that's gone keeps its name until she has accepted that.
fn check_container_name_is_free(kitchen: Kitchen, name: Str, for_id: Int? = none) {
  check_name_is_free(kitchen.current, name, for_id)
  check_name_is_free(kitchen.normal, name, for_id) catch _ {
    fail calls.invalid(
      "Your report says that {name} ran out. Accept that before you use its name again."
    )
  }
}

// Whatever already felt like one of them now feels like them all.
pub fn note_alike(edit kitchen: Kitchen, ids: Set<Int>) {
  if ids.size < 2 { fail calls.invalid("Pick two or more containers.") }
  var known_feels = List<Feel>()
  for id in ids {
    feel = standing(kitchen.current, id).container.feel
    if feel is not :unknown { known_feels.push(feel) }
  }

  group = kitchen.new_id()
  describe(edit kitchen, container => {
    if ids.has(container.id) or known_feels.has(container.feel) { container.feel = :group(group) }
  })
}

// Notes that a container feels like no other.
pub fn note_distinct(edit kitchen: Kitchen, id: Int) {
  _ = standing(kitchen.current, id)
  group = kitchen.new_id()
  describe(edit kitchen, container => {
    if container.id == id { container.feel = :group(group) }
  })
}

// Edits each container in both arrangements.
fn describe(edit kitchen: Kitchen, edit_container: fn(edit Container)) {
  describe_in(edit kitchen.normal, edit_container)
  describe_in(edit kitchen.current, edit_container)
  kitchen.outdate_reports()
}

fn describe_in(edit arrangement: Arrangement, edit_container: fn(edit Container)) {
  for _, edit each_shelf in arrangement.shelves {
    for edit container in each_shelf.containers { edit_container(edit container) }
  }
}
