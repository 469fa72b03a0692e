// What someone can report about one container, and what that does to the shelves.
import calls
import ../share/limits { max_per_shelf }
import ./arrangement { Arrangement, Container, ContainerName, Feel, Placed, Spot }
import ./findings { spot_in_words }
import ./kitchen_rules { adds_no_twins_spec, inherits_feel_spec }
import ./names {
  as_she_spells_it, check_has_no_comma, check_name_is_free, has_distinct_spellings_spec,
  is_name_taken, mean_the_same, mean_the_same_spec, refusal_for_name, sound_of,
}

// What a new container feels like, according to whoever adds it.
pub type Likeness = like(container_id: Int) | nothing_else | not_sure

pub type Change =
  | add(name: ContainerName, likeness: Likeness, to: Spot)
  | move(id: Int, to: Spot)
  | remove(id: Int)  // It's used up, and has left the shelf.
  | empty(id: Int)   // It's used up, and still stands in its place.
  | refill(id: Int)
  | put_back(id: Int, to: Spot, is_empty: Bool)  // It was reported as gone.

// Makes the change, and returns what was done, in words that can follow a person's name. `revision`
// is new to this kitchen, so it can serve as a new container's id.
pub fn Change.apply(self, edit current: Arrangement, normal: Arrangement, revision: Int) -> Text {
  // It affects the container that it names, in the way that it says, and nothing else.
  claim if succeeds { @has_happened(old current, current, normal, revision) }
  claim if succeeds {
    current.differs_only_in(@container_id(revision), old current)
  }

  claim every spot: Spot {
    if current.at(spot) is some(other) and other.id != @container_id(revision) {
      (old current).holds(other)
    }
  }

  claim if fails { identical(current, old current) }

  // What was used up, whether its container stayed or went, isn't back unless someone says so.
  claim every spot: Spot {
    if current.at(spot) is some(container) and not container.is_empty {
      is_stocked(old current, container.id)
        or (container.id == @container_id(revision) and @says_it_is_stocked())
    }
  }

  // A name with a comma is one that was already there.
  claim every spot: Spot {
    if current.at(spot) is some(container) and container.name.has(',') {
      any other: Spot {
        (old current).at(other)?.name == container.name or normal.at(other)?.name == container.name
      }
    }
  }

  // No two containers come to share an id or a name.
  claim if (old current).has_distinct_ids() { current.has_distinct_ids() }
  claim if has_distinct_spellings_spec(old current) { has_distinct_spellings_spec(current) }
  claim adds_no_twins_spec(normal, old current, current)
  claim if (old current).has_ids_up_to(revision) and normal.has_ids_up_to(revision) {
    current.has_ids_up_to(revision)
  }

  // Nothing that really happened is turned away.
  claim if @is_possible(old current, normal, revision) { succeeds }

  match self {
    :add(typed, likeness, to) => {
      check_has_no_comma(typed)
      name = as_she_spells_it(normal, typed)
      check_name_is_free(current, name)
      feel = feel_of_newcomer(current, normal, likeness, revision)
      put(edit current, Container { id: revision, name, feel }, to)
      "added {name} at {spot_in_words(current, to)}"
    }
    :move(id, to) => move(edit current, normal, id, to, revision)
    :remove(id) => {
      Placed { container, spot } = standing(current, id)
      current.take_off(id)
      "used up {container.name}, and took its container from {spot_in_words(current, spot)}"
    }
    :empty(id) => "used up {set_empty(edit current, id, true)}, and left its container in place"
    :refill(id) => "refilled {set_empty(edit current, id, false)}"
    :put_back(id, to, is_empty) => put_back(edit current, normal, id, to, is_empty, revision)
  }
}

// The change to make when it's a visitor who reports this one. Only the cook can end a note of
// hers or settle a doubt, so a replacement that would do either counts as "not sure".
pub fn Change.by_visitor(self, current: Arrangement, normal: Arrangement, revision: Int) -> Change {
  // Only a new container's feel can differ from what they said, and then it's "not sure".
  claim if succeeds and result != self {
    self is :add(name, _, to) and result == :add(name, :not_sure, to)
  }

  // A new container stays in the group, or the doubt, of any that it replaces, or is "not sure".
  claim every now: Arrangement, spot: Spot {
    if succeeds
        and result.has_happened(current, now, normal, revision)
        and now.at(spot) is some(it)
        and it.id == result.container_id(revision) {
      current.has_container(it.id) or normal.has_container(it.id) or inherits_feel_spec(normal, it)
    }
  }

  :add(name, likeness, to) = self else return self
  feel = feel_of_newcomer(current, normal, likeness, revision)
  if overrules_her(normal, name, feel) { :add(name, :not_sure, to) } else { self }
}

// She may expect two of that name, if she added one while the report still had the other as gone.
fn overrules_her(normal: Arrangement, name: Str, feel: Feel) -> Bool {
  (expected, sound) = (normal.placements(), sound_of(name))
  expected.any(it => {
    sound_of(it.container.name) == sound
      and it.container.feel != feel
      and (it.container.feel is :unknown
        or expected.any(
          other => other.spot != it.spot and other.container.feel == it.container.feel
        ))
  })
}

pub fn Change.container_id(self, new_id: Int) -> Int {
  match self {
    :add(_, _, _) => new_id
    :move(id, _) | :remove(id) | :empty(id) | :refill(id) | :put_back(id, _, _) => id
  }
}

spec fn Change.says_it_is_stocked(self) -> Bool {
  self is :add(_, _, _) | :refill(_) | :put_back(_, _, false)
}

// Whether that container is on the shelves, with something in it.
spec fn is_stocked(current: Arrangement, id: Int) -> Bool {
  any spot: Spot {
    current.at(spot) is some(it) and it.id == id and not it.is_empty
  }
}

// Whether its container is now as this change says. Only its spot or its contents may differ.
pub spec fn Change.has_happened(
  self,
  was: Arrangement,
  now: Arrangement,
  normal: Arrangement,
  new_id: Int,
) -> Bool {
  opaque

  match self {
    :add(name, likeness, to) => now.has_only_at(new_id, to)
      and now.at(to) is some(added)
      and sound_of(added.name) == sound_of(name)
      and not added.is_empty
      and match likeness {
        :like(other) => as_known(other, was, normal)?.feel == added.feel
        :nothing_else => added.feel == :group(new_id)
        :not_sure => added.feel is :unknown
      }
    :move(id, to) => now.has_only_at(id, to)
      and now.at(to) is some(moved)
      and was.find(id) is some(placed)
      and moved == Container { ..placed.container, moved_at: moved.moved_at }
    :remove(id) => was.has_container(id) and not now.has_container(id)
    :empty(id) | :refill(id) => was.find(id) is some(Placed { container, spot })
      and now.has_only_at(id, spot)
      and now.at(spot) == Container { ..container, is_empty: self is :empty(_) }
    :put_back(id, to, is_empty) => now.has_only_at(id, to)
      and not was.has_container(id)
      and now.at(to) is some(returned)
      and normal.find(id) is some(placed)
      and returned == Container { ..placed.container, is_empty, moved_at: returned.moved_at }
  }
}

// A container as it stands, or if it's gone, as she remembers it.
spec fn as_known(id: Int, current: Arrangement, normal: Arrangement) -> Container? {
  if current.find(id) is some(placed) { placed.container } else { normal.find(id)?.container }
}

spec fn Change.is_possible(self, current: Arrangement, normal: Arrangement, new_id: Int) -> Bool {
  match self {
    :add(name, likeness, to) => has_room(current, new_id, to)
      and not name.has(',')
      and not is_name_taken(current, name)
      and if likeness is :like(other) {
        current.has_container(other) or normal.has_container(other)
      }
    :move(id, to) =>
      current.find(id) is some(placed) and placed.spot != to and has_room(current, id, to)
    :remove(id) => current.has_container(id)
    :empty(id) | :refill(id) => current.find(id) is some(placed)
      and placed.container.is_empty == (self is :refill(_))
      and has_room(current, id, placed.spot)
    :put_back(id, to, _) => not current.has_container(id)
      and normal.find(id) is some(placed)
      and has_room(current, id, to)
      and every spot: Spot {
        if current.at(spot) is some(other) {
          not mean_the_same_spec(other.name, placed.container.name, normal, current)
        }
      }
  }
}

spec fn has_room(current: Arrangement, id: Int, to: Spot) -> Bool {
  others = current.row(to.shelf_id).count(container => container.id != id)
  current.shelves.has(to.shelf_id) and 1 <= to.position <= others + 1 <= max_per_shelf
}

// The shelves that a change concerns: where the container is expected, is now, and is going.
pub fn Change.shelf_ids(self, current: Arrangement, normal: Arrangement) -> List<Int> {
  claim if self is :add(_, _, to) | :move(_, to) | :put_back(_, to, _) { result.has(to.shelf_id) }
  claim if self is :move(id, _) | :remove(id) | :empty(id) | :refill(id) | :put_back(id, _, _) {
    (if current.find(id) is some(placed) { result.has(placed.spot.shelf_id) })
      and (if normal.find(id) is some(placed) { result.has(placed.spot.shelf_id) })
  }

  match self {
    :add(_, _, to) => [to.shelf_id]
    :move(id, to) | :put_back(id, to, _) => shelves_with(id, current, normal) + [to.shelf_id]
    :remove(id) | :empty(id) | :refill(id) => shelves_with(id, current, normal)
  }
}

fn shelves_with(id: Int, current: Arrangement, normal: Arrangement) -> List<Int> {
  [current.find(id), normal.find(id)].filter_map(placed => placed?.spot.shelf_id)
}

pub fn standing(current: Arrangement, id: Int) -> Placed {
  current.find(id) else fail calls.invalid("That container is no longer on the shelves.")
}

fn feel_of_newcomer(
  current: Arrangement,
  normal: Arrangement,
  likeness: Likeness,
  id: Int,
) -> Feel {
  match likeness {
    :like(other) => (current.find(other) else standing(normal, other)).container.feel
    :nothing_else => :group(id)
    :not_sure => :unknown
  }
}

fn move(edit current: Arrangement, normal: Arrangement, id: Int, to: Spot, revision: Int) -> Text {
  Placed { container, spot: from } = standing(current, id)
  if from == to {
    fail calls.invalid("That's where it already is. Choose its new place.")
  }

  put(edit current, as_moved(container, normal.at(to), revision), to)
  "moved {container.name} from {spot_in_words(current, from)}, to {spot_in_words(current, to)}"
}

fn put_back(
  edit current: Arrangement,
  normal: Arrangement,
  id: Int,
  to: Spot,
  is_empty: Bool,
  revision: Int,
) -> Text {
  if current.find(id) is not none { fail calls.invalid("That has already been put back.") }
  container = Container { ..standing(normal, id).container, is_empty }

  // It may go back beside its twin, but not its replacement.
  namesake = current.placements()
    .first_where(it => mean_the_same(it.container.name, container.name, normal, current))
  if namesake is some(it) { fail calls.invalid(refusal_for_name(current, it)) }
  put(edit current, as_moved(container, normal.at(to), revision), to)
  note = if is_empty { ", with its container empty" } else { "" }
  "put {container.name} back at {spot_in_words(current, to)}{note}"
}

// `usual` is what she expects where it's going. One that's back in its spot no longer counts as
// moved.
fn as_moved(container: Container, usual: Container?, revision: Int) -> Container {
  moved_at = if usual is some(it) and it.id == container.id { it.moved_at } else { revision }
  Container { ..container, moved_at }
}

fn put(edit current: Arrangement, container: Container, to: Spot) {
  claim succeeds == has_room(old current, container.id, to)
  claim if fails { identical(current, old current) }
  claim if succeeds {
    current.at(to) == container
      and current.has_only_at(container.id, to)
      and current.differs_only_in(container.id, old current)
  }

  claim every spot: Spot {
    if current.at(spot) is some(other) and other.id != container.id { (old current).holds(other) }
  }

  claim if (old current).has_distinct_ids() { current.has_distinct_ids() }

  if not current.has_spot_for(container.id, to) {
    fail calls.invalid("That place isn't on the shelves. Choose another.")
  }

  if current.row_without(to.shelf_id, container.id).size >= max_per_shelf {
    fail calls.invalid("That shelf is full. A shelf can have {max_per_shelf} containers.")
  }

  current.place(container, to)
}

// Returns the container's name.
fn set_empty(edit current: Arrangement, id: Int, is_empty: Bool) -> Text {
  Placed { container, spot } = standing(current, id)
  if container.is_empty == is_empty { fail calls.invalid("That has already been reported.") }
  put(edit current, Container { ..container, is_empty }, spot)
  container.name
}
