// What makes two names the same. There are three ways to compare them:
// - `sound_of` says whether a name is free, since no new name may sound like one that's there.
// - `mean_the_same` says whether two names are for the same thing, as for a replacement or a
//   warning. That goes by their sound too, unless the kitchen has twins.
// - `spelling_of` tells twins apart, and is seldom needed outside this file.
//
// Twins are names that sound the same and are spelled differently. They can't be added, but a
// kitchen that was saved with them keeps them.
import calls
import unicode
import ../share/hearing { as_heard }
import ./arrangement { Arrangement, ContainerName, Placed, Spot }
import ./findings { spot_in_words }

// This ignores only capitals, spaces at either end and how an accent was typed. To a proof, it and
// the next are none if memory runs out, so that it needn't rule that out.
pub fn spelling_of(name: Str) -> Text? { unicode.name_key(name) }

// This also ignores the differences that she can't hear. `as_heard` is in share/, since the page's
// searches ignore them too.
pub fn sound_of(name: Str) -> Text? { as_heard(try spelling_of(name)) }

// Twins are two things to her, so they go by their spelling.
pub fn mean_the_same(one: Str, other: Str, normal: Arrangement, current: Arrangement) -> Bool {
  claim result == mean_the_same_spec(one, other, normal, current)

  if one == other { return true }
  sound = sound_of(one)
  sound == sound_of(other)
    and (spelling_of(one) == spelling_of(other)
      or not (twin_sounds(normal).has(sound) or twin_sounds(current).has(sound)))
}

pub spec fn mean_the_same_spec(
  one: Str,
  other: Str,
  normal: Arrangement,
  current: Arrangement,
) -> Bool {
  sound_of(one) == sound_of(other)
    and if has_twins(normal, sound_of(one)) or has_twins(current, sound_of(one)) {
      spelling_of(one) == spelling_of(other)
    }
}

// A phone may capitalize what's typed. "Salt" that replaces her "salt" keeps her spelling. Of
// twins, it takes the one that it's spelled like.
pub fn as_she_spells_it(normal: Arrangement, typed: ContainerName) -> ContainerName {
  sound = sound_of(typed)
  hers = normal.placements().map(it => it.container.name).filter(name => sound_of(name) == sound)
  hers.min_by(name => spelling_of(name) != spelling_of(typed)) else typed
}

// ## Twins

pub spec fn has_twins(shelves: Arrangement, sound: Text?) -> Bool {
  opaque

  any one: Spot, other: Spot {
    shelves.at(one) is some(a)
      and shelves.at(other) is some(b)
      and sound_of(a.name) == sound
      and sound_of(b.name) == sound
      and spelling_of(a.name) != spelling_of(b.name)
  }
}

pub fn twin_sounds(shelves: Arrangement) -> Set<Text?> {
  claim every sound: Text? { result.has(sound) == has_twins(shelves, sound) }

  var spellings = Map<Text?, Text?>(), twins = Set<Text?>()
  names = shelves.placements().map(placed => placed.container.name)
  for index, name in names {
    invariant every sound, spelling in spellings {
      any it in names[..index] { sound_of(it) == sound and spelling_of(it) == spelling }
    }

    invariant every it in names[..index] {
      spellings.get(sound_of(it)) is some(spelling)
        and (spelling == spelling_of(it) or twins.has(sound_of(it)))
    }

    invariant every sound in twins { has_twins(shelves, sound) }

    (sound, spelling) = (sound_of(name), spelling_of(name))
    if spellings.get_or_insert(sound, spelling) != spelling { twins.add(sound) }
  }

  twins
}

// Whether a name picks out one container. This goes by spelling, so that it's true with twins too.
pub fn has_distinct_spellings(shelves: Arrangement) -> Bool {
  claim result == has_distinct_spellings_spec(shelves)

  var by_spelling = Map<Text, Placed>()
  placements = shelves.placements()
  for index, placed in placements {
    invariant every done in placements[..index] {
      spelling_of(done.container.name) is some(spelling)
        and by_spelling.get(spelling)?.container.id == done.container.id
    }

    invariant every spelling, other in by_spelling {
      spelling_of(other.container.name) == spelling and shelves.at(other.spot) == other.container
    }

    spelling = spelling_of(placed.container.name) else panic("every name has a spelling")
    if by_spelling.get(spelling) is some(namesake)
        and namesake.container.id != placed.container.id {
      prove shelves.at(namesake.spot) == namesake.container
        and shelves.at(placed.spot) == placed.container
      return false
    }

    by_spelling[spelling] = placed
  }

  true
}

pub spec fn has_distinct_spellings_spec(shelves: Arrangement) -> Bool {
  opaque

  every one: Spot, other: Spot {
    if shelves.at(one) is some(a)
        and shelves.at(other) is some(b)
        and spelling_of(a.name) == spelling_of(b.name) {
      a.id == b.id
    }
  }
}

// ## Whether a name can be used

pub spec fn is_name_taken(shelves: Arrangement, name: Str) -> Bool {
  any spot: Spot {
    shelves.at(spot) is some(it) and sound_of(it.name) == sound_of(name)
  }
}

// The report tells containers apart by name, so no two on the shelves may share one.
pub fn check_name_is_free(current: Arrangement, name: Str, for_id: Int? = none) {
  claim fails == any spot: Spot {
    current.at(spot) is some(other)
      and other.id != for_id
      and sound_of(other.name) == sound_of(name)
  }

  sound = sound_of(name)
  for placed in current.placements() {
    if placed.container.id != for_id and sound_of(placed.container.name) == sound {
      fail calls.invalid(refusal_for_name(current, placed))
    }
  }
}

// For a name that the cook lists or gives. A container that's gone keeps its name until she has
// accepted that.
pub fn check_name_is_free_in_both(
  normal: Arrangement,
  current: Arrangement,
  name: Str,
  for_id: Int? = none,
) {
  claim if succeeds {
    every spot: Spot {
      if current.at(spot) is some(other) and other.id != for_id {
        sound_of(other.name) != sound_of(name)
      }
    }
  }

  check_name_is_free(current, name, for_id)
  check_name_is_free(normal, name, for_id) catch _ {
    fail calls.invalid(
      "Your report says that {name} ran out. Accept that before you use its name again."
    )
  }
}

// `by` has that name already.
pub fn refusal_for_name(current: Arrangement, by: Placed) -> Text {
  name = by.container.name
  "There's already {name} at {spot_in_words(current, by.spot)}. Use a name that tells them apart, such as “spare {name}”."
}

pub fn check_shelf_name_is_free(current: Arrangement, name: Str, for_id: Int? = none) {
  sound = sound_of(name)
  if current.shelves.any((id, shelf) => id != for_id and sound_of(shelf.name) == sound) {
    fail calls.invalid("You already have a shelf called {name}.")
  }
}

// In a shelf's order, "beans, black" would sound like two containers. This isn't part of
// ContainerName, since a name that was saved with a comma stays.
pub fn check_has_no_comma(name: Str) {
  if name.has(',') { fail calls.invalid("A container's name can't have a comma.") }
}
