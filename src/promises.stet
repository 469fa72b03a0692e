// What the cook's report has to say, for claims to use. None of this is built. It repeats the
// wording in findings.stet on purpose, so that one slip can't change both.
import ../share/words { capitalized, from_the_left, ordinal }
import ./arrangement { Arrangement, Container, Feel, Placed, Spot }
import ./differences { Difference, MixUp }
import ./findings { Findings, spot_in_words }
import ./kitchen { Kitchen }
import ./names { mean_the_same_spec }
import ./replacements { replaces }
import ./report { Report }

// All that a report on those shelves promises. A saved kitchen always meets the condition.
pub spec fn is_faithful(found: Findings, normal: Arrangement, current: Arrangement) -> Bool {
  warns_of_each_mix_up(found.mix_ups, normal, current)
    and warns_of_nothing_else(found.mix_ups, normal, current)
    and tells_nothing_else(found, normal, current)
    and gives_no_false_all_clear(found, normal, current)
    and if normal.has_distinct_ids() and normal.has_shelves_of(current) {
      tells_each_difference(found, normal, current)
    }
}

// She only hears that all is well if every container is as she expects, and none is gone.
pub spec fn gives_no_false_all_clear(
  found: Findings,
  normal: Arrangement,
  current: Arrangement,
) -> Bool {
  if found.summary != "Nothing is reported out of place." { return true }
  none_is_gone = every id: Int { not normal.has_container(id) or current.has_container(id) }
  none_is_gone and every spot: Spot {
    if current.at(spot) is some(container) {
      normal.at(spot)?.id == container.id and normal.at(spot)?.is_empty == container.is_empty
    }
  }
}

// ## Mix-ups

pub spec fn warns_of_each_mix_up(
  warnings: [Text],
  normal: Arrangement,
  current: Arrangement,
) -> Bool {
  every mix_up: MixUp {
    if is_real(mix_up, normal, current) {
      any text in warnings { warns_of(text, normal, current, mix_up) }
    }
  }
}

pub spec fn warns_of_nothing_else(
  warnings: [Text],
  normal: Arrangement,
  current: Arrangement,
) -> Bool {
  every text in warnings {
    any mix_up: MixUp {
      is_real(mix_up, normal, current) and warns_of(text, normal, current, mix_up)
    }
  }
}

pub spec fn is_real(mix_up: MixUp, normal: Arrangement, current: Arrangement) -> Bool {
  (expected, found) = (mix_up.expected, mix_up.found)
  normal.at(mix_up.spot) == expected
    and current.at(mix_up.spot) == found
    and not mean_the_same_spec(found.name, expected.name, normal, current)
    and mix_up.is_certain
      == (found.feel is not :unknown and is_known_by(found.feel, expected, normal, current))
    and (mix_up.is_certain
      or found.feel is :unknown
      or is_known_by(:unknown, expected, normal, current))
}

// Whether a container that she expects has that feel, or its replacement has, wherever that stands.
pub spec fn is_known_by(
  feel: Feel,
  expected: Container,
  normal: Arrangement,
  current: Arrangement,
) -> Bool {
  opaque

  expected.feel == feel or any spot: Spot {
    current.at(spot) is some(added)
      and replaces(normal, current, added, expected)
      and added.feel == feel
  }
}

// Whether the text gives the spot, what's there now, what she expects there, how sure it is that
// they feel alike, and where hers is.
pub spec fn warns_of(text: Text, normal: Arrangement, current: Arrangement, mix_up: MixUp) -> Bool {
  opaque

  place = capitalized(spot_in_words(current, mix_up.spot))
  swap = "{place}, now holds {mix_up.found.name} instead of {mix_up.expected.name}."
  text.starts_with("{swap} They {if mix_up.is_certain { "feel" } else { "may feel" }} alike.")
    and directs_her(text, normal, current, mix_up.expected.name, mix_up.spot)
}

// Whether the text ends by sending her to a container of that name with something in it, or else
// truly says that there's none.
pub spec fn directs_her(
  text: Text,
  normal: Arrangement,
  current: Arrangement,
  name: Text,
  from: Spot,
) -> Bool {
  if not any spot: Spot { is_stocked(normal, current, spot, name) } {
    return text.ends_with("You're out of {name}.")
  }

  any spot: Spot {
    is_stocked(normal, current, spot, name)
      and if spot.shelf_id == from.shelf_id {
        text.ends_with("Look for {name} {from_the_left(spot.position)}.")
      } else {
        text.ends_with("Look for {name} on {spot_in_words(current, spot)}.")
      }
  }
}

spec fn is_stocked(normal: Arrangement, current: Arrangement, spot: Spot, name: Text) -> Bool {
  current.at(spot) is some(container)
    and mean_the_same_spec(container.name, name, normal, current)
    and not container.is_empty
}

// ## Differences

// Whether the container has left that shelf, or is on it.
pub spec fn concerns(difference: Difference, shelf_id: Int) -> Bool {
  match difference {
    :added(placed) | :gone(placed) => placed.spot.shelf_id == shelf_id
    :changed(was, now) => was.spot.shelf_id == shelf_id or now.spot.shelf_id == shelf_id
  }
}

// Whether the text, under that shelf's heading, names the container, its place and what happened.
pub spec fn tells(text: Text, current: Arrangement, shelf_id: Int, difference: Difference) -> Bool {
  opaque

  match difference {
    :added(Placed { container, spot }) => {
      feel = feel_in_words(current, container, spot)
      contents = if container.is_empty { " The container is empty." } else { "" }
      text == "New: {container.name}, {from_the_left(spot.position)}. {feel}{contents}"
    }
    :gone(Placed { container, spot }) => text.starts_with("{capitalized(container.name)} ran out.")
      and text.ends_with("was {from_the_left(spot.position)} is gone.")
    :changed(was, now) => tells_place(text, current, shelf_id, was.spot, now)
      and tells_contents(text, was.container.is_empty, now.container.is_empty)
  }
}

pub spec fn feel_in_words(current: Arrangement, container: Container, spot: Spot) -> Text {
  if container.feel is :unknown { return "Check what the container feels like." }
  alike = current.placements().filter(it => it.spot != spot and it.container.feel == container.feel)
  names = match alike.map(it => it.container.name) {
    [] => "nothing else on your shelves"
    [only] => "{only}"
    [first, second] => "{first} and {second}"
    [first, second, third] => "{first}, {second} and {third}"
    [first, second, ..] => "{first}, {second} and {alike.size - 2} others"
  }

  "The container feels like {names}."
}

spec fn tells_place(
  text: Text,
  current: Arrangement,
  shelf_id: Int,
  from: Spot,
  now: Placed,
) -> Bool {
  (name, to, position) = (now.container.name, now.spot, from_the_left(now.spot.position))
  if from == to {
    return (text.starts_with(capitalized(name)) or text.starts_with("Refilled: {name}"))
      and text.ends_with("still {position}.")
  }

  text.starts_with(capitalized(name))
    and if to.shelf_id != shelf_id {
      text.contains("away to {current.shelf_name(to.shelf_id)}, {position}.")
    } else if from.shelf_id != shelf_id {
      text.contains("here from {current.shelf_name(from.shelf_id)}, to {position}.")
    } else {
      text.contains("from {ordinal(from.position)} to {position}.")
    }
}

spec fn tells_contents(text: Text, was_empty: Bool, is_empty: Bool) -> Bool {
  if was_empty == is_empty { return text.ends_with(" from the left.") }
  if is_empty {
    text.contains("ran out") or text.ends_with("is empty.")
  } else {
    text.starts_with("Refilled") or text.ends_with("refilled.")
  }
}

pub spec fn tells_each_difference(
  found: Findings,
  normal: Arrangement,
  current: Arrangement,
) -> Bool {
  every difference: Difference, shelf_id: Int {
    if difference.is_true_of(normal, current) and concerns(difference, shelf_id) {
      any shelf in found.shelves {
        shelf.id == shelf_id
          and shelf.name == current.shelf_name(shelf_id)
          and any text in shelf.sentences { tells(text, current, shelf_id, difference) }
      }
    }
  }
}

pub spec fn tells_nothing_else(found: Findings, normal: Arrangement, current: Arrangement) -> Bool {
  every shelf in found.shelves {
    every text in shelf.sentences {
      any difference: Difference {
        difference.is_true_of(normal, current)
          and concerns(difference, shelf.id)
          and tells(text, current, shelf.id, difference)
      }
    }
  }
}

// ## Visitors

pub spec fn names_each_visitor(report: Report, kitchen: Kitchen) -> Bool {
  report.visitors.size == kitchen.visits.size and every id, visit in kitchen.visits {
    report.visitors.any(visitor => {
      visitor.id == id and visitor.name == visit.name and visitor.change_count == visit.changes.size
    })
  }
}
