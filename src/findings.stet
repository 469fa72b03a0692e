// Puts the differences into short sentences for a screen reader. A container's name may be singular
// or plural, so no sentence has a verb that would have to agree with it.
import ../share/words { capitalized, from_the_left, listed, ordinal }
import ./arrangement { Arrangement, Container, Placed, Spot }
import ./differences { Difference, MixUp, differences, mix_ups }
import ./names { mean_the_same, sound_of }
import ./promises { concerns, tells }

// `order` gives the whole row as it is now.
pub data ShelfFindings { key id: Int, name: Text, sentences: List<Text>, order: Text }

// `shelves` has only those on which something has changed.
pub data Findings { summary: Text, mix_ups: List<Text>, shelves: List<ShelfFindings> }

pub fn findings(normal: Arrangement, current: Arrangement) -> Findings {
  claim promises.warns_of_each_mix_up(result.mix_ups, normal, current)
  claim promises.warns_of_nothing_else(result.mix_ups, normal, current)
  claim promises.tells_nothing_else(result, normal, current)
  claim if normal.has_distinct_ids() and normal.has_shelves_of(current) {
    promises.tells_each_difference(result, normal, current)
  }

  claim promises.gives_no_false_all_clear(result, normal, current)

  changed = differences(normal, current)
  certain_first = mix_ups(normal, current).sorted_by(mix_up => not mix_up.is_certain)
  stock = stock_in(current)
  warnings = certain_first.map(mix_up => warning(normal, current, stock, mix_up))
  prove every mix_up: MixUp {
    if promises.is_real(mix_up, normal, current) { certain_first.has(mix_up) }
  }

  prove every i in 0..certain_first.size {
    promises.warns_of(warnings[i], normal, current, certain_first[i])
  }

  Findings {
    summary: summary(certain_first.size, changed.size),
    mix_ups: warnings,
    shelves: shelf_by_shelf(current, changed),
  }
}

fn summary(mix_up_count: Int, changed_count: Int) -> Text {
  claim (result == "Nothing is reported out of place.") == (changed_count == 0)

  changed = "{changed_count.with_noun("container is", "containers are")} not as you expect."
  if changed_count == 0 { return "Nothing is reported out of place." }
  if mix_up_count == 0 { return changed }
  "{mix_up_count.with_noun("place", "places")} could fool your fingers. {changed}"
}

pub fn spot_in_words(arrangement: Arrangement, spot: Spot) -> Text {
  // promises.stet calls this, so only this claim would notice if it gave the wrong place.
  claim if arrangement.shelves.get(spot.shelf_id) is some(shelf) {
    result == "{shelf.name}, {from_the_left(spot.position)}"
  }

  "{arrangement.shelf_name(spot.shelf_id)}, {from_the_left(spot.position)}"
}

// ## Mix-ups

// A container that isn't empty. Its name's sound is worked out once, for all the warnings.
data Stocked { name: Text, sound: Text?, spot: Spot }

fn stock_in(current: Arrangement) -> List<Stocked> {
  current.placements().filter(it => not it.container.is_empty).map(it => Stocked {
    name: it.container.name,
    sound: sound_of(it.container.name),
    spot: it.spot,
  })
}

fn warning(normal: Arrangement, current: Arrangement, stock: [Stocked], mix_up: MixUp) -> Text {
  claim if stock == stock_in(current) { promises.warns_of(result, normal, current, mix_up) }

  place = capitalized(spot_in_words(current, mix_up.spot))
  swap = "{place}, now holds {mix_up.found.name} instead of {mix_up.expected.name}."
  likeness = if mix_up.is_certain { "They feel alike." } else { "They may feel alike." }
  "{swap} {likeness} {whereabouts(normal, current, stock, mix_up)}"
}

// This goes by name, in case the container that she expects has been replaced by a new one.
fn whereabouts(normal: Arrangement, current: Arrangement, stock: [Stocked], mix_up: MixUp) -> Text {
  claim if stock == stock_in(current) {
    promises.directs_her(result, normal, current, mix_up.expected.name, mix_up.spot)
  }

  name = mix_up.expected.name
  sound = sound_of(name)
  Stocked { spot, .. } = stock.first_where(
    it => it.sound == sound and mean_the_same(it.name, name, normal, current)
  ) else return "You're out of {name}."

  if spot.shelf_id == mix_up.spot.shelf_id {
    "Look for {name} {from_the_left(spot.position)}."
  } else {
    "Look for {name} on {spot_in_words(current, spot)}."
  }
}

// ## Shelf by shelf

fn shelf_by_shelf(current: Arrangement, changed: [Difference]) -> List<ShelfFindings> {
  claim every difference in changed {
    every id: Int {
      if current.shelves.has(id) and concerns(difference, id) {
        any shelf in result {
          shelf.id == id
            and shelf.name == current.shelf_name(id)
            and any text in shelf.sentences { tells(text, current, id, difference) }
        }
      }
    }
  }

  claim every shelf in result {
    every text in shelf.sentences {
      any difference in changed {
        concerns(difference, shelf.id) and tells(text, current, shelf.id, difference)
      }
    }
  }

  current.shelves.keys().filter_map(id => shelf_findings(current, id, changed))
}

// A move between shelves is told under both, each time before the containers that it shifted there.
// What's gone comes first, so that a replacement doesn't sound as if it has run out.
fn shelf_findings(current: Arrangement, id: Int, changed: [Difference]) -> ShelfFindings? {
  claim (result is not none) == any difference in changed { concerns(difference, id) }
  claim if result is some(shelf) { shelf.id == id and shelf.name == current.shelf_name(id) }
  claim if result is some(shelf) {
    every difference in changed {
      if concerns(difference, id) {
        any text in shelf.sentences { tells(text, current, id, difference) }
      }
    }
  }

  claim if result is some(shelf) {
    every text in shelf.sentences {
      any difference in changed {
        concerns(difference, id) and tells(text, current, id, difference)
      }
    }
  }

  here =
    changed.filter(it => it.expected()?.spot.shelf_id == id or it.actual()?.spot.shelf_id == id)
  if here.is_empty() { return none }
  placements = current.placements()
  ShelfFindings {
    id,
    name: current.shelf_name(id),
    sentences: here
      .sorted_by(it => (it is not :gone(_), was_only_shifted(it)))
      .map(it => sentence(current, placements, id, it)),
    order: order(current.row(id)),
  }
}

fn was_only_shifted(difference: Difference) -> Bool {
  difference is :changed(expected, actual)
    and expected.container.moved_at == actual.container.moved_at
}

fn order(row: [Container]) -> Text {
  if row.is_empty() { return "There's nothing on this shelf now." }
  "From the left, it's now: {row.map(container => Text(container.name)).join(", ")}."
}

// `placements` is worked out once, for all of a shelf's sentences.
fn sentence(
  current: Arrangement,
  placements: [Placed],
  shelf_id: Int,
  difference: Difference,
) -> Text {
  claim if placements == current.placements() { tells(result, current, shelf_id, difference) }

  match difference {
    :added(Placed { container, spot }) => {
      feel = feel_note(current, placements, container, spot)
      note = contents_note(false, container.is_empty)
      "New: {container.name}, {from_the_left(spot.position)}. {feel}{note}"
    }
    :gone(Placed { container, spot }) => "{capitalized(container.name)} ran out. The container that was {from_the_left(spot.position)} is gone."
    :changed(expected, actual) if expected.spot == actual.spot => emptied_or_refilled(actual)
    :changed(expected, actual) => {
      verb = if was_only_shifted(difference) { "shifted" } else { "moved" }
      path = route(current, shelf_id, expected.spot, actual.spot)
      note = contents_note(expected.container.is_empty, actual.container.is_empty)
      "{capitalized(actual.container.name)} {verb} {path}.{note}"
    }
  }
}

fn feel_note(current: Arrangement, placements: [Placed], container: Container, spot: Spot) -> Text {
  claim if placements == current.placements() {
    result == promises.feel_in_words(current, container, spot)
  }

  if container.feel is :unknown { return "Check what the container feels like." }
  others = placements.filter(it => it.spot != spot and it.container.feel == container.feel)
  if others.is_empty() {
    return "The container feels like nothing else on your shelves."
  }

  var names = others[..min(others.size, 3)].map(it => Text(it.container.name))
  if others.size > 3 { names[2] = "{others.size - 2} others" }
  "The container feels like {listed(names)}."
}

fn route(current: Arrangement, shelf_id: Int, from: Spot, to: Spot) -> Text {
  if to.shelf_id != shelf_id { return "away to {spot_in_words(current, to)}" }
  if from.shelf_id != shelf_id {
    return "here from {current.shelf_name(from.shelf_id)}, to {from_the_left(to.position)}"
  }

  "from {ordinal(from.position)} to {from_the_left(to.position)}"
}

fn emptied_or_refilled(placed: Placed) -> Text {
  (name, position) = (placed.container.name, from_the_left(placed.spot.position))
  if placed.container.is_empty {
    "{capitalized(name)} ran out. The empty container is still {position}."
  } else {
    "Refilled: {name}, still {position}."
  }
}

table contents_note(was_empty: Bool, is_empty: Bool) -> Str {
  false | true  => " The container is empty."
  true  | false => " The container has been refilled."
  _     | _     => ""
}
