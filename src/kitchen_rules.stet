// How a saved kitchen may differ from what it was, for the rules in state.stet. No mutation calls
// these, so one slip can't change both a mutation and the rule that it has to pass.
//
// A check that runs at each save, such as `adds_no_comma`, is proved equal to the spec below it,
// `adds_no_comma_spec`. The spec says the rule as plainly as it can, and is what claims use. A
// function whose name ends in `_entry` gives the sentence that her history has to gain.
import ./arrangement { Arrangement, Container, ContainerName, Feel, Placed, Spot }
import ./kitchen { Kitchen, Visit }
import ./names { has_distinct_spellings_spec, has_twins, sound_of, twin_sounds }
import ./order { is_in_order, out_of_order }

// ## What the functions that edit a kitchen claim

// The store's rules are proved from these lists, so add a new rule's spec to the one that it's for.

// For any edit of the shelves, including the cook's own account of them.
pub spec fn keeps_shelf_rules(was: Kitchen, now: Kitchen) -> Bool {
  now.follows(was)
    and adds_no_comma_spec(was, now)
    and adds_no_twins_spec(was.normal, was.current, now.current)
    and (if was.is_sound() { now.is_sound() })
    and (if has_distinct_spellings_spec(was.current) { has_distinct_spellings_spec(now.current) })
}

// For a change that anyone reports, once it's ready to save.
pub spec fn keeps_change_rules(was: Kitchen, now: Kitchen) -> Bool {
  keeps_shelf_rules(was, now)
    and keeps_unaccepted_spec(was, now)
    and keeps_requests_spec(was.requests, now.requests, now.normal, now.current)
}

// A visitor's change has to keep these as well.
pub spec fn keeps_visitor_rules(was: Kitchen, now: Kitchen, visitor_id: Str) -> Bool {
  identical(now.normal, was.normal)
    and keeps_descriptions_spec(was, now)
    and keeps_groups_spec(was, now)
    and now.changes_by(visitor_id).size > was.changes_by(visitor_id).size
}

// ## Names and feels

// Whether the shelves have the names that they had, and each container that isn't new has its name
// and its feel.
pub fn keeps_descriptions(was: Kitchen, now: Kitchen) -> Bool {
  claim result == keeps_descriptions_spec(was, now)

  known = Set.of(descriptions(was.current) + descriptions(was.normal))
  was.current.shelves.all((id, shelf) => now.current.shelves.get(id)?.name == shelf.name)
    and now.current.shelves.all((id, _) => was.current.shelves.has(id))
    and descriptions(now.current).all(it => it.id > was.revision or known.has(it))
}

pub spec fn keeps_descriptions_spec(was: Kitchen, now: Kitchen) -> Bool {
  opaque

  has_same_shelves = every id: Int {
    now.current.shelves.get(id)?.name == was.current.shelves.get(id)?.name
  }

  has_same_shelves and every spot: Spot {
    if now.current.at(spot) is some(container) and container.id <= was.revision {
      has_described(was.current, description(container))
        or has_described(was.normal, description(container))
    }
  }
}

spec fn has_described(arrangement: Arrangement, wanted: Description) -> Bool {
  any spot: Spot {
    arrangement.at(spot) is some(container) and description(container) == wanted
  }
}

data Description { id: Int, name: Text, feel: Feel }

fn description(container: Container) -> Description {
  Description { id: container.id, name: container.name, feel: container.feel }
}

fn descriptions(arrangement: Arrangement) -> List<Description> {
  claim every it: Description { result.has(it) == has_described(arrangement, it) }

  arrangement.placements().map(placed => description(placed.container))
}

// Whether each name with a comma was already there. A shelf's order is told with commas between.
pub fn adds_no_comma(was: Kitchen, now: Kitchen) -> Bool {
  claim result == adds_no_comma_spec(was, now)

  known = (was.current.placements() + was.normal.placements()).map(it => it.container.name)
  prove every name: ContainerName { known.has(name) == is_known_name(was, name) }
  for Placed { container, spot } in now.current.placements() {
    if container.name.has(',') and not known.has(container.name) {
      prove now.current.at(spot) == container
      return false
    }
  }

  true
}

pub spec fn adds_no_comma_spec(was: Kitchen, now: Kitchen) -> Bool {
  opaque

  every spot: Spot {
    if now.current.at(spot) is some(it) and it.name.has(',') { is_known_name(was, it.name) }
  }
}

spec fn is_known_name(kitchen: Kitchen, name: ContainerName) -> Bool {
  any spot: Spot {
    kitchen.current.at(spot)?.name == name or kitchen.normal.at(spot)?.name == name
  }
}

// Whether any two names on the shelves that sound the same were already in the kitchen together.
pub fn adds_no_twins(was: Kitchen, now: Kitchen) -> Bool {
  claim result == adds_no_twins_spec(was.normal, was.current, now.current)

  twins = twin_sounds(now.current)
  if twins.is_empty() { return true }
  (present, expected) = (twin_sounds(was.current), twin_sounds(was.normal))
  twins.all(sound => present.has(sound) or expected.has(sound))
}

pub spec fn adds_no_twins_spec(normal: Arrangement, was: Arrangement, now: Arrangement) -> Bool {
  opaque

  every sound: Text? {
    if has_twins(now, sound) { has_twins(was, sound) or has_twins(normal, sound) }
  }
}

// Whether each new container that replaces one in a group of hers is in that group, or "not sure".
// If the old one was "not sure", the new one has to be too.
pub fn keeps_groups(was: Kitchen, now: Kitchen) -> Bool {
  claim result == keeps_groups_spec(was, now)

  known_ids =
    Set.of((was.current.placements() + was.normal.placements()).map(it => it.container.id))
  prove every id: Int {
    known_ids.has(id) == (was.current.has_container(id) or was.normal.has_container(id))
  }

  for Placed { container, spot } in now.current.placements() {
    if not known_ids.has(container.id) and not inherits_feel(was.normal, container) {
      prove now.current.at(spot) == container
      return false
    }
  }

  true
}

pub spec fn keeps_groups_spec(was: Kitchen, now: Kitchen) -> Bool {
  opaque

  every spot: Spot {
    if now.current.at(spot) is some(it) {
      was.current.has_container(it.id)
        or was.normal.has_container(it.id)
        or inherits_feel_spec(was.normal, it)
    }
  }
}

// The same for one new container.
fn inherits_feel(normal: Arrangement, added: Container) -> Bool {
  claim result == inherits_feel_spec(normal, added)

  expected = normal.placements()
  added.feel is :unknown or expected.all(replaced => {
    feel = replaced.container.feel
    sound_of(replaced.container.name) != sound_of(added.name)
      or feel == added.feel
      or (feel is :group(_)
        and expected.all(other => other.spot == replaced.spot or other.container.feel != feel))
  })
}

pub spec fn inherits_feel_spec(normal: Arrangement, added: Container) -> Bool {
  every usual: Spot, elsewhere: Spot {
    if normal.at(usual) is some(replaced)
        and sound_of(replaced.name) == sound_of(added.name)
        and (replaced.feel is :unknown
          or (elsewhere != usual and normal.at(elsewhere)?.feel == replaced.feel)) {
      added.feel == replaced.feel or added.feel is :unknown
    }
  }
}

// ## What's normal

// Whether she still expects the same on each shelf that has changes she hasn't accepted.
pub fn keeps_unaccepted(was: Kitchen, now: Kitchen) -> Bool {
  claim result == keeps_unaccepted_spec(was, now)

  was.current.shelves.all((id, _) => {
    expected = layout(was.normal, id)
    expected == layout(was.current, id) or expected == layout(now.normal, id)
  })
}

pub spec fn keeps_unaccepted_spec(was: Kitchen, now: Kitchen) -> Bool {
  opaque

  every id, _ in was.current.shelves {
    layout(was.normal, id) == layout(was.current, id)
      or layout(was.normal, id) == layout(now.normal, id)
  }
}

// Which containers a shelf has, in order, and which of them are empty.
pub fn layout(arrangement: Arrangement, shelf_id: Int) -> List<(Int, Bool)> {
  arrangement.row(shelf_id).map(container => (container.id, container.is_empty))
}

// Whether what's normal is now what some report showed her, and nothing on the shelves has changed.
pub fn is_acceptance(was: Kitchen, now: Kitchen) -> Bool {
  now.current == was.current
    and (now.normal == was.current or was.earlier.any((_, shown) => now.normal == shown))
}

// What her history has to say if she has accepted one shelf. It's none unless that shelf is now
// expected as some report showed it, and nothing else has changed, there or on the shelves.
pub fn shelf_acceptance_entry(was: Kitchen, now: Kitchen) -> Text? {
  // Having a claim also keeps this body out of the rules' proofs.
  claim if result is not none { now.current == was.current }

  id = try was.current.shelves.keys().first_where(id => was.normal.row(id) != now.normal.row(id))
  shelf = try now.normal.shelves.get(id)
  was_shown = was.current.shelves.get(id) == shelf
    or was.earlier.any((_, shown) => shown.shelves.get(id) == shelf)
  others_stay =
    was.normal.shelves.all((other, kept) => other == id or now.normal.shelves.get(other) == kept)
  if not (was_shown and others_stay and now.current == was.current) { return none }
  "You accepted {shelf.name} as normal."
}

// ## Requests

// Whether her requests are those that she had, less any whose shelf is now in order.
pub fn keeps_requests(was: Kitchen, now: Kitchen) -> Bool {
  claim result == keeps_requests_spec(was.requests, now.requests, now.normal, now.current)

  if was.requests.is_empty() { return now.requests.is_empty() }
  untidy = out_of_order(now.normal, now.current)
  was.requests.all(id => now.requests.has(id) == untidy.has(id))
    and now.requests.all(id => was.requests.has(id))
}

// This takes just the fields that matter, so that it's plainly still true when a visit changes.
pub spec fn keeps_requests_spec(
  was: [Int],
  now: [Int],
  normal: Arrangement,
  current: Arrangement,
) -> Bool {
  opaque

  (every id in now { was.has(id) }) and every id in was {
    now.has(id) == (current.shelves.has(id) and not is_in_order(normal, current, id))
  }
}

// The same, but only if the shelves or what's normal have changed. Written out in the store's rule,
// this can't be proved of withdrawing a request.
pub fn ends_met_requests(was: Kitchen, now: Kitchen) -> Bool {
  claim result == ends_met_requests_spec(was, now)

  (now.current == was.current and now.normal == was.normal) or keeps_requests(was, now)
}

pub spec fn ends_met_requests_spec(was: Kitchen, now: Kitchen) -> Bool {
  (now.current == was.current and now.normal == was.normal)
    or keeps_requests_spec(was.requests, now.requests, now.normal, now.current)
}

// What her history has to say if she has made or withdrawn a request. It's none if any other
// request has changed too, or she has asked for a shelf that's in order.
pub fn request_entry(was: Kitchen, now: Kitchen) -> Text? {
  // Having a claim also keeps this body out of the rules' proofs.
  claim if result is not none { now.requests != was.requests }

  if now.requests.last() is some(id) and now.requests[..now.requests.size - 1] == was.requests {
    if not out_of_order(now.normal, now.current).has(id) { return none }
    return "You asked for {now.current.shelf_name(id)} to be put back."
  }

  dropped = try was.requests.first_where(id => not now.requests.has(id))
  if now.requests != was.requests.filter(id => id != dropped) { return none }
  "You withdrew your request for {now.current.shelf_name(dropped)}."
}

// ## Visits

// Whether each visit that's still open is as it was, apart from more changes in this user's own.
pub fn keeps_open_visits(was: Kitchen, now: Kitchen, user_id: Str) -> Bool {
  was.visits.all((id, visit) => {
    later = now.visits.get(id) else return true
    later == visit or (id == user_id and carries_on(visit, later))
  })
}

pub fn carries_on(visit: Visit, later: Visit) -> Bool {
  later.name == visit.name
    and later.since == visit.since
    and later.changes.size >= visit.changes.size
    and later.changes[..visit.changes.size] == visit.changes
}

// What her history has to say when she ends a visit.
pub fn crossing_off_entry(visit: Visit) -> Text {
  "You crossed off {visit.name}, who hadn't checked out."
}

// What it has to say when the visitor does.
pub fn checking_out_entry(name: Str, visit: Visit) -> Text {
  if visit.changes.is_empty() {
    return "{name} checked out, and confirmed that nothing changed."
  }

  "{name} checked out after {visit.changes.size.with_noun("change", "changes")}."
}
