// These tests break each rule in `State.rules` on purpose. The mutations never do, so nothing else
// would notice if a rule were weakened or removed.
import ./arrangement { Container, ContainerName, Feel, Shelf }
import ./testing/samples { baking, flour, jar, salt, sample_kitchen, spices, spot, sugar }

// A guest is in it, and so is Di, who has used up the flour.
fn visited_kitchen() -> Kitchen {
  var kitchen = sample_kitchen()
  kitchen.begin_visit("guest", "The plumber", Moment.epoch())
  _ = kitchen.record_for_visitor("di", "Di", Moment.epoch(), :empty(flour.id))
  kitchen
}

// Mara has a kitchen, and has let Ann and Di in. Bo's invitation is open, and Late's has just
// expired.
fn sample_state() -> State {
  var sample = State {}
  sample.save_kitchen("mara", visited_kitchen())
  for id in ["mara", "ann", "bo", "di", "late", "stranger"] {
    sample.accounts.put(id, Account { name: "Someone", email: "{id}@example.com" })
  }

  for id in ["ann", "di"] {
    sample.memberships.put(("mara", id), Member { since: Moment.epoch() })
  }

  sample.invitations.put(("mara", "bo@example.com"), Invitation { expires: Moment.epoch() + 1h })
  sample.invitations.put(("mara", "late@example.com"), Invitation { expires: Moment.epoch() })
  sample.history.put(("mara", "1"), Private("mara", Entry {
    at: Moment.epoch(),
    sentence: "Ann checked in.",
  }))

  sample
}

fn is_allowed(user_id: Str, make_edit: fn(edit State)) -> Bool {
  is_allowed_after(0, user_id, db => {
    make_edit(edit db)
    set_tally(edit db, user_id, db.history.size() - sample_state().history.size())
  })
}

fn set_tally(edit db: State, user_id: Str, entries: Int) {
  db.tallies.put(user_id, Tally { day: 0, entries })
}

// The user has already caused that many entries today, and it's up to the edit to count any more.
fn is_allowed_after(entries: Int, user_id: Str, make_edit: fn(edit State)) -> Bool {
  var before = sample_state()
  set_tally(edit before, user_id, entries)
  var after = copy before, tx = saved_state.fake_tx(user_id, Moment.epoch())
  make_edit(edit after)
  saved_state.run_rules(before, after, edit tx)
  tx.broken_rule is none
}

test "an account is made by its owner, and keeps its address" {
  account = Account { name: "Someone", email: "someone@example.com" }
  expect is_allowed("cy", db => db.accounts.put("cy", account))
  expect not is_allowed("ann", db => db.accounts.put(each("cy", "ann"), account))
}

test "only the cook invites people" {
  invitation = Invitation { expires: Moment.epoch() + 99h }
  expect is_allowed("mara", db => db.invitations.put(("mara", "cy@example.com"), invitation))
  expect not is_allowed("ann", db => db.invitations.put(("mara", "cy@example.com"), invitation))
  expect not is_allowed("bo", db => db.invitations.put(("mara", "bo@example.com"), invitation))
  expect is_allowed(each("mara", "bo"), db => db.invitations.remove(("mara", "bo@example.com")))
  expect not is_allowed("ann", db => db.invitations.remove(("mara", "bo@example.com")))
}

test "people come in by an open invitation, and only they or the cook can end that" {
  member = Member { since: Moment.epoch() }
  expect is_allowed("bo", db => db.memberships.put(("mara", "bo"), member))
  expect not is_allowed("ann", db => db.memberships.put(("mara", "bo"), member))
  outsider = each("late", "stranger")
  expect not is_allowed(outsider, db => db.memberships.put(("mara", outsider), member))
  expect is_allowed(each("mara", "ann"), db => db.memberships.remove(("mara", "ann")))
  expect not is_allowed("bo", db => db.memberships.remove(("mara", "ann")))
}

fn may_edit_kitchen(user_id: Str, make_edit: fn(edit Kitchen)) -> Bool {
  var kitchen = visited_kitchen()
  make_edit(edit kitchen)
  is_allowed(user_id, db => db.save_kitchen("mara", kitchen))
}

test "nobody changes a kitchen that they don't belong to" {
  expect may_edit_kitchen("ann", it => it.begin_visit("ann", "Ann", Moment.epoch()))
  expect not may_edit_kitchen("bo", it => it.begin_visit("bo", "Bo", Moment.epoch()))
  expect not is_allowed("stranger", db => db.save_kitchen("ann", Kitchen {}))
  expect not is_allowed("mara", db => db.kitchens.put("mara", Private("stranger", Kitchen {})))
}

// Whether that user may change Mara's kitchen from `was` to `now`, and add that to her history.
pub fn may_save(user_id: Str, was: Kitchen, now: Kitchen, sentence: Str) -> Bool {
  var before = sample_state()
  before.save_kitchen("mara", was)
  var after = copy before, tx = saved_state.fake_tx(user_id, Moment.epoch())
  after.save_kitchen("mara", now)
  add_entry(edit after, "2", sentence)
  set_tally(edit after, user_id, 1)
  saved_state.run_rules(before, after, edit tx)
  tx.broken_rule is none
}

test "only the cook changes what's normal" {
  expect may_edit_kitchen("mara", it => it.normal.take_off(salt.id))
  expect not may_edit_kitchen("ann", it => it.normal.take_off(salt.id))
}

// Ann reports that the salt has moved, and `tamper` slips something else into that change.
fn may_move_salt_and(tamper: fn(edit Kitchen)) -> Bool {
  may_edit_kitchen("ann", it => {
    _ = it.record_for_visitor("ann", "Ann", Moment.epoch(), :move(salt.id, spot(spices, 4)))
    tamper(edit it)
  })
}

test "only the cook changes her shelves, or a name or a feel" {
  expect may_move_salt_and(_ => {})
  expect may_move_salt_and(it => it.current.place(jar(it.revision, "rice"), spot(baking, 1)))

  altered = each(
    Container { ..sugar, feel: :group(99) },
    Container { ..sugar, name: "icing" },
    jar(99, "rice"),
  )
  expect not may_move_salt_and(it => it.current.place(altered, spot(spices, 3)))

  shelf_id = each(baking, 99)
  expect not may_move_salt_and(it => {
    it.current.shelves[shelf_id] = Shelf { name: "Tins", containers: it.current.row(shelf_id) }
  })

  expect not may_move_salt_and(it => it.current.shelves.retain((id, _) => id != baking))
}

// Ann takes a container away, and another that's like this takes its place.
fn may_replace(replaced: Container, name: ContainerName, feel: Feel) -> Bool {
  may_move_salt_and(it => {
    it.current.take_off(replaced.id)
    it.current.place(jar(it.revision, name, feel), spot(baking, 1))
  })
}

test "a visitor's replacement stays in its group, or is in doubt" {
  expect may_replace(sugar, "sugar", each(sugar.feel, Feel.unknown))
  expect not may_replace(sugar, each("sugar", "SUGAR"), each(flour.feel, Feel.group(99)))
  expect may_replace(sugar, "icing", :group(99)) and may_replace(flour, "flour", :group(99))
}

test "a visitor's replacement for a container that's in doubt is in doubt too" {
  var was = sample_kitchen()
  was.normal.place(Container { ..flour, feel: :unknown }, spot(baking, 1))
  was.current = was.normal
  var now = copy was
  feel = each(Feel.unknown, salt.feel, Feel.group(101))
  now.current.take_off(flour.id)
  now.current.place(jar(101, "Flour", feel), spot(baking, 1))
  expect kitchen_rules.keeps_groups(was, now) == (feel is :unknown)
}

// Whether that user may end a visit, and give the cook those sentences.
fn may_end_visit(user_id: Str, visitor_id: Str, sentences: [Str], told_id: Str = "mara") -> Bool {
  var kitchen = visited_kitchen()
  kitchen.end_visit(visitor_id)
  is_allowed(user_id, db => {
    db.save_kitchen("mara", kitchen)
    for sentence in sentences {
      db.history.put((told_id, "2"), Private(told_id, Entry { at: Moment.epoch(), sentence }))
    }
  })
}

const crossed_off = "You crossed off The plumber, who hadn't checked out."
const nothing_changed = "Someone checked out, and confirmed that nothing changed."
const one_change = "Someone checked out after 1 change."

test "only its visitor or the cook ends a visit" {
  expect may_end_visit("mara", "guest", [crossed_off]) and may_end_visit("di", "di", [one_change])
  expect not may_end_visit("ann", "guest", [crossed_off])
  expect not may_end_visit("ann", "di", [one_change])
}

test "a visit ends by a true check-out or a crossing off" {
  expect not may_end_visit("mara", "guest", []) and not may_end_visit("di", "di", [])
  expect not may_end_visit("mara", "guest", ["You accepted the shelves as normal."])
  expect not may_end_visit("mara", "guest", [crossed_off], told_id: "zoe")
  expect not may_end_visit("mara", "di", [each(crossed_off, one_change)])
  expect not may_end_visit("di", "di", [nothing_changed])
}

test "an open visit only grows, by its visitor's changes" {
  expect may_edit_kitchen("di", it => it.visits["di"].changes.push("refilled flour"))
  expect not may_edit_kitchen(each("ann", "mara"), it => it.visits["di"].changes.push("lied"))

  user_id = each("di", "ann", "mara")
  expect not may_edit_kitchen(user_id, it => it.visits["di"].changes.clear())
  expect not may_edit_kitchen(user_id, it => { it.visits["di"].changes[0] = "did nothing" })
  expect not may_edit_kitchen(user_id, it => { it.visits["di"].name = "Nobody" })
  expect not may_edit_kitchen(user_id, it => { it.visits["di"].since += 1h })
}

test "whoever changes the shelves has it listed in their visit" {
  user_id = each("ann", "di")
  expect may_edit_kitchen(user_id, it => {
    _ = it.record_for_visitor(user_id, "Someone", Moment.epoch(), :remove(salt.id))
  })

  expect not may_edit_kitchen(user_id, it => { _ = it.record(:remove(salt.id)) })
  expect not may_edit_kitchen(user_id, it => {
    _ = it.record(:remove(salt.id))
    it.begin_visit(user_id, "Someone", Moment.epoch())
  })
}

test "a revision always stands for the same shelves" {
  expect may_edit_kitchen("mara", it => { _ = it.record(:remove(salt.id)) })
  expect not may_edit_kitchen("mara", it => it.current.take_off(salt.id))
  expect not may_edit_kitchen("mara", it => { it.revision -= 1 })
  expect not may_edit_kitchen("mara", it => {
    _ = it.record(:remove(salt.id))
    it.earlier[it.revision - 1] = it.current
  })
}

// Whether Mara may make that edit, and add that sentence to her history.
fn may_cook(sentence: Str, make_edit: fn(edit Kitchen)) -> Bool {
  var kitchen = visited_kitchen()
  make_edit(edit kitchen)
  is_allowed("mara", db => {
    db.save_kitchen("mara", kitchen)
    db.history.put(("mara", "2"), Private("mara", Entry { at: Moment.epoch(), sentence }))
  })
}

// Di's change is on the baking shelf.
test "a reported change only becomes normal by her acceptance" {
  accepted = "You accepted the shelves as normal."
  expect may_cook(accepted, it => it.accept(each(100, 101)))
  expect may_cook("You tidied.", it => it.normal.take_off(salt.id))
  expect not may_cook("You tidied.", it => it.accept(101))
  expect not may_cook(accepted, it => it.normal.take_off(flour.id))
  expect not may_cook(accepted, it => {
    it.accept(101)
    _ = it.record(:remove(salt.id))
  })
}

test "or by her acceptance of its shelf, which changes nothing else" {
  accepted = "You accepted Baking shelf as normal."
  expect may_cook(accepted, it => { _ = it.accept_shelf(101, baking) })
  expect not may_cook(each("You tidied.", "You accepted Spice shelf as normal."), it => {
    _ = it.accept_shelf(101, baking)
  })

  expect not may_cook(accepted, it => it.normal.take_off(flour.id))
  expect not may_cook(each(accepted, "You accepted Spice shelf as normal."), it => {
    _ = it.accept_shelf(101, baking)
    it.normal.take_off(salt.id)
  })

  expect not may_cook(accepted, it => {
    _ = it.accept_shelf(101, baking)
    _ = it.record(:remove(salt.id))
  })
}

// The salt is on the baking shelf, so neither shelf is in order, and she has asked for the spices.
// Whether that user may then make that edit, and add that sentence to her history.
fn may_change_requests(user_id: Str, sentence: Str, make_edit: fn(edit Kitchen)) -> Bool {
  var was = visited_kitchen()
  was.normal.shelves[3] = Shelf { name: "Tins" }
  was.current.shelves[3] = Shelf { name: "Tins" }
  _ = was.record(:move(salt.id, spot(baking, 1)))
  was.requests = [spices]

  var now = copy was
  make_edit(edit now)
  may_save(user_id, was, now, sentence)
}

test "only the cook makes or withdraws a request, and her history says so" {
  (user_id, is_told) = (each("mara", "ann"), each(true, false))
  asked = if is_told { "You asked for Baking shelf to be put back." } else { "You tidied." }
  withdrew = if is_told { "You withdrew your request for Spice shelf." } else { "You tidied." }
  is_fine = user_id == "mara" and is_told
  expect may_change_requests(user_id, asked, it => it.requests.push(baking)) == is_fine
  expect may_change_requests(user_id, withdrew, it => it.requests.clear()) == is_fine
  expect not may_change_requests(user_id, each(asked, withdrew), it => { it.requests = [baking] })
  expect not may_change_requests(
    user_id,
    "You asked for Tins to be put back.",
    it => it.requests.push(3),
  )
}

test "a request ends once its shelf is in order, and no sooner" {
  (position, is_left) = (each(3, 4), each(true, false))
  expect (is_left == (position == 4)) == may_change_requests("ann", "Ann moved salt.", it => {
    _ = it.record_for_visitor("ann", "Ann", Moment.epoch(), :move(salt.id, spot(spices, position)))
    it.requests = if is_left { [spices] } else { [] }
  })

  expect is_left != may_change_requests("mara", "You accepted the shelves as normal.", it => {
    it.accept(it.revision)
    it.requests = if is_left { [spices] } else { [] }
  })
}

test "no two containers share a name" {
  (name, is_free) = each((ContainerName("rice"), true), (ContainerName("SALT"), false))
  expect is_free
    == may_edit_kitchen("mara", it => { it.current.place(jar(it.new_id(), name), spot(baking, 1)) })
}

test "no two names come to sound the same" {
  (name, is_free) = each((ContainerName("sea salt"), true), (ContainerName("salt."), false))
  var was = sample_kitchen()

  // It makes no difference that the kitchen has other twins, which may stay.
  if each(false, true) { was.current.place(jar(30, "flour."), spot(baking, 1)) }
  var now = copy was
  now.current.place(jar(now.new_id(), name), spot(baking, 1))
  expect may_save("mara", was, now, "You added it.") == is_free
}

test "no name with a comma is added" {
  id = each(sugar.id, 102)
  (name, is_plain) =
    each((ContainerName("brown rice"), true), (ContainerName("rice, brown"), false))
  expect is_plain == may_edit_kitchen("mara", it => {
    it.outdate_reports()
    it.current.place(jar(id, name), spot(baking, 1))
  })
}

test "the history is never changed" {
  entry = Private("mara", Entry { at: Moment.epoch(), sentence: "Ann checked out." })
  expect is_allowed("ann", db => db.history.put(("mara", "2"), entry))
  expect not is_allowed(each("ann", "mara"), db => db.history.put(("mara", "1"), entry))
  expect not is_allowed(each("ann", "mara"), db => db.history.remove(("mara", "1")))
}

fn add_entry(edit db: State, id: Str, sentence: Str = "Someone checked in.") {
  db.history.put(("mara", id), Private("mara", Entry { at: Moment.epoch(), sentence }))
}

test "an entry counts toward its author's day" {
  (counted_id, entries) = each(("ann", 6), ("ann", 5), ("ann", 7), ("di", 6))
  expect (counted_id == "ann" and entries == 6) == is_allowed_after(5, "ann", db => {
    add_entry(edit db, "2")
    set_tally(edit db, counted_id, entries)
  })

  expect not is_allowed_after(5, "ann", db => set_tally(edit db, each("ann", "di"), 0))
}

// Whether Di, who has caused that many entries today, may make that edit along with one more.
fn may_add_entry(entries: Int, make_edit: fn(edit State)) -> Bool {
  is_allowed_after(entries, "di", db => {
    add_entry(edit db, "2", one_change)
    set_tally(edit db, "di", entries + 1)
    make_edit(edit db)
  })
}

test "past the daily limit, an entry only ends a visit or a membership" {
  expect may_add_entry(1999, _ => {}) and not may_add_entry(2000, _ => {})
  expect may_add_entry(2000, db => db.memberships.remove(("mara", "di")))

  var kitchen = visited_kitchen()
  kitchen.end_visit("di")
  expect may_add_entry(2000, db => db.save_kitchen("mara", kitchen))
  expect not may_add_entry(2000, db => {
    db.save_kitchen("mara", kitchen)
    add_entry(edit db, "3")
    set_tally(edit db, "di", 2002)
  })
}
