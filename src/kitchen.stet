// One cook's kitchen: what she expects, what's there now, and how one becomes the other.
import calls
import ./arrangement { Arrangement, Spot }
import ./change { Change }
import ./differences { Difference, differences }
import ./kitchen_rules {
  keeps_change_rules, keeps_descriptions_spec, keeps_requests_spec, keeps_shelf_rules,
  keeps_unaccepted_spec, keeps_visitor_rules,
}
import ./order { out_of_order }
import ./ties { ties }

// A report can be accepted until this many changes have come after it.
const kept_revisions = 20

const max_changes_per_visit = 200

const out_of_date = "This report is out of date, so nothing was accepted. Load the new one."

// Someone who has come and hasn't checked out. `changes` has what they've reported, in words.
pub data Visit { name: Text, since: Moment, changes: List<Text> = [] }

pub data Kitchen {
  normal: Arrangement = Arrangement {},
  current: Arrangement = Arrangement {},
  // This goes up whenever either arrangement changes. New shelves and containers take their ids
  // from it.
  revision: Int = 0,
  // What `current` was at recent revisions, since a page that she loaded earlier may still show
  // one.
  earlier: Map<Int, Arrangement> = Map(),
  visits: Map<Text, Visit> = Map(),  // by user id, or by a new id for a guest with no account
  invited_at: List<Moment> = [],     // when she sent her latest invitations
  // The same with their addresses. It lacks any that were sent before this was kept.
  invited_addresses: List<(Text, Moment)> = [],
  requests: List<Int> = [],  // the shelves that she has asked to have put back, by id
}

// What the report relies on: ids are distinct, new ones are unused, and every arrangement has the
// same shelves. state.stet proves this of every kitchen that's saved.
pub spec fn Kitchen.is_sound(self) -> Bool { are_sound(@normal, @current, @earlier, @revision) }

// This takes just the fields that matter, so that it's plainly still true when a visit changes.
spec fn are_sound(
  normal: Arrangement,
  current: Arrangement,
  earlier: Map<Int, Arrangement>,
  revision: Int,
) -> Bool {
  opaque

  fits(current, current, revision)
    and fits(normal, current, revision)
    and every _, shown in earlier { fits(shown, current, revision) }
}

spec fn fits(arrangement: Arrangement, current: Arrangement, revision: Int) -> Bool {
  arrangement.has_distinct_ids()
    and arrangement.has_ids_up_to(revision)
    and arrangement.has_shelves_of(current)
}

// The shelves that a report with this revision showed, or none if it's too old to accept.
pub fn Kitchen.shown_at(self, revision: Int) -> read Arrangement? {
  if revision == @revision { return @current }
  if revision < @revision { @earlier.get(revision) } else { none }
}

// Whether each revision that `before` had reached still stands for the same shelves, or else can no
// longer be accepted.
pub fn Kitchen.follows(self, before: Kitchen) -> Bool {
  claim if result {
    every revision: Int {
      if revision <= before.revision and @shown_at(revision) is some(shown) {
        before.shown_at(revision) == shown
      }
    }
  }

  @revision >= before.revision
    and (@revision > before.revision or @current == before.current)
    and @earlier.all((revision, _) => {
      revision > before.revision or @shown_at(revision) == before.shown_at(revision)
    })
}

// Records someone's change for the cook's report, and returns it in words.
pub fn Kitchen.record(edit self, change: Change) -> Text {
  claim identical(@normal, old @normal) and identical(@visits, old @visits)
  claim identical(@requests, old @requests)
  claim if succeeds {
    keeps_shelf_rules(old self, self) and keeps_descriptions_spec(old self, self)
  }

  claim if succeeds {
    @revision == old @revision + 1
      and change.has_happened(old @current, @current, @normal, @revision)
      and @current.differs_only_in(change.container_id(@revision), old @current)
  }

  var changed = copy @current
  next = @revision + 1
  words = change.apply(edit changed, @normal, next)
  prove changed.has_shelves_of(@current)
  prove if @is_sound() { fits(changed, changed, next) }
  prove if @is_sound() {
    fits(@current, changed, next) and fits(@normal, changed, next)
  }

  prove if @is_sound() {
    every _, shown in @earlier { fits(shown, changed, next) }
  }

  @earlier[@revision] = replace(edit @current, changed)
  @revision = next
  oldest = @revision - kept_revisions
  @earlier.retain((revision, _) => revision >= oldest)
  words
}

// Makes normal what the cook's page showed at `revision`. Any later change stays in her report.
pub fn Kitchen.accept(edit self, revision: Int) {
  claim succeeds == ((old self).shown_at(revision) is not none)
  claim if succeeds {
    (old self).shown_at(revision) is some(shown) and identical(@normal, shown)
  }

  claim if succeeds { kitchen_rules.is_acceptance(old self, self) }
  claim if succeeds {
    keeps_requests_spec(old @requests, @requests, @normal, @current)
  }

  claim identical(@current, old @current) and identical(@visits, old @visits)
  claim if succeeds { @follows(old self) }
  claim if succeeds and (old self).is_sound() { @is_sound() }

  @normal = @shown_at(revision) else fail calls.invalid(out_of_date)
  @outdate_reports()
}

// The same for one shelf of that page. Returns what to put in her history. Its claims are just what
// `State.rules` needs, and `acceptances.accepts_just_that_shelf` has the rest.
pub fn Kitchen.accept_shelf(edit self, revision: Int, shelf_id: Int) -> Text {
  spec was = old self
  claim if succeeds {
    keeps_unaccepted_spec(was, self) or kitchen_rules.shelf_acceptance_entry(was, self) == result
  }

  claim if succeeds {
    keeps_requests_spec(was.requests, @requests, @normal, @current)
  }

  claim identical(@current, was.current) and identical(@visits, was.visits)
  claim if succeeds { @follows(was) }
  claim if succeeds and was.is_sound() { @is_sound() }

  shown = @shown_at(revision) else fail calls.invalid(out_of_date)
  shelf = shown.shelves.get(shelf_id) else fail calls.invalid("That shelf has been removed.")
  if ties(@normal, shown).get(shelf_id) is some(reason) { fail calls.invalid(reason) }
  sentence = "You accepted {shelf.name} as normal."
  @normal.shelves[shelf_id] = shelf
  @outdate_reports()
  sentence
}

// The cook knows what she has done herself, so her own change is normal at once. But on a shelf
// that has changes she hasn't accepted, it goes in her report with those.
pub fn Kitchen.record_own(edit self, change: Change) -> Text {
  claim identical(@visits, old @visits)
  claim if succeeds { keeps_change_rules(old self, self) }

  // It affects one container, and never hides what someone else has done.
  claim if succeeds {
    change.has_happened(old @current, @current, old @normal, old @revision + 1)
      and @current.differs_only_in(change.container_id(old @revision + 1), old @current)
  }

  claim keeps_unaccepted_spec(old self, self)
  claim every shelf_id: Int {
    (old self).is_as_expected(shelf_id) or @normal.row(shelf_id) == (old @normal).row(shelf_id)
  }

  shelf_ids = change.shelf_ids(@current, @normal)
  is_only_hers = shelf_ids.all(id => @is_as_expected(id))
  words = @record(change)
  if is_only_hers {
    @normal.copy_shelves(@current, shelf_ids)
    proof if (old self).is_sound() {
      own_change_keeps_ids_distinct(old self, self, change.container_id(@revision), shelf_ids)
    }
  }

  @outdate_reports()

  // With `keeps_change_rules` all at once, the proof is near the prover's budget.
  prove keeps_requests_spec(old @requests, @requests, @normal, @current)
  prove keeps_unaccepted_spec(old self, self)
  prove if (old self).is_sound() { @is_sound() }
  prove keeps_shelf_rules(old self, self)
  words
}

proof fn own_change_keeps_ids_distinct(was: Kitchen, now: Kitchen, id: Int, shelf_ids: [Int]) {
  require was.is_sound() and now.current.has_distinct_ids()
  require now.current.differs_only_in(id, was.current)
  require every shelf_id in shelf_ids { was.is_as_expected(shelf_id) }
  require every spot: Spot {
    if was.normal.at(spot)?.id == id { shelf_ids.has(spot.shelf_id) }
  }

  require every spot: Spot {
    now.normal.at(spot)
      == if shelf_ids.has(spot.shelf_id) { now.current.at(spot) } else { was.normal.at(spot) }
  }

  claim now.normal.has_distinct_ids()

  // Each other container on a copied shelf was already expected on that shelf.
  prove every copied: Spot, kept: Spot {
    if shelf_ids.has(copied.shelf_id)
        and not shelf_ids.has(kept.shelf_id)
        and now.current.at(copied) is some(container) {
      was.normal.at(kept)?.id != container.id
    }
  } by {
    arrangement.was_on_that_shelf(was.current, now.current, id, copied)
    if now.current.at(copied) is some(other)
        and was.current.row(copied.shelf_id).find(other) is some(index) {
      prove was.is_as_expected(copied.shelf_id)
      prove was.normal.at(Spot { shelf_id: copied.shelf_id, position: index + 1 })?.id == other.id
    }
  }
}

pub fn Kitchen.is_as_expected(self, shelf_id: Int) -> Bool {
  // Other claims call this, so only this one would notice if it overlooked a change.
  spec expected = @normal.row(shelf_id)
  spec actual = @current.row(shelf_id)
  claim result
    == (expected.size == actual.size and every i in 0..expected.size {
      expected[i].id == actual[i].id and expected[i].is_empty == actual[i].is_empty
    })

  @normal.row(shelf_id).map(it => (it.id, it.is_empty))
    == @current.row(shelf_id).map(it => (it.id, it.is_empty))
}

// Whether her report has a sentence about that container.
pub fn Kitchen.is_in_report(self, id: Int) -> Bool {
  claim if @normal.has_distinct_ids() and @current.has_distinct_ids() {
    result == any difference: Difference {
      difference.is_true_of(@normal, @current) and difference.container().id == id
    }
  }

  differences(@normal, @current).any(it => it.container().id == id)
}

pub fn Kitchen.new_id(edit self) -> Int {
  @revision += 1
  @revision
}

// Call this after anything that the cook does to the shelves. A page that she loaded before it can
// then no longer be accepted, which would undo what she has just done. It may also have put a shelf
// in order, as even a renaming can.
pub fn Kitchen.outdate_reports(edit self) {
  @revision += 1
  @earlier.clear()
  @requests = unmet(@requests, @normal, @current)
}

// A request ends for good once its shelf is in order.
fn unmet(requests: [Int], normal: Arrangement, current: Arrangement) -> List<Int> {
  claim keeps_requests_spec(requests, result, normal, current)

  if requests.is_empty() { return [] }
  untidy = out_of_order(normal, current)
  requests.filter(id => untidy.has(id))
}

// ## Visits

// If they're already here, their visit carries on.
pub fn Kitchen.begin_visit(edit self, visitor_id: Str, name: Str, now: Moment) {
  claim identical(self, Kitchen { ..old self, visits: @visits }) and @follows(old self)
  claim every id, _ in old @visits { @visits.has(id) }
  claim every user_id: Text { kitchen_rules.keeps_open_visits(old self, self, user_id) }

  if not @visits.has(visitor_id) { @visits[visitor_id] = Visit { name, since: now } }
}

// Whoever reports a change is here, whether or not they checked in.
pub fn Kitchen.record_for_visitor(
  edit self,
  visitor_id: Str,
  name: Str,
  now: Moment,
  change: Change,
) -> Text {
  claim if succeeds {
    keeps_change_rules(old self, self) and keeps_visitor_rules(old self, self, visitor_id)
  }

  claim if succeeds {
    @visits.has(visitor_id)
      and @changes_by(visitor_id) == (old self).changes_by(visitor_id) + [result]
  }

  claim if succeeds { kitchen_rules.keeps_open_visits(old self, self, visitor_id) }
  claim identical(@normal, old @normal)
  claim every id: Text { id == visitor_id or @visits.get(id) == (old @visits).get(id) }

  if @changes_by(visitor_id).size >= max_changes_per_visit {
    fail calls.invalid("That's a lot for one visit. Check out, and then carry on reporting.")
  }

  reported = change.by_visitor(@current, @normal, @revision + 1)
  words = @record(reported)
  proof arrangement.others_are_kept(old @current, @current, reported.container_id(@revision))
  @requests = unmet(@requests, @normal, @current)
  @visits.get_or_insert(visitor_id, Visit { name, since: now }).changes.push(words)
  words
}

pub fn Kitchen.changes_by(self, visitor_id: Str) -> List<Text> {
  @visits.get(visitor_id)?.changes else []
}

pub fn Kitchen.end_visit(edit self, visitor_id: Str) {
  claim every id: Text {
    @visits.get(id) == if id == visitor_id { none } else { (old @visits).get(id) }
  }

  claim identical(self, Kitchen { ..old self, visits: @visits })
  claim every user_id: Text { kitchen_rules.keeps_open_visits(old self, self, user_id) }

  @visits.retain((id, _) => id != visitor_id)
}
