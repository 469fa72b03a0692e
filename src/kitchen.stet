// One cook's kitchen: what she expects, what's there now, and how one becomes the other.
import calls
import ./arrangement { Arrangement }
import ./change { Change }

// A report can be accepted until this many changes have come after it.
const kept_revisions = 20

const max_changes_per_visit = 200

// Someone who has come and hasn't checked out. `changes` has what they've reported, in words.
pub data Visit { name: Text, since: Moment, changes: List<Text> = [] }

pub data Kitchen {
  normal: Arrangement = Arrangement {},
  current: Arrangement = Arrangement {},
  // This goes up whenever either arrangement changes. New shelves and containers take their ids
  // from it.
  revision: Int = 0,
  // What `current` was at recent revisions, since a page that she loaded earlier may still show
  // one.
  earlier: Map<Int, Arrangement> = Map(),
  visits: Map<Text, Visit> = Map(),  // by user id, or by a new id for a guest with no account
  invited_at: List<Moment> = [],     // when she sent her latest invitations
}

// The shelves that a report with this revision showed, or none if it's too old to accept.
pub fn Kitchen.shown_at(self, revision: Int) -> read Arrangement? {
  if revision == @revision { return @current }
  if revision < @revision { @earlier.get(revision) } else { none }
}

// Whether each revision that `before` had reached still stands for the same shelves, or else can no
// longer be accepted.
pub fn Kitchen.follows(self, before: Kitchen) -> Bool {
  claim if result {
    every revision: Int {
      if revision <= before.revision and @shown_at(revision) is some(shown) {
        before.shown_at(revision) == shown
      }
    }
  }

  @revision >= before.revision
    and (@revision > before.revision or @current == before.current)
    and @earlier.all((revision, _) => {
      revision > before.revision or @shown_at(revision) == before.shown_at(revision)
    })
}

// Records someone's change for the cook's report, and returns it in words.
pub fn Kitchen.record(edit self, change: Change) -> Text {
  claim identical(@normal, old @normal) and identical(@visits, old @visits)
  claim if succeeds { @follows(old self) }

  var changed = copy @current
  words = change.apply(edit changed, @normal, @revision + 1)
  @earlier[@revision] = replace(edit @current, changed)
  @revision += 1
  oldest = @revision - kept_revisions
  @earlier.retain((revision, _) => revision >= oldest)
  words
}

// Makes normal what the cook's page showed at `revision`. Any later change stays in her report.
pub fn Kitchen.accept(edit self, revision: Int) {
  claim succeeds == ((old self).shown_at(revision) is not none)
  claim if succeeds { (old self).shown_at(revision) == @normal }
  claim identical(@current, old @current) and identical(@visits, old @visits)
  claim if succeeds { @follows(old self) }

  @normal = @shown_at(revision) else fail calls.invalid(
    "This report is out of date, so nothing was accepted. Load the new one."
  )
  @outdate_reports()
}

// The cook knows what she has done herself, so her own change is normal at once. But on a shelf
// that has changes she hasn't accepted, it goes in her report with those.
pub fn Kitchen.record_own(edit self, change: Change) -> Text {
  claim if succeeds { @follows(old self) }

  // It never hides what someone else has done.
  claim every shelf_id: Int {
    (old self).is_as_expected(shelf_id) or @normal.row(shelf_id) == (old @normal).row(shelf_id)
  }

  shelf_ids = change.shelf_ids(@current, @normal)
  is_only_hers = shelf_ids.all(id => @is_as_expected(id))
  words = @record(change)
  if is_only_hers {
    for id in shelf_ids {
      if @current.shelves.get(id) is some(shelf) { @normal.shelves[id] = shelf }
    }
  }

  @outdate_reports()
  words
}

pub fn Kitchen.is_as_expected(self, shelf_id: Int) -> Bool {
  // Other claims call this, so only this one would notice if it overlooked a change.
  spec expected = @normal.row(shelf_id)
  spec actual = @current.row(shelf_id)
  claim result
    == (expected.size == actual.size and every i in 0..expected.size {
      expected[i].id == actual[i].id and expected[i].is_empty == actual[i].is_empty
    })

  @normal.row(shelf_id).map(it => (it.id, it.is_empty))
    == @current.row(shelf_id).map(it => (it.id, it.is_empty))
}

pub fn Kitchen.new_id(edit self) -> Int {
  @revision += 1
  @revision
}

// Call this after anything that the cook does to the shelves. A page that she loaded before it can
// then no longer be accepted, which would undo what she has just done.
pub fn Kitchen.outdate_reports(edit self) {
  @revision += 1
  @earlier.clear()
}

// ## Visits

// If they're already here, their visit carries on.
pub fn Kitchen.begin_visit(edit self, visitor_id: Str, name: Str, now: Moment) {
  if not @visits.has(visitor_id) { @visits[visitor_id] = Visit { name, since: now } }
}

// Whoever reports a change is here, whether or not they checked in.
pub fn Kitchen.record_for_visitor(
  edit self,
  visitor_id: Str,
  name: Str,
  now: Moment,
  change: Change,
) -> Text {
  claim if succeeds { @visits.has(visitor_id) and @follows(old self) }

  if @changes_by(visitor_id).size >= max_changes_per_visit {
    fail calls.invalid("That's a lot for one visit. Check out, and then carry on reporting.")
  }

  words = @record(change)
  @visits.get_or_insert(visitor_id, Visit { name, since: now }).changes.push(words)
  words
}

pub fn Kitchen.changes_by(self, visitor_id: Str) -> List<Text> {
  @visits.get(visitor_id)?.changes else []
}

pub fn Kitchen.end_visit(edit self, visitor_id: Str) { @visits.retain((id, _) => id != visitor_id) }
