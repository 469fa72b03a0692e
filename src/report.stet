// The cook's report, and her acceptance of it. promises.stet and acceptances.stet say what's proved
// of them.
import server/backend { Tx, User }
import ./access
import ./findings { Findings, findings }
import ./history
import ./history { Event }
import ./kitchen { Kitchen }
import ./order { out_of_order }
import ./promises
import ./requests { Request, requests_in }
import ./state { State }
import ./steps { plan }
import ./ties { ties }

// What she can accept, which `revision` stands for. `step_count` moves would put it back, and
// `out_of_order` has the ids of the shelves that she can ask about. `ties` says why she can't
// accept a shelf by itself.
pub data Changes {
  revision: Int,
  findings: Findings,
  step_count: Int,
  out_of_order: List<Int>,
  ties: Map<Int, Text>,
}

pub data Visitor { key id: Text, name: Text, since: Moment, change_count: Int }

pub data Report {
  has_shelves: Bool,
  changes: Changes,
  visitors: List<Visitor>,
  requests: List<Request>,
  lately: List<Event>,
}

const lately_count = 3

// It's none for someone who isn't a cook.
export query mine(user: User, db: State) -> Report? {
  claim if succeeds {
    (result is none) == (access.find_own_kitchen(db, user) is none)
  }

  // What she's sent has a warning for each mix-up and a sentence for each difference, and no
  // others.
  claim if succeeds and result is some(sent) and access.find_own_kitchen(db, user) is some(saved) {
    promises.is_faithful(sent.changes.findings, saved.normal, saved.current)
      and promises.names_each_visitor(sent, saved)
      and saved.shown_at(sent.changes.revision) == saved.current
  }

  kitchen = try access.find_own_kitchen(db, user)
  report_on(kitchen, history.events_before(db, user, none, lately_count).events)
}

fn report_on(kitchen: Kitchen, lately: [Event]) -> Report {
  // Everyone who hasn't checked out is named.
  claim promises.names_each_visitor(result, kitchen)
  claim result.changes.findings == findings(kitchen.normal, kitchen.current)

  // The revision that her page sends back is the one for the shelves that it told her about.
  claim kitchen.shown_at(result.changes.revision) == kitchen.current

  Report {
    has_shelves: not kitchen.current.shelves.is_empty(),
    changes: Changes {
      revision: kitchen.revision,
      findings: findings(kitchen.normal, kitchen.current),
      step_count: plan(kitchen.normal, kitchen.current).steps.size,
      out_of_order: out_of_order(kitchen.normal, kitchen.current),
      ties: ties(kitchen.normal, kitchen.current),
    },
    visitors: visitors_in(kitchen),
    requests: requests_in(kitchen),
    lately,
  }
}

pub fn visitors_in(kitchen: Kitchen) -> List<Visitor> {
  kitchen.visits.map((id, visit) => Visitor {
    id,
    name: visit.name,
    since: visit.since,
    change_count: visit.changes.size,
  })
}

// `revision` is that of the report on her page, which may no longer be the newest.
export mutation accept(user: User, edit db: State, edit tx: Tx, revision: Int) {
  var kitchen = access.own_kitchen(db, user)
  kitchen.accept(revision)
  db.save_kitchen(user.id, kitchen)
  db.tell_cook(edit tx, user.id, "You accepted the shelves as normal.")
}

export mutation accept_shelf(
  user: User,
  edit db: State,
  edit tx: Tx,
  revision: Int,
  shelf_id: Int,
) {
  var kitchen = access.own_kitchen(db, user)
  sentence = kitchen.accept_shelf(revision, shelf_id)
  db.save_kitchen(user.id, kitchen)
  db.tell_cook(edit tx, user.id, sentence)
}
