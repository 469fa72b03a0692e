// Who came and what they did. Only the cook sees this.
import server/backend { User }
import ./access
import ./state { State }

pub data Event { key id: Text, at: Moment, sentence: Text }

// `next` is what to pass as `before` for the following page, if there is one.
pub data HistoryPage { events: List<Event>, next: Text? }

const page_size = 30

// Gives the newest events first.
export query page(user: User, db: State, before: Text?) -> HistoryPage {
  _ = access.own_kitchen(db, user)
  events_before(db, user, before, page_size)
}

pub fn events_before(db: State, user: User, before: Text?, count: Int) -> HistoryPage {
  newest_first = db.history.all().under(user.id).reversed()
  found = newest_first.page(before else "", count, ((_, id), stored) => {
    entry = try access.read_as_cook(user, stored)
    Event { id, at: entry.at, sentence: entry.sentence }
  })

  HistoryPage { events: found.items, next: found.next }
}
