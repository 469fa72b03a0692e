// The cook's notes of which containers feel alike.
import server/backend { User }
import ./access
import ./arrangement { Container }
import ./listing
import ./state { State }

pub data Named { key id: Int, name: Text }

pub data Group { key id: Int, containers: List<Named> }

// `groups` leaves out a container that feels like nothing else on the shelves.
pub data Likenesses { groups: List<Group>, unknown: List<Named>, everything: List<Named> }

export query mine(user: User, db: State) -> Likenesses {
  containers = access.own_kitchen(db, user).current.placements().map(placed => placed.container)
  var groups = Map<Int, List<Named>>()
  for container in containers {
    if container.feel is :group(id) { groups.get_or_insert(id, []).push(named(container)) }
  }

  Likenesses {
    groups: groups
      .map((id, members) => Group { id, containers: members })
      .filter(it => it.containers.size > 1),
    unknown: containers.filter(container => container.feel is :unknown).map(named),
    everything: containers.map(named),
  }
}

fn named(container: Container) -> Named { Named { id: container.id, name: container.name } }

export mutation note_alike(user: User, edit db: State, ids: List<Int>) {
  var kitchen = access.own_kitchen(db, user)
  listing.note_alike(edit kitchen, Set.of(ids))
  db.save_kitchen(user.id, kitchen)
}

export mutation note_distinct(user: User, edit db: State, id: Int) {
  var kitchen = access.own_kitchen(db, user)
  listing.note_distinct(edit kitchen, id)
  db.save_kitchen(user.id, kitchen)
}
