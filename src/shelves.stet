// The cook's own shelves. None of these takes a kitchen's id, so nobody can reach another's.
import calls { Edit, Seen }
import server/backend { User }
import ./access
import ./arrangement { ContainerName, ShelfName }
import ./change { standing }
import ./listing
import ./shelf_views { ShelvesView, shelves_view }
import ./state { State }

export query mine(user: User, db: State) -> ShelvesView {
  shelves_view(user.id, access.own_kitchen(db, user))
}

export mutation add(user: User, edit db: State, name: ShelfName, contents: Text) {
  var kitchen = access.own_kitchen(db, user)
  listing.add_shelf(edit kitchen, name, contents)
  db.save_kitchen(user.id, kitchen)
}

export mutation rename(user: User, edit db: State, id: Int, name: Edit<ShelfName>) -> ShelfName {
  var kitchen = access.own_kitchen(db, user)
  new_name = name.over(listing.shelf(kitchen, id).name)
  listing.rename_shelf(edit kitchen, id, new_name)
  db.save_kitchen(user.id, kitchen)
  new_name
}

export mutation remove(user: User, edit db: State, id: Int, revision: Seen<Int>) {
  var kitchen = access.own_kitchen(db, user)
  revision.check_unchanged(kitchen.revision)
  listing.remove_shelf(edit kitchen, id)
  db.save_kitchen(user.id, kitchen)
}

export mutation rename_container(
  user: User,
  edit db: State,
  id: Int,
  name: Edit<ContainerName>,
) -> ContainerName {
  var kitchen = access.own_kitchen(db, user)
  new_name = name.over(standing(kitchen.current, id).container.name)
  listing.rename_container(edit kitchen, id, new_name)
  db.save_kitchen(user.id, kitchen)
  new_name
}
