// Who the user is, and setting up a kitchen of their own.
import calls
import server/backend { User }
import ./access
import ./kitchen { Kitchen }
import ./state { State }

pub data Me { name: Text, is_cook: Bool }

export query me(user: User, db: State) -> Me {
  Me { name: db.name_of(user.id), is_cook: access.find_own_kitchen(db, user) is not none }
}

export mutation set_up_kitchen(user: User, edit db: State) {
  if db.kitchens.has(user.id) { fail calls.invalid("You have already set up your kitchen.") }
  db.save_kitchen(user.id, Kitchen {})
}
