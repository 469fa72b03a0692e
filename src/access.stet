// Who may see and do what. Queries and mutations get their rows from these functions, and don't
// test the user themselves.
import calls
import server/backend { User }
import server/private_rows { Private }
import ./kitchen { Kitchen }
import ./state { State }

// Looks inside a row that's only for the cook. It's none if the row is another kitchen's.
pub fn read_as_cook<T>(user: User, stored: Private<T>) -> read T? {
  from stored

  claim (result is not none) == (stored.owner == user.id)

  stored.read(private_rows.read_as(user.id))
}

// The kitchen whose cook is this user, if they have set one up.
pub fn find_own_kitchen(db: State, user: User) -> Kitchen? {
  stored = try db.kitchens.get(user.id)
  read_as_cook(user, stored)
}

pub fn own_kitchen(db: State, user: User) -> Kitchen {
  find_own_kitchen(db, user)
    else fail calls.forbidden("That's only for a cook, and you haven't set up a kitchen.")
}
