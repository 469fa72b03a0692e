// Who may see and do what. Queries and mutations get their rows from these functions, and don't
// test the user themselves.
import calls
import server/backend { User }
import server/private_rows { Private }
import ./kitchen { Kitchen }
import ./state { Invitation, State }

// ## For the cook

// Looks inside a row that's only for the cook. It's none if the row is another kitchen's.
pub fn read_as_cook<T>(user: User, stored: Private<T>) -> read T? {
  from stored

  claim (result is not none) == (stored.owner == user.id)

  stored.read(private_rows.read_as(user.id))
}

// The kitchen whose cook is this user, if they have set one up.
pub fn find_own_kitchen(db: State, user: User) -> Kitchen? {
  stored = try db.kitchens.get(user.id)
  read_as_cook(user, stored)
}

pub fn own_kitchen(db: State, user: User) -> Kitchen {
  find_own_kitchen(db, user)
    else fail calls.forbidden("That's only for a cook, and you haven't set up a kitchen.")
}

// The ids of the people whom this cook has let in.
pub fn own_members(db: State, user: User) -> List<Text> {
  db.memberships.all().under(user.id).keys().map(key => key.1)
}

// This cook's invitations, by address. Some may have expired.
pub fn own_invitations(db: State, user: User) -> List<(Text, Invitation)> {
  db.invitations.all().under(user.id).map(row => (row.key().1, row.value()))
}

// ## For helpers and housemates

pub fn is_cook(user: User, cook_id: Str) -> Bool { user.id == cook_id }

// A kitchen whose cook is this user, or has let them in. To anyone else it doesn't exist.
pub fn kitchen(db: State, user: User, cook_id: Str) -> Kitchen {
  if is_cook(user, cook_id) or db.memberships.has((cook_id, user.id)) {
    if db.kitchens.get(cook_id) is some(stored)
        and stored.read(private_rows.read_as(cook_id)) is some(found) {
      return found
    }
  }

  fail calls.not_found("This isn't a kitchen that you've been let into.")
}

// As a claim on `kitchen`, this would hide from the rules' proofs which row it returns.
pub proof fn only_insiders_open_a_kitchen(db: State, user: User, cook_id: Str) {
  claim if kitchen(db, user, cook_id) returns _ {
    user.id == cook_id or db.memberships.row((cook_id, user.id)) is not none
  }
}

pub fn visited_kitchen(db: State, user: User, cook_id: Str) -> Kitchen {
  if is_cook(user, cook_id) {
    fail calls.forbidden("You aren't a visitor in your own kitchen.")
  }

  kitchen(db, user, cook_id)
}

// The kitchens that this user has been let into.
pub fn visited_kitchens(db: State, user: User) -> List<Text> {
  db.memberships.all_with_key(it => it.person, user.id).keys().map(key => key.0)
}

// The kitchens that this user has an open invitation to.
pub fn inviting_kitchens(db: State, user: User, now: Moment) -> List<Text> {
  keys = db.invitations.all_with_key(it => it.address, db.email_of(user.id)).keys()
  keys.map(key => key.0).filter(cook_id => is_invited(db, user, cook_id, now))
}

pub fn is_invited(db: State, user: User, cook_id: Str, now: Moment) -> Bool {
  db.invitations.get((cook_id, db.email_of(user.id))) is some(invitation)
    and now < invitation.expires
}
