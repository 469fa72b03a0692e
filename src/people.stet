// The cook decides who may see her kitchen and report changes in it.
import calls
import email { Email }
import server/backend { Now, Tx, User }
import ../share/limits { invitation_days, max_people }
import ./access
import ./invitation_mail
import ./promised_limits
import ./state { Invitation, State }

const max_invitations_a_day = 40
const max_invitations_to_an_address = 3

pub data Person { key id: Text, name: Text, email: Text, is_here: Bool }
pub data Invited { key email: Text, is_expired: Bool }
pub data People { members: List<Person>, invited: List<Invited> }

export query list(user: User, db: State, now: Now) -> People {
  kitchen = access.own_kitchen(db, user)
  People {
    members: access.own_members(db, user)
      .map(id => Person {
        id,
        name: db.name_of(id),
        email: db.email_of(id),
        is_here: kitchen.visits.has(id),
      })
      .sorted_by(person => person.name),
    invited: access.own_invitations(db, user)
      .map(((email, invitation)) => Invited { email, is_expired: now >= invitation.expires }),
  }
}

// The answer is the same whether or not the address has an account. Inviting it again renews the
// invitation.
export mutation invite(user: User, edit db: State, edit tx: Tx, address: Email) {
  var kitchen = access.own_kitchen(db, user)
  email = "{address}".lower_ascii()
  check_may_invite(db, user, email)
  db.invitations.put((user.id, email), Invitation { expires: tx.now + 24h * invitation_days })
  count_invitation(edit kitchen.invited_at, edit kitchen.invited_addresses, email, tx.now)
  db.save_kitchen(user.id, kitchen)
  invitation_mail.send_later(edit tx, user.id, email)
}

// Anyone can be a cook, so this keeps the server from being used to flood an inbox.
fn count_invitation(
  edit invited_at: List<Moment>,
  edit invited_addresses: List<(Text, Moment)>,
  email: Str,
  now: Moment,
) {
  claim if succeeds { invited_at.size <= promised_limits.invitations_a_day }
  claim if succeeds {
    invited_addresses.count(((address, _)) => address == email)
      <= promised_limits.invitations_to_an_address
  }

  invited_addresses.retain(((_, at)) => now - at < 24h)
  if invited_addresses.count(((address, _)) => address == email) >= max_invitations_to_an_address {
    fail calls.invalid(
      "You've invited that address {max_invitations_to_an_address} times in a day. Try again tomorrow."
    )
  }

  invited_at.retain(at => now - at < 24h)
  if invited_at.size >= max_invitations_a_day {
    fail calls.invalid(
      "You've sent {max_invitations_a_day} invitations in a day. Try again tomorrow."
    )
  }

  invited_addresses.push((email, now))
  invited_at.push(now)
}

fn check_may_invite(db: State, user: User, email: Str) {
  // Having a claim also keeps this body out of the rules' proofs for `invite`.
  claim if succeeds { email != db.email_of(user.id) }

  members = access.own_members(db, user)
  if email == db.email_of(user.id) {
    fail calls.invalid("That's your own address.", field: "address")
  }

  if members.first_where(id => db.email_of(id) == email) is some(id) {
    fail calls.invalid("{db.name_of(id)} is already one of your people.", field: "address")
  }

  others_invited = access.own_invitations(db, user).count(((address, _)) => address != email)
  if members.size + others_invited >= max_people {
    fail calls.invalid("A kitchen can have {max_people} people, counting those who are invited.")
  }
}

export mutation withdraw(user: User, edit db: State, email: Text) {
  _ = access.own_kitchen(db, user)
  if not db.invitations.has((user.id, email)) {
    fail calls.invalid(
      "That invitation has already been answered or withdrawn. Check your list of people."
    )
  }

  db.invitations.remove((user.id, email))
}

export mutation remove(user: User, edit db: State, edit tx: Tx, id: Text) {
  _ = access.own_kitchen(db, user)
  if not db.memberships.has((user.id, id)) { return }  // They have already left.
  db.memberships.remove((user.id, id))
  db.tell_cook(edit tx, user.id, "You removed {db.name_of(id)} from your people.", is_ending: true)
}
