// The cook's list of helpers and housemates.
import widgets/dialog
import widgets/toasts
import ../../share/limits { invitation_days }
import ../../src/door
import ../../src/people { Invited, Person }
import ./layout { Field, Shell }

view PeopleScreen() at "/people" in Shell {
  live everyone = await Server.people.list()

  <title>"Your people"</title>
  <hgroup>
    <h1>"Your people"</h1>
    <p>
      "These helpers and housemates can see your shelves and report changes. Only you can accept them."
    </p>
  </hgroup>
  if @everyone.members.is_empty() and @everyone.invited.is_empty() {
    <p class="empty">"You haven't invited anyone yet."</p>
  }
  <ul class="list" aria-label="People" tabindex="-1">
    for person in @everyone.members { <PersonRow person={person}/> }
    for invited in @everyone.invited { <InvitedRow invited={invited}/> }
  </ul>
  <div class="columns">
    <InviteForm/>
    <GuestForm/>
  </div>
}

view PersonRow(person: Person) {
  action remove() {
    skip if running

    detail = "They won't be able to see your shelves or check out."
    if await dialog.confirm(
      "Remove {person.name}?",
      detail,
      accept: "Remove",
      is_destructive: true,
    ) {
      await Server.people.remove(person.id)
      toasts.show("{person.name} is removed.")
    }
  }

  <li tabindex="-1">
    <div>{person.name} <small>{person.email}</small></div>
    if person.is_here {
      <span class="badge warning">"Not checked out"</span>
    } else {
      <button
        aria-label="Note {person.name} as here"
        on.click={
          await Server.door.note_member(person.id)
          toasts.show("Your report will name {person.name} until they check out.")
        }
      >
        "Note as here"
      </button>
    }
    <button class="ghost" aria-label="Remove {person.name}" on.click={remove()}>"Remove"</button>
  </li>
}

view InvitedRow(invited: Invited) {
  <li>
    <div>
      {invited.email}
      <small>
        if invited.is_expired {
          "The invitation has expired. You can invite them again."
        } else {
          "Invited, and hasn't answered yet"
        }
      </small>
    </div>
    <button
      class="ghost"
      aria-label="Withdraw the invitation to {invited.email}"
      on.click={await Server.people.withdraw(invited.email)}
    >
      "Withdraw"
    </button>
  </li>
}

view InviteForm() {
  <form
    class="card"
    aria-labelledby="invite"
    on.submit={
      await Server.people.invite(form)
      form.reset()
      toasts.show("They're invited.", kind: :success)
    }
  >
    <h2 id="invite">"Invite someone"</h2>
    <p class="muted">
      "We'll email them. They have {invitation_days} days to sign in with this address and say yes."
    </p>
    <Field label="Their email address" name="address" type="email" required autocomplete="off"/>
    <footer><button class="primary">"Invite"</button></footer>
  </form>
}

view GuestForm() {
  <form
    class="card"
    aria-labelledby="guest"
    on.submit={
      await Server.door.note_guest(form)
      form.reset()
      toasts.show("Your report will name them until you cross them off.", kind: :success)
    }
  >
    <h2 id="guest">"Is a guest here?"</h2>
    <p class="muted">
      "Someone with no account, such as a plumber. Your report will remind you that they came."
    </p>
    <Field label="The guest's name" name="name" required autocomplete="off"/>
    <footer><button>"Note this guest"</button></footer>
  </form>
}
