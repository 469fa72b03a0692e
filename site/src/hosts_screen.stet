// The kitchens that a user visits, and their invitations.
import router
import widgets/dialog
import ../../src/home
import ../../src/visiting { Host, Hosts, Inviter }
import ./layout { Shell }

view HostsScreen() at "/kitchens" in Shell {
  live me = await Server.home.me()
  live hosts = await Server.visiting.hosts()

  <HostList hosts={@hosts} is_cook={@me.is_cook}/>
}

pub view HostList(hosts: Hosts, is_cook: Bool) {
  <title>"Kitchens you visit"</title>
  <h1>"Kitchens you visit"</h1>
  for inviter in hosts.inviting { <InvitationCard inviter={inviter}/> }
  if hosts.joined.is_empty() and hosts.inviting.is_empty() {
    <p class="empty">
      "If you help a cook or live with one, ask her to invite your email address. Her invitation will appear here."
    </p>
  }
  <ul class="list" aria-label="Kitchens" tabindex="-1">
    for host in hosts.joined { <HostRow host={host}/> }
  </ul>
  if not is_cook { <SetUpKitchen/> }
}

view InvitationCard(inviter: Inviter) {
  <div class="card stack">
    <h2>"{inviter.name} has invited you"</h2>
    <p>
      "The invitation is from {inviter.email}. If you join, you can tell her what you move, add or use up."
    </p>
    <div class="row">
      <button
        class="primary"
        on.click={
          await Server.visiting.join(inviter.cook_id)
          router.push("/kitchens/{inviter.cook_id}")
        }
      >
        "Join {inviter.name}'s kitchen"
      </button>
      <button
        aria-label="Decline {inviter.name}'s invitation"
        on.click={await Server.visiting.decline(inviter.cook_id)}
      >
        "Decline"
      </button>
    </div>
  </div>
}

view HostRow(host: Host) {
  action leave() {
    skip if running

    detail = "You'd need a new invitation to come back. This doesn't check you out."
    if await dialog.confirm("Stop visiting {host.name}?", detail, accept: "Stop visiting") {
      await Server.visiting.leave(host.cook_id)
    }
  }

  <li>
    <div><a class="host" href="/kitchens/{host.cook_id}">"{host.name}'s kitchen"</a></div>
    <button class="ghost" aria-label="Stop visiting {host.name}" on.click={leave()}>
      "Stop visiting"
    </button>
  </li>
}

view SetUpKitchen() {
  action set_up() {
    skip if running

    await Server.home.set_up_kitchen()
    router.push("/shelves")
  }

  <section>
    <h2>"Are you the cook?"</h2>
    <p>"List your shelves, note which containers feel alike, and invite the people who come in."</p>
    <div class="row"><button on.click={set_up()}>"Set up my kitchen"</button></div>
  </section>
}
