// What the screens share.
import icons { Icon }
import router
import widgets/dialog
import widgets/toasts
import ../../src/home
import ../../src/visiting
import ./sign_in { SignInAgain }

// Goes around every screen.
pub view Layout(children: view()) {
  <title>"Third Jar From the Left"</title>
  if Server.session_ended { <SignInAgain/> }

  // An invisible screen keeps its typing and its scroll position.
  <div class.signed-out={Server.session_ended}>children()</div>
  <dialog.ConfirmDialog/>
  <toasts.ToastList/>

  // The last title wins, and the screen's may be private.
  if Server.session_ended { <title>"Sign in again"</title> }
}

// Goes around the screens that need no account.
pub view Plain(children: view()) in Layout { <main class="flow narrow">children()</main> }

// Goes around the screens that need an account.
pub view Shell(children: view()) in Layout {
  live me = await Server.home.me()
  live hosts = await Server.visiting.hosts()

  task live { await Server.follow_changes() }

  <div class="shell">
    <header>
      <span class="brand"><Icon name={icons.amphora}/>"Third Jar"</span>
      <nav aria-label="Main">
        if @me.is_cook {
          <NavLink to="/" icon={icons.clipboard_list} label="Report"/>
          <NavLink to="/shelves" icon={icons.rows_3} label="Shelves"/>
          <NavLink to="/alike" icon={icons.hand} label="Alike"/>
          <NavLink to="/people" icon={icons.users} label="People"/>
          <NavLink to="/history" icon={icons.history} label="History"/>
        }
        if not (@me.is_cook and @hosts.joined.is_empty() and @hosts.inviting.is_empty()) {
          <NavLink to="/kitchens" icon={icons.door_open} label="Visits"/>
        }
      </nav>
      <div class="row">
        <a class="account-link" href="/account" aria-label="{@me.name}, your account">{@me.name}</a>
        <button class="ghost" on.click={Server.sign_out("/")}>"Sign out"</button>
      </div>
    </header>
    // This takes the focus when a press removes what had it, and nothing nearer can.
    <main class="flow" tabindex="-1">children()</main>
  </div>
}

view NavLink(to: Href, icon: icons.Drawing, label: Str) {
  live is_here = "{to}" == "/{router.segments().first() else ""}"

  <a href={to} aria-current={if @is_here { "page" }}>
    <Icon name={icon}/>{label}
  </a>
}

// An input and its label. If what's typed is refused, Stet puts the reason after the label, inside
// the div.
pub view Field(label: Str, ...input) {<div><label>{label} <input .../></label></div>}
