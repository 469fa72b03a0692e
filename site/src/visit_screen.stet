// A helper's or a housemate's screen for one kitchen, where they report changes and check out.
import widgets/dialog
import ../../src/visits { VisitView }
import ./layout { Shell }
import ./requests_view { RequestsBy }
import ./shelf_board { ShelfBoard }
import ./steps_view { HowToPutBack, StepsToRead }

view VisitScreen(cook_id: Text) at "/kitchens/{cook_id}" in Shell {
  live visit = await Server.visits.mine(cook_id)

  <title>"{@visit.cook_name}'s kitchen"</title>
  <h1>"{@visit.cook_name}'s kitchen"</h1>
  <VisitCard visit={@visit}/>
  <hgroup>
    <h2>"Did you move, add or use up anything?"</h2>
    <p>
      if @visit.kitchen.shelves.is_empty() {
        "{@visit.cook_name} hasn't listed any shelves yet."
      } else {
        "Make these match the real shelves, counting from the left. Press a container to say what happened, or drag it by its handle."
      }
    </p>
  </hgroup>
  <ShelfBoard kitchen={@visit.kitchen}/>
  <HowToPutBack kitchen={@visit.kitchen}/>
  <Warnings visit={@visit}/>
  if @visit.since is not none {
    <div class="row">
      <button on.click={Window.focus("check-out")}>"Done? Go to the check-out"</button>
    </div>
  }
}

view VisitCard(visit: VisitView) {
  var has_checked_out = false
  var is_reviewing = false
  live cook_id = visit.kitchen.cook_id

  // If their visit has been ended from elsewhere, "That's everything" would say nothing changed.
  task stop_reviewing {
    run while visit.changes.is_empty()

    @is_reviewing = false
  }

  fn check_out() {
    await Server.visits.check_out(@cook_id, visit.changes.size)
    @is_reviewing = false
    @has_checked_out = true
  }

  <div id="check-out" class="notice visit" class.is-open={visit.since is not none} tabindex="-1">
    <p role="status">
      if visit.since is not none {
        <strong>"You're checked in."</strong>
        " {visit.cook_name} will be told that you haven't checked out until you do."
      } else if @has_checked_out {
        <strong>"You're checked out."</strong>
        " Thank you. {visit.cook_name}'s report is up to date."
      } else {
        <strong>"You aren't checked in."</strong>
        " Check in when you arrive, and out before you leave."
      }
    </p>
    <RequestsBy cook_name={visit.cook_name} requests={visit.requests}/>
    if not visit.requests.is_empty() {
      <button class="link" on.click={Window.focus("put-back")}>"See how to put things back"</button>
    }
    <div class="row">
      if visit.since is none {
        <button
          class="primary"
          on.click={
            await Server.visits.check_in(@cook_id)
            @has_checked_out = false
          }
        >
          "I'm here, check me in"
        </button>
      }
      if not visit.changes.is_empty() {
        <button class="primary" aria-haspopup="dialog" on.click={@is_reviewing = true}>
          "Check out with {visit.changes.size.with_noun("change", "changes")}"
        </button>
      } else if visit.since is not none or not @has_checked_out {
        <button class.primary={visit.since is not none} on.click={await check_out()}>
          "Nothing changed, check me out"
        </button>
      }
    </div>
  </div>
  if @is_reviewing {
    <dialog.Dialog class="change" aria-labelledby="review-title" on.close={@is_reviewing = false}>
      <h2 id="review-title" tabindex="-1" autofocus>"Is that everything?"</h2>
      <ol class="reported">
        for i, change in visit.changes key i { <li>"You {change}."</li> }
      </ol>
      <RequestsBy cook_name={visit.cook_name} requests={visit.requests}/>
      <StepsToRead how={visit.kitchen.putting_back}/>
      <Warnings visit={visit}/>
      <div class="row">
        <button class="primary" on.click={await check_out()}>
          "That's everything, check me out"
        </button>
        <button on.click={@is_reviewing = false}>"Not yet"</button>
      </div>
    </dialog.Dialog>
  }
}

// Putting a jar back takes a moment, so a visitor sees these while they still can.
view Warnings(visit: VisitView) {
  if not visit.mix_ups.is_empty() {
    <div class="notice mix-ups">
      <h3>"Can you put these right before you go?"</h3>
      <p>"If you do, report that here too. Otherwise {visit.cook_name} will be warned:"</p>
      <ul class="sentences">
        for warning in visit.mix_ups { <li>{warning}</li> }
      </ul>
    </div>
  }
}
