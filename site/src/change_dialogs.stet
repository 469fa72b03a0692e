// The dialogs in which anyone says what they've done to a container.
import calls { Seen }
import editing { Draft }
import widgets/dialog
import widgets/toasts
import ../../share/words { capitalized, from_the_left }
import ../../src/arrangement { ContainerName, Spot }
import ../../src/change { Change, Likeness }
import ../../src/shelf_views { ContainerView, ShelvesView }
import ../../src/shelves
import ../../src/visits
import ./layout { Field }
import ./place_fields { PlaceFields }

pub type Opened = nothing | container(id: Int) | newcomer(shelf_id: Int)

// A screen draws this once, outside its lists, so that a dialog outlasts its container's row.
pub view ChangeDialogs(kitchen: ShelvesView, is_cook: Bool, edit opened: Opened) {
  // The button that opened the dialog may have gone, so the focus goes to the shelf concerned.
  action finish(shelf_id: Int) {
    restart if running

    @opened = :nothing
    await next_draw()
    Window.focus("shelf-{shelf_id}")
  }

  match @opened {
    :nothing => {}
    :newcomer(shelf_id) => <AddDialog
      kitchen={kitchen}
      first_shelf_id={shelf_id}
      on.done={finish(value)}
      on.close={@opened = :nothing}
    />
    :container(id) => {
      everything = kitchen.shelves.flat_map(shelf => shelf.containers) + kitchen.gone
      if everything.first_where(container => container.id == id) is some(container) {
        <ContainerDialog
          key={id}
          kitchen={kitchen}
          container={container}
          is_cook={is_cook}
          on.done={finish(value)}
          on.close={@opened = :nothing}
        />
      }
    }
  }
}

// Saves a change, and says in words what was saved.
pub fn report(cook_id: Str, revision: Seen<Int>, change: Change) {
  words = await Server.visits.report(cook_id, revision, change)
  toasts.show("You {words}.", kind: :success)
}

view ContainerDialog(
  kitchen: ShelvesView,
  container: ContainerView,
  is_cook: Bool,
  on.done: Int,
  on.close,
) {
  var shelf_id = container.spot.shelf_id
  var position: Int? = none
  live decision = calls.deciding_on(kitchen.revision)
  live is_gone = container.standing is :gone

  fn send(change: Change, on_shelf: Int) {
    await report(kitchen.cook_id, @decision.seen, change)
    await on.done(on_shelf)
  }

  fn send_move() {
    to = Spot { shelf_id: @shelf_id, position: @position else return }
    await send(:move(container.id, to), to.shelf_id)
  }

  <dialog.Dialog class="change" aria-labelledby="change-title" on.close={on.close()}>
    <DialogHeader title={capitalized(container.name)} on.close={on.close()}/>
    <p class="muted">{where_it_is(kitchen, container)}</p>
    <form on.submit={await send_move()}>
      <h3>
        if @is_gone { "Is it back on a shelf?" } else { "Has it moved?" }
      </h3>
      <PlaceFields
        shelves={kitchen.shelves}
        moved_id={container.id}
        usual={container.usual}
        shelf_id={edit @shelf_id}
        position={edit @position}
      />
      <button class="primary">"It's there now"</button>
    </form>
    if not @is_gone {
      (id, here) = (container.id, container.spot.shelf_id)
      <div class="stack">
        <h3>
          if container.is_empty { "It's empty" } else { "Is it used up?" }
        </h3>
        if container.is_empty {
          <button on.click={await send(:refill(id), here)}>"It's been refilled"</button>
        } else {
          <button on.click={await send(:empty(id), here)}>
            "Used up, and the container stays"
          </button>
        }
        <button on.click={await send(:remove(id), here)}>
          "Used up, and the container is gone"
        </button>
      </div>
      if is_cook {
        <RenameForm container={container} on.done={on.done(here)}/>
      }
    }
  </dialog.Dialog>
}

fn where_it_is(kitchen: ShelvesView, container: ContainerView) -> Text {
  now = spot_in_words(kitchen, container.spot)
  if container.standing is :gone { return "It was reported as gone from {now}." }
  if container.usual is some(usual) and usual != container.spot {
    return "It's listed at {now}. Its usual spot is {spot_in_words(kitchen, usual)}."
  }

  "It's listed at {now}."
}

fn spot_in_words(kitchen: ShelvesView, spot: Spot) -> Text {
  shelf_name = kitchen.shelves.first_where(it => it.id == spot.shelf_id)?.name else ""
  "{shelf_name}, {from_the_left(spot.position)}"
}

view RenameForm(container: ContainerView, on.done) {
  var draft = Draft.of(container.name)

  <form
    edits={edit @draft}
    key={container.id}
    on.submit={
      await Server.shelves.rename_container(container.id, form)
      toasts.show("The container is renamed.", kind: :success)
      on.done()
    }
  >
    <h3>"Would another name suit it?"</h3>
    <Field label="Name" value={edit @draft} required autocomplete="off" autocapitalize="none"/>
    <button>"Rename"</button>
  </form>
}

view AddDialog(kitchen: ShelvesView, first_shelf_id: Int, on.done: Int, on.close) {
  var shelf_id = first_shelf_id
  var position: Int? = none
  live decision = calls.deciding_on(kitchen.revision)

  fn send(name: ContainerName, feels_like: Text) {
    to = Spot { shelf_id: @shelf_id, position: @position else return }
    await report(kitchen.cook_id, @decision.seen, :add(name.trim(), likeness(feels_like), to))
    await on.done(to.shelf_id)
  }

  <dialog.Dialog class="change" aria-labelledby="change-title" on.close={on.close()}>
    <DialogHeader title="Add a container" on.close={on.close()}/>
    // allow(unchecked-edit): it adds a container, and replaces nothing that's saved.
    <form on.submit={await send(form)}>
      <Field
        label="What's in it"
        name="name"
        required
        autocomplete="off"
        autocapitalize="none"
        autofocus
      />
      <PlaceFields
        shelves={kitchen.shelves}
        moved_id={none}
        usual={none}
        shelf_id={edit @shelf_id}
        position={edit @position}
      />
      <LikenessField kitchen={kitchen}/>
      <button class="primary">"Add it"</button>
    </form>
  </dialog.Dialog>
}

// It starts at "not sure", so that skipping the question costs a warning and never hides one.
view LikenessField(kitchen: ShelvesView) {
  <label>
    "By touch alone, it feels like"
    <select name="feels_like" value="not_sure">
      <option value="not_sure">"I'm not sure"</option>
      <option value="nothing_else">"Nothing else in this kitchen"</option>
      for shelf in kitchen.shelves {
        <optgroup label={shelf.name}>
          for other in shelf.containers + kitchen.gone.filter(it => it.spot.shelf_id == shelf.id) {
            <option value={other.id}>{other.name}</option>
          }
        </optgroup>
      }
    </select>
  </label>
}

fn likeness(choice: Str) -> Likeness {
  if choice.to_int() is some(id) { return :like(id) }
  if choice == "nothing_else" { :nothing_else } else { :not_sure }
}

view DialogHeader(title: Str, on.close) {
  <header>
    <h2 id="change-title">{title}</h2>
    <button type="button" class="ghost" on.click={on.close()}>"Close"</button>
  </header>
}
