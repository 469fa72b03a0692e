// The dialogs in which anyone says what they've done to a container.
import calls { Seen }
import widgets/toasts
import ../../src/change { Change }
import ../../src/shelf_views { ShelvesView }
import ../../src/visits
import ./add_dialog { AddDialog }
import ./container_dialog { ContainerDialog }

pub type Opened = nothing | container(id: Int) | newcomer(shelf_id: Int)

// A screen draws this once, outside its lists, so that a dialog outlasts its container's row.
pub view ChangeDialogs(kitchen: ShelvesView, is_cook: Bool, edit opened: Opened) {
  // The button that opened the dialog may have gone, so the focus goes to the shelf concerned.
  action finish(shelf_id: Int) {
    restart if running

    @opened = :nothing
    await next_draw()
    Window.focus("shelf-{shelf_id}")
  }

  match @opened {
    :nothing => {}
    :newcomer(shelf_id) => <AddDialog
      kitchen={kitchen}
      first_shelf_id={shelf_id}
      on.done={finish(value)}
      on.close={@opened = :nothing}
    />
    :container(id) => {
      everything = kitchen.shelves.flat_map(shelf => shelf.containers) + kitchen.gone
      if everything.first_where(container => container.id == id) is some(container) {
        <ContainerDialog
          key={id}
          kitchen={kitchen}
          container={container}
          is_cook={is_cook}
          on.done={finish(value)}
          on.close={@opened = :nothing}
        />
      }
    }
  }
}

const not_normal = "That isn't normal until you accept it in your report, so you won't be warned if someone undoes it."

// Saves a change, and says in words what was saved. A step only leads back to what's normal, so the
// cook isn't told to accept it.
pub fn report(cook_id: Str, revision: Seen<Int>, change: Change, is_step: Bool = false) {
  saved = await Server.visits.report(cook_id, revision, change)
  if saved.is_waiting and not is_step {
    toasts.show("You {saved.words}. {not_normal}", kind: :warning)
  } else {
    toasts.show("You {saved.words}.", kind: :success)
  }
}

pub view DialogHeader(title: Str, on.close) {
  <header>
    <h2 id="change-title">{title}</h2>
    <button type="button" class="ghost" on.click={on.close()}>"Close"</button>
  </header>
}
