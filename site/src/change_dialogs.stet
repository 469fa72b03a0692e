// The dialogs in which anyone says what they've done to a container.
import ../../src/shelf_views { ShelvesView }
import ./add_dialog { AddDialog }
import ./container_dialog { ContainerDialog }

pub type Opened = nothing | container(id: Int) | newcomer(shelf_id: Int)

// A screen draws this once, outside its lists, so that a dialog outlasts its container's row.
pub view ChangeDialogs(kitchen: ShelvesView, is_cook: Bool, edit opened: Opened) {
  // The button that opened the dialog may have gone, so the focus goes to the shelf concerned.
  action finish(shelf_id: Int) {
    restart if running

    @opened = :nothing
    await next_draw()
    Window.focus("shelf-{shelf_id}")
  }

  match @opened {
    :nothing => {}
    :newcomer(shelf_id) => <AddDialog
      kitchen={kitchen}
      first_shelf_id={shelf_id}
      on.done={finish(value)}
      on.close={@opened = :nothing}
    />
    :container(id) => {
      everything = kitchen.shelves.flat_map(shelf => shelf.containers) + kitchen.gone
      if everything.first_where(container => container.id == id) is some(container) {
        <ContainerDialog
          key={id}
          kitchen={kitchen}
          container={container}
          is_cook={is_cook}
          on.done={finish(value)}
          on.close={@opened = :nothing}
        />
      }
    }
  }
}

pub view DialogHeader(title: Str, on.close) {
  <header>
    <h2 id="change-title">{title}</h2>
    <button type="button" class="ghost" on.click={on.close()}>"Close"</button>
  </header>
}
