// The cook's forms for a whole shelf.
import calls
import editing { Draft }
import widgets/dialog
import widgets/toasts
import ../../src/shelf_views { ShelfView }
import ../../src/shelves
import ./layout { Field }

pub view NewShelfForm(is_first: Bool) {
  <form
    class="card"
    aria-labelledby="new-shelf"
    on.submit={
      await Server.shelves.add(form)
      form.reset()
      toasts.show("The shelf is listed.", kind: :success)
      Window.focus("shelf-name")
    }
  >
    <h2 id="new-shelf">
      if is_first { "List your first shelf" } else { "List another shelf" }
    </h2>
    <Field label="Shelf name" id="shelf-name" name="name" required autocomplete="off"/>
    <div>
      <label>
        "Containers, from left to right"
        <textarea name="contents" autocapitalize="none" aria-describedby="contents-hint"></textarea>
      </label>
      <small id="contents-hint" class="muted">
        "Put commas between them, as in: pepper, cumin, salt."
      </small>
    </div>
    <footer><button class="primary">"Add shelf"</button></footer>
  </form>
}

pub view ShelfDialog(shelf: ShelfView, revision: Int, on.close) {
  var draft = Draft.of(shelf.name)
  live decision = calls.deciding_on(revision)

  <dialog.Dialog aria-label="Edit {shelf.name}" on.close={on.close()}>
    <form
      edits={edit @draft}
      key={shelf.id}
      on.submit={
        await Server.shelves.rename(shelf.id, form)
        toasts.show("The shelf is renamed.", kind: :success)
        on.close()
      }
    >
      <h2>"Edit {shelf.name}"</h2>
      <Field label="Name" value={edit @draft} required autocomplete="off"/>
      <footer>
        <button class="primary">"Save"</button>
        <button type="button" on.click={on.close()}>"Cancel"</button>
        <button
          type="button"
          class="ghost danger end"
          on.click={
            count = shelf.containers.size.with_noun("container", "containers")
            question = "Remove {shelf.name} and its {count}?"
            if await dialog.confirm(question, accept: "Remove", is_destructive: true) {
              await Server.shelves.remove(shelf.id, @decision.seen)
              toasts.show("The shelf is removed.", kind: :success)
            }
          }
        >
          "Remove this shelf"
        </button>
      </footer>
    </form>
  </dialog.Dialog>
}
