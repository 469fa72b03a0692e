// The dialog for a container that has been moved, used up, refilled or put back.
import calls
import editing { Draft }
import widgets/dialog
import widgets/toasts
import ../../share/words { capitalized, from_the_left }
import ../../src/arrangement { Spot }
import ../../src/change { Change }
import ../../src/shelf_views { ContainerView, ShelvesView }
import ../../src/shelves
import ./change_dialogs { DialogHeader }
import ./layout { Field }
import ./place_fields { PlaceFields }
import ./saving { save_change }

type Contents = stocked | empty

pub view ContainerDialog(
  kitchen: ShelvesView,
  container: ContainerView,
  is_cook: Bool,
  on.done: Int,
  on.close,
) {
  var shelf_id = container.spot.shelf_id
  var position: Int? = none
  var contents: Contents? = none
  live decision = calls.deciding_on(kitchen.revision)
  live is_gone = container.standing is :gone

  fn send(change: Change, on_shelf: Int) {
    await save_change(kitchen.cook_id, @decision.seen, change)
    await on.done(on_shelf)
  }

  fn send_move() {
    to = Spot { shelf_id: @shelf_id, position: @position else return }
    change: Change = if @is_gone {
      :put_back(container.id, to, (@contents else return) is :empty)
    } else {
      :move(container.id, to)
    }

    await send(change, to.shelf_id)
  }

  <dialog.Dialog class="change" aria-labelledby="change-title" on.close={on.close()}>
    <DialogHeader title={capitalized(container.name)} on.close={on.close()}/>
    <p class="muted">{where_it_is(kitchen, container)}</p>
    <form on.submit={await send_move()}>
      <h3>
        if @is_gone { "Is it back on a shelf?" } else { "Has it moved?" }
      </h3>
      <PlaceFields
        shelves={kitchen.shelves}
        moved_id={container.id}
        usual={container.usual}
        shelf_id={edit @shelf_id}
        position={edit @position}
      />
      if @is_gone { <ContentsField contents={edit @contents}/> }
      <button class="primary">"It's there now"</button>
    </form>
    if not @is_gone {
      (id, here) = (container.id, container.spot.shelf_id)
      <div class="stack">
        <h3>
          if container.is_empty { "It's empty" } else { "Is it used up?" }
        </h3>
        if container.is_empty {
          <button on.click={await send(:refill(id), here)}>"It's been refilled"</button>
        } else {
          <button on.click={await send(:empty(id), here)}>
            "Used up, and the container stays"
          </button>
        }
        <button on.click={await send(:remove(id), here)}>
          "Used up, and the container is gone"
        </button>
      </div>
      if is_cook {
        <RenameForm container={container} on.done={on.done(here)}/>
      }
    }
  </dialog.Dialog>
}

// This has no default, since a container that went may have been washed, or reported by mistake.
view ContentsField(edit contents: Contents?) {
  <div>
    <label>
      "Is there anything in it?"
      <select value={edit @contents} required>
        <option value="">"Choose an answer"</option>
        <option value="empty">"No, it's empty"</option>
        <option value="stocked">"Yes, it has some in it"</option>
      </select>
    </label>
  </div>
}

fn where_it_is(kitchen: ShelvesView, container: ContainerView) -> Text {
  now = spot_in_words(kitchen, container.spot)
  if container.standing is :gone { return "It was reported as gone from {now}." }
  if container.usual is some(usual) and usual != container.spot {
    return "It's listed at {now}. Its usual spot is {spot_in_words(kitchen, usual)}."
  }

  "It's listed at {now}."
}

fn spot_in_words(kitchen: ShelvesView, spot: Spot) -> Text {
  shelf_name = kitchen.shelves.first_where(it => it.id == spot.shelf_id)?.name else ""
  "{shelf_name}, {from_the_left(spot.position)}"
}

view RenameForm(container: ContainerView, on.done) {
  var draft = Draft.of(container.name)

  <form
    edits={edit @draft}
    key={container.id}
    on.submit={
      await Server.shelves.rename_container(container.id, form)
      toasts.show("The container is renamed.", kind: :success)
      on.done()
    }
  >
    <h3>"Would another name suit it?"</h3>
    <Field label="Name" value={edit @draft} required autocomplete="off" autocapitalize="none"/>
    <button>"Rename"</button>
  </form>
}
