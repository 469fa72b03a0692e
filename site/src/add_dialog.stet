// The dialog for a new container.
import calls
import widgets/dialog
import ../../src/arrangement { ContainerName, Spot }
import ../../src/change { Likeness }
import ../../src/shelf_views { ShelvesView }
import ./change_dialogs { DialogHeader }
import ./layout { Field }
import ./place_fields { PlaceFields }
import ./saving { save_change }

pub view AddDialog(kitchen: ShelvesView, first_shelf_id: Int, on.done: Int, on.close) {
  var shelf_id = first_shelf_id
  var position: Int? = none
  live decision = calls.deciding_on(kitchen.revision)

  fn send(name: ContainerName, feels_like: Text) {
    to = Spot { shelf_id: @shelf_id, position: @position else return }
    await save_change(kitchen.cook_id, @decision.seen, :add(name.trim(), likeness(feels_like), to))
    await on.done(to.shelf_id)
  }

  <dialog.Dialog class="change" aria-labelledby="change-title" on.close={on.close()}>
    <DialogHeader title="Add a container" on.close={on.close()}/>
    // allow(unchecked-edit): it adds a container, and replaces nothing that's saved.
    <form on.submit={await send(form)}>
      <Field
        label="What's in it"
        name="name"
        required
        autocomplete="off"
        autocapitalize="none"
        autofocus
      />
      <PlaceFields
        shelves={kitchen.shelves}
        moved_id={none}
        usual={none}
        shelf_id={edit @shelf_id}
        position={edit @position}
      />
      <LikenessField kitchen={kitchen}/>
      <button class="primary">"Add it"</button>
    </form>
  </dialog.Dialog>
}

// It starts at "not sure", so that skipping the question costs a warning and never hides one.
view LikenessField(kitchen: ShelvesView) {
  <label>
    "By touch alone, it feels like"
    <select name="feels_like" value="not_sure">
      <option value="not_sure">"I'm not sure"</option>
      <option value="nothing_else">"Nothing else in this kitchen"</option>
      for shelf in kitchen.shelves {
        <optgroup label={shelf.name}>
          for other in shelf.containers + kitchen.gone.filter(it => it.spot.shelf_id == shelf.id) {
            <option value={other.id}>{other.name}</option>
          }
        </optgroup>
      }
    </select>
  </label>
}

fn likeness(choice: Str) -> Likeness {
  if choice.to_int() is some(id) { return :like(id) }
  if choice == "nothing_else" { :nothing_else } else { :not_sure }
}
