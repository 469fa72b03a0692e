// The cook's notes of which containers feel alike.
import widgets/combobox { MultiSelect, Option }
import widgets/toasts
import ../../share/hearing { is_found_by }
import ../../share/words { capitalized, listed }
import ../../src/alike { Group, Named }
import ./layout { Shell }

view AlikeScreen() at "/alike" in Shell {
  live notes = await Server.alike.mine()

  <title>"What feels alike"</title>
  <hgroup>
    <h1>"What feels alike"</h1>
    <p>"When one of these ends up in another's spot, your report begins with a warning."</p>
  </hgroup>
  <div class="stack" tabindex="-1">
    if @notes.groups.is_empty() {
      <p class="empty">"You haven't noted any containers as feeling alike."</p>
    }
    for group in @notes.groups { <GroupCard group={group}/> }
    if not @notes.unknown.is_empty() { <Unknown containers={@notes.unknown}/> }
  </div>
  <AlikeForm everything={@notes.everything}/>
}

fn note_distinct(container: Named) {
  await Server.alike.note_distinct(container.id)
  toasts.show("Noted: nothing else feels like {container.name}.", kind: :success)
}

view GroupCard(group: Group) {
  <div class="card stack group">
    <h2>"{capitalized(listed(group.containers.map(it => it.name)))} feel alike."</h2>
    <div class="row">
      for container in group.containers {
        <button class="small" on.click={await note_distinct(container)}>
          "Ungroup {container.name}"
        </button>
      }
    </div>
  </div>
}

view Unknown(containers: [Named]) {
  <div class="notice unknown">
    <h2>"Nobody has said what these feel like"</h2>
    <p>"Until you do, you'll be warned as if they could pass for anything."</p>
    <ul class="sentences">
      for container in containers {
        <li>
          <p>{capitalized(container.name)}</p>
          <button class="small" on.click={await note_distinct(container)}>
            "Nothing else feels like {container.name}"
          </button>
        </li>
      }
    </ul>
  </div>
}

view AlikeForm(everything: [Named]) {
  var chosen = List<Option>()
  var typed = ""
  live options = everything
    .filter(container => is_found_by(container.name, @typed))
    .map(container => Option { value: "{container.id}", label: container.name })

  <form
    class="card"
    aria-labelledby="alike-title"
    on.submit={
      await Server.alike.note_alike(@chosen.filter_map(option => option.value.to_int()))
      toasts.show(
        "Noted: {listed(@chosen.map(option => option.label))} feel alike.",
        kind: :success,
      )
      @chosen = []
    }
  >
    <h2 id="alike-title">"Note a likeness"</h2>
    <p class="muted">
      "Pick two or more. To add one to a group, pick it and any container in that group."
    </p>
    <label for="alike">"Containers that feel alike"</label>
    <MultiSelect
      id="alike"
      chosen={@chosen}
      options={@options}
      on.search={@typed = value}
      on.change={@chosen = value}
    />
    <footer><button class="primary">"These feel alike"</button></footer>
  </form>
}
