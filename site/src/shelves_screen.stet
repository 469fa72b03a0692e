// The cook's shelves, where she lists them and looks things up.
import ../../share/hearing { is_found_by }
import ../../share/words { capitalized, from_the_left }
import ../../src/shelf_views { ShelfView, ShelvesView }
import ../../src/shelves
import ./change_dialogs { ChangeDialogs, Opened }
import ./jar { GoneList, Jar }
import ./layout { Shell }
import ./shelf_forms { NewShelfForm, ShelfDialog }
import ./steps_view { HowToPutBack }

view ShelvesScreen() at "/shelves" in Shell {
  live kitchen = await Server.shelves.mine()
  var opened = Opened.nothing

  <title>"Your shelves"</title>
  <hgroup>
    <h1>"Your shelves"</h1>
    <p>"As they are now, with every change that has been reported."</p>
  </hgroup>
  <HowToPutBack kitchen={@kitchen}/>
  if not @kitchen.shelves.is_empty() { <Finder kitchen={@kitchen}/> }
  <div class="shelves" tabindex="-1">
    for shelf in @kitchen.shelves {
      <OwnShelf kitchen={@kitchen} shelf={shelf} on.open={@opened = value}/>
    }
  </div>
  <ChangeDialogs kitchen={@kitchen} is_cook={true} opened={edit @opened}/>
  <NewShelfForm is_first={@kitchen.shelves.is_empty()}/>
}

// This waits to be asked, so that a screen reader doesn't talk over her typing.
view Finder(kitchen: ShelvesView) {
  var sought = ""

  fn look_for(name: Text) { @sought = name.trim() }

  <form class="finder" role="search" on.submit={look_for(form)}>
    <label>"Find a container" <input name="name" type="search" data-never-store=""/></label>
    <button>"Find"</button>
    <p role="status">
      if not @sought.is_empty() { {whereabouts(kitchen, @sought)} }
    </p>
  </form>
}

fn whereabouts(kitchen: ShelvesView, sought: Str) -> Text {
  var answers = List<Text>()
  for shelf in kitchen.shelves {
    for found in shelf.containers.filter(it => is_found_by(it.name, sought)) {
      note = if found.is_empty { ", empty" } else { "" }
      answers.push(
        "{capitalized(found.name)}: {shelf.name}, {from_the_left(found.spot.position)}{note}."
      )
    }
  }

  if answers.is_empty() { "Nothing on your shelves is called {sought}." } else { answers.join(" ") }
}

view OwnShelf(kitchen: ShelvesView, shelf: ShelfView, on.open: Opened) {
  var is_editing = false

  <section class="shelf">
    <header>
      <h2 id="shelf-{shelf.id}" tabindex="-1">{shelf.name}</h2>
      <button
        class="ghost"
        aria-label="Add a container to {shelf.name}"
        on.click={on.open(:newcomer(shelf.id))}
      >
        "Add a container"
      </button>
      <button class="ghost" aria-label="Edit {shelf.name}" on.click={@is_editing = true}>
        "Edit"
      </button>
    </header>
    <ol class="jars" aria-label={shelf.name} tabindex="-1">
      for container in shelf.containers {
        <li><Jar container={container} on.open={on.open(:container(container.id))}/></li>
      }
    </ol>
    if shelf.containers.is_empty() { <p class="muted">"There's nothing on this shelf."</p> }
    <GoneList
      gone={kitchen.gone.filter(it => it.spot.shelf_id == shelf.id)}
      on.open={on.open(:container(value))}
    />
    if @is_editing {
      <ShelfDialog shelf={shelf} revision={kitchen.revision} on.close={@is_editing = false}/>
    }
  </section>
}
