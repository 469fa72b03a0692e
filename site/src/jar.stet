// A container, drawn as a jar on its shelf.
import ../../share/words { from_the_left }
import ../../src/shelf_views { ContainerView }

// What a screen reader says for a container. It has all that the drawing shows.
pub fn in_words(container: ContainerView) -> Text {
  notes = notes_on(container).map(note => ", {note}").join("")
  "{container.name}, {from_the_left(container.spot.position)}{notes}"
}

fn notes_on(container: ContainerView) -> List<Text> {
  var notes = List<Text>()
  if container.is_empty { notes.push("empty") }
  match container.standing {
    :in_place | :gone => {}
    :new => notes.push("new")
    :out_of_place => notes.push("out of place")
  }

  if container.mistaken_for is some(other) { notes.push("could pass for {other}") }
  notes
}

pub view Jar(container: ContainerView, on.open) {
  <button
    type="button"
    class="plain jar"
    class.is-empty={container.is_empty}
    class.is-changed={container.standing is not :in_place}
    class.is-mix-up={container.mistaken_for is not none}
    aria-label={in_words(container)}
    aria-haspopup="dialog"
    on.click={on.open()}
  >
    <span class="jar-position">{container.spot.position}</span>
    <span class="jar-name">{container.name}</span>
    for note in notes_on(container) { <small>{note}</small> }
  </button>
}

// The containers that have been reported as gone, any of which can be put back.
pub view GoneList(gone: [ContainerView], on.open: Int) {
  if not gone.is_empty() {
    <div class="row gone">
      <span class="muted">"Gone from this shelf:"</span>
      for container in gone {
        <button class="small" aria-haspopup="dialog" on.click={on.open(container.id)}>
          "Put back {container.name}"
        </button>
      }
    </div>
  }
}
