// The shelves as a visitor sees them. They can drag a jar to its new place, or open it.
import calls { Seen }
import extra/sortable
import ../../src/arrangement { Spot }
import ../../src/shelf_views { ContainerView, ShelfView, ShelvesView }
import ./change_dialogs { ChangeDialogs, Opened }
import ./jar { GoneList, Jar }
import ./saving { save_change }

data Drop { id: Int, to: Spot }

pub view ShelfBoard(kitchen: ShelvesView) {
  var opened = Opened.nothing
  var unsaved = List<Drop>()  // so that dropped jars stay put while they're being saved
  live rows = rows_after(kitchen.shelves, @unsaved)
  live board = sortable.board(
    @rows,
    container => container.id,
    container => Text(container.name),
    flow: :across,
    on.move: add_drop(value, kitchen),
  )

  fn add_drop(move: sortable.Move<Int>, seen: ShelvesView) {
    to = Spot { shelf_id: seen.shelves[move.to.list].id, position: move.to.index + 1 }
    @unsaved.push(Drop { id: move.id, to })
    save_drops(seen.cook_id, seen.revision)
  }

  // Each drop was made on a board that showed those before it, so it's for the revision that they
  // lead to, and is given up if one of them is refused.
  action save_drops(cook_id: Text, first_revision: Int) {
    skip if running

    on_exit(() => { @unsaved.clear() })
    var revision = first_revision
    while @unsaved.first() is some(Drop { id, to }) {
      // allow(unchecked-edit): they dropped it between the jars that the board showed at the time.
      await save_change(cook_id, Seen.of(revision), :move(id, to))
      _ = @unsaved.remove(0)
      revision += 1
    }
  }

  <div class="shelves board">
    for index, shelf in kitchen.shelves {
      <section class="shelf">
        <header>
          <h3 id="shelf-{shelf.id}" tabindex="-1">{shelf.name}</h3>
          <button
            class="ghost"
            aria-label="Add a container to {shelf.name}"
            on.click={@opened = :newcomer(shelf.id)}
          >
            "Add a container"
          </button>
        </header>
        <sortable.Column board={@board} index={index} label={shelf.name} class="jars">
          view row(container) {
            <Jar container={container} on.open={@opened = :container(container.id)}/>
          }
        </sortable.Column>
        <GoneList
          gone={kitchen.gone.filter(it => it.spot.shelf_id == shelf.id)}
          on.open={@opened = :container(value)}
        />
      </section>
    }
  </div>
  <ChangeDialogs kitchen={kitchen} is_cook={false} opened={edit @opened}/>
}

fn rows_after(shelves: [ShelfView], unsaved: [Drop]) -> List<List<ContainerView>> {
  var rows = shelves.map(shelf => shelf.containers)
  for Drop { id, to } in unsaved {
    moved = rows.flat_map(row => row).first_where(it => it.id == id) else continue
    for index, edit row in rows {
      row.retain(container => container.id != id)
      if shelves[index].id == to.shelf_id { row.insert(min(to.position - 1, row.size), moved) }
    }
  }

  rows
}
