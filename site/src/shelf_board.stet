// The shelves as a visitor sees them. They can drag a jar to its new place, or open it.
import calls { Seen }
import extra/sortable
import ../../src/arrangement { Spot }
import ../../src/shelf_views { ContainerView, ShelfView, ShelvesView }
import ./change_dialogs { ChangeDialogs, Opened, report }
import ./jar { GoneList, Jar }

pub view ShelfBoard(kitchen: ShelvesView) {
  var opened = Opened.nothing
  var unsaved: sortable.Move<Int>? = none  // so that a dropped jar stays put while it's being saved
  live rows = rows_after(kitchen.shelves, @unsaved)
  live board = sortable.board(
    @rows,
    container => container.id,
    container => Text(container.name),
    flow: :across,
    on.move: save_move(value, kitchen),
  )

  action save_move(move: sortable.Move<Int>, seen: ShelvesView) {
    queue if running

    @unsaved = move
    on_exit(() => { @unsaved = none })
    to = Spot { shelf_id: seen.shelves[move.to.list].id, position: move.to.index + 1 }

    // allow(unchecked-edit): they dropped it between the jars that the board showed at that moment.
    await report(seen.cook_id, Seen.of(seen.revision), :move(move.id, to))
  }

  <div class="shelves board">
    for index, shelf in kitchen.shelves {
      <section class="shelf">
        <header>
          <h3 id="shelf-{shelf.id}" tabindex="-1">{shelf.name}</h3>
          <button
            class="ghost"
            aria-label="Add a container to {shelf.name}"
            on.click={@opened = :newcomer(shelf.id)}
          >
            "Add a container"
          </button>
        </header>
        <sortable.Column board={@board} index={index} label={shelf.name} class="jars">
          view row(container) {
            <Jar container={container} on.open={@opened = :container(container.id)}/>
          }
        </sortable.Column>
        <GoneList
          gone={kitchen.gone.filter(it => it.spot.shelf_id == shelf.id)}
          on.open={@opened = :container(value)}
        />
      </section>
    }
  </div>
  <ChangeDialogs kitchen={kitchen} is_cook={false} opened={edit @opened}/>
}

fn rows_after(shelves: [ShelfView], unsaved: sortable.Move<Int>?) -> List<List<ContainerView>> {
  var rows = shelves.map(shelf => shelf.containers)
  move = unsaved else return rows
  moved = rows.flat_map(row => row).first_where(it => it.id == move.id) else return rows
  for index, edit row in rows {
    row.retain(container => container.id != move.id)
    if index == move.to.list { row.insert(min(move.to.index, row.size), moved) }
  }

  rows
}
