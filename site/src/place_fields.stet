// The two selects that say where a container is now.
import ../../share/words { capitalized, from_the_left }
import ../../src/arrangement { Spot }
import ../../src/shelf_views { ContainerView, ShelfView }

// `moved_id` is the container that's being placed, if it's on the shelves already. Each position
// names its neighbors, since those are easier to check than a count.
pub view PlaceFields(
  shelves: [ShelfView],
  moved_id: Int?,
  usual: Spot?,
  edit shelf_id: Int,
  edit position: Int?,
) {
  live others = (shelves.first_where(it => it.id == @shelf_id)?.containers else []).filter(
    container => container.id != moved_id
  )

  <label>
    "Shelf"
    <select value={edit @shelf_id} on.change={@position = none}>
      for shelf in shelves { <option value={shelf.id}>{shelf.name}</option> }
    </select>
  </label>
  <div>
    <label>
      "Position"
      <select value={edit @position} required>
        <option value="">"Choose a position"</option>
        for choice in 1..=@others.size + 1 {
          note = if usual == Spot { shelf_id: @shelf_id, position: choice } {
            " (its usual spot)"
          } else {
            ""
          }
          <option value={choice}>"{position_label(@others, choice)}{note}"</option>
        }
      </select>
    </label>
  </div>
}

fn position_label(others: [ContainerView], position: Int) -> Text {
  neighbors = match (others.get(position - 2), others.get(position - 1)) {
    (some(left), some(right)) => ", between {left.name} and {right.name}"
    (some(left), none) => ", after {left.name}"
    (none, some(right)) => ", before {right.name}"
    (none, none) => ""
  }

  "{capitalized(from_the_left(position))}{neighbors}"
}
