// The shelves as the screens show them, to the cook and to her visitors.
import ./arrangement { ContainerName, Placed, ShelfName, Spot }
import ./differences { Difference, MixUp, differences, mix_ups }
import ./findings { spot_in_words }
import ./kitchen { Kitchen }

// How a container compares with what the cook expects. `usual` is where she expects it, in words.
pub type Standing = in_place | new | out_of_place(usual: Text)

pub data ContainerView {
  key id: Int,
  name: ContainerName,
  spot: Spot,
  is_empty: Bool,
  standing: Standing,
  mistaken_for: Text?,  // what she expects in this spot, if the two may feel alike
}

pub data ShelfView { key id: Int, name: ShelfName, containers: List<ContainerView> }

// `gone` has the containers that she still expects and that have left the shelves, each with the
// spot that it had.
pub data ShelvesView {
  cook_id: Text,
  revision: Int,
  shelves: List<ShelfView>,
  gone: List<ContainerView>,
}

pub fn shelves_view(cook_id: Str, kitchen: Kitchen) -> ShelvesView {
  changed = differences(kitchen.normal, kitchen.current)
  mixed_up = mix_ups(kitchen.normal, kitchen.current)
  containers =
    kitchen.current.placements().map(it => container_view(kitchen, it, changed, mixed_up))
  ShelvesView {
    cook_id,
    revision: kitchen.revision,
    shelves: kitchen.current.shelves.map((id, shelf) => ShelfView {
      id,
      name: shelf.name,
      containers: containers.filter(container => container.spot.shelf_id == id),
    }),
    gone: changed.filter_map(difference => match difference {
      :gone(expected) => container_view(kitchen, expected, [], [])
      else => none
    }),
  }
}

fn container_view(
  kitchen: Kitchen,
  placed: Placed,
  changed: [Difference],
  mixed_up: [MixUp],
) -> ContainerView {
  Placed { container, spot } = placed
  ContainerView {
    id: container.id,
    name: container.name,
    spot,
    is_empty: container.is_empty,
    standing: match changed.first_where(it => it.actual()?.spot == spot) {
      some(:added(_)) => :new
      some(:changed(expected, _)) if expected.spot != spot =>
        :out_of_place(spot_in_words(kitchen.normal, expected.spot))
      else => :in_place
    },
    mistaken_for: mixed_up.first_where(it => it.spot == spot)?.expected.name,
  }
}
