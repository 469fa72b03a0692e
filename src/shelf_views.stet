// The shelves as the screens show them, to the cook and to her visitors.
import ./arrangement { ContainerName, Placed, ShelfName, Spot }
import ./differences { MixUp, among, mix_ups }
import ./kitchen { Kitchen }
import ./putting_back { PuttingBack, putting_back }

// How a container compares with what the cook expects.
pub type Standing = in_place | out_of_place | new | gone

pub data ContainerView {
  key id: Int,
  name: ContainerName,
  spot: Spot,
  usual: Spot?,  // where she expects it
  is_empty: Bool,
  standing: Standing,
  mistaken_for: Text?,  // what she expects in this spot, if the two may feel alike
}

pub data ShelfView { key id: Int, name: ShelfName, containers: List<ContainerView> }

// `gone` has the containers that she still expects and that have left the shelves, each with the
// spot that it had.
pub data ShelvesView {
  cook_id: Text,
  revision: Int,
  shelves: List<ShelfView>,
  gone: List<ContainerView>,
  putting_back: PuttingBack,
}

pub fn shelves_view(cook_id: Str, kitchen: Kitchen) -> ShelvesView {
  (expected, actual) = (kitchen.normal.placements(), kitchen.current.placements())
  mixed_up = mix_ups(kitchen.normal, kitchen.current)
  containers = actual.map(it => on_shelf(it, among(expected, it.container.id)?.spot, mixed_up))
  ShelvesView {
    cook_id,
    revision: kitchen.revision,
    shelves: kitchen.current.shelves.map((id, shelf) => ShelfView {
      id,
      name: shelf.name,
      containers: containers.filter(container => container.spot.shelf_id == id),
    }),
    gone: expected
      .filter(it => among(actual, it.container.id) is none)
      .map(it => ContainerView { ..on_shelf(it, it.spot, []), standing: :gone }),
    putting_back: putting_back(kitchen.normal, kitchen.current),
  }
}

fn on_shelf(placed: Placed, usual: Spot?, mixed_up: [MixUp]) -> ContainerView {
  Placed { container, spot } = placed
  ContainerView {
    id: container.id,
    name: container.name,
    spot,
    usual,
    is_empty: container.is_empty,
    standing: if usual is none { :new } else if usual == spot { :in_place } else { :out_of_place },
    mistaken_for: mixed_up.first_where(it => it.spot == spot)?.expected.name,
  }
}
