// How the shelves as they are now differ from the normal ones, which the cook's fingers know.
import ./arrangement { Arrangement, Container, Feel, Placed, Spot }
import ./names { mean_the_same }
import ./promises
import ./replacements { Replacement, all_replacements, lists_the_replacements, stands_for }

pub type Difference =
  | added(actual: Placed)
  | gone(expected: Placed)
  | changed(expected: Placed, actual: Placed)  // It's somewhere else, or was emptied or refilled.

pub fn Difference.actual(self) -> Placed? {
  match self {
    :added(actual) | :changed(_, actual) => actual
    :gone(_) => none
  }
}

pub fn Difference.expected(self) -> Placed? {
  match self {
    :gone(expected) | :changed(expected, _) => expected
    :added(_) => none
  }
}

pub fn Difference.container(self) -> Container {
  match self {
    :added(placed) | :gone(placed) | :changed(_, placed) => placed.container
  }
}

pub spec fn Difference.is_true_of(self, normal: Arrangement, current: Arrangement) -> Bool {
  match self {
    :added(now) =>
      current.at(now.spot) == now.container and not normal.has_container(now.container.id)
    :gone(was) =>
      normal.at(was.spot) == was.container and not current.has_container(was.container.id)
    :changed(was, now) => normal.at(was.spot) == was.container
      and current.at(now.spot) == now.container
      and was.container.id == now.container.id
      and (was.spot != now.spot or was.container.is_empty != now.container.is_empty)
  }
}

// The containers that are on the shelves come first, from the left, and then those that are gone.
pub fn differences(normal: Arrangement, current: Arrangement) -> List<Difference> {
  // Whatever isn't as she expects is listed with its spot, whether it was moved or only shifted.
  claim every spot: Spot {
    if current.at(spot) is some(container)
        and (normal.at(spot)?.id != container.id
          or normal.at(spot)?.is_empty != container.is_empty) {
      result.any(difference => difference.actual() == Placed { container, spot })
    }
  }

  // So is whatever has left the shelves.
  claim every spot: Spot {
    if normal.at(spot) is some(container) and current.find(container.id) is none {
      result.has(:gone(Placed { container, spot }))
    }
  }

  // None of it is false news.
  claim every difference in result { difference.is_true_of(normal, current) }

  // Nor is a container listed that's just as she expects.
  claim if normal.has_distinct_ids() {
    every difference in result {
      if difference.actual() is some(Placed { container, spot }) {
        normal.at(spot)?.id != container.id or normal.at(spot)?.is_empty != container.is_empty
      }
    }
  }

  // Whatever is true is listed.
  claim if normal.has_distinct_ids() {
    every difference: Difference {
      if difference.is_true_of(normal, current) { result.has(difference) }
    }
  }

  // No container is listed twice, which would make the summary's count too high.
  claim if normal.has_distinct_ids() and current.has_distinct_ids() {
    result.all_distinct(difference => difference.container().id)
  }

  (expected, actual) = (normal.placements(), current.placements())
  gone = expected.filter(placed => among(actual, placed.container.id) is none)
  actual.filter_map(placed => compare(among(expected, placed.container.id), placed))
    + gone.map(placed => Difference.gone(placed))
}

pub fn among(placements: [Placed], id: Int) -> Placed? {
  placements.first_where(placed => placed.container.id == id)
}

fn compare(before: Placed?, actual: Placed) -> Difference? {
  expected = before else return :added(actual)
  is_same =
    expected.spot == actual.spot and expected.container.is_empty == actual.container.is_empty
  if is_same { none } else { :changed(expected, actual) }
}

// A spot where she could pick up the wrong container and not notice. It isn't certain if that's
// only because nobody has said what a container feels like, so that it might feel like any other.
pub data MixUp { spot: Spot, expected: Container, found: Container, is_certain: Bool }

// A new container of the same thing in the same spot misleads nobody, so it isn't one of these.
pub fn mix_ups(normal: Arrangement, current: Arrangement) -> List<MixUp> {
  claim every mix_up: MixUp {
    result.has(mix_up) == promises.is_real(mix_up, normal, current)
  }

  claim result.all_distinct(mix_up => mix_up.spot)

  replacing = all_replacements(normal, current)
  var all = List<MixUp>()
  present = current.placements()
  for index, Placed { container: found, spot } in present {
    invariant all.all_distinct(mix_up => mix_up.spot)
    invariant every mix_up: MixUp {
      all.has(mix_up)
        == (promises.is_real(mix_up, normal, current)
          and present[..index].has(Placed { container: mix_up.found, spot: mix_up.spot }))
    }

    expected = normal.at(spot) else continue
    proof {
      knows_each_feel(found.feel, expected, spot, replacing, normal, current)
      knows_each_feel(:unknown, expected, spot, replacing, normal, current)
    }

    has_its_feel = found.feel is not :unknown and is_known_by(found.feel, expected, spot, replacing)
    is_in_doubt = found.feel is :unknown or is_known_by(:unknown, expected, spot, replacing)
    if not (has_its_feel or is_in_doubt) { continue }
    if mean_the_same(found.name, expected.name, normal, current) { continue }
    all.push(MixUp { spot, expected, found, is_certain: has_its_feel })
  }

  all
}

// Her fingers may know the container that she expects at that spot, or the one that has replaced
// it.
fn is_known_by(feel: Feel, expected: Container, spot: Spot, replacing: [Replacement]) -> Bool {
  expected.feel == feel or replacing.any(it => it.home == spot and it.container.feel == feel)
}

// ## Lemmas

proof fn knows_each_feel(
  feel: Feel,
  expected: Container,
  spot: Spot,
  replacing: [Replacement],
  normal: Arrangement,
  current: Arrangement,
) {
  require normal.at(spot) == expected and lists_the_replacements(replacing, normal, current)

  claim is_known_by(feel, expected, spot, replacing)
    == promises.is_known_by(feel, expected, normal, current)

  prove every there: Spot {
    if current.at(there) is some(container)
        and container.feel == feel
        and stands_for(normal, current, container, spot) {
      is_known_by(feel, expected, spot, replacing)
    }
  } by {
    if current.at(there) is some(container) and stands_for(normal, current, container, spot) {
      prove replacing.has(Replacement { container, home: spot })
    }
  }
}
