// How the shelves as they are now differ from the normal ones, which the cook's fingers know.
import unicode
import ./arrangement { Arrangement, Container, Feel, Placed, Spot }

pub type Difference =
  | added(actual: Placed)
  | gone(expected: Placed)
  | changed(expected: Placed, actual: Placed)  // It's somewhere else, or was emptied or refilled.

pub fn Difference.actual(self) -> Placed? {
  match self {
    :added(actual) | :changed(_, actual) => actual
    :gone(_) => none
  }
}

pub fn Difference.expected(self) -> Placed? {
  match self {
    :gone(expected) | :changed(expected, _) => expected
    :added(_) => none
  }
}

pub fn Difference.container(self) -> Container {
  match self {
    :added(placed) | :gone(placed) | :changed(_, placed) => placed.container
  }
}

pub spec fn Difference.is_true_of(self, normal: Arrangement, current: Arrangement) -> Bool {
  match self {
    :added(now) =>
      current.at(now.spot) == now.container and not normal.has_container(now.container.id)
    :gone(was) =>
      normal.at(was.spot) == was.container and not current.has_container(was.container.id)
    :changed(was, now) => normal.at(was.spot) == was.container
      and current.at(now.spot) == now.container
      and was.container.id == now.container.id
      and (was.spot != now.spot or was.container.is_empty != now.container.is_empty)
  }
}

// The containers that are on the shelves come first, from the left, and then those that are gone.
pub fn differences(normal: Arrangement, current: Arrangement) -> List<Difference> {
  // Whatever isn't as she expects is listed with its spot, whether it was moved or only shifted.
  claim every spot: Spot {
    if current.at(spot) is some(container)
        and (normal.at(spot)?.id != container.id
          or normal.at(spot)?.is_empty != container.is_empty) {
      result.any(difference => difference.actual() == Placed { container, spot })
    }
  }

  // So is whatever has left the shelves.
  claim every spot: Spot {
    if normal.at(spot) is some(container) and current.find(container.id) is none {
      result.has(:gone(Placed { container, spot }))
    }
  }

  // None of it is false news.
  claim every difference in result { difference.is_true_of(normal, current) }

  // Nor is a container listed that's just as she expects.
  claim if normal.has_distinct_ids() {
    every difference in result {
      if difference.actual() is some(Placed { container, spot }) {
        normal.at(spot)?.id != container.id or normal.at(spot)?.is_empty != container.is_empty
      }
    }
  }

  // Whatever is true is listed.
  claim if normal.has_distinct_ids() {
    every difference: Difference {
      if difference.is_true_of(normal, current) { result.has(difference) }
    }
  }

  // No container is listed twice, which would make the summary's count too high.
  claim if normal.has_distinct_ids() and current.has_distinct_ids() {
    result.all_distinct(difference => difference.container().id)
  }

  (expected, actual) = (normal.placements(), current.placements())
  gone = expected.filter(placed => among(actual, placed.container.id) is none)
  actual.filter_map(placed => compare(among(expected, placed.container.id), placed))
    + gone.map(placed => Difference.gone(placed))
}

pub fn among(placements: [Placed], id: Int) -> Placed? {
  placements.first_where(placed => placed.container.id == id)
}

fn compare(before: Placed?, actual: Placed) -> Difference? {
  expected = before else return :added(actual)
  is_same =
    expected.spot == actual.spot and expected.container.is_empty == actual.container.is_empty
  if is_same { none } else { :changed(expected, actual) }
}

// A spot where she could pick up the wrong container and not notice.
pub data MixUp { spot: Spot, expected: Container, found: Container }

// It's uncertain if nobody has said what one of the two feels like.
pub fn MixUp.is_certain(self) -> Bool {
  @expected.feel is not :unknown and @found.feel is not :unknown
}

// A container whose feel is unknown might feel like any other, so it gets the warning too.
fn may_feel_alike(one: Feel, other: Feel) -> Bool {
  one == other or one is :unknown or other is :unknown
}

// A new container of the same thing in the same spot misleads nobody, so it isn't one of these.
pub fn mix_ups(normal: Arrangement, current: Arrangement) -> List<MixUp> {
  claim every spot: Spot {
    if normal.at(spot) is some(expected) and current.at(spot) is some(found) {
      result.has(MixUp { spot, expected, found })
        == (unicode.name_key(expected.name) != unicode.name_key(found.name)
          and (expected.feel == found.feel or expected.feel is :unknown or found.feel is :unknown))
    }
  }

  claim result.all_distinct(mix_up => mix_up.spot)
  claim every mix_up in result {
    normal.at(mix_up.spot) == mix_up.expected and current.at(mix_up.spot) == mix_up.found
  }

  current.placements().filter_map(placed => mix_up_at(normal, placed))
}

fn mix_up_at(normal: Arrangement, placed: Placed) -> MixUp? {
  (expected, found) = (try normal.at(placed.spot), placed.container)
  if not may_feel_alike(expected.feel, found.feel) { return none }
  if unicode.name_key(expected.name) == unicode.name_key(found.name) { return none }
  MixUp { spot: placed.spot, expected, found }
}
