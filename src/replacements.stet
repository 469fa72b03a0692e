// What replaces what. A replacement is a new container with the same name as one that the cook
// expects and that's gone.
import ./arrangement { Arrangement, Container, Placed, Spot }
import ./names { has_distinct_spellings_spec, mean_the_same, mean_the_same_spec, sound_of }

pub spec fn replaces(
  normal: Arrangement,
  current: Arrangement,
  added: Container,
  expected: Container,
) -> Bool {
  opaque

  not normal.has_container(added.id)
    and not current.has_container(expected.id)
    and mean_the_same_spec(added.name, expected.name, normal, current)
}

// Whether that container replaces the one that she expects at `home`.
pub spec fn stands_for(
  normal: Arrangement,
  current: Arrangement,
  added: Container,
  home: Spot,
) -> Bool {
  normal.at(home) is some(expected) and replaces(normal, current, added, expected)
}

// Whether she doesn't expect it, and it replaces nothing.
pub spec fn is_new(normal: Arrangement, current: Arrangement, container: Container) -> Bool {
  opaque

  not normal.has_container(container.id) and every spot: Spot {
    if normal.at(spot) is some(expected) { not replaces(normal, current, container, expected) }
  }
}

// ## Finding what a container replaces

// The spots whose containers are gone. They're looked up once, for all the containers on the
// shelves.
pub type Vacancies {
  pub readonly normal: read Arrangement,
  pub readonly current: read Arrangement,
  expected_ids: Set<Int>,
  gone: Map<Text?, List<Spot>>,
}
  claim every id: Int { @expected_ids.has(id) == @normal.has_container(id) }
  claim lists_the_gone(@gone, @normal, @current)

pub fn Vacancies.new(normal: Arrangement, current: Arrangement) -> Vacancies {
  claim identical(result.normal, normal) and identical(result.current, current)

  Vacancies { normal, current, expected_ids: normal.ids(), gone: gone_by_sound(normal, current) }
}

pub fn Vacancies.is_expected(self, container: Container) -> Bool {
  claim result == @normal.has_container(container.id)

  @expected_ids.has(container.id)
}

// The spots of the containers that a new one replaces.
pub fn Vacancies.left_for(self, container: Container) -> List<Spot> {
  proved require not @normal.has_container(container.id)
  claim every spot: Spot {
    result.has(spot) == stands_for(@normal, @current, container, spot)
  }

  vacant = @gone.get(sound_of(container.name)) else return []
  vacant.filter(spot => {
    @normal.at(spot) is some(expected)
      and mean_the_same(container.name, expected.name, @normal, @current)
  })
}

// The spots of the containers that are gone, by their names' sounds. She may expect two of one
// name, if she added one while the report had the other as gone.
fn gone_by_sound(normal: Arrangement, current: Arrangement) -> Map<Text?, List<Spot>> {
  claim lists_the_gone(result, normal, current)

  present_ids = current.ids()
  var gone = Map<Text?, List<Spot>>()
  expected = normal.placements()
  for index, Placed { container, spot } in expected {
    invariant every sound: Text?, listed: Spot {
      (gone.get(sound) is some(spots) and spots.has(listed)) == any it in expected[..index] {
        it.spot == listed
          and not present_ids.has(it.container.id)
          and sound_of(it.container.name) == sound
      }
    }

    if not present_ids.has(container.id) {
      gone.get_or_insert(sound_of(container.name), []).push(spot)
    }
  }

  gone
}

spec fn lists_the_gone(
  gone: Map<Text?, List<Spot>>,
  normal: Arrangement,
  current: Arrangement,
) -> Bool {
  every sound: Text?, spot: Spot {
    (gone.get(sound) is some(spots) and spots.has(spot))
      == (normal.at(spot) is some(it)
        and not current.has_container(it.id)
        and sound_of(it.name) == sound)
  }
}

// ## All the replacements

// `home` is where she expects the container that it replaces. It may stand somewhere else.
pub data Replacement { container: Container, home: Spot }

pub fn all_replacements(normal: Arrangement, current: Arrangement) -> List<Replacement> {
  claim lists_the_replacements(result, normal, current)

  vacancies = Vacancies(normal, current)
  var found = List<Replacement>()
  present = current.placements().map(it => it.container)
  for index, container in present {
    invariant every it: Replacement {
      found.has(it)
        == (present[..index].has(it.container)
          and stands_for(normal, current, it.container, it.home))
    }

    if vacancies.is_expected(container) { continue }
    found.append(vacancies.left_for(container).map(home => Replacement { container, home }))
  }

  found
}

pub spec fn lists_the_replacements(
  found: [Replacement],
  normal: Arrangement,
  current: Arrangement,
) -> Bool {
  every it: Replacement {
    found.has(it)
      == (current.holds(it.container) and stands_for(normal, current, it.container, it.home))
  }
}

// What she expects, with each replacement in the spot of the container that it replaces.
pub fn with_replacements(normal: Arrangement, current: Arrangement) -> Arrangement {
  claim result.has_shelves_of(normal) and is_filled_in(result, normal, current)
  claim if normal.has_distinct_ids() and current.has_distinct_ids() { result.has_distinct_ids() }
  claim if has_distinct_spellings_spec(current) { leaves_out_only_new(result, normal, current) }

  vacancies = Vacancies(normal, current)
  var wanted = normal
  present = current.placements()
  for index, Placed { container, spot } in present {
    invariant wanted.has_shelves_of(normal) and is_filled_in(wanted, normal, current)
    invariant every usual: Spot {
      wanted.at(usual) == normal.at(usual)
        or any it in present[..index] { wanted.at(usual) == it.container }
    }

    invariant if normal.has_distinct_ids() and current.has_distinct_ids() {
      wanted.has_distinct_ids()
    }

    invariant if has_distinct_spellings_spec(current) {
      every it in present[..index] {
        normal.has_container(it.container.id)
          or wanted.has_container(it.container.id)
          or is_new(normal, current, it.container)
      }
    }

    if vacancies.is_expected(container) { continue }
    vacant = vacancies.left_for(container)
    home = vacant.first_where(it => it.shelf_id == spot.shelf_id) else vacant.first() else continue
    proof has_one_replacement(normal, current, spot, home)
    overwrite(edit wanted, home, container)
  }

  wanted
}

// Whether each spot has what she expects there, or else its replacement.
pub spec fn is_filled_in(wanted: Arrangement, normal: Arrangement, current: Arrangement) -> Bool {
  every spot: Spot {
    wanted.at(spot) == normal.at(spot)
      or (wanted.at(spot) is some(added)
        and normal.at(spot) is some(expected)
        and current.holds(added)
        and replaces(normal, current, added, expected))
  }
}

pub spec fn leaves_out_only_new(
  wanted: Arrangement,
  normal: Arrangement,
  current: Arrangement,
) -> Bool {
  every spot: Spot {
    if current.at(spot) is some(it) { wanted.has_container(it.id) or is_new(normal, current, it) }
  }
}

fn overwrite(edit wanted: Arrangement, spot: Spot, container: Container) {
  claim wanted.has_shelves_of(old wanted) and (old wanted).at(spot) is not none
  claim every other: Spot {
    wanted.at(other) == if other == spot { container } else { (old wanted).at(other) }
  }

  wanted.shelves[spot.shelf_id].containers[spot.position - 1] = container
}

// ## Lemmas

// Even if the shelves have twins, nothing else replaces the container that the one at `spot` does.
proof fn has_one_replacement(normal: Arrangement, current: Arrangement, spot: Spot, home: Spot) {
  claim every other: Spot {
    if has_distinct_spellings_spec(current)
        and normal.at(home) is some(expected)
        and current.at(spot) is some(a)
        and current.at(other) is some(b)
        and replaces(normal, current, a, expected)
        and replaces(normal, current, b, expected) {
      a.id == b.id
    }
  }
}
