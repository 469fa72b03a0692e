import server/access_test { Customer }
import server/request_search
import server/scenarios { anonymous }
import server/two_worlds
import ./account { joined }
import ./alike { note_alike_by_name }
import ./door
import ./home { new_cook }
import ./main { play }
import ./people { helper_of, id_of, invite_by_name, member_id }
import ./shelves { cook_with_shelves }
import ./visits { moving }

// This finds each export by itself, and fails if one lets a user see or change another's kitchen.
test "each route keeps kitchens apart" with scenarios {
  set_time_limit(5m)
  access_test.run(play, set_up_kitchen, [
    :shared("/_calls/account/join"),
    :shared("/_calls/reset/*"),
  ])
}

test "no request breaks a rule" (seed: request_search.Seed) with scenarios {
  set_time_limit(10m)
  request_search.run(play, seed, set_up_kitchen)
}

// This is called for each of two kitchens, on one server.
fn set_up_kitchen(name: Str) -> Customer {
  cook = new_cook(name)
  cook.send(Server.shelves.add("{name} shelf", "{name} salt, {name} sugar, {name} tea"))
  cook.send(Server.shelves.add("{name} spare shelf", ""))
  note_alike_by_name(cook, ["{name} salt", "{name} sugar"])

  (helper, leaver) = (helper_of(cook, "helper-{name}"), helper_of(cook, "left-{name}"))
  cook.send(Server.door.note_member(member_id(cook, "helper-{name}")))
  helper.send(Server.visits.check_out(id_of(cook), 0))
  _ = helper.send(moving(cook, "{name} sugar", "{name} shelf", 1))

  invited = joined("invited-{name}")
  invite_by_name(cook, "invited-{name}")
  invite_by_name(cook, "mistake-{name}")
  cook.send(Server.people.withdraw("mistake-{name}@example.com"))

  // The cook has an invitation to her helper's kitchen too.
  helper.send(Server.home.set_up_kitchen())
  invite_by_name(helper, name)

  signed_out = joined("old-{name}")
  expect signed_out.post("/_calls/sign_out", "").status() == 204
  Customer {
    people: [copy cook, helper, invited],
    refused: [(signed_out, "/_calls/home/me")],
    leavers: [(leaver, cook.new_call(Server.people.remove(member_id(cook, "left-{name}"))))],
  }
}

// Each of these plays a scene with a secret and without it, and fails if any route then sends an
// outsider something different.

test "a helper can't tell who else has come" with scenarios {
  set_time_limit(5m)
  two_worlds.run(play, worlds => {
    mara = cook_with_shelves()
    (ann, bo) = (helper_of(mara, "Ann"), helper_of(mara, "Bo"))
    check_in = Server.visits.check_in(id_of(mara))
    _ = worlds.secretly(owner: mara, outsiders: [ann, anonymous()], () => {
      bo.send(check_in)
      mara.post_call(Server.door.note_guest("Doctor Lind"))
    })
  })
}

test "a stranger can't tell what's on the shelves" with scenarios {
  set_time_limit(5m)
  two_worlds.run(play, worlds => {
    (mara, stranger) = (cook_with_shelves(), cook_with_shelves("Mal"))
    _ = worlds.secretly(
      owner: mara,
      outsiders: [stranger, anonymous()],
      () => mara.post_call(Server.shelves.add("Medicines", "insulin")),
    )
  })
}
