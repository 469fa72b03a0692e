import calls { Edit, Seen }
import server/access_test { Customer }
import server/request_search
import server/scenarios { TestClient, anonymous }
import server/two_worlds
import ./account { joined }
import ./alike
import ./door
import ./home
import ./main { play }
import ./people
import ./reset { reset_code }
import ./shelves
import ./testing/scenes {
  asking, container_id, cook_with_shelves, helper_of, id_of, invite_by_name, member_id, moving,
  new_cook, note_alike_by_name,
}
import ./visits

// This finds each export by itself, and fails if one lets a user see or change another's kitchen.
test "each route keeps kitchens apart" with scenarios {
  set_time_limit(5m)
  access_test.run(play, set_up_kitchen, [
    :shared("/_calls/account/join"),
    :shared("/_calls/reset/*"),
  ])
}

test "no request breaks a rule" (seed: request_search.Seed) with scenarios {
  set_time_limit(10m)
  request_search.run(play, seed, set_up_kitchen)
}

// This is called for each of two kitchens, on one server.
fn set_up_kitchen(name: Str) -> Customer {
  cook = new_cook(name)
  cook.send(Server.shelves.add("{name} shelf", "{name} salt, {name} sugar, {name} tea"))
  cook.send(Server.shelves.add("{name} spare shelf", ""))
  note_alike_by_name(cook, ["{name} salt", "{name} sugar"])

  (helper, leaver) = (helper_of(cook, "helper-{name}"), helper_of(cook, "left-{name}"))
  cook.send(Server.door.note_member(member_id(cook, "helper-{name}")))
  helper.send(Server.visits.check_out(id_of(cook), 0))
  _ = helper.send(moving(cook, "{name} sugar", "{name} shelf", 1))
  cook.send(asking(cook, "{name} shelf"))

  invited = joined("invited-{name}")
  invite_by_name(cook, "invited-{name}")
  invite_by_name(cook, "mistake-{name}")
  cook.send(Server.people.withdraw("mistake-{name}@example.com"))

  // The cook has an invitation to her helper's kitchen too.
  helper.send(Server.home.set_up_kitchen())
  invite_by_name(helper, name)

  _ = joined("forgetful-{name}")
  anonymous().send(Server.reset.set_password(reset_code("forgetful-{name}"), "another-password"))

  signed_out = joined("old-{name}")
  expect signed_out.post("/_calls/sign_out", "").status() == 204
  Customer {
    people: [copy cook, helper, invited],
    refused: [(signed_out, "/_calls/home/me")],
    leavers: [(leaver, cook.new_call(Server.people.remove(member_id(cook, "left-{name}"))))],
  }
}

// Each of these plays a scene with a secret and without it, and fails if any route then sends an
// outsider something different.

// two_worlds can't make up arguments for these, so each outsider sends them, aimed at the secret.
fn probe(outsiders: [TestClient], ids: List<Int>, address: Text, code: Text) {
  for outsider in outsiders {
    _ = outsider.post_call(Server.alike.note_alike(ids))
    _ = outsider.post_call(Server.people.withdraw(address))
    _ = outsider.post_call(Server.reset.set_password(code, "another-password"))
  }
}

test "a helper can't tell who else has come or been invited" with scenarios {
  set_time_limit(5m)
  two_worlds.run(play, worlds => {
    mara = cook_with_shelves()
    (ann, bo) = (helper_of(mara, "Ann"), helper_of(mara, "bo"))
    ann.send(Server.home.set_up_kitchen())
    ann.send(Server.shelves.add("Tins", "tea, coffee"))
    _ = helper_of(ann, "dee").send(moving(ann, "coffee", "Tins", 1))
    invite_by_name(ann, "nurse")
    ids = [container_id(ann, "tea"), container_id(ann, "coffee")]
    (check_in, code) = (Server.visits.check_in(id_of(mara)), reset_code("bo"))
    outsiders = [copy ann, anonymous()]
    _ = worlds.secretly(owner: mara, outsiders, () => {
      bo.send(check_in)
      invite_by_name(mara, "nurse")
      invite_by_name(mara, "doctor")
      mara.post_call(Server.door.note_guest("Doctor Lind"))
    })

    probe(outsiders, ids, "nurse@example.com", code)
    probe(outsiders, ids, "doctor@example.com", code)
    _ = ann.post_call(Server.shelves.rename_container(ids[0], Edit.of("tea", "Doctor Lind")))
  })
}

test "a stranger can't tell what's on the shelves, or what feels alike" with scenarios {
  set_time_limit(5m)
  two_worlds.run(play, worlds => {
    (mara, stranger, _) = (cook_with_shelves(), cook_with_shelves("Mal"), joined("cy"))
    _ = helper_of(stranger, "dee").send(moving(stranger, "salt", "Spice shelf", 1))
    invite_by_name(stranger, "nurse")

    // Ids count up in each kitchen, so Mal's have the same ones, and can guess her next.
    ids = [container_id(mara, "salt"), container_id(mara, "sugar")]
    (kitchen, revision) = (id_of(mara), mara.send(Server.shelves.mine()).revision)
    (outsiders, code) = ([copy stranger, anonymous()], reset_code("cy"))
    _ = worlds.secretly(owner: mara, outsiders, () => {
      mara.send(Server.shelves.add("Medicines", "insulin, heparin"))
      expect container_id(mara, "insulin") == revision + 2
      invite_by_name(mara, "nurse")
      mara.post_call(Server.alike.note_alike(ids))
    })

    probe(outsiders, ids, "nurse@example.com", code)
    probe(outsiders, [revision + 2, revision + 3], "nurse@example.com", code)
    for outsider in outsiders {
      _ = outsider.post_call(Server.visits.report(kitchen, Seen.of(revision), :empty(revision + 2)))
    }
  })
}
