import test_tabs { css }
import server/scenarios {
  becomes_true, checkpoint, consistently, kill, last_as_reply, move_clock, start, wait,
}
import ./account { joined }
import ./main { play }
import ./testing/scenes { helper_of, id_of, invite_by_name, member_id, new_cook }
import ./visiting

test "an invitation is for one address, however it's capitalized, and can come first"
    with scenarios {
  play(() => {
    mara = new_cook("Mara")
    invite_by_name(mara, "ANN")
    expect joined("Bo").send(Server.visiting.join(id_of(mara))) fails e and e.kind is :not_found
    joined("Ann").send(Server.visiting.join(id_of(mara)))
    people = mara.send(Server.people.list())
    expect people.members.map(it => it.email) == ["ann@example.com"] and people.invited.is_empty()
  })
}

test "an invitation lasts for two weeks, and can be renewed" with scenarios {
  play(() => {
    (mara, ann) = (new_cook("Mara"), joined("Ann"))
    invite_by_name(mara, "Ann")
    wait(24h * 14 - 1m)
    expect ann.send(Server.visiting.hosts()).inviting.size == 1
    wait(1m)
    expect ann.send(Server.visiting.hosts()).inviting.is_empty()
    expect ann.send(Server.visiting.join(id_of(mara))) fails e
      and e.message.contains("no longer open")
    expect mara.send(Server.people.list()).invited[0].is_expired
    invite_by_name(mara, "Ann")
    ann.send(Server.visiting.join(id_of(mara)))
  })
}

test "a withdrawn, declined or used invitation lets nobody in" with scenarios {
  play(() => {
    mara = new_cook("Mara")
    (ann, bo, cy) = (joined("Ann"), joined("Bo"), helper_of(mara, "Cy"))
    for name in ["Ann", "Bo"] { invite_by_name(mara, name) }
    mara.send(Server.people.withdraw("ann@example.com"))
    bo.send(Server.visiting.decline(id_of(mara)))
    mara.send(Server.people.remove(member_id(mara, "Cy")))
    for person in [ann, bo, cy] {
      expect person.send(Server.visiting.join(id_of(mara))) fails e and e.kind is :not_found
    }
  })
}

test "withdrawing too late doesn't seem to have worked" with scenarios {
  play(() => {
    mara = new_cook("Mara")
    _ = helper_of(mara, "Ann")
    expect mara.send(Server.people.withdraw("ann@example.com")) fails e
      and e.message.contains("already been answered")
  })
}

test "a helper can't invite or remove anyone" with scenarios {
  play(() => {
    mara = new_cook("Mara")
    (ann, _) = (helper_of(mara, "Ann"), helper_of(mara, "Bo"))
    expect invite_by_name(ann, "Cy") fails e and e.kind is :forbidden
    expect ann.send(Server.people.remove(member_id(mara, "Bo"))) fails e and e.kind is :forbidden
  })
}

test "the cook can't invite herself, a member or a thirty-first person" with scenarios {
  play(() => {
    mara = new_cook("Mara")
    _ = helper_of(mara, "Ann")
    expect invite_by_name(mara, "Mara") fails e and e.message == "That's your own address."
    expect invite_by_name(mara, "Ann") fails e and e.message == "Ann is already one of your people."
    for number in 2..=30 { invite_by_name(mara, "guest{number}") }
    expect invite_by_name(mara, "Bo") fails e and e.message.contains("30 people")
    invite_by_name(mara, "guest2")
  })
}

test "an invitation is mailed, and says who it's from and where to go" with scenarios {
  play(() => {
    (mara, since) = (new_cook("Mara"), checkpoint())
    invite_by_name(mara, "Ann")
    expect becomes_true(20s, () => since.outgoing_calls("MAIL ann@example.com").size == 1)
    body = copy last_as_reply(since.outgoing_calls("MAIL ann@example.com")).body
    expect body.starts_with("Mara (mara@example.com)")
      and body.contains("https://app.example/kitchens")
  })
}

test "a cook can send forty invitations in a day" with scenarios {
  play(() => {
    mara = new_cook("Mara")
    for number in 0..40 { invite_by_name(mara, "guest{number / 2}") }
    expect invite_by_name(mara, "Bo") fails e
      and e.message == "You've sent 40 invitations in a day. Try again tomorrow."
    expect mara.send(Server.people.list()).invited.size == 20
    wait(24h)
    invite_by_name(mara, "Bo")
  })
}

const too_often = "You've invited that address 3 times in a day. Try again tomorrow."

test "a cook can invite one address three times in a day" with scenarios, test_tabs {
  play(() => {
    (mara, pat, since) = (new_cook("Mara"), joined("pat"), checkpoint())
    for count in 1..=3 {
      if count == 3 { mara.send(Server.people.withdraw("pat@example.com")) }
      invite_by_name(mara, "pat")
      expect becomes_true(20s, () => since.outgoing_calls("MAIL pat@example.com").size == count)
    }

    tab = mara.open_tab("/people")
    tab.type("Their email address", "Pat@example.com")
    tab.click("Invite")
    expect tab.has_text(css("main"), too_often)
    expect consistently(20s, () => since.outgoing_calls("MAIL pat@example.com").size == 3)

    pat.send(Server.visiting.join(id_of(mara)))
    invite_by_name(mara, "Bo")
    invite_by_name(new_cook("Zoe"), "pat")
  })
}

type Invitee = pat | bo

type Meanwhile =
  | nothing
  | withdrawn
  | declined
  | joined_and_removed
  | restart
  | five_hours
  | thirteen_hours

test "whatever happens in between, an address is mailed at most three times in 24 hours" (
  steps: [(Invitee, Meanwhile); 12],
) with scenarios {
  set_time_limit(5m)
  play(() => {
    (mara, people, since) = (new_cook("Mara"), Invitee.all.map(it => joined(it.name)), checkpoint())
    var hour = 0, sent = List<(Invitee, Int)>()
    for (invitee, meanwhile) in steps {
      if sent.count(((to, at)) => to == invitee and hour - at < 24) < 3 {
        invite_by_name(mara, invitee.name)
        sent.push((invitee, hour))
      } else {
        expect invite_by_name(mara, invitee.name.upper_ascii()) fails e and e.message == too_often
      }

      wait(5s)
      expect since.outgoing_calls("MAIL").size == sent.size

      // The invitation may have ended already, and these are then refused.
      person = people[Int(invitee)]
      match meanwhile {
        :nothing => {}
        :withdrawn => _ = mara.post_call(Server.people.withdraw("{invitee.name}@example.com"))
        :declined => _ = person.post_call(Server.visiting.decline(id_of(mara)))
        :joined_and_removed => {
          _ = person.post_call(Server.visiting.join(id_of(mara)))
          for member in mara.send(Server.people.list()).members {
            mara.send(Server.people.remove(member.id))
          }
        }
        :restart => {
          kill()
          start([])
        }
        :five_hours | :thirteen_hours => {
          hours = if meanwhile is :five_hours { 5 } else { 13 }
          move_clock(1h * hours)
          hour += hours
        }
      }
    }
  })
}

// ## Through the page

test "the cook invites a helper, who joins and is later removed" with scenarios, test_tabs {
  play(() => {
    (mara, ann) = (new_cook("Mara").open_tab("/people"), joined("Ann").open_tab("/"))
    expect mara.is_visible("You haven't invited anyone yet.")
    mara.type("Their email address", "ann@example.com")
    mara.click("Invite")
    expect mara.has_text(css("main li"), "Invited, and hasn't answered yet")

    expect becomes_true(5s, () => ann.is_visible("Mara has invited you"))
    wait(1s)
    ann.click("Join Mara's kitchen")
    expect becomes_true(
      5s,
      () => mara.texts(css("main li")) == ["Ann ann@example.com Note as here Remove"],
    )

    wait(1s)
    mara.click("Remove Ann")
    mara.click(css("dialog button", text: "Remove"))
    expect becomes_true(5s, () => mara.is_visible("You haven't invited anyone yet."))
    expect becomes_true(5s, () => ann.is_visible("This isn't a kitchen that you've been let into."))
  })
}

test "the focus stays on the screen when the cook removes her last helper"
    with scenarios, test_tabs {
  play(() => {
    mara = new_cook("Mara")
    _ = helper_of(mara, "Ann")
    tab = mara.open_tab("/people")
    tab.click("Remove Ann")
    tab.click(css("dialog button", text: "Remove"))
    expect tab.count(css("main:focus-within")) == 1
  })
}

test "a helper can stop visiting" with scenarios, test_tabs {
  play(() => {
    mara = new_cook("Mara")
    tab = helper_of(mara, "Ann").open_tab("/")
    tab.click("Stop visiting Mara")
    tab.click(css("dialog button", text: "Stop visiting"))
    expect mara.send(Server.people.list()).members.is_empty()
  })
}
