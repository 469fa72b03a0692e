// What becomes of the cook's notes when a container is replaced, and what she hears of a new one.
import test_tabs { css }
import server/scenarios { TestClient }
import ./alike
import ./change { Likeness }
import ./main { play }
import ./report
import ./testing/scenes {
  adding, baker, container_id, emptying, findings_of, helper_of, mara_and_ann, moving,
  note_alike_by_name, removing, report_of,
}

// What her report says about the new containers, from the left.
fn news_for(cook: TestClient) -> List<Text> {
  findings_of(cook).shelves[0].sentences.filter(sentence => sentence.starts_with("New: "))
}

const salt_for_sugar = "Baking, second from the left, now holds salt instead of sugar. They feel alike. Look for sugar third from the left."

test "a helper's replacement that leaves her group is in doubt until she settles it"
    with scenarios {
  play(() => {
    mara = baker()
    ann = helper_of(mara, "Ann")
    _ = ann.send(removing(mara, "sugar"))
    likeness = each(Likeness.nothing_else, Likeness.like(container_id(mara, "rice")))
    _ = ann.send(adding(mara, "Sugar", likeness, "Baking", 3))
    expect findings_of(mara).summary
      == "2 places could fool your fingers. 3 containers are not as you expect."
    expect findings_of(mara).mix_ups == [
      salt_for_sugar,
      "Baking, third from the left, now holds sugar instead of salt. They may feel alike. Look for salt second from the left.",
    ]
    expect news_for(mara)
      == ["New: sugar, third from the left. Check what the container feels like."]

    mara.send(Server.report.accept(report_of(mara).changes.revision))
    _ = ann.send(moving(mara, "sugar", "Baking", 2))
    expect findings_of(mara).mix_ups.map(it => it.contains("They may feel alike.")) == [true, true]
    mara.send(Server.alike.note_distinct(container_id(mara, "sugar")))
    expect findings_of(mara).mix_ups.is_empty()
  })
}

test "a doubt that she has accepted passes to a helper's next replacement, but not to hers"
    with scenarios {
  play(() => {
    mara = baker()
    ann = helper_of(mara, "Ann")
    _ = ann.send(removing(mara, "sugar"))
    _ = ann.send(adding(mara, "sugar", :nothing_else, "Baking", 2))
    mara.send(Server.report.accept(report_of(mara).changes.revision))

    _ = ann.send(removing(mara, "sugar"))
    (likeness, her_words) = each(
      (Likeness.nothing_else, "nothing else on your shelves"),
      (Likeness.like(container_id(mara, "salt")), "salt"),
    )
    _ = ann.send(adding(mara, "sugar", likeness, "Baking", 2))
    expect news_for(mara)
      == ["New: sugar, second from the left. Check what the container feels like."]

    _ = ann.send(removing(mara, "sugar"))
    _ = mara.send(adding(mara, "sugar", likeness, "Baking", 2))
    expect news_for(mara)
      == ["New: sugar, second from the left. The container feels like {her_words}."]
  })
}

test "a replacement stays in her group if the helper says that it feels like one of them"
    with scenarios {
  play(() => {
    mara = baker()
    (ann, like) = (helper_of(mara, "Ann"), container_id(mara, each("sugar", "salt")))
    _ = ann.send(removing(mara, "sugar"))
    _ = ann.send(adding(mara, "Sugar", :like(like), "Baking", 3))
    expect findings_of(mara).mix_ups == [
      salt_for_sugar,
      "Baking, third from the left, now holds sugar instead of salt. They feel alike. Look for salt second from the left.",
    ]
    expect news_for(mara) == ["New: sugar, third from the left. The container feels like salt."]
  })
}

test "her own answer about a replacement stands" with scenarios {
  play(() => {
    mara = baker()
    _ = helper_of(mara, "Ann").send(removing(mara, "sugar"))
    _ = mara.send(adding(mara, "sugar", :nothing_else, "Baking", 3))
    expect findings_of(mara).mix_ups == [salt_for_sugar]
    expect news_for(mara)
      == ["New: sugar, third from the left. The container feels like nothing else on your shelves."]
  })
}

test "so does a helper's, if the old one felt like nothing else" with scenarios {
  play(() => {
    mara = baker()
    ann = helper_of(mara, "Ann")
    _ = ann.send(removing(mara, "rice"))
    _ = ann.send(adding(mara, "rice", :nothing_else, "Baking", 4))
    expect findings_of(mara).mix_ups.is_empty()
    expect mara.send(Server.alike.mine()).unknown.is_empty()
    expect news_for(mara)
      == ["New: rice, fourth from the left. The container feels like nothing else on your shelves."]
  })
}

test "a spot gets a warning for what feels like its replacement, before she has accepted that"
    with scenarios {
  play(() => {
    (mara, ann) = mara_and_ann()
    _ = ann.send(removing(mara, "rice"))
    _ = ann.send(adding(mara, "rice", :not_sure, "Baking", 4))
    expect findings_of(mara).mix_ups.is_empty()
    _ = ann.send(moving(mara, "tea", "Baking", 4))
    expect findings_of(mara).summary
      == "1 place could fool your fingers. 4 containers are not as you expect."
    swap = "Baking, fourth from the left, now holds tea instead of rice."
    expect findings_of(mara).mix_ups
      == ["{swap} They may feel alike. Look for rice fifth from the left."]

    if each(true, false) {
      note_alike_by_name(mara, ["rice", "tea"])
      expect findings_of(mara).mix_ups
        == ["{swap} They feel alike. Look for rice fifth from the left."]
    } else {
      mara.send(Server.alike.note_distinct(container_id(mara, "rice")))
      expect findings_of(mara).mix_ups.is_empty()
    }
  })
}

test "she hears which others a new container feels like, or two and a count"
    with scenarios, test_tabs {
  play(() => {
    mara = baker()
    (ann, like_salt) = (helper_of(mara, "Ann"), Likeness.like(container_id(mara, "salt")))
    _ = ann.send(adding(mara, "cocoa", like_salt, "Baking", 5))
    _ = ann.send(emptying(mara, "cocoa"))
    expect news_for(mara) == [
      "New: cocoa, fifth from the left. The container feels like sugar and salt. The container is empty.",
    ]
    _ = ann.send(adding(mara, "bran", like_salt, "Baking", 6))
    expect news_for(mara)[1]
      == "New: bran, sixth from the left. The container feels like sugar, salt and cocoa."
    _ = ann.send(adding(mara, "tea", like_salt, "Baking", 7))
    expect mara.open_tab("/").texts(css(".by-shelf li")) == [
      "New: cocoa, fifth from the left. The container feels like sugar, salt and 2 others. The container is empty.",
      "New: bran, sixth from the left. The container feels like sugar, salt and 2 others.",
      "New: tea, seventh from the left. The container feels like sugar, salt and 2 others.",
    ]
  })
}
