import ./testing/samples { lines_for }

const usual = "Baking: flour sugar salt rice; Drinks: tea coffee"

// Such as " a1 a2 a3".
fn numbered(prefix: Str, count: Int) -> Text {
  List.filled_by(count, index => " {prefix}{index + 1}").join("")
}

test "there's nothing to say about shelves that are in order" {
  expect lines_for(usual, each(usual, "Baking: flour Sugar salt rice oats; Drinks: tea coffee"))
    == []
}

test "steps go by destination shelf, then in her order, then new containers" {
  expect lines_for(usual, "Baking: cocoa flour tea sugar rice; Drinks: salt coffee") == [
    "Move salt from Drinks, first from the left, to Baking, fifth from the left, after sugar.",
    "Move cocoa from Baking, first from the left, to Baking, sixth from the left, after rice.",
    "Move tea from Baking, second from the left, to Drinks, first from the left.",
  ]
}

test "of two that have swapped, the one that she expects further left stays" {
  expect lines_for(usual, "Baking: flour salt {each("sugar", "Sugar")} rice; Drinks: tea coffee")
    == ["Move salt from Baking, second from the left, to Baking, third from the left, after sugar."]
}

test "a new container moves before one of hers does, unless that takes more moves" {
  expect lines_for("Tins: tea", "Tins: oats tea")
    == ["Move oats from Tins, first from the left, to Tins, second from the left, after tea."]
  expect lines_for("Tins: tea", "Tins: oats bran tea")
    == ["Move tea from Tins, third from the left, to Tins, first from the left."]
}

test "a shelf with a gap isn't rearranged" {
  expect lines_for(usual, "Baking: oats coffee salt; Drinks: tea rice") == [
    "Move rice from Drinks, second from the left, to Baking, fourth from the left, after salt.",
    "Move coffee from Baking, second from the left, to Drinks, second from the left, after tea.",
    "Baking can't be put back while flour is gone. If you have its container, put it back empty.",
    "Baking can't be put back while sugar is gone. If you have its container, put it back empty.",
  ]
}

test "ten steps are shown, and the rest are counted" {
  (count, last) = each(
    (10, "Move a10 from B, first from the left, to A, tenth from the left, after a9."),
    (11, "And 1 more."),
    (13, "And 3 more."),
  )
  lines = lines_for("A:{numbered("a", count)}; B:", "A:; B:{numbered("a", count)}")
  expect lines.size == min(count, 11) and lines.last() == last
}

test "the list ends at a step that would overfill a shelf, even past the tenth" {
  (hers, new) = (numbered("a", 13), numbered("n", 18))
  expect lines_for("A:{hers}; B: tea rice; C: oats", "A:{new}; B: rice tea{hers}; C:")[10..] == [
    "And 2 more.",
    "There's no room on A for a13.",
    "C can't be put back while oats is gone. If you have its container, put it back empty.",
  ]
}

test "a full shelf can be put in order, but takes nothing more, even if it has a gap" {
  rest = numbered("a", 29)
  expect lines_for("A:{rest} salt", "A: salt{rest}")
    == ["Move salt from A, first from the left, to A, thirtieth from the left, after a29."]
  expect lines_for("A: salt tea; B:", "A:{rest} oats; B: salt")[0]
    == "There's no room on A for salt."
}

test "thirty full shelves that are all reversed take 29 steps each" {
  var normal = List<Text>(), current = List<Text>()
  for shelf in 0..30 {
    names = numbered("s{shelf}-", 30)
    normal.push("{shelf}:{names}")
    current.push("{shelf}: {names.words().list().reversed().join(" ")}")
  }

  expect lines_for(normal.join(";"), current.join(";"))[10..] == ["And 860 more."]
}
