// Follows the steps by their words alone, from every way to stand a few containers on two shelves.
import ./testing/samples { lines_for }

// Each letter is a container, and a capital is a replacement. "|" comes between the two shelves.
const expected = "abcd|e"

fn written(letters: Str) -> Text {
  rows = letters.split('|').list().map(row => row.bytes.map(it => " {Char(it)}").join(""))
  "Top:{rows[0]}; Low:{rows[1]}"
}

fn steps_from(letters: Str) -> List<Text> {
  lines_for(written(expected), written(letters)).filter(line => line.starts_with("Move "))
}

const ordinals: List<Text> = ["first", "second", "third", "fourth", "fifth", "sixth", "seventh"]

// Where a shelf's position is among the letters.
fn index_of(letters: Str, shelf: Str, ordinal: Str) -> Int {
  start = if shelf == "Top," { 0 } else { (letters.find('|') else never) + 1 }
  start + (ordinals.find(ordinal) else never)
}

fn moved(letters: Str, from: Int, to: Int) -> Text {
  rest = letters[..from] + letters[from + 1..]
  rest[..to] + letters[from..from + 1] + rest[to..]
}

// Does as the sentence says, and expects all of it to be true.
fn follow(letters: Str, sentence: Str) -> Text {
  words = sentence.replace(" from the left", "").replace(".", ",").words().list()
  from = index_of(letters, words[3], words[4].replace(",", ""))
  expect letters[from..from + 1].lower_ascii() == words[1]

  to = index_of(letters[..from] + letters[from + 1..], words[6], words[7].replace(",", ""))
  after = moved(letters, from, to)
  expect after != letters and after.split('|').list()[Int(words[6] == "Low,")].has(letters[from])
  expect words[8..].join(" ")
    == if words[7] == "first," { "" } else { "after {after[to - 1..to].lower_ascii()}," }
  after
}

// The fewest moves from each way to stand those letters to one of `goals`, found by trying them
// all.
fn distances_to(goals: [Text]) -> Map<Text, Int> {
  var distances = Map.of(goals, goal => (goal, 0)), reached = goals.map(goal => goal), next = 0
  while next < reached.size {
    letters = copy reached[next]
    next += 1
    for from in 0..letters.size {
      if letters[from] == '|' { continue }
      for to in 0..letters.size {
        other = moved(letters, from, to)
        if distances.has(other) { continue }
        distances[other] = distances[letters] + 1
        reached.push(other)
      }
    }
  }

  distances
}

fn follow_all(start: Str) -> Text {
  steps = steps_from(start)
  var letters = Text(start)
  for index, step in steps {
    letters = follow(letters, step)
    if index == 0 { expect steps_from(letters) == steps[1..] }
  }

  letters
}

test "the steps put both shelves in order, and no shorter list does" {
  set_time_limit(2m)
  goals: List<Text> = ["aBcdx|e", "aBcd|ex"]
  distances = distances_to(goals)
  expect distances.size == 5040
  for start, distance in distances {
    expect goals.has(follow_all(start)) and steps_from(start).size == distance
  }
}

fn only(letters: Str, kept: Str) -> Text {
  letters.bytes.filter(it => kept.has(it)).map(it => "{Char(it)}").join("")
}

// Each of these lacks one of hers, or two.
test "on a shelf with a gap, the steps put none of hers out of her order, and rearrange nothing" {
  set_time_limit(2m)
  hers = each("bcd", "acD", "aBd", "abc", "ad", "bd")
  for start, _ in distances_to(["{hers}x|e"]) {
    (top, some(low)) = start.cut('|') else never
    (new_top, some(new_low)) = follow_all(start).cut('|') else never
    expect new_low == "e{only(low, "x")}" and only(new_top, top) == top.replace("e", "")
    if only(top, hers) == only(hers, top) { expect only(new_top, hers) == hers }

    // Each that's brought home is directly after the one before it that isn't gone, or else first.
    for index, letter in hers.bytes {
      if not low.has(letter) { continue }
      expect "^{new_top}".contains("^{hers}"[index..index + 2])
    }
  }
}
