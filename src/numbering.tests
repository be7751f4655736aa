import ./testing/sketch

const left = Box { left: 0, right: 1000, bottom: 0, top: 1000 }
const right = Box { left: 1600, right: 2600, bottom: 0, top: 1000 }
const bar = Box { left: 0, right: 1000, bottom: -550, top: -500 }

// Returns the names of the left pot and the right one.
fn names_from(labels: [Str]) -> Text {
  found = names(labels.map(sketch.label), [left, right], [bar])
  found.sorted_by(each => each.1).map(each => each.0).join(" ")
}

test "a number names the nearest pot" {
  expect names_from([]) == "u1 u2"
  expect names_from([each("500,500 7", "1299,0 7", "0,-249 7")]) == "7 u1"
  expect names_from(["1301,0 7"]) == "u1 7"
}

test "a number reaches 10 mm, in a straight line" {
  expect names_from([each("-400,500 7", "500,1400 7", "-240,1320 7")]) == "7 u1"
  expect names_from([each("-401,500 7", "500,1401 7", "-240,1321 7", "-400,1001 7")]) == "u1 u2"
}

test "no pot gets a number that's as near to another, or to a bar" {
  expect names_from([each("1300,500 7", "500,-250 7", "500,-251 7")]) == "u1 u2"
  expect names_from(["1300,500 7", "0,0 8", "2000,0 7"]) == "8 7"
}

test "only a positive whole number is a name" {
  text = each("0", "00", "-7", "+7", "7.", "7.0", "7a", "7cm", "No. 7", "7 8", "", "\u{ff17}")
  expect names_from(["0,0 {text}"]) == "u1 u2"
  expect names_from(["0,0 {text}", "0,9  070 "]) == "70 u1"
}

test "a pot with two numbers, or with another pot's, isn't named by them" {
  expect names_from(["0,0 1", "0,9 2", "2000,0 3"]) == "u1 3"
  expect names_from(["0,0 4", each("2000,0 4", "2000,0 04")]) == "u1 u2"
  expect names_from(["0,0 4", "0,9 5", "2000,0 4"]) == "u1 u2"
  expect names_from(["0,0 4", "0,9 4"]) == "4 u1"
}

test "numbered pots come first, in numerical order, however long their numbers" {
  pots = List.filled_by(5, n => Box { ..left, left: 2000 * n, right: 2000 * n + 1000 })
  labels = [
    "2000,0 100000000000000000000000",
    "4000,0 10",
    "6000,0 99999999999999999999999",
    "8000,0 9",
  ]
  expect names(labels[..].map(sketch.label), pots, []).map(each => each.1) == [4, 2, 3, 1, 0]
}
