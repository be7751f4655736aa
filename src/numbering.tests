// How a plate's pots get their names.
import server/scenarios
import ./testing/command { expect_catalog }
import ./testing/plate_layouts { placed_at, plain_box, two_bowls_with }
import ./testing/sketch { comb }

const left = Box { left: 0, right: 1000, bottom: 0, top: 1000 }
const right = Box { left: 1600, right: 2600, bottom: 0, top: 1000 }
const bar_box = Box { left: 0, right: 1000, bottom: -550, top: -500 }

// Returns the names of the left pot and the right one.
fn names_from(labels: [Str]) -> Text {
  found = names(labels.map(sketch.label), [left, right], [bar_box])
  found.sorted_by(each => each.1).map(each => each.0).join(" ")
}

test "a number names the nearest pot" {
  expect names_from([]) == "u1 u2"
  expect names_from([each("500,500 7", "1299,0 7", "0,-249 7")]) == "7 u1"
  expect names_from(["1301,0 7"]) == "u1 7"
}

test "a number reaches 10 mm, in a straight line" {
  expect names_from([each("-400,500 7", "500,1400 7", "-240,1320 7")]) == "7 u1"
  expect names_from([each("-401,500 7", "500,1401 7", "-240,1321 7", "-400,1001 7")]) == "u1 u2"
}

test "no pot gets a number that's as near to another, or to a bar" {
  expect names_from([each("1300,500 7", "500,-250 7", "500,-251 7")]) == "u1 u2"
  expect names_from(["1300,500 7", "0,0 8", "2000,0 7"]) == "8 7"
}

test "only a positive whole number is a name" {
  text = each("0", "00", "-7", "+7", "7.", "7.0", "7a", "7cm", "No. 7", "7 8", "", "\u{ff17}")
  expect names_from(["0,0 {text}"]) == "u1 u2"
  expect names_from(["0,0 {text}", "0,9  070 "]) == "70 u1"
}

test "a pot with two numbers, or with another pot's, isn't named by them" {
  expect names_from(["0,0 1", "0,9 2", "2000,0 3"]) == "u1 3"
  expect names_from(["0,0 4", each("2000,0 4", "2000,0 04")]) == "u1 u2"
  expect names_from(["0,0 4", "0,9 5", "2000,0 4"]) == "u1 u2"
  expect names_from(["0,0 4", "0,9 4"]) == "4 u1"
}

test "numbered pots come first, in numerical order, however long their numbers" {
  pots = List.filled_by(5, n => Box { ..left, left: 2000 * n, right: 2000 * n + 1000 })
  labels = [
    "2000,0 100000000000000000000000",
    "4000,0 10",
    "6000,0 99999999999999999999999",
    "8000,0 9",
  ]
  expect names(labels[..].map(sketch.label), pots, []).map(each => each.1) == [4, 2, 3, 1, 0]
}

test "a pot's number isn't read as the bar's, nor the bar's as a pot's" {
  numerals: List<Str> = ["-30,-400 0", "480,-400 5", "900,-400 10cm"]
  labels = each(numerals, ["400,-650 10cm"]) + ["950,-150 12"]
  plate = two_bowls_with(placed_at([each(comb, plain_box)], y: -500), labels)
  expect plate.pots.keys() == ["12", "u1"] and plate.bar?.labeled?.micrometers == 100_000
}

test "each of several bars keeps its numbers from the pots" {
  bars = placed_at([comb], y: -500) + placed_at([comb], 2000, -500)
  expect two_bowls_with(bars, ["480,-400 5", "2480,-400 6"]).pots.keys() == ["u1", "u2"]
}

test "a box that isn't a bar takes no number from a pot, and the real bar doesn't read it" {
  strokes = placed_at([comb], -1200, -500) + placed_at([plain_box], y: -300)
  plate = two_bowls_with(strokes, ["-900,-650 10cm", each("50,-200 3", "50,-270 3")])
  expect plate.pots.keys() == ["3", "u1"] and plate.bar?.labeled?.micrometers == 100_000
}

test "a box with a pot's number in it is a caption, whatever is written beside it" {
  plate = two_bowls_with(placed_at([plain_box], y: -300), ["50,-270 3", "400,-450 10cm"])
  expect plate.pots.keys() == ["3", "u1"] and plate.bar is none
}

test "the catalog names the pots whose numbers are in doubt by their places" with scenarios {
  file = """
    IN;SP1;
    PU0,300;PD0,1300;PU;
    PU0,460;PD400,460,800,1200,860,1200,440,400,0,400;PU;
    PU-860,1200;PD800,1200;PU;
    PU2200,-100;PD2200,1300;PU;
    PU2200,60;PD2700,60,2700,900;PU;
    PU2760,900;PD2760,0,2200,0;PU;
    PU1640,1200;PD2700,1200;PU;
    LT2;PU2700,900;PD2700,1200,2760,1200,2760,900;PU;
    LT;PU0,2100;PD0,2800;PU;
    PU0,2600;PD100,2600,130,2700,160,2700,130,2540,700,2260,700,2200,650,2200,650,2230,120,2490,0,2490;PU;
    PU-160,2700;PD130,2700;PU;
    PU1960,2060;PD2360,2060,2760,2800,2820,2800,2400,2000,1960,2000;PU;
    PU1100,2800;PD2760,2800;PU;
    PU4400,-100;PD4400,500;PU;
    PU4400,60;PD4800,60,5000,430,5060,420,4840,0,4400,0;PU;
    PU3740,420;PD3960,0,4400,0;PU;
    PU0,-450;PD0,-500,1000,-500,1000,-450;PU;
    PU900,300;LB4\u{3}
    PU2800,0;LB4\u{3}
    PU900,2400;LB5\u{3}
    PU5100,0;LB6\u{3}
    PU;SP0;
    """
  rows = """
    muddled.plt\t6\t24.0\t7.4\t2355.8\t0.0\tno rim line
    muddled.plt\tu1\t\t\t\t\tthis looks like a lid, since it hangs down far outside the hollow on top of it
    muddled.plt\tu2\t\t\t\t\tno center line was found
    muddled.plt\tu3\t32.0\t14.8\t6943.3\t0.0\t
    muddled.plt\tu4\t20.0\t22.8\t7162.8\t1885.0\trim reconstructed; depth reconstructed

    """
  expect_catalog("muddled.plt", "--bar-length 20cm", file, rows)
}
