import ./testing/sketch { inner_wall }

const inner = "0,60 500,60 700,500 900,1000"
const outer = "900,1000 960,1000 760,500 560,0 0,0"

test "the inner wall is found in one stroke or in many" {
  expect inner_wall([inner, outer]) == inner
  expect inner_wall(["0,0 560,0 960,1000 900,1000 700,500 500,60 0,60 0,0"]) == inner
  expect inner_wall(["900,1000 700,500", outer, "0,60 500,60", "700,500 500,60"]) == inner
}

test "the section may be on the left, or on both sides" {
  left = "0,60 -500,60 -900,1000"
  expect inner_wall([left, "-900,1000 -560,0 0,0", "0,0 560,0 900,1000 0,1000"]) == left
  expect inner_wall(["-900,1000 -500,60 500,60 900,1000 560,0 -560,0 -900,1000"])
    == "0,60 500,60 900,1000"
}

test "the rim line, ridge lines and marks between them aren't the wall" {
  details = [
    "0,1000 300,1000 900,1000",
    "0,500 300,500 700,500",
    "300,500 300,1000",
    "700,500 600,600",
  ]
  expect inner_wall([inner, outer] + details) == inner
}

test "the broken edges of sherds aren't the wall" {
  lower = "0,60 500,60 700,500 760,500 560,0 0,0"
  upper = "700,500 900,1000 960,1000 760,500 700,500"
  expect inner_wall([lower, upper]) == inner
}

test "the hollow of a foot ring isn't the floor" {
  foot = "900,1000 560,0 560,-150 500,-150 480,0 0,0"
  expect inner_wall([inner, foot, "0,-150 500,-150"]) == inner
}

test "there's no section without both faces of the wall" {
  expect inner_wall([each(inner, outer)]) is none
  expect inner_wall([outer, "0,1000 900,1000", "0,500 760,500"]) is none
  expect inner_wall([outer, "0,60 500,60", "700,500 900,1000"]) is none
}

test "a stroke that starts just behind a sherd's edge doesn't lead along it" {
  lower = "0,60 500,60 832,976 831,981 829,987"
  upper = "831,981 828,993 826,1005 800,1400 870,1400 870,996 560,0 0,0"
  expect inner_wall([lower, upper, "829,987 870,996"])?.ends_with(" 800,1400") == true
}
