import ./testing/sketch

// Returns the points of the inner wall, in a drawing that has a center line at x = 0. A ~ comes
// before the end of each dashed step.
fn inner_wall(strokes: [Str]) -> Text? {
  section = try sketch.section_of(strokes)
  var text = "{section.inner[0].from.x},{section.inner[0].from.y}"
  for step in section.inner {
    text.add(" {if step.is_dashed { "~" } else { "" }}{step.to.x},{step.to.y}")
  }

  text
}

const inner = "0,60 500,60 700,500 900,1000"
const outer = "900,1000 960,1000 760,500 560,0 0,0"

test "the inner wall is found in one stroke or in many" {
  expect inner_wall([inner, outer]) == inner
  expect inner_wall(["0,0 560,0 960,1000 900,1000 700,500 500,60 0,60 0,0"]) == inner
  expect inner_wall(["900,1000 700,500", outer, "0,60 500,60", "700,500 500,60"]) == inner
}

test "the section may be on the left, or on both sides" {
  left = "0,60 -500,60 -900,1000"
  expect inner_wall([left, "-900,1000 -560,0 0,0", "0,0 560,0 900,1000 0,1000"]) == left
  expect inner_wall(["-900,1000 -500,60 500,60 900,1000 560,0 -560,0 -900,1000"])
    == "0,60 500,60 900,1000"
}

test "the rim line, ridge lines and marks between them aren't the wall" {
  details = [
    "0,1000 300,1000 900,1000",
    "0,500 300,500 700,500",
    "300,500 300,1000",
    "700,500 600,600",
  ]
  expect inner_wall([inner, outer] + details) == inner
}

test "the broken edges of sherds aren't the wall" {
  lower = "0,60 500,60 700,500 760,500 560,0 0,0"
  upper = "700,500 900,1000 960,1000 760,500 700,500"
  expect inner_wall([lower, upper]) == inner
}

test "the hollow of a foot ring isn't the floor" {
  foot = "900,1000 560,0 560,-150 500,-150 480,0 0,0"
  expect inner_wall([inner, foot, "0,-150 500,-150"]) == inner
}

test "there's no section without both faces of the wall" {
  expect inner_wall([each(inner, outer)]) is none
  expect inner_wall([outer, "0,1000 900,1000", "0,500 760,500"]) is none
  expect inner_wall([outer, "0,60 500,60", "700,500 900,1000"]) is none
}

test "a dashed line type is dashed, unless a solid stroke covers it" {
  strokes: List<Str> = ["0,60 500,60 700,500", "dashed 700,500 900,1000", outer]
  expect inner_wall(strokes) == "0,60 500,60 700,500 ~900,1000"
  expect inner_wall(strokes + [inner]) == inner
}

test "rows of dashes join two sherds without crossing a thin wall" {
  sherds = ["0,60 500,60 500,400 525,400 525,0 0,0", "500,800 500,1200 525,1200 525,800 500,800"]
  inside = ["500,400 500,470", "500,570 500,700"]
  outside = ["525,440 525,480", "525,510 525,600", "525,660 525,740"]
  expect inner_wall(sherds[..] + inside + outside)
    == "0,60 500,60 500,400 ~500,470 ~500,570 ~500,700 ~500,800 500,1200"
}

test "a dashed floor may stop short of the center line" {
  dashes = ["50,60 100,60", "100,60 150,60", "150,60 200,60", "60,0 200,0"]
  expect inner_wall(dashes + ["280,60 500,60 900,1000 560,0 280,0"])
    == "0,60 ~50,60 ~100,60 ~150,60 ~200,60 ~280,60 500,60 900,1000"
}

test "a gap over 3 mm isn't bridged, and nor is the open top of a wall" {
  expect inner_wall([outer, "0,60 380,60", "500,60 700,500 900,1000"]) is not none
  expect inner_wall([outer, "0,60 379,60", "500,60 700,500 900,1000"]) is none
  expect inner_wall(["0,60 500,60 500,1000", "0,0 560,0 560,1000"]) is none
}

test "a ridge line doesn't stand in for a floor that can't be joined" {
  upper_wall = "600,200 640,300 760,600 900,1000"
  expect inner_wall([outer, upper_wall, "0,300 640,300", "0,60 300,60"]) is none
  expect inner_wall([outer, upper_wall, "0,600 760,600"]) is none
}

test "a stroke that starts just behind a sherd's edge doesn't lead along it" {
  lower = "0,60 500,60 832,976 831,981 829,987"
  upper = "831,981 828,993 826,1005 800,1400 870,1400 870,996 560,0 0,0"
  expect inner_wall([lower, upper, "829,987 870,996"])?.ends_with(" 800,1400") == true
}

test "a dash with a shaky start isn't aimed at the other face" {
  sherds = ["0,60 500,60 500,400 540,400 540,0 0,0", "500,580 500,1200 540,1200 540,580 500,580"]
  dashes = ["494,458 500,474 500,530", "534,449 540,462 540,520"]
  expect inner_wall(sherds[..] + dashes)?.ends_with("~500,530 ~500,580 500,1200") == true
}

test "a ridge line that stops in a gap doesn't break the row of dashes" {
  lower = ["0,60 500,60 984,333", "1017,368 1084,433", "1119,467 1162,535", "1200,602 1358,962"]
  expect inner_wall(lower[..] + ["1358,962 1500,500 900,0 0,0", "0,462 1108,462"])
      ?.ends_with("1358,962")
    == true
}

test "a dash that's only a dot or a speck still links its neighbors" {
  speck = each("500,480", "500,476 500,484", "510,470 500,484")
  expect inner_wall(["0,60 500,60 500,400", speck, "500,560 500,1000 560,0 0,0"])
      ?.ends_with("500,1000")
    == true
}

test "a dotted line is followed to a sherd's corner" {
  upper = "500,640 500,1000 560,1000 560,640 500,640"
  expect inner_wall(["0,60 500,60 500,400", "500,480", "500,560", upper, "560,640 560,0 0,0"])
    == "0,60 500,60 500,400 ~500,480 ~500,560 ~500,640 500,1000"
}

test "a piece of solid wall beside a gap isn't a dash, unless it's as short as one" {
  rest = ["0,60 500,60 500,300", "500,360 500,600", "500,880 500,1000 560,0 0,0"]
  expect inner_wall(rest[..] + ["500,660 500,880"])?.ends_with("~500,600 ~500,660 500,880 500,1000")
    == true
  expect inner_wall(rest[..] + ["500,720 500,880"])?.ends_with("~500,720 ~500,880 500,1000") == true
}

test "specks on both faces don't lead to each other" {
  lower = "1253,216 1000,60 0,60 0,0 1000,0 1267,178"
  upper = "1371,284 1700,470 1391,250 1371,284"
  expect inner_wall([lower, upper, "1302,251 1323,257", "1338,212 1347,224"])?.ends_with("1700,470")
    == true
}

test "a dash that a ridge line touches still leads on to a speck" {
  lower = "982,354 500,95 0,95 0,0 500,0 1500,500 1358,983 1196,621 1091,477"
  strokes = [lower, "1024,399 1044,415", "0,479 1100,479"]
  expect inner_wall(strokes)?.ends_with("1358,983") == true
}

test "a ridge line that stops in a gap doesn't keep a dash from the sherd's corner" {
  lower = "0,44 573,44 573,578 617,578 617,0 0,0"
  upper = "573,629 573,1340 617,1340 617,578"
  expect inner_wall([lower, upper, "0,616 570,616"]) == "0,44 573,44 573,578 ~573,629 573,1340"
}

test "a flat lip's inner edge is the rim, though its outer edge is a hair higher" {
  expect inner_wall(["0,60 400,60 700,800 1100,801 1100,760 750,760 440,0 0,0"])
    == "0,60 400,60 700,800"
}

test "a stroke between two gaps is a dash up to 8 mm, and one beside a single gap up to 4 mm" {
  for length in 30..=400 {
    (end, next) = (480 + length, 560 + length)
    lower = "0,60 500,60 500,400"
    middle = "500,480 500,{end}"
    between_gaps = inner_wall([lower, middle, "500,{next} 500,1300 560,1300 560,0 0,0"])
    beside_gap = inner_wall([lower, middle, "500,{end} 500,1300 560,1300 560,0 0,0"])
    expect (length, between_gaps?.contains("~500,{end} ")) == (length, some(length <= 320))
    expect (length, beside_gap?.contains("~500,{end} ")) == (length, some(length <= 160))
  }
}

test "a stroke of over 8 mm isn't a dash for having little of itself on the inner wall" {
  over_rim = ["0,60 500,60 500,700", "500,760 500,1000 560,1000 560,0 0,0"]
  expect inner_wall(over_rim) == "0,60 500,60 500,700 ~500,760 500,1000"
  across_center = ["-400,60 240,60", "300,60 500,60 500,1000 560,1000 560,0 0,0"]
  expect inner_wall(across_center) == "0,60 240,60 ~300,60 500,60 500,1000"
}

test "a dash gets to the rim if it's within a pen's width of that height" {
  strokes = ["0,60 500,60 500,620", "500,680 500,990", "500,990 560,1000", "560,1000 560,0 0,0"]
  expect inner_wall(strokes) == "0,60 500,60 500,620 ~500,680 ~500,990 ~560,1000"
}

test "only solid ink from the gap to the other face is a broken edge" {
  strokes = ["0,60 500,60 500,700", "500,760 500,1000", "500,1000 560,1000 560,0 0,0"]
  expect inner_wall(strokes + [each("500,760 560,760", "500,780 560,780")])?.ends_with(" 500,1000")
    == true
  no_edge = each("500,760 530,760", "dashed 500,760 560,760", "500,880 560,880", "500,700 560,700")
  expect inner_wall(strokes + [no_edge])?.ends_with("~500,1000") == true
}
