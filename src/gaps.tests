// Gaps of up to 3 mm are bridged, each to the right place.
import ./testing/sketch { inner_wall }

test "rows of dashes join two sherds without crossing a thin wall" {
  sherds = ["0,60 500,60 500,400 525,400 525,0 0,0", "500,800 500,1200 525,1200 525,800 500,800"]
  inside = ["500,400 500,470", "500,570 500,700"]
  outside = ["525,440 525,480", "525,510 525,600", "525,660 525,740"]
  expect inner_wall(sherds[..] + inside + outside)
    == "0,60 500,60 500,400 ~500,470 ~500,570 ~500,700 ~500,800 500,1200"
}

test "a dashed floor may stop short of the center line" {
  dashes = ["50,60 100,60", "100,60 150,60", "150,60 200,60", "60,0 200,0"]
  expect inner_wall(dashes + ["280,60 500,60 900,1000 560,0 280,0"])
    == "0,60 ~50,60 ~100,60 ~150,60 ~200,60 ~280,60 500,60 900,1000"
}

test "a gap over 3 mm isn't bridged, and nor is the open top of a wall" {
  outer = "900,1000 960,1000 760,500 560,0 0,0"
  expect inner_wall([outer, "0,60 380,60", "500,60 700,500 900,1000"]) is not none
  expect inner_wall([outer, "0,60 379,60", "500,60 700,500 900,1000"]) is none
  expect inner_wall(["0,60 500,60 500,1000", "0,0 560,0 560,1000"]) is none
}

test "a dash with a shaky start isn't aimed at the other face" {
  sherds = ["0,60 500,60 500,400 540,400 540,0 0,0", "500,580 500,1200 540,1200 540,580 500,580"]
  dashes = ["494,458 500,474 500,530", "534,449 540,462 540,520"]
  expect inner_wall(sherds[..] + dashes)?.ends_with("~500,530 ~500,580 500,1200") == true
}

test "a ridge line that stops in a gap doesn't break the row of dashes" {
  lower = ["0,60 500,60 984,333", "1017,368 1084,433", "1119,467 1162,535", "1200,602 1358,962"]
  expect inner_wall(lower[..] + ["1358,962 1500,500 900,0 0,0", "0,462 1108,462"])
      ?.ends_with("1358,962")
    == true
}

test "a dash that's only a dot or a speck still links its neighbors" {
  speck = each("500,480", "500,476 500,484", "510,470 500,484")
  expect inner_wall(["0,60 500,60 500,400", speck, "500,560 500,1000 560,0 0,0"])
      ?.ends_with("500,1000")
    == true
}

test "a dotted line is followed to a sherd's corner" {
  upper = "500,640 500,1000 560,1000 560,640 500,640"
  expect inner_wall(["0,60 500,60 500,400", "500,480", "500,560", upper, "560,640 560,0 0,0"])
    == "0,60 500,60 500,400 ~500,480 ~500,560 ~500,640 500,1000"
}

test "specks on both faces don't lead to each other" {
  lower = "1253,216 1000,60 0,60 0,0 1000,0 1267,178"
  upper = "1371,284 1700,470 1391,250 1371,284"
  expect inner_wall([lower, upper, "1302,251 1323,257", "1338,212 1347,224"])?.ends_with("1700,470")
    == true
}

test "a dash that a ridge line touches still leads on to a speck" {
  lower = "982,354 500,95 0,95 0,0 500,0 1500,500 1358,983 1196,621 1091,477"
  strokes = [lower, "1024,399 1044,415", "0,479 1100,479"]
  expect inner_wall(strokes)?.ends_with("1358,983") == true
}

test "a ridge line that stops in a gap doesn't keep a dash from the sherd's corner" {
  lower = "0,44 573,44 573,578 617,578 617,0 0,0"
  upper = "573,629 573,1340 617,1340 617,578"
  expect inner_wall([lower, upper, "0,616 570,616"]) == "0,44 573,44 573,578 ~573,629 573,1340"
}
