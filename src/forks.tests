import ./testing/sketch { bowl, centered, expect_ignored, vessel_of }

// A joint that's added to a straight wall only changes how its capacity is rounded.
fn capacity_of(strokes: [Str]) -> F64? {
  vessel_of(centered(strokes)).map(vessel => vessel.capacity.total().round())
}

const paddle_mark = "500,245 400,330 380,470 460,590 700,615"

test "a mark may be solid or dashed, and in one stroke or several with gaps" {
  strokes = each(
    [paddle_mark][..],
    ["dashed 500,245 400,330 380,470 460,590 700,615"],
    ["500,245 400,330", "400,330 380,470 460,590", "700,615 460,590"],
    ["500,245 400,330 395,365", "388,414 380,470 420,530", "460,590 580,602", "640,609 700,615"],
  )

  expect_ignored(strokes, [bowl])
}

test "a mark may start on the floor, end at the rim, or miss the wall by a pen's width" {
  mark = each(
    "100,60 150,160 250,160 300,60",
    "0,60 100,200 300,280 500,245",
    "200,60 300,250 500,245",
    "400,60 350,200 500,245",
    "300,60 600,430",
    "600,430 560,650 800,800",
    "600,430 560,800 800,800",
    "400,60 300,500 800,800",
    "493,249 400,330 380,470 460,590 706,612",
  )

  expect_ignored([mark], [bowl][..] + each([], ["-860,800 800,800"]))
}

test "marks may be nested, cross each other or end on each other, over a broken edge too" {
  other = each(
    "540,319 480,430 660,541",
    "600,430 500,640 760,726",
    "400,330 300,500 460,590",
    "700,615 660,720 780,763",
  )

  expect_ignored([paddle_mark, other], [bowl][..] + each([], ["560,356 615,333"]))
}

test "a stroke may run along the wall, and then along a mark" {
  strokes = ["0,60 400,60 {paddle_mark} 800,800 860,800 440,0 0,0", "500,245 700,615"]
  expect vessel_of(centered(strokes.map(text => text[..])))?.capacity
    == vessel_of(centered(["0,60 400,60 500,245 700,615 800,800 860,800 440,0 0,0"]))?.capacity
}

test "the wall under a mark is still reconstructed, wherever the mark ends among its dashes" {
  sherds = ["0,60 500,60 500,400 560,400 560,0 0,0", "500,800 500,1200 560,1200 560,800 500,800"]
  dashes = ["500,460 500,560", "500,640 500,740", "560,460 560,560", "560,640 560,740"]
  (low, high) = (each(300, 400, 430, 460, 500), each(700, 740, 770, 800, 900))
  mark = "500,{low} 380,{low + 60} 380,{high - 60} 500,{high}"
  expect_ignored([mark[..]], sherds[..] + dashes)
}

test "a mark on a dish may reach as high as the rim, or higher" {
  dish = ["0,60 300,60 1100,460 1140,410 320,0 0,0"]
  top = each(455, 460, 470, 500)
  expect_ignored(["600,210 650,400 750,{top} 900,360"[..]], dish)
}

test "a crack that touches the inner wall at both ends is followed" {
  cracked = ["0,60 400,60 500,245 630,420 700,615 800,800 860,800 440,0 0,0"]
  expect vessel_of(centered([bowl, "500,245 630,420 700,615"])) == vessel_of(centered(cracked))
  expect vessel_of(centered([bowl, "500,245 630,420 700,615", paddle_mark]))
    == vessel_of(centered(cracked))
}

test "a crack that meets the outer wall isn't followed, whether or not it's joined to it" {
  cracks = each(
    ["500,245 660,420 700,615"][..],
    ["500,245 720,420 700,615"],
    ["500,245 660,420", "660,420 700,615"],
    ["500,245 560,229", "700,615 755,600"],
    ["500,245 560,229", "530,237 600,430"],
    ["700,615 860,800"],
  )

  expect capacity_of([bowl] + cracks) == capacity_of([bowl])
}

test "the outer wall under a handle isn't a branch of the inner wall" {
  cup = ["0,60 500,60 500,1000 560,1000 560,0 0,0", "500,400 560,400", "500,600 560,600"]
  handle = each(
    "560,800 800,800 800,300 560,200",
    "560,700 700,900 800,800 800,300 560,200",
    "560,1000 800,1000 800,300 560,200",
  )

  expect vessel_of(centered(cup + [handle])) == vessel_of(centered(cup))
}

test "broken edges change nothing about a cup that's measured to the top of a high handle" {
  cup = [
    "0,60 500,60 500,1000 560,1000 560,0 0,0",
    "560,{each(800, 1000)} 700,1100 800,1000 800,300 560,200",
  ]
  plain = cup.map(text => text[..])
  expect vessel_of(centered(plain))?.depth == 1040
  expect capacity_of(plain + [each("500,400 560,400", "500,900 560,900")]) == capacity_of(plain)
}

test "hatching that touches the inner wall at both ends isn't a branch" {
  necked = ["0,60 700,60 700,400 400,700 400,1000 700,1000 900,600 900,0 0,0"]
  hatching = ["400,850 600,500", "400,900 650,450", "400,950 690,410"]
  expect vessel_of(centered(necked[..] + hatching)) == vessel_of(centered(necked))
}

test "a stroke within a pen's width of the wall is the same line, and not a fork" {
  beaker = ["0,60 500,60 500,300", "500,700 500,1000 560,1000 560,0 0,0"]
  dashed = "dashed 500,300 500,700"
  expect vessel_of(centered(beaker + [dashed, "500,300 502,500 500,700"]))
    == vessel_of(centered(beaker + [dashed]))
}

test "a crack below the end of a ridge line doesn't make a floor of it" {
  sherd = ["500,100 500,900 600,900 600,100 500,100", "0,400 500,400", "0,100 500,100"]
  expect vessel_of(centered(sherd + ["500,300 550,400 500,500"])) is none
}

test "a mark across the end of a ridge line doesn't make a floor of it" {
  unfloored = ["450,152 800,800 860,800 440,0 0,0", "0,430 600,430"]
  expect vessel_of(centered(unfloored)) is none
  expect vessel_of(centered(unfloored + [paddle_mark])) is none
  necked = [
    "580,160 900,800 700,1000 850,1200 880,1185 746,1000 946,800 530,0 0,0",
    "0,1000 700,1000",
  ]
  expect vessel_of(centered(necked + ["850,850 720,880 680,930 724,1032"])) is none
}

test "a crack with a gap in it is followed, but not a tick that only points back at the wall" {
  beaker = ["0,60 500,60 500,400", "500,400 500,1000 600,1000 600,0 0,0"]
  expect vessel_of(centered(beaker + ["500,200 540,300", "540,380 500,500"]))?.portions.size == 1
  expect capacity_of(beaker + ["500,250 520,300"]) == capacity_of(beaker)
}
