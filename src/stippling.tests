import ./testing/sketch { expect_ignored }

fn row(from: Int, to: Int, y: Int) -> List<Text> {
  List.filled_by((to - from) / 80 + 1, n => "{from + 80 * n},{y}")
}

fn column(x: Int, from: Int, to: Int) -> List<Text> {
  List.filled_by((to - from) / 80 + 1, n => "{x},{from + 80 * n}")
}

const center_line = "0,0 0,1200"
const jar: List<Text> = ["0,100 800,100 800,1100 900,1100 900,0 0,0"]
const ticks: List<Text> = ["800,260 830,300", "800,780 830,740"]

test "a row of dots from a tick to the center line isn't the floor" {
  expect_ignored(row(60, 380, 55), jar + ["480,100 440,65"], center_line)
}

test "stippling on both sides of a full section changes nothing" {
  far_side: List<Text> = ["0,100 -800,100 -800,1100 -900,1100 -900,0 0,0", "-480,100 -440,65"]
  dots = row(60, 380, 55) + row(-380, -60, 55) + column(850, 200, 900) + column(-850, 200, 900)
  expect_ignored(dots, jar + far_side + ["480,100 440,65"], center_line)
}

test "stippling changes nothing where the outer wall is dotted" {
  pot = column(900, 400, 640) + ["900,720 900,1100 800,1100 800,100 0,100", "900,320 900,0 0,0"]
  expect_ignored(column(830, 360, 680), pot + ticks, center_line)
}

test "a column of stippling that's as tall as the center line isn't its rival" {
  expect_ignored(
    column(850, 5, 1195) + ["850,1195"],
    ["0,100 800,100 800,1200 900,1200 900,0 0,0"],
    center_line,
  )
}

test "a wall that really is dotted is still followed, between stippled sherds" {
  sherds: List<Text> = [
    "0,100 800,100 800,400 900,400 900,0 0,0",
    "800,800 800,1100 900,1100 900,800 800,800",
  ]
  dashes: List<Text> = ["800,450 800,520", "900,450 900,520"]
  pot = sherds + dashes + column(800, 570, 730) + column(900, 570, 730)
  expect_ignored(
    row(60, 860, 50) + column(850, 130, 370) + column(850, 850, 1050),
    pot,
    center_line,
  )
}

test "a dotted inner wall doesn't give way to a mark over it" {
  pot = column(800, 480, 720) + ["0,100 800,100 800,400", "800,800 800,1100 900,1100 900,0 0,0"]
  expect_ignored(["800,300 650,450 650,750 800,900"], pot, center_line)
}

test "a dotted floor doesn't give way to a ridge line at its edge" {
  dots: List<Text> = ["480,240", "420,190", "350,150", "270,125", "180,110", "90,105"]
  expect_ignored(["0,300 540,300"], dots + ["540,300 900,700 1000,700 600,0 0,0"], center_line)
}

test "the short pieces of a solid wall aren't stippling" {
  corner: List<Text> = ["740,100 760,100", "760,100 780,100", "780,100 800,100", "800,100 800,120"]
  pot = corner + ["0,100 740,100", "800,120 800,1100 900,1100 900,0 0,0"]
  expect_ignored(row(60, 860, 50), pot, center_line)
}
