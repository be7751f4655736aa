import ./center_line { CenterLine }
import ./testing/sketch { bowl_in_pieces }

// Returns the height of the floor, in a drawing that has a center line at x = 0.
fn floor_of(strokes: [Str]) -> Int? { sketch.section_of(strokes)?.floor().y }

test "a broken edge may leave the floor's corner at any angle, and be jagged or miss its mark" {
  edge = each(
    "400,60 490,95",
    "400,60 471,60",
    "400,60 400,0",
    "400,60 368,0",
    "400,60 200,0",
    "400,60 430,40 410,20 440,0",
    "400,60 428,18",
    "400,60 450,-15",
  )

  expect floor_of(bowl_in_pieces + [edge]) == 60
}

test "a broken edge may be part of a sherd's outline" {
  expect floor_of(["800,800 860,800 440,0 400,0 400,60 800,800", "0,60 400,60", "0,0 400,0"]) == 60
}

test "a ridge line may be just above the floor" {
  expect floor_of(bowl_in_pieces + ["0,85 414,85", each("400,60 440,0", "400,60 368,0")]) == 60
}

test "a ridge line may end at either side of a ledge" {
  sherd = [
    "450,200 600,400",
    "600,400 800,400",
    "800,400 860,700 920,690 850,340 630,340 500,165 450,200",
  ]
  expect floor_of(sherd + ["0,165 500,165", each("0,400 600,400", "0,400 800,400")]) is none
}

test "a ridge line above one at a sherd's broken edge isn't a floor" {
  sherd = ["600,430 800,800 860,800 660,420 600,430", "0,430 600,430"]
  expect floor_of(sherd + [each("0,455 614,455", "0,615 700,615", "0,625 700,615")]) is none
}

test "a ridge line isn't the base, though a path can cross the wall to it" {
  open_sherd = ["500,300 500,900 560,900 560,300", "560,600 500,600"]
  expect floor_of(open_sherd + ["0,400 500,400", "0,600 500,600"]) is none
  expect floor_of([
    "500,700 500,900 560,900 560,300",
    "560,600 500,600 500,300",
    "0,400 500,400",
    "0,700 500,700",
  ]) is none
}

test "a foot ring isn't more of the inner wall, even if it's in line with it or broken off" {
  beaker = ["0,60 400,60", "400,60 400,900 460,900 460,-150 400,-150 400,0", "0,0 400,0"]
  expect floor_of(beaker) == 60
  expect floor_of(bowl_in_pieces + ["440,0 440,-100", "380,0 380,-100"]) == 60
}

test "a level line that ends just where the wall is broken is the floor, unless there's a lower one" {
  strokes = ["0,300 640,300", "640,300 900,1000 960,1000 560,0 0,0"]
  expect floor_of(strokes) == 300
  expect floor_of(strokes + ["0,60 300,60"]) is none
}

test "a broken edge that could be more of the inner wall gets a refusal" {
  expect floor_of(["0,300 400,300", "400,300 400,900 460,900 460,0 0,0", "400,300 400,0"]) is none
  footed = ["0,60 500,60", "500,60 900,1000 560,0 560,-150 500,-150 480,0", "0,0 480,0"]
  expect floor_of(footed) == 60
  expect floor_of(footed + ["500,60 480,0"]) is none
}

test "two ridge lines on either side of a gap aren't a floor and a base" {
  flaring = [
    "770,72 800,80 1000,300 1051,254 837,19 582,-50 560,16",
    "619,32 668,45",
    "692,51 741,64",
  ]
  expect floor_of(flaring + ["0,61 730,61", "0,80 800,80"]) is none
  upright = ["400,300 400,388", "400,431 400,900 462,900 462,180 400,180 400,270"]
  expect floor_of(upright + ["0,268 404,268", "0,294 399,294"]) is none
}

test "a ridge line may end just short of a point of the wall's stroke" {
  sherd = "400,100 400,199 401,201 400,230 400,900 480,900 480,100 400,100"
  expect floor_of([sherd, "0,200 401,200", "0,229 400,229"]) is none
}

test "a thick base may be broken, across or from the floor's corner" {
  saucer = ["0,120 300,120", "300,120 450,220 490,200 320,60 320,0", "0,0 320,0"]
  edge = each("0,60 320,60", "300,120 320,60", "300,120 320,0", "300,120 300,0", "300,120 250,0")
  expect floor_of(saucer + [edge]) == 120
}

test "a ridge line just below the rim isn't a floor" {
  sherd = ["900,30 1200,170 1350,280 1400,220 925,-45 900,30", "0,170 1200,170"]
  expect floor_of(sherd + [each("0,267 1332,267", "0,256 1317,256")]) is none
}

fn network_of(strokes: [Str]) -> Network {
  center = CenterLine { x: 0, box: geometry.Box.at(Point { x: 0, y: 0 }), lines: [] }
  Network(sketch.marks_of(strokes).flat_map(mark => network.segments_of(mark, center)), 0, :right)
}

// The claims would say nothing if no drawing met their conditions.
test "a saucer on a thick base is one of the plain pots that are proved to pass" {
  saucer = ["0,120 300,120", "300,120 450,220 490,200 320,60 320,-500", "0,-500 320,-500"]
  cut = sketch.section_of(saucer) else panic("it's measured")
  paths = network_of(saucer)
  claim Traced(cut, paths).has_plain_inner_wall() and Traced(cut, paths).has_plain_base()
}

test "a line on a straight wall is one of those that are proved not to be the floor" {
  cut = sketch.section_of(["0,300 500,300", "500,300 700,700 760,700 400,0 0,0"])
    else panic("it's measured")
  paths = network_of(["0,300 500,300", "400,100 500,300 700,700 760,700 400,0 0,0"])
  down = paths.leaving(cut.inner[1].from).min_by(step => step.to.y) else panic("it's a joint")
  claim turns_up_at_once(cut.inner) and goes_on_down(down, cut.inner[1], cut)
}

test "a long crack may run from the floor's corner through a thick base" {
  beaker = ["0,400 400,400", "400,400 400,900 460,900 460,0", "0,0 460,0"]
  expect floor_of(beaker + [each("400,400 460,0", "400,400 460,100", "400,400 250,0")]) == 400
}

test "a sherd's outline may taper to a point partway down a thick base, but not at its foot" {
  lines = ["0,400 400,400", "0,0 460,0"]
  expect floor_of(lines + ["460,100 400,400 400,900 460,900 460,0"]) == 400
  expect floor_of(lines + ["460,0 400,400 400,900 460,900 460,0"]) is none
}
