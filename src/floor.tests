import random
import ./network { Side }
import ./testing/shallow_dishes
import ./testing/sketch { vessel_of }

fn side_and_floor(strokes: [Str]) -> (Side, Int)? {
  sketch.section_of(strokes).map(cut => (cut.side, Int(cut.floor().y)))
}

const thick_bowl = ["0,60 400,60", "400,60 800,800 860,800 440,0 440,-150", "0,-150 440,-150"]
const far_side = "0,-150 -440,-150 -440,0 -860,800"

test "ornament on the far side isn't taken for the section while the floor is off the drawing" {
  wavy_rim: List<Str> = ["0,760 -400,790 -600,770 -860,800"]
  petal: List<Str> = ["0,0 -440,0", "-200,0 -400,500 -860,800"]
  expect side_and_floor(thick_bowl[..] + [far_side] + each(wavy_rim, petal)) == (:right, 60)
}

test "ornament on the inner wall isn't taken for the floor" {
  expect side_and_floor(thick_bowl + ["0,400 200,450 400,400 600,430"]) == (:right, 60)
}

test "a crack doesn't make a floor of the base, and a base of the ground" {
  footed = [
    "0,60 400,60",
    "400,60 800,800 860,800 500,60 500,-100 450,-100 440,0",
    "0,0 440,0",
    "0,-100 450,-100",
  ]
  expect side_and_floor(footed + [each("400,60 368,0", "400,60 300,0")]) == (:right, 60)
}

test "a floor may be ruled right through the wall" {
  strokes = ["0,60 471,60", thick_bowl[1], thick_bowl[2], "0,430 600,430"]
  expect side_and_floor(strokes) == (:right, 60)
}

test "a ridge line that ends in a gap doesn't close it" {
  broken = ["0,0 500,0 700,20", "0,-60 500,-60 1500,100 1500,160 830,36"]
  expect side_and_floor(broken) is none
  expect side_and_floor(broken + [each("0,28 765,28", "0,32 800,32")]) is none
}

test "a floor is found above more level lines than are put back one by one" {
  grooves = [-125, -100, -75, -50, -25, 0].map(y => "0,{y} -440,{y}")
  strokes = thick_bowl[..] + [far_side, "0,430 600,430"] + grooves.map(groove => groove[..])
  expect grooves.size > max_put_back and side_and_floor(strokes) == (:right, 60)
}

test "the lines that fill a scale bar below the pot aren't put back in place of its own" {
  dish = ["0,60 500,60 700,70", "800,85 1000,160 1100,360 1150,320 1030,100 700,0 0,0"]
  filling = [-950, -940, -930, -920, -910, -900].map(y => "-500,{y} 0,{y}")
  ridged: List<Str> = dish[..] + ["0,70 700,70"]
  expect side_and_floor(ridged) == (:right, 60)
  expect side_and_floor(ridged + filling.map(line => line[..])) == (:right, 60)
}

test "a filled scale bar below a dish changes no figures, whatever its ridge lines" {
  set_time_limit(120s)
  var rng = random.new(4)
  for _ in 0..1500 {
    dish = shallow_dishes.random_dish(edit rng)
    ridged = dish.drawing().strokes + dish.crowded_ridges(bottom: 0, closest: 1, edit rng)
    left = -rng.below(1000)
    bar = List.filled_by(4 + rng.below(7), n => {
      sketch.stroke("{left},{-500 - 8 * n} {left + 1000},{-500 - 8 * n}")
    })

    expect (if vessel_of(ridged + bar) == vessel_of(ridged) { none } else { some(dish) }) is none
  }
}
