// A dashed line type, a gap or a hand-drawn dash is never reported as surviving.
import random
import server/scenarios { CommandResult }
import ./geometry { partway }
import ./plot { Drawing, Stroke }
import ./survey
import ./testing/command { expect_catalog, expect_result, no_rim_line }
import ./testing/files { beaker_file, center_stroke, rim_stroke, unlabeled_bar, with_scale }
import ./testing/shallow_dishes
import ./testing/sketch { inner_wall, measurement_of }
import ./testing/straight_pots

test "a dashed line type is dashed, unless a solid stroke covers it" {
  (inner, outer) = ("0,60 500,60 700,500 900,1000", "900,1000 960,1000 760,500 560,0 0,0")
  strokes: List<Str> = ["0,60 500,60 700,500", "dashed 700,500 900,1000", outer]
  expect inner_wall(strokes) == "0,60 500,60 700,500 ~900,1000"
  expect inner_wall(strokes + [inner]) == inner
}

test "a piece of solid wall beside a gap isn't a dash, unless it's as short as one" {
  rest = ["0,60 500,60 500,300", "500,360 500,600", "500,880 500,1000 560,0 0,0"]
  expect inner_wall(rest[..] + ["500,660 500,880"])?.ends_with("~500,600 ~500,660 500,880 500,1000")
    == true
  expect inner_wall(rest[..] + ["500,720 500,880"])?.ends_with("~500,720 ~500,880 500,1000") == true
}

test "a stroke between two gaps is a dash up to 8 mm, and one beside a single gap up to 4 mm" {
  for length in 30..=400 {
    (end, next) = (480 + length, 560 + length)
    lower = "0,60 500,60 500,400"
    middle = "500,480 500,{end}"
    between_gaps = inner_wall([lower, middle, "500,{next} 500,1300 560,1300 560,0 0,0"])
    beside_gap = inner_wall([lower, middle, "500,{end} 500,1300 560,1300 560,0 0,0"])
    expect (length, between_gaps?.contains("~500,{end} ")) == (length, some(length <= 320))
    expect (length, beside_gap?.contains("~500,{end} ")) == (length, some(length <= 160))
  }
}

test "a stroke of over 8 mm isn't a dash for having little of itself on the inner wall" {
  over_rim = ["0,60 500,60 500,700", "500,760 500,1000 560,1000 560,0 0,0"]
  expect inner_wall(over_rim) == "0,60 500,60 500,700 ~500,760 500,1000"
  across_center = ["-400,60 240,60", "300,60 500,60 500,1000 560,1000 560,0 0,0"]
  expect inner_wall(across_center) == "0,60 240,60 ~300,60 500,60 500,1000"
}

test "a dash gets to the rim if it's within a pen's width of that height" {
  strokes = ["0,60 500,60 500,620", "500,680 500,990", "500,990 560,1000", "560,1000 560,0 0,0"]
  expect inner_wall(strokes) == "0,60 500,60 500,620 ~500,680 ~500,990 ~560,1000"
}

test "only solid ink from the gap to the other face is a broken edge" {
  strokes = ["0,60 500,60 500,700", "500,760 500,1000", "500,1000 560,1000 560,0 0,0"]
  expect inner_wall(strokes + [each("500,760 560,760", "500,780 560,780")])?.ends_with(" 500,1000")
    == true
  no_edge = each("500,760 530,760", "dashed 500,760 560,760", "500,880 560,880", "500,700 560,700")
  expect inner_wall(strokes + [no_edge])?.ends_with("~500,1000") == true
}

test "measure reports the dashed part separately" with scenarios {
  stdout = """
    Scale            none, so sizes are in plotter units: no scale bar was identified
    Rim width        800 units (reconstructed)
    Depth            1000 units (reconstructed)
    Capacity         502654825 cubic units
      surviving      376991118 cubic units
      reconstructed  125663706 cubic units
    Inner wall       1400 units
      reconstructed  250 units, from 750 units to 1000 units above the floor

    """
  expect_result("measure in", "{beaker_file}PU-400,1050;PD400,1050;", CommandResult { stdout })
  expect_result("measure in", beaker_file, CommandResult { stdout: stdout + no_rim_line })
  expect_result("measure in --bar-length 10cm", beaker_file, CommandResult {
    stdout: stdout + no_rim_line,
  })

  warning = "Warning          strokes rise 60 units above this rim, so the wall may be incomplete\n"
  expect_result("measure in", "{beaker_file}PU-450,900;PD-400,1110;", CommandResult {
    stdout: stdout + warning + no_rim_line,
  })
}

test "dashes of 7 mm that were drawn by lifting the pen are reconstructed" with scenarios {
  file = with_scale("""
    PU0,-100;PD0,2100;PU;
    PU0,60;PD600,60,600,400;PU;
    PU600,480;PD600,760;PU;
    PU600,840;PD600,1120;PU;
    PU600,1200;PD600,2000,660,2000,660,1200;PU;
    PU660,1120;PD660,840;PU;
    PU660,760;PD660,480;PU;
    PU660,400;PD660,0,0,0;PU;
    PU-660,2000;PD600,2000;PU;
    """)
  stdout = """
    Scale            1:4.00, from a bar of 10 cm as labeled
    Rim width        12.0 cm
    Depth            19.4 cm
    Capacity         2194.1 mL
      surviving      1289.3 mL
      reconstructed  904.8 mL
    Inner wall       25.4 cm
      reconstructed  8.0 cm, from 3.4 cm to 11.4 cm above the floor

    """
  expect_result("measure in", file, CommandResult { stdout })
}

test "a stroke of 6 mm that starts right on a sherd survives" with scenarios {
  file = with_scale("""
    PU0,-100;PD0,1500;PU-660,1400;PD600,1400;
    PU0,60;PD600,60,600,400;PU0,0;PD660,0,660,400;
    PU600,400;PD600,640;PU660,400;PD660,640;
    PU600,700;PD600,940;PU660,700;PD660,940;
    PU600,1000;PD600,1400,660,1400,660,1000;
    """)
  stdout = """
    Scale            1:4.00, from a bar of 10 cm as labeled
    Rim width        12.0 cm
    Depth            13.4 cm
    Capacity         1515.5 mL
      surviving      1108.4 mL
      reconstructed  407.2 mL
    Inner wall       19.4 cm
      reconstructed  3.6 cm, from 5.8 cm to 9.4 cm above the floor

    """
  expect_result("measure in", file, CommandResult { stdout })
}

test "a rim that's restored in hand-drawn dashes is reconstructed" with scenarios {
  file = """
    {center_stroke}{rim_stroke}{unlabeled_bar}
    PU0,60;PD800,60,800,200,860,200,860,0,0,0;
    PU800,260;PD800,500;PU860,260;PD860,500;
    PU800,560;PD830,800;PU860,560;PD830,800;
    """
  stdout = """
    Scale            1:4.00, as given
    Rim width        16.6 cm (reconstructed)
    Depth            7.4 cm (reconstructed)
    Capacity         1506.2 mL
      surviving      281.5 mL
      reconstructed  1224.7 mL
    Inner wall       15.4 cm
      reconstructed  6.0 cm, from 1.4 cm to 7.4 cm above the floor

    """
  expect_result("measure in --scale 1:4", file, CommandResult { stdout })
}

test "a base that's restored in hand-drawn dashes is reconstructed" with scenarios {
  file = """
    {center_stroke}{rim_stroke}{unlabeled_bar}
    PU0,60;PD230,120;PU280,150;PD450,300;
    PU0,0;PD240,60;PU300,90;PD480,250;
    PU490,350;PD800,800,860,800,530,310,490,350;
    """
  expect_catalog(
    "in",
    "--scale 1:4",
    file,
    "in\tu1\t16.0\t7.4\t707.6\t108.1\tdepth reconstructed\n",
  )
}

test "small sherds at the rim and the center line survive, by their broken edges" with scenarios {
  file = """
    {center_stroke}{rim_stroke}{unlabeled_bar}
    PU0,60;PD230,120;PU0,0;PD240,60;PU230,120;PD240,60;
    PU280,150;PD450,300;PU300,90;PD480,250;
    PU490,350;PD620,540;PU530,310;PD670,510;
    PU660,600;PD800,800;PU800,800;PD860,800;PU860,800;PD710,570;PU660,600;PD710,570;
    """
  expect_catalog("in", "--scale 1:4", file, "in\tu1\t16.0\t7.4\t705.9\t366.7\t\n")
}

test "however a dish's lost part is shown, none of it counts as surviving" {
  set_time_limit(120s)
  var rng = random.new(7)
  for _ in 0..1000 {
    dish = shallow_dishes.random_dish(edit rng)
    ridges = dish.crowded_ridges(bottom: touch, closest: 1, edit rng)
    found = measurement_of(dish.drawing().strokes + ridges)
    is_honest = found is some(pot)
      and pot.profile.cut.inner.all(step => step.is_dashed or not dish.is_lost(step.from, step.to))
    expect (if is_honest { none } else { some((dish, ridges)) }) is none
  }
}

// The rest of this file draws pots whose wall has a gap near the rim or the center line.
type End = rim | center

// What's drawn across the clay, where the piece beyond the gap begins. A `tick` only gets halfway,
// and an `outline` is one stroke with the faces.
type Edge = nothing | tick | straight | in_pieces | outline

fn Edge.joins_faces(self) -> Bool { self is :straight | :in_pieces | :outline }

// `length` is that of the inner face beyond the gap.
data Piece {
  end: End,
  length: Int,
  gap: Int,
  edge: Edge,
  is_chopped: Bool,
  is_rest_closed: Bool,  // The rest of the pot has a broken edge on its own side of the gap.
  flare: Int,
  thickness: Int,
  lip_rise: Int,
  miss: Int,  // how far the floor starts from the center line
  is_mirrored: Bool,
}

fn random_piece(edit rng: random.Rng) -> Piece {
  end = End.all[rng.below(2)]
  edge = if rng.below(2) == 0 { Edge.nothing } else { Edge.all[rng.below(Edge.all.size)] }
  Piece {
    // A tick that goes down from the end of a floor could be more wall, so that pot is refused.
    end: if edge == :tick { :rim } else { end },
    length: if rng.below(4) == 0 { 318 + rng.below(6) } else { 60 + rng.below(400) },
    gap: 40 + rng.below(70),
    edge,
    is_chopped: rng.below(3) == 0,
    is_rest_closed: rng.below(2) == 0,
    flare: rng.below(3) * 400,
    thickness: 60 + rng.below(40),
    lip_rise: rng.below(2) * rng.below(13),
    miss: rng.below(11),
    is_mirrored: rng.below(2) == 0,
  }
}

// One face of the wall, from the end that has the piece. That runs from `end` to `tip`, and
// there's a `dash` between it and the `rest`.
type Face { end: Point, tip: Point, dash: List<Point>, rest: List<Point> }

fn Piece.face(self, corners: [Point]) -> Face {
  along = if @end == :rim { corners.reversed() } else { copy corners }
  (end, next) = (along[0], along[1])
  places = [0, @gap, @gap + 100, 2 * @gap + 100].map(past => {
    partway(end, next, F64(@length + past) / distance(end, next))
  })

  Face { end, tip: places[0], dash: places[1..3], rest: [places[3]] + along[1..] }
}

fn Piece.faces(self) -> (Face, Face) {
  (rim, out) = (1000 + @flare, @thickness)
  (
    @face(sketch.points("{@miss},0 1000,0 {rim},1200")),
    @face(sketch.points("{@miss},{-out} {1000 + out},{-out} {rim + out},{1200 + @lip_rise}")),
  )
}

fn Piece.drawing(self) -> Drawing {
  (inner, outer) = @faces()
  pen = if @is_chopped { straight_pots.Pen.chopped } else { :solid }
  var lines: List<List<Point>> = [inner.dash, inner.rest, outer.dash, outer.rest]
  if @edge == :outline {
    lines.push([inner.end, inner.tip, outer.tip, outer.end])
  } else {
    faces =
      straight_pots.line(inner.end, inner.tip, pen) + straight_pots.line(outer.end, outer.tip, pen)
    lines += faces.map(stroke => stroke.points)
  }

  middle = partway(inner.tip, outer.tip, 0.5)
  match @edge {
    :tick => lines.push([inner.tip, middle])
    :straight => lines.push([inner.tip, outer.tip])
    :in_pieces => lines += [[inner.tip, middle], [middle, outer.tip]]
    :nothing | :outline => {}
  }

  if @is_rest_closed { lines.push([inner.rest[0], outer.rest[0]]) }
  lines.push(if @end == :rim { [inner.end, outer.end] } else { [inner.rest[2], outer.rest[2]] })
  lines.push(sketch.points("0,-200 0,1300"))
  sign = if @is_mirrored { -1 } else { 1 }
  Drawing {
    strokes: lines.map(line => {
      Stroke { points: line.map(point => Point { x: sign * point.x, y: point.y }) }
    }),
  }
}

test "a piece between a gap and the rim or the center line is a dash up to 8 mm, unless it's a sherd" {
  set_time_limit(120s)
  var rng = random.new(1)
  for _ in 0..3000 {
    piece = random_piece(edit rng)
    inner = piece.faces().0
    drawn =
      straight_pots.line(inner.end, inner.tip, if piece.is_chopped { :chopped } else { :solid })
    length = drawn.sum(stroke => distance(stroke.points[0], stroke.points[1]))
    is_dash = length <= 320.0 and not piece.edge.joins_faces()
    is_right = survey.measure(piece.drawing()) is :measured(found)
      and found.vessel.is_rim_dashed == (is_dash and piece.end == :rim)
      and found.profile.cut.inner[0].is_dashed == (is_dash and piece.end == :center)
      and found.vessel.portions.size == 1
    expect (if is_right { none } else { some(piece) }) is none
  }
}
