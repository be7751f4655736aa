import ./sketch

// Checks the kind that each stroke is given.
fn expect_kinds(strokes: [(Kind, Str)]) {
  drawing = Drawing { strokes: strokes.map(each => sketch.stroke(each.1)) }
  expect classify(drawing) == strokes.map(each => each.0)
}

test "the section's strokes are told apart" {
  expect_kinds([
    (:center_line, "0,-150 0,1000"),
    (:inner_wall, "0,60 500,60 700,500"),
    (:both_walls, "700,500 900,1000 760,500"),
    (:outer_wall, "760,500 560,0 560,-150 500,-150 480,0 0,0"),
    (:unknown, "0,-150 500,-150"),
    (:unknown, "700,500 760,500"),
  ])
}

test "any drawing's strokes each get one kind" (drawing: Drawing) {
  expect classify(drawing).size == drawing.strokes.size
}

test "a section is found though none of its strokes quite meet" {
  expect_kinds([
    (:center_line, "0,0 0,1000"),
    (:inner_wall, "7,60 500,60 700,500"),
    (:inner_wall, "704,495 800,750 900,1000"),
    (:outer_wall, "905,996 960,990 560,0 -6,0"),
    (:unknown, "792,751 866,750"),
  ])
}
