// These tests call the real C code, in its sandbox.
import ./plot { Label, Point, Stroke }

test "an empty drawing only takes a pen and puts it away" {
  expect Legacy.record(Drawing {}).utf8() == "IN;SP1;\nPU;SP0;\n"
}

test "strokes, changes of style and labels are recorded" {
  corner = Point { x: -8_388_607, y: 8_388_607 }
  origin = Point { x: 0, y: 0 }
  drawing = Drawing {
    strokes: [
      Stroke { points: [origin, corner] },
      Stroke { points: [corner], pen: 2, is_dashed: true },
      Stroke { points: [origin], pen: 2 },
    ],
    labels: [Label { at: origin, text: copy "5 cm".bytes }],
  }

  expect Legacy.record(drawing).utf8() == """
    IN;SP1;
    PU0,0;PD;PA-8388607,8388607;
    PU-8388607,8388607;SP2;LT2;PD;
    PU0,0;LT;PD;
    PU0,0;LB5 cm\u{3}
    PU;SP0;

    """
}

test "whatever is recorded reads back the same" (drawing: Drawing) {
  expect Legacy.read(Legacy.record(drawing)) == drawing
}

// Writes each stroke as its pen, a dash if it's dashed, and its points.
fn strokes_in(file: Str) -> List<Text> {
  Legacy.read(file).strokes.map(stroke => {
    dash = if stroke.is_dashed { "-" } else { "" }
    points = stroke.points.map(point => "{point.x},{point.y}").join(" ")
    "{stroke.pen}{dash}: {points}"
  })
}

test "the pen is followed through absolute and relative moves" {
  expect strokes_in("PU1,2;PD3,4,5,6;PU;") == ["1: 1,2 3,4 5,6"]
  expect strokes_in("pa 10 10 pd pr+1-1,2.0,0;\r\n\u{1a}") == ["1: 10,10 11,9 13,9"]
  expect strokes_in("PA7,7;PD;PU;VS12.5;") == ["1: 7,7"]
  expect strokes_in("PR;LT1;PD1,1;IN;PD2,2,3,3;") == ["1-: 0,0 1,1", "1: 0,0 2,2 3,3"]
}

test "a change of pen or line type starts a stroke, and no pen draws nothing" {
  expect strokes_in("PD1,0;LT2,1.5;PD2,0;SP3;PD3,0;DF;PD4,0;SP;PD5,0;")
    == ["1: 0,0 1,0", "1-: 1,0 2,0", "3-: 2,0 3,0", "3: 3,0 4,0"]
}

test "a label that follows another continues it" {
  expect Legacy.read("PA4,5;LB10;\u{3}LBcm\u{3}").labels
    == [Label { at: Point { x: 4, y: 5 }, text: copy "10;cm".bytes }]
}

test "damage is reported where its instruction begins" {
  expect Legacy.read("IN;7;") fails Damaged { offset: 3, damage: :not_an_instruction }
  expect Legacy.read("IN;SC0,1,0,1;") fails Damaged { offset: 3, damage: :unsupported }
  expect Legacy.read(each("PD1;", "PD1.5,2;", "PD-,2;", "SP-1;", "SP1,2;")) fails Damaged {
    offset: 0,
    damage: :bad_numbers,
  }

  expect Legacy.read(each("PR;PD8388608,0;", "PR;PD8388607,0,1,0;")) fails Damaged {
    offset: 3,
    damage: :out_of_range,
  }

  expect Legacy.read(each("LBa\u{3}PD;", "LBa\u{3}PR1,1;")) fails Damaged {
    offset: 4,
    damage: :lost_position,
  }

  expect Legacy.read(each("IN;P", "IN;PD1,2", "IN;LB10 cm")) fails Damaged {
    offset: 3,
    damage: :cut_short,
  }
}
