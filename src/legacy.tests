// These tests call the real C code, in its sandbox.
import ./plot { Label, Point, Stroke }

test "an empty drawing only takes a pen and puts it away" {
  expect Legacy.record(Drawing {}).utf8() == "IN;SP1;\nPU;SP0;\n"
}

test "strokes, changes of style and labels are recorded" {
  corner = Point { x: -8_388_607, y: 8_388_607 }
  origin = Point { x: 0, y: 0 }
  drawing = Drawing {
    strokes: [
      Stroke { points: [origin, corner] },
      Stroke { points: [corner], pen: 2, is_dashed: true },
      Stroke { points: [origin], pen: 2 },
    ],
    labels: [Label { at: origin, text: copy "5 cm".bytes }],
  }

  expect Legacy.record(drawing).utf8() == """
    IN;SP1;
    PU0,0;PD;PA-8388607,8388607;
    PU-8388607,8388607;SP2;LT2;PD;
    PU0,0;LT;PD;
    PU0,0;LB5 cm\u{3}
    PU;SP0;

    """
}
