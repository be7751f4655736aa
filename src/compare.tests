// A C reader that loses or misreads something, to show that a difference is noticed.
type Misreader { sees: Text }

Misreader is Legacy {
  fn record(self, _drawing: Drawing) -> List<u8> { [] }
  fn read(self, _file: [u8]) -> Drawing fails Damaged { reader.read(@sees) }
}

fn complaint(file: Str, c_sees: Str) -> Text {
  with Legacy = Misreader { sees: c_sees } {
    _ = read_with_both(file) catch ReadersDiffer(differ) { return differ.how }
  }

  "none"
}

test "each kind of difference is described" {
  expect complaint("PD1,1;", c_sees: "PD1,1;") == "none"
  expect complaint("PD1,1;PU;PD2,2;", c_sees: "PD1,1;PU;PD2,3;") == "stroke 2 isn't the same"
  expect complaint("LBa\u{3}", c_sees: "LBb\u{3}") == "the labels aren't the same"
  expect complaint("PD1,1;", c_sees: "")
    == "the new one found 1 stroke and 0 labels, and the C one found 0 strokes and 0 labels"
  expect complaint("P", c_sees: "").starts_with("the new one stopped at byte 0: the file ends")
}
