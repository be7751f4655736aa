// legacy.tests says what the C reader does. These tests hold the new reader to it.
import ./legacy { Legacy }

type Outcome = drawn(Drawing) | refused(Damaged)

fn expect_same_as_c(file: [u8]) {
  in_stet = Outcome.drawn(read(file)) catch e { Outcome.refused(e) }
  in_c = Outcome.drawn(Legacy.read(file)) catch e { Outcome.refused(e) }
  expect in_stet == in_c
}

test "whatever C records reads back the same" (drawing: Drawing) {
  expect read(Legacy.record(drawing)) == drawing
}

table Piece   | text: Str {
  lift        | "PU;"
  lift_to     | "pu 5 6"
  lower       | "PD;"
  lower_to    | "PD1,2,-3,+4.0;"
  absolute    | "PA;"
  absolute_to | "PA7,8\r\n"
  relative    | "PR;"
  relative_to | "PR9-9;"
  far         | "PA8388607,-8388607;"
  no_pen      | "SP;"
  pen_zero    | "SP0;"
  first_pen   | "SP1;"
  other_pen   | "SP2;"
  dashed      | "LT2,.5;"
  solid       | "LT;"
  initialize  | "IN;"
  defaults    | "DF;"
  label       | "LB5;cm\u{3}"
  lettering   | "SI0.2,0.3;\u{1a}"
}

test "the readers agree on any run of instructions" (pieces: List<Piece>) {
  expect_same_as_c(pieces.map(piece => piece.text).join("") + ";")
}

test "the readers agree on every run of three instructions" {
  for first in Piece.all {
    for second in Piece.all {
      for third in Piece.all {
        expect_same_as_c("{first.text}{second.text}{third.text}PA3,3;")
      }
    }
  }
}

test "the readers know the same instructions" {
  for first in u8('A')..='Z' {
    for second in u8('A')..='Z' { expect_same_as_c([first, second, '1', ',', '2', ';']) }
  }
}

test "the readers agree wherever a byte is changed or the file is cut" {
  set_time_limit(120s)
  file = "IN;SP2;PU10,-20;LT1;PD;PR3.0 4;PU;PA838860,0;LBa\u{3}VS.5;".bytes
  for index in 0..file.size {
    expect_same_as_c(file[..index])
    for byte in 0..256 {
      expect_same_as_c(concat([file[..index], [u8(byte)], file[index + 1..]]))
    }
  }
}

test "the readers agree on any bytes" (file: List<u8>) { expect_same_as_c(file) }
