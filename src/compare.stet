// Checks the new reader against the C one, on a file that someone has.
import ./legacy { Legacy }
import ./plot { Damaged, Drawing }
import ./reader

pub data ReadersDiffer { how: Text }

type Reading = drawn(Drawing) | refused(Damaged)

fn Reading.summary(self) -> Text {
  match self {
    :drawn(drawing) => "found {drawing.contents()}"
    :refused(damaged) => "stopped at {damaged.explanation()}"
  }
}

fn difference(in_stet: Reading, in_c: Reading) -> Text {
  if in_stet is :drawn(ours) and in_c is :drawn(theirs) {
    for index, stroke in ours.strokes {
      if theirs.strokes.get(index) is some(other) and other != stroke {
        return "stroke {index + 1} isn't the same"
      }
    }

    if ours.strokes == theirs.strokes { return "the labels aren't the same" }
  }

  "the new one {in_stet.summary()}, and the C one {in_c.summary()}"
}

// Returns the drawing that both readers found. It fails with Damaged only if both say the same.
pub fn read_with_both(file: [u8]) -> Drawing {
  in_stet = Reading.drawn(reader.read(file)) catch e { Reading.refused(e) }
  in_c = Reading.drawn(Legacy.read(file)) catch e { Reading.refused(e) }
  if in_stet != in_c { fail ReadersDiffer { how: difference(in_stet, in_c) } }
  match take in_stet {
    :drawn(drawing) => drawing
    :refused(damaged) => fail damaged
  }
}
