// The C module in penplot/, which legacy.c connects to this port.
import ./plot { Damaged, Drawing }

pub port Legacy {
  // Returns a plotter file that draws the strokes in order, and then the labels.
  record(drawing: Drawing) readonly -> List<u8>

  // The older reader.
  read(file: [u8]) readonly -> Drawing fails Damaged
}
