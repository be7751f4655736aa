// The C module in penplot/, which legacy.c connects to this port.
import ./plot { Drawing }

pub port Legacy {
  // Returns a plotter file that draws the strokes in order, and then the labels.
  record(drawing: Drawing) readonly -> List<u8>
}
