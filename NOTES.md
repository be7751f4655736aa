# Notes

## Open questions
- **What format are the center's files in?** The spec names none, and gives no sample. The C module records and reads the pen movements of HP-GL, the usual language of pen plotters. Nothing has been tried on the center's own drawings.
- **How long is a scale bar?** Pen movements alone don't say. The length comes from the bar's label, or else from the person who runs the command. It's never guessed.
- **What does "compares the strokes" compare?** Both readings are built: the new reader's strokes with the C reader's, and a drawing's strokes with one another, to find repeats, hatching and joins.

## Rules that must always hold
1. Every stroke gets exactly one classification, which may be unknown.
2. Reordering the strokes, or reversing the pen's direction, never changes the measurements.
3. A drawing without an identifiable scale bar never gets a capacity in real units.
4. A dashed, reconstructed part of the wall is never reported as surviving pottery.
5. The new reader finds the same strokes as the C reader, and refuses the same files at the same byte.
6. A damaged file, or a wall that can't be joined, gets a reason and no measurements.
