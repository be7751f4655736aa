# Notes
Sizes are on the paper. A plotter unit is 0.025 mm. README.md explains the terms, and LIMITS.md lists the drawings that can still mislead.

## Rules that must always hold
1. Every stroke gets exactly one classification, which may be unknown.
2. Reordering the strokes, or reversing the pen's direction, never changes the measurements. Neither that nor reordering the labels changes the catalog's table.
3. A drawing without an identifiable scale bar never gets a capacity in real units.
4. A dashed line type, a gap or a hand-drawn dash in the wall is never reported as surviving. A dash is up to 8 mm long, and runs from a gap to another gap, the rim or the center line. At the rim or the center line, a piece with a broken edge at its gap is a small sherd, and survives. A stroke that starts right on a sherd, and gets to neither, is a dash only up to 4 mm.
5. The new reader finds the same strokes as the C reader, and refuses the same files at the same byte.
6. A damaged file, or a wall that can't be joined, gets a reason and no measurements.
7. Ridge lines never give a capacity to a pot whose floor isn't drawn, and those that end partway along the inner wall never change what a pot measures.
8. A complete pot isn't refused for having a thick base.
9. A report warns that no rim line was found exactly when no stroke of its pot is classified as the rim line.
10. A paddle mark, or any other line in the pot's hollow that leaves the inner wall and rejoins it, is never measured as the wall.
11. Apart from its name and scale, a pot on a plate is classified and measured as if its strokes were alone on the sheet, with no labels.
12. A group of nothing but lettering and level and upright lines is never a pot unless it can be measured.
13. No pot on a plate gets a scale while a measured pot there has a bar of its own.
14. `--scale 1:N` gives the figures that `--bar-length` would, if it were given N times the bar's length on the paper. It never changes which pots are found, what they're named, or why one is refused.
15. A bar never takes its length from labels that disagree at its right end.
16. Stippling in the clay never changes what a pot with an unbroken inner wall measures.

## Other rules
**Reading and printing**
- IN, DF, SP, LT, PU, PD, PA, PR and LB are followed. VS, FS, AS, PW, SI, SR, SL, DI, DR, LO, CS, CA, SS and SA are ignored. Any other instruction, such as scaling or an arc, gets the file refused, since skipping it could change the pot. So does a page feed (PG) or a plotter's escape code.
- Coordinates are whole numbers, no further than 8,388,607 from zero. A file that ends inside an instruction is refused.
- A stroke ends when the pen is lifted, or the pen or line type changes. Pen 1 is in hand at the start, and pen 0 draws nothing. Otherwise pen numbers play no part.
- After a label, the pen has to be lifted and moved to an absolute position before it draws. Until then, another label continues the first.
- A stroke that's drawn twice gets the same classification both times, and a label that's written twice counts once.
- In the catalog, a tab, a line feed or a carriage return in a file's name is written as `\t`, `\n` or `\r`, so that the row keeps its seven cells.

**The section**
- The center line is the tallest upright line, solid or dashed, or the middle one of several that are about as tall. It may lean by 0.3 mm at most. With two pots in one group, or on a sheet that isn't a plate, only the plainly taller one can be measured.
- The section has to run from the center line along the floor, over the rim and back along the outer wall. So a rim sherd, a wall that's drawn as one line and a pot whose lip is closed only by the rim line are refused. So is a section that passes through its own floor or base, and a drawing with a double frame or a title block on its frame.
- Strokes within 0.3 mm of each other are joined, and a gap of up to 3 mm in the wall is bridged. A frame, ridge lines, ornament, paddle marks and the broken edges of sherds are unknown.
- Hatching is three or more straight, slanted strokes side by side, up to 5 mm apart. A parallel stroke nearby is hatching too if both its ends are on ink, or if it's beside one of them and starts on a wall that runs on past it.
- Stippling is dots and flecks, at most 0.6 mm wide and high, in the clay or on its edge. The pot is measured as if they weren't there. Those that a dotted wall runs through aren't stippling, and nor are the short pieces of a solid line. Stippling is unknown, unless it passes for hatching or is on the center line.
- A level line from the center line is a ridge line if it ends on the inner wall, and that wall carries on below it, even behind a paddle mark. It may be solid, dashed or in pieces, and it's never the floor or the base. One within 0.3 mm of the rim's height is the rim line. A straight one that slants by up to 1 in 10 is judged as if it were level, before it's accepted as the floor.
- Where the far side of the rim is higher, a straight line across the mouth is unknown, and is never the floor or the lip. A wavy one gives way to the real floor, if it rises by no more than a tenth of the pot's height.
- A level line right across a base is a break. A stroke that goes down from the floor is a broken edge if it runs fairly straight to the outside of the clay. It's more wall, as on a stand, if it runs beside the outer wall for over two and a half times the wall's thickness. Even then it's a crack if it keeps closing in on the outer wall, unless it's one stroke with the wall above and goes down to the foot. Where a broken edge looks just like more wall, the pot is refused.

**Forks in the inner wall**
- Where the inner wall forks and joins again, and neither branch meets the outer wall, the branch nearer the outer wall is the wall. So a crack that touches the inner wall at both ends is followed. The other branch is a paddle mark, and adds nothing that's reconstructed.
- A branch may be several strokes, with gaps. Hatching is never one, and nor is a gap alone. Two strokes that stay within 0.3 mm of each other aren't a fork. A branch is only filling if the wall runs on past both of its ends, and it starts or ends with a gap, or has a piece of up to 1 mm between two gaps.
- A branch meets the outer wall if it comes within 0.3 mm of it, other than by ending at the rim, or if it runs along part of a straight broken edge. A broken edge that only starts from a branch doesn't count. The wall under a handle is outer wall.

**Dashes**
- A dash may be several strokes that are up to 8 mm long in all. That includes any part of them that goes on over the rim or across the center line. They get to the rim if they come within 0.3 mm of its height.
- A small sherd, however short, has a broken edge if solid ink leads to the outer wall from within 1 mm of its gap. One between two gaps is a dash all the same.
- A stroke of up to 4 mm beside one gap isn't a dash if the solid stroke that it starts on is as short, since that's a solid line in short strokes.
- A solid stroke over a dashed one makes it surviving, if it goes through the same points.
- What's held at a height counts as reconstructed if any of the inner wall is dashed at that height. A flat dashed floor adds nothing to that, but marks the depth as reconstructed.

**The rim**
- The rim is the section's highest point, or the inner edge of a flat lip. Rim width is the diameter there, depth is down to the floor's lowest point, and capacity is to the brim.
- A flat lip begins at a corner, is at least 1 mm wide, and rises by no more than 0.3 mm and no more than 1 in 10. A corner is where the wall's slope is at least halved all at once. That's judged against the slope that the wall would have there if it carried on smoothly, going by its last 6 mm, or by up to 20 mm before a wide lip. A wall that rises by 2 in 5 in its last millimeter always has one.
- Strokes that rise above the rim get a warning. If they rise by more than a tenth of the pot's height, as a lid or an unjoined sherd would, the pot isn't measured. Up to the top of the center line, that includes strokes off to the side, where a flaring wall could have led.
- The rim line is any level stroke across the mouth, within 0.3 mm of the rim's height.
- Where one vessel is above another on the same center line, as a lid with a hollow knob is, neither is measured.
- A section that hangs over 1 mm below the middle of its underside, anywhere more than twice as far from the center line as its inner wall reaches, is refused as a lid. So is a small cup on a hollow foot that wide. Its strokes are classified all the same.

**The scale**
- A scale bar is outside the box around the pot, at least 10 mm long, at most 5 mm high, and has a tick or a box's side at each end. Of several on a sheet that isn't a plate, only a single labeled one counts. One that other ink carries on from, touching it or across a small gap, may be only part of a bar, so it doesn't count.
- A single box with no divisions or ticks is a bar only if its labels give it a length, and no label starts inside it or on its edge. Otherwise it's unknown, whatever `--bar-length` or `--scale` says. A level or upright line that touches the box is a division or a tick, and one that floats inside it isn't. A label in such a box gives no length to a bar nearby.
- A bar's labels are the numbers, and the lengths in mm, cm or m, that are written in ASCII and start within 10 mm of it. One length alone is the whole bar's. Several labels have to run from 0 at the left end to a length at the right end, which begins 10 mm or a quarter of the bar back from its tip, whichever is less. The bar has no length if the 0 could belong to the second tick, if two different lengths are at the right end, or if a bare number is past the last label. Equal lengths agree.
- A bar's real length is rounded to a thousandth of a millimeter. With `--scale 1:N`, it's N times the distance from the first tick to the last, rounded in the same way, and N may have zeros before it, as in `1:04`. If `--scale` or `--bar-length` is given twice, only the last value is read, so a wrong one before it isn't reported.

**Plates**
- Leaving out a frame, strokes or groups of strokes become one group if their boxes are within 3 mm, both across and up, until no more join. A group at least 10 mm wide is a pot, except as rule 12 says, and its box is the pot's. Any other group takes no number, and its strokes are outside the pots.
- Lettering is any stroke that's at most 5 mm wide and 5 mm high, and doesn't come within 0.3 mm of a stroke that's wider or higher, other than a frame. That's measured in a straight line between any parts of the two, and a dashed line type counts as unbroken. Lettering joins groups as any stroke does.
- A sheet is a plate if two or more of its pots, each taken alone, have a center line that runs at least half their height. Any other sheet is one pot, whatever its labels say.
- One scale bar outside the pots serves them all. If there are several, labeled or not, they're unknown and no pot has a scale. Other strokes outside the pots are unknown.
- A bar that's part of a pot gives no scale. If that pot can be measured, it counts as one of several bars, even if it's a labeled box, one of two or only part of a bar. Otherwise it counts for nothing. A plain box there is a bar if any label within 10 mm is a length, and none starts in it or on its edge.
- A number is a label that's just a positive whole number, in ASCII digits of any length. Spaces around it and zeros before it are dropped, so `07` names pot `7`. A pot that has the same number in two places has one number. Pots with no name of their own are counted highest top first, then leftmost.
- A number belongs to the nearest pot or bar within 10 mm, in a straight line from its start to their boxes. On a tie, no pot gets it, and a bar never reads a pot's numbers. Each of several bars keeps its numbers from the pots, and so does what may be only part of a bar. A caption's box doesn't, and nor does a plain box that the numbers nearest to it leave without a length. Nor does a pot's own bar, so its numerals can leave the pot unnamed.
