# Limits
These are the drawings that are known to get wrong figures, or to be refused though they're sound. Sizes are on the paper, and README.md explains the terms. Look at `profile` and `classify` before you publish a figure.

## Dashes and small sherds
- Hand-drawn dashes of over 8 mm count as surviving, and only their gaps are reconstructed. That's the whole stroke's length, even if it goes on over the rim or across the center line.
- A stroke of over 4 mm that starts right on a sherd counts as surviving, even if it was meant as a dash, unless it gets to the rim or the center line.
- A sherd of up to 8 mm at the rim or the center line is called reconstructed if its broken edge isn't drawn, stops short or passes for hatching. One between two gaps always is.
- A jagged broken edge that bends toward the rim can get a very small rim sherd left out, with the warning that strokes rise above the rim.
- A solid stroke that's near a dashed one, but not on the same points, may be reported as reconstructed. So may a rounded floor whose every segment is a stroke of its own.
- A surviving section may be called reconstructed if the other side is restored in dashes.

## Stippling and hatching
- Stippling is dots and flecks of up to 0.6 mm. Longer flecks are strokes like any other.
- Stippling can still change a pot whose wall is partly dotted, or has very short hand-drawn dashes. A dotted inner wall in a stippled pot gives way to a paddle mark over it, or to a ridge line at its edge.
- If the center line is shorter than an upright wall, a column of that wall's stippling may be taken for it.
- Hatching that runs nearly along the wall can be confused with its dashes. Level or upright hatching isn't recognized, which can get a pot refused. Nor is hatching that's one zigzag, which can also be followed as the wall.

## Paddle marks and cracks
- A crack that touches the inner wall at both ends is followed, so the capacity is too large. So are two broken edges that meet in the clay, and a stroke of hatching that isn't recognized as one.
- Two ticks for coil joins pass for a crack if they meet, or point at each other across a gap. So can one that points at a corner, and one at the floor's corner can get the pot refused.
- A line that runs beside the inner wall without touching it, such as a glaze line, is measured as the wall if it ends within 3 mm of the center line and the rim.
- A paddle mark can still be measured as the wall, or add to what's reconstructed, if it ends among dashes or at a joint, crosses a ridge line that's in pieces, arrives level with the rim, or is drawn in dashes of under 1 mm. The last table on this page says how often.
- A paddle mark is always measured as the wall if the wall under it isn't drawn, or meets the outer wall. So is one that stays within 0.3 mm of the wall.
- A paddle mark that rises above the rim and ends on it is measured to its top, like a high handle.
- On a pot with no floor, ornament that runs from the center line to the wall is taken for the floor. A curved line that ends on a dash can be, even where the real floor is drawn. A paddle mark beside a ridge line can get that taken for it too.
- Under a handle, a very slanted broken edge can be followed as if it were a crack.

## Ridge lines
A level line from the center line to the inner wall is a ridge line if the wall carries on below it, and the pot is measured as if it weren't there. Some drawings can't settle whether it does:
- A level line that ends just where the wall is broken, with no wall below it, is taken for the floor if the outer wall leads to a base and no other floor is drawn between them. So is one that turns up the wall without the pen being lifted, and one that ends at a joint with only a short, straight piece of wall below it, standing on another line.
- A broken edge at the floor's corner is taken for more wall if it runs beside the outer wall for more than about one and a half times the wall's thickness, stops well short of it, or ends where a base that's a stroke of its own meets its foot ring. That pot is refused. Drawing the floor and the wall above it as one stroke gets it measured.
- A stand that's open at both ends is refused, even with a ridge line at its waist and a line along its foot. It's still measured if the wall below the waist is under two and a half times as long as it's thick, or is a stroke of its own that tapers sharply, since that looks like a crack in a base. A thick base whose broken edge is drawn like a stand's wall is refused.
- A ridge line that's in pieces can be confused with a wall that's nearly level and in pieces too, if it's shaky or within a pen's width of the floor.

The level lines are taken off the drawing, and put back from the lowest up until there's a floor, so ridge lines are never traced. That stops after five lines, and passes over a floor that's ruled on through the wall. The floor is then looked for with every line in place, where ridge lines can still get a pot refused or be taken for its floor.

## Rims
- A base that has lost its rim, a cup with a high handle and a sherd under a wavy line still get figures. So does a base whose rim is drawn on a separate piece of center line. They only get the warning that no rim line was found, as does a whole pot that's drawn without one.
- They get no warning if any level stroke is in the mouth at the height that was taken for the rim, such as a line along the break or one short brush mark.
- A rim line that's one stroke with the outline isn't found, so a whole pot gets the warning.
- A lamp whose inner cup rises above its rim gets the cup's figures, with only that warning.
- A flat lip is counted in the rim width if it isn't dead level and its corner is rounded off or faint, as when the slope doesn't halve there. On a dish that's under 2 mm deep on the paper, the top of a smooth curve can pass for a lip.

## Lids
- A lid is measured as a cup if its knob's hollow is at least half as wide as the lid, or if it hangs no more than 1 mm below the middle of its underside.
- A lid or a bowl that rests in a jar's mouth may be measured in place of the jar.

## Scale
- A note that's the only length near a bar is taken for its label. One at the right end that disagrees with the label leaves the bar without a length, and so does the bar's own last label but one, if that's a length and starts as near the end. Give those `--bar-length` or `--scale`.
- A bar of separate blocks, with no line joining them, has its last block taken for the whole bar. A low box around a bar is measured as the bar if the length is written outside it.
- A labeled dimension line overrules a bar that has no length, even with `--bar-length`.
- A caption's box of up to 5 mm high passes for a bar if it has a division or a tick, or a ruled letter that touches it. So does a plain one with no label inside it and a length written within 10 mm.
- Ornament outside the pot passes for a bar if it's all level and upright lines, with a tick at each end.
- A bar may run past its last label by up to a quarter of its width, and is then given that label's length.

## Sound drawings that are refused
- A pot is refused if the pen goes back along each dash, or its dashes are made bold by a second line. It may be if the sheet is turned by even half a degree, or if a flat floor ends at a slanted broken edge and goes on in dashes.
- A pot whose wall is under 0.7 mm thick may be refused if its every segment is a stroke of its own.
- Two sherds that are both closed by broken edges, with nothing drawn between them, can be refused even if they're under 3 mm apart.

## Center lines
- With no center line, an upright wall may be taken for it. Of several pots on a sheet that isn't taken for a plate, one may be measured without a word about the others.

## Plates
Check that the table has as many rows as the plate has pots.
- Pots whose boxes are 3 mm apart or less are taken for one, and so are pots that a line or a caption links. They get one row, which may have one pot's figures with no word of the others.
- It takes two pots with center lines of at least half their height to make a plate. Otherwise the sheet is one pot, and has one row. So is a sheet with a double frame, or with a title block or a dividing line on its frame.
- A pot under 10 mm wide gets no row. Nor does one that can't be measured, and has nothing but level and upright lines and what passes for lettering. That may be a tiny sherd that doesn't touch its rim line, or a larger one whose slants and curves are all in short strokes or hand-drawn dashes.
- Anything else that's 10 mm wide and has a slant or a curve gets a row, and may take a number. That includes a view from above, letters over 5 mm high or wide, a word that's written in one stroke, and a letter that touches its bar, its underline or its title block.
- Lettering that can be measured by chance is a pot, and gets figures. That happened to up to 3 in 1,000 generated captions and title blocks, depending on their letters.
- A part of a pot that's over 3 mm from the box around the rest is taken separately. So a base may be measured without its rim sherd, with only the note `no rim line`.
- A bar gives no scale if it's within 3 mm of a pot's box, or of slanted or curved strokes that aren't lettering. With several bars, no pot has a scale. One that's part of a measured pot counts among them, and so does ornament beside that pot that passes for a bar.
- A bar whose drawn numerals are over 5 mm, or touch it, is taken for a pot, and its middle tick may pass for a center line. A sheet with one real pot is then a plate, with no scale.
- Every pot gets the one bar's scale, even if its caption gives another, or a second bar has slanted lines and is taken for a pot. A pot's own bar can be missed too, if it overlaps the box around the pot's walls, has slanted or curved lines, or is a plain box whose length is only drawn.
- Only a label that's a bare number names a pot, so `3a`, `No. 3` and drawn numerals don't. A bar's numeral names a pot if it starts nearer to that pot, and a pot's number that starts nearer to the bar can leave it without a length.

## Time and memory
- A file of a million points is measured in 2 to 3 seconds, with about 650 MB of memory, with or without ridge lines. With paddle marks on its wall or stippling in its clay, that's up to 7 seconds and 800 MB.
- A drawing that has no floor is traced again for each of its lowest five level lines, so refusing one of that size can take 15 seconds.
- A scanned rubbing of over 100,000 short level strokes takes more than a minute.
- A plate of 100,000 pots, with a million points, is cataloged in under 2 seconds, with about 200 MB of memory. A pot that has a low stroke with a tick is looked at twice, which about doubles its time.
- Looking for pots adds little to a sheet with one, unless it has a great many strokes. A million stray dots add about a second.

## How often it goes wrong
These trials used generated drawings, and the rules are numbered as in NOTES.md.

Stippling moved the capacity of none of 2,000 whole pots by 0.01%, and none of 10,000 open stands was measured. Stippling moved the figures by 0.5% or got a refusal in 4% of pots with hand-drawn dashes, and hatching did in 3% of those with open breaks. Those runs leave out pots whose coil joins misled by themselves.

Rule 7 doesn't hold for every drawing. The tests use fixed samples, in which ridge lines change nothing at all. This is a longer run, on other samples from the same generators:

| Drawings | Tried | Other figures | Refused, or for another reason | No floor, but got a capacity |
|-|-:|-:|-:|-:|
| Shallow dishes, with ridge lines within 1 mm of each other, from just over a pen's width above the floor | 10,000 | 0 | 0 | |
| The same, from right against the floor | 10,000 | 3 | 0 | |
| The same, with shaky ridge lines | 10,000 | 75 | 3 | |
| Shallow sherds | 10,000 | | 0 | 1 |
| Hatched pots and sherds, half of them shaky | 10,000 | 0 | 0 | 0 |
| Straight-sided pots and sherds | 30,000 | 0 | 0 | 1 |
| The same, with shaky ridge lines | 10,000 | 30 | 1 | 2 |

Of the 108 that got other figures, 21 were off by more than 0.5% of the capacity. Ridge lines also changed how some other stroke was classified in 77 of the hatched drawings.

Rule 10 doesn't hold for every drawing either. These pots had one to four paddle marks each, which could cross, and were solid, dashed or in pieces. A figure counts as wrong if the capacity, or its reconstructed part, moved by 0.5% of the capacity or more.

| Drawings | Tried | The same figures | Moved by less | Refused | Wrong |
|-|-:|-:|-:|-:|-:|
| Straight-sided pots | 3,000 | 2,988 | 7 | 1 | 4 |
| Shallow dishes | 3,000 | 2,995 | 1 | 1 | 3 |
| Hatched pots, half of them shaky | 3,000 | 2,947 | 34 | 11 | 8 |
| Straight-sided pots with gaps in the wall | 3,000 | 2,883 | 54 | 46 | 17 |
| Shallow dishes with gaps | 3,000 | 2,914 | 32 | 47 | 7 |
| Hatched pots with gaps | 3,000 | 2,898 | 32 | 48 | 22 |

Where crowded ridge lines crossed the paddle marks on a shallow dish, about 2% of the figures were wrong. About 2% of straight-sided pots with no floor got a capacity once they had both paddle marks and ridge lines.
