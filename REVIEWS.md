# Reviews

## 2027-01-09, at 5d43ecf
Eight more bugs. The first five mislead with no warning. The code is the same as in the review below, so its bugs are still open, and I didn't repeat them.

**Tried.** About 12,000 generated drawings, checked against their true sizes. I varied how a pot is plotted: a stroke for each segment, bold or retraced lines, lines joined without lifting the pen, full sections, thin and thick walls, level and upright hatching, and a sheet that's slightly turned. Then other kinds of vessel (open stands, steamers, flanged dishes, lamps and lids that rest on their pots), labels near a bar, scanned rubbings, and odd arguments. Nothing panicked. Full sections, closed outlines, cross-hatching, ground lines and dash-dot center lines all gave the right figures.

### Bugs
Each file is this center line and bar, followed by the bug's own lines. Run it with `tmp/main measure FILE --scale 1:4`, except for bug 1.

    PU0,-100;PD0,900;PU0,-450;PD0,-500,1000,-500,1000,-450;

**1. A length that's written near a bar overrules the bar's own label.** The bar is labeled `0` and `10cm` at its ends. The last line is a note of the pot's width, 7.5 mm past the bar's end and 8.75 mm above it. Write the byte 3 for `^C`, and run it without `--scale`.

    PU-860,800;PD800,800;PU0,60;PD400,60,800,800,860,800,440,0,0,0;
    PU0,-400;LB0^CPU950,-400;LB10cm^C
    PU1300,-100;LB16cm^C

- Right: 867.9 mL, as it gets without the note, or else no scale. NOTES.md says that the labels run to "a length at the right end", and that a bar's length is never guessed.
- Got: 3555.0 mL, "from a bar of 16 cm as labeled". On a plate, every pot gets that scale, and the catalog has no note.

**2. A stand that's open at both ends gets a capacity from the ridge line at its waist.** Its section is one closed stroke that never reaches the center line. The other lines are its rim line, the line along its foot, and the ridge line.

    PU700,0;PD300,400,800,800,860,800,380,400,760,0,700,0;
    PU-860,800;PD800,800;PU-760,0;PD700,0;PU0,400;PD300,400;

- Right: a refusal, by rule 7, as it gets without the ridge line. README.md's exception is for "a joint with only a short, straight piece of wall below it", but here the same stroke carries on for 14 mm.
- Got: 4.0 cm deep and 406.3 mL, all surviving.

That happened to 40 of 200 angular stands with a line along the foot, and to 10 of 200 curved ones.

**3. A lid that rests in a jar's mouth is measured in place of the jar.** The first line is the jar, which holds 1487.9 mL alone.

    PU-860,800;PD800,800;PU0,60;PD800,60,800,800,860,800,860,0,0,0;
    PU0,640;PD600,640,780,840,900,840,900,800,800,800,620,600,0,600;PU-900,840;PD780,840;

- Right: a refusal, as it gets with the lid 0.5 mm higher. NOTES.md says that where one vessel is above another on the same center line, neither is measured.
- Got: 2.0 cm deep and 300.8 mL. `classify` calls the whole jar the outer wall.

A bowl that's set in the jar's mouth did the same. It depends on how the two touch, and happened to 3 of 200 generated pots with such a lid.

**4. A shallow dish's flat lip is counted in its rim width, if it rises at all.** This lip rises outward by 0.025 mm.

    PU-1300,260;PD1000,260;PU0,60;PD300,60,1000,260,1300,261,1300,200,1010,200,310,0,0,0;

- Right: 20.0 cm wide and 291.1 mL, as it gets with 260 for 261. NOTES.md says that the rim is "the inner edge of a flat lip, which may rise outward by up to 0.3 mm".
- Got: 26.0 cm wide and 295.3 mL. With a rise of 0.3 mm, it's 341.3 mL.

That happened to all of 200 such dishes whose walls rise by less than 1 in 3. An upright pot whose lip is 1.5 mm wide and rises by 0.2 mm also gets 17.2 cm for 16.0.

**5. One brush mark takes away the only warning that a base has lost its rim.** The mark is the second stroke. It's 1 mm long, on the far side, just below the height of the break.

    PU0,60;PD400,60,600,400,660,400,440,0,0,0;PU-300,392;PD-260,392;

- Right: the warning that no rim line was found, as it gets without the mark. NOTES.md says that the rim line is a level stroke "across the mouth", which is 30 mm wide here.
- Got: a rim of 12.0 cm and 270.6 mL, as if the pot were whole. `classify` calls the mark the rim line.

Of 177 bases that got figures, 34 lost the warning once they had 60 short brush marks. So did 38 of 96 whose sections were filled with level lines.

**6. A scanned rubbing on the far side takes over a minute.** It covers 60 by 80 mm, in rows of short level strokes that are 0.1 mm apart. That's 137,600 strokes and 3.6 MB.

    PU0,900;PD0,4100;PU-3060,4000;PD3000,4000;PU0,60;PD3000,60,3000,4000,3060,4000,3060,0,0,0;

Add the rubbing with this command:

    awk 'BEGIN { for (y = 500; y < 3700; y += 4) for (x = -2600; x < -200; x += 14)
      printf "PU%d,%d;PD%d,%d;\n", x + y * y % 5, y, x + 8 + y % 3, y }' >> FILE

- Right: a few seconds. README.md gives 2 to 6 for a million points, and this has 275,000. With every other row left out, it takes 4.
- Got: the right figures, after 72 seconds on one run and 92 on another.

**7. A solid, rounded floor is called reconstructed if each segment is a stroke of its own.** Every stroke here starts exactly where the last one ended.

    PU-860,800;PD800,800;PU0,60;PD20,64;PU20,64;PD60,66;PU60,66;PD100,76;
    PU100,76;PD800,800,860,800,100,10,0,0;

- Right: 553.7 mL, all surviving, as it gets when they're one stroke. Nothing is dashed, and there's no gap.
- Got: the same capacity, but the depth is marked `(reconstructed)`, and a reconstructed part is listed. `classify` calls one piece of the floor unknown.

That happened to 9 of 150 whole pots that were plotted this way. Of 150 with walls under 0.7 mm thick, 16 were refused, though none was when its strokes were left whole.

**8. A pot is refused if the pen goes along each dash and back before it's lifted.** Here that's the two dashes of the inner wall, on the last line.

    PU-860,800;PD800,800;PU0,60;PD800,60,800,200,860,200,860,0,0,0;
    PU800,620;PD800,800,860,800,860,620,800,620;PU860,260;PD860,380;PU860,440;PD860,560;
    PU800,260;PD800,380,800,260;PU800,440;PD800,560,800,440;

- Right: 1487.9 mL, of which 844.5 mL is reconstructed, as it gets when each is drawn once. The ink is the same, and every gap is 1.5 mm.
- Got: exit code 1, and "the wall can only be joined to well below the top of the pot".

All of 150 dashed pots were refused when their walls were retraced, and so were all of 150 whose walls were made bold by a second line alongside.

### For the owner to decide
README.md or NOTES.md allows each of these, and the review below doesn't list them. The first two give no warning.
- **A bar of separate blocks, with no line joining them,** has its last block taken for the whole bar. Two blocks labeled `0` and `15cm` give 23433.8 mL for 867.9, even with `--bar-length 15cm`.
- **A low box around the bar** is measured as the bar if the length is written outside it: 211.9 mL for 867.9.
- **A lamp whose inner cup rises above its rim** gets the cup's 95.5 mL, and only the note `no rim line`.
- **A line that runs beside the inner wall without touching it,** as a glaze line may, is measured as the wall if its ends are within 3 mm of the center line and the rim. In 4 of 150 pots, that took about a tenth off the capacity, and marked the rim as reconstructed.
- **Level hatching isn't recognized as hatching.** It got 23 of 150 whole pots refused, and upright hatching 14.
- **A sheet that was turned by up to 0.6 degrees** got 38 of 150 pots refused.
- **A rim line that's drawn in one stroke with the outline** isn't found, so a whole pot gets the warning.

## 2027-01-09, at db768ff
Five bugs. The first four give wrong figures with no warning.

**Tried.** About 30,000 generated pots of eight shapes, checked against their true capacities, with hatched, filled and stippled sections, both kinds of dashes, ridge lines, ornament, handles and feet, on either side. Then bars and their labels, plates, the edges of `--scale`, a sheet plotted twice, one pot inside another, every cut of samples/jar.plt, a link, and `profile` piped back in. `--scale` did as the ticket says. There was no panic on 60,000 scribbled drawings, the readers agreed on 5,000 random files, and dense drawings of up to 100,000 strokes took 3 seconds at most.

### Bugs
Each file is this center line, rim line and bar, followed by the bug's own lines. Run it with `tmp/main measure FILE --scale 1:4`.

    PU0,-100;PD0,900;PU-860,800;PD800,800;PU0,-450;PD0,-500,1000,-500,1000,-450;

**1. A hand-drawn dash that reaches the rim or the center line is reported as surviving.** The top of this pot is lost, and each face of its wall is two dashes of 6 mm.

    PU0,60;PD800,60,800,200,860,200,860,0,0,0;
    PU800,260;PD800,500;PU860,260;PD860,500;PU800,560;PD830,800;PU860,560;PD830,800;

- Right: 281.5 mL surviving and 1224.7 mL reconstructed, with the rim width and the depth marked `(reconstructed)`. That's rule 4, and README.md only excepts dashes of over 8 mm.
- Got: 782.4 mL surviving and 723.8 mL reconstructed, with neither marked, and no note in the catalog.

This rim sherd's whole base is dashed, and its depth isn't marked either. Its first dash, of 6 mm, counts as surviving.

    PU0,60;PD230,120;PU280,150;PD450,300;PU0,0;PD240,60;PU300,90;PD480,250;
    PU490,350;PD800,800,860,800,530,310,490,350;

With dashes of 1.5 to 7 mm, that happened to 80 of 200 pots with a lost rim, and 46 of 200 with a lost base. NOTES.md has a limit of 4 mm for a stroke "between a gap and a longer stroke", but none of these adjoins a longer piece of wall.

**2. A curved line across the hollow is taken for the floor, though the real floor is drawn.** Here it's the last line, which rises by 0.6 mm and ends on the tip of a dash.

    PU0,60;PD800,60,800,200,860,200,860,0,0,0;PU800,620;PD800,800,860,800,860,620,800,620;
    PU800,260;PD800,380;PU800,440;PD800,560;PU860,260;PD860,380;PU860,440;PD860,560;
    PU0,235;PD400,242,800,260;

- Right: 7.4 cm deep and 1487.9 mL, as it gets without that line, or with a level one. The wall carries on below it to a solid floor. README.md says that ornament is taken for the floor only "on a pot with no floor".
- Got: 5.7 cm deep and 1108.0 mL.

Of 600 pots with hand-drawn dashes and two wavy lines inside, 40 were wrong by over 3%, and some by more than half.

**3. Dots in the clay are measured as a dashed inner wall.** This pot is whole and solid. Its section has four dots of stippling, and two short ticks that go into the clay from the inner wall, as coil joins do.

    PU0,60;PD800,60,800,800,880,800,880,0,0,0;PU800,160;PD830,200;PU800,660;PD830,620;
    PU830,240;PD;PU830,340;PD;PU830,440;PD;PU830,540;PD;

- Right: 1487.9 mL, all surviving, as it gets without the dots or without the ticks. Its inner wall is one unbroken stroke, and no crack is drawn between the ticks.
- Got: 1558.5 mL, of which 1075.9 mL is reconstructed.

Of 600 whole pots with a stippled section and three such ticks, 139 were wrong by over 3%, and 70 more were called partly reconstructed.

**4. A surviving section is called reconstructed if the other side is restored in dashes.** The left side is solid, and the right side is its dashed mirror image.

    PU0,60;PD-400,60,-800,800,-860,800,-440,0,0,0;
    PU;LT2;PU0,60;PD400,60,800,800,860,800,440,0,0,0;

- Right: 867.9 mL, all surviving, as it gets with the two sides swapped. README.md says that the section may be on either side.
- Got: 0.0 mL surviving and 867.9 mL reconstructed, with the rim width and the depth marked. Hatching the solid side doesn't help.

With a solid outline and a dashed inner wall on the far side, that happened to 98 of 200 whole pots.

**5. A pot is refused if its flat floor ends at a slanted broken edge, and goes on in dashes.**

    PU0,60;PD400,60;PU0,0;PD430,0;PU400,60;PD430,0;
    PU460,60;PD600,60;PU490,0;PD620,0;PU660,60;PD800,60,800,800,860,800,860,0,680,0,660,60;

- Right: 1487.9 mL, with the depth marked `(reconstructed)`. It gets that without the edge, with an upright edge, or with the floor, edge and base as one stroke. The edge runs straight to the outside of the clay, which NOTES.md calls a broken edge, and every gap is 1.5 mm.
- Got: exit code 1, and "no section was found whose walls run from the center line to the rim and back".

Of 200 pots with hand-drawn dashes between two sherds, 25 were refused, all of them shallow dishes.

### For the owner to decide
README.md or NOTES.md names each of these gaps, and you've accepted some before. I saw each one, and only the last gives a note or a refusal.
- **A dimension line overrules the real bar.** With a line labeled `16cm` across the mouth, and a bar with no label, `--bar-length 10cm` goes to the dimension line: 211.9 mL for 867.9. Ornament with a tick at each end passes for a bar too.
- **One bar serves pots of another scale.** That's so if a pot's caption says `S=1/8`, if its own bar is a plain box with no label, or if a second bar has slanted lines in it, and so is taken for a refused pot. At 1:8 for 1:4, the capacity is an eighth of the truth.
- **A bar that runs a fifth past its last label** gives 502.3 mL for 867.9.
- **Pots that are under 3 mm apart share a row,** which has just one pot's figures.
- **Hatching that's drawn as one zigzag** was followed as the wall, or otherwise put the capacity out by over 3%, in 14 of 200 pots. Another 87 were refused.
- **A crack that touches the inner wall at both ends** gives 897.3 mL for 867.9.
- **Things that aren't whole pots get figures:** a rim sherd with wavy lines inside (479.2 mL), a wall that's broken at a ridge line (573.4 mL), a base with a level line along its break (294.5 mL), and a lid with a wide knob (56.8 mL).
- **Hand-drawn dashes of over 8 mm** count as surviving.
- **`--scale` gives no scale to a plain box whose length is only drawn,** which is the open question in NOTES.md. The row says `no scale`.
