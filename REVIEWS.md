# Reviews

## 2027-01-09, at db768ff
Five bugs. The first four give wrong figures with no warning.

**Tried.** About 30,000 generated pots of eight shapes, checked against their true capacities, with hatched, filled and stippled sections, both kinds of dashes, ridge lines, ornament, handles and feet, on either side. Then bars and their labels, plates, the edges of `--scale`, a sheet plotted twice, one pot inside another, every cut of samples/jar.plt, a link, and `profile` piped back in. `--scale` did as the ticket says. There was no panic on 60,000 scribbled drawings, the readers agreed on 5,000 random files, and dense drawings of up to 100,000 strokes took 3 seconds at most.

### Bugs
Each file is this center line, rim line and bar, followed by the bug's own lines. Run it with `tmp/main measure FILE --scale 1:4`.

    PU0,-100;PD0,900;PU-860,800;PD800,800;PU0,-450;PD0,-500,1000,-500,1000,-450;

**1. A hand-drawn dash that reaches the rim or the center line is reported as surviving.** The top of this pot is lost, and each face of its wall is two dashes of 6 mm.

    PU0,60;PD800,60,800,200,860,200,860,0,0,0;
    PU800,260;PD800,500;PU860,260;PD860,500;PU800,560;PD830,800;PU860,560;PD830,800;

- Right: 281.5 mL surviving and 1224.7 mL reconstructed, with the rim width and the depth marked `(reconstructed)`. That's rule 4, and README.md only excepts dashes of over 8 mm.
- Got: 782.4 mL surviving and 723.8 mL reconstructed, with neither marked, and no note in the catalog.

This rim sherd's whole base is dashed, and its depth isn't marked either. Its first dash, of 6 mm, counts as surviving.

    PU0,60;PD230,120;PU280,150;PD450,300;PU0,0;PD240,60;PU300,90;PD480,250;
    PU490,350;PD800,800,860,800,530,310,490,350;

With dashes of 1.5 to 7 mm, that happened to 80 of 200 pots with a lost rim, and 46 of 200 with a lost base. NOTES.md has a limit of 4 mm for a stroke "between a gap and a longer stroke", but none of these adjoins a longer piece of wall.

**2. A curved line across the hollow is taken for the floor, though the real floor is drawn.** Here it's the last line, which rises by 0.6 mm and ends on the tip of a dash.

    PU0,60;PD800,60,800,200,860,200,860,0,0,0;PU800,620;PD800,800,860,800,860,620,800,620;
    PU800,260;PD800,380;PU800,440;PD800,560;PU860,260;PD860,380;PU860,440;PD860,560;
    PU0,235;PD400,242,800,260;

- Right: 7.4 cm deep and 1487.9 mL, as it gets without that line, or with a level one. The wall carries on below it to a solid floor. README.md says that ornament is taken for the floor only "on a pot with no floor".
- Got: 5.7 cm deep and 1108.0 mL.

Of 600 pots with hand-drawn dashes and two wavy lines inside, 40 were wrong by over 3%, and some by more than half.

**3. Dots in the clay are measured as a dashed inner wall.** This pot is whole and solid. Its section has four dots of stippling, and two short ticks that go into the clay from the inner wall, as coil joins do.

    PU0,60;PD800,60,800,800,880,800,880,0,0,0;PU800,160;PD830,200;PU800,660;PD830,620;
    PU830,240;PD;PU830,340;PD;PU830,440;PD;PU830,540;PD;

- Right: 1487.9 mL, all surviving, as it gets without the dots or without the ticks. Its inner wall is one unbroken stroke, and no crack is drawn between the ticks.
- Got: 1558.5 mL, of which 1075.9 mL is reconstructed.

Of 600 whole pots with a stippled section and three such ticks, 139 were wrong by over 3%, and 70 more were called partly reconstructed.

**4. A surviving section is called reconstructed if the other side is restored in dashes.** The left side is solid, and the right side is its dashed mirror image.

    PU0,60;PD-400,60,-800,800,-860,800,-440,0,0,0;
    PU;LT2;PU0,60;PD400,60,800,800,860,800,440,0,0,0;

- Right: 867.9 mL, all surviving, as it gets with the two sides swapped. README.md says that the section may be on either side.
- Got: 0.0 mL surviving and 867.9 mL reconstructed, with the rim width and the depth marked. Hatching the solid side doesn't help.

With a solid outline and a dashed inner wall on the far side, that happened to 98 of 200 whole pots.

**5. A pot is refused if its flat floor ends at a slanted broken edge, and goes on in dashes.**

    PU0,60;PD400,60;PU0,0;PD430,0;PU400,60;PD430,0;
    PU460,60;PD600,60;PU490,0;PD620,0;PU660,60;PD800,60,800,800,860,800,860,0,680,0,660,60;

- Right: 1487.9 mL, with the depth marked `(reconstructed)`. It gets that without the edge, with an upright edge, or with the floor, edge and base as one stroke. The edge runs straight to the outside of the clay, which NOTES.md calls a broken edge, and every gap is 1.5 mm.
- Got: exit code 1, and "no section was found whose walls run from the center line to the rim and back".

Of 200 pots with hand-drawn dashes between two sherds, 25 were refused, all of them shallow dishes.

### For the owner to decide
README.md or NOTES.md names each of these gaps, and you've accepted some before. I saw each one, and only the last gives a note or a refusal.
- **A dimension line overrules the real bar.** With a line labeled `16cm` across the mouth, and a bar with no label, `--bar-length 10cm` goes to the dimension line: 211.9 mL for 867.9. Ornament with a tick at each end passes for a bar too.
- **One bar serves pots of another scale.** That's so if a pot's caption says `S=1/8`, if its own bar is a plain box with no label, or if a second bar has slanted lines in it, and so is taken for a refused pot. At 1:8 for 1:4, the capacity is an eighth of the truth.
- **A bar that runs a fifth past its last label** gives 502.3 mL for 867.9.
- **Pots that are under 3 mm apart share a row,** which has just one pot's figures.
- **Hatching that's drawn as one zigzag** was followed as the wall, or otherwise put the capacity out by over 3%, in 14 of 200 pots. Another 87 were refused.
- **A crack that touches the inner wall at both ends** gives 897.3 mL for 867.9.
- **Things that aren't whole pots get figures:** a rim sherd with wavy lines inside (479.2 mL), a wall that's broken at a ridge line (573.4 mL), a base with a level line along its break (294.5 mL), and a lid with a wide knob (56.8 mL).
- **Hand-drawn dashes of over 8 mm** count as surviving.
- **`--scale` gives no scale to a plain box whose length is only drawn,** which is the open question in NOTES.md. The row says `no scale`.
