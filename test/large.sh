#!/bin/sh
# Runs each command on a hemispherical bowl of a million points, across the plotter's whole range.
set -eu

awk 'BEGIN {
  steps = 500000; quarter = atan2(1, 0)
  print "IN;PU0,-8000100;PD0,100;PU8000000,0;PD8000080,0;"
  for (radius = 8000000; radius <= 8000080; radius += 80) {
    for (i = 0; i <= steps; i++) {
      x = radius * sin(quarter * i / steps); y = -radius * cos(quarter * i / steps)
      if (i > 0) printf "PD%.0f,%.0f;", x, y
      if (i % 10 == 0) printf "\nPU%.0f,%.0f;", x, y
    }
  }
  print "PU0,-8100000;PD0,-8100100,8000000,-8100100,8000000,-8100000;PU;"
}' > bowl.plt

# The radius is as long as the bar, so the bowl holds 2/3 pi liters.
"$PROGRAM" measure bowl.plt --bar-length 10cm > out
grep -q '^Rim width  *20.0 cm$' out
grep -q '^Capacity  *2094.4 mL$' out

# On the paper, the bar is 200 m long.
"$PROGRAM" measure bowl.plt --scale 1:100 > scaled
grep -q '^Rim width  *4000000.0 cm$' scaled

test "$("$PROGRAM" compare bowl.plt)" = 'Both readers found the same 100,003 strokes and 0 labels.'
test "$("$PROGRAM" classify bowl.plt | grep -c 'inner wall')" = 50000
"$PROGRAM" profile bowl.plt > wall.plt
test "$("$PROGRAM" compare wall.plt)" = 'Both readers found the same 1 stroke and 0 labels.'

# A mark that spans most of the inner wall changes nothing.
{ cat bowl.plt; echo 'PU2240000,-7680000;PD3000000,-3000000,7680000,-2240000;PU;'; } > marked.plt
"$PROGRAM" measure marked.plt --bar-length 10cm | diff out -

# Nor do 100,000 dots of stippling.
awk 'BEGIN {
  for (i = 1; i < 100000; i++) {
    radius = 8000020 + i * 7 % 40; angle = atan2(1, 0) * i / 100000
    printf "PU%.0f,%.0f;PD;\n", radius * sin(angle), -radius * cos(angle)
  }
}' | cat bowl.plt - > stippled.plt
"$PROGRAM" measure stippled.plt --bar-length 10cm | diff out -

# Ridge lines change nothing.
echo 'PU0,-4800000;PD6400000,-4800000;PU0,-6400000;PD4800000,-6400000;PU;' >> bowl.plt
"$PROGRAM" measure bowl.plt --bar-length 10cm | diff out -

# A small pot beside the bowl makes a plate.
small='PU-5000,-100;PD-5000,900;PU-5000,60;PD-4600,60,-4200,800,-4140,800,-4560,0,-5000,0;PU;'
echo "$small" >> bowl.plt
"$PROGRAM" measure bowl.plt --pot u2 --bar-length 10cm | diff out -

# A plate of 100,000 numbered bowls has a million points too.
awk 'BEGIN {
  for (n = 0; n < 100000; n++) {
    printf "PA;PU%d,%d;LB%d\003", n % 300 * 2000, int(n / 300) * 2000, n + 1
    printf "PU%d,%d;PR;PD0,1000;", n % 300 * 2000, int(n / 300) * 2000
    print "PU0,-840;PD400,0,400,740,60,0,-420,-800,-440,0;PU-860,800;PD1660,0;PU;"
  }
  print "PA;PU0,-450;PD0,-500,1000,-500,1000,-450;PU;"
}' > plate.plt

"$PROGRAM" catalog plate.plt --bar-length 10cm | sed 1d > rows
awk 'BEGIN { for (n = 1; n <= 100000; n++) print "plate.plt\t" n "\t16.0\t7.4\t867.9\t0.0\t" }' | cmp rows -
"$PROGRAM" catalog plate.plt --scale 1:4 | sed 1d | cmp rows -
test "$("$PROGRAM" classify plate.plt | grep -c 'rim line')" = 100000

# A title block with 100,000 drawn letters gets no row.
awk 'BEGIN {
  print "PU0,-2000;PD600000,-2000,600000,-9000,0,-9000,0,-2000;"
  for (n = 0; n < 100000; n++) {
    printf "PA;PU%d,%d;PR;PD40,120,40,-120;PU;", 100 + n % 4000 * 140, -8900 + int(n / 4000) * 250
  }
  print "PA;"
}' >> plate.plt

"$PROGRAM" catalog plate.plt --bar-length 10cm | sed 1d | cmp rows -

# A bar that's part of the last pot leaves them all without a scale.
echo 'PU198000,665950;PD198000,665900,198500,665900,198500,665950;PU;' >> plate.plt
test "$("$PROGRAM" catalog plate.plt --bar-length 10cm | grep -c 'no scale$')" = 100000
