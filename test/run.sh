#!/bin/sh
# Tests the output and exit codes of the built program, $PROGRAM. It runs in an empty folder.
set -eu

# Runs a command, saves what it prints in the files out and err, and checks its exit code.
expect_exit() {
  expected_code=$1
  shift
  code=0
  "$@" > out 2> err || code=$?
  if [ "$code" != "$expected_code" ]; then
    echo "$*: expected exit code $expected_code, but got $code: $(cat err)"
    exit 1
  fi
}

expect_text() {
  grep -qF -- "$2" "$1" || { echo "expected '$2' in $1, but got: $(cat "$1")"; exit 1; }
}

# The jar was drawn to hold 2,824 mL.
jar=$(dirname "$0")/../samples/jar.plt
expect_exit 0 "$PROGRAM" measure "$jar"
expect_text out 'Capacity         2827.3 mL'
mv out forward

# Each stroke is on its own line, between the first line and the last two.
{ sed -n '2,$p' "$jar" | sed '$d' | sed '$d' | sort -r; tail -n 2 "$jar"; } > reordered.plt
expect_exit 0 "$PROGRAM" measure reordered.plt
diff forward out

expect_exit 0 "$PROGRAM" compare "$jar"
expect_text out 'the same 81 strokes and 1 label'

expect_exit 0 "$PROGRAM" profile "$jar"
mv out wall.plt
expect_exit 0 "$PROGRAM" compare wall.plt
expect_text out 'the same 3 strokes and 0 labels'
expect_exit 1 "$PROGRAM" measure wall.plt

expect_exit 2 "$PROGRAM" compare missing
expect_text err 'no such file or folder'

# The sample plate has the same jar.
plate=$(dirname "$0")/../samples/plate.plt
expect_exit 0 "$PROGRAM" measure "$plate" --pot 1
diff forward out
expect_exit 0 "$PROGRAM" catalog "$plate"
test "$(cut -f 2,5 out | tr '\t\n' '= ')" = 'pot=capacity_ml 1=2827.3 2=983.7 3= u1=294.5 '
expect_exit 0 "$PROGRAM" compare "$plate"

# A name keeps its bytes, unless they would end its cell. A folder can't be read.
odd=$(printf 'a\tb\nc\r\223y.plt')
cp "$jar" "$odd"
mkdir folder
expect_exit 2 "$PROGRAM" catalog "$odd" folder gone/missing
expect_text err '"folder": '
expect_text err '"gone/missing": no such file or folder'
{
  printf 'a\\tb\\nc\\r\223y.plt\tu1\t11.5\t19.0\t2827.3\t743.0\t\n'
  printf '%s\t\t\t\t\t\tunreadable\n' folder gone/missing
} > rows
sed 1d out | cmp rows -

# Lost output outranks a missing file.
expect_exit 3 sh -c '"$PROGRAM" catalog "$1" missing > /dev/full' sh "$jar"

expect_exit 0 "$PROGRAM" --help
expect_text out usage
