#!/bin/sh
# Runs large surveys through the built program, $PROGRAM. It runs in an empty folder.
set -eu
. "$(dirname "$0")/helpers.sh"

# Writes a square survey from the bottom right up. Its side is $1, it lists the cells for which the
# awk condition $2 holds, and it has levels from 10 to 60 in those for which $3 does.
write_survey() {
  awk "BEGIN {
    print \"column,row,nitrogen,phosphorus,potassium\"
    for (y = $1; y > 0; y--) for (x = $1; x > 0; x--) if ($2) {
      if ($3) printf \"%d,%d,%.2f,%.2f,%.2f\n\", x, y, 10 + 50 * rand(), 10 + x / 40, 10 + y / 40
      else printf \"%d,%d,,,\n\", x, y
    }
  }" > survey.csv
}

# The export has each listed cell once, in reading order and in a zone that's large enough. Measured
# levels are as they were, and filled ones are in their range.
expect_export() {
  write_survey "$2" "$3" "$4"
  echo "trying: $1"
  expect_exit 0 timeout 120 "$PROGRAM" --survey survey.csv --csv
  tail -n +2 survey.csv | tac > listed
  tail -n +2 out | paste -d , listed - | awk -F , '
    NF != 12 || $1 != $6 || $2 != $7 { bad++ }
    $3 != "" && ($3 != $10 || $4 != $11 || $5 != $12) { bad++ }
    { area[$8]++; for (at = 10; at <= 12; at++) if ($at < 10 || $at > 60) bad++ }
    END { for (zone in area) if (area[zone] < 25) bad++; exit bad > 0 || NR < 1000000 }
  ' || { echo "$1: the export doesn't match the survey"; exit 1; }
}

expect_export 'half measured' 1000 1 'rand() < 0.5'

# Each blank is far from the samples, and nearly as far from thousands of them as from the nearest.
expect_export 'an arc of samples' 2000 \
  'x * x + y * y < 800 * 800 || (x * x + y * y > 1830 * 1830 && x * x + y * y < 2000 * 2000)' \
  'x * x + y * y > 1000 * 1000'

# The largest survey that there can be, with five cells measured.
write_survey 2000 1 'x % 400 == 0 && y == x * 3 % 2000 + 1'
expect_exit 0 timeout 120 "$PROGRAM" --survey survey.csv
head -n 2 out > top
diff - top <<END
Field: 2000 x 2000, 4,000,000 cells
Measured cells: nitrogen 5, phosphorus 5, potassium 5
END

# A refusal names every small piece, however many there are.
write_survey 400 '(x + y) % 2' 1
expect_refusal "$PROGRAM" --survey survey.csv
[ "$(grep -c 'has 1 cell$' err)" = 80000 ] \
  || { echo "the checkerboard wasn't refused in full"; exit 1; }

# Every cell of a large survey has a note over two lines, and each gets its warning.
awk 'BEGIN {
  print "column,row,nitrogen,phosphorus,potassium,notes"
  for (y = 1; y <= 1000; y++) for (x = 1; x <= 1000; x++) print x "," y "," x ",,,\"wet\nclay\""
}' > survey.csv
expect_exit 0 timeout 120 "$PROGRAM" --survey survey.csv
awk '!index($0, "lines " 2 * NR " to " 2 * NR + 1 ",") { bad++ } END { exit bad > 0 || NR != 1000000 }' err \
  || { echo "the long notes weren't each warned of"; exit 1; }
