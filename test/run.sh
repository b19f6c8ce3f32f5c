#!/bin/sh
# Tests the output and exit codes of the built program, $PROGRAM. It runs in an empty folder.
set -eu
. "$(dirname "$0")/helpers.sh"

expect_exit 0 "$PROGRAM" --help
expect_text out usage

expect_exit 2 "$PROGRAM" --width 0
expect_text err '--width must be at least 1'

expect_exit 0 "$PROGRAM" --seed 7
mv out first
expect_exit 0 "$PROGRAM" --seed 7
diff first out

# Standard output is closed, so the report has nowhere to go.
expect_exit 1 sh -c '"$0" >&-' "$PROGRAM"
expect_text err 'the output is incomplete'

# A warning that has nowhere to go changes neither the report nor the exit code.
printf 'column,row,nitrogen,phosphorus,potassium\n1,1,1,,\n2,1,1,,\n3,1,9,,\n' > wild.csv
expect_exit 0 "$PROGRAM" --survey wild.csv
expect_text err 'column 3, row 1'
mv out first
expect_exit 0 sh -c '"$0" --survey wild.csv 2>&-' "$PROGRAM"
diff first out

# No machine has the memory for this field, so it's refused at once.
expect_exit 102 "$PROGRAM" --width 100000000 --height 100000000
expect_text err 'ran out of memory'

# A million cells of nearly pure speckle, which takes hundreds of thousands of merges.
expect_exit 0 "$PROGRAM" --width 1000 --height 1000 --classes 6 --min-area 500 \
  --nitrogen 5:45:1 --phosphorus 8:60:1 --potassium 80:300:1
awk '
  /^Zones: / { before = $2; after = $5 }
  /^$/ { in_table = 0 }
  in_table { zones++; total += $3; if ($3 < 500) undersized++ }
  /^Map  / { in_table = 1 }
  /^[0-9]+\. Zone / { merges++ }
  END { exit !(total == 1000000 && !undersized && zones == after && merges == before - after && merges > 100000) }
' out || { echo "the large field's report doesn't add up"; exit 1; }

# This is the checksum of the report that the first version printed for that field.
[ "$(cksum < out)" = "2642582373 98177150" ] || { echo "the large field's report has changed"; exit 1; }
