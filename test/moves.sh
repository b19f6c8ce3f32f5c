#!/bin/sh
# Makes many moves in a large field with the built program, $PROGRAM. It runs in an empty folder.
set -eu
. "$(dirname "$0")/helpers.sh"

# A million cells, whose left half is zone 1 and whose right half is zone 2.
awk 'BEGIN {
  print "column,row,nitrogen,phosphorus,potassium"
  for (y = 1; y <= 1000; y++) for (x = 1; x <= 1000; x++) print x "," y "," (x <= 500 ? 10 : 40) ",,"
}' > survey.csv

# Five whole columns go to zone 2. If each move searched all of its zone, this would take minutes.
moves=$(awk 'BEGIN { for (x = 500; x > 495; x--) for (y = 1; y <= 1000; y++) print "--move", x "," y ":2" }')
expect_exit 0 timeout 120 "$PROGRAM" --survey survey.csv --csv $moves
awk -F , '
  NR > 1 && ($3 != ($1 <= 495 ? 1 : 2) || $5 != ($1 <= 500 ? 10 : 40)) { bad++ }
  END { exit bad > 0 || NR != 1000001 }
' out || { echo "the export doesn't show the moves"; exit 1; }

# A strip is cut across zone 1, and only its last cell would split the zone.
moves=$(awk 'BEGIN { for (x = 500; x > 0; x--) print "--move", x ",500:2" }')
expect_refusal timeout 120 "$PROGRAM" --survey survey.csv $moves
expect_text err '--move 1,500:2 is refused: it would split zone 1'
