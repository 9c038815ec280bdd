#!/bin/sh
# Runs $PROGRAM on 100,000 rows of one tree. Each takes the next row's name, the notes are copied
# forward, and then every note in a chart is refused, for each of three reasons.
set -eu

# Row N's tree is of variety VN. It's charted as N + $2, with a note of year $3 from N + $4.
chart() {
  awk -v season="$1" -v to="$2" -v year="$3" -v from="$4" 'BEGIN {
    print "season " season
    for (row = 0; row < 100000; row++) {
      print "row " row + to " spacing 4 renamed " year " from " row + from
      print "tree V" row " on M9 planted 2005"
    }
  }' > "$1.chart"
}

chart 2011 0 2011 0
chart 2012 1 2012 0
chart 2013 1 2012 0
"$PROGRAM" ./*.chart > out
tr -s ' ' < out > squeezed
[ "$(awk '$3 == "m" && $4 == "V" (NR - 3) && $1 == NR - 2' squeezed | wc -l)" -eq 100000 ]
grep -qx 'All varieties 100000 0' squeezed

# Every row of the last chart gets an error with these words.
refused() {
  code=0
  "$PROGRAM" ./*.chart > out 2> err || code=$?
  [ "$code" = 2 ]
  [ ! -s out ]
  [ "$(grep -c "$1" err)" = 100000 ]
}

chart 2014 1 2014 200000
refused 'no row goes by'

chart 2014 1 2013 0
refused 'Drop the note'

sed 's/renamed.*/added 2014/' 2014.chart > added
mv added 2014.chart
refused "can't have been added"
