#!/bin/sh
# Runs $PROGRAM on one row of 100,000 trees, each with a stretch and a spacing of its own. They're
# grubbed and planted afresh, the lines are copied forward, and then the row is retired.
set -eu

chart() {
  awk -v season="$1" -v year="$2" 'BEGIN {
    print "season " season "\nrow A spacing 4"
    for (tree = 0; tree < 100000; tree++) {
      print "grubbed " year " to " (tree + 1) * 2 "\nspacing 2"
      print "tree Gala on M9 planted " year
    }
  }' > "$1.chart"
}

chart 2011 2005
chart 2013 2012
chart 2014 2012
"$PROGRAM" ./*.chart > out
tr -s ' ' < out > squeezed
grep -qx 'A 199998 m Gala M9 2012 2 original Gala 2012' squeezed
[ "$(grep -c ' grubbed in 2012 Gala 2005$' squeezed)" = 100000 ]
grep -qx 'All varieties 100000 0' squeezed

printf 'season 2015\nrow A spacing 4\ngrubbed 2015\n' > 2015.chart
"$PROGRAM" ./*.chart > out
tr -s ' ' < out > squeezed
[ "$(grep -c ' grubbed in 2015 Gala 2012$' squeezed)" = 100000 ]
grep -qx 'All varieties 0 0' squeezed
