#!/bin/sh
# Runs $PROGRAM on ten seasons of 100,000 trees, with a line for each tree. Every season, a tenth of
# the trees are regrafted. Each row has a check before every tenth tree.
set -eu

for season in 2011 2012 2013 2014 2015 2016 2017 2018 2019 2020; do
  awk -v season=$season 'BEGIN {
    print "season " season
    for (row = 1; row <= 200; row++) {
      print "row " row " spacing 0.9"
      for (tree = 0; tree < 500; tree++) {
        if (tree % 10 == 0) print "at " tree * 9 / 10
        year = 2011 + tree % 10
        if (year <= season) print "tree Fuji on M9 planted 2005 regrafted " year
        else print "tree Gala on M9 planted 2005"
      }
    }
  }' > $season.chart
done

"$PROGRAM" ./*.chart > out
tr -s ' ' < out > squeezed
grep -qx '200 449.1 m Fuji M9 2005 15 regrafted Gala 2005 > Fuji 2020' squeezed
grep -qx 'Fuji 100000 0' squeezed
grep -qx 'All varieties 100000 0' squeezed
