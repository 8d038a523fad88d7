#!/bin/sh
# Runs the built program, $PROGRAM, on far more than a farm's lifetime of samples.
set -eu

# 20 machines, each with 500 samples of 24 metals that wear steadily. Only the last sample rises.
awk 'BEGIN {
  for (metal = 1; metal <= 24; metal++) metals = metals " metal" metal
  print "oil plain"
  for (machine = 1; machine <= 20; machine++) {
    print "machine tractor " machine ": holds 30 of plain"
    print "watch" metals
    print "columns" metals
    for (month = 0; month < 500; month++) {
      date = sprintf("%d-%02d-01", 1980 + int(month / 12), month % 12 + 1)
      hours = month * 100
      if (month % 5 == 0) print date, hours, "change"
      print date, hours, "top-up 0.5"
      line = date " " hours " sample"
      for (metal = 1; metal <= 24; metal++) line = line " " (month == 499 ? 90 : month % 5 * 10)
      print line
    }
  }
}' > log

"$PROGRAM" --all log > out
test "$(grep -c ': NORMAL$' out)" = 9980
test "$(grep -c ': RESAMPLE$' out)" = 20
