#!/bin/sh
# Rows of 0 people have to cost the built program little more than reading them.
set -e

# Sets `limit` to a generous multiple of the time that this run takes, on whatever machine this is.
set_limit() {
  start=$(date +%s)
  "$PROGRAM" "$@" > /dev/null
  limit=$((3 * ($(date +%s) - start + 1) + 5))
}

run() {
  timeout "$limit" "$PROGRAM" "$@" > out || { echo "'$*' failed, or took over $limit s"; exit 1; }
}

# All 4,095 combinations of 12 languages in 200 districts, where nobody speaks more than two.
awk 'BEGIN {
  print "district,languages,people"
  for (set = 1; set < 4096; set++) {
    names = ""; spoken = 0
    for (at = 0; at < 12; at++) if (int(set / 2 ^ at) % 2) names = names (spoken++ ? "+L" : "L") at
    for (d = 1; d <= 200; d++) print "D" d "," names "," (spoken <= 2 ? d + set : 0)
  }
}' > full.csv
grep -v ',0$' full.csv > short.csv

set_limit reach full.csv -d D1
for command in between compare chance reach; do
  run "$command" full.csv
  "$PROGRAM" "$command" short.csv | cmp - out
done

# Two districts that are slow to count, with all 127 combinations of 7 languages, and then 60 more
# with nobody in them.
awk 'BEGIN {
  print "district,languages,people"
  for (set = 1; set < 128; set++) {
    names = ""; spoken = 0
    for (at = 0; at < 7; at++) if (int(set / 2 ^ at) % 2) names = names (spoken++ ? "+L" : "L") at
    print "A," names "," set
    print "B," names "," 2 * set
  }
  for (d = 1; d <= 60; d++) print "Empty" d ",L0,0"
}' > full.csv
grep -v ',0$' full.csv > short.csv

set_limit between short.csv --group 5
run between full.csv --group 5
test "$(grep -cE ' 0 +n/a +n/a$' out)" = 1890
