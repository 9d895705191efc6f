#!/bin/sh
# Runs each command of the built program on a census of a billion people, in 144,000 rows.
set -e

expect_line() {
  grep -qE -- "$1" out || { echo "expected a line like '$1', but got:"; tail out; exit 1; }
}

# Pooled, each of the n = 120 local languages has a = 6,000,000 people who speak only it, and
# b = 3,000,000 who also speak Link.
awk 'BEGIN {
  print "district,languages,people"
  for (district = 1; district <= 600; district++) {
    for (language = 1; language <= 120; language++) {
      print "D" district ",L" language ",10000"
      print "D" district ",L" language "+Link,5000"
    }
  }
}' > census.csv

"$PROGRAM" chance census.csv --group 4 > out
# C(nb, 4) + n (C(a + b, 4) - C(b, 4))
expect_line '^directly .* 699,872,388,314,940,063,359,999,730,000,000 '
# C(nb, 4) + n (C(a, 4) + C(nb + a, 4) - C(nb, 4) - C(nb - b + a, 4) + C(nb - b, 4))
expect_line '^either way .* 840,987,347,158,260,063,359,999,730,000,000 '

"$PROGRAM" chance census.csv --group 100 > out
expect_line '^either way +<0.0001% '

"$PROGRAM" compare census.csv --group 4 > out
expect_line '^600 districts combined +1,080,000,000 +1.2346% +1.4836%$'
test "$(grep -c '^D[0-9]' out)" = 600

"$PROGRAM" reach - < census.csv > out
expect_line '^ +3 +372,000,000 +34.4444% +L1 \+ L10 \+ Link$'

# Ten regions of 60 districts, with each row repeated as often as in the census.
awk -F, 'NR == 1 { print "district,region"; next } { print $1 ",R" substr($1, 2) % 10 }' \
  census.csv > regions.csv

# Each count is the pooled districts' or regions' groups, less those inside one of them.
"$PROGRAM" between census.csv --regions regions.csv --by-region --group 4 > out
test "$(grep -cE '^R. and R. +79,361,854,110,432,010,692,000,000,000,000 ' out)" = 45
expect_line '^More than one region +56,630,352,648,221,280,481,140,000,000,000,000 '
expect_line '^Just one region +56,687,036,850,720,053,459,999,730,000,000 '
expect_line '^10 regions combined .* 1.2346% +1.4836%$'

"$PROGRAM" between census.csv --regions - -r R1 < regions.csv > out
test "$(grep -cE '^D[0-9]+ and D[0-9]+ +3,240,000,000,000 +11.8519% +11.8519%$' out)" = 1770
expect_line '^60 districts combined +5,831,999,946,000,000 '

# A hundred more regions that cut across those ten, each of 300 districts in a row.
{
  cat regions.csv
  awk 'BEGIN { for (a = 1; a <= 100; a++) for (d = a; d < a + 300; d++) print "D" d ",Area" a }'
} > overlap.csv

"$PROGRAM" compare census.csv --regions overlap.csv --overlap --by-region --group 4 > out
test "$(grep -cE '^R. +108,000,000 ' out)" = 10
test "$(grep -cE '^Area[0-9]+ +540,000,000 ' out)" = 100
expect_line '^110 regions combined +1,080,000,000 +1.2346% +1.4836%$'

"$PROGRAM" reach census.csv --regions overlap.csv --overlap -r Area1 -r Area100 > out
expect_line '^399 districts combined: 718,200,000 people$'

"$PROGRAM" between census.csv --regions overlap.csv --overlap --by-region -r R1 -r R2 -g 4 > out
expect_line '^R1 and R2 +79,361,854,110,432,010,692,000,000,000,000 '

# With just one local language, all 600 districts make 179,700 pairs in a few seconds.
grep -E '^district|,L1[,+]' census.csv | "$PROGRAM" between - --group 3 > out
test "$(grep -c '^D[0-9]* and D' out)" = 179700
expect_line '^D599 and D600 +3,374,775,000,000 +100.0000% +100.0000%$'

# A slip in the last row is found, though that row has nobody and its district is left out.
for slip in Total None L1/Link 'Link)'; do
  status=0
  { cat census.csv; echo "D600,$slip,0"; } | "$PROGRAM" chance - -d D1 > answer 2> out || status=$?
  expect_line "^shared-language: line 144002: \"$slip\" "
  test "$status" = 1
  test ! -s answer
done

# An answer that can't be written is reported, and never passes for a success.
if [ -w /dev/full ]; then
  status=0
  "$PROGRAM" reach census.csv > /dev/full 2> out || status=$?
  expect_line '^shared-language: output was lost: '
  test "$status" = 3
fi
