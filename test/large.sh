#!/bin/sh
# Runs the built program on lists with thousands of rows: sheets for basins of extreme shapes and
# for a long run of shared reservoirs, and then floods through many dams and many riverfronts.
set -e

# Draws a basin of 10,000 reaches, each with a dam that stores 1 hm³. Reach n enters reach $1 at
# km $2.
check_shape() {
  awk "BEGIN {
    print \"kind,name,on,km,bank,length_km,storage_hm3\nreach,r0,,,,10,\ndam,d0,r0,0,,,1\"
    for (n = 1; n < 10000; n++) {
      printf \"reach,r%d,r%d,%.3f,%s,10,\n\", n, $1, $2, n % 2 ? \"left\" : \"right\"
      printf \"dam,d%d,r%d,1,,,1\n\", n, n
    }
  }" > list.csv

  "$PROGRAM" sheet list.csv d0 > sheet.svg
  grep -q '>9,999 reservoirs upstream<' sheet.svg
  grep -q '>10,000<' sheet.svg
  test "$(grep -c "class='label'" sheet.svg)" = 10000
}

check_shape 0 'n / 1000'                 # all on one river
check_shape '(n - 1) / 2' '3 + n % 2'    # two on each
check_shape 'n - 1' 5                    # each on the one before

# In the last, the lowest dam's tables and the highest's each have a symbol for every other dam.
for dam in d0 d9999; do
  "$PROGRAM" sheet list.csv $dam > sheet.svg
  test "$(grep -c 'scale(0.7)' sheet.svg)" = 9999
done

# Each lake's saddle dam is above the lake before it, on another stream, so all drain to the first.
awk 'BEGIN {
  print "kind,name,on,km,bank,length_km,storage_hm3,shares_with\nreach,r0,,,,10,,"
  for (n = 1; n < 10000; n++) {
    printf "reach,r%d,r0,%.3f,left,10,,\ndam,d%d,r%d,1,,,1,\n", n, 10 - n / 1000, n, n
    if (n > 1) printf "dam,s%d,r%d,2,,,,d%d\n", n, n - 1, n
  }
}' > list.csv
"$PROGRAM" sheet list.csv d1 > sheet.svg
grep -q '>9,998 reservoirs upstream<' sheet.svg
grep -q '>9,999<' sheet.svg

# A flood down 10,000 reaches, in which every dam fails and passes on the water of all above it.
awk 'BEGIN {
  print "kind,name,on,km,bank,length_km,storage_hm3,min_per_km\nreach,r0,,,,10,,2\ndam,d0,r0,0,,,1,"
  for (n = 1; n < 10000; n++) printf "reach,r%d,r%d,5,left,10,,\ndam,d%d,r%d,1,,,1,\n", n, n - 1, n, n
}' > list.csv
"$PROGRAM" flood list.csv d9999 > flood.csv
test "$(grep -c ',fails$' flood.csv)" = 9999
test "$(tail -n 1 flood.csv)" = 'outlet,Outlet,r0,49996,99992,10000,,'

# Each of 1,000 lakes has a dam on both of two streams, so the number of ways doubles at each.
awk 'BEGIN {
  print "kind,name,on,km,bank,length_km,storage_hm3,shares_with,min_per_km"
  print "reach,slow,,,,2000,,,3\nreach,quick,slow,0,left,2000,,,2\ndam,top,slow,1001,,,1,,"
  for (n = 1; n <= 1000; n++) printf "dam,d%d,slow,%d,,,1,,\ndam,s%d,quick,%d,,,,d%d,\n", n, n, n, n, n
}' > list.csv
"$PROGRAM" flood list.csv top > flood.csv
test "$(grep -c ',fails$' flood.csv)" = 2000
test "$(tail -n 1 flood.csv)" = 'outlet,Outlet,slow,1001,2003,1001,,'

# One town has 10,000 riverfronts, all in one flood and all listed before the row with its people.
awk 'BEGIN {
  print "kind,name,on,km,length_km,storage_hm3,shares_with,min_per_km,people"
  print "reach,r,,,10000,,,1,\ndam,top,r,10000,,1,,,"
  for (n = 1; n < 10000; n++) printf "town,t%d,r,%d,,,t0,,\n", n, n
  print "town,t0,r,0,,,,,700"
}' > list.csv
"$PROGRAM" flood list.csv top > flood.csv
test "$(grep -c ',700,$' flood.csv)" = 10000
"$PROGRAM" sheet list.csv top > sheet.svg
test "$(grep -o '>700 people<' sheet.svg | wc -l)" = 10000
grep -A 3 '>Total people<' sheet.svg | grep -q '>700<'
