#!/bin/sh
# Runs the built program, $PROGRAM, on the largest inputs. It starts in an empty folder.
set -eu

# Prints a character 50 million times.
flood() { head -c 50000000 /dev/zero | tr '\0' "$1"; }

# The most farms, with the longest names and the largest areas and drains. The pool is 10089080.
awk 'BEGIN {
  for (i = 0; i < 56; i++) stem = stem "🌾"
  print "farm,acres,fill,drain"
  for (i = 1; i <= 1000; i++) printf "%s%04d,99999.99,0,10079\n", stem, i
}' > most.csv
"$PROGRAM" most.csv > out
test "$(wc -l < out)" -eq 1001
test "$(grep -c ',10090,11$' out)" -eq 80
test "$(grep -c ',10089,10$' out)" -eq 920
tail -n 1 out | grep -q '1000,Mon 05:50,Mon 06:00,10089,10$'

# The most lines: every other minute is closed, by as many closures as half a megabyte holds.
"$PROGRAM" most.csv $(awk 'BEGIN {
  for (i = 0; i < 14400; i++) {
    hour = int(i % 720 / 30); minute = i % 30 * 2
    printf "--closed %02d:%02d-%02d:%02d\n", hour, minute, hour, minute + 1
  }
}') > out
test "$(wc -l < out)" -eq 5041
test "$(grep -c ',10085,1$' out)" -eq 40
test "$(grep -c ',10084,1$' out)" -eq 960
test "$(grep -c ',,1$' out)" -eq 4040
tail -n 1 out | grep -q '1000,Mon 05:59,Mon 06:00,,1$'

# As many loans as half a megabyte holds. Each farm passes 10079 minutes to the next, and the
# last passes on two fewer, so the first is left with 9.
"$PROGRAM" most.csv $(awk -F, 'NR > 1 { name[NR - 2] = $1 } END {
  for (i = 0; i < 1000; i++) {
    printf "--lend %s,%s,%d\n", name[i], name[(i + 1) % 1000], i == 999 ? 10077 : 10079
  }
}' most.csv) > out
test "$(wc -l < out)" -eq 1001
sed -n 2p out | grep -q '0001,Mon 06:00,Mon 06:09,10090,9$'
test "$(grep -c ',10090,11$' out)" -eq 79
test "$(grep -c ',10089,10$' out)" -eq 919
tail -n 1 out | grep -q '1000,Mon 05:48,Mon 06:00,10089,12$'

# Padding has no limit, within a line or between lines.
{
  echo farm,acres,fill,drain
  flood '\n'; flood ' '; printf A; flood ' '; printf ,; flood 0; echo 2.5,45,15
} | "$PROGRAM" > out
printf 'farm,start,end,share,turn\nA,Mon 06:00,Mon 06:00,10050,10080\n' | diff - out

# A huge name, far down the input, is malformed like any other.
code=0
{ echo farm,acres,fill,drain; flood '\n'; flood x; } | "$PROGRAM" > out 2> err || code=$?
test "$code" -eq 4
test ! -s out
echo 'roster: line 50000002: malformed' | diff - err
