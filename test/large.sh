#!/bin/sh
# Gives the built program, $PROGRAM, far more stations, history and hops than a real network has.
set -eu

{ echo 'ceiling 100000'; echo 'alias AREA'; seq -f 'station K%.0fAB' 500000; } > net
seq -f 'K%.0fAB AREA-2' 200000 > history
seq -s , -f 'K%.0fAB' 100000 > path

"$PROGRAM" net --history history < path > out 2> err
cmp path out
grep -q '100000 of 100000' err
[ "$(wc -l < history)" -eq 200001 ]

printf '/find k499999a\n/recall 200001\n' | "$PROGRAM" net --history history > out 2> err
grep -qx '  K499999AB' err
[ "$(cat out)" = 'K1AB,AREA-2' ]

# A million blank lines, and a format that's nearly as long as one argument can be.
words=$(seq -s ' ' -f 'N%.0fA' 15000)
{ echo K1AB; yes '' | head -n 1000000; echo AREA-2; } > path
"$PROGRAM" net --history history --format "$words {path}" < path > out 2> err
[ "$(cat out)" = "$words K1AB,AREA-2" ]

# The same format with both placeholders, where 5,000 aliases each have a total's digits, and the
# ceiling is too high to try every total.
{ echo 'ceiling 9223372036854775807'; echo 'home k0a'; seq -f 'alias WIDE%.0f' 5000; } > net
echo WIDE1-3 > path
"$PROGRAM" net --history history --format "$words {home} TTL{hops} {path}" < path > out 2> err
[ "$(cat out)" = "$words K0A TTL3 WIDE1-3" ]
