#!/bin/sh
# Gives the built program, $PROGRAM, 5,000 stations that each hear ten others.
set -eu

# Station n hears these two runs of five, counted back from n. K0A is home.
write_network() {
  awk -v near="$1" -v far="$2" 'BEGIN {
    print "ceiling 9223372036854775807\nhome K0A\nalias WIDE"
    for (n = 1; n <= 5000; n++) {
      printf "station K%dA\nrepeater K%dA WIDE\nhears K%dA", n, n, n
      for (k = 0; k < 5; k++) printf " K%dA K%dA", back(n, near + k), back(n, far + k)
      print ""
    }
  }
  function back(n, by) { return n - by < 0 ? 0 : n - by > 5000 ? 5000 : n - by }' > net
}

# The whole run has the second that's allowed for its one entry.
enter() { echo "$1" | timeout 1 "$PROGRAM" net --history history > out 2> err; }

# Each hears the one before it, and no earlier one, so the message takes 5,000 steps.
write_network -3 -8
enter WIDE-9223372036854775807
grep -q 'as nobody relays hop 5001$' err
[ "$(grep Reaches: err | wc -w)" -eq 5001 ]
enter '/route K5000A'
[ "$(cat out)" = "$(seq -s , -f 'K%.0fA' 4999)" ]

# A thousand relay at each step, and many routes tie.
write_network 1 996
enter WIDE-9223372036854775807
[ "$(grep 'Relayed by:' err | wc -w)" -eq 5002 ]
enter '/route K5000A'
[ "$(cat out)" = K1000A,K2000A,K3000A,K4000A ]
