# The most hops that a path may take.
ceiling 7

# The aliases that local repeaters answer to, without their counts.
alias AREA
alias RELAY
alias WIDE2

# The stations heard lately. Completion breaks ties by length, and then by this order.
station K1ABC-7
station W2XYZ
station N3QRP-1
station HILLTOP
