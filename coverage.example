# A network that says who hears whom, so that a review shows where a message really goes.
ceiling 3
home N0CALL

alias AREA
alias WIDE2

station K1ABC-7
station N3QRP-1
station W2XYZ
station HILLTOP
station K9CAR
station VE3AA
station G0FAR
station ZL1FAR
station W1OUT

# Each relays for its own callsign, and for the aliases after it.
repeater K1ABC-7 WIDE2
repeater N3QRP-1 WIDE2
repeater W2XYZ
repeater HILLTOP WIDE2 AREA
repeater VE3AA AREA
repeater G0FAR

# The first station hears the others. It doesn't follow that they hear it.
hears N0CALL HILLTOP W1OUT
hears K1ABC-7 N0CALL N3QRP-1
hears HILLTOP N0CALL
hears K9CAR N0CALL
hears N3QRP-1 K1ABC-7
hears W2XYZ HILLTOP
hears VE3AA K9CAR N3QRP-1
hears ve3aa w2xyz
hears G0FAR VE3AA
hears ZL1FAR G0FAR
