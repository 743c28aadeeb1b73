#!/bin/sh
# Draws 16 million cells with the built program, while 20,000 shoals' waves are under way.
set -eu

awk 'BEGIN { for (i = 1; i <= 20000; i++) print (i*i*7+i*13)%4093 "," (i*i*i+i*29)%4091 }' > shoals
"$PROGRAM" sea create 4096 4096
"$PROGRAM" sea add --from shoals --steps 7000000 > out
cp -r sea adding
"$PROGRAM" sea settle > out
cp -r sea dredging
"$PROGRAM" dredging dredge --from shoals --steps 5000000 > out

# Leaves the drawing in a file, and prints the hundredths of a second of processor time that it
# took, which the other scripts don't add to.
draw() {
  ("$PROGRAM" "$1" show > drawing; times) \
    | awk -F '[ms ]' 'END { print int(100 * (60 * ($1 + $4) + $2 + $5)) }'
}

settled=$(draw sea)

# The checksums are those of the drawings that `sound` gives, a row at a time.
expect_drawing() {
  took=$(draw "$1")
  [ "$(cksum < drawing)" = "$2" ] || { echo "$1: the drawing has $(cksum < drawing)"; exit 1; }
  [ "$took" -le $((5 * settled)) ] || { echo "$1 took $took, not about $settled"; exit 1; }
}

expect_drawing adding '2639304163 83888668'
expect_drawing dredging '3296151520 83890176'
