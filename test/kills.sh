#!/bin/sh
# Kills the built program again and again while waves cross a chart of 4 million cells. After each
# kill, every sampled answer and route that's marked settled has to match a fresh calculation.
set -eu

side=2048

# Prints COUNT scattered spots.
scatter() {
  awk -v count="$1" -v seed="$2" -v side="$side" 'BEGIN {
    srand(seed)
    for (i = 0; i < count; i++) print int(rand() * side) "," int(rand() * side)
  }' | sort -u
}

# Compares the samples with the list of shoals, and prints how many are unsettled.
check_samples() {
  "$PROGRAM" sea at $(cat samples) > answers
  [ "$(wc -l < answers)" = "$(wc -l < samples)" ]
  awk -F '[,: ]+' '
    function abs(n) { return n < 0 ? -n : n }
    NR == FNR { x[NR] = $1; y[NR] = $2; count = NR; next }
    $NF == "unsettled" { unsettled++; next }
    {
      best = -1
      for (i = 1; i <= count; i++) {
        steps = abs(x[i] - $1) + abs(y[i] - $2)
        if (best < 0 || steps < best) best = steps
      }
      if ($4 != best) { print "expected " best ": " $0 > "/dev/stderr"; exit 1 }
    }
    END { print unsettled + 0 }
  ' shoals answers
}

# The same for routes that run 300 cells east along a row, across several tiles.
check_routes() {
  for start in $(cat starts); do
    x=$((${start%,*} % (side - 300)))
    y=${start#*,}
    answer=$("$PROGRAM" sea route "$x,$y" "$((x + 300)),$y")
    echo "$x $y $answer"
  done > answers
  [ "$(wc -l < answers)" = "$(wc -l < starts)" ]
  awk -F '[, ]+' '
    function abs(n) { return n < 0 ? -n : n }
    NR == FNR { x[NR] = $1; y[NR] = $2; count = NR; next }
    $NF == "unsettled" { unsettled++; next }
    {
      best = -1
      for (i = 1; i <= count; i++) {
        beyond = x[i] < $1 ? $1 - x[i] : x[i] > $1 + 300 ? x[i] - $1 - 300 : 0
        steps = beyond + abs(y[i] - $2)
        if (best < 0 || steps < best) best = steps
      }
      if ($4 != best) { print "expected " best ": " $0 > "/dev/stderr"; exit 1 }
    }
    END { print unsettled + 0 }
  ' shoals answers
}

settle_with_kills() {
  unsettled=$(check_samples)
  [ "$unsettled" -gt 0 ] || { echo "nothing was marked unsettled"; exit 1; }
  unsettled=$(check_routes)
  [ "$unsettled" -gt 0 ] || { echo "no route was marked unsettled"; exit 1; }
  for delay in 0.01 0.02 0.03 0.05 0.07 0.1; do
    code=0
    timeout -s KILL "$delay" "$PROGRAM" sea settle --save-every 100000 --cache 64 > out || code=$?
    [ "$code" = 0 ] || [ "$code" = 137 ] || { echo "settle exited with $code"; exit 1; }
    check_samples > out
    check_routes > out
  done

  "$PROGRAM" sea settle > out
  unsettled=$(check_samples)
  [ "$unsettled" = 0 ] || { echo "$unsettled answers are still unsettled"; exit 1; }
  unsettled=$(check_routes)
  [ "$unsettled" = 0 ] || { echo "$unsettled routes are still unsettled"; exit 1; }
}

scatter 200 1 > shoals
scatter 1000 2 > samples
scatter 20 3 > starts
"$PROGRAM" sea create "$side" "$side"
"$PROGRAM" sea add --from shoals --steps 0 > out
settle_with_kills

awk 'NR % 4 != 0' shoals | "$PROGRAM" sea dredge --from - --steps 0 > out
awk 'NR % 4 == 0' shoals > kept
mv kept shoals
settle_with_kills
