#!/bin/sh
# Plans the longest and the shortest stages with the built program, at full size.
set -eu

# Leaves the plan in the file `plan`. It has to end with this exit code and text.
expect_plan() {
  expected_code=$1
  ending=$2
  chart=$3
  shift 3
  code=0
  timeout 60 "$PROGRAM" "$chart" plan "$@" > plan || code=$?
  actual="$code $(sed 's/.*: //' plan)"
  case $actual in
    "$expected_code "$ending) ;;
    *) echo "$chart plan $*: expected '$expected_code $ending', but got '$actual'"; exit 1 ;;
  esac
}

# A channel one cell wide winds through every other row: 2,048 rows of 4,095 steps, and the 4,094
# steps between them. Each end of a row is a waypoint.
"$PROGRAM" channel create 4096 4096
awk 'BEGIN {
  for (y = 1; y < 4096; y += 2) print (y % 4 == 3) "," y ":" 4094 + (y % 4 == 3) "," y
}' | "$PROGRAM" channel add --from - > out
expect_plan 0 'length 8390654, clearance 1 at 0,0, shoal 0,1, settled' channel 0,0 0,4094 --cache 1
waypoints=$(cut -d : -f 1 plan)
[ "$(echo "$waypoints" | wc -w)" = 4096 ]
[ "$("$PROGRAM" channel route $waypoints)" = 'clearance 1 at 0,0, shoal 0,1, settled' ]
expect_plan 4 'no route, settled' channel 0,0 0,4094 --avoid 9,2048

# Nothing is wider than the straight way here, but millions of cells on each side are wider.
"$PROGRAM" sound create 4096 4096
"$PROGRAM" sound add 2048,2048 > out
expect_plan 0 'length 16, clearance 2048 at 2048,0, shoal 2048,2048, settled' sound 2040,0 2056,0

# Any search that floods the largest chart runs out of time or memory.
"$PROGRAM" ocean create 65536 65536
expect_plan 0 'length 131070, clearance none, settled' ocean 0,0 65535,65535
expect_plan 0 'length 22, clearance none, settled' ocean 30000,30000 30010,30000 \
  --avoid 30005,29995:30005,30005
expect_plan 4 'no route, settled' ocean 30000,30000 30010,30000 --avoid 30005,0:30005,65535

# The way into this berth is tighter than either stop.
"$PROGRAM" ocean add 100,100:110,100 100,110:110,110 110,100:110,110 100,100:100,104 \
  100,106:100,110 --steps 100000 > out
expect_plan 0 'length 55, clearance 1 at 100,105, shoal 100,10[46], unsettled' ocean 50,105 105,105

# The way into a berth is as quick as the way out.
"$PROGRAM" sea create 65536 65536
expect_plan 0 'length 60002, clearance none, settled' sea 0,0 30000,30000 \
  --avoid 29999,30000 --avoid 30000,29999

# Only a canal along two sides leads to this berth, though open water comes right up to it.
"$PROGRAM" canal create 15002 15001
banks='--avoid 1,1:15000,1 --avoid 15000,1:15000,14999 --avoid 14999,15000'
expect_plan 0 'length 30002, clearance none, settled' canal 15000,15000 0,0 $banks
[ "$(cut -d : -f 1 plan)" = '15000,15000 15001,15000 15001,0 0,0' ]
expect_plan 0 'length 30002, clearance none, settled' canal 0,0 15000,15000 $banks
[ "$(cut -d : -f 1 plan)" = '0,0 15001,0 15001,15000 15000,15000' ]

# Between two distant berths, a stop just outside one keeps both stages quick.
timeout 60 "$PROGRAM" sea plan 10,10 9,12 30000,30000 --avoid 11,10 --avoid 10,11 \
  --avoid 29999,30000 --avoid 30000,29999 > plan
[ "$(grep -o 'length [0-9]*' plan | tr '\n' ' ')" = 'length 3 length 59981 ' ]
