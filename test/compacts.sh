#!/bin/sh
# Compacts a chart of 4,096 by 4,096 with the built program: under kills, and beside a stalled query.
set -eu

expect_compacted() {
  [ "$(cat line)" = "compacted to $1, $2 KiB" ] || { echo "expected $1: $(cat line)"; exit 1; }
  [ "$(wc -c < sea/tiles)" = $(($(echo "$2" | tr -d ,) * 1024)) ] || { ls -l sea; exit 1; }
  [ "$(ls -A sea | tr '\n' ' ')" = 'manifest tiles ' ] || { ls -lA sea; exit 1; }
}

# The route comes to every tile.
answers() {
  "$PROGRAM" sea status
  "$PROGRAM" sea at $(awk 'BEGIN { for (i = 0; i < 4096; i += 13) print i "," i * 7 % 4096 }')
  "$PROGRAM" sea route $(awk 'BEGIN { for (y = 9; y < 4096; y += 64) print "0," y, "4095," y }')
}

"$PROGRAM" sea create 4096 4096
cp sea/manifest new_manifest
"$PROGRAM" sea add 0,0 4095,4095 > out
"$PROGRAM" sea dredge 0,0 --save-every 100000000 > out
"$PROGRAM" sea add 2000,2000 --steps 50000 > out
[ "$(wc -c < sea/tiles)" -gt $((160 << 20)) ]
answers > before

for delay in 0.01 0.03 0.05 0.07 0.1 0.13 0.16 0.2; do
  code=0
  timeout -s KILL "$delay" "$PROGRAM" sea compact > out || code=$?
  [ "$code" = 0 ] || [ "$code" = 137 ] || { echo "compact exited with $code"; exit 1; }
  answers | cmp before -
done

timeout 60 "$PROGRAM" sea compact --cache 1 > line
expect_compacted '4,096 tiles' 131,072
answers | cmp before -

# This query stalls on a full pipe, and needs tiles that are then dredged away.
"$PROGRAM" sea show 0,0:63,4095 > drawing
mkfifo pipe
"$PROGRAM" sea show 0,0:63,4095 --cache 1 > pipe &
exec 3< pipe
IFS= read -r first_row <&3
"$PROGRAM" sea dredge 2000,2000 4095,4095 > out
timeout 120 "$PROGRAM" sea compact > line 3<&- &
compacting=$!

# Compacting has to wait for it, but other commands don't.
sleep 2
timeout 60 "$PROGRAM" sea settle > out
[ "$(timeout 60 "$PROGRAM" sea status)" = '4096 by 4096, 0 shoals, settled' ]
{ echo "$first_row"; cat <&3; } | cmp drawing -
wait "$compacting"
expect_compacted '0 tiles' 0
cmp new_manifest sea/manifest
