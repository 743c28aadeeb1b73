#!/bin/sh
# Moves and copies charts' folders under the built program, on a real disk.
set -eu
. "$(dirname "$0")/helpers.sh"

# Starts an add that takes about a second, and suspends it once its waves are under way.
start_adding() {
  : > added
  "$PROGRAM" "$1" add 0,0 > added &
  adding=$!
  until [ -s added ]; do
    kill -0 "$adding"
    sleep 0.01
  done
  kill -STOP "$adding"
  trap 'kill -KILL "$adding"' EXIT
}

finish_adding() {
  kill -CONT "$adding"
  trap - EXIT
  wait "$adding"
}

"$PROGRAM" bay create 4096 4096
start_adding bay
mv bay old
"$PROGRAM" bay create 10 4
"$PROGRAM" bay add 1,1 > out
finish_adding
expect_output '0,0: distance 2, shoal 1,1, settled' bay at 0,0
expect_output '4095,4095: distance 8190, shoal 0,0, settled' old at 4095,4095

"$PROGRAM" sound create 4096 4096
ln -s sound current
start_adding current
ln -sfn bay current
finish_adding
expect_output '0,0: distance 2, shoal 1,1, settled' bay at 0,0
expect_output '4095,4095: distance 8190, shoal 0,0, settled' sound at 4095,4095

cp -al bay linked
code=0
"$PROGRAM" bay add 8,0 > out 2> error || code=$?
[ "$code" = 1 ] && grep -q 'plain copy' error || { echo "add exited with $code"; exit 1; }
expect_output '0,0: distance 2, shoal 1,1, settled' linked at 0,0
cp -r linked plain
expect_output 'compacted to 1 tile, 32 KiB' plain compact
rm -r linked
expect_output 'compacted to 1 tile, 32 KiB' bay compact
