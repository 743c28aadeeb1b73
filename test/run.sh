#!/bin/sh
# Runs the built program, $PROGRAM, on real files.
set -eu
. "$(dirname "$0")/helpers.sh"

expect_output '' bay create 200 100
expect_output 'added 1 shoal
took 20,000 steps, settled' bay add 70,70
expect_output '200 by 100, 1 shoal, settled' bay status
expect_output 'clearance 30 at 70,40, shoal 70,70, settled' bay route 0,40 199,40

# The longest row settles from end to end.
"$PROGRAM" strait create 65536 1
"$PROGRAM" strait add 0,0 > out
expect_output '65535,0: distance 65535, shoal 0,0, settled' strait at 65535,0

# The largest chart takes minutes and 32 GiB to settle, so this only starts its waves.
"$PROGRAM" ocean create 65536 65536
"$PROGRAM" ocean add 0,0 65535,65535 --steps 2000000 > out
expect_output '65000,65500: distance 570, shoal 65535,65535, settled
30000,30000: distance unknown, unsettled' ocean at 65000,65500 30000,30000
expect_output 'clearance 100 at 100,0, shoal 0,0, settled' ocean route 100,0 65535,0 65535,60000
