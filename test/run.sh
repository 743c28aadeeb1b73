#!/bin/sh
# Runs the built program, $PROGRAM, on real files.
set -eu

expect_output() {
  expected=$1
  shift
  actual=$("$PROGRAM" "$@")
  [ "$actual" = "$expected" ] || { echo "$*: expected '$expected', but got '$actual'"; exit 1; }
}

expect_output '' bay create 200 100
expect_output 'added 1 shoal
took 20,000 steps, settled' bay add 70,70
expect_output '200 by 100, 1 shoal, settled' bay status
