# What the scripts share. This has no #! line, so it isn't run as a test.

# Runs the program with the other arguments. It has to succeed, and print the first.
expect_output() {
  expected=$1
  shift
  actual=$("$PROGRAM" "$@")
  [ "$actual" = "$expected" ] || { echo "$*: expected '$expected', but got '$actual'"; exit 1; }
}
