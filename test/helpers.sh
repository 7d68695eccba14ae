# The scripts beside this file share these. Each starts in an empty folder, with the built program
# in $PROGRAM.

# Runs the program with these options, and saves what it prints in the file `out`.
run() {
  options=$*
  "$PROGRAM" "$@" > out
}

# Stops the script unless a line of `out` matches this pattern.
expect_line() {
  grep -qE -- "$1" out || { echo "expected '$1' for $options, but got: $(cat out)"; exit 1; }
}
