# What the scripts in this folder share. It has no #! line, so it isn't run as a test itself.

# Plays standard input within $1 seconds, and expects the result $2. The report is left in out.
play() {
  cat > story.meet
  status=0
  timeout "$1" "$PROGRAM" story.meet > out || status=$?
  test "$(tail -n 1 out)" = "  result: $2"
  if [ "$2" = ok ]; then test $status = 0; else test $status = 1; fi
}

# Prints $1 once for each number that seq gives for the other arguments, in place of &.
each() {
  line=$1
  shift
  seq "$@" | sed "s/.*/$line/"
}
