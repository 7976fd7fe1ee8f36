#!/bin/sh
# Tries the built program, $PROGRAM. It runs in an empty folder.
set -eu

cat > towels.meet <<'END'
sites shore, ship
state { towels: counter }
operation stock(amount: int) { towels += amount }
story "both count" {
  disconnect ship
  ship: stock(2)
  shore: stock(3)
  connect all
  expect ship: towels == 5
}
END
"$PROGRAM" towels.meet > out
grep -q 'towels: 5' out

# Runs the program on $1 with whatever output the caller gives it, which can't be written.
loses_output() {
  status=0
  "$PROGRAM" "$1" 2> err || status=$?
  test $status = 101
  test "$(cat err)" = "The program couldn't write its standard output."
}

# That's so whether the story goes well or not, and whether or not its report fits in a buffer.
sed 's/== 5/== 6/' towels.meet > wrong.meet
sed "s/connect all/& $(yes show | head -n 5000 | tr '\n' ' ')/" wrong.meet > long.meet
for story in towels.meet wrong.meet long.meet; do
  loses_output $story >&-
  if [ -w /dev/full ]; then loses_output $story > /dev/full; fi
done

# A reader that's slow to start still gets all of a long report.
"$PROGRAM" long.meet | { sleep 3; tail -n 1; } > out
test "$(cat out)" = '  result: 1 step failed'
