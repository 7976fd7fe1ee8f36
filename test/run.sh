#!/bin/sh
# Tries the built program, $PROGRAM. It runs in an empty folder.
set -eu

cat > towels.meet <<'END'
sites shore, ship
state { towels: counter }
operation stock(amount: int) { towels += amount }
story "both count" {
  disconnect ship
  ship: stock(2)
  shore: stock(3)
  connect all
  expect ship: towels == 5
}
END
"$PROGRAM" towels.meet > out
grep -q 'towels: 5' out
