#!/bin/sh
# Gives the built program, $PROGRAM, searches that have to finish and searches that have to give up.
set -eu
. "$(dirname "$0")/helpers.sh"

gives_up() {
  play 120 "1 step failed${1:-}"
  grep -qx '    FAILED: too many stories to try' out
}

# A sound design, searched with up to $1 calls, and with any further conditions in $2.
allowances() {
  echo "sites shore, aurora, borealis
    state { allowance: map<text, counter, add wins> }
    operation grant(ship: text, crates: int) { allowance[ship] += crates }
    operation draw(crates: int) { require crates <= allowance[here]  allowance[here] -= crates }
    condition \"never overdrawn\" { all(ship in allowance: allowance[ship] >= 0) } ${2:-}
    story \"a sound design\" {
      shore: grant(\"aurora\", 2)  shore: grant(\"borealis\", 2)  disconnect all
      search $1 { shore: grant({\"aurora\", \"borealis\"}, 2)  all: draw({1, 2}) }
    }"
}

allowances 4 | play 10 ok
allowances 5 | play 60 ok
allowances 9223372036854775807 'condition "modest" { allowance["aurora"] < 8 }' \
  | gives_up '; "modest" can break'

declarations='
state { n: counter  s: set<int, add wins> }
operation bump() { n += 1 }
operation put(x: int) { add x to s }
operation wide(a: int, b: int, c: int, d: int, e: int, f: int) { n += 1 }
operation square() { let k = size(s)  for x in s { for y in s { add x * k + y to s } } }
condition "c" { n >= 0 }'

# Sixty updates that are still to be delivered, in any order.
echo "sites a, b, c $declarations story \"s\" { disconnect all
  $(seq 20 | sed 's/.*/a: bump() b: bump() c: bump()/') search 0 {} }" | play 60 ok

# 2 * 10^12 calls, 5,000 sites, and data that squares with each call.
values="{$(seq -s , 100)}"
echo "sites a, b $declarations story \"s\" {
  search 1 { all: wide($values, $values, $values, $values, $values, $values) } }" | gives_up
echo "sites a $(seq 4999 | sed 's/^/, s/') $declarations story \"s\" {
  disconnect all  search 2 { all: bump() } }" | gives_up
echo "sites a $declarations story \"s\" { a: put(0)  a: put(1)  search 9 { a: square() } }" | gives_up

# With 2 * 10^8 calls, it gives up while it's listing them, and the story goes on.
ten='{0, 1, 2, 3, 4, 5, 6, 7, 8, 9}'
gives_up <<END
sites shore, aurora
state { n: counter }
operation wide(a: int, b: int, c: int, d: int, e: int, f: int, g: int, h: int) { n += 1 }
condition "never negative" { n >= 0 }
story "too many calls" {
  search 1 { all: wide($ten, $ten, $ten, $ten, $ten, $ten, $ten, $ten) }
  expect aurora: n == 0
}
END
cmp out - <<'END'
story "too many calls"
  search 1
    shore and aurora stay in contact
    FAILED: too many stories to try
  expect aurora: n == 0
  in the end
    at shore and aurora (up to date)
      n: 0
  result: 1 step failed
END
