#!/bin/sh
# Gives the built program, $PROGRAM, long stories, many sites and the deepest nesting that it allows.
set -eu

# Prints $1 once for each number that seq gives for the other arguments, in place of &.
each() {
  line=$1
  shift
  seq "$@" | sed "s/.*/$line/"
}

# Plays standard input, which has to end well and in good time. Each story takes a second or two.
play() {
  cat > story.meet
  timeout 40 "$PROGRAM" story.meet > out
  test "$(tail -n 1 out)" = '  result: ok'
}

declarations='
state { crates: counter  guests: set<int, remove wins> }
operation book(guest: int) { add guest to guests  crates += 1 }
operation cancel(guest: int) { remove guest from guests }
condition "a crate each" { size(guests) <= crates }'

# 3,000 updates, a third of which arrive one at a time and backward.
{
  echo "sites shore, ship $declarations story \"long\" { disconnect ship"
  each 'ship: book(&)' 1000
  each 'shore: cancel(&)' 501 2500
  each 'deliver ship#& to shore' 1000 -1 1
  echo 'expect shore: size(guests) == 500 and crates == 1000  connect all }'
} | play
grep -q 'at shore and ship (up to date)' out

# 200 sites that all meet at once.
{
  echo "sites shore $(each ', ship&' 199) $declarations story \"wide\" { disconnect all"
  each 'ship&: book(&)' 199
  echo 'connect all  expect shore: size(guests) == 199 }'
} | play

# An operation that goes through 4,000 guests, on each of 28 days.
{
  echo 'sites shore, ship, other
    state { guests: set<int, add wins>  credit: map<int, counter, add wins> }
    operation board(guest: int) { add guest to guests }
    operation day() { for guest in guests { credit[guest] += 10 } }
    story "daily" {'
  each 'shore: board(&)' 4000
  each 'shore: day()' 28
  echo 'expect ship: all(guest in guests: credit[guest] == 280) }'
} | play

# Types, blocks and expressions that are each as deep as they may be.
{
  echo "sites shore state { deep: $(each 'map<int,' 199) counter $(each ', add wins>' 199) }"
  echo "operation dig() { $(each 'if true {' 199) deep $(each '[&]' 199)"
  echo "+= $(each '(1 + 1 * ' 199) 1 $(each ')' 199) $(each '}' 199) }"
  echo "story \"deep\" { shore: dig()  expect shore: deep $(each '[&]' 199) == 200 }"
} | play
