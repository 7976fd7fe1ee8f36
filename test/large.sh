#!/bin/sh
# Gives the built program, $PROGRAM, long stories, many sites and the deepest nesting that it allows.
# No story takes over a few seconds.
set -eu
. "$(dirname "$0")/helpers.sh"

declarations='
state { crates: counter  guests: set<int, remove wins> }
operation book(guest: int) { add guest to guests  crates += 1 }
operation cancel(guest: int) { remove guest from guests }
condition "a crate each" { size(guests) <= crates }'

# 3,000 updates, a third of which arrive one at a time and backward.
{
  echo "sites shore, ship $declarations story \"long\" { disconnect ship"
  each 'ship: book(&)' 1000
  each 'shore: cancel(&)' 501 2500
  each 'deliver ship#& to shore' 1000 -1 1
  echo 'expect shore: size(guests) == 500 and crates == 1000  connect all }'
} | play 60 ok
grep -q 'at shore and ship (up to date)' out

# 200 sites that all meet at once.
{
  echo "sites shore $(each ', ship&' 199) $declarations story \"wide\" { disconnect all"
  each 'ship&: book(&)' 199
  echo 'connect all  expect shore: size(guests) == 199 }'
} | play 60 ok

# 2,000 ships that are each linked only to shore, and then leave it one at a time.
{
  echo "sites shore $(each ', ship&' 2000) $declarations story \"star\" { disconnect all"
  each 'connect shore, ship&' 2000
  each 'disconnect ship&' 3 2000
  echo 'ship1: book(1)  disconnect shore  ship1: book(2)  expect ship2: guests == {1} }'
} | play 60 ok

# Runs the statement $1 for each of 4,000 guests on each of 28 days, and then expects $2.
daily() {
  {
    echo "sites shore, ship, other
      state {
        guests: set<int, add wins>
        credit: map<int, counter, add wins>
        deck: map<int, register<int, latest wins>, remove wins>
        lenient: set<int, add wins>
        strict: set<int, remove wins>
        total: counter
      }
      operation board(guest: int) { add guest to guests }
      operation day(n: int) { for guest in guests { $1 } }
      story \"daily\" { disconnect other"
    each 'shore: board(&)' 4000
    each 'shore: day(&)' 28
    echo "connect all  expect other: $2 }"
  } | play 60 ok
}

# No kind of edit is compared with all the edits that were made at other places.
daily 'credit[guest] += 10' 'all(guest in guests: credit[guest] == 280)'
daily 'total += 1' 'total == 112000'
daily 'deck[guest] = n' 'all(guest in guests: deck[guest] == 28)'
daily 'if n / 2 * 2 == n { add guest to lenient } else { remove guest from lenient }' \
  'lenient == guests'
daily 'if n / 2 * 2 == n { add guest to strict } else { remove guest from strict }' \
  'strict == guests'
daily 'if n == 20 { clear credit[guest] } else { credit[guest] += 10 }' \
  'credit == guests and all(guest in guests: credit[guest] == 80)'
daily 'if n / 2 * 2 == n { clear deck[guest] } else { deck[guest] = n }' \
  'deck == guests and all(guest in guests: size(deck[guest]) == 0)'

# One counter that's cleared 3,000 times, by a site that never hears of the ship's 3,000 orders.
{
  echo "sites shore, ship state { crates: counter }
    operation order(n: int) { crates += n }
    operation send() { clear crates }
    story \"tally\" { disconnect ship"
  each 'shore: order(&)  ship: order(1)  shore: send()' 3000
  echo 'connect all  expect shore: crates == 3000 }'
} | play 60 ok

# Types, blocks and expressions that are each as deep as they may be.
{
  echo "sites shore state { deep: $(each 'map<int,' 199) counter $(each ', add wins>' 199) }"
  echo "operation dig() { $(each 'if true {' 199) deep $(each '[&]' 199)"
  echo "+= $(each '(1 + 1 * ' 199) 1 $(each ')' 199) $(each '}' 199) }"
  echo "story \"deep\" { shore: dig()  expect shore: deep $(each '[&]' 199) == 200 }"
} | play 60 ok
