#!/bin/sh
# Gives the built program, $PROGRAM, conditions that go through a whole ship's guests.
# No story takes over a few seconds.
set -eu
. "$(dirname "$0")/helpers.sh"

# Boards 4,000 guests, one in each operation, under the condition $1. Each ends with any $2.
boarding() {
  echo "sites shore
    state { guests: set<int, add wins>  owed: map<int, counter, add wins>  takings: counter }
    operation board(g: int) { add g to guests  owed[g] += 5  takings += 5  ${2:-} }
    condition \"c\" { $1 }
    story \"s\" { $(seq 4000 | sed 's/.*/shore: board(&)/') }"
}

boarding 'all(g in guests: g <= size(guests))' | play 40 ok
boarding 'all(g in guests: owed[g] <= takings)' | play 40 ok
boarding 'all(g in guests: owed[g] <= sum(h in guests: owed[h]))' | play 40 ok
boarding true 'for h in guests { require h <= size(guests) and h <= takings }' | play 40 ok

digits='{0, 1, 2, 3, 4, 5, 6, 7, 8, 9}'
thousand="for a in $digits { for b in $digits { for c in $digits { let s = k*1000 + a*100 + b*10 + c"

# 10,000 guests board in ten operations, twenty more board one at a time, and then they all leave.
echo "sites shore
  state { guests: set<int, add wins> }
  operation board(g: int) { add g to guests }
  operation board_1000(k: int) { $thousand  add s + 1 to guests } } } }
  operation go_ashore() { for g in guests { remove g from guests } }
  condition \"no gaps\" { all(g in guests: g <= size(guests)) }
  story \"a full ship\" {
    $(seq 0 9 | sed 's/.*/shore: board_1000(&)/')
    $(seq 10001 10020 | sed 's/.*/shore: board(&)/')
    shore: go_ashore()
  }" | play 40 ok
grep -qx '      guests: {}' out

# Two sites that are apart, with the condition $1 and then the steps $2. Each call is for 1,000 seats.
selling() {
  echo "sites shore, aurora
    state { sold: map<int, counter, add wins>  tills: map<text, counter, add wins>  limit: counter }
    operation sell(k: int) { $thousand  sold[s] += 1  tills[here] += 1 } } } }
    operation list(k: int) { $thousand  add s to sold } } } }
    operation allow(n: int) { limit += n }
    condition \"c\" { $1 }
    story \"s\" { disconnect aurora $2 }"
}

# The report has to have $1 lines that match $2.
has() { test "$(grep -c "$2" out)" = "$1"; }

both_sell=$(each 'shore: sell(&)  aurora: sell(&)' 0 27)
selling 'all(s in sold: sold[s] <= 1)' "$both_sell  connect all" | play 40 '"c" broke by merging'
has 28000 'BROKEN BY MERGING'
has 1000 'caused by shore#28 sell(27) and aurora#28 sell(27)$'

# Each breach costs what it prints, even if they all read something that many changes went into.
for takings in 'tills["shore"]' 'sum(site in tills: tills[site])'; do
  limited="all(s in sold: sold[s] <= 1 + limit or $takings < 0)"
  selling "$limited" "$both_sell  connect all" | play 40 '"c" broke by merging'
  has 28000 'BROKEN BY MERGING'
  selling "$limited" "$both_sell  shore: allow(-1)" | play 40 '"c" broke without any merge'
  has 28000 'BROKEN BY THIS OPERATION'
done

# Nor does it cost more if as many other cases were already broken, or are mended by the same step.
selling 'all(s in sold: s / 60000 + 1 != limit)' \
  "$(each 'shore: list(&)' 0 119)  shore: allow(1)  connect all
   disconnect aurora  shore: allow(1)  connect all" | play 40 '"c" broke without any merge'
has 120000 'BROKEN BY THIS OPERATION'
has 120000 'arrives already broken at aurora'
has 60000 'mended: '
has 60000 'mended at aurora'
