# Reviews

## 2027-01-09, after `clear` was added

### Bugs, worst first

**1. A report that shows a problem can be lost without a word.**

    tmp/meet examples/last-seat.meet > /dev/full; echo $?

- Right answer: 101 and a message. README.md says "If its output can't be written, it exits with
  101", and examples/supplies.meet, whose stories go well, does just that.
- What it did: exited with 1, and printed nothing on standard error. That's just what it does when
  the report was saved, so on a full disk nobody learns that the report of a breach is missing. It
  did the same for a failed `expect`, for a report of 540 KB, and with standard output closed (`>&-`).

**2. One merge that breaks many cases takes minutes.** Two sites each sell the same 1,000 seats for
each of 28 days:

```
sites shore, aurora
state { sold: map<int, counter, add wins> }
operation sell(day: int) {
  for a in {0,1,2,3,4,5,6,7,8,9} { for b in {0,1,2,3,4,5,6,7,8,9} { for c in {0,1,2,3,4,5,6,7,8,9} {
    sold[day*1000 + a*100 + b*10 + c] += 1
  } } }
}
condition "sold once" { all(s in sold: sold[s] <= 1) }
story "s" {
  disconnect aurora
  shore: sell(0)  aurora: sell(0)  // and so on, up to sell(27)
  connect all
}
```

- Right answer: the same report in a few seconds. With `<= 2`, the same edits, checks and 28,000
  explanations take 1.2 s. README.md gives 3 s for 100,000 edits in loops, and this isn't one of its
  four kinds of story that cost more.
- What it did: took 103 s to report the 28,000 breaches, of six lines each. At the size that
  test/large.sh uses (4,000 guests, 28 daily charges), a limit that every guest passes in the merge
  took 16 s, and one that none passes took 1.5 s.

### For the owner to decide

README.md or NOTES.md names each of these, so they may be meant. Each was seen, and could hurt a user.

- **A `clear` can delete a map's entry.** Shore removes "tea" from `stock` (`add wins`) while aurora
  adds 2 to it, and they reconnect, so "tea" is listed. Shore then runs `stock["tea"] += 5` and
  `clear stock["tea"]`, and `stock` is `{}`. The ticket says that after those two statements "tea" is
  still listed, with 0. Nothing in a printed copy tells such an entry from any other.
- **A race with a `clear` is never explained.** The ticket says that reports treat it as they do other
  edits, and SPEC.md that surprising merges are explained. `towels` is 10, shore clears it, aurora
  takes 10 off meanwhile, and they meet. `towels` goes from 0 at both sites to -10, with no "merge:"
  line. A race with `towels -= towels` gets one.
- **A `clear` can bring back a value that had lost.** Shore writes "Ann" and aurora writes "Bo" in a
  `shore wins` register. Borealis gets both, and reports `lost "Bo"`. Shore, which never got "Bo",
  clears the register. When that reaches borealis, it shows "Bo", again with no explanation. The same
  happens under `latest wins`, though the `clear` is the latest edit.
- **A later breach can be called `BROKEN FROM THE START`.** The condition is
  `all(age in guests[tour]: age >= 18)`, and `tour` is an empty register. Add 12 to `guests["Wine"]`,
  and then set `tour` to "Wine". Neither step is blamed, and the report ends by saying that the case
  `age = 12` was broken from the start, when there was no such guest. The exit code is 1.

### Also tried, and found right

- 6,000 random programs against a new model, with what src/fuzz/ leaves out: parameters, `let`, `if`,
  `for`, and `int`, `text` and `bool` together. The receiver's or author's whole copy agreed after every
  step. So did the exit code, which was compared where the condition held at the start. A search at
  the end of each never panicked.
- `clear` as the name of a site, a record, a field and an operation at once. A search that finds a
  breach caused by a `clear`. The largest `search` number. 500 sites that meet at once.
- Texts with emoji, joiners, quotes, braces and `//`, and the empty text. Two programs cut short at
  every byte, an empty file, a folder, a pipe and a link.

## 2027-01-09, a second look at the same code

The code hasn't changed, so the review above still stands.

### Bugs, worst first

**1. A written list loses items that happen to be equal, so a breach passes as "ok".**

```
sites shore, aurora
state { adults: counter  children: counter }
operation book(a: int, c: int) {
  require adults + children + a + c <= 10 else "the boat is full"
  adults += a
  children += c
}
condition "ten seats" { sum(n in {adults, children}: n) <= 10 }
story "s" {
  disconnect aurora
  search 2 { shore: book(6, 0)  aurora: book(0, 6) }
  shore: book(6, 0)
  aurora: book(0, 6)
  connect all
}
```

- Right answer: "ten seats" can break, and breaks by merging, since 6 and 6 make 12. README.md calls
  `{…}` a list, and neither it nor NOTES.md says that equal items count once.
- What it did: printed `"ten seats" has no new breach` and `result: ok`, and exited with 0. With
  `book(0, 5)`, which is one passenger fewer, both the search and the story report the breach.
- `count` and `for` do the same. `for n in {a, b} { total += n }` adds 5 when both are 5.
- One test has `==` ignore a repeat, so a list may be meant as a set. If so, users have to be told.

**2. A condition that uses a size or a total for each member takes minutes.**

```
sites shore
state { guests: set<int, add wins> }
operation board(g: int) { add g to guests }
condition "no gaps" { all(g in guests: g <= size(guests)) }
story "s" {
  shore: board(1)  // and so on, up to board(4000), as in test/large.sh
}
```

- Right answer: the same report in about a second. Written as
  `all(k in {size(guests)}: all(g in guests: g <= k))`, it prints the same bytes in 0.3 s.
- What it did: took 148 s. It took 2.5 s for 1,000 guests and 19 s for 2,000, so time grows with the
  cube, where README.md says the square. With a counter, as in
  `all(g in guests: owed[g] <= takings)`, 4,000 guests took 57 s.

**3. `connect all` takes minutes in a large fleet, even when there's almost nothing to pass on.**
Declare shore and 199 ships, `s1` to `s199`, with `state { n: counter }` and
`operation up() { n += 1 }`. The story has `shore: up()` 5,000 times, and then this line 365 times:

    disconnect s1  s1: up()  connect all

- Right answer: the same report in a few seconds. With `connect shore, s1` for `connect all`, only the
  echo of that step differs, and it takes 3 s.
- What it did: took 241 s. With 30 sites it took 6.5 s.
- README.md says that 10,000 disconnects among 200 sites, each with a `connect all`, take about 1 s.
  That held with no updates. After just 100 updates they took 116 s.

### For the owner to decide

README.md or NOTES.md names each of these. Each was seen, and could hurt a user.

- **"No new breach" can miss a delivery that a story blames on merging.** This ends with "ok". With
  `deliver a#1 to d` in place of the search, which is a step that the search may take, it prints
  `BROKEN BY MERGING` and exits with 1. The condition was still false of `d`'s empty copy, so
  README.md and the search's ticket allow that. But NOTES.md says that a search counts "just what a
  story would report as a new one".

  ```
  sites a, b, d
  state { n: counter  waived: counter }
  operation up(x: int) { n += x }
  operation waive() { waived += 1 }
  condition "one" { n == 1 or waived > 0 }
  story "s" {
    disconnect all
    a: up(0)  a -> b  a: up(1)  b: up(1)  a: waive()  b: waive()
    deliver a#2 to d  deliver b#1 to d
    search 0 {}
    connect all
  }
  ```
- **A story can pass without testing anything.** `book` has `require size(guests) < seats`, and the
  story forgets to set `seats`. Both bookings are `refused: seats has no value`, and it ends with
  "ok" and exits with 0, just as if the design were sound.
- **Canceling the last booking can delete a tour,** with no `clear`. `tours` is an `add wins` map of
  sets. Shore removes "Wine" while aurora adds "Bo" to it, and they reconnect. Shore adds "Cy", and
  removes both guests. `tours` is now `{}`, where any other tour would stay listed with no guests.

### Also tried, and found right

- What searches find, which the review above left out. 9,900 random searches of up to three calls
  were compared with playing every continuation as an ordinary story. They had parameters, `require`,
  `if`, `for`, `here`, `clear`, sites in contact and waiting updates. The steps, the ties, what the last
  step printed and `never made an update` all agreed. 1,868 of them reported a story with a delivery.
  Another 341 had too many continuations to compare.
- 60,000 programs with one or two tokens swapped, of which 5,700 still ran. None panicked.
- A search through blocks and `all`s at the depth limit, a sum of 300,000 terms, a byte order mark,
  invalid UTF-8, odd story names and wrong arguments. Three searches that were built to be slow each
  gave up within 6 s.
