# Reviews

## 2027-01-09, after `clear` was added

### Bugs, worst first

**1. A report that shows a problem can be lost without a word.**

    tmp/meet examples/last-seat.meet > /dev/full; echo $?

- Right answer: 101 and a message. README.md says "If its output can't be written, it exits with
  101", and examples/supplies.meet, whose stories go well, does just that.
- What it did: exited with 1, and printed nothing on standard error. That's just what it does when
  the report was saved, so on a full disk nobody learns that the report of a breach is missing. It
  did the same for a failed `expect`, for a report of 540 KB, and with standard output closed (`>&-`).

**2. One merge that breaks many cases takes minutes.** Two sites each sell the same 1,000 seats for
each of 28 days:

```
sites shore, aurora
state { sold: map<int, counter, add wins> }
operation sell(day: int) {
  for a in {0,1,2,3,4,5,6,7,8,9} { for b in {0,1,2,3,4,5,6,7,8,9} { for c in {0,1,2,3,4,5,6,7,8,9} {
    sold[day*1000 + a*100 + b*10 + c] += 1
  } } }
}
condition "sold once" { all(s in sold: sold[s] <= 1) }
story "s" {
  disconnect aurora
  shore: sell(0)  aurora: sell(0)  // and so on, up to sell(27)
  connect all
}
```

- Right answer: the same report in a few seconds. With `<= 2`, the same edits, checks and 28,000
  explanations take 1.2 s. README.md gives 3 s for 100,000 edits in loops, and this isn't one of its
  four kinds of story that cost more.
- What it did: took 103 s to report the 28,000 breaches, of six lines each. At the size that
  test/large.sh uses (4,000 guests, 28 daily charges), a limit that every guest passes in the merge
  took 16 s, and one that none passes took 1.5 s.

### For the owner to decide

README.md or NOTES.md names each of these, so they may be meant. Each was seen, and could hurt a user.

- **A `clear` can delete a map's entry.** Shore removes "tea" from `stock` (`add wins`) while aurora
  adds 2 to it, and they reconnect, so "tea" is listed. Shore then runs `stock["tea"] += 5` and
  `clear stock["tea"]`, and `stock` is `{}`. The ticket says that after those two statements "tea" is
  still listed, with 0. Nothing in a printed copy tells such an entry from any other.
- **A race with a `clear` is never explained.** The ticket says that reports treat it as they do other
  edits, and SPEC.md that surprising merges are explained. `towels` is 10, shore clears it, aurora
  takes 10 off meanwhile, and they meet. `towels` goes from 0 at both sites to -10, with no "merge:"
  line. A race with `towels -= towels` gets one.
- **A `clear` can bring back a value that had lost.** Shore writes "Ann" and aurora writes "Bo" in a
  `shore wins` register. Borealis gets both, and reports `lost "Bo"`. Shore, which never got "Bo",
  clears the register. When that reaches borealis, it shows "Bo", again with no explanation. The same
  happens under `latest wins`, though the `clear` is the latest edit.
- **A later breach can be called `BROKEN FROM THE START`.** The condition is
  `all(age in guests[tour]: age >= 18)`, and `tour` is an empty register. Add 12 to `guests["Wine"]`,
  and then set `tour` to "Wine". Neither step is blamed, and the report ends by saying that the case
  `age = 12` was broken from the start, when there was no such guest. The exit code is 1.

### Also tried, and found right

- 6,000 random programs against a new model, with what src/fuzz/ leaves out: parameters, `let`, `if`,
  `for`, and `int`, `text` and `bool` together. The receiver's or author's whole copy agreed after every
  step. So did the exit code, which was compared where the condition held at the start. A search at
  the end of each never panicked.
- `clear` as the name of a site, a record, a field and an operation at once. A search that finds a
  breach caused by a `clear`. The largest `search` number. 500 sites that meet at once.
- Texts with emoji, joiners, quotes, braces and `//`, and the empty text. Two programs cut short at
  every byte, an empty file, a folder, a pipe and a link.
