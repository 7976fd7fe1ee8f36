# Notes

## Rules that must always hold

1. Sites that have received the same updates hold identical data, whatever the delivery order.
2. Receiving an update twice changes nothing.
3. An edit replaces only values its author had seen, unless the type explicitly declares another
   winner.
4. No update that reached a site is lost, and an update reaches a site only along a chain of links,
   or by a step that sends it there. Sites in contact hold identical data.
5. An operation happens whole or not at all.
6. Every condition that held on each side of a merge and fails after it is reported, and a merge
   is never blamed for something that one of its sides had already broken. That's so even if two
   other sides would have broken it together, so `connect all` may not blame what `connect a, b`
   would.
7. A merge is explained where competing edits come together, such as a `clear` and its rival, and
   not again as the result spreads.
8. Whether an `any` or an `all` is true, false or without an answer never depends on the order of
   its members.
9. A sum over a written list adds every item, whether or not some are equal.
10. Straight after `clear`, the operation reads that counter as 0, or that register as having no
    value, and no other counter or register has changed.
11. A search is right both ways. Its steps, pasted in its place, break that condition at the last
    step, and "no new breach" means that no continuation that it allows breaks it.
12. A search leaves no trace. Every other step prints just what it would without it.
13. An exit code of 0 or 1 means that the whole report was written.

## Other rules

These are the ones that neither SPEC.md nor README.md gives.

### Data and operations

- An author has "seen" even those of a register's values that a winner hides. A hidden value can
  show later, if the winner is replaced by someone who hadn't received the hidden one.
- Under "remove wins", a removal beats unseen additions even if its member or key wasn't there, and
  even after the entry around it has gone. So removing a guest also takes that guest from an entry
  that was removed and made afresh without seeing it.
- Reading inside a missing entry gives 0, an empty collection or no value, and doesn't add it.
- An operation that makes no edit makes no update, and takes no number.
- A counter's total is printed exactly, even past 64 bits.

### Expressions

- A written list reads stored data if it names any, even in a part that's never worked out. The
  variable of an `all` around it isn't stored data.
- A written list with an item that has no answer has none itself. So `any(v in {a, b}: v == "Spa")`
  has no answer if `a` has competing values, even if `b` is "Spa".
- `and`, `or`, `all` and `any` stop as soon as their answer is settled, and a report shows what was
  read until then. Members go in order of value, even those of a written list. `and`, `or`, `count`
  and `sum` also stop at the first thing that has no answer.
- Division rounds toward zero, and texts are compared byte by byte.

### Stories and their reports

- A refused operation isn't a failure of the story. Delivering an update that hasn't been made is.
  The story goes on after either.
- Updates that are waiting are passed on along with those that are applied.
- A merge is judged on its result, and not after each update in it. That includes a delivery that
  lets waiting updates through, which is one step in a search too.
- For an update that's delivered by itself, the other side of the merge is its author's copy just
  after making it.
- A condition that breaks makes the command exit with 1, even if it's later mended. So does one that
  arrives already broken at a site where it had held, even if it was false elsewhere from the start.
- If the collection of an `all` that goes member by member has no answer, none of its members holds.
  So one that's broken when the answer returns isn't a new breach. Nor is losing the answer, if a
  member was already broken.
- "Caused by" names the updates that some side lacked, and that edited a counter, a register or a
  member that the condition asked about, and that some side had differently. No side had them all.
- What a `clear` took is left out of a counter's or a register's explanation.

### Searches

- A search's continuations go on past breaches, of any condition.
- A call is a step of a search whenever it makes an update, even if the data then reads the same.
- `search 0` lists each of its calls as never having made an update.
- A delivery that a search prints names the first of the sites in contact that it reaches.
- `"NAME" can break` comes last in a story's result, after the count of failed steps.
- Each search has its own budget of work, and gives up at the same point on every machine. A breach
  that it reports then is the one that it would report if it finished. If its calls are too many
  even to list, it gives up before it tries anything.
- A search in `setup` runs in every story.

### Writing a program

- `clear` starts a statement if a name follows it, even where `clear` is itself a name.
- Texts can't hold control characters or direction marks, and their only escapes are `\"` and `\\`.
- Names are ASCII. A site can't be named `all`, `keep`, `latest`, `highest` or `lowest`.
- A comment runs to the next line feed or carriage return. The line number in an error counts only
  line feeds.
- Types, blocks and expressions nest at most 200 deep, so that the stack can't overflow.
