# meet

Cruise ships go on editing activity lists and supply requests while they're out of contact with
shore. When the copies meet again, edits that were each fine alone can clash, as when two sites sell
the last seat. `meet` is a command that shows you this before you build the real system.

You write a short program that describes your data, the operations on it, the business conditions
that should hold, and a story of who loses contact with whom. `meet` plays the story with a separate
copy of the data at every site. It prints each copy, explains what the merges decided, and finds the
conditions that held at each site but broke when the copies met. It can also search for a story that
breaks a condition.

The way that copies merge is proved. Reading your program, searching and printing are only tested.
[What's proved and what's tested](#whats-proved-and-whats-tested) has the details.

## A first example

This is the file examples/last-seat.meet:

```
// The smallest example: one seat, sold twice.
sites shore, aurora

state {
  guests: set<text, add wins>
}

operation book(guest: text) {
  require size(guests) < 1 else "the tour is full"
  add guest to guests
}

condition "no overbooking" { size(guests) <= 1 }

story "the last seat" {
  disconnect aurora
  shore: book("Ann")
  aurora: book("Bo")
  connect aurora, shore
}
```

Build the command from the top of this project, and give it that file:

```
stet build -o tmp/meet
tmp/meet examples/last-seat.meet
```

It prints this report:

```
story "the last seat"
  disconnect aurora
  shore: book("Ann")
    makes shore#1, which stays at shore
  aurora: book("Bo")
    makes aurora#1, which stays at aurora
  connect aurora, shore
    shore applies aurora#1
    aurora applies shore#1
    BROKEN BY MERGING: "no overbooking"
      it held at shore and at aurora, but now it's false
      guests: {"Ann", "Bo"}
        was {"Ann"} at shore
        was {"Bo"} at aurora
      caused by shore#1 book("Ann") and aurora#1 book("Bo")
  in the end
    at shore and aurora (up to date)
      guests: {"Ann", "Bo"}
      ! breaks "no overbooking"
  result: "no overbooking" broke by merging
```

Each site saw an empty tour, so each allowed its booking. The condition only broke when the ship
reconnected, and the report names the two updates that caused it. `shore#1` is the first update that
shore made.

## Running it

`meet FILE` plays every story in the file, and `--story NAME` plays just one of them:

```
tmp/meet examples/activities.meet --story "two people move the class"
```

That story breaks a condition too, so it exits with 1, as the first example does. For a sound design,
see examples/supplies.meet. Its conditions survive its stories, its search, and random stories too.
That's tested, not proved.

| Exit code | Meaning |
|-|-|
| 0 | All went well. |
| 1 | A condition broke or can break, or a step failed. |
| 2 | The program can't be read, or has a mistake. |
| 101 | The output couldn't be written. `meet` says so on standard error, however the stories went. |
| 141 | The output went to a pipe whose reader has gone, as with `\| head`. `meet` ends quietly. |

So 0 or 1 means that the whole report was written.

## The language

A program has, in this order: `sites`, any `record`s, the `state`, any `operation`s and
`condition`s, an optional `setup { steps }` that begins every story, and one or more `story`s.
Comments start with `//`. Types are checked before anything runs.

### Types

`T` is `int`, `text` or `bool`. Edits *compete* if neither author had seen the other's.

| Type | When copies meet |
|-|-|
| `counter` | Every site's changes are added up. |
| `register<T, keep all>` | Competing values are all kept, until someone who has seen them writes again. |
| `register<T, latest wins>` | Of competing values, the one written last in the story shows. |
| `register<T, highest wins>`, `register<T, lowest wins>` | The highest or the lowest of them shows. |
| `register<T, shore wins>` | That site's shows. If none of them is that site's, all are kept. |
| `set<T, add wins>` | A removal takes only the additions that it had seen. |
| `set<T, remove wins>` | An addition survives only if it had seen every removal of that member. |
| `map<T, TYPE, add wins>` | Removing a key takes what the remover had seen under it. Unseen edits bring the entry back, with only those edits in it. |
| `map<T, TYPE, remove wins>` | Removing a key also takes the edits under it that hadn't seen the removal. |
| a name declared by `record Name { field: TYPE … }` | Each field merges by itself. |

### Operations

An operation runs at one site. Each change that it makes to the data is an *edit*, and its edits
travel together as one *update*. If it's refused, it changes nothing.

| Statement | |
|-|-|
| `towels += n`, `towels -= n` | Changes a counter. |
| `activities[name].venue = "Spa"` | Writes a register. Writing in a missing entry adds the entry. |
| `add x to guests`, `remove x from guests` | Changes a set's members or a map's keys. |
| `clear towels`, `clear activities[name].host` | Puts a counter back to 0, or leaves a register with no value. |
| `require test`, `require test else "why"` | Refuses the operation unless the test holds at this site. |
| `let x = value`, `if test { … } else { … }`, `for x in guests { … }` | These name a value, choose between blocks, and go through a collection. |

`clear` takes just the changes and values that its site has seen. It never beats an edit that it
hadn't seen, whatever the register's winner, and two sites that clear the same counter leave it at 0,
where `towels -= towels` would subtract it twice. It's always an edit, even if there's nothing to
clear. Clearing a set, a map, a record or a variable is a mistake. A field, a variable or an operation
may still be named `clear`.

In a map, `clear` is like removing something inside an entry: it adds no entry, brings none back, and
doesn't undo the entry's addition. So after `stock["tea"] += 5` and `clear stock["tea"]`, "tea" is
still listed, with 0. The exception is an entry that was removed, and that only unseen edits brought
back. It has no addition, so it goes with the last thing in it, whether that's cleared or removed.

A merge that brings together a `clear` and a *rival*, when no side had both, says so once for that
place. A rival is a surviving change to the counter, or a surviving write to the register whose value
shows after the merge. Clears that meet only each other aren't explained.

```
merge: towels is -10, since a clear takes only what it had seen
  cleared by shore#2 ship()
  changed meanwhile by aurora#1 order(-10)
```

It names just the updates in such pairs. It follows any explanation of the entry's removal, and comes
before the counter's or the register's own.

### Expressions

- Values: `12`, `"text"`, `true`, a variable, a counter or a register. In an operation, `here` is
  the site's name.
- Operators, loosest first: `or`, `and`, `not`, then `== != < <= > >= in` and `not in`, then `+ -`,
  then `* /`.
- Collections: a set's members, a map's keys, a register's values, or a list such as `{1, 2}`. They
  work with `in`, `==`, `size(c)`, `all(x in c: test)`, `any(x in c: test)`, `count(x in c: test)`
  and `sum(x in c: number)`.

A written list has every item that's written, equal or not. `sum`, `count`, `size` and `for` take
each one, in order of value, so `sum(n in {adults, children}: n)` is 12 when both are 6. `==` and `!=`
ignore order and repeats, and an `all` reports a broken value once. A stored collection has each
member once, and a search tries each of its `{…}` choices once.

Using a register as one value has *no answer* if it's empty or has competing values. Nor does
dividing by zero, or passing 64 bits. That refuses an operation, breaks a condition and fails an
`expect`. To allow for it, use the register as a collection, as in `size(venue) == 1`.

`any` is true if some member passes, and `all` is false if some member fails, even if other members
have no answer. Otherwise, if a member has no answer, neither has the whole, and the reason is that
of the first such member.

### Stories

Sites start empty, and each is linked to every other. Two sites are *in contact* if a chain of links
joins them. Sites in contact get each other's updates at once, and pass on whatever reaches them.
Only `connect` and `disconnect` change links.

| Step | |
|-|-|
| `aurora: book("Bo")` | Runs an operation. Aurora's updates are named `aurora#1`, `aurora#2` and so on. |
| `disconnect aurora, borealis` | Removes all of their links, and no others. Sites that were joined only through them lose contact. |
| `connect aurora, shore` | Links each of them to the others that it names. They and all their contacts share everything. |
| `exchange aurora, borealis` | They share everything once. These three steps also take `all`. |
| `aurora -> shore` | Shore gets all that aurora has, one way. |
| `deliver aurora#2 to shore` | One update gets through: late, early or again. It waits until all that its author had seen has arrived. |
| `expect shore: test` | Fails unless the test holds at that site. |
| `search 3 { calls }` | Looks for a continuation that breaks a condition (see Searching). |
| `show` | Prints every copy. The end of a story does that too. |
| `"Any text."` | Puts a line of narration in the report. |

### Conditions

Conditions are checked after every operation and every transfer. One that begins with `all` is
checked for each member separately, and so is an `all` directly inside it. But an `all` over a
written list that reads stored data, as in `all(x in {n}: x < 2)`, is judged as a whole, along with
whatever is inside it, and its variable isn't in the breach's name. A *case* is a condition, or one
member's part of a condition that's checked for each member.

A breach is `BROKEN BY MERGING` if it held on every side that met, and `BROKEN BY THIS OPERATION`
if one site broke it alone. A condition may be false of empty data, but it's `BROKEN FROM THE START`
if some site has it false from the start to the end.

### Searching

A result of "ok" covers only the stories that you thought of. A search tries the others. This one is
the last story in examples/activities.meet, whose `setup` schedules a yoga class and then disconnects
aurora:

```
story "what else could go wrong" {
  search 3 {
    shore: call_off("Yoga")
    all: book("Yoga", {"Bo", "Cy"})
  }
}
```

```
tmp/meet examples/activities.meet --story "what else could go wrong"
```

After the steps of the setup, the report goes on like this, and then explains the merge and the
breach:

```
  search 3
    shore and borealis stay in contact
    "no overbooking" can break:
      shore: call_off("Yoga")
      aurora: book("Yoga", "Bo")
      deliver shore#3 to aurora
        aurora applies shore#3
```

From where the story stands, `search 3` tries every continuation with at most three of the listed
calls, repeats allowed, and any number of deliveries. The number may be 0, and the list empty. The
story then goes on as if the search weren't there.

- `all:` stands for each site, and `{…}` for each value. A line's calls go by site, then by
  arguments, the leftmost changing slowest. A call that's listed twice keeps its first place.
- A call that's refused or makes no update isn't a step.
- A delivery is a `deliver` of any update, even one from before the search, to a site that lacks it
  and can apply it at once.
- Links stay as they are, and the search begins by saying which sites `stay in contact`.

A continuation breaks a condition if a case of it held at some site before the last step, and fails
there after it, whatever is to blame. For each condition, the search prints `has no new breach`, or
`can break:` and the steps, ready to paste in its place, with all that the last one would print.

It picks the continuation with the fewest calls, and then the fewest deliveries. A tie is settled at
the first step that differs: calls come before deliveries, calls go in listed order, and deliveries
by author, number and then receiver. If some condition has no new breach, the search also lists each
call that `never made an update`, since a mistyped argument could otherwise pass for a sound design.

**"No new breach" doesn't cover** more calls, or other operations, sites or arguments than those
listed. Nor does it cover a case that's already broken at a site and stays so, or any change of
links: sites in contact never race, so `disconnect` them first. It tries no `connect`, `exchange` or
`->`, and no delivery that has to wait.

A search that's too large gives up. [How long it takes](#how-long-it-takes) says what size is
practical.

## What's proved and what's tested

The proofs cover how copies merge, who gets which updates, and what's blamed. They hold for any
updates in any order, but don't show that the command always finishes, or never crashes.

**Some jobs are only tested, and every rule below relies on them.** They are reading and checking your
program, turning its statements into edits and its steps into transfers, and working out its
expressions and conditions. All that's printed is only tested too, including the explanations, "caused
by" and which exit code a story gets.

Below, an edit *survives* until it's overwritten, removed or cleared, and a copy's *data* is the edits
that survive in it.

### Merging

- **Agreement.** It's proved that two copies that have received the same updates hold identical data,
  and that sites in contact always hold the same updates.
- **Repeats.** It's proved that receiving an update a second time changes nothing, and that a new
  update is never taken for a repeat.
- **Replacing.** It's proved that an edit replaces only what its author had seen, which is just what
  its site had applied. The one exception is a removal from a `remove wins` set or map, and that
  spares every edit that had seen it. It's also proved that what was overwritten, removed or cleared
  stays gone.

### The types

- **Registers.** It's proved that `keep all` shows every competing value, and that `latest`, `highest`
  and `lowest` show one that no other beats. So is the rule that `shore wins` shows shore's value, or
  all of them if none is shore's. It's only tested that "latest" follows the order of the story.
- **Counters.** It's only tested that a counter's total is the sum of its surviving changes.
- **Sets and maps.** It's proved that a member or a key is listed just if its addition survives, or
  something that was written under it does. Their order and the `in` test are only tested.
- **Clearing.** It's proved that straight after a `clear`, the operation's copy has 0 for that
  counter, or no value for that register, and that no other counter, register or set changes. It's
  also proved that a `clear` never undoes the addition of a map's entry. An entry whose addition was
  removed can still go, as [Operations](#operations) explains.

### Stories

- **Operations.** It's proved that an operation that's refused changes nothing at any site, and that
  otherwise its whole update is applied at once, by just the sites in contact. Deciding whether to
  refuse it is only tested.
- **Contact.** It's proved that sites are in contact just if a chain of links joins them, and that all
  are linked at the start. So are the rules that `connect` adds just the links between the sites that
  it names, that `disconnect` removes just those sites' links, and that no other step changes a link.
- **Transfers.** It's proved that `connect`, `exchange` and `->` give the receivers and their contacts
  just what the senders held, and that `deliver` gives them just that update. It's also proved that no
  other copy changes, and that no site ever loses an update.

### Reports

- **Blame.** It's proved that a merge is blamed for exactly the cases that fail after it and held on
  every side. The sides are the copies that meet, leaving out any whose updates another side has too.
  Gathering the copies that meet, including the author's for a late update, is only tested.
- **Breaches.** It's proved that when a step is checked, a case that held at a site before it and
  fails there after it counts as a problem in the story, whoever is to blame. It's only tested that
  every step is checked, on the right copies, and against what was really broken there before it. It's
  also only tested that a sound story ends with "ok", and that `BROKEN FROM THE START` is right.
- **Searching.** It's proved that a search changes no copy and no link, and that what breaks in its
  continuations doesn't count as having broken in the story. All that it finds is only tested,
  including "no new breach", which story it picks, and when it gives up. So is the rule that later
  steps print just what they would without it.
- **Output.** It's proved that the command only exits with 0 or 1 if all that it printed was written
  out. It's only tested that it prints every story's report, and that it gives the right code and
  message when it can't.

### How the rest is checked

The tests compare the command with plain models that share no code with it:

- src/fuzz/ makes up whole programs, with two to five sites, every type and winner, records, nested
  maps, mixed biases, clears, and conditions with nested `all` and `any`. After every step it checks
  each copy, what arrived or waited, each explanation, and each breach with its sides and its causes,
  and at the end, what was broken from the start. A program there has only one of `int`, `text` and
  `bool`, and its operations have no parameters, branches or loops. Those have example tests.
- src/fuzz/ also puts a search of up to three calls in such stories, and compares all that it prints
  with a model that tries every continuation. It pastes each story in, and plays the whole again
  without the search. Smaller programs there try the ties between stories with many deliveries.
- Written lists with equal items, and sizes and totals that many members share, are compared with
  plain arithmetic on generated expressions.
- src/fuzz/fixed_program.tests plays random stories on one fixed program, against a smaller model of
  its own. src/fuzz/damaged.tests checks that a damaged program is refused or played without a crash.

A few things are checked as the command runs. An update's number and its edits' labels have to fit
together, and only an update that has been made can be delivered. Each story that a search reports is
first played as ordinary steps, and has to break its condition at the last one. Only a bug in `meet`
could fail these checks.

## How long it takes

### Playing a story

Time grows with the square of the number of edits. 5,000 operations of one edit each take about
0.2 s, and 20,000 take 3 s. So do 100,000 edits that are made in loops. Conditions add to that, since
each is worked out afresh after every step. A size, a total or a sum that many members use is worked
out once for them all. Boarding 4,000 guests one at a time takes under 1 s with
`all(g in guests: g <= size(guests))`, and under 3 s with `all(g in guests: owed[g] <= takings)`. A
merge that breaks 28,000 cases takes about 2 s. Five kinds of story cost more:

- A loop inside another that uses the outer one's variable goes through every pair, so a story with
  one grows with the cube. With `all(g in guests: count(h in guests: h == g) == 1)`, 1,000 guests take
  7 s. An operation's `for` also has to work out a `sum` or a `count` again after each edit that it
  makes, and a size or a total after each removal or edit to that part.
- Each update that a story `deliver`s keeps a copy of its author's data, so 10,000 of them take 800 MB.
- Passing on waiting updates again and again grows with the cube. Doing that after each of 4,000 that
  have to wait takes 16 s.
- Each edit is compared with every earlier write or `clear` at its place. Adding to one counter and
  clearing it 10,000 times takes 4 s, and 56,000 times takes 70 s. A search's budget undercounts this,
  so one whose calls each do that, or write one register, a thousand times can take 10 to 40 s.
- Each `disconnect` goes through all the links that are left. 10,000 of them among 200 sites, with a
  `connect all` after each, take about 1 s if there are no updates. With 100, they take two minutes.

### Running a search

A practical search has three or four calls, from a list of about a dozen, at three sites that are
apart. Each further call costs ten to twenty times as much. These were measured at three such sites:

| Search | 3 calls | 4 calls | 5 calls | 6 calls |
|-|-|-|-|-|
| Eight listed, of which six can make an update (test/search.sh) | 0.01 s | 0.05 s | 0.5 s, 140 MB | gives up |
| The 14 in examples/supplies.meet | 0.1 s | 1.2 s, 300 MB | gives up | gives up |

More sites that are apart, updates that are still undelivered, "latest wins" registers and a long
story before the search all make it larger. After 1,000 operations, the first of these gives up at 4
calls. A search stops early once every condition can break. Otherwise it gives up after a fixed
amount of work, which in most of our trials took at most 5 s and 500 MB. It then reports the breaches
that it has settled, and `FAILED: too many stories to try`, which is a failed step.

## Finding your way in the code

`stet test --scripts` runs the tests, and `stet prove` checks the proofs. NOTES.md lists the rules that
must always hold, and the finer ones that this page leaves out.

The code has its own words for some of the things on this page:

| This page says | The code says |
|-|-|
| an edit | a `Change`, since `edit` is a reserved word in Stet |
| an edit survives | a change *stands*, and a store's `standing` lists those that do |
| sites are in contact | they are on the same *network*, and a *group* lists a network's sites |
| a site's copy | a `Replica` |

| Job | Code | Tests |
|-|-|-|
| Reading a program | src/syntax/ | src/syntax/ |
| Merging copies, and reading their data | src/merge/, view.stet | src/merge/, view.tests |
| Contact and transfers | fleet.stet, links.stet | fleet.tests |
| Expressions | evaluate.stet, memo.stet | evaluate.tests, lists.tests, quantifiers.tests, memo.tests |
| Operations | operation.stet | operation.tests, and src/clear/ for all about `clear` |
| Playing a story | play.stet, authors.stet, arrivals.stet, snapshot.stet | play.tests, authors.tests |
| Explaining a merge | explain.stet, meeting.stet | explain.tests |
| Conditions and blame | condition.stet, findings.stet, causes.stet | findings.tests |
| Searching | search.stet, copies.stet, budget.stet, rehearsal.stet | search.tests, budget.tests |
| The command | main.stet | main.tests, and the scripts in test/ |

Those files are in src/. The tests share the helpers in helpers.tests, and the small programs in
samples.tests.
