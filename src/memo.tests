// Remembering saves work, and changes no answer and no report.
import ./condition { broken_cases }
import ./evaluate { Reader }
import ./fleet { Fleet }
import ./samples { outcome, talks_report }
import ./syntax/parser { parse }

const guests = 300

// The first 100 guests are on deck 1, and the rest on deck 2. Each owes 2.
const ship = `
  sites shore
  state {
    guests: set<int, add wins>
    deck: map<int, register<int, keep all>, add wins>
    owed: map<int, counter, add wins>
    berths: map<int, set<int, add wins>, add wins>
    tills: map<int, counter, add wins>
    takings: counter
  }
  operation board() {
    for a in {0, 1, 2} { for b in DIGITS { for c in DIGITS {
      let g = 100 * a + 10 * b + c + 1
      add g to guests
      if a == 0 { deck[g] = 1 } else { deck[g] = 2 }
      add g to berths[deck[g]]
      owed[g] += 2  tills[deck[g]] += 2  takings += 2
    } } }
  }
  condition "c" { TEST }
  story "s" {}
  `

// Returns whether `test` holds, and takes no more than a fixed amount of work for each guest.
fn holds_cheaply(test: Str) -> Bool {
  program = parse(ship.replace("DIGITS", "\{0, 1, 2, 3, 4, 5, 6, 7, 8, 9}").replace("TEST", test))
  var fleet = Fleet(1, program.state)
  _ = fleet.perform(0, "shore", program.operations[0], [], 0)
  data = fleet.replicas[0].store
  var reader = Reader { data, state: program.state, budget: Budget(90 * guests) }
  broken_cases(program.conditions, edit reader).is_empty()
}

// Numbers that go through much of the data, and what each comes to for a guest `g` on either deck.
table Amount   | source: Str                                     | first: Int  | second: Int {
  set_size     | "size(guests)"                                  | 300         | 300
  map_size     | "size(owed)"                                    | 300         | 300
  few_keys     | "size(tills)"                                   | 2           | 2
  total        | "takings"                                       | 600         | 600
  deck_size    | "size(berths[deck[g]])"                         | 100         | 200
  deck_total   | "tills[deck[g]]"                                | 200         | 400
  summed       | "sum(h in guests: owed[h])"                     | 600         | 600
  counted      | "count(h in guests: h > 50)"                    | 250         | 250
  deck_sum     | "sum(h in berths[deck[g]]: owed[h])"            | 200         | 400
  weighted     | "sum(d in tills: tills[d] * deck[g])"           | 600         | 1200
  neighbors    | `sum(d in {deck[g]}: count(h in guests: deck[h] == d))` | 100 | 200
  every_deck   | "sum(d in tills: count(h in guests: deck[h] >= d))" | 500     | 500
  soon_settled | `count(d in {1}: any(h in guests: h <= g))`     | 1           | 1
  compared     | `count(d in {1}: guests == owed)`               | 1           | 1
  deck_is_2    | `count(d in {2}: berths[d] == berths[deck[g]])` | 0           | 1
}

// Ways to say that the test in place of the `_` holds for every guest.
table Sweep | source: Str {
  by_case   | "all(g in guests: _)"
  nested    | "all(k in berths: all(g in berths[k]: _))"
  as_whole  | "not any(g in guests: not _)"
  by_count  | "count(g in guests: _) == size(guests)"
}

test "what's the same for many members isn't worked out for each, and is right for them all" (
  sweep: Sweep,
  a: Amount,
  b: Amount,
) {
  (first, second) = (a.first + b.first, a.second + b.second)
  test = "{a.source} + {b.source} == {first} + (deck[g] - 1) * {second - first}"
  expect holds_cheaply(sweep.source.replace("_", test))
}

test "what has no answer isn't worked out for each member either, and has none for them all" {
  no_answer = "any(g in guests: sum(h in guests: 1 / (h - 200)) == g)"
  expect not holds_cheaply(no_answer) and not holds_cheaply("not {no_answer}")
  expect holds_cheaply("any(g in guests: g == 300 or sum(h in guests: 1 / (h - 200)) == g)")
}

test "reading something before an edit doesn't change how it reads afterward" {
  filled = `
    for a in {1, 2, 3, 4, 5} { for b in {"a", "b", "c", "d", "e", "f", "g", "h", "i", "j"} {
      stock[b] += a  stock[b] += 1  add b to teams["red"]  add b to teams["blue"]
    } }
    `
  reading = each(
    `stock["a"]`,
    `size(stock)`,
    `size(teams)`,
    `size(teams["red"])`,
    `sum(item in stock: stock[item])`,
    `count(team in teams: teams[team] == stock)`,
  )
  change = each(
    `stock["a"] += 1`,
    `stock["z"] += 1`,
    `clear stock["a"]`,
    `remove "a" from stock`,
    `add "z" to teams["red"]`,
    `add "z" to teams["green"]`,
    `remove "a" from teams["red"]`,
    `remove "red" from teams`,
  )
  rest = "{change}  stock[\"seen\"] += {reading}"
  expect outcome("{filled}  let before = {reading}  {rest}") == outcome("{filled}  {rest}")
  expect outcome("{filled}  {rest}").contains(`"seen": `)
}

test "each case lists all that it read, even what an earlier case had already added up" {
  total = "sum(other in talks: size(talks[other].guests) + talks[other].seats)"
  few = "condition \"few\" \{ all(id in talks: {total} < 6) }"
  opened = "a: open(1, 1)  a: open(2, 1)  a: open(3, 1)  a: open(4, 1)  disconnect b"
  last = each(`a: book(2, "Bo")`, `b: book(2, "Bo")  connect all`)
  report = talks_report(few, "{opened}  a: book(1, \"Ann\")  {last}").text
  breaches = report.cut_text("  in the end").0.split_text("    BROKEN BY ").list()[1..]
  expect breaches.size == 4
  for breach in breaches {
    expect breach.contains("talks[4].seats: 1\n")
    expect breach.lines()[1..] == breaches[0].lines()[1..]
  }
}
