// What comes of a `clear` that meets edits which its author hadn't seen.
import ./helpers { played_smoothly }

const towels = `
  state { towels: counter }
  operation order(n: int) { towels += n }
  operation ship() { clear towels }
  `

test "two sites that clear a counter don't take it below 0, or lose an order that neither saw" {
  steps = `
    a: order(10)  disconnect all  a: ship()  c: order(4)  b: ship()
    exchange a, b  expect a: towels == 0
    connect all  expect a: towels == 4
    `
  expect played_smoothly(towels, steps).lines().filter(line => line.contains("merge:"))
    == ["    merge: towels is 4, since a clear takes only what it had seen"]
}

test "a clear that's delivered again takes nothing more" {
  _ = played_smoothly(
    towels,
    "a: order(10)  a: ship()  b: order(4)  deliver a#2 to b  expect b: towels == 4",
  )
}

test "a counter's explanation leaves out what was cleared" {
  steps = "disconnect all  a: order(10)  a: ship()  a: order(3)  b: order(4)  connect all"
  expect played_smoothly(towels, steps).contains(
    "towels is 7, since a counter adds up every site's changes\n      +3 from a#3\n      +4 from b#1\n"
  )
}

fn register(winner: Str) -> Text {
  """
    state \{ deck: register<int, {winner}> }
    operation move(to: int) \{ deck = to }
    operation drop() \{ clear deck }
    """
}

test "a clear takes every value that it saw, even a hidden one, and no other, whoever wins" {
  rules = register(each("keep all", "latest wins", "highest wins", "lowest wins", "a wins"))
  steps = `
    disconnect all  a: move(1)  b: move(9)  exchange a, b  c: move(5)
    a: drop()  expect a: size(deck) == 0
    connect all  expect b: deck == 5
    `
  _ = played_smoothly(rules, steps)
}

fn stock(bias: Str) -> Text {
  """
    state \{ stock: map<text, counter, {bias}> }
    operation give(n: int) \{ stock["tea"] += n }
    operation empty() \{ clear stock["tea"] }
    operation delist() \{ remove "tea" from stock }
    """
}

test "a clear doesn't bring back an entry that's removed meanwhile, or count as its rival" {
  steps = `a: give(5)  disconnect all  a: delist()  b: empty()  connect all  expect b: stock == {}`
  expect not played_smoothly(stock(each("add wins", "remove wins")), steps).contains("merge:")
}

test "an entry that only an unseen edit brought back goes when that's cleared" {
  steps = `
    a: give(5)  disconnect all  a: delist()  b: give(2)  connect all  expect a: stock["tea"] == 2
    a: empty()  expect a: stock == {}
    `
  _ = played_smoothly(stock("add wins"), steps)
}

test "so does one whose last member is removed" {
  tours = `
    state { tours: map<text, set<text, add wins>, add wins> }
    operation book(guest: text) { add guest to tours["Wine"] }
    operation cancel(guest: text) { remove guest from tours["Wine"] }
    operation delist() { remove "Wine" from tours }
    `
  steps = `
    a: book("Ann")  disconnect all  a: delist()  b: book("Bo")  connect all  a: book("Cy")
    a: cancel("Bo")  expect a: tours == {"Wine"}
    a: cancel("Cy")  expect a: tours == {}
    `
  _ = played_smoothly(tours, steps)
}

test "a search finds that subtracting a tally twice overdraws it, and that clearing it doesn't" {
  rules = `condition "never negative" { towels >= 0 }`
  steps = "a: order(10)  disconnect all  search 3 \{ all: ship()  a: order(1) }"
  report = played_smoothly("{towels} {rules}", steps)
  expect report.contains("has no new breach") and not report.contains("never made an update")
  expect played_smoothly("{towels.replace("clear towels", "towels -= towels")} {rules}", steps)
    .contains("can break")
}
