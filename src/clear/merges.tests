// What comes of a `clear` that meets edits which its author hadn't seen.
import ../helpers { played, played_smoothly }
import ../merge/change { Action }
import ../merge/by_hand { made, survivors }
import ../samples { register, towels }

test "a clear takes what its author saw, and nothing else" {
  action = each(Action.adjust(5), Action.write(:int(5)))
  added = made(0, [0, 0], ["stock", "soap"], :add)
  seen = made(0, [1, 0], ["stock", "soap"], action)
  beside = made(0, [2, 0], ["stock", "soap bars"], action)
  unseen = made(1, [1, 0], ["stock", "soap"], action)
  cleared = made(0, [3, 0], ["stock", "soap"], :clear)
  expect survivors([added, seen, beside, unseen, cleared]) == [added, unseen, beside]
}

test "two sites that clear one counter leave nothing, and later changes count" {
  ordered = made(0, [0, 0], ["towels"], :adjust(5))
  first = made(0, [1, 0], ["towels"], :clear)
  second = made(1, [1, 0], ["towels"], :clear)
  later = made(1, [1, 1], ["towels"], :adjust(2))
  expect survivors([ordered, first, second]).is_empty()
  expect survivors([ordered, first, second, later]) == [later]
}

test "two sites that clear a counter don't take it below 0, or lose an order that neither saw" {
  steps = `
    a: order(10)  disconnect all  a: ship()  c: order(4)  b: ship()
    exchange a, b  expect a: towels == 0
    connect all  expect a: towels == 4
    `
  expect played_smoothly(towels, steps).lines().filter(line => line.contains("merge:"))
    == ["    merge: towels is 4, since a clear takes only what it had seen"]
}

test "a clear that's delivered again takes nothing more" {
  _ = played_smoothly(
    towels,
    "a: order(10)  a: ship()  b: order(4)  deliver a#2 to b  expect b: towels == 4",
  )
}

test "a clear takes every value that it saw, even a hidden one, and no other, whoever wins" {
  rules = register(each("keep all", "latest wins", "highest wins", "lowest wins", "a wins"))
  steps = `
    disconnect all  a: move(1)  b: move(9)  exchange a, b  c: move(5)
    a: drop()  expect a: size(deck) == 0
    connect all  expect b: deck == 5
    `
  _ = played_smoothly(rules, steps)
}

fn stock(bias: Str) -> Text {
  """
    state \{ stock: map<text, counter, {bias}> }
    operation give(n: int) \{ stock["tea"] += n }
    operation empty() \{ clear stock["tea"] }
    operation delist() \{ remove "tea" from stock }
    """
}

test "a clear doesn't bring back an entry that's removed meanwhile, or count as its rival" {
  steps = `a: give(5)  disconnect all  a: delist()  b: empty()  connect all  expect b: stock == {}`
  expect not played_smoothly(stock(each("add wins", "remove wins")), steps).contains("merge:")
}

test "an entry that only an unseen edit brought back goes when that's cleared" {
  steps = `
    a: give(5)  disconnect all  a: delist()  b: give(2)  connect all  expect a: stock["tea"] == 2
    a: empty()  expect a: stock == {}
    `
  _ = played_smoothly(stock("add wins"), steps)
}

test "so does one whose last member is removed" {
  tours = `
    state { tours: map<text, set<text, add wins>, add wins> }
    operation book(guest: text) { add guest to tours["Wine"] }
    operation cancel(guest: text) { remove guest from tours["Wine"] }
    operation delist() { remove "Wine" from tours }
    `
  steps = `
    a: book("Ann")  disconnect all  a: delist()  b: book("Bo")  connect all  a: book("Cy")
    a: cancel("Bo")  expect a: tours == {"Wine"}
    a: cancel("Cy")  expect a: tours == {}
    `
  _ = played_smoothly(tours, steps)
}

test "a clear can be one of a breach's causes" {
  source = `
    sites shore, aurora
    state { limes: counter  rum: counter }
    operation dump_limes() {
      require rum == 0
      clear limes
    }
    operation load_rum() {
      require rum < limes
      rum += 1
    }
    operation load_limes() { limes += 1 }
    condition "limes for the rum" { rum <= limes }
    story "a clear is one of the causes" {
      shore: load_limes()
      disconnect all
      shore: dump_limes()
      aurora: load_rum()
      connect all
    }
    `
  expected = `
    story "a clear is one of the causes"
      shore: load_limes()
        makes shore#1, which reaches aurora
      disconnect all
      shore: dump_limes()
        makes shore#2, which stays at shore
      aurora: load_rum()
        makes aurora#1, which stays at aurora
      connect all
        shore applies aurora#1
        aurora applies shore#2
        BROKEN BY MERGING: "limes for the rum"
          it held at shore and at aurora, but now it's false
          rum: 1
            was 0 at shore
            was 1 at aurora
          limes: 0
            was 0 at shore
            was 1 at aurora
          caused by shore#2 dump_limes() and aurora#1 load_rum()
      in the end
        at shore and aurora (up to date)
          limes: 0
          rum: 1
          ! breaks "limes for the rum"
      result: "limes for the rum" broke by merging
    `
  expect played(source) == (expected, :went_wrong)
}

test "a search finds that subtracting a tally twice overdraws it, and that clearing it doesn't" {
  rules = `condition "never negative" { towels >= 0 }`
  steps = "a: order(10)  disconnect all  search 3 \{ all: ship()  a: order(1) }"
  report = played_smoothly("{towels} {rules}", steps)
  expect report.contains("has no new breach") and not report.contains("never made an update")
  expect played_smoothly("{towels.replace("clear towels", "towels -= towels")} {rules}", steps)
    .contains("can break")
}
