// How a merge is explained when it brings together a `clear` and a rival.
import ../helpers { explained, played, played_smoothly }
import ../samples { register, towels }

test "a race with a clear is explained once" {
  source = `
    sites shore, aurora, borealis
    state { towels: counter }
    operation order(n: int) { towels += n }
    operation ship() { clear towels }
    story "explained once" {
      shore: order(10)
      disconnect all
      shore: ship()
      aurora: order(-10)
      connect shore, aurora
      connect all
    }
    `
  expected = `
    story "explained once"
      shore: order(10)
        makes shore#1, which reaches aurora and borealis
      disconnect all
      shore: ship()
        makes shore#2, which stays at shore
      aurora: order(-10)
        makes aurora#1, which stays at aurora
      connect shore, aurora
        shore applies aurora#1
        aurora applies shore#2
        merge: towels is -10, since a clear takes only what it had seen
          cleared by shore#2 ship()
          changed meanwhile by aurora#1 order(-10)
      connect all
        shore and aurora get nothing new
        borealis applies shore#2 and aurora#1
      in the end
        at shore, aurora and borealis (up to date)
          towels: -10
      result: ok
    `
  expect played(source) == (expected, :ok)
}

test "clears are only explained when they meet a change, and before the counter is" {
  source = `
    sites shore, aurora, borealis
    state { towels: counter }
    operation order(n: int) { towels += n }
    operation ship() { clear towels }
    story "two clears, and then two orders" {
      shore: order(10)
      disconnect all
      aurora: ship()
      shore: ship()
      connect shore, aurora
      shore: order(3)
      borealis: order(4)
      connect all
    }
    `
  expected = `
    story "two clears, and then two orders"
      shore: order(10)
        makes shore#1, which reaches aurora and borealis
      disconnect all
      aurora: ship()
        makes aurora#1, which stays at aurora
      shore: ship()
        makes shore#2, which stays at shore
      connect shore, aurora
        shore applies aurora#1
        aurora applies shore#2
      shore: order(3)
        makes shore#3, which reaches aurora
      borealis: order(4)
        makes borealis#1, which stays at borealis
      connect all
        shore and aurora apply borealis#1
        borealis applies shore#2-3 and aurora#1
        merge: towels is 7, since a clear takes only what it had seen
          cleared by aurora#1 ship() and shore#2 ship()
          changed meanwhile by borealis#1 order(4)
        merge: towels is 7, since a counter adds up every site's changes
          +3 from shore#3
          +4 from borealis#1
      in the end
        at shore, aurora and borealis (up to date)
          towels: 7
      result: ok
    `
  expect played(source) == (expected, :ok)
}

test "a clear that brings back a value that had lost is explained" {
  source = `
    sites shore, aurora, borealis
    state { host: register<text, shore wins> }
    operation pick(who: text) { host = who }
    operation quit() { clear host }
    story "a value that had lost comes back" {
      disconnect all
      shore: pick("Ann")
      aurora: pick("Bo")
      shore -> borealis
      aurora -> borealis
      shore: quit()
      shore -> borealis
    }
    `
  expected = `
    story "a value that had lost comes back"
      disconnect all
      shore: pick("Ann")
        makes shore#1, which stays at shore
      aurora: pick("Bo")
        makes aurora#1, which stays at aurora
      shore -> borealis
        borealis applies shore#1
      aurora -> borealis
        borealis applies aurora#1
        merge: host is "Ann", since shore wins
          kept "Ann" from shore#1 pick("Ann")
          lost "Bo" from aurora#1 pick("Bo")
      shore: quit()
        makes shore#2, which stays at shore
      shore -> borealis
        borealis applies shore#2
        merge: host is "Bo", since a clear takes only what it had seen
          cleared by shore#2 quit()
          changed meanwhile by aurora#1 pick("Bo")
      in the end
        at shore (without aurora#1)
          host: no value
        at aurora (without shore#1-2)
          host: "Bo"
        at borealis (up to date)
          host: "Bo"
      result: ok
    `
  expect played(source) == (expected, :ok)
}

test "a write whose value doesn't show is no rival of a clear" {
  source = `
    sites shore, aurora, borealis
    state { host: register<text, shore wins> }
    operation pick(who: text) { host = who }
    operation quit() { clear host }
    story "a value that doesn't show is no rival" {
      disconnect aurora
      shore: quit()
      shore: pick("Cy")
      aurora: pick("Bo")
      connect all
    }
    `
  expected = `
    story "a value that doesn't show is no rival"
      disconnect aurora
      shore: quit()
        makes shore#1, which reaches borealis
      shore: pick("Cy")
        makes shore#2, which reaches borealis
      aurora: pick("Bo")
        makes aurora#1, which stays at aurora
      connect all
        shore and borealis apply aurora#1
        aurora applies shore#1-2
        merge: host is "Cy", since shore wins
          kept "Cy" from shore#2 pick("Cy")
          lost "Bo" from aurora#1 pick("Bo")
      in the end
        at shore, aurora and borealis (up to date)
          host: "Cy"
      result: ok
    `
  expect played(source) == (expected, :ok)
}

test "a clear is explained after its entry's removal" {
  source = `
    sites shore, aurora, borealis
    state { stock: map<text, counter, add wins> }
    operation give(n: int) { stock["tea"] += n }
    operation empty() { clear stock["tea"] }
    operation delist() { remove "tea" from stock }
    story "a removal, a clear and a change" {
      shore: give(5)
      disconnect all
      shore: delist()
      aurora: empty()
      borealis: give(2)
      connect all
    }
    `
  expected = `
    story "a removal, a clear and a change"
      shore: give(5)
        makes shore#1, which reaches aurora and borealis
      disconnect all
      shore: delist()
        makes shore#2, which stays at shore
      aurora: empty()
        makes aurora#1, which stays at aurora
      borealis: give(2)
        makes borealis#1, which stays at borealis
      connect all
        shore applies aurora#1 and borealis#1
        aurora applies shore#2 and borealis#1
        borealis applies shore#2 and aurora#1
        merge: stock["tea"] survives its removal, since additions win
          removed by shore#2 delist()
          changed meanwhile by borealis#1 give(2)
          the removal still took what it had seen of its value
        merge: stock["tea"] is 2, since a clear takes only what it had seen
          cleared by aurora#1 empty()
          changed meanwhile by borealis#1 give(2)
      in the end
        at shore, aurora and borealis (up to date)
          stock:
            "tea": 2
      result: ok
    `
  expect played(source) == (expected, :ok)
}

test "a counter's explanation leaves out what was cleared" {
  steps = "disconnect all  a: order(10)  a: ship()  a: order(3)  b: order(4)  connect all"
  expect played_smoothly(towels, steps).contains(
    "towels is 7, since a counter adds up every site's changes\n      +3 from a#3\n      +4 from b#1\n"
  )
}

// Each operation makes its edit twice, and still has to be named once.
const doubled = `
  state { towels: counter }
  operation order(n: int) { towels += n  towels += n }
  operation ship() { clear towels  clear towels }
  `

test "a clear's rival is explained where they come together, and not as the result spreads" {
  meeting = each("a -> b", "deliver a#1 to b", "exchange a, b", "connect a, b")
  spreading = each("b -> c", "b -> a", "exchange b, c", "connect all")
  expect explained(doubled, "disconnect all  a: ship()  b: order(1)  {meeting}  {spreading}") == `
    towels is 2, since a clear takes only what it had seen
      cleared by a#1 ship()
      changed meanwhile by b#1 order(1)
    `
}

test "only the clears and the changes that hadn't met before are named" {
  steps = `
    disconnect all  a: ship()  a -> b  b: order(1)  c: order(2)  c: ship()  c: order(3)  c: ship()
    b -> c
    `
  expect explained(doubled, steps) == `
    towels is 2, since a clear takes only what it had seen
      cleared by c#2 ship() and c#4 ship()
      changed meanwhile by b#1 order(1)
    `
}

test "a write that lost is a clear's rival if its value shows all the same" {
  rules = register("a wins")
  expect explained(rules, "disconnect all  a: drop()  a: move(1)  b: move(1)  connect all") == `
    deck is 1, since a clear takes only what it had seen
      cleared by a#1 drop()
      changed meanwhile by b#1 move(1)
    `
}

test "clears that meet only each other need no explanation" {
  expect explained(doubled, "a: order(1)  disconnect all  a: ship()  b: ship()  connect all") == ""
}
