// How a merge is explained. Races with a `clear` are in clear/explanations.tests.
import ./helpers { explained, played }
import ./samples { register }

const two_moves = "a: move(1)  disconnect all  a: move(9)  b: move(4)  connect all"

test "competing writes" {
  expect explained(register("keep all"), two_moves) == `
    deck is {4, 9} (competing), since the register keeps all competing values
      kept 9 from a#2 move(9)
      kept 4 from b#1 move(4)
    `
  expect explained(register("latest wins"), two_moves) == `
    deck is 4, since the latest value wins
      lost 9 from a#2 move(9)
      kept 4 from b#1 move(4)
    `
  expect explained(register("highest wins"), two_moves)
    .starts_with("deck is 9, since the highest value wins\n")
  expect explained(register("lowest wins"), two_moves)
    .starts_with("deck is 4, since the lowest value wins\n")
  expect explained(register("a wins"), two_moves).starts_with("deck is 9, since a wins\n")
  expect explained(register("c wins"), two_moves)
    .starts_with("deck is \{4, 9} (competing), since only c wins, and")
}

test "catching up, agreeing and hearing old news need no explanation" {
  rules = register("keep all")
  expect explained(rules, "disconnect all  a: move(1)  a -> b  b: move(2)  connect all") == ""
  expect explained(rules, "disconnect all  a: move(1)  b: move(1)  connect all") == ""
  expect explained(rules, "disconnect all  a: move(1)  b: move(2)  a -> b  b -> c  connect all")
      .count("deck is")
    == 1
}

test "a merge is explained when a waiting update is let through" {
  steps = "disconnect all  a: move(1)  a: move(2)  a: move(3)  b: move(4)  deliver a#2 to b  deliver a#1 to b"
  expect explained(register("a wins"), steps) == `
    deck is 2, since a wins
      kept 2 from a#2 move(2)
      lost 4 from b#1 move(4)
    `
}

test "a counter" {
  rules = "state \{ towels: counter } operation stock(n: int) \{ towels += n }"
  expect explained(
    rules,
    "a: stock(9)  disconnect b  b: stock(-4)  a: stock(2)  b: stock(-3)  b -> c",
  ) == `
    towels is 4, since a counter adds up every site's changes
      +2 from a#2
      -7 from b#1-2
    `
}

fn guests(bias: Str) -> Text {
  """
    state \{ guests: set<text, {bias}> }
    operation book() \{ add "Ann" to guests }
    operation cancel() \{ remove "Ann" from guests }
    """
}

test "a set's member that's removed and added" {
  steps = "a: book()  disconnect all  a: cancel()  b: book()  connect all"
  expect explained(guests("add wins"), steps) == `
    guests["Ann"] survives its removal, since additions win
      removed by a#2 cancel()
      added meanwhile by b#1 book()
    `
  expect explained(guests("remove wins"), steps) == `
    guests["Ann"] loses what was added without seeing its removal, since removals win
      removed by a#2 cancel()
      discarded from b#1 book()
    `
  agreed = "a: book()  disconnect all  a: cancel()  b: book()  b: cancel()  connect all"
  expect explained(guests(each("add wins", "remove wins")), agreed) == ""
}

fn talks(bias: Str) -> Text {
  """
    record Talk \{ room: register<text, keep all>  seats: counter }
    state \{ talks: map<int, Talk, {bias}> }
    operation open() \{ talks[1].room = "Spa" }
    operation book() \{ talks[1].seats += 1 }
    operation cancel() \{ remove 1 from talks }
    """
}

test "a map's entry that's removed and changed" {
  steps = "a: open()  disconnect all  a: cancel()  b: book()  connect all"
  expect explained(talks("add wins"), steps) == `
    talks[1] survives its removal, since additions win
      removed by a#2 cancel()
      changed meanwhile by b#1 book()
      the removal still took what it had seen of room
    `
  expect explained(talks("remove wins"), steps) == `
    talks[1] loses what was changed without seeing its removal, since removals win
      removed by a#2 cancel()
      discarded from b#1 book()
    `
}

test "two entries with one key" {
  expect explained(talks("add wins"), "disconnect all  a: open()  b: book()  connect all") == `
    talks[1] combines entries that were added separately under the same key
      added by a#1 open() and b#1 book()
    `
}

test "one merge explains both biases, and a key that was added twice" {
  source = `
    sites shore, aurora
    record Request { crates: counter }
    state {
      guests: set<text, add wins>
      tours: map<text, counter, remove wins>
      requests: map<int, Request, add wins>
    }
    operation join() { add "Ann" to guests  tours["Wine"] += 1 }
    operation drop() { remove "Ann" from guests  remove "Wine" from tours }
    operation ask(n: int) { requests[7].crates += n }
    story "both biases, and one key twice" {
      shore: join()
      disconnect aurora
      shore: drop()
      aurora: join()
      shore: ask(2)
      aurora: ask(3)
      connect all
    }
    `
  expected = `
    story "both biases, and one key twice"
      shore: join()
        makes shore#1, which reaches aurora
      disconnect aurora
      shore: drop()
        makes shore#2, which stays at shore
      aurora: join()
        makes aurora#1, which stays at aurora
      shore: ask(2)
        makes shore#3, which stays at shore
      aurora: ask(3)
        makes aurora#2, which stays at aurora
      connect all
        shore applies aurora#1-2
        aurora applies shore#2-3
        merge: guests["Ann"] survives its removal, since additions win
          removed by shore#2 drop()
          added meanwhile by aurora#1 join()
        merge: tours["Wine"] loses what was changed without seeing its removal, since removals win
          removed by shore#2 drop()
          discarded from aurora#1 join()
        merge: requests[7] combines entries that were added separately under the same key
          added by shore#3 ask(2) and aurora#2 ask(3)
        merge: requests[7].crates is 5, since a counter adds up every site's changes
          +2 from shore#3
          +3 from aurora#2
      in the end
        at shore and aurora (up to date)
          guests: {"Ann"}
          tours: {}
          requests:
            7:
              crates: 5
      result: ok
    `
  expect played(source) == (expected, :ok)
}

test "the highest and the lowest win by number, and a silent winner leaves every value" {
  source = `
    sites shore, aurora, borealis
    state {
      most: register<int, highest wins>
      least: register<int, lowest wins>
      agreed: register<int, shore wins>
    }
    operation offer(n: int) { most = n  least = n  agreed = n }
    story "shore is silent" {
      disconnect all
      borealis: offer(10)
      aurora: offer(9)
      exchange aurora, borealis
    }
    `
  expected = `
    story "shore is silent"
      disconnect all
      borealis: offer(10)
        makes borealis#1, which stays at borealis
      aurora: offer(9)
        makes aurora#1, which stays at aurora
      exchange aurora, borealis
        aurora applies borealis#1
        borealis applies aurora#1
        merge: most is 10, since the highest value wins
          lost 9 from aurora#1 offer(9)
          kept 10 from borealis#1 offer(10)
        merge: least is 9, since the lowest value wins
          kept 9 from aurora#1 offer(9)
          lost 10 from borealis#1 offer(10)
        merge: agreed is {9, 10} (competing), since only shore wins, and none of the values is its own
          kept 9 from aurora#1 offer(9)
          kept 10 from borealis#1 offer(10)
      in the end
        at shore (without aurora#1 and borealis#1)
          most: no value
          least: no value
          agreed: no value
        at aurora and borealis (up to date)
          most: 10
          least: 9
          agreed: {9, 10} (competing)
      result: ok
    `
  expect played(source) == (expected, :ok)
}
