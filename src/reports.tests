// Whole programs of one story, and all that's reported of them.
import ./helpers { played }

test "two ships lose contact when the shore that joined them is disconnected" {
  source = `
    sites shore, aurora, borealis
    state { guests: set<text, add wins> }
    operation book(guest: text) {
      require size(guests) < 1 else "the tour is full"
      add guest to guests
    }
    condition "no overbooking" { size(guests) <= 1 }
    story "outage" {
      disconnect all
      connect aurora, shore
      connect borealis, shore
      disconnect shore
      aurora: book("Ann")
      borealis: book("Bo")
      connect all
    }
    `
  expected = `
    story "outage"
      disconnect all
      connect aurora, shore
        shore gets nothing new
        aurora gets nothing new
      connect borealis, shore
        shore and aurora get nothing new
        borealis gets nothing new
      disconnect shore
      aurora: book("Ann")
        makes aurora#1, which stays at aurora
      borealis: book("Bo")
        makes borealis#1, which stays at borealis
      connect all
        shore applies aurora#1 and borealis#1
        aurora applies borealis#1
        borealis applies aurora#1
        BROKEN BY MERGING: "no overbooking"
          it held at aurora and at borealis, but now it's false
          guests: {"Ann", "Bo"}
            was {"Ann"} at aurora
            was {"Bo"} at borealis
          caused by aurora#1 book("Ann") and borealis#1 book("Bo")
      in the end
        at shore, aurora and borealis (up to date)
          guests: {"Ann", "Bo"}
          ! breaks "no overbooking"
      result: "no overbooking" broke by merging
    `
  expect played(source) == (expected, :went_wrong)
}

test "a chain of links breaks in the middle, and an exchange is no link" {
  source = `
    sites shore, aurora, borealis, celeste
    state { towels: counter }
    operation load() { towels += 1 }
    story "a chain breaks in the middle" {
      disconnect all
      connect aurora, borealis
      connect borealis, shore
      connect shore, celeste
      aurora: load()
      exchange aurora, celeste
      disconnect shore
      aurora: load()
      celeste: load()
    }
    `
  expected = `
    story "a chain breaks in the middle"
      disconnect all
      connect aurora, borealis
        aurora gets nothing new
        borealis gets nothing new
      connect borealis, shore
        shore gets nothing new
        aurora and borealis get nothing new
      connect shore, celeste
        shore, aurora and borealis get nothing new
        celeste gets nothing new
      aurora: load()
        makes aurora#1, which reaches shore, borealis and celeste
      exchange aurora, celeste
        shore, aurora, borealis and celeste get nothing new
      disconnect shore
      aurora: load()
        makes aurora#2, which reaches borealis
      celeste: load()
        makes celeste#1, which stays at celeste
      in the end
        at shore (without aurora#2 and celeste#1)
          towels: 1
        at aurora and borealis (without celeste#1)
          towels: 2
        at celeste (without aurora#2)
          towels: 2
      result: ok
    `
  expect played(source) == (expected, :ok)
}

test "the first links stay, but a ship that came back has only its new one" {
  source = `
    sites shore, aurora, borealis, celeste
    state { towels: counter }
    operation load() { towels += 1 }
    story "the first links stay, but a ship that came back has only its new one" {
      disconnect aurora
      connect aurora, shore
      disconnect shore
      aurora: load()
      borealis: load()
      connect shore, aurora, borealis
      disconnect shore
      aurora: load()
    }
    `
  expected = `
    story "the first links stay, but a ship that came back has only its new one"
      disconnect aurora
      connect aurora, shore
        shore, borealis and celeste get nothing new
        aurora gets nothing new
      disconnect shore
      aurora: load()
        makes aurora#1, which stays at aurora
      borealis: load()
        makes borealis#1, which reaches celeste
      connect shore, aurora, borealis
        shore applies aurora#1 and borealis#1
        aurora applies borealis#1
        borealis and celeste apply aurora#1
        merge: towels is 2, since a counter adds up every site's changes
          +1 from aurora#1
          +1 from borealis#1
      disconnect shore
      aurora: load()
        makes aurora#2, which reaches borealis and celeste
      in the end
        at shore (without aurora#2)
          towels: 2
        at aurora, borealis and celeste (up to date)
          towels: 3
      result: ok
    `
  expect played(source) == (expected, :ok)
}

test "a condition is checked after a comment that ends in a carriage return" {
  source = `
    sites shore
    state { n: counter }
    operation take() { n -= 1 }
    // stock<CR>condition "stock" { n >= 0 }
    story "s" {
      shore: take()
    }
    `.replace("<CR>", "\r")
  expected = `
    story "s"
      shore: take()
        makes shore#1, which stays at shore
        BROKEN BY THIS OPERATION: "stock"
          now it's false
          n: -1
      in the end
        at shore (up to date)
          n: -1
          ! breaks "stock"
      result: "stock" broke without any merge
    `
  expect played(source) == (expected, :went_wrong)
}

test "one merge explains both biases, and a key that was added twice" {
  source = `
    sites shore, aurora
    record Request { crates: counter }
    state {
      guests: set<text, add wins>
      tours: map<text, counter, remove wins>
      requests: map<int, Request, add wins>
    }
    operation join() { add "Ann" to guests  tours["Wine"] += 1 }
    operation drop() { remove "Ann" from guests  remove "Wine" from tours }
    operation ask(n: int) { requests[7].crates += n }
    story "both biases, and one key twice" {
      shore: join()
      disconnect aurora
      shore: drop()
      aurora: join()
      shore: ask(2)
      aurora: ask(3)
      connect all
    }
    `
  expected = `
    story "both biases, and one key twice"
      shore: join()
        makes shore#1, which reaches aurora
      disconnect aurora
      shore: drop()
        makes shore#2, which stays at shore
      aurora: join()
        makes aurora#1, which stays at aurora
      shore: ask(2)
        makes shore#3, which stays at shore
      aurora: ask(3)
        makes aurora#2, which stays at aurora
      connect all
        shore applies aurora#1-2
        aurora applies shore#2-3
        merge: guests["Ann"] survives its removal, since additions win
          removed by shore#2 drop()
          added meanwhile by aurora#1 join()
        merge: tours["Wine"] loses what was changed without seeing its removal, since removals win
          removed by shore#2 drop()
          discarded from aurora#1 join()
        merge: requests[7] combines entries that were added separately under the same key
          added by shore#3 ask(2) and aurora#2 ask(3)
        merge: requests[7].crates is 5, since a counter adds up every site's changes
          +2 from shore#3
          +3 from aurora#2
      in the end
        at shore and aurora (up to date)
          guests: {"Ann"}
          tours: {}
          requests:
            7:
              crates: 5
      result: ok
    `
  expect played(source) == (expected, :ok)
}

test "the highest and the lowest win by number, and a silent winner leaves every value" {
  source = `
    sites shore, aurora, borealis
    state {
      most: register<int, highest wins>
      least: register<int, lowest wins>
      agreed: register<int, shore wins>
    }
    operation offer(n: int) { most = n  least = n  agreed = n }
    story "shore is silent" {
      disconnect all
      borealis: offer(10)
      aurora: offer(9)
      exchange aurora, borealis
    }
    `
  expected = `
    story "shore is silent"
      disconnect all
      borealis: offer(10)
        makes borealis#1, which stays at borealis
      aurora: offer(9)
        makes aurora#1, which stays at aurora
      exchange aurora, borealis
        aurora applies borealis#1
        borealis applies aurora#1
        merge: most is 10, since the highest value wins
          lost 9 from aurora#1 offer(9)
          kept 10 from borealis#1 offer(10)
        merge: least is 9, since the lowest value wins
          kept 9 from aurora#1 offer(9)
          lost 10 from borealis#1 offer(10)
        merge: agreed is {9, 10} (competing), since only shore wins, and none of the values is its own
          kept 9 from aurora#1 offer(9)
          kept 10 from borealis#1 offer(10)
      in the end
        at shore (without aurora#1 and borealis#1)
          most: no value
          least: no value
          agreed: no value
        at aurora and borealis (up to date)
          most: 10
          least: 9
          agreed: {9, 10} (competing)
      result: ok
    `
  expect played(source) == (expected, :ok)
}

test "an operation that's refused partway leaves nothing behind" {
  source = `
    sites shore
    state { crates: counter  load: register<text, keep all> }
    operation share(total: int, ships: int) {
      crates += 1
      let each = total * 2 / ships
      if each > 5 { load = "heavy" } else if each > 0 { load = "light" } else { clear load }
      require each >= 0
      crates += each
    }
    story "a refusal leaves nothing behind" {
      shore: share(7, 0)
      shore: share(9223372036854775807, 1)
      shore: share(-7, 4)
      shore: share(7, 4)
    }
    `
  expected = `
    story "a refusal leaves nothing behind"
      shore: share(7, 0)
        refused: 14 / 0 divides by zero
      shore: share(9223372036854775807, 1)
        refused: 9223372036854775807 * 2 doesn't fit in 64 bits
      shore: share(-7, 4)
        refused: it requires each >= 0
      shore: share(7, 4)
        makes shore#1, which stays at shore
      in the end
        at shore (up to date)
          crates: 4
          load: "light"
      result: ok
    `
  expect played(source) == (expected, :ok)
}
