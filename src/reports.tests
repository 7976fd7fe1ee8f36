// Whole programs of one story, and all that's reported of them.
import ./helpers { played }

test "two ships lose contact when the shore that joined them is disconnected" {
  source = `
    sites shore, aurora, borealis
    state { guests: set<text, add wins> }
    operation book(guest: text) {
      require size(guests) < 1 else "the tour is full"
      add guest to guests
    }
    condition "no overbooking" { size(guests) <= 1 }
    story "outage" {
      disconnect all
      connect aurora, shore
      connect borealis, shore
      disconnect shore
      aurora: book("Ann")
      borealis: book("Bo")
      connect all
    }
    `
  expected = `
    story "outage"
      disconnect all
      connect aurora, shore
        shore gets nothing new
        aurora gets nothing new
      connect borealis, shore
        shore and aurora get nothing new
        borealis gets nothing new
      disconnect shore
      aurora: book("Ann")
        makes aurora#1, which stays at aurora
      borealis: book("Bo")
        makes borealis#1, which stays at borealis
      connect all
        shore applies aurora#1 and borealis#1
        aurora applies borealis#1
        borealis applies aurora#1
        BROKEN BY MERGING: "no overbooking"
          it held at aurora and at borealis, but now it's false
          guests: {"Ann", "Bo"}
            was {"Ann"} at aurora
            was {"Bo"} at borealis
          caused by aurora#1 book("Ann") and borealis#1 book("Bo")
      in the end
        at shore, aurora and borealis (up to date)
          guests: {"Ann", "Bo"}
          ! breaks "no overbooking"
      result: "no overbooking" broke by merging
    `
  expect played(source) == (expected, :went_wrong)
}

test "a chain of links breaks in the middle, and an exchange is no link" {
  source = `
    sites shore, aurora, borealis, celeste
    state { towels: counter }
    operation load() { towels += 1 }
    story "a chain breaks in the middle" {
      disconnect all
      connect aurora, borealis
      connect borealis, shore
      connect shore, celeste
      aurora: load()
      exchange aurora, celeste
      disconnect shore
      aurora: load()
      celeste: load()
    }
    `
  expected = `
    story "a chain breaks in the middle"
      disconnect all
      connect aurora, borealis
        aurora gets nothing new
        borealis gets nothing new
      connect borealis, shore
        shore gets nothing new
        aurora and borealis get nothing new
      connect shore, celeste
        shore, aurora and borealis get nothing new
        celeste gets nothing new
      aurora: load()
        makes aurora#1, which reaches shore, borealis and celeste
      exchange aurora, celeste
        shore, aurora, borealis and celeste get nothing new
      disconnect shore
      aurora: load()
        makes aurora#2, which reaches borealis
      celeste: load()
        makes celeste#1, which stays at celeste
      in the end
        at shore (without aurora#2 and celeste#1)
          towels: 1
        at aurora and borealis (without celeste#1)
          towels: 2
        at celeste (without aurora#2)
          towels: 2
      result: ok
    `
  expect played(source) == (expected, :ok)
}

test "the first links stay, but a ship that came back has only its new one" {
  source = `
    sites shore, aurora, borealis, celeste
    state { towels: counter }
    operation load() { towels += 1 }
    story "the first links stay, but a ship that came back has only its new one" {
      disconnect aurora
      connect aurora, shore
      disconnect shore
      aurora: load()
      borealis: load()
      connect shore, aurora, borealis
      disconnect shore
      aurora: load()
    }
    `
  expected = `
    story "the first links stay, but a ship that came back has only its new one"
      disconnect aurora
      connect aurora, shore
        shore, borealis and celeste get nothing new
        aurora gets nothing new
      disconnect shore
      aurora: load()
        makes aurora#1, which stays at aurora
      borealis: load()
        makes borealis#1, which reaches celeste
      connect shore, aurora, borealis
        shore applies aurora#1 and borealis#1
        aurora applies borealis#1
        borealis and celeste apply aurora#1
        merge: towels is 2, since a counter adds up every site's changes
          +1 from aurora#1
          +1 from borealis#1
      disconnect shore
      aurora: load()
        makes aurora#2, which reaches borealis and celeste
      in the end
        at shore (without aurora#2)
          towels: 2
        at aurora, borealis and celeste (up to date)
          towels: 3
      result: ok
    `
  expect played(source) == (expected, :ok)
}

test "a condition is checked after a comment that ends in a carriage return" {
  source = `
    sites shore
    state { n: counter }
    operation take() { n -= 1 }
    // stock<CR>condition "stock" { n >= 0 }
    story "s" {
      shore: take()
    }
    `.replace("<CR>", "\r")
  expected = `
    story "s"
      shore: take()
        makes shore#1, which stays at shore
        BROKEN BY THIS OPERATION: "stock"
          now it's false
          n: -1
      in the end
        at shore (up to date)
          n: -1
          ! breaks "stock"
      result: "stock" broke without any merge
    `
  expect played(source) == (expected, :went_wrong)
}

test "a search finds the last seat sold twice, and leaves no trace" {
  source = `
    sites shore, aurora
    state { guests: set<text, add wins> }
    operation book(guest: text) {
      require size(guests) < 1 else "the tour is full"
      add guest to guests
    }
    condition "no overbooking" { size(guests) <= 1 }
    story "the last seat" {
      disconnect all
      search 1 {
        all: book({"Bo", "Ann"})
      }
      search 3 {
        all: book({"Bo", "Ann"})
      }
      aurora: book("Cy")
    }
    `
  expected = `
    story "the last seat"
      disconnect all
      search 1
        "no overbooking" has no new breach
      search 3
        "no overbooking" can break:
          shore: book("Bo")
          aurora: book("Ann")
          deliver shore#1 to aurora
            aurora applies shore#1
            BROKEN BY MERGING: "no overbooking"
              it held at aurora and at shore as of shore#1, but now it's false
              guests: {"Ann", "Bo"}
                was {"Ann"} at aurora
                was {"Bo"} at shore as of shore#1
              caused by shore#1 book("Bo") and aurora#1 book("Ann")
      aurora: book("Cy")
        makes aurora#1, which stays at aurora
      in the end
        at shore (without aurora#1)
          guests: {}
        at aurora (up to date)
          guests: {"Cy"}
      result: "no overbooking" can break
    `
  expect played(source) == (expected, :went_wrong)
}

test "a search keeps the links as they are, and names the calls that never made an update" {
  source = `
    sites shore, aurora, borealis
    state { guests: set<text, add wins> }
    operation book(guest: text) {
      require size(guests) < 1 else "the tour is full"
      add guest to guests
    }
    condition "no overbooking" { size(guests) <= 1 }
    story "who is in contact" {
      disconnect borealis
      search 2 {
        shore: book("Ann")
        aurora: book("Bo")
      }
      search 2 {
        borealis: book("Cy")
        aurora: book("Bo")
      }
      shore: book("Di")
      connect all
      search 2 {
        aurora: book({"Bo", "Bo"})
        all: book("Bo")
      }
    }
    `
  expected = `
    story "who is in contact"
      disconnect borealis
      search 2
        shore and aurora stay in contact
        "no overbooking" has no new breach
      search 2
        shore and aurora stay in contact
        "no overbooking" can break:
          borealis: book("Cy")
          aurora: book("Bo")
          deliver aurora#1 to borealis
            borealis applies aurora#1
            BROKEN BY MERGING: "no overbooking"
              it held at borealis and at aurora as of aurora#1, but now it's false
              guests: {"Bo", "Cy"}
                was {"Cy"} at borealis
                was {"Bo"} at aurora as of aurora#1
              caused by borealis#1 book("Cy") and aurora#1 book("Bo")
      shore: book("Di")
        makes shore#1, which reaches aurora
      connect all
        shore and aurora get nothing new
        borealis applies shore#1
      search 2
        shore, aurora and borealis stay in contact
        "no overbooking" has no new breach
        never made an update: aurora: book("Bo")
        never made an update: shore: book("Bo")
        never made an update: borealis: book("Bo")
      in the end
        at shore, aurora and borealis (up to date)
          guests: {"Di"}
      result: "no overbooking" can break
    `
  expect played(source) == (expected, :went_wrong)
}

test "a search delivers updates from before it, one at a time" {
  source = `
    sites shore, aurora
    state { stock: counter }
    operation give(n: int) { stock += n }
    operation take(n: int) {
      require stock >= n else "not enough"
      stock -= n
    }
    condition "in stock" { stock >= 0 }
    story "a link that drops halfway" {
      shore: give(10)
      disconnect all
      shore: take(6)
      aurora: take(6)
      aurora: give(6)
      search 0 {}
      expect shore: stock == 4
    }
    `
  expected = `
    story "a link that drops halfway"
      shore: give(10)
        makes shore#1, which reaches aurora
      disconnect all
      shore: take(6)
        makes shore#2, which stays at shore
      aurora: take(6)
        makes aurora#1, which stays at aurora
      aurora: give(6)
        makes aurora#2, which stays at aurora
      search 0
        "in stock" can break:
          deliver aurora#1 to shore
            shore applies aurora#1
            merge: stock is -2, since a counter adds up every site's changes
              -6 from shore#2
              -6 from aurora#1
            BROKEN BY MERGING: "in stock"
              it held at shore and at aurora as of aurora#1, but now it's false
              stock: -2
                was 4 at shore
                was 4 at aurora as of aurora#1
              caused by shore#2 take(6) and aurora#1 take(6)
      expect shore: stock == 4
      in the end
        at shore (without aurora#1-2)
          stock: 4
        at aurora (without shore#2)
          stock: 10
      result: "in stock" can break
    `
  expect played(source) == (expected, :went_wrong)
}

test "a search tries calls in each order, since the latest value may win" {
  source = `
    sites shore, aurora
    state {
      venue: register<text, latest wins>
      lifeguard: register<bool, shore wins>
    }
    operation move(place: text, guarded: bool) {
      venue = place
      lifeguard = guarded
    }
    condition "the pool is guarded" { "Pool" not in venue or true in lifeguard }
    story "who wrote last" {
      disconnect all
      search 2 {
        aurora: move("Pool", true)
        shore: move("Gym", false)
      }
    }
    `
  expected = `
    story "who wrote last"
      disconnect all
      search 2
        "the pool is guarded" can break:
          shore: move("Gym", false)
          aurora: move("Pool", true)
          deliver shore#1 to aurora
            aurora applies shore#1
            merge: venue is "Pool", since the latest value wins
              lost "Gym" from shore#1 move("Gym", false)
              kept "Pool" from aurora#1 move("Pool", true)
            merge: lifeguard is false, since shore wins
              kept false from shore#1 move("Gym", false)
              lost true from aurora#1 move("Pool", true)
            BROKEN BY MERGING: "the pool is guarded"
              it held at aurora and at shore as of shore#1, but now it's false
              venue: "Pool"
                was "Pool" at aurora
                was "Gym" at shore as of shore#1
              lifeguard: false
                was true at aurora
                was false at shore as of shore#1
              caused by shore#1 move("Gym", false) and aurora#1 move("Pool", true)
      in the end
        at shore and aurora (up to date)
          venue: no value
          lifeguard: no value
      result: "the pool is guarded" can break
    `
  expect played(source) == (expected, :went_wrong)
}

test "each condition gets its own shortest story" {
  source = `
    sites shore, aurora
    record Activity {
      seats: register<int, lowest wins>
      guests: set<text, add wins>
    }
    state { activities: map<text, Activity, add wins> }
    operation schedule(name: text, seats: int) {
      require name not in activities
      activities[name].seats = seats
    }
    operation call_off(name: text) { remove name from activities }
    operation book(name: text, guest: text) {
      require name in activities
      add guest to activities[name].guests
    }
    condition "seats are known" { all(name in activities: size(activities[name].seats) == 1) }
    condition "a short list" { size(activities) <= 1 }
    condition "one guest each" { all(name in activities: size(activities[name].guests) <= 1) }
    story "three conditions" {
      disconnect all
      search 3 {
        shore: schedule("Yoga", 1)
        shore: call_off("Yoga")
        aurora: book({"Yoga", "Chess"}, {"Ann", "Bo"})
      }
    }
    `
  expected = `
    story "three conditions"
      disconnect all
      search 3
        "seats are known" can break:
          shore: schedule("Yoga", 1)
          shore: call_off("Yoga")
          deliver shore#1 to aurora
          aurora: book("Yoga", "Ann")
          deliver shore#2 to aurora
            aurora applies shore#2
            merge: activities["Yoga"] survives its removal, since additions win
              removed by shore#2 call_off("Yoga")
              changed meanwhile by aurora#1 book("Yoga", "Ann")
              the removal still took what it had seen of seats
            BROKEN BY MERGING: "seats are known" for name = "Yoga"
              it held at aurora and at shore as of shore#2, but now it's false
              activities["Yoga"].seats: no value
                was 1 at aurora
                was no value at shore as of shore#2
              "Yoga" wasn't in activities at shore as of shore#2
              caused by shore#2 call_off("Yoga") and aurora#1 book("Yoga", "Ann")
        "a short list" has no new breach
        "one guest each" can break:
          shore: schedule("Yoga", 1)
          deliver shore#1 to aurora
          aurora: book("Yoga", "Ann")
          aurora: book("Yoga", "Bo")
            makes aurora#2, which stays at aurora
            BROKEN BY THIS OPERATION: "one guest each" for name = "Yoga"
              now it's false
              activities["Yoga"].guests: {"Ann", "Bo"}
        never made an update: aurora: book("Chess", "Ann")
        never made an update: aurora: book("Chess", "Bo")
      in the end
        at shore and aurora (up to date)
          activities: {}
      result: "seats are known" can break; "one guest each" can break
    `
  expect played(source) == (expected, :went_wrong)
}

test "a case that's already broken is no new breach, but one that arrives broken is" {
  source = `
    sites shore, aurora
    state { stock: map<text, counter, add wins> }
    operation change(item: text, n: int) { stock[item] += n }
    condition "in stock" { all(item in stock: stock[item] >= 0) }
    story "already broken" {
      shore: change("tea", -1)
      disconnect all
      search 1 {
        all: change("tea", -1)
      }
      aurora: change("soap", 1)
      aurora: change("soap", -2)
      deliver aurora#2 to shore
      search 0 {}
    }
    `
  expected = `
    story "already broken"
      shore: change("tea", -1)
        makes shore#1, which reaches aurora
        BROKEN BY THIS OPERATION: "in stock" for item = "tea"
          now it's false
          stock["tea"]: -1
      disconnect all
      search 1
        "in stock" has no new breach
      aurora: change("soap", 1)
        makes aurora#1, which stays at aurora
      aurora: change("soap", -2)
        makes aurora#2, which stays at aurora
        BROKEN BY THIS OPERATION: "in stock" for item = "soap"
          now it's false
          stock["soap"]: -1
      deliver aurora#2 to shore
        shore holds aurora#2 back, waiting for aurora#1
      search 0
        "in stock" can break:
          deliver aurora#1 to shore
            shore applies aurora#1-2
            arrives already broken at shore: "in stock" for item = "soap"
      in the end
        at shore (without aurora#1-2)
          stock:
            "tea": -1
          ! breaks "in stock" for item = "tea"
        at aurora (up to date)
          stock:
            "soap": -1
            "tea": -1
          ! breaks "in stock" for item = "soap"
          ! breaks "in stock" for item = "tea"
      result: "in stock" broke without any merge; "in stock" can break
    `
  expect played(source) == (expected, :went_wrong)
}

test "a sound design has no new breach" {
  source = `
    sites shore, aurora, borealis
    state { allowance: map<text, counter, add wins> }
    operation grant(ship: text, crates: int) { allowance[ship] += crates }
    operation draw(crates: int) {
      require crates <= allowance[here] else "that's over the allowance"
      allowance[here] -= crates
    }
    condition "never overdrawn" { all(ship in allowance: allowance[ship] >= 0) }
    story "a sound design" {
      shore: grant("aurora", 2)
      shore: grant("borealis", 2)
      disconnect all
      search 3 {
        shore: grant({"aurora", "borealis"}, 2)
        all: draw({1, 2})
      }
    }
    `
  expected = `
    story "a sound design"
      shore: grant("aurora", 2)
        makes shore#1, which reaches aurora and borealis
      shore: grant("borealis", 2)
        makes shore#2, which reaches aurora and borealis
      disconnect all
      search 3
        "never overdrawn" has no new breach
        never made an update: shore: draw(1)
        never made an update: shore: draw(2)
      in the end
        at shore, aurora and borealis (up to date)
          allowance:
            "aurora": 2
            "borealis": 2
      result: ok
    `
  expect played(source) == (expected, :ok)
}

test "one merge explains both biases, and a key that was added twice" {
  source = `
    sites shore, aurora
    record Request { crates: counter }
    state {
      guests: set<text, add wins>
      tours: map<text, counter, remove wins>
      requests: map<int, Request, add wins>
    }
    operation join() { add "Ann" to guests  tours["Wine"] += 1 }
    operation drop() { remove "Ann" from guests  remove "Wine" from tours }
    operation ask(n: int) { requests[7].crates += n }
    story "both biases, and one key twice" {
      shore: join()
      disconnect aurora
      shore: drop()
      aurora: join()
      shore: ask(2)
      aurora: ask(3)
      connect all
    }
    `
  expected = `
    story "both biases, and one key twice"
      shore: join()
        makes shore#1, which reaches aurora
      disconnect aurora
      shore: drop()
        makes shore#2, which stays at shore
      aurora: join()
        makes aurora#1, which stays at aurora
      shore: ask(2)
        makes shore#3, which stays at shore
      aurora: ask(3)
        makes aurora#2, which stays at aurora
      connect all
        shore applies aurora#1-2
        aurora applies shore#2-3
        merge: guests["Ann"] survives its removal, since additions win
          removed by shore#2 drop()
          added meanwhile by aurora#1 join()
        merge: tours["Wine"] loses what was changed without seeing its removal, since removals win
          removed by shore#2 drop()
          discarded from aurora#1 join()
        merge: requests[7] combines entries that were added separately under the same key
          added by shore#3 ask(2) and aurora#2 ask(3)
        merge: requests[7].crates is 5, since a counter adds up every site's changes
          +2 from shore#3
          +3 from aurora#2
      in the end
        at shore and aurora (up to date)
          guests: {"Ann"}
          tours: {}
          requests:
            7:
              crates: 5
      result: ok
    `
  expect played(source) == (expected, :ok)
}

test "the highest and the lowest win by number, and a silent winner leaves every value" {
  source = `
    sites shore, aurora, borealis
    state {
      most: register<int, highest wins>
      least: register<int, lowest wins>
      agreed: register<int, shore wins>
    }
    operation offer(n: int) { most = n  least = n  agreed = n }
    story "shore is silent" {
      disconnect all
      borealis: offer(10)
      aurora: offer(9)
      exchange aurora, borealis
    }
    `
  expected = `
    story "shore is silent"
      disconnect all
      borealis: offer(10)
        makes borealis#1, which stays at borealis
      aurora: offer(9)
        makes aurora#1, which stays at aurora
      exchange aurora, borealis
        aurora applies borealis#1
        borealis applies aurora#1
        merge: most is 10, since the highest value wins
          lost 9 from aurora#1 offer(9)
          kept 10 from borealis#1 offer(10)
        merge: least is 9, since the lowest value wins
          kept 9 from aurora#1 offer(9)
          lost 10 from borealis#1 offer(10)
        merge: agreed is {9, 10} (competing), since only shore wins, and none of the values is its own
          kept 9 from aurora#1 offer(9)
          kept 10 from borealis#1 offer(10)
      in the end
        at shore (without aurora#1 and borealis#1)
          most: no value
          least: no value
          agreed: no value
        at aurora and borealis (up to date)
          most: 10
          least: 9
          agreed: {9, 10} (competing)
      result: ok
    `
  expect played(source) == (expected, :ok)
}

test "an operation that's refused partway leaves nothing behind" {
  source = `
    sites shore
    state { crates: counter  load: register<text, keep all> }
    operation share(total: int, ships: int) {
      crates += 1
      let each = total * 2 / ships
      if each > 5 { load = "heavy" } else if each > 0 { load = "light" } else { clear load }
      require each >= 0
      crates += each
    }
    story "a refusal leaves nothing behind" {
      shore: share(7, 0)
      shore: share(9223372036854775807, 1)
      shore: share(-7, 4)
      shore: share(7, 4)
    }
    `
  expected = `
    story "a refusal leaves nothing behind"
      shore: share(7, 0)
        refused: 14 / 0 divides by zero
      shore: share(9223372036854775807, 1)
        refused: 9223372036854775807 * 2 doesn't fit in 64 bits
      shore: share(-7, 4)
        refused: it requires each >= 0
      shore: share(7, 4)
        makes shore#1, which stays at shore
      in the end
        at shore (up to date)
          crates: 4
          load: "light"
      result: ok
    `
  expect played(source) == (expected, :ok)
}
