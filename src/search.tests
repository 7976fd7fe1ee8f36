// What a search finds and prints. When it gives up is tested in budget.tests.
import ./budget { search_work }
import ./helpers { played, report_at_abc }
import ./merge/value { Value }
import ./samples { tour }
import ./syntax/parser { parse }

fn book(site: Site, guest: Str) -> Call { Call { site, operation: 0, arguments: [:text(guest)] } }

// The breach whose steps are just what these parse to.
fn breach_at(site: Site, steps: Str) -> Breach {
  Breach { steps: parse(tour.replace("\{}", "\{ {steps} }")).stories[0].steps, site }
}

fn found(apart: [Site], calls: [Call], max_calls: Int) -> SearchResult {
  program = parse(tour)
  var fleet = Fleet(program.sites.size, program.state)
  fleet.disconnect(apart)
  lines = calls.map(call => {
    CallLine { sites: [call.site], operation: 0, choices: [call.arguments] }
  })

  search(program, fleet, lines, max_calls, 0, search_work)
}

test "the story has the fewest calls, which go in listed order, and deliveries go by author" {
  (ann, bo) = (book(2, "Ann"), book(1, "Bo"))
  expect found([0, 1, 2], [ann, bo], 1).breaches == [none]
  expect found([0, 1, 2], [ann, bo], each(2, 3)).breaches
    == [breach_at(2, `borealis: book("Ann")  aurora: book("Bo")  deliver aurora#1 to borealis`)]
}

test "sites in contact can't race, and the first of them receives for them all" {
  (ann, bo, cy) = (book(0, "Ann"), book(1, "Bo"), book(2, "Cy"))
  expect found([0], [bo, cy], 2).breaches == [none]
  expect found([0], [cy, ann], 2).breaches
    == [breach_at(1, `borealis: book("Cy")  shore: book("Ann")  deliver shore#1 to aurora`)]
}

test "a search ends when its calls are all refused, however many it may make" {
  expect found([0], [book(0, "Ann")], Int.max_value())
    == SearchResult { breaches: [none], idle: [] }
}

test "with no calls allowed, none makes an update" {
  expect found([0], [book(0, "Ann")], 0).idle == [book(0, "Ann")]
}

test "a line's calls go by site and then by arguments, and a repeat keeps its first place" {
  (one, two): (Value, Value) = (:int(1), :int(2))
  lines = [
    CallLine { sites: [1], operation: 0, choices: [[one], [two]] },
    CallLine { sites: [0, 1], operation: 0, choices: [[two, one], [one, two]] },
  ]

  var budget = Budget(search_work)
  calls = listed_calls(parse(tour), lines, edit budget)
  expect calls.map(call => "{call.site}:{call.arguments[0]}{call.arguments[1]}").join(" ")
    == "1:12 0:21 0:22 0:11 0:12 1:21 1:22 1:11"
}

test "a search finds the last seat sold twice, and leaves no trace" {
  source = `
    sites shore, aurora
    state { guests: set<text, add wins> }
    operation book(guest: text) {
      require size(guests) < 1 else "the tour is full"
      add guest to guests
    }
    condition "no overbooking" { size(guests) <= 1 }
    story "the last seat" {
      disconnect all
      search 1 {
        all: book({"Bo", "Ann"})
      }
      search 3 {
        all: book({"Bo", "Ann"})
      }
      aurora: book("Cy")
    }
    `
  expected = `
    story "the last seat"
      disconnect all
      search 1
        "no overbooking" has no new breach
      search 3
        "no overbooking" can break:
          shore: book("Bo")
          aurora: book("Ann")
          deliver shore#1 to aurora
            aurora applies shore#1
            BROKEN BY MERGING: "no overbooking"
              it held at aurora and at shore as of shore#1, but now it's false
              guests: {"Ann", "Bo"}
                was {"Ann"} at aurora
                was {"Bo"} at shore as of shore#1
              caused by shore#1 book("Bo") and aurora#1 book("Ann")
      aurora: book("Cy")
        makes aurora#1, which stays at aurora
      in the end
        at shore (without aurora#1)
          guests: {}
        at aurora (up to date)
          guests: {"Cy"}
      result: "no overbooking" can break
    `
  expect played(source) == (expected, :went_wrong)
}

test "a search keeps the links as they are, and names the calls that never made an update" {
  source = `
    sites shore, aurora, borealis
    state { guests: set<text, add wins> }
    operation book(guest: text) {
      require size(guests) < 1 else "the tour is full"
      add guest to guests
    }
    condition "no overbooking" { size(guests) <= 1 }
    story "who is in contact" {
      disconnect borealis
      search 2 {
        shore: book("Ann")
        aurora: book("Bo")
      }
      search 2 {
        borealis: book("Cy")
        aurora: book("Bo")
      }
      shore: book("Di")
      connect all
      search 2 {
        aurora: book({"Bo", "Bo"})
        all: book("Bo")
      }
    }
    `
  expected = `
    story "who is in contact"
      disconnect borealis
      search 2
        shore and aurora stay in contact
        "no overbooking" has no new breach
      search 2
        shore and aurora stay in contact
        "no overbooking" can break:
          borealis: book("Cy")
          aurora: book("Bo")
          deliver aurora#1 to borealis
            borealis applies aurora#1
            BROKEN BY MERGING: "no overbooking"
              it held at borealis and at aurora as of aurora#1, but now it's false
              guests: {"Bo", "Cy"}
                was {"Cy"} at borealis
                was {"Bo"} at aurora as of aurora#1
              caused by borealis#1 book("Cy") and aurora#1 book("Bo")
      shore: book("Di")
        makes shore#1, which reaches aurora
      connect all
        shore and aurora get nothing new
        borealis applies shore#1
      search 2
        shore, aurora and borealis stay in contact
        "no overbooking" has no new breach
        never made an update: aurora: book("Bo")
        never made an update: shore: book("Bo")
        never made an update: borealis: book("Bo")
      in the end
        at shore, aurora and borealis (up to date)
          guests: {"Di"}
      result: "no overbooking" can break
    `
  expect played(source) == (expected, :went_wrong)
}

test "a search delivers updates from before it, one at a time" {
  source = `
    sites shore, aurora
    state { stock: counter }
    operation give(n: int) { stock += n }
    operation take(n: int) {
      require stock >= n else "not enough"
      stock -= n
    }
    condition "in stock" { stock >= 0 }
    story "a link that drops halfway" {
      shore: give(10)
      disconnect all
      shore: take(6)
      aurora: take(6)
      aurora: give(6)
      search 0 {}
      expect shore: stock == 4
    }
    `
  expected = `
    story "a link that drops halfway"
      shore: give(10)
        makes shore#1, which reaches aurora
      disconnect all
      shore: take(6)
        makes shore#2, which stays at shore
      aurora: take(6)
        makes aurora#1, which stays at aurora
      aurora: give(6)
        makes aurora#2, which stays at aurora
      search 0
        "in stock" can break:
          deliver aurora#1 to shore
            shore applies aurora#1
            merge: stock is -2, since a counter adds up every site's changes
              -6 from shore#2
              -6 from aurora#1
            BROKEN BY MERGING: "in stock"
              it held at shore and at aurora as of aurora#1, but now it's false
              stock: -2
                was 4 at shore
                was 4 at aurora as of aurora#1
              caused by shore#2 take(6) and aurora#1 take(6)
      expect shore: stock == 4
      in the end
        at shore (without aurora#1-2)
          stock: 4
        at aurora (without shore#2)
          stock: 10
      result: "in stock" can break
    `
  expect played(source) == (expected, :went_wrong)
}

test "a search tries calls in each order, since the latest value may win" {
  source = `
    sites shore, aurora
    state {
      venue: register<text, latest wins>
      lifeguard: register<bool, shore wins>
    }
    operation move(place: text, guarded: bool) {
      venue = place
      lifeguard = guarded
    }
    condition "the pool is guarded" { "Pool" not in venue or true in lifeguard }
    story "who wrote last" {
      disconnect all
      search 2 {
        aurora: move("Pool", true)
        shore: move("Gym", false)
      }
    }
    `
  expected = `
    story "who wrote last"
      disconnect all
      search 2
        "the pool is guarded" can break:
          shore: move("Gym", false)
          aurora: move("Pool", true)
          deliver shore#1 to aurora
            aurora applies shore#1
            merge: venue is "Pool", since the latest value wins
              lost "Gym" from shore#1 move("Gym", false)
              kept "Pool" from aurora#1 move("Pool", true)
            merge: lifeguard is false, since shore wins
              kept false from shore#1 move("Gym", false)
              lost true from aurora#1 move("Pool", true)
            BROKEN BY MERGING: "the pool is guarded"
              it held at aurora and at shore as of shore#1, but now it's false
              venue: "Pool"
                was "Pool" at aurora
                was "Gym" at shore as of shore#1
              lifeguard: false
                was true at aurora
                was false at shore as of shore#1
              caused by shore#1 move("Gym", false) and aurora#1 move("Pool", true)
      in the end
        at shore and aurora (up to date)
          venue: no value
          lifeguard: no value
      result: "the pool is guarded" can break
    `
  expect played(source) == (expected, :went_wrong)
}

test "each condition gets its own shortest story" {
  source = `
    sites shore, aurora
    record Activity {
      seats: register<int, lowest wins>
      guests: set<text, add wins>
    }
    state { activities: map<text, Activity, add wins> }
    operation schedule(name: text, seats: int) {
      require name not in activities
      activities[name].seats = seats
    }
    operation call_off(name: text) { remove name from activities }
    operation book(name: text, guest: text) {
      require name in activities
      add guest to activities[name].guests
    }
    condition "seats are known" { all(name in activities: size(activities[name].seats) == 1) }
    condition "a short list" { size(activities) <= 1 }
    condition "one guest each" { all(name in activities: size(activities[name].guests) <= 1) }
    story "three conditions" {
      disconnect all
      search 3 {
        shore: schedule("Yoga", 1)
        shore: call_off("Yoga")
        aurora: book({"Yoga", "Chess"}, {"Ann", "Bo"})
      }
    }
    `
  expected = `
    story "three conditions"
      disconnect all
      search 3
        "seats are known" can break:
          shore: schedule("Yoga", 1)
          shore: call_off("Yoga")
          deliver shore#1 to aurora
          aurora: book("Yoga", "Ann")
          deliver shore#2 to aurora
            aurora applies shore#2
            merge: activities["Yoga"] survives its removal, since additions win
              removed by shore#2 call_off("Yoga")
              changed meanwhile by aurora#1 book("Yoga", "Ann")
              the removal still took what it had seen of seats
            BROKEN BY MERGING: "seats are known" for name = "Yoga"
              it held at aurora and at shore as of shore#2, but now it's false
              activities["Yoga"].seats: no value
                was 1 at aurora
                was no value at shore as of shore#2
              "Yoga" wasn't in activities at shore as of shore#2
              caused by shore#2 call_off("Yoga") and aurora#1 book("Yoga", "Ann")
        "a short list" has no new breach
        "one guest each" can break:
          shore: schedule("Yoga", 1)
          deliver shore#1 to aurora
          aurora: book("Yoga", "Ann")
          aurora: book("Yoga", "Bo")
            makes aurora#2, which stays at aurora
            BROKEN BY THIS OPERATION: "one guest each" for name = "Yoga"
              now it's false
              activities["Yoga"].guests: {"Ann", "Bo"}
        never made an update: aurora: book("Chess", "Ann")
        never made an update: aurora: book("Chess", "Bo")
      in the end
        at shore and aurora (up to date)
          activities: {}
      result: "seats are known" can break; "one guest each" can break
    `
  expect played(source) == (expected, :went_wrong)
}

test "a case that's already broken is no new breach, but one that arrives broken is" {
  source = `
    sites shore, aurora
    state { stock: map<text, counter, add wins> }
    operation change(item: text, n: int) { stock[item] += n }
    condition "in stock" { all(item in stock: stock[item] >= 0) }
    story "already broken" {
      shore: change("tea", -1)
      disconnect all
      search 1 {
        all: change("tea", -1)
      }
      aurora: change("soap", 1)
      aurora: change("soap", -2)
      deliver aurora#2 to shore
      search 0 {}
    }
    `
  expected = `
    story "already broken"
      shore: change("tea", -1)
        makes shore#1, which reaches aurora
        BROKEN BY THIS OPERATION: "in stock" for item = "tea"
          now it's false
          stock["tea"]: -1
      disconnect all
      search 1
        "in stock" has no new breach
      aurora: change("soap", 1)
        makes aurora#1, which stays at aurora
      aurora: change("soap", -2)
        makes aurora#2, which stays at aurora
        BROKEN BY THIS OPERATION: "in stock" for item = "soap"
          now it's false
          stock["soap"]: -1
      deliver aurora#2 to shore
        shore holds aurora#2 back, waiting for aurora#1
      search 0
        "in stock" can break:
          deliver aurora#1 to shore
            shore applies aurora#1-2
            arrives already broken at shore: "in stock" for item = "soap"
      in the end
        at shore (without aurora#1-2)
          stock:
            "tea": -1
          ! breaks "in stock" for item = "tea"
        at aurora (up to date)
          stock:
            "soap": -1
            "tea": -1
          ! breaks "in stock" for item = "soap"
          ! breaks "in stock" for item = "tea"
      result: "in stock" broke without any merge; "in stock" can break
    `
  expect played(source) == (expected, :went_wrong)
}

test "a sound design has no new breach" {
  source = `
    sites shore, aurora, borealis
    state { allowance: map<text, counter, add wins> }
    operation grant(ship: text, crates: int) { allowance[ship] += crates }
    operation draw(crates: int) {
      require crates <= allowance[here] else "that's over the allowance"
      allowance[here] -= crates
    }
    condition "never overdrawn" { all(ship in allowance: allowance[ship] >= 0) }
    story "a sound design" {
      shore: grant("aurora", 2)
      shore: grant("borealis", 2)
      disconnect all
      search 3 {
        shore: grant({"aurora", "borealis"}, 2)
        all: draw({1, 2})
      }
    }
    `
  expected = `
    story "a sound design"
      shore: grant("aurora", 2)
        makes shore#1, which reaches aurora and borealis
      shore: grant("borealis", 2)
        makes shore#2, which reaches aurora and borealis
      disconnect all
      search 3
        "never overdrawn" has no new breach
        never made an update: shore: draw(1)
        never made an update: shore: draw(2)
      in the end
        at shore, aurora and borealis (up to date)
          allowance:
            "aurora": 2
            "borealis": 2
      result: ok
    `
  expect played(source) == (expected, :ok)
}

test "a search only counts a case that held at the receiver, though a story blames the merge" {
  waivers = `
    state { n: counter  waived: counter }
    operation up(x: int) { n += x }
    operation waive() { waived += 1 }
    condition "one" { n == 1 or waived > 0 }
    `
  steps = `
    disconnect all
    a: up(0)  a -> b  a: up(1)  b: up(1)  a: waive()  b: waive()
    deliver a#2 to c  deliver b#1 to c
    `
  expect not report_at_abc(waivers, "{steps}  search 0 \{}  connect all").has_problems()
  expect report_at_abc(waivers, "{steps}  deliver a#1 to c").text.contains("BROKEN BY MERGING")
}
