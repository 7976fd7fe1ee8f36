// Where a search gives up.
import ./fleet { Fleet }
import ./helpers { played, report_of, with_story }
import ./program { CallLine }
import ./samples { tour }
import ./search { search }
import ./syntax/parser { parse }

const endless = `
  sites shore, ship
  state { towels: counter }
  operation stock(amount: int) { require amount > 0  towels += amount }
  condition "some are left" { towels >= 0 }
  condition "room for 3" { towels <= 3 }
  condition "room for 1" { towels <= 1 }
  story "s" {
    search 1000 { shore: stock({0, 1, 2}) }
    search 1 { ship: stock(2) }
  }
  `

test "a search that gives up reports the breaches that it has settled, and the next starts afresh" {
  expect played(endless, 100_000).0 == `
    story "s"
      search 1000
        shore and ship stay in contact
        "room for 3" can break:
          shore: stock(2)
          shore: stock(2)
            makes shore#2, which reaches ship
            BROKEN BY THIS OPERATION: "room for 3"
              now it's false
              towels: 4
        "room for 1" can break:
          shore: stock(2)
            makes shore#1, which reaches ship
            BROKEN BY THIS OPERATION: "room for 1"
              now it's false
              towels: 2
        FAILED: too many stories to try
      search 1
        shore and ship stay in contact
        "some are left" has no new breach
        "room for 3" has no new breach
        "room for 1" can break:
          ship: stock(2)
            makes ship#1, which reaches shore
            BROKEN BY THIS OPERATION: "room for 1"
              now it's false
              towels: 2
      in the end
        at shore and ship (up to date)
          towels: 0
      result: 1 step failed; "room for 3" can break; "room for 1" can break
    `
}

test "a search stops once every condition can break, however many calls it may make" {
  (report, _) = played(endless.replace("towels >= 0", "towels < 5"), 100_000)
  expect report.contains(`"some are left" can break`) and not report.contains("FAILED")
}

test "wherever the work runs out, a search only reports what it would have if it had finished" {
  program = parse(`
    sites shore, ship
    state { stock: counter }
    operation change(n: int) { require stock + n >= 0 and n != 0  stock += n }
    condition "in stock" { stock >= 0 }
    condition "room for 1" { all(limit in {1}: stock <= limit) }
    condition "sound" { any(limit in {-9, 9}: stock <= limit) }
    story "s" {}
    `)
  var fleet = Fleet(2, program.state)
  fleet.disconnect([0])
  lines = [CallLine { sites: [0, 1], operation: 0, choices: [[:int(1), :int(0), :int(-1)]] }]
  whole = search(program, fleet, lines, 3, 0, search_work)

  var work = 0, settled = Set<Int>()
  loop {
    part = search(program, fleet, lines, 3, 0, work)
    if not part.has_given_up {
      expect part == whole
      break
    }

    for at, breach in part.breaches { expect breach is none or breach == whole.breaches[at] }
    settled.add(part.breaches.count(breach => breach is not none))
    work += 1 + work / 200
  }

  expect settled.keys() == [0, 1, 2]
}

// Searches one call of an operation with this body. `slow` stands for a true test of 10^12 steps.
fn gives_up(body: Str, condition: Str) -> Bool {
  ten = "\{0, 1, 2, 3, 4, 5, 6, 7, 8, 9}"
  slow = "{List.filled_by(12, at => "all(x{at} in {ten}: ").join("")}true{")".repeat(12)}"
  source = `
    sites shore
    state { n: counter  s: set<int, add wins> }
    operation go() { BODY }
    condition "c" { CONDITION }
    story "s" {}
    `
    .replace("BODY", body)
    .replace("CONDITION", condition)
  program = parse(source.replace("slow", slow).replace("ten", ten))
  lines = [CallLine { sites: [0], operation: 0, choices: [] }]
  searched = search(program, Fleet(1, program.state), lines, 1, 0, 100_000)
  expect searched.breaches == [none]
  searched.has_given_up
}

// The work can run out in the middle of a step, and that's neither a refusal nor a breach.
test gives_up {
  "n += 1", "n >= 0"               => false
  "require slow  n += 1", "n >= 0" => true
  "n += 1", "n == 0 or slow"       => true
  "n += 1", "slow"                 => true
  "for a in ten \{ for b in ten \{ for c in ten \{ add a to s } } }", "n >= 0" => true
}

test "calls whose names would be too long to print are too many to try" {
  program = parse(tour.replace("book(", "{"o".repeat(each(1, 100_000))}("))
  lines = [CallLine { sites: [0, 1, 2], operation: 0, choices: [[:text("Ann")]] }]
  searched = search(program, Fleet(3, program.state), lines, 0, 0, 100_000)
  expect searched.has_given_up == (program.operations[0].name.size > 1)
}

// The operations fail, loop, and read enough to be remembered, and so do the conditions. One of
// those never breaks, so no search stops early.
const deck_chairs = `
  sites a, b, c
  state { chairs: set<int, add wins>  owed: counter  host: register<text, latest wins> }
  operation fill() { for n in {1, 2, 3, 4, 5, 6, 7, 8, 9, 9} { add n to chairs  owed += 1 } }
  operation stack(n: int) { remove n from chairs  require owed / n > size(chairs) - 9  clear owed }
  operation pick(who: text) { require chairs != {1, 1} and who not in host  host = who }
  condition "sound" { any(n in {0, 0, 1}: sum(m in chairs: m) >= n - 1) and chairs == chairs }
  condition "paid" { all(n in chairs: n <= owed) }
  condition "some stay" { all(n in {1, 1, 2}: n in chairs) }
  `

// Returns the smallest budget with which the search in these steps finishes.
fn work_needed(steps: Str) -> Int {
  var low = 0, high = 2_000_000
  while low < high {
    work = (low + high) / 2
    if report_of(with_story(deck_chairs, steps), work).text.contains("too many stories") {
      low = work + 1
    } else {
      high = work
    }
  }

  low
}

// These change with any cost, and so with the point at which a user's search gives up.
test work_needed {
  `search 0 { all: pick({"Ann", "Bo"}) }`                                 => 3_677
  `search 2 { a: fill()  b: stack({0, 1}) }`                              => 34_299
  `a: fill()  disconnect all  search 2 { all: stack({0, 2})  b: fill() }` => 382_073
  `disconnect a  a: fill()  a: stack(1)  search 2 { all: pick("Ann") }`   => 263_589
}
