import ./budget { search_work }
import ./merge/value { Value }
import ./syntax/parser { parse }

const tour = `
  sites shore, aurora, borealis
  state { guests: set<text, add wins> }
  operation book(guest: text) { require size(guests) < 1  add guest to guests }
  condition "no overbooking" { size(guests) <= 1 }
  story "s" {}
  `

fn book(site: Site, guest: Str) -> Call { Call { site, operation: 0, arguments: [:text(guest)] } }

// The breach whose steps are just what these parse to.
fn breach_at(site: Site, steps: Str) -> Breach {
  Breach { steps: parse(tour.replace("\{}", "\{ {steps} }")).stories[0].steps, site }
}

fn found(apart: [Site], calls: [Call], max_calls: Int) -> SearchResult {
  program = parse(tour)
  var fleet = Fleet(program.sites.size, program.state)
  fleet.disconnect(apart)
  lines = calls.map(call => {
    CallLine { sites: [call.site], operation: 0, choices: [call.arguments] }
  })

  search(program, fleet, lines, max_calls, 0, search_work)
}

test "the story has the fewest calls, which go in listed order, and deliveries go by author" {
  (ann, bo) = (book(2, "Ann"), book(1, "Bo"))
  expect found([0, 1, 2], [ann, bo], 1).breaches == [none]
  expect found([0, 1, 2], [ann, bo], each(2, 3)).breaches
    == [breach_at(2, `borealis: book("Ann")  aurora: book("Bo")  deliver aurora#1 to borealis`)]
}

test "sites in contact can't race, and the first of them receives for them all" {
  (ann, bo, cy) = (book(0, "Ann"), book(1, "Bo"), book(2, "Cy"))
  expect found([0], [bo, cy], 2).breaches == [none]
  expect found([0], [cy, ann], 2).breaches
    == [breach_at(1, `borealis: book("Cy")  shore: book("Ann")  deliver shore#1 to aurora`)]
}

test "a search ends when its calls are all refused, however many it may make" {
  expect found([0], [book(0, "Ann")], Int.max_value())
    == SearchResult { breaches: [none], idle: [] }
}

test "with no calls allowed, none makes an update" {
  expect found([0], [book(0, "Ann")], 0).idle == [book(0, "Ann")]
}

test "a line's calls go by site and then by arguments, and a repeat keeps its first place" {
  (one, two): (Value, Value) = (:int(1), :int(2))
  lines = [
    CallLine { sites: [1], operation: 0, choices: [[one], [two]] },
    CallLine { sites: [0, 1], operation: 0, choices: [[two, one], [one, two]] },
  ]

  var budget = Budget(search_work)
  calls = listed_calls(parse(tour), lines, edit budget)
  expect calls.map(call => "{call.site}:{call.arguments[0]}{call.arguments[1]}").join(" ")
    == "1:12 0:21 0:22 0:11 0:12 1:21 1:22 1:11"
}

test "wherever the work runs out, a search only reports what it would have if it had finished" {
  program = parse(`
    sites shore, ship
    state { stock: counter }
    operation change(n: int) { require stock + n >= 0 and n != 0  stock += n }
    condition "in stock" { stock >= 0 }
    condition "room for 1" { all(limit in {1}: stock <= limit) }
    condition "sound" { any(limit in {-9, 9}: stock <= limit) }
    story "s" {}
    `)
  var fleet = Fleet(2, program.state)
  fleet.disconnect([0])
  lines = [CallLine { sites: [0, 1], operation: 0, choices: [[:int(1), :int(0), :int(-1)]] }]
  whole = search(program, fleet, lines, 3, 0, search_work)

  var work = 0, settled = Set<Int>()
  loop {
    part = search(program, fleet, lines, 3, 0, work)
    if not part.has_given_up {
      expect part == whole
      break
    }

    for at, breach in part.breaches { expect breach is none or breach == whole.breaches[at] }
    settled.add(part.breaches.count(breach => breach is not none))
    work += 1 + work / 200
  }

  expect settled.keys() == [0, 1, 2]
}

// Searches one call of an operation with this body. `slow` stands for a true test of 10^12 steps.
fn gives_up(body: Str, condition: Str) -> Bool {
  ten = "\{0, 1, 2, 3, 4, 5, 6, 7, 8, 9}"
  slow = "{List.filled_by(12, at => "all(x{at} in {ten}: ").join("")}true{")".repeat(12)}"
  source = `
    sites shore
    state { n: counter  s: set<int, add wins> }
    operation go() { BODY }
    condition "c" { CONDITION }
    story "s" {}
    `
    .replace("BODY", body)
    .replace("CONDITION", condition)
  program = parse(source.replace("slow", slow).replace("ten", ten))
  lines = [CallLine { sites: [0], operation: 0, choices: [] }]
  searched = search(program, Fleet(1, program.state), lines, 1, 0, 100_000)
  expect searched.breaches == [none]
  searched.has_given_up
}

// The work can run out in the middle of a step, and that's neither a refusal nor a breach.
test gives_up {
  "n += 1", "n >= 0"               => false
  "require slow  n += 1", "n >= 0" => true
  "n += 1", "n == 0 or slow"       => true
  "n += 1", "slow"                 => true
  "for a in ten \{ for b in ten \{ for c in ten \{ add a to s } } }", "n >= 0" => true
}

test "calls whose names would be too long to print are too many to try" {
  program = parse(tour.replace("book(", "{"o".repeat(each(1, 100_000))}("))
  lines = [CallLine { sites: [0, 1, 2], operation: 0, choices: [[:text("Ann")]] }]
  searched = search(program, Fleet(3, program.state), lines, 0, 0, 100_000)
  expect searched.has_given_up == (program.operations[0].name.size > 1)
}
