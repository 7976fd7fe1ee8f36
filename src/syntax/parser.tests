import random
import scan { ParseError }
import ../merge/change { UpdateId }
import ../program { Call, CallLine, Event }

const header = `
  sites shore, ship
  state { towels: counter }
  operation order(item: text, amount: int, is_urgent: bool) { towels += amount }
  `

fn steps_in(rest: Str) -> List<Step> {
  parse("{header}\n{rest}").stories.flat_map(story => story.steps)
}

fn events(rest: Str) -> List<Event> { steps_in(rest).map(step => step.event) }

fn mistake(rest: Str) -> Text {
  _ = events(rest) catch e { return "{e.line}:{e.column}: {e.message}" }
  "none"
}

test "each kind of step" {
  steps = `
    story "a" {
      "At sea." disconnect all  ship: order("soap", -2, true)  ship -> shore
      deliver ship#1 to shore  exchange ship, shore  connect all  show  expect ship: true
    }
    `
  expect events(steps) == [
    :narrate,
    :disconnect([0, 1]),
    :perform(Call { site: 1, operation: 0, arguments: [:text("soap"), :int(-2), :bool(true)] }),
    :send(1, 0),
    :deliver(UpdateId { site: 1, number: 1 }, 0),
    :exchange([1, 0]),
    :connect([0, 1]),
    :show,
    :check(1, :literal(:bool(true))),
  ]
  expect steps_in(steps)[0].heading == "-- At sea."
}

test "the setup begins every story" {
  rest = `setup { show } story "a" { "x" } story "b" {}`
  expect events(rest) == [:show, :narrate, :show]
  expect steps_in(rest).map(step => step.heading) == ["show", "-- x", "show"]
}

expect mistake("")
  == "4:1: expected `operation`, `condition`, `setup` or `story`, but found the end of the file"

expect mistake(`story "a" {} story "a" {}`) == "4:20: there's already a story with this name"

expect mistake(`story "a" {} setup {}`)
  == "4:14: expected `story` or the end of the file, but found `setup`"

expect mistake(`condition "a" { towels }`) == "4:17: expected a bool, but this is an int"

expect mistake(`condition "a" { true } condition "a" { true }`)
  == "4:34: there's already a condition with this name"

expect mistake(`operation order() {}`) == "4:11: there's already an operation named `order`"
expect mistake(`story "a" { moon: order() }`) == "4:13: there's no site named `moon`"
expect mistake(`story "a" { ship: sink() }`) == "4:19: there's no operation named `sink` above"

expect mistake(`story "a" { ship: order("a") }`)
  == "4:28: expected `,` and an int for `amount`, but found `)`"

expect mistake(`story "a" { ship: order("a", 1, 1) }`)
  == "4:33: expected a bool for `is_urgent`, but found `1`"

expect mistake(`story "a" { connect ship, ship }`) == "4:21: this takes two or more sites, or `all`"

expect mistake(`story "a" { deliver ship#0 to shore }`)
  == "4:26: a site's updates are numbered from 1"

expect mistake("story \"a\" \{ expect ship: {"(".repeat(999)}")
  .ends_with("this is nested more than 200 deep")

test "a file may start with a byte-order mark" {
  expect parse("\u{feff}{header} story \"a\" \{}").stories.size == 1
}

test "records that each use the one before twice are read at once" {
  var source = "sites shore  record R0 \{ n: counter }"
  for at in 1..=60 {
    part = "map<int, R{at - 1}, add wins>"
    source.add(" record R{at} \{ left: {part}  right: {part} }")
  }

  expect parse("{source}  state \{ tree: R60 }  story \"a\" \{}").stories.size == 1
}

test "the depth of a type in the state includes that of its records" {
  (open, close) = ("map<int, ".repeat(150), ", add wins>".repeat(150))
  source = "sites shore  record R \{ n: {open} counter {close} }  state \{ n: {open} R {close} }"
  expect parse("{source}  story \"a\" \{}") fails ParseError { .. }
}

// Adds a field that has `inner` inside some maps, and returns how deep its type is.
fn add_field(edit source: Text, edit rng: random.Rng, name: Str, inner: Str, depth: Int) -> Int {
  maps = rng.below(8)
  source.add(" {name}: {"map<int, ".repeat(maps)}{inner}{", add wins>".repeat(maps)}")
  depth + maps
}

test "however records use each other, they're read unless a type is over 200 deep" (seed: u64) {
  var rng = random.new(seed), source = "sites shore", inner = "counter", depth = 1
  records = 25 + rng.below(16)
  for at in 0..records {
    source.add(" record R{at} \{")
    var deepest = 0
    for field in 0..2 + rng.below(2) {
      deepest = max(deepest, add_field(edit source, edit rng, "f{field}", inner, depth))
    }

    source.add(" }")
    inner = "R{at}"
    depth = deepest + 1
  }

  source.add(" state \{")
  depth = add_field(edit source, edit rng, "top", inner, depth)
  source.add(" } story \"a\" \{}")
  if depth <= 200 {
    expect parse(source).stories.size == 1
  } else {
    expect parse(source) fails ParseError { message: "this is nested more than 200 deep", .. }
  }
}

fn search_mistake(step: Str) -> Text {
  mistake("condition \"c\" \{ true } story \"a\" \{\n{step} }")
}

test search_mistake {
  `search 0 {}`                                  => "none"
  `search -1 {}`                                 => "5:8: the number of calls can't be negative"
  `search {}`                                    => "5:8: expected a number, but found `\{`"
  `search 1 { all: order({}, 1, true) }`         => "5:23: there's no value to try in an empty list"
  `search 1 { all: order("a", {1, "b"}, true) }` => "5:32: expected an int for `amount`, but found `\"b\"`"
  `search 1 { all: order("a", 1) }`              => "5:29: expected `,` and a bool for `is_urgent`, but found `)`"
  `search 1 { moon: order("a", 1, true) }`       => "5:12: there's no site named `moon`"
  `search 1 { ship: sink() }`                    => "5:18: there's no operation named `sink` above"
  `ship: order({"a"}, 1, true)`                  => "5:13: expected a text for `item`, but found `\{`"
}

expect mistake(`story "a" { search 0 {} }`)
  == "4:13: a search needs a condition to break, and this program has none"

test "a site may be named search" {
  source = `
    sites shore, search
    state { towels: counter }
    operation order(amount: int) { towels += amount }
    condition "c" { true }
    story "a" {
      search: order(1)  search -> shore  disconnect search  search 2 { search: order({2, -1}) }
    }
    `
  steps = parse(source).stories[0].steps
  expect steps[3].heading == "search 2"
  expect steps.map(step => step.event) == [
    :perform(Call { site: 1, operation: 0, arguments: [:int(1)] }),
    :send(1, 0),
    :disconnect([1]),
    :search(2, [CallLine { sites: [1], operation: 0, choices: [[:int(2), :int(-1)]] }]),
  ]
}
