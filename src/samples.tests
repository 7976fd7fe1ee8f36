// Small programs and data that the tests of several rules are written against.
import scan { ParseError }
import ./budget { Budget }
import ./evaluate { Reader }
import ./helpers { merged, report_at_abc, scope_of }
import ./merge/replica { Replica }
import ./merge/store { Store }
import ./merge/value { Key }
import ./report { Report }
import ./shape { Shape }
import ./syntax/expressions { Scope }
import ./syntax/operations { parse_operation }
import ./syntax/tokens { Tokens }
import ./view

pub const towels = `
  state { towels: counter }
  operation order(n: int) { towels += n }
  operation ship() { clear towels }
  `

pub fn register(winner: Str) -> Text {
  """
    state \{ deck: register<int, {winner}> }
    operation move(to: int) \{ deck = to }
    operation drop() \{ clear deck }
    """
}

const editable_state = `
  state {
    stock: map<text, counter, add wins>
    rooms: map<int, register<text, keep all>, remove wins>
    teams: map<text, set<text, remove wins>, add wins>
  }
  `

// Runs `body` with n = 3 on empty data. Returns what the data then holds, or why it didn't run.
pub fn outcome(body: Str) -> Text {
  source = "try(n: int) \{ {body} }"
  var input = Tokens(source)
  scope = scope_of(editable_state)
  operation = parse_operation(edit input, scope) catch ParseError(e) { return e.message }

  state: Shape = :record(scope.state)
  var site = Replica.new()
  var budget = Budget.unlimited()
  update = operation.run([:int(3)], site.draft(0, 0, ""), state, "shore", edit budget) catch e {
    return "refused: {e.reason}"
  }

  site.receive(Frozen.of(update))
  view.outline(site.store, state)
    .filter(line => line.starts_with(" "))
    .map(line => "{line.trim()}")
    .join("; ")
}

const readable_state = `
  state {
    stock: map<text, counter, add wins>
    room: register<text, keep all>
    deck: register<int, keep all>
    host: register<text, keep all>
    huge: counter
  }
  `

// Each change comes from a different site, so the two rooms compete.
fn sample_data() -> Store {
  merged([
    ([Key { number: 0 }, Key { text: "soap" }], :adjust(5)),
    ([Key { number: 0 }, Key { text: "soap" }], :adjust(-7)),
    ([Key { number: 0 }, Key { text: "tea" }], :adjust(12)),
    ([Key { number: 1 }], :write(:text("Spa"))),
    ([Key { number: 1 }], :write(:text("Gym"))),
    ([Key { number: 2 }], :write(:int(9))),
    ([Key { number: 4 }], :adjust(Int.max_value())),
    ([Key { number: 4 }], :adjust(1)),
  ])
}

// Works out an expression against that data. Returns its value, or why it has none.
pub fn answer(source: Str) -> Text {
  scope = scope_of(readable_state)
  var input = Tokens(source)
  (expression, _) = Scope { ..scope, has_here: true }.parse_any_value(edit input)
  data = sample_data()
  state: Shape = :record(scope.state)
  var reader = Reader { data, state, here: "shore" }
  value = reader.value(expression) catch e { return e.reason }
  "{value}"
}

const talks = `
  record Talk { seats: register<int, keep all>  guests: set<text, add wins> }
  state { talks: map<int, Talk, add wins>  current: register<int, keep all> }
  operation open(id: int, seats: int) { talks[id].seats = seats }
  operation cancel(id: int) { remove id from talks }
  operation book(id: int, guest: text) { add guest to talks[id].guests }
  operation leave(id: int, guest: text) { remove guest from talks[id].guests }
  operation start(id: int) { current = id }
  `

pub fn talks_report(conditions: Str, steps: Str) -> Report {
  report_at_abc("{talks} {conditions}", steps)
}

// Just the first line of each finding, and the verdict.
pub fn findings(conditions: Str, steps: Str) -> List<Text> {
  lines = talks_report(conditions, steps).text.lines().map(line => "{line.trim()}")
  lines.filter(
    line => ["BROKEN", "mended", "arrives", "result"].any(word => line.starts_with(word))
  )
}

pub const tour = `
  sites shore, aurora, borealis
  state { guests: set<text, add wins> }
  operation book(guest: text) { require size(guests) < 1  add guest to guests }
  condition "no overbooking" { size(guests) <= 1 }
  story "s" {}
  `
