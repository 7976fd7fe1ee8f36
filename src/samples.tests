// Small programs and data that the tests of several rules are written against.
import scan { ParseError }
import ./budget { Budget }
import ./helpers { scope_of }
import ./merge/replica { Replica }
import ./shape { Shape }
import ./syntax/operations { parse_operation }
import ./syntax/tokens { Tokens }
import ./view

pub const towels = `
  state { towels: counter }
  operation order(n: int) { towels += n }
  operation ship() { clear towels }
  `

pub fn register(winner: Str) -> Text {
  """
    state \{ deck: register<int, {winner}> }
    operation move(to: int) \{ deck = to }
    operation drop() \{ clear deck }
    """
}

const editable_state = `
  state {
    stock: map<text, counter, add wins>
    rooms: map<int, register<text, keep all>, remove wins>
    teams: map<text, set<text, remove wins>, add wins>
  }
  `

// Runs `body` with n = 3 on empty data. Returns what the data then holds, or why it didn't run.
pub fn outcome(body: Str) -> Text {
  source = "try(n: int) \{ {body} }"
  var input = Tokens(source)
  scope = scope_of(editable_state)
  operation = parse_operation(edit input, scope) catch ParseError(e) { return e.message }

  state: Shape = :record(scope.state)
  var site = Replica.new()
  var budget = Budget.unlimited()
  update = operation.run([:int(3)], site.draft(0, 0, ""), state, "shore", edit budget) catch e {
    return "refused: {e.reason}"
  }

  site.receive(Frozen.of(update))
  view.outline(site.store, state)
    .filter(line => line.starts_with(" "))
    .map(line => "{line.trim()}")
    .join("; ")
}
