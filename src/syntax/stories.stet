// Parses the steps of a story.
import scan { ParseError }
import ../merge/change { Site, UpdateId, every_site }
import ../merge/value { Scalar, Value }
import ../operation { Operation }
import ../program { Call, CallLine, Event, Program, Step }
import ./expressions { Scope }
import ./tokens { Tokens }
import ./types { Types }

pub fn parse_steps(edit input: Tokens, names: Types, scope: Scope, program: Program) -> List<Step> {
  var steps = List<Step>()
  input.consume("\{")
  while not input.eat("}") { steps.push(parse_step(edit input, names, scope, program)) }
  steps
}

fn parse_step(edit input: Tokens, names: Types, scope: Scope, program: Program) -> Step {
  if input.peek().kind is :text(_) {
    return Step { event: :narrate, heading: "-- {input.text("a text")}" }
  }

  // A site may be named `search`.
  if input.peek().source == "search" and input.peek(1).source is not ":" | "->" {
    return parse_search(edit input, names, program)
  }

  start = input.position
  event = parse_event(edit input, names, scope, program.operations)
  Step { event, heading: input.source_since(start) }
}

fn parse_event(edit input: Tokens, names: Types, scope: Scope, operations: [Operation]) -> Event {
  if input.peek(1).source == ":" {
    parse_call(edit input, names, operations)
  } else if input.peek(1).source == "->" {
    from = names.parse_site(edit input)
    input.consume("->")
    :send(from, names.parse_site(edit input))
  } else if input.eat("disconnect") {
    :disconnect(parse_site_list(edit input, names))
  } else if input.eat("connect") {
    :connect(parse_meeting(edit input, names))
  } else if input.eat("exchange") {
    :exchange(parse_meeting(edit input, names))
  } else if input.eat("deliver") {
    site = names.parse_site(edit input)
    input.consume("#")
    start = input.position
    number = input.number()
    if number < 1 {
      fail input.error_at(start, "a site's updates are numbered from 1")
    }

    input.consume("to")
    :deliver(UpdateId { site, number }, names.parse_site(edit input))
  } else if input.eat("show") {
    :show
  } else if input.eat("expect") {
    site = names.parse_site(edit input)
    input.consume(":")
    :check(site, scope.parse_value(edit input, :bool))
  } else {
    fail input.unexpected(
      "`SITE: operation(…)`, `SITE -> SITE`, disconnect, connect, exchange, deliver, show, expect, search or `}`"
    )
  }
}

fn parse_site_list(edit input: Tokens, names: Types) -> List<Site> {
  if input.eat("all") { return every_site(names.sites.size) }
  var sites: List<Site> = [names.parse_site(edit input)]
  while input.eat(",") { sites.push_unique(names.parse_site(edit input)) }
  sites
}

fn parse_meeting(edit input: Tokens, names: Types) -> List<Site> {
  start = input.position
  sites = parse_site_list(edit input, names)
  if sites.size < 2 {
    fail input.error_at(start, "this takes two or more sites, or `all`")
  }

  sites
}

// site: operation(argument, …)
fn parse_call(edit input: Tokens, names: Types, operations: [Operation]) -> Event {
  site = names.parse_site(edit input)
  (operation, arguments) = parse_invocation(edit input, operations, parse_argument)
  :perform(Call { site, operation, arguments })
}

// search number { line … }
fn parse_search(edit input: Tokens, names: Types, program: Program) -> Step {
  start = input.position
  if program.conditions.is_empty() {
    fail input.error_at(start, "a search needs a condition to break, and this program has none")
  }

  input.consume("search")
  max_calls = input.number()
  if max_calls < 0 {
    fail input.error_at(start + 1, "the number of calls can't be negative")
  }

  heading = input.source_since(start)

  var lines = List<CallLine>()
  input.consume("\{")
  while not input.eat("}") {
    sites = if input.eat("all") {
      every_site(names.sites.size)
    } else {
      [names.parse_site(edit input)]
    }

    (operation, choices) = parse_invocation(edit input, program.operations, parse_choices)
    lines.push(CallLine { sites, operation, choices })
  }

  Step { event: :search(max_calls, lines), heading }
}

// What follows the site of a call. Returns the operation's position, and its arguments.
fn parse_invocation<T: Owned>(
  edit input: Tokens,
  operations: [Operation],
  parse_one: fn(edit Tokens, Scalar, Str) -> T fails ParseError,
) -> (Size, List<T>) {
  input.consume(":")
  start = input.position
  name = input.word("an operation's name")
  index = operations.find_where(operation => operation.name == name)
    else fail input.error_at(start, "there's no operation named `{name}` above")

  var arguments = List<T>()
  input.consume("(")
  for (parameter, scalar) in operations[index].parameters {
    wanted = "{scalar.noun} for `{parameter}`"
    if not arguments.is_empty() and not input.eat(",") { fail input.unexpected("`,` and {wanted}") }
    arguments.push(parse_one(edit input, scalar, wanted))
  }

  input.consume(")")
  (index, arguments)
}

// argument, or { argument, … }
fn parse_choices(edit input: Tokens, scalar: Scalar, wanted: Str) -> List<Value> {
  start = input.position
  if not input.eat("\{") { return [parse_argument(edit input, scalar, wanted)] }
  if input.eat("}") {
    fail input.error_at(start, "there's no value to try in an empty list")
  }

  var values = Set.of([parse_argument(edit input, scalar, wanted)])
  while input.eat(",") { values.add(parse_argument(edit input, scalar, wanted)) }
  input.consume("}")
  values.keys()
}

fn parse_argument(edit input: Tokens, scalar: Scalar, wanted: Str) -> Value {
  match scalar {
    :text => :text(input.text(wanted))
    :int if input.peek().kind is :number or input.peek().source == "-" => :int(input.number())
    :bool if input.peek().source is "true" | "false" => :bool(input.word(wanted) == "true")
    :int | :bool => fail input.unexpected(wanted)
  }
}
