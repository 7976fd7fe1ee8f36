// Parses operations.
import ../expression { Expression }
import ../operation { Operation, Statement }
import ./expressions { Scope }
import ./tokens { Tokens }
import ./types { max_nesting, parse_scalar }

// What follows `operation`: name(parameter: type, …) { statements }
pub fn parse_operation(edit input: Tokens, outer: Scope) -> Operation {
  name = input.word("the operation's name")
  var scope = Scope { ..outer, has_here: true }
  input.consume("(")
  while not input.eat(")") {
    if not scope.locals.is_empty() { input.consume(",") }
    parameter = scope.parse_new_name(edit input)
    input.consume(":")
    scope.locals.push((parameter, parse_scalar(edit input)))
  }

  Operation { name, parameters: scope.locals, body: parse_block(edit input, scope) }
}

fn parse_block(edit input: Tokens, take scope: Scope) -> List<Statement> {
  var statements = List<Statement>()
  input.consume("\{")
  while not input.eat("}") { statements.push(parse_statement(edit input, edit scope)) }
  statements
}

fn parse_statement(edit input: Tokens, edit scope: Scope) -> Statement {
  max_depth max_nesting

  if input.eat("require") {
    start = input.position
    test = scope.parse_value(edit input, :bool)
    source = input.source_since(start)
    :demand(
      test,
      if input.eat("else") { input.text("the reason, in quotes") } else { "it requires {source}" },
    )
  } else if input.eat("let") {
    name = scope.parse_new_name(edit input)
    input.consume("=")
    (value, scalar) = scope.parse_any_value(edit input)
    scope.locals.push((name, scalar))
    :bind(value)
  } else if input.eat("if") {
    test = scope.parse_value(edit input, :bool)
    then = parse_block(edit input, scope)
    :branch(test, then, parse_else(edit input, edit scope))
  } else if input.eat("for") {
    (_, collection, inner) = scope.parse_loop(edit input)
    :repeat(collection, parse_block(edit input, inner))
  } else if input.peek().source is "add" | "remove" {
    parse_membership(edit input, scope)
  } else if is_at_clear(input, scope) {
    parse_clear(edit input, scope)
  } else {
    parse_assignment(edit input, scope)
  }
}

fn parse_else(edit input: Tokens, edit scope: Scope) -> List<Statement> {
  if not input.eat("else") { return [] }
  if input.peek().source == "if" { return [parse_statement(edit input, edit scope)] }
  parse_block(edit input, scope)
}

// add member to set, or remove member from set. A map's keys work the same way.
fn parse_membership(edit input: Tokens, scope: Scope) -> Statement {
  is_addition = input.word("add or remove") == "add"
  member_start = input.position
  (member, scalar) = scope.parse_any_value(edit input)
  input.consume(if is_addition { "to" } else { "from" })
  start = input.position
  (address, shape) = scope.parse_address(edit input)
  :set(wanted, _) | :map(wanted, _, _) =
    shape else fail input.error_at(start, "expected a set or a map, but this is {shape.noun()}")
  if scalar != wanted {
    fail input.error_at(member_start, "expected {wanted.noun}, but this is {scalar.noun}")
  }

  if is_addition { :add(address + [member]) } else { :remove(address + [member]) }
}

// `clear` isn't reserved, so it may be the name that starts an assignment. No word follows that.
fn is_at_clear(input: Tokens, scope: Scope) -> Bool {
  input.peek().source == "clear" and (input.peek(1).kind is :word or not scope.has_name("clear"))
}

// clear counter, or clear register
fn parse_clear(edit input: Tokens, scope: Scope) -> Statement {
  input.consume("clear")
  start = input.position
  found = if scope.locals.any(local => local.0 == input.peek().source) {
    "a variable"
  } else {
    (address, shape) = scope.parse_address(edit input)
    if shape is :counter | :register(_, _) { return :clear(address) }
    "{shape.noun()}"
  }

  fail input.error_at(start, "expected a counter or a register, but this is {found}")
}

fn parse_assignment(edit input: Tokens, scope: Scope) -> Statement {
  if input.peek().kind is not :word { fail input.unexpected("a statement or `}`") }
  start = input.position
  (address, shape) = scope.parse_address(edit input)
  match shape {
    :register(scalar, _) => {
      if not input.eat("=") { fail input.unexpected("`=`, since this is a register") }
      :write(address, scope.parse_value(edit input, scalar))
    }
    :counter => {
      if input.eat("+=") { return :adjust(address, scope.parse_value(edit input, :int)) }
      if not input.eat("-=") {
        fail input.unexpected("`+=` or `-=`, since this is a counter")
      }

      amount: Expression = scope.parse_value(edit input, :int)
      :adjust(address, :chain(:literal(:int(0)), [(:minus, amount)]))
    }
    :set(_, _) | :map(_, _, _) =>
      fail input.error_at(start, "{shape.noun()} is changed with `add` and `remove`")
    :record(_) => fail input.error_at(start, "a record is changed one field at a time")
  }
}
