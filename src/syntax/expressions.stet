// Parses expressions, and checks their types as it goes.
import ../expression { Address, Binding, Collection, Expression, Level, Operator, Quantifier }
import ../merge/value { Scalar }
import ../shape { Field, Shape }
import ./tokens { Tokens }
import ./types { max_nesting }

// These can't name a variable or a field of the state.
pub const reserved: List<Text> =
  "and or not in true false here let if else for require add remove".words().map(word => "{word}")

// The names that an expression can use. Only an operation has a `here`, since a condition has to
// give the same answer at all sites that hold the same data.
pub data Scope {
  state: Frozen<List<Field>>,
  locals: List<(Text, Scalar)> = [],
  has_here: Bool = false,
}

// What was parsed, before it's known whether a value or a collection is wanted. A register can
// serve as either.
type Form = value(Expression, Scalar) | part(Address, Shape) | listed(List<Expression>, Scalar?)

type Term { form: Form, start: Size }

pub fn Scope.has_name(self, name: Str) -> Bool {
  @locals.any(local => local.0 == name) or @state.any(field => field.name == name)
}

// Reads the name of a new variable.
pub fn Scope.parse_new_name(self, edit input: Tokens) -> Text {
  start = input.position
  name = input.word("a name")
  if reserved.has(name) { fail input.error_at(start, "`{name}` is a reserved word") }
  if @has_name(name) {
    fail input.error_at(start, "the name `{name}` is already in use")
  }

  name
}

pub fn Scope.with_local(self, name: Str, scalar: Scalar) -> Scope {
  var inner = self
  inner.locals.push((name, scalar))
  inner
}

pub fn Scope.parse_value(self, edit input: Tokens, wanted: Scalar) -> Expression {
  term = @parse_term(edit input)
  term.as_a(wanted, input)
}

pub fn Scope.parse_any_value(self, edit input: Tokens) -> (Expression, Scalar) {
  term = @parse_term(edit input)
  term.as_value(input)
}

// name in collection. Returns the scope in which the name stands for a member.
pub fn Scope.parse_loop(self, edit input: Tokens) -> (Text, Collection, Scope) {
  name = @parse_new_name(edit input)
  input.consume("in")
  term = @parse_term(edit input)
  (collection, some(scalar)) = term.as_collection(input)
    else fail input.error_at(term.start, "there's nothing to go through in an empty list")
  (name, collection, @with_local(name, scalar))
}

// A field of the state, followed by any number of `.field` and `[key]`.
pub fn Scope.parse_address(self, edit input: Tokens) -> (Address, Shape) {
  var address = Address(), shape: Shape = :record(@state)
  loop {
    start = input.position
    if address.is_empty() or input.eat(".") {
      :record(fields) = shape else fail input.error_at(start, "{shape.noun()} has no fields")
      name = input.word("a field's name")
      index = fields.find_where(field => field.name == name)
        else fail input.error_at(input.position - 1, "there's no field named `{name}` here")
      address.push(:literal(:int(index)))
      shape = fields[index].shape
    } else if input.eat("[") {
      :map(scalar, entry, _) = shape else fail input.error_at(start, "{shape.noun()} has no keys")
      address.push(@parse_value(edit input, scalar))
      input.consume("]")
      shape = entry.value
    } else {
      return (address, shape)
    }
  }
}

fn Scope.parse_term(self, edit input: Tokens) -> Term { @parse_chain(edit input, :disjunction) }

fn operator_at(input: Tokens, level: Level) -> Operator? {
  Operator.all.first_where(
    operator => operator.level == level and operator.symbol == input.peek().source
  )
}

fn Scope.parse_chain(self, edit input: Tokens, level: Level) -> Term {
  max_depth 4 * max_nesting  // Each pair of parentheses goes through four levels of operators.

  first = @parse_operand(edit input, level)
  scalar: Scalar = if level is :disjunction | :conjunction { :bool } else { :int }
  var rest = List<(Operator, Expression)>()
  while operator_at(input, level) is some(operator) {
    input.skip()
    operand = @parse_operand(edit input, level)
    rest.push((operator, operand.as_a(scalar, input)))
  }

  if rest.is_empty() { return first }
  Term { form: :value(:chain(first.as_a(scalar, input), rest), scalar), start: first.start }
}

fn Scope.parse_operand(self, edit input: Tokens, level: Level) -> Term {
  match level {
    :disjunction => @parse_chain(edit input, :conjunction)
    :conjunction => @parse_negation(edit input)
    :comparison => @parse_chain(edit input, :addition)
    :addition => @parse_chain(edit input, :multiplication)
    :multiplication => @parse_primary(edit input)
  }
}

fn Scope.parse_negation(self, edit input: Tokens) -> Term {
  max_depth max_nesting

  start = input.position
  if input.eat("not") {
    operand = @parse_negation(edit input)
    return Term { form: :value(:inverse(operand.as_a(:bool, input)), :bool), start }
  }

  left = @parse_operand(edit input, :comparison)
  if operator_at(input, :comparison) is some(operator) {
    input.skip()
    right = @parse_operand(edit input, :comparison)
    return Term { form: :value(comparison(left, operator, right, input), :bool), start }
  }

  is_negated = input.eat("not")
  if not is_negated and input.peek().source != "in" { return left }
  input.consume("in")
  right = @parse_operand(edit input, :comparison)
  (member, scalar) = left.as_value(input)
  test: Expression = :has(right.as_collection_of(scalar, input), member)
  Term { form: :value(if is_negated { :inverse(test) } else { test }, :bool), start }
}

fn comparison(left: Term, operator: Operator, right: Term, input: Tokens) -> Expression {
  if operator is :equal | :unequal and (left.is_only_collection() or right.is_only_collection()) {
    (members, scalar) = left.as_collection(input)
    others = right.as_collection_of(scalar, input)
    test: Expression = :same(members.without_repeats(), others.without_repeats())
    return if operator is :equal { test } else { :inverse(test) }
  }

  (first, scalar) = left.as_value(input)
  :chain(first, [(operator, right.as_a(scalar, input))])
}

fn Scope.parse_primary(self, edit input: Tokens) -> Term {
  max_depth max_nesting

  start = input.position
  form: Form = if input.peek().kind is :number
      or (input.peek().source == "-" and input.peek(1).kind is :number) {
    :value(:literal(:int(input.number())), :int)
  } else if input.peek().kind is :text(_) {
    :value(:literal(:text(input.text("a text"))), :text)
  } else if input.eat("-") {
    operand = @parse_primary(edit input)
    :value(:chain(:literal(:int(0)), [(:minus, operand.as_a(:int, input))]), :int)
  } else if input.eat("(") {
    inner = @parse_term(edit input)
    input.consume(")")
    inner.form
  } else if input.eat("\{") {
    @parse_list(edit input)
  } else if input.peek().kind is not :word {
    fail input.unexpected("a value")
  } else if input.peek(1).source == "(" {
    @parse_call(edit input)
  } else {
    @parse_name(edit input)
  }

  Term { form, start }
}

fn Scope.parse_list(self, edit input: Tokens) -> Form {
  if input.eat("}") { return :listed([], none) }
  (first, scalar) = @parse_any_value(edit input)
  var members: List<Expression> = [first]
  while input.eat(",") { members.push(@parse_value(edit input, scalar)) }
  input.consume("}")
  :listed(members, scalar)
}

// size(collection), or a quantifier, as in all(name in collection: test)
fn Scope.parse_call(self, edit input: Tokens) -> Form {
  if input.eat("size") {
    input.consume("(")
    term = @parse_term(edit input)
    input.consume(")")
    return :value(:size(term.as_collection(input).0), :int)
  }

  quantifier = Quantifier.from_name(input.peek().source)
    else fail input.unexpected("size, all, any, count or sum")
  id = input.position
  input.skip()
  input.consume("(")
  (variable, collection, inner) = @parse_loop(edit input)
  input.consume(":")
  body = inner.parse_value(edit input, if quantifier is :sum { :int } else { :bool })
  input.consume(")")
  uses = Set.of(body.variables()).keys().filter(index => index < @locals.size)
  binding = Binding { variable, id, uses }
  if quantifier is :all | :any {
    :value(:quantified(quantifier, binding, collection.without_repeats(), body), :bool)
  } else {
    :value(:quantified(quantifier, binding, collection, body), :int)
  }
}

fn Scope.parse_name(self, edit input: Tokens) -> Form {
  if @state.any(field => field.name == input.peek().source) {
    (address, shape) = @parse_address(edit input)
    return :part(address, shape)
  }

  start = input.position
  name = input.word("a value")
  if name is "true" | "false" { return :value(:literal(:bool(name == "true")), :bool) }
  if name == "here" {
    if not @has_here {
      fail input.error_at(start, "only an operation can use `here`")
    }

    return :value(:here, :text)
  }

  index = @locals.find_where(local => local.0 == name)
    else fail input.error_at(start, "there's no variable or field named `{name}`")
  :value(:local(index), @locals[index].1)
}

fn Term.noun(self) -> Str {
  match @form {
    :value(_, scalar) => scalar.noun
    :part(_, shape) => shape.noun()
    :listed(_, _) => "a list"
  }
}

fn Term.is_only_collection(self) -> Bool {
  @form is :listed(_, _) | :part(_, :set(_, _) | :map(_, _, _))
}

fn Term.as_value(self, input: Tokens) -> (Expression, Scalar) {
  match @form {
    :value(expression, scalar) => (expression, scalar)
    :part(address, :counter) => (:stored(address), :int)
    :part(address, :register(scalar, _)) => (:stored(address), scalar)
    else => fail input.error_at(@start, "expected a single value, but this is {@noun()}")
  }
}

fn Term.as_a(self, wanted: Scalar, input: Tokens) -> Expression {
  (expression, scalar) = @as_value(input)
  if scalar != wanted {
    fail input.error_at(@start, "expected {wanted.noun}, but this is {scalar.noun}")
  }

  expression
}

// Also returns the type of its members, which an empty list doesn't have.
fn Term.as_collection(self, input: Tokens) -> (Collection, Scalar?) {
  match @form {
    :listed(members, scalar) => (:listed(members, :kept), scalar)
    :part(address, :register(scalar, _) | :set(scalar, _) | :map(scalar, _, _)) =>
      (:stored(address), scalar)
    else => fail input.error_at(
      @start,
      "expected a set, a map, a register or a list, but this is {@noun()}",
    )
  }
}

fn Term.as_collection_of(self, wanted: Scalar?, input: Tokens) -> Collection {
  (collection, held) = @as_collection(input)
  if wanted is some(scalar) and held is some(other) and scalar != other {
    fail input.error_at(
      @start,
      "expected members of type {scalar.name}, but these are of type {other.name}",
    )
  }

  collection
}
