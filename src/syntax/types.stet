// Parses the sites, and the types that the data is composed of.
import ../merge/change { Bias, Site }
import ../merge/value { Scalar }
import ../shape { Field, Shape, Winner }
import ./tokens { Tokens }

// How deep types, expressions and blocks may nest. It keeps the stack from overflowing.
pub const max_nesting = 200

// Words that would mean something else where a site's name can stand.
const not_sites: List<Text> = ["all", "keep", "latest", "highest", "lowest"]

const type_words: List<Text> = ["counter", "register", "set", "map", "int", "text", "bool"]

// A type and its depth. Records can share a record, so there may be too many paths to walk for
// that.
data Nested { shape: Shape, depth: Int = 1 }

// The names that a type can use. A record is declared before it's used, so none contains itself.
pub type Types { pub readonly sites: List<Text>, records: Map<Text, Nested> = Map() }

// sites shore, aurora
pub fn parse_sites(edit input: Tokens) -> Types {
  input.consume("sites")
  var sites = List<Text>()
  loop {
    start = input.position
    name = input.word("a site's name")
    if not_sites.has(name) { fail input.error_at(start, "a site can't be named `{name}`") }
    if sites.has(name) {
      fail input.error_at(start, "there's already a site named `{name}`")
    }

    sites.push(name)
    if not input.eat(",") { return Types { sites } }
  }
}

pub fn Types.parse_site(self, edit input: Tokens) -> Site {
  start = input.position
  name = input.word("a site's name")
  @sites.find(name) else fail input.error_at(start, "there's no site named `{name}`")
}

// What follows `record`: Name { field: type … }
pub fn Types.declare_record(edit self, edit input: Tokens) {
  start = input.position
  name = input.word("the record's name")
  if @records.has(name) or type_words.has(name) {
    fail input.error_at(start, "there's already a type named `{name}`")
  }

  (fields, deepest) = @parse_nested_fields(edit input, [])
  @records[name] = enclosing(:record(Frozen.of(fields)), deepest)
}

fn enclosing(take shape: Shape, inner_depth: Int) -> Nested {
  if inner_depth >= max_nesting { fail TooDeep {} }
  Nested { shape, depth: inner_depth + 1 }
}

// { field: type … }, with or without commas. No field may have a name that's `reserved`.
pub fn Types.parse_fields(self, edit input: Tokens, reserved: [Text]) -> List<Field> {
  @parse_nested_fields(edit input, reserved).0
}

// Also returns the depth of the deepest field.
fn Types.parse_nested_fields(self, edit input: Tokens, reserved: [Text]) -> (List<Field>, Int) {
  input.consume("\{")
  var fields = List<Field>(), deepest = 0
  while not input.eat("}") {
    start = input.position
    name = input.word("a field's name or `}`")
    if reserved.has(name) { fail input.error_at(start, "`{name}` is a reserved word") }
    if fields.any(field => field.name == name) {
      fail input.error_at(start, "there's already a field named `{name}`")
    }

    input.consume(":")
    Nested { shape, depth } = @parse_shape(edit input)
    fields.push(Field { name, shape })
    deepest = max(deepest, depth)
    _ = input.eat(",")
  }

  (fields, deepest)
}

fn Types.parse_shape(self, edit input: Tokens) -> Nested {
  max_depth max_nesting

  start = input.position
  name = input.word("a type")
  if name == "counter" { return Nested { shape: :counter } }
  if @records.get(name) is some(record) { return record }
  if name is not "register" | "set" | "map" {
    fail input.error_at(
      start,
      "expected counter, register, set, map or a record that's declared above, but found `{name}`",
    )
  }

  input.consume("<")
  scalar = parse_scalar(edit input)
  nested = match name {
    "register" => Nested { shape: :register(scalar, @parse_winner(edit input)) }
    "set" => Nested { shape: :set(scalar, parse_bias(edit input)) }
    else => {
      input.consume(",")
      entry = @parse_shape(edit input)
      enclosing(:map(scalar, Frozen.of(entry.shape), parse_bias(edit input)), entry.depth)
    }
  }

  input.consume(">")
  nested
}

pub fn parse_scalar(edit input: Tokens) -> Scalar {
  scalar = Scalar.from_name(input.peek().source) else fail input.unexpected("int, text or bool")
  input.skip()
  scalar
}

// There's no default here or for a register, since this is the choice that surprises people later.
fn parse_bias(edit input: Tokens) -> Bias {
  if not input.eat(",") or input.peek().source is not "add" | "remove" {
    fail input.unexpected("`, add wins` or `, remove wins`")
  }

  bias: Bias = if input.word("add or remove") == "add" { :add_wins } else { :remove_wins }
  input.consume("wins")
  bias
}

fn Types.parse_winner(self, edit input: Tokens) -> Winner {
  if not input.eat(",") {
    fail input.unexpected("`, keep all` or a winner: latest, highest, lowest or a site")
  }

  if input.eat("keep") {
    input.consume("all")
    return :keep_all
  }

  winner: Winner = if input.eat("latest") {
    :latest
  } else if input.eat("highest") {
    :highest
  } else if input.eat("lowest") {
    :lowest
  } else {
    :site(@parse_site(edit input))
  }

  input.consume("wins")
  winner
}
