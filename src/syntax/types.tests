import scan { ParseError }

// Parses the type of one field, in a program that has two sites and a record.
fn shape_of(source: Str) -> Shape {
  text = "sites shore, ship Pair \{ left: counter } \{ field: {source} }"
  var input = Tokens(text)
  var types = parse_sites(edit input)
  types.declare_record(edit input)
  types.parse_fields(edit input, [])[0].shape
}

fn mistake(source: Str) -> Text {
  _ = shape_of(source) catch ParseError(e) { return e.message }
  "none"
}

expect shape_of("set<text, remove wins>") == :set(:text, :remove_wins)
expect shape_of("register<bool, keep all>") == :register(:bool, :keep_all)
expect shape_of("register<int, latest wins>") == :register(:int, :latest)
expect shape_of("register<int, highest wins>") == :register(:int, :highest)
expect shape_of("register<int, lowest wins>") == :register(:int, :lowest)
expect shape_of("register<int, ship wins>") == :register(:int, :site(1))

expect shape_of("map<int, Pair, add wins>")
  is :map(:int, :record([Field { name: "left", .. }]), :add_wins)

expect mistake("set<text>") == "expected `, add wins` or `, remove wins`, but found `>`"
expect mistake("register<int, moon wins>") == "there's no site named `moon`"
expect mistake("set<Pair, add wins>") == "expected int, text or bool, but found `Pair`"
expect mistake("counter, field: counter") == "there's already a field named `field`"

expect mistake("int")
  == "expected counter, register, set, map or a record that's declared above, but found `int`"

expect shape_of("map<int, ".repeat(1000)) fails TooDeep {}
