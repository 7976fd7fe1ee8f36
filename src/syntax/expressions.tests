import scan { ParseError }
import ../helpers { scope_of }

const fields = `
  record Talk { room: register<text, keep all> }
  state { towels: counter, guests: set<text, add wins>, talks: map<int, Talk, add wins> }
  `

// Returns the type of an expression, or what's wrong with it and in which column.
fn checked(source: Str) -> Text {
  var input = Tokens(source)
  (_, scalar) = scope_of(fields).parse_any_value(edit input) catch ParseError(e) {
    return "{e.column}: {e.message}"
  }

  expect input.peek().kind is :end
  scalar.name
}

expect checked("-towels * (2 + size(guests)) / -3") == "int"
expect checked("talks[towels + 1].room") == "text"
expect checked(`not "Ann" in guests or 1 not in talks and true`) == "bool"
expect checked(`talks[1].room == {"Spa", "Gym"} and guests != {}`) == "bool"
expect checked("sum(id in talks: count(room in talks[id].room: room in guests))") == "int"

expect checked(`towels + "a"`) == "10: expected an int, but this is a text"
expect checked("guests < guests") == "1: expected a single value, but this is a set"
expect checked("1 in guests") == "6: expected members of type int, but these are of type text"
expect checked("talks == guests") == "10: expected members of type int, but these are of type text"

expect checked("size(towels)")
  == "6: expected a set, a map, a register or a list, but this is a counter"

expect checked(`talks["a"].room`) == "7: expected an int, but this is a text"
expect checked("talks[1].title") == "10: there's no field named `title` here"
expect checked("guests[1]") == "7: a set has no keys"
expect checked("towels.size") == "7: a counter has no fields"
expect checked("all(towels in guests: true)") == "5: the name `towels` is already in use"
expect checked("any(a in guests: true) and a") == "28: there's no variable or field named `a`"
expect checked("here") == "1: only an operation can use `here`"
expect checked("max(guests)") == "1: expected size, all, any, count or sum, but found `max`"
expect checked("1 +") == "4: expected a value, but found the end of the file"

test "deep nesting is refused, and a long sum isn't" {
  expect checked(each("(", "not ", "-", "talks[", "size(").repeat(5000)) fails TooDeep {}
  expect checked("1{" + 1".repeat(5000)}") == "int"
}
