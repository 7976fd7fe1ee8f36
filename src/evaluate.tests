import ./helpers { merged, scope_of }
import ./merge/value { Key }
import ./syntax/expressions { Scope }
import ./syntax/tokens { Tokens }

const fields = `
  state {
    stock: map<text, counter, add wins>
    room: register<text, keep all>
    deck: register<int, keep all>
    host: register<text, keep all>
    huge: counter
  }
  `

// Each change comes from a different site, so the two rooms compete.
fn sample_data() -> Store {
  merged([
    ([Key { number: 0 }, Key { text: "soap" }], :adjust(5)),
    ([Key { number: 0 }, Key { text: "soap" }], :adjust(-7)),
    ([Key { number: 0 }, Key { text: "tea" }], :adjust(12)),
    ([Key { number: 1 }], :write(:text("Spa"))),
    ([Key { number: 1 }], :write(:text("Gym"))),
    ([Key { number: 2 }], :write(:int(9))),
    ([Key { number: 4 }], :adjust(Int.max_value())),
    ([Key { number: 4 }], :adjust(1)),
  ])
}

fn answer(source: Str) -> Text {
  scope = scope_of(fields)
  var input = Tokens(source)
  (expression, _) = Scope { ..scope, has_here: true }.parse_any_value(edit input)
  data = sample_data()
  state: Shape = :record(scope.state)
  var reader = Reader { data, state, here: "shore" }
  value = reader.value(expression) catch e { return e.reason }
  "{value}"
}

expect answer("10 - 3 - 2 * -deck / 4") == "11"
expect answer(`stock["soap"]`) == "-2" and answer(`stock["rum"]`) == "0"
expect answer(`true or false and false`) == "true" and answer("not 1 == 2") == "true"

expect answer(`"09:30" < "10:00" and -1 < 0 and 2 >= 2 and 2 <= 2 and not 2 > 2 and 1 != 2`)
  == "true"

expect answer(`"tea" in stock and "te" not in stock and "Gym" in room and 2 in {1, 2}`) == "true"
expect answer(`room == {"Spa", "Gym", "Spa"} and host == {} and deck == 9`) == "true"
expect answer("size(stock) * 100 + size(room) * 10 + size(host)") == "220"
expect answer("sum(item in stock: stock[item])") == "10"
expect answer(`count(a in {1, 2, 3}: any(b in {1, 2, 3}: b > a))`) == "2"
expect answer("all(name in host: false) and not any(name in host: true)") == "true"
expect answer("here") == `"shore"`

expect answer("room") == `room has the competing values {"Gym", "Spa"}`
expect answer("host") == "host has no value"
expect answer(`size(host) == 0 or host == "Ann"`) == "true"
expect answer(`size(host) == 1 and host == "Ann"`) == "false"
expect answer("huge") == "huge doesn't fit in 64 bits"
expect answer("1 / 0") == "1 / 0 divides by zero"
expect answer("-9223372036854775808 / -1") == "-9223372036854775808 / -1 doesn't fit in 64 bits"
expect answer("9223372036854775807 + 1") == "9223372036854775807 + 1 doesn't fit in 64 bits"

expect answer("sum(n in \{9223372036854775807, 1}: n)")
  == "the sum 9223372036854775808 doesn't fit in 64 bits"

// Each number is written in several ways, so that equal items needn't look alike.
table Item  | source: Str     | number: Int {
  two       | "2"             | 2
  one_one   | "1 + 1"         | 2
  rooms     | "size(room)"    | 2
  nine      | "9"             | 9
  deck      | "deck"          | 9
  minus_two | "-2"            | -2
  soap      | `stock["soap"]` | -2
}

type Items = List<Item> where 1 <= it.size <= 6

fn written(items: [Item]) -> Text { "\{{items.map(item => "{item.source}").join(", ")}}" }

test "`sum`, `count` and `size` take every item of a written list" (items: Items) {
  (list, numbers) = (written(items), items.map(item => item.number))
  expect answer("sum(n in {list}: n)") == "{numbers.sum()}"
  expect answer("count(n in {list}: n > 0)") == "{numbers.count(n => n > 0)}"
  expect answer("size({list})") == "{items.size}"
}

test "`==` and `!=` ignore the order and the repeats of a written list" (a: Items, b: Items) {
  are_same = Set.of(a.map(item => item.number)) == Set.of(b.map(item => item.number))
  expect answer("{written(a)} == {written(b)}") == "{are_same}"
  expect answer("{written(a)} != {written(b)}") == "{not are_same}"
}

type Verdict = passes | flunks | unanswered
type Row = List<Verdict> where 1 <= it.size <= 4
type Rows = List<Row> where 1 <= it.size <= 4

// An `any` or an `all` over the members 0, 1 and so on, which each have a test of their own.
fn quantified(is_any: Bool, variable: Str, tests: [Text]) -> Text {
  members = List.filled_by(tests.size, at => "{at}").join(", ")
  body = List.filled_by(tests.size, at => "{variable} == {at} and {tests[at]}").join(" or ")
  "{if is_any { "any" } else { "all" }}({variable} in \{{members}}: {body})"
}

// What that should give, if its members give these answers.
fn combined(is_any: Bool, answers: [Text]) -> Text {
  if is_any and answers.has("true") { return "true" }
  if not is_any and answers.has("false") { return "false" }
  answers.first_where(given => given is not "true" | "false") else answers[0]
}

test "`any` and `all` give the same verdict wherever their members stand, and the first reason" (
  rows: Rows,
) {
  (outer, inner) = (each(true, false), each(true, false))
  tests = rows.map(row => quantified(inner, "y", row.map(verdict => match verdict {
    :passes => "true"
    :flunks => "false"
    :unanswered => "(10 * x + y) / 0 == 1"
  })))

  answers = List.filled_by(rows.size, x => {
    combined(inner, List.filled_by(rows[x].size, y => match rows[x][y] {
      :passes => "true"
      :flunks => "false"
      :unanswered => "{10 * x + y} / 0 divides by zero"
    }))
  })

  expect answer(quantified(outer, "x", tests)) == combined(outer, answers)
}

// `count`, `sum`, `and` and `or` don't go on past what has no answer, and a list needs every item.
expect answer("count(n in \{0, 1}: 1 / n == 1)") == "1 / 0 divides by zero"
expect answer("sum(n in \{0, 1}: 1 / n)") == "1 / 0 divides by zero"
expect answer("1 / 0 == 1 or true") == "1 / 0 divides by zero"
expect answer("1 / 0 == 1 and false") == "1 / 0 divides by zero"
expect answer(`any(name in {"Ann", host}: name == "Ann")`) == "host has no value"
