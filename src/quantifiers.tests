// What `all`, `any`, `count` and `sum` give when some of their members have no answer.
import ./helpers { played }
import ./samples { answer }

test "an `any` that one member passes holds, though an earlier one has no answer" {
  source = `
    sites shore, aurora
    state { venue: map<text, register<text, keep all>, add wins> }
    operation put(a: text, v: text) { venue[a] = v }
    condition "spa in use" { size(venue) == 0 or any(a in venue: venue[a] == "Spa") }
    story "art" {
      shore: put("massage", "Spa")
      disconnect aurora
      shore: put("art", "Deck")
      aurora: put("art", "Lounge")
      connect all
    }
    `
  expected = `
    story "art"
      shore: put("massage", "Spa")
        makes shore#1, which reaches aurora
      disconnect aurora
      shore: put("art", "Deck")
        makes shore#2, which stays at shore
      aurora: put("art", "Lounge")
        makes aurora#1, which stays at aurora
      connect all
        shore applies aurora#1
        aurora applies shore#2
        merge: venue["art"] is {"Deck", "Lounge"} (competing), since the register keeps all competing values
          kept "Deck" from shore#2 put("art", "Deck")
          kept "Lounge" from aurora#1 put("art", "Lounge")
      in the end
        at shore and aurora (up to date)
          venue:
            "art": {"Deck", "Lounge"} (competing)
            "massage": "Spa"
      result: ok
    `
  expect played(source) == (expected, :ok)
}

test "an operation is refused for the first member with no answer, unless another settles it" {
  source = `
    sites shore
    state { seats: map<text, register<int, keep all>, add wins> }
    operation plan(a: text) { add a to seats }
    operation put(a: text, n: int) { seats[a] = n }
    operation some_full() { require any(a in seats: seats[a] == 0) else "none is full" }
    operation not_all_open() { require not all(a in seats: seats[a] > 0) else "all are open" }
    story "s" {
      shore: plan("art")
      shore: plan("chess")
      shore: put("yoga", 5)
      shore: some_full()
      shore: not_all_open()
      shore: put("yoga", 0)
      shore: some_full()
      shore: not_all_open()
    }
    `
  expected = `
    story "s"
      shore: plan("art")
        makes shore#1, which stays at shore
      shore: plan("chess")
        makes shore#2, which stays at shore
      shore: put("yoga", 5)
        makes shore#3, which stays at shore
      shore: some_full()
        refused: seats["art"] has no value
      shore: not_all_open()
        refused: seats["art"] has no value
      shore: put("yoga", 0)
        makes shore#4, which stays at shore
      shore: some_full()
        changes nothing, so there's no update
      shore: not_all_open()
        changes nothing, so there's no update
      in the end
        at shore (up to date)
          seats:
            "art": no value
            "chess": no value
            "yoga": 0
      result: ok
    `
  expect played(source) == (expected, :ok)
}

type Verdict = passes | flunks | unanswered
type Row = List<Verdict> where 1 <= it.size <= 4
type Rows = List<Row> where 1 <= it.size <= 4

// An `any` or an `all` over the members 0, 1 and so on, which each have a test of their own.
fn quantified(is_any: Bool, variable: Str, tests: [Text]) -> Text {
  members = List.filled_by(tests.size, at => "{at}").join(", ")
  body = List.filled_by(tests.size, at => "{variable} == {at} and {tests[at]}").join(" or ")
  "{if is_any { "any" } else { "all" }}({variable} in \{{members}}: {body})"
}

// What that should give, if its members give these answers.
fn combined(is_any: Bool, answers: [Text]) -> Text {
  if is_any and answers.has("true") { return "true" }
  if not is_any and answers.has("false") { return "false" }
  answers.first_where(given => given is not "true" | "false") else answers[0]
}

test "`any` and `all` give the same verdict wherever their members stand, and the first reason" (
  rows: Rows,
) {
  (outer, inner) = (each(true, false), each(true, false))
  tests = rows.map(row => quantified(inner, "y", row.map(verdict => match verdict {
    :passes => "true"
    :flunks => "false"
    :unanswered => "(10 * x + y) / 0 == 1"
  })))

  answers = List.filled_by(rows.size, x => {
    combined(inner, List.filled_by(rows[x].size, y => match rows[x][y] {
      :passes => "true"
      :flunks => "false"
      :unanswered => "{10 * x + y} / 0 divides by zero"
    }))
  })

  expect answer(quantified(outer, "x", tests)) == combined(outer, answers)
}

// `count`, `sum`, `and` and `or` don't go on past what has no answer.
expect answer("count(n in \{0, 1}: 1 / n == 1)") == "1 / 0 divides by zero"
expect answer("sum(n in \{0, 1}: 1 / n)") == "1 / 0 divides by zero"
expect answer("1 / 0 == 1 or true") == "1 / 0 divides by zero"
expect answer("1 / 0 == 1 and false") == "1 / 0 divides by zero"
