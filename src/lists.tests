// Written lists: which uses take their equal items, and how a condition over one is judged.
import ./helpers { played }
import ./samples { answer, findings, outcome, talks_report }

test "six adults and six children overbook ten seats" {
  source = `
    sites shore, aurora
    state { adults: counter  children: counter }
    operation book_adults(n: int) { adults += n }
    operation book_children(n: int) { children += n }
    condition "ten seats" { sum(n in {adults, children}: n) <= 10 }
    story "six and six" {
      disconnect aurora
      shore: book_adults(6)
      search 1 { aurora: book_children(6) }
      aurora: book_children(6)
      connect all
    }
    `
  expected = `
    story "six and six"
      disconnect aurora
      shore: book_adults(6)
        makes shore#1, which stays at shore
      search 1
        "ten seats" can break:
          aurora: book_children(6)
          deliver shore#1 to aurora
            aurora applies shore#1
            BROKEN BY MERGING: "ten seats"
              it held at aurora and at shore as of shore#1, but now it's false
              adults: 6
                was 0 at aurora
                was 6 at shore as of shore#1
              children: 6
                was 6 at aurora
                was 0 at shore as of shore#1
              caused by shore#1 book_adults(6) and aurora#1 book_children(6)
      aurora: book_children(6)
        makes aurora#1, which stays at aurora
      connect all
        shore applies aurora#1
        aurora applies shore#1
        BROKEN BY MERGING: "ten seats"
          it held at shore and at aurora, but now it's false
          adults: 6
            was 6 at shore
            was 0 at aurora
          children: 6
            was 0 at shore
            was 6 at aurora
          caused by shore#1 book_adults(6) and aurora#1 book_children(6)
      in the end
        at shore and aurora (up to date)
          adults: 6
          children: 6
          ! breaks "ten seats"
      result: "ten seats" broke by merging; "ten seats" can break
    `
  expect played(source) == (expected, :went_wrong)
}

test "a written list has every item, but is compared and reported by its values" {
  source = `
    sites shore
    state { total: counter  digits: counter  decks: set<int, add wins> }
    operation tally(a: int, b: int, c: int) {
      for n in {a, b, c} {
        total += n
        digits += digits * 9 + n
        add n to decks
      }
    }
    condition "not on deck 5" { all(d in {5, 5}: d not in decks) }
    story "equal items" {
      shore: tally(5, 2, 5)
      expect shore: size({5, 2, 5}) == 3 and size(decks) == 2
      expect shore: count(n in {5, 2, 5}: n > 2) == 2
      expect shore: decks == {5, 2, 5} and {1, 1, 2} == {2, 1, 2}
      expect shore: {1, 1} != {1, 2}
    }
    `
  expected = `
    story "equal items"
      shore: tally(5, 2, 5)
        makes shore#1, which stays at shore
        BROKEN BY THIS OPERATION: "not on deck 5" for d = 5
          now it's false
          decks: {2, 5}
      expect shore: size({5, 2, 5}) == 3 and size(decks) == 2
      expect shore: count(n in {5, 2, 5}: n > 2) == 2
      expect shore: decks == {5, 2, 5} and {1, 1, 2} == {2, 1, 2}
      expect shore: {1, 1} != {1, 2}
      in the end
        at shore (up to date)
          total: 12
          digits: 255
          decks: {2, 5}
          ! breaks "not on deck 5" for d = 5
      result: "not on deck 5" broke without any merge
    `
  expect played(source) == (expected, :went_wrong)
}

// Each number is written in several ways, so that equal items needn't look alike.
table Item  | source: Str     | number: Int {
  two       | "2"             | 2
  one_one   | "1 + 1"         | 2
  rooms     | "size(room)"    | 2
  nine      | "9"             | 9
  deck      | "deck"          | 9
  minus_two | "-2"            | -2
  soap      | `stock["soap"]` | -2
}

type Items = List<Item> where 1 <= it.size <= 6

fn written(items: [Item]) -> Text { "\{{items.map(item => "{item.source}").join(", ")}}" }

test "`sum`, `count` and `size` take every item of a written list" (items: Items) {
  (list, numbers) = (written(items), items.map(item => item.number))
  expect answer("sum(n in {list}: n)") == "{numbers.sum()}"
  expect answer("count(n in {list}: n > 0)") == "{numbers.count(n => n > 0)}"
  expect answer("size({list})") == "{items.size}"
}

test "`==` and `!=` ignore the order and the repeats of a written list" (a: Items, b: Items) {
  are_same = Set.of(a.map(item => item.number)) == Set.of(b.map(item => item.number))
  expect answer("{written(a)} == {written(b)}") == "{are_same}"
  expect answer("{written(a)} != {written(b)}") == "{not are_same}"
}

type Digit = Int where 1 <= it <= 4
type Digits = List<Digit> where 1 <= it.size <= 6

test "a loop takes every item of a written list, in order of value" (digits: Digits) {
  items = digits.map(digit => "{digit}")
  loop_body = `stock["x"] += stock["x"] * 9 + digit`
  expect outcome("for digit in \{{items.join(", ")}} \{ {loop_body} }")
    == "\"x\": {items.sorted().join("")}"
}

// A list needs every item.
expect answer(`any(name in {"Ann", host}: name == "Ann")`) == "host has no value"

test "a merge isn't blamed for a listed member that was already too large on both sides" {
  source = `
    sites shore, aurora
    state { n: counter }
    operation up() { n += 2 }
    condition "small" { all(x in {n}: x < 2) }
    story "s" {
      disconnect aurora
      shore: up()
      aurora: up()
      connect all
    }
    `
  expected = `
    story "s"
      disconnect aurora
      shore: up()
        makes shore#1, which stays at shore
        BROKEN BY THIS OPERATION: "small"
          now it's false
          n: 2
      aurora: up()
        makes aurora#1, which stays at aurora
        BROKEN BY THIS OPERATION: "small"
          now it's false
          n: 2
      connect all
        shore applies aurora#1
        aurora applies shore#1
        merge: n is 4, since a counter adds up every site's changes
          +2 from shore#1
          +2 from aurora#1
      in the end
        at shore and aurora (up to date)
          n: 4
          ! breaks "small"
      result: "small" broke without any merge
    `
  expect played(source) == (expected, :went_wrong)
}

test "an `all` over fixed members goes member by member, around one that reads data" {
  source = `
    sites shore, aurora
    state { stock: map<text, counter, add wins> }
    operation change(item: text, n: int) { stock[item] += n }
    condition "stocked" { all(item in {"soap", "tea"}: all(left in {stock[item]}: left >= 0)) }
    story "the last soap" {
      shore: change("soap", 1)
      disconnect aurora
      shore: change("tea", -1)
      shore: change("soap", -1)
      aurora: change("soap", -1)
      connect all
    }
    `
  expected = `
    story "the last soap"
      shore: change("soap", 1)
        makes shore#1, which reaches aurora
      disconnect aurora
      shore: change("tea", -1)
        makes shore#2, which stays at shore
        BROKEN BY THIS OPERATION: "stocked" for item = "tea"
          now it's false
          stock["tea"]: -1
      shore: change("soap", -1)
        makes shore#3, which stays at shore
      aurora: change("soap", -1)
        makes aurora#1, which stays at aurora
      connect all
        shore applies aurora#1
        aurora applies shore#2-3
        merge: stock["soap"] is -1, since a counter adds up every site's changes
          -1 from shore#3
          -1 from aurora#1
        BROKEN BY MERGING: "stocked" for item = "soap"
          it held at shore and at aurora, but now it's false
          stock["soap"]: -1
            was 0 at shore
            was 0 at aurora
          caused by shore#3 change("soap", -1) and aurora#1 change("soap", -1)
        arrives already broken at aurora: "stocked" for item = "tea"
      in the end
        at shore and aurora (up to date)
          stock:
            "soap": -1
            "tea": -1
          ! breaks "stocked" for item = "soap"
          ! breaks "stocked" for item = "tea"
      result: "stocked" broke without any merge; "stocked" broke by merging
    `
  expect played(source) == (expected, :went_wrong)
}

test "the updates behind a listed member are its causes" {
  few = `condition "few" { all(n in {size(talks)}: n < 2) }`
  expect talks_report(few, "disconnect all  a: open(1, 1)  b: open(2, 1)  connect a, b").text
    .contains("caused by a#1 open(1, 1) and b#1 open(2, 1)\n")
}

// Each of these works out a number from another, which goes in place of the `_`.
table Wrapper   | source: Str {
  left_operand  | "(_ + 0)"
  right_operand | "(0 + _)"
  summed        | `sum($ in {_, 0}: $)`
  body          | `sum($ in {0}: _)`
  negated       | `count($ in {1, 2}: not $ > _)`
  sought        | `count($ in {1, 2}: _ in {2})`
  searched      | `count($ in {1, 2}: 2 in {_})`
  sized         | `size({1, _})`
  left_list     | `count($ in {1, 2}: {_} == {2})`
  right_list    | `count($ in {1, 2}: {2} == {_})`
}

type Wrappers = List<Wrapper> where it.size <= 3

fn wrapped(core: Str, wrappers: [Wrapper]) -> Text {
  var source: Text = core
  for at, wrapper in wrappers {
    source = wrapper.source.replace("$", "v{at}").replace("_", source)
  }

  source
}

const two_talks =
  "disconnect all  a: open(1, 2)  a: start(1)  b: open(2, 3)  b: open(1, 4)  connect all"

test "naming what's stored through a list changes nothing in the report, however it's read" (
  wrappers: Wrappers,
) {
  core = each(
    "size(talks)",
    "talks[1].seats",
    "sum(id in talks: id)",
    `count(id in {1, 2}: id in talks)`,
    `count(id in {1, 2}: talks == {1, 2})`,
  )
  (number, limit) = (wrapped(core, wrappers), each(0, 2, 3))
  expect talks_report("condition \"c\" \{ all(x in \{{number}}: x < {limit}) }", two_talks).text
    == talks_report("condition \"c\" \{ {number} < {limit} }", two_talks).text
}

test "a list that reads no stored data goes member by member, however it's worked out" (
  wrappers: Wrappers,
) {
  test = "all(id in talks: all(x in \{-1, {wrapped(each("2", "id"), wrappers)}}: x >= 0))"
  expect findings("condition \"c\" \{ {test} }", "a: open(1, 1)")
    == [`BROKEN BY THIS OPERATION: "c" for id = 1, x = -1`, `result: "c" broke without any merge`]
}

test "an `all` inside one that's judged as a whole is part of that whole" {
  fits = `condition "fits" { all(n in {1, size(talks)}: all(id in talks: talks[id].seats >= n)) }`
  expect findings(fits, "disconnect all  a: open(1, 0)  b: open(2, 1)  connect a, b") == [
    `BROKEN BY THIS OPERATION: "fits"`,
    `arrives already broken at b: "fits"`,
    `result: "fits" broke without any merge`,
  ]
}
