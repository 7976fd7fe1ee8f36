// What a report says about the conditions that break or are mended, and what it blames.
import ./helpers { played }
import ./samples { findings, talks_report }

const room = `condition "room" { all(id in talks: size(talks[id].guests) <= talks[id].seats) }`
const no_bo = `condition "no Bo" { all(guest in talks[current].guests: guest != "Bo") }`

const last_seat = `a: open(1, 1)  disconnect all  a: book(1, "Ann")  b: book(1, "Bo")`

test "a merge that breaks a condition is shown with each side's data, and the updates to blame" {
  report = talks_report(room, "{last_seat}  a: open(2, 5)  connect all")
  expect report.has_problems() and report.text.contains("      ! breaks \"room\" for id = 1\n")
  expect report.text.contains(`
        BROKEN BY MERGING: "room" for id = 1
          it held at a and at b, but now it's false
          talks[1].guests: {"Ann", "Bo"}
            was {"Ann"} at a
            was {"Bo"} at b
          talks[1].seats: 1
          caused by a#2 book(1, "Ann") and b#1 book(1, "Bo")
      in the end
    `)
}

test "a breach is blamed once, however it then spreads" {
  expect findings(room, "{last_seat}  a -> b  b -> c  c: leave(1, \"Bo\")  connect all") == [
    `BROKEN BY MERGING: "room" for id = 1`,
    `arrives already broken at c: "room" for id = 1`,
    `mended: "room" for id = 1`,
    `mended at b: "room" for id = 1`,
    `result: "room" broke by merging`,
  ]
}

test "a merge isn't blamed for what an operation broke, and that doesn't hide another case" {
  expect findings(room, "a: open(2, 0)  {last_seat}  b: book(2, \"Cy\")  connect a, b") == [
    `BROKEN BY THIS OPERATION: "room" for id = 2`,
    `BROKEN BY MERGING: "room" for id = 1`,
    `arrives already broken at a: "room" for id = 2`,
    `result: "room" broke without any merge; "room" broke by merging`,
  ]
}

test "a site that's merely behind doesn't excuse a merge" {
  steps = `a: open(1, 0)  a: book(1, "Ann")  disconnect c  a: open(1, 2)  disconnect b`
  expect findings(room, "{steps} a: book(1, \"Bo\")  b: book(1, \"Cy\")  connect all")
    .has(`BROKEN BY MERGING: "room" for id = 1`)
}

test "a late update is judged by its author's copy at the time" {
  broke_later = `b: book(1, "Cy")  deliver b#1 to a`
  expect talks_report(room, "{last_seat}  {broke_later}").text
    .contains("it held at a and at b as of b#1, but")

  mended_later = `a: open(1, 0)  disconnect all  b: book(1, "Bo")  b: leave(1, "Bo")  a: start(1)  deliver b#1 to a`
  expect findings(room, mended_later).last() == `result: "room" broke without any merge`
}

test "three sites may break together what no two would" {
  steps = `a: open(1, 2)  disconnect all  a: book(1, "Ann")  b: book(1, "Bo")  c: book(1, "Cy")`
  expect not talks_report(room, "{steps}  exchange a, b").has_problems()
  expect talks_report(room, "{steps}  exchange all").text
    .contains("it held at a, at b and at c, but")
}

test "a condition that's left without an answer is broken" {
  expect talks_report(
    room,
    "a: open(1, 1)  disconnect b  a: open(1, 2)  b: open(1, 3)  connect all",
  ).text.contains("but now talks[1].seats has the competing values \{2, 3}")
  expect talks_report(
    room,
    "a: open(1, 1)  disconnect b  a: cancel(1)  b: book(1, \"Bo\")  connect all",
  ).text.contains("but now talks[1].seats has no value")
}

test "the update that brought an entry back is among the causes, though the test didn't read it" {
  seated = `condition "seated" { all(id in talks: size(talks[id].seats) == 1) }`
  report =
    talks_report(seated, `a: open(1, 1)  disconnect b  a: cancel(1)  b: book(1, "Bo")  connect all`)
  expect report.text.contains("1 wasn't in talks at a+c\n")
  expect report.text.contains(`caused by a#2 cancel(1) and b#1 book(1, "Bo")`)
}

test "the update that chose which collection to go through is among the causes" {
  steps = `a: start(1)  disconnect all  a: start(2)  b: book(2, "Bo")  connect a, b`
  expect talks_report(no_bo, steps).text.contains(`
          current: 2
            was 2 at a
            was 1 at b
          "Bo" wasn't in talks[2].guests at a
          caused by a#2 start(2) and b#1 book(2, "Bo")
      in the end
    `)
}

test "a side where a condition had no answer didn't hold it" {
  expect findings(no_bo, "disconnect all  a: start(1)  b: book(1, \"Bo\")  connect a, b") == [
    `mended: "no Bo"`,
    `arrives already broken at a: "no Bo" for guest = "Bo"`,
    `BROKEN FROM THE START: "no Bo" for guest = "Bo"`,
    `BROKEN FROM THE START: "no Bo"`,
    `result: "no Bo" was broken from the start, and still is`,
  ]
}

test "a side with a broken case didn't hold a condition that the merge leaves without an answer" {
  steps = `a: start(1)  disconnect all  a: start(2)  a: book(2, "Bo")  b: start(3)  connect a, b`
  expect findings(no_bo, steps) == [
    `mended: "no Bo"`,
    `BROKEN BY THIS OPERATION: "no Bo" for guest = "Bo"`,
    `arrives already broken at b: "no Bo"`,
    `result: "no Bo" broke without any merge`,
  ]
}

test "a condition may start false, if the story mends it" {
  busy = `condition "busy" { size(talks) > 0 }`
  expect findings(busy, "a: open(1, 1)") == [`mended: "busy"`, "result: ok"]
  expect findings(busy, "a: start(1)")
    == [`BROKEN FROM THE START: "busy"`, `result: "busy" was broken from the start, and still is`]
}

test "the author of an update that a merge lets through is a side, whichever site is named first" {
  steps = `
    a: open(1, 0)  disconnect all  c: start(1)  c: book(1, "Cy")
    deliver c#1 to a  a: open(2, 1)  a: open(3, 1)  deliver c#2 to b
    `
  expect findings(room, "{steps}  {each("connect", "exchange")} {each("a, b", "b, a")}") == [
    `BROKEN BY THIS OPERATION: "room" for id = 1`,
    `arrives already broken at a: "room" for id = 1`,
    `arrives already broken at b: "room" for id = 1`,
    `result: "room" broke without any merge`,
  ]
}

test "a breach that spreads from a site where it never held is a problem, though it's later mended" {
  seated = `condition "seated" { size(talks[1].guests) <= talks[1].seats }`
  steps = `disconnect all  a: open(1, 1)  a: book(1, "Ann")  b: book(1, "Bo")  connect all`
  expect findings(seated, "{steps}  a: leave(1, \"Bo\")") == [
    `mended: "seated"`,
    `arrives already broken at a: "seated"`,
    `mended: "seated"`,
    `result: "seated" was broken from the start, and spread to a site where it had held`,
  ]
}

test "a member that never held is reported, though another was broken along the way" {
  offered = `condition "offered" { all(id in {1, 2}: id in talks) }`
  expect findings(offered, "a: open(2, 1)  a: cancel(2)  a: open(2, 1)") == [
    `mended: "offered" for id = 2`,
    `BROKEN BY THIS OPERATION: "offered" for id = 2`,
    `mended: "offered" for id = 2`,
    `BROKEN FROM THE START: "offered" for id = 1`,
    `result: "offered" broke without any merge; "offered" was broken from the start, and still is`,
  ]
}

test "so is a site where a condition never held, though it was broken and mended at another" {
  busy = `condition "busy" { size(talks) > 0 }`
  expect findings(busy, "disconnect c  a: open(1, 1)  a: cancel(1)  a: open(1, 1)")
    .has(`BROKEN FROM THE START: "busy"`)
}

test "a test of one member isn't put down to what happened to the others" {
  offered = `condition "offered" { size(current) == 0 or current in talks }`
  steps = `a: open(1, 1)  disconnect all  a: open(2, 1)  a: cancel(1)  b: open(3, 1)  b: start(1)`
  expect talks_report(offered, "{steps}  connect a, b").text
    .contains("caused by a#3 cancel(1) and b#2 start(1)\n")
}

test "a count of entries isn't put down to an edit inside one that every side had" {
  few = `condition "few" { size(talks) <= 2 }`
  steps = `a: open(1, 1)  disconnect all  a: book(1, "Ann")  a: open(2, 1)  b: open(3, 1)`
  expect talks_report(few, "{steps}  connect a, b").text
    .contains("caused by a#3 open(2, 1) and b#1 open(3, 1)\n")
}

test "a breach isn't put down to a write that left a value as every side had it" {
  expect talks_report(room, "{last_seat}  b: open(1, 1)  connect all").text
    .contains("caused by a#2 book(1, \"Ann\") and b#1 book(1, \"Bo\")\n")
}

test "a member that's never mended is broken from the start, though another is mended" {
  source = `
    sites shore, aurora
    state { posts: set<text, add wins> }
    operation man(post: text) { add post to posts }
    condition "manned" { all(post in {"bridge", "galley"}: post in posts) }
    story "one post stays empty" {
      disconnect aurora
      shore: man("bridge")
      shore -> aurora
    }
    `
  expected = `
    story "one post stays empty"
      disconnect aurora
      shore: man("bridge")
        makes shore#1, which stays at shore
        mended: "manned" for post = "bridge"
      shore -> aurora
        aurora applies shore#1
        mended at aurora: "manned" for post = "bridge"
      in the end
        at shore and aurora (up to date)
          posts: {"bridge"}
          ! breaks "manned" for post = "galley"
        BROKEN FROM THE START: "manned" for post = "galley"
      result: "manned" was broken from the start, and still is
    `
  expect played(source) == (expected, :went_wrong)
}
