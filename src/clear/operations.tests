// What an operation's `clear` does, and what may be cleared. The exit code for a mistake in one is
// tested in main.tests, which alone can run the command.
import ../helpers { played }
import ../samples { outcome }

test "a clear puts a counter back to 0 at every site" {
  source = `
    sites shore, aurora
    state { towels: counter  soap: counter }
    operation order(t: int, s: int) {
      towels += t
      soap += s
    }
    operation ship() { clear towels }
    story "an order ships" {
      shore: ship()
      shore: order(10, 1)
      aurora: order(20, 2)
      shore: ship()
      expect aurora: towels == 0 and soap == 3
      aurora: order(4, 0)
    }
    `
  expected = `
    story "an order ships"
      shore: ship()
        makes shore#1, which reaches aurora
      shore: order(10, 1)
        makes shore#2, which reaches aurora
      aurora: order(20, 2)
        makes aurora#1, which reaches shore
      shore: ship()
        makes shore#3, which reaches aurora
      expect aurora: towels == 0 and soap == 3
      aurora: order(4, 0)
        makes aurora#2, which reaches shore
      in the end
        at shore and aurora (up to date)
          towels: 4
          soap: 3
      result: ok
    `
  expect played(source) == (expected, :ok)
}

test "a clear leaves every kind of register with no value" {
  source = `
    sites shore, aurora
    state {
      host: register<text, keep all>
      room: register<text, latest wins>
      seats: register<int, lowest wins>
      open: register<bool, shore wins>
    }
    operation plan(who: text, n: int) {
      host = who
      room = "Spa"
      seats = n
      open = true
    }
    operation drop() {
      clear host
      clear room
      clear seats
      clear open
    }
    operation add_a_seat() { seats = seats + 1 }
    story "every kind of register" {
      shore: plan("Ann", 2)
      aurora: drop()
      show
      shore: add_a_seat()
      aurora: plan("Bo", 9)
    }
    `
  expected = `
    story "every kind of register"
      shore: plan("Ann", 2)
        makes shore#1, which reaches aurora
      aurora: drop()
        makes aurora#1, which reaches shore
      show
        at shore and aurora (up to date)
          host: no value
          room: no value
          seats: no value
          open: no value
      shore: add_a_seat()
        refused: seats has no value
      aurora: plan("Bo", 9)
        makes aurora#2, which reaches shore
      in the end
        at shore and aurora (up to date)
          host: "Bo"
          room: "Spa"
          seats: 9
          open: true
      result: ok
    `
  expect played(source) == (expected, :ok)
}

test "a clear in a map keeps its entry, and adds none" {
  source = `
    sites shore, aurora
    record Request { crates: counter  note: register<text, keep all> }
    state {
      stock: map<text, counter, add wins>
      requests: map<int, Request, remove wins>
    }
    operation give(item: text, n: int) { stock[item] += n }
    operation empty(item: text) { clear stock[item] }
    operation ask(id: int, n: int) {
      requests[id].crates += n
      requests[id].note = "urgent"
    }
    operation calm(id: int) { clear requests[id].note }
    story "inside a map" {
      shore: give("tea", 5)
      shore: give("rum", 2)
      aurora: empty("tea")
      aurora: empty("soap")
      aurora: ask(1, 3)
      shore: calm(1)
      shore: calm(2)
    }
    `
  expected = `
    story "inside a map"
      shore: give("tea", 5)
        makes shore#1, which reaches aurora
      shore: give("rum", 2)
        makes shore#2, which reaches aurora
      aurora: empty("tea")
        makes aurora#1, which reaches shore
      aurora: empty("soap")
        makes aurora#2, which reaches shore
      aurora: ask(1, 3)
        makes aurora#3, which reaches shore
      shore: calm(1)
        makes shore#3, which reaches aurora
      shore: calm(2)
        makes shore#4, which reaches aurora
      in the end
        at shore and aurora (up to date)
          stock:
            "rum": 2
            "tea": 0
          requests:
            1:
              crates: 3
              note: no value
      result: ok
    `
  expect played(source) == (expected, :ok)
}

test "a clear leaves its entry listed, adds none, and is what later changes count from" {
  expect outcome(`stock["x"] += 2  stock["y"] += 1  clear stock["x"]`) == `"x": 0; "y": 1`
  expect outcome(`rooms[n] = "Spa"  clear rooms[n]  require size(rooms[n]) == 0`) == "3: no value"
  expect outcome(`clear stock["x"]  clear rooms[1]`) == ""
  expect outcome(`stock["x"] += 2  clear stock["x"]  stock["x"] += 5`) == `"x": 5`
  expect outcome(`let clear = "x"  stock[clear] += 2  clear stock[clear]`) == `"x": 0`
}

test "an operation reads its own clear, which waits like any other edit" {
  source = `
    sites shore, aurora
    state { towels: counter }
    operation order(n: int) { towels += n }
    operation start_over(n: int) {
      towels += 100
      clear towels
      require towels == 0
      towels += n
      require towels > 0 else "order something"
    }
    story "within one operation, and delivered early" {
      disconnect all
      aurora: order(7)
      aurora: start_over(0)
      expect aurora: towels == 7
      aurora: start_over(2)
      deliver aurora#2 to shore
      deliver aurora#1 to shore
    }
    `
  expected = `
    story "within one operation, and delivered early"
      disconnect all
      aurora: order(7)
        makes aurora#1, which stays at aurora
      aurora: start_over(0)
        refused: order something
      expect aurora: towels == 7
      aurora: start_over(2)
        makes aurora#2, which stays at aurora
      deliver aurora#2 to shore
        shore holds aurora#2 back, waiting for aurora#1
      deliver aurora#1 to shore
        shore applies aurora#1-2
      in the end
        at shore and aurora (up to date)
          towels: 2
      result: ok
    `
  expect played(source) == (expected, :ok)
}

test "a field and an operation may be named clear" {
  source = `
    sites shore, aurora
    state { clear: counter }
    operation clear(n: int) { clear += n }
    operation again() {
      clear clear
      clear += 1
    }
    story "the old name" {
      shore: clear(5)
      expect aurora: clear == 5
      aurora: again()
    }
    `
  expected = `
    story "the old name"
      shore: clear(5)
        makes shore#1, which reaches aurora
      expect aurora: clear == 5
      aurora: again()
        makes aurora#1, which reaches shore
      in the end
        at shore and aurora (up to date)
          clear: 1
      result: ok
    `
  expect played(source) == (expected, :ok)
}

expect outcome(`clear stock`) == "expected a counter or a register, but this is a map"
expect outcome(`clear teams["red"]`) == "expected a counter or a register, but this is a set"
expect outcome(`clear n`) == "expected a counter or a register, but this is a variable"
expect outcome(`clear`) == "expected a field's name, but found `}`"
