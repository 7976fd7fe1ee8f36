import ./helpers { played }
import ./samples { outcome }

expect outcome(`stock[here] += n  stock[here] -= stock[here] * 2`) == `"shore": -3`
expect outcome(`rooms[n] = "Spa"  rooms[n] = "Gym"  add 4 to rooms`) == `3: "Gym"; 4: no value`

expect outcome(`for a in {1, 2} { let b = a * n  stock["x"] += b }  let c = 1  stock["x"] += c`)
  == `"x": 10`

expect outcome(
  `if n < 3 { rooms[1] = "a" } else if n == 3 { rooms[2] = "b" } else { rooms[3] = "c" }`
) == `2: "b"`

test "adding a key that's already there leaves its value alone" {
  expect outcome(`stock["x"] += 2  add "x" to stock`) == `"x": 2`
  expect outcome(`rooms[1] = "Spa"  add 1 to rooms`) == `1: "Spa"`
}

test "an entry stays when it's emptied, and starts afresh when it's removed" {
  expect outcome(`add "Ann" to teams["red"]  remove "Ann" from teams["red"]`) == `"red": {}`
  expect outcome(`stock["x"] += 2  remove "x" from stock  stock["x"] += 5`) == `"x": 5`
  expect outcome(`remove "Ann" from teams["red"]`) == ""
}

test "a loop goes through the keys that were there when it began" {
  expect outcome(
    `add 1 to rooms  add 2 to rooms  for k in rooms { remove k from rooms  add k + 1 to rooms }`
  ) == "3: no value"
}

expect outcome(`stock["x"] += 1  require stock["x"] > n`) == `refused: it requires stock["x"] > n`
expect outcome(`require n > 5 else "too few"`) == "refused: too few"
expect outcome(`rooms[1] = rooms[2]`) == "refused: rooms[2] has no value"

expect outcome(`stock["x"] = 1`) == "expected `+=` or `-=`, since this is a counter, but found `=`"
expect outcome(`rooms[1] += 1`) == "expected `=`, since this is a register, but found `+=`"
expect outcome(`rooms[1] = 1`) == "expected a text, but this is an int"
expect outcome(`add 1 to stock`) == "expected a text, but this is an int"
expect outcome(`add 1 to stock["x"]`) == "expected a set or a map, but this is a counter"
expect outcome(`stock = 1`) == "a map is changed with `add` and `remove`"
expect outcome(`let n = 1`) == "the name `n` is already in use"
expect outcome(`if true { let a = 1 }  stock["x"] += a`) == "there's no variable or field named `a`"
expect outcome("if true \{ ".repeat(1000)) fails TooDeep {}

test "an operation that's refused partway leaves nothing behind" {
  source = `
    sites shore
    state { crates: counter  load: register<text, keep all> }
    operation share(total: int, ships: int) {
      crates += 1
      let each = total * 2 / ships
      if each > 5 { load = "heavy" } else if each > 0 { load = "light" } else { clear load }
      require each >= 0
      crates += each
    }
    story "a refusal leaves nothing behind" {
      shore: share(7, 0)
      shore: share(9223372036854775807, 1)
      shore: share(-7, 4)
      shore: share(7, 4)
    }
    `
  expected = `
    story "a refusal leaves nothing behind"
      shore: share(7, 0)
        refused: 14 / 0 divides by zero
      shore: share(9223372036854775807, 1)
        refused: 9223372036854775807 * 2 doesn't fit in 64 bits
      shore: share(-7, 4)
        refused: it requires each >= 0
      shore: share(7, 4)
        makes shore#1, which stays at shore
      in the end
        at shore (up to date)
          crates: 4
          load: "light"
      result: ok
    `
  expect played(source) == (expected, :ok)
}
