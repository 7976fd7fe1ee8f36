// Where a search gives up.
import ./helpers { report_of, with_story }

// The operations fail, loop, and read enough to be remembered, and so do the conditions. One of
// those never breaks, so no search stops early.
const deck_chairs = `
  sites a, b, c
  state { chairs: set<int, add wins>  owed: counter  host: register<text, latest wins> }
  operation fill() { for n in {1, 2, 3, 4, 5, 6, 7, 8, 9, 9} { add n to chairs  owed += 1 } }
  operation stack(n: int) { remove n from chairs  require owed / n > size(chairs) - 9  clear owed }
  operation pick(who: text) { require chairs != {1, 1} and who not in host  host = who }
  condition "sound" { any(n in {0, 0, 1}: sum(m in chairs: m) >= n - 1) and chairs == chairs }
  condition "paid" { all(n in chairs: n <= owed) }
  condition "some stay" { all(n in {1, 1, 2}: n in chairs) }
  `

// Returns the smallest budget with which the search in these steps finishes.
fn work_needed(steps: Str) -> Int {
  var low = 0, high = 2_000_000
  while low < high {
    work = (low + high) / 2
    if report_of(with_story(deck_chairs, steps), work).text.contains("too many stories") {
      low = work + 1
    } else {
      high = work
    }
  }

  low
}

// These change with any cost, and so with the point at which a user's search gives up.
test work_needed {
  `search 0 { all: pick({"Ann", "Bo"}) }`                                 => 3_677
  `search 2 { a: fill()  b: stack({0, 1}) }`                              => 34_299
  `a: fill()  disconnect all  search 2 { all: stack({0, 2})  b: fill() }` => 382_073
  `disconnect a  a: fill()  a: stack(1)  search 2 { all: pick("Ann") }`   => 263_589
}
