// Supply requests that stay sound however the copies meet. Each ship draws only on its own
// allowance, and an allowance is only ever topped up by anyone else. Each ship also files requests
// only under its own name, so two ships that choose the same id make two requests.
sites shore, aurora, borealis

record Request {
  item: register<text, keep all>
  crates: counter
  status: register<text, shore wins>
}

state {
  allowance: map<text, counter, add wins>
  // By ship, and then by id. A withdrawn request stays withdrawn.
  requests: map<text, map<text, Request, remove wins>, add wins>
}

operation grant(ship: text, crates: int) {
  require here == "shore" else "only shore grants allowances"
  require 0 < crates and crates <= 1000
  allowance[ship] += crates
}

operation request(id: text, item: text, crates: int) {
  require 0 < crates and crates <= allowance[here] else "that's over the allowance"
  require id not in requests[here] else "that id is taken"
  allowance[here] -= crates
  requests[here][id].item = item
  requests[here][id].crates += crates
  requests[here][id].status = "open"
}

operation mark(ship: text, id: text, status: text) {
  require id in requests[ship]
  requests[ship][id].status = status
}

operation withdraw(ship: text, id: text) {
  remove id from requests[ship]
}

condition "no allowance is overdrawn" { all(ship in allowance: allowance[ship] >= 0) }

condition "every request names its item" {
  all(ship in requests: all(id in requests[ship]: size(requests[ship][id].item) == 1))
}

setup {
  shore: grant("aurora", 10)
  shore: grant("borealis", 5)
  aurora: request("A1", "towels", 4)
  disconnect all
}

story "borealis carries the mail" {
  aurora: request("A2", "limes", 6)
  aurora: request("A3", "rum", 1)
  aurora: mark("aurora", "A1", "urgent")
  shore: mark("aurora", "A1", "shipped")
  borealis: request("B1", "soap", 5)
  "The ships pass each other, and borealis reaches port first."
  exchange aurora, borealis
  connect borealis, shore
  shore -> aurora
  expect aurora: requests["aurora"]["A1"].status == "shipped"
}

story "a bad satellite link" {
  aurora: request("A2", "limes", 6)
  aurora: mark("aurora", "A1", "urgent")
  shore: withdraw("aurora", "A1")
  deliver aurora#3 to shore
  deliver aurora#2 to shore
  deliver aurora#2 to shore
  connect all
  expect borealis: requests["aurora"] == {"A2"}
}

story "two ships choose the same id" {
  aurora: request("R7", "limes", 1)
  borealis: request("R7", "soap", 1)
  connect all
  expect shore: requests["aurora"]["R7"].item == "limes"
  expect shore: requests["borealis"]["R7"].item == "soap"
}

story "no three calls break it" {
  "Aurora can afford only one more request of six, and may reuse an id that was withdrawn."
  search 3 {
    shore: grant("aurora", 2)
    aurora: request({"A1", "A2"}, {"limes", "soap"}, 6)
    borealis: request("A2", "rum", 5)
    shore: mark("aurora", {"A1", "A2"}, "shipped")
    all: withdraw("aurora", {"A1", "A2"})
  }
}
