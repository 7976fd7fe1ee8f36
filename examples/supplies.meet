// Supply requests that stay sound however the copies meet. Each ship draws only on its own
// allowance, and an allowance is only ever topped up by anyone else.
sites shore, aurora, borealis

record Request {
  item: register<text, keep all>
  crates: counter
  status: register<text, shore wins>
}

state {
  allowance: map<text, counter, add wins>
  requests: map<text, Request, remove wins>  // a withdrawn request stays withdrawn
}

operation grant(ship: text, crates: int) {
  require here == "shore" else "only shore grants allowances"
  require crates > 0
  allowance[ship] += crates
}

operation request(id: text, item: text, crates: int) {
  require 0 < crates and crates <= allowance[here] else "that's over the allowance"
  allowance[here] -= crates
  requests[id].item = item
  requests[id].crates += crates
  requests[id].status = "open"
}

operation mark(id: text, status: text) {
  require id in requests
  requests[id].status = status
}

operation withdraw(id: text) {
  remove id from requests
}

condition "no allowance is overdrawn" { all(ship in allowance: allowance[ship] >= 0) }

condition "every request names its item" { all(id in requests: size(requests[id].item) == 1) }

setup {
  shore: grant("aurora", 10)
  shore: grant("borealis", 5)
  aurora: request("A1", "towels", 4)
  disconnect all
}

story "borealis carries the mail" {
  aurora: request("A2", "limes", 6)
  aurora: request("A3", "rum", 1)
  aurora: mark("A1", "urgent")
  shore: mark("A1", "shipped")
  borealis: request("B1", "soap", 5)
  "The ships pass each other, and borealis reaches port first."
  exchange aurora, borealis
  connect borealis, shore
  shore -> aurora
  expect aurora: requests["A1"].status == "shipped"
}

story "a bad satellite link" {
  aurora: request("A2", "limes", 6)
  aurora: mark("A1", "urgent")
  shore: withdraw("A1")
  deliver aurora#3 to shore
  deliver aurora#2 to shore
  deliver aurora#2 to shore
  connect all
  expect borealis: requests == {"A2"}
}
