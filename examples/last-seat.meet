// The smallest example: one seat, sold twice.
sites shore, aurora

state {
  guests: set<text, add wins>
}

operation book(guest: text) {
  require size(guests) < 1 else "the tour is full"
  add guest to guests
}

condition "no overbooking" { size(guests) <= 1 }

story "the last seat" {
  disconnect aurora
  shore: book("Ann")
  aurora: book("Bo")
  connect aurora, shore
}
