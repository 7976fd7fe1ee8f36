import ./by_hand { made, survivors }

test "a write replaces what its author saw, and nothing else" {
  first = made(0, [0, 0], ["room"], :write(:text("Deck")))
  second = made(0, [1, 0], ["room"], :write(:text("Spa")))
  rival = made(1, [1, 0], ["room"], :write(:text("Gym")))
  elsewhere = made(0, [2, 0], ["title"], :write(:text("Yoga")))
  expect survivors([first, second, rival, elsewhere]) == [second, rival, elsewhere]
}

test "the bias decides between a removal and an addition that it didn't see" {
  added = made(0, [0, 0], ["guests", "Ann"], :add)
  added_again = made(1, [1, 0], ["guests", "Ann"], :add)
  lenient = made(0, [1, 0], ["guests", "Ann"], :remove(:add_wins))
  strict = made(0, [1, 0], ["guests", "Ann"], :remove(:remove_wins))
  expect survivors([added, lenient, added_again]) == [added_again]
  expect survivors([added, strict, added_again]).is_empty()
}

test "an addition that saw the removal stands, whatever the bias" {
  removed = made(0, [0, 0], ["guests", "Ann"], :remove(each(:add_wins, :remove_wins)))
  added = made(1, [1, 0], ["guests", "Ann"], :add)
  expect survivors([removed, added]) == [added]
}

test "a removal takes all that's under its key, and leaves the key next to it" {
  inside = made(0, [0], ["stock", "soap", "count"], :adjust(5))
  beside = made(0, [1], ["stock", "soap bars", "count"], :adjust(7))
  removed = made(0, [2], ["stock", "soap"], :remove(each(:add_wins, :remove_wins)))
  expect survivors([inside, beside, removed]) == [beside]
}
