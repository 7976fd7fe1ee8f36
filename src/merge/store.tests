import ./change { Action, Origin, UpdateId, Version }
import ./value { Key }

// The only change in a site's next update, after the updates that `seen` counts.
fn made(site: Size, seen: [Size], keys: [Str], action: Action) -> Frozen<Change> {
  origin = Origin {
    id: UpdateId { site, number: seen[site] + 1 },
    seen: Version { counts: seen },
    time: 0,
    call: "",
  }

  Frozen.of(Change {
    origin: Frozen.of(origin),
    index: 0,
    place: keys.map(text => Key { text }),
    action,
  })
}

// Applies the changes forward and then backward, and returns what stands either way.
fn survivors(changes: [Frozen<Change>]) -> List<Frozen<Change>> {
  var forward = Store.new(), backward = Store.new()
  for change in changes { forward.apply(change) }
  for change in changes.reversed() { backward.apply(change) }
  expect forward.standing == backward.standing
  forward.standing
}

test "a write replaces what its author saw, and nothing else" {
  first = made(0, [0, 0], ["room"], :write(:text("Deck")))
  second = made(0, [1, 0], ["room"], :write(:text("Spa")))
  rival = made(1, [1, 0], ["room"], :write(:text("Gym")))
  elsewhere = made(0, [2, 0], ["title"], :write(:text("Yoga")))
  expect survivors([first, second, rival, elsewhere]) == [second, rival, elsewhere]
}

test "the bias decides between a removal and an addition that it didn't see" {
  added = made(0, [0, 0], ["guests", "Ann"], :add)
  added_again = made(1, [1, 0], ["guests", "Ann"], :add)
  lenient = made(0, [1, 0], ["guests", "Ann"], :remove(:add_wins))
  strict = made(0, [1, 0], ["guests", "Ann"], :remove(:remove_wins))
  expect survivors([added, lenient, added_again]) == [added_again]
  expect survivors([added, strict, added_again]).is_empty()
}

test "an addition that saw the removal stands, whatever the bias" {
  removed = made(0, [0, 0], ["guests", "Ann"], :remove(each(:add_wins, :remove_wins)))
  added = made(1, [1, 0], ["guests", "Ann"], :add)
  expect survivors([removed, added]) == [added]
}

test "a removal takes all that's under its key, and leaves the key next to it" {
  inside = made(0, [0], ["stock", "soap", "count"], :adjust(5))
  beside = made(0, [1], ["stock", "soap bars", "count"], :adjust(7))
  removed = made(0, [2], ["stock", "soap"], :remove(each(:add_wins, :remove_wins)))
  expect survivors([inside, beside, removed]) == [beside]
}

test "a clear takes what its author saw, and nothing else" {
  action = each(Action.adjust(5), Action.write(:int(5)))
  added = made(0, [0, 0], ["stock", "soap"], :add)
  seen = made(0, [1, 0], ["stock", "soap"], action)
  beside = made(0, [2, 0], ["stock", "soap bars"], action)
  unseen = made(1, [1, 0], ["stock", "soap"], action)
  cleared = made(0, [3, 0], ["stock", "soap"], :clear)
  expect survivors([added, seen, beside, unseen, cleared]) == [added, unseen, beside]
}

test "two sites that clear one counter leave nothing, and later changes count" {
  ordered = made(0, [0, 0], ["towels"], :adjust(5))
  first = made(0, [1, 0], ["towels"], :clear)
  second = made(1, [1, 0], ["towels"], :clear)
  later = made(1, [1, 1], ["towels"], :adjust(2))
  expect survivors([ordered, first, second]).is_empty()
  expect survivors([ordered, first, second, later]) == [later]
}
