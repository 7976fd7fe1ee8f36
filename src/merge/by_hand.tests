// Builds changes by hand, and applies them to a store.
import ./change { Action, Change, Origin, UpdateId, Version }
import ./store { Store }
import ./value { Key }

// The only change in a site's next update, after the updates that `seen` counts.
pub fn made(site: Size, seen: [Size], keys: [Str], action: Action) -> Frozen<Change> {
  origin = Origin {
    id: UpdateId { site, number: seen[site] + 1 },
    seen: Version { counts: seen },
    time: 0,
    call: "",
  }

  Frozen.of(Change {
    origin: Frozen.of(origin),
    index: 0,
    place: keys.map(text => Key { text }),
    action,
  })
}

// Applies the changes forward and then backward, and returns what stands either way.
pub fn survivors(changes: [Frozen<Change>]) -> List<Frozen<Change>> {
  var forward = Store.new(), backward = Store.new()
  for change in changes { forward.apply(change) }
  for change in changes.reversed() { backward.apply(change) }
  expect forward.standing == backward.standing
  forward.standing
}
