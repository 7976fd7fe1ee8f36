// The changes that a site has applied, and which of them still stand. A change stands if, in
// README.md's words, the edit survives.
import ./change { Change }
import ./value { Key }

pub type Store {
  pub readonly applied: List<Frozen<Change>> = [],
  // The data itself. It's sorted by place, so all that's under one place is a slice of it.
  pub readonly standing: List<Frozen<Change>> = [],
  // Those that can cancel another, also by place, so that a change only meets the ones around it.
  cancelers: List<Frozen<Change>> = [],
}
  claim every change: Frozen<Change> { @standing.has(change) == stands(change, @applied) }
  claim @standing.strictly_sorted((a, b) => sorts_before(a, b))
  claim every change: Frozen<Change> {
    @cancelers.has(change) == (@applied.has(change) and change.action is not :adjust(_))
  }
  claim @cancelers.strictly_sorted((a, b) => sorts_before(a, b))

// A removal or a clear only cancels other changes, so it's never part of the data.
pub spec fn stands(change: Frozen<Change>, applied: [Frozen<Change>]) -> Bool {
  applied.has(change)
    and change.action is not :remove(_) | :clear
    and every other in applied { not other.cancels(change) }
}

pub fn Store.new() -> Store { Store {} }

pub fn sorts_before(a: Change, b: Change) -> Bool {
  if a.place != b.place {
    a.place < b.place
  } else {
    (a.origin.id, a.index) < (b.origin.id, b.index)
  }
}

pub fn Store.apply(edit self, change: Frozen<Change>) {
  proved require every other in @applied {
    other.origin.id != change.origin.id or other.index != change.index
  }

  claim @applied == old @applied + [change]

  @applied.push(change)
  if change.action is not :adjust(_) {
    insert_in_order(edit @cancelers, change)
    drop_canceled(edit @standing, change)
  }

  if change.action is :remove(_) | :clear or is_canceled(change, @cancelers) { return }
  insert_in_order(edit @standing, change)
}

// A change only cancels others that are at or under its own place.
fn drop_canceled(edit changes: List<Frozen<Change>>, change: Change) {
  proved require changes.strictly_sorted((a, b) => sorts_before(a, b))
  claim changes.strictly_sorted((a, b) => sorts_before(a, b))
  claim every other: Frozen<Change> {
    changes.has(other) == ((old changes).has(other) and not change.cancels(other))
  }

  start = changes.partition_point(other => other.place < change.place)
  end = start + changes[start..].partition_point(other => other.place.starts_with(change.place))
  changes.replace_range(start, end, changes[start..end].filter(other => not change.cancels(other)))
}

fn is_canceled(change: Change, others: [Frozen<Change>]) -> Bool {
  proved require others.strictly_sorted((a, b) => sorts_before(a, b))
  claim result == any other in others { other.cancels(change) }

  for depth in 0..change.place.size + 1 {
    invariant every other in others { other.place.size >= depth or not other.cancels(change) }

    if exactly_at(others, change.place[..depth]).any(other => other.cancels(change)) { return true }
  }

  false
}

pub spec fn is_sorted_by_place(changes: [Frozen<Change>]) -> Bool {
  every j in 0..changes.size {
    every i in 0..j { changes[i].place <= changes[j].place }
  }
}

// The changes at this place itself, and not inside it. `changes` has to be sorted by place.
pub fn exactly_at(changes: [Frozen<Change>], place: [Key]) -> [Frozen<Change>] {
  from changes
  claim if is_sorted_by_place(changes) {
    every change: Frozen<Change> {
      result.has(change) == (changes.has(change) and change.place[..] == place)
    }
  }

  rest = changes[changes.partition_point(change => change.place[..] < place)..]
  rest[..rest.partition_point(change => change.place[..] == place)]
}

fn insert_in_order(edit changes: List<Frozen<Change>>, change: Frozen<Change>) {
  proved require changes.strictly_sorted((a, b) => sorts_before(a, b))
  proved require every other in changes {
    sorts_before(other, change) or sorts_before(change, other)
  }

  claim changes.strictly_sorted((a, b) => sorts_before(a, b))
  claim every other: Frozen<Change> {
    changes.has(other) == ((old changes).has(other) or other == change)
  }

  changes.insert(changes.partition_point(other => sorts_before(other, change)), change)
}

// The data depends on which changes were applied, and not on their order.
pub proof fn same_changes_same_data(a: Store, b: Store) {
  require every change: Frozen<Change> { a.applied.has(change) == b.applied.has(change) }
  claim a.standing == b.standing

  same_members_sorted(a.standing, b.standing, (x, y) => sorts_before(x, y))
}
