// The changes that a site has applied, and which of them still stand.
import ./change { Change }

pub type Store {
  pub readonly applied: List<Frozen<Change>> = [],
  // The data itself. It's sorted by place, so all that's under one place is a slice of it.
  pub readonly standing: List<Frozen<Change>> = [],
}
  claim every change: Frozen<Change> { @standing.has(change) == stands(change, @applied) }
  claim @standing.strictly_sorted((a, b) => sorts_before(a, b))

// A removal only cancels other changes, so it's never part of the data.
pub spec fn stands(change: Frozen<Change>, applied: [Frozen<Change>]) -> Bool {
  applied.has(change)
    and change.action is not :remove(_)
    and every other in applied { not other.cancels(change) }
}

pub fn Store.new() -> Store { Store {} }

fn sorts_before(a: Change, b: Change) -> Bool {
  if a.place != b.place {
    a.place < b.place
  } else {
    (a.origin.id, a.index) < (b.origin.id, b.index)
  }
}

pub fn Store.apply(edit self, change: Frozen<Change>) {
  proved require every other in @applied {
    other.origin.id != change.origin.id or other.index != change.index
  }

  claim @applied == old @applied + [change]

  @applied.push(change)
  @standing.retain(other => not change.cancels(other))
  if change.action is :remove(_) or @applied.any(other => other.cancels(change)) { return }
  insert_in_order(edit @standing, change)
}

fn insert_in_order(edit changes: List<Frozen<Change>>, change: Frozen<Change>) {
  proved require changes.strictly_sorted((a, b) => sorts_before(a, b))
  proved require every other in changes {
    sorts_before(other, change) or sorts_before(change, other)
  }

  claim changes.strictly_sorted((a, b) => sorts_before(a, b))
  claim every other: Frozen<Change> {
    changes.has(other) == ((old changes).has(other) or other == change)
  }

  changes.insert(changes.partition_point(other => sorts_before(other, change)), change)
}

// The data depends on which changes were applied, and not on their order.
pub proof fn same_changes_same_data(a: Store, b: Store) {
  require every change: Frozen<Change> { a.applied.has(change) == b.applied.has(change) }
  claim a.standing == b.standing

  same_members_sorted(a.standing, b.standing, (x, y) => sorts_before(x, y))
}
