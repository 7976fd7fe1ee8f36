part of view

proof fn every_key_has_a_run(changes: [Frozen<Change>], depth: Size) {
  require every change in changes { change.place.size > depth }
  decreases changes.size
  claim every change in changes {
    any run in changes.chunks_by(other => other.place[depth]) {
      run[0].place[depth] == change.place[depth]
    }
  }

  if changes.size > 0 {
    runs = changes.chunks_by(other => other.place[depth])
    every_key_has_a_run(changes[runs[0].size..], depth)
    prove runs[1..] == changes[runs[0].size..].chunks_by(other => other.place[depth])
    prove every change in changes[..runs[0].size] { change.place[depth] == runs[0][0].place[depth] }
  }
}

// The changes that stand under a place settle their order too.
pub proof fn same_changes_same_part(a: Store, b: Store, place: [Key]) {
  require every change: Frozen<Change> {
    if change.place.starts_with(place) { a.standing.has(change) == b.standing.has(change) }
  }

  claim under(a.standing, place) == under(b.standing, place)

  same_members_sorted(
    under(a.standing, place),
    under(b.standing, place),
    (x, y) => store.sorts_before(x, y),
  )
}
