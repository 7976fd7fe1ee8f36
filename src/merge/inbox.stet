// Causal delivery: an update waits until every update that its author had seen has been applied.
part proofs/inbox

import ./change { Change, Origin, Site, UpdateId, Version }

// What one operation did. It travels and is applied as a whole.
pub data Update { origin: Frozen<Origin>, changes: List<Frozen<Change>> }
  where origin.id.number >= 1,
    origin.id.number - 1 == origin.seen.count(origin.id.site),
    every index, change in changes { change.origin == origin and change.index == index }

pub type Inbox {
  pub readonly version: Version = Version {},
  pub readonly applied: List<Frozen<Update>> = [],
  pub readonly waiting: List<Frozen<Update>> = [],
}
  claim every site: Site { @version.count(site) == count_from(site, @applied) }
  claim is_causal(@applied)
  claim has_distinct_ids(@waiting)
  // No update waits longer than it has to.
  claim every update in @waiting {
    update.origin.id.number > @version.count(update.origin.id.site)
      and not @version.includes(update.origin.seen)
  }

pub spec fn count_from(site: Site, updates: [Frozen<Update>]) -> Int {
  updates.count(update => update.origin.id.site == site)
}

// Each update is the next one of its site, and comes after all that its author had seen.
pub spec fn is_causal(updates: [Frozen<Update>]) -> Bool {
  last = updates.last() else return true
  earlier = updates[..updates.size - 1]
  is_causal(earlier)
    and last.origin.id.number == count_from(last.origin.id.site, earlier) + 1
    and every site: Site { last.origin.seen.count(site) <= count_from(site, earlier) }
}

pub spec fn has_distinct_ids(updates: [Frozen<Update>]) -> Bool {
  every j in 0..updates.size {
    every i in 0..j { updates[i].origin.id != updates[j].origin.id }
  }
}

pub fn Inbox.new() -> Inbox { Inbox {} }

pub spec fn Inbox.holds(self, update: Frozen<Update>) -> Bool {
  @applied.has(update) or @waiting.has(update)
}

pub spec fn Inbox.holds_id(self, id: UpdateId) -> Bool {
  (any update in @applied { update.origin.id == id })
    or any update in @waiting { update.origin.id == id }
}

pub fn Inbox.has_received(self, id: UpdateId) -> Bool {
  claim result == @holds_id(id)

  proof ids_follow_counts(@applied)
  @version.covers(id) or @waiting.any(update => update.origin.id == id)
}

// Adds to `applied` every update that this one lets through.
pub fn Inbox.receive(edit self, update: Frozen<Update>) {
  spec is_new = not (old self).has_received(update.origin.id)
  claim is_new or identical(self, old self)
  claim every other: Frozen<Update> {
    @holds(other) == ((old self).holds(other) or (is_new and other == update))
  }

  claim @applied.starts_with(old @applied)

  if @has_received(update.origin.id) { return }
  @waiting.push(update)
  while @waiting.find_where(other => @version.includes(other.origin.seen)) is some(at) {
    invariant every other in @waiting {
      other.origin.id.number > @version.count(other.origin.id.site)
    }

    ready = @waiting.remove(at)
    @version.advance(ready.origin.id.site)
    @applied.push(ready)
  }
}
