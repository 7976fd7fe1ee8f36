// One site's copy of the data. It knows nothing of other sites but the updates that it's given.
import ./change { Action, Change, Origin, Site, UpdateId }
import ./inbox { Inbox, Update }
import ./store { Store }
import ./value { Place }

pub type Replica { pub readonly inbox: Inbox, pub readonly store: Store }
  claim has_just_the_changes_of(@store, @inbox.applied)

pub spec fn has_just_the_changes_of(kept: Store, updates: [Frozen<Update>]) -> Bool {
  every change: Frozen<Change> {
    kept.applied.has(change) == any update in updates { update.changes.has(change) }
  }
}

pub fn Replica.new() -> Replica { Replica { inbox: Inbox.new(), store: Store.new() } }

pub fn Replica.receive(edit self, update: Frozen<Update>) {
  spec is_new = not (old self).inbox.has_received(update.origin.id)

  // Receiving an update twice changes nothing.
  claim @inbox.has_received(update.origin.id)
  claim is_new or identical(self, old self)

  // It gains this update, and no other is gained or lost.
  claim every other: Frozen<Update> {
    @inbox.holds(other) == ((old self).inbox.holds(other) or (is_new and other == update))
  }

  claim @inbox.applied.starts_with(old @inbox.applied)

  known = @inbox.applied.size
  @inbox.receive(update)
  proof inbox.ids_follow_counts(@inbox.applied)
  for at in known..@inbox.applied.size {
    invariant has_just_the_changes_of(@store, @inbox.applied[..at])

    apply_update(edit @store, @inbox.applied[at])
  }
}

fn apply_update(edit kept: Store, update: Update) {
  proved require every change in kept.applied { change.origin.id != update.origin.id }
  claim kept.applied == old kept.applied + update.changes

  for index, change in update.changes {
    invariant kept.applied == old kept.applied + update.changes[..index]

    kept.apply(change)
  }
}

// Sites that have received the same updates hold identical data, whatever the delivery order.
pub proof fn same_updates_same_data(a: Replica, b: Replica) {
  require every update: Frozen<Update> { a.inbox.holds(update) == b.inbox.holds(update) }
  claim a.store.standing == b.store.standing

  inbox.same_received_same_applied(a.inbox, b.inbox)
  store.same_changes_same_data(a.store, b.store)
}

// The author of `later` had applied `earlier`, or had made it earlier in the same update.
pub spec fn had_seen(later: Change, earlier: Change) -> Bool {
  if later.origin.id == earlier.origin.id {
    earlier.index < later.index
  } else {
    1 <= earlier.origin.id.number <= later.origin.seen.count(earlier.origin.id.site)
  }
}

// An edit replaces only values its author had seen. The one exception is a "remove wins" removal,
// and that never takes an edit that had seen it. Only a removal or a clear reaches under its own
// place, or takes anything from a counter. A clear takes no addition.
pub proof fn nothing_unseen_is_replaced(replica: Replica, lost: Frozen<Change>) {
  require replica.store.applied.has(lost), not replica.store.standing.has(lost)
  require lost.action is not :remove(_) | :clear
  claim any winner in replica.store.applied {
    lost.place.starts_with(winner.place) and match winner.action {
      :remove(:remove_wins) => not had_seen(lost, winner)
      :remove(:add_wins) => had_seen(winner, lost)
      :write(_) =>
        had_seen(winner, lost) and lost.place == winner.place and lost.action is :write(_)
      :add => had_seen(winner, lost) and lost.place == winner.place and lost.action is :add
      :clear => had_seen(winner, lost) and lost.action is :adjust(_) | :write(_)
      :adjust(_) => false
    }
  }
}

// Keeping everything would obey that rule too. But what was overwritten, removed or cleared never
// shows.
pub proof fn what_is_replaced_stays_gone(
  replica: Replica,
  kept: Frozen<Change>,
  other: Frozen<Change>,
) {
  require replica.store.standing.has(kept), replica.store.applied.has(other)
  claim if kept.action is :write(_) and other.action is :write(_) and kept.place == other.place {
    not had_seen(other, kept)
  }

  claim if other.action is :remove(bias) and kept.place.starts_with(other.place) {
    if bias is :remove_wins { had_seen(kept, other) } else { not had_seen(other, kept) }
  }

  claim if other.action is :clear and kept.action is not :add and kept.place == other.place {
    not had_seen(other, kept)
  }
}

// An update in the making. Its changes go to a store of its own, so that an operation reads what it
// has written, and one that's refused leaves no trace.
pub type Draft { pub readonly update: Update, pub readonly store: Store }
  // The next change will have seen every change in the store.
  claim every change in @store.applied {
    if change.origin.id == @update.origin.id {
      change.index < @update.changes.size
    } else {
      @update.origin.seen.covers(change.origin.id)
    }
  }

pub fn Replica.draft(self, site: Site, time: Int, call: Str) -> Draft {
  // An update never says that its author saw one that the author hadn't applied, or the reverse.
  claim every id: UpdateId {
    result.update.origin.seen.covers(id) == any update in @inbox.applied { update.origin.id == id }
  }

  proof inbox.ids_follow_counts(@inbox.applied)
  id = UpdateId { site, number: @inbox.version.count(site) + 1 }
  origin = Frozen.of(Origin { id, seen: @inbox.version, time, call })
  Draft { update: Update { origin, changes: [] }, store: @store }
}

pub fn Draft.make(edit self, place: Place, action: Action) {
  claim @update.origin == old @update.origin

  // The change goes both into the update and into the data that the operation goes on to read.
  claim @update.changes.last() is some(made)
    and made.place == place
    and made.action == action
    and @update.changes == old @update.changes + [made]
    and @store.applied == old @store.applied + [made]

  // A clear takes all the adjustments and writes in its part of the data, and nothing else.
  claim if action is :clear {
    every change: Frozen<Change> {
      @store.standing.has(change)
        == ((old @store.standing).has(change)
          and not (change.place.starts_with(place) and change.action is :adjust(_) | :write(_)))
    }
  }

  change = Frozen.of(Change { origin: @update.origin, index: @update.changes.size, place, action })
  @store.apply(change)
  @update.changes.push(change)
}
