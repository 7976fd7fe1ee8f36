part of inbox

// The ids in a causal list are just those that its counts cover, each once.
pub proof fn ids_follow_counts(updates: [Frozen<Update>]) {
  require is_causal(updates)
  claim every update in updates {
    update.origin.id.number <= count_from(update.origin.id.site, updates)
  }

  claim every id: UpdateId {
    if 1 <= id.number <= count_from(id.site, updates) {
      any update in updates { update.origin.id == id }
    }
  }

  claim has_distinct_ids(updates)

  if updates.size > 0 { ids_follow_counts(updates[..updates.size - 1]) }
}

// An inbox that holds all of a causal list has applied all of it.
proof fn applies_all_it_can(inbox: Inbox, updates: [Frozen<Update>]) {
  require is_causal(updates), every update in updates { inbox.holds(update) }
  claim every site: Site { count_from(site, updates) <= inbox.version.count(site) }
  claim every update in updates { inbox.applied.has(update) }

  if updates.size > 0 {
    applies_all_it_can(inbox, updates[..updates.size - 1])
    ids_follow_counts(inbox.applied)
  }
}

pub proof fn same_received_same_applied(a: Inbox, b: Inbox) {
  require every update: Frozen<Update> { a.holds(update) == b.holds(update) }
  claim every update: Frozen<Update> { a.applied.has(update) == b.applied.has(update) }

  applies_all_it_can(a, b.applied)
  applies_all_it_can(b, a.applied)
}
