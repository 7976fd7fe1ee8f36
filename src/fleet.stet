// Every site's copy, and which sites are in contact. A story's steps make and move their updates
// here. A search makes and moves its own in copies.stet, where this module's claims don't apply.
part proofs/fleet

import ./budget { Budget }
import ./links { Links, has_linked, has_unlinked, is_reached, reaches }
import ./merge/change { Change, Site, UpdateId }
import ./merge/inbox { Update }
import ./merge/replica { Replica, had_seen }
import ./merge/value { Value }
import ./operation { Operation }
import ./shape { Shape }

// Two sites are in contact if they're on the same network.
pub type Fleet {
  pub readonly state: Shape,
  pub readonly replicas: List<Replica>,
  pub readonly links: Links,
} where replicas.size == links.networks.size
  // Sites in contact hold the same updates, so any one of them can speak for its network.
  claim every a in 0..@replicas.size {
    every b in 0..@replicas.size {
      if @links.networks[a] == @links.networks[b] { hold_the_same(@replicas[a], @replicas[b]) }
    }
  }
  // Wherever an update is, its author has applied it, and it obeys the declared types.
  claim every site in 0..@replicas.size {
    every update: Frozen<Update> {
      if @replicas[site].inbox.holds(update) {
        is_at_its_author(update, @replicas) and @state.governs(update.changes)
      }
    }
  }
  // No step changes the types, or makes a site lose an update.
  claim every method {
    identical(@state, old @state)
      and @replicas.size == old @replicas.size
      and every site in 0..@replicas.size {
        every update: Frozen<Update> {
          if (old @replicas)[site].inbox.holds(update) { @replicas[site].inbox.holds(update) }
        }
      }
  }

pub spec fn hold_the_same(a: Replica, b: Replica) -> Bool {
  every update: Frozen<Update> { a.inbox.holds(update) == b.inbox.holds(update) }
}

pub spec fn is_at_its_author(update: Frozen<Update>, replicas: [Replica]) -> Bool {
  author = update.origin.id.site
  author < replicas.size and replicas[author].inbox.applied.has(update)
}

// All sites start empty and in contact.
pub fn Fleet.new(sites: Size, state: Shape) -> Fleet {
  claim result.replicas.size == sites and identical(result.state, state)
  claim result.links.is_complete()
  claim every site in 0..sites {
    result.links.networks[site] == result.links.networks[0]
      and result.replicas[site].inbox.applied.is_empty()
  }

  Fleet { state, replicas: List.filled(sites, Replica.new()), links: Links(sites) }
}

pub fn Fleet.disconnect(edit self, sites: [Site]) {
  claim has_unlinked(@links, old @links, sites) and identical(@replicas, old @replicas)

  // Each of them is left in contact with nobody.
  claim every site in sites {
    every other in 0..@replicas.size {
      other == site or @links.networks.get(other) != @links.networks.get(site)
    }
  }

  @links.disconnect(sites)
}

// Lets these sites, and all that are in contact with them, share what they have from now on.
pub fn Fleet.connect(edit self, sites: [Site]) {
  claim has_linked(@links, old @links, sites) and has_shared(@replicas, old self, sites, sites)

  // Their networks become one, and no other contact is made or lost.
  claim every a in 0..@links.networks.size {
    every b in 0..@links.networks.size {
      (@links.networks[a] == @links.networks[b])
        == ((old @links.networks)[a] == (old @links.networks)[b]
          or (is_reached(old @links.networks, sites, a)
            and is_reached(old @links.networks, sites, b)))
    }
  }

  @exchange(sites)
  @links.connect(sites)
}

// Lets them share what they have now, and stay apart.
pub fn Fleet.exchange(edit self, sites: [Site]) {
  claim has_shared(@replicas, old self, sites, sites) and identical(@links, old @links)

  @pass_on(@received_by(sites), sites)
}

pub fn Fleet.send(edit self, from: Site, to: Site) {
  claim has_shared(@replicas, old self, [from], [to]) and identical(@links, old @links)

  @pass_on(@received_by([from]), [to])
}

// Each site in contact with a receiver has gained just what the senders held, and no other site
// has changed.
pub spec fn has_shared(
  after: [Replica],
  before: Fleet,
  senders: [Site],
  receivers: [Site],
) -> Bool {
  after.size == before.replicas.size and every site in 0..after.size {
    if is_reached(before.links.networks, receivers, site) {
      every update: Frozen<Update> {
        after[site].inbox.holds(update)
          == (before.replicas[site].inbox.holds(update) or before.is_held_by(senders, update))
      }
    } else {
      identical(after[site], before.replicas[site])
    }
  }
}

pub fn Fleet.deliver(edit self, id: UpdateId, to: Site) {
  require @has_made(id)
  claim identical(@links, old @links)
  claim any update in (old @replicas)[id.site].inbox.applied {
    update.origin.id == id and has_spread(@replicas, old @replicas, @links.networks, [update], [to])
  }

  update = @replicas[id.site].inbox.applied.first_where(update => update.origin.id == id)
    else panic("a site keeps the updates that it made")
  @pass_on([update], [to])
}

pub fn Fleet.has_made(self, id: UpdateId) -> Bool { @replicas[id.site].inbox.version.covers(id) }

// Returns the copy that this update's author had just after making it.
pub fn Fleet.author_as_of(self, id: UpdateId) -> Replica {
  require @has_made(id)

  var author = Replica.new()
  for update in @replicas[id.site].inbox.applied {
    author.receive(update)
    if update.origin.id == id { break }
  }

  author
}

// Runs an operation at `site`, whose name is `here`. Returns its update, or none if it made no
// edit.
pub fn Fleet.perform(
  edit self,
  site: Site,
  here: Str,
  operation: Operation,
  arguments: [Value],
  time: Int,
) -> Frozen<Update>? {
  // An operation that's refused leaves no trace at any site.
  claim if fails or result is none { identical(self, old self) }

  // Otherwise its whole update is applied at once, by just the sites that are in contact.
  claim identical(@links, old @links)
  claim if succeeds and result is some(update) {
    has_spread(@replicas, old @replicas, @links.networks, [update], [site])
      and every other in 0..@replicas.size {
        @replicas[other].inbox.applied.has(update)
          == (@links.networks[other] == @links.networks[site])
      }
  }

  // The update has the site's next number, and records just what the site had applied.
  claim if succeeds and result is some(update) {
    update.origin.id.site == site
      and update.origin.time == time
      and update.origin.seen == (old @replicas)[site].inbox.version
  }

  call = operation.call_text(arguments)
  var budget = Budget.unlimited()
  update = Frozen.of(
    operation.run(arguments, @replicas[site].draft(site, time, call), @state, here, edit budget)
  )
  if update.changes.is_empty() { return none }
  proof inbox.ids_follow_counts(@replicas[site].inbox.applied)
  prove every other in 0..@replicas.size { not @replicas[other].inbox.holds_id(update.origin.id) }
  spread(edit @replicas, @links.networks, [update], [site])
  proof inbox.ids_follow_counts(@replicas[site].inbox.applied)
  prove @replicas[site].inbox.holds(update)
  prove @replicas[site].inbox.applied.has(update)
  prove every other in 0..@replicas.size {
    if @links.networks[other] == @links.networks[site] {
      @replicas[other].inbox.applied.has(update)
    }
  } by {
    inbox.same_received_same_applied(@replicas[site].inbox, @replicas[other].inbox)
  }

  update
}

// An update that's still waiting is passed on too.
fn Fleet.received_by(self, sites: [Site]) -> List<Frozen<Update>> {
  claim every update: Frozen<Update> { result.has(update) == @is_held_by(sites, update) }

  var updates = List<Frozen<Update>>()
  for site in sites {
    updates.extend(@replicas[site].inbox.applied)
    updates.extend(@replicas[site].inbox.waiting)
  }

  updates
}

pub spec fn Fleet.is_held_by(self, sites: [Site], update: Frozen<Update>) -> Bool {
  any site in sites {
    site < @replicas.size and @replicas[site].inbox.holds(update)
  }
}

fn Fleet.pass_on(edit self, updates: [Frozen<Update>], sites: [Site]) {
  proved require every update in updates {
    is_at_its_author(update, @replicas) and @state.governs(update.changes)
  }

  claim identical(@links, old @links)
    and has_spread(@replicas, old @replicas, @links.networks, updates, sites)

  prove every replica in @replicas { inbox.has_distinct_ids(replica.inbox.applied) } by {
    inbox.ids_follow_counts(replica.inbox.applied)
  }

  spread(edit @replicas, @links.networks, updates, sites)
}

// The updates have reached every site that's in contact with one of these, and no other site has
// changed.
pub spec fn has_spread(
  after: [Replica],
  before: [Replica],
  networks: [Int],
  updates: [Frozen<Update>],
  sites: [Site],
) -> Bool {
  after.size == before.size and every site in 0..after.size {
    if is_reached(networks, sites, site) {
      has_gained(after[site], before[site], updates)
    } else {
      identical(after[site], before[site])
    }
  }
}

fn spread(edit replicas: List<Replica>, networks: [Int], updates: [Frozen<Update>], sites: [Site]) {
  proved require every replica in replicas { ids_agree(replica, updates) }
  claim has_spread(replicas, old replicas, networks, updates, sites)

  for site in 0..replicas.size {
    if reaches(networks, sites, site) { receive_all(edit replicas[site], updates) }
  }
}

// It holds these updates, has lost none that it had, and has no others.
pub spec fn has_gained(after: Replica, before: Replica, updates: [Frozen<Update>]) -> Bool {
  after.inbox.applied.starts_with(before.inbox.applied) and every update: Frozen<Update> {
    after.inbox.holds(update) == (before.inbox.holds(update) or updates.has(update))
  }
}

// A copy drops an update whose id it knows, which is only safe if that's the same update.
spec fn ids_agree(replica: Replica, updates: [Frozen<Update>]) -> Bool {
  every update in updates {
    every other: Frozen<Update> {
      if other.origin.id == update.origin.id
          and (replica.inbox.holds(other) or updates.has(other)) {
        other == update
      }
    }
  }
}

fn receive_all(edit replica: Replica, updates: [Frozen<Update>]) {
  proved require ids_agree(replica, updates)
  claim has_gained(replica, old replica, updates)

  for at, update in updates {
    invariant has_gained(replica, old replica, updates[..at])

    replica.receive(update)
  }
}

// Two different updates never share an id, anywhere in the fleet.
pub proof fn ids_are_unique(
  fleet: Fleet,
  a: Site,
  b: Site,
  first: Frozen<Update>,
  second: Frozen<Update>,
) {
  require a < fleet.replicas.size, fleet.replicas[a].inbox.holds(first)
  require b < fleet.replicas.size, fleet.replicas[b].inbox.holds(second)
  claim if first.origin.id == second.origin.id { first == second }

  inbox.ids_follow_counts(fleet.replicas[first.origin.id.site].inbox.applied)
}

// Sites in contact hold identical data.
pub proof fn contact_means_same_data(fleet: Fleet, a: Site, b: Site) {
  require a < fleet.replicas.size,
    b < fleet.replicas.size,
    fleet.links.networks[a] == fleet.links.networks[b]
  claim fleet.replicas[a].store.standing == fleet.replicas[b].store.standing

  replica.same_updates_same_data(fleet.replicas[a], fleet.replicas[b])
}

// An edit replaces only values its author had seen, unless the program declares "remove wins" for
// the very set or map that it removes from.
pub proof fn only_a_declared_winner_takes_the_unseen(
  fleet: Fleet,
  site: Site,
  lost: Frozen<Change>,
) {
  require site < fleet.replicas.size, lost.action is not :remove(_) | :clear
  require fleet.replicas[site].store.applied.has(lost),
    not fleet.replicas[site].store.standing.has(lost)
  claim any winner in fleet.replicas[site].store.applied {
    lost.place.starts_with(winner.place)
      and if winner.action is :remove(_) and fleet.state.declares(winner.place, :remove_wins) {
        not had_seen(lost, winner)
      } else {
        had_seen(winner, lost)
      }
  }

  removals_follow_the_types(fleet, site)
}
