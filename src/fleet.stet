// Every site's copy, and which sites are in contact. Updates are made and moved only here.
import ./merge/change { Site, UpdateId }
import ./merge/inbox { Update }
import ./merge/replica { Replica }
import ./merge/value { Value }
import ./operation { Operation }
import ./shape { Shape }

// Two sites are in contact if they're on the same network.
pub type Fleet {
  pub readonly state: Shape,
  pub readonly replicas: List<Replica>,
  pub readonly networks: List<Int>,
} where replicas.size == networks.size

// All sites start in contact.
pub fn Fleet.new(sites: Size, state: Shape) -> Fleet {
  Fleet { state, replicas: List.filled(sites, Replica.new()), networks: List.filled(sites, 0) }
}

pub fn Fleet.reaches(self, sites: [Site], other: Site) -> Bool {
  sites.any(site => @networks[site] == @networks[other])
}

// The networks that these sites are on, each as a list of all its sites.
pub fn Fleet.groups(self, sites: [Site]) -> List<List<Site>> {
  reached = List<Site>.filled_by(@networks.size, site => site).filter(site => @reaches(sites, site))
  reached.group_by(site => @networks[site]).values()
}

pub fn Fleet.disconnect(edit self, site: Site) {
  claim every other in 0..@networks.size { other == site or @networks[other] != @networks[site] }
  claim identical(@replicas, old @replicas)

  @networks[site] = (@networks.max() else 0) + 1
}

// Lets these sites, and all that are in contact with them, share what they have from now on.
pub fn Fleet.connect(edit self, sites: [Site]) {
  @exchange(sites)
  joined = @networks[sites[0]]
  @networks = List.filled_by(@networks.size, other => if @reaches(sites, other) {
    joined
  } else {
    @networks[other]
  })
}

// Lets them share what they have now, and stay apart.
pub fn Fleet.exchange(edit self, sites: [Site]) {
  @pass_on(sites.flat_map(site => @received_by(site)), sites)
}

pub fn Fleet.send(edit self, from: Site, to: Site) { @pass_on(@received_by(from), [to]) }

pub fn Fleet.deliver(edit self, id: UpdateId, to: Site) {
  require @has_made(id)

  update = @replicas[id.site].inbox.applied.first_where(update => update.origin.id == id)
    else panic("a site keeps the updates that it made")
  @pass_on([update], [to])
}

pub fn Fleet.has_made(self, id: UpdateId) -> Bool { @replicas[id.site].inbox.version.covers(id) }

// Runs an operation at `site`, whose name is `here`. Returns its update, or none if it made no
// edit.
pub fn Fleet.perform(
  edit self,
  site: Site,
  here: Str,
  operation: Operation,
  arguments: [Value],
  time: Int,
) -> Frozen<Update>? {
  // An operation that's refused leaves no trace at any site.
  claim if fails or result is none { identical(self, old self) }

  call = "{operation.name}({arguments.map(argument => "{argument}").join(", ")})"
  update =
    Frozen.of(operation.run(arguments, @replicas[site].draft(site, time, call), @state, here))
  if update.changes.is_empty() { return none }
  @pass_on([update], [site])
  update
}

// An update that's still waiting is passed on too.
fn Fleet.received_by(self, site: Site) -> List<Frozen<Update>> {
  claim every update: Frozen<Update> { result.has(update) == @replicas[site].inbox.holds(update) }

  @replicas[site].inbox.applied + @replicas[site].inbox.waiting
}

fn Fleet.pass_on(edit self, updates: [Frozen<Update>], sites: [Site]) {
  // The updates reach every site that's in contact with one of these, and no other site changes.
  claim @networks == old @networks
  claim every site in 0..@replicas.size {
    if sites.any(receiver => @networks.get(receiver) == @networks[site]) {
      has_gained(@replicas[site], (old @replicas)[site], updates)
    } else {
      identical(@replicas[site], (old @replicas)[site])
    }
  }

  for site in 0..@replicas.size {
    if @reaches(sites, site) { receive_all(edit @replicas[site], updates) }
  }
}

// It has received these updates, has lost none that it had, and has no others.
pub spec fn has_gained(after: Replica, before: Replica, updates: [Frozen<Update>]) -> Bool {
  (every update in updates { after.inbox.holds_id(update.origin.id) })
    and every update: Frozen<Update> {
      if before.inbox.holds(update) {
        after.inbox.holds(update)
      } else {
        updates.has(update) or not after.inbox.holds(update)
      }
    }
}

fn receive_all(edit replica: Replica, updates: [Frozen<Update>]) {
  claim has_gained(replica, old replica, updates)

  for at, update in updates {
    invariant has_gained(replica, old replica, updates[..at])

    replica.receive(update)
  }
}
