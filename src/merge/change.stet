// The changes that sites make, and the one rule that says when a change cancels another. A change
// is what README.md calls an edit, which is a reserved word in Stet.
import ./value { Place, Value }

// A site's position in the program's list of sites.
pub type Site = Size

pub fn every_site(count: Size) -> List<Site> { List.filled_by(count, site => site) }

// The `number`th update that `site` made, counted from 1.
pub data UpdateId { site: Site, number: Int }

UpdateId is Ordered

// A version vector: how many of each site's updates somebody has applied.
pub data Version { counts: List<Size> = [] }

pub fn Version.count(self, site: Site) -> Size { @counts.get(site) else 0 }

pub fn Version.covers(self, id: UpdateId) -> Bool { 1 <= id.number <= @count(id.site) }

pub fn Version.includes(self, other: Version) -> Bool {
  claim result == every site: Site { other.count(site) <= @count(site) }

  for site, count in other.counts {
    if count > @count(site) { return false }
  }

  true
}

// The updates that this covers, in order.
pub fn Version.ids(self) -> List<UpdateId> {
  var ids = List<UpdateId>()
  for site, count in @counts {
    for number in 1..=count { ids.push(UpdateId { site, number }) }
  }

  ids
}

// Counts one more update from `site`.
pub fn Version.advance(edit self, site: Site) {
  claim every other: Site {
    @count(other) == (old self).count(other) + if other == site { 1 } else { 0 }
  }

  if site >= @counts.size { @counts.grow_to(site + 1, 0) }
  @counts[site] += 1
}

// Where an update came from. `seen` is what its author had applied, `time` is its position in the
// story, and `call` is the operation that made it, as a report names it (see
// `Operation.call_text`).
pub data Origin { id: UpdateId, seen: Version, time: Int, call: Text }

// Which wins when something is removed at one site, and added or edited at another.
pub type Bias = add_wins | remove_wins

pub type Action =
  | adjust(Int)   // add to a counter
  | write(Value)  // set a register
  | add           // put the last key of the place in a set or a map
  | remove(Bias)  // take that key out, with all that's under it
  | clear         // take what a counter or a register holds

// The `index`th change of an update.
pub data Change { origin: Frozen<Origin>, index: Size, place: Place, action: Action }

// Returns whether the author of this change knew of `other` when making it.
pub fn Change.saw(self, other: Change) -> Bool {
  if @origin.id == other.origin.id {
    other.index < @index
  } else {
    @origin.seen.covers(other.origin.id)
  }
}

// Returns whether `other` has no effect on any copy that also has this change. It looks only at
// the two changes, which is why the order that they arrive in can't matter.
pub fn Change.cancels(self, other: Change) -> Bool {
  match @action {
    :adjust(_) => false
    // A map's entry can be a register or a counter, which then shares a place with its addition.
    :write(_) => other.action is :write(_) and other.place == @place and @saw(other)
    :add => other.action is :add and other.place == @place and @saw(other)
    :remove(:add_wins) => other.place.starts_with(@place) and @saw(other)
    :remove(:remove_wins) => other.place.starts_with(@place) and not other.saw(self)
    :clear =>
      other.action is :adjust(_) | :write(_) and other.place.starts_with(@place) and @saw(other)
  }
}
