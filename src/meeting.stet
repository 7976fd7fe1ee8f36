// Copies that grew apart, and the copy that came of merging them.
import ./merge/change { Change, Site, Version }
import ./merge/replica { Replica }
import ./merge/store { Store, is_sorted_by_place }

// A copy as it was before a meeting.
pub data Side { name: Text, version: Version, data: Frozen<Store> }

pub fn Side.new(name: Str, replica: Replica) -> Side {
  Side { name, version: replica.inbox.version, data: Frozen.of(replica.store) }
}

pub fn Side.has(self, change: Change) -> Bool { @version.covers(change.origin.id) }

// A copy that's merely behind another isn't one of the sides, since it brings nothing to the merge.
// So with one side, the others have only caught up with it.
pub type Meeting { pub readonly sides: List<Side>, pub readonly merged: read Store }
  claim every j in 0..@sides.size {
    every i in 0..j {
      not is_behind(@sides[i], @sides[j]) and not is_behind(@sides[j], @sides[i])
    }
  }

// `ahead` has applied every update that `side` has, and perhaps more.
pub spec fn is_behind(side: Side, ahead: Side) -> Bool {
  every site: Site { side.version.count(site) <= ahead.version.count(site) }
}

pub fn Meeting.new(copies: [Side], merged: Store) -> Meeting {
  from merged
  claim identical(result.merged, merged)

  // The sides are some of the copies, and a copy is only left out if a side has all that it has.
  claim every side in result.sides {
    any given in copies { identical(side, given) }
  }

  claim every given in copies {
    any side in result.sides { is_behind(given, side) }
  }

  var sides = List<Side>()
  for candidate in copies {
    if sides.any(side => side.version.includes(candidate.version)) { continue }
    sides.retain(side => not candidate.version.includes(side.version))
    sides.push(candidate)
  }

  Meeting { sides, merged }
}

// Returns whether some side didn't have this change.
pub fn Meeting.is_news(self, change: Change) -> Bool { not @sides.all(side => side.has(change)) }

// The changes that are news, sorted by place.
pub fn Meeting.news(self) -> List<Frozen<Change>> {
  claim every change: Frozen<Change> {
    result.has(change)
      == (@merged.applied.has(change)
        and any side in @sides { not side.version.covers(change.origin.id) })
  }

  claim is_sorted_by_place(result)

  @merged.applied.filter(change => @is_news(change)).sorted_by(change => change.place[..])
}

// Returns whether no side had all of these changes.
pub fn Meeting.brings_together(self, changes: [Frozen<Change>]) -> Bool {
  not @sides.any(side => changes.all(change => side.has(change)))
}

// Those of `changes` that this brings together with at least one of `others`.
pub fn Meeting.paired(
  self,
  changes: [Frozen<Change>],
  others: [Frozen<Change>],
) -> List<Frozen<Change>> {
  // A side that lacks one of a site's updates lacks its later ones too, so the last stands for all.
  lasts = others
    .group_by(other => other.origin.id.site)
    .filter_map((_, made) => made.max_by(other => other.origin.id.number))
  changes.filter(change => lasts.any(other => @brings_together([change, other])))
}
