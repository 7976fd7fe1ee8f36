// Copies that grew apart, and the copy that came of merging them.
import ./merge/change { Change, Version }
import ./merge/replica { Replica }
import ./merge/store { Store }

// A copy as it was before a meeting.
pub data Side { name: Text, version: Version, data: Frozen<Store> }

pub fn Side.new(name: Str, replica: Replica) -> Side {
  Side { name, version: replica.inbox.version, data: Frozen.of(replica.store) }
}

pub fn Side.has(self, change: Change) -> Bool { @version.covers(change.origin.id) }

// A copy that's merely behind another isn't one of the sides, since it brings nothing to the merge.
// So with one side, the others have only caught up with it.
pub type Meeting { pub readonly sides: List<Side>, pub readonly merged: read Store }

pub fn Meeting.new(copies: [Side], merged: Store) -> Meeting {
  from merged

  var sides = List<Side>()
  for candidate in copies {
    if sides.any(side => side.version.includes(candidate.version)) { continue }
    sides.retain(side => not candidate.version.includes(side.version))
    sides.push(candidate)
  }

  Meeting { sides, merged }
}

// The changes that some side didn't have, in the order of the story.
pub fn Meeting.news(self) -> List<Frozen<Change>> {
  news = @merged.applied.filter(change => not @sides.all(side => side.has(change)))
  news.sorted_by(change => (change.origin.time, change.index))
}

// Returns whether no side had all of these changes.
pub fn Meeting.brings_together(self, changes: [Frozen<Change>]) -> Bool {
  not @sides.any(side => changes.all(change => side.has(change)))
}
