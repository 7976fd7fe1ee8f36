// Finds the changes that made a test come out differently after a merge than on its sides.
import ./evaluate { Lookup }
import ./meeting { Meeting }
import ./merge/change { Change }
import ./merge/value { Place, Value }
import ./shape { Shape }
import ./view

// `lookups` are those that the test made in the merged data.
pub fn causes(state: Shape, meeting: Meeting, lookups: [Lookup]) -> List<Frozen<Change>> {
  disputed = Set.of(lookups.flat_map(lookup => disputed_places(state, meeting, lookup)))

  // Adding or removing an entry counts as changing all that's in it.
  var enclosing = Set<Place>()
  for place in disputed {
    for depth in 1..place.size { enclosing.add(copy place[..depth]) }
  }

  meeting.news().filter(change => {
    for depth in 1..=change.place.size {
      if disputed.has(change.place[..depth]) { return true }
    }

    enclosing.has(change.place)
  })
}

// The counter, the register or the members for which some side gives this lookup another answer.
fn disputed_places(state: Shape, meeting: Meeting, lookup: Lookup) -> List<Place> {
  place = lookup.place
  merged = view.of(meeting.merged, state, place)
  sides = meeting.sides.map(side => view.of(side.data, state, place))
  if merged.shape is :counter {
    return if sides.all(side => side.total() == merged.total()) { [] } else { [place] }
  }

  asked: List<Value> = if lookup.member is some(member) {
    [member]
  } else {
    Set.of(merged.members() + sides.flat_map(side => side.members())).keys()
  }

  members = asked.filter(member => sides.any(side => side.has(member) != merged.has(member)))
  if merged.shape is :register(_, _) and not members.is_empty() { return [place] }
  members.map(member => copy place + [member.key()])
}
