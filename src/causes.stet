// Finds the changes that made a test come out differently after a merge than on its sides.
import ./evaluate { Lookup }
import ./meeting { Meeting }
import ./merge/change { Change }
import ./merge/store { exactly_at }
import ./merge/value { Place, Value }
import ./shape { Shape }
import ./view { under }

// Many cases may ask the same thing of the data, so each lookup is only traced once.
pub type Causes {
  state: read Shape,
  meeting: read Meeting,
  // The changes that some side didn't have, sorted by place.
  news: List<Frozen<Change>>,
  traced: Map<Lookup, List<Frozen<Change>>> = Map(),
}

pub fn Causes.new(state: Shape, meeting: Meeting) -> Causes {
  Causes { state, meeting, news: meeting.news() }
}

// `lookups` are those that the test made in the merged data. Returns at least one change from each
// update that's behind them.
pub fn Causes.behind(edit self, lookups: [Lookup]) -> List<Frozen<Change>> {
  var causes = List<Frozen<Change>>()
  for lookup in lookups {
    if not @traced.has(lookup) { @traced[lookup] = @trace(lookup) }
    causes.extend(@traced[lookup])
  }

  causes
}

fn Causes.trace(self, lookup: Lookup) -> List<Frozen<Change>> {
  disputed = disputed_places(@state, @meeting, lookup)
  var causes = disputed.flat_map(place => copy under(@news, place))

  // Adding or removing an entry counts as changing all that's in it.
  var enclosing = Set<Place>()
  for place in disputed {
    for depth in 1..place.size { enclosing.add(copy place[..depth]) }
  }

  for place in enclosing { causes.extend(exactly_at(@news, place)) }

  causes.sort_by(change => change.origin.time)
  causes.dedup_by(change => change.origin.id)
  causes
}

// The counter, the register or the members for which some side gives this lookup another answer.
fn disputed_places(state: Shape, meeting: Meeting, lookup: Lookup) -> List<Place> {
  place = lookup.place
  merged = view.of(meeting.merged, state, place)
  sides = meeting.sides.map(side => view.of(side.data, state, place))
  if merged.shape is :counter {
    return if sides.all(side => side.total() == merged.total()) { [] } else { [place] }
  }

  asked: List<Value> = if lookup.member is some(member) {
    [member]
  } else {
    Set.of(merged.members() + sides.flat_map(side => side.members())).keys()
  }

  members = asked.filter(member => sides.any(side => side.has(member) != merged.has(member)))
  if merged.shape is :register(_, _) and not members.is_empty() { return [place] }
  members.map(member => copy place + [member.key()])
}
