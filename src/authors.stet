// The other side of a merge, when an update arrives by itself. That's its author's copy just after
// making it, since the author may have moved on by then.
import ./fleet { Fleet }
import ./meeting { Side }
import ./merge/change { UpdateId }
import ./merge/replica { Replica }
import ./program { Program, Step }
import ./wording { update_name }

// Any such copy can be rebuilt from the fleet, but that's slow. So this keeps those that a story is
// known to need, and gives the same answers with or without them.
pub type Authors { delivered: Set<UpdateId>, kept: Map<UpdateId, Side> = Map() }

pub fn Authors.new(steps: [Step]) -> Authors {
  var delivered = Set<UpdateId>()
  for step in steps {
    if step.event is :deliver(id, _) { delivered.add(id) }
  }

  Authors { delivered }
}

// `author` has just made this update.
pub fn Authors.note(edit self, program: Program, id: UpdateId, author: Replica) {
  if @delivered.has(id) { @kept[id] = as_side(program, id, author) }
}

pub fn Authors.side(self, program: Program, fleet: Fleet, id: UpdateId) -> Side {
  if @kept.get(id) is some(side) { return side }
  as_side(program, id, fleet.author_as_of(id))
}

fn as_side(program: Program, id: UpdateId, author: Replica) -> Side {
  Side("{program.sites[id.site]} as of {update_name(program, id)}", author)
}
