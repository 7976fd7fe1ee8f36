// The copies that a search reaches. Many continuations share each one, so it's worked out once.
import ./budget { Budget, copy_weight, entry_weight, update_weight, work_to_apply, work_to_draft }
import ./condition { Case, broken_cases, newly_broken_within }
import ./evaluate { Reader }
import ./merge/change { UpdateId, Version }
import ./merge/inbox { Update }
import ./merge/replica { Replica }
import ./program { Call, Program }

// A copy's position among those that have been reached. The networks' own come first, in order.
pub type CopyId = Size

// An update. Continuations give the same id to different updates, so `source` says which it is: the
// copy that making it led to, or its author's own if it's from before the search.
pub data Parcel { id: UpdateId, source: CopyId }

Parcel is Ordered

// `gains` has what a network has made or been delivered since the search began, in order of id.
// Sites that have received the same updates hold identical data, so this settles what its copy is.
data Contents { network: Size, gains: List<Parcel> }

data Reached { contents: Contents, replica: Replica, broken: Set<Case>, has_news: Bool }

// A call goes by its position in the search's list.
pub type Input = call(Size, time: Int) | delivery(Parcel)

// `breaks` has the condition of each case that held before a step and fails after it. `is_timed`
// says that the step wrote a "latest wins" register, and so that its place in the story matters.
pub data Outcome { after: CopyId, breaks: List<Size>, is_timed: Bool = false }

pub type Copies {
  program: read Program,
  calls: [Call],
  pub budget: Budget,
  reached: List<Reached> = [],
  ids: Map<Contents, CopyId> = Map(),
  outcomes: Map<(CopyId, Input), Outcome?> = Map(),
}

// `replicas` has one for each network.
pub fn Copies.new(
  program: Program,
  calls: [Call],
  take replicas: List<Replica>,
  budget: Budget,
) -> Copies {
  var copies = Copies { program, calls, budget }
  for network, replica in take replicas {
    _ = copies.add(Contents { network, gains: [] }, replica, false)
  }

  copies
}

pub fn Copies.version(self, at: CopyId) -> read Version { @reached[at].replica.inbox.version }

// Returns whether the search has delivered something to this copy since its last call.
pub fn Copies.has_news(self, at: CopyId) -> Bool { @reached[at].has_news }

// `author` is a copy of the network that made this update.
pub fn Copies.parcel(self, author: CopyId, id: UpdateId) -> Parcel {
  contents = @reached[author].contents
  at = contents.gains.partition_point(parcel => parcel.id < id)
  if contents.gains.get(at) is some(parcel) and parcel.id == id { return parcel }
  Parcel { id, source: contents.network }
}

// Returns none if this isn't a step: a call that makes no update, or a delivery that has to wait.
pub fn Copies.outcome(edit self, before: CopyId, input: Input) -> Outcome? {
  if @outcomes.get((before, input)) is some(known) { return known }
  outcome = match input {
    :call(index, time) => @perform(before, @calls[index], time)
    :delivery(parcel) => @deliver(before, parcel)
  }

  // This has to come last, since a call that ran out of work looks like one that was refused.
  @budget.spend(entry_weight)
  @outcomes[(before, input)] = outcome
  outcome
}

fn Copies.perform(edit self, before: CopyId, call: Call, time: Int) -> Outcome? {
  @budget.spend(work_to_draft(@reached[before].replica.store))

  // Nothing here is printed, so the update needn't say which call made it.
  draft = @reached[before].replica.draft(call.site, time, "")
  operation = @program.operations[call.operation]
  update = operation.run(
    call.arguments,
    draft,
    @program.state,
    @program.sites[call.site],
    edit @budget,
  ) catch _ {
    return none
  }

  if update.changes.is_empty() { return none }
  @budget.spend(update_weight(update))
  is_timed = update.changes.any(change => {
    change.action is :write(_) and @program.state.at(change.place) is :register(_, :latest)
  })

  parcel = Parcel { id: update.origin.id, source: @reached.size }
  Outcome { ..@receive(before, parcel, Frozen.of(update), is_delivery: false), is_timed }
}

fn Copies.deliver(edit self, before: CopyId, parcel: Parcel) -> Outcome? {
  held = @reached[parcel.source].replica.inbox.applied
  @budget.spend(held.size)
  update = held.last_where(update => update.origin.id == parcel.id)
    else panic("a site keeps the updates that it made")
  if not @version(before).includes(update.origin.seen) { return none }
  @receive(before, parcel, update, is_delivery: true)
}

fn Copies.receive(
  edit self,
  before: CopyId,
  parcel: Parcel,
  update: Frozen<Update>,
  is_delivery: Bool,
) -> Outcome {
  var contents = copy @reached[before].contents
  contents.gains.insert(contents.gains.partition_point(other => other < parcel), parcel)
  after = @ids.get(contents) else {
    var replica = copy @reached[before].replica
    @budget.spend(update.changes.size * work_to_apply(replica.store))
    replica.receive(update)
    @add(contents, replica, is_delivery)
  }

  cases = newly_broken_within(@reached[before].broken, @reached[after].broken, edit @budget)
  Outcome { after, breaks: Set.of(cases.map(case => case.condition)).keys() }
}

fn Copies.add(edit self, take contents: Contents, take replica: Replica, has_news: Bool) -> CopyId {
  id = @reached.size
  var reader = Reader { data: replica.store, state: @program.state }
  broken = @budget.lend(edit reader, (edit lent) => broken_cases(@program.conditions, edit lent))
  reached = Reached { contents, replica, broken, has_news }
  @budget.spend(copy_weight(reached.replica, reached.contents.gains.size))
  @ids[reached.contents] = id
  @reached.push(reached)
  id
}
