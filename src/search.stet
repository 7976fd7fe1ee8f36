// Looks for the shortest continuation of a story that breaks each condition.
import ./budget {
  Budget, OutOfWork, call_weight, entry_weight, name_weight, position_weight, work_to_try,
}
import ./copies { Copies, CopyId, Input }
import ./fleet { Fleet }
import ./merge/change { Site, UpdateId, every_site }
import ./program { Call, CallLine, Program, Step }
import ./wording { call_name, update_name }

// A continuation whose last step breaks a condition at `site`. Each step is a call or a delivery.
pub data Breach { steps: List<Step>, site: Site }

// `breaches` has one for each condition that can break. `idle` has the calls that never made an
// update, and only means that if some condition has no breach. A search that has given up has the
// breaches that it had settled, and says nothing of the rest.
pub data SearchResult { breaches: List<Breach?>, idle: List<Call> = [], has_given_up: Bool = false }

// Where a continuation stands: each network's copy, and the time that the next call is given. Time
// only moves on when it matters, so that calls in another order often lead to the same position.
data Position { copies: List<CopyId>, calls_left: Int, time: Int }

// A step, and the network that it happens at.
data Turn { network: Size, input: Input }

// The last step of a continuation, and where in the trail the one before it is.
data Mark { turn: Turn, previous: Size? }

type Explorer {
  program: read Program,
  calls: [Call],
  // Each network's sites, ordered by the first of them, and then each site's network.
  groups: List<List<Site>>,
  networks: List<Size>,
  copies: Copies,
  used_calls: Set<Size> = Set(),
}

// `time` is the search's position in the story, and `work` is its budget.
pub fn search(
  program: Program,
  fleet: Fleet,
  lines: [CallLine],
  max_calls: Int,
  time: Int,
  work: Int,
) -> SearchResult {
  groups = fleet.links.groups(every_site(program.sites.size))
  var networks = List<Size>.filled(program.sites.size, 0)
  for network, group in groups {
    for site in group { networks[site] = network }
  }

  var found = SearchResult { breaches: List.filled(program.conditions.size, none) }
  {
    var budget = Budget(work)
    calls = listed_calls(program, lines, edit budget)
    copies = Copies(program, calls, groups.map(group => fleet.replicas[group[0]]), budget)
    var explorer = Explorer { program, calls, groups, networks, copies }
    for calls_left in 0..=max_calls {
      start = Position { copies: List.filled_by(groups.size, network => network), calls_left, time }
      if not explorer.try_round(start, edit found.breaches) { break }
    }

    for index, call in calls {
      if not explorer.used_calls.has(index) { found.idle.push(call) }
    }
  } catch OutOfWork(_) {
    found.has_given_up = true
  }

  found
}

// A line's calls go by site, then by arguments, the leftmost changing slowest. One that's listed
// twice keeps its first place.
fn listed_calls(program: Program, lines: [CallLine], edit budget: Budget) -> List<Call> {
  var listed = Set<Call>()
  for line in lines {
    budget.spend(line.sites.size * entry_weight)
    var calls = line.sites.map(site => Call { site, operation: line.operation, arguments: [] })
    for values in line.choices {
      calls = calls.flat_map(call => values.map(value => {
        arguments = copy call.arguments + [value]
        budget.spend(call_weight(arguments))
        Call { ..call, arguments }
      }))
    }

    for call in calls { budget.spend(name_weight(call_name(program, call))) }
    listed.extend(calls)
  }

  listed.keys()
}

// Tries the continuations from `start`, shortest first, and then in the order that settles ties.
// Earlier rounds have tried those with fewer calls, so the first that breaks a condition is the one
// to report. Returns whether a round with one more call could find more.
fn Explorer.try_round(edit self, start: Position, edit breaches: List<Breach?>) -> Bool {
  var trail = List<Mark>(), has_used_every_call = start.calls_left == 0

  // Every way to a position has as many steps, so only those in one level can be the same.
  var level = Map<Position, Size?>.of_pairs([(start, none)])
  while not level.is_empty() {
    var next = Map<Position, Size?>()
    for position, previous in level {
      for turn in @turns(position) {
        @copies.budget.spend(work_to_try(position.copies.size))
        outcome = @copies.outcome(position.copies[turn.network], turn.input) else continue
        mark = Mark { turn, previous }
        for condition in outcome.breaks {
          if breaches[condition] is not none { continue }
          breaches[condition] = @breach(trail, mark)
          if breaches.all(breach => breach is not none) { return false }
        }

        var after = copy position
        after.copies[turn.network] = outcome.after
        if outcome.is_timed { after.time += 1 }
        if turn.input is :call(index, _) {
          @used_calls.add(index)
          after.calls_left -= 1
          if after.calls_left == 0 { has_used_every_call = true }
        }

        if next.has(after) { continue }
        @copies.budget.spend(position_weight(after.copies.size))
        next[after] = trail.size
        trail.push(mark)
      }
    }

    level = next
  }

  has_used_every_call
}

// What may be a step from here, in the order that settles ties. Sites in contact share a copy, so
// the first of them stands for them all as a receiver.
fn Explorer.turns(edit self, position: Position) -> List<Turn> {
  open = @open_networks(position)

  // This looks at each call that may be made, and at each site's updates for each open network.
  @copies.budget.spend(
    @networks.size * open.size + if position.calls_left > 0 { @calls.size } else { 0 }
  )
  var turns = List<Turn>()
  if position.calls_left > 0 {
    for index, call in @calls {
      network = @networks[call.site]
      if open.has(network) {
        turns.push(Turn { network, input: :call(index, position.time) })
      }
    }
  }

  for site, home in @networks {
    author = position.copies[home]
    var wanted = List<(UpdateId, Size)>()
    for network in open {
      receiver = position.copies[network]
      id = UpdateId { site, number: @copies.version(receiver).count(site) + 1 }
      if @copies.version(author).covers(id) { wanted.push((id, network)) }
    }

    for (id, network) in wanted.sorted() {
      turns.push(Turn { network, input: :delivery(@copies.parcel(author, id)) })
    }
  }

  turns
}

// The networks at which a shortest story could go on. Such a story only delivers to a network that
// later makes a call or has the last step, since it would work as well without any other delivery.
// So once it needs all of those for the networks that have news, it can't turn to another.
fn Explorer.open_networks(self, position: Position) -> List<Size> {
  all = List<Size>.filled_by(position.copies.size, network => network)
  with_news = all.filter(network => @copies.has_news(position.copies[network]))
  if with_news.size > position.calls_left { with_news } else { all }
}

fn Explorer.breach(self, trail: [Mark], last: Mark) -> Breach {
  var marks: List<Mark> = [last]
  while marks[marks.size - 1].previous is some(at) { marks.push(trail[at]) }
  Breach {
    steps: marks.reversed().map(mark => @step(mark.turn)),
    site: @groups[last.turn.network][0],
  }
}

// The step as a story would have it.
fn Explorer.step(self, turn: Turn) -> Step {
  match turn.input {
    :call(index, _) => Step {
      event: :perform(@calls[index]),
      heading: call_name(@program, @calls[index]),
    }
    :delivery(parcel) => {
      to = @groups[turn.network][0]
      heading = "deliver {update_name(@program, parcel.id)} to {@program.sites[to]}"
      Step { event: :deliver(parcel.id, to), heading }
    }
  }
}
