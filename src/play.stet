// Plays a story at every site, and reports what happens.
import ./arrivals { arrivals }
import ./authors { Authors }
import ./budget { search_work }
import ./condition { Case, still_broken }
import ./evaluate { Reader }
import ./explain { explain }
import ./expression { Expression }
import ./findings { Checker, broken_in, report_leftovers, report_meeting, report_operation }
import ./fleet { Fleet }
import ./meeting { Meeting, Side }
import ./merge/change { Site }
import ./merge/inbox { Update }
import ./merge/store { Store }
import ./merge/value { Value }
import ./program { Call, CallLine, Program, Step, Story }
import ./rehearsal { Start, report_search }
import ./report { Report }
import ./search { search }
import ./snapshot { report_copies }
import ./wording { network_name, reading, site_names, update_name }

pub type Player {
  program: read Program,
  fleet: Fleet,
  authors: Authors,
  // For each site, the cases that have been broken there ever since the start.
  unmended: List<Set<Case>>,
  checker: Checker,
  // The budget of each search.
  work: Int = search_work,
  pub readonly report: Report = Report(),
}

pub fn play(program: Program, story: Story, work: Int = search_work) -> Report {
  var player = Player {
    program,
    fleet: Fleet(program.sites.size, program.state),
    authors: Authors(story.steps),
    unmended: List.filled(program.sites.size, broken_in(program, Store.new())),
    checker: Checker(program),
    work,
  }

  player.report.add(0, "story {Value.text(story.name)}")
  for time, step in story.steps { player.play_step(step, time) }
  player.report.add(1, "in the end")
  player.show_copies()
  report_leftovers(edit player.report, program, player.unmended)
  player.report.add_verdict()
  player.report
}

// Takes over partway through a story, with an empty report, and with nothing counted as having been
// broken from the start.
pub fn Player.resume(program: Program, take fleet: Fleet, take authors: Authors) -> Player {
  unmended = List.filled(program.sites.size, Set<Case>())
  Player { program, fleet, authors, unmended, checker: Checker(program) }
}

pub fn Player.play_step(edit self, step: Step, time: Int) {
  @report.add(1, step.heading)
  match step.event {
    :narrate => {}
    :perform(call) => @perform(call, time)
    :disconnect(sites) => @fleet.disconnect(sites)
    :connect(sites) => @meet(sites, [], (edit fleet) => fleet.connect(sites))
    :exchange(sites) => @meet(sites, [], (edit fleet) => fleet.exchange(sites))
    :send(from, to) => @meet([to], [from], (edit fleet) => fleet.send(from, to))
    :deliver(id, to) => {
      if not @fleet.has_made(id) {
        return @report.add_failure("{update_name(@program, id)} hasn't been made")
      }

      @meet([to], [], (edit fleet) => fleet.deliver(id, to))
    }
    :show => @show_copies()
    :check(site, test) => @check(site, test)
    :search(max_calls, lines) => @search(lines, max_calls, time)
  }
}

fn Player.perform(edit self, call: Call, time: Int) {
  site = call.site
  before = @broken_at(site)
  made = run_call(edit @fleet, @program, call, time) catch e {
    return @report.add(2, "refused: {e.reason}")
  }

  update = made else return @report.add(2, "changes nothing, so there's no update")
  network = @fleet.links.groups([site])[0]
  others = network.filter(other => other != site)
  audience = if others.is_empty() {
    "which stays at {@program.sites[site]}"
  } else {
    "which reaches {site_names(@program, others)}"
  }

  @report.add(2, "makes {update_name(@program, update.origin.id)}, {audience}")
  after = report_operation(edit @report, @program, before, @fleet.replicas[site].store)
  @checker.remember(@fleet.replicas[site], after)
  @forget_mended(network)
  @authors.note(@program, update.origin.id, @fleet.replicas[site])
}

// Returns the call's update, or none if it made no edit.
pub fn run_call(edit fleet: Fleet, program: Program, call: Call, time: Int) -> Frozen<Update>? {
  operation = program.operations[call.operation]
  fleet.perform(call.site, program.sites[call.site], operation, call.arguments, time)
}

// Reports on a `transfer` that brings updates to the networks of `receivers`, and leaves them all
// with the same ones. `senders` only give.
fn Player.meet(edit self, receivers: [Site], senders: [Site], transfer: fn(edit Fleet)) {
  groups = @fleet.links.groups(receivers)
  before = groups.map(group => @fleet.replicas[group[0]].inbox)
  broken = groups.map(group => (site_names(@program, group), @broken_at(group[0])))
  copies = (groups + @fleet.links.groups(senders)).map(group => {
    Side(network_name(@program, group), @fleet.replicas[group[0]])
  })

  transfer(edit @fleet)
  for at, group in groups {
    after = @fleet.replicas[group[0]].inbox
    for line in arrivals(@program, group, before[at], after) { @report.add(2, line) }
  }

  // Each network applies the updates in its own order, so this has to be the one in `before[0]`.
  merged = @fleet.replicas[groups[0][0]]
  applied = merged.inbox.applied[before[0].applied.size..].map(update => update.origin.id)

  // An update that none of these copies had applied has come by itself, now or earlier.
  strays = applied.filter(id => not copies.any(side => side.version.covers(id)))
  authors = strays.map(id => @authors.side(@program, @fleet, id))
  meeting = Meeting(copies + authors, merged.store)
  for explanation in explain(@program, meeting) {
    @report.add(2, "merge: {explanation.headline}")
    for detail in explanation.details { @report.add(3, detail) }
  }

  report_meeting(edit @report, @program, meeting, broken)
  @forget_mended(groups.flatten())
}

// These sites all hold the same data, which has just changed.
fn Player.forget_mended(edit self, sites: [Site]) {
  if sites.all(site => @unmended[site].is_empty()) { return }
  broken = @broken_at(sites[0])
  for site in sites { @unmended[site] = still_broken(@unmended[site], broken) }
}

fn Player.check(edit self, site: Site, test: Expression) {
  data = @fleet.replicas[site].store
  var reader = Reader { data, state: @program.state }
  reader.start_keeping_reads()
  problem = reader.problem_with(test) else return
  @report.add_failure(problem)
  for place in reader.places_read() { @report.add(3, reading(@program, data, place)) }
}

fn Player.search(edit self, lines: [CallLine], max_calls: Int, time: Int) {
  // A search changes nothing that a later step reads, and what breaks in its continuations doesn't
  // count as having broken in the story.
  claim identical(self, Player { ..old self, report: @report })
  claim @report.has_the_breaches_of(old @report)

  found = search(@program, @fleet, lines, max_calls, time, @work)
  report_search(
    edit @report,
    Start { program: @program, fleet: @fleet, authors: @authors, time },
    found,
  )
}

pub fn Player.broken_at(self, site: Site) -> Set<Case> { @checker.broken_in(@fleet.replicas[site]) }

fn Player.show_copies(edit self) { report_copies(edit @report, @program, @fleet, @checker) }
