// Reports what a search found. Each breach is played as ordinary steps, to get what it would print.
import ./authors { Authors }
import ./condition { newly_broken }
import ./fleet { Fleet }
import ./merge/change { every_site }
import ./merge/value { Value }
import ./play { Player, run_call }
import ./program { Event, Program }
import ./report { Report }
import ./search { Breach, SearchResult }
import ./wording { call_name, site_names }

// Where the story stood at the search. `time` is the search's position in it.
pub data Start { program: read Program, fleet: read Fleet, authors: read Authors, time: Int }

pub fn report_search(edit report: Report, start: Start, found: SearchResult) {
  claim report.has_the_breaches_of(old report)

  program = start.program
  for group in start.fleet.links.groups(every_site(program.sites.size)) {
    if group.size > 1 {
      report.add(2, "{site_names(program, group)} stay in contact")
    }
  }

  for index, condition in program.conditions {
    if found.breaches[index] is some(breach) {
      ending = rehearse(start, breach, index)
      report.add_breakable(condition.name)
      for step in breach.steps[..breach.steps.size - 1] { report.add(3, step.heading) }
      for line in ending.lines() { report.add(2, line) }
    } else if not found.has_given_up {
      report.add(2, "{Value.text(condition.name)} has no new breach")
    }
  }

  if found.has_given_up { return report.add_failure("too many stories to try") }
  if found.breaches.any(breach => breach is none) {
    for call in found.idle {
      report.add(2, "never made an update: {call_name(program, call)}")
    }
  }
}

// Plays the steps on a copy of the fleet, and returns all that the last one prints. The search has
// copies of its own, so this also checks that they break the condition in a story.
fn rehearse(start: Start, breach: Breach, condition: Size) -> Text {
  last = breach.steps.size - 1
  var fleet = copy start.fleet
  for at, step in breach.steps[..last] {
    fast_forward(edit fleet, start.program, step.event, start.time + at)
  }

  var stand_in = Player.resume(start.program, fleet, start.authors)
  before = stand_in.broken_at(breach.site)
  stand_in.play_step(breach.steps[last], start.time + last)
  cases = newly_broken(before, stand_in.broken_at(breach.site))
  if not cases.any(case => case.condition == condition) {
    panic("the search found that these steps break the condition")
  }

  stand_in.report.text
}

// Moves the fleet past a step without working out its report, which would cost far more.
fn fast_forward(edit fleet: Fleet, program: Program, event: Event, time: Int) {
  match event {
    :perform(call) => _ = run_call(edit fleet, program, call, time) catch _ {
      panic("the search found that this call makes an update")
    }
    :deliver(id, to) => fleet.deliver(id, to)
    else => panic("a search only makes calls and deliveries")
  }
}
