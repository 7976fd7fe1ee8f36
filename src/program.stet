// A whole program, parsed and checked.
import ./condition { Condition }
import ./expression { Expression }
import ./merge/change { Site, UpdateId }
import ./merge/value { Value }
import ./operation { Operation }
import ./shape { Shape }

pub data Program {
  sites: List<Text>,
  state: Shape,
  operations: List<Operation> = [],
  conditions: List<Condition> = [],
  stories: List<Story> = [],
}

pub data Story { name: Text, steps: List<Step> }

// `heading` is the step's own line in a report. That's the step as it was written, without a
// search's calls, or the text that it narrates.
pub data Step { event: Event, heading: Text }

pub type Event =
  | narrate
  | perform(Call)
  | disconnect(List<Site>)
  | connect(List<Site>)
  | exchange(List<Site>)
  | send(from: Site, to: Site)
  | deliver(UpdateId, Site)
  | show
  | check(Site, Expression)
  | search(max_calls: Int, List<CallLine>)

// An operation, by its position in the program, to be run at a site.
pub data Call { site: Site, operation: Size, arguments: List<Value> }

// A line of a search, which stands for a call at each of its sites with each choice of arguments.
pub data CallLine { sites: List<Site>, operation: Size, choices: List<List<Value>> }
