// A whole program, parsed and checked.
import ./condition { Condition }
import ./expression { Expression }
import ./merge/change { Site, UpdateId }
import ./merge/value { Value }
import ./operation { Operation }
import ./shape { Shape }

pub data Program {
  sites: List<Text>,
  state: Shape,
  operations: List<Operation> = [],
  conditions: List<Condition> = [],
  stories: List<Story> = [],
}

pub data Story { name: Text, steps: List<Step> }

// `source` is the step as it was written, without a search's calls.
pub data Step { event: Event, source: Text }

pub type Event =
  | narrate(Text)
  | perform(Site, operation: Size, arguments: List<Value>)
  | disconnect(List<Site>)
  | connect(List<Site>)
  | exchange(List<Site>)
  | send(from: Site, to: Site)
  | deliver(UpdateId, Site)
  | show
  | check(Site, Expression)
  | search(max_calls: Int, List<CallLine>)

// An operation, by its position in the program, that a search may run at a site.
pub data Call { site: Site, operation: Size, arguments: List<Value> }

// A line of a search, which stands for a call at each of its sites with each choice of arguments.
pub data CallLine { sites: List<Site>, operation: Size, choices: List<List<Value>> }
