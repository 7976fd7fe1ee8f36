// A whole program, parsed and checked.
import ./condition { Condition }
import ./expression { Expression }
import ./merge/change { Site, UpdateId }
import ./merge/value { Value }
import ./operation { Operation }
import ./shape { Shape }

pub data Program {
  sites: List<Text>,
  state: Shape,
  operations: List<Operation> = [],
  conditions: List<Condition> = [],
  stories: List<Story> = [],
}

pub data Story { name: Text, steps: List<Step> }

// `source` is the step as it was written.
pub data Step { event: Event, source: Text }

pub type Event =
  | narrate(Text)
  | perform(Site, operation: Size, arguments: List<Value>)
  | disconnect(List<Site>)
  | connect(List<Site>)
  | exchange(List<Site>)
  | send(from: Site, to: Site)
  | deliver(UpdateId, Site)
  | show
  | check(Site, Expression)

// An operation, by its position in the program, that a search may run at a site.
pub data Call { site: Site, operation: Size, arguments: List<Value> }
