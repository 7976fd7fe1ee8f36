// What a report should say about the conditions after an operation or a merge.
import ./data { Data, Edit }
import ./history { Block, History, Side, listed }
import ./rules { Question, Test, Trial, broken }
import ./schema { Route, Schema }

fn reading(history: History, data: Data, route: Route) -> Text {
  "{history.schema.name(route)}: {data.summary(route)}"
}

pub fn after_operation(
  history: History,
  conditions: [Test],
  before: Data,
  after: Data,
) -> List<Block> {
  (was, now) = (broken(conditions, before), broken(conditions, after))
  breaches = now.filter(trial => trial.held(was)).map(trial => Block {
    heading: "BROKEN BY THIS OPERATION: {trial.name(history.schema)}",
    details: trial.reads.keys().map(route => reading(history, after, route)),
  })

  mends = was.filter(trial => trial.held(now))
  breaches + mends.map(trial => Block { heading: "mended: {trial.name(history.schema)}" })
}

// `receivers` has the name of each network that now has the merged data, and what it had before.
pub fn after_merge(
  history: History,
  conditions: [Test],
  sides: [Side],
  merged: Data,
  receivers: [(Text, Data)],
) -> List<Block> {
  now = broken(conditions, merged)
  on_sides = sides.flat_map(side => broken(conditions, side.data))
  blamed = now.filter(trial => trial.held(on_sides))

  // However cases are told apart, a merge is never blamed for what one of its sides had broken.
  for trial in blamed {
    expect sides.all(side => trial.is_true_in(side.data, conditions[trial.condition]))
  }

  var blocks = blamed.map(trial => blame(history, trial, sides, merged))
  for (name, before) in receivers {
    was = broken(conditions, before)
    for trial in now.filter(trial => trial.held(was) and not trial.held(on_sides)) {
      blocks.push(Block {
        heading: "arrives already broken at {name}: {trial.name(history.schema)}",
      })
    }

    for trial in was.filter(trial => trial.held(now)) {
      blocks.push(Block { heading: "mended at {name}: {trial.name(history.schema)}" })
    }
  }

  blocks
}

fn answer(asked: Question, data: Data) -> Text {
  member = asked.member else return data.summary(asked.route)
  "{data.members(asked.route).has(member)}"
}

// Any write may decide what a register shows, but each member of a set or a map stands by itself.
fn bears_on(item: Edit, asked: Question, schema: Schema) -> Bool {
  var route = copy asked.route
  if schema.state.at(route) is some(:set(_) | :map(_, _)) and asked.member is some(member) {
    route.push(member)
  }

  route.starts_with(item.route) or item.route.starts_with(route)
}

fn blame(history: History, trial: Trial, sides: [Side], merged: Data) -> Block {
  schema = history.schema
  var details = sides.map(side => "held at {side.name}")
  for route in trial.reads {
    details.push(reading(history, merged, route))
    if sides.all(side => side.data.summary(route) == merged.summary(route)) { continue }
    for side in sides {
      details.push("  was {side.data.summary(route)} at {side.name}")
    }
  }

  for (route, member) in trial.sources {
    for side in sides.filter(side => not side.data.members(route).has(member)) {
      details.push("{schema.literals[member]} wasn't in {schema.name(route)} at {side.name}")
    }
  }

  // What every side would have answered as the merged copy does can't be why they differ from it.
  disputed = trial.asked.filter(
    asked => sides.any(side => answer(asked, side.data) != answer(asked, merged))
  )
  causes = merged.edits.filter(item => {
    sides.any(side => not side.has(item)) and disputed.any(asked => bears_on(item, asked, schema))
  })

  // Whatever the rule for causes is, a side that had them all would have broken the case alone.
  expect sides.size >= 2 and not sides.any(side => causes.all(cause => side.has(cause)))
  details.push("caused by {history.calls(causes)}")
  Block { heading: "BROKEN BY MERGING: {trial.name(schema)}", details }
}
