// Puts a search in random stories, and compares all that it prints with the model's findings.
import random
import ../helpers { report_of }
import ./continuations { Call, Survey }
import ./history { sites_listed }
import ./world { World }

// Returns the lines that each step prints, with its own first. The ending and the result follow.
fn lines_by_step(world: World, steps: [Text]) -> List<List<Text>> {
  var blocks = List<List<Text>>()
  for line in report_of(world.source_with(steps)).text.lines()[1..] {
    if not line.starts_with("    ") { blocks.push([]) }
    blocks[blocks.size - 1].push(line)
  }

  blocks
}

// How many deliveries it would take to bring each network up to date.
fn backlogs(world: World) -> List<Int> {
  world.networks_of(world.sites())
    .map(network => world.history.updates.size - world.received[network[0]].size)
}

// Plays a few steps, but none that would leave the model too much to try.
fn random_start(edit rng: random.Rng, has_clears: Bool) -> World {
  var world = World(edit rng, has_clears)
  for _ in 0..rng.below(4) { world.perform(edit rng) }
  for _ in 0..2 + rng.below(16) {
    var next = copy world
    next.take_step(edit rng)
    if backlogs(next).size <= 3 and backlogs(next).sum() <= 4 { world = next }
  }

  world
}

// Returns the lines that the search prints.
fn check_search(seed: u64, has_clears: Bool = false) -> List<Text> {
  var rng = random.new(seed), world = random_start(edit rng, has_clears), calls = List<Call>()
  operations = List.filled_by(3, _ => world.invent(edit rng, 0.4))
  for _ in 0..2 + rng.below(3) {
    site = rng.below(world.sites().size)
    calls.push(Call { site, operation: operations[rng.below(operations.size)] })
  }

  max_calls = if rng.chance(0.2) { rng.below(2) } else if backlogs(world).size == 3 { 2 } else { 3 }
  survey = Survey(world, calls, max_calls)
  earlier = world.steps.map(step => step.source)
  var expected: List<Text> = ["  search {max_calls}"], breakable = List<Text>()
  for network in world.networks_of(world.sites()).filter(network => network.size > 1) {
    expected.push("    {sites_listed(network)} stay in contact")
  }

  for condition in 0..world.conditions.size {
    name = "\"c{condition}\""
    best = survey.best(condition) else {
      expected.push("    {name} has no new breach")
      continue
    }

    // Pasted in the search's place, the steps report a breach of this condition at the last one.
    last = lines_by_step(world, earlier + best.steps)[earlier.size + best.steps.size - 1][1..]
    expect last.any(line => {
      line.contains(": {name}") and (line.contains("BROKEN BY") or line.contains("already broken"))
    })

    breakable.push("{name} can break")
    expected.push("    {name} can break:")
    expected.append(best.steps.map(step => "      {step}") + last.map(line => "    {line}"))
  }

  if breakable.size < world.conditions.size {
    for call in Set.of(calls).difference(survey.used) {
      expected.push("    never made an update: {call.source()}")
    }
  }

  // The story goes on, and all but its result is as it would be without the search.
  for _ in 0..6 { world.take_step(edit rng) }
  later = world.steps[earlier.size..].map(step => step.source)
  var report = lines_by_step(world, earlier + later)
  verdict = report[report.size - 1][0].trim_prefix("  result: ")
  problems = if verdict == "ok" and not breakable.is_empty() {
    breakable
  } else {
    ["{verdict}"] + breakable
  }

  report[report.size - 1] = ["  result: {problems.join("; ")}"]
  report.insert(earlier.size, expected)

  search = "search {max_calls} \{ {calls.map(call => call.source()).join("  ")} }"
  expect lines_by_step(world, earlier + [search] + later) == report
  expected
}

test "a search in a random story finds what the model does, and leaves no trace" (seed: u64) {
  set_time_limit(120s)
  _ = check_search(seed)
}

test "so does one whose operations clear counters and registers" (seed: u64) {
  set_time_limit(120s)
  _ = check_search(seed, has_clears: true)
}

test "fixed searches agree too, and reach every kind of finding" {
  set_time_limit(120s)
  reports = List.filled_by(300, seed => check_search(u64(seed)).join("\n"))
  for phrase in [
    "stay in contact",
    "has no new breach",
    "never made an update",
    "BROKEN BY MERGING",
    "BROKEN BY THIS OPERATION",
    "arrives already broken",
    "the latest value",
  ] {
    expect (phrase, min(reports.count(report => report.contains(phrase)), 3)) == (phrase, 3)
  }
}
