// Plays random programs, and compares their reports with the model's.
import ../helpers { report_of }
import ./history { Block }
import ./world { Step, World, random_world }

// The model names each side on a line of its own, and doesn't say why a test failed.
fn facts_in(line: Str) -> List<Text> {
  if line.starts_with("now ") { return [] }
  rest = line.strip_prefix("it held ") else return [line]
  sides = rest.cut_text(", but now ").0.replace(" and ", ", ")
  sides.split_text(", ").map(side => "held {side}")
}

fn steps_in(report: Str) -> List<Step> {
  var steps = List<Step>()
  for line in report.lines()[1..] {
    if line.strip_prefix("      ") is some(detail) {
      edit blocks = steps[steps.size - 1].blocks
      blocks[blocks.size - 1].details.append(facts_in(detail))
    } else if line.strip_prefix("    ") is some(heading) {
      lacks_answer = heading.starts_with("refused: f")  // The reason begins with a register's name.
      steps[steps.size - 1].blocks.push(Block {
        heading: if lacks_answer { "refused: no answer" } else { heading },
      })
    } else {
      steps.push(Step { source: line.trim(), blocks: [] })
    }
  }

  steps
}

// The model doesn't say what order a step's findings come in, or a finding's details.
fn lines_of(step: Step) -> List<Text> {
  step.blocks
    .sorted_by(block => block.heading[..])
    .flat_map(
      block => [block.heading]
        + if step.source == "show" { block.details } else { block.details.sorted() }
    )
}

fn check_program(seed: u64, has_clears: Bool = false) -> World {
  world = random_world(seed, has_clears)
  report = report_of(world.source())
  steps = steps_in(report.text)
  for at, step in world.steps {
    expect (steps[at].source, lines_of(steps[at])) == (step.source, lines_of(step))
  }

  ending = steps[world.steps.size].blocks
  leftovers = ending.filter_map(block => block.heading.strip_prefix("BROKEN FROM THE START: "))
  expect leftovers.map(name => "{name}").sorted() == world.leftovers()
  expect report.has_problems() == world.has_problems()
  world
}

test "a random program's report is what the model says" (seed: u64) {
  set_time_limit(120s)
  _ = check_program(seed)
}

test "so is that of one that clears counters and registers" (seed: u64) {
  set_time_limit(120s)
  _ = check_program(seed, has_clears: true)
}

test "a thousand fixed programs agree too, and reach every kind of finding" {
  set_time_limit(120s)
  phrases = [
    "BROKEN BY MERGING",
    "BROKEN BY THIS OPERATION",
    "arrives already broken",
    "mended at",
    "for v0 =",
    ", v1 =",
    " as of ",
    "wasn't in",
    "back, waiting for",
    "refused: no answer",
    "a counter adds up",
    "keeps all competing",
    "the latest value",
    "the highest value",
    "the lowest value",
    "since a wins",
    "none of the values is its own",
    "combines entries",
    "loses what was added",
    "loses what was changed",
    "added meanwhile",
    "changed meanwhile",
    "still took what it had seen",
  ]

  var counts = List.filled(phrases.size, 0), broken_chains = 0
  for seed in 0..1000 {
    world = check_program(u64(seed))
    if world.has_broken_a_chain { broken_chains += 1 }
    lines = world.steps.flat_map(step => lines_of(step)).join("\n")
    for at, phrase in phrases {
      if lines.contains(phrase) { counts[at] += 1 }
    }
  }

  for at, phrase in phrases { expect (phrase, min(counts[at], 20)) == (phrase, 20) }
  expect broken_chains >= 20
}

// Some site has applied a clear, and still has a value there that was written without seeing it.
fn has_raced_a_clear(world: World) -> Bool {
  world.sites().any(site => {
    data = world.history.data(world.applied(site))
    data.edits.any(clear => {
      clear.deed is :clear
        and data.under(clear.route).any(item => item.deed is not :add and not item.saw(clear))
    })
  })
}

fn has_explained_a_clear(world: World) -> Bool {
  world.steps.any(step => step.blocks.any(block => block.heading.contains("since a clear")))
}

test "fixed programs that clear agree too, and their clears meet unseen edits" {
  set_time_limit(120s)
  worlds = List.filled_by(300, seed => check_program(u64(seed), has_clears: true))
  expect worlds.count(world => has_raced_a_clear(world)) >= 20
  expect worlds.count(world => has_explained_a_clear(world)) >= 20
}
