// Plays random programs, and compares their reports with the model's.
import ../play { play }
import ../syntax/parser { parse }
import ./history { Block }
import ./world { Step, World, random_world }

fn steps_in(report: Str) -> List<Step> {
  var steps = List<Step>()
  for line in report.lines()[1..] {
    if line.strip_prefix("      ") is some(detail) {
      edit blocks = steps[steps.size - 1].blocks
      blocks[blocks.size - 1].details.push(detail)
    } else if line.strip_prefix("    ") is some(heading) {
      steps[steps.size - 1].blocks.push(Block { heading })
    } else {
      steps.push(Step { source: line.trim(), blocks: [] })
    }
  }

  steps
}

// The model doesn't say what order a step's findings come in.
fn lines_of(step: Step) -> List<Text> {
  blocks = step.blocks.filter(block => not block.heading.starts_with("merge: "))
  blocks.sorted_by(block => block.heading[..]).flat_map(block => [block.heading] + block.details)
}

fn check_program(seed: u64) -> World {
  world = random_world(seed)
  program = parse(world.source())
  steps = steps_in(play(program, program.stories[0]).text)
  for at, step in world.steps {
    expect (steps[at].source, lines_of(steps[at])) == (step.source, lines_of(step))
  }

  world
}

test "a random program's report is what the model says" (seed: u64) {
  set_time_limit(120s)
  _ = check_program(seed)
}
