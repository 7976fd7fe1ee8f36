// Parses a whole program, in one pass. So a name is declared above where it's used.
import ../condition { Condition }
import ../program { Program, Step, Story }
import ./expressions { Scope, reserved }
import ./operations { parse_operation }
import ./stories { parse_steps }
import ./tokens { Tokens }
import ./types { Types, max_nesting, parse_sites }

pub fn parse(source: Str) -> Program {
  var input = Tokens(source.trim_prefix("\u{feff}"))
  parse_program(edit input) catch TooDeep(_) {
    fail input.error_at(input.position, "this is nested more than {max_nesting} deep")
  }
}

fn parse_program(edit input: Tokens) -> Program {
  var names = parse_sites(edit input)
  while input.eat("record") { names.declare_record(edit input) }
  if not input.eat("state") { fail input.unexpected("`record` or `state`") }
  scope = Scope { state: Frozen.of(names.parse_fields(edit input, reserved)) }

  var program = Program { sites: names.sites, state: :record(scope.state) }
  while parse_declaration(edit input, edit program, scope) {}
  setup = if input.eat("setup") { parse_steps(edit input, names, scope, program) } else { [] }

  if input.peek().source != "story" {
    fail input.unexpected(
      if setup.is_empty() { "`operation`, `condition`, `setup` or `story`" } else { "`story`" }
    )
  }

  while input.eat("story") { add_story(edit input, edit program, names, scope, setup) }
  if input.peek().kind is not :end { fail input.unexpected("`story` or the end of the file") }
  program
}

// Returns false if no declaration comes next.
fn parse_declaration(edit input: Tokens, edit program: Program, scope: Scope) -> Bool {
  start = input.position + 1
  if input.eat("operation") {
    operation = parse_operation(edit input, scope)
    if program.operations.any(other => other.name == operation.name) {
      fail input.error_at(start, "there's already an operation named `{operation.name}`")
    }

    program.operations.push(operation)
  } else if input.eat("condition") {
    name = input.text("the condition's name, in quotes")
    if program.conditions.any(other => other.name == name) {
      fail input.error_at(start, "there's already a condition with this name")
    }

    input.consume("\{")
    program.conditions.push(Condition { name, test: scope.parse_value(edit input, :bool) })
    input.consume("}")
  } else {
    return false
  }

  true
}

fn add_story(edit input: Tokens, edit program: Program, names: Types, scope: Scope, setup: [Step]) {
  start = input.position
  name = input.text("the story's name, in quotes")
  if program.stories.any(story => story.name == name) {
    fail input.error_at(start, "there's already a story with this name")
  }

  steps = parse_steps(edit input, names, scope, program)
  program.stories.push(Story { name, steps: setup + steps })
}
