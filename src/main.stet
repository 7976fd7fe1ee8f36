// meet FILE [--story NAME]
import cli
import io
import scan { ParseError }
import system
import ./play { play }
import ./syntax/parser { parse }

// Plays a program's stories at each of its sites, and shows what survives when their copies meet
// again. Exits with 1 if a condition broke or a step failed, and with 2 if the program can't be
// run.
data Options {
  file: cli.File,
  story: Text?,  // play only the story with this name
}

Options is cli.Cli { file as "FILE", story as "--story NAME" }

fn refuse(message: Str) -> u8 { io.report(2, "{system.unquoted_line(message)}") }

fn main() -> u8 {
  // An exit code of 0 or 1 means that all that was printed has been written.
  claim after Console.print(_) returned _ { result > 1 or Stdout.flush returned :done }

  code = run()

  // Stet would only report lost output itself if the code were 0.
  match Stdout.flush() {
    :done => code
    :failed(:closed) => 141  // The reader has had enough, as with `| head`.
    :failed(_) => io.report(101, "The program couldn't write its standard output.")
  }
}

fn run() -> u8 {
  options = cli.read<Options>("meet") catch e { return cli.report(e) }
  source = io.read_text(options.file.path()) catch e { return refuse("meet: {e.unquoted()}") }
  program = parse(source) catch ParseError(e) {
    return refuse("{options.file}:{e.line}:{e.column}: {e.message}")
  }

  stories = program.stories.filter(story => options.story is none or options.story == story.name)
  if stories.is_empty() {
    names = program.stories.map(story => "\"{story.name}\"")
    return refuse("meet: there's no story with that name, only {names.join(", ")}")
  }

  var has_problems = false
  for index, story in stories {
    report = play(program, story)
    if index > 0 { Console.print("") }
    Console.print(report.text.trim_end())
    if report.has_problems() { has_problems = true }
  }

  if has_problems { 1 } else { 0 }
}
