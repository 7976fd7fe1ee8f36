// These tests run the real main on a simulated machine.
import server/scenarios { CommandResult, run_command, start_command, write_file }

const towels = `
  sites shore, ship
  state { towels: counter }
  operation stock(amount: int) { towels += amount }
  story "good" { expect ship: towels == 0 }
  story "bad" { expect ship: towels == 1 }
  `

const good_report = `
  story "good"
    expect ship: towels == 0
    in the end
      at shore and ship (up to date)
        towels: 0
    result: ok
  `

fn with_tool(scene: fn()) {
  scenarios.run(main, autostart: false, files: [("a.meet", towels)], scene)
}

test "it plays every story, or just the one that's named" with scenarios {
  with_tool(() => {
    expect run_command("a.meet --story good") == CommandResult { stdout: "{good_report}\n" }
    both = run_command("a.meet")
    expect both.exit_code == 1 and both.stdout.starts_with("{good_report}\n\nstory \"bad\"\n")
    expect run_command("a.meet --story ugly") == CommandResult {
      exit_code: 2,
      stderr: "meet: there's no story with that name, only \"good\", \"bad\"\n",
    }
  })
}

test "a named story begins with the setup, and an unknown name is refused" with scenarios {
  source = `
    sites shore, aurora
    state { towels: counter }
    operation stock(n: int) { towels += n }
    setup { shore: stock(10)  disconnect aurora }
    story "quiet" { expect aurora: towels == 10 }
    story "two slips" {
      "The ship counts again."
      aurora: stock(-3)
      expect shore: towels == 7
      deliver aurora#2 to shore
      aurora -> shore
      expect shore: towels == 7
    }
    `
  expected = `
    story "two slips"
      shore: stock(10)
        makes shore#1, which reaches aurora
      disconnect aurora
      -- The ship counts again.
      aurora: stock(-3)
        makes aurora#1, which stays at aurora
      expect shore: towels == 7
        FAILED: it's false
          towels: 10
      deliver aurora#2 to shore
        FAILED: aurora#2 hasn't been made
      aurora -> shore
        shore applies aurora#1
      expect shore: towels == 7
      in the end
        at shore and aurora (up to date)
          towels: 7
      result: 2 steps failed
    `
  with_tool(() => {
    write_file("p.meet", source)
    expect run_command(`p.meet --story "two slips"`)
      == CommandResult { exit_code: 1, stdout: "{expected}\n" }
    expect run_command("p.meet --story loud") == CommandResult {
      exit_code: 2,
      stderr: "meet: there's no story with that name, only \"quiet\", \"two slips\"\n",
    }
  })
}

test "a program that can't be read is refused before any story is played" with scenarios {
  with_tool(() => {
    expect run_command("x")
      == CommandResult { exit_code: 2, stderr: "meet: x: no such file or folder\n" }
    write_file("b.meet", "{towels}\nstory \"c\" \{ ship: sink() }")
    expect run_command("b.meet") == CommandResult {
      exit_code: 2,
      stderr: "b.meet:6:19: there's no operation named `sink` above\n",
    }

    expect run_command("").exit_code == 2
    expect run_command("--help").stdout.contains("usage")
  })
}

const readme: [u8] = embed "../README.md"
const last_seat: [u8] = embed "../examples/last-seat.meet"
const activities: [u8] = embed "../examples/activities.meet"
const supplies: [u8] = embed "../examples/supplies.meet"

fn run_example(source: [u8]) -> CommandResult {
  write_file("example.meet", source)
  run_command("example.meet")
}

fn verdicts(run: CommandResult) -> List<Text> {
  run.stdout.lines().filter_map(line => line.strip_prefix("  result: ")).map(verdict => "{verdict}")
}

// The fenced block of README.md that begins with `start`.
fn readme_block(start: Str) -> Text {
  page = readme.utf8_lossy()
  page.split_text("```\n").first_where(block => block.starts_with(start))
    else panic("README.md has no such block")
}

test "the example in README.md" with scenarios {
  expected = `
    story "the last seat"
      disconnect aurora
      shore: book("Ann")
        makes shore#1, which stays at shore
      aurora: book("Bo")
        makes aurora#1, which stays at aurora
      connect aurora, shore
        shore applies aurora#1
        aurora applies shore#1
        BROKEN BY MERGING: "no overbooking"
          it held at shore and at aurora, but now it's false
          guests: {"Ann", "Bo"}
            was {"Ann"} at shore
            was {"Bo"} at aurora
          caused by shore#1 book("Ann") and aurora#1 book("Bo")
      in the end
        at shore and aurora (up to date)
          guests: {"Ann", "Bo"}
          ! breaks "no overbooking"
      result: "no overbooking" broke by merging
    `
  with_tool(() => {
    expect run_example(last_seat) == CommandResult { exit_code: 1, stdout: "{expected}\n" }
  })

  expect readme_block("// The smallest example") == last_seat.utf8_lossy()
  expect readme_block(`story "the last seat"`) == "{expected}\n"
}

test "the search in README.md" with scenarios {
  expect activities.contains(readme_block(`story "what else could go wrong"`))
  with_tool(() => {
    write_file("activities.meet", activities)
    expect run_command(`activities.meet --story "what else could go wrong"`).stdout
      .contains(readme_block("  search 3"))
  })
}

test "the activity list breaks in each story, and the supply requests hold" with scenarios {
  with_tool(() => {
    expect verdicts(run_example(activities)) == [
      `"no overbooking" broke by merging`,
      `"one venue each" broke by merging`,
      `"no overbooking" broke by merging; "one venue each" broke by merging`,
      `"no overbooking" can break; "one venue each" can break`,
    ]
    sound = run_example(supplies)
    expect sound.exit_code == 0 and verdicts(sound) == ["ok", "ok", "ok", "ok"]
    expect not sound.stdout.contains("never made an update")
  })
}

test "a reader that goes away ends the tool with 141" with scenarios {
  with_tool(() => {
    process = start_command("a.meet")
    process.close_output()
    expect process.wait_for_exit(1m) == 141
  })
}

test "a search exits with 1 if a condition can break, and with 2 for a mistake" with scenarios {
  source = `
    sites shore, aurora
    state { guests: set<text, add wins> }
    operation book(guest: text) {
      require size(guests) < 1 else "the tour is full"
      add guest to guests
    }
    condition "no overbooking" { size(guests) <= 1 }
    story "s" {
      search 2 {
        all: book({"Ann", 7})
      }
    }
    `
  with_tool(() => {
    expect run_example(source) == CommandResult {
      exit_code: 2,
      stderr: "example.meet:10:23: expected a text for `guest`, but found `7`\n",
    }

    mended = source.replace("7", `"Bo"`)
    expect run_example(mended).exit_code == 0
    expect run_example(mended.replace("search", "disconnect all  search")).exit_code == 1
  })
}

test "clearing what's no counter or register exits with 2, and gives its place" with scenarios {
  guests = `
    sites shore, aurora
    state { guests: set<text, add wins> }
    operation empty() {
      clear guests
    }
    story "s" { shore: empty() }
    `
  variable = `
    sites shore, aurora
    state { towels: counter }
    operation empty(n: int) {
      clear n
    }
    story "s" { shore: empty(1) }
    `
  record = guests
    .replace("state", "record List \{ size: counter }  state")
    .replace("set<text, add wins>", "List")
  with_tool(() => {
    for (source, noun) in [(guests, "set"), (variable, "variable"), (record[..], "record")] {
      expect run_example(source) == CommandResult {
        exit_code: 2,
        stderr: "example.meet:4:9: expected a counter or a register, but this is a {noun}\n",
      }
    }
  })
}
