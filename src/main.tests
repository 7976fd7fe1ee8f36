// These tests run the real main on a simulated machine.
import server/scenarios { CommandResult, run_command, start_command, write_file }

const towels = `
  sites shore, ship
  state { towels: counter }
  operation stock(amount: int) { towels += amount }
  story "good" { expect ship: towels == 0 }
  story "bad" { expect ship: towels == 1 }
  `

const good_report = `
  story "good"
    expect ship: towels == 0
    in the end
      at shore and ship (up to date)
        towels: 0
    result: ok
  `

fn with_tool(scene: fn()) {
  scenarios.run(main, autostart: false, files: [("a.meet", towels)], scene)
}

test "it plays every story, or just the one that's named" with scenarios {
  with_tool(() => {
    expect run_command("a.meet --story good") == CommandResult { stdout: "{good_report}\n" }
    both = run_command("a.meet")
    expect both.exit_code == 1 and both.stdout.starts_with("{good_report}\n\nstory \"bad\"\n")
    expect run_command("a.meet --story ugly") == CommandResult {
      exit_code: 2,
      stderr: "meet: there's no story with that name, only \"good\", \"bad\"\n",
    }
  })
}

test "a program that can't be read is refused before any story is played" with scenarios {
  with_tool(() => {
    expect run_command("x")
      == CommandResult { exit_code: 2, stderr: "meet: x: no such file or folder\n" }
    write_file("b.meet", "{towels}\nstory \"c\" \{ ship: sink() }")
    expect run_command("b.meet") == CommandResult {
      exit_code: 2,
      stderr: "b.meet:6:19: there's no operation named `sink` above\n",
    }

    expect run_command("").exit_code == 2
    expect run_command("--help").stdout.contains("usage")
  })
}

test "a reader that goes away ends the tool with 141" with scenarios {
  with_tool(() => {
    process = start_command("a.meet")
    process.close_output()
    expect process.wait_for_exit(1m) == 141
  })
}
