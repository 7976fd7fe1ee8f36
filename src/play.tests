import ./helpers { played, with_story }

const header = `
  sites shore, aurora, borealis
  state { towels: counter }
  operation stock(amount: int) { if amount != 0 { towels += amount } }
  operation issue(amount: int) {
    towels -= amount
    require towels >= 0 else "not enough towels"
  }
  `

test "updates arrive late, out of order and twice" {
  steps = `
    shore: stock(10)
    "Both ships sail."
    disconnect aurora, borealis
    aurora: issue(1)  aurora: issue(2)  aurora: issue(3)
    deliver aurora#3 to shore  deliver aurora#3 to shore  deliver aurora#1 to shore
    show
    aurora -> shore  aurora -> shore
    `
  expect played(with_story(header, steps)).0 == `
    story "s"
      shore: stock(10)
        makes shore#1, which reaches aurora and borealis
      -- Both ships sail.
      disconnect aurora, borealis
      aurora: issue(1)
        makes aurora#1, which stays at aurora
      aurora: issue(2)
        makes aurora#2, which stays at aurora
      aurora: issue(3)
        makes aurora#3, which stays at aurora
      deliver aurora#3 to shore
        shore holds aurora#3 back, waiting for aurora#1-2
      deliver aurora#3 to shore
        shore gets nothing new
      deliver aurora#1 to shore
        shore applies aurora#1
      show
        at shore (without aurora#2-3)
          towels: 9
        at aurora (up to date)
          towels: 4
        at borealis (without aurora#1-3)
          towels: 10
      aurora -> shore
        shore applies aurora#2-3
      aurora -> shore
        shore gets nothing new
      in the end
        at shore and aurora (up to date)
          towels: 4
        at borealis (without aurora#1-3)
          towels: 10
      result: ok
    `
}

test "a refused operation leaves no trace, and the story goes on after a failed step" {
  steps = "shore: issue(1)  shore: stock(0)  deliver shore#1 to aurora  expect shore: towels < 0"
  expect played(with_story(header, steps)).0 == `
    story "s"
      shore: issue(1)
        refused: not enough towels
      shore: stock(0)
        changes nothing, so there's no update
      deliver shore#1 to aurora
        FAILED: shore#1 hasn't been made
      expect shore: towels < 0
        FAILED: it's false
          towels: 0
      in the end
        at shore, aurora and borealis (up to date)
          towels: 0
      result: 2 steps failed
    `
}

const endless = `
  sites shore, ship
  state { towels: counter }
  operation stock(amount: int) { require amount > 0  towels += amount }
  condition "some are left" { towels >= 0 }
  condition "room for 3" { towels <= 3 }
  condition "room for 1" { towels <= 1 }
  story "s" {
    search 1000 { shore: stock({0, 1, 2}) }
    search 1 { ship: stock(2) }
  }
  `

test "a search that gives up reports the breaches that it has settled, and the next starts afresh" {
  expect played(endless, 100_000).0 == `
    story "s"
      search 1000
        shore and ship stay in contact
        "room for 3" can break:
          shore: stock(2)
          shore: stock(2)
            makes shore#2, which reaches ship
            BROKEN BY THIS OPERATION: "room for 3"
              now it's false
              towels: 4
        "room for 1" can break:
          shore: stock(2)
            makes shore#1, which reaches ship
            BROKEN BY THIS OPERATION: "room for 1"
              now it's false
              towels: 2
        FAILED: too many stories to try
      search 1
        shore and ship stay in contact
        "some are left" has no new breach
        "room for 3" has no new breach
        "room for 1" can break:
          ship: stock(2)
            makes ship#1, which reaches shore
            BROKEN BY THIS OPERATION: "room for 1"
              now it's false
              towels: 2
      in the end
        at shore and ship (up to date)
          towels: 0
      result: 1 step failed; "room for 3" can break; "room for 1" can break
    `
}

test "a search stops once every condition can break, however many calls it may make" {
  (report, _) = played(endless.replace("towels >= 0", "towels < 5"), 100_000)
  expect report.contains(`"some are left" can break`) and not report.contains("FAILED")
}
