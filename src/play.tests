import ./helpers { played, with_story }

const header = `
  sites shore, aurora, borealis
  state { towels: counter }
  operation stock(amount: int) { if amount != 0 { towels += amount } }
  operation issue(amount: int) {
    towels -= amount
    require towels >= 0 else "not enough towels"
  }
  `

test "updates arrive late, out of order and twice" {
  steps = `
    shore: stock(10)
    "Both ships sail."
    disconnect aurora, borealis
    aurora: issue(1)  aurora: issue(2)  aurora: issue(3)
    deliver aurora#3 to shore  deliver aurora#3 to shore  deliver aurora#1 to shore
    show
    aurora -> shore  aurora -> shore
    `
  expect played(with_story(header, steps)).0 == `
    story "s"
      shore: stock(10)
        makes shore#1, which reaches aurora and borealis
      -- Both ships sail.
      disconnect aurora, borealis
      aurora: issue(1)
        makes aurora#1, which stays at aurora
      aurora: issue(2)
        makes aurora#2, which stays at aurora
      aurora: issue(3)
        makes aurora#3, which stays at aurora
      deliver aurora#3 to shore
        shore holds aurora#3 back, waiting for aurora#1-2
      deliver aurora#3 to shore
        shore gets nothing new
      deliver aurora#1 to shore
        shore applies aurora#1
      show
        at shore (without aurora#2-3)
          towels: 9
        at aurora (up to date)
          towels: 4
        at borealis (without aurora#1-3)
          towels: 10
      aurora -> shore
        shore applies aurora#2-3
      aurora -> shore
        shore gets nothing new
      in the end
        at shore and aurora (up to date)
          towels: 4
        at borealis (without aurora#1-3)
          towels: 10
      result: ok
    `
}

test "a refused operation leaves no trace, and the story goes on after a failed step" {
  steps = "shore: issue(1)  shore: stock(0)  deliver shore#1 to aurora  expect shore: towels < 0"
  expect played(with_story(header, steps)).0 == `
    story "s"
      shore: issue(1)
        refused: not enough towels
      shore: stock(0)
        changes nothing, so there's no update
      deliver shore#1 to aurora
        FAILED: shore#1 hasn't been made
      expect shore: towels < 0
        FAILED: it's false
          towels: 0
      in the end
        at shore, aurora and borealis (up to date)
          towels: 0
      result: 2 steps failed
    `
}
