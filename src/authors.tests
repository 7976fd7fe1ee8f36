import ./syntax/parser { parse }

test "an author's copy is the same whether it was kept or has to be rebuilt" {
  program = parse(`
    sites a, b
    state { n: counter }
    operation up() { n += 1 }
    story "s" { deliver a#1 to b  deliver b#1 to a  deliver a#2 to b }
    `)
  var fleet = Fleet(2, program.state), authors = Authors(program.stories[0].steps)
  for time, site in [0, 1, 0, 1] {
    update = try fleet.perform(site, "", program.operations[0], [], time)
    authors.note(program, update.origin.id, fleet.replicas[site])
  }

  expect authors.kept.size == 3
  for id, kept in authors.kept { expect Authors([]).side(program, fleet, id) == kept }
}
