import ./value { Key }

// Makes one update at a site, and applies it there.
fn Replica.perform(edit self, site: Site, actions: [Action]) -> Frozen<Update> {
  var draft = @draft(site, 0, "")
  for action in actions { draft.make([Key { text: "room" }], action) }
  update = Frozen.of(draft.update)
  @receive(update)
  expect @store.standing == draft.store.standing
  update
}

fn Replica.actions(self) -> List<Action> { @store.standing.map(change => change.action) }

test "a later change in one update replaces an earlier one" {
  var replica = Replica.new()
  _ = replica.perform(0, [:write(:int(1)), :remove(:remove_wins), :write(:int(2)), :write(:int(3))])
  expect replica.actions() == [:write(:int(3))]
}

test "any order of arrival, with any repeats, ends in the same data" (arrivals: List<u8>) {
  var shore = Replica.new(), ship = Replica.new()
  first = shore.perform(0, [:write(:int(1))])
  ship.receive(first)
  updates = [
    first,
    ship.perform(1, [:write(:int(2))]),
    shore.perform(0, [:remove(:add_wins)]),
    shore.perform(0, [:write(:int(3))]),
  ]

  var late = Replica.new()
  for arrival in arrivals { late.receive(updates[arrival % 4]) }
  for update in updates { late.receive(update) }
  expect late.actions() == [:write(:int(3)), :write(:int(2))]
}
