fn update_after(site: Site, seen: [Size]) -> Frozen<Update> {
  id = UpdateId { site, number: seen[site] + 1 }
  origin = Origin { id, seen: Version { counts: seen }, time: 0, call: "" }
  Frozen.of(Update { origin: Frozen.of(origin), changes: [] })
}

test "an update waits for all that its author had seen" {
  first = update_after(0, [0, 0])
  reply = update_after(1, [1, 0])
  last = update_after(0, [1, 1])
  var inbox = Inbox.new()
  inbox.receive(last)
  inbox.receive(first)
  expect inbox.applied == [first] and inbox.waiting == [last]
  inbox.receive(reply)
  expect inbox.applied == [first, reply, last] and inbox.waiting.is_empty()
}

test "a repeat is dropped, whether the update is waiting or applied" {
  first = update_after(0, [0])
  second = update_after(0, [1])
  var inbox = Inbox.new()
  for update in [second, second, first, first, second] { inbox.receive(update) }
  expect inbox.applied == [first, second] and inbox.waiting.is_empty()
}

test "updates made apart don't wait for each other" {
  var inbox = Inbox.new()
  inbox.receive(update_after(2, [0, 0, 0]))
  inbox.receive(update_after(0, [0, 0, 0]))
  expect inbox.version.counts == [1, 0, 1]
}
