import ./shape { Field }

fn fleet_of(sites: Size) -> Fleet {
  Fleet(sites, :record(Frozen.of([Field { name: "towels", shape: :counter }])))
}

// Adds one to the counter.
fn Fleet.act(edit self, site: Site) {
  stock = Operation {
    name: "stock",
    parameters: [],
    body: [:adjust([:literal(:int(0))], :literal(:int(1)))],
  }

  _ = @perform(site, "", stock, [], 0)
}

// How many updates each site has applied.
fn Fleet.counts(self) -> List<Int> { @replicas.map(replica => replica.inbox.applied.size) }

fn apart(sites: Size) -> Fleet {
  var fleet = fleet_of(sites)
  for site in 0..sites {
    fleet.disconnect([site])
    fleet.act(site)
  }

  fleet
}

test "an update reaches just the sites that are in contact" {
  var fleet = fleet_of(3)
  fleet.act(0)
  fleet.disconnect([0])
  fleet.act(1)
  expect fleet.counts() == [1, 2, 2] and fleet.links.groups([0, 1]) == [[0], [1, 2]]
}

test "connecting two sites joins their whole networks, and no other" {
  var fleet = apart(5)
  fleet.connect([0, 1])
  fleet.connect([2, 3])
  fleet.connect([3, 1])
  fleet.act(0)
  expect fleet.counts() == [5, 5, 5, 5, 1] and fleet.links.groups([2]) == [[0, 1, 2, 3]]
}

test "an exchange leaves sites apart, and a ship carries others' updates" {
  var fleet = apart(3)
  fleet.exchange([0, 1])
  fleet.act(0)
  fleet.exchange([1, 2])
  expect fleet.counts() == [3, 3, 3]
  expect fleet.replicas[2].inbox.version.counts == [1, 1, 1]
}

test "an update that's waiting is passed on" {
  var fleet = apart(3)
  fleet.act(0)
  fleet.deliver(UpdateId { site: 0, number: 2 }, 1)
  fleet.connect([1, 2])
  fleet.deliver(UpdateId { site: 0, number: 1 }, 2)
  expect fleet.counts() == [2, 4, 4]
  expect not fleet.has_made(UpdateId { site: 0, number: 3 })
}
