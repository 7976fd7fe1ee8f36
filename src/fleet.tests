// Who is in contact, and so which sites an update reaches.
import ./helpers { played }
import ./shape { Field }

fn fleet_of(sites: Size) -> Fleet {
  Fleet(sites, :record(Frozen.of([Field { name: "towels", shape: :counter }])))
}

// Adds one to the counter.
fn Fleet.act(edit self, site: Site) {
  stock = Operation {
    name: "stock",
    parameters: [],
    body: [:adjust([:literal(:int(0))], :literal(:int(1)))],
  }

  _ = @perform(site, "", stock, [], 0)
}

// How many updates each site has applied.
fn Fleet.counts(self) -> List<Int> { @replicas.map(replica => replica.inbox.applied.size) }

fn apart(sites: Size) -> Fleet {
  var fleet = fleet_of(sites)
  for site in 0..sites {
    fleet.disconnect([site])
    fleet.act(site)
  }

  fleet
}

test "an update reaches just the sites that are in contact" {
  var fleet = fleet_of(3)
  fleet.act(0)
  fleet.disconnect([0])
  fleet.act(1)
  expect fleet.counts() == [1, 2, 2] and fleet.links.groups([0, 1]) == [[0], [1, 2]]
}

test "connecting two sites joins their whole networks, and no other" {
  var fleet = apart(5)
  fleet.connect([0, 1])
  fleet.connect([2, 3])
  fleet.connect([3, 1])
  fleet.act(0)
  expect fleet.counts() == [5, 5, 5, 5, 1] and fleet.links.groups([2]) == [[0, 1, 2, 3]]
}

test "an exchange leaves sites apart, and a ship carries others' updates" {
  var fleet = apart(3)
  fleet.exchange([0, 1])
  fleet.act(0)
  fleet.exchange([1, 2])
  expect fleet.counts() == [3, 3, 3]
  expect fleet.replicas[2].inbox.version.counts == [1, 1, 1]
}

test "an update that's waiting is passed on" {
  var fleet = apart(3)
  fleet.act(0)
  fleet.deliver(UpdateId { site: 0, number: 2 }, 1)
  fleet.connect([1, 2])
  fleet.deliver(UpdateId { site: 0, number: 1 }, 2)
  expect fleet.counts() == [2, 4, 4]
  expect not fleet.has_made(UpdateId { site: 0, number: 3 })
}

test "two ships lose contact when the shore that joined them is disconnected" {
  source = `
    sites shore, aurora, borealis
    state { guests: set<text, add wins> }
    operation book(guest: text) {
      require size(guests) < 1 else "the tour is full"
      add guest to guests
    }
    condition "no overbooking" { size(guests) <= 1 }
    story "outage" {
      disconnect all
      connect aurora, shore
      connect borealis, shore
      disconnect shore
      aurora: book("Ann")
      borealis: book("Bo")
      connect all
    }
    `
  expected = `
    story "outage"
      disconnect all
      connect aurora, shore
        shore gets nothing new
        aurora gets nothing new
      connect borealis, shore
        shore and aurora get nothing new
        borealis gets nothing new
      disconnect shore
      aurora: book("Ann")
        makes aurora#1, which stays at aurora
      borealis: book("Bo")
        makes borealis#1, which stays at borealis
      connect all
        shore applies aurora#1 and borealis#1
        aurora applies borealis#1
        borealis applies aurora#1
        BROKEN BY MERGING: "no overbooking"
          it held at aurora and at borealis, but now it's false
          guests: {"Ann", "Bo"}
            was {"Ann"} at aurora
            was {"Bo"} at borealis
          caused by aurora#1 book("Ann") and borealis#1 book("Bo")
      in the end
        at shore, aurora and borealis (up to date)
          guests: {"Ann", "Bo"}
          ! breaks "no overbooking"
      result: "no overbooking" broke by merging
    `
  expect played(source) == (expected, :went_wrong)
}

test "a chain of links breaks in the middle, and an exchange is no link" {
  source = `
    sites shore, aurora, borealis, celeste
    state { towels: counter }
    operation load() { towels += 1 }
    story "a chain breaks in the middle" {
      disconnect all
      connect aurora, borealis
      connect borealis, shore
      connect shore, celeste
      aurora: load()
      exchange aurora, celeste
      disconnect shore
      aurora: load()
      celeste: load()
    }
    `
  expected = `
    story "a chain breaks in the middle"
      disconnect all
      connect aurora, borealis
        aurora gets nothing new
        borealis gets nothing new
      connect borealis, shore
        shore gets nothing new
        aurora and borealis get nothing new
      connect shore, celeste
        shore, aurora and borealis get nothing new
        celeste gets nothing new
      aurora: load()
        makes aurora#1, which reaches shore, borealis and celeste
      exchange aurora, celeste
        shore, aurora, borealis and celeste get nothing new
      disconnect shore
      aurora: load()
        makes aurora#2, which reaches borealis
      celeste: load()
        makes celeste#1, which stays at celeste
      in the end
        at shore (without aurora#2 and celeste#1)
          towels: 1
        at aurora and borealis (without celeste#1)
          towels: 2
        at celeste (without aurora#2)
          towels: 2
      result: ok
    `
  expect played(source) == (expected, :ok)
}

test "the first links stay, but a ship that came back has only its new one" {
  source = `
    sites shore, aurora, borealis, celeste
    state { towels: counter }
    operation load() { towels += 1 }
    story "the first links stay, but a ship that came back has only its new one" {
      disconnect aurora
      connect aurora, shore
      disconnect shore
      aurora: load()
      borealis: load()
      connect shore, aurora, borealis
      disconnect shore
      aurora: load()
    }
    `
  expected = `
    story "the first links stay, but a ship that came back has only its new one"
      disconnect aurora
      connect aurora, shore
        shore, borealis and celeste get nothing new
        aurora gets nothing new
      disconnect shore
      aurora: load()
        makes aurora#1, which stays at aurora
      borealis: load()
        makes borealis#1, which reaches celeste
      connect shore, aurora, borealis
        shore applies aurora#1 and borealis#1
        aurora applies borealis#1
        borealis and celeste apply aurora#1
        merge: towels is 2, since a counter adds up every site's changes
          +1 from aurora#1
          +1 from borealis#1
      disconnect shore
      aurora: load()
        makes aurora#2, which reaches borealis and celeste
      in the end
        at shore (without aurora#2)
          towels: 2
        at aurora, borealis and celeste (up to date)
          towels: 3
      result: ok
    `
  expect played(source) == (expected, :ok)
}
