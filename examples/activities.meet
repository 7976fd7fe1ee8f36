// A cruise line's activity list, edited ashore and aboard two ships.
sites shore, aurora, borealis

record Activity {
  venue: register<text, keep all>      // if two people move it, someone has to choose
  starts: register<text, latest wins>
  seats: register<int, lowest wins>    // when in doubt, believe the smaller room
  guests: set<text, add wins>          // a booking beats a cancellation that hadn't seen it
}

state {
  activities: map<text, Activity, add wins>
}

operation schedule(name: text, venue: text, starts: text, seats: int) {
  require name not in activities else "it's already on the list"
  activities[name].venue = venue
  activities[name].starts = starts
  activities[name].seats = seats
}

operation move(name: text, venue: text, starts: text) {
  require name in activities else "there's no such activity"
  activities[name].venue = venue
  activities[name].starts = starts
}

operation call_off(name: text) {
  remove name from activities
}

operation book(name: text, guest: text) {
  require name in activities else "there's no such activity"
  require size(activities[name].guests) < activities[name].seats else "it's full"
  add guest to activities[name].guests
}

condition "no overbooking" {
  all(name in activities: size(activities[name].guests) <= activities[name].seats)
}

condition "one venue each" {
  all(name in activities: size(activities[name].venue) == 1)
}

setup {
  shore: schedule("Yoga", "Sun deck", "07:00", 2)
  shore: book("Yoga", "Ann")
  disconnect aurora
}

story "the last seat is sold twice" {
  aurora: book("Yoga", "Bo")
  aurora: book("Yoga", "Cy")
  shore: book("Yoga", "Di")
  connect aurora, shore
}

story "two people move the class" {
  shore: move("Yoga", "Spa", "08:00")
  aurora: move("Yoga", "Gym", "09:00")
  connect aurora, shore
  "Shore has now seen both venues, so its next edit replaces both."
  shore: move("Yoga", "Gym", "09:00")
  expect aurora: activities["Yoga"].venue == "Gym"
}

story "a class that was called off comes back" {
  shore: call_off("Yoga")
  aurora: book("Yoga", "Bo")
  connect aurora, shore
}

story "what else could go wrong" {
  search 3 {
    shore: call_off("Yoga")
    all: book("Yoga", {"Bo", "Cy"})
  }
}
