// Every site's copy, as `show` and the end of a story print it.
import ./findings { Checker }
import ./fleet { Fleet }
import ./merge/change { Site, UpdateId, Version }
import ./program { Program }
import ./report { Report }
import ./view
import ./wording { site_names, update_names }

// Sites are shown together if they have applied the same updates and their data reads the same.
pub fn report_copies(edit report: Report, program: Program, fleet: Fleet, checker: Checker) {
  counts =
    List.filled_by(program.sites.size, site => fleet.replicas[site].inbox.version.count(site))
  made = Version { counts }.ids()
  var copies = Map<(List<UpdateId>, List<Text>), List<Site>>()
  for site, replica in fleet.replicas {
    lacking = made.filter(id => not replica.inbox.version.covers(id))
    copies.get_or_insert((lacking, view.outline(replica.store, program.state)), []).push(site)
  }

  for (lacking, outline), sites in copies {
    progress = if lacking.is_empty() {
      "up to date"
    } else {
      "without {update_names(program, lacking)}"
    }

    report.add(2, "at {site_names(program, sites)} ({progress})")
    for line in outline { report.add(3, line) }
    for case in checker.broken_in(fleet.replicas[sites[0]]) {
      report.add(3, "! breaks {case.name(program.conditions)}")
    }
  }
}
