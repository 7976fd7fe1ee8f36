// Which sites are linked, and so which are in contact. A network is a site with all that it's in
// contact with.
part proofs/links

import graph
import ./merge/change { Site, every_site }

// Sites that are each linked to all the others. Keeping these, and not pairs, means that a large
// fleet doesn't take the square of its size.
pub type Clique = List<Site>

pub type Links { pub readonly cliques: Set<Clique>, pub readonly networks: List<Int> }
  claim are_among(@cliques, @networks.size)
  // Two sites are on the same network just if a chain of links joins them.
  claim follows_links(@networks, @cliques)

pub spec fn are_among(cliques: Set<Clique>, sites: Int) -> Bool {
  every clique in cliques {
    every site in clique { site < sites }
  }
}

pub spec fn follows_links(networks: [Int], cliques: Set<Clique>) -> Bool {
  every a: Site {
    every b: Site {
      if a < networks.size and b < networks.size {
        (networks[a] == networks[b]) == are_joined(cliques, a, b)
      }
    }
  }
}

pub spec fn are_linked(cliques: Set<Clique>, a: Site, b: Site) -> Bool {
  a != b and any clique in cliques { clique.has(a) and clique.has(b) }
}

pub spec data Chain { sites: List<Site> }

pub spec fn Chain.joins(self, cliques: Set<Clique>, a: Site, b: Site) -> Bool {
  @sites.size > 0
    and @sites[0] == a
    and @sites[@sites.size - 1] == b
    and every at in 1..@sites.size { are_linked(cliques, @sites[at - 1], @sites[at]) }
}

pub spec fn are_joined(cliques: Set<Clique>, a: Site, b: Site) -> Bool {
  any chain: Chain { chain.joins(cliques, a, b) }
}

// `other` is in contact with one of these sites.
pub spec fn is_reached(networks: [Int], sites: [Site], other: Int) -> Bool {
  0 <= other < networks.size
    and any site in sites { site < networks.size and networks[site] == networks[other] }
}

pub fn reaches(networks: [Int], sites: [Site], other: Site) -> Bool {
  claim result == is_reached(networks, sites, other)

  sites.any(site => networks[site] == networks[other])
}

// Every site is linked to every other.
pub spec fn Links.is_complete(self) -> Bool {
  every a: Site {
    every b: Site {
      are_linked(@cliques, a, b) == (a != b and a < @networks.size and b < @networks.size)
    }
  }
}

pub fn Links.new(sites: Size) -> Links {
  claim result.networks.size == sites
  claim result.is_complete()
  claim every site in 0..sites { result.networks[site] == result.networks[0] }

  cliques = Set.of([every_site(sites)])
  networks = networks_of(sites, cliques)
  proof cliques_are_on_a_network(networks, cliques)
  Links { cliques, networks }
}

// The networks that these sites are on, each as a list of all its sites.
pub fn Links.groups(self, sites: [Site]) -> List<List<Site>> {
  claim every group in result {
    group.size > 0 and every site in group {
      is_reached(@networks, sites, site) and @networks.get(site) == @networks.get(group[0])
    }
  }

  claim every site in 0..@networks.size {
    if is_reached(@networks, sites, site) {
      any group in result { group.has(site) }
    }
  }

  reached = every_site(@networks.size).filter(site => reaches(@networks, sites, site))
  prove every site in reached { is_reached(@networks, sites, site) }

  groups = reached.group_by(site => @networks[site])
  prove every site in reached {
    groups.get(@networks[site]) is some(group) and group.has(site) and groups.values().has(group)
  }

  groups.values()
}

// These sites are now linked to each other, and no other link was made or lost.
pub spec fn has_linked(after: Links, before: Links, sites: [Site]) -> Bool {
  every a: Site {
    every b: Site {
      are_linked(after.cliques, a, b)
        == (are_linked(before.cliques, a, b) or (a != b and sites.has(a) and sites.has(b)))
    }
  }
}

pub fn Links.connect(edit self, sites: [Site]) {
  claim has_linked(self, old self, sites)

  spec before = self
  met = sites.map(site => @networks[site])
  @networks = @networks.map(network => if met.has(network) { met[0] } else { network })
  @cliques.add(copy sites)
  proof networks_merge(before.networks, before.cliques, sites, @networks, @cliques)
}

// These sites have lost all their links, and no other link was made or lost.
pub spec fn has_unlinked(after: Links, before: Links, sites: [Site]) -> Bool {
  every a: Site {
    every b: Site {
      are_linked(after.cliques, a, b)
        == (are_linked(before.cliques, a, b) and not sites.has(a) and not sites.has(b))
    }
  }
}

pub fn Links.disconnect(edit self, sites: [Site]) {
  claim has_unlinked(self, old self, sites)

  gone = Set.of(sites)
  rest = @cliques.keys().map(clique => clique.filter(site => not gone.has(site)))
  @cliques = Set.of(rest.filter(clique => clique.size > 1))
  @networks = networks_of(@networks.size, @cliques)
}

fn networks_of(sites: Size, cliques: Set<Clique>) -> List<Int> {
  proved require are_among(cliques, sites)
  claim result.size == sites and follows_links(result, cliques)

  var found = graph.UnionFind.new()
  all = cliques.keys()
  prove every a: Site { are_joined(cliques, a, a) } by { joined_to_itself(cliques, a) }
  for done, clique in all {
    invariant joins_only_chains(found, cliques)
    invariant every other in all[..done] { is_united(found, other) }

    for at, site in clique {
      invariant joins_only_chains(found, cliques)
      invariant every other in clique[..at] {
        found.smallest_in_set(other) == found.smallest_in_set(clique[0])
      }

      proof a_link_joins_chains(cliques, clique[0], site)
      proof a_link_joins_chains(cliques, site, clique[0])
      _ = found.union(clique[0], site)
    }
  }

  networks = found.labels(sites).map(network => Int(network))
  proof chains_stay_on_a_network(networks, cliques)
  networks
}
