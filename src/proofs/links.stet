part of links

proof fn joined_to_itself(cliques: Set<Clique>, a: Site) {
  claim are_joined(cliques, a, a)

  prove Chain { sites: [a] }.joins(cliques, a, a)
}

proof fn a_link_is_a_chain(cliques: Set<Clique>, a: Site, b: Site) {
  require are_linked(cliques, a, b)
  claim are_joined(cliques, a, b)

  prove Chain { sites: [a, b] }.joins(cliques, a, b)
}

proof fn chains_join_up(cliques: Set<Clique>, a: Site, b: Site, c: Site) {
  require are_joined(cliques, a, b), are_joined(cliques, b, c)
  claim are_joined(cliques, a, c)

  prove every first: Chain {
    every second: Chain {
      if first.joins(cliques, a, b) and second.joins(cliques, b, c) { are_joined(cliques, a, c) }
    }
  } by {
    prove Chain { sites: first.sites + second.sites[1..] }.joins(cliques, a, c)
  }
}

proof fn a_link_joins_chains(cliques: Set<Clique>, x: Site, y: Site) {
  require x == y or are_linked(cliques, x, y)
  claim every a: Site {
    every b: Site {
      if are_joined(cliques, a, x) and are_joined(cliques, y, b) { are_joined(cliques, a, b) }
    }
  } by {
    if x != y {
      a_link_is_a_chain(cliques, x, y)
      chains_join_up(cliques, a, x, y)
    }
  }
}

spec fn joins_only_chains(found: graph.UnionFind, cliques: Set<Clique>) -> Bool {
  every a: Site {
    every b: Site {
      if found.smallest_in_set(a) == found.smallest_in_set(b) { are_joined(cliques, a, b) }
    }
  }
}

spec fn is_united(found: graph.UnionFind, clique: [Site]) -> Bool {
  every site in clique {
    found.smallest_in_set(site) == found.smallest_in_set(clique[0])
  }
}

proof fn chains_stay_on_a_network(networks: [Int], cliques: Set<Clique>) {
  require every clique in cliques {
    every a in clique {
      every b in clique { networks.get(a) == networks.get(b) }
    }
  }

  claim every a: Site {
    every b: Site {
      if are_joined(cliques, a, b) { networks.get(a) == networks.get(b) }
    }
  } by {
    prove every chain: Chain {
      if chain.joins(cliques, a, b) { networks.get(a) == networks.get(b) }
    } by {
      prove every at in 0..chain.sites.size { networks.get(chain.sites[at]) == networks.get(a) }
    }
  }
}

proof fn more_links_keep_chains(fewer: Set<Clique>, more: Set<Clique>) {
  require every a: Site {
    every b: Site {
      if are_linked(fewer, a, b) { are_linked(more, a, b) }
    }
  }

  claim every a: Site {
    every b: Site {
      if are_joined(fewer, a, b) { are_joined(more, a, b) }
    }
  }
}

proof fn cliques_are_on_a_network(networks: [Int], cliques: Set<Clique>) {
  require are_among(cliques, networks.size), follows_links(networks, cliques)
  claim every clique in cliques {
    every a in clique {
      every b in clique { networks[a] == networks[b] }
    }
  } by {
    if a != b { a_link_is_a_chain(cliques, a, b) }
  }
}

proof fn networks_merge(
  before: [Int],
  fewer: Set<Clique>,
  sites: Clique,
  after: [Int],
  more: Set<Clique>,
) {
  require are_among(fewer, before.size), follows_links(before, fewer), after.size == before.size
  require every site in sites { site < before.size }
  require every clique: Clique { more.has(clique) == (fewer.has(clique) or clique == sites) }
  require every a in 0..after.size {
    every b in 0..after.size {
      (after[a] == after[b])
        == (before[a] == before[b]
          or (is_reached(before, sites, a) and is_reached(before, sites, b)))
    }
  }

  claim follows_links(after, more)

  cliques_are_on_a_network(before, fewer)
  chains_stay_on_a_network(after, more)
  more_links_keep_chains(fewer, more)
  prove every x in sites {
    every y in sites {
      every a: Site {
        every b: Site {
          if before.get(a) == before.get(x) and before.get(y) == before.get(b) {
            are_joined(more, a, b)
          }
        }
      }
    }
  } by {
    a_link_joins_chains(more, x, y)
  }
}
