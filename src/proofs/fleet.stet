part of fleet

// Every removal that a site has applied has the bias that its type declares, and not the other.
proof fn removals_follow_the_types(fleet: Fleet, site: Site) {
  require site < fleet.replicas.size
  claim every change in fleet.replicas[site].store.applied {
    if change.action is :remove(bias) {
      fleet.state.declares(change.place, bias)
        and fleet.state.declares(change.place, :remove_wins) == (bias is :remove_wins)
    }
  } by {
    shape.one_bias_each(fleet.state, change.place)
  }
}
