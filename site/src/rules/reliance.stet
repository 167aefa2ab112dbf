// What it means for one machine to rely on another, in the outline's own terms, and the proof that
// a Network's lists of reliants say just that.
import ./network { Network }
import ./ship { Item }

// Whether a chain of up to `links` needs leads from a machine to `support`.
pub spec fn leads_to(items: [Item], at: Size, support: Size, links: Int) -> Bool {
  require at < items.size and support < items.size
  decreases links

  links > 0
    and (items[at].needs(items[support]) or any between in 0..items.size {
      leads_to(items, at, between, links - 1) and items[between].needs(items[support])
    })
}

// Whether a machine needs `support`, directly or through others.
pub spec fn relies_on(items: [Item], at: Size, support: Size) -> Bool {
  any links: Int { leads_to(items, at, support, links) }
}

// No machine that relies on `support` is missed, and none that doesn't is let in.
pub proof fn reliants_are_exact(network: Network, at: Size, support: Size) {
  require at < network.size() and support < network.size()
  claim network.reliants[support].has(at) == relies_on(network.items, at, support)
  claim if network.items[at].needs(network.items[support]) { relies_on(network.items, at, support) }

  prove every links: Int {
    if leads_to(network.items, at, support, links) { network.reliants[support].has(at) }
  } by {
    none_is_missed(network, at, support, links)
  }

  none_is_let_in(network, at, support, network.stop_order.size)
}

proof fn none_is_missed(network: Network, at: Size, support: Size, links: Int) {
  require at < network.size() and support < network.size()
  require leads_to(network.items, at, support, links)
  claim network.reliants[support].has(at)
  decreases links

  prove every between in 0..network.size() {
    if leads_to(network.items, at, between, links - 1) { network.reliants[between].has(at) }
  } by {
    none_is_missed(network, at, between, links - 1)
  }
}

// This is an induction along the order in which the machines stop.
proof fn none_is_let_in(network: Network, at: Size, support: Size, turns: Size) {
  require at < network.size() and support < network.size()
  require turns <= network.stop_order.size and network.stop_order[..turns].has(support)
  claim if network.reliants[support].has(at) { leads_to(network.items, at, support, turns) }
  decreases turns

  prove every between in network.dependents[support] {
    if network.reliants[between].has(at) { leads_to(network.items, at, between, turns - 1) }
  } by {
    none_is_let_in(network, at, between, turns - 1)
  }
}

// No machine relies on itself, since all that rely on one stop before it.
pub proof fn none_relies_on_itself(network: Network) {
  claim every at in 0..network.size() { not network.reliants[at].has(at) }

  order = network.stop_order
  prove every turn in 0..order.size {
    every at in network.reliants[order[turn]] { order[..turn].has(at) }
  }
}
