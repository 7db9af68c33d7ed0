// The lemmas that pacer.stet's claims need.

part of pacer

// The shares that a tunnel divides its rate by are those of the flows that are on it.
proof fn shares_add_up(pacer: Pacer, id: TunnelId) {
  require pacer.has_tunnel(id)

  spec shares = pacer.tunnels.at(id).shares
  claim pacer.total_shares(id) == shares.entry_list().sum(entry => entry.value)

  sum_by_keys(shares, pacer.flows_of(id))
}

// A map's values have the same sum in whatever order its keys are listed.
proof fn sum_by_keys(shares: SpecMap<FlowId, Share>, flows: [FlowId]) {
  require every j in 0..flows.size {
    every i in 0..j { flows[i] != flows[j] }
  }

  require every flow: FlowId { flows.has(flow) == shares.has(flow) }
  decreases flows.size

  claim flows.sum(flow => shares.get(flow) else 0) == shares.entry_list().sum(entry => entry.value)

  if flows.last() is some(last) {
    rest = flows[..flows.size - 1]
    sum_by_keys(shares.without(last), rest)
  }
}
