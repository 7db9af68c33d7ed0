// The claims' terms for rates, for what each bucket holds, and for how a call may change that.

part of pacer

// A flow's part of its tunnel's rate, worked out from nothing but what a caller can read.
pub spec fn Pacer.fair_rate(self, flow: FlowId) -> Int {
  home = @tunnel_of(flow) else return 0
  rate.part_of(@tunnel_rate(home) else 0, @share_of(flow), @total_shares(home))
}

pub spec fn Pacer.total_shares(self, tunnel: TunnelId) -> Int {
  @flows_of(tunnel).sum(flow => @share_of(flow))
}

pub spec fn Pacer.share_of(self, flow: FlowId) -> Int { @flow_config(flow)?.share else 0 }

pub spec fn Pacer.peak_of(self, id: FlowId) -> Rate? { @flow_config(id)?.peak }

// What a flow's bucket holds at the pacer's time, in millionths of a byte.
pub spec fn Pacer.flow_allowance(self, id: FlowId) -> Int {
  flow = @flows.get(id) else return 0
  home = @tunnel_of(id) else return 0
  tunnel = @tunnels.get(home) else return 0
  flow.bucket.level_at(tunnel.meter_for(flow.share), @clock)
}

// What a flow's peak bucket holds, or 0 if it has none.
pub spec fn Pacer.peak_allowance(self, id: FlowId) -> Int {
  flow = @flows.get(id) else return 0
  peak = flow.peak else return 0
  peak.allowance(@clock)
}

pub spec fn Pacer.tunnel_allowance(self, id: TunnelId) -> Int {
  tunnel = @tunnels.get(id) else return 0
  tunnel.allowance(@clock)
}

// True if a flow's own bucket holds `bytes`, and so does any peak's.
spec fn Pacer.flow_holds(self, id: FlowId, bytes: Size) -> Bool {
  bytes * credit_per_byte <= @flow_allowance(id)
    and (@peak_of(id) is none or bytes * credit_per_byte <= @peak_allowance(id))
}

// True if what a flow sent in a call, and what it has left, came out of its bucket and its refill.
pub spec fn flow_is_paced(before: Pacer, after: Pacer, flow: FlowId, sent: Int) -> Bool {
  rate = before.flow_rate(flow) else return sent == 0
  config = before.flow_config(flow) else return sent == 0
  held = before.flow_allowance(flow) + rate * (after.time() - before.time())
  sent * credit_per_byte + after.flow_allowance(flow) <= min(held, config.burst * credit_per_byte)
}

// The same, for its peak's bucket if it had one.
pub spec fn peak_is_paced(before: Pacer, after: Pacer, flow: FlowId, sent: Int) -> Bool {
  config = before.flow_config(flow) else return true
  peak = config.peak else return true
  held = before.peak_allowance(flow) + peak * (after.time() - before.time())
  sent * credit_per_byte + after.peak_allowance(flow) <= min(held, config.burst * credit_per_byte)
}

// The same, for all that a tunnel sent.
pub spec fn tunnel_is_paced(before: Pacer, after: Pacer, tunnel: TunnelId, sent: Int) -> Bool {
  rate = before.tunnel_rate(tunnel) else return sent == 0
  config = before.tunnel_config(tunnel) else return sent == 0
  held = before.tunnel_allowance(tunnel) + rate * (after.time() - before.time())
  sent * credit_per_byte + after.tunnel_allowance(tunnel)
    <= min(held, config.burst * credit_per_byte)
}

// True if a flow that stayed on its tunnel sent or kept all of its allowance and its refill, as far
// as those fit in its bucket.
spec fn flow_loses_nothing(before: Pacer, after: Pacer, flow: FlowId, sent: Int) -> Bool {
  if after.tunnel_of(flow) != before.tunnel_of(flow) { return true }
  rate = before.flow_rate(flow) else return true
  was = before.flow_config(flow) else return true
  config = after.flow_config(flow) else return true
  held = before.flow_allowance(flow) + rate * (after.time() - before.time())
  sent * credit_per_byte + after.flow_allowance(flow)
    >= min(held, min(was.burst, config.burst) * credit_per_byte)
}

// The same, for its peak's bucket if it kept one.
spec fn peak_loses_nothing(before: Pacer, after: Pacer, flow: FlowId, sent: Int) -> Bool {
  if after.tunnel_of(flow) != before.tunnel_of(flow) or after.peak_of(flow) is none { return true }
  was = before.flow_config(flow) else return true
  peak = was.peak else return true
  config = after.flow_config(flow) else return true
  held = before.peak_allowance(flow) + peak * (after.time() - before.time())
  sent * credit_per_byte + after.peak_allowance(flow)
    >= min(held, min(was.burst, config.burst) * credit_per_byte)
}

// The same, for a tunnel.
spec fn tunnel_loses_nothing(before: Pacer, after: Pacer, tunnel: TunnelId, sent: Int) -> Bool {
  rate = before.tunnel_rate(tunnel) else return true
  was = before.tunnel_config(tunnel) else return true
  config = after.tunnel_config(tunnel) else return true
  held = before.tunnel_allowance(tunnel) + rate * (after.time() - before.time())
  sent * credit_per_byte + after.tunnel_allowance(tunnel)
    >= min(held, min(was.burst, config.burst) * credit_per_byte)
}

// True if a flow's own bucket was charged just this many bytes, and no other flow's was charged.
spec fn flow_was_charged(before: Pacer, after: Pacer, flow: FlowId, bytes: Int) -> Bool {
  every id: FlowId {
    charge = if id == flow { bytes } else { 0 }
    flow_is_paced(before, after, id, charge) and flow_loses_nothing(before, after, id, charge)
  }
}

// The same, for its peak's bucket if it has one.
spec fn peak_was_charged(before: Pacer, after: Pacer, flow: FlowId, bytes: Int) -> Bool {
  every id: FlowId {
    charge = if id == flow { bytes } else { 0 }
    peak_is_paced(before, after, id, charge) and peak_loses_nothing(before, after, id, charge)
  }
}

// The same, for its tunnel's.
spec fn tunnel_was_charged(before: Pacer, after: Pacer, flow: FlowId, bytes: Int) -> Bool {
  every id: TunnelId {
    charge = if before.tunnel_of(flow) == id { bytes } else { 0 }
    tunnel_is_paced(before, after, id, charge) and tunnel_loses_nothing(before, after, id, charge)
  }
}
