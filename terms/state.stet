// The claims' terms for a pacer's time, and for which tunnels and flows it has.

part of pacer

pub spec fn micros_of(time: MonotonicTime) -> Int { (time - MonotonicTime.distant_past()).micros() }

// The pacer's own time, in microseconds.
pub spec fn Pacer.time(self) -> Int { @clock }

// True if a call acted at `now`, or at the pacer's own time if that was later.
spec fn took_effect_at(before: Pacer, after: Pacer, now: MonotonicTime) -> Bool {
  after.time() == max(before.time(), micros_of(now))
}

spec fn only_time_moved(before: Pacer, after: Pacer) -> Bool {
  identical(after, Pacer { ..before, clock: after.clock })
}

pub spec fn Pacer.has_tunnel(self, tunnel: TunnelId) -> Bool { @tunnels.has(tunnel) }

pub spec fn Pacer.has_flow(self, flow: FlowId) -> Bool { @flows.has(flow) }

pub spec fn Pacer.was_removed(self, flow: FlowId) -> Bool {
  @flow_ids.has(flow) and not @flows.has(flow)
}

spec fn same_rate_and_config(before: Pacer, after: Pacer, tunnel: TunnelId) -> Bool {
  after.tunnel_rate(tunnel) == before.tunnel_rate(tunnel)
    and after.tunnel_config(tunnel) == before.tunnel_config(tunnel)
}

spec fn stays_put(before: Pacer, after: Pacer, flow: FlowId) -> Bool {
  after.has_flow(flow) == before.has_flow(flow) and after.tunnel_of(flow) == before.tunnel_of(flow)
}
