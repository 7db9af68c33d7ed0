// The claims' terms for loans.

part of pacer

// True if a datagram that went at this time would be a loan: its flow has a peak, and its own
// bucket wouldn't hold it.
pub spec fn Pacer.would_borrow(self, id: FlowId, bytes: Size, time: Int) -> Bool {
  flow = @flows.get(id) else return false
  home = @tunnel_of(id) else return false
  tunnel = @tunnels.get(home) else return false
  flow.peak is not none
    and bytes * credit_per_byte > flow.bucket.level_at(tunnel.meter_for(flow.share), time)
}

// True if a loan left half of the tunnel's burst, didn't go during a saving, and kept its flow's
// turn.
spec fn loan_took_only_spare(before: Pacer, after: Pacer, flow: FlowId, bytes: Size) -> Bool {
  home = after.tunnel_of(flow) else return false
  config = after.tunnel_config(home) else return false
  was = before.tunnels.get(home) else return false
  2 * after.tunnel_allowance(home) >= config.burst * credit_per_byte
    and not was.saving_is_live(after.time())
    and after.turn_of(flow, bytes) == before.turn_of(flow, bytes)
}

// True if a wait is within the limit on giving way, or isn't a borrower's, or its peak needs it.
spec fn Pacer.is_within_giving_way(self, id: FlowId, bytes: Size, now: Int, due: Int) -> Bool {
  home = @tunnel_of(id) else return false
  tunnel = @tunnels.get(home) else return false
  flow = @flows.get(id) else return false
  peak = flow.peak else return true
  2 * bytes > tunnel.config.burst
    or peak.allowance(due - 1) < bytes * credit_per_byte
    or tunnel.is_within_giving_way(now, due)
}
