// The claims' terms for what can be given back, and into which buckets.

part of pacer

// The tunnel that has the receipt for a flow's last datagram, if that can still be given back.
pub spec fn Pacer.charged_tunnel(self, id: FlowId) -> TunnelId? {
  flow = try @flows.get(id)
  holder = match flow.receipt_at {
    :own_tunnel => @tunnel_of(id)
    :left_on(former) => some(former)
    :nowhere | :stranded(_) => none
  }

  tunnel = try holder
  if @tunnels.get(tunnel)?.receipt?.flow == id { tunnel } else { none }
}

// The size of the datagram that a flow can give back, or 0 if there's none.
pub spec fn Pacer.returnable(self, id: FlowId) -> Int {
  if @flows.get(id)?.receipt_at is some(:stranded(bytes)) { return bytes }
  tunnel = @charged_tunnel(id) else return 0
  @tunnels.get(tunnel)?.receipt?.bytes else 0
}

// True if a flow can give back just what it could before, and to the same tunnel if that's there.
spec fn keeps_datagram(before: Pacer, after: Pacer, flow: FlowId) -> Bool {
  after.returnable(flow) == before.returnable(flow) and match before.charged_tunnel(flow) {
    some(tunnel) if after.has_tunnel(tunnel) => after.charged_tunnel(flow) == tunnel
    else => after.charged_tunnel(flow) is none
  }
}

spec fn Pacer.own_receipt(self, id: FlowId) -> Receipt? {
  flow = try @flows.get(id)
  home = try @tunnel_of(id)
  tunnel = try @tunnels.get(home)
  if flow.receipt_at is :own_tunnel { tunnel.receipt_of(id) } else { none }
}

// The most that giving back would put into each kind of bucket, in millionths of a byte.

pub spec fn Pacer.flow_refund(self, id: FlowId) -> Int { Int(@own_receipt(id)?.own else 0) }

pub spec fn Pacer.peak_refund(self, id: FlowId) -> Int {
  if @peak_of(id) is none { 0 } else { Int(@own_receipt(id)?.peak else 0) }
}

pub spec fn Pacer.tunnel_refund(self, id: TunnelId) -> Int {
  Int(@tunnels.get(id)?.receipt?.tunnel else 0)
}

// What each kind of bucket would hold if its last datagram were given back.

pub spec fn Pacer.flow_uncharged(self, id: FlowId) -> Int {
  config = @flow_config(id) else return 0
  min(@flow_allowance(id) + @flow_refund(id), config.burst * credit_per_byte)
}

pub spec fn Pacer.peak_uncharged(self, id: FlowId) -> Int {
  config = @flow_config(id) else return 0
  min(@peak_allowance(id) + @peak_refund(id), config.burst * credit_per_byte)
}

pub spec fn Pacer.tunnel_uncharged(self, id: TunnelId) -> Int {
  config = @tunnel_config(id) else return 0
  min(@tunnel_allowance(id) + @tunnel_refund(id), config.burst * credit_per_byte)
}

// True if a flow's refund didn't grow, and only time added to what its bucket would hold with it.
spec fn flow_refund_is_paced(before: Pacer, after: Pacer, flow: FlowId) -> Bool {
  if after.flow_refund(flow) > before.flow_refund(flow) { return false }
  rate = before.flow_rate(flow) else return true
  config = before.flow_config(flow) else return true
  held = before.flow_uncharged(flow) + rate * (after.time() - before.time())
  after.flow_uncharged(flow) <= min(held, config.burst * credit_per_byte)
}

// The same, for its peak's bucket.
spec fn peak_refund_is_paced(before: Pacer, after: Pacer, flow: FlowId) -> Bool {
  if after.peak_refund(flow) > before.peak_refund(flow) { return false }
  config = before.flow_config(flow) else return true
  peak = config.peak else return true
  held = before.peak_uncharged(flow) + peak * (after.time() - before.time())
  after.peak_uncharged(flow) <= min(held, config.burst * credit_per_byte)
}

// The same, for a tunnel.
spec fn tunnel_refund_is_paced(before: Pacer, after: Pacer, tunnel: TunnelId) -> Bool {
  if after.tunnel_refund(tunnel) > before.tunnel_refund(tunnel) { return false }
  rate = before.tunnel_rate(tunnel) else return true
  config = before.tunnel_config(tunnel) else return true
  held = before.tunnel_uncharged(tunnel) + rate * (after.time() - before.time())
  after.tunnel_uncharged(tunnel) <= min(held, config.burst * credit_per_byte)
}

// True if a flow that stayed on its tunnel got its refund or kept it, as far as that fits.
spec fn flow_refund_is_kept(before: Pacer, after: Pacer, flow: FlowId) -> Bool {
  if after.tunnel_of(flow) != before.tunnel_of(flow) { return true }
  rate = before.flow_rate(flow) else return true
  was = before.flow_config(flow) else return true
  config = after.flow_config(flow) else return true
  held = before.flow_uncharged(flow) + rate * (after.time() - before.time())
  after.flow_uncharged(flow) >= min(held, min(was.burst, config.burst) * credit_per_byte)
}

// The same, for its peak's bucket if it kept one.
spec fn peak_refund_is_kept(before: Pacer, after: Pacer, flow: FlowId) -> Bool {
  if after.tunnel_of(flow) != before.tunnel_of(flow) or after.peak_of(flow) is none { return true }
  was = before.flow_config(flow) else return true
  peak = was.peak else return true
  config = after.flow_config(flow) else return true
  held = before.peak_uncharged(flow) + peak * (after.time() - before.time())
  after.peak_uncharged(flow) >= min(held, min(was.burst, config.burst) * credit_per_byte)
}

// The same, for a tunnel.
spec fn tunnel_refund_is_kept(before: Pacer, after: Pacer, tunnel: TunnelId) -> Bool {
  rate = before.tunnel_rate(tunnel) else return true
  was = before.tunnel_config(tunnel) else return true
  config = after.tunnel_config(tunnel) else return true
  held = before.tunnel_uncharged(tunnel) + rate * (after.time() - before.time())
  after.tunnel_uncharged(tunnel) >= min(held, min(was.burst, config.burst) * credit_per_byte)
}

// True if a flow can give back just what it could before, into the same buckets.
spec fn keeps_receipt(before: Pacer, after: Pacer, id: FlowId) -> Bool {
  keeps_datagram(before, after, id)
    and after.flow_refund(id) == before.flow_refund(id)
    and after.peak_refund(id) == before.peak_refund(id)
}

// The same, for every flow and tunnel.
spec fn keeps_receipts(before: Pacer, after: Pacer) -> Bool {
  (every id: FlowId { keeps_receipt(before, after, id) })
    and every id: TunnelId { after.tunnel_refund(id) == before.tunnel_refund(id) }
}

// True if a flow can get back just what it was charged for a datagram. That has taken the place of
// its last one and its tunnel's, and of no other.
spec fn flow_has_receipt(
  before: Pacer,
  after: Pacer,
  flow: FlowId,
  bytes: Size,
  is_loan: Bool,
) -> Bool {
  cost = bytes * credit_per_byte
  every id: FlowId {
    if id == flow {
      after.returnable(id) == bytes
        and (bytes == 0 or after.charged_tunnel(id) == after.tunnel_of(id))
        and after.flow_refund(id) == (if is_loan { 0 } else { cost })
        and after.peak_refund(id) == (if after.peak_of(id) is none { 0 } else { cost })
    } else if before.charged_tunnel(id) == after.tunnel_of(flow) {
      after.returnable(id) == 0 and after.flow_refund(id) == 0 and after.peak_refund(id) == 0
    } else {
      keeps_receipt(before, after, id)
    }
  }
}

// True if a flow's tunnel can get back this many bytes, and every other just what it could before.
spec fn tunnel_has_receipt(before: Pacer, after: Pacer, flow: FlowId, bytes: Size) -> Bool {
  every id: TunnelId {
    after.tunnel_refund(id)
      == if after.tunnel_of(flow) == id {
        bytes * credit_per_byte
      } else {
        before.tunnel_refund(id)
      }
  }
}
