// The claims' terms for when a datagram may go, and for what being refused may change.

part of pacer

// True if a flow's bucket and its tunnel would both have room for `bytes` at this time, if left
// alone. With a peak, that bucket needs room too, and the tunnel may lend what the flow's own
// lacks.
pub spec fn Pacer.has_room(self, id: FlowId, bytes: Size, time: Int) -> Bool {
  flow = @flows.get(id) else return false
  home = @tunnel_of(id) else return false
  tunnel = @tunnels.get(home) else return false
  own = flow.bucket.level_at(tunnel.meter_for(flow.share), time)
  datagram = Datagram { flow: id, bytes, turn: @turn_of(id, bytes) }
  if bytes == 0 { return true }
  if flow.peak is some(peak) {
    if bytes * credit_per_byte > peak.allowance(time) { return false }
    if bytes * credit_per_byte > own {
      return 0 <= time <= last_tick
        and tunnel.would_lend(peak.place, Request { flow: id, share: flow.share, bytes }, time)
    }
  }

  bytes * credit_per_byte <= own and tunnel.has_room(datagram, time)
}

// True if there's no room for a datagram before `due`, and there is from then on. Only a wait that
// the end of the clock cuts off may be too short.
//
// The first two conditions may look covered by the third. But they also rule out a wait that's over
// already, and they apply at the clock's last instant, when no time is left before `due`.
spec fn Pacer.first_has_room_at(self, id: FlowId, bytes: Size, due: Int) -> Bool {
  not @has_room(id, bytes, @time())
    and not @has_room(id, bytes, due - 1)
    and every later in @time()..=last_tick {
      if later < due {
        not @has_room(id, bytes, later)
      } else {
        @has_room(id, bytes, later) or due == last_tick
      }
    }
}

// True if nothing about a flow has changed, apart from its place among its tunnel's borrowers, and
// its turn if it was late.
spec fn is_untouched(before: Pacer, after: Pacer, id: FlowId) -> Bool {
  was = before.flows.get(id) else return not after.has_flow(id)
  flow = after.flows.get(id) else return false
  identical(flow, Flow { ..was, peak: flow.peak, queued_at: flow.queued_at })
    and (flow.queued_at == was.queued_at or before.is_late(id, after.time()))
    and identical(flow.peak?.meter, was.peak?.meter)
    and identical(flow.peak?.bucket, was.peak?.bucket)
}
