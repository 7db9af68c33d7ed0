// The claims' terms for turns and savings. A tunnel's *last* saving may have lapsed, and a *live*
// one hasn't, as saving.stet says.

part of pacer

// The turn of a flow's next datagram, if it has this many bytes.
pub spec fn Pacer.turn_of(self, id: FlowId, bytes: Size) -> i128 {
  flow = @flows.get(id) else return 0
  home = @tunnel_of(id) else return 0
  tunnel = @tunnels.get(home) else return 0
  turn_for(bytes, flow.queued_at, tunnel.meter_for(flow.share).rate, tunnel.rate())
}

// True if a flow is on this tunnel, and neither's burst is too small for `bytes`.
pub spec fn Pacer.fits(self, flow: FlowId, bytes: Size, tunnel: TunnelId) -> Bool {
  @tunnel_of(flow) == tunnel
    and bytes <= (@flow_config(flow)?.burst else 0)
    and bytes <= (@tunnel_config(tunnel)?.burst else 0)
}

// True if a tunnel last saved up for this datagram, and told its sender this time.
pub spec fn Pacer.last_saving_is_for(
  self,
  id: TunnelId,
  flow: FlowId,
  bytes: Size,
  due: Int,
) -> Bool {
  saving = @tunnels.get(id)?.saving else return false
  saving.datagram.flow == flow and saving.datagram.bytes == bytes and saving.due == due
}

// True if a tunnel is saving up for just what it was, unless that has gone or no longer fits.
pub spec fn keeps_last_saving(before: Pacer, after: Pacer, id: TunnelId) -> Bool {
  was = before.tunnels.get(id) else return true
  tunnel = after.tunnels.get(id) else return true
  tunnel.last_saved_for()
    == if was.saving is some(saving)
        and after.fits(saving.datagram.flow, saving.datagram.bytes, id) {
          was.last_saved_for()
        } else {
          none
        }
}

// True if a flow's tunnel last saved up for it, and that would have lapsed by this time.
spec fn Pacer.is_late(self, id: FlowId, time: Int) -> Bool {
  home = @tunnel_of(id) else return false
  tunnel = @tunnels.get(home) else return false
  tunnel.saving?.datagram.flow == id and not tunnel.saving_is_live(time)
}

// What a tunnel is saving up for at the pacer's time, if anything.
spec fn Pacer.live_saving(self, id: TunnelId) -> Saving? {
  tunnel = try @tunnels.get(id)
  if tunnel.saving_is_live(@clock) { tunnel.saving } else { none }
}

pub spec fn Pacer.live_saving_is_for(self, id: TunnelId, flow: FlowId) -> Bool {
  @live_saving(id)?.datagram.flow == flow
}

// True if a flow's buckets hold `bytes`, and it's the flow that its tunnel is saving up for.
pub spec fn Pacer.needs_only_its_saving(self, id: FlowId, bytes: Size) -> Bool {
  home = @tunnel_of(id) else return false
  @live_saving_is_for(home, id) and @flow_holds(id, bytes)
}

// True if a flow's tunnel is saving up for this datagram, will still be at `time`, and its buckets
// will hold it then.
pub spec fn Pacer.saved_datagram_can_go(self, id: FlowId, bytes: Size, time: Int) -> Bool {
  home = @tunnel_of(id) else return false
  tunnel = @tunnels.get(home) else return false
  flow = @flows.get(id) else return false
  cost = bytes * credit_per_byte
  tunnel.saving_is_ready(Datagram { flow: id, bytes, turn: @turn_of(id, bytes) }, time)
    and cost <= flow.bucket.level_at(tunnel.meter_for(flow.share), time)
    and if flow.peak is some(peak) { cost <= peak.allowance(time) }
}

// True if a flow's tunnel is saving up for this datagram, and `due` is within a burst. Or else it's
// saving up for one that's no later, and `due` is within a burst of that one's.
spec fn Pacer.waits_for_saving(self, id: FlowId, bytes: Size, due: Int) -> Bool {
  home = @tunnel_of(id) else return false
  tunnel = @tunnels.get(home) else return false
  first = @live_saving(home) else return false
  first.datagram.turn <= @turn_of(id, bytes)
    and if first.datagram.flow == id {
      first.datagram.bytes == bytes and first.due == due and tunnel.is_within_burst(@clock, due)
    } else {
      tunnel.is_within_burst(max(@clock, first.due), due)
    }
}

// True if any flow that had let a saving go to waste on this one's tunnel has now lost its turn.
spec fn late_flow_lost_its_turn(before: Pacer, after: Pacer, flow: FlowId) -> Bool {
  every late: FlowId {
    if after.tunnel_of(late) == after.tunnel_of(flow) and before.is_late(late, after.time()) {
      after.flows.get(late)?.queued_at == after.time()
    }
  }
}

// True if what was saved for another flow's datagram will still be there when it's due, unless this
// flow's is on the same tunnel and has an earlier turn.
spec fn keeps_savings_ahead_of(before: Pacer, after: Pacer, flow: FlowId, bytes: Size) -> Bool {
  every other: FlowId {
    every size: Size {
      every due: Int {
        if other != flow
            and after.time() <= due
            and before.saved_datagram_can_go(other, size, due)
            and (after.tunnel_of(other) != after.tunnel_of(flow)
              or before.turn_of(other, size) <= before.turn_of(flow, bytes)) {
          after.saved_datagram_can_go(other, size, due)
            and after.turn_of(other, size) == before.turn_of(other, size)
        }
      }
    }
  }
}
