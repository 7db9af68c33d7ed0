// The call that a gateway makes for each datagram.

part of pacer

// Says whether a datagram of this many bytes may go now, or else when it may. It has to fit in both
// its flow's bucket and its tunnel's, and neither is charged unless the answer is `:send`. A tunnel
// that's short saves up for the datagram whose turn is earliest, and others have to leave it room.
//
// If the flow has a peak, the datagram has to fit in the peak's bucket too. It can then go as a
// loan when the flow's own bucket is short, if the tunnel has it to spare. Borrowers split that by
// their shares.
pub fn Pacer.admit(edit self, flow: FlowId, bytes: Size, now: MonotonicTime) -> Verdict {
  claim (result is :no_such_flow) == not (old self).has_flow(flow)
  claim took_effect_at(old self, self, now)

  claim if @flow_config(flow) is some(own)
      and @tunnel_of(flow) is some(home)
      and @tunnel_config(home) is some(shared) {
    (result is :too_large) == (bytes > own.burst or bytes > shared.burst)
  }

  // It goes as soon as there's room, and being refused costs it nothing.
  claim (result is :send) == (old self).has_room(flow, bytes, @time())
  claim identical(self, Pacer { ..old self, tunnels: @tunnels, flows: @flows, clock: @clock })
  claim result is :send or every id: FlowId { is_untouched(old self, self, id) }

  // No wait is too long. The only one that's too short is one that the end of the clock cuts off.
  claim if result is :wait_until(due) {
    not @has_room(flow, bytes, micros_of(due) - 1)
      and (@has_room(flow, bytes, micros_of(due)) or due == MonotonicTime.distant_future())
  } by {
    // At the clock's last instant, the microsecond before `due` is in the past.
    cases @time() == last_tick
  }

  // Nor is there room at any earlier time, and once there is, it stays.
  claim if result is :wait_until(due) {
    every later in @time()..=last_tick {
      if later < micros_of(due) {
        not @has_room(flow, bytes, later)
      } else {
        @has_room(flow, bytes, later) or due == MonotonicTime.distant_future()
      }
    }
  }

  claim if bytes == 0 and @has_flow(flow) { result is :send }

  // If only its tunnel holds it back, the tunnel saves up for it or for one that's no later.
  claim if result is :wait_until(due) and @flow_holds(flow, bytes) {
    @waits_for_saving(flow, bytes, micros_of(due))
  }

  // Apart from its peak and any saving, nothing keeps a borrower waiting for over three bursts.
  claim if result is :wait_until(due) {
    (old self).is_within_giving_way(flow, bytes, @time(), micros_of(due))
  }

  // A flow that let a saving go to waste is at the back of the queue before the next one starts.
  claim every late: FlowId {
    if result is :wait_until(_)
        and @flow_holds(flow, bytes)
        and @tunnel_of(late) == @tunnel_of(flow)
        and (old self).is_late(late, @time()) {
      @flows.get(late)?.queued_at == @time()
    }
  }

  // What a tunnel saves for a datagram is there when it's due, unless an earlier turn takes it.
  claim if result is :wait_until(due) and @needs_only_its_saving(flow, bytes) {
    @saved_datagram_can_go(flow, bytes, micros_of(due)) or due == MonotonicTime.distant_future()
  }

  claim every other: FlowId {
    every size: Size {
      every due: Int {
        if other != flow
            and @time() <= due
            and (old self).saved_datagram_can_go(other, size, due)
            and (@tunnel_of(other) != @tunnel_of(flow)
              or (old self).turn_of(other, size) <= (old self).turn_of(flow, bytes)) {
          @saved_datagram_can_go(other, size, due)
            and @turn_of(other, size) == (old self).turn_of(other, size)
        }
      }
    }
  }

  // A loan leaves half of the tunnel's burst, takes nothing that's saved, and keeps the flow's
  // turn.
  spec is_loan =
    result is :send and (old self).would_borrow(flow, bytes, max(old @time(), micros_of(now)))
  claim if is_loan and @tunnel_of(flow) is some(home) and @tunnel_config(home) is some(shared) {
    2 * @tunnel_allowance(home) >= shared.burst * credit_per_byte
      and not (old @tunnels).at(home).saving_is_live(@time())
      and @turn_of(flow, bytes) == (old self).turn_of(flow, bytes)
  }

  // What's sent is charged to its tunnel, any peak, and its flow unless it's a loan. Nothing more
  // is.
  spec sent = if result is :send { bytes } else { 0 }
  claim every id: FlowId {
    charge = if id == flow { sent } else { 0 }
    peak_is_paced(old self, self, id, charge) and peak_loses_nothing(old self, self, id, charge)
  }

  claim every id: FlowId {
    charge = if id == flow and not is_loan { sent } else { 0 }
    flow_is_paced(old self, self, id, charge) and flow_loses_nothing(old self, self, id, charge)
  }

  claim every id: TunnelId {
    charge = if (old self).tunnel_of(flow) == id { sent } else { 0 }
    tunnel_is_paced(old self, self, id, charge) and tunnel_loses_nothing(old self, self, id, charge)
  }

  // What's sent takes the place of its flow's last datagram and its tunnel's, and of no other.
  // Just what it was charged can go back.
  claim every id: FlowId {
    if result is :send and id == flow {
      @returnable(id) == bytes
        and (bytes == 0 or @charged_tunnel(id) == @tunnel_of(id))
        and @flow_refund(id) == (if is_loan { 0 } else { bytes * credit_per_byte })
        and @peak_refund(id) == (if @peak_of(id) is none { 0 } else { bytes * credit_per_byte })
    } else if result is :send and (old self).charged_tunnel(id) == @tunnel_of(flow) {
      @returnable(id) == 0 and @flow_refund(id) == 0 and @peak_refund(id) == 0
    } else {
      keeps_datagram(old self, self, id)
        and @flow_refund(id) == (old self).flow_refund(id)
        and @peak_refund(id) == (old self).peak_refund(id)
    }
  }

  claim every id: TunnelId {
    is_charged = result is :send and @tunnel_of(flow) == id
    @tunnel_refund(id)
      == if is_charged { bytes * credit_per_byte } else { (old self).tunnel_refund(id) }
  }

  // Being told to wait doesn't make room, even at the clock's last instant.
  claim result is not :wait_until(_) or not @has_room(flow, bytes, @time())

  @advance(now)
  home = @routes.owner_of(flow) else return :no_such_flow
  edit tunnel = @tunnels.at(home)
  edit sender = @flows.at(flow)
  if bytes > min(sender.bucket.size, tunnel.config.burst) { return :too_large }
  if bytes == 0 {
    tunnel.receipt = none
    sender.receipt_at = :nowhere
    return :send
  }

  meter = tunnel.meter_for(sender.share)
  turn = turn_for(bytes, sender.queued_at, meter.rate, tunnel.rate())
  datagram = Datagram { flow, bytes, turn }
  request = Request { flow, share: sender.share, bytes }
  own_wait = sender.bucket.wait_for(bytes, meter, @clock)
  peak_wait = sender.peak?.wait_for(bytes, @clock) else 0
  var wait = max(own_wait, tunnel.wait_for(datagram, @clock))
  if tunnel.can_lend(bytes) and edit sender.peak is some(peak) {
    if own_wait > 0 {
      wait = min(wait, tunnel.ask_to_borrow(edit peak, request, wait, @clock))
    } else {
      tunnel.keep_place(edit peak, request, wait, @clock)
    }
  }

  wait = max(wait, peak_wait)
  if wait > 0 {
    due = tick_after(@clock, wait)
    if own_wait == 0 and peak_wait == 0 { @save_for(home, flow, bytes, proof_only(due)) }
    return :wait_until(time_of(due))
  }

  tunnel.receipt = sender.receipt_for(flow, bytes, meter, @clock)
  sender.receipt_at = :own_tunnel
  sender.spend(bytes, meter, edit tunnel.line, @clock)
  tunnel.spend(datagram, @clock)
  if tunnel.can_lend(bytes) and edit sender.peak is some(peak) {
    tunnel.expect_back(edit peak, request, @clock)
  }

  :send
}

// Has a tunnel save up for a flow's datagram, unless it's saving for one that's ahead. If its last
// saving went to waste, the flow that it was for loses its turn first.
fn Pacer.save_for(edit self, home: TunnelId, flow: FlowId, bytes: Size, due: ProofOnly<Tick>) {
  proved require @fits(flow, bytes, home)
  proved require @tunnels.at(home)
    .is_due(Datagram { flow, bytes, turn: @turn_of(flow, bytes) }, @clock, due)
  claim @waits_for_saving(flow, bytes, due)
  claim identical(self, Pacer { ..old self, tunnels: @tunnels, flows: @flows })
  claim every id: TunnelId {
    id == home or identical(@tunnels.get(id), (old @tunnels).get(id))
  }

  claim every id: FlowId {
    if (old @flows).get(id) is some(was) and (old @tunnels).at(home).late_flow(@clock) == id {
      identical(@flows.get(id), some(Flow { ..was, queued_at: @clock }))
    } else {
      identical(@flows.get(id), (old @flows).get(id))
    }
  }

  claim @tunnels.has(home)
    and identical(
      @tunnels.at(home),
      (old @tunnels).at(home)
        .after_saving(Datagram { flow, bytes, turn: @turn_of(flow, bytes) }, @clock),
    )

  edit tunnel = @tunnels.at(home)
  if tunnel.late_flow(@clock) is some(late) { @flows.at(late).queued_at = @clock }
  sender = @flows.at(flow)
  turn = turn_for(bytes, sender.queued_at, tunnel.meter_for(sender.share).rate, tunnel.rate())
  tunnel.save_for(Datagram { flow, bytes, turn }, @clock)
}
