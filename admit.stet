// The call that a gateway makes for each datagram. The terms of its claims are defined in terms/.

part of pacer

// Says whether a datagram of this many bytes may go now, or else when it may. It has to fit in both
// its flow's bucket and its tunnel's, and neither is charged unless the answer is `:send`. A tunnel
// that's short saves up for the datagram whose turn is earliest, and others have to leave it room.
//
// If the flow has a peak, the datagram has to fit in the peak's bucket too. It can then go as a
// loan when the flow's own bucket is short, if the tunnel has it to spare. Borrowers split that by
// their shares.
pub fn Pacer.admit(edit self, flow: FlowId, bytes: Size, now: MonotonicTime) -> Verdict {
  // The answer. A datagram goes as soon as there's room, and being refused costs it nothing.
  claim took_effect_at(old self, self, now)
  claim identical(self, Pacer { ..old self, tunnels: @tunnels, flows: @flows, clock: @clock })
  claim (result is :no_such_flow) == not (old self).has_flow(flow)
  claim if @tunnel_of(flow) is some(home) { (result is :too_large) == not @fits(flow, bytes, home) }
  claim (result is :send) == (old self).has_room(flow, bytes, @time())
  claim if bytes == 0 and @has_flow(flow) { result is :send }
  claim if result is :wait_until(due) { @first_has_room_at(flow, bytes, micros_of(due)) }
  claim result is :send or every id: FlowId { is_untouched(old self, self, id) }

  // Savings.
  claim if result is :wait_until(due) and @flow_holds(flow, bytes) {
    @waits_for_saving(flow, bytes, micros_of(due)) and late_flow_lost_its_turn(old self, self, flow)
  }

  claim if result is :wait_until(due) and @needs_only_its_saving(flow, bytes) {
    @saved_datagram_can_go(flow, bytes, micros_of(due)) or due == MonotonicTime.distant_future()
  }

  claim keeps_savings_ahead_of(old self, self, flow, bytes)

  // Loans.
  spec is_loan =
    result is :send and (old self).would_borrow(flow, bytes, max(old @time(), micros_of(now)))
  claim if is_loan { loan_took_only_spare(old self, self, flow, bytes) }
  claim if result is :wait_until(due) {
    (old self).is_within_giving_way(flow, bytes, @time(), micros_of(due))
  }

  // What's sent is charged to its tunnel, any peak, and its flow unless it's a loan.
  spec sent = if result is :send { bytes } else { 0 }
  claim tunnel_was_charged(old self, self, flow, sent)
  claim peak_was_charged(old self, self, flow, sent)
  claim flow_was_charged(old self, self, flow, if is_loan { 0 } else { sent })

  // Just what it was charged can be given back.
  claim if result is :send { flow_has_receipt(old self, self, flow, bytes, is_loan) }
  claim if result is :send { tunnel_has_receipt(old self, self, flow, bytes) }
  claim result is :send or keeps_receipts(old self, self)

  @advance(now)
  home = @routes.owner_of(flow) else return :no_such_flow
  edit tunnel = @tunnels.at(home)
  edit sender = @flows.at(flow)
  if bytes > min(sender.bucket.size, tunnel.config.burst) { return :too_large }

  // An empty datagram costs nothing, but it's then too late to give back the one before.
  if bytes == 0 {
    tunnel.receipt = none
    sender.receipt_at = :nowhere
    return :send
  }

  // It waits for its own bucket and its tunnel's, or for a loan if that's sooner, and for any peak.
  meter = tunnel.meter_for(sender.share)
  turn = turn_for(bytes, sender.queued_at, meter.rate, tunnel.rate())
  datagram = Datagram { flow, bytes, turn }
  request = Request { flow, share: sender.share, bytes }
  own_wait = sender.bucket.wait_for(bytes, meter, @clock)
  peak_wait = sender.peak?.wait_for(bytes, @clock) else 0
  var wait = max(own_wait, tunnel.wait_for(datagram, @clock))
  if edit sender.peak is some(peak) and tunnel.can_lend(bytes) {
    if own_wait > 0 {
      wait = min(wait, tunnel.ask_to_borrow(edit peak, request, wait, @clock))
    } else {
      tunnel.keep_place(edit peak, request, wait, @clock)
    }
  }

  wait = max(wait, peak_wait)
  if wait > 0 {
    due = tick_after(@clock, wait)
    prove @first_has_room_at(flow, bytes, due)
    if own_wait == 0 and peak_wait == 0 { @save_for(home, flow, bytes, proof_only(due)) }
    return :wait_until(time_of(due))
  }

  tunnel.receipt = sender.receipt_for(flow, bytes, meter, @clock)
  sender.receipt_at = :own_tunnel
  sender.spend(bytes, meter, edit tunnel.line, @clock)
  tunnel.spend(datagram, @clock)
  if edit sender.peak is some(peak) and tunnel.can_lend(bytes) {
    tunnel.expect_back(edit peak, request, @clock)
  }

  :send
}

// Has a tunnel save up for a flow's datagram, unless it's saving for one that's ahead. If its last
// saving went to waste, the flow that it was for loses its turn first.
//
// `due` is what the sender is being told. It's only here to prove that the saving has that time.
fn Pacer.save_for(edit self, home: TunnelId, flow: FlowId, bytes: Size, due: ProofOnly<Tick>) {
  proved require @fits(flow, bytes, home) and @flow_holds(flow, bytes)
  proved require @tunnels.at(home)
    .is_due(Datagram { flow, bytes, turn: @turn_of(flow, bytes) }, @clock, due)

  // These are its part of `admit`'s claims, which are too slow to prove there all at once.
  claim @waits_for_saving(flow, bytes, due)
  claim late_flow_lost_its_turn(old self, self, flow)
  claim keeps_savings_ahead_of(old self, self, flow, bytes)
  claim if (old self).first_has_room_at(flow, bytes, due) { @first_has_room_at(flow, bytes, due) }

  // Nothing else changes.
  claim identical(self, Pacer { ..old self, tunnels: @tunnels, flows: @flows })
  claim every id: TunnelId {
    id == home or identical(@tunnels.get(id), (old @tunnels).get(id))
  }

  claim every id: FlowId {
    if (old @flows).get(id) is some(was) and (old @tunnels).at(home).late_flow(@clock) == id {
      identical(@flows.get(id), some(Flow { ..was, queued_at: @clock }))
    } else {
      identical(@flows.get(id), (old @flows).get(id))
    }
  }

  claim @tunnels.has(home)
    and identical(
      @tunnels.at(home),
      (old @tunnels).at(home)
        .after_saving(Datagram { flow, bytes, turn: @turn_of(flow, bytes) }, @clock),
    )

  edit tunnel = @tunnels.at(home)
  if tunnel.late_flow(@clock) is some(late) { @flows.at(late).queued_at = @clock }

  // The late flow may be this one, so the turn that `admit` worked out may be out of date.
  sender = @flows.at(flow)
  turn = turn_for(bytes, sender.queued_at, tunnel.meter_for(sender.share).rate, tunnel.rate())
  tunnel.save_for(Datagram { flow, bytes, turn }, @clock)
}
