// Paces datagrams from flows that share a tunnel.
//
// A Pacer never reads a clock or waits. Its caller passes in the time, and does the sending. A time
// that's earlier than one the pacer has already acted on counts as that later one.

pub module

must be proved
must only panic explicitly

// The claims are written in the terms of these parts, which are never compiled.
part terms/state, terms/allowances, terms/waits, terms/savings, terms/loans, terms/receipts
part terms/former_names, proofs/pacer

import idmap { Groups, Id, IdMap }
import ./bucket { Bucket, Tick, credit_for, credit_per_byte, last_tick, tick_after }
import ./config
import ./flow { peak_for }
import ./saving { Datagram, Saving, turn_for }
import ./issued { IssuedIds }
import ./line { Place, Request }
import ./rate
import ./receipt { Receipt }
import ./tunnel

pub type Rate = config.Rate
pub type Burst = config.Burst
pub type TunnelConfig = config.TunnelConfig
pub type Share = config.Share
pub type FlowConfig = config.FlowConfig
pub type ConfigError = config.ConfigError
pub type PeakError = config.PeakError
pub type Report = rate.Report

// Only the Pacer can see inside a Tunnel or a Flow. Callers refer to them by id.
pub type Tunnel = tunnel.Tunnel
pub type Flow = flow.Flow

// An id only means something to the Pacer that gave it out, which never gives it out again.
pub type TunnelId = Id<Tunnel>
pub type FlowId = Id<Flow>

// The answer to whether a datagram may go.
pub type Verdict =
  // Send it now. It has been charged to its tunnel, any peak, and its flow unless it's a loan.
  | send
  // Ask again at this time. Other calls meanwhile can change the answer.
  | wait_until(MonotonicTime)
  // It's larger than its flow's burst or its tunnel's, so waiting wouldn't help.
  | too_large
  // Its flow has been removed.
  | no_such_flow

// The id's tunnel or flow has been removed. A call that fails with this changes nothing.
pub type NotFound = no_such_tunnel | no_such_flow

NotFound is Shown {
  fn text(self) -> Text {
    match self {
      :no_such_tunnel => "no such tunnel"
      :no_such_flow => "no such flow"
    }
  }
}

pub type Pacer {
  tunnels: IdMap<Tunnel> = IdMap.new(),
  flows: IdMap<Flow> = IdMap.new(),
  routes: Groups<Tunnel, Flow> = Groups.new(),
  flow_ids: IssuedIds<Flow> = IssuedIds.new(),
  clock: Tick = 0,
}
  claim @routes.joins(@tunnels, @flows)
  claim every id: FlowId {
    if @flows.has(id) { @flow_ids.has(id) }
  }

  // Each flow has a lane on its tunnel, and no bucket is overdrawn.
  claim every id: TunnelId {
    if @tunnels.get(id) is some(tunnel) { tunnel.is_valid_at(@clock) }
  }
  claim every id: FlowId {
    if @flows.get(id) is some(flow) {
      @routes.owner_of(id) is some(home)
        and @tunnels.get(home) is some(tunnel)
        and tunnel.shares.get(id) == flow.share
        and flow.bucket.is_valid_at(tunnel.meter_for(flow.share), @clock)
    }
  }
  claim every id: FlowId {
    if @flows.get(id) is some(flow) and flow.peak is some(peak) {
      peak.is_valid_at(@clock) and peak.bucket.size == flow.bucket.size
    }
  }

  // Nothing is saved for a datagram that's too large for its flow.
  claim every id: TunnelId {
    if @tunnels.get(id)?.saving is some(saving) and @flows.get(saving.datagram.flow) is some(flow) {
      saving.datagram.bytes <= flow.bucket.size
    }
  }

  // A tunnel keeps no part of its rate for a flow that has gone.
  claim every id: TunnelId {
    every flow: FlowId {
      if @tunnels.get(id) is some(tunnel) and tunnel.shares.has(flow) {
        @routes.owner_of(flow) == id
      }
    }
  }

  // Nothing else changes a tunnel's rate or its settings.
  claim every pub method except [report, configure_tunnel] {
    every tunnel: TunnelId {
      if (old self).has_tunnel(tunnel) and @has_tunnel(tunnel) {
        same_rate_and_config(old self, self, tunnel)
      }
    }
  }

  // Nothing else changes a flow's settings.
  claim every pub method except [configure_flow] {
    every flow: FlowId {
      if (old self).has_flow(flow) and @has_flow(flow) {
        @flow_config(flow) == (old self).flow_config(flow)
      }
    }
  }

  // Only time adds to an allowance. `admit` and `give_back` have their own forms of this.
  claim every pub method except [admit, give_back] {
    (every flow: FlowId { flow_is_paced(old self, self, flow, 0) })
      and every tunnel: TunnelId { tunnel_is_paced(old self, self, tunnel, 0) }
  }

  // No allowance is lost either, unless a flow moves or a bucket shrinks.
  claim every pub method except [admit] {
    (every flow: FlowId { flow_loses_nothing(old self, self, flow, 0) })
      and every tunnel: TunnelId { tunnel_loses_nothing(old self, self, tunnel, 0) }
  }

  // Both of those hold for a peak's bucket too.
  claim every pub method except [admit, give_back] {
    every flow: FlowId {
      peak_is_paced(old self, self, flow, 0) and peak_loses_nothing(old self, self, flow, 0)
    }
  }

  // Nothing else changes which datagram can be given back, or to which tunnel.
  claim every pub method except [admit, give_back] {
    every flow: FlowId {
      if @has_flow(flow) { keeps_datagram(old self, self, flow) }
    }
  }

  // What would go back never grows, and never beats what an uncharged bucket would hold.
  claim every pub method except [admit] {
    (every flow: FlowId { flow_refund_is_paced(old self, self, flow) })
      and (every flow: FlowId { peak_refund_is_paced(old self, self, flow) })
      and every tunnel: TunnelId { tunnel_refund_is_paced(old self, self, tunnel) }
  }

  // Nor is any of it lost, unless a flow moves or a bucket shrinks.
  claim every pub method except [admit] {
    (every flow: FlowId { flow_refund_is_kept(old self, self, flow) })
      and (every flow: FlowId { peak_refund_is_kept(old self, self, flow) })
      and every tunnel: TunnelId { tunnel_refund_is_kept(old self, self, tunnel) }
  }

  // Nothing else starts a saving or moves its time, or ends one whose datagram could still go.
  claim every pub method except [admit] {
    every tunnel: TunnelId { keeps_last_saving(old self, self, tunnel) }
  }

  // Nothing else brings a flow into being.
  claim every pub method except [add_flow] {
    every flow: FlowId {
      if @has_flow(flow) { (old self).has_flow(flow) }
    }
  }

  // No call brings back a flow that has been removed, whether by this call or an earlier one.
  claim every pub method {
    every flow: FlowId {
      if (old self).was_removed(flow) or ((old self).has_flow(flow) and not @has_flow(flow)) {
        @was_removed(flow)
      }
    }
  }

  // Nothing else moves a flow or removes one.
  claim every pub method except [move_flow, remove_flow, remove_tunnel] {
    every flow: FlowId {
      if (old self).has_flow(flow) { stays_put(old self, self, flow) }
    }
  }

  // Nothing else adds a tunnel or removes one.
  claim every pub method except [add_tunnel, remove_tunnel] {
    every tunnel: TunnelId { @has_tunnel(tunnel) == (old self).has_tunnel(tunnel) }
  }

pub fn Pacer.new() -> Pacer { Pacer {} }

// Adds a tunnel, which starts at its ceiling with a full bucket.
pub fn Pacer.add_tunnel(edit self, config: TunnelConfig) -> TunnelId {
  claim @tunnel_config(result) == config and @tunnel_rate(result) == config.ceiling
  claim @tunnel_allowance(result) == config.burst * credit_per_byte
  claim every tunnel: TunnelId {
    (old self).has_tunnel(tunnel) == (@has_tunnel(tunnel) and tunnel != result)
  }

  @tunnels.add(Tunnel(config, @clock))
}

// Changes a tunnel's settings. It keeps its rate and its allowance, as far as the new ones permit.
// If it's saving up for a datagram that no longer fits, that flow loses its turn.
pub fn Pacer.configure_tunnel(edit self, tunnel: TunnelId, config: TunnelConfig, now: MonotonicTime)
    fails NotFound {
  claim succeeds == (old self).has_tunnel(tunnel)
  claim if succeeds { took_effect_at(old self, self, now) } else { identical(self, old self) }
  claim if succeeds { @tunnel_config(tunnel) == config }
  claim if (old self).tunnel_config(tunnel) == config { only_time_moved(old self, self) }
  claim if (old self).tunnel_rate(tunnel) is some(before) {
    @tunnel_rate(tunnel) == max(min(before, config.ceiling), config.floor)
  }

  // New settings never undo a loss. Only a floor that's above the rate can speed a tunnel up.
  claim if (old self).tunnel_rate(tunnel) is some(before) and @tunnel_rate(tunnel) is some(after) {
    after <= before or after == config.floor
  }

  claim every other: TunnelId {
    other == tunnel or same_rate_and_config(old self, self, other)
  }

  if not @tunnels.has(tunnel) { fail :no_such_tunnel }
  @advance(now)

  edit changed = @tunnels.at(tunnel)
  if config == changed.config { return }
  if changed.saving?.datagram.flow is some(flow) {
    changed.end_saving_if_too_large(flow, edit @flows.at(flow), config.burst, @clock)
  }

  changed.configure(config, @clock)
}

// Removes a tunnel and all of its flows, and returns those flows.
pub fn Pacer.remove_tunnel(edit self, tunnel: TunnelId) -> List<FlowId> fails NotFound {
  claim succeeds == (old self).has_tunnel(tunnel)
  claim if fails { identical(self, old self) }
  claim every other: TunnelId {
    @has_tunnel(other) == ((old self).has_tunnel(other) and other != tunnel)
  }

  claim every flow: FlowId {
    if (old self).tunnel_of(flow) == tunnel {
      not @has_flow(flow)
    } else {
      stays_put(old self, self, flow)
    }
  }

  claim if succeeds { result == (old self).flows_of(tunnel) }

  if not @tunnels.has(tunnel) { fail :no_such_tunnel }

  // A flow that has moved away may still give back the last datagram that was admitted here.
  if @tunnels.at(tunnel).receipt is some(receipt)
      and edit @flows.get(receipt.flow) is some(sender)
      and sender.receipt_at == :left_on(tunnel) {
    sender.receipt_at = :stranded(receipt.bytes)
  }

  spec flows = @flows
  removed = @routes.remove_owner(tunnel)
  for index, flow in removed {
    invariant every id: FlowId {
      identical(@flows.get(id), if removed[..index].has(id) { none } else { flows.get(id) })
    }

    _ = @flows.remove(flow)
  }

  _ = @tunnels.remove(tunnel)
  removed
}

// Applies a report from a tunnel's far end. Loss halves the rate, and a clean report adds a step.
pub fn Pacer.report(edit self, tunnel: TunnelId, report: Report, now: MonotonicTime)
    fails NotFound {
  claim succeeds == (old self).has_tunnel(tunnel)
  claim if succeeds { took_effect_at(old self, self, now) } else { identical(self, old self) }
  claim @tunnel_config(tunnel) == (old self).tunnel_config(tunnel)
  claim if (old self).tunnel_rate(tunnel) is some(before)
      and @tunnel_config(tunnel) is some(config) {
    match report {
      :loss => @tunnel_rate(tunnel) == max(before / 2, config.floor)
      :clean => @tunnel_rate(tunnel) == min(before + config.step, config.ceiling)
    }
  }

  claim every other: TunnelId {
    other == tunnel or same_rate_and_config(old self, self, other)
  }

  if not @tunnels.has(tunnel) { fail :no_such_tunnel }
  @advance(now)
  @tunnels.at(tunnel).report(report, @clock)
}

// Adds a flow to a tunnel. Its bucket starts full, and so does its peak's.
pub fn Pacer.add_flow(edit self, tunnel: TunnelId, config: FlowConfig, now: MonotonicTime) -> FlowId
    fails NotFound {
  claim succeeds == (old self).has_tunnel(tunnel)
  claim if succeeds { took_effect_at(old self, self, now) } else { identical(self, old self) }
  claim if succeeds {
    @tunnel_of(result) == tunnel
      and @flow_config(result) == config
      and @flow_allowance(result) == config.burst * credit_per_byte
      and (config.peak is none or @peak_allowance(result) == config.burst * credit_per_byte)
  }

  claim if succeeds {
    not (old self).has_flow(result) and not (old self).was_removed(result)
  }

  claim every flow: FlowId {
    @has_flow(flow) == ((old self).has_flow(flow) or (succeeds and flow == result))
  }

  if not @tunnels.has(tunnel) { fail :no_such_tunnel }
  @advance(now)

  flow = @flows.add_by(id => {
    @tunnels.at(tunnel).join(id, config.share, @clock)
    reading = @tunnels.at(tunnel).meter_for(config.share).reading(@clock)
    Flow {
      share: config.share,
      bucket: Bucket.full(config.burst, reading),
      queued_at: @clock,
      peak: peak_for(config, credit_for(config.burst), Place(), @clock),
    }
  })

  @flow_ids.add(flow)
  @routes.put(tunnel, flow)
  flow
}

// Changes a flow's settings. It keeps as much of its allowance as fits in its new bucket, and
// the same goes for its peak's. A peak that's new starts with what the flow's own bucket holds.
// It loses its turn if its tunnel is saving up for a datagram that no longer fits.
pub fn Pacer.configure_flow(edit self, flow: FlowId, config: FlowConfig, now: MonotonicTime)
    fails NotFound {
  claim succeeds == (old self).has_flow(flow)
  claim if succeeds { took_effect_at(old self, self, now) } else { identical(self, old self) }
  claim if succeeds { @flow_config(flow) == config }
  claim if (old self).flow_config(flow) == config { only_time_moved(old self, self) }
  claim if (old self).peak_of(flow) is none and @peak_of(flow) is not none {
    @peak_allowance(flow) == @flow_allowance(flow)
  }

  claim every other: FlowId {
    other == flow or @flow_config(other) == (old self).flow_config(other)
  }

  home = @tunnel_of(flow) else fail :no_such_flow
  @advance(now)

  edit tunnel = @tunnels.at(home)
  edit changed = @flows.at(flow)
  if config == changed.config() { return }
  meter = tunnel.meter_for(changed.share)
  level = changed.bucket.level(meter.reading(@clock))
  changed.trim(flow, edit tunnel.receipt, meter, @clock)
  changed.leave_line(edit tunnel.line)
  tunnel.end_saving_if_too_large(flow, edit changed, config.burst, @clock)
  tunnel.change_share(flow, changed.share, config.share, @clock)
  reading = tunnel.meter_for(config.share).reading(@clock)
  changed.share = config.share
  changed.bucket = Bucket(config.burst, level, reading)
  changed.peak = match changed.peak {
    some(peak) => peak_for(config, peak.level(@clock), peak.place, @clock)
    none => peak_for(config, level, Place(), @clock)
  }
}

// Moves a flow to another tunnel, where it keeps its id and its settings, and starts with empty
// buckets. If it's on that tunnel already, nothing changes.
pub fn Pacer.move_flow(edit self, flow: FlowId, to: TunnelId, now: MonotonicTime) fails NotFound {
  claim succeeds == ((old self).has_flow(flow) and (old self).has_tunnel(to))
  claim if succeeds { @tunnel_of(flow) == to }
  claim if succeeds and (old self).tunnel_of(flow) != to {
    @flow_allowance(flow) == 0
      and @peak_allowance(flow) == 0
      and @flow_refund(flow) == 0
      and @peak_refund(flow) == 0
      and took_effect_at(old self, self, now)
  } else {
    identical(self, old self)
  }

  claim every other: FlowId { other == flow or stays_put(old self, self, other) }

  from = @tunnel_of(flow) else fail :no_such_flow
  if not @tunnels.has(to) { fail :no_such_tunnel }
  if from == to { return }
  @advance(now)

  edit moved = @flows.at(flow)
  moved.leave_line(edit @tunnels.at(from).line)
  @tunnels.at(from).leave(flow, moved.share, @clock)
  @tunnels.at(to).join(flow, moved.share, @clock)
  reading = @tunnels.at(to).meter_for(moved.share).reading(@clock)
  moved.bucket = Bucket(moved.bucket.size, 0, reading)
  moved.queued_at = @clock
  if moved.receipt_at is :own_tunnel { moved.receipt_at = :left_on(from) }
  moved.peak = peak_for(moved.config(), 0, Place(), @clock)
  @routes.put(to, flow)
}

// Removes a flow for good. Its part of the rate goes to the other flows on its tunnel.
pub fn Pacer.remove_flow(edit self, flow: FlowId, now: MonotonicTime) fails NotFound {
  claim succeeds == (old self).has_flow(flow)
  claim if succeeds { took_effect_at(old self, self, now) } else { identical(self, old self) }
  claim every other: FlowId {
    if other == flow { not @has_flow(other) } else { stays_put(old self, self, other) }
  }

  tunnel = @tunnel_of(flow) else fail :no_such_flow
  @advance(now)

  @flows.at(flow).leave_line(edit @tunnels.at(tunnel).line)
  @tunnels.at(tunnel).leave(flow, @flows.at(flow).share, @clock)
  _ = @routes.remove_member(flow)
  _ = @flows.remove(flow)
}

// Says whether a datagram of this many bytes may go now, or else when it may. It has to fit in both
// its flow's bucket and its tunnel's, and neither is charged unless the answer is `:send`. A tunnel
// that's short saves up for the datagram whose turn is earliest, and others have to leave it room.
//
// If the flow has a peak, the datagram has to fit in the peak's bucket too. It can then go as a
// loan when the flow's own bucket is short, if the tunnel has it to spare. Borrowers split that by
// their shares.
pub fn Pacer.admit(edit self, flow: FlowId, bytes: Size, now: MonotonicTime) -> Verdict {
  claim (result is :no_such_flow) == not (old self).has_flow(flow)
  claim took_effect_at(old self, self, now)

  claim if @flow_config(flow) is some(own)
      and @tunnel_of(flow) is some(home)
      and @tunnel_config(home) is some(shared) {
    (result is :too_large) == (bytes > own.burst or bytes > shared.burst)
  }

  // It goes as soon as there's room, and being refused costs it nothing.
  claim (result is :send) == (old self).has_room(flow, bytes, @time())
  claim identical(self, Pacer { ..old self, tunnels: @tunnels, flows: @flows, clock: @clock })
  claim result is :send or every id: FlowId { is_untouched(old self, self, id) }

  // No wait is too long. The only one that's too short is one that the end of the clock cuts off.
  claim if result is :wait_until(due) {
    not @has_room(flow, bytes, micros_of(due) - 1)
      and (@has_room(flow, bytes, micros_of(due)) or due == MonotonicTime.distant_future())
  } by {
    // At the clock's last instant, the microsecond before `due` is in the past.
    cases @time() == last_tick
  }

  // Nor is there room at any earlier time, and once there is, it stays.
  claim if result is :wait_until(due) {
    every later in @time()..=last_tick {
      if later < micros_of(due) {
        not @has_room(flow, bytes, later)
      } else {
        @has_room(flow, bytes, later) or due == MonotonicTime.distant_future()
      }
    }
  }

  claim if bytes == 0 and @has_flow(flow) { result is :send }

  // If only its tunnel holds it back, the tunnel saves up for it or for one that's no later.
  claim if result is :wait_until(due) and @flow_holds(flow, bytes) {
    @waits_for_saving(flow, bytes, micros_of(due))
  }

  // Apart from its peak and any saving, nothing keeps a borrower waiting for over three bursts.
  claim if result is :wait_until(due) {
    (old self).is_within_giving_way(flow, bytes, @time(), micros_of(due))
  }

  // A flow that let a saving go to waste is at the back of the queue before the next one starts.
  claim every late: FlowId {
    if result is :wait_until(_)
        and @flow_holds(flow, bytes)
        and @tunnel_of(late) == @tunnel_of(flow)
        and (old self).is_late(late, @time()) {
      @flows.get(late)?.queued_at == @time()
    }
  }

  // What a tunnel saves for a datagram is there when it's due, unless an earlier turn takes it.
  claim if result is :wait_until(due) and @needs_only_its_saving(flow, bytes) {
    @saved_datagram_can_go(flow, bytes, micros_of(due)) or due == MonotonicTime.distant_future()
  }

  claim every other: FlowId {
    every size: Size {
      every due: Int {
        if other != flow
            and @time() <= due
            and (old self).saved_datagram_can_go(other, size, due)
            and (@tunnel_of(other) != @tunnel_of(flow)
              or (old self).turn_of(other, size) <= (old self).turn_of(flow, bytes)) {
          @saved_datagram_can_go(other, size, due)
            and @turn_of(other, size) == (old self).turn_of(other, size)
        }
      }
    }
  }

  // A loan leaves half of the tunnel's burst, takes nothing that's saved, and keeps the flow's
  // turn.
  spec is_loan =
    result is :send and (old self).would_borrow(flow, bytes, max(old @time(), micros_of(now)))
  claim if is_loan and @tunnel_of(flow) is some(home) and @tunnel_config(home) is some(shared) {
    2 * @tunnel_allowance(home) >= shared.burst * credit_per_byte
      and not (old @tunnels).at(home).saving_is_live(@time())
      and @turn_of(flow, bytes) == (old self).turn_of(flow, bytes)
  }

  // What's sent is charged to its tunnel, any peak, and its flow unless it's a loan. Nothing more
  // is.
  spec sent = if result is :send { bytes } else { 0 }
  claim every id: FlowId {
    charge = if id == flow { sent } else { 0 }
    peak_is_paced(old self, self, id, charge) and peak_loses_nothing(old self, self, id, charge)
  }

  claim every id: FlowId {
    charge = if id == flow and not is_loan { sent } else { 0 }
    flow_is_paced(old self, self, id, charge) and flow_loses_nothing(old self, self, id, charge)
  }

  claim every id: TunnelId {
    charge = if (old self).tunnel_of(flow) == id { sent } else { 0 }
    tunnel_is_paced(old self, self, id, charge) and tunnel_loses_nothing(old self, self, id, charge)
  }

  // What's sent takes the place of its flow's last datagram and its tunnel's, and of no other.
  // Just what it was charged can go back.
  claim every id: FlowId {
    if result is :send and id == flow {
      @returnable(id) == bytes
        and (bytes == 0 or @charged_tunnel(id) == @tunnel_of(id))
        and @flow_refund(id) == (if is_loan { 0 } else { bytes * credit_per_byte })
        and @peak_refund(id) == (if @peak_of(id) is none { 0 } else { bytes * credit_per_byte })
    } else if result is :send and (old self).charged_tunnel(id) == @tunnel_of(flow) {
      @returnable(id) == 0 and @flow_refund(id) == 0 and @peak_refund(id) == 0
    } else {
      keeps_datagram(old self, self, id)
        and @flow_refund(id) == (old self).flow_refund(id)
        and @peak_refund(id) == (old self).peak_refund(id)
    }
  }

  claim every id: TunnelId {
    is_charged = result is :send and @tunnel_of(flow) == id
    @tunnel_refund(id)
      == if is_charged { bytes * credit_per_byte } else { (old self).tunnel_refund(id) }
  }

  // Being told to wait doesn't make room, even at the clock's last instant.
  claim result is not :wait_until(_) or not @has_room(flow, bytes, @time())

  @advance(now)
  home = @routes.owner_of(flow) else return :no_such_flow
  edit tunnel = @tunnels.at(home)
  edit sender = @flows.at(flow)
  if bytes > min(sender.bucket.size, tunnel.config.burst) { return :too_large }
  if bytes == 0 {
    tunnel.receipt = none
    sender.receipt_at = :nowhere
    return :send
  }

  meter = tunnel.meter_for(sender.share)
  turn = turn_for(bytes, sender.queued_at, meter.rate, tunnel.rate())
  datagram = Datagram { flow, bytes, turn }
  request = Request { flow, share: sender.share, bytes }
  own_wait = sender.bucket.wait_for(bytes, meter, @clock)
  peak_wait = sender.peak?.wait_for(bytes, @clock) else 0
  var wait = max(own_wait, tunnel.wait_for(datagram, @clock))
  if tunnel.can_lend(bytes) and edit sender.peak is some(peak) {
    if own_wait > 0 {
      wait = min(wait, tunnel.ask_to_borrow(edit peak, request, wait, @clock))
    } else {
      tunnel.keep_place(edit peak, request, wait, @clock)
    }
  }

  wait = max(wait, peak_wait)
  if wait > 0 {
    due = tick_after(@clock, wait)
    if own_wait == 0 and peak_wait == 0 { @save_for(home, flow, bytes, proof_only(due)) }
    return :wait_until(time_of(due))
  }

  tunnel.receipt = sender.receipt_for(flow, bytes, meter, @clock)
  sender.receipt_at = :own_tunnel
  sender.spend(bytes, meter, edit tunnel.line, @clock)
  tunnel.spend(datagram, @clock)
  if tunnel.can_lend(bytes) and edit sender.peak is some(peak) {
    tunnel.expect_back(edit peak, request, @clock)
  }

  :send
}

// Has a tunnel save up for a flow's datagram, unless it's saving for one that's ahead. If its last
// saving went to waste, the flow that it was for loses its turn first.
fn Pacer.save_for(edit self, home: TunnelId, flow: FlowId, bytes: Size, due: ProofOnly<Tick>) {
  proved require @fits(flow, bytes, home)
  proved require @tunnels.at(home)
    .is_due(Datagram { flow, bytes, turn: @turn_of(flow, bytes) }, @clock, due)
  claim @waits_for_saving(flow, bytes, due)
  claim identical(self, Pacer { ..old self, tunnels: @tunnels, flows: @flows })
  claim every id: TunnelId {
    id == home or identical(@tunnels.get(id), (old @tunnels).get(id))
  }

  claim every id: FlowId {
    if (old @flows).get(id) is some(was) and (old @tunnels).at(home).late_flow(@clock) == id {
      identical(@flows.get(id), some(Flow { ..was, queued_at: @clock }))
    } else {
      identical(@flows.get(id), (old @flows).get(id))
    }
  }

  claim @tunnels.has(home)
    and identical(
      @tunnels.at(home),
      (old @tunnels).at(home)
        .after_saving(Datagram { flow, bytes, turn: @turn_of(flow, bytes) }, @clock),
    )

  edit tunnel = @tunnels.at(home)
  if tunnel.late_flow(@clock) is some(late) { @flows.at(late).queued_at = @clock }
  sender = @flows.at(flow)
  turn = turn_for(bytes, sender.queued_at, tunnel.meter_for(sender.share).rate, tunnel.rate())
  tunnel.save_for(Datagram { flow, bytes, turn }, @clock)
}

// Gives back the last datagram that was admitted for a flow, which couldn't be sent after all, and
// returns its size. Its bytes go back into each bucket that was charged for it, as far as they fit,
// and others may borrow them. If the flow has moved since, only the tunnel that it left gets them.
// The flow has still used its turn, and a loan still counts against it.
//
// Returns 0 if there's none to give back, as when another has since been admitted on its tunnel.
pub fn Pacer.give_back(edit self, flow: FlowId, now: MonotonicTime) -> Size fails NotFound {
  claim succeeds == (old self).has_flow(flow)
  claim if succeeds { took_effect_at(old self, self, now) } else { identical(self, old self) }
  claim if succeeds {
    result == (old self).returnable(flow) and @returnable(flow) == 0
  }

  claim every other: FlowId { other == flow or keeps_datagram(old self, self, other) }

  // The buckets that were charged hold what they would have, and the others gain only from time.
  claim every id: FlowId {
    if id == flow {
      @flow_refund(id) == 0 and @peak_refund(id) == 0
    } else {
      flow_is_paced(old self, self, id, 0) and peak_is_paced(old self, self, id, 0)
    }
  }

  claim every id: TunnelId {
    if (old self).charged_tunnel(flow) == id {
      @tunnel_refund(id) == 0
    } else {
      tunnel_is_paced(old self, self, id, 0)
    }
  }

  // Nothing else is undone, except for when this flow's tunnel expects its borrowers back.
  claim every id: FlowId {
    @flow_rate(id) == (old self).flow_rate(id)
      and @flows.get(id)?.queued_at == (old @flows).get(id)?.queued_at
      and (id == flow or identical(@flows.get(id)?.peak?.place, (old @flows).get(id)?.peak?.place))
  }

  claim if (old @flows).get(flow)?.peak is some(was) {
    @flows.get(flow)?.peak is some(peak) and peak.place.stands_as(was.place)
  }

  claim every id: TunnelId {
    if (old @tunnels).get(id) is some(was) {
      @tunnels.get(id) is some(tunnel)
        and tunnel.saving == was.saving
        and tunnel.line.stands_as(was.line)
        and (@tunnel_of(flow) == id or identical(tunnel.line, was.line))
    }
  }

  home = @tunnel_of(flow) else fail :no_such_flow
  @advance(now)

  edit sender = @flows.at(flow)
  match replace(edit sender.receipt_at, :nowhere) {
    :nowhere => 0
    :own_tunnel => {
      edit tunnel = @tunnels.at(home)
      receipt = tunnel.take_back(flow, @clock) else return 0
      sender.refund(receipt, tunnel.meter_for(sender.share), @clock)
      if edit sender.peak is some(peak) { tunnel.expect_sooner(edit peak.place, @clock) }
      receipt.bytes
    }
    :left_on(former) => @tunnels.get(former)?.take_back(flow, @clock)?.bytes else 0
    :stranded(bytes) => bytes
  }
}

// Returns a tunnel's current rate, or none if it has been removed.
pub fn Pacer.tunnel_rate(self, tunnel: TunnelId) -> Rate? {
  claim (result is not none) == @has_tunnel(tunnel)
  claim if result is some(rate) {
    @tunnel_config(tunnel) is some(config) and config.floor <= rate <= config.ceiling
  }

  (try @tunnels.get(tunnel)).rate()
}

// Returns a tunnel's settings, or none if it has been removed.
pub fn Pacer.tunnel_config(self, tunnel: TunnelId) -> TunnelConfig? { @tunnels.get(tunnel)?.config }

// Returns a flow's settings, or none if it has been removed.
pub fn Pacer.flow_config(self, flow: FlowId) -> FlowConfig? { @flows.get(flow)?.config() }

// Returns the rate at which a flow's bucket is refilling, or none if it has been removed.
pub fn Pacer.flow_rate(self, flow: FlowId) -> Rate? {
  claim (result is not none) == @has_flow(flow)
  claim if result is some(rate) {
    @tunnel_of(flow) is some(home) and @tunnel_rate(home) is some(whole) and rate <= whole
  }

  claim if result is some(rate) { rate == @fair_rate(flow) } by {
    if @tunnel_of(flow) is some(home) { shares_add_up(self, home) }
  }

  @tunnels.at(try @tunnel_of(flow)).meter_for(@flows.at(flow).share).rate
}

// Returns the tunnel that a flow is on, or none if the flow has been removed.
pub fn Pacer.tunnel_of(self, flow: FlowId) -> TunnelId? { @routes.owner_of(flow) }

// Returns a tunnel's flows, in no particular order.
pub fn Pacer.flows_of(self, tunnel: TunnelId) -> [FlowId] { @routes.members_of(tunnel) }

// The clock never goes back, or the same stretch of time would be earned twice.
fn Pacer.advance(edit self, now: MonotonicTime) { @clock = max(@clock, tick_of(now)) }

fn tick_of(time: MonotonicTime) -> Tick { (time - MonotonicTime.distant_past()).micros() }

fn time_of(tick: Tick) -> MonotonicTime { MonotonicTime.distant_past() + tick * 1us }
