// Paces datagrams from flows that share a tunnel.
//
// A Pacer never reads a clock or waits. Its caller passes in the time, and does the sending. A time
// that's earlier than one the pacer has already acted on counts as that later one.

pub module

must be proved
must only panic explicitly

part admit

// The claims are written in the terms of these parts, which are never compiled.
part terms/state, terms/allowances, terms/waits, terms/savings, terms/loans, terms/receipts
part terms/former_names, proofs/pacer

import idmap { Groups, Id, IdMap }
import ./bucket { Bucket, Tick, credit_for, credit_per_byte, last_tick, tick_after }
import ./config
import ./flow { peak_for }
import ./issued { IssuedIds }
import ./line { Place, Request }
import ./rate
import ./receipt { Receipt }
import ./saving { Datagram, Saving, turn_for }
import ./tunnel

pub type Rate = config.Rate
pub type Burst = config.Burst
pub type TunnelConfig = config.TunnelConfig
pub type Share = config.Share
pub type FlowConfig = config.FlowConfig
pub type ConfigError = config.ConfigError
pub type PeakError = config.PeakError
pub type Report = rate.Report

// Only the Pacer can see inside a Tunnel or a Flow. Callers refer to them by id.
pub type Tunnel = tunnel.Tunnel
pub type Flow = flow.Flow

// An id only means something to the Pacer that gave it out, which never gives it out again.
pub type TunnelId = Id<Tunnel>
pub type FlowId = Id<Flow>

// The answer to whether a datagram may go.
pub type Verdict =
  // Send it now. It has been charged to its tunnel, any peak, and its flow unless it's a loan.
  | send
  // Ask again at this time. Other calls meanwhile can change the answer.
  | wait_until(MonotonicTime)
  // It's larger than its flow's burst or its tunnel's, so waiting wouldn't help.
  | too_large
  // Its flow has been removed.
  | no_such_flow

// The id's tunnel or flow has been removed. A call that fails with this changes nothing.
pub type NotFound = no_such_tunnel | no_such_flow

NotFound is Shown {
  fn text(self) -> Text {
    match self {
      :no_such_tunnel => "no such tunnel"
      :no_such_flow => "no such flow"
    }
  }
}

pub type Pacer {
  tunnels: IdMap<Tunnel> = IdMap.new(),
  flows: IdMap<Flow> = IdMap.new(),
  routes: Groups<Tunnel, Flow> = Groups.new(),
  flow_ids: IssuedIds<Flow> = IssuedIds.new(),
  clock: Tick = 0,
}
  claim @routes.joins(@tunnels, @flows)
  claim every id: FlowId {
    if @flows.has(id) { @flow_ids.has(id) }
  }

  // Each flow has a lane on its tunnel, and no bucket is overdrawn.
  claim every id: TunnelId {
    if @tunnels.get(id) is some(tunnel) { tunnel.is_valid_at(@clock) }
  }
  claim every id: FlowId {
    if @flows.get(id) is some(flow) {
      @routes.owner_of(id) is some(home)
        and @tunnels.get(home) is some(tunnel)
        and tunnel.shares.get(id) == flow.share
        and flow.bucket.is_valid_at(tunnel.meter_for(flow.share), @clock)
    }
  }
  claim every id: FlowId {
    if @flows.get(id) is some(flow) and flow.peak is some(peak) {
      peak.is_valid_at(@clock) and peak.bucket.size == flow.bucket.size
    }
  }

  // Nothing is saved for a datagram that's too large for its flow.
  claim every id: TunnelId {
    if @tunnels.get(id)?.saving is some(saving) and @flows.get(saving.datagram.flow) is some(flow) {
      saving.datagram.bytes <= flow.bucket.size
    }
  }

  // A tunnel keeps no part of its rate for a flow that has gone.
  claim every id: TunnelId {
    every flow: FlowId {
      if @tunnels.get(id) is some(tunnel) and tunnel.shares.has(flow) {
        @routes.owner_of(flow) == id
      }
    }
  }

  // Nothing else changes a tunnel's rate or its settings.
  claim every pub method except [report, configure_tunnel] {
    every tunnel: TunnelId {
      if (old self).has_tunnel(tunnel) and @has_tunnel(tunnel) {
        same_rate_and_config(old self, self, tunnel)
      }
    }
  }

  // Nothing else changes a flow's settings.
  claim every pub method except [configure_flow] {
    every flow: FlowId {
      if (old self).has_flow(flow) and @has_flow(flow) {
        @flow_config(flow) == (old self).flow_config(flow)
      }
    }
  }

  // Only time adds to an allowance. `admit` and `give_back` have their own forms of this.
  claim every pub method except [admit, give_back] {
    (every flow: FlowId { flow_is_paced(old self, self, flow, 0) })
      and every tunnel: TunnelId { tunnel_is_paced(old self, self, tunnel, 0) }
  }

  // No allowance is lost either, unless a flow moves or a bucket shrinks.
  claim every pub method except [admit] {
    (every flow: FlowId { flow_loses_nothing(old self, self, flow, 0) })
      and every tunnel: TunnelId { tunnel_loses_nothing(old self, self, tunnel, 0) }
  }

  // Both of those hold for a peak's bucket too.
  claim every pub method except [admit, give_back] {
    every flow: FlowId {
      peak_is_paced(old self, self, flow, 0) and peak_loses_nothing(old self, self, flow, 0)
    }
  }

  // Nothing else changes which datagram can be given back, or to which tunnel.
  claim every pub method except [admit, give_back] {
    every flow: FlowId {
      if @has_flow(flow) { keeps_datagram(old self, self, flow) }
    }
  }

  // What would go back never grows, and never beats what an uncharged bucket would hold.
  claim every pub method except [admit] {
    (every flow: FlowId { flow_refund_is_paced(old self, self, flow) })
      and (every flow: FlowId { peak_refund_is_paced(old self, self, flow) })
      and every tunnel: TunnelId { tunnel_refund_is_paced(old self, self, tunnel) }
  }

  // Nor is any of it lost, unless a flow moves or a bucket shrinks.
  claim every pub method except [admit] {
    (every flow: FlowId { flow_refund_is_kept(old self, self, flow) })
      and (every flow: FlowId { peak_refund_is_kept(old self, self, flow) })
      and every tunnel: TunnelId { tunnel_refund_is_kept(old self, self, tunnel) }
  }

  // Nothing else starts a saving or moves its time, or ends one whose datagram could still go.
  claim every pub method except [admit] {
    every tunnel: TunnelId { keeps_last_saving(old self, self, tunnel) }
  }

  // Nothing else brings a flow into being.
  claim every pub method except [add_flow] {
    every flow: FlowId {
      if @has_flow(flow) { (old self).has_flow(flow) }
    }
  }

  // No call brings back a flow that has been removed, whether by this call or an earlier one.
  claim every pub method {
    every flow: FlowId {
      if (old self).was_removed(flow) or ((old self).has_flow(flow) and not @has_flow(flow)) {
        @was_removed(flow)
      }
    }
  }

  // Nothing else moves a flow or removes one.
  claim every pub method except [move_flow, remove_flow, remove_tunnel] {
    every flow: FlowId {
      if (old self).has_flow(flow) { stays_put(old self, self, flow) }
    }
  }

  // Nothing else adds a tunnel or removes one.
  claim every pub method except [add_tunnel, remove_tunnel] {
    every tunnel: TunnelId { @has_tunnel(tunnel) == (old self).has_tunnel(tunnel) }
  }

pub fn Pacer.new() -> Pacer { Pacer {} }

// Adds a tunnel, which starts at its ceiling with a full bucket.
pub fn Pacer.add_tunnel(edit self, config: TunnelConfig) -> TunnelId {
  claim @tunnel_config(result) == config and @tunnel_rate(result) == config.ceiling
  claim @tunnel_allowance(result) == config.burst * credit_per_byte
  claim every tunnel: TunnelId {
    (old self).has_tunnel(tunnel) == (@has_tunnel(tunnel) and tunnel != result)
  }

  @tunnels.add(Tunnel(config, @clock))
}

// Changes a tunnel's settings. It keeps its rate and its allowance, as far as the new ones permit.
// If it's saving up for a datagram that no longer fits, that flow loses its turn.
pub fn Pacer.configure_tunnel(edit self, tunnel: TunnelId, config: TunnelConfig, now: MonotonicTime)
    fails NotFound {
  claim succeeds == (old self).has_tunnel(tunnel)
  claim if succeeds { took_effect_at(old self, self, now) } else { identical(self, old self) }
  claim if succeeds { @tunnel_config(tunnel) == config }
  claim if (old self).tunnel_config(tunnel) == config { only_time_moved(old self, self) }
  claim if (old self).tunnel_rate(tunnel) is some(before) {
    @tunnel_rate(tunnel) == max(min(before, config.ceiling), config.floor)
  }

  // New settings never undo a loss. Only a floor that's above the rate can speed a tunnel up.
  claim if (old self).tunnel_rate(tunnel) is some(before) and @tunnel_rate(tunnel) is some(after) {
    after <= before or after == config.floor
  }

  claim every other: TunnelId {
    other == tunnel or same_rate_and_config(old self, self, other)
  }

  if not @tunnels.has(tunnel) { fail :no_such_tunnel }
  @advance(now)

  edit changed = @tunnels.at(tunnel)
  if config == changed.config { return }
  if changed.saving?.datagram.flow is some(flow) {
    changed.end_saving_if_too_large(flow, edit @flows.at(flow), config.burst, @clock)
  }

  changed.configure(config, @clock)
}

// Removes a tunnel and all of its flows, and returns those flows.
pub fn Pacer.remove_tunnel(edit self, tunnel: TunnelId) -> List<FlowId> fails NotFound {
  claim succeeds == (old self).has_tunnel(tunnel)
  claim if fails { identical(self, old self) }
  claim every other: TunnelId {
    @has_tunnel(other) == ((old self).has_tunnel(other) and other != tunnel)
  }

  claim every flow: FlowId {
    if (old self).tunnel_of(flow) == tunnel {
      not @has_flow(flow)
    } else {
      stays_put(old self, self, flow)
    }
  }

  claim if succeeds { result == (old self).flows_of(tunnel) }

  if not @tunnels.has(tunnel) { fail :no_such_tunnel }

  // A flow that has moved away may still give back the last datagram that was admitted here.
  if @tunnels.at(tunnel).receipt is some(receipt)
      and edit @flows.get(receipt.flow) is some(sender)
      and sender.receipt_at == :left_on(tunnel) {
    sender.receipt_at = :stranded(receipt.bytes)
  }

  spec flows = @flows
  removed = @routes.remove_owner(tunnel)
  for index, flow in removed {
    invariant every id: FlowId {
      identical(@flows.get(id), if removed[..index].has(id) { none } else { flows.get(id) })
    }

    _ = @flows.remove(flow)
  }

  _ = @tunnels.remove(tunnel)
  removed
}

// Applies a report from a tunnel's far end. Loss halves the rate, and a clean report adds a step.
pub fn Pacer.report(edit self, tunnel: TunnelId, report: Report, now: MonotonicTime)
    fails NotFound {
  claim succeeds == (old self).has_tunnel(tunnel)
  claim if succeeds { took_effect_at(old self, self, now) } else { identical(self, old self) }
  claim @tunnel_config(tunnel) == (old self).tunnel_config(tunnel)
  claim if (old self).tunnel_rate(tunnel) is some(before)
      and @tunnel_config(tunnel) is some(config) {
    match report {
      :loss => @tunnel_rate(tunnel) == max(before / 2, config.floor)
      :clean => @tunnel_rate(tunnel) == min(before + config.step, config.ceiling)
    }
  }

  claim every other: TunnelId {
    other == tunnel or same_rate_and_config(old self, self, other)
  }

  if not @tunnels.has(tunnel) { fail :no_such_tunnel }
  @advance(now)
  @tunnels.at(tunnel).report(report, @clock)
}

// Adds a flow to a tunnel. Its bucket starts full, and so does its peak's.
pub fn Pacer.add_flow(edit self, tunnel: TunnelId, config: FlowConfig, now: MonotonicTime) -> FlowId
    fails NotFound {
  claim succeeds == (old self).has_tunnel(tunnel)
  claim if succeeds { took_effect_at(old self, self, now) } else { identical(self, old self) }
  claim if succeeds {
    @tunnel_of(result) == tunnel
      and @flow_config(result) == config
      and @flow_allowance(result) == config.burst * credit_per_byte
      and (config.peak is none or @peak_allowance(result) == config.burst * credit_per_byte)
  }

  claim if succeeds {
    not (old self).has_flow(result) and not (old self).was_removed(result)
  }

  claim every flow: FlowId {
    @has_flow(flow) == ((old self).has_flow(flow) or (succeeds and flow == result))
  }

  if not @tunnels.has(tunnel) { fail :no_such_tunnel }
  @advance(now)

  flow = @flows.add_by(id => {
    @tunnels.at(tunnel).join(id, config.share, @clock)
    reading = @tunnels.at(tunnel).meter_for(config.share).reading(@clock)
    Flow {
      share: config.share,
      bucket: Bucket.full(config.burst, reading),
      queued_at: @clock,
      peak: peak_for(config, credit_for(config.burst), Place(), @clock),
    }
  })

  @flow_ids.add(flow)
  @routes.put(tunnel, flow)
  flow
}

// Changes a flow's settings. It keeps as much of its allowance as fits in its new bucket, and
// the same goes for its peak's. A peak that's new starts with what the flow's own bucket holds.
// It loses its turn if its tunnel is saving up for a datagram that no longer fits.
pub fn Pacer.configure_flow(edit self, flow: FlowId, config: FlowConfig, now: MonotonicTime)
    fails NotFound {
  claim succeeds == (old self).has_flow(flow)
  claim if succeeds { took_effect_at(old self, self, now) } else { identical(self, old self) }
  claim if succeeds { @flow_config(flow) == config }
  claim if (old self).flow_config(flow) == config { only_time_moved(old self, self) }
  claim if (old self).peak_of(flow) is none and @peak_of(flow) is not none {
    @peak_allowance(flow) == @flow_allowance(flow)
  }

  claim every other: FlowId {
    other == flow or @flow_config(other) == (old self).flow_config(other)
  }

  home = @tunnel_of(flow) else fail :no_such_flow
  @advance(now)

  edit tunnel = @tunnels.at(home)
  edit changed = @flows.at(flow)
  if config == changed.config() { return }
  meter = tunnel.meter_for(changed.share)
  level = changed.bucket.level(meter.reading(@clock))
  changed.trim(flow, edit tunnel.receipt, meter, @clock)
  changed.leave_line(edit tunnel.line)
  tunnel.end_saving_if_too_large(flow, edit changed, config.burst, @clock)
  tunnel.change_share(flow, changed.share, config.share, @clock)
  reading = tunnel.meter_for(config.share).reading(@clock)
  changed.share = config.share
  changed.bucket = Bucket(config.burst, level, reading)
  changed.peak = match changed.peak {
    some(peak) => peak_for(config, peak.level(@clock), peak.place, @clock)
    none => peak_for(config, level, Place(), @clock)
  }
}

// Moves a flow to another tunnel, where it keeps its id and its settings, and starts with empty
// buckets. If it's on that tunnel already, nothing changes.
pub fn Pacer.move_flow(edit self, flow: FlowId, to: TunnelId, now: MonotonicTime) fails NotFound {
  claim succeeds == ((old self).has_flow(flow) and (old self).has_tunnel(to))
  claim if succeeds { @tunnel_of(flow) == to }
  claim if succeeds and (old self).tunnel_of(flow) != to {
    @flow_allowance(flow) == 0
      and @peak_allowance(flow) == 0
      and @flow_refund(flow) == 0
      and @peak_refund(flow) == 0
      and took_effect_at(old self, self, now)
  } else {
    identical(self, old self)
  }

  claim every other: FlowId { other == flow or stays_put(old self, self, other) }

  from = @tunnel_of(flow) else fail :no_such_flow
  if not @tunnels.has(to) { fail :no_such_tunnel }
  if from == to { return }
  @advance(now)

  edit moved = @flows.at(flow)
  moved.leave_line(edit @tunnels.at(from).line)
  @tunnels.at(from).leave(flow, moved.share, @clock)
  @tunnels.at(to).join(flow, moved.share, @clock)
  reading = @tunnels.at(to).meter_for(moved.share).reading(@clock)
  moved.bucket = Bucket(moved.bucket.size, 0, reading)
  moved.queued_at = @clock
  if moved.receipt_at is :own_tunnel { moved.receipt_at = :left_on(from) }
  moved.peak = peak_for(moved.config(), 0, Place(), @clock)
  @routes.put(to, flow)
}

// Removes a flow for good. Its part of the rate goes to the other flows on its tunnel.
pub fn Pacer.remove_flow(edit self, flow: FlowId, now: MonotonicTime) fails NotFound {
  claim succeeds == (old self).has_flow(flow)
  claim if succeeds { took_effect_at(old self, self, now) } else { identical(self, old self) }
  claim every other: FlowId {
    if other == flow { not @has_flow(other) } else { stays_put(old self, self, other) }
  }

  tunnel = @tunnel_of(flow) else fail :no_such_flow
  @advance(now)

  @flows.at(flow).leave_line(edit @tunnels.at(tunnel).line)
  @tunnels.at(tunnel).leave(flow, @flows.at(flow).share, @clock)
  _ = @routes.remove_member(flow)
  _ = @flows.remove(flow)
}

// Gives back the last datagram that was admitted for a flow, which couldn't be sent after all, and
// returns its size. Its bytes go back into each bucket that was charged for it, as far as they fit,
// and others may borrow them. If the flow has moved since, only the tunnel that it left gets them.
// The flow has still used its turn, and a loan still counts against it.
//
// Returns 0 if there's none to give back, as when another has since been admitted on its tunnel.
pub fn Pacer.give_back(edit self, flow: FlowId, now: MonotonicTime) -> Size fails NotFound {
  claim succeeds == (old self).has_flow(flow)
  claim if succeeds { took_effect_at(old self, self, now) } else { identical(self, old self) }
  claim if succeeds {
    result == (old self).returnable(flow) and @returnable(flow) == 0
  }

  claim every other: FlowId { other == flow or keeps_datagram(old self, self, other) }

  // The buckets that were charged hold what they would have, and the others gain only from time.
  claim every id: FlowId {
    if id == flow {
      @flow_refund(id) == 0 and @peak_refund(id) == 0
    } else {
      flow_is_paced(old self, self, id, 0) and peak_is_paced(old self, self, id, 0)
    }
  }

  claim every id: TunnelId {
    if (old self).charged_tunnel(flow) == id {
      @tunnel_refund(id) == 0
    } else {
      tunnel_is_paced(old self, self, id, 0)
    }
  }

  // Nothing else is undone, except for when this flow's tunnel expects its borrowers back.
  claim every id: FlowId {
    @flow_rate(id) == (old self).flow_rate(id)
      and @flows.get(id)?.queued_at == (old @flows).get(id)?.queued_at
      and (id == flow or identical(@flows.get(id)?.peak?.place, (old @flows).get(id)?.peak?.place))
  }

  claim if (old @flows).get(flow)?.peak is some(was) {
    @flows.get(flow)?.peak is some(peak) and peak.place.stands_as(was.place)
  }

  claim every id: TunnelId {
    if (old @tunnels).get(id) is some(was) {
      @tunnels.get(id) is some(tunnel)
        and tunnel.saving == was.saving
        and tunnel.line.stands_as(was.line)
        and (@tunnel_of(flow) == id or identical(tunnel.line, was.line))
    }
  }

  home = @tunnel_of(flow) else fail :no_such_flow
  @advance(now)

  edit sender = @flows.at(flow)
  match replace(edit sender.receipt_at, :nowhere) {
    :nowhere => 0
    :own_tunnel => {
      edit tunnel = @tunnels.at(home)
      receipt = tunnel.take_back(flow, @clock) else return 0
      sender.refund(receipt, tunnel.meter_for(sender.share), @clock)
      if edit sender.peak is some(peak) { tunnel.expect_sooner(edit peak.place, @clock) }
      receipt.bytes
    }
    :left_on(former) => @tunnels.get(former)?.take_back(flow, @clock)?.bytes else 0
    :stranded(bytes) => bytes
  }
}

// Returns a tunnel's current rate, or none if it has been removed.
pub fn Pacer.tunnel_rate(self, tunnel: TunnelId) -> Rate? {
  claim (result is not none) == @has_tunnel(tunnel)
  claim if result is some(rate) {
    @tunnel_config(tunnel) is some(config) and config.floor <= rate <= config.ceiling
  }

  (try @tunnels.get(tunnel)).rate()
}

// Returns a tunnel's settings, or none if it has been removed.
pub fn Pacer.tunnel_config(self, tunnel: TunnelId) -> TunnelConfig? { @tunnels.get(tunnel)?.config }

// Returns a flow's settings, or none if it has been removed.
pub fn Pacer.flow_config(self, flow: FlowId) -> FlowConfig? { @flows.get(flow)?.config() }

// Returns the rate at which a flow's bucket is refilling, or none if it has been removed.
pub fn Pacer.flow_rate(self, flow: FlowId) -> Rate? {
  claim (result is not none) == @has_flow(flow)
  claim if result is some(rate) {
    @tunnel_of(flow) is some(home) and @tunnel_rate(home) is some(whole) and rate <= whole
  }

  claim if result is some(rate) { rate == @fair_rate(flow) } by {
    if @tunnel_of(flow) is some(home) { shares_add_up(self, home) }
  }

  @tunnels.at(try @tunnel_of(flow)).meter_for(@flows.at(flow).share).rate
}

// Returns the tunnel that a flow is on, or none if the flow has been removed.
pub fn Pacer.tunnel_of(self, flow: FlowId) -> TunnelId? { @routes.owner_of(flow) }

// Returns a tunnel's flows, in no particular order.
pub fn Pacer.flows_of(self, tunnel: TunnelId) -> [FlowId] { @routes.members_of(tunnel) }

// The clock never goes back, or the same stretch of time would be earned twice.
fn Pacer.advance(edit self, now: MonotonicTime) { @clock = max(@clock, tick_of(now)) }

fn tick_of(time: MonotonicTime) -> Tick { (time - MonotonicTime.distant_past()).micros() }

fn time_of(tick: Tick) -> MonotonicTime { MonotonicTime.distant_past() + tick * 1us }
