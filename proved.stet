// The rules that span several calls. Each is a function that makes the calls, and is proved to
// return true. Nothing runs them, and the package's users can't import them.

must be proved

import ./pacer {
  FlowConfig, FlowId, Pacer, Report, TunnelConfig, TunnelId, keeps_last_saving, micros_of,
}
import ./rate { part_of }

// A rate times a number of microseconds is this many times a number of bytes.
const micros_per_second = 1_000_000

// Every call that can change a Pacer.
pub type Call =
  | add_tunnel(TunnelConfig)
  | configure_tunnel(TunnelId, TunnelConfig)
  | remove_tunnel(TunnelId)
  | report(TunnelId, Report)
  | add_flow(TunnelId, FlowConfig)
  | configure_flow(FlowId, FlowConfig)
  | move_flow(FlowId, TunnelId)
  | remove_flow(FlowId)
  | admit(FlowId, Size)
  | give_back(FlowId)

// Makes a call, and returns true if it admitted a datagram or gave one back.
fn make(edit pacer: Pacer, call: Call, now: MonotonicTime) -> Bool {
  // The pacer's time never goes back, and never runs ahead of its caller's.
  claim (old pacer).time() <= pacer.time() <= max((old pacer).time(), micros_of(now))

  // Only asking starts a saving, or ends one whose datagram could still go.
  claim every tunnel: TunnelId {
    call is :admit(_, _) or keeps_last_saving(old pacer, pacer, tunnel)
  }

  // Only an admission gives a flow more to give back.
  claim every flow: FlowId {
    (result and call is :admit(sender, _) and sender == flow)
      or has_no_more_to_give(old pacer, pacer, flow)
  }

  {
    match call {
      :add_tunnel(config) => _ = pacer.add_tunnel(config)
      :configure_tunnel(tunnel, config) => pacer.configure_tunnel(tunnel, config, now)
      :remove_tunnel(tunnel) => _ = pacer.remove_tunnel(tunnel)
      :report(tunnel, report) => pacer.report(tunnel, report, now)
      :add_flow(tunnel, config) => _ = pacer.add_flow(tunnel, config, now)
      :configure_flow(flow, config) => pacer.configure_flow(flow, config, now)
      :move_flow(flow, tunnel) => pacer.move_flow(flow, tunnel, now)
      :remove_flow(flow) => pacer.remove_flow(flow, now)
      :admit(flow, bytes) => return pacer.admit(flow, bytes, now) is :send
      :give_back(flow) => return pacer.give_back(flow, now) > 0
    }
  } catch _ {}  // The rules hold after a call that fails, too.

  false
}

// Makes calls until one admits a datagram for this flow, and returns false if none does.
fn admits_another(edit pacer: Pacer, flow: FlowId, calls: [(Call, MonotonicTime)]) -> Bool {
  claim result or has_no_more_to_give(old pacer, pacer, flow)

  for (call, now) in calls {
    invariant has_no_more_to_give(old pacer, pacer, flow)

    if make(edit pacer, call, now) and call is :admit(sender, _) and sender == flow { return true }
  }

  false
}

spec fn has_no_more_to_give(before: Pacer, after: Pacer, flow: FlowId) -> Bool {
  after.returnable(flow) <= before.returnable(flow)
    and after.flow_refund(flow) <= before.flow_refund(flow)
    and after.peak_refund(flow) <= before.peak_refund(flow)
    and (after.charged_tunnel(flow) is none
      or after.charged_tunnel(flow) == before.charged_tunnel(flow))
}

// From the first of any run of calls to the last, or until it's removed, a flow sends no more than
// the bucket size that it began with, plus its refill, apart from loans. The refill is its share of
// its tunnel's rate, through every report, move and change. Time before the first call isn't
// counted, and nor is a datagram that's given back. If that was admitted before the first call,
// it's no excuse for sending more.
pub fn flow_keeps_to_its_limit(
  edit pacer: Pacer,
  flow: FlowId,
  calls: [(Call, MonotonicTime)],
) -> ProofOnly<Bool> {
  claim result

  config = pacer.flow_config(flow) else return proof_only(true)
  spec var sent = 0
  spec var last = 0
  spec var limit = config.burst * micros_per_second
  for index, (call, now) in calls {
    invariant if index == 0 {
      sent == 0
        and last == 0
        and limit == config.burst * micros_per_second
        and pacer.flow_config(flow) == config
    } else {
      sent + pacer.flow_allowance(flow) <= limit
        and sent - last + pacer.flow_uncharged(flow) <= limit
    }

    if pacer.flow_rate(flow) is none { break }
    spec rate = pacer.fair_rate(flow)
    spec before = pacer
    is_done = make(edit pacer, call, now)
    spec limit += if index == 0 { 0 } else { rate * (pacer.time() - before.time()) }
    if is_done and call is :admit(sender, bytes) and sender == flow {
      spec last = if before.would_borrow(flow, bytes, pacer.time()) {
        0
      } else {
        bytes * micros_per_second
      }

      spec sent += last
    } else if is_done and call == :give_back(flow) {
      spec sent -= last
      spec last = 0
    }
  }

  proof_only(sent <= limit)
}

// For as long as a flow has a peak, all that it sends, loans included, is no more than the bucket
// size that it began with, plus what its peak earns.
pub fn flow_keeps_to_its_peak(
  edit pacer: Pacer,
  flow: FlowId,
  calls: [(Call, MonotonicTime)],
) -> ProofOnly<Bool> {
  claim result

  config = pacer.flow_config(flow) else return proof_only(true)
  spec var sent = 0
  spec var last = 0
  spec var limit = config.burst * micros_per_second
  for index, (call, now) in calls {
    invariant if index == 0 {
      sent == 0
        and last == 0
        and limit == config.burst * micros_per_second
        and pacer.flow_config(flow) == config
    } else {
      sent + pacer.peak_allowance(flow) <= limit
        and sent - last + pacer.peak_uncharged(flow) <= limit
    }

    peak = pacer.flow_config(flow)?.peak else break
    spec earlier = pacer.time()
    is_done = make(edit pacer, call, now)
    spec limit += if index == 0 { 0 } else { peak * (pacer.time() - earlier) }
    if is_done and call is :admit(sender, bytes) and sender == flow {
      spec last = bytes * micros_per_second
      spec sent += last
    } else if is_done and call == :give_back(flow) {
      spec sent -= last
      spec last = 0
    }
  }

  proof_only(sent <= limit)
}

// The same holds for a tunnel, counting each datagram of a flow that was on it at the time.
pub fn tunnel_keeps_to_its_limit(
  edit pacer: Pacer,
  tunnel: TunnelId,
  calls: [(Call, MonotonicTime)],
) -> ProofOnly<Bool> {
  claim result

  config = pacer.tunnel_config(tunnel) else return proof_only(true)
  spec var sent = 0
  spec var last = 0
  spec var limit = config.burst * micros_per_second
  for index, (call, now) in calls {
    invariant if index == 0 {
      sent == 0
        and last == 0
        and limit == config.burst * micros_per_second
        and pacer.tunnel_config(tunnel) == config
    } else {
      sent + pacer.tunnel_allowance(tunnel) <= limit
        and sent - last + pacer.tunnel_uncharged(tunnel) <= limit
    }

    rate = pacer.tunnel_rate(tunnel) else break
    spec before = pacer
    is_done = make(edit pacer, call, now)
    spec limit += if index == 0 { 0 } else { rate * (pacer.time() - before.time()) }
    if is_done and call is :admit(flow, bytes) {
      spec is_here = before.tunnel_of(flow) == tunnel
      spec last = if is_here { bytes * micros_per_second } else { last }
      spec sent += if is_here { last } else { 0 }
    } else if is_done and call is :give_back(flow) {
      spec is_here = before.charged_tunnel(flow) == tunnel
      spec sent -= if is_here { last } else { 0 }
      spec last = if is_here { 0 } else { last }
    }
  }

  proof_only(sent <= limit)
}

// Once a flow has given back, it has nothing more to give until it has another datagram admitted.
pub fn datagram_is_given_back_once(
  edit pacer: Pacer,
  flow: FlowId,
  now: MonotonicTime,
  calls: [(Call, MonotonicTime)],
  later: MonotonicTime,
) -> Bool {
  claim result

  _ = pacer.give_back(flow, now) catch _ { return true }
  admits_another(edit pacer, flow, calls) or not make(edit pacer, :give_back(flow), later)
}

// Whatever comes between a datagram's admission and its giving back, no bucket gains more than it
// was charged. That's nothing for any other flow's or tunnel's, or for the flow's own on a loan.
pub fn no_bucket_gets_back_more_than_its_charge(
  edit pacer: Pacer,
  flow: FlowId,
  bytes: Size,
  now: MonotonicTime,
  calls: [(Call, MonotonicTime)],
  any_flow: FlowId,
  any_tunnel: TunnelId,
) -> ProofOnly<Bool> {
  claim result

  spec start = pacer
  if pacer.admit(flow, bytes, now) is not :send { return proof_only(true) }
  spec home = pacer.tunnel_of(flow)
  spec cost = bytes * micros_per_second
  spec own = if any_flow == flow and not start.would_borrow(flow, bytes, pacer.time()) {
    cost
  } else {
    0
  }

  spec peak = if any_flow == flow and pacer.peak_of(flow) is not none { cost } else { 0 }
  spec shared = if home == any_tunnel { cost } else { 0 }
  if admits_another(edit pacer, flow, calls) { return proof_only(true) }

  // No time passes in this call, so all that a bucket gains is what it gets back.
  spec before = pacer
  prove if any_flow == flow {
    before.flow_refund(flow) <= own and before.peak_refund(flow) <= peak
  }

  prove if before.charged_tunnel(flow) == any_tunnel { before.tunnel_refund(any_tunnel) <= shared }
  _ = pacer.give_back(flow, MonotonicTime.distant_past()) catch _ { return proof_only(true) }
  prove pacer.time() == before.time()
  prove pacer.flow_allowance(any_flow) - before.flow_allowance(any_flow) <= own
  prove pacer.peak_allowance(any_flow) - before.peak_allowance(any_flow) <= peak
  prove pacer.tunnel_allowance(any_tunnel) - before.tunnel_allowance(any_tunnel) <= shared
  proof_only(
    pacer.flow_allowance(any_flow) - before.flow_allowance(any_flow) <= own
      and pacer.peak_allowance(any_flow) - before.peak_allowance(any_flow) <= peak
      and pacer.tunnel_allowance(any_tunnel) - before.tunnel_allowance(any_tunnel) <= shared
  )
}

// Once a call has removed a flow, by itself or with its tunnel, it's refused after any run of
// calls. That rests on `add_flow` checking each new id as it runs (see issued.stet).
pub fn removed_flow_is_never_admitted(
  edit pacer: Pacer,
  flow: FlowId,
  removal: (Call, MonotonicTime),
  calls: [(Call, MonotonicTime)],
  bytes: Size,
  now: MonotonicTime,
) -> Bool {
  claim result

  home = pacer.tunnel_of(flow) else return true
  if removal.0 != :remove_flow(flow) and removal.0 != :remove_tunnel(home) { return true }
  _ = make(edit pacer, removal.0, removal.1)
  for (call, time) in calls {
    invariant pacer.was_removed(flow)

    _ = make(edit pacer, call, time)
  }

  pacer.admit(flow, bytes, now) is :no_such_flow
}

// A tunnel is neither overbooked nor left idle: its flows' rates add up to its own, apart from
// rounding. Each may lose up to a byte per second to that, and only a rate of 1 can have gained.
pub proof fn rates_add_up(pacer: Pacer, tunnel: TunnelId) {
  require pacer.has_tunnel(tunnel), not pacer.flows_of(tunnel).is_empty()

  spec flows = pacer.flows_of(tunnel)
  spec whole = pacer.tunnel_rate(tunnel) else 0
  spec booked = flows.sum(flow => pacer.fair_rate(flow))
  claim whole - flows.size <= booked <= whole + flows.count(flow => pacer.fair_rate(flow) == 1)

  total = pacer.total_shares(tunnel)
  prove every flow in flows {
    pacer.share_of(flow) >= 1
      and pacer.fair_rate(flow) == part_of(whole, pacer.share_of(flow), total)
  }

  parts_add_up(flows, flow => pacer.share_of(flow), flow => pacer.fair_rate(flow), whole, total)
}

// A datagram that's told to wait can go at that time or later, and no sooner, if no other call
// comes between. If it's told the distant future, it can't go before the clock's last instant, and
// perhaps not even then.
pub fn wait_is_exact(
  edit pacer: Pacer,
  flow: FlowId,
  bytes: Size,
  now: MonotonicTime,
  retry: MonotonicTime,
) -> Bool {
  claim result

  :wait_until(due) = pacer.admit(flow, bytes, now) else return true
  spec waiting = pacer
  spec later = max(pacer.time(), micros_of(retry))

  // All that the rest needs to know of the first answer is when there's room.
  prove if later < micros_of(due) { not waiting.has_room(flow, bytes, later) }
  prove if later >= micros_of(due) and due != MonotonicTime.distant_future() {
    waiting.has_room(flow, bytes, later)
  }

  is_sent = pacer.admit(flow, bytes, retry) is :send
  if due == MonotonicTime.distant_future() { return retry == due or not is_sent }
  due > now and is_sent == (retry >= due)
}

// A datagram that its tunnel saves up for goes at the time that it was told, however much other
// flows ask to send until then, unless one of their datagrams has an earlier turn.
pub fn saved_datagram_goes_on_time(
  edit pacer: Pacer,
  flow: FlowId,
  bytes: Size,
  now: MonotonicTime,
  others: [(FlowId, Size, MonotonicTime)],
) -> ProofOnly<Bool> {
  claim result

  :wait_until(due) = pacer.admit(flow, bytes, now) else return proof_only(true)
  home = pacer.tunnel_of(flow) else return proof_only(false)
  spec turn = pacer.turn_of(flow, bytes)
  spec var is_first =
    pacer.needs_only_its_saving(flow, bytes) and due != MonotonicTime.distant_future()
  for (other, size, time) in others {
    invariant if is_first {
      pacer.time() <= micros_of(due)
        and pacer.tunnel_of(flow) == home
        and pacer.turn_of(flow, bytes) == turn
        and pacer.saved_datagram_can_go(flow, bytes, micros_of(due))
    }

    spec is_first = is_first
      and other != flow
      and time <= due
      and (pacer.tunnel_of(other) != home or pacer.turn_of(other, size) >= turn)
    spec before = pacer
    _ = pacer.admit(other, size, time)

    // These lead the prover to the one claim of `admit` that it needs.
    prove if is_first { pacer.time() <= micros_of(due) }
    prove if is_first { pacer.turn_of(flow, bytes) == before.turn_of(flow, bytes) }
  }

  is_sent = pacer.admit(flow, bytes, due) is :send
  proof_only(is_sent or not is_first)
}

// A tunnel that saves up for a datagram is still doing so when its sender is due, whatever reports,
// settings and other changes come first, so long as the datagram fits.
pub fn saving_outlasts_changes(
  edit pacer: Pacer,
  flow: FlowId,
  bytes: Size,
  now: MonotonicTime,
  calls: [(Call, MonotonicTime)],
) -> ProofOnly<Bool> {
  claim result

  :wait_until(due) = pacer.admit(flow, bytes, now) else return proof_only(true)
  home = pacer.tunnel_of(flow) else return proof_only(false)
  spec var is_saved = pacer.needs_only_its_saving(flow, bytes)
  for (call, time) in calls {
    invariant if is_saved {
      pacer.time() <= micros_of(due) and pacer.last_saving_is_for(home, flow, bytes, micros_of(due))
    }

    if call is :admit(_, _) or time > due { continue }
    _ = make(edit pacer, call, time)
    spec is_saved = is_saved and pacer.fits(flow, bytes, home)
  }

  proof_only(pacer.live_saving_is_for(home, flow) or not is_saved)
}

// A lemma for `rates_add_up`, which holds for any of a tunnel's flows, so that induction works.
proof fn parts_add_up(
  flows: [FlowId],
  share: fn(FlowId) -> Int,
  part: fn(FlowId) -> Int,
  whole: Int,
  total: Int,
) {
  require whole >= 1, total >= 1
  require every flow in flows {
    share(flow) >= 1 and part(flow) == part_of(whole, share(flow), total)
  }

  decreases flows.size

  claim (flows.sum(part) - flows.count(flow => part(flow) == 1)) * total <= whole * flows.sum(share)
  claim (flows.sum(part) + flows.size) * total >= whole * flows.sum(share)

  if flows.last() is some(last) {
    parts_add_up(flows[..flows.size - 1], share, part, whole, total)

    // A part is less than 1 below the exact fraction.
    prove (part(last) + 1) * total >= whole * share(last)

    // It's only above that if it was raised to 1.
    prove part(last) == 1 or part(last) * total <= whole * share(last)
  }
}
