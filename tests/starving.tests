// A flow that asks again when it's told to keeps sending, whatever goes on around it. These
// check that over long runs, beside late senders, reports and settings. churn.tests checks it as
// flows come and go.

import pacer { FlowConfig, Pacer, TunnelConfig }
import random
import ./busy { Busy, add_busy, run_until }
import ./gateway { Gateway }
import ./helpers { at, limits, time_to_earn }

// Returns flows whose rates are 800,000, 100,000 and 100,000. The last sends whole bursts.
fn flows_beside_whole_bursts(edit pacer: Pacer, second_bytes: Size) -> List<Busy> {
  tunnel = pacer.add_tunnel(limits())
  [
    add_busy(edit pacer, tunnel, 8, 1500),
    add_busy(edit pacer, tunnel, 1, second_bytes),
    add_busy(edit pacer, tunnel, 1, 15_000),
  ]
}

test "a sender that's always late doesn't stop a punctual flow" {
  var pacer = Pacer(), flows = flows_beside_whole_bursts(edit pacer, 1500)
  flows[2].lateness = 16ms
  run_until(edit pacer, edit flows, at(600_000_000))
  expect flows[1].sent >= 600 * 50_000
}

test "a sender that drops what's told to wait doesn't stop a punctual flow" {
  var pacer = Pacer(), flows = flows_beside_whole_bursts(edit pacer, 9000)
  flows[2] = Busy { ..flows[2], drops: true, gap: 30ms, asks_at: at(1000) }
  run_until(edit pacer, edit flows, at(600_000_000))
  expect flows[1].sent >= 600 * 50_000
}

test "punctual flows get their rates, though one sends whole bursts" {
  var pacer = Pacer(), flows = flows_beside_whole_bursts(edit pacer, 1500)
  run_until(edit pacer, edit flows, at(600_000_000))
  for index, rate in [800_000, 100_000, 100_000] {
    expect (flows[index].sent - 600 * rate).abs() * 50 <= 600 * rate
  }
}

// Removes a flow, and adds one like it that asks at once.
fn replace_flow(edit pacer: Pacer, edit busy: Busy, now: MonotonicTime) {
  tunnel = pacer.tunnel_of(busy.flow) else panic("it's there")
  config = pacer.flow_config(busy.flow) else panic("it's there")
  pacer.remove_flow(busy.flow, now)
  busy.flow = pacer.add_flow(tunnel, config, now)
  busy.asks_at = now
  busy.sent_at = now  // It can't have been waiting for longer than it has been here.
}

test "regular reports don't stop a punctual flow" {
  (step, losses, share, bytes, least) = each((50_000, 2, 1, 500, 100), (100_000, 4, 3, 200, 1))
  var pacer = Pacer()
  tunnel = pacer.add_tunnel(TunnelConfig(ceiling: 1_000_000, floor: 10_000, step, burst: 15_000))
  var flows = [add_busy(edit pacer, tunnel, 1, 15_000), add_busy(edit pacer, tunnel, share, bytes)]
  for index in 0..6000 {
    now = at(index * 100_000)
    pacer.report(tunnel, if index % (losses + 1) < losses { :loss } else { :clean }, now)
    replace_flow(edit pacer, edit flows[1], now)
    run_until(edit pacer, edit flows, now + 100ms - 1us)
  }

  expect flows[0].sent >= least * 15_000 and flows[0].longest_silence(at(600_000_000)) < 30s
}

fn slow_limits(step: Int = 50_000) -> TunnelConfig {
  TunnelConfig(ceiling: 10_000, floor: 10_000, step: step, burst: 15_000)
}

type Settings = never_given | same_tunnel | same_flow | new_step | new_burst

// Returns a flow of whole bursts and one that's replaced every second, as they are after each
// second. The settings go to the tunnel or the first flow.
fn run_with_settings(settings: Settings) -> List<[Busy; 2]> {
  var pacer = Pacer()
  tunnel = pacer.add_tunnel(slow_limits())
  var flows = [add_busy(edit pacer, tunnel, 1, 15_000), add_busy(edit pacer, tunnel, 1, 200)]
  List.filled_by(600, second => {
    now = at(second * 1_000_000)
    match settings {
      :never_given => {}
      :same_tunnel => pacer.configure_tunnel(tunnel, slow_limits(), now)
      :same_flow => pacer.configure_flow(flows[0].flow, FlowConfig(1, 15_000), now)
      :new_step => pacer.configure_tunnel(tunnel, slow_limits(50_000 + second % 2), now)
      :new_burst => pacer.configure_flow(flows[0].flow, FlowConfig(1, 15_000 + second % 2), now)
    }

    replace_flow(edit pacer, edit flows[1], now)
    run_until(edit pacer, edit flows, now + 1s - 1us)
    flows
  })
}

test "regular settings don't stop a punctual flow" {
  expect run_with_settings(each(Settings.all))[599][0].sent >= 100 * 15_000
}

test "repeating settings changes nothing in a long run" {
  expect run_with_settings(each(:same_tunnel, :same_flow)) == run_with_settings(:never_given)
}

test "a tunnel goes on saving up when settings are repeated" {
  var pacer = Pacer()
  tunnel = pacer.add_tunnel(limits())
  first = pacer.add_flow(tunnel, FlowConfig(share: 1, burst: 15_000), at(0))
  second = pacer.add_flow(tunnel, FlowConfig(share: 1, burst: 30_000), at(0))
  expect pacer.admit(second, 15_000, at(0)) == :send
  expect pacer.admit(first, 3000, at(0)) == :wait_until(at(3000))
  match each(Settings.never_given, :same_tunnel, :same_flow) {
    :same_tunnel => pacer.configure_tunnel(tunnel, limits(), at(0))
    :same_flow => pacer.configure_flow(first, FlowConfig(share: 1, burst: 15_000), at(0))
    else => {}
  }

  expect pacer.admit(second, 4000, at(0)) == :wait_until(at(7000))
}

// The rest draw gateways whose habits are regular, since chance would let a starved flow through.

const floor = 10_000
const burst = 15_000

// Returns a gateway with a few punctual flows. Its tunnel's rate can climb to `ceiling`.
fn punctual_gateway(seed: u64, ceiling: Int) -> Gateway {
  var rng = random.new(seed)
  step = rng.between(floor, 10 * floor)
  var gateway = Gateway(rng, TunnelConfig(ceiling, floor, step, burst), run_micros: 300_000_000)
  for _ in 0..gateway.rng.between(1, 3) { gateway.flows.push(gateway.any_punctual_flow()) }
  gateway
}

// Its datagrams still fit if a burst is lowered by 1.
fn Gateway.any_punctual_flow(edit self) -> Busy {
  bytes = @rng.choice([1500, burst - 1, @rng.between(500, burst - 1)]) else panic("there are three")
  var config = FlowConfig(share: 1 << @rng.below(3), burst)
  if @rng.below(4) == 0 { config = config.with_peak(@rng.between(floor, 20 * floor)) }
  Busy { flow: @pacer.add_flow(@tunnel, config, at(0)), bytes }
}

// A datagram waits for its flow's share to pay for it. The tunnel may then save up for it and for
// each other flow once, and a saving lasts two bursts at most.
fn Gateway.expect_none_starved(self) {
  shares = @flows.sum(busy => @share_of(busy))
  for busy in @flows.filter(
    busy => busy.lateness == 0s and not busy.drops and not busy.may_not_fit
  ) {
    longest = time_to_earn(busy.bytes * shares / @share_of(busy) + 2 * burst * @flows.size, floor)
    expect busy.longest_silence(at(@run_micros)) <= longest
  }
}

// Adds flows that are always late, or drop each datagram that's told to wait.
fn Gateway.add_unreliable_flows(edit self) {
  for _ in 0..@rng.between(1, 3) {
    busy = @any_punctual_flow()
    delay = time_to_earn(@rng.between(1, 3 * burst), floor)
    if @rng.below(2) == 0 {
      @flows.push(Busy { ..busy, lateness: delay })
    } else {
      @flows.push(Busy { ..busy, drops: true, gap: delay })
    }
  }

  @rng.shuffle(edit @flows)
}

test "no punctual flow is starved, however late the others are" (seed: u64) {
  var gateway = punctual_gateway(seed, ceiling: floor)
  gateway.add_unreliable_flows()
  run_until(edit gateway.pacer, edit gateway.flows, at(gateway.run_micros))
  gateway.expect_none_starved()
}

type Change = loss | clean | tunnel_settings | flow_settings

fn Gateway.make(edit self, change: Change, now: MonotonicTime) {
  match change {
    :loss => @pacer.report(@tunnel, :loss, now)
    :clean => @pacer.report(@tunnel, :clean, now)
    :tunnel_settings => {
      ceiling = @rng.between(floor, 4 * floor)
      config = TunnelConfig(ceiling, floor, step: ceiling, burst: burst - @rng.below(2))
      @pacer.configure_tunnel(@tunnel, config, now)
    }
    :flow_settings => for busy in @flows {
      var config = FlowConfig(share: @share_of(busy), burst: burst - @rng.below(2))
      if @rng.below(4) == 0 { config = config.with_peak(@rng.between(floor, 20 * floor)) }
      @pacer.configure_flow(busy.flow, config, now)
    }
  }
}

// Goes round a short cycle of these changes. With each, a flow of small datagrams is replaced.
fn Gateway.run_with(edit self, changes: [Change]) {
  cycle = List.filled_by(@rng.between(2, 8), _ => @rng.choice(changes) else panic("there are some"))
  period = @rng.between(50_000, 1_000_000)
  @flows.push(Busy { ..@any_punctual_flow(), bytes: @rng.between(500, 1500) })
  for index in 0..@run_micros.ceil_div(period) {
    now = at(index * period)
    @make(cycle[index % cycle.size], now)
    replace_flow(edit @pacer, edit @flows[@flows.size - 1], now)
    run_until(edit @pacer, edit @flows, min(now + (period - 1) * 1us, at(@run_micros)))
  }
}

test "no punctual flow is starved, whatever reports come" (seed: u64) {
  var gateway = punctual_gateway(seed, ceiling: 20 * floor)
  gateway.run_with([:loss, :loss, :clean])
  gateway.expect_none_starved()
}

test "no punctual flow is starved, whatever settings come" (seed: u64) {
  var gateway = punctual_gateway(seed, ceiling: floor)
  gateway.run_with([:tunnel_settings, :flow_settings])
  gateway.expect_none_starved()
}

test "no punctual flow is starved by one whose datagrams keep ceasing to fit" (seed: u64) {
  var gateway = punctual_gateway(seed, ceiling: floor)
  gateway.flows.push(Busy { ..gateway.any_punctual_flow(), bytes: burst, may_not_fit: true })
  gateway.run_with([:tunnel_settings, :flow_settings])
  gateway.expect_none_starved()
}

test "no punctual flow is starved by late senders, reports and settings together" (seed: u64) {
  var gateway = punctual_gateway(seed, ceiling: 20 * floor)
  gateway.add_unreliable_flows()
  gateway.run_with(Change.all)
  gateway.expect_none_starved()
}
