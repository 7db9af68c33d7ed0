// Times each kind of call on a gateway with four tunnels and a million flows.

import pacer { FlowConfig, FlowId, Pacer, Rate, TunnelConfig }
import random

const flow_count = 1_000_000

// Makes this many calls, a simulated microsecond apart, and prints the average time of one.
fn time<E>(name: Str, calls: Int, edit now: MonotonicTime, call: fn(Int, MonotonicTime) fails E)
    fails E {
  start = Clock.monotonic()
  for index in 0..calls {
    now += 1us
    call(index, now)
  }

  Console.print("  {name}: {(Clock.monotonic() - start).micros() * 1000 / calls} ns")
}

fn measure(distinct_shares: Int, peak: Rate? = none) {
  Console.print(
    "With {distinct_shares} different shares{if peak is none { "" } else { " and peaks" }}:"
  )
  var pacer = Pacer(), flows = List<FlowId>(), rng = random.new(1), now = Clock.monotonic()
  config = TunnelConfig(ceiling: 1_250_000_000, floor: 125_000, step: 1_250_000, burst: 1 << 20)
  tunnels = List.filled_by(4, _ => pacer.add_tunnel(config))
  configs =
    List.filled_by(distinct_shares, index => FlowConfig { share: index + 1, burst: 3000, peak })

  time("add a flow", flow_count, edit now, (index, at) => {
    flows.push(pacer.add_flow(tunnels[index % 4], configs[rng.below(distinct_shares)], at))
  })

  time("admit, among a thousand flows", 10_000_000, edit now, (_, at) => {
    _ = pacer.admit(flows[rng.below(1000)], 1200, at)
  })

  time("admit, among all the flows", 10_000_000, edit now, (_, at) => {
    _ = pacer.admit(flows[rng.below(flow_count)], 1200, at)
  })

  time("admit and give back, among all the flows", 10_000_000, edit now, (_, at) => {
    flow = flows[rng.below(flow_count)]
    _ = pacer.admit(flow, 1200, at)
    _ = pacer.give_back(flow, at)
  })

  time("report", 100_000, edit now, (index, at) => {
    pacer.report(tunnels[index % 4], if index % 7 == 0 { :loss } else { :clean }, at)
  })

  time("move a flow", 100_000, edit now, (index, at) => {
    pacer.move_flow(flows[index], tunnels[(index + 1) % 4], at)
  })

  time("remove a flow", flow_count, edit now, (index, at) => pacer.remove_flow(flows[index], at))
}

fn main() {
  measure(8)
  measure(1000)
  measure(8, peak: 1_250_000_000)
}
