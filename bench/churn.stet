// Adds a million flows to four tunnels, and then removes them all. With the argument `peaks`, each
// has a peak. It does nothing else, so that slow/memory.sh can measure what the flows take.

import pacer { FlowConfig, FlowId, Pacer, Rate, TunnelConfig }
import random

const flow_count = 1_000_000

fn print_time(name: Str, start: MonotonicTime) {
  Console.print("{name}: {(Clock.monotonic() - start).micros() * 1000 / flow_count} ns")
}

fn main() {
  peak: Rate? = if Env.args().any(arg => arg == "peaks") { 1_250_000_000 } else { none }
  var pacer = Pacer(), flows = List<FlowId>(), rng = random.new(1), now = Clock.monotonic()
  config = TunnelConfig(ceiling: 1_250_000_000, floor: 125_000, step: 1_250_000, burst: 1 << 20)
  tunnels = List.filled_by(4, _ => pacer.add_tunnel(config))

  adding = Clock.monotonic()
  for index in 0..flow_count {
    now += 1us
    settings = FlowConfig { share: rng.below(8) + 1, burst: 3000, peak }
    flows.push(pacer.add_flow(tunnels[index % 4], settings, now))
  }

  print_time("add a flow", adding)

  removing = Clock.monotonic()
  for flow in flows {
    now += 1us
    pacer.remove_flow(flow, now)
  }

  print_time("remove a flow", removing)
}
