// A flow that asks again when it's told to keeps sending, whatever goes on around it.

import pacer { FlowConfig, Pacer, TunnelId }
import ./busy { Busy, at, limits, run_until }

fn add_busy(edit pacer: Pacer, tunnel: TunnelId, share: Int, bytes: Size) -> Busy {
  Busy { flow: pacer.add_flow(tunnel, FlowConfig(share, burst: 15_000), at(0)), bytes }
}

// Returns flows whose rates are 800,000, 100,000 and 100,000. The last sends whole bursts.
fn three_flows(edit pacer: Pacer, second_bytes: Size) -> List<Busy> {
  tunnel = pacer.add_tunnel(limits())
  [
    add_busy(edit pacer, tunnel, 8, 1500),
    add_busy(edit pacer, tunnel, 1, second_bytes),
    add_busy(edit pacer, tunnel, 1, 15_000),
  ]
}

test "a sender that's always late doesn't stop a punctual flow" {
  var pacer = Pacer(), flows = three_flows(edit pacer, 1500)
  flows[2].lateness = 16ms
  run_until(edit pacer, edit flows, at(600_000_000))
  expect flows[1].sent >= 600 * 50_000
}

test "a sender that drops what's told to wait doesn't stop a punctual flow" {
  var pacer = Pacer(), flows = three_flows(edit pacer, 9000)
  flows[2] = Busy { ..flows[2], drops: true, gap: 30ms, asks_at: at(1000) }
  run_until(edit pacer, edit flows, at(600_000_000))
  expect flows[1].sent >= 600 * 50_000
}

test "punctual flows get their rates, though one sends whole bursts" {
  var pacer = Pacer(), flows = three_flows(edit pacer, 1500)
  run_until(edit pacer, edit flows, at(600_000_000))
  for index, rate in [800_000, 100_000, 100_000] {
    expect (flows[index].sent - 600 * rate).abs() * 50 <= 600 * rate
  }
}
