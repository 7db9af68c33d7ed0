// Examples of a peak's bucket and of a lone borrower's loans, on a tunnel of 1,000,000 bytes per
// second with a burst of 15,000.

import pacer { FlowConfig, FlowId, Pacer, TunnelId }
import ./busy { Busy, run_until }
import ./helpers { at, booked_tunnel, light_flow, limits, plain_flow, two_flows }

test "a peak below a flow's rate caps it, until it's taken away" {
  var (pacer, _, light, _) = two_flows(peak: 10_000)
  expect pacer.flow_config(light)?.peak == 10_000 and pacer.flow_rate(light) == 20_000
  expect pacer.admit(light, 3000, at(0)) == :send
  expect pacer.admit(light, 1500, at(0)) == :wait_until(at(150_000))
  expect pacer.admit(light, 0, at(0)) == :send and pacer.admit(light, 3001, at(0)) == :too_large

  pacer.configure_flow(light, light_flow(peak: none), at(0))
  expect pacer.flow_config(light) == light_flow(peak: none)
  expect pacer.admit(light, 1500, at(0)) == :wait_until(at(75_000))
}

test "a peak bucket keeps what fits when settings change, and refills at the new peak" {
  var (pacer, _, light, _) = two_flows(peak: 10_000)
  expect pacer.admit(light, 3000, at(0)) == :send
  pacer.configure_flow(light, light_flow(peak: 1000, burst: 6000), at(100_000))
  expect pacer.admit(light, 1500, at(100_000)) == :wait_until(at(600_000))
}

test "a tunnel doesn't save up for a datagram that the peak bucket doesn't hold" {
  var (pacer, _, light, heavy) = two_flows(peak: 1000)
  expect pacer.admit(light, 3000, at(0)) == :send
  expect pacer.admit(heavy, 15_000, at(200_000)) == :send
  expect pacer.admit(light, 1500, at(200_000)) == :wait_until(at(1_500_000))
  expect pacer.admit(heavy, 980, at(201_000)) == :send
}

test "a flow whose own bucket is empty borrows at its peak" {
  (peak, due) = each((some(500_000), 3000), (none, 75_000))
  var (pacer, _, light, _) = two_flows(peak)
  expect pacer.admit(light, 1500, at(0)) == :send and pacer.admit(light, 1500, at(0)) == :send
  expect pacer.admit(light, 1500, at(0)) == :wait_until(at(due))
  expect pacer.admit(light, 1500, at(due - 1)) == :wait_until(at(due))
  expect pacer.admit(light, 1500, at(due)) == :send
  expect pacer.flow_rate(light) == 20_000
}

// The light flow has emptied its own bucket, and the two of them have emptied the tunnel's.
fn drained_tunnel() -> (Pacer, TunnelId, FlowId, FlowId) {
  var (pacer, tunnel, light, heavy) = two_flows(peak: 500_000)
  expect pacer.admit(light, 3000, at(0)) == :send and pacer.admit(heavy, 12_000, at(0)) == :send
  (pacer, tunnel, light, heavy)
}

test "a loan leaves half of the tunnel's burst for others" {
  var (pacer, _, light, heavy) = drained_tunnel()
  expect pacer.admit(light, 1500, at(0)) == :wait_until(at(9000))
  expect pacer.admit(light, 1500, at(9000)) == :send
  expect pacer.admit(heavy, 7500, at(9000)) == :send
}

test "loss slows lending" {
  var (pacer, tunnel, light, _) = drained_tunnel()
  pacer.report(tunnel, :loss, at(0))
  expect pacer.admit(light, 1500, at(0)) == :wait_until(at(18_000))
}

test "nothing is lent while the tunnel is saving up" {
  var (pacer, _, light, heavy) = drained_tunnel()
  expect pacer.admit(heavy, 3000, at(0)) == :wait_until(at(3000))
  expect pacer.admit(light, 1500, at(0)) == :wait_until(at(18_000))
  if each(false, true) {
    expect pacer.admit(heavy, 3000, at(3000)) == :send
    expect pacer.admit(light, 1500, at(3000)) == :wait_until(at(12_000))
  } else {
    expect pacer.admit(light, 1500, at(18_000)) == :send
  }
}

test "a moved flow's peak bucket starts empty" {
  var (pacer, _, light, _) = two_flows(peak: 500_000)
  (other, _) = booked_tunnel(edit pacer)
  pacer.move_flow(light, other, at(0))
  expect pacer.admit(light, 1500, at(0)) == :wait_until(at(3000))
}

test "a new peak starts with what the flow's own bucket holds" {
  var (pacer, _, light, _) = two_flows(peak: none)
  expect pacer.admit(light, 3000, at(0)) == :send
  pacer.configure_flow(light, light_flow(peak: 500_000), at(0))
  expect pacer.admit(light, 1500, at(0)) == :wait_until(at(3000))
}

test "a datagram that's larger than half of the tunnel's burst is never a loan" {
  var (pacer, _, light, _) = two_flows(peak: 500_000, burst: 8000)
  expect pacer.admit(light, 8000, at(0)) == :send
  expect pacer.admit(light, 7500, at(0)) == :wait_until(at(15_000))
  expect pacer.admit(light, 7501, at(0)) == :wait_until(at(375_050))
}

test "half of an odd burst isn't rounded for a loan" {
  var pacer = Pacer()
  tunnel = pacer.add_tunnel(limits(burst: 15_001))
  _ = pacer.add_flow(tunnel, plain_flow(share: 99), at(0))
  flow = pacer.add_flow(pacer.add_tunnel(limits()), plain_flow().with_peak(2_000_000), at(0))
  pacer.move_flow(flow, tunnel, at(0))
  expect pacer.admit(flow, 7501, at(0)) == :wait_until(at(750_100))
  expect pacer.admit(flow, 7500, at(0)) == :wait_until(at(3750))
  expect pacer.admit(flow, 7500, at(3750)) == :send
  expect pacer.admit(flow, 100, at(3750)) == :wait_until(at(3850))
}

test "a loan is never charged to the flow's own bucket" {
  var (pacer, _, light, _) = two_flows(peak: 500_000)
  expect pacer.admit(light, 3000, at(0)) == :send and pacer.admit(light, 3000, at(6000)) == :send
  pacer.configure_flow(light, light_flow(peak: none), at(6000))
  expect pacer.admit(light, 1500, at(6000)) == :wait_until(at(75_000))
}

test "one busy flow can use a tunnel that's otherwise quiet, but only if it has a peak" {
  (peak, least, most) = each((some(1_000_000), 9_900_000, 10_003_000), (none, 202_800, 202_800))
  var (pacer, _, light, _) = two_flows(peak)
  var flows = [Busy { flow: light, bytes: 1200 }]
  run_until(edit pacer, edit flows, at(10_000_000))
  expect least <= flows[0].sent <= most
}
