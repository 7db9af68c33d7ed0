// Examples of peaks and loans, on a tunnel of 1,000,000 bytes per second with a burst of 15,000.

import pacer { FlowConfig, FlowId, Pacer, TunnelConfig, TunnelId }

fn at(micros: Int) -> MonotonicTime { MonotonicTime.distant_past() + 24h + micros * 1us }

fn limits(burst: Int = 15_000) -> TunnelConfig {
  TunnelConfig(ceiling: 1_000_000, floor: 10_000, step: 50_000, burst: burst)
}

fn light_flow(peak: Int? = 500_000, burst: Int = 3000) -> FlowConfig {
  FlowConfig(share: 1, burst: burst).with_peak(peak)
}

// Returns a new tunnel, and a flow with no peak that has 49 shares of it.
fn booked_tunnel(edit pacer: Pacer) -> (TunnelId, FlowId) {
  tunnel = pacer.add_tunnel(limits())
  (tunnel, pacer.add_flow(tunnel, FlowConfig(share: 49, burst: 15_000), at(0)))
}

// Returns a pacer, its tunnel, a flow with these settings, and the flow that has 49 shares.
fn two_flows(config: FlowConfig) -> (Pacer, TunnelId, FlowId, FlowId) {
  var pacer = Pacer()
  (tunnel, heavy) = booked_tunnel(edit pacer)
  light = pacer.add_flow(tunnel, config, at(0))
  (pacer, tunnel, light, heavy)
}

test "a peak below a flow's rate caps it, until it's taken away" {
  var (pacer, _, light, _) = two_flows(light_flow(peak: 10_000))
  expect pacer.flow_config(light)?.peak == 10_000 and pacer.flow_rate(light) == 20_000
  expect pacer.admit(light, 3000, at(0)) == :send
  expect pacer.admit(light, 1500, at(0)) == :wait_until(at(150_000))
  expect pacer.admit(light, 0, at(0)) == :send and pacer.admit(light, 3001, at(0)) == :too_large

  pacer.configure_flow(light, light_flow(peak: none), at(0))
  expect pacer.flow_config(light) == light_flow(peak: none)
  expect pacer.admit(light, 1500, at(0)) == :wait_until(at(75_000))
}

test "a peak bucket keeps what fits when settings change, and refills at the new peak" {
  var (pacer, _, light, _) = two_flows(light_flow(peak: 10_000))
  expect pacer.admit(light, 3000, at(0)) == :send
  pacer.configure_flow(light, light_flow(peak: 1000, burst: 6000), at(100_000))
  expect pacer.admit(light, 1500, at(100_000)) == :wait_until(at(600_000))
}

test "a tunnel doesn't save up for a datagram that the peak bucket doesn't hold" {
  var (pacer, _, light, heavy) = two_flows(light_flow(peak: 1000))
  expect pacer.admit(light, 3000, at(0)) == :send
  expect pacer.admit(heavy, 15_000, at(200_000)) == :send
  expect pacer.admit(light, 1500, at(200_000)) == :wait_until(at(1_500_000))
  expect pacer.admit(heavy, 980, at(201_000)) == :send
}

test "a flow whose own bucket is empty borrows at its peak" {
  (peak, due) = each((some(500_000), 3000), (none, 75_000))
  var (pacer, _, light, _) = two_flows(light_flow(peak))
  expect pacer.admit(light, 1500, at(0)) == :send and pacer.admit(light, 1500, at(0)) == :send
  expect pacer.admit(light, 1500, at(0)) == :wait_until(at(due))
  expect pacer.admit(light, 1500, at(due - 1)) == :wait_until(at(due))
  expect pacer.admit(light, 1500, at(due)) == :send
  expect pacer.flow_rate(light) == 20_000
}

// The light flow has emptied its own bucket, and the two of them have emptied the tunnel's.
fn drained_tunnel() -> (Pacer, TunnelId, FlowId, FlowId) {
  var (pacer, tunnel, light, heavy) = two_flows(light_flow())
  expect pacer.admit(light, 3000, at(0)) == :send and pacer.admit(heavy, 12_000, at(0)) == :send
  (pacer, tunnel, light, heavy)
}

test "a loan leaves half of the tunnel's burst for others" {
  var (pacer, _, light, heavy) = drained_tunnel()
  expect pacer.admit(light, 1500, at(0)) == :wait_until(at(9000))
  expect pacer.admit(light, 1500, at(9000)) == :send
  expect pacer.admit(heavy, 7500, at(9000)) == :send
}

test "loss slows lending" {
  var (pacer, tunnel, light, _) = drained_tunnel()
  pacer.report(tunnel, :loss, at(0))
  expect pacer.admit(light, 1500, at(0)) == :wait_until(at(18_000))
}

test "nothing is lent while the tunnel is saving up" {
  var (pacer, _, light, heavy) = drained_tunnel()
  expect pacer.admit(heavy, 3000, at(0)) == :wait_until(at(3000))
  expect pacer.admit(light, 1500, at(0)) == :wait_until(at(18_000))
  if each(false, true) {
    expect pacer.admit(heavy, 3000, at(3000)) == :send
    expect pacer.admit(light, 1500, at(3000)) == :wait_until(at(12_000))
  } else {
    expect pacer.admit(light, 1500, at(18_000)) == :send
  }
}

test "a moved flow's peak bucket starts empty" {
  var (pacer, _, light, _) = two_flows(light_flow())
  (other, _) = booked_tunnel(edit pacer)
  pacer.move_flow(light, other, at(0))
  expect pacer.admit(light, 1500, at(0)) == :wait_until(at(3000))
}

test "a new peak starts with what the flow's own bucket holds" {
  var (pacer, _, light, _) = two_flows(light_flow(peak: none))
  expect pacer.admit(light, 3000, at(0)) == :send
  pacer.configure_flow(light, light_flow(), at(0))
  expect pacer.admit(light, 1500, at(0)) == :wait_until(at(3000))
}

test "a datagram that's larger than half of the tunnel's burst is never a loan" {
  var (pacer, _, light, _) = two_flows(light_flow(burst: 8000))
  expect pacer.admit(light, 8000, at(0)) == :send
  expect pacer.admit(light, 7500, at(0)) == :wait_until(at(15_000))
  expect pacer.admit(light, 7501, at(0)) == :wait_until(at(375_050))
}

test "a loan is never charged to the flow's own bucket" {
  var (pacer, _, light, _) = two_flows(light_flow())
  expect pacer.admit(light, 3000, at(0)) == :send and pacer.admit(light, 3000, at(6000)) == :send
  pacer.configure_flow(light, light_flow(peak: none), at(6000))
  expect pacer.admit(light, 1500, at(6000)) == :wait_until(at(75_000))
}

// A flow that asks again when it's told to, and has its next datagram `gap` after it sends one.
data Busy {
  flow: FlowId,
  bytes: Size,
  gap: Duration = 0s,
  asks_at: MonotonicTime = at(0),
  sent: Int = 0,
  waits: Int = 0,
}

// Runs these flows up to `end`. Those that ask at the same time do so in the order of the list.
fn run_until(edit pacer: Pacer, edit flows: [Busy], end: MonotonicTime) {
  while flows.find_min_by(busy => busy.asks_at) is some(next) and flows[next].asks_at <= end {
    edit busy = flows[next]
    match pacer.admit(busy.flow, busy.bytes, busy.asks_at) {
      :send => {
        busy.sent += busy.bytes
        busy.asks_at += busy.gap
      }
      :wait_until(due) => {
        busy.waits += 1
        busy.asks_at = due
      }
      :too_large | :no_such_flow => panic("the flow is there, and its datagrams fit")
    }
  }
}

test "one busy flow can use a tunnel that's otherwise quiet, but only if it has a peak" {
  (peak, least, most) = each((some(1_000_000), 9_900_000, 10_003_000), (none, 202_800, 202_800))
  var (pacer, _, light, _) = two_flows(light_flow(peak))
  var flows = [Busy { flow: light, bytes: 1200 }]
  run_until(edit pacer, edit flows, at(10_000_000))
  expect least <= flows[0].sent <= most
}

fn borrower(share: Int, peak: Int = 1_000_000) -> FlowConfig {
  FlowConfig(share, burst: 3000).with_peak(peak)
}

fn is_near(sent: Int, expected: Int) -> Bool { (sent - expected).abs() * 20 <= expected }

test "borrowers split what's lent by their shares, and what one's peak leaves goes to the other" {
  (small_bytes, large_bytes) = each((200, 1400), (1400, 200))
  (peak, small_sent, large_sent) =
    each((1_000_000, 2_475_000, 7_425_000), (300_000, 6_900_000, 3_000_000))

  var pacer = Pacer()
  tunnel = pacer.add_tunnel(limits())
  voice = pacer.add_flow(tunnel, FlowConfig(share: 46, burst: 3000), at(0))
  var flows = [
    Busy { flow: pacer.add_flow(tunnel, borrower(1), at(0)), bytes: small_bytes },
    Busy { flow: pacer.add_flow(tunnel, borrower(3, peak), at(0)), bytes: large_bytes },
    Busy { flow: voice, bytes: 200, gap: 20ms },
  ]

  is_reversed = each(false, true)
  if is_reversed { flows.reverse() }
  run_until(edit pacer, edit flows, at(10_000_000))
  if is_reversed { flows.reverse() }
  expect is_near(flows[0].sent, small_sent) and is_near(flows[1].sent, large_sent)
  expect flows[2].waits == 0
}
