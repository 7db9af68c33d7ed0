// Examples of peaks and loans, on a tunnel of 1,000,000 bytes per second with a burst of 15,000.

import pacer { FlowConfig, FlowId, Pacer, TunnelConfig, TunnelId }

fn at(micros: Int) -> MonotonicTime { MonotonicTime.distant_past() + 24h + micros * 1us }

fn limits(burst: Int = 15_000) -> TunnelConfig {
  TunnelConfig(ceiling: 1_000_000, floor: 10_000, step: 50_000, burst: burst)
}

fn light_flow(peak: Int? = 500_000, burst: Int = 3000) -> FlowConfig {
  FlowConfig(share: 1, burst: burst).with_peak(peak)
}

// Returns a new tunnel, and a flow with no peak that has 49 shares of it.
fn booked_tunnel(edit pacer: Pacer) -> (TunnelId, FlowId) {
  tunnel = pacer.add_tunnel(limits())
  (tunnel, pacer.add_flow(tunnel, FlowConfig(share: 49, burst: 15_000), at(0)))
}

// Returns a pacer, its tunnel, a flow with these settings, and the flow that has 49 shares.
fn two_flows(config: FlowConfig) -> (Pacer, TunnelId, FlowId, FlowId) {
  var pacer = Pacer()
  (tunnel, heavy) = booked_tunnel(edit pacer)
  light = pacer.add_flow(tunnel, config, at(0))
  (pacer, tunnel, light, heavy)
}

test "a peak below a flow's rate caps it, until it's taken away" {
  var (pacer, _, light, _) = two_flows(light_flow(peak: 10_000))
  expect pacer.flow_config(light)?.peak == 10_000 and pacer.flow_rate(light) == 20_000
  expect pacer.admit(light, 3000, at(0)) == :send
  expect pacer.admit(light, 1500, at(0)) == :wait_until(at(150_000))
  expect pacer.admit(light, 0, at(0)) == :send and pacer.admit(light, 3001, at(0)) == :too_large

  pacer.configure_flow(light, light_flow(peak: none), at(0))
  expect pacer.flow_config(light) == light_flow(peak: none)
  expect pacer.admit(light, 1500, at(0)) == :wait_until(at(75_000))
}

test "a peak bucket keeps what fits when settings change, and refills at the new peak" {
  var (pacer, _, light, _) = two_flows(light_flow(peak: 10_000))
  expect pacer.admit(light, 3000, at(0)) == :send
  pacer.configure_flow(light, light_flow(peak: 1000, burst: 6000), at(100_000))
  expect pacer.admit(light, 1500, at(100_000)) == :wait_until(at(600_000))
}

test "a tunnel doesn't save up for a datagram that the peak bucket doesn't hold" {
  var (pacer, _, light, heavy) = two_flows(light_flow(peak: 1000))
  expect pacer.admit(light, 3000, at(0)) == :send
  expect pacer.admit(heavy, 15_000, at(200_000)) == :send
  expect pacer.admit(light, 1500, at(200_000)) == :wait_until(at(1_500_000))
  expect pacer.admit(heavy, 980, at(201_000)) == :send
}
