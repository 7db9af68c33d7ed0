// The times, settings and pacers that tests of several subjects start from.

import pacer { FlowConfig, FlowId, Pacer, TunnelConfig, TunnelId }

pub const start = MonotonicTime.distant_past() + 24h

pub fn at(micros: Int) -> MonotonicTime { start + micros * 1us }

// In microseconds, for `at`.
pub const minute = 60_000_000

pub fn time_to_earn(bytes: Int, rate: Int) -> Duration { (bytes * 1_000_000).ceil_div(rate) * 1us }

// True if it's within 5%.
pub fn is_near(sent: Int, expected: Int) -> Bool { (sent - expected).abs() * 20 <= expected }

// A tunnel that earns a byte each millisecond, and a flow to go on it.
pub fn small_tunnel(burst: Int = 10_000) -> TunnelConfig {
  TunnelConfig(ceiling: 1000, floor: 100, step: 300, burst: burst)
}

pub fn small_flow(share: Int = 1, burst: Int = 500) -> FlowConfig { FlowConfig(share, burst) }

// The usual tunnel, which earns a byte each microsecond.
pub fn limits(burst: Int = 15_000) -> TunnelConfig {
  TunnelConfig(ceiling: 1_000_000, floor: 10_000, step: 50_000, burst: burst)
}

// A flow with no peak, whose burst is the usual tunnel's.
pub fn plain_flow(share: Int = 1) -> FlowConfig { FlowConfig(share, burst: 15_000) }

pub fn borrower(share: Int, peak: Int = 1_000_000) -> FlowConfig {
  FlowConfig(share, burst: 3000).with_peak(peak)
}

// On a booked tunnel, this flow's rate is 20,000.
pub fn light_flow(peak: Int? = none, burst: Int = 3000) -> FlowConfig {
  FlowConfig(share: 1, burst: burst).with_peak(peak)
}

// Returns a new tunnel, and a heavy flow that has 49 shares of it.
pub fn booked_tunnel(edit pacer: Pacer) -> (TunnelId, FlowId) {
  tunnel = pacer.add_tunnel(limits())
  (tunnel, pacer.add_flow(tunnel, FlowConfig(share: 49, burst: 15_000), at(0)))
}

// Returns a pacer, its tunnel, the light flow and the heavy one.
pub fn two_flows(peak: Int? = none, burst: Int = 3000) -> (Pacer, TunnelId, FlowId, FlowId) {
  var pacer = Pacer()
  (tunnel, heavy) = booked_tunnel(edit pacer)
  light = pacer.add_flow(tunnel, light_flow(peak, burst), at(0))
  (pacer, tunnel, light, heavy)
}
