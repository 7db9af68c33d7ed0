// Paces datagrams from flows that share a tunnel.
//
// A Pacer never reads a clock or waits. Its caller passes in the time, and does the sending. A time
// that's earlier than one the pacer has already acted on counts as that later one.

pub module

must be proved

import idmap { Id, IdMap }
import ./bucket { Tick }
import ./config
import ./rate
import ./tunnel

pub type Rate = config.Rate
pub type Burst = config.Burst
pub type TunnelConfig = config.TunnelConfig
pub type Share = config.Share
pub type FlowConfig = config.FlowConfig
pub type ConfigError = config.ConfigError
pub type Report = rate.Report

// Only the Pacer can see inside a Tunnel. Callers refer to one by its id.
pub type Tunnel = tunnel.Tunnel

// An id only means something to the Pacer that gave it out, which never gives it out again.
pub type TunnelId = Id<Tunnel>

// The id's tunnel has been removed. A call that fails with this changes nothing.
pub type NotFound = no_such_tunnel

NotFound is Shown {
  fn text(self) -> Text {
    match self {
      :no_such_tunnel => "no such tunnel"
    }
  }
}

pub type Pacer { tunnels: IdMap<Tunnel>, clock: Tick }

pub fn Pacer.new() -> Pacer { Pacer { tunnels: IdMap.new(), clock: 0 } }

// Adds a tunnel, which starts at its ceiling with a full bucket.
pub fn Pacer.add_tunnel(edit self, config: TunnelConfig) -> TunnelId {
  @tunnels.add(Tunnel(config, @clock))
}

// Applies a report from a tunnel's far end. Loss halves the rate, and a clean report adds a step.
pub fn Pacer.report(edit self, tunnel: TunnelId, report: Report, now: MonotonicTime)
    fails NotFound {
  if not @tunnels.has(tunnel) { fail :no_such_tunnel }
  @advance(now)
  @tunnels.at(tunnel).report(report, @clock)
}

// Returns a tunnel's current rate, or none if it has been removed.
pub fn Pacer.tunnel_rate(self, tunnel: TunnelId) -> Rate? { (try @tunnels.get(tunnel)).rate() }

// The clock never goes back, or the same stretch of time would be earned twice.
fn Pacer.advance(edit self, now: MonotonicTime) { @clock = max(@clock, tick_of(now)) }

fn tick_of(time: MonotonicTime) -> Tick { (time - MonotonicTime.distant_past()).micros() }
