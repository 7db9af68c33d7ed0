// Runs the package beside a slow model, which is written from SPEC.md and NOTES.md and shares no
// code with it. The model has no meters or lanes: it tops up every bucket whenever time passes.

import pacer { FlowConfig, FlowId, Pacer, TunnelConfig, TunnelId, Verdict }
import random

// Levels are in millionths of a byte, and times are in microseconds.
const million = 1_000_000

data ModelTunnel { config: TunnelConfig, rate: Int, level: Int }
data ModelFlow { tunnel: TunnelId, config: FlowConfig, level: Int }

data Model {
  tunnels: Map<TunnelId, ModelTunnel> = Map(),
  flows: Map<FlowId, ModelFlow> = Map(),
  micros: Int = 0,
}

fn time_at(micros: Int) -> MonotonicTime { MonotonicTime.distant_past() + micros * 1us }

fn Model.flow_rate(self, id: FlowId) -> Int? {
  flow = try @flows.get(id)
  total = @flows.values().filter(f => f.tunnel == flow.tunnel).sum(f => f.config.share)
  max(@tunnels[flow.tunnel].rate * flow.config.share / total, 1)
}

fn Model.pass(edit self, micros: Int) {
  @micros += micros
  for _, edit tunnel in @tunnels {
    tunnel.level = min(tunnel.level + tunnel.rate * micros, tunnel.config.burst * million)
  }

  for id in @flows.keys() {
    refill = (@flow_rate(id) else panic("the flow exists")) * micros
    @flows[id].level = min(@flows[id].level + refill, @flows[id].config.burst * million)
  }
}

fn Model.admit(edit self, id: FlowId, bytes: Int) -> Verdict {
  rate = @flow_rate(id) else return :no_such_flow
  edit flow = @flows[id]
  edit tunnel = @tunnels[flow.tunnel]
  if bytes > flow.config.burst or bytes > tunnel.config.burst { return :too_large }

  cost = bytes * million
  if cost > flow.level or cost > tunnel.level {
    wait = max((cost - flow.level).ceil_div(rate), (cost - tunnel.level).ceil_div(tunnel.rate))
    return :wait_until(time_at(@micros + wait))
  }

  flow.level -= cost
  tunnel.level -= cost
  :send
}

// The ids include those that have been removed, so that steps try them too.
data Trial {
  rng: random.Rng,
  real: Pacer = Pacer(),
  model: Model = Model {},
  tunnel_ids: List<TunnelId> = [],
  flow_ids: List<FlowId> = [],
}

fn Trial.now(self) -> MonotonicTime { time_at(@model.micros) }

// Small numbers make ties, shared lanes and rates that round down to 0 common.
fn Trial.any_tunnel_config(edit self) -> TunnelConfig {
  floor = 1 + @rng.below(5)
  ceiling = floor + @rng.below(40)
  TunnelConfig(ceiling, floor, step: 1 + @rng.below(9), burst: 1 + @rng.below(20))
}

fn Trial.any_flow_config(edit self) -> FlowConfig {
  FlowConfig(share: 1 + @rng.below(4), burst: 1 + @rng.below(12))
}

fn Trial.add_tunnel(edit self) {
  config = @any_tunnel_config()
  id = @real.add_tunnel(config)
  expect not @tunnel_ids.has(id)
  @tunnel_ids.push(id)
  @model.tunnels[id] = ModelTunnel { config, rate: config.ceiling, level: config.burst * million }
}

fn Trial.configure_tunnel(edit self, id: TunnelId) {
  config = @any_tunnel_config()
  @real.configure_tunnel(id, config, @now())
  edit tunnel = @model.tunnels[id]
  tunnel.config = config
  tunnel.rate = max(min(tunnel.rate, config.ceiling), config.floor)
  tunnel.level = min(tunnel.level, config.burst * million)
}

fn Trial.remove_tunnel(edit self, id: TunnelId) {
  removed = @real.remove_tunnel(id)
  expect Set.of(removed) == @model.flows_of(id)
  @model.flows.retain((_, flow) => flow.tunnel != id)
  @model.tunnels.swap_remove(id)
}

fn Trial.report(edit self, id: TunnelId, is_loss: Bool) {
  @real.report(id, if is_loss { :loss } else { :clean }, @now())
  edit tunnel = @model.tunnels[id]
  tunnel.rate = if is_loss {
    max(tunnel.rate / 2, tunnel.config.floor)
  } else {
    min(tunnel.rate + tunnel.config.step, tunnel.config.ceiling)
  }
}

fn Trial.add_flow(edit self, tunnel: TunnelId) {
  config = @any_flow_config()
  id = @real.add_flow(tunnel, config, @now())
  expect @model.tunnels.has(tunnel) and not @flow_ids.has(id)
  @flow_ids.push(id)
  @model.flows[id] = ModelFlow { tunnel, config, level: config.burst * million }
}

fn Trial.configure_flow(edit self, id: FlowId) {
  config = @any_flow_config()
  @real.configure_flow(id, config, @now())
  @model.flows[id].config = config
  @model.flows[id].level = min(@model.flows[id].level, config.burst * million)
}

fn Trial.move_flow(edit self, id: FlowId, tunnel: TunnelId) {
  @real.move_flow(id, tunnel, @now())
  edit flow = @model.flows[id]
  if flow.tunnel != tunnel { flow = ModelFlow { tunnel, config: flow.config, level: 0 } }
}

fn Trial.remove_flow(edit self, id: FlowId) {
  @real.remove_flow(id, @now())
  expect @model.flows.swap_remove(id) is not none
}

// Half of the datagrams that are told to wait do so, to check that they can go then and no sooner.
fn Trial.admit(edit self, id: FlowId) {
  bytes = @rng.below(8)
  verdict = @real.admit(id, bytes, @now())
  expect verdict == @model.admit(id, bytes)
  if verdict is :wait_until(due) and @rng.below(2) == 0 {
    expect @real.admit(id, bytes, due - 1us) == verdict
    @model.pass((due - @now()).micros())
    expect @real.admit(id, bytes, due) == :send and @model.admit(id, bytes) == :send
  }
}

fn Trial.step(edit self) {
  tunnel = @rng.choice(@tunnel_ids.last_items(3)) else return @add_tunnel()
  flow = @rng.choice(@flow_ids.last_items(8)) else return @add_flow(tunnel)
  {
    match @rng.below(100) {
      0..=1 => @add_tunnel()
      2 => @remove_tunnel(tunnel)
      3..=5 => @configure_tunnel(tunnel)
      6..=15 => @report(tunnel, @rng.below(3) == 0)
      16..=22 => @add_flow(tunnel)
      23..=26 => @remove_flow(flow)
      27..=30 => @configure_flow(flow)
      31..=35 => @move_flow(flow, tunnel)
      36..=50 => @model.pass(@rng.below(million))
      else => @admit(flow)
    }
  } catch pacer.NotFound(missing) {
    match missing {
      :no_such_tunnel => expect not @model.tunnels.has(tunnel)
      :no_such_flow => expect not @model.flows.has(flow)
    }
  }
}

fn Model.flows_of(self, tunnel: TunnelId) -> Set<FlowId> {
  Set.of(@flows.keys().filter(id => @flows[id].tunnel == tunnel))
}

test "the pacer gives the same answers as the model" (seed: u64) {
  var trial = Trial { rng: random.new(seed) }
  for _ in 0..400 {
    trial.step()
    for id in trial.tunnel_ids {
      expect trial.real.tunnel_rate(id) == trial.model.tunnels.get(id)?.rate
      expect trial.real.tunnel_config(id) == trial.model.tunnels.get(id)?.config
      expect Set.of(trial.real.flows_of(id)) == trial.model.flows_of(id)
    }

    for id in trial.flow_ids {
      expect trial.real.flow_rate(id) == trial.model.flow_rate(id)
      expect trial.real.flow_config(id) == trial.model.flows.get(id)?.config
      expect trial.real.tunnel_of(id) == trial.model.flows.get(id)?.tunnel
    }
  }
}
