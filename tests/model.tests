// Runs the package beside a slow model, which is written from SPEC.md and NOTES.md and shares no
// code with it. The model has no meters or lanes: it tops up every bucket whenever time passes.
//
// It doesn't work out which borrower gives way, which splitting.tests judges by its results. It
// takes the package's word for that, within the limits that giving way has to keep to.
//
// It keeps no receipts. Beside each bucket's level, it tops up an `uncharged` one, which is what
// the bucket would hold if its last datagram had never been admitted.

import pacer { FlowConfig, FlowId, Pacer, TunnelConfig, TunnelId, Verdict }
import random
import ./helpers { borrower, limits, plain_flow }

// Levels are in millionths of a byte, and times are in microseconds.
const million: i128 = 1_000_000
const end_of_time = (MonotonicTime.distant_future() - MonotonicTime.distant_past()).micros()

// What a tunnel is saving up for. Its sender is due in `due_in`, and it lapses when the tunnel has
// earned `grace` more after that.
data ModelSaving { flow: FlowId, cost: i128, turn: i128, due_in: i128, grace: i128 }

data ModelTunnel {
  config: TunnelConfig,
  rate: Int,
  level: i128,
  uncharged: i128 = 0,
  saving: ModelSaving? = none,
  // A saving that has lapsed, until its flow loses its turn for that or sends.
  lapsed: ModelSaving? = none,
  // The flows that may be in line, and the most that the tunnel can earn before each drops out.
  borrowers: Map<FlowId, i128> = Map(),
  // The most that it can earn before those that a saving kept away, or have just sent, are too
  // late.
  awaited: i128 = 0,
  // The same for the last borrower that was admitted, which is cut short if it gives back.
  last_awaited: i128 = 0,
  // What it will earn before every borrower that was told to wait is due.
  all_due: i128 = 0,
}

// `peak_level` only means something while the flow has a peak.
data ModelFlow {
  tunnel: TunnelId,
  config: FlowConfig,
  level: i128,
  peak_level: i128,
  queued_at: Int,
  uncharged: i128 = 0,
  peak_uncharged: i128 = 0,
}

data Admission { flow: FlowId, tunnel: TunnelId, bytes: Int }

data Model {
  tunnels: Map<TunnelId, ModelTunnel> = Map(),
  flows: Map<FlowId, ModelFlow> = Map(),
  micros: Int = 0,
  // The datagrams that can still be given back.
  returnable: List<Admission> = [],
}

fn time_at(micros: i128) -> MonotonicTime {
  MonotonicTime.distant_past() + Int(min(micros, end_of_time)) * 1us
}

fn Model.flow_rate(self, id: FlowId) -> Int? {
  flow = try @flows.get(id)
  var total: i128 = 0
  for _, other in @flows {
    if other.tunnel == flow.tunnel { total += other.config.share }
  }

  max(Int(i128(@tunnels[flow.tunnel].rate) * flow.config.share / total), 1)
}

// A time that the model has already passed counts as the latest one.
fn Model.reach(edit self, now: Int) {
  if now <= @micros { return }
  micros: i128 = now - @micros
  @micros = now
  for _, edit tunnel in @tunnels {
    tunnel.level = min(tunnel.level + tunnel.rate * micros, tunnel.config.burst * million)
    tunnel.uncharged = min(tunnel.uncharged + tunnel.rate * micros, tunnel.config.burst * million)
    for _, edit remaining in tunnel.borrowers {
      remaining = max(remaining - tunnel.rate * micros, 0)
    }

    tunnel.awaited = max(tunnel.awaited - tunnel.rate * micros, 0)
    tunnel.all_due = max(tunnel.all_due - tunnel.rate * micros, 0)
    tunnel.last_awaited = max(tunnel.last_awaited - tunnel.rate * micros, 0)
    if tunnel.saving is some(saving) {
      due_in = saving.due_in - micros
      grace = saving.grace - tunnel.rate * (-due_in).clamp(0, micros)
      tunnel.saving = if grace > 0 { ModelSaving { ..saving, due_in, grace } } else { none }
      if grace <= 0 { tunnel.lapsed = saving }
    }
  }

  for id in @flows.keys() {
    refill = (@flow_rate(id) else panic("the flow exists")) * micros
    edit flow = @flows[id]
    flow.level = min(flow.level + refill, flow.config.burst * million)
    flow.uncharged = min(flow.uncharged + refill, flow.config.burst * million)
    if flow.config.peak is some(peak) {
      flow.peak_uncharged = min(flow.peak_uncharged + peak * micros, flow.config.burst * million)
      flow.peak_level = min(flow.peak_level + peak * micros, flow.config.burst * million)
    }
  }
}

fn Model.admit(edit self, id: FlowId, bytes: Int, now: Int, real: Verdict) -> Verdict {
  @reach(now)
  flow = @flows.get(id) else return :no_such_flow
  level = @tunnels[flow.tunnel].level
  verdict = @charge(id, bytes, real)
  if verdict is :send {
    @returnable.retain(earlier => earlier.flow != id and earlier.tunnel != flow.tunnel)
    @returnable.push(Admission { flow: id, tunnel: flow.tunnel, bytes })
    @tunnels[flow.tunnel].uncharged = level
    @flows[id].uncharged = flow.level
    @flows[id].peak_uncharged = flow.peak_level
  }

  verdict
}

fn Model.give_back(edit self, id: FlowId, now: Int) -> Int {
  @reach(now)
  last = @returnable.remove(@returnable.find_where(each => each.flow == id) else return 0)
  if edit @tunnels.get(last.tunnel) is some(tunnel) {
    tunnel.level = tunnel.uncharged
    tunnel.last_awaited = min(tunnel.last_awaited, tunnel.config.burst * million - tunnel.level)
    if @flows[id].config.peak is not none { tunnel.awaited = max(tunnel.awaited, tunnel.all_due) }
  }

  edit flow = @flows[id]
  flow.level = flow.uncharged
  flow.peak_level = flow.peak_uncharged
  last.bytes
}

fn Model.charge(edit self, id: FlowId, bytes: Int, real: Verdict) -> Verdict {
  real_wait = if real is :wait_until(due) { (due - time_at(@micros)).micros() } else { 0 }
  rate = @flow_rate(id) else panic("the flow exists")
  flow = @flows[id]
  edit tunnel = @tunnels[flow.tunnel]
  if bytes > flow.config.burst or bytes > tunnel.config.burst { return :too_large }
  if bytes == 0 { return :send }

  cost = bytes * million
  delay = cost / rate - cost / tunnel.rate
  peak_wait = flow.config.peak.map(peak => micros_to_earn(cost - flow.peak_level, peak)) else 0
  is_own = cost <= flow.level
  var tunnel_wait = micros_to_earn(cost - tunnel.level, tunnel.rate)
  if tunnel.saving is some(saving) and saving.flow != id and saving.turn <= flow.queued_at + delay {
    var saving_wait = tunnel.time_to_lapse()
    if cost + saving.cost <= tunnel.config.burst * million {
      saving_wait = min(saving_wait, micros_to_earn(cost + saving.cost - tunnel.level, tunnel.rate))
    }

    tunnel_wait = max(tunnel_wait, saving_wait)
  } else if is_own and peak_wait <= 0 and cost > tunnel.level {
    if tunnel.lapsed.take() is some(lapsed) { @flows[lapsed.flow].queued_at = @micros }
    tunnel.saving = ModelSaving {
      flow: id,
      cost,
      turn: @flows[id].queued_at + delay,
      due_in: tunnel_wait,
      grace: tunnel.config.burst * million,
    }
  }

  var wait = max(micros_to_earn(cost - flow.level, rate), tunnel_wait)
  if not is_own and flow.config.peak is not none and tunnel.loan_wait(cost) is some(loan_wait) {
    longest = if real == :wait_until(time_at(end_of_time)) { wait } else { real_wait }
    wait = min(wait, max(loan_wait, min(longest, tunnel.longest_giving_way(id))))
  }

  wait = max(wait, peak_wait)
  if flow.config.peak is not none and tunnel.loan_wait(cost) is not none {
    full = tunnel.config.burst * million
    tunnel.borrowers[id] = min(min(wait, end_of_time) * tunnel.rate + full, 3 * full)
    tunnel.all_due = max(tunnel.all_due, min(wait, end_of_time) * tunnel.rate)
    away = min(min(wait, tunnel.time_to_lapse()), end_of_time)
    if away > 0 {
      tunnel.awaited = max(tunnel.awaited, away * tunnel.rate + full / 2)
    }
  }

  if wait > 0 { return :wait_until(time_at(@micros + wait)) }

  if flow.config.peak is not none { @flows[id].peak_level -= cost }
  tunnel.level -= cost
  if is_own {
    @flows[id].level -= cost
    @flows[id].queued_at = @micros
  }

  is_borrower = flow.config.peak is not none and tunnel.loan_wait(cost) is not none
  @release(id)

  // It may stay in line until this datagram or an earlier one has been earned back.
  if is_borrower {
    edit home = @tunnels[flow.tunnel]
    home.awaited = max(home.awaited, replace(edit home.last_awaited, cost))
    home.borrowers[id] = max(home.awaited, cost)
  }

  :send
}

fn ModelTunnel.time_to_lapse(self) -> i128 {
  @saving.map(saving => max(saving.due_in, 0) + micros_to_earn(saving.grace, @rate)) else 0
}

// A loan has to leave half of the burst, and can't go while the tunnel is saving up.
fn ModelTunnel.loan_wait(self, cost: i128) -> i128? {
  needed = cost + @config.burst * million / 2
  if needed > @config.burst * million { return none }
  max(micros_to_earn(needed - @level, @rate), @time_to_lapse())
}

// A borrower only gives way to another that may be in line, and not for long once the tunnel's
// bucket is full and the others have had time to come back. It may also let others go first when
// a saving ends.
fn ModelTunnel.longest_giving_way(self, id: FlowId) -> i128 {
  remaining = @borrowers.filter_map((other, left) => if other == id { none } else { left }).max()
    else return 0
  full = @config.burst * million
  longest = min(
    micros_to_earn(remaining, @rate),
    micros_to_earn(max(full - @level, max(@awaited, @last_awaited)) + full / 100, @rate) + 1,
  )
  max(longest, @time_to_lapse() + 1)
}

fn Model.release(edit self, id: FlowId) {
  for _, edit tunnel in @tunnels {
    if tunnel.saving?.flow == id { tunnel.saving = none }
    if tunnel.lapsed?.flow == id { tunnel.lapsed = none }
    tunnel.borrowers.swap_remove(id)
  }
}

// If new settings leave no room for the datagram that was being saved for, its flow loses its turn.
fn Model.drop_misfit(edit self, id: TunnelId) {
  edit tunnel = @tunnels[id]
  saving = (tunnel.saving else tunnel.lapsed) else return
  edit flow = @flows[saving.flow]
  if saving.cost <= min(tunnel.config.burst, flow.config.burst) * million { return }
  tunnel.saving = none
  tunnel.lapsed = none
  flow.queued_at = @micros
}

fn micros_to_earn(amount: i128, rate: Int) -> i128 { (amount + rate - 1) / rate }

// The least and the most that a trial draws for each number. `headroom` is from floor to ceiling.
data Scale {
  floor: (Int, Int),
  headroom: (Int, Int),
  step: (Int, Int),
  tunnel_burst: (Int, Int),
  share: (Int, Int),
  flow_burst: (Int, Int),
  peak: (Int, Int),
  datagram: (Int, Int),
  pause: (Int, Int),
  // If false, each order of magnitude in a range is about as likely as any other.
  is_uniform: Bool = false,
}

// Small numbers make ties, shared lanes and rates that round down to 0 common.
const tiny = Scale {
  floor: (1, 5),
  headroom: (0, 39),
  step: (1, 9),
  tunnel_burst: (1, 20),
  share: (1, 4),
  flow_burst: (1, 12),
  peak: (1, 60),
  datagram: (0, 7),
  pause: (0, 999_999),
  is_uniform: true,
}

// From a modem's rate to 100 gigabits a second, with pauses of up to an hour.
const realistic = Scale {
  floor: (1000, 1_000_000),
  headroom: (5000, 12_500_000_000),
  step: (1000, 125_000_000),
  tunnel_burst: (9000, 1 << 20),
  share: (1, 10_000),
  flow_burst: (1500, 1 << 17),
  peak: (1000, 12_500_000_000),
  datagram: (1000, 65_535),
  pause: (0, 3_600_000_000),
}

// Anything that the package accepts, with waits that outlast the clock.
const extreme = Scale {
  floor: (1, 1 << 62),
  headroom: (0, (1 << 62) - 1),
  step: (1, Int.max_value()),
  tunnel_burst: (1, Int.max_value()),
  share: (1, Int.max_value()),
  flow_burst: (1, Int.max_value()),
  peak: (1, Int.max_value()),
  datagram: (0, 1 << 56),
  pause: (0, end_of_time),
}

// The ids include those that have been removed, so that steps try them too.
data Trial {
  rng: random.Rng,
  scale: Scale,
  // How many flows in four have a peak.
  peaks: Int,
  gives_back: Bool,
  real: Pacer = Pacer(),
  model: Model = Model {},
  tunnel_ids: List<TunnelId> = [],
  flow_ids: List<FlowId> = [],
  // The true time, and the time that this step's call is given, which may be earlier.
  clock: Int = 0,
  now: Int = 0,
}

fn Trial.draw(edit self, range: (Int, Int)) -> Int {
  (least, most) = range
  if @scale.is_uniform { return @rng.between(least, most) }

  var halvings = 0
  while (most >> (halvings + 1)) > least { halvings += 1 }
  @rng.between(least, most >> @rng.between(0, halvings))
}

fn Trial.any_tunnel_config(edit self) -> TunnelConfig {
  floor = @draw(@scale.floor)
  ceiling = floor + @draw(@scale.headroom)
  TunnelConfig(ceiling, floor, step: @draw(@scale.step), burst: @draw(@scale.tunnel_burst))
}

fn Trial.any_flow_config(edit self) -> FlowConfig {
  config = FlowConfig(share: @draw(@scale.share), burst: @draw(@scale.flow_burst))
  if @rng.below(4) < @peaks { config.with_peak(@draw(@scale.peak)) } else { config }
}

// Some datagrams are as large as the buckets allow, or large buckets would seldom run dry.
fn Trial.any_size(edit self, id: FlowId) -> Int {
  if @model.flows.get(id) is some(flow) and @rng.below(4) == 0 {
    min(min(flow.config.burst, @model.tunnels[flow.tunnel].config.burst), @scale.datagram.1)
  } else {
    @draw(@scale.datagram)
  }
}

fn Trial.add_tunnel(edit self, config: TunnelConfig) {
  id = @real.add_tunnel(config)
  expect not @tunnel_ids.has(id)
  @tunnel_ids.push(id)
  @model.tunnels[id] = ModelTunnel { config, rate: config.ceiling, level: config.burst * million }
}

fn Trial.configure_tunnel(edit self, id: TunnelId, config: TunnelConfig) {
  @real.configure_tunnel(id, config, time_at(@now))
  @model.reach(@now)
  edit tunnel = @model.tunnels[id]
  if config.burst != tunnel.config.burst { tunnel.borrowers = Map() }
  tunnel.config = config
  if edit tunnel.saving is some(saving) {
    full = config.burst * million
    saving.grace = if saving.due_in >= 0 { full } else { min(saving.grace, full) }
  }

  tunnel.rate = max(min(tunnel.rate, config.ceiling), config.floor)
  tunnel.level = min(tunnel.level, config.burst * million)
  tunnel.uncharged = min(tunnel.uncharged, config.burst * million)
  @model.drop_misfit(id)
}

fn Trial.remove_tunnel(edit self, id: TunnelId) {
  removed = @real.remove_tunnel(id)
  expect Set.of(removed) == @model.flows_of(id)
  @model.flows.retain((_, flow) => flow.tunnel != id)
  @model.returnable.retain(last => not removed.has(last.flow))
  @model.tunnels.swap_remove(id)
}

fn Trial.report(edit self, id: TunnelId, is_loss: Bool) {
  @real.report(id, if is_loss { :loss } else { :clean }, time_at(@now))
  @model.reach(@now)
  edit tunnel = @model.tunnels[id]
  tunnel.rate = if is_loss {
    max(tunnel.rate / 2, tunnel.config.floor)
  } else {
    Int(min(i128(tunnel.rate) + tunnel.config.step, tunnel.config.ceiling))
  }
}

fn Trial.add_flow(edit self, tunnel: TunnelId, config: FlowConfig) {
  id = @real.add_flow(tunnel, config, time_at(@now))
  @model.reach(@now)
  expect @model.tunnels.has(tunnel) and not @flow_ids.has(id)
  @flow_ids.push(id)
  @model.flows[id] = ModelFlow {
    tunnel,
    config,
    level: config.burst * million,
    peak_level: config.burst * million,
    queued_at: @model.micros,
  }
}

fn Trial.configure_flow(edit self, id: FlowId) {
  var config = @any_flow_config()
  if @rng.below(4) == 0 { config = @real.flow_config(id) else config }
  @real.configure_flow(id, config, time_at(@now))
  @model.reach(@now)
  edit flow = @model.flows[id]
  if config == flow.config { return }
  @model.tunnels[flow.tunnel].borrowers.swap_remove(id)
  if flow.config.peak is none {
    flow.peak_level = flow.level
    flow.peak_uncharged = flow.level
  }

  flow.config = config
  flow.level = min(flow.level, config.burst * million)
  flow.peak_level = min(flow.peak_level, config.burst * million)
  flow.uncharged = min(flow.uncharged, config.burst * million)
  flow.peak_uncharged = min(flow.peak_uncharged, config.burst * million)
  @model.drop_misfit(copy flow.tunnel)
}

fn Trial.move_flow(edit self, id: FlowId, tunnel: TunnelId) {
  @real.move_flow(id, tunnel, time_at(@now))
  expect @model.tunnels.has(tunnel)
  if @model.flows[id].tunnel == tunnel { return }
  @model.reach(@now)
  @model.release(id)
  @model.flows[id] = ModelFlow {
    ..@model.flows[id],
    tunnel,
    level: 0,
    peak_level: 0,
    uncharged: 0,
    peak_uncharged: 0,
    queued_at: @model.micros,
  }
}

fn Trial.remove_flow(edit self, id: FlowId) {
  @real.remove_flow(id, time_at(@now))
  @model.reach(@now)
  @model.release(id)
  @model.returnable.retain(last => last.flow != id)
  expect @model.flows.swap_remove(id) is not none
}

fn Trial.ask(edit self, id: FlowId, bytes: Int) -> Verdict {
  verdict = @real.admit(id, bytes, time_at(@now))
  expect verdict == @model.admit(id, bytes, @now, verdict)
  verdict
}

// Half of the datagrams that are told to wait do so, to check that they can go then and no sooner.
fn Trial.admit(edit self, id: FlowId) {
  bytes = @any_size(id)
  verdict = @ask(id, bytes)
  if verdict is :wait_until(due) and due != time_at(end_of_time) and @rng.below(2) == 0 {
    micros = (due - time_at(0)).micros()
    expect @real.admit(id, bytes, due - 1us) == verdict
    expect @model.admit(id, bytes, micros - 1, verdict) == verdict
    expect @real.admit(id, bytes, due) == :send and @model.admit(id, bytes, micros, :send) == :send
    @clock = max(@clock, micros)
  }
}

fn Trial.give_back(edit self, id: FlowId) {
  bytes = @real.give_back(id, time_at(@now))
  expect bytes == @model.give_back(id, @now)
}

fn Trial.step(edit self) {
  // One call in five is late, as if another thread had read the clock and then been held up.
  @now = if @rng.below(5) == 0 { max(@clock - @draw(@scale.pause), 0) } else { @clock }

  // Most steps leave out the removed ids, which would otherwise take up half of the calls.
  is_any = @rng.below(4) == 0
  tunnels = if is_any { copy @tunnel_ids } else { @model.tunnels.keys() }
  flows = if is_any { copy @flow_ids } else { @model.flows.keys() }
  tunnel = @rng.choice(tunnels.last_items(3)) else return @add_tunnel(@any_tunnel_config())
  var flow = @rng.choice(flows.last_items(8)) else return @add_flow(tunnel, @any_flow_config())

  // Staying with a flow that has something to give back puts more changes before it does so.
  if @gives_back and @rng.below(2) == 0 { flow = @rng.choice(@model.returnable)?.flow else flow }
  {
    match @rng.below(100) {
      0..=1 => @add_tunnel(@any_tunnel_config())
      2 => @remove_tunnel(tunnel)
      3..=5 => {
        var config = @any_tunnel_config()
        if @rng.below(4) == 0 { config = @real.tunnel_config(tunnel) else config }
        @configure_tunnel(tunnel, config)
      }
      6..=15 => @report(tunnel, @rng.below(3) == 0)
      16..=22 => @add_flow(tunnel, @any_flow_config())
      23..=26 => @remove_flow(flow)
      27..=30 => @configure_flow(flow)
      31..=35 => @move_flow(flow, tunnel)
      36..=50 => @clock = min(@clock + @draw(@scale.pause), end_of_time)
      51..=65 if @gives_back => @give_back(flow)
      else => @admit(flow)
    }
  } catch pacer.NotFound(missing) {
    match missing {
      :no_such_tunnel => expect not @model.tunnels.has(tunnel)
      :no_such_flow => expect not @model.flows.has(flow)
    }
  }
}

fn Model.flows_of(self, tunnel: TunnelId) -> Set<FlowId> {
  Set.of(@flows.keys().filter(id => @flows[id].tunnel == tunnel))
}

fn run_trial(seed: u64, scale: Scale, peaks: Int = 0, gives_back: Bool = false) {
  var trial = Trial { rng: random.new(seed), scale, peaks, gives_back }
  for _ in 0..400 {
    trial.step()
    for id in trial.tunnel_ids {
      expect trial.real.tunnel_rate(id) == trial.model.tunnels.get(id)?.rate
      expect trial.real.tunnel_config(id) == trial.model.tunnels.get(id)?.config
      expect Set.of(trial.real.flows_of(id)) == trial.model.flows_of(id)
    }

    for id in trial.flow_ids {
      expect trial.real.flow_rate(id) == trial.model.flow_rate(id)
      expect trial.real.flow_config(id) == trial.model.flows.get(id)?.config
      expect trial.real.tunnel_of(id) == trial.model.flows.get(id)?.tunnel
    }
  }
}

test "the pacer agrees with the model on tiny numbers" (seed: u64) { run_trial(seed, tiny) }

test "the pacer agrees with the model on a real tunnel's numbers" (seed: u64) {
  run_trial(seed, realistic)
}

test "the pacer agrees with the model on extreme numbers" (seed: u64) { run_trial(seed, extreme) }

test "the pacer agrees with the model when flows have peaks, on tiny numbers" (seed: u64) {
  run_trial(seed, tiny, peaks: 3)
}

test "the pacer agrees with the model when flows have peaks, on a real tunnel's numbers" (
  seed: u64,
) {
  run_trial(seed, realistic, peaks: 3)
}

test "the pacer agrees with the model when flows have peaks, on extreme numbers" (seed: u64) {
  run_trial(seed, extreme, peaks: 3)
}

test "the pacer agrees with the model when datagrams are given back, on tiny numbers" (seed: u64) {
  run_trial(seed, tiny, peaks: 2, gives_back: true)
}

test "the pacer agrees with the model when datagrams are given back, on a real tunnel's numbers" (
  seed: u64,
) {
  run_trial(seed, realistic, peaks: 2, gives_back: true)
}

test "the pacer agrees with the model when datagrams are given back, on extreme numbers" (
  seed: u64,
) {
  run_trial(seed, extreme, peaks: 2, gives_back: true)
}

// This spells out its calls, since a seed would draw others whenever `step` changed.
test "a borrower that has gone holds up no loan for too long when a tunnel's burst changes" {
  var trial = Trial { rng: random.new(0), scale: realistic, peaks: 0, gives_back: false }
  trial.add_tunnel(limits())
  tunnel = trial.tunnel_ids[0]
  for config in [borrower(1), borrower(100), plain_flow(share: 9899)] {
    trial.add_flow(tunnel, config)
  }

  (light, heavy, booked) = (trial.flow_ids[0], trial.flow_ids[1], trial.flow_ids[2])
  for (flow, bytes) in [(light, 3000), (heavy, 3000), (booked, 9000)] {
    expect trial.ask(flow, bytes) == :send
  }

  // The heavy one never comes back, and a larger burst mustn't stretch its time in line.
  expect trial.ask(heavy, 1500) == :wait_until(time_at(9000))
  burst = each(30_000, 60_000, 1_000_000)
  trial.configure_tunnel(tunnel, limits(burst))
  trial.now = burst / 2 + 1500
  expect trial.ask(light, 1500) == :send
}
