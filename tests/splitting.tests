// Busy borrowers get what's spare and split it by their shares, whatever goes on around them.

import pacer { FlowConfig, Pacer, TunnelConfig }
import random
import ./busy { Busy, Socket, add_busy, run_passes_until, run_shuffled_until, run_until }
import ./gateway { Gateway }
import ./helpers { at, is_near, limits }

// Returns borrowers with shares of 1 and 100, and a third flow with no peak.
fn borrowers_and_plain_flow(edit pacer: Pacer, bytes: Size, third_share: Int) -> List<Busy> {
  tunnel = pacer.add_tunnel(limits())
  [
    add_busy(edit pacer, tunnel, 1, bytes, peak: 1_000_000),
    add_busy(edit pacer, tunnel, 100, bytes, peak: 1_000_000),
    add_busy(edit pacer, tunnel, third_share, 1500),
  ]
}

test "a flow that starts and stops doesn't hand the loans to the smallest borrower" {
  (busy_for, quiet_for, most) = each((100ms, 50ms, 7500), (1s, 500ms, 8500))
  is_shuffled = each(false, true)
  var pacer = Pacer(), flows = borrowers_and_plain_flow(edit pacer, 1200, 100), rng = random.new(1)
  flows[2].spells = (busy_for, quiet_for)
  if is_shuffled {
    run_shuffled_until(edit pacer, edit flows, at(600_000_000), edit rng)
  } else {
    run_until(edit pacer, edit flows, at(600_000_000))
  }

  expect 600 * 5000 <= flows[0].sent <= 600 * most and flows[1].sent >= 600 * 550_000
}

test "a coarse timer doesn't lose the split" {
  timer = each(1000, 2000, 3000, 4000)
  var pacer = Pacer()
  var flows =
    borrowers_and_plain_flow(edit pacer, 1500, 100_000)[..2].map(busy => Busy { ..busy, timer })
  run_passes_until(edit pacer, edit flows, at(600_000_000))
  expect 600 * 7500 <= flows[0].sent <= 600 * 12_500 and flows[1].sent >= 600 * 950_000
}

test "nor does a tunnel that earns several datagrams each microsecond" {
  rate = 12_500_000_000
  var pacer = Pacer(), rng = random.new(1)
  tunnel = pacer.add_tunnel(TunnelConfig(ceiling: rate, floor: rate, step: 1, burst: 64_000))
  _ = pacer.add_flow(tunnel, FlowConfig(share: 100_000, burst: 64_000), at(0))
  var flows = [1, 100].map(share => {
    config = FlowConfig(share, burst: 64_000).with_peak(rate)
    Busy { flow: pacer.add_flow(tunnel, config, at(0)), bytes: 1500 }
  })

  run_shuffled_until(edit pacer, edit flows, at(20_000), edit rng)
  expect 2_400_000 <= flows[0].sent <= 2_600_000 and flows[1].sent >= 247_000_000
}

test "a borrower that its peak holds back doesn't hand the loans to the smallest" {
  var pacer = Pacer()
  tunnel = pacer.add_tunnel(limits())
  _ = add_busy(edit pacer, tunnel, 100_000, 1500)
  var flows = [(1, 20_000), (100, 1_000_000), (100, 100_000)].map(
    ((share, peak)) => add_busy(edit pacer, tunnel, share, 1500, peak)
  )
  run_until(edit pacer, edit flows, at(60_000_000))

  // The third gets its peak, and the others split 900,000.
  expect 60 * 8500 <= flows[0].sent <= 60 * 9500 and flows[2].sent >= 60 * 99_000
}

test "nor does a large borrower that stops while it's waiting" {
  var pacer = Pacer()
  tunnel = pacer.add_tunnel(limits())
  _ = add_busy(edit pacer, tunnel, 100_000, 1500)
  var flows = [(1, 200), (100, 1500), (1000, 7500)].map(
    ((share, bytes)) => add_busy(edit pacer, tunnel, share, bytes, peak: 2_000_000)
  )
  flows[2].spells = (70ms, 60ms)
  run_until(edit pacer, edit flows, at(60_000_000))
  expect flows[0].borrowed * 90 <= flows[1].borrowed <= flows[0].borrowed * 110
}

test "nor does a large borrower whose socket refuses a datagram now and then" {
  timer = each(1, 3000)
  var pacer = Pacer()
  var flows =
    borrowers_and_plain_flow(edit pacer, 1500, 100_000)[..2].map(busy => Busy { ..busy, timer })
  flows[1].socket = Socket { refuses: each(1, 3), takes: each(1, 9) }
  run_passes_until(edit pacer, edit flows, at(60_000_000))

  // What it gave back still counts against it.
  expect is_near(flows[1].sent + flows[1].given_back, flows[0].borrowed * 100)
}

// The rest draw gateways that have a few busy borrowers, whose peaks never hold them back.

// Returns a gateway with a few busy borrowers, whose peaks never hold them back.
fn borrowing_gateway(seed: u64, largest: Size) -> Gateway {
  var gateway = Gateway(random.new(seed), limits(), run_micros: 10_000_000)
  for _ in 0..gateway.rng.between(2, 4) {
    gateway.flows.push(gateway.any_flow([1, 1, 3, 10, 100, 100], largest, peak: 2_000_000))
  }

  // A quiet flow may leave them little but loans.
  if gateway.rng.below(2) == 0 { _ = gateway.any_flow([100, 1000, 100_000], largest) }
  gateway
}

fn Gateway.any_flow(edit self, shares: [Int], largest: Size, peak: Int? = none) -> Busy {
  share = @rng.choice(shares) else panic("there are some")
  bytes = @rng.choice([1200, largest, @rng.between(200, largest)]) else panic("there are three")
  add_busy(edit @pacer, @tunnel, share, bytes, peak)
}

fn Gateway.add_flows_that_stop(edit self, largest: Size, peak: Int? = none) {
  for _ in 0..@rng.between(1, 2) {
    spells = (@rng.between(5, 200) * 1ms, @rng.between(20, 200) * 1ms)
    @flows.push(Busy { ..@any_flow([10, 100, 1000], largest, peak), spells })
  }
}

// Their sockets take this many datagrams between refusals.
fn Gateway.add_flows_that_give_back(edit self, largest: Size, takes: Int) {
  for _ in 0..@rng.between(1, 2) {
    refuses = @rng.choice([1, 2, 10, 100]) else panic("there are four")
    slowest = @rng.choice([200, 1500, 20_000]) else panic("there are three")
    socket = Socket { refuses, takes, retry: @rng.between(100, slowest) * 1us }
    peak = @rng.choice([10_000, 300_000, 2_000_000, 2_000_000])
    @flows.push(Busy { ..@any_flow([1, 10, 100, 1000], largest, peak), socket })
  }
}

// They send a few small datagrams at a time, which their own buckets may or may not hold.
fn Gateway.add_flows_that_send_batches(edit self) {
  for _ in 0..@rng.between(1, 2) {
    (batch, gap) = (@rng.between(1, 5), @rng.between(500, 4000) * 1us)
    @flows.push(Busy {
      ..@any_flow([10, 100, 1000], 1500, peak: 2_000_000),
      bytes: 200,
      batch,
      gap,
    })
  }
}

// Spreads the batches out, so that they need no loans.
fn Gateway.keep_batches_to_own_rates(edit self) {
  for edit busy in @flows {
    rate = @pacer.flow_rate(busy.flow) else panic("it's there")
    earned_in = (busy.batch * busy.bytes * 1_000_000).ceil_div(rate) * 1us
    if busy.gap > 0s { busy.gap = max(busy.gap, earned_in) }
  }
}

fn Gateway.run(edit self) {
  @rng.shuffle(edit @flows)
  if @rng.below(2) == 0 {
    run_shuffled_until(edit @pacer, edit @flows, at(@run_micros), edit @rng)
  } else {
    run_until(edit @pacer, edit @flows, at(@run_micros))
  }
}

// The README's limit is the time that the tunnel takes to earn half its burst, less two datagrams.
fn Gateway.run_on_timers(edit self, largest: Size) {
  limit = 7500 - 2 * largest
  timer = min(@rng.between(1, 2 * limit), limit)
  for edit busy in @flows {
    busy.timer = timer
    busy.gap = busy.gap.micros().round_up(timer) * 1us
  }

  if @rng.below(2) == 0 { return @run() }
  @rng.shuffle(edit @flows)
  run_passes_until(edit @pacer, edit @flows, at(@run_micros))
}

// Returns how many bytes off each borrower is that isn't within 5% of its part, apart from what
// it's ahead or behind by when the run stops. By the notes, that's what it can be owed, its
// entitlement, and the entitlement that it lacked when new.
fn Gateway.wrong_parts(self) -> List<Int> {
  borrowers =
    @flows.filter(busy => busy.spells is none and busy.gap == 0s and busy.socket.refuses == 0)
  lent = borrowers.sum(busy => busy.borrowed)
  shares = borrowers.sum(busy => @share_of(busy))
  slack = 15_000 + 2 * 7500 + 4 * borrowers.sum(busy => busy.bytes)
  borrowers.filter_map(busy => {
    part = lent * @share_of(busy) / shares
    if (busy.borrowed - part).abs() <= part / 20 + slack { none } else { busy.borrowed - part }
  })
}

fn Gateway.expect_split_by_shares(self) { expect @wrong_parts() == [] }

// The tunnel earns a byte each microsecond.
fn Gateway.percent_used(self) -> Int { @flows.sum(busy => busy.sent) * 100 / @run_micros }

test "busy borrowers get their shares, though other flows start and stop" (seed: u64) {
  var gateway = borrowing_gateway(seed, largest: 7500)
  gateway.add_flows_that_stop(largest: 15_000)
  gateway.run()
  gateway.expect_split_by_shares()
}

test "busy borrowers get their shares, though other borrowers start and stop" (seed: u64) {
  var gateway = borrowing_gateway(seed, largest: 7500)
  gateway.add_flows_that_stop(largest: 7500, peak: 1_000_000)
  gateway.run()
  gateway.expect_split_by_shares()
}

test "busy borrowers get their shares on a timer that's within the limit" (seed: u64) {
  largest = each(1500, 3000)
  var gateway = borrowing_gateway(seed, largest)
  if gateway.rng.below(2) == 0 { gateway.add_flows_that_stop(largest: 15_000) }
  gateway.run_on_timers(largest)
  gateway.expect_split_by_shares()
}

test "busy borrowers split the whole tunnel beside full sockets, however those retry" (seed: u64) {
  var gateway = borrowing_gateway(seed, largest: 1500)
  gateway.add_flows_that_give_back(largest: 1500, takes: 0)
  gateway.run_micros = 3_000_000
  if gateway.rng.below(2) == 0 { gateway.run() } else { gateway.run_on_timers(largest: 1500) }
  expect gateway.percent_used() >= 99
  gateway.expect_split_by_shares()
}

test "busy borrowers split what's left by sockets that are full now and then" (seed: u64) {
  var gateway = borrowing_gateway(seed, largest: 1500)
  gateway.add_flows_that_give_back(largest: 1500, takes: gateway.rng.between(1, 3))
  gateway.run()
  expect gateway.percent_used() >= 95

  // A rare start skews the split until a few megabytes have been lent, which takes a longer run.
  if not gateway.wrong_parts().is_empty() {
    gateway.run_micros *= 100
    gateway.run()
  }

  gateway.expect_split_by_shares()
}

test "busy borrowers split what's left by flows that send a few datagrams each tick" (seed: u64) {
  var gateway = borrowing_gateway(seed, largest: 1500)
  gateway.add_flows_that_send_batches()
  gateway.run_micros = 3_000_000

  // The README warns of borrowers that stop when the others' timers are late too.
  if gateway.rng.below(3) == 0 {
    gateway.run()
  } else {
    gateway.keep_batches_to_own_rates()
    gateway.run_on_timers(largest: 1500)
  }

  expect gateway.percent_used() >= 95
  gateway.expect_split_by_shares()
}
