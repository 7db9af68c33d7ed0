// Borrowers on gateways that are drawn at random. These check what splitting.tests and
// spare_rate.tests give examples of: that loans are split by shares, and that little goes unused.

import pacer { FlowConfig, Pacer }
import random
import ./busy { Busy, Socket, add_busy, run_passes_until, run_shuffled_until, run_until }
import ./gateway { Gateway }
import ./helpers { at, limits }

// Returns the bytes per second that each flow should get: its own rate and the same loan per share,
// up to its peak, with the loan as large as the tunnel allows.
fn fair_rates(pacer: Pacer, flows: [Busy]) -> List<F64> {
  var low = 0.0, high = 1_000_000.0, rates = List<F64>()
  for _ in 0..40 {
    loan = (low + high) / 2.0
    rates = flows.map(busy => {
      config = pacer.flow_config(busy.flow) else panic("it's there")
      own = pacer.flow_rate(busy.flow) else panic("it's there")
      min(F64(own) + loan * F64(config.share), F64(config.peak else panic("it has one")))
    })

    if rates.sum() > 1_000_000.0 { high = loan } else { low = loan }
  }

  rates
}

test "busy borrowers get their shares, whatever their sizes, peaks and order" (seed: u64) {
  var rng = random.new(seed), pacer = Pacer(), flows = List<Busy>()
  tunnel = pacer.add_tunnel(limits())
  _ = pacer.add_flow(tunnel, FlowConfig(share: 1 << rng.below(16), burst: 1), at(0))
  for _ in 0..rng.between(2, 7) {
    bytes = rng.choice([200, 1400, 7500, rng.between(200, 7500)]) else panic("there are four")
    peak = if rng.below(3) == 0 { rng.between(50_000, 1_000_000) } else { 2_000_000 }
    config = FlowConfig(share: 1 << rng.below(8), burst: bytes + 15_000).with_peak(peak)
    flows.push(Busy { flow: pacer.add_flow(tunnel, config, at(0)), bytes })
  }

  // The first second uses up what the buckets began with.
  run_until(edit pacer, edit flows, at(1_000_000))
  for edit busy in flows { busy.sent = 0 }
  for second in 2..=5 {
    rng.shuffle(edit flows)
    run_until(edit pacer, edit flows, at(second * 1_000_000))
  }

  // Each is within 2% of its part, apart from what it's ahead or behind by when the run stops.
  for index, rate in fair_rates(pacer, flows) {
    expect (F64(flows[index].sent) - 4.0 * rate).abs() <= 0.02 * 4.0 * rate + 45_000.0
  }
}

// Returns a gateway with a few busy borrowers, whose peaks never hold them back.
fn borrowing_gateway(seed: u64, largest: Size) -> Gateway {
  var gateway = Gateway(random.new(seed), limits(), run_micros: 10_000_000)
  for _ in 0..gateway.rng.between(2, 4) {
    gateway.flows.push(gateway.any_flow([1, 1, 3, 10, 100, 100], largest, peak: 2_000_000))
  }

  // A quiet flow may leave them little but loans.
  if gateway.rng.below(2) == 0 { _ = gateway.any_flow([100, 1000, 100_000], largest) }
  gateway
}

fn Gateway.any_flow(edit self, shares: [Int], largest: Size, peak: Int? = none) -> Busy {
  share = @rng.choice(shares) else panic("there are some")
  bytes = @rng.choice([1200, largest, @rng.between(200, largest)]) else panic("there are three")
  add_busy(edit @pacer, @tunnel, share, bytes, peak)
}

fn Gateway.add_flows_that_stop(edit self, largest: Size, peak: Int? = none) {
  for _ in 0..@rng.between(1, 2) {
    spells = (@rng.between(5, 200) * 1ms, @rng.between(20, 200) * 1ms)
    @flows.push(Busy { ..@any_flow([10, 100, 1000], largest, peak), spells })
  }
}

// Their sockets take this many datagrams between refusals.
fn Gateway.add_flows_that_give_back(edit self, largest: Size, takes: Int) {
  for _ in 0..@rng.between(1, 2) {
    refuses = @rng.choice([1, 2, 10, 100]) else panic("there are four")
    slowest = @rng.choice([200, 1500, 20_000]) else panic("there are three")
    socket = Socket { refuses, takes, retry: @rng.between(100, slowest) * 1us }
    peak = @rng.choice([10_000, 300_000, 2_000_000, 2_000_000])
    @flows.push(Busy { ..@any_flow([1, 10, 100, 1000], largest, peak), socket })
  }
}

// They send a few small datagrams at a time, which their own buckets may or may not hold.
fn Gateway.add_flows_that_send_batches(edit self) {
  for _ in 0..@rng.between(1, 2) {
    (batch, gap) = (@rng.between(1, 5), @rng.between(500, 4000) * 1us)
    @flows.push(Busy {
      ..@any_flow([10, 100, 1000], 1500, peak: 2_000_000),
      bytes: 200,
      batch,
      gap,
    })
  }
}

// Spreads the batches out, so that they need no loans.
fn Gateway.keep_batches_to_own_rates(edit self) {
  for edit busy in @flows {
    rate = @pacer.flow_rate(busy.flow) else panic("it's there")
    earned_in = (busy.batch * busy.bytes * 1_000_000).ceil_div(rate) * 1us
    if busy.gap > 0s { busy.gap = max(busy.gap, earned_in) }
  }
}

fn Gateway.run(edit self) {
  @rng.shuffle(edit @flows)
  if @rng.below(2) == 0 {
    run_shuffled_until(edit @pacer, edit @flows, at(@run_micros), edit @rng)
  } else {
    run_until(edit @pacer, edit @flows, at(@run_micros))
  }
}

// The README's limit is the time that the tunnel takes to earn half its burst, less two datagrams.
fn Gateway.run_on_timers(edit self, largest: Size) {
  limit = 7500 - 2 * largest
  timer = min(@rng.between(1, 2 * limit), limit)
  for edit busy in @flows {
    busy.timer = timer
    busy.gap = busy.gap.micros().round_up(timer) * 1us
  }

  if @rng.below(2) == 0 { return @run() }
  @rng.shuffle(edit @flows)
  run_passes_until(edit @pacer, edit @flows, at(@run_micros))
}

// Returns how many bytes off each borrower is that isn't within 5% of its part, apart from what
// it's ahead or behind by when the run stops. By the notes, that's what it can be owed, its
// entitlement, and the entitlement that it lacked when new.
fn Gateway.wrong_parts(self) -> List<Int> {
  borrowers =
    @flows.filter(busy => busy.spells is none and busy.gap == 0s and busy.socket.refuses == 0)
  lent = borrowers.sum(busy => busy.borrowed)
  shares = borrowers.sum(busy => @share_of(busy))
  slack = 15_000 + 2 * 7500 + 4 * borrowers.sum(busy => busy.bytes)
  borrowers.filter_map(busy => {
    part = lent * @share_of(busy) / shares
    if (busy.borrowed - part).abs() <= part / 20 + slack { none } else { busy.borrowed - part }
  })
}

fn Gateway.expect_split_by_shares(self) { expect @wrong_parts() == [] }

// The tunnel earns a byte each microsecond.
fn Gateway.percent_used(self) -> Int { @flows.sum(busy => busy.sent) * 100 / @run_micros }

test "busy borrowers get their shares, though other flows start and stop" (seed: u64) {
  var gateway = borrowing_gateway(seed, largest: 7500)
  gateway.add_flows_that_stop(largest: 15_000)
  gateway.run()
  gateway.expect_split_by_shares()
}

// This asks more than the README promises, since its datagrams can be over a quarter of the burst.
// A very long search finds a few seeds that fail, such as 10975.
test "busy borrowers get their shares, though other borrowers start and stop" (seed: u64) {
  var gateway = borrowing_gateway(seed, largest: 7500)
  gateway.add_flows_that_stop(largest: 7500, peak: 1_000_000)
  gateway.run()
  gateway.expect_split_by_shares()
}

test "busy borrowers get their shares on a timer that's within the limit" (seed: u64) {
  largest = each(1500, 3000)
  var gateway = borrowing_gateway(seed, largest)
  if gateway.rng.below(2) == 0 { gateway.add_flows_that_stop(largest: 15_000) }
  gateway.run_on_timers(largest)
  gateway.expect_split_by_shares()
}

test "busy borrowers split the whole tunnel beside full sockets, however those retry" (seed: u64) {
  var gateway = borrowing_gateway(seed, largest: 1500)
  gateway.add_flows_that_give_back(largest: 1500, takes: 0)
  gateway.run_micros = 3_000_000
  if gateway.rng.below(2) == 0 { gateway.run() } else { gateway.run_on_timers(largest: 1500) }
  expect gateway.percent_used() >= 99
  gateway.expect_split_by_shares()
}

test "busy borrowers split what's left by sockets that are full now and then" (seed: u64) {
  var gateway = borrowing_gateway(seed, largest: 1500)
  gateway.add_flows_that_give_back(largest: 1500, takes: gateway.rng.between(1, 3))
  gateway.run()
  expect gateway.percent_used() >= 95

  // A rare start skews the split until a few megabytes have been lent, which takes a longer run.
  if not gateway.wrong_parts().is_empty() {
    gateway.run_micros *= 100
    gateway.run()
  }

  gateway.expect_split_by_shares()
}

test "busy borrowers split what's left by flows that send a few datagrams each tick" (seed: u64) {
  var gateway = borrowing_gateway(seed, largest: 1500)
  gateway.add_flows_that_send_batches()
  gateway.run_micros = 3_000_000

  // The README warns of borrowers that stop when the others' timers are late too.
  if gateway.rng.below(3) == 0 {
    gateway.run()
  } else {
    gateway.keep_batches_to_own_rates()
    gateway.run_on_timers(largest: 1500)
  }

  expect gateway.percent_used() >= 95
  gateway.expect_split_by_shares()
}
