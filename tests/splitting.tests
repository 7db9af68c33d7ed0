// Examples of how busy borrowers split a tunnel's loans over a long run: by their shares, whatever
// goes on around them. A test belongs here if it compares one borrower's total with another's.

import pacer { FlowConfig, Pacer, TunnelConfig, TunnelId }
import random
import ./busy {
  Busy, Socket, add_busy, flow_and_borrower, full_socket, run_passes_until, run_shuffled_until,
  run_until,
}
import ./helpers { at, borrower, is_near, limits, minute }

test "borrowers split what's lent by their shares, and what one's peak leaves goes to the other" {
  (small_bytes, large_bytes) = each((200, 1400), (1400, 200))
  (peak, small_sent, large_sent) =
    each((1_000_000, 2_475_000, 7_425_000), (300_000, 6_900_000, 3_000_000))

  var pacer = Pacer()
  tunnel = pacer.add_tunnel(limits())
  voice = pacer.add_flow(tunnel, FlowConfig(share: 46, burst: 3000), at(0))
  var flows = [
    Busy { flow: pacer.add_flow(tunnel, borrower(1), at(0)), bytes: small_bytes },
    Busy { flow: pacer.add_flow(tunnel, borrower(3, peak), at(0)), bytes: large_bytes },
    Busy { flow: voice, bytes: 200, gap: 20ms },
  ]

  is_reversed = each(false, true)
  if is_reversed { flows.reverse() }
  run_until(edit pacer, edit flows, at(10_000_000))
  if is_reversed { flows.reverse() }
  expect is_near(flows[0].sent, small_sent) and is_near(flows[1].sent, large_sent)
  expect flows[2].waits == 0
}

// Returns a tunnel that's nearly all spare, and two borrowers with shares of 1 and 3.
fn two_borrowers(edit pacer: Pacer, sizes: (Int, Int)) -> (TunnelId, [Busy; 2]) {
  tunnel = pacer.add_tunnel(limits())
  _ = pacer.add_flow(tunnel, FlowConfig(share: 996, burst: 3000), at(0))
  (
    tunnel,
    [
      Busy { flow: pacer.add_flow(tunnel, borrower(1), at(0)), bytes: sizes.0 },
      Busy { flow: pacer.add_flow(tunnel, borrower(3), at(0)), bytes: sizes.1 },
    ],
  )
}

type Absence = quiet | on_another_tunnel | under_a_low_peak

test "time spent quiet, on another tunnel or under a low peak earns no larger part later" {
  var pacer = Pacer()
  var (tunnel, flows) = two_borrowers(edit pacer, each((400, 1400), (1400, 400)))
  run_until(edit pacer, edit flows, at(100_000))

  absent = each(0, 1)
  flow = flows[absent].flow
  config = pacer.flow_config(flow) else panic("it's there")
  match each(Absence.all) {
    :quiet => flows[absent].asks_at = at(2_000_000)
    :on_another_tunnel => pacer.move_flow(flow, pacer.add_tunnel(limits()), at(100_000))
    :under_a_low_peak => pacer.configure_flow(flow, config.with_peak(50_000), at(100_000))
  }

  run_until(edit pacer, edit flows, at(1_999_999))
  pacer.move_flow(flow, tunnel, at(2_000_000))
  pacer.configure_flow(flow, config, at(2_000_000))
  for edit busy in flows { busy.sent = 0 }
  run_until(edit pacer, edit flows, at(4_000_000))
  expect is_near(flows[0].sent, 500_000) and is_near(flows[1].sent, 1_500_000)
}

test "a borrower gains nothing by pausing until the line has forgotten it" {
  var pacer = Pacer()
  var (_, flows) = two_borrowers(edit pacer, (1400, 1400))
  pacer.configure_flow(flows[1].flow, borrower(300), at(0))
  flows[0].gap = each(31ms, 61ms, 200ms)
  run_until(edit pacer, edit flows, at(5_000_000))
  expect flows[0].sent <= 5_000_000 / 301 + 3000 + 1400
}

test "a borrower gains nothing by hopping to another tunnel and back" {
  var pacer = Pacer()
  var (tunnel, flows) = two_borrowers(edit pacer, (400, 1400))
  other = pacer.add_tunnel(limits())
  for micros in 10_000..=2_000_000 by 10_000 {
    run_until(edit pacer, edit flows, at(micros))
    for to in [other, tunnel] { pacer.move_flow(flows[0].flow, to, at(micros)) }
    flows[0].asks_at = at(micros)
  }

  expect flows[0].sent <= 500_000 * 105 / 100
}

test "a borrower gains nothing by being first to ask when a tunnel stops saving" {
  var pacer = Pacer()
  var (tunnel, flows) = two_borrowers(edit pacer, (1400, 1400))
  heavy = FlowConfig(share: 99, burst: each(15_000, 3000)).with_peak(2_000_000)
  pacer.configure_flow(flows[1].flow, heavy, at(0))

  // Every 100ms, it has the tunnel save up for a whole burst, and never comes back for it.
  greedy = pacer.add_flow(tunnel, FlowConfig(share: 9000, burst: 15_000), at(0))
  for micros in 100_000..=10_000_000 by 100_000 {
    run_until(edit pacer, edit flows, at(micros))
    _ = pacer.admit(greedy, 15_000, at(micros))
  }

  expect (flows[0].sent - (flows[0].sent + flows[1].sent) / 100).abs() <= 15_000
}

test "giving the same settings again and again doesn't change the split" {
  var pacer = Pacer()
  var (tunnel, flows) = two_borrowers(edit pacer, (400, 1400))
  for micros in 5000..=2_000_000 by 5000 {
    run_until(edit pacer, edit flows, at(micros))
    pacer.configure_flow(flows[0].flow, borrower(1), at(micros))
    pacer.configure_tunnel(tunnel, limits(), at(micros))
  }

  expect is_near(flows[0].sent, 500_000) and is_near(flows[1].sent, 1_500_000)
}

test "repeating a borrower's settings doesn't cost it its loans on a slow tunnel" {
  var pacer = Pacer()
  tunnel = pacer.add_tunnel(TunnelConfig(ceiling: 10_000, floor: 10_000, step: 1, burst: 15_000))
  _ = pacer.add_flow(tunnel, FlowConfig(share: 998, burst: 15_000), at(0))
  var flows = [1500, 1400].map(bytes => add_busy(edit pacer, tunnel, 1, bytes, peak: 1_000_000))
  config = pacer.flow_config(flows[0].flow) else panic("it's there")
  for micros in 0..600_000_000 by 100_000 {
    pacer.configure_flow(flows[0].flow, config, at(micros))
    run_until(edit pacer, edit flows, at(micros + 99_999))
  }

  expect flows.all(busy => is_near(busy.sent, 600 * 5000))
}

// Returns borrowers with shares of 1 and 100, and a third flow with no peak.
fn borrowers_and_plain_flow(edit pacer: Pacer, bytes: Size, third_share: Int) -> List<Busy> {
  tunnel = pacer.add_tunnel(limits())
  [
    add_busy(edit pacer, tunnel, 1, bytes, peak: 1_000_000),
    add_busy(edit pacer, tunnel, 100, bytes, peak: 1_000_000),
    add_busy(edit pacer, tunnel, third_share, 1500),
  ]
}

test "a flow that starts and stops doesn't hand the loans to the smallest borrower" {
  (busy_for, quiet_for, most) = each((100ms, 50ms, 7500), (1s, 500ms, 8500))
  is_shuffled = each(false, true)
  var pacer = Pacer(), flows = borrowers_and_plain_flow(edit pacer, 1200, 100), rng = random.new(1)
  flows[2].spells = (busy_for, quiet_for)
  if is_shuffled {
    run_shuffled_until(edit pacer, edit flows, at(600_000_000), edit rng)
  } else {
    run_until(edit pacer, edit flows, at(600_000_000))
  }

  expect 600 * 5000 <= flows[0].sent <= 600 * most and flows[1].sent >= 600 * 550_000
}

test "a coarse timer doesn't lose the split" {
  timer = each(1000, 2000, 3000, 4000)
  var pacer = Pacer()
  var flows =
    borrowers_and_plain_flow(edit pacer, 1500, 100_000)[..2].map(busy => Busy { ..busy, timer })
  run_passes_until(edit pacer, edit flows, at(600_000_000))
  expect 600 * 7500 <= flows[0].sent <= 600 * 12_500 and flows[1].sent >= 600 * 950_000
}

test "a tunnel that earns several datagrams each microsecond doesn't lose the split" {
  rate = 12_500_000_000
  var pacer = Pacer(), rng = random.new(1)
  tunnel = pacer.add_tunnel(TunnelConfig(ceiling: rate, floor: rate, step: 1, burst: 64_000))
  _ = pacer.add_flow(tunnel, FlowConfig(share: 100_000, burst: 64_000), at(0))
  var flows = [1, 100].map(share => {
    config = FlowConfig(share, burst: 64_000).with_peak(rate)
    Busy { flow: pacer.add_flow(tunnel, config, at(0)), bytes: 1500 }
  })

  run_shuffled_until(edit pacer, edit flows, at(20_000), edit rng)
  expect 2_400_000 <= flows[0].sent <= 2_600_000 and flows[1].sent >= 247_000_000
}

test "a borrower that its peak holds back doesn't hand the loans to the smallest" {
  var pacer = Pacer()
  tunnel = pacer.add_tunnel(limits())
  _ = add_busy(edit pacer, tunnel, 100_000, 1500)
  var flows = [(1, 20_000), (100, 1_000_000), (100, 100_000)].map(
    ((share, peak)) => add_busy(edit pacer, tunnel, share, 1500, peak)
  )
  run_until(edit pacer, edit flows, at(60_000_000))

  // The third gets its peak, and the others split 900,000.
  expect 60 * 8500 <= flows[0].sent <= 60 * 9500 and flows[2].sent >= 60 * 99_000
}

test "a large borrower that stops while it's waiting doesn't hand the loans to the smallest" {
  var pacer = Pacer()
  tunnel = pacer.add_tunnel(limits())
  _ = add_busy(edit pacer, tunnel, 100_000, 1500)
  var flows = [(1, 200), (100, 1500), (1000, 7500)].map(
    ((share, bytes)) => add_busy(edit pacer, tunnel, share, bytes, peak: 2_000_000)
  )
  flows[2].spells = (70ms, 60ms)
  run_until(edit pacer, edit flows, at(60_000_000))
  expect flows[0].borrowed * 90 <= flows[1].borrowed <= flows[0].borrowed * 110
}

test "a large borrower whose socket is full now and then doesn't hand the loans to the smallest" {
  timer = each(1, 3000)
  var pacer = Pacer()
  var flows =
    borrowers_and_plain_flow(edit pacer, 1500, 100_000)[..2].map(busy => Busy { ..busy, timer })
  flows[1].socket = Socket { refuses: each(1, 3), takes: each(1, 9) }
  run_passes_until(edit pacer, edit flows, at(60_000_000))

  // What it gave back still counts against it.
  expect is_near(flows[1].sent + flows[1].given_back, flows[0].borrowed * 100)
}

test "loans that were given back still count against a borrower" {
  var pacer = Pacer()
  var (_, flows) = two_borrowers(edit pacer, (1400, 1400))
  run_until(edit pacer, edit flows, at(100_000))

  // If it retried at once, it could be admitted and give back for ever at one instant.
  flows[0].socket = full_socket(retry: 1us)
  for edit busy in flows { busy.sent = 0 }
  run_until(edit pacer, edit flows, at(1_100_000))

  // The second has had the whole tunnel, and the first has been admitted a third as much.
  expect is_near(flows[0].given_back, 1_000_000 / 3) and is_near(flows[1].sent, 1_000_000)
}

test "the others split what a full socket leaves by their shares" {
  var pacer = Pacer(), flows = flow_and_borrower(edit pacer), rng = random.new(1)
  tunnel = pacer.tunnel_of(flows[0].flow) else panic("it's there")
  flows.push(add_busy(edit pacer, tunnel, 1, 1200, peak: 1_000_000))
  flows[0].socket = full_socket(retry: 1ms)
  if each(false, true) {
    run_shuffled_until(edit pacer, edit flows, at(minute), edit rng)
  } else {
    run_until(edit pacer, edit flows, at(minute))
  }

  expect is_near(flows[1].sent, 60 * 750_000) and is_near(flows[2].sent, 60 * 250_000)
}

test "a borrower has its part again once its socket has cleared" {
  var pacer = Pacer(), flows = flow_and_borrower(edit pacer)
  run_until(edit pacer, edit flows, at(19_999_999))
  flows[0].socket = full_socket(retry: 1ms)
  run_until(edit pacer, edit flows, at(39_999_999))
  flows[0].socket = Socket {}
  run_until(edit pacer, edit flows, at(minute))
  expect is_near(flows[0].sent, 60 * 166_667) and is_near(flows[1].sent, 60 * 833_333)
}

test "loans that are given back don't hand the others' loans to the smallest" {
  share = each(3, 10, 100)
  var pacer = Pacer()
  tunnel = pacer.add_tunnel(limits())
  _ = add_busy(edit pacer, tunnel, 100_000, 1500)
  var flows = [(1, 1500), (1000, 1500), (share, 1200)].map(
    ((weight, bytes)) => add_busy(edit pacer, tunnel, weight, bytes, peak: 2_000_000)
  )

  // What does go keeps its own bucket empty.
  flows[1].socket = Socket { refuses: 100, takes: 3, retry: (220 + 200 * each(0..10)) * 1us }
  run_until(edit pacer, edit flows, at(10_000_000))
  lent = flows[0].borrowed + flows[2].borrowed
  expect (flows[0].borrowed - lent / (1 + share)).abs() <= 45_000
  expect flows.sum(busy => busy.sent) >= 10 * 950_000
}
