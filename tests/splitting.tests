// Busy borrowers get what's spare and split it by their shares, whatever goes on around them.

import pacer { FlowConfig, Pacer, TunnelConfig }
import random
import ./busy { Busy, Socket, add_busy, run_passes_until, run_shuffled_until, run_until }
import ./helpers { at, is_near, limits }

// Returns borrowers with shares of 1 and 100, and a third flow with no peak.
fn borrowers_and_plain_flow(edit pacer: Pacer, bytes: Size, third_share: Int) -> List<Busy> {
  tunnel = pacer.add_tunnel(limits())
  [
    add_busy(edit pacer, tunnel, 1, bytes, peak: 1_000_000),
    add_busy(edit pacer, tunnel, 100, bytes, peak: 1_000_000),
    add_busy(edit pacer, tunnel, third_share, 1500),
  ]
}

test "a flow that starts and stops doesn't hand the loans to the smallest borrower" {
  (busy_for, quiet_for, most) = each((100ms, 50ms, 7500), (1s, 500ms, 8500))
  is_shuffled = each(false, true)
  var pacer = Pacer(), flows = borrowers_and_plain_flow(edit pacer, 1200, 100), rng = random.new(1)
  flows[2].spells = (busy_for, quiet_for)
  if is_shuffled {
    run_shuffled_until(edit pacer, edit flows, at(600_000_000), edit rng)
  } else {
    run_until(edit pacer, edit flows, at(600_000_000))
  }

  expect 600 * 5000 <= flows[0].sent <= 600 * most and flows[1].sent >= 600 * 550_000
}

test "a coarse timer doesn't lose the split" {
  timer = each(1000, 2000, 3000, 4000)
  var pacer = Pacer()
  var flows =
    borrowers_and_plain_flow(edit pacer, 1500, 100_000)[..2].map(busy => Busy { ..busy, timer })
  run_passes_until(edit pacer, edit flows, at(600_000_000))
  expect 600 * 7500 <= flows[0].sent <= 600 * 12_500 and flows[1].sent >= 600 * 950_000
}

test "a tunnel that earns several datagrams each microsecond doesn't lose the split" {
  rate = 12_500_000_000
  var pacer = Pacer(), rng = random.new(1)
  tunnel = pacer.add_tunnel(TunnelConfig(ceiling: rate, floor: rate, step: 1, burst: 64_000))
  _ = pacer.add_flow(tunnel, FlowConfig(share: 100_000, burst: 64_000), at(0))
  var flows = [1, 100].map(share => {
    config = FlowConfig(share, burst: 64_000).with_peak(rate)
    Busy { flow: pacer.add_flow(tunnel, config, at(0)), bytes: 1500 }
  })

  run_shuffled_until(edit pacer, edit flows, at(20_000), edit rng)
  expect 2_400_000 <= flows[0].sent <= 2_600_000 and flows[1].sent >= 247_000_000
}

test "a borrower that its peak holds back doesn't hand the loans to the smallest" {
  var pacer = Pacer()
  tunnel = pacer.add_tunnel(limits())
  _ = add_busy(edit pacer, tunnel, 100_000, 1500)
  var flows = [(1, 20_000), (100, 1_000_000), (100, 100_000)].map(
    ((share, peak)) => add_busy(edit pacer, tunnel, share, 1500, peak)
  )
  run_until(edit pacer, edit flows, at(60_000_000))

  // The third gets its peak, and the others split 900,000.
  expect 60 * 8500 <= flows[0].sent <= 60 * 9500 and flows[2].sent >= 60 * 99_000
}

test "a large borrower that stops while it's waiting doesn't hand the loans to the smallest" {
  var pacer = Pacer()
  tunnel = pacer.add_tunnel(limits())
  _ = add_busy(edit pacer, tunnel, 100_000, 1500)
  var flows = [(1, 200), (100, 1500), (1000, 7500)].map(
    ((share, bytes)) => add_busy(edit pacer, tunnel, share, bytes, peak: 2_000_000)
  )
  flows[2].spells = (70ms, 60ms)
  run_until(edit pacer, edit flows, at(60_000_000))
  expect flows[0].borrowed * 90 <= flows[1].borrowed <= flows[0].borrowed * 110
}

test "a large borrower whose socket is full now and then doesn't hand the loans to the smallest" {
  timer = each(1, 3000)
  var pacer = Pacer()
  var flows =
    borrowers_and_plain_flow(edit pacer, 1500, 100_000)[..2].map(busy => Busy { ..busy, timer })
  flows[1].socket = Socket { refuses: each(1, 3), takes: each(1, 9) }
  run_passes_until(edit pacer, edit flows, at(60_000_000))

  // What it gave back still counts against it.
  expect is_near(flows[1].sent + flows[1].given_back, flows[0].borrowed * 100)
}
