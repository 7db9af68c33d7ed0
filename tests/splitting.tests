// Busy borrowers split what's lent by their shares, whatever goes on around them.

import pacer { Pacer, TunnelId }
import random
import ./busy { Busy, add_busy, at, limits, run_shuffled_until, run_until }

// Returns borrowers with shares of 1 and 100, and a third flow with no peak.
fn three_flows(edit pacer: Pacer, bytes: Size, third_share: Int) -> List<Busy> {
  tunnel = pacer.add_tunnel(limits())
  [
    add_busy(edit pacer, tunnel, 1, bytes, peak: 1_000_000),
    add_busy(edit pacer, tunnel, 100, bytes, peak: 1_000_000),
    add_busy(edit pacer, tunnel, third_share, 1500),
  ]
}

test "a flow that starts and stops doesn't hand the loans to the smallest borrower" {
  (busy_for, quiet_for, most) = each((100_000, 50_000, 7500), (1_000_000, 500_000, 8500))
  is_shuffled = each(false, true)
  var pacer = Pacer(), flows = three_flows(edit pacer, 1200, 100), rng = random.new(1)
  for start in 0..600_000_000 by busy_for + quiet_for {
    for (end, active) in [(start + busy_for, 3), (start + busy_for + quiet_for, 2)] {
      if is_shuffled {
        run_shuffled_until(edit pacer, edit flows[..active], at(end - 1), edit rng)
      } else {
        run_until(edit pacer, edit flows[..active], at(end - 1))
      }
    }

    flows[2].asks_at = at(start + busy_for + quiet_for)
  }

  expect 600 * 5000 <= flows[0].sent <= 600 * most and flows[1].sent >= 600 * 550_000
}
