// Examples of turns, and of when a tunnel starts and stops saving up for a datagram.

import pacer { FlowConfig, FlowId, Pacer, TunnelConfig, TunnelId }
import ./helpers { at, limits, plain_flow, small_flow, small_tunnel, start }

test "small datagrams don't crowd out large ones at a busy tunnel" {
  var pacer = Pacer(), large_sent = 0
  east = pacer.add_tunnel(small_tunnel(burst: 500))
  small = pacer.add_flow(east, small_flow(), start)
  large = pacer.add_flow(east, small_flow(), start)
  for ms in 0..=60_000 by 10 {
    while pacer.admit(small, 10, start + ms * 1ms) == :send {}
    if pacer.admit(large, 250, start + ms * 1ms) == :send { large_sent += 250 }
  }

  // Half the tunnel's rate, for the whole minute.
  expect large_sent == 30_000
}

test "a flow of large datagrams gets its share while flows of small ones come and go" {
  var pacer = Pacer(), large_sent = 0
  east = pacer.add_tunnel(small_tunnel(burst: 500))
  large = pacer.add_flow(east, small_flow(share: 9), start)
  var visitor = pacer.add_flow(east, small_flow(), start)
  for ms in 0..=60_000 by 10 {
    now = start + ms * 1ms
    if ms % 500 == 0 {
      pacer.remove_flow(visitor, now)
      visitor = pacer.add_flow(east, small_flow(), now)
    }

    while pacer.admit(visitor, 10, now) == :send {}
    if pacer.admit(large, 250, now) == :send { large_sent += 250 }
  }

  // Nine tenths of the tunnel's rate for the whole minute is 54,000 bytes.
  expect 53_000 <= large_sent <= 54_500
}

// Returns a tunnel that's saving up for 400 bytes from the first flow, which are due at 400ms.
fn saving_tunnel(edit pacer: Pacer) -> (TunnelId, FlowId, FlowId) {
  east = pacer.add_tunnel(small_tunnel(burst: 500))
  first = pacer.add_flow(east, small_flow(share: 8), start)
  second = pacer.add_flow(east, small_flow(burst: 5000), start)
  expect pacer.admit(second, 500, start) == :send
  expect pacer.admit(first, 400, start) == :wait_until(start + 400ms)
  (east, first, second)
}

test "others have to leave room for the datagram that a tunnel is saving up for" {
  var pacer = Pacer()
  (_, first, second) = saving_tunnel(edit pacer)
  expect pacer.admit(second, 50, start + 100ms) == :wait_until(start + 450ms)
  expect pacer.admit(second, 0, start + 100ms) == :send
  expect pacer.admit(second, 50, start + 450ms) == :send
  expect pacer.admit(first, 400, start + 450ms) == :send
}

test "a datagram whose turn is earlier takes the place of the one that's being saved for" {
  var pacer = Pacer()
  (_, first, second) = saving_tunnel(edit pacer)
  expect pacer.admit(second, 5, start) == :wait_until(start + 5ms)
  expect pacer.admit(first, 400, start) == :wait_until(start + 405ms)
}

test "a sender that never comes back holds its tunnel up for just one more burst" {
  var pacer = Pacer()
  (_, _, second) = saving_tunnel(edit pacer)
  expect pacer.admit(second, 500, start) == :wait_until(start + 900ms)
  expect pacer.admit(second, 500, start + 900ms) == :send
}

test "a sender that comes back too late has lost its turn" {
  var pacer = Pacer()
  (_, first, second) = saving_tunnel(edit pacer)
  expect pacer.admit(second, 500, start + 900ms) == :send

  // Its turn has moved from 50ms to 950ms. The other's is at 956ms for 7 bytes, or 948ms for 6.
  expect pacer.admit(first, 400, start + 900ms) == :wait_until(start + 1300ms)
  (bytes, due) = each((7, 1307ms), (6, 906ms))
  expect pacer.admit(second, bytes, start + 900ms) == :wait_until(start + due)
}

test "if the tunnel speeds up, a saving lasts until its sender is due and then lapses sooner" {
  var pacer = Pacer()
  (east, first, second) = saving_tunnel(edit pacer)
  for _ in 0..4 { pacer.report(east, :loss, start) }
  expect pacer.admit(first, 400, start) == :wait_until(start + 4s)
  (now, lapse) = each((0s, 4500ms), (4s, 4500ms), (5s, 5400ms))
  for _ in 0..3 { pacer.report(east, :clean, start + now) }
  expect pacer.admit(second, 500, start + now) == :wait_until(start + lapse)
}

test "a tunnel stops saving up for a flow that goes, or a datagram that no longer fits" {
  var pacer = Pacer()
  (east, first, second) = saving_tunnel(edit pacer)
  match each(0..4) {
    0 => pacer.remove_flow(first, start)
    1 => pacer.move_flow(first, pacer.add_tunnel(small_tunnel()), start)
    2 => pacer.configure_flow(first, small_flow(burst: 1), start)
    else => pacer.configure_tunnel(east, small_tunnel(burst: 300), start)
  }

  expect pacer.admit(second, 300, start + 300ms) == :send
}

test "a tunnel goes on saving up through new settings that the datagram still fits" {
  var pacer = Pacer()
  (east, first, second) = saving_tunnel(edit pacer)
  if each(false, true) {
    pacer.configure_flow(first, small_flow(share: 2, burst: 400).with_peak(1), start)
  } else {
    pacer.configure_tunnel(east, small_tunnel(burst: 450), start)
  }

  expect pacer.admit(second, 50, start + 300ms) == :wait_until(start + 450ms)
  expect pacer.admit(first, 400, start + 400ms) == :send
}

test "a flow loses its turn if its burst or its tunnel's is too small, even for a moment" {
  (burst, second_due) = each((1999, 2200), (2000, 4200))
  var pacer = Pacer()
  tunnel = pacer.add_tunnel(limits())
  first = pacer.add_flow(tunnel, plain_flow(), at(0))
  second = pacer.add_flow(tunnel, plain_flow(), at(0))
  heavy = pacer.add_flow(tunnel, plain_flow(share: 2), at(0))
  expect pacer.admit(heavy, 15_000, at(0)) == :send
  expect pacer.admit(first, 2000, at(0)) == :wait_until(at(2000))

  is_tunnels = each(true, false)
  for size in [burst, 15_000] {
    if is_tunnels {
      pacer.configure_tunnel(tunnel, limits(size), at(1000))
    } else {
      pacer.configure_flow(first, FlowConfig(share: 1, burst: size), at(1000))
    }
  }

  expect pacer.admit(first, 2000, at(1500)) == :wait_until(at(2000))
  expect pacer.admit(second, 2200, at(1500)) == :wait_until(at(second_due))
}

test "the largest datagram can wait behind another as large" {
  var pacer = Pacer()
  huge = 1 << 56
  east = pacer.add_tunnel(TunnelConfig(ceiling: huge, floor: 1, step: 1, burst: 2 * huge))
  flows = List.filled_by(4, _ => pacer.add_flow(east, small_flow(burst: huge), start))
  verdicts = flows.map(flow => pacer.admit(flow, huge, start))
  expect verdicts == [:send, :send, :wait_until(start + 1s), :wait_until(start + 2s)]
}
