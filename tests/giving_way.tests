// Examples of one borrower giving way to another. A test belongs here if it checks who is in a
// tunnel's line, or just how long a borrower is told to wait for them.

import pacer { FlowConfig, FlowId, Pacer, TunnelId }
import ./busy { Busy, run_until }
import ./helpers { at, borrower, limits, plain_flow }

// Returns a tunnel and two borrowers. The second, whose share is far larger, has been told to wait.
// The first has asked at 9,000, when there was room for it, and is giving way.
fn giving_way(edit pacer: Pacer) -> (TunnelId, FlowId, FlowId) {
  tunnel = pacer.add_tunnel(limits())
  booked = pacer.add_flow(tunnel, FlowConfig(share: 9899, burst: 15_000), at(0))
  light = pacer.add_flow(tunnel, borrower(1), at(0))
  heavy = pacer.add_flow(tunnel, borrower(100), at(0))
  for (flow, bytes) in [(light, 3000), (heavy, 3000), (booked, 9000)] {
    expect pacer.admit(flow, bytes, at(0)) == :send
  }

  expect pacer.admit(heavy, 1500, at(0)) == :wait_until(at(9000))

  // It waits for half the burst, both datagrams, the 1,396 bytes that it isn't entitled to, and
  // 2,735 more for being so far ahead.
  expect pacer.admit(light, 1500, at(9000)) == :wait_until(at(14_632))
  (tunnel, light, heavy)
}

test "a borrower that never comes back doesn't stop another's loans" {
  var pacer = Pacer()
  (_, light, _) = giving_way(edit pacer)
  expect pacer.admit(light, 1500, at(14_631)) == :wait_until(at(14_632))

  var flows = [Busy { flow: light, bytes: 1500, asks_at: at(14_632) }]
  run_until(edit pacer, edit flows, at(1_000_000))

  // It has had all that the tunnel earned above its half, but for what its peak couldn't make up.
  expect flows[0].sent >= 1_000_000 - 15_000 - 1500
}

test "a borrower that never comes back is forgotten within a burst of when it was due" {
  var pacer = Pacer()
  (tunnel, light, _) = giving_way(edit pacer)

  // This keeps the tunnel from ever having the room that it was told to wait for.
  other = pacer.add_flow(tunnel, FlowConfig(share: 1, burst: 30_000), at(9000))
  for micros in 10_000..=22_000 by 1000 {
    expect pacer.admit(other, 1000, at(micros)) == :send
    expect pacer.admit(light, 1500, at(micros)) is :wait_until(due) and due <= at(22_500)
  }

  expect pacer.admit(light, 1500, at(22_500)) == :send
}

test "nobody gives way to a borrower that has sent its last, gone or been given new settings" {
  var pacer = Pacer()
  (_, light, heavy) = giving_way(edit pacer)
  match each(0..4) {
    0 => expect pacer.admit(heavy, 1, at(9000)) == :send
    1 => pacer.remove_flow(heavy, at(9001))
    2 => pacer.move_flow(heavy, pacer.add_tunnel(limits()), at(9001))
    else => pacer.configure_flow(heavy, borrower(100).with_peak(none), at(9001))
  }

  expect pacer.admit(light, 1500, at(9001)) == :send
}

test "others wait for a borrower that has just sent, but only while its datagram is earned back" {
  var pacer = Pacer()
  (_, light, heavy) = giving_way(edit pacer)
  expect pacer.admit(heavy, 1000, at(11_000)) == :send
  expect pacer.admit(light, 1500, at(11_000)) == :wait_until(at(12_000))
  expect pacer.admit(light, 1500, at(12_000)) == :send

  // It didn't come straight back that time, so nobody waits for it after its next.
  expect pacer.admit(heavy, 1000, at(15_000)) == :send
  expect pacer.admit(light, 1500, at(15_000)) == :send
}

test "a datagram that's given back buys its borrower no more time in line" {
  var pacer = Pacer()
  (_, light, heavy) = giving_way(edit pacer)
  expect pacer.admit(heavy, 1000, at(11_000)) == :send
  for micros in [11_000, 11_400, 11_999] {
    expect pacer.admit(heavy, 1500, at(micros)) == :send
    expect pacer.admit(light, 1500, at(micros)) == :wait_until(at(micros + 1500))
    expect pacer.give_back(heavy, at(micros)) == 1500
    expect pacer.admit(light, 1500, at(micros)) == :wait_until(at(12_000))
  }

  expect pacer.admit(heavy, 1500, at(12_000)) == :send
  expect pacer.admit(light, 1500, at(12_000)) == :send
}

test "nobody waits for a borrower that has given back, once the tunnel's bucket is full" {
  var pacer = Pacer()
  (_, light, heavy) = giving_way(edit pacer)
  expect pacer.admit(heavy, 1500, at(14_800)) == :send
  expect pacer.give_back(heavy, at(14_800)) == 1500
  expect pacer.admit(light, 1500, at(14_800)) == :wait_until(at(15_000))
}

test "nobody gives way to a borrower that last asked before its tunnel's burst changed" {
  var pacer = Pacer()
  (tunnel, light, _) = giving_way(edit pacer)
  pacer.configure_tunnel(tunnel, limits(each(14_000, 15_002)), at(9001))
  expect pacer.admit(light, 1500, at(9001)) == :send
}

test "a borrower gains nothing by being the only one to know that a saving has ended" {
  var pacer = Pacer()
  (tunnel, light, heavy) = giving_way(edit pacer)
  greedy = pacer.add_flow(tunnel, FlowConfig(share: 1, burst: 15_000), at(9000))
  expect pacer.admit(greedy, 15_000, at(9000)) == :wait_until(at(15_000))
  expect pacer.admit(heavy, 1500, at(9000)) == :wait_until(at(30_000))
  pacer.remove_flow(greedy, at(9000))

  // It allows the other half a burst for its timer, and waits 106 more for being so far ahead.
  expect pacer.admit(light, 1500, at(20_000)) == :wait_until(at(37_606))
}

// Returns two equal borrowers on a tunnel that they have emptied. The first is due at 9,000.
fn first_in_line(edit pacer: Pacer) -> (FlowId, FlowId) {
  tunnel = pacer.add_tunnel(limits())
  first = pacer.add_flow(tunnel, borrower(1, peak: 2_000_000), at(0))
  second = pacer.add_flow(tunnel, borrower(1, peak: 2_000_000), at(0))
  booked = pacer.add_flow(tunnel, plain_flow(share: 98), at(0))
  for (flow, bytes) in [(booked, 9000), (first, 3000), (second, 3000)] {
    expect pacer.admit(flow, bytes, at(0)) == :send
  }

  expect pacer.admit(first, 1500, at(0)) == :wait_until(at(9000))
  (first, second)
}

test "a borrower that's removed while it waits leaves its room to the next" {
  var pacer = Pacer()
  (first, second) = first_in_line(edit pacer)
  pacer.remove_flow(first, at(1000))
  expect pacer.admit(second, 1500, at(1000)) == :wait_until(at(9000))
  expect pacer.admit(second, 1500, at(9000)) == :send
  expect pacer.admit(first, 1500, at(9000)) == :no_such_flow
}

test "a borrower that waited and gave back can borrow that datagram again, and no more" {
  var pacer = Pacer()
  (first, _) = first_in_line(edit pacer)
  expect pacer.admit(first, 1500, at(9000)) == :send
  expect pacer.give_back(first, at(9000)) == 1500
  expect pacer.admit(first, 1500, at(9000)) == :send
  expect pacer.admit(first, 1500, at(9000)) == :wait_until(at(10_500))
}
