// How several borrowers split what a tunnel lends.

import pacer { FlowConfig, FlowId, Pacer, TunnelConfig, TunnelId }
import ./busy { Busy, add_busy, full_socket, run_until }
import ./helpers { at, is_near, limits }

fn borrower(share: Int, peak: Int = 1_000_000) -> FlowConfig {
  FlowConfig(share, burst: 3000).with_peak(peak)
}

test "borrowers split what's lent by their shares, and what one's peak leaves goes to the other" {
  (small_bytes, large_bytes) = each((200, 1400), (1400, 200))
  (peak, small_sent, large_sent) =
    each((1_000_000, 2_475_000, 7_425_000), (300_000, 6_900_000, 3_000_000))

  var pacer = Pacer()
  tunnel = pacer.add_tunnel(limits())
  voice = pacer.add_flow(tunnel, FlowConfig(share: 46, burst: 3000), at(0))
  var flows = [
    Busy { flow: pacer.add_flow(tunnel, borrower(1), at(0)), bytes: small_bytes },
    Busy { flow: pacer.add_flow(tunnel, borrower(3, peak), at(0)), bytes: large_bytes },
    Busy { flow: voice, bytes: 200, gap: 20ms },
  ]

  is_reversed = each(false, true)
  if is_reversed { flows.reverse() }
  run_until(edit pacer, edit flows, at(10_000_000))
  if is_reversed { flows.reverse() }
  expect is_near(flows[0].sent, small_sent) and is_near(flows[1].sent, large_sent)
  expect flows[2].waits == 0
}

// Returns a tunnel that's nearly all spare, and two borrowers with shares of 1 and 3.
fn two_borrowers(edit pacer: Pacer, sizes: (Int, Int)) -> (TunnelId, [Busy; 2]) {
  tunnel = pacer.add_tunnel(limits())
  _ = pacer.add_flow(tunnel, FlowConfig(share: 996, burst: 3000), at(0))
  (
    tunnel,
    [
      Busy { flow: pacer.add_flow(tunnel, borrower(1), at(0)), bytes: sizes.0 },
      Busy { flow: pacer.add_flow(tunnel, borrower(3), at(0)), bytes: sizes.1 },
    ],
  )
}

type Absence = quiet | on_another_tunnel | under_a_low_peak

test "time spent quiet, on another tunnel or under a low peak earns no larger part later" {
  var pacer = Pacer()
  var (tunnel, flows) = two_borrowers(edit pacer, each((400, 1400), (1400, 400)))
  run_until(edit pacer, edit flows, at(100_000))

  absent = each(0, 1)
  flow = flows[absent].flow
  config = pacer.flow_config(flow) else panic("it's there")
  match each(Absence.all) {
    :quiet => flows[absent].asks_at = at(2_000_000)
    :on_another_tunnel => pacer.move_flow(flow, pacer.add_tunnel(limits()), at(100_000))
    :under_a_low_peak => pacer.configure_flow(flow, config.with_peak(50_000), at(100_000))
  }

  run_until(edit pacer, edit flows, at(1_999_999))
  pacer.move_flow(flow, tunnel, at(2_000_000))
  pacer.configure_flow(flow, config, at(2_000_000))
  for edit busy in flows { busy.sent = 0 }
  run_until(edit pacer, edit flows, at(4_000_000))
  expect is_near(flows[0].sent, 500_000) and is_near(flows[1].sent, 1_500_000)
}

test "a borrower gains nothing by pausing until the line has forgotten it" {
  var pacer = Pacer()
  var (_, flows) = two_borrowers(edit pacer, (1400, 1400))
  pacer.configure_flow(flows[1].flow, borrower(300), at(0))
  flows[0].gap = each(31ms, 61ms, 200ms)
  run_until(edit pacer, edit flows, at(5_000_000))
  expect flows[0].sent <= 5_000_000 / 301 + 3000 + 1400
}

test "a borrower gains nothing by hopping to another tunnel and back" {
  var pacer = Pacer()
  var (tunnel, flows) = two_borrowers(edit pacer, (400, 1400))
  other = pacer.add_tunnel(limits())
  for micros in 10_000..=2_000_000 by 10_000 {
    run_until(edit pacer, edit flows, at(micros))
    for to in [other, tunnel] { pacer.move_flow(flows[0].flow, to, at(micros)) }
    flows[0].asks_at = at(micros)
  }

  expect flows[0].sent <= 500_000 * 105 / 100
}

test "a borrower gains nothing by being first to ask when a tunnel stops saving" {
  var pacer = Pacer()
  var (tunnel, flows) = two_borrowers(edit pacer, (1400, 1400))
  heavy = FlowConfig(share: 99, burst: each(15_000, 3000)).with_peak(2_000_000)
  pacer.configure_flow(flows[1].flow, heavy, at(0))

  // Every 100ms, it has the tunnel save up for a whole burst, and never comes back for it.
  greedy = pacer.add_flow(tunnel, FlowConfig(share: 9000, burst: 15_000), at(0))
  for micros in 100_000..=10_000_000 by 100_000 {
    run_until(edit pacer, edit flows, at(micros))
    _ = pacer.admit(greedy, 15_000, at(micros))
  }

  expect (flows[0].sent - (flows[0].sent + flows[1].sent) / 100).abs() <= 15_000
}

test "a borrower gains nothing by being the only one to know that a saving has ended" {
  var pacer = Pacer()
  (tunnel, light, heavy) = giving_way(edit pacer)
  greedy = pacer.add_flow(tunnel, FlowConfig(share: 1, burst: 15_000), at(9000))
  expect pacer.admit(greedy, 15_000, at(9000)) == :wait_until(at(15_000))
  expect pacer.admit(heavy, 1500, at(9000)) == :wait_until(at(30_000))
  pacer.remove_flow(greedy, at(9000))

  // It allows the other half a burst for its timer, and waits 106 more for being so far ahead.
  expect pacer.admit(light, 1500, at(20_000)) == :wait_until(at(37_606))
}

test "giving the same settings again and again doesn't change the split" {
  var pacer = Pacer()
  var (tunnel, flows) = two_borrowers(edit pacer, (400, 1400))
  for micros in 5000..=2_000_000 by 5000 {
    run_until(edit pacer, edit flows, at(micros))
    pacer.configure_flow(flows[0].flow, borrower(1), at(micros))
    pacer.configure_tunnel(tunnel, limits(), at(micros))
  }

  expect is_near(flows[0].sent, 500_000) and is_near(flows[1].sent, 1_500_000)
}

test "repeating a borrower's settings doesn't cost it its loans on a slow tunnel" {
  var pacer = Pacer()
  tunnel = pacer.add_tunnel(TunnelConfig(ceiling: 10_000, floor: 10_000, step: 1, burst: 15_000))
  _ = pacer.add_flow(tunnel, FlowConfig(share: 998, burst: 15_000), at(0))
  var flows = [1500, 1400].map(bytes => add_busy(edit pacer, tunnel, 1, bytes, peak: 1_000_000))
  config = pacer.flow_config(flows[0].flow) else panic("it's there")
  for micros in 0..600_000_000 by 100_000 {
    pacer.configure_flow(flows[0].flow, config, at(micros))
    run_until(edit pacer, edit flows, at(micros + 99_999))
  }

  expect flows.all(busy => is_near(busy.sent, 600 * 5000))
}

test "loans that were given back still count against a borrower" {
  var pacer = Pacer()
  var (_, flows) = two_borrowers(edit pacer, (1400, 1400))
  run_until(edit pacer, edit flows, at(100_000))

  // If it retried at once, it could be admitted and give back for ever at one instant.
  flows[0].socket = full_socket(retry: 1us)
  for edit busy in flows { busy.sent = 0 }
  run_until(edit pacer, edit flows, at(1_100_000))

  // The second has had the whole tunnel, and the first has been admitted a third as much.
  expect is_near(flows[0].given_back, 1_000_000 / 3) and is_near(flows[1].sent, 1_000_000)
}

// Returns a tunnel and two borrowers. The second, whose share is far larger, has been told to wait.
// The first has asked at 9,000, when there was room for it, and is giving way.
fn giving_way(edit pacer: Pacer) -> (TunnelId, FlowId, FlowId) {
  tunnel = pacer.add_tunnel(limits())
  booked = pacer.add_flow(tunnel, FlowConfig(share: 9899, burst: 15_000), at(0))
  light = pacer.add_flow(tunnel, borrower(1), at(0))
  heavy = pacer.add_flow(tunnel, borrower(100), at(0))
  for (flow, bytes) in [(light, 3000), (heavy, 3000), (booked, 9000)] {
    expect pacer.admit(flow, bytes, at(0)) == :send
  }

  expect pacer.admit(heavy, 1500, at(0)) == :wait_until(at(9000))

  // It waits for half the burst, both datagrams, the 1,396 bytes that it isn't entitled to, and
  // 2,735 more for being so far ahead.
  expect pacer.admit(light, 1500, at(9000)) == :wait_until(at(14_632))
  (tunnel, light, heavy)
}

test "a borrower that never comes back doesn't stop another's loans" {
  var pacer = Pacer()
  (_, light, _) = giving_way(edit pacer)
  expect pacer.admit(light, 1500, at(14_631)) == :wait_until(at(14_632))

  var flows = [Busy { flow: light, bytes: 1500, asks_at: at(14_632) }]
  run_until(edit pacer, edit flows, at(1_000_000))

  // It has had all that the tunnel earned above its half, but for what its peak couldn't make up.
  expect flows[0].sent >= 1_000_000 - 15_000 - 1500
}

test "a borrower that never comes back is forgotten within a burst of when it was due" {
  var pacer = Pacer()
  (tunnel, light, _) = giving_way(edit pacer)

  // This keeps the tunnel from ever having the room that it was told to wait for.
  other = pacer.add_flow(tunnel, FlowConfig(share: 1, burst: 30_000), at(9000))
  for micros in 10_000..=22_000 by 1000 {
    expect pacer.admit(other, 1000, at(micros)) == :send
    expect pacer.admit(light, 1500, at(micros)) is :wait_until(due) and due <= at(22_500)
  }

  expect pacer.admit(light, 1500, at(22_500)) == :send
}

test "nobody gives way to a borrower that has sent its last, gone or been given new settings" {
  var pacer = Pacer()
  (_, light, heavy) = giving_way(edit pacer)
  match each(0..4) {
    0 => expect pacer.admit(heavy, 1, at(9000)) == :send
    1 => pacer.remove_flow(heavy, at(9001))
    2 => pacer.move_flow(heavy, pacer.add_tunnel(limits()), at(9001))
    else => pacer.configure_flow(heavy, borrower(100).with_peak(none), at(9001))
  }

  expect pacer.admit(light, 1500, at(9001)) == :send
}

test "others wait for a borrower that has just sent, but only while its datagram is earned back" {
  var pacer = Pacer()
  (_, light, heavy) = giving_way(edit pacer)
  expect pacer.admit(heavy, 1000, at(11_000)) == :send
  expect pacer.admit(light, 1500, at(11_000)) == :wait_until(at(12_000))
  expect pacer.admit(light, 1500, at(12_000)) == :send

  // It didn't come straight back that time, so nobody waits for it after its next.
  expect pacer.admit(heavy, 1000, at(15_000)) == :send
  expect pacer.admit(light, 1500, at(15_000)) == :send
}

test "a datagram that's given back buys its borrower no more time in line" {
  var pacer = Pacer()
  (_, light, heavy) = giving_way(edit pacer)
  expect pacer.admit(heavy, 1000, at(11_000)) == :send
  for micros in [11_000, 11_400, 11_999] {
    expect pacer.admit(heavy, 1500, at(micros)) == :send
    expect pacer.admit(light, 1500, at(micros)) == :wait_until(at(micros + 1500))
    expect pacer.give_back(heavy, at(micros)) == 1500
    expect pacer.admit(light, 1500, at(micros)) == :wait_until(at(12_000))
  }

  expect pacer.admit(heavy, 1500, at(12_000)) == :send
  expect pacer.admit(light, 1500, at(12_000)) == :send
}

test "nobody waits for a borrower that has given back, once the tunnel's bucket is full" {
  var pacer = Pacer()
  (_, light, heavy) = giving_way(edit pacer)
  expect pacer.admit(heavy, 1500, at(14_800)) == :send
  expect pacer.give_back(heavy, at(14_800)) == 1500
  expect pacer.admit(light, 1500, at(14_800)) == :wait_until(at(15_000))
}

test "nobody gives way to a borrower that last asked before its tunnel's burst changed" {
  var pacer = Pacer()
  (tunnel, light, _) = giving_way(edit pacer)
  pacer.configure_tunnel(tunnel, limits(each(14_000, 15_002)), at(9001))
  expect pacer.admit(light, 1500, at(9001)) == :send
}
