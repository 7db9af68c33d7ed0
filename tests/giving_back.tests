// Examples of giving a datagram back, on a tunnel of 1,000,000 bytes per second with a burst of
// 15,000. The light flow's rate is 20,000, and its burst is 3,000.

import pacer { FlowConfig, FlowId, Pacer, TunnelId }
import ./helpers { at, booked_tunnel, light_flow, limits, plain_flow, two_flows }

test "a datagram that's given back can be admitted again at once" {
  var (pacer, _, light, _) = two_flows()
  expect pacer.admit(light, 1500, at(0)) == :send and pacer.admit(light, 1500, at(0)) == :send
  expect pacer.admit(light, 1500, at(0)) == :wait_until(at(75_000))
  expect pacer.give_back(light, at(0)) == 1500
  expect pacer.admit(light, 1500, at(0)) == :send
  expect pacer.admit(light, 1500, at(0)) == :wait_until(at(75_000))
}

test "only the last datagram is given back, and only once" {
  var (pacer, _, light, _) = two_flows()
  expect pacer.give_back(light, at(0)) == 0
  expect pacer.admit(light, 1000, at(0)) == :send and pacer.admit(light, 2000, at(0)) == :send
  expect pacer.give_back(light, at(0)) == 2000
  expect pacer.give_back(light, at(0)) == 0
  expect pacer.admit(light, 2001, at(0)) == :wait_until(at(50))
  expect pacer.admit(light, 2000, at(0)) == :send
}

test "it's too late once another datagram has been admitted on the tunnel" {
  var (pacer, _, light, heavy) = two_flows()
  expect pacer.admit(light, 3000, at(0)) == :send and pacer.admit(heavy, 12_000, at(0)) == :send
  expect pacer.give_back(light, at(0)) == 0
  expect pacer.admit(light, 1500, at(0)) == :wait_until(at(75_000))
  expect pacer.give_back(heavy, at(0)) == 12_000
  expect pacer.admit(heavy, 12_001, at(0)) == :wait_until(at(1))
  expect pacer.admit(heavy, 12_000, at(0)) == :send
}

test "only what fits goes back" {
  var (pacer, _, light, _) = two_flows()
  expect pacer.admit(light, 1500, at(0)) == :send
  expect pacer.give_back(light, at(50_000)) == 1500
  expect pacer.admit(light, 3000, at(50_000)) == :send
  expect pacer.admit(light, 1500, at(50_000)) == :wait_until(at(125_000))
}

test "a loan goes back into the peak bucket, and not the flow's own" {
  var (pacer, _, light, _) = two_flows(peak: 500_000)
  expect pacer.admit(light, 3000, at(0)) == :send and pacer.admit(light, 1500, at(3000)) == :send
  expect pacer.give_back(light, at(3000)) == 1500
  if each(false, true) {
    expect pacer.admit(light, 1500, at(3000)) == :send
  } else {
    pacer.configure_flow(light, light_flow(), at(3000))
    expect pacer.admit(light, 1500, at(3000)) == :wait_until(at(75_000))
  }
}

test "a wait and a loss may come between, and the loss isn't undone" {
  var (pacer, tunnel, light, heavy) = two_flows()
  expect pacer.admit(heavy, 12_000, at(0)) == :send and pacer.admit(light, 3000, at(0)) == :send
  expect pacer.admit(heavy, 3000, at(0)) == :wait_until(at(3000))
  pacer.report(tunnel, :loss, at(0))
  expect pacer.give_back(light, at(0)) == 3000
  expect pacer.admit(heavy, 3000, at(0)) == :send
  expect pacer.tunnel_rate(tunnel) == 500_000
}

test "an empty datagram counts as another, from either flow" {
  var (pacer, _, light, heavy) = two_flows()
  expect pacer.admit(light, 3000, at(0)) == :send
  expect pacer.admit(each(light, heavy), 0, at(0)) == :send
  expect pacer.give_back(light, at(0)) == 0
  expect pacer.admit(light, 1500, at(0)) == :wait_until(at(75_000))
}

test "a removed flow gives nothing back, and doesn't move the time on" {
  var (pacer, _, light, heavy) = two_flows()
  expect pacer.admit(light, 1500, at(0)) == :send
  pacer.remove_flow(light, at(0))
  expect pacer.give_back(light, at(each(0, 9000))) fails :no_such_flow
  expect pacer.admit(heavy, 15_000, at(0)) == :wait_until(at(1500))
}

test "giving back moves the time on, even if there's nothing to give" {
  var (pacer, _, light, heavy) = two_flows()
  expect pacer.admit(light, 3000, at(0)) == :send
  expect pacer.give_back(heavy, at(75_000)) == 0
  expect pacer.admit(light, 1500, at(0)) == :send
}

test "a datagram that's too large, or is on another tunnel, may come between" {
  var (pacer, _, light, _) = two_flows()
  (_, elsewhere) = booked_tunnel(edit pacer)
  expect pacer.admit(light, 3000, at(0)) == :send and pacer.admit(light, 3001, at(0)) == :too_large
  expect pacer.admit(elsewhere, 500, at(0)) == :send
  expect pacer.give_back(light, at(0)) == 3000 and pacer.give_back(elsewhere, at(0)) == 500
}

test "a tunnel goes on saving up after a datagram is given back" {
  var (pacer, _, light, heavy) = two_flows()
  expect pacer.admit(heavy, 12_000, at(0)) == :send and pacer.admit(light, 3000, at(0)) == :send
  expect pacer.admit(heavy, 3000, at(0)) == :wait_until(at(3000))
  expect pacer.give_back(light, at(0)) == 3000
  expect pacer.admit(light, 3000, at(0)) == :wait_until(at(3000))
}

test "a borrower that asks again is lent what was saved for a datagram that's given back" {
  var pacer = Pacer()
  tunnel = pacer.add_tunnel(limits())
  large = pacer.add_flow(tunnel, plain_flow(), at(0))
  light = pacer.add_flow(tunnel, light_flow(peak: 1_000_000), at(0))
  heavy = pacer.add_flow(tunnel, plain_flow(share: 98), at(0))
  expect pacer.admit(light, 3000, at(0)) == :send and pacer.admit(heavy, 12_000, at(0)) == :send
  expect pacer.admit(large, 12_000, at(0)) == :wait_until(at(12_000))
  expect pacer.admit(light, 1500, at(0)) == :wait_until(at(27_000))

  expect pacer.admit(large, 12_000, at(12_000)) == :send
  if each(true, false) {
    expect pacer.give_back(large, at(12_000)) == 12_000
    expect pacer.admit(light, 1500, at(12_000)) == :send
  } else {
    expect pacer.admit(light, 1500, at(12_000)) == :wait_until(at(21_000))
  }
}

test "after a move, only the tunnel that was charged gets a datagram back" {
  var (pacer, _, light, heavy) = two_flows(peak: each(none, some(20_000)))
  (other, busy) = booked_tunnel(edit pacer)
  expect pacer.admit(light, 3000, at(0)) == :send
  pacer.move_flow(light, other, at(0))
  expect pacer.admit(busy, 9000, at(0)) == :send

  expect pacer.give_back(light, at(0)) == 3000 and pacer.give_back(light, at(0)) == 0
  expect pacer.admit(light, 1500, at(0)) == :wait_until(at(75_000))
  expect pacer.admit(heavy, 15_000, at(0)) == :send
  expect pacer.give_back(busy, at(0)) == 9000
}

test "a flow gains nothing by moving away and back before it gives a datagram back" {
  var (pacer, tunnel, light, heavy) = two_flows(peak: each(none, some(20_000)))
  expect pacer.admit(light, 3000, at(0)) == :send
  for to in [pacer.add_tunnel(limits()), tunnel] { pacer.move_flow(light, to, at(0)) }
  expect pacer.give_back(light, at(0)) == 3000
  expect pacer.admit(light, 1500, at(0)) == :wait_until(at(75_000))
  expect pacer.admit(heavy, 15_000, at(0)) == :send
}

test "moving a flow to the tunnel that it's on doesn't stop it from getting a datagram back" {
  var (pacer, tunnel, light, _) = two_flows()
  expect pacer.admit(light, 3000, at(0)) == :send
  pacer.move_flow(light, tunnel, at(0))
  expect pacer.give_back(light, at(0)) == 3000 and pacer.admit(light, 3000, at(0)) == :send
}

type Meanwhile = nothing | another_on_the_tunnel | another_for_the_flow

test "whether it's too late after a move doesn't depend on the old tunnel's still being there" {
  var (pacer, tunnel, light, heavy) = two_flows()
  (other, busy) = booked_tunnel(edit pacer)
  expect pacer.admit(light, 3000, at(0)) == :send
  pacer.move_flow(light, other, at(0))

  meanwhile = each(Meanwhile.all)
  match meanwhile {
    :nothing => {}
    :another_on_the_tunnel => expect pacer.admit(heavy, 1, at(0)) == :send
    :another_for_the_flow =>
      expect pacer.admit(light, 1, at(50)) == :send and pacer.admit(busy, 1, at(50)) == :send
  }

  if each(false, true) { _ = pacer.remove_tunnel(tunnel) }
  expect pacer.give_back(light, at(50)) == if meanwhile is :nothing { 3000 } else { 0 }
  expect pacer.give_back(light, at(50)) == 0
  expect pacer.admit(light, 1500, at(50)) is :wait_until(due) and due >= at(75_000)
}

test "a datagram goes back after new settings, as far as it fits the new burst" {
  (burst, held) = each((3000, 3000), (6000, 3000), (2000, 2000))
  var (pacer, tunnel, light, _) = two_flows(peak: each(none, some(20_000)))
  config = pacer.flow_config(light) else panic("it's there")
  expect pacer.admit(light, 1500, at(0)) == :send
  pacer.configure_flow(light, FlowConfig { ..config, burst }, at(0))
  pacer.configure_tunnel(tunnel, limits(), at(0))
  expect pacer.give_back(light, at(0)) == 1500
  expect pacer.admit(light, held, at(0)) == :send
  expect pacer.admit(light, 1, at(0)) == :wait_until(at(50))
}

test "a peak that was gained after a datagram was admitted gets nothing back" {
  var (pacer, _, light, _) = two_flows(peak: each(none, some(10_000)))
  expect pacer.admit(light, 3000, at(0)) == :send
  for peak in [none, some(10_000)] { pacer.configure_flow(light, light_flow(peak), at(0)) }
  expect pacer.give_back(light, at(0)) == 3000
  expect pacer.admit(light, 1500, at(0)) == :wait_until(at(150_000))

  pacer.configure_flow(light, light_flow(), at(0))
  expect pacer.admit(light, 3000, at(0)) == :send
}

test "a peak that has changed gets a datagram back, unless it was taken away in between" {
  var pacer = Pacer()
  flow = pacer.add_flow(pacer.add_tunnel(limits()), light_flow(peak: 10_000), at(0))
  expect pacer.admit(flow, 3000, at(0)) == :send

  is_taken_away = each(false, true)
  if is_taken_away { pacer.configure_flow(flow, light_flow(peak: none), at(0)) }
  pacer.configure_flow(flow, light_flow(peak: 20_000), at(0))
  expect pacer.give_back(flow, at(0)) == 3000
  verdict = pacer.admit(flow, 1000, at(0))
  expect verdict == if is_taken_away { :wait_until(at(50_000)) } else { :send }
}

test "a flow's larger burst makes no room for what had already been earned again" {
  // With a peak of 20,000, both of its buckets hold 2,500 at 50,000, and would have been full.
  peak = each(none, some(20_000))
  var (pacer, _, light, _) = two_flows(peak)
  expect pacer.admit(light, 1500, at(0)) == :send
  pacer.configure_flow(light, light_flow(peak, burst: 6000), at(50_000))
  expect pacer.give_back(light, at(50_000)) == 1500
  expect pacer.admit(light, 3001, at(50_000)) == :wait_until(at(50_050))
  expect pacer.admit(light, 3000, at(50_000)) == :send
}

test "a tunnel's larger burst makes no room for what didn't fit in a smaller one" {
  var (pacer, tunnel, _, heavy) = two_flows()
  expect pacer.admit(heavy, 12_000, at(0)) == :send
  for burst in [5000, 15_000] { pacer.configure_tunnel(tunnel, limits(burst), at(0)) }
  expect pacer.give_back(heavy, at(0)) == 12_000
  expect pacer.admit(heavy, 5001, at(0)) == :wait_until(at(1))
  expect pacer.admit(heavy, 5000, at(0)) == :send
}
