// Examples of rates, buckets and time, and of adding, changing, moving and removing tunnels and
// flows. Each other subject has a file in tests/.

import ./tests/helpers { at, limits, plain_flow, small_flow, small_tunnel, start }

test "a tunnel's rate falls to its floor on loss, and climbs back to its ceiling" {
  var pacer = Pacer(), rates = List<Rate?>()
  east = pacer.add_tunnel(small_tunnel())
  reports: List<Report> = [:loss, :loss, :loss, :loss, :loss, :clean, :clean, :clean, :clean]
  for report in reports {
    pacer.report(east, report, start)
    rates.push(pacer.tunnel_rate(east))
  }

  expect rates == [500, 250, 125, 100, 100, 400, 700, 1000, 1000]
}

test "a report only affects its own tunnel" {
  var pacer = Pacer()
  east = pacer.add_tunnel(small_tunnel())
  west = pacer.add_tunnel(small_tunnel())
  pacer.report(east, :loss, start)
  expect pacer.tunnel_rate(east) == 500 and pacer.tunnel_rate(west) == 1000
}

test "a flow sends its burst at once, and is then told exactly when it may send more" {
  var pacer = Pacer()
  flow = pacer.add_flow(pacer.add_tunnel(small_tunnel()), small_flow(), start)
  expect pacer.admit(flow, 500, start) == :send
  expect pacer.admit(flow, 0, start) == :send
  expect pacer.admit(flow, 250, start) == :wait_until(start + 250ms)
  expect pacer.admit(flow, 250, start + 250ms - 1us) == :wait_until(start + 250ms)
  expect pacer.admit(flow, 250, start + 250ms) == :send
}

test "flows refill in proportion to their shares" {
  var pacer = Pacer()
  east = pacer.add_tunnel(small_tunnel())
  small = pacer.add_flow(east, small_flow(share: 1), start)
  large = pacer.add_flow(east, small_flow(share: 4), start)
  expect pacer.flows_of(east) == [small, large] and pacer.tunnel_of(small) == east
  expect pacer.flow_rate(small) == 200 and pacer.flow_rate(large) == 800
  expect pacer.admit(small, 500, start) == :send and pacer.admit(large, 500, start) == :send
  expect pacer.admit(small, 400, start) == :wait_until(start + 2s)
  expect pacer.admit(large, 400, start) == :wait_until(start + 500ms)
}

test "flows that burst together are held back by their tunnel, at no cost to their own buckets" {
  var pacer = Pacer()
  east = pacer.add_tunnel(small_tunnel(burst: 600))
  first = pacer.add_flow(east, small_flow(), start)
  second = pacer.add_flow(east, small_flow(), start)
  expect pacer.admit(first, 500, start) == :send
  expect pacer.admit(second, 500, start) == :wait_until(start + 400ms)
  expect pacer.admit(second, 500, start + 400ms) == :send
}

test "loss slows a flow from the time of the report" {
  var pacer = Pacer()
  east = pacer.add_tunnel(small_tunnel())
  flow = pacer.add_flow(east, small_flow(), start)
  expect pacer.admit(flow, 500, start) == :send
  pacer.report(east, :loss, start + 300ms)
  expect pacer.admit(flow, 500, start + 300ms) == :wait_until(start + 700ms)
}

test "a datagram that could never fit isn't told to wait" {
  var pacer = Pacer()
  east = pacer.add_tunnel(small_tunnel())
  flow = pacer.add_flow(east, small_flow(), start)
  expect pacer.admit(flow, 501, start) == :too_large

  narrow = pacer.add_tunnel(small_tunnel(burst: 499))
  expect pacer.admit(pacer.add_flow(narrow, small_flow(), start), 500, start) == :too_large
}

test "time that goes back isn't earned twice" {
  var pacer = Pacer()
  flow = pacer.add_flow(pacer.add_tunnel(small_tunnel()), small_flow(), start)
  expect pacer.admit(flow, 500, start + 10s) == :send
  expect pacer.admit(flow, 500, start) == :wait_until(start + 10.5s)
  expect pacer.admit(flow, 500, start + 10s) == :wait_until(start + 10.5s)
}

type Refusal = too_large | no_such_flow | failed_change

test "a datagram that's refused moves the time on, and a change that fails doesn't" {
  var pacer = Pacer()
  tunnel = pacer.add_tunnel(limits())
  flow = pacer.add_flow(tunnel, plain_flow(), at(0))
  gone = pacer.add_flow(tunnel, plain_flow(), at(0))
  pacer.remove_flow(gone, at(0))
  expect pacer.admit(flow, 15_000, at(0)) == :send

  refusal = each(Refusal.all)
  match refusal {
    :too_large => expect pacer.admit(flow, 15_001, at(4000)) == :too_large
    :no_such_flow => expect pacer.admit(gone, 15_001, at(4000)) == :no_such_flow
    :failed_change => expect pacer.remove_flow(gone, at(4000)) fails :no_such_flow
  }

  verdict = pacer.admit(flow, 4000, at(1000))
  expect verdict == if refusal is :failed_change { :wait_until(at(4000)) } else { :send }
}

test "a long wait is exact, up to the end of the clock" {
  end = MonotonicTime.distant_future()
  seconds = each(61, 3600, 86_400, 1_000_000_000)
  due = end - each(1h, 1us, 0us)
  asked_at = due - seconds * 1s

  var pacer = Pacer()
  slow = pacer.add_tunnel(TunnelConfig(ceiling: 1, floor: 1, step: 1, burst: seconds))
  flow = pacer.add_flow(slow, small_flow(burst: seconds), asked_at)
  expect pacer.admit(flow, seconds, asked_at) == :send
  expect pacer.admit(flow, seconds, asked_at) == :wait_until(due)
  expect pacer.admit(flow, seconds, due - 1us) == :wait_until(due)
  expect pacer.admit(flow, seconds, due) == :send
}

test "a wait that outlasts the clock ends in the distant future" {
  var pacer = Pacer()
  huge = 1 << 56
  slow = pacer.add_tunnel(TunnelConfig(ceiling: 1, floor: 1, step: 1, burst: huge))
  flow = pacer.add_flow(slow, small_flow(burst: huge), start)
  expect pacer.admit(flow, huge, start) == :send
  end = MonotonicTime.distant_future()
  expect pacer.admit(flow, huge, start) == :wait_until(end)
  expect pacer.admit(flow, huge, end) == :wait_until(end)
}

test "a removed flow is never admitted again, however many flows take its place" {
  var pacer = Pacer()
  east = pacer.add_tunnel(small_tunnel())
  gone = pacer.add_flow(east, small_flow(), start)
  pacer.remove_flow(gone, start)
  for _ in 0..1000 {
    next = pacer.add_flow(east, small_flow(), start + 1s)
    expect pacer.admit(gone, 0, start + 1s) == :no_such_flow
    pacer.remove_flow(next, start + 1s)
  }

  expect pacer.flow_rate(gone) is none and pacer.tunnel_of(gone) is none
  expect pacer.remove_flow(gone, start + 1s) fails :no_such_flow
}

test "no removed flow comes back when an emptied pacer fills up again" {
  var pacer = Pacer(), gone = List<FlowId>()
  for _ in 0..4 {
    east = pacer.add_tunnel(small_tunnel())
    for _ in 0..300 { _ = pacer.add_flow(east, small_flow(), start) }
    for flow in gone { expect pacer.admit(flow, 0, start) == :no_such_flow }
    gone.append(pacer.remove_tunnel(east))
  }

  expect Set.of(gone).size == 1200
}

test "a flow refills more slowly for just as long as another is on its tunnel" {
  var pacer = Pacer()
  east = pacer.add_tunnel(small_tunnel())
  stays = pacer.add_flow(east, small_flow(), start)
  expect pacer.admit(stays, 500, start) == :send
  visitor = pacer.add_flow(east, small_flow(), start + 100ms)
  pacer.remove_flow(visitor, start + 300ms)
  expect pacer.admit(stays, 500, start + 300ms) == :wait_until(start + 600ms)
}

test "removing a tunnel removes its flows and no others" {
  var pacer = Pacer()
  east = pacer.add_tunnel(small_tunnel())
  west = pacer.add_tunnel(small_tunnel())
  lost = pacer.add_flow(east, small_flow(), start)
  kept = pacer.add_flow(west, small_flow(), start)
  expect pacer.remove_tunnel(east) == [lost]

  _ = pacer.add_flow(pacer.add_tunnel(small_tunnel()), small_flow(), start)
  expect pacer.admit(lost, 1, start) == :no_such_flow and pacer.admit(kept, 1, start) == :send
  expect pacer.tunnel_rate(east) is none and pacer.flows_of(east).is_empty()
  expect pacer.report(east, :loss, start) fails :no_such_tunnel
  expect pacer.add_flow(east, small_flow(), start) fails :no_such_tunnel
  expect pacer.remove_tunnel(east) fails :no_such_tunnel
}

test "a moved flow takes no allowance with it, and finds none waiting" {
  var pacer = Pacer()
  east = pacer.add_tunnel(small_tunnel())
  west = pacer.add_tunnel(small_tunnel())
  mover = pacer.add_flow(east, small_flow(), start)
  left_behind = pacer.add_flow(east, small_flow(), start)
  for _ in 0..3 { _ = pacer.add_flow(west, small_flow(), start) }

  pacer.move_flow(mover, west, start + 1h)
  expect pacer.tunnel_of(mover) == west and pacer.flows_of(east) == [left_behind]
  expect pacer.flow_rate(mover) == 250 and pacer.flow_rate(left_behind) == 1000
  expect pacer.admit(mover, 1, start + 1h) == :wait_until(start + 1h + 4ms)

  pacer.move_flow(mover, east, start + 2h)
  expect pacer.admit(mover, 1, start + 2h) == :wait_until(start + 2h + 2ms)
}

test "a move that goes nowhere leaves the flow's allowance alone" {
  var pacer = Pacer()
  east = pacer.add_tunnel(small_tunnel())
  closed = pacer.add_tunnel(small_tunnel())
  _ = pacer.remove_tunnel(closed)
  flow = pacer.add_flow(east, small_flow(), start)

  pacer.move_flow(flow, east, start)
  expect pacer.move_flow(flow, closed, start) fails :no_such_tunnel
  expect pacer.admit(flow, 500, start) == :send

  pacer.remove_flow(flow, start)
  expect pacer.move_flow(flow, east, start) fails :no_such_flow
}

test "new limits move a tunnel's rate no further than they have to" {
  var pacer = Pacer()
  east = pacer.add_tunnel(small_tunnel())
  flow = pacer.add_flow(east, small_flow(), start)
  for (floor, ceiling, expected) in [(1, 5000, 1000), (1, 300, 300), (700, 900, 700)] {
    pacer.configure_tunnel(east, TunnelConfig(ceiling, floor, step: 1, burst: 1), start)
    expect pacer.tunnel_rate(east) == expected and pacer.flow_rate(flow) == expected
  }
}

test "new limits don't make a fast tunnel forget its losses" {
  var pacer = Pacer()
  gigabit = TunnelConfig(ceiling: 125_000_000, floor: 125_000, step: 1_250_000, burst: 65_536)
  east = pacer.add_tunnel(gigabit)
  for _ in 0..2 { pacer.report(east, :loss, start) }

  ceiling = each(100_000_000, 125_000_000, 1_250_000_000, Int.max_value())
  pacer.configure_tunnel(east, TunnelConfig(ceiling, floor: 1, step: 1, burst: 1500), start + 1s)
  expect pacer.tunnel_rate(east) == 31_250_000
}

test "a larger bucket for a tunnel isn't filled by time that has already passed" {
  var pacer = Pacer()
  east = pacer.add_tunnel(small_tunnel(burst: 100))
  flow = pacer.add_flow(east, small_flow(), start)
  pacer.configure_tunnel(east, small_tunnel(burst: 500), start + 1h)
  expect pacer.admit(flow, 500, start + 1h) == :wait_until(start + 1h + 400ms)
}

test "a flow keeps its allowance when its settings change, and refills at its new share" {
  var pacer = Pacer()
  east = pacer.add_tunnel(small_tunnel())
  flow = pacer.add_flow(east, small_flow(), start)
  other = pacer.add_flow(east, small_flow(), start)
  pacer.configure_flow(flow, small_flow(share: 4, burst: 900), start + 1h)
  expect pacer.flow_rate(flow) == 800 and pacer.flow_rate(other) == 200
  expect pacer.admit(flow, 900, start + 1h) == :wait_until(start + 1h + 500ms)

  pacer.configure_flow(flow, small_flow(share: 4, burst: 80), start + 1h)
  expect pacer.admit(flow, 80, start + 1h) == :send
  expect pacer.admit(flow, 80, start + 1h) == :wait_until(start + 1h + 100ms)
}

test "a tunnel with more flows than bytes per second still serves them, within its rate" {
  var pacer = Pacer(), flows = List<FlowId>(), sent = 0
  east = pacer.add_tunnel(small_tunnel())
  for n in 0..50_000 {
    flows.push(pacer.add_flow(east, small_flow(share: 1 + n % 8), start))
  }

  expect flows.all(flow => pacer.flow_rate(flow) == 1)
  for now in [start, start + 5s] {
    for flow in flows {
      if pacer.admit(flow, 100, now) == :send { sent += 100 }
    }
  }

  expect sent == 10_000 + 5 * 1000
  for flow in flows[1..] { pacer.remove_flow(flow, start + 5s) }
  expect pacer.flow_rate(flows[0]) == 1000
}
