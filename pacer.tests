import ./tests/helpers { start }

fn tunnel_config(burst: Int = 10_000) -> TunnelConfig {
  TunnelConfig(ceiling: 1000, floor: 100, step: 300, burst: burst)
}

test "a tunnel's rate falls to its floor on loss, and climbs back to its ceiling" {
  var pacer = Pacer(), rates = List<Rate?>()
  east = pacer.add_tunnel(tunnel_config())
  reports: List<Report> = [:loss, :loss, :loss, :loss, :loss, :clean, :clean, :clean, :clean]
  for report in reports {
    pacer.report(east, report, start)
    rates.push(pacer.tunnel_rate(east))
  }

  expect rates == [500, 250, 125, 100, 100, 400, 700, 1000, 1000]
}

test "a report only affects its own tunnel" {
  var pacer = Pacer()
  east = pacer.add_tunnel(tunnel_config())
  west = pacer.add_tunnel(tunnel_config())
  pacer.report(east, :loss, start)
  expect pacer.tunnel_rate(east) == 500 and pacer.tunnel_rate(west) == 1000
}

fn flow_config(share: Int = 1, burst: Int = 500) -> FlowConfig { FlowConfig(share, burst) }

test "a flow sends its burst at once, and is then told exactly when it may send more" {
  var pacer = Pacer()
  flow = pacer.add_flow(pacer.add_tunnel(tunnel_config()), flow_config(), start)
  expect pacer.admit(flow, 500, start) == :send
  expect pacer.admit(flow, 0, start) == :send
  expect pacer.admit(flow, 250, start) == :wait_until(start + 250ms)
  expect pacer.admit(flow, 250, start + 250ms - 1us) == :wait_until(start + 250ms)
  expect pacer.admit(flow, 250, start + 250ms) == :send
}

test "flows refill in proportion to their shares" {
  var pacer = Pacer()
  east = pacer.add_tunnel(tunnel_config())
  small = pacer.add_flow(east, flow_config(share: 1), start)
  large = pacer.add_flow(east, flow_config(share: 4), start)
  expect pacer.flows_of(east) == [small, large] and pacer.tunnel_of(small) == east
  expect pacer.flow_rate(small) == 200 and pacer.flow_rate(large) == 800
  expect pacer.admit(small, 500, start) == :send and pacer.admit(large, 500, start) == :send
  expect pacer.admit(small, 400, start) == :wait_until(start + 2s)
  expect pacer.admit(large, 400, start) == :wait_until(start + 500ms)
}

test "flows that burst together are held back by their tunnel, at no cost to their own buckets" {
  var pacer = Pacer()
  east = pacer.add_tunnel(tunnel_config(burst: 600))
  first = pacer.add_flow(east, flow_config(), start)
  second = pacer.add_flow(east, flow_config(), start)
  expect pacer.admit(first, 500, start) == :send
  expect pacer.admit(second, 500, start) == :wait_until(start + 400ms)
  expect pacer.admit(second, 500, start + 400ms) == :send
}

test "loss slows a flow from the time of the report" {
  var pacer = Pacer()
  east = pacer.add_tunnel(tunnel_config())
  flow = pacer.add_flow(east, flow_config(), start)
  expect pacer.admit(flow, 500, start) == :send
  pacer.report(east, :loss, start + 300ms)
  expect pacer.admit(flow, 500, start + 300ms) == :wait_until(start + 700ms)
}

test "a datagram that could never fit isn't told to wait" {
  var pacer = Pacer()
  east = pacer.add_tunnel(tunnel_config())
  flow = pacer.add_flow(east, flow_config(), start)
  expect pacer.admit(flow, 501, start) == :too_large

  narrow = pacer.add_tunnel(tunnel_config(burst: 499))
  expect pacer.admit(pacer.add_flow(narrow, flow_config(), start), 500, start) == :too_large
}

test "time that goes back isn't earned twice" {
  var pacer = Pacer()
  flow = pacer.add_flow(pacer.add_tunnel(tunnel_config()), flow_config(), start)
  expect pacer.admit(flow, 500, start + 10s) == :send
  expect pacer.admit(flow, 500, start) == :wait_until(start + 10.5s)
  expect pacer.admit(flow, 500, start + 10s) == :wait_until(start + 10.5s)
}

test "a long wait is exact, up to the end of the clock" {
  end = MonotonicTime.distant_future()
  seconds = each(61, 3600, 86_400, 1_000_000_000)
  due = end - each(1h, 1us, 0us)
  asked_at = due - seconds * 1s

  var pacer = Pacer()
  slow = pacer.add_tunnel(TunnelConfig(ceiling: 1, floor: 1, step: 1, burst: seconds))
  flow = pacer.add_flow(slow, flow_config(burst: seconds), asked_at)
  expect pacer.admit(flow, seconds, asked_at) == :send
  expect pacer.admit(flow, seconds, asked_at) == :wait_until(due)
  expect pacer.admit(flow, seconds, due - 1us) == :wait_until(due)
  expect pacer.admit(flow, seconds, due) == :send
}

test "a wait that outlasts the clock ends in the distant future" {
  var pacer = Pacer()
  huge = 1 << 56
  slow = pacer.add_tunnel(TunnelConfig(ceiling: 1, floor: 1, step: 1, burst: huge))
  flow = pacer.add_flow(slow, flow_config(burst: huge), start)
  expect pacer.admit(flow, huge, start) == :send
  end = MonotonicTime.distant_future()
  expect pacer.admit(flow, huge, start) == :wait_until(end)
  expect pacer.admit(flow, huge, end) == :wait_until(end)
}

test "a removed flow is never admitted again, however many flows take its place" {
  var pacer = Pacer()
  east = pacer.add_tunnel(tunnel_config())
  gone = pacer.add_flow(east, flow_config(), start)
  pacer.remove_flow(gone, start)
  for _ in 0..1000 {
    next = pacer.add_flow(east, flow_config(), start + 1s)
    expect pacer.admit(gone, 0, start + 1s) == :no_such_flow
    pacer.remove_flow(next, start + 1s)
  }

  expect pacer.flow_rate(gone) is none and pacer.tunnel_of(gone) is none
  expect pacer.remove_flow(gone, start + 1s) fails :no_such_flow
}

test "no removed flow comes back when an emptied pacer fills up again" {
  var pacer = Pacer(), gone = List<FlowId>()
  for _ in 0..4 {
    east = pacer.add_tunnel(tunnel_config())
    for _ in 0..300 { _ = pacer.add_flow(east, flow_config(), start) }
    for flow in gone { expect pacer.admit(flow, 0, start) == :no_such_flow }
    gone.append(pacer.remove_tunnel(east))
  }

  expect Set.of(gone).size == 1200
}

test "a flow refills more slowly for just as long as another is on its tunnel" {
  var pacer = Pacer()
  east = pacer.add_tunnel(tunnel_config())
  stays = pacer.add_flow(east, flow_config(), start)
  expect pacer.admit(stays, 500, start) == :send
  visitor = pacer.add_flow(east, flow_config(), start + 100ms)
  pacer.remove_flow(visitor, start + 300ms)
  expect pacer.admit(stays, 500, start + 300ms) == :wait_until(start + 600ms)
}

test "removing a tunnel removes its flows and no others" {
  var pacer = Pacer()
  east = pacer.add_tunnel(tunnel_config())
  west = pacer.add_tunnel(tunnel_config())
  lost = pacer.add_flow(east, flow_config(), start)
  kept = pacer.add_flow(west, flow_config(), start)
  expect pacer.remove_tunnel(east) == [lost]

  _ = pacer.add_flow(pacer.add_tunnel(tunnel_config()), flow_config(), start)
  expect pacer.admit(lost, 1, start) == :no_such_flow and pacer.admit(kept, 1, start) == :send
  expect pacer.tunnel_rate(east) is none and pacer.flows_of(east).is_empty()
  expect pacer.report(east, :loss, start) fails :no_such_tunnel
  expect pacer.add_flow(east, flow_config(), start) fails :no_such_tunnel
  expect pacer.remove_tunnel(east) fails :no_such_tunnel
}

test "a moved flow takes no allowance with it, and finds none waiting" {
  var pacer = Pacer()
  east = pacer.add_tunnel(tunnel_config())
  west = pacer.add_tunnel(tunnel_config())
  mover = pacer.add_flow(east, flow_config(), start)
  left_behind = pacer.add_flow(east, flow_config(), start)
  for _ in 0..3 { _ = pacer.add_flow(west, flow_config(), start) }

  pacer.move_flow(mover, west, start + 1h)
  expect pacer.tunnel_of(mover) == west and pacer.flows_of(east) == [left_behind]
  expect pacer.flow_rate(mover) == 250 and pacer.flow_rate(left_behind) == 1000
  expect pacer.admit(mover, 1, start + 1h) == :wait_until(start + 1h + 4ms)

  pacer.move_flow(mover, east, start + 2h)
  expect pacer.admit(mover, 1, start + 2h) == :wait_until(start + 2h + 2ms)
}

test "a move that goes nowhere leaves the flow's allowance alone" {
  var pacer = Pacer()
  east = pacer.add_tunnel(tunnel_config())
  closed = pacer.add_tunnel(tunnel_config())
  _ = pacer.remove_tunnel(closed)
  flow = pacer.add_flow(east, flow_config(), start)

  pacer.move_flow(flow, east, start)
  expect pacer.move_flow(flow, closed, start) fails :no_such_tunnel
  expect pacer.admit(flow, 500, start) == :send

  pacer.remove_flow(flow, start)
  expect pacer.move_flow(flow, east, start) fails :no_such_flow
}

test "new limits move a tunnel's rate no further than they have to" {
  var pacer = Pacer()
  east = pacer.add_tunnel(tunnel_config())
  flow = pacer.add_flow(east, flow_config(), start)
  for (floor, ceiling, expected) in [(1, 5000, 1000), (1, 300, 300), (700, 900, 700)] {
    pacer.configure_tunnel(east, TunnelConfig(ceiling, floor, step: 1, burst: 1), start)
    expect pacer.tunnel_rate(east) == expected and pacer.flow_rate(flow) == expected
  }
}

test "new limits don't make a fast tunnel forget its losses" {
  var pacer = Pacer()
  gigabit = TunnelConfig(ceiling: 125_000_000, floor: 125_000, step: 1_250_000, burst: 65_536)
  east = pacer.add_tunnel(gigabit)
  for _ in 0..2 { pacer.report(east, :loss, start) }

  ceiling = each(100_000_000, 125_000_000, 1_250_000_000, Int.max_value())
  pacer.configure_tunnel(east, TunnelConfig(ceiling, floor: 1, step: 1, burst: 1500), start + 1s)
  expect pacer.tunnel_rate(east) == 31_250_000
}

test "a larger bucket for a tunnel isn't filled by time that has already passed" {
  var pacer = Pacer()
  east = pacer.add_tunnel(tunnel_config(burst: 100))
  flow = pacer.add_flow(east, flow_config(), start)
  pacer.configure_tunnel(east, tunnel_config(burst: 500), start + 1h)
  expect pacer.admit(flow, 500, start + 1h) == :wait_until(start + 1h + 400ms)
}

test "a flow keeps its allowance when its settings change, and refills at its new share" {
  var pacer = Pacer()
  east = pacer.add_tunnel(tunnel_config())
  flow = pacer.add_flow(east, flow_config(), start)
  other = pacer.add_flow(east, flow_config(), start)
  pacer.configure_flow(flow, flow_config(share: 4, burst: 900), start + 1h)
  expect pacer.flow_rate(flow) == 800 and pacer.flow_rate(other) == 200
  expect pacer.admit(flow, 900, start + 1h) == :wait_until(start + 1h + 500ms)

  pacer.configure_flow(flow, flow_config(share: 4, burst: 80), start + 1h)
  expect pacer.admit(flow, 80, start + 1h) == :send
  expect pacer.admit(flow, 80, start + 1h) == :wait_until(start + 1h + 100ms)
}

test "small datagrams don't crowd out large ones at a busy tunnel" {
  var pacer = Pacer(), large_sent = 0
  east = pacer.add_tunnel(tunnel_config(burst: 500))
  small = pacer.add_flow(east, flow_config(), start)
  large = pacer.add_flow(east, flow_config(), start)
  for ms in 0..=60_000 by 10 {
    while pacer.admit(small, 10, start + ms * 1ms) == :send {}
    if pacer.admit(large, 250, start + ms * 1ms) == :send { large_sent += 250 }
  }

  // Half the tunnel's rate, for the whole minute.
  expect large_sent == 30_000
}

test "a flow of large datagrams gets its share while flows of small ones come and go" {
  var pacer = Pacer(), large_sent = 0
  east = pacer.add_tunnel(tunnel_config(burst: 500))
  large = pacer.add_flow(east, flow_config(share: 9), start)
  var visitor = pacer.add_flow(east, flow_config(), start)
  for ms in 0..=60_000 by 10 {
    now = start + ms * 1ms
    if ms % 500 == 0 {
      pacer.remove_flow(visitor, now)
      visitor = pacer.add_flow(east, flow_config(), now)
    }

    while pacer.admit(visitor, 10, now) == :send {}
    if pacer.admit(large, 250, now) == :send { large_sent += 250 }
  }

  // Nine tenths of the tunnel's rate for the whole minute is 54,000 bytes.
  expect 53_000 <= large_sent <= 54_500
}

// Returns a tunnel that's saving up for 400 bytes from the first flow, which are due at 400ms.
fn saving_tunnel(edit pacer: Pacer) -> (TunnelId, FlowId, FlowId) {
  east = pacer.add_tunnel(tunnel_config(burst: 500))
  first = pacer.add_flow(east, flow_config(share: 8), start)
  second = pacer.add_flow(east, flow_config(burst: 5000), start)
  expect pacer.admit(second, 500, start) == :send
  expect pacer.admit(first, 400, start) == :wait_until(start + 400ms)
  (east, first, second)
}

test "others have to leave room for the datagram that a tunnel is saving up for" {
  var pacer = Pacer()
  (_, first, second) = saving_tunnel(edit pacer)
  expect pacer.admit(second, 50, start + 100ms) == :wait_until(start + 450ms)
  expect pacer.admit(second, 0, start + 100ms) == :send
  expect pacer.admit(second, 50, start + 450ms) == :send
  expect pacer.admit(first, 400, start + 450ms) == :send
}

test "a datagram whose turn is earlier takes the place of the one that's being saved for" {
  var pacer = Pacer()
  (_, first, second) = saving_tunnel(edit pacer)
  expect pacer.admit(second, 5, start) == :wait_until(start + 5ms)
  expect pacer.admit(first, 400, start) == :wait_until(start + 405ms)
}

test "a sender that never comes back holds its tunnel up for just one more burst" {
  var pacer = Pacer()
  (_, _, second) = saving_tunnel(edit pacer)
  expect pacer.admit(second, 500, start) == :wait_until(start + 900ms)
  expect pacer.admit(second, 500, start + 900ms) == :send
}

test "a sender that comes back too late has lost its turn" {
  var pacer = Pacer()
  (_, first, second) = saving_tunnel(edit pacer)
  expect pacer.admit(second, 500, start + 900ms) == :send

  // Its turn has moved from 50ms to 950ms. The other's is at 956ms for 7 bytes, or 948ms for 6.
  expect pacer.admit(first, 400, start + 900ms) == :wait_until(start + 1300ms)
  (bytes, due) = each((7, 1307ms), (6, 906ms))
  expect pacer.admit(second, bytes, start + 900ms) == :wait_until(start + due)
}

test "if the tunnel speeds up, a hold lasts until its sender is due and lapses sooner after that" {
  var pacer = Pacer()
  (east, first, second) = saving_tunnel(edit pacer)
  for _ in 0..4 { pacer.report(east, :loss, start) }
  expect pacer.admit(first, 400, start) == :wait_until(start + 4s)
  (now, lapse) = each((0s, 4500ms), (4s, 4500ms), (5s, 5400ms))
  for _ in 0..3 { pacer.report(east, :clean, start + now) }
  expect pacer.admit(second, 500, start + now) == :wait_until(start + lapse)
}

test "a tunnel stops saving up for a flow that goes, or a datagram that no longer fits" {
  var pacer = Pacer()
  (east, first, second) = saving_tunnel(edit pacer)
  match each(0..4) {
    0 => pacer.remove_flow(first, start)
    1 => pacer.move_flow(first, pacer.add_tunnel(tunnel_config()), start)
    2 => pacer.configure_flow(first, flow_config(burst: 1), start)
    else => pacer.configure_tunnel(east, tunnel_config(burst: 300), start)
  }

  expect pacer.admit(second, 300, start + 300ms) == :send
}

test "a tunnel goes on saving up through new settings that the datagram still fits" {
  var pacer = Pacer()
  (east, first, second) = saving_tunnel(edit pacer)
  if each(false, true) {
    pacer.configure_flow(first, flow_config(share: 2, burst: 400).with_peak(1), start)
  } else {
    pacer.configure_tunnel(east, tunnel_config(burst: 450), start)
  }

  expect pacer.admit(second, 50, start + 300ms) == :wait_until(start + 450ms)
  expect pacer.admit(first, 400, start + 400ms) == :send
}

test "the largest datagram can wait behind another as large" {
  var pacer = Pacer()
  huge = 1 << 56
  east = pacer.add_tunnel(TunnelConfig(ceiling: huge, floor: 1, step: 1, burst: 2 * huge))
  flows = List.filled_by(4, _ => pacer.add_flow(east, flow_config(burst: huge), start))
  verdicts = flows.map(flow => pacer.admit(flow, huge, start))
  expect verdicts == [:send, :send, :wait_until(start + 1s), :wait_until(start + 2s)]
}

test "a tunnel with more flows than bytes per second still serves them, within its rate" {
  var pacer = Pacer(), flows = List<FlowId>(), sent = 0
  east = pacer.add_tunnel(tunnel_config())
  for n in 0..50_000 {
    flows.push(pacer.add_flow(east, flow_config(share: 1 + n % 8), start))
  }

  expect flows.all(flow => pacer.flow_rate(flow) == 1)
  for now in [start, start + 5s] {
    for flow in flows {
      if pacer.admit(flow, 100, now) == :send { sent += 100 }
    }
  }

  expect sent == 10_000 + 5 * 1000
  for flow in flows[1..] { pacer.remove_flow(flow, start + 5s) }
  expect pacer.flow_rate(flows[0]) == 1000
}
