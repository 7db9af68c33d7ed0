// The rate that a flow doesn't use is left for others to borrow, however it asks.

import pacer { Pacer, TunnelConfig }
import random
import ./busy { Busy, Socket, add_busy, full_socket, run_shuffled_until, run_until }
import ./helpers { at, is_near, limits }

const minute = 60_000_000

// Returns a flow with this share and peak, and a borrower with a share of 3. A third flow is quiet.
fn flow_and_borrower(
  edit pacer: Pacer,
  ceiling: Int = 1_000_000,
  share: Int = 1,
  peak: Int? = 1_000_000,
) -> List<Busy> {
  tunnel = pacer.add_tunnel(TunnelConfig(ceiling, floor: 10_000, step: 50_000, burst: 15_000))
  _ = add_busy(edit pacer, tunnel, 46, 1400)
  [
    add_busy(edit pacer, tunnel, share, 1400, peak),
    add_busy(edit pacer, tunnel, 3, 1400, 1_000_000),
  ]
}

test "one full socket doesn't stop another flow's loans" {
  var pacer = Pacer()
  var flows = flow_and_borrower(edit pacer, peak: each(some(1_000_000), some(10_000), none))
  flows[0].socket = full_socket(retry: each(100us, 1000us, 1399us, 2000us))
  run_until(edit pacer, edit flows, at(minute))
  expect flows[1].sent >= 60 * 950_000
}

test "one full socket doesn't stop the loans on a slow tunnel" {
  var pacer = Pacer(), flows = flow_and_borrower(edit pacer, ceiling: 100_000)
  flows[0].socket = full_socket(retry: 10ms)
  run_until(edit pacer, edit flows, at(minute))
  expect flows[1].sent >= 60 * 95_000
}

test "the others split what a full socket leaves by their shares" {
  var pacer = Pacer(), flows = flow_and_borrower(edit pacer), rng = random.new(1)
  tunnel = pacer.tunnel_of(flows[0].flow) else panic("it's there")
  flows.push(add_busy(edit pacer, tunnel, 1, 1200, peak: 1_000_000))
  flows[0].socket = full_socket(retry: 1ms)
  if each(false, true) {
    run_shuffled_until(edit pacer, edit flows, at(minute), edit rng)
  } else {
    run_until(edit pacer, edit flows, at(minute))
  }

  expect is_near(flows[1].sent, 60 * 750_000) and is_near(flows[2].sent, 60 * 250_000)
}

test "a socket that takes one datagram in a hundred leaves the rest for others" {
  var pacer = Pacer(), flows = flow_and_borrower(edit pacer)
  flows[0] = Busy { ..flows[0], gap: 1ms, socket: Socket { refuses: 99, retry: 1ms } }
  run_until(edit pacer, edit flows, at(minute))
  expect 60 * 13_000 <= flows[0].sent <= 60 * 14_000 and flows[1].sent >= 60 * 935_000
}

test "a borrower has its part again once its socket has cleared" {
  var pacer = Pacer(), flows = flow_and_borrower(edit pacer)
  run_until(edit pacer, edit flows, at(19_999_999))
  flows[0].socket = full_socket(retry: 1ms)
  run_until(edit pacer, edit flows, at(39_999_999))
  flows[0].socket = Socket {}
  run_until(edit pacer, edit flows, at(minute))
  expect is_near(flows[0].sent, 60 * 166_667) and is_near(flows[1].sent, 60 * 833_333)
}

test "a full socket doesn't stop the loans of a flow that asks before the datagram is given back" {
  var pacer = Pacer(), flows = flow_and_borrower(edit pacer, share: 46)
  run_until(edit pacer, edit flows, at(1_000_000))
  full = flows.remove(0).flow
  flows[0].sent = 0
  var charged = 0
  for micros in 1_000_000..11_000_000 by 1000 {
    is_admitted = pacer.admit(full, 1400, at(micros)) is :send
    run_until(edit pacer, edit flows, at(micros + 999))

    // If the other has sent meanwhile, it's too late, and the datagram stays charged.
    if is_admitted { charged += 1400 - pacer.give_back(full, at(micros + 999)) }
  }

  expect flows[0].sent + charged >= 10 * 950_000
}

test "a tunnel still saves up for a full socket, and lends that room to those that ask again" {
  bytes = each(9000, 15_000)
  var pacer = Pacer(), flows = flow_and_borrower(edit pacer), now = at(0), admissions = 0
  full = flows.remove(0).flow
  tunnel = pacer.tunnel_of(full) else panic("it's there")
  for _ in 0..each(0, 2) {
    flows.push(add_busy(edit pacer, tunnel, 1, 1200, peak: 1_000_000))
  }

  while now < at(10_000_000) {
    run_until(edit pacer, edit flows, now)
    if pacer.admit(full, bytes, now) is :wait_until(due) {
      now = due
    } else {
      expect pacer.give_back(full, now) == bytes
      admissions += 1
      for edit busy in flows { busy.asks_at = now }
      now += 1ms
    }
  }

  expect admissions >= 1000 and flows.sum(busy => busy.sent) >= 10 * 950_000
}

test "a flow that sends a few datagrams on each tick doesn't stop the loans of one that asks next" {
  timer = each(1000, 4000)
  var pacer = Pacer(), flows = flow_and_borrower(edit pacer, share: 46)
  flows[0].bytes = 200
  flows[1].timer = timer

  // It has nothing more to send after two, or its socket takes no more.
  if each(true, false) {
    flows[0] = Busy { ..flows[0], batch: 2, gap: timer * 1us }
  } else {
    flows[0].socket = Socket { refuses: 1, takes: 2, retry: timer * 1us }
  }

  run_until(edit pacer, edit flows, at(10_000_000))
  expect flows.sum(busy => busy.sent) >= 10 * 990_000
}

test "loans that are given back don't hand the others' loans to the smallest" {
  share = each(3, 10, 100)
  var pacer = Pacer()
  tunnel = pacer.add_tunnel(limits())
  _ = add_busy(edit pacer, tunnel, 100_000, 1500)
  var flows = [(1, 1500), (1000, 1500), (share, 1200)].map(
    ((weight, bytes)) => add_busy(edit pacer, tunnel, weight, bytes, peak: 2_000_000)
  )

  // What does go keeps its own bucket empty.
  flows[1].socket = Socket { refuses: 100, takes: 3, retry: (220 + 200 * each(0..10)) * 1us }
  run_until(edit pacer, edit flows, at(10_000_000))
  lent = flows[0].borrowed + flows[2].borrowed
  expect (flows[0].borrowed - lent / (1 + share)).abs() <= 45_000
  expect flows.sum(busy => busy.sent) >= 10 * 950_000
}
