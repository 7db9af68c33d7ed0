// Examples of how the rate that a flow doesn't use is left for others to borrow, however it asks. A
// test belongs here if it checks how much of a tunnel is used over a long run, and not by whom.

import pacer { Pacer }
import ./busy { Busy, Socket, add_busy, flow_and_borrower, full_socket, run_until }
import ./helpers { at, minute }

test "one full socket doesn't stop another flow's loans" {
  var pacer = Pacer()
  var flows = flow_and_borrower(edit pacer, peak: each(some(1_000_000), some(10_000), none))
  flows[0].socket = full_socket(retry: each(100us, 1000us, 1399us, 2000us))
  run_until(edit pacer, edit flows, at(minute))
  expect flows[1].sent >= 60 * 950_000
}

test "one full socket doesn't stop the loans on a slow tunnel" {
  var pacer = Pacer(), flows = flow_and_borrower(edit pacer, ceiling: 100_000)
  flows[0].socket = full_socket(retry: 10ms)
  run_until(edit pacer, edit flows, at(minute))
  expect flows[1].sent >= 60 * 95_000
}

test "a socket that takes one datagram in a hundred leaves the rest for others" {
  var pacer = Pacer(), flows = flow_and_borrower(edit pacer)
  flows[0] = Busy { ..flows[0], gap: 1ms, socket: Socket { refuses: 99, retry: 1ms } }
  run_until(edit pacer, edit flows, at(minute))
  expect 60 * 13_000 <= flows[0].sent <= 60 * 14_000 and flows[1].sent >= 60 * 935_000
}

test "a full socket doesn't stop the loans of a flow that asks before the datagram is given back" {
  var pacer = Pacer(), flows = flow_and_borrower(edit pacer, share: 46)
  run_until(edit pacer, edit flows, at(1_000_000))
  full = flows.remove(0).flow
  flows[0].sent = 0
  var charged = 0
  for micros in 1_000_000..11_000_000 by 1000 {
    is_admitted = pacer.admit(full, 1400, at(micros)) is :send
    run_until(edit pacer, edit flows, at(micros + 999))

    // If the other has sent meanwhile, it's too late, and the datagram stays charged.
    if is_admitted { charged += 1400 - pacer.give_back(full, at(micros + 999)) }
  }

  expect flows[0].sent + charged >= 10 * 950_000
}

test "a tunnel still saves up for a full socket, and lends that room to those that ask again" {
  bytes = each(9000, 15_000)
  var pacer = Pacer(), flows = flow_and_borrower(edit pacer), now = at(0), admissions = 0
  full = flows.remove(0).flow
  tunnel = pacer.tunnel_of(full) else panic("it's there")
  for _ in 0..each(0, 2) {
    flows.push(add_busy(edit pacer, tunnel, 1, 1200, peak: 1_000_000))
  }

  while now < at(10_000_000) {
    run_until(edit pacer, edit flows, now)
    if pacer.admit(full, bytes, now) is :wait_until(due) {
      now = due
    } else {
      expect pacer.give_back(full, now) == bytes
      admissions += 1
      for edit busy in flows { busy.asks_at = now }
      now += 1ms
    }
  }

  expect admissions >= 1000 and flows.sum(busy => busy.sent) >= 10 * 950_000
}

test "a flow that sends a few datagrams on each tick doesn't stop the loans of one that asks next" {
  timer = each(1000, 4000)
  var pacer = Pacer(), flows = flow_and_borrower(edit pacer, share: 46)
  flows[0].bytes = 200
  flows[1].timer = timer

  // It has nothing more to send after two, or its socket takes no more.
  if each(true, false) {
    flows[0] = Busy { ..flows[0], batch: 2, gap: timer * 1us }
  } else {
    flows[0].socket = Socket { refuses: 1, takes: 2, retry: timer * 1us }
  }

  run_until(edit pacer, edit flows, at(10_000_000))
  expect flows.sum(busy => busy.sent) >= 10 * 990_000
}
