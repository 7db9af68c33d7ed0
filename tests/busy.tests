// What the tests that keep flows busy share.

import pacer { FlowId, Pacer, TunnelConfig }

pub fn at(micros: Int) -> MonotonicTime { MonotonicTime.distant_past() + 24h + micros * 1us }

pub fn limits(burst: Int = 15_000) -> TunnelConfig {
  TunnelConfig(ceiling: 1_000_000, floor: 10_000, step: 50_000, burst: burst)
}

// A flow that asks again when it's told to, and has its next datagram `gap` after it sends one.
pub data Busy {
  flow: FlowId,
  bytes: Size,
  gap: Duration = 0s,
  gives_back: Bool = false,
  // How long after the time that it was told it really asks.
  lateness: Duration = 0s,
  // If true, it drops a datagram that's told to wait, and has its next one `gap` later.
  drops: Bool = false,
  // If true, settings may make its datagram too large, and it then tries again a little later.
  may_not_fit: Bool = false,
  asks_at: MonotonicTime = at(0),
  sent: Int = 0,
  waits: Int = 0,
  sent_at: MonotonicTime = at(0),
  longest_between_sends: Duration = 0s,
}

// Returns the longest that it has gone without sending, in a run that stopped at `end`.
pub fn Busy.longest_silence(self, end: MonotonicTime) -> Duration {
  max(@longest_between_sends, end - @sent_at)
}

// Runs these flows up to `end`. Those that ask at the same time do so in the order of the list.
pub fn run_until(edit pacer: Pacer, edit flows: [Busy], end: MonotonicTime) {
  while flows.find_min_by(busy => busy.asks_at) is some(next) and flows[next].asks_at <= end {
    edit busy = flows[next]
    match pacer.admit(busy.flow, busy.bytes, busy.asks_at) {
      :send => {
        busy.sent += busy.bytes
        busy.longest_between_sends = busy.longest_silence(busy.asks_at)
        busy.sent_at = busy.asks_at
        if busy.gives_back {
          expect pacer.give_back(busy.flow, busy.asks_at) == busy.bytes
        }

        busy.asks_at += busy.gap
      }
      :wait_until(due) => {
        busy.waits += 1
        busy.asks_at = if busy.drops { busy.asks_at + busy.gap } else { due + busy.lateness }
      }
      :too_large if busy.may_not_fit => busy.asks_at += 100ms
      :too_large | :no_such_flow => panic("the flow is there, and its datagrams fit")
    }
  }
}
