// A simulated sender and the loops that run it, for the tests that keep flows busy.

import pacer { FlowConfig, FlowId, Pacer, TunnelConfig, TunnelId }
import random
import ./helpers { at }

// A socket refuses some datagrams and then takes some, over and over. Each that it refuses is given
// straight back, and its flow asks again after `retry`.
pub data Socket { refuses: Int = 0, takes: Int = 1, retry: Duration = 0s }

pub fn full_socket(retry: Duration) -> Socket { Socket { refuses: 1, takes: 0, retry } }

// A flow that asks again when it's told to, and pauses for `gap` after each `batch` of datagrams.
pub data Busy {
  flow: FlowId,
  bytes: Size,
  batch: Int = 1,
  gap: Duration = 0s,
  socket: Socket = Socket {},
  // How long after the time that it was told it really asks.
  lateness: Duration = 0s,
  // Its timer only fires at multiples of this many microseconds.
  timer: Int = 1,
  // If true, it drops a datagram that's told to wait, and has its next one `gap` later.
  drops: Bool = false,
  // It's busy for the first of these and then quiet for the second, over and over.
  spells: (Duration, Duration)? = none,
  // If true, settings may make its datagram too large, and it then tries again a little later.
  may_not_fit: Bool = false,
  // When it has its next datagram, and when it will next ask.
  ready_at: MonotonicTime = at(0),
  asks_at: MonotonicTime = at(0),
  sent: Int = 0,
  given_back: Int = 0,
  waits: Int = 0,
  // How much of what it sent was lent, and how far its own bucket was from full after it last sent,
  // in millionths of a byte. These are only right while its rate stays the same.
  borrowed: Int = 0,
  headroom: Int = 0,
  sent_at: MonotonicTime = at(0),
  longest_between_sends: Duration = 0s,
}

// Returns the longest that it has gone without sending, in a run that stopped at `end`.
pub fn Busy.longest_silence(self, end: MonotonicTime) -> Duration {
  max(@longest_between_sends, end - @sent_at)
}

// Adds a busy flow whose burst is 15,000.
pub fn add_busy(
  edit pacer: Pacer,
  tunnel: TunnelId,
  share: Int,
  bytes: Size,
  peak: Int? = none,
) -> Busy {
  config = FlowConfig(share, burst: 15_000).with_peak(peak)
  Busy { flow: pacer.add_flow(tunnel, config, at(0)), bytes }
}

// Returns a flow with this share and peak, and a borrower with a share of 3. A third flow is quiet.
pub fn flow_and_borrower(
  edit pacer: Pacer,
  ceiling: Int = 1_000_000,
  share: Int = 1,
  peak: Int? = 1_000_000,
) -> List<Busy> {
  tunnel = pacer.add_tunnel(TunnelConfig(ceiling, floor: 10_000, step: 50_000, burst: 15_000))
  _ = add_busy(edit pacer, tunnel, 46, 1400)
  [
    add_busy(edit pacer, tunnel, share, 1400, peak),
    add_busy(edit pacer, tunnel, 3, 1400, 1_000_000),
  ]
}

// The datagram that it has just sent was a loan if its own bucket didn't hold it.
fn Busy.count_loan(edit self, pacer: Pacer) {
  rate = pacer.flow_rate(@flow) else panic("it's there")
  burst = pacer.flow_config(@flow)?.burst else panic("it's there")
  @headroom = max(@headroom - rate * (@asks_at - @sent_at).micros(), 0)
  if @headroom <= (burst - @bytes) * 1_000_000 {
    @headroom += @bytes * 1_000_000
  } else {
    @borrowed += @bytes
  }
}

fn Busy.is_socket_full(self) -> Bool {
  (@sent + @given_back) / @bytes % (@socket.refuses + @socket.takes) < @socket.refuses
}

fn Busy.ask(edit self, edit pacer: Pacer) {
  match pacer.admit(@flow, @bytes, @asks_at) {
    :send if @is_socket_full() => {
      expect pacer.give_back(@flow, @asks_at) == @bytes
      @given_back += @bytes
      @asks_at += @socket.retry
    }
    :send => {
      @sent += @bytes
      @count_loan(pacer)
      @longest_between_sends = @longest_silence(@asks_at)
      @sent_at = @asks_at
      if @sent / @bytes % @batch == 0 { @asks_at += @gap }
      @ready_at = @asks_at
    }
    :wait_until(due) => {
      @waits += 1
      fires_at = at((due - at(0)).micros().round_up(@timer))
      @asks_at = if @drops { @asks_at + @gap } else { fires_at + @lateness }
    }
    :too_large if @may_not_fit => @asks_at += 100ms
    :too_large | :no_such_flow => panic("the flow is there, and its datagrams fit")
  }

  @asks_at = @next_busy(@asks_at)
}

// Returns this time, or the end of the quiet spell that it's in.
fn Busy.next_busy(self, time: MonotonicTime) -> MonotonicTime {
  (busy, quiet) = @spells else return time
  phase = (time - at(0)).micros() % (busy + quiet).micros() * 1us
  if phase < busy { time } else { time + (busy + quiet - phase) }
}

// Runs these flows up to `end`. Those that ask at the same time do so in the order of the list.
pub fn run_until(edit pacer: Pacer, edit flows: [Busy], end: MonotonicTime) {
  while flows.find_min_by(busy => busy.asks_at) is some(next) and flows[next].asks_at <= end {
    flows[next].ask(edit pacer)
  }
}

// The same, but those that ask at the same time do so in a random order.
pub fn run_shuffled_until(
  edit pacer: Pacer,
  edit flows: [Busy],
  end: MonotonicTime,
  edit rng: random.Rng,
) {
  var order = List.filled_by(flows.size, index => index)
  while order.min_by(index => flows[index].asks_at) is some(next) and flows[next].asks_at <= end {
    flows[next].ask(edit pacer)
    rng.shuffle(edit order)
  }
}

// Runs these flows as the demo does. Each pass offers one datagram for each flow that isn't quiet,
// and when none goes, the gateway sleeps until the first of their timers fires.
pub fn run_passes_until(edit pacer: Pacer, edit flows: [Busy], end: MonotonicTime) {
  while flows.map(busy => busy.asks_at).min() is some(now) and now <= end {
    for edit busy in flows {
      if now < busy.ready_at or busy.next_busy(now) != now { continue }
      busy.asks_at = now
      busy.ask(edit pacer)
    }
  }
}
