// Flows come and go on a tunnel that can't carry all that they have to send, and no datagram may
// wait too long. They differ in their shares, their buckets and their datagrams, and most are soon
// replaced by new ones, whose buckets are full. Some may have peaks, or give datagrams back.

import pacer { FlowConfig, FlowId, Pacer, TunnelConfig, TunnelId }
import random
import ./helpers { start, time_to_earn }

const floor = 1000

data Sender {
  flow: FlowId,
  largest: Size,
  leaves_at: MonotonicTime,
  // The datagram that it's trying to send, when it first asked, and when it will ask next.
  bytes: Size,
  offered_at: MonotonicTime,
  asks_at: MonotonicTime,
  // The lowest rate that the flow has had since it first asked, or its peak if that's lower.
  slowest: Int,
}

data Churn {
  rng: random.Rng,
  pacer: Pacer,
  tunnel: TunnelId,
  burst: Size,
  has_peaks: Bool,
  gives_back: Bool,
  senders: List<Sender> = [],
  now: MonotonicTime = start,
}

fn Churn.new_sender(edit self, stay: Duration) -> Sender {
  largest = if @rng.below(2) == 0 { @burst / 8 } else { @rng.between(@burst / 8, @burst) }
  var config = FlowConfig(share: 1 << @rng.below(5), burst: largest + @rng.below(4 * @burst))
  if @has_peaks and @rng.below(2) == 0 { config = config.with_peak(@rng.between(100, 4 * floor)) }
  flow = @pacer.add_flow(@tunnel, config, @now)
  Sender {
    flow,
    largest,
    leaves_at: @now + stay,
    bytes: largest,
    offered_at: @now,
    asks_at: @now,
    slowest: Int.max_value(),
  }
}

// A datagram waits for its flow's share to pay for it, and then for at most one datagram from each
// other flow. Each of those may take two asks, and an ask may be put off by two bursts and be late.
fn Churn.longest_wait(self, sender: Sender) -> Duration {
  time_to_earn(sender.bytes, sender.slowest) + time_to_earn(5 * @burst, floor) * @senders.size
}

fn Churn.step(edit self) {
  // Flows that ask at the same time do so in any order.
  @rng.shuffle(edit @senders)
  next = @senders.find_min_by(sender => sender.asks_at) else panic("there are always senders")
  @now = @senders[next].asks_at

  for edit sender in @senders {
    sender.slowest = min(sender.slowest, @pacer.flow_rate(sender.flow) else panic("it's there"))
    if @pacer.flow_config(sender.flow)?.peak is some(peak) {
      sender.slowest = min(sender.slowest, peak)
    }
  }

  sender = @senders[next]
  expect @now - sender.offered_at <= @longest_wait(sender)

  if @rng.below(50) == 0 {
    @pacer.report(@tunnel, if @rng.below(4) == 0 { :loss } else { :clean }, @now)
  } else if @now >= sender.leaves_at {
    @pacer.remove_flow(sender.flow, @now)
    @senders[next] = @new_sender(@rng.between(1, 400) * 1ms)
  } else {
    @ask(next)
  }
}

// A sender asks again when it's told to, and its timer is sometimes late.
fn Churn.ask(edit self, index: Int) {
  edit sender = @senders[index]
  match @pacer.admit(sender.flow, sender.bytes, @now) {
    :send => {
      if @gives_back and @rng.below(3) == 0 {
        expect @pacer.give_back(sender.flow, @now) == sender.bytes
      }

      sender.bytes = @rng.between(sender.largest / 2, sender.largest)
      sender.offered_at = @now
      sender.slowest = Int.max_value()
    }
    :wait_until(due) => {
      lateness = if @rng.below(4) == 0 { @rng.below(@burst / 4) } else { 0 }
      sender.asks_at = due + time_to_earn(lateness, floor)
    }
    :too_large | :no_such_flow => panic("the flow is there, and its datagrams fit")
  }
}

fn run_churn(seed: u64, has_peaks: Bool, gives_back: Bool = false) {
  var rng = random.new(seed), pacer = Pacer()
  burst = rng.between(64, 128)
  tunnel = pacer.add_tunnel(TunnelConfig(ceiling: 2 * floor, floor, step: floor / 4, burst))
  var churn = Churn { rng, pacer, tunnel, burst, has_peaks, gives_back }

  for _ in 0..churn.rng.between(1, 3) { churn.senders.push(churn.new_sender(1h)) }
  for _ in 0..churn.rng.between(0, 4) { churn.senders.push(churn.new_sender(100ms)) }
  while churn.now < start + 12s { churn.step() }

  // Nor has any been told to stay away for longer than that.
  for sender in churn.senders {
    expect sender.asks_at - sender.offered_at <= churn.longest_wait(sender)
  }
}

test "no flow is starved, whatever the others send and however they come and go" (seed: u64) {
  run_churn(seed, has_peaks: false)
}

test "no flow is starved when flows borrow" (seed: u64) { run_churn(seed, has_peaks: true) }

test "no flow is starved when datagrams are given back" (seed: u64) {
  run_churn(seed, has_peaks: true, gives_back: true)
}
