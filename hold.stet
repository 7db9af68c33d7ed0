// Who goes first when a tunnel's bucket is short.
//
// A small datagram fits in the bucket before a large one does, so small ones could keep it too low
// for a large one for ever. To stop that, a tunnel saves up for one datagram at a time, and the
// others have to leave room for it. Unless an earlier turn takes its place, that uses up its flow's
// turn even if it never goes, or a flow that never sent would be first for ever.

import idmap { Id }
import ./bucket { Meter, Tick, credit_for }
import ./config { Burst, Rate }
import ./flow { Flow }

pub data Datagram { flow: Id<Flow>, bytes: Size, turn: i128 }

// Returns the time by which a tunnel has to start saving for a flow's next datagram, if the flow is
// to keep up its rate. A flow that waits keeps its turn, so in the end no other's is earlier.
pub fn turn_for(bytes: Size, queued_at: Tick, flow_rate: Rate, tunnel_rate: Rate) -> i128 {
  queued_at + credit_for(bytes) / flow_rate - credit_for(bytes) / tunnel_rate
}

// The datagram's sender was told to ask again at `due`, and may never do so. The hold lapses once
// the tunnel has earned a burst since then, which is when its meter reads `lapses_at`.
pub data Hold { datagram: Datagram, due: Tick, lapses_at: i128 } where 0 <= lapses_at <= 1 << 124

pub fn Hold.new(datagram: Datagram, due: Tick, meter: Meter, burst: Burst) -> Hold {
  proved require meter.since <= due

  Hold { datagram, due, lapses_at: meter.reading(due) + credit_for(burst) }
}

// Follows a change to the tunnel's rate or burst, which the datagram's sender knows nothing of.
pub fn Hold.follow(edit self, meter: Meter, burst: Burst) {
  latest = meter.reading(max(@due, meter.since)) + credit_for(burst)
  @lapses_at = if meter.since <= @due { latest } else { min(@lapses_at, latest) }
}

// True if `other` has to leave room for the held datagram, and can't take its place.
pub fn Hold.is_ahead_of(self, other: Datagram) -> Bool {
  other.flow != @datagram.flow and other.turn >= @datagram.turn
}
