// Turns and savings, which decide who goes first when a tunnel's bucket is short.
//
// A small datagram fits in the bucket before a large one does, so small ones could keep it too low
// for a large one for ever. To stop that, a tunnel saves up for one datagram at a time, and the
// others have to leave room for it. Unless an earlier turn takes its place, that uses up its flow's
// turn even if it never goes, or a flow that never sent would be first for ever.
//
// A tunnel keeps its *last* saving, which is *live* until it lapses. Only a live one holds others
// up, but a lapsed one says which flow was late. A saving is *ready* once the tunnel's bucket holds
// its datagram. It ends when:
// - its flow sends, or leaves the tunnel.
// - another saving takes its place. If it had lapsed, its flow loses its turn.
// - new settings leave a burst too small for its datagram. Its flow loses its turn then too.

import idmap { Id }
import ./bucket { Credit, Meter, Tick, credit_for }
import ./config { Burst, Rate }
import ./flow { Flow }

pub data Datagram { flow: Id<Flow>, bytes: Size, turn: i128 }

// Returns the time by which a tunnel has to start saving for a flow's next datagram, if the flow is
// to keep up its rate. A flow that waits keeps its turn, so in the end no other's is earlier.
pub fn turn_for(bytes: Size, queued_at: Tick, flow_rate: Rate, tunnel_rate: Rate) -> i128 {
  queued_at + credit_for(bytes) / flow_rate - credit_for(bytes) / tunnel_rate
}

// The datagram's sender was told to ask again at `due`, and may never do so. The saving lapses once
// the tunnel has earned a burst since then, which is when its meter reads `lapses_at`.
pub data Saving { datagram: Datagram, due: Tick, lapses_at: i128 } where 0 <= lapses_at <= 1 << 124

pub fn Saving.new(datagram: Datagram, due: Tick, meter: Meter, burst: Burst) -> Saving {
  proved require meter.since <= due

  Saving { datagram, due, lapses_at: meter.reading(due) + credit_for(burst) }
}

pub fn Saving.is_live(self, reading: Credit) -> Bool { reading < @lapses_at }

// Follows a change to the tunnel's rate or burst, which the datagram's sender knows nothing of.
pub fn Saving.follow(edit self, meter: Meter, burst: Burst) {
  latest = meter.reading(max(@due, meter.since)) + credit_for(burst)
  @lapses_at = if meter.since <= @due { latest } else { min(@lapses_at, latest) }
}

// True if `other` has to leave room for this saving's datagram, and can't take its place.
pub fn Saving.is_ahead_of(self, other: Datagram) -> Bool {
  other.flow != @datagram.flow and other.turn >= @datagram.turn
}
