// When a borrower stays in line after it has sent.
//
// A busy borrower asks for its next datagram almost at once. If it were out of the line until then,
// others could slip in ahead of it. But waiting for one that has no more to send wastes rate. So
// each datagram that's admitted sets a deadline for asking again, which is when the tunnel will
// have earned it back. Its borrower stays in line until then only if both of these are true:
// - It met its last deadline.
// - It has waited in line since it last missed one. Being prompt isn't enough, since the last
//   datagram of every batch is prompt. A flow that never has to wait wants no more than it gets.
//
// A datagram that's given back buys no time, or a full socket could stay in line for ever. Its
// borrower then has only what was left of its last deadline.

import ./bucket { Credit, Reading, credit_for }

pub type Comeback { timing: Timing = :early_by(0), pub readonly has_waited: Bool = false }

// A borrower has a deadline from when it's admitted until it next asks. One that's early by 0 has
// missed it, or has never had one.
type Timing = due(Deadline) | early_by(Reading)

type Deadline { ask_by: Reading, if_given_back: Reading }

pub fn Comeback.new() -> Comeback { Comeback {} }

pub fn Comeback.note_asking(edit self, reading: Credit) {
  time_left = @time_left(reading)
  if @timing is :due(_) and time_left == 0 { @has_waited = false }
  @timing = :early_by(time_left)
}

pub fn Comeback.note_waiting(edit self) { @has_waited = true }

// Sets a new deadline, and returns it if the borrower stays in line.
pub fn Comeback.note_sending(edit self, bytes: Size, reading: Credit) -> Reading? {
  time_left = @time_left(reading)
  ask_by = reading + credit_for(bytes)
  @timing = :due(Deadline { ask_by, if_given_back: min(reading + time_left, ask_by) })
  if time_left > 0 and @has_waited { ask_by } else { none }
}

// Brings any deadline forward, to `latest` or sooner. Returns it if the borrower has waited in
// line, since others may then have given way to it.
pub fn Comeback.note_giving_back(edit self, latest: Reading) -> Reading? {
  :due(deadline) = @timing else return none
  ask_by = min(deadline.if_given_back, latest)
  @timing = :due(Deadline { ..deadline, ask_by })
  if @has_waited { ask_by } else { none }
}

// Returns how early a borrower was for its last deadline, or would be if it asked at this reading.
fn Comeback.time_left(self, reading: Credit) -> Reading {
  match @timing {
    :due(deadline) => max(deadline.ask_by - reading, 0)
    :early_by(time_left) => time_left
  }
}
