// Who gives way when several flows want to borrow from a tunnel.
//
// Each borrower has a position, which is the bytes that it has borrowed per share. One that's too
// far ahead of the average of those that are waiting has to leave room for them. The average needs
// only running totals, so no waiting borrower is ever visited, or forgotten for a more urgent one.
//
// Positions are floats, since they're only compared and no integer could span every share. They
// decide who goes first, and never how much a bucket holds.

import idmap { Id }
import ./bucket { Credit, credit_for }
import ./config { Burst, Share }
import ./flow { Flow }

pub data Request { flow: Id<Flow>, share: Share, bytes: Size }

// A borrower has to wait until the tunnel has `room` bytes to spare, or its meter reads `until`.
pub data Deferral { room: Int, until: i128 } where room >= 0 and 0 <= until <= 1 << 124

// What a flow keeps of its dealings with its tunnel's line.
pub type Place {
  // The number of the period in which it last asked, and its position from that period's origin.
  period: Size? = none,
  position: F64 = 0.0,
  waiting: Request? = none,
}

// Totals over the waiting borrowers that last asked in one period.
type Period { start: Credit = 0, shares: i128 = 0, bytes: F64 = 0.0, weighted_positions: F64 = 0.0 }

// A period lasts while the tunnel earns one burst, and only two are kept. That's how a borrower
// that never comes back drops out of the totals.
pub type Line {
  period: Size = 0,
  current: Period = Period {},
  previous: Period = Period {},
  // Each period takes the latest position as its origin, so that positions stay small and precise.
  // The shifts lead here from each of the three before, which covers any wait for the tunnel.
  latest_position: F64 = 0.0,
  origin_shifts: [F64; 3] = [0.0; 3],
  // The last answer is repeated, so that a wait stays exact though the periods move on.
  pub readonly last_answer: (Request, Deferral?)? = none,
}

pub fn Place.new() -> Place { Place {} }
pub fn Line.new() -> Line { Line {} }

// Says how a borrower has to give way, if it does. It's out of the line afterwards, until it calls
// `join`.
pub fn Line.ask(
  edit self,
  edit place: Place,
  request: Request,
  burst: Burst,
  reading: Credit,
) -> Deferral? {
  claim @last_answer == (request, result)
  claim if old @last_answer is some((asked, answer)) and asked == request { result == answer }

  @advance(burst, reading)
  @remove(edit place)
  deferral = @assess(edit place, request, burst)
  @latest_position = place.position
  if @last_answer is some((asked, answer)) and asked == request { return answer }
  @last_answer = (request, deferral)
  deferral
}

// Puts a borrower that has just asked in the line, so that others give way to it.
pub fn Line.join(edit self, edit place: Place, request: Request) {
  place.waiting = request
  @current.add(request, place.position, 1)
}

pub fn Line.leave(edit self, edit place: Place) {
  @remove(edit place)
  @last_answer = none
}

// Drops every borrower from the line, until it asks again.
pub fn Line.clear(edit self, reading: Credit) {
  @begin_period(reading)
  @begin_period(reading)
  @last_answer = none
}

pub fn Place.add_loan(edit self, bytes: Size, share: Share) { @position += F64(bytes) / F64(share) }

fn Line.shares(self) -> F64 { F64(@current.shares) + F64(@previous.shares) }

fn Line.advance(edit self, burst: Burst, reading: Credit) {
  end = @current.start + credit_for(burst)
  if reading >= end { @begin_period(end) }
  if reading >= end + credit_for(burst) { @begin_period(reading) }
}

fn Line.begin_period(edit self, start: Credit) {
  @previous = @current
  @current = Period { start }
  @period += 1
  shift = replace(edit @latest_position, 0.0)
  @origin_shifts = [shift, shift + @origin_shifts[0], shift + @origin_shifts[1]]
}

fn Line.remove(edit self, edit place: Place) {
  request = place.waiting.take() else return
  if place.period == @period {
    @current.add(request, place.position, -1)
  } else if place.period == @period - 1 {
    @previous.add(request, place.position, -1)
  }
}

// Brings a borrower's place up to date, and works out whether it's entitled to its datagram.
fn Line.assess(self, edit place: Place, request: Request, burst: Burst) -> Deferral? {
  position = @position_of(place)
  others = @shares()
  if others == 0.0 {
    place = Place { period: @period, position: position else @latest_position }
    return none
  }

  share = F64(request.share)
  part = share / (share + others)
  waiting = @current.bytes + @previous.bytes + F64(request.bytes)

  // What they're all owed adds up to 0, so with this on top, some borrower is always entitled to
  // its datagram. Without the half burst they'd take strict turns, and a late one would idle the
  // tunnel.
  advance = part * (waiting + F64(burst) / 2.0)

  // It's owed what it has to borrow to draw level. The limit is for one that's behind only because
  // it wants less, or its peak holds it back. One that's new or has been quiet is entitled to
  // nothing yet, or going away and coming back would pay.
  average = @average_position()
  owed = match position {
    some(own) => min((average - own) * others * part, 2.0 * waiting + F64(burst))
    none => -advance
  }

  place = Place { period: @period, position: average - owed / (others * part) }
  missing = F64(request.bytes) - (owed + advance)
  if missing <= 0.0 { return none }

  periods = if @current.shares == 0 { 1 } else { 2 }
  Deferral {
    room: (waiting + missing).to_int_clamped(0, burst),
    until: @current.start + periods * credit_for(burst),
  }
}

// Returns a position from the current origin, or none if its flow hasn't asked for too long.
fn Line.position_of(self, place: Place) -> F64? {
  age = @period - (try place.period)
  if age == 0 { place.position } else { place.position - (try @origin_shifts.get(age - 1)) }
}

fn Line.average_position(self) -> F64 {
  earlier = @previous.weighted_positions - F64(@previous.shares) * @origin_shifts[0]
  (@current.weighted_positions + earlier) / @shares()
}

type Sign = Int where it == 1 or it == -1

fn Period.add(edit self, request: Request, position: F64, sign: Sign) {
  @shares = @shares.checked_add(i128(request.share) * sign)
    else panic("a pacer holds fewer than 2^32 flows")
  @bytes += F64(sign * request.bytes)
  @weighted_positions += F64(sign) * F64(request.share) * position

  // Rounding may have left something behind.
  if @shares == 0 { self = Period { start: @start } }
}

// Only the claims use these. They return what `ask` would, and change nothing.

pub spec fn Line.answer_to(
  self,
  place: Place,
  request: Request,
  burst: Burst,
  reading: Credit,
) -> Deferral? {
  if @last_answer is some((asked, answer)) and asked == request { return answer }
  @try_asking(place, request, burst, reading)
}

fn Line.try_asking(
  self,
  place: Place,
  request: Request,
  burst: Burst,
  reading: Credit,
) -> Deferral? {
  var line = self, own = place
  line.ask(edit own, request, burst, reading)
}
