// Who gives way when several flows want to borrow from a tunnel.
//
// Each borrower has a position, which is the bytes that it has borrowed per share. One that's too
// far ahead of the average of those that are waiting has to leave room for them. The average needs
// only running totals, so no waiting borrower is ever visited, or forgotten for a more urgent one.
//
// A borrower is in line while it waits, and some stay for a moment after they send. comeback.stet
// says which. Time here is a reading of the tunnel's meter, so it passes as the tunnel earns.
//
// Positions are floats, since they're only compared and no integer could span every share. They
// decide who goes first, and never how much a bucket holds.

import idmap { Id }
import ./bucket { Credit, Reading, credit_for, credit_per_byte, half_of }
import ./comeback { Comeback }
import ./config { Burst, Share }
import ./flow { Flow }

pub data Request { flow: Id<Flow>, share: Share, bytes: Size }

// A borrower has to wait until the tunnel has earned `room` bytes above its half and its meter has
// passed `not_before`, or else until that reads `until`.
pub data Deferral { room: Int, not_before: Reading, until: Reading } where room >= 0

// What a flow keeps of its dealings with its tunnel's line.
pub type Place {
  // The number of the period in which it last asked, and its position from that period's origin.
  period: Size? = none,
  position: F64 = 0.0,
  entry: Entry? = none,
  comeback: Comeback = Comeback(),
}

// What a borrower added to a group. It's in line for as long as the line has a group with this id.
type Entry { share: Share, bytes: Size, group: Size }

type Totals { shares: F64 = 0.0, bytes: F64 = 0.0, weighted_positions: F64 = 0.0 }

// Borrowers that will drop out of the line together, if they don't ask again first. Their shares
// are also counted exactly, to tell when none is left.
type Group {
  id: Size = 0,
  shares: i128 = 0,
  totals: Totals = Totals {},
  // Some that are waiting can't be expected before this reading, however much room there is.
  away_until: Reading = 0,
  // The latest reading at which any of them was told to ask again.
  last_due: Credit = 0,
}

// That's enough for one that has to wait out a saving, which takes up to four periods.
const group_count = 6

// A period lasts while the tunnel earns half a burst, and at the end of each, the first group is
// dropped. That's how a borrower that never comes back drops out of the totals.
pub type Line {
  period: Size = 0,
  start: Credit = 0,
  waiting: [Group; group_count] = [Group {}; group_count],
  // Those that have just sent and are likely to ask again at once. They all drop out together.
  returning: Group = Group {},
  returning_until: Reading = 0,
  last_group: Size = 0,
  // Each period takes the latest position as its origin, so that positions stay small and precise.
  // The shifts lead here from each of the seven before, which covers any time in line.
  latest_position: F64 = 0.0,
  origin_shifts: [F64; 7] = [0.0; 7],
  // The last answer is repeated, so that a wait stays exact though the periods move on.
  pub readonly last_answer: (Request, Deferral?)? = none,
}

pub fn Place.new() -> Place { Place {} }
pub fn Line.new() -> Line { Line {} }

// Says how a borrower has to give way, if it does. It's out of the line afterwards, until it calls
// `join`.
pub fn Line.ask(
  edit self,
  edit place: Place,
  request: Request,
  burst: Burst,
  reading: Credit,
) -> Deferral? {
  claim @last_answer == (request, result)
  claim if old @last_answer is some((asked, answer)) and asked == request { result == answer }
  claim if (old self).is_valid_at(burst, reading) { @is_valid_at(burst, reading) }

  previous = @last_answer
  @visit(edit place, request, burst, reading)
  deferral = match previous {
    some((asked, answer)) if asked == request => answer
    else => @assess(place.position, request, burst)
  }

  @last_answer = (request, deferral)
  deferral
}

// Brings a borrower's place up to date, whether or not it needs a loan this time. It's out of the
// line afterwards, until it calls `join`.
pub fn Line.visit(edit self, edit place: Place, request: Request, burst: Burst, reading: Credit) {
  @advance(burst, reading)
  @leave(edit place)
  others = @waiting_totals().plus(@returning.totals)
  position = others.settle(@position_of(place), request, burst) else @latest_position
  place.period = @period
  place.position = position
  place.comeback.note_asking(reading)
  @latest_position = position
}

// Puts a borrower that has just asked in the line, so that others give way to it. It was told to
// ask again at the reading `due`, and it stays until the end of the next period after that.
pub fn Line.join(
  edit self,
  edit place: Place,
  request: Request,
  burst: Burst,
  due: Credit,
  saving_ends: Reading?,
) {
  var index = 1
  while index < group_count - 1 and due >= @end_after(index - 1, burst) { index += 1 }
  edit group = @waiting[index]
  group.enter(edit place, request, edit @last_group)
  group.last_due = max(group.last_due, due)
  place.comeback.note_waiting()

  // One that waits out a saving won't know if that ends early. Even if it doesn't, the bucket is
  // full by then, so there's no room left to cover a late timer.
  if saving_ends is some(end) {
    group.away_until = max(group.away_until, if due < end { due } else { end + period_for(burst) })
  }
}

// Keeps a borrower that has just sent in the line, if it's likely to ask again at once.
pub fn Line.expect_back(edit self, edit place: Place, request: Request, reading: Credit) {
  ask_by = place.comeback.note_sending(request.bytes, reading) else return
  if @returning.shares == 0 { @returning_until = ask_by }
  @returning.enter(edit place, request, edit @last_group)
}

// Expects a borrower sooner, because it has given its datagram back. Nobody waits for it past
// `full_at`, when the tunnel's bucket would start to overflow.
pub fn Line.expect_sooner(edit self, edit place: Place, full_at: Reading) {
  claim place.stands_as(old place) and @stands_as(old self)

  ask_by = place.comeback.note_giving_back(latest: full_at) else return
  @last_answer = none
  if place.entry is not none {
    @returning_until = min(@returning_until, ask_by)
  } else {
    // Those that gave way to it won't know that it has gone, and mustn't lose out to one that does.
    for edit group in @waiting { group.away_until = max(group.away_until, group.last_due) }
  }
}

pub fn Line.leave(edit self, edit place: Place) {
  claim @start == old @start and @returning_until == old @returning_until
  claim @last_answer is none

  @last_answer = none
  entry = place.entry.take() else return
  position = @position_of(place) else return
  if @returning.id == entry.group { @returning.add(entry, position, -1) }
  for edit group in @waiting {
    if group.id == entry.group { group.add(entry, position, -1) }
  }
}

// Drops every borrower from the line, until it asks again.
pub fn Line.clear(edit self, reading: Credit) {
  @waiting = [Group {}; group_count]
  @returning = Group {}
  @returning_until = 0
  @begin_period(reading)
  @last_answer = none
}

pub fn Place.add_loan(edit self, bytes: Size, share: Share) { @position += F64(bytes) / F64(share) }

fn period_for(burst: Burst) -> Credit { half_of(burst) }

// Returns the reading at which this period ends, or the one that's `periods` later.
fn Line.end_after(self, periods: Int, burst: Burst) -> i128 {
  require 0 <= periods < group_count

  @start + (periods + 1) * period_for(burst)
}

fn Line.advance(edit self, burst: Burst, reading: Credit) {
  if reading >= @returning_until { @returning = Group {} }
  for _ in 0..group_count {
    end = @end_after(0, burst)
    if reading < end { return }
    @begin_period(end)
  }

  @start = reading  // Every group has gone, so the periods in between needn't be counted.
}

fn Line.begin_period(edit self, start: Credit) {
  @period += 1
  @start = start
  for index in 1..group_count { @waiting[index - 1] = @waiting[index] }
  @waiting[group_count - 1] = Group {}

  shift = replace(edit @latest_position, 0.0)
  for edit group in @waiting { group.move_origin(shift) }
  @returning.move_origin(shift)
  for age in reverse 1..@origin_shifts.size {
    @origin_shifts[age] = shift + @origin_shifts[age - 1]
  }

  @origin_shifts[0] = shift
}

// Works out how a borrower at this position has to give way. Those that have just sent may not
// come back, so all that they can make it do is wait for them briefly.
fn Line.assess(self, position: F64, request: Request, burst: Burst) -> Deferral? {
  deferral = @defer_to_waiting(position, request, burst)
  if @returning.shares == 0 { return deferral }
  if @waiting_totals().plus(@returning.totals).missing(position, request, burst) <= 0.0 {
    return deferral
  }

  Deferral {
    room: deferral?.room else 0,
    not_before: max(deferral?.not_before else 0, @returning_until),
    until: max(deferral?.until else 0, @returning_until),
  }
}

// A borrower that isn't entitled to its datagram leaves room for all of those that are waiting. It
// asks for no more than a full bucket has to spare, apart from the tie break.
fn Line.defer_to_waiting(self, position: F64, request: Request, burst: Burst) -> Deferral? {
  last = try @waiting.find_last_where(group => group.shares != 0)
  others = @waiting_totals()
  missing = others.missing(position, request, burst)
  if missing <= 0.0 { return none }

  (extra_room, tie_break) = handicap(lead: missing / others.part(request), burst: burst)
  room = others.bytes + F64(request.bytes) + missing + extra_room

  var away_until: Reading = 0
  for group in @waiting { away_until = max(away_until, group.away_until) }
  until = @end_after(last, burst)
  Deferral {
    room: room.to_int_clamped(0, burst / 2) + tie_break,
    not_before: min(away_until + credit_for(tie_break), until),
    until,
  }
}

// A lead has no limit, so it's squeezed into a fraction that's half way at this many bursts. Any
// number here keeps borrowers in the same order. It only sets which leads are furthest apart.
const half_way_lead = 4.0

// Extra room is up to a quarter of a burst. That's half of what a full bucket has to spare, which
// leaves the other half for the waiting datagrams.
const extra_room_divisor = 4

// A full bucket or a saving would end everyone's wait at once, so a tie break goes on after those.
// The tunnel may be overflowing by then, so it's only up to a hundredth of a burst.
const tie_break_divisor = 100

// If none of those that are entitled comes, the borrower that's least ahead should go first, and
// that needn't be the one that's missing the fewest bytes. So each waits longer the larger its
// `lead` is, which is how much the whole line has to borrow before it's entitled. Returns the extra
// room that it waits for and its tie break, in bytes.
fn handicap(lead: F64, burst: Burst) -> (F64, Int) {
  claim 0 <= result.1 <= burst / tie_break_divisor

  fraction = lead / (lead + half_way_lead * F64(burst))
  longest_tie_break = burst / tie_break_divisor
  tie_break = (fraction * F64(longest_tie_break)).to_int_clamped(0, longest_tie_break)
  (fraction * F64(burst / extra_room_divisor), tie_break)
}

// Returns a position from the current origin, or none if its flow hasn't asked for too long.
fn Line.position_of(self, place: Place) -> F64? {
  age = @period - (try place.period)
  if age == 0 { place.position } else { place.position - (try @origin_shifts.get(age - 1)) }
}

fn Line.waiting_totals(self) -> Totals {
  var totals = Totals {}
  for group in @waiting { totals = totals.plus(group.totals) }
  totals
}

fn Totals.plus(self, other: Totals) -> Totals {
  Totals {
    shares: @shares + other.shares,
    bytes: @bytes + other.bytes,
    weighted_positions: @weighted_positions + other.weighted_positions,
  }
}

// Returns the position that a borrower goes on from, beside these others. It can only be so far
// behind them, since it may just want less, or be held back by its peak. One that's new or has been
// quiet is entitled to nothing yet, or going away and coming back would pay.
fn Totals.settle(self, position: F64?, request: Request, burst: Burst) -> F64? {
  if @shares == 0.0 { return position }
  own = position else return @position_if_owed(-@head_start(request, burst), request)
  max(own, @position_if_owed(2.0 * (@bytes + F64(request.bytes)) + F64(burst), request))
}

// Returns how many bytes of its datagram a borrower isn't entitled to, beside these others. It's
// entitled to a head start, and to what it's owed, which would bring it level with them.
fn Totals.missing(self, position: F64, request: Request, burst: Burst) -> F64 {
  owed = (@average_position() - position) * @shares * @part(request)
  F64(request.bytes) - (owed + @head_start(request, burst))
}

fn Totals.position_if_owed(self, owed: F64, request: Request) -> F64 {
  @average_position() - owed / (@shares * @part(request))
}

// What they're all owed adds up to 0, so with this on top, some borrower is always entitled to its
// datagram. Without the half burst they'd take strict turns, and a late one would idle the tunnel.
fn Totals.head_start(self, request: Request, burst: Burst) -> F64 {
  @part(request) * (@bytes + F64(request.bytes) + F64(burst) / 2.0)
}

fn Totals.part(self, request: Request) -> F64 {
  F64(request.share) / (F64(request.share) + @shares)
}

fn Totals.average_position(self) -> F64 { @weighted_positions / @shares }

// A group that's empty takes a new id, so that no earlier entry leads to it.
fn Group.enter(edit self, edit place: Place, request: Request, edit last_id: Size) {
  if @shares == 0 {
    last_id += 1
    @id = last_id
  }

  entry = Entry { share: request.share, bytes: request.bytes, group: @id }
  place.entry = entry
  @add(entry, place.position, 1)
}

type Sign = Int where it == 1 or it == -1

fn Group.add(edit self, entry: Entry, position: F64, sign: Sign) {
  @shares =
    @shares.checked_add(i128(entry.share) * sign) else panic("a pacer holds fewer than 2^32 flows")
  @totals.shares = F64(@shares)
  @totals.bytes += F64(sign * entry.bytes)
  @totals.weighted_positions += F64(sign) * F64(entry.share) * position

  // Rounding may have left something behind. `away_until` stays, since others may be waiting for
  // it, and one that no longer had to would get ahead of them.
  if @shares == 0 { self = Group { away_until: @away_until } }
}

fn Group.move_origin(edit self, shift: F64) { @totals.weighted_positions -= @totals.shares * shift }

// True if the line's period began no later than this reading, and nothing that it has said or
// expects would keep a borrower giving way for more than three bursts after it.
pub spec fn Line.is_valid_at(self, burst: Burst, reading: Int) -> Bool {
  limit = reading + 3 * burst * credit_per_byte
  @start <= reading
    and @returning_until <= limit
    and if @last_answer is some((_, some(deferral))) { deferral.until <= limit }
}

// True if a borrower is owed just what it was, and is in line just where it was.
pub spec fn Place.stands_as(self, before: Place) -> Bool {
  identical(self, Place { ..before, comeback: @comeback })
    and @comeback.has_waited == before.comeback.has_waited
}

// True if a line is as it was, apart from when its borrowers are expected back.
pub spec fn Line.stands_as(self, before: Line) -> Bool {
  identical(self, Line {
    ..before,
    waiting: @waiting,
    returning_until: @returning_until,
    last_answer: @last_answer,
  })
    and (@last_answer is none or @last_answer == before.last_answer)
    and @returning_until <= before.returning_until
    and every index in 0..group_count { @waiting[index].stands_as(before.waiting[index]) }
}

spec fn Group.stands_as(self, before: Group) -> Bool {
  identical(self, Group { ..before, away_until: @away_until })
}

// Only the claims use these. They return what `ask` would, and change nothing.

pub spec fn Line.answer_to(
  self,
  place: Place,
  request: Request,
  burst: Burst,
  reading: Credit,
) -> Deferral? {
  if @last_answer is some((asked, answer)) and asked == request { return answer }
  @try_asking(place, request, burst, reading)
}

fn Line.try_asking(
  self,
  place: Place,
  request: Request,
  burst: Burst,
  reading: Credit,
) -> Deferral? {
  var line = self, own = place
  line.ask(edit own, request, burst, reading)
}
