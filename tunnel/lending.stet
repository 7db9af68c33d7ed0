// What a tunnel has to spare, and how long a borrower waits for it. line.stet decides which
// borrower gives way to which.

part of tunnel

// A loan has to leave half of the burst, for flows that are sending from their own buckets.
fn Tunnel.reserve(self) -> Credit { half_of(@config.burst) }

// True if a full bucket would hold this many bytes beside the reserve. It works in bytes, which is
// quicker than credit and gives the same answer.
internal fn Tunnel.can_lend(self, bytes: Size) -> Bool { bytes <= @config.burst / 2 }

// Returns the reading at which the tunnel has earned this many bytes beside the reserve.
fn Tunnel.spare_at(self, bytes: Int) -> i128 {
  require bytes >= 0

  @bucket.empty_at + @reserve() + credit_for(bytes)
}

// Returns the number of microseconds from `now` until the tunnel has `bytes` to spare: it would
// still hold half of its burst without them, and it isn't saving up for anything.
fn Tunnel.wait_for_spare(self, bytes: Size, now: Tick) -> i128 {
  proved require @is_valid_at(now) and @can_lend(bytes)
  claim 0 <= result <= 1 << 124
  claim every later in now..=last_tick { @has_spare(bytes, later) == (later >= now + result) }

  @meter.wait_for(max(@spare_at(bytes), @saving?.lapses_at else 0), now)
}

// Returns the number of microseconds from `now` until the tunnel would lend a datagram, which could
// go without a loan after `own_wait`.
internal fn Tunnel.ask_to_borrow(
  edit self,
  edit peak: Peak,
  request: Request,
  own_wait: i128,
  now: Tick,
) -> i128 {
  proved require @is_valid_at(now) and @can_lend(request.bytes) and own_wait >= 0
  proved require peak.is_valid_at(now) and request.bytes <= peak.bucket.size
  claim identical(self, Tunnel { ..old self, line: @line })
  claim peak.meter == old peak.meter and peak.bucket == old peak.bucket
  claim 0 <= result <= 1 << 124
  claim @is_valid_at(now) and @is_within_giving_way(now, tick_after(now, result))
  claim (result == 0) == (old self).would_lend(old peak.place, request, now)
  claim every later in now..=last_tick {
    @would_lend(peak.place, request, later) == (later >= now + result)
  }

  var wait = @wait_for_spare(request.bytes, now)
  if @line.ask(edit peak.place, request, @config.burst, @meter.reading(now)) is some(deferral) {
    wait = max(wait, @meter.wait_for(@end_of(deferral), now))
  }

  @stand_in_line(edit peak, request, min(wait, own_wait), now)
  wait
}

// Returns the reading at which a borrower stops giving way. That's a microsecond after there's
// room, so that the others are first even if they're waiting for a full bucket or a saving to
// lapse.
fn Tunnel.end_of(self, deferral: Deferral) -> i128 {
  room_at = @spare_at(deferral.room)
  lapse = @saving.map(saving => saving.lapses_at + @meter.rate) else 0
  max(min(max(room_at, deferral.not_before) + @meter.rate, deferral.until), lapse)
}

// Keeps a borrower's place while it has no need of a loan, since it may want one for its next
// datagram. The tunnel has room for this one after `wait`.
internal fn Tunnel.keep_place(edit self, edit peak: Peak, request: Request, wait: i128, now: Tick) {
  proved require @is_valid_at(now) and wait >= 0
  proved require peak.is_valid_at(now) and request.bytes <= peak.bucket.size
  claim identical(self, Tunnel { ..old self, line: @line })
  claim peak.meter == old peak.meter and peak.bucket == old peak.bucket
  claim @is_valid_at(now)

  @line.visit(edit peak.place, request, @config.burst, @meter.reading(now))
  @stand_in_line(edit peak, request, wait, now)
}

// Has others give way to a borrower while it waits. If it's its peak that's holding it back, that
// would leave the spare rate unused, so they don't.
fn Tunnel.stand_in_line(edit self, edit peak: Peak, request: Request, wait: i128, now: Tick) {
  proved require @is_valid_at(now) and wait >= 0
  proved require peak.is_valid_at(now) and request.bytes <= peak.bucket.size
  claim identical(self, Tunnel { ..old self, line: @line })
    and @line.last_answer == old @line.last_answer
  claim peak.meter == old peak.meter and peak.bucket == old peak.bucket

  peak_wait = peak.wait_for(request.bytes, now)
  if peak.meter.rate < @meter.rate and peak_wait > wait { return }
  due = tick_after(now, max(wait, peak_wait))
  if due == now { return }
  saving_ends = if @late_flow(now) is none { @saving?.lapses_at } else { none }
  @line.join(edit peak.place, request, @config.burst, @meter.reading(due), saving_ends)
}

// Has others go on giving way to a borrower that has just sent, unless its peak would hold back
// another datagram like that one.
internal fn Tunnel.expect_back(edit self, edit peak: Peak, request: Request, now: Tick) {
  proved require @is_valid_at(now) and @can_lend(request.bytes) and peak.is_valid_at(now)
  claim identical(self, Tunnel { ..old self, line: @line })
  claim peak.meter == old peak.meter and peak.bucket == old peak.bucket
  claim @is_valid_at(now)

  if peak.meter.rate < @meter.rate and peak.level(now) < credit_for(request.bytes) { return }
  @line.expect_back(edit peak.place, request, @meter.reading(now))
}

// Stops a datagram that has been taken back from keeping its borrower in line.
internal fn Tunnel.expect_sooner(edit self, edit place: Place, now: Tick) {
  proved require @is_valid_at(now)

  reading = @meter.reading(now)
  @line.expect_sooner(edit place, full_at: reading + @bucket.headroom(reading))
}

// The claims are written in these terms, which are never compiled.

// This doesn't call `reserve`, so that a slip in one can't change both.
spec fn Tunnel.half_burst(self) -> Int { @config.burst * credit_per_byte / 2 }

// True if the bucket would keep half of its burst after a loan at this time, with nothing saved.
internal spec fn Tunnel.has_spare(self, bytes: Size, time: Int) -> Bool {
  @bucket.level_at(@meter, time) - bytes * credit_per_byte >= @half_burst()
    and not @saving_is_live(time)
}

// True if the tunnel would have a datagram to spare at this time, and its sender wouldn't be giving
// way. That's over a microsecond after the room has been earned, nothing is saved, and the others
// have had time to come back.
internal spec fn Tunnel.would_lend(self, place: Place, request: Request, time: Tick) -> Bool {
  if time < @meter.since or not @has_spare(request.bytes, time) { return false }
  deferral = @line.answer_to(place, request, @config.burst, @meter.reading(time)) else return true
  if @saving_is_live(time - 1) { return false }
  needed = @half_burst() + deferral.room * credit_per_byte
  just_before = @meter.earned_by(time) - @meter.rate
  (@meter.earned_by(time) >= deferral.until
    or (just_before - @bucket.empty_at >= needed and just_before >= deferral.not_before))
}

// True if `end` is no later than the tunnel earns three bursts from `start`, rounded up, or than a
// microsecond after its saving lapses.
internal spec fn Tunnel.is_within_giving_way(self, start: Int, end: Int) -> Bool {
  @meter.earned_by(end - 1) - @meter.earned_by(start) < 3 * @config.burst * credit_per_byte
    or @saving_is_live(end - 2)
}
