// How a tunnel saves up for one datagram, and how long that makes another wait. saving.stet says
// what a saving is, and when one ends.

part of tunnel

// Returns the number of microseconds from `now` until there's room for a datagram. If a saving is
// ahead of it, there has to be room for both, or else the saving has to lapse.
internal fn Tunnel.wait_for(self, datagram: Datagram, now: Tick) -> i128 {
  proved require @is_valid_at(now) and datagram.bytes <= @config.burst
  claim 0 <= result <= 1 << 124
  claim every later in now..=last_tick { @has_room(datagram, later) == (later >= now + result) }
  claim @is_due(datagram, now, tick_after(now, result))

  alone = @bucket.wait_for(datagram.bytes, @meter, now)
  saving = @saving_ahead_of(datagram, now) else return alone
  after_lapse = max(alone, @meter.wait_for(saving.lapses_at, now))
  both = datagram.bytes + saving.datagram.bytes
  if both > @config.burst { return after_lapse }
  min(@bucket.wait_for(both, @meter, now), after_lapse)
}

// Saves up for a datagram, unless a saving is ahead of it.
internal fn Tunnel.save_for(edit self, datagram: Datagram, now: Tick) {
  proved require @is_valid_at(now) and datagram.bytes <= @config.burst
  proved require @shares.has(datagram.flow)
  claim identical(self, Tunnel { ..old self, saving: @saving })
  claim leaves_saved_room(old self, self, datagram, now)

  if @saving_ahead_of(datagram, now) is not none { return }
  due = tick_after(now, @bucket.wait_for(datagram.bytes, @meter, now))
  @saving = Saving(datagram, due, @meter, @config.burst)
}

fn Tunnel.end_saving_for(edit self, flow: Id<Flow>) {
  if @saving?.datagram.flow == flow { @saving = none }
}

// Ends any saving for this flow whose datagram is larger than `burst`, which is about to be the
// flow's or the tunnel's. The flow loses its turn, or it would be first whenever it fitted again.
internal fn Tunnel.end_saving_if_too_large(
  edit self,
  id: Id<Flow>,
  edit flow: Flow,
  burst: Burst,
  now: Tick,
) {
  if @saving is some(saving) and saving.datagram.flow == id and saving.datagram.bytes > burst {
    @saving = none
    flow.queued_at = now
  }
}

fn Tunnel.saving_ahead_of(self, datagram: Datagram, now: Tick) -> Saving? {
  proved require @is_valid_at(now)

  saving = try @saving
  if saving.is_ahead_of(datagram) and saving.is_live(@meter.reading(now)) { saving } else { none }
}

// Returns the flow that the tunnel last saved up for, if it didn't come back in time.
internal fn Tunnel.late_flow(self, now: Tick) -> Id<Flow>? {
  proved require @is_valid_at(now)

  saving = try @saving
  if saving.is_live(@meter.reading(now)) { none } else { saving.datagram.flow }
}

// The claims are written in these terms, which are never compiled.

// The datagram that the tunnel last saved up for, and the time that its sender was told.
internal spec fn Tunnel.last_saved_for(self) -> (Datagram, Tick)? {
  saving = try @saving
  (saving.datagram, saving.due)
}

// This doesn't call `Saving.is_live`, so that a slip in one can't change both.
internal spec fn Tunnel.saving_is_live(self, time: Int) -> Bool {
  @saving is some(saving) and @meter.earned_by(time) < saving.lapses_at
}

// True if the tunnel will still be saving for this datagram at this time, and will hold it then.
internal spec fn Tunnel.saving_is_ready(self, datagram: Datagram, time: Int) -> Bool {
  @saving?.datagram == datagram
    and @saving_is_live(time)
    and datagram.bytes * credit_per_byte <= @bucket.level_at(@meter, time)
}

// True if the bucket would hold a datagram at this time, beside what's saved for one ahead of it.
internal spec fn Tunnel.has_room(self, datagram: Datagram, time: Int) -> Bool {
  saved = if @saving is some(saving) and saving.is_ahead_of(datagram) and @saving_is_live(time) {
    saving.datagram.bytes
  } else {
    0
  }

  (datagram.bytes + saved) * credit_per_byte <= @bucket.level_at(@meter, time)
}

// True if a datagram took nothing that was saved for one ahead of it.
spec fn leaves_saved_room(before: Tunnel, after: Tunnel, datagram: Datagram, now: Tick) -> Bool {
  saving = before.saving else return true
  every due: Int {
    if now <= due
        and saving.is_ahead_of(datagram)
        and before.saving_is_ready(saving.datagram, due) {
      after.saving_is_ready(saving.datagram, due)
    }
  }
}

// True if a datagram is due when the bucket holds it, or within a burst of one that's ahead of it.
internal spec fn Tunnel.is_due(self, datagram: Datagram, now: Tick, due: Int) -> Bool {
  if not @is_valid_at(now) or datagram.bytes > @config.burst { return false }
  if @saving_ahead_of(datagram, now) is some(saving) {
    return @is_within_burst(max(now, saving.due), due)
  }

  due == tick_after(now, @bucket.wait_for(datagram.bytes, @meter, now))
    and @is_within_burst(now, due)
}

// True if `end` is no later than the tunnel earns a burst from `start`, rounded up.
internal spec fn Tunnel.is_within_burst(self, start: Int, end: Int) -> Bool {
  @meter.earned_by(end - 1) - @meter.earned_by(start) < @config.burst * credit_per_byte
}

// Returns the tunnel as `save_for` would leave it. Only the claims use this, since they can't call
// a method that edits.
internal fn Tunnel.after_saving(self, datagram: Datagram, now: Tick) -> Tunnel {
  proved require @is_valid_at(now) and datagram.bytes <= @config.burst
  proved require @shares.has(datagram.flow)

  var tunnel = self
  tunnel.save_for(datagram, now)
  tunnel
}
