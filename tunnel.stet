// One tunnel: its rate, how that's divided, and the bucket that all of its flows draw on.
//
// Flows that have the same share have the same rate, so they fill from one meter, in a lane. When a
// flow comes or goes, every other flow's rate changes, but only the lanes have to be visited.

part tunnel/savings, tunnel/receipts

import idmap { Id }
import ./bucket {
  Bucket, Credit, Meter, Tick, credit_for, credit_per_byte, half_of, last_tick, tick_after,
}
import ./config { Burst, Rate, Share, TunnelConfig }
import ./flow { Flow }
import ./saving { Datagram, Saving }
import ./line { Deferral, Line, Place, Request }
import ./peak { Peak }
import ./rate { Report, part_of, rate_after, rate_for_share }
import ./receipt { Receipt }

type Lane { meter: Meter, flow_count: Int } where flow_count >= 1

pub type Tunnel {
  internal readonly config: TunnelConfig,
  internal readonly meter: Meter,
  internal readonly bucket: Bucket,
  internal readonly saving: Saving? = none,
  internal line: Line = Line(),
  // For the last datagram that it admitted, unless that was empty or has been given back.
  internal receipt: Receipt? = none,
  lanes: Map<Share, Lane> = Map(),
  // Each flow's share, which is there to prove that the lanes' counts are right.
  internal readonly shares: ProofOnly<SpecMap<Id<Flow>, Share>> = proof_only(SpecMap()),
}
  // A tunnel's rate is never above its ceiling or below its floor.
  claim @config.floor <= @meter.rate <= @config.ceiling
  claim @bucket.size == @config.burst
  claim every _, lane in @lanes { lane.meter.rate <= @meter.rate }

  // Nothing is saved for a flow that has gone, or for a datagram that could never fit.
  claim if @saving is some(saving) {
    @shares.has(saving.datagram.flow) and saving.datagram.bytes <= @config.burst
  }

  // A saving lasts until the tunnel has earned a burst since its sender was due.
  claim if @saving is some(saving) {
    latest = @meter.earned_by(max(saving.due, @meter.since)) + @config.burst * credit_per_byte
    if @meter.since <= saving.due { saving.lapses_at == latest } else { saving.lapses_at <= latest }
  }

  // The lanes count every flow once.
  claim every flow: Id<Flow> {
    if @shares.get(flow) is some(share) { @lanes.has(share) }
  }
  claim every share: Share {
    (@lanes.get(share)?.flow_count else 0)
      == @shares.entry_list().count(entry => entry.value == share)
  }
  claim shares_in(@lanes) == @shares.entry_list().sum(entry => entry.value)

  // Each lane has just its part of the rate.
  claim every share, lane in @lanes {
    lane.meter.rate == part_of(@meter.rate, share, shares_in(@lanes))
  }

// A tunnel starts at its ceiling, with a full bucket.
internal fn Tunnel.new(config: TunnelConfig, now: Tick) -> Tunnel {
  claim result.shares.is_empty() and result.receipt is none
  claim result.is_valid_at(now) and result.allowance(now) == config.burst * credit_per_byte

  meter = Meter(config.ceiling, now)
  Tunnel { config, meter, bucket: Bucket.full(config.burst, meter.reading(now)) }
}

internal fn Tunnel.rate(self) -> Rate { @meter.rate }

internal fn Tunnel.report(edit self, report: Report, now: Tick) {
  proved require @is_valid_at(now)
  claim @is_valid_at(now) and @allowance(now) == (old self).allowance(now)
  claim identical(@shares, old @shares) and keeps_earnings(old self, self, now)
  claim @config == old @config and @meter.rate == rate_after(report, old @meter.rate, @config)
  claim @receipt == old @receipt and @last_saved_for() == (old self).last_saved_for()

  @meter.set_rate(rate_after(report, @rate(), @config), now)
  if edit @saving is some(saving) { saving.follow(@meter, @config.burst) }
  divide(edit @lanes, @meter.rate, now)
}

// The rate is only moved as far as the new limits need, so what loss has shown isn't forgotten.
internal fn Tunnel.configure(edit self, config: TunnelConfig, now: Tick) {
  proved require @is_valid_at(now)
  proved require if @saving is some(saving) { saving.datagram.bytes <= config.burst }
  claim @is_valid_at(now)
  claim @allowance(now) == min((old self).allowance(now), config.burst * credit_per_byte)
  claim identical(@shares, old @shares) and keeps_earnings(old self, self, now)
  claim @config == config and @meter.rate == max(min(old @meter.rate, config.ceiling), config.floor)
  claim @last_saved_for() == (old self).last_saved_for()
  claim @receipt == (old @receipt).map(was => {
    headroom = old @config.burst * credit_per_byte - (old self).allowance(now)
    Receipt { ..was, tunnel: min(was.tunnel, headroom) }
  })

  reading = @meter.reading(now)
  if config.burst != @config.burst { @line.clear(reading) }  // Its periods are a burst long.
  if edit @receipt is some(receipt) {
    receipt.tunnel = min(receipt.tunnel, @bucket.headroom(reading))
  }

  @config = config
  @bucket = Bucket(config.burst, @bucket.level(reading), reading)
  @meter.set_rate(@meter.rate.clamp(config.floor, config.ceiling), now)
  if edit @saving is some(saving) { saving.follow(@meter, config.burst) }
  divide(edit @lanes, @meter.rate, now)
}

// A loan has to leave half of the burst, for flows that are sending from their own buckets.
fn Tunnel.reserve(self) -> Credit { half_of(@config.burst) }

// True if a full bucket would hold this many bytes beside the reserve.
internal fn Tunnel.can_lend(self, bytes: Size) -> Bool { credit_for(bytes) <= @reserve() }

// Returns the reading at which the tunnel has earned this many bytes beside the reserve.
fn Tunnel.spare_at(self, bytes: Int) -> i128 {
  require bytes >= 0

  @bucket.empty_at + @reserve() + credit_for(bytes)
}

// Returns the number of microseconds from `now` until the tunnel would lend a datagram, which could
// go without a loan after `own_wait`.
internal fn Tunnel.ask_to_borrow(
  edit self,
  edit peak: Peak,
  request: Request,
  own_wait: i128,
  now: Tick,
) -> i128 {
  proved require @is_valid_at(now) and @can_lend(request.bytes) and own_wait >= 0
  proved require peak.is_valid_at(now) and request.bytes <= peak.bucket.size
  claim identical(self, Tunnel { ..old self, line: @line })
  claim peak.meter == old peak.meter and peak.bucket == old peak.bucket
  claim 0 <= result <= 1 << 124
  claim @is_valid_at(now) and @is_within_giving_way(now, tick_after(now, result))
  claim (result == 0) == (old self).would_lend(old peak.place, request, now)
  claim every later in now..=last_tick {
    @would_lend(peak.place, request, later) == (later >= now + result)
  }

  var wait = @wait_for_spare(request.bytes, now)
  if @line.ask(edit peak.place, request, @config.burst, @meter.reading(now)) is some(deferral) {
    wait = max(wait, @meter.wait_for(@end_of(deferral), now))
  }

  @stand_in_line(edit peak, request, min(wait, own_wait), now)
  wait
}

// Keeps a borrower's place while it has no need of a loan, since it may want one for its next
// datagram. The tunnel has room for this one after `wait`.
internal fn Tunnel.keep_place(edit self, edit peak: Peak, request: Request, wait: i128, now: Tick) {
  proved require @is_valid_at(now) and wait >= 0
  proved require peak.is_valid_at(now) and request.bytes <= peak.bucket.size
  claim identical(self, Tunnel { ..old self, line: @line })
  claim peak.meter == old peak.meter and peak.bucket == old peak.bucket
  claim @is_valid_at(now)

  @line.visit(edit peak.place, request, @config.burst, @meter.reading(now))
  @stand_in_line(edit peak, request, wait, now)
}

// Has others give way to a borrower while it waits. If it's its peak that's holding it back, that
// would leave the spare rate unused, so they don't.
fn Tunnel.stand_in_line(edit self, edit peak: Peak, request: Request, wait: i128, now: Tick) {
  proved require @is_valid_at(now) and wait >= 0
  proved require peak.is_valid_at(now) and request.bytes <= peak.bucket.size
  claim identical(self, Tunnel { ..old self, line: @line })
    and @line.last_answer == old @line.last_answer
  claim peak.meter == old peak.meter and peak.bucket == old peak.bucket

  peak_wait = peak.wait_for(request.bytes, now)
  if peak.meter.rate < @meter.rate and peak_wait > wait { return }
  due = tick_after(now, max(wait, peak_wait))
  if due == now { return }
  saving_ends = @live_saving(now)?.lapses_at
  @line.join(edit peak.place, request, @config.burst, @meter.reading(due), saving_ends)
}

// Has others go on giving way to a borrower that has just sent, unless its peak would hold back
// another datagram like that one.
internal fn Tunnel.expect_back(edit self, edit peak: Peak, request: Request, now: Tick) {
  proved require @is_valid_at(now) and @can_lend(request.bytes) and peak.is_valid_at(now)
  claim identical(self, Tunnel { ..old self, line: @line })
  claim peak.meter == old peak.meter and peak.bucket == old peak.bucket
  claim @is_valid_at(now)

  if peak.meter.rate < @meter.rate and peak.level(now) < credit_for(request.bytes) { return }
  @line.expect_back(edit peak.place, request, @meter.reading(now))
}

// Stops a datagram that has been taken back from keeping its borrower in line.
internal fn Tunnel.expect_sooner(edit self, edit place: Place, now: Tick) {
  proved require @is_valid_at(now)

  reading = @meter.reading(now)
  @line.expect_sooner(edit place, full_at: reading + @bucket.headroom(reading))
}

// Returns the reading at which a borrower stops giving way. That's a microsecond after there's
// room, so that the others are first even if they're waiting for a full bucket or a saving to
// lapse.
fn Tunnel.end_of(self, deferral: Deferral) -> i128 {
  room_at = @spare_at(deferral.room)
  lapse = @saving.map(saving => saving.lapses_at + @meter.rate) else 0
  max(min(max(room_at, deferral.not_before) + @meter.rate, deferral.until), lapse)
}

// Returns the number of microseconds from `now` until the tunnel has `bytes` to spare: it would
// still hold half of its burst without them, and it isn't saving up for anything.
fn Tunnel.wait_for_spare(self, bytes: Size, now: Tick) -> i128 {
  proved require @is_valid_at(now) and @can_lend(bytes)
  claim 0 <= result <= 1 << 124
  claim every later in now..=last_tick { @has_spare(bytes, later) == (later >= now + result) }

  @meter.wait_for(max(@spare_at(bytes), @saving?.lapses_at else 0), now)
}

internal fn Tunnel.spend(edit self, datagram: Datagram, now: Tick) {
  proved require @is_valid_at(now) and datagram.bytes * credit_per_byte <= @allowance(now)
  proved require @has_room(datagram, now)
  claim leaves_saved_room(old self, self, datagram, now)
  claim @is_valid_at(now)
    and identical(self, Tunnel { ..old self, bucket: @bucket, saving: @saving })
  claim @allowance(now) == (old self).allowance(now) - datagram.bytes * credit_per_byte

  @bucket.spend(datagram.bytes, @meter.reading(now))
  @end_saving_for(datagram.flow)
}

// Returns the meter that fills the bucket of each flow with this share.
internal fn Tunnel.meter_for(self, share: Share) -> Meter {
  require @lanes.has(share)

  @lanes[share].meter
}

internal fn Tunnel.join(edit self, flow: Id<Flow>, share: Share, now: Tick) {
  proved require @is_valid_at(now) and not @shares.has(flow)
  claim @is_valid_at(now) and identical(self, Tunnel { ..old self, lanes: @lanes, shares: @shares })
  claim identical(@shares, (old @shares).with_entry(flow, share))
  claim keeps_earnings(old self, self, now)

  @shares = proof_only(@shares.with_entry(flow, share))
  enter_lane(edit @lanes, share, @meter.rate, now)
  divide(edit @lanes, @meter.rate, now)
}

internal fn Tunnel.leave(edit self, flow: Id<Flow>, share: Share, now: Tick) {
  proved require @is_valid_at(now) and @shares.get(flow) == share
  claim @is_valid_at(now)
  claim identical(self, Tunnel { ..old self, saving: @saving, lanes: @lanes, shares: @shares })
  claim identical(@shares, (old @shares).without(flow))
  claim keeps_earnings(old self, self, now)

  @end_saving_for(flow)
  @shares = proof_only(@shares.without(flow))
  leave_lane(edit @lanes, share)
  divide(edit @lanes, @meter.rate, now)
}

internal fn Tunnel.change_share(edit self, flow: Id<Flow>, from: Share, to: Share, now: Tick) {
  proved require @is_valid_at(now) and @shares.get(flow) == from
  claim @is_valid_at(now) and identical(self, Tunnel { ..old self, lanes: @lanes, shares: @shares })
  claim identical(@shares, (old @shares).without(flow).with_entry(flow, to))
  claim every id: Id<Flow> {
    if id != flow and @shares.get(id) is some(other) {
      @meter_for(other).earned_by(now) == (old self).meter_for(other).earned_by(now)
    }
  }

  @shares = proof_only(@shares.without(flow).with_entry(flow, to))
  leave_lane(edit @lanes, from)
  enter_lane(edit @lanes, to, @meter.rate, now)
  divide(edit @lanes, @meter.rate, now)
}

// A new lane has the tunnel's whole rate, until that's divided.
fn enter_lane(edit lanes: Map<Share, Lane>, share: Share, rate: Rate, now: Tick) {
  if edit lanes.get(share) is some(lane) {
    lane.flow_count += 1
  } else {
    lanes[share] = Lane { meter: Meter(rate, now), flow_count: 1 }
  }
}

fn leave_lane(edit lanes: Map<Share, Lane>, share: Share) {
  proved require lanes.has(share)

  if lanes[share].flow_count == 1 { lanes.swap_remove(share) } else { lanes[share].flow_count -= 1 }
}

// Gives each lane its part of `rate`, from `now` on.
fn divide(edit lanes: Map<Share, Lane>, rate: Rate, now: Tick) {
  proved require every _, lane in lanes { lane.meter.since <= now }
  claim every _, lane in lanes { lane.meter.rate <= rate }
  claim shares_in(lanes) == shares_in(old lanes)
  claim every share: Share { lanes.has(share) == (old lanes).has(share) }
  claim every share, lane in lanes {
    before = (old lanes)[share]
    lane.flow_count == before.flow_count
      and lane.meter.rate == part_of(rate, share, shares_in(old lanes))
      and lane.meter.since == now
      and lane.meter.reading(now) == before.meter.reading(now)
  }

  var total_shares: i128 = 0
  for share, lane in lanes {
    total_shares = total_shares.checked_add(i128(share) * lane.flow_count)
      else panic("a pacer holds fewer than 2^32 flows")
  }

  prove total_shares == shares_in(lanes)
  for share, edit lane in lanes {
    invariant every done, divided in lanes {
      _rest.has(done) or divided.meter.rate == part_of(rate, done, total_shares)
    }

    lane.meter.set_rate(rate_for_share(rate, share, total_shares), now)
  }
}

// The claims are written in these terms, which are never compiled.

// True if nothing in the tunnel has happened later than `now`.
internal spec fn Tunnel.is_valid_at(self, now: Tick) -> Bool {
  @bucket.is_valid_at(@meter, now)
    and @line.is_valid_at(@config.burst, @meter.earned_by(now))
    and every _, lane in @lanes { lane.meter.since <= now }
}

internal spec fn Tunnel.allowance(self, now: Tick) -> Int { @bucket.level_at(@meter, now) }

// True if `end` is no later than the tunnel earns three bursts from `start`, rounded up, or than a
// microsecond after its saving lapses.
internal spec fn Tunnel.is_within_giving_way(self, start: Int, end: Int) -> Bool {
  @meter.earned_by(end - 1) - @meter.earned_by(start) < 3 * @config.burst * credit_per_byte
    or @saving_is_live(end - 2)
}

// This doesn't call `reserve`, so that a slip in one can't change both.
spec fn Tunnel.half_burst(self) -> Int { @config.burst * credit_per_byte / 2 }

// True if the bucket would keep half of its burst after a loan at this time, with nothing saved.
internal spec fn Tunnel.has_spare(self, bytes: Size, time: Int) -> Bool {
  @bucket.level_at(@meter, time) - bytes * credit_per_byte >= @half_burst()
    and not @saving_is_live(time)
}

// True if the tunnel would have a datagram to spare at this time, and its sender wouldn't be giving
// way. That's over a microsecond after the room has been earned, nothing is saved, and the others
// have had time to come back.
internal spec fn Tunnel.would_lend(self, place: Place, request: Request, time: Tick) -> Bool {
  if time < @meter.since or not @has_spare(request.bytes, time) { return false }
  deferral = @line.answer_to(place, request, @config.burst, @meter.reading(time)) else return true
  if @saving_is_live(time - 1) { return false }
  needed = @half_burst() + deferral.room * credit_per_byte
  just_before = @meter.earned_by(time) - @meter.rate
  (@meter.earned_by(time) >= deferral.until
    or (just_before - @bucket.empty_at >= needed and just_before >= deferral.not_before))
}

spec fn shares_in(lanes: Map<Share, Lane>) -> Int {
  lanes.entry_list().sum(entry => entry.key * entry.value.flow_count)
}

// True if every lane that stayed open has earned just what it had by `now`.
spec fn keeps_earnings(before: Tunnel, after: Tunnel, now: Tick) -> Bool {
  every share: Share {
    if before.lanes.get(share) is some(was) and after.lanes.get(share) is some(lane) {
      lane.meter.earned_by(now) == was.meter.earned_by(now)
    }
  }
}
