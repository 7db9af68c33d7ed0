// One tunnel: its rate, how that's divided, and the bucket that all of its flows draw on.
//
// Flows that have the same share have the same rate, so they fill from one meter, in a lane. When a
// flow comes or goes, every other flow's rate changes, but only the lanes have to be visited.

part tunnel/savings, tunnel/lending, tunnel/receipts

import idmap { Id }
import ./bucket {
  Bucket, Credit, Meter, Tick, credit_for, credit_per_byte, half_of, last_tick, tick_after,
}
import ./config { Burst, Rate, Share, TunnelConfig }
import ./flow { Flow }
import ./saving { Datagram, Saving }
import ./line { Deferral, Line, Place, Request }
import ./peak { Peak }
import ./rate { Report, part_of, rate_after, rate_for_share }
import ./receipt { Receipt }

type Lane { meter: Meter, flow_count: Int } where flow_count >= 1

pub type Tunnel {
  internal readonly config: TunnelConfig,
  internal readonly meter: Meter,
  internal readonly bucket: Bucket,
  internal readonly saving: Saving? = none,
  internal line: Line = Line(),
  // For the last datagram that it admitted, unless that was empty or has been given back.
  internal receipt: Receipt? = none,
  lanes: Map<Share, Lane> = Map(),
  // Each flow's share, which is there to prove that the lanes' counts are right.
  internal readonly shares: ProofOnly<SpecMap<Id<Flow>, Share>> = proof_only(SpecMap()),
}
  // A tunnel's rate is never above its ceiling or below its floor.
  claim @config.floor <= @meter.rate <= @config.ceiling
  claim @bucket.size == @config.burst
  claim every _, lane in @lanes { lane.meter.rate <= @meter.rate }

  // Nothing is saved for a flow that has gone, or for a datagram that could never fit.
  claim if @saving is some(saving) {
    @shares.has(saving.datagram.flow) and saving.datagram.bytes <= @config.burst
  }

  // A saving lasts until the tunnel has earned a burst since its sender was due.
  claim if @saving is some(saving) {
    latest = @meter.earned_by(max(saving.due, @meter.since)) + @config.burst * credit_per_byte
    if @meter.since <= saving.due { saving.lapses_at == latest } else { saving.lapses_at <= latest }
  }

  // The lanes count every flow once.
  claim every flow: Id<Flow> {
    if @shares.get(flow) is some(share) { @lanes.has(share) }
  }
  claim every share: Share {
    (@lanes.get(share)?.flow_count else 0)
      == @shares.entry_list().count(entry => entry.value == share)
  }
  claim shares_in(@lanes) == @shares.entry_list().sum(entry => entry.value)

  // Each lane has just its part of the rate.
  claim every share, lane in @lanes {
    lane.meter.rate == part_of(@meter.rate, share, shares_in(@lanes))
  }

// A tunnel starts at its ceiling, with a full bucket.
internal fn Tunnel.new(config: TunnelConfig, now: Tick) -> Tunnel {
  claim result.shares.is_empty() and result.receipt is none
  claim result.is_valid_at(now) and result.allowance(now) == config.burst * credit_per_byte

  meter = Meter(config.ceiling, now)
  Tunnel { config, meter, bucket: Bucket.full(config.burst, meter.reading(now)) }
}

internal fn Tunnel.rate(self) -> Rate { @meter.rate }

internal fn Tunnel.report(edit self, report: Report, now: Tick) {
  proved require @is_valid_at(now)
  claim @is_valid_at(now) and @allowance(now) == (old self).allowance(now)
  claim identical(@shares, old @shares) and keeps_earnings(old self, self, now)
  claim @config == old @config and @meter.rate == rate_after(report, old @meter.rate, @config)
  claim @receipt == old @receipt and @last_saved_for() == (old self).last_saved_for()

  @meter.set_rate(rate_after(report, @rate(), @config), now)
  if edit @saving is some(saving) { saving.follow(@meter, @config.burst) }
  divide(edit @lanes, @meter.rate, now)
}

// The rate is only moved as far as the new limits need, so what loss has shown isn't forgotten.
internal fn Tunnel.configure(edit self, config: TunnelConfig, now: Tick) {
  proved require @is_valid_at(now)
  proved require if @saving is some(saving) { saving.datagram.bytes <= config.burst }
  claim @is_valid_at(now)
  claim @allowance(now) == min((old self).allowance(now), config.burst * credit_per_byte)
  claim identical(@shares, old @shares) and keeps_earnings(old self, self, now)
  claim @config == config and @meter.rate == max(min(old @meter.rate, config.ceiling), config.floor)
  claim @last_saved_for() == (old self).last_saved_for()
  claim @receipt == (old @receipt).map(was => {
    headroom = old @config.burst * credit_per_byte - (old self).allowance(now)
    Receipt { ..was, tunnel: min(was.tunnel, headroom) }
  })

  reading = @meter.reading(now)
  if config.burst != @config.burst { @line.clear(reading) }  // Its periods are a burst long.
  if edit @receipt is some(receipt) {
    receipt.tunnel = min(receipt.tunnel, @bucket.headroom(reading))
  }

  @config = config
  @bucket = Bucket(config.burst, @bucket.level(reading), reading)
  @meter.set_rate(@meter.rate.clamp(config.floor, config.ceiling), now)
  if edit @saving is some(saving) { saving.follow(@meter, config.burst) }
  divide(edit @lanes, @meter.rate, now)
}

internal fn Tunnel.spend(edit self, datagram: Datagram, now: Tick) {
  proved require @is_valid_at(now) and datagram.bytes * credit_per_byte <= @allowance(now)
  proved require @has_room(datagram, now)
  claim leaves_saved_room(old self, self, datagram, now)
  claim @is_valid_at(now)
    and identical(self, Tunnel { ..old self, bucket: @bucket, saving: @saving })
  claim @allowance(now) == (old self).allowance(now) - datagram.bytes * credit_per_byte

  @bucket.spend(datagram.bytes, @meter.reading(now))
  @end_saving_for(datagram.flow)
}

// Returns the meter that fills the bucket of each flow with this share.
internal fn Tunnel.meter_for(self, share: Share) -> Meter {
  require @lanes.has(share)

  @lanes[share].meter
}

internal fn Tunnel.join(edit self, flow: Id<Flow>, share: Share, now: Tick) {
  proved require @is_valid_at(now) and not @shares.has(flow)
  claim @is_valid_at(now) and identical(self, Tunnel { ..old self, lanes: @lanes, shares: @shares })
  claim identical(@shares, (old @shares).with_entry(flow, share))
  claim keeps_earnings(old self, self, now)

  @shares = proof_only(@shares.with_entry(flow, share))
  enter_lane(edit @lanes, share, @meter.rate, now)
  divide(edit @lanes, @meter.rate, now)
}

internal fn Tunnel.leave(edit self, flow: Id<Flow>, share: Share, now: Tick) {
  proved require @is_valid_at(now) and @shares.get(flow) == share
  claim @is_valid_at(now)
  claim identical(self, Tunnel { ..old self, saving: @saving, lanes: @lanes, shares: @shares })
  claim identical(@shares, (old @shares).without(flow))
  claim keeps_earnings(old self, self, now)

  @end_saving_for(flow)
  @shares = proof_only(@shares.without(flow))
  leave_lane(edit @lanes, share)
  divide(edit @lanes, @meter.rate, now)
}

internal fn Tunnel.change_share(edit self, flow: Id<Flow>, from: Share, to: Share, now: Tick) {
  proved require @is_valid_at(now) and @shares.get(flow) == from
  claim @is_valid_at(now) and identical(self, Tunnel { ..old self, lanes: @lanes, shares: @shares })
  claim identical(@shares, (old @shares).without(flow).with_entry(flow, to))
  claim every id: Id<Flow> {
    if id != flow and @shares.get(id) is some(other) {
      @meter_for(other).earned_by(now) == (old self).meter_for(other).earned_by(now)
    }
  }

  @shares = proof_only(@shares.without(flow).with_entry(flow, to))
  leave_lane(edit @lanes, from)
  enter_lane(edit @lanes, to, @meter.rate, now)
  divide(edit @lanes, @meter.rate, now)
}

// A new lane has the tunnel's whole rate, until that's divided.
fn enter_lane(edit lanes: Map<Share, Lane>, share: Share, rate: Rate, now: Tick) {
  if edit lanes.get(share) is some(lane) {
    lane.flow_count += 1
  } else {
    lanes[share] = Lane { meter: Meter(rate, now), flow_count: 1 }
  }
}

fn leave_lane(edit lanes: Map<Share, Lane>, share: Share) {
  proved require lanes.has(share)

  if lanes[share].flow_count == 1 { lanes.swap_remove(share) } else { lanes[share].flow_count -= 1 }
}

// Gives each lane its part of `rate`, from `now` on.
fn divide(edit lanes: Map<Share, Lane>, rate: Rate, now: Tick) {
  proved require every _, lane in lanes { lane.meter.since <= now }
  claim every _, lane in lanes { lane.meter.rate <= rate }
  claim shares_in(lanes) == shares_in(old lanes)
  claim every share: Share { lanes.has(share) == (old lanes).has(share) }
  claim every share, lane in lanes {
    before = (old lanes)[share]
    lane.flow_count == before.flow_count
      and lane.meter.rate == part_of(rate, share, shares_in(old lanes))
      and lane.meter.since == now
      and lane.meter.reading(now) == before.meter.reading(now)
  }

  var total_shares: i128 = 0
  for share, lane in lanes {
    total_shares = total_shares.checked_add(i128(share) * lane.flow_count)
      else panic("a pacer holds fewer than 2^32 flows")
  }

  prove total_shares == shares_in(lanes)
  for share, edit lane in lanes {
    invariant every done, divided in lanes {
      _rest.has(done) or divided.meter.rate == part_of(rate, done, total_shares)
    }

    lane.meter.set_rate(rate_for_share(rate, share, total_shares), now)
  }
}

// The claims are written in these terms, which are never compiled.

// True if nothing in the tunnel has happened later than `now`.
internal spec fn Tunnel.is_valid_at(self, now: Tick) -> Bool {
  @bucket.is_valid_at(@meter, now)
    and @line.is_valid_at(@config.burst, @meter.earned_by(now))
    and every _, lane in @lanes { lane.meter.since <= now }
}

internal spec fn Tunnel.allowance(self, now: Tick) -> Int { @bucket.level_at(@meter, now) }

spec fn shares_in(lanes: Map<Share, Lane>) -> Int {
  lanes.entry_list().sum(entry => entry.key * entry.value.flow_count)
}

// True if every lane that stayed open has earned just what it had by `now`.
spec fn keeps_earnings(before: Tunnel, after: Tunnel, now: Tick) -> Bool {
  every share: Share {
    if before.lanes.get(share) is some(was) and after.lanes.get(share) is some(lane) {
      lane.meter.earned_by(now) == was.meter.earned_by(now)
    }
  }
}
