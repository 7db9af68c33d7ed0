// One tunnel: its settings, and the bucket that all of its flows draw on. Each of its four other
// jobs is a part in tunnel/: dividing its rate, saving up, lending, and taking a datagram back.

part tunnel/rates, tunnel/savings, tunnel/lending, tunnel/receipts

import idmap { Id }
import ./bucket {
  Bucket, Credit, Meter, Tick, credit_for, credit_per_byte, half_of, last_tick, tick_after,
}
import ./config { Burst, Rate, Share, TunnelConfig }
import ./flow { Flow }
import ./line { Deferral, Line, Place, Request }
import ./peak { Peak }
import ./rate { Report, part_of, rate_after, rate_for_share }
import ./receipt { Receipt }
import ./saving { Datagram, Saving }

pub type Tunnel {
  internal readonly config: TunnelConfig,
  internal readonly meter: Meter,
  internal readonly bucket: Bucket,
  // Its last saving, which may have lapsed.
  internal readonly saving: Saving? = none,
  internal line: Line = Line(),
  // For the last datagram that it admitted, unless that was empty or has been given back.
  internal receipt: Receipt? = none,
  lanes: Map<Share, Lane> = Map(),
  // Each flow's share, which is there to prove that the lanes' counts are right.
  internal readonly shares: ProofOnly<SpecMap<Id<Flow>, Share>> = proof_only(SpecMap()),
}
  // A tunnel's rate is never above its ceiling or below its floor.
  claim @config.floor <= @meter.rate <= @config.ceiling
  claim @bucket.size == @config.burst
  claim every _, lane in @lanes { lane.meter.rate <= @meter.rate }

  // Nothing is saved for a flow that has gone, or for a datagram that could never fit.
  claim if @saving is some(saving) {
    @shares.has(saving.datagram.flow) and saving.datagram.bytes <= @config.burst
  }

  // A saving lasts until the tunnel has earned a burst since its sender was due.
  claim if @saving is some(saving) {
    latest = @meter.earned_by(max(saving.due, @meter.since)) + @config.burst * credit_per_byte
    if @meter.since <= saving.due { saving.lapses_at == latest } else { saving.lapses_at <= latest }
  }

  // The lanes count every flow once.
  claim every flow: Id<Flow> {
    if @shares.get(flow) is some(share) { @lanes.has(share) }
  }
  claim every share: Share {
    (@lanes.get(share)?.flow_count else 0)
      == @shares.entry_list().count(entry => entry.value == share)
  }
  claim shares_in(@lanes) == @shares.entry_list().sum(entry => entry.value)

  // Each lane has just its part of the rate.
  claim every share, lane in @lanes {
    lane.meter.rate == part_of(@meter.rate, share, shares_in(@lanes))
  }

// A tunnel starts at its ceiling, with a full bucket.
internal fn Tunnel.new(config: TunnelConfig, now: Tick) -> Tunnel {
  claim result.shares.is_empty() and result.receipt is none
  claim result.is_valid_at(now) and result.allowance(now) == config.burst * credit_per_byte

  meter = Meter(config.ceiling, now)
  Tunnel { config, meter, bucket: Bucket.full(config.burst, meter.reading(now)) }
}

// The rate is only moved as far as the new limits need, so what loss has shown isn't forgotten.
internal fn Tunnel.configure(edit self, config: TunnelConfig, now: Tick) {
  proved require @is_valid_at(now)
  proved require if @saving is some(saving) { saving.datagram.bytes <= config.burst }
  claim @is_valid_at(now)
  claim @allowance(now) == min((old self).allowance(now), config.burst * credit_per_byte)
  claim identical(@shares, old @shares) and keeps_earnings(old self, self, now)
  claim @config == config and @meter.rate == max(min(old @meter.rate, config.ceiling), config.floor)
  claim @last_saved_for() == (old self).last_saved_for()
  claim @receipt == (old @receipt).map(was => {
    headroom = old @config.burst * credit_per_byte - (old self).allowance(now)
    Receipt { ..was, tunnel: min(was.tunnel, headroom) }
  })

  reading = @meter.reading(now)
  if config.burst != @config.burst { @line.clear(reading) }  // Its periods are a burst long.
  if edit @receipt is some(receipt) {
    receipt.tunnel = min(receipt.tunnel, @bucket.headroom(reading))
  }

  @config = config
  @bucket = Bucket(config.burst, @bucket.level(reading), reading)
  @meter.set_rate(@meter.rate.clamp(config.floor, config.ceiling), now)
  if edit @saving is some(saving) { saving.follow(@meter, config.burst) }
  divide(edit @lanes, @meter.rate, now)
}

internal fn Tunnel.spend(edit self, datagram: Datagram, now: Tick) {
  proved require @is_valid_at(now) and datagram.bytes * credit_per_byte <= @allowance(now)
  proved require @has_room(datagram, now)
  claim leaves_saved_room(old self, self, datagram, now)
  claim @is_valid_at(now)
    and identical(self, Tunnel { ..old self, bucket: @bucket, saving: @saving })
  claim @allowance(now) == (old self).allowance(now) - datagram.bytes * credit_per_byte

  @bucket.spend(datagram.bytes, @meter.reading(now))
  @end_saving_for(datagram.flow)
}

// The claims are written in these terms, which are never compiled.

// True if nothing in the tunnel has happened later than `now`.
internal spec fn Tunnel.is_valid_at(self, now: Tick) -> Bool {
  @bucket.is_valid_at(@meter, now)
    and @line.is_valid_at(@config.burst, @meter.earned_by(now))
    and every _, lane in @lanes { lane.meter.since <= now }
}

internal spec fn Tunnel.allowance(self, now: Tick) -> Int { @bucket.level_at(@meter, now) }
