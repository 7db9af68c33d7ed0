// One tunnel: its rate, how that's divided, and the bucket that all of its flows draw on.
//
// Flows that have the same share have the same rate, so they fill from one meter, in a lane. When a
// flow comes or goes, every other flow's rate changes, but only the lanes have to be visited.

import idmap { Id }
import ./bucket { Bucket, Meter, Tick, credit_per_byte }
import ./config { Rate, Share, TunnelConfig }
import ./flow { Flow }
import ./rate { Report, rate_after, rate_for_share }

// `flows` is there to prove that a lane stays open until its last flow has left.
type Lane { meter: Meter, flow_count: Int, flows: ProofOnly<SpecSet<Id<Flow>>> }
  where flow_count >= 1
  claim @flows.size() <= @flow_count

pub type Tunnel {
  internal readonly config: TunnelConfig,
  internal readonly meter: Meter,
  internal readonly bucket: Bucket,
  lanes: Map<Share, Lane> = Map(),
}
  // A tunnel's rate is never above its ceiling or below its floor.
  claim @config.floor <= @meter.rate <= @config.ceiling
  claim @bucket.size == @config.burst
  claim every _, lane in @lanes { lane.meter.rate <= @meter.rate }

// A tunnel starts at its ceiling, with a full bucket.
internal fn Tunnel.new(config: TunnelConfig, now: Tick) -> Tunnel {
  claim result.is_valid_at(now) and result.allowance(now) == config.burst * credit_per_byte

  meter = Meter(config.ceiling, now)
  Tunnel { config, meter, bucket: Bucket.full(config.burst, meter.reading(now)) }
}

internal fn Tunnel.rate(self) -> Rate { @meter.rate }

internal fn Tunnel.report(edit self, report: Report, now: Tick) {
  proved require @is_valid_at(now)
  claim @is_valid_at(now) and @allowance(now) == (old self).allowance(now)
  claim keeps_flows(old self, self, now, none)
  claim @config == old @config and @meter.rate == rate_after(report, old @meter.rate, @config)

  @meter.set_rate(rate_after(report, @rate(), @config), now)
  divide(edit @lanes, @meter.rate, now)
}

// The rate is only moved as far as the new limits need, so what loss has shown isn't forgotten.
internal fn Tunnel.configure(edit self, config: TunnelConfig, now: Tick) {
  proved require @is_valid_at(now)
  claim @is_valid_at(now)
  claim @allowance(now) == min((old self).allowance(now), config.burst * credit_per_byte)
  claim keeps_flows(old self, self, now, none)
  claim @config == config and @meter.rate == max(min(old @meter.rate, config.ceiling), config.floor)

  reading = @meter.reading(now)
  @config = config
  @bucket = Bucket(config.burst, @bucket.level(reading), reading)
  @meter.set_rate(@meter.rate.clamp(config.floor, config.ceiling), now)
  divide(edit @lanes, @meter.rate, now)
}

internal fn Tunnel.wait_for(self, bytes: Size, now: Tick) -> i128 {
  proved require @is_valid_at(now) and bytes <= @config.burst

  @bucket.wait_for(bytes, @meter, now)
}

internal fn Tunnel.spend(edit self, bytes: Size, now: Tick) {
  proved require @is_valid_at(now) and bytes * credit_per_byte <= @allowance(now)

  @bucket.spend(bytes, @meter.reading(now))
}

// Returns the meter that fills the bucket of each flow with this share.
internal fn Tunnel.meter_for(self, share: Share) -> Meter {
  require @lanes.has(share)

  @lanes[share].meter
}

internal fn Tunnel.join(edit self, flow: Id<Flow>, share: Share, now: Tick) {
  proved require @is_valid_at(now)
  claim @is_valid_at(now) and identical(self, Tunnel { ..old self, lanes: @lanes })
  claim @carries(flow, share) and keeps_flows(old self, self, now, none)

  if edit @lanes.get(share) is some(lane) {
    lane.flow_count += 1
    lane.flows = proof_only(lane.flows.with_key(flow))
  } else {
    @lanes[share] = Lane {
      meter: Meter(@meter.rate, now),
      flow_count: 1,
      flows: proof_only(SpecSet<Id<Flow>>().with_key(flow)),
    }
  }

  divide(edit @lanes, @meter.rate, now)
}

internal fn Tunnel.leave(edit self, flow: Id<Flow>, share: Share, now: Tick) {
  proved require @is_valid_at(now) and @carries(flow, share)
  claim @is_valid_at(now) and identical(self, Tunnel { ..old self, lanes: @lanes })
  claim keeps_flows(old self, self, now, flow)

  if @lanes[share].flow_count == 1 {
    @lanes.swap_remove(share)
  } else {
    lane = @lanes[share]
    @lanes[share] = Lane {
      ..lane,
      flow_count: lane.flow_count - 1,
      flows: proof_only(lane.flows.without(flow)),
    }
  }

  divide(edit @lanes, @meter.rate, now)
}

// Gives each lane its part of `rate`, from `now` on.
fn divide(edit lanes: Map<Share, Lane>, rate: Rate, now: Tick) {
  proved require every _, lane in lanes { lane.meter.since <= now }
  claim every _, lane in lanes { lane.meter.rate <= rate }
  claim every share: Share { lanes.has(share) == (old lanes).has(share) }
  claim every share, lane in lanes {
    before = (old lanes)[share]
    lane.flows == before.flows
      and lane.meter.since == now
      and lane.meter.reading(now) == before.meter.reading(now)
  }

  var total_shares: i128 = 0
  for share, lane in lanes {
    total_shares = total_shares.checked_add(i128(share) * lane.flow_count)
      else panic("a pacer holds fewer than 2^32 flows")
  }

  for share, edit lane in lanes {
    lane.meter.set_rate(rate_for_share(rate, share, total_shares), now)
  }
}

// The claims are written in these terms, which are never compiled.

// True if nothing in the tunnel has happened later than `now`.
internal spec fn Tunnel.is_valid_at(self, now: Tick) -> Bool {
  @bucket.is_valid_at(@meter, now) and every _, lane in @lanes { lane.meter.since <= now }
}

internal spec fn Tunnel.allowance(self, now: Tick) -> Int { @bucket.level_at(@meter, now) }

internal spec fn Tunnel.carries(self, flow: Id<Flow>, share: Share) -> Bool {
  @lanes.get(share) is some(lane) and lane.flows.has(flow)
}

// True if every flow but `leaving` is still carried, and has earned just what it had by `now`.
internal spec fn keeps_flows(before: Tunnel, after: Tunnel, now: Tick, leaving: Id<Flow>?) -> Bool {
  every flow: Id<Flow> {
    every share: Share {
      if before.carries(flow, share) and leaving != flow {
        after.carries(flow, share)
          and after.meter_for(share).earned_by(now) == before.meter_for(share).earned_by(now)
      }
    }
  }
}
