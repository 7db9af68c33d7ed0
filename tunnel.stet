// One tunnel: its rate, how that's divided, and the bucket that all of its flows draw on.
//
// Flows that have the same share have the same rate, so they fill from one meter, in a lane. When a
// flow comes or goes, every other flow's rate changes, but only the lanes have to be visited.

import ./bucket { Bucket, Meter, Tick }
import ./config { Rate, Share, TunnelConfig }
import ./rate { Report, rate_after, rate_for_share }

type Lane { meter: Meter, flow_count: Int } where flow_count >= 1

pub type Tunnel {
  internal readonly config: TunnelConfig,
  internal readonly meter: Meter,
  internal readonly bucket: Bucket,
  lanes: Map<Share, Lane> = Map(),
}
  // A tunnel's rate is never above its ceiling or below its floor.
  claim @config.floor <= @meter.rate <= @config.ceiling
  claim @bucket.size == @config.burst

// A tunnel starts at its ceiling, with a full bucket.
internal fn Tunnel.new(config: TunnelConfig, now: Tick) -> Tunnel {
  meter = Meter(config.ceiling, now)
  Tunnel { config, meter, bucket: Bucket.full(config.burst, meter.reading(now)) }
}

internal fn Tunnel.rate(self) -> Rate { @meter.rate }

internal fn Tunnel.report(edit self, report: Report, now: Tick) {
  @meter.set_rate(rate_after(report, @rate(), @config), now)
  divide(edit @lanes, @meter.rate, now)
}

// The rate is only moved as far as the new limits need, so what loss has shown isn't forgotten.
internal fn Tunnel.configure(edit self, config: TunnelConfig, now: Tick) {
  reading = @meter.reading(now)
  @config = config
  @bucket = Bucket(config.burst, @bucket.level(reading), reading)
  @meter.set_rate(@meter.rate.clamp(config.floor, config.ceiling), now)
  divide(edit @lanes, @meter.rate, now)
}

internal fn Tunnel.wait_for(self, bytes: Size, now: Tick) -> i128 {
  @bucket.wait_for(bytes, @meter, now)
}

internal fn Tunnel.spend(edit self, bytes: Size, now: Tick) {
  @bucket.spend(bytes, @meter.reading(now))
}

// Returns the meter that fills the bucket of each flow with this share.
internal fn Tunnel.meter_for(self, share: Share) -> Meter { @lanes[share].meter }

internal fn Tunnel.join(edit self, share: Share, now: Tick) {
  if edit @lanes.get(share) is some(lane) {
    lane.flow_count += 1
  } else {
    @lanes[share] = Lane { meter: Meter(@meter.rate, now), flow_count: 1 }
  }

  divide(edit @lanes, @meter.rate, now)
}

internal fn Tunnel.leave(edit self, share: Share, now: Tick) {
  if @lanes[share].flow_count == 1 {
    @lanes.swap_remove(share)
  } else {
    @lanes[share].flow_count -= 1
  }

  divide(edit @lanes, @meter.rate, now)
}

// Gives each lane its part of `rate`, from `now` on.
fn divide(edit lanes: Map<Share, Lane>, rate: Rate, now: Tick) {
  var total_shares: i128 = 0
  for share, lane in lanes { total_shares += i128(share) * lane.flow_count }
  for share, edit lane in lanes {
    lane.meter.set_rate(rate_for_share(rate, share, total_shares), now)
  }
}
