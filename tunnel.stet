// One tunnel: its rate, and the bucket that all of its flows draw on.

import ./bucket { Bucket, Meter, Tick }
import ./config { Rate, TunnelConfig }
import ./rate { Report, rate_after }

pub type Tunnel {
  internal readonly config: TunnelConfig,
  internal readonly meter: Meter,
  internal readonly bucket: Bucket,
}
  // A tunnel's rate is never above its ceiling or below its floor.
  claim @config.floor <= @meter.rate <= @config.ceiling
  claim @bucket.size == @config.burst

// A tunnel starts at its ceiling, with a full bucket.
internal fn Tunnel.new(config: TunnelConfig, now: Tick) -> Tunnel {
  meter = Meter(config.ceiling, now)
  Tunnel { config, meter, bucket: Bucket.full(config.burst, meter.reading(now)) }
}

internal fn Tunnel.rate(self) -> Rate { @meter.rate }

internal fn Tunnel.report(edit self, report: Report, now: Tick) {
  @meter.set_rate(rate_after(report, @rate(), @config), now)
}
