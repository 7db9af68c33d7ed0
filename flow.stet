// One flow. Its bucket fills from the meter that its tunnel keeps for its share.

import ./bucket { Bucket, Credit, Tick }
import ./config { FlowConfig, Share }
import ./line { Line, Place }
import ./peak { Peak }

pub type Flow {
  internal share: Share,
  internal bucket: Bucket,
  // When it last sent any bytes on its tunnel, or else when it arrived there.
  internal last_sent: Tick,
  // It's boxed so that the many flows that have none stay small.
  internal peak: Box<Peak>?,
}

internal fn Flow.config(self) -> FlowConfig {
  FlowConfig { share: @share, burst: @bucket.size, peak: @peak?.meter.rate }
}

// Stops others from giving way to this flow, if it's waiting to borrow.
internal fn Flow.leave_line(edit self, edit line: Line) {
  if edit @peak is some(peak) { line.leave(edit peak.place) }
}

// Returns the peak that these settings call for, if any, with `level` in its bucket.
internal fn peak_for(config: FlowConfig, level: Credit, place: Place, now: Tick) -> Box<Peak>? {
  Box.of(Peak(try config.peak, config.burst, level, place, now))
}
