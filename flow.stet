// One flow. Its bucket fills from the meter that its tunnel keeps for its share.

import idmap { Id }
import ./bucket { Bucket, Credit, Meter, Tick, credit_for, credit_per_byte }
import ./config { FlowConfig, Share }
import ./line { Line, Place }
import ./peak { Peak }
import ./receipt { Receipt, Whereabouts }

pub type Flow {
  internal share: Share,
  internal bucket: Bucket,
  // Its turn counts from this: when it last sent from its own bucket, lost its turn, or arrived.
  internal queued_at: Tick,
  // It's boxed so that the many flows that have none stay small.
  internal peak: Box<Peak>?,
  internal receipt_at: Whereabouts = :nowhere,
}

internal fn Flow.config(self) -> FlowConfig {
  FlowConfig { share: @share, burst: @bucket.size, peak: @peak?.meter.rate }
}

// Charges a datagram to any peak, and to the flow's own bucket if that holds it. Otherwise it's a
// loan, which moves the flow back among the borrowers.
internal fn Flow.spend(edit self, bytes: Size, meter: Meter, edit line: Line, now: Tick) {
  proved require @bucket.is_valid_at(meter, now)
  proved require if @peak is some(peak) {
    peak.is_valid_at(now) and bytes * credit_per_byte <= peak.allowance(now)
  }

  spec cost = bytes * credit_per_byte
  spec level = (old @bucket).level_at(meter, now)
  claim @config() == (old self).config() and @bucket.is_valid_at(meter, now)
  claim @bucket.level_at(meter, now) == if cost <= level { level - cost } else { level }
  claim @queued_at == if cost <= level { now } else { old @queued_at }
  claim if old @peak is some(was) {
    @peak is some(peak)
      and peak.is_valid_at(now)
      and peak.bucket.size == was.bucket.size
      and peak.allowance(now) == was.allowance(now) - cost
  }

  reading = meter.reading(now)
  is_loan = credit_for(bytes) > @bucket.level(reading)
  if not is_loan {
    @bucket.spend(bytes, reading)
    @queued_at = now
  }

  edit peak = @peak else return
  peak.spend(bytes, now)
  line.leave(edit peak.place)
  if is_loan { peak.place.add_loan(bytes, @share) }
}

// Returns the receipt for a datagram that's about to be charged.
internal fn Flow.receipt_for(self, id: Id<Flow>, bytes: Size, meter: Meter, now: Tick) -> Receipt {
  proved require @bucket.is_valid_at(meter, now)

  cost = credit_for(bytes)
  Receipt {
    flow: id,
    bytes,
    tunnel: cost,
    own: if cost <= @bucket.level(meter.reading(now)) { cost } else { 0 },
    peak: if @peak is none { 0 } else { cost },
  }
}

// Puts a datagram back into the buckets that were charged for it, as far as it fits.
internal fn Flow.refund(edit self, receipt: Receipt, meter: Meter, now: Tick) {
  proved require @bucket.is_valid_at(meter, now)
  proved require if @peak is some(peak) { peak.is_valid_at(now) }

  @bucket.refund(receipt.own, meter.reading(now))
  if edit @peak is some(peak) { peak.refund(receipt.peak, now) }
}

// If a tunnel's receipt is for this flow, cuts it down to what would fit in the flow's buckets now.
internal fn Flow.trim(self, id: Id<Flow>, edit last: Receipt?, meter: Meter, now: Tick) {
  proved require @bucket.is_valid_at(meter, now)
  proved require if @peak is some(peak) { peak.is_valid_at(now) }

  if edit last is some(receipt) and receipt.flow == id {
    receipt.own = min(receipt.own, @bucket.headroom(meter.reading(now)))
    receipt.peak = min(receipt.peak, @peak?.headroom(now) else 0)
  }
}

// Stops others from giving way to this flow, if it's waiting to borrow.
internal fn Flow.leave_line(edit self, edit line: Line) {
  if edit @peak is some(peak) { line.leave(edit peak.place) }
}

// Returns the peak that these settings call for, if any, with `level` in its bucket.
internal fn peak_for(config: FlowConfig, level: Credit, place: Place, now: Tick) -> Box<Peak>? {
  Box.of(Peak(try config.peak, config.burst, level, place, now))
}
