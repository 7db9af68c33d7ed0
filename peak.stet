// A flow's peak: a second bucket, which everything that the flow sends has to fit in.

import ./bucket { Bucket, Credit, Meter, Tick, credit_per_byte }
import ./config { Burst, Rate }
import ./line { Place }

// The bucket has a meter to itself, since it refills at the peak whatever the tunnel does.
//
// With its place, a peak just fills a block of the heap. tests/memory.tests fails if it grows.
pub type Peak {
  internal readonly meter: Meter,
  internal readonly bucket: Bucket,
  internal place: Place,
}

// Returns a peak whose bucket holds `level`, or as much of that as fits.
internal fn Peak.new(rate: Rate, burst: Burst, level: Credit, place: Place, now: Tick) -> Peak {
  claim result.meter.rate == rate and result.bucket.size == burst and result.is_valid_at(now)
  claim result.allowance(now) == min(level, burst * credit_per_byte)

  meter = Meter(rate, now)
  Peak { meter, bucket: Bucket(burst, level, meter.reading(now)), place }
}

internal fn Peak.level(self, now: Tick) -> Credit {
  proved require @is_valid_at(now)

  @bucket.level(@meter.reading(now))
}

internal fn Peak.headroom(self, now: Tick) -> Credit {
  proved require @is_valid_at(now)

  @bucket.headroom(@meter.reading(now))
}

// Returns the number of microseconds from `now` until the bucket holds `bytes`.
internal fn Peak.wait_for(self, bytes: Size, now: Tick) -> i128 {
  proved require @is_valid_at(now) and bytes <= @bucket.size

  @bucket.wait_for(bytes, @meter, now)
}

internal fn Peak.spend(edit self, bytes: Size, now: Tick) {
  proved require @is_valid_at(now) and bytes * credit_per_byte <= @allowance(now)

  @bucket.spend(bytes, @meter.reading(now))
}

internal fn Peak.refund(edit self, credit: Credit, now: Tick) {
  proved require @is_valid_at(now)

  @bucket.refund(credit, @meter.reading(now))
}

// The claims are written in these terms, which are never compiled.

internal spec fn Peak.is_valid_at(self, now: Tick) -> Bool { @bucket.is_valid_at(@meter, now) }

internal spec fn Peak.allowance(self, time: Int) -> Int { @bucket.level_at(@meter, time) }
