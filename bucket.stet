// Token buckets, and the meters that fill them.
//
// A meter adds up what its rate has earned since it was made. A bucket only remembers a reading, so
// any number of buckets can fill from one meter, and a change of rate needn't visit them.

import ./config { Burst, Rate }

// A time in microseconds, with the range of a MonotonicTime.
pub type Tick = Int where 0 <= it <= last_tick

pub const last_tick = 1 << 60

// Returns the time at which a wait ends, or else the end of the clock.
pub fn tick_after(now: Tick, wait: i128) -> Tick {
  require wait >= 0

  if wait > last_tick - now { last_tick } else { now + Int(wait) }
}

// Credit is counted in millionths of a byte. A rate of one byte per second then earns exactly one
// each microsecond, so nothing is lost to rounding however often a bucket is used.
pub const credit_per_byte = 1_000_000

// The fastest rate earns less than 2^123 in all the time there is.
pub type Credit = i128 where 0 <= it <= 1 << 123

// A reading of a meter, which may be past the end of the clock.
pub type Reading = i128 where 0 <= it <= 1 << 124

pub fn credit_for(bytes: Int) -> Credit {
  require bytes >= 0

  i128(bytes) * credit_per_byte
}

// This is exact, even for a burst that's odd.
pub fn half_of(burst: Burst) -> Credit { i128(burst) * (credit_per_byte / 2) }

pub type Meter { pub readonly rate: Rate, pub readonly since: Tick, earned_before: Credit }
  where earned_before <= i128(since) * Int.max_value()

pub fn Meter.new(rate: Rate, now: Tick) -> Meter { Meter { rate, since: now, earned_before: 0 } }

pub fn Meter.reading(self, now: Tick) -> Credit {
  require @since <= now

  claim result == @earned_by(now)

  @earned_before + i128(@rate) * (now - @since)
}

// The new rate only applies from `now`, so what was earned at the old one is unchanged.
pub fn Meter.set_rate(edit self, rate: Rate, now: Tick) {
  require @since <= now

  claim @rate == rate and @since == now and @reading(now) == (old self).reading(now)

  self = Meter { rate, since: now, earned_before: @reading(now) }
}

// Returns the number of microseconds from `now` until the meter reads `credit`, if it keeps its
// rate. That's 0 if it has got there already.
pub fn Meter.wait_for(self, credit: i128, now: Tick) -> i128 {
  require @since <= now, credit >= 0

  claim 0 <= result <= credit
  claim every later in now..=last_tick { (@earned_by(later) >= credit) == (later >= now + result) }

  shortfall = credit - @reading(now)
  if shortfall <= 0 { 0 } else { (shortfall - 1) / @rate + 1 }
}

// It holds what its meter has earned since the reading `empty_at`, up to its size.
pub type Bucket { pub readonly size: Burst, pub readonly empty_at: i128 }
  where -(1 << 123) <= empty_at <= 1 << 123

// Returns a bucket that holds `level` at this reading, or as much of that as fits.
pub fn Bucket.new(size: Burst, level: Credit, reading: Credit) -> Bucket {
  claim result.size == size and result.level(reading) == min(level, size * credit_per_byte)

  Bucket { size, empty_at: reading - level }
}

pub fn Bucket.full(size: Burst, reading: Credit) -> Bucket {
  Bucket(size, credit_for(size), reading)
}

pub fn Bucket.level(self, reading: Credit) -> Credit {
  require @empty_at <= reading

  min(reading - @empty_at, credit_for(@size))
}

// Returns the number of microseconds from `now` until the bucket holds `bytes`, if the meter keeps
// its rate. That's 0 if it holds them already.
pub fn Bucket.wait_for(self, bytes: Int, meter: Meter, now: Tick) -> i128 {
  require 0 <= bytes <= @size, meter.since <= now, @empty_at <= meter.reading(now)

  // The wait is long enough, and no shorter one would be.
  spec missing = bytes * credit_per_byte - @level(meter.reading(now))
  claim result >= 0 and result * meter.rate >= missing
  claim result == 0 or (result - 1) * meter.rate < missing

  claim every later in now..=last_tick {
    (@level_at(meter, later) >= bytes * credit_per_byte) == (later >= now + result)
  }

  shortfall = credit_for(bytes) - @level(meter.reading(now))
  if shortfall <= 0 { 0 } else { (shortfall - 1) / meter.rate + 1 }
}

pub fn Bucket.spend(edit self, bytes: Size, reading: Credit) {
  require @empty_at <= reading, credit_for(bytes) <= @level(reading)

  claim @size == old @size
  claim @level(reading) == (old self).level(reading) - bytes * credit_per_byte

  self = Bucket(@size, @level(reading) - credit_for(bytes), reading)
}

// Puts back as much of `credit` as fits.
pub fn Bucket.refund(edit self, credit: Credit, reading: Credit) {
  require @empty_at <= reading

  claim @size == old @size and @empty_at <= reading
  claim @level(reading) == min((old self).level(reading) + credit, @size * credit_per_byte)

  // A full bucket is left alone, since borrowers that are giving way go by how long it's been full.
  refund = min(credit, @headroom(reading))
  if refund > 0 { self = Bucket(@size, @level(reading) + refund, reading) }
}

// Returns how much more would fit.
pub fn Bucket.headroom(self, reading: Credit) -> Credit {
  require @empty_at <= reading

  credit_for(@size) - @level(reading)
}

// The claims are written in these terms, which are exact and have a value at any time.

pub spec fn Meter.earned_by(self, now: Int) -> Int { @earned_before + @rate * (now - @since) }

pub spec fn Bucket.level_at(self, meter: Meter, now: Int) -> Int {
  min(meter.earned_by(now) - @empty_at, @size * credit_per_byte)
}

// True if the meter's last change and the bucket's last use were no later than `now`.
pub spec fn Bucket.is_valid_at(self, meter: Meter, now: Int) -> Bool {
  meter.since <= now and @empty_at <= meter.earned_by(now)
}
