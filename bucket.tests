const second = 1_000_000

test "a bucket fills at its meter's rate, and stops when it's full" {
  meter = Meter(100, 0)
  bucket = Bucket(250, 0, meter.reading(0))
  expect bucket.level(meter.reading(2 * second)) == credit_for(200)
  expect bucket.level(meter.reading(3 * second)) == credit_for(250)
}

test "time spent full earns nothing" {
  meter = Meter(100, 0)
  var bucket = Bucket.full(250, meter.reading(0))
  bucket.spend(250, meter.reading(60 * second))
  expect bucket.level(meter.reading(60 * second)) == 0
}

test "a new rate doesn't apply to the past" {
  var meter = Meter(100, 0)
  bucket = Bucket(1000, 0, meter.reading(0))
  meter.set_rate(10, second)
  expect bucket.level(meter.reading(2 * second)) == credit_for(110)
}

test "parts of a byte add up" {
  var meter = Meter(1, 0), bucket = Bucket(9, 0, 0)
  for now in 0..=second by 1000 {
    meter.set_rate(1, now)
    bucket.spend(0, meter.reading(now))
  }

  expect bucket.level(meter.reading(second)) == credit_for(1)
}

test "a wait is rounded up to the next microsecond" {
  meter = Meter(3, 0)
  bucket = Bucket(9, 0, meter.reading(0))
  expect bucket.wait_for(1, meter, 0) == 333_334
  expect bucket.wait_for(3, meter, 0) == second
  expect bucket.wait_for(1, meter, 333_333) == 1
  expect bucket.wait_for(1, meter, 333_334) == 0
}

test "the fastest rate can fill the largest bucket until the end of time" {
  most = Int.max_value()
  var meter = Meter(most, 0)
  bucket = Bucket(most, 0, meter.reading(0))
  meter.set_rate(most, last_tick)
  expect bucket.level(meter.reading(last_tick)) == credit_for(most)
}
