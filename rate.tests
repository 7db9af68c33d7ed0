fn rate_limits() -> TunnelConfig { TunnelConfig(ceiling: 1000, floor: 100, step: 30, burst: 1) }

test "loss halves the rate, rounding down, but not below the floor" {
  expect rate_after(:loss, 1000, rate_limits()) == 500
  expect rate_after(:loss, 999, rate_limits()) == 499
  expect rate_after(:loss, 202, rate_limits()) == 101
  expect rate_after(:loss, each(100, 199, 200, 201), rate_limits()) == 100
}

test "a clean report adds one step, but not above the ceiling" {
  expect rate_after(:clean, 100, rate_limits()) == 130
  expect rate_after(:clean, 969, rate_limits()) == 999
  expect rate_after(:clean, each(970, 971, 1000), rate_limits()) == 1000
}

test "the largest step doesn't overflow" {
  most = Int.max_value()
  widest = TunnelConfig(ceiling: most, floor: 1, step: most, burst: 1)
  expect rate_after(:clean, each(1, most - 1, most), widest) == most
}

test "a flow's part of the rate is rounded down, but not to 0" {
  expect rate_for_share(1000, 2, 3) == 666
  expect rate_for_share(1000, 1, 1001) == 1
  expect rate_for_share(Int.max_value(), Int.max_value(), Int.max_value()) == Int.max_value()
}
