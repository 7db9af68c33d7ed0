test "tunnel settings that make no sense are refused" {
  expect TunnelConfig(ceiling: 9, floor: each(0, -1), step: 1, burst: 1) fails :bad_floor
  expect TunnelConfig(ceiling: each(8, 0), floor: 9, step: 1, burst: 1) fails :floor_above_ceiling
  expect TunnelConfig(ceiling: 9, floor: 1, step: each(0, -1), burst: 1) fails :bad_step
  expect TunnelConfig(ceiling: 9, floor: 1, step: 1, burst: each(0, -1)) fails :bad_burst
  expect TunnelConfig(ceiling: 9, floor: 9, step: 1, burst: 1).floor == 9
}

test "flow settings that make no sense are refused" {
  expect FlowConfig(share: each(0, -1), burst: 1) fails :bad_share
  expect FlowConfig(share: 1, burst: each(0, -1)) fails :bad_burst
  expect FlowConfig(share: 1, burst: 2) == FlowConfig { share: 1, burst: 2 }
}

test "a peak can be set and taken away, and one below 1 is refused" {
  plain = FlowConfig(share: 1, burst: 2)
  expect plain.peak is none
  expect plain.with_peak(1) == FlowConfig { share: 1, burst: 2, peak: 1 }
  expect plain.with_peak(1).with_peak(none) == plain
  expect plain.with_peak(each(0, -1)) fails :bad_peak
}
