// The settings that an operator chooses, checked once where they come in.

// Whole bytes per second. It's never 0, so every wait comes to an end.
pub type Rate = Int where it >= 1

// The size of a token bucket in bytes, which is the most that can be sent at one instant.
pub type Burst = Int where it >= 1

// A weight. A flow with a share of 2 gets twice as much of its tunnel's rate as one with 1.
pub type Share = Int where it >= 1

// A clean report raises the tunnel's rate by `step`.
pub type TunnelConfig {
  pub readonly ceiling: Rate,
  pub readonly floor: Rate,
  pub readonly step: Rate,
  pub readonly burst: Burst,
} where floor <= ceiling

// A flow with a `peak` may borrow its tunnel's spare rate, and never sends faster than the peak.
pub data FlowConfig { share: Share, burst: Burst, peak: Rate? = none }

pub type ConfigError = bad_floor | floor_above_ceiling | bad_step | bad_burst | bad_share

ConfigError is Shown {
  fn text(self) -> Text {
    match self {
      :bad_floor => "the floor must be at least 1 byte per second"
      :floor_above_ceiling => "the floor must not be above the ceiling"
      :bad_step => "the step must be at least 1 byte per second"
      :bad_burst => "the burst must be at least 1 byte"
      :bad_share => "the share must be at least 1"
    }
  }
}

// This isn't a case of ConfigError, since a new case would break callers that match on them all.
pub type PeakError = bad_peak

PeakError is Shown {
  fn text(self) -> Text { "the peak must be at least 1 byte per second" }
}

// Checks an operator's numbers. The first three are in bytes per second, and `burst` is in bytes.
pub fn TunnelConfig.new(ceiling: Int, floor: Int, step: Int, burst: Int) -> TunnelConfig
    fails ConfigError {
  claim succeeds == (1 <= floor <= ceiling and step >= 1 and burst >= 1)
  claim if succeeds { result == TunnelConfig { ceiling, floor, step, burst } }

  if floor < 1 { fail :bad_floor }
  if floor > ceiling { fail :floor_above_ceiling }
  if step < 1 { fail :bad_step }
  if burst < 1 { fail :bad_burst }
  TunnelConfig { ceiling, floor, step, burst }
}

// Checks an operator's numbers. `burst` is in bytes.
pub fn FlowConfig.new(share: Int, burst: Int) -> FlowConfig fails ConfigError {
  claim succeeds == (share >= 1 and burst >= 1)
  claim if succeeds { result == FlowConfig { share, burst } }

  if share < 1 { fail :bad_share }
  if burst < 1 { fail :bad_burst }
  FlowConfig { share, burst }
}

// Returns these settings with a peak in bytes per second, or without one if `peak` is none.
pub fn FlowConfig.with_peak(self, peak: Int?) -> FlowConfig fails PeakError {
  claim fails == (peak is some(rate) and rate < 1)
  claim if succeeds {
    result.share == @share and result.burst == @burst and result.peak == peak
  }

  rate = peak else return FlowConfig { ..self, peak: none }
  if rate < 1 { fail :bad_peak }
  FlowConfig { ..self, peak: rate }
}
