// The rules that decide a rate.

import ./config { Rate, TunnelConfig }

// What the far end of a tunnel says about the datagrams since its last report.
pub type Report = loss | clean

pub fn rate_after(report: Report, rate: Rate, config: TunnelConfig) -> Rate {
  require config.floor <= rate <= config.ceiling

  claim config.floor <= result <= config.ceiling
  claim if report is :loss { result == max(rate.floor_div(2), config.floor) }
  claim if report is :clean { result == min(rate + config.step, config.ceiling) }

  // Loss never speeds a tunnel up, and a clean report never leaves it stuck below its ceiling.
  claim if report is :loss { result <= rate } else { result > rate or result == config.ceiling }

  match report {
    :loss => max(rate / 2, config.floor)
    :clean => rate + min(config.step, config.ceiling - rate)
  }
}
