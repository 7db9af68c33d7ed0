// The rules that decide a rate.

import ./config { Rate, Share, TunnelConfig }

// What the far end of a tunnel says about the datagrams since its last report.
pub type Report = loss | clean

pub fn rate_after(report: Report, rate: Rate, config: TunnelConfig) -> Rate {
  require config.floor <= rate <= config.ceiling

  claim config.floor <= result <= config.ceiling
  claim if report is :loss { result == max(rate.floor_div(2), config.floor) }
  claim if report is :clean { result == min(rate + config.step, config.ceiling) }

  // Loss never speeds a tunnel up, and a clean report never leaves it stuck below its ceiling.
  claim if report is :loss { result <= rate } else { result > rate or result == config.ceiling }

  match report {
    :loss => max(rate / 2, config.floor)
    :clean => rate + min(config.step, config.ceiling - rate)
  }
}

// Returns a flow's part of its tunnel's rate. It's never rounded down to 0, or a flow on a crowded
// tunnel would wait forever.
pub fn rate_for_share(tunnel_rate: Rate, share: Share, total_shares: i128) -> Rate {
  require share <= total_shares

  claim result == part_of(tunnel_rate, share, total_shares)
  claim result <= tunnel_rate

  max(Int(i128(tunnel_rate) * share / total_shares), 1)
}

// A flow's part of a rate, in the exact terms that the claims use.
pub spec fn part_of(rate: Int, share: Int, total_shares: Int) -> Int {
  opaque
  max(rate * share / max(total_shares, 1), 1)
}
