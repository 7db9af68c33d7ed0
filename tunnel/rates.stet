// A tunnel's rate, and how that's divided among its flows.
//
// Flows that have the same share have the same rate, so they fill from one meter, in a lane. When a
// flow comes or goes, every other flow's rate changes, but only the lanes have to be visited.

part of tunnel

type Lane { meter: Meter, flow_count: Int } where flow_count >= 1

internal fn Tunnel.rate(self) -> Rate { @meter.rate }

internal fn Tunnel.report(edit self, report: Report, now: Tick) {
  proved require @is_valid_at(now)
  claim @is_valid_at(now) and @allowance(now) == (old self).allowance(now)
  claim identical(@shares, old @shares) and keeps_earnings(old self, self, now)
  claim @config == old @config and @meter.rate == rate_after(report, old @meter.rate, @config)
  claim @receipt == old @receipt and @last_saved_for() == (old self).last_saved_for()

  @meter.set_rate(rate_after(report, @rate(), @config), now)
  if edit @saving is some(saving) { saving.follow(@meter, @config.burst) }
  divide(edit @lanes, @meter.rate, now)
}

// Returns the meter that fills the bucket of each flow with this share.
internal fn Tunnel.meter_for(self, share: Share) -> Meter {
  require @lanes.has(share)

  @lanes[share].meter
}

internal fn Tunnel.join(edit self, flow: Id<Flow>, share: Share, now: Tick) {
  proved require @is_valid_at(now) and not @shares.has(flow)
  claim @is_valid_at(now) and identical(self, Tunnel { ..old self, lanes: @lanes, shares: @shares })
  claim identical(@shares, (old @shares).with_entry(flow, share))
  claim keeps_earnings(old self, self, now)

  @shares = proof_only(@shares.with_entry(flow, share))
  enter_lane(edit @lanes, share, @meter.rate, now)
  divide(edit @lanes, @meter.rate, now)
}

internal fn Tunnel.leave(edit self, flow: Id<Flow>, share: Share, now: Tick) {
  proved require @is_valid_at(now) and @shares.get(flow) == share
  claim @is_valid_at(now)
  claim identical(self, Tunnel { ..old self, saving: @saving, lanes: @lanes, shares: @shares })
  claim identical(@shares, (old @shares).without(flow))
  claim keeps_earnings(old self, self, now)

  @end_saving_for(flow)
  @shares = proof_only(@shares.without(flow))
  leave_lane(edit @lanes, share)
  divide(edit @lanes, @meter.rate, now)
}

internal fn Tunnel.change_share(edit self, flow: Id<Flow>, from: Share, to: Share, now: Tick) {
  proved require @is_valid_at(now) and @shares.get(flow) == from
  claim @is_valid_at(now) and identical(self, Tunnel { ..old self, lanes: @lanes, shares: @shares })
  claim identical(@shares, (old @shares).without(flow).with_entry(flow, to))
  claim every id: Id<Flow> {
    if id != flow and @shares.get(id) is some(other) {
      @meter_for(other).earned_by(now) == (old self).meter_for(other).earned_by(now)
    }
  }

  @shares = proof_only(@shares.without(flow).with_entry(flow, to))
  leave_lane(edit @lanes, from)
  enter_lane(edit @lanes, to, @meter.rate, now)
  divide(edit @lanes, @meter.rate, now)
}

// A new lane has the tunnel's whole rate, until that's divided.
fn enter_lane(edit lanes: Map<Share, Lane>, share: Share, rate: Rate, now: Tick) {
  if edit lanes.get(share) is some(lane) {
    lane.flow_count += 1
  } else {
    lanes[share] = Lane { meter: Meter(rate, now), flow_count: 1 }
  }
}

fn leave_lane(edit lanes: Map<Share, Lane>, share: Share) {
  proved require lanes.has(share)

  if lanes[share].flow_count == 1 { lanes.swap_remove(share) } else { lanes[share].flow_count -= 1 }
}

// Gives each lane its part of `rate`, from `now` on.
fn divide(edit lanes: Map<Share, Lane>, rate: Rate, now: Tick) {
  proved require every _, lane in lanes { lane.meter.since <= now }
  claim every _, lane in lanes { lane.meter.rate <= rate }
  claim shares_in(lanes) == shares_in(old lanes)
  claim every share: Share { lanes.has(share) == (old lanes).has(share) }
  claim every share, lane in lanes {
    before = (old lanes)[share]
    lane.flow_count == before.flow_count
      and lane.meter.rate == part_of(rate, share, shares_in(old lanes))
      and lane.meter.since == now
      and lane.meter.reading(now) == before.meter.reading(now)
  }

  var total_shares: i128 = 0
  for share, lane in lanes {
    total_shares = total_shares.checked_add(i128(share) * lane.flow_count)
      else panic("a pacer holds fewer than 2^32 flows")
  }

  prove total_shares == shares_in(lanes)
  for share, edit lane in lanes {
    invariant every done, divided in lanes {
      _rest.has(done) or divided.meter.rate == part_of(rate, done, total_shares)
    }

    lane.meter.set_rate(rate_for_share(rate, share, total_shares), now)
  }
}

// The claims are written in these terms, which are never compiled.

spec fn shares_in(lanes: Map<Share, Lane>) -> Int {
  lanes.entry_list().sum(entry => entry.key * entry.value.flow_count)
}

// True if every lane that stayed open has earned just what it had by `now`.
spec fn keeps_earnings(before: Tunnel, after: Tunnel, now: Tick) -> Bool {
  every share: Share {
    if before.lanes.get(share) is some(was) and after.lanes.get(share) is some(lane) {
      lane.meter.earned_by(now) == was.meter.earned_by(now)
    }
  }
}
