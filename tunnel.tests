// The flows are numbered from 0.
fn tunnel_with(shares: [Share]) -> Tunnel {
  var tunnel = Tunnel(TunnelConfig(ceiling: 1200, floor: 1, step: 1, burst: 1), 0)
  for index, share in shares { tunnel.join(Id.from_number(u64(index)), share, 0) }
  tunnel
}

test "the rate is divided by share, and again after a report" {
  var tunnel = tunnel_with([1, 1, 4])
  expect tunnel.meter_for(1).rate == 200 and tunnel.meter_for(4).rate == 800
  tunnel.report(:loss, 0)
  expect tunnel.meter_for(1).rate == 100 and tunnel.meter_for(4).rate == 400
}

test "a flow that leaves gives its part back, and the last one closes its lane" {
  var tunnel = tunnel_with([1, 1, 4])
  tunnel.leave(Id.from_number(0), 1, 0)
  expect tunnel.meter_for(1).rate == 240 and tunnel.meter_for(4).rate == 960
  tunnel.leave(Id.from_number(1), 1, 0)
  expect tunnel.lanes.keys() == [4] and tunnel.meter_for(4).rate == 1200
}

test "shares can add up to more than an Int holds" {
  most = Int.max_value()
  expect tunnel_with([most, most, most]).meter_for(most).rate == 400
}
