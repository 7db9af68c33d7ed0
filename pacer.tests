fn at(elapsed: Duration) -> MonotonicTime { MonotonicTime.distant_past() + 24h + elapsed }

fn tunnel_config(burst: Int = 10_000) -> TunnelConfig {
  TunnelConfig(ceiling: 1000, floor: 100, step: 300, burst: burst)
}

test "a tunnel's rate falls to its floor on loss, and climbs back to its ceiling" {
  var pacer = Pacer(), rates = List<Rate?>()
  east = pacer.add_tunnel(tunnel_config())
  reports: List<Report> = [:loss, :loss, :loss, :loss, :loss, :clean, :clean, :clean, :clean]
  for report in reports {
    pacer.report(east, report, at(0s))
    rates.push(pacer.tunnel_rate(east))
  }

  expect rates == [500, 250, 125, 100, 100, 400, 700, 1000, 1000]
}

test "a report only affects its own tunnel" {
  var pacer = Pacer()
  east = pacer.add_tunnel(tunnel_config())
  west = pacer.add_tunnel(tunnel_config())
  pacer.report(east, :loss, at(0s))
  expect pacer.tunnel_rate(east) == 500 and pacer.tunnel_rate(west) == 1000
}
