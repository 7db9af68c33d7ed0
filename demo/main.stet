// A video flow and a backup flow send as fast as they're allowed to through one tunnel. The far end
// reports once a second, and the backup finishes early. Time is simulated, so it ends at once.

import pacer { FlowConfig, FlowId, Pacer, Report, TunnelConfig }

const datagram_size = 1000

// Returns how many bytes each flow sends from `start` until `end`. A real gateway would set a
// timer where this moves `now` on.
fn send_until(
  edit pacer: Pacer,
  flows: [FlowId],
  start: MonotonicTime,
  end: MonotonicTime,
) -> List<Int> {
  var sent = List.filled(flows.size, 0), now = start
  while now < end {
    var next = end
    for index, flow in flows {
      match pacer.admit(flow, datagram_size, now) {
        :send => {
          sent[index] += datagram_size
          next = now
        }
        :wait_until(due) => next = min(next, due)
        :too_large | :no_such_flow => {}  // The datagram is dropped.
      }
    }

    now = next
  }

  sent
}

fn main() {
  var pacer = Pacer(), now = Clock.monotonic()
  tunnel =
    pacer.add_tunnel(TunnelConfig(ceiling: 400_000, floor: 50_000, step: 100_000, burst: 6000))
  video = pacer.add_flow(tunnel, FlowConfig(share: 3, burst: 3000), now)
  backup = pacer.add_flow(tunnel, FlowConfig(share: 1, burst: 3000), now)

  Console.print(row(["rate", "video", "backup", "report"]))
  reports: List<Report> = [:clean, :loss, :loss, :clean, :clean, :clean, :clean]
  for second, report in reports {
    if second == 5 { pacer.remove_flow(backup, now) }
    rate = pacer.tunnel_rate(tunnel) else panic("the tunnel is never removed")
    sent = send_until(edit pacer, [video, backup], now, now + 1s)
    now += 1s
    pacer.report(tunnel, report, now)
    Console.print(row(["{rate}", "{sent[0]}", "{sent[1]}", report.name]))
  }
}

fn row(cells: [Text]) -> Text { cells.map(cell => cell.pad_start(8)).join("") }
