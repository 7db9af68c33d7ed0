// How much memory a flow takes, since gateways are planned from the README's figures. These count
// what's asked of the heap. slow/memory.sh measures what a built program really uses.

import pacer { FlowConfig, Pacer, Report }
import sim
import ./helpers { at, booked_tunnel, borrower, light_flow, limits, plain_flow }

// The README's 135 is this, and a little that the heap and the caller keep.
const bytes_per_flow = 132

// A peak has a block to itself. The heap's next size of block is 192 bytes, so even one byte more
// would take the README's 170 to 200.
const bytes_per_peak = 160

// Returns the bytes that each further flow takes. The pacer's lists double as they grow, so this
// goes from one power of two to the next, where they have no spare room.
fn bytes_for(config: FlowConfig) -> Int {
  var pacer = Pacer()
  tunnel = pacer.add_tunnel(limits())
  for _ in 0..1024 { _ = pacer.add_flow(tunnel, config, at(0)) }
  bytes = sim.bytes_allocated(() => {
    for _ in 0..1024 { _ = pacer.add_flow(tunnel, config, at(0)) }
  })

  bytes.ceil_div(1024)
}

test "a new flow takes no more than the README says" {
  expect bytes_for(plain_flow()) <= bytes_per_flow
}

test "a peak adds no more to a new flow than the README says" {
  expect bytes_for(borrower(1)) - bytes_for(plain_flow()) <= bytes_per_peak
}

type Bytes = Int where 0 <= it <= 3000

// A Bool says whether the flow's settings have a peak.
type Call =
  | replace_flow(Bool)
  | configure_flow(Bool)
  | move_flow
  | admit(Bytes)
  | give_back
  | report(Report)
  | configure_tunnel(Bytes)

// Each call is for one of three flows, or for its tunnel.
data Step { flow: Int, call: Call } where 0 <= flow < 3

// Returns the bytes that each step asks for, where every peak is `peak`. The tunnels are booked, so
// flows with peaks soon borrow, wait in line and give way.
fn bytes_for_each(steps: [Step], peak: Int?) -> List<Int> {
  var pacer = Pacer(), now = at(0)
  (home, _) = booked_tunnel(edit pacer)
  (away, _) = booked_tunnel(edit pacer)
  var flows = List.filled_by(3, _ => pacer.add_flow(home, light_flow(peak), now))

  steps.map(step => {
    now += 100us
    flow = flows[step.flow]
    tunnel = pacer.tunnel_of(flow) else panic("it's there")
    sim.bytes_allocated(() => match step.call {
      :replace_flow(has_peak) => {
        pacer.remove_flow(flow, now)
        flows[step.flow] =
          pacer.add_flow(tunnel, light_flow(if has_peak { peak } else { none }), now)
      }
      :configure_flow(has_peak) =>
        pacer.configure_flow(flow, light_flow(if has_peak { peak } else { none }, burst: 4000), now)
      :move_flow => pacer.move_flow(flow, if tunnel == home { away } else { home }, now)
      :admit(bytes) => { _ = pacer.admit(flow, bytes, now) }
      :give_back => { _ = pacer.give_back(flow, now) }
      :report(report) => pacer.report(tunnel, report, now)
      :configure_tunnel(bytes) => pacer.configure_tunnel(tunnel, limits(burst: 6000 + bytes), now)
    })
  })
}

test "a peak costs no more however a flow comes by it, and using a flow costs nothing" (
  steps: List<Step>,
) {
  plain = bytes_for_each(steps, peak: none)
  peaked = bytes_for_each(steps, peak: 1_000_000)
  for index, step in steps {
    if step.call is :replace_flow(_) | :configure_flow(_) | :move_flow {
      expect peaked[index] - plain[index] <= bytes_per_peak
    } else {
      expect plain[index] == 0 and peaked[index] == 0
    }
  }
}
