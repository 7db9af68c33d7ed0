// How much memory a flow takes, since gateways are planned from the README's figures. These count
// what's asked of the heap. slow/memory.sh measures what a built program really uses.

import pacer { FlowConfig, Pacer }
import sim
import ./helpers { at, borrower, limits, plain_flow }

// A peak has a block to itself. The heap's next size of block is 192 bytes, so even one byte more
// would take the README's 170 to 200.
const bytes_per_peak = 160

// Returns the bytes that each further flow takes. The pacer's lists double as they grow, so this
// goes from one power of two to the next, where they have no spare room.
fn bytes_for(config: FlowConfig) -> Int {
  var pacer = Pacer()
  tunnel = pacer.add_tunnel(limits())
  for _ in 0..1024 { _ = pacer.add_flow(tunnel, config, at(0)) }
  bytes = sim.bytes_allocated(() => {
    for _ in 0..1024 { _ = pacer.add_flow(tunnel, config, at(0)) }
  })

  bytes.ceil_div(1024)
}

test "a peak adds no more to a new flow than the README says" {
  expect bytes_for(borrower(1)) - bytes_for(plain_flow()) <= bytes_per_peak
}
