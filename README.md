# pacer
Paces datagrams from flows that share a tunnel. Each tunnel has a rate, which is halved when its far end reports loss and climbs back a step at a time. Its flows split that rate by their shares. For each datagram, the pacer says whether it may go now, or else when it may.

The pacer never reads a clock, waits or sends. You pass in the time and do the sending.

## Using it
Add it to your project with `stet add DIR net/pacer`, where DIR is this folder.

```stet
import net/pacer { FlowConfig, Pacer, TunnelConfig }

fn main() {
  var pacer = Pacer()
  now = Clock.monotonic()

  // Rates are in bytes per second. A burst is the size of a token bucket, in bytes.
  limits = TunnelConfig(ceiling: 1_000_000, floor: 10_000, step: 50_000, burst: 15_000)
  tunnel = pacer.add_tunnel(limits)
  flow = pacer.add_flow(tunnel, FlowConfig(share: 1, burst: 1500), now)
  pacer.report(tunnel, :loss, now)

  // This prints "send", and then "wait 3ms".
  for _ in 0..2 {
    match pacer.admit(flow, 1500, now) {
      :send => Console.print("send")
      :wait_until(due) => Console.print("wait {due - now}")
      :too_large | :no_such_flow => Console.print("drop")
    }
  }
}
```

| Call | What it does |
|-|-|
| `add_tunnel(config)` | Adds a tunnel, at its ceiling and with a full bucket. |
| `report(tunnel, report, now)` | `:loss` halves the rate, down to the floor. `:clean` adds `step`, up to the ceiling. |
| `add_flow(tunnel, config, now)` | Adds a flow with a full bucket. It refills at the tunnel's rate × its share ÷ the sum of the shares there. |
| `admit(flow, bytes, now)` | Answers `:send` and charges the flow's bucket and the tunnel's, or charges nothing and says why not. |
| `move_flow(flow, tunnel, now)` | Moves a flow, which arrives with an empty bucket. |
| `configure_tunnel`, `configure_flow` | Change settings. The rate and the allowance are kept, as far as the new settings permit. |
| `remove_flow(flow, now)`, `remove_tunnel(tunnel)` | Remove for good. A tunnel takes its flows with it, and returns their ids. |
| `tunnel_rate`, `flow_rate`, `tunnel_config`, `flow_config`, `tunnel_of`, `flows_of` | Read the current state. |

- Bad settings fail with `ConfigError`. A change that names a removed tunnel or flow fails with `NotFound`.
- A wait reserves nothing, so ask again when it's over. Reports and other flows can change the answer.
- A datagram that's larger than its flow's burst or its tunnel's is `:too_large`. Make each burst a few datagrams or more: a full bucket earns nothing, so one that's too small wastes rate.
- Time never goes back. A `now` that's earlier than one the pacer has acted on counts as that later one.
- Use an id only with the pacer that gave it out.

demo/main.stet runs two flows through a tunnel that loses datagrams and recovers.

## Speed
`admit` takes constant time. A change to a tunnel or its flows takes time in proportion to the number of *different* shares on that tunnel, however many flows it has. With a million flows, bench/main.stet measured about 100 bytes a flow, and:

| | 8 different shares | 1,000 different shares |
|-|-|-|
| `admit`, with 1,000 flows busy | 40 ns | 40 ns |
| `admit`, with all of them busy | 0.4 µs | 0.5 µs |
| A report, or adding, moving or removing a flow | under 0.2 µs | 4 to 9 µs |

## What's proved
- A tunnel's rate is never above its ceiling or below its floor.
- A loss report leaves the rate at half of what it was, rounded down but not below the floor. A clean report adds one step, up to the ceiling. Nothing else changes the rate, apart from new settings.
- Over any run of calls, a flow sends no more than the bucket size it began with, plus what its `flow_rate` earned meanwhile. The same holds for all that a tunnel sends, at its `tunnel_rate`. See proved.stet.
- A flow's rate is at least 1, and no more than its tunnel's.
- A datagram goes whenever both buckets hold enough for it. One that's told to wait can go at that time and no sooner, if no other call comes between. That leaves out a wait past the end of the clock, which is given as the distant future.
- A flow that moves to another tunnel arrives with no allowance.
- A removed flow is refused, and no call brings an id into use except the `add_flow` that returns it.
- No arithmetic, index or lookup in the package can fail, apart from counting a tunnel's flows and adding up their shares. Those are checked at run time, and would take more flows to overflow than a pacer can hold.

## What's only tested
- That `add_flow` never returns a removed flow's id. The standard library promises that, and "never admitted again" rests on it.
- That a flow's rate is exactly its share of the tunnel's, as flows come, go and change.
- That new buckets start full, and that a change of settings or of rate loses none of what a bucket holds.

tests/model.tests checks these, and every answer, against a slow model on random runs of calls.
