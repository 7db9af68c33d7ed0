# pacer
Paces datagrams from flows that share a tunnel. Each tunnel has a rate, which is halved when its far end reports loss and climbs back a step at a time. Its flows split that rate by their shares. For each datagram, the pacer says whether it may go now, or else when it may.

The pacer never reads a clock, waits or sends. You pass in the time and do the sending.

## Using it
Add it to your project with `stet add DIR net/pacer`, where DIR is this folder.

```stet
import net/pacer { FlowConfig, Pacer, TunnelConfig }

fn main() {
  var pacer = Pacer()
  now = Clock.monotonic()

  // Rates are in bytes per second. A burst is the size of a token bucket, in bytes.
  limits = TunnelConfig(ceiling: 1_000_000, floor: 10_000, step: 50_000, burst: 15_000)
  tunnel = pacer.add_tunnel(limits)
  flow = pacer.add_flow(tunnel, FlowConfig(share: 1, burst: 1500), now)
  pacer.report(tunnel, :loss, now)

  // This prints "send", and then "wait 3ms".
  for _ in 0..2 {
    match pacer.admit(flow, 1500, now) {
      :send => Console.print("send")
      :wait_until(due) => Console.print("wait {due - now}")
      :too_large | :no_such_flow => Console.print("drop")
    }
  }
}
```

| Call | What it does |
|-|-|
| `add_tunnel(config)` | Adds a tunnel, at its ceiling and with a full bucket. |
| `report(tunnel, report, now)` | `:loss` halves the rate, down to the floor. `:clean` adds `step`, up to the ceiling. |
| `add_flow(tunnel, config, now)` | Adds a flow with a full bucket. It refills at the tunnel's rate × its share ÷ the sum of the shares there. |
| `admit(flow, bytes, now)` | Answers `:send` and charges the flow's bucket and the tunnel's, or charges nothing and says why not. |
| `move_flow(flow, tunnel, now)` | Moves a flow, which arrives with an empty bucket. |
| `configure_tunnel`, `configure_flow` | Change settings. The rate and the allowance are kept, as far as the new settings permit. |
| `remove_flow(flow, now)`, `remove_tunnel(tunnel)` | Remove for good. A tunnel takes its flows with it, and returns their ids. |
| `tunnel_rate`, `flow_rate`, `tunnel_config`, `flow_config`, `tunnel_of`, `flows_of` | Read the current state. |

- Bad settings fail with `ConfigError`. A change that names a removed tunnel or flow fails with `NotFound`.
- Ask again when a wait is over. Reports and other flows can change the answer.
- A tunnel that's short saves up for one waiting datagram, the one that has to go soonest to keep its flow at its rate. Others must leave room for it, so small datagrams can't starve large ones. Its sender has to come back within the time that the tunnel takes to earn its burst, or the room goes to others.
- A datagram that's larger than its flow's burst or its tunnel's is `:too_large`. Make each burst a few datagrams or more: a full bucket earns nothing, so one that's too small wastes rate, and so does saving up for a datagram that you then drop.
- Time never goes back. A `now` that's earlier than one the pacer has acted on counts as that later one.
- Use an id only with the pacer that gave it out.

demo/main.stet runs two flows through a tunnel that loses datagrams and recovers.

## Speed
`admit` takes constant time. A change to a tunnel or its flows takes time in proportion to the number of *different* shares on that tunnel, however many flows it has. So keep to a few sizes of share: adding 100,000 flows that all differ took about 40 seconds. With a million flows, bench/main.stet measured about 120 bytes a flow, and:

| | 8 different shares | 1,000 different shares |
|-|-|-|
| `admit`, with 1,000 flows busy | 40 ns | 40 ns |
| `admit`, with all of them busy | 0.4 µs | 0.5 µs |
| A report, or adding, moving or removing a flow | under 0.2 µs | 4 to 9 µs |

On a tunnel that's short, each waiting flow may be told to ask again for each datagram that goes, so the calls per datagram grow with the number of flows that are waiting.

## What's proved
- A tunnel's rate is never above its ceiling or below its floor.
- A loss report leaves the rate at half of what it was, rounded down but not below the floor. A clean report adds one step, up to the ceiling. New settings move the rate only as far as their floor or ceiling needs, so they don't forget a loss. Nothing else changes it.
- A flow's rate is its tunnel's × its share ÷ the sum of the shares of the flows there now, rounded down but at least 1. So the flows' rates add up to the tunnel's, to within a byte per second for each flow.
- Over any run of calls, a flow sends no more than the bucket size it began with, plus what that share earned meanwhile. The same holds for all that a tunnel sends, at its `tunnel_rate`.
- A new bucket starts full. It loses only what's sent and what doesn't fit in it, unless its flow moves. A flow that moves to another tunnel arrives with no allowance.
- A datagram goes whenever both buckets hold enough for it, beside any room that the tunnel is saving for one ahead of it. One that's told to wait can go at that time and no sooner, if no other call comes between. It's told the distant future only if it can't go before the clock's last instant, and then it may never go.
- If only its tunnel holds a datagram back, the tunnel saves up for it or for one ahead of it, and the wait is no longer than the tunnel takes to earn two bursts, plus a microsecond's worth of its ceiling. The one that's saved for goes on time, whatever other flows ask to send, unless one of theirs has an earlier turn.
- A flow stays on its tunnel until it's moved or removed, or the tunnel is removed. A change that fails changes nothing.
- A flow that has been removed, by itself or with its tunnel, is refused after any run of calls. This proof rests on the check of each new id, below.
- No arithmetic, index or lookup in the package can fail, apart from the counts below.

The rules that span several calls are in proved.stet. The proofs cover calls that return, and take the standard library's claims as given. They measure time by the latest `now` that the pacer has acted on, so they can't tell if the caller's clock is wrong.

## What's checked at run time
- That a new flow's id has never been used. The standard library's idmap promises that, but not in a form that a proof can use. So every `add_flow` checks it, and would panic rather than bring a removed flow back.
- That counting a tunnel's flows and adding up their shares don't overflow. That would take more flows than a pacer can hold.

## What's only tested
- That the check of a new flow's id always passes, and that a tunnel's id is never used again.
- How a turn is worked out, and just when a tunnel stops saving.
- Which case of `ConfigError` or `NotFound` a call fails with. Whether it fails is proved.
- That turns are fair, so that no flow is starved if it asks again when it's told to. tests/gateway.tests bounds every datagram's wait on random busy tunnels, where every flow asks again or leaves. That a flow also keeps up its rate there is tested in two examples.

tests/model.tests also checks every answer against a slow model, on random runs of calls. It uses tiny numbers, a real tunnel's, and any up to the largest that the package accepts, and gives some calls an earlier `now`.
