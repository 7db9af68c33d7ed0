# pacer
Paces datagrams from flows that share a tunnel. Each tunnel has a rate, which is halved when its far end reports loss and climbs back a step at a time. Its flows split that rate by their shares, and a flow that has a peak may borrow what the others leave. For each datagram, the pacer says whether it may go now, or else when it may.

The pacer never reads a clock, waits or sends. You pass in the time and do the sending.

## Using it
Add it to your project with `stet add DIR net/pacer`, where DIR is this folder.

```stet
import net/pacer { FlowConfig, Pacer, TunnelConfig }

fn main() {
  var pacer = Pacer()
  now = Clock.monotonic()

  // Rates are in bytes per second. A burst is the size of a token bucket, in bytes.
  limits = TunnelConfig(ceiling: 1_000_000, floor: 10_000, step: 50_000, burst: 15_000)
  tunnel = pacer.add_tunnel(limits)
  flow = pacer.add_flow(tunnel, FlowConfig(share: 1, burst: 1500), now)
  pacer.report(tunnel, :loss, now)

  // This prints "send", and then "wait 3ms".
  for _ in 0..2 {
    match pacer.admit(flow, 1500, now) {
      :send => Console.print("send")
      :wait_until(due) => Console.print("wait {due - now}")
      :too_large | :no_such_flow => Console.print("drop")
    }
  }
}
```

| Call | What it does |
|-|-|
| `add_tunnel(config)` | Adds a tunnel, at its ceiling and with a full bucket. |
| `report(tunnel, report, now)` | `:loss` halves the rate, down to the floor. `:clean` adds `step`, up to the ceiling. |
| `add_flow(tunnel, config, now)` | Adds a flow with a full bucket. It refills at the tunnel's rate × its share ÷ the sum of the shares there. |
| `admit(flow, bytes, now)` | Answers `:send` and charges the buckets, or charges nothing and says why not. |
| `give_back(flow, now)` | Gives back the flow's last datagram, if it couldn't be sent. Answers its size, or 0 if there's none to give. |
| `move_flow(flow, tunnel, now)` | Moves a flow, which arrives with an empty bucket, and an empty peak bucket if it has one. |
| `configure_tunnel`, `configure_flow` | Change settings. The rate and the allowance are kept, as far as the new settings permit. Settings that are unchanged only move the time on. |
| `remove_flow(flow, now)`, `remove_tunnel(tunnel)` | Remove for good. A tunnel takes its flows with it, and returns their ids. |
| `tunnel_rate`, `flow_rate`, `tunnel_config`, `flow_config`, `tunnel_of`, `flows_of` | Read the current state. |

- Bad settings fail with `ConfigError`, and a bad peak with `PeakError`. A change that names a removed tunnel or flow fails with `NotFound`.
- Ask again when a wait is over. Reports and other flows can change the answer.
- A tunnel that's short saves up for one waiting datagram, the one that has to go soonest to keep its flow at its rate. Others must leave room for it, so small datagrams can't starve large ones. Reports and settings don't end that, so long as the datagram still fits. Once its sender is due, it has to come back within the time that the tunnel takes to earn its burst, or the room goes to others and it loses its turn.
- A datagram that's larger than its flow's burst or its tunnel's is `:too_large`. Make each burst a few datagrams or more: a full bucket earns nothing, so one that's too small wastes rate, and so does saving up for a datagram that you then drop.
- Time never goes back. A `now` that's earlier than one the pacer has acted on counts as that later one.
- Use an id only with the pacer that gave it out.

demo/main.stet runs two flows through a tunnel that loses datagrams and recovers.

## Giving a datagram back
If a datagram is admitted and then can't be sent, give it back, and the flow loses none of its allowance.

```stet
import net/pacer { FlowConfig, Pacer, TunnelConfig }

// This stands in for a socket whose buffer is full.
fn try_sending(_bytes: Int) -> Bool { false }

fn main() {
  var pacer = Pacer()
  now = Clock.monotonic()
  limits = TunnelConfig(ceiling: 20_000, floor: 10_000, step: 1000, burst: 15_000)
  flow = pacer.add_flow(pacer.add_tunnel(limits), FlowConfig(share: 1, burst: 1500), now)

  // This prints "gave back 1500".
  if pacer.admit(flow, 1500, now) is :send and not try_sending(1500) {
    Console.print("gave back {pacer.give_back(flow, now)}")
  }

  // Once the socket is ready, ask again. Without the giving back, this would wait 75ms.
  if pacer.admit(flow, 1500, now) is :send { Console.print("send") }
}
```

- **Give it back before you admit another** for that flow or on its tunnel, even an empty one. After that the answer is 0, and nothing goes back. So if you admit a batch before sending it, only the last on each tunnel can be given back. Time and other calls may come between.
- Its bytes go back into each bucket that was charged, as far as they fit, and never leave one with more than if it hadn't been charged. So they never fill room that a larger burst has added since. A loan puts nothing into the flow's own bucket. If the flow has moved since, only the tunnel that it left gets them.
- **Retry when the socket is ready, or on a timer, however short.** What a flow gives straight back is left for others to borrow. Don't retry without a pause, since the pacer doesn't slow a loop that only admits and gives back.
- Nothing else is undone. The flow has used its turn, and a loan still counts against it among the borrowers, so each one that's given back costs it some of its later part.
- **After giving back, ask again for flows that are waiting** if the tunnel may have saved up for the datagram, as it usually does for one that's over half of its burst. The waits that it gave meanwhile don't allow for the datagram's coming back, which can leave over half of the rate unused. On a coarse timer, giving back loans that others gave way to can also waste rate, by up to 30% in random trials.

## Borrowing
A quiet flow's part of the rate goes unused, unless another flow has a peak. That flow may then borrow what's spare, and sends no faster than its peak in all.

```stet
import net/pacer { FlowConfig, Pacer, TunnelConfig }

fn main() {
  var pacer = Pacer()
  now = Clock.monotonic()
  limits = TunnelConfig(ceiling: 1_000_000, floor: 10_000, step: 50_000, burst: 15_000)
  tunnel = pacer.add_tunnel(limits)
  _ = pacer.add_flow(tunnel, FlowConfig(share: 49, burst: 15_000), now)

  // Its share comes to 20,000 bytes per second, but it may borrow its way up to 500,000.
  backup = pacer.add_flow(tunnel, FlowConfig(share: 1, burst: 3000).with_peak(500_000), now)
  _ = pacer.admit(backup, 3000, now)

  // This prints "wait 3ms". Without the peak, it would be 75ms.
  if pacer.admit(backup, 1500, now) is :wait_until(due) { Console.print("wait {due - now}") }
}
```

Read a peak from `flow_config(flow)`, and change it with `configure_flow`. `with_peak(none)` takes it away. A peak below the flow's own rate caps it, though `flow_rate` still gives its share's.

- **A tunnel's burst has to be at least twice a datagram's size for it to be lent,** since a loan must leave half of the burst. A larger datagram waits for its flow's own bucket. To lend all that's spare, make the burst ten or so of the largest datagrams, and keep timers within the limit below.
- A loan gets the usual `:send`, and is never paid back. Nothing is lent while the tunnel is saving up for a datagram.
- Busy borrowers split what's lent by their shares, over a long run, though other flows start and stop. Over a short one, a borrower can be ahead or behind by about two of the tunnel's bursts and a few datagrams for each that's waiting. Rarely, the order in which borrowers start costs one of them ten or so bursts, once. NOTES.md says how they give way.
- **A timer may be as late as the tunnel takes to earn half its burst, less two of the borrowers' largest datagrams.** That's 4.5 ms at 1,000,000 bytes per second, with a burst of 15,000 and datagrams of 1,500. Any later and the bucket can fill up, and what would overflow goes to whoever asks first. After a borrower sends, ask for its next datagram before the tunnel has earned that one back.
- A borrower that stops while it's waiting looks like one that's late, and uses up some of the others' margin. If their timers are late too, the split isn't promised, and a small borrower can gain several datagrams each time. On such timers, one that keeps stopping just after a loan that it waited for can also skew the split, and leave some rate unused.
- A report that raises the rate makes the waits that were already given too long, which also leaves the overflow to whoever asks first. Ask again after one, if the split matters then.
- A borrower's peak bucket fills up while it waits, and what overflows goes to the others. So if its part is close to its peak, give it a burst as large as its tunnel's. With only a few datagrams' worth, it can fall well short.
- The split is worked out in floating point, so keep borrowers' shares within a factor of a billion of each other.

## Limits
- A share is a weight, and not a promised rate. Each flow that's added slows the others, and none is turned away.
- A moved flow starts empty, so its first datagram waits even on an idle tunnel.
- Each clean report adds a step, however soon it comes. The far end's reporting interval sets the speed of the climb, and a flood of reports restores the ceiling at once.
- A `now` far in the future is believed. One wrong `now` fills every bucket once, and then stalls every tunnel until your clock catches up.
- Flows' rates are whole numbers, so rounding can leave up to half of a very crowded tunnel unused, except by borrowers: 50,000 equal flows on 99,999 bytes per second get 1 each.
- The earliest turn goes first on a tunnel that's short. That starves no flow, but new flows' bursts can hold a steady one well below its rate. A sender that drops a datagram that was told to wait can idle a tunnel whose burst is only a datagram or two.
- **A sender that never comes back holds up the others until the time that it was told, and then while the tunnel earns one burst.** If the tunnel was saving up for it, that's two bursts in all at a steady rate. If the rate rises, the time that it was told still stands, so a wait that was given at a low floor can stop loans and large datagrams for as long as a burst takes at that floor. A borrower holds up only other borrowers, and never for more than three bursts.
- No borrower is told to give way for more than three bursts, apart from any saving. If others borrow meanwhile, it may be told to again.
- **A sender that's always late may never send,** if it's later than the tunnel takes to earn its burst. It loses its turn each time, so it can't starve the others.
- Each new flow's id is checked as it's added, as "What's checked at run time" says.

## Speed
`admit` and `give_back` take constant time. A change to a tunnel or its flows takes time in proportion to the number of *different* shares on that tunnel, however many flows it has. So keep to a few sizes of share: adding 100,000 flows that all differ took about 40 seconds. With a million flows, bench/main.stet measured about 135 bytes a flow, and:

| | 8 different shares | 1,000 different shares |
|-|-|-|
| `admit`, with 1,000 flows busy | 40 ns | 40 ns |
| `admit`, with all of them busy | 0.4 µs | 0.5 µs |
| `admit` and then `give_back`, with all of them busy | 0.5 µs | 0.55 µs |
| A report, or adding, moving or removing a flow | under 0.2 µs | 4 to 9 µs |

A peak adds about 170 bytes to a flow. `admit` then takes about two and a half times as long with 1,000 flows busy, and up to twice as long with all of them.

On a tunnel that's short, each waiting flow may be told to ask again for each datagram that goes, so the calls per datagram grow with the number of flows that are waiting. The same goes for busy borrowers: 50 of them made about 11 calls a datagram, and 1,000 made about 200.

## What's proved
**Rates**
- A tunnel's rate is never above its ceiling or below its floor.
- A loss report leaves the rate at half of what it was, rounded down but not below the floor. A clean report adds one step, up to the ceiling. New settings move the rate only as far as their floor or ceiling needs, so they don't forget a loss. Nothing else changes it.
- A flow's rate is its tunnel's × its share ÷ the sum of the shares of the flows there now, rounded down but at least 1. So the flows' rates add up to the tunnel's, to within a byte per second for each flow.

**How much is sent**
- Over any run of calls, each of these is at most the burst that the run began with, plus what was earned during it. A datagram that's given back doesn't count as sent.
  - What a flow sends, apart from loans. It earns at its `flow_rate`.
  - All that a flow sends while it has a peak, loans included. It earns at its peak.
  - All that a tunnel sends, loans included. It earns at its `tunnel_rate`.
- A datagram goes as a loan only if its flow has a peak, and its own bucket doesn't hold all of it. A loan leaves at least half of the tunnel's burst, and never goes while the tunnel is saving up. It uses neither the flow's own bucket nor its turn, which is its place in the queue on a tunnel that's short.
- A new tunnel's or flow's buckets start full, and a peak that a flow gains starts with what its own bucket holds. A bucket loses only what's charged to it and what doesn't fit in it, unless its flow moves.
- A flow that moves to another tunnel arrives with no allowance, and gets none by giving back.

**Giving back**
- Giving back answers the size of the flow's last datagram, until another is admitted for that flow or on the tunnel that admitted it, and otherwise 0. A datagram is given back once at most, and no bucket gets back more than it was charged for it.
- After giving back, each bucket that was charged holds just what it would have without the charge, unless its flow has moved or lost that peak. Rates, turns, the loans that count against each borrower and any saving stay as they are.

**Waits**

These rules are each about one answer. A datagram can be told to wait again and again, so they don't prove that it ever goes, or that a borrower gets its part. Those are only tested.
- A datagram goes whenever its flow's buckets and its tunnel's hold enough for it, beside any room that the tunnel is saving for one ahead of it.
- A loan goes whenever the rules above allow it and it isn't giving way to another borrower.
- No borrower is told to wait for longer than its tunnel takes to earn three bursts at its present rate, rounded up to a microsecond, unless its peak needs that long or a saving lasts until a microsecond before the wait ends, or later. A borrower is a flow with a peak whose datagram is at most half of the tunnel's burst.
- A datagram that's told to wait can go at that time and no sooner, if no other call comes between. If that time is past the end of the clock, it's given as the distant future, and the datagram may never go.
- If only its tunnel holds a datagram back, the tunnel saves up for it or for one ahead of it. If it's saved for, it's due within the time that the tunnel takes to earn a burst, rounded up to a microsecond. Otherwise it's due within that long of when the other is, or of now if that's later.
- The datagram that's saved for goes if it asks again just when it was told to, whatever other flows ask to send meanwhile, unless one of theirs has an earlier turn. That's proved only if no other kind of call comes between. A report or new settings can delay it.
- No report, settings or other change ends a saving before its sender is due, unless its flow leaves or its datagram no longer fits. Nor can one start a saving or move its time.
- When a tunnel starts saving in place of a saving that has lapsed, the flow that it was for loses its turn.

**Changes**
- A flow stays on its tunnel until it's moved or removed, or the tunnel is removed. A change that fails changes nothing.
- Giving a tunnel or a flow the settings that it already has changes nothing but the pacer's time.
- A flow that has been removed, by itself or with its tunnel, is refused after any run of calls. This proof rests on the check of each new id, below.
- No arithmetic, index or lookup in the package can fail, apart from the counts below.

The rules that span several calls are in proved.stet. The proofs cover calls that return, and take the standard library's claims as given. They measure time by the latest `now` that the pacer has acted on, so they can't tell if the caller's clock is wrong.

## What's checked at run time
- That a new flow's id has never been used. The standard library's idmap promises that, but not in a form that a proof can use. So every `add_flow` checks it, and would panic rather than bring a removed flow back.
- That counting a tunnel's flows and adding up their shares don't overflow. That would take more flows than a pacer can hold.
- That the counts of a tunnel's lending periods and groups of borrowers don't overflow, which would take 2^53 calls.

## What's only tested
- That the check of a new flow's id always passes, and that a tunnel's id is never used again.
- How a turn is worked out, that a flow loses it when its datagram no longer fits, and just when a saving lapses once its sender is due.
- Which case of `ConfigError` or `NotFound` a call fails with. Whether it fails is proved.
- Which borrower gives way and for how long within the limit, and so that loans are split by shares, that time away earns nothing, that a lone borrower never gives way, and that one that has gone is forgotten. tests/borrowers.tests has examples, and compares random borrowers' totals with their exact parts. tests/splitting.tests does so while other flows start and stop, and on coarse timers.
- That others can borrow what's given back, or what a flow that sends a few datagrams at a time leaves. tests/lending.tests has examples, and tests/splitting.tests measures how much of the tunnel random gateways use. Where those flows keep needing loans themselves, it only uses punctual timers.
- That turns are fair, so that no flow is starved if it asks again when it's told to. tests/gateway.tests bounds every datagram's wait on random busy tunnels, with and without peaks and giving back, where every flow leaves or asks again nearly on time, and no settings change. tests/starving.tests bounds how long a punctual flow goes without sending beside senders that are late or drop datagrams, and through regular reports and settings. That a flow also keeps up its rate is tested in a few examples.

tests/model.tests also checks every answer against a slow model, on random runs of calls, some of which give datagrams back. It uses tiny numbers, a real tunnel's, and any up to the largest that the package accepts, and gives some calls an earlier `now`. While several flows want loans, it only checks that giving way keeps within its limits.
