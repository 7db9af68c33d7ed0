# pacer
A gateway carries many flows through a few tunnels, and mustn't send faster than a tunnel's path can carry. This package tells the gateway whether each datagram may go now, or else when it may. It halves a tunnel's rate when the far end reports loss, and raises it a step at a time while the reports are clean.

The pacer never reads a clock, waits or sends. You pass in the time and do the sending.

## Pacing a datagram
Add the package to your project with `stet add DIR net/pacer`, where DIR is this folder. Then add a tunnel and a flow, and call `admit` before you send each datagram.

```stet
import net/pacer { FlowConfig, Pacer, TunnelConfig }

fn main() {
  start = Clock.monotonic()
  var pacer = Pacer(), now = start, unsent = 3

  // Rates are in bytes per second, and bursts are in bytes.
  limits = TunnelConfig(ceiling: 500_000, floor: 10_000, step: 50_000, burst: 15_000)
  tunnel = pacer.add_tunnel(limits)
  flow = pacer.add_flow(tunnel, FlowConfig(share: 1, burst: 3000), now)

  while unsent > 0 {
    match pacer.admit(flow, 1500, now) {
      :send => {
        Console.print("sent at {now - start}")
        unsent -= 1
      }
      :wait_until(due) => now = due  // A real gateway sets a timer, and asks again when it fires.
      :too_large | :no_such_flow => unsent -= 1  // Waiting wouldn't help, so drop it.
    }
  }
}
```

The first two datagrams use up the flow's burst, so the third has to wait:

```text
sent at 0s
sent at 0s
sent at 3ms
```

demo/main.stet goes further, with two flows on a tunnel that loses datagrams and recovers.

## How it works
Each tunnel and each flow has a **bucket** of bytes that it may send. A bucket earns bytes at its owner's rate, up to a size that's called its **burst**. A datagram is charged to both its flow's bucket and its tunnel's, and is too large if it's over either burst. A flow's **share** is a weight: its rate is the tunnel's × its share ÷ the sum of the shares there.

When a tunnel's bucket is short, datagrams go by their **turns**. The one that has to go soonest to keep its flow at its rate has the earliest turn. A flow keeps its turn while it waits, and one that loses its turn is treated as if it had just sent.

So that small datagrams can't starve large ones, the tunnel saves up for the waiting datagram with the earliest turn, and the others have to leave room for it. That's a **saving**. If its sender hasn't come back once the tunnel has earned a burst since it was due, the saving **lapses**, and the flow loses its turn.

A quiet flow's part of the rate goes unused, unless another flow has a **peak**, as in `FlowConfig(share: 1, burst: 3000).with_peak(500_000)`. That flow never sends faster than its peak, but when its own bucket is short, a datagram may go as a **loan** of what the tunnel has to spare. A loan gets the usual `:send`, and is never paid back. It has to leave half of the tunnel's burst, so a flow with a peak is only a **borrower** if its datagram is no larger than that half.

Busy borrowers split the loans by their shares over a long run, though other flows start and stop. To keep to that split, one that has had more than its part **gives way**: it's told to wait until there's room for the other waiting borrowers too.

## The calls
| Call | What it does |
|-|-|
| `add_tunnel(config)` | Adds a tunnel, at its ceiling and with a full bucket. |
| `add_flow(tunnel, config, now)` | Adds a flow with a full bucket. |
| `admit(flow, bytes, now)` | Answers `:send` and charges the buckets, or charges nothing and says why not. |
| `give_back(flow, now)` | Refunds the flow's last datagram, if it couldn't be sent. Answers its size, or 0 if there's none to give. |
| `report(tunnel, report, now)` | `:loss` halves the rate, down to the floor. `:clean` adds `step`, up to the ceiling. |
| `move_flow(flow, tunnel, now)` | Moves a flow. It arrives with empty buckets, so its first datagram waits even on an idle tunnel. |
| `configure_tunnel`, `configure_flow` | Change settings, keeping the rate and what's in the buckets as far as the new ones permit. `with_peak(none)` takes a peak away. |
| `remove_flow(flow, now)`, `remove_tunnel(tunnel)` | Remove for good. A tunnel takes its flows with it, and returns their ids. |
| `tunnel_rate`, `flow_rate`, `tunnel_config`, `flow_config`, `tunnel_of`, `flows_of` | Read the current state. `flow_rate` goes by the flow's share, even if a lower peak caps it. |

Bad settings fail with `ConfigError`, and a bad peak with `PeakError`. A change that names a removed tunnel or flow fails with `NotFound`. Use an id only with the pacer that gave it out, since another may take it for one of its own.

## Advice and limits
### Choosing settings
- **Make each burst a few datagrams or more.** A full bucket earns nothing, so one that's too small wastes rate.
- **To lend all that's spare, make the tunnel's burst ten or so of the largest datagrams.**
- **If a borrower's part is close to its peak, give it a burst as large as its tunnel's.** With a smaller one it can fall well short, since it can't make up for the time that it waits.
- **Keep to a few sizes of share,** for speed. Keep borrowers' shares within a factor of a billion of each other, since their split is worked out in floating point.
- **A share isn't a promised rate.** No flow is turned away, so each new one slows the others, and new flows' bursts can hold a steady one well below its rate.
- **Rates are whole numbers,** so up to half of a very crowded tunnel can go unused, except by borrowers. On 99,999 bytes per second, 50,000 equal flows get 1 each.

### Time and reports
- **Time never goes back.** A `now` that's earlier than one the pacer has acted on counts as that later one. So one wrong `now` far in the future fills every bucket once, and then stalls every tunnel until your clock catches up.
- **Each clean report adds a step, however soon it comes.** The far end's reporting interval sets the speed of the climb, and a flood of reports restores the ceiling at once.
- **Ask again after the rate rises, if the borrowers' split matters then.** The waits that were already given are too long, and what overflows the bucket goes to whoever asks first.

### Waiting
- **Ask again when a wait is over,** since reports and other flows can change the answer.
- **A sender that's always late may never send,** if it's late enough for its saving to lapse each time.
- **A sender that drops a waiting datagram holds up the others** until the time that it was told, and then while the tunnel earns a burst. For a saving, that's up to two bursts in all at a steady rate, which can idle a tunnel whose burst is only a datagram or two. A borrower that wasn't being saved for holds up only other borrowers.
- **That time stands even if the rate rises.** So a wait that was given at a low floor can stop loans and large datagrams for as long as a burst takes at that floor.

### When a socket is full
- **Give the datagram back before you admit another** for that flow or on its tunnel, even an empty one. If you admit a batch before sending it, only the last on each tunnel can be given back. Time and other calls may come between.
- **Retry when the socket is ready, or on a timer, however short.** Others can borrow what was given back meanwhile. Don't retry without a pause, since the pacer doesn't slow a loop that only admits and gives back.
- **After giving back, ask again for the flows that are waiting** if the tunnel may have saved up for the datagram, as it usually does for one that's over half of its burst. Their waits don't allow for its coming back, which can leave over half of the rate unused. On a coarse timer, giving back loans that others gave way to also wastes rate, by up to 30% in random trials.
- **Only the bytes come back.** The flow has used its turn, and a loan still counts against its part. If it has moved since, only the tunnel that it left is refunded.

### Keeping the borrowers' split
- **A timer may be as late as the tunnel takes to earn half its burst, less two of the borrowers' largest datagrams.** That's 4.5 ms at 1,000,000 bytes per second, with a burst of 15,000 and datagrams of 1,500. Any later and the bucket can overflow, which loses both rate and the split.
- **No timer is within that limit once borrowers' datagrams are over a quarter of the burst, so the split isn't promised then.** With datagrams of 7,500 and seed 10975, the test "though other borrowers start and stop" gives a borrower 12% of the loans where its part is 9%.
- **After a borrower sends, ask for its next datagram** before the tunnel has earned that one back.
- **The split isn't promised if a borrower stops while the others' timers are late.** One that stops while it's waiting looks late itself, and a small borrower can gain several datagrams each time. One that keeps waiting, being admitted and then stopping can also skew the split, and leave some rate unused.
- **Expect some error over a short run.** A borrower can be ahead or behind by about two of the tunnel's bursts, and a few datagrams for each that's waiting. Rarely, the order in which borrowers start costs one of them ten or so bursts, once.

## Speed
`admit` and `give_back` take constant time. A change to a tunnel or its flows takes time in proportion to the number of *different* shares on that tunnel, so adding 100,000 flows that all differ took about 40 seconds. With a million flows, bench/main.stet measured about 135 bytes a flow, and these times:

| | 8 different shares | 1,000 different shares |
|-|-|-|
| `admit`, with 1,000 flows busy | 40 ns | 40 ns |
| `admit`, with all of them busy | 0.4 µs | 0.5 µs |
| `admit` and then `give_back`, with all of them busy | 0.5 µs | 0.55 µs |
| A report, or adding, moving or removing a flow | under 0.2 µs | 4 to 9 µs |

A peak adds about 170 bytes to a flow, and makes `admit` take up to two and a half times as long.

Each waiting flow may be told to ask again for each datagram that goes, so the calls grow with the number that are waiting. Fifty busy borrowers made about 11 calls a datagram, and 1,000 made about 200.

## What's proved
The proofs cover calls that return, and take the standard library's claims as given. They measure time by the latest `now` that the pacer has acted on, so they can't tell if your clock is wrong.

**Rates**
- A tunnel's rate is never above its ceiling or below its floor.
- A loss report halves it, rounding down, and a clean report adds one step, within those limits. New settings move it only as far as their floor or ceiling needs. Nothing else changes it.
- A flow's rate is its share of its tunnel's, rounded down but at least 1. So the flows' rates add up to the tunnel's, to within a byte per second for each flow.

**How much is sent**
- Over any run of calls, a tunnel sends no more than the burst that it began with, plus what its rate earns. The same holds for a flow at its own rate, apart from loans, and at its peak, loans included. A datagram that's given back doesn't count.
- A datagram goes as a loan only if its flow has a peak and its own bucket is short. A loan leaves half of the tunnel's burst, never goes during a saving, and uses neither the flow's own bucket nor its turn.
- A new tunnel's or flow's buckets start full. A peak has a bucket too, and one that a flow gains starts with what the flow's own holds. A bucket loses only what's charged to it or doesn't fit, unless its flow moves.
- A flow that moves arrives with empty buckets, and can't fill them by giving back.

**Giving back**
- Giving back answers the size of the flow's last datagram, until another is admitted for that flow or on that tunnel, and otherwise 0. A datagram is given back once at most, and no bucket gets back more than it was charged.
- Each bucket that was charged then holds just what it would have without the charge, unless its flow has moved or lost that peak. Rates, turns, savings and the loans that count against each borrower stay as they are.

**Waits**

Each of these is about one answer. A datagram can be told to wait again and again, so they don't prove that it ever goes.
- A datagram goes whenever its buckets hold enough, beside any room that's saved for one ahead of it. A loan goes whenever the rules above allow it and it isn't giving way.
- A datagram that's told to wait can go at that time and no sooner, if no other call comes between. A time past the end of the clock is given as the distant future, and that datagram may never go.
- No borrower is told to wait longer than its tunnel takes to earn three bursts at its present rate, unless its peak needs that long or a saving lasts until then. These times are to within a microsecond.

**Savings**
- If only its tunnel holds a datagram back, the tunnel saves up for it or for one ahead of it. It's due within the time that the tunnel takes to earn a burst, rounded up to a microsecond. That counts from now, or from when the one ahead is due if that's later.
- A datagram that's saved for goes if it asks again just when it was told to, whatever other flows ask to send meanwhile, unless one has an earlier turn. That's proved only if no other kind of call comes between, since a report or new settings can delay it.
- No call but `admit` starts a saving or moves its time. No other ends one before its sender is due, unless its flow leaves or its datagram no longer fits.
- When a new saving replaces one that has lapsed, the late flow loses its turn.

**Changes**
- A flow stays on its tunnel until it's moved or removed, or the tunnel is removed.
- A flow that has been removed is never admitted again. This rests on the check of each new id, below.
- A change that fails changes nothing, and settings that are the same as before change only the pacer's time.
- No arithmetic, index or lookup in the package can fail, apart from the counts below.

## What's checked at run time
- Every `add_flow` checks that the new id has never been used, and would panic rather than bring a removed flow back. The standard library promises that, but not in a form that a proof can use.
- The counts of a tunnel's flows and shares are checked for overflow, which would take more flows than a pacer can hold. So are two counts that it keeps for its borrowers, which would take 2^53 calls.

## What's only tested
- **No flow is starved if it asks again when it's told to.** Random gateways bound the waits as flows come and go, beside late senders, and through reports and settings. Only a few examples check that a flow also keeps up its rate.
- **Borrowers split the loans by their shares.** That includes which one gives way and for how long, that time away earns nothing, that a lone borrower never gives way, and that one that has gone is forgotten.
- **Others can borrow what a flow gives back or leaves between batches.** Where that flow keeps needing loans itself, the random tests use only punctual timers.
- Tests alone check how a turn is worked out, that a flow loses it when its datagram no longer fits, and just when a saving lapses.
- They also check that ids are never used again, and which case of `ConfigError` or `NotFound` a call fails with. Whether it fails is proved.
- The memory that a flow and its peak take is tested too. slow/memory.sh measures it on a million flows.

A slow model also checks every answer on random runs of calls, with numbers from the tiny to the largest that the package accepts. While several flows want loans, it only checks that giving way keeps within its limits.

## Changing the package
Start at pacer.stet, which has every call but the one in admit.stet. Their claims use the terms in terms/, and the rules that span several calls are in proved.stet. tests/ has a file for each subject, and each begins by saying what belongs there. slow/readme.sh runs this page's example. NOTES.md has the rules that must always hold, and the finer ones that this page leaves out.
