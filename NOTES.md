# Notes

## Open questions about the spec
- **What is a share?** It's taken to be a weight. A flow's refill is the tunnel's rate times its share, over the sum of the shares on that tunnel. So a flow is never turned away because a tunnel is fully booked, but an idle flow's part isn't lent to the others.
- **What counts as gradual?** Each clean report adds the tunnel's `step`, however soon it follows the last one. The far end's reporting interval sets the speed of the climb.
- **Is it stale allowance if a moved flow gets a fresh burst?** It's taken to be, since a flow could then beat its limit by hopping between tunnels. A moved flow starts with an empty bucket.
- **Should a `now` far in the future be believed?** It is, since the pacer can't tell it from a long quiet spell. Its time never goes back, so one wrong `now` fills every bucket once, and then stalls every tunnel until the caller's clock catches up. The alternative is to refuse a jump beyond a limit that the owner chooses.
- **Who goes first when a tunnel is short?** A new flow's full bucket isn't set aside from the tunnel's rate, so flows can be allowed more than it carries. The datagram that has to go soonest to keep its flow at its rate goes first, and bursts get what's left. The price is that a sender who drops a datagram that was told to wait can idle a tunnel whose burst is only a datagram or two.
- **Must a flow's rate be in whole bytes per second too?** It's taken to be. So rounding can leave up to half of a very crowded tunnel unused: 50,000 equal flows on 99,999 bytes per second get 1 each. It also makes each change visit every different share on the tunnel, which is slow if there are tens of thousands. Fractional rates for flows would mend both.

## What must always hold
1. A tunnel's rate is never above its ceiling or below its floor.
2. A loss report leaves the rate at exactly half of what it was, rounded down, but not below the floor.
3. In any interval, a flow never sends more than its bucket size plus its refill over that interval. Its refill is its share of its tunnel's rate.
4. A tunnel is never flooded: in any interval, all its flows together never send more than its bucket size plus its rate over that interval.
5. A flow that has been removed is never admitted again.
6. A flow that moves to another tunnel takes no allowance with it.
7. A datagram that's told when it may go can go then, and no sooner, if nothing else happens meanwhile. A time past the end of the clock is given as the distant future.
8. New settings never undo a loss: they move a tunnel's rate only as far as the new floor or ceiling needs.
9. A flow that asks again when it's told to is never starved, whatever the others send and however they come and go.

## Other rules
- A floor is at least 1 byte per second, since a tunnel that sent nothing would never get a clean report.
- A flow's rate is rounded down, but never to 0. The tunnel's own bucket holds back any excess.
- A report, or a flow that comes or goes, changes rates from then on. What the buckets have already earned stays in them.
- Moving a flow to the tunnel that it's already on changes nothing.
- Every `admit` moves the pacer's time on to its `now`, whatever the answer. A change that fails doesn't.
- A datagram of 0 bytes can always go, and doesn't use up its flow's turn.
- A datagram's turn is when its flow last sent or arrived, plus the time that the flow takes to earn it, less the time that the tunnel does.
- A tunnel saves up for a datagram that it turns away, if the flow's own bucket has room. Only a datagram with an earlier turn can use that room or take its place.
- It stops saving when that flow sends, leaves or gets new settings, when it gets new settings itself, or when it has earned another burst since the datagram could go.
