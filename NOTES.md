# Notes

## What must always hold
1. A tunnel's rate is never above its ceiling or below its floor.
2. A loss report leaves the rate at exactly half of what it was, rounded down, but not below the floor.
3. In any interval, loans apart, a flow never sends more than its bucket size plus its refill over that interval. Its refill is its share of its tunnel's rate.
4. A tunnel is never flooded: in any interval, all its flows together, loans included, never send more than its bucket size plus its rate over that interval.
5. A flow that has been removed is never admitted again.
6. A flow that moves to another tunnel takes no allowance with it.
7. A datagram that's told when it may go can go then, and no sooner, if nothing else happens meanwhile. A time past the end of the clock is given as the distant future.
8. New settings never undo a loss: they move a tunnel's rate only as far as the new floor or ceiling needs.
9. A flow that asks again when it's told to is never starved, whatever the others send, however late they are, however they come and go, and whatever reports and settings come, so long as its datagram fits.
10. In any interval, a flow with a peak never sends more than its bucket size plus what its peak earns, loans included. A flow without one never borrows.
11. A loan never leaves a tunnel's bucket below half its burst, and never goes while the tunnel is saving up for a datagram.
12. A datagram is given back once at most, and no bucket gets back more than it was charged for it. It then counts as never admitted, so rules 3, 4 and 10 leave it out.
13. A datagram that's given back never fills room that a larger burst has added since it was admitted.
14. Giving a tunnel or a flow the settings that it already has only moves the pacer's time on.
15. Busy borrowers split what's lent by their shares, over a long run, though other flows start and stop, and on a timer that's within the README's limit. No timer is within that limit once their datagrams are over a quarter of the tunnel's burst. Nor is the split promised when the others' timers are late and a borrower stops, either while it's waiting or just after it has waited and been admitted.
16. A flow that gives its datagrams straight back leaves that rate for others to borrow, however often it asks. Rules 7, 9 and 11 come first: the tunnel still saves up for such a flow, and waits that were given meanwhile stand until their senders ask again. So do the waits of those that gave way to its loan, which can leave rate unused if their timers are late.
17. No answer tells a borrower to give way for longer than its tunnel takes to earn three bursts, apart from any saving.

## Other rules
- A share is a weight. A flow is never turned away because a tunnel is fully booked.
- A moved flow starts with an empty bucket, or it could beat its limit by hopping between tunnels.
- Each clean report adds a step, however soon it follows the last one.
- A `now` far in the future is believed, since the pacer can't tell it from a long quiet spell.
- Each new flow's id is checked at run time, and that check may stay.
- A floor is at least 1 byte per second, since a tunnel that sent nothing would never get a clean report.
- A flow's rate is a whole number, rounded down but never to 0. The tunnel's own bucket holds back any excess.
- A report, or a flow that comes or goes, changes rates from then on. What the buckets have already earned stays in them.
- Moving a flow to the tunnel that it's already on changes nothing.
- Every `admit` moves the pacer's time on to its `now`, whatever the answer. A change that fails doesn't.
- A datagram of 0 bytes can always go, and doesn't use up its flow's turn.
- On a tunnel that's short, the earliest turn goes first. A datagram's turn is when its flow last sent from its own bucket, lost its turn or arrived, plus the time that the flow takes to earn it, less the time that the tunnel does.
- A tunnel saves up for a datagram that it turns away, if the flow's own bucket holds it, and so does any peak bucket. Only a datagram with an earlier turn can use that room or take its place.
- It stops saving when that flow sends or leaves, when new settings leave a burst too small for the datagram, or when it has earned a burst since the time that the flow was told. Reports and settings don't move that time.
- A flow that doesn't come back before its saving ends loses its turn when the tunnel next starts saving, unless it has sent by then. One whose datagram no longer fits loses it at once.

### Peaks
- A peak is at least 1 byte per second. A lower one is refused with an error of its own type, so that a program that matches on every `ConfigError` still builds.
- A flow with a peak has a second bucket, the size of its burst, which refills at the peak whatever its tunnel does. All that the flow sends has to fit in it and is charged to it. The flow's rate still reads as its share's.
- The peak bucket starts full on a new flow, empty after a move, and with what the flow's own bucket holds when the flow gains a peak. Other new settings keep as much as fits.

### Loans
- A datagram that its flow's own bucket doesn't hold goes as a loan if the peak bucket holds it, rule 11 allows it, and it needn't give way to another borrower.
- A loan is charged to the tunnel and the peak bucket, and never to the flow's own. It doesn't use up the flow's turn.
- A wait gives the earliest time that the datagram could go either way.
- Rule 15 holds whatever the borrowers' datagrams' sizes and the order in which they ask. What one can't use under its peak goes to the others.
- Time spent quiet, or on another tunnel, earns no larger part later.

### How borrowers give way
- A borrower is a flow with a peak whose datagram is small enough to be lent, even if its own bucket holds this one.
- A borrower that's told to wait stands in its tunnel's line, unless its peak is below the tunnel's rate and would keep it waiting longer than the tunnel would. It leaves the line when it sends, leaves the tunnel or gets new settings, when the tunnel's burst changes, or once the tunnel has earned between half a burst and a whole one since it was due. That's never more than three bursts after it asked.
- A borrower that has just sent stays in line until the tunnel has earned that datagram back, if last time it asked again that soon, it has waited in line since it last didn't, and its peak wouldn't hold back another. Several that stay at once all drop out with the first. One that's entitled to its datagram but for them only waits until then.
- A borrower is owed what it has to borrow to draw level, share for share, with the others in line. That's negative if it's ahead. It's never more than the tunnel's burst plus twice the waiting datagrams, its own included.
- Its entitlement is what it's owed, plus its share of the waiting datagrams and of half the tunnel's burst. If that covers its datagram, or nobody else is in line, it needn't give way.
- Otherwise it gives way until the tunnel has earned, above its half, enough for all the waiting datagrams, the missing entitlement and up to a quarter of a burst, or else its bucket is full.
- It also waits for those that were told to wait during a saving, even if that has ended early, and allows half a burst more if they were told to wait it out.
- It also waits, until they're due, for those that were in line when a borrower that had waited gave back without staying in line.
- Then it waits for up to a hundredth of a burst more, and a microsecond. The further it's ahead, share for share, the more it waits of that quarter and that hundredth.
- It stops sooner if the others' time in line runs out and nothing is being saved.
- That answer stands for the same datagram until another borrower asks or the line changes.
- A borrower starts with no entitlement when it's new, has moved or has gained a peak, and when it has been quiet while others borrowed for about four bursts. New settings that have a peak keep what it's owed.

### Giving back
- A flow's last datagram can be given back until another, even an empty one, is admitted for that flow or on the tunnel that admitted it. The answer is its size, or 0 if there's none to give back.
- Its bytes go back into each bucket that was charged for it, as far as they fit. A loan puts nothing into the flow's own bucket, and a peak that the flow has gained since gets nothing, even if it had one before.
- No bucket ends up with more than if it had never been charged.
- If the flow has moved since, even if it has moved back, only the tunnel that was charged gets the bytes (rule 6). The answer is still the datagram's size, even if that tunnel has been removed.
- It buys its borrower no time in line. To stay there, the borrower has to ask again within the time that it had to spare when it last came back, and before the tunnel's bucket is full. One that has been told to wait since keeps its place.
- Nothing else is undone: rates, the flow's turn, what it's owed among the borrowers and any saving stay as they are.
- Giving back fails for a flow that has been removed. Otherwise it moves the pacer's time on, even if it answers 0.
