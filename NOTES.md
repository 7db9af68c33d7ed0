# Notes
README.md explains the terms that these rules use.

## What must always hold
1. A tunnel's rate is never above its ceiling or below its floor.
2. A loss report leaves the rate at exactly half of what it was, rounded down, but not below the floor. New settings never undo that: they move the rate only as far as the new floor or ceiling needs.
3. In any interval, nothing sends more than its burst plus what it earns. That holds for a tunnel at its rate, loans included, for a flow at its share of that rate, loans apart, and for a flow at its peak, loans included.
4. A flow that has been removed is never admitted again.
5. A flow that moves to another tunnel takes no allowance with it.
6. A datagram that's told when it may go can go then, and no sooner, if nothing else happens meanwhile. A time past the end of the clock is given as the distant future.
7. A flow that asks again when it's told to is never starved, whatever the others send, however late they are, however they come and go, and whatever reports and settings come, so long as its datagram fits.
8. Only a flow with a peak borrows. A loan never leaves a tunnel's bucket below half its burst, and never goes during a saving.
9. A datagram is given back once at most, and rule 3 then leaves it out. No bucket gets back more than it was charged, or ends up with more than if it had never been charged, even if its burst has grown since.
10. Giving a tunnel or a flow the settings that it already has only moves the pacer's time on.
11. Busy borrowers split what's lent by their shares, over a long run, whatever their datagrams' sizes and the order in which they ask, and though other flows start and stop. That needs timers within the README's limit, which none is once their datagrams are over a quarter of the burst. Nor is it promised when the others' timers are late and a borrower stops, either while it's waiting or just after it has waited and been admitted.
12. A flow that gives its datagrams straight back leaves that rate for others to borrow, however often it asks. But rules 6, 7 and 8 come first. The tunnel still saves up for such a flow, and a wait that was given for its saving or its loan stands until that sender asks again.
13. No answer tells a borrower to give way for longer than its tunnel takes to earn three bursts, apart from any saving.

## Other rules
- A floor, a step, a peak, a burst and a share are each at least 1. A bad peak's error has its own type so that a program that matches on every `ConfigError` still builds.
- A report, or a flow that comes or goes, changes rates only from then on.
- Moving a flow to the tunnel that it's already on changes nothing.
- Every `admit` moves the pacer's time on to its `now`, whatever the answer. So does `give_back`, even if it answers 0, unless it fails because the flow has been removed.
- A datagram of 0 bytes can always go, and doesn't use up its flow's turn.

### Turns and savings
- A datagram's turn is when its flow last sent from its own bucket, lost its turn or arrived, plus the time that the flow takes to earn it, less the time that the tunnel does.
- A tunnel only saves up for a datagram if the flow's own bucket holds it, and so does any peak bucket. Only a datagram with an earlier turn can use that room or take its place.
- A saving ends when its flow sends or leaves. It also ends when new settings leave either burst too small for the datagram, and the flow then loses its turn at once.
- A flow whose saving has lapsed loses its turn when the tunnel next starts saving, unless it has sent by then.

### Peaks
- A peak's bucket is the size of its flow's burst, and refills at the peak whatever the tunnel does. All that the flow sends has to fit in it, and is charged to it.
- What a borrower can't use under its peak goes to the others.

### Who is in line
A borrower only gives way to others that are in its tunnel's line.
- A borrower that's told to wait stands in line, even if its own bucket holds this datagram. It doesn't if its peak is below the tunnel's rate and would keep it waiting longer than the tunnel would.
- It leaves the line when it sends, leaves the tunnel or gets new settings, when the tunnel's burst changes, or once the tunnel has earned between half a burst and a whole one since it was due. That's never more than three bursts after it asked.
- One that has just sent stays until the tunnel has earned that datagram back, if last time it asked again that soon, it has waited in line since it last didn't, and its peak wouldn't hold back another. Several that stay at once all drop out with the first. One that's entitled to its datagram but for them only waits until then.
- A datagram that's given back buys no time in line. To stay, its borrower has to ask again within the time that it had to spare when it last came back, and before the tunnel's bucket is full. One that has been told to wait since keeps its place.

### Who gives way
- A borrower is owed what it has to borrow to draw level, share for share, with the others in line. That's negative if it's ahead. It's never more than the tunnel's burst plus twice the waiting datagrams, its own included. New settings that have a peak keep what it's owed.
- Its entitlement is what it's owed, plus its share of the waiting datagrams and of half the tunnel's burst. If that covers its datagram, it needn't give way.
- Time away earns no larger part later. A borrower starts with no entitlement when it's new, has moved or has gained a peak, and when it has been quiet while others borrowed for about four bursts.

### How long a borrower gives way
- It waits until the tunnel has earned, above its half, enough for all the waiting datagrams, the missing entitlement and up to a quarter of a burst, or else the bucket is full.
- It also waits for those that were told to wait during a saving, even if that has ended early, and allows half a burst more if they were told to wait it out.
- It also waits, until they're due, for those that were in line when a borrower that had waited gave back without staying in line.
- Then it waits for up to a hundredth of a burst more, and a microsecond. The further it's ahead, share for share, the more it waits of that quarter and that hundredth.
- It stops sooner if the others' time in line runs out and nothing is being saved.
- That answer stands for the same datagram until another borrower asks or the line changes.

### Giving back
- A loan puts nothing back into the flow's own bucket. A peak that the flow has gained since it was charged gets nothing, even if it had one before.
- A flow that has moved gets nothing back in its own buckets, even if it has moved back. The answer is still the datagram's size, even if the tunnel that was charged has been removed.
