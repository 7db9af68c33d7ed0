# Reviews

## 2027-01-07, second review, at d07e014
I found five more bugs: one starves a flow, three split loans wrongly, and one holds a flow well below its rate. None is in a proved rule. The code hasn't changed since the review below, so its four bugs are still open.

That review's cases had no reports and mostly steady flows, so I looked at gateways that change while they run. I called the package from a separate project, and tried:
- About 25,000 simulated gateways. They had regular and random reports, flows and borrowers that pause or come and go, new settings in mid-run, datagrams of mixed sizes, giving back, coarse timers, the demo's sending loop, and tunnels of up to 100 Gbit/s. I compared each flow's total with what its rate earned, or with its part of the loans. Mixed sizes and giving back didn't upset the split. I reproduced the main case of each bug with a second, separately written caller.
- 300,000 tunnels with 900,000 flows, moving those to one tunnel, giving them new settings and removing the tunnels. It took under a second in all, in proportion to the size, and no removed id came back.

### Bugs, worst first
The setup is that of the review below, with a floor of 10,000 and a step of 50,000. A flow that's replaced is removed, and a new one like it is added and asks at once. Reports and other changes come before any asking at the same time. Rates are in bytes per second.

**1. Regular reports can starve a flow that's always on time.** A report comes every 100 ms from time 0, in the repeating order loss, loss, clean. V has share 1 and datagrams of 15,000. A second flow has share 1 and datagrams of 500, and is replaced every 100 ms. There are no peaks or new settings, and nobody is late.
- Right: V keeps sending, by rule 9. Its rate earns about 780 datagrams, and it sends 540 on a steady tunnel of 40,000, which is about this one's average.
- Seen: V sends 5 datagrams in the first 3.2 s, and no more in 600 s, though it's told to wait 678 times. It sends 17 in ten hours. The other flows send 13 MB in the 600 s.
- Random ties, or up to 1 ms of jitter in V's timer, don't help. With a step of 100,000, four losses to each clean report, and a second flow with share 3 and datagrams of 200, V sends once at time 0 and not again in an hour. I've seen it only with regular reports, flows that come and go, and datagrams over half of the tunnel's burst.

**2. A flow that starts and stops hands most of the loans to the smallest borrower.** All the datagrams are of ordinary size, unlike in bug 3 below. B is busy for 100 ms and then quiet for 50 ms, over and over. The right figures split what P and Q sent in all (NOTES.md, Loans).

| Flow | Share | Peak | Datagrams | Right | Seen |
|-|-|-|-|-|-|
| P | 1 | 1,000,000 | 1,200 | 5,786 | 68,892 |
| Q | 100 | 1,000,000 | 1,200 | 578,586 | 515,480 |
| B | 100 | none | 1,500 | | |

Beyond their own rates, P gets 78% of what's lent, and not 1%. With ties in random order it gets 48,520. If B is busy for 1 s and quiet for 500 ms, P still gets twice its part.

**3. On a coarse timer, the demo's sending loop loses the split, even with a large burst.** P has share 1 and Q share 100, both with a peak of 1,000,000 and datagrams of 1,500. A flow with share 100,000 stays quiet. They're driven as by `send_until` in demo/main.stet: each pass offers one datagram for P and one for Q, and when neither goes, the gateway sleeps until the earliest time that it was given. Its timer fires on the next multiple of 3 ms.
- Right: P gets 9,900 and Q 990,100, as they do with a timer of 1 ms, or with this timer if each flow asks until it's told to wait. NOTES.md promises the split whatever the order of asking. It says nothing of late timers, but the burst is as large as the README advises for this one.
- Seen: each gets 500,000. P gets 250,000 with a timer of 2 ms, and 375,000 with 4 ms. A tunnel burst of 64,000 changes nothing.
- A fast tunnel goes wrong with nobody late. With a rate and peaks of 12,500,000,000, bursts of 64,000, and the usual asking with ties in random order, P gets 8% in a second's run, and not 1%. That one is right with bursts of 1,000,000.

**4. Giving a borrower its unchanged settings can take away nearly all of its loans.** The tunnel's rate is 10,000. P and Q each have share 1 and a peak of 1,000,000, P with datagrams of 1,500 and Q of 1,400. A flow with share 998 stays quiet. Every 100 ms, `configure_flow` gives P the settings that it already has.
- Right: each gets 5,000, as it does without those calls. NOTES.md takes P out of the line, but says that new settings keep what it's owed. A test in tests/borrowers.tests is named "giving the same settings again and again doesn't change the split".
- Seen: P gets 262 and Q 9,748, and P goes 150 s at a time without sending. At a rate of 50,000 with a call every 20 ms, P gets 1,165 of its 25,000. At 1,000,000 it takes a call every millisecond.

**5. New flows' bursts hold a steady flow at under half of its rate.** V has share 1 and datagrams of 200. A second flow has share 2 and datagrams of 1,200, and is replaced every 50 ms. There are no peaks.
- Right: V gets about its `flow_rate` of 333,333. The README says that a tunnel saves up for the datagram that has to go soonest to keep its flow at its rate, and that "bursts get what's left".
- Seen: V gets 146,310. The others get 853,714, though their rate is 666,666. One replacement a second does the same if the new flows' bursts are 1,000,000.
- The README also says that a share isn't a promised rate. If the owner wants this result, it's the words about bursts that are wrong.

### For the owner to decide
- **A wait isn't shortened when the rate climbs back,** and the README doesn't suggest asking again after a report. In bug 1, V sends 440 datagrams if it also asks whenever the other flow does.
- **A borrower with a slow, steady stream can skew the others' split.** Take bug 3's flows with the usual asking and random ties, and add a borrower with share 100 that sends 1,500 every 70 ms. P then gets 19,910, which is twice its part.

## 2027-01-07, at 50967ff
I found four bugs: two starve a flow, and two split loans wrongly. None is in a proved rule, and none is in giving back.

I called the package from a separate project, and tried:
- About 35,000 simulated gateways, with mixed shares, sizes and peaks, ties in fixed and random order, late timers, and senders that drop what's told to wait. I looked at each flow's longest wait, or compared borrowers' totals with their exact parts.
- Giving back twice, after moving and moving back, after the old tunnel's removal, and after a burst is raised. All were as NOTES.md says. On 400 random gateways that give nothing back, each flow's totals and calls matched those from before the ticket.
- The README's examples, the largest settings at both ends of the clock, and adding and removing a flow 2^32 times. Nothing panicked, and the removed flow's id never came back.
- 200,000 flows, with 1 share and with 2,000 different ones. `admit` and `give_back` took about as long with either.

### Bugs, worst first
Unless a case says otherwise, the tunnel's rate is 1,000,000 and its burst 15,000, there are no reports, and the run lasts 600 s. Every flow has a burst of 15,000, is added at time 0, always has a datagram, and asks again just when it's told to. Flows that are due at the same time ask in the order listed, each until it's told to wait. `run_until` in tests/busy.tests drives flows that way.

**1. One late sender starves another flow for good.** There are three flows, without peaks:

| Flow | Share | Datagrams | Asks again |
|-|-|-|-|
| S | 8 | 1,500 | on time |
| V | 1 | 1,500 | on time |
| X | 1 | 15,000 | 16 ms after it's told to |

- Right: V keeps sending. Rule 9 says that a flow that asks again when it's told to is never starved, whatever the others send. V's rate is 100,000, and it sends 60 MB if X is on time or 14 ms late.
- Seen: V sends 20 datagrams in the first 152 ms, and none after that, though it asks 40,000 times. S sends 300 MB, and the other half of the tunnel goes unused.
- It's the same with ties in random order, if V is 1 µs late. X needn't be late either: if it offers a datagram every 30 ms from 1 ms on, and drops each that's told to wait, a V with datagrams of 9,000 sends 3 in all. I've seen it only where X's datagrams are over half of the tunnel's burst.

**2. Giving a tunnel the same settings every second starves a flow.** The tunnel's ceiling and floor are 10,000. V has share 1 and datagrams of 15,000. A second flow has share 1 and datagrams of 200. On each second, `configure_tunnel` is called with the settings that the tunnel already has, and the second flow is removed and replaced by a new one like it.
- Right: V keeps sending, by rule 9, however the others come and go. Without the `configure_tunnel` calls it sends 134 datagrams. NOTES.md lets new settings end a saving, but rule 9 must always hold, and these change nothing.
- Seen: V sends one datagram at time 0, and never another. The other flows get the whole tunnel. With datagrams of 9,000, V sends 79 where it would have sent 224.

**3. Loans aren't split by shares when another flow sends large datagrams.** Borrowers should get their shares "whatever their datagrams' sizes and the order in which they ask" (NOTES.md, Loans). The right figures below split what the borrowers sent in all, and are in bytes per second.

| Flow | Share | Peak | Datagrams | Right | Seen |
|-|-|-|-|-|-|
| P | 1 | 1,000,000 | 200 | 5,789 | 54,065 |
| Q | 100 | 1,000,000 | 1,400 | 578,901 | 530,625 |
| B | 10,000 | none | 12,000, each offered 25 ms after the last went | | |

With ties in random order, P still gets 48,622. A borrower can also lose nearly all of its part:

| Flow | Share | Peak | Datagrams | Right | Seen |
|-|-|-|-|-|-|
| P | 1,000 | 1,000,000 | 200 | 526,329 | 574,283 |
| Q | 100 | 1,000,000 | 1,400 | 52,632 | 2,013 |
| R | 1 | 50,000 | 1,500 | 525 | 3,190 |
| B | 100,000 | none | 9,000, each offered 20 ms after the last went | | |

Both splits are right if B's datagrams are 7,500.

**4. Lowering a borrower's peak can more than double what it gets.** A flow with share 100,000 stays quiet. Three borrowers have datagrams of 1,500: P has share 1 and a peak of 20,000, Q share 100 and a peak of 1,000,000, and R share 100 and a peak of 100,000.
- Right: R gets its peak, and P and Q split the other 900,000 by their shares, so P gets 8,910 bytes per second. It gets about that with a peak of 30,000 or 1,000,000, or with ties in random order.
- Seen: P gets 20,022, which is its whole peak, and Q gets that much less.

### For the owner to decide
The README or the notes allow each of these, or warn of it, but it could hurt a user.
- **A sender that's always late may never send, and wastes half the tunnel.** Beside S alone, X of bug 1 sends nothing in 600 s, and S gets 500,000 bytes per second of its 800,000. On a tunnel of 10,000,000, being 2 ms late is enough to send nothing. A sender that drops its datagrams can idle half of a tunnel too.
- **At the smallest burst that lends, timer jitter decides the split.** The tunnel's burst is 3,000, and a flow with share 9,900 is quiet. A borrower with share 1 has datagrams of 200, and one with share 99 has 1,500. If each is 0 to 50 µs late at random, the first gets 11% of what's sent, and not 1%. With a burst of 4,500 the split is right. The README warns only that a small burst doesn't lend all that's spare.
- **A borrower whose burst is one datagram can fall short:** one got 20,800 bytes per second, where its part and its peak were 30,000.
- **An id from another pacer isn't noticed.** `remove_flow` with one removed an unrelated flow, with no error.
- **Only the last datagram of a batch can be given back,** as the ticket asks, so a gateway that sends in batches still pays for the rest.
- **The open question in NOTES.md stands.** In the ticket's case 4, raise A's burst to 6,000 just before giving back. The answer is 1,500, and only 500 go back, though all would fit.
- **Already settled by the owner:** one `now` that's an hour ahead stalls every tunnel for an hour, and `give_back` can now pass one in too. Rounding gives 1,000 equal flows 1 byte per second each of 1,999.
