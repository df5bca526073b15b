# Reviews

## 2027-01-09, at e283c6c
Two bugs were seen. Neither approves an unsafe ordinary transfer or loses data. Day 0 is today.

### Bugs
1. **A move within a site, after one of the batch's harvests, counts its fish twice and is refused.**
   - Input: a site at sea holds 700,000 kg, and has the pens `a` and `b`, of 780,000 kg each. Its
     tables give 1% feed a day and a conversion of 1. Its only fish are in `a`, which is cleared:
     100,000 of 4,000 g, with harvests of 50,000 on day 10 and 50,000 on day 100. Propose moving the
     50,000 that the first harvest leaves to `b` on day 20, at 4,881 g, to be harvested on day 100.
   - Right answer: no breach, and room for 50,000. From day 11 the site has 50,000 fish, whichever pen
     they're in, and they peak at 540,993 kg on day 100. The outlook gives that figure if the limit is
     raised and the move approved. So does this same proposal's assessment, once the first harvest has
     been made as planned.
   - What it did: the assessment has `site_kg` 1,081,960 on day 100, which is 100,000 fish, and
     `site_limit` from day 57. Every signature gets 409 `blocked`. Room for that move gives 14,698.
   - NOTES.md takes fish that leave from a batch's earliest harvests, but fish can't leave on day 20
     out of a harvest on day 10. It only has a move count twice in *other* transfers' checks.
2. **An emergency that breaks two empty periods shows and saves only one, which may be the later.**
   - Input: a fjord's empty periods are entered as days 300 to 310, and then days 5 to 50. An
     emergency takes 1,000 fish to a pen there today, to be harvested on day 400. It's signed and sent.
   - Right answer: the assessment, `waived` and `departure.waived` name both periods, or at the least
     the one that begins in five days. NOTES.md says that what an emergency broke is saved with it.
   - What it did: all three name only days 300 to 310, so that's all the veterinarian sees on signing.
     The fjord's `conflicts` name only days 5 to 50 for the same fish.

### Gaps for the owner to decide
README.md or NOTES.md names each of the first nine. All were tried, and each could hurt a user.
1. **Should a late departure be compared with today's weight?** 190,000 fish of 2,000 g were approved
   for a 400 t pen with no feed, and stayed 28 days longer in a tank where they gain 1% a day. By the
   service's own tables they were then 2,643 g, or 502 t. Postponing at 2,000 g was refused, but just
   sending them wasn't, and the outlook showed 380 t with no warning.
2. **Should a source with no tables stop a far-off move?** Fish of 100 g at such a hatchery were
   approved to move in 300 days at 80 g. The hatchery in README.md's example has no tables.
3. **Should a whole batch get the 20% margin for grading?** All 200,000 fish of 4,800 g, or 960 t, were
   blocked from a 780 t pen. Postponed by a day at 3,840 g, they were approved. The sending manager
   alone sets that weight.
4. **Should a move within a site count twice in other transfers' checks?** At a 700 t site with 600 t
   in one pen, moves of 80 t and then 200 t to its other pens were both approved. The first one's
   departure was then blocked by `site_limit` at 800 t, though the site never has over 600 t.
5. **Should a new emergency replace an expired one?** While the expired one is still `approved`, a new
   one for the same fish can't be signed. The reply says only `not_enough_fish`, and not what to cancel.
6. **What if a boat has to turn back?** With its destination reported damaged, a transfer in transit
   can't be canceled, and its fish can only be recorded as arriving in that pen. An arrival is also
   taken at any size: 10 million fish arrived of 1,000 sent.
7. **Should found fish be taken back across transfers?** A tank's 100,000 fish left as 60,000 and
   40,000, and were recounted as 70,000 and then 30,000. The empty tank ended with 10,000 fish.
8. **Should room within a site show 0 when a large move fits?** A 440 t site with bug 1's tables has
   100,000 fish of 5,000 g, due for harvest today. Room in its other pen, at 4,000 g until day 50, was
   0, and 65,000 were then approved on those terms.
9. **The open question in NOTES.md stands.** With the last harvest five days before an empty period,
   an approved move can be put off by four days. At five it's refused, and needs a new proposal.
10. **Do overdue fish leave first in an outlook?** With 50,000 overdue, 50,000 due on day 100 and
    30,000 approved to leave before then, it keeps 20,000 after day 100. That's what a departure would
    leave, but "the earliest harvests from the day of the move on" would keep 50,000.
11. **How is a mistyped removal put right?** After 100,000 are recorded as dead in place of 100, the pen
    counts as empty. No recount covers that, and at sea only the administrator can enter the fish again.

### What was tried, and held
- On the built server: odd dates, numbers and text; the edges of the 60 days and the five years; each
  list at several page sizes; a stranger and an account with no job; a new password; and eight callers
  repeating a removal, a departure and an arrival at once.
- A kill and restart, a second server on the same data, data behind a link, and a journal cut short,
  which is refused if it has lost any writes. Data from older releases wasn't tried.
- Two runs of 5,000 random steps, with no 500. Each ordinary approval was checked against the weight
  limits by a separate projection, and each batch's count against its records and transfers.
- A site with 100 pens, 499 batches, the largest tables and 24 harvests over five years. Room took 6 s,
  and an outlook or an assessment 0.1 s.
- Cases that need days to pass ran as scenes on the simulated clock, which weren't committed.
