# Reviews

## 2027-01-09, at e283c6c
Two bugs were seen. Neither approves an unsafe ordinary transfer or loses data. Day 0 is today.

### Bugs
1. **A move within a site, after one of the batch's harvests, counts its fish twice and is refused.**
   - Input: a site at sea holds 700,000 kg, and has the pens `a` and `b`, of 780,000 kg each. Its
     tables give 1% feed a day and a conversion of 1. Its only fish are in `a`, which is cleared:
     100,000 of 4,000 g, with harvests of 50,000 on day 10 and 50,000 on day 100. Propose moving the
     50,000 that the first harvest leaves to `b` on day 20, at 4,881 g, to be harvested on day 100.
   - Right answer: no breach, and room for 50,000. From day 11 the site has 50,000 fish, whichever pen
     they're in, and they peak at 540,993 kg on day 100. The outlook gives that figure if the limit is
     raised and the move approved. So does this same proposal's assessment, once the first harvest has
     been made as planned.
   - What it did: the assessment has `site_kg` 1,081,960 on day 100, which is 100,000 fish, and
     `site_limit` from day 57. Every signature gets 409 `blocked`. Room for that move gives 14,698.
   - NOTES.md takes fish that leave from a batch's earliest harvests, but fish can't leave on day 20
     out of a harvest on day 10. It only has a move count twice in *other* transfers' checks.
2. **An emergency that breaks two empty periods shows and saves only one, which may be the later.**
   - Input: a fjord's empty periods are entered as days 300 to 310, and then days 5 to 50. An
     emergency takes 1,000 fish to a pen there today, to be harvested on day 400. It's signed and sent.
   - Right answer: the assessment, `waived` and `departure.waived` name both periods, or at the least
     the one that begins in five days. NOTES.md says that what an emergency broke is saved with it.
   - What it did: all three name only days 300 to 310, so that's all the veterinarian sees on signing.
     The fjord's `conflicts` name only days 5 to 50 for the same fish.

### Gaps for the owner to decide
README.md or NOTES.md names each of the first nine. All were tried, and each could hurt a user.
1. **Should a late departure be compared with today's weight?** 190,000 fish of 2,000 g were approved
   for a 400 t pen with no feed, and stayed 28 days longer in a tank where they gain 1% a day. By the
   service's own tables they were then 2,643 g, or 502 t. Postponing at 2,000 g was refused, but just
   sending them wasn't, and the outlook showed 380 t with no warning.
2. **Should a source with no tables stop a far-off move?** Fish of 100 g at such a hatchery were
   approved to move in 300 days at 80 g. The hatchery in README.md's example has no tables.
3. **Should a whole batch get the 20% margin for grading?** All 200,000 fish of 4,800 g, or 960 t, were
   blocked from a 780 t pen. Postponed by a day at 3,840 g, they were approved. The sending manager
   alone sets that weight.
4. **Should a move within a site count twice in other transfers' checks?** At a 700 t site with 600 t
   in one pen, moves of 80 t and then 200 t to its other pens were both approved. The first one's
   departure was then blocked by `site_limit` at 800 t, though the site never has over 600 t.
5. **Should a new emergency replace an expired one?** While the expired one is still `approved`, a new
   one for the same fish can't be signed. The reply says only `not_enough_fish`, and not what to cancel.
6. **What if a boat has to turn back?** With its destination reported damaged, a transfer in transit
   can't be canceled, and its fish can only be recorded as arriving in that pen. An arrival is also
   taken at any size: 10 million fish arrived of 1,000 sent.
7. **Should found fish be taken back across transfers?** A tank's 100,000 fish left as 60,000 and
   40,000, and were recounted as 70,000 and then 30,000. The empty tank ended with 10,000 fish.
8. **Should room within a site show 0 when a large move fits?** A 440 t site with bug 1's tables has
   100,000 fish of 5,000 g, due for harvest today. Room in its other pen, at 4,000 g until day 50, was
   0, and 65,000 were then approved on those terms.
9. **The open question in NOTES.md stands.** With the last harvest five days before an empty period,
   an approved move can be put off by four days. At five it's refused, and needs a new proposal.
10. **Do overdue fish leave first in an outlook?** With 50,000 overdue, 50,000 due on day 100 and
    30,000 approved to leave before then, it keeps 20,000 after day 100. That's what a departure would
    leave, but "the earliest harvests from the day of the move on" would keep 50,000.
11. **How is a mistyped removal put right?** After 100,000 are recorded as dead in place of 100, the pen
    counts as empty. No recount covers that, and at sea only the administrator can enter the fish again.

### What was tried, and held
- On the built server: odd dates, numbers and text; the edges of the 60 days and the five years; each
  list at several page sizes; a stranger and an account with no job; a new password; and eight callers
  repeating a removal, a departure and an arrival at once.
- A kill and restart, a second server on the same data, data behind a link, and a journal cut short,
  which is refused if it has lost any writes. Data from older releases wasn't tried.
- Two runs of 5,000 random steps, with no 500. Each ordinary approval was checked against the weight
  limits by a separate projection, and each batch's count against its records and transfers.
- A site with 100 pens, 499 batches, the largest tables and 24 harvests over five years. Room took 6 s,
  and an outlook or an assessment 0.1 s.
- Cases that need days to pass ran as scenes on the simulated clock, which weren't committed.

## 2027-01-09, at c1b13ea
This looked where the review above didn't, and that one's bugs and gaps still stand. Two more bugs
were seen, and the first approves an unsafe ordinary transfer. Day 0 is today. Pens hold 780,000 kg,
sites have room, source pens are cleared and the tables give no feed, unless a case says otherwise.

### Bugs
1. **A move dated after its batch's harvest keeps the fish through an empty period, and is approved.**
   - Input: a fjord stands empty on days 110 to 150. Its pen `a` has 100,000 fish of 4,000 g, to be
     harvested on day 100. Propose moving them all to `b`, at the same site, on day 151, to be
     harvested on day 200. All three sign.
   - Right answer: 409 `blocked`. The fish can only leave `a` on day 151 by staying there through the
     whole period. NOTES.md's rule 2 forbids an approval "if its fish would be in the fjord on any
     day of a shared empty period", and they're to take up room "at their source until they leave".
     A new plan that harvests them on day 200 does get 409, with `empty_period`.
   - What it did: room showed 100,000, the assessment had no breach or obstacle, and the transfer was
     approved. The outlook gave 0 kg on days 101 to 150, and then 400,000 kg. The fjord had no
     `conflicts` until day 101, when the harvest was overdue. On day 151 the fish were sent and
     received. The same move is approved for a batch with no plan, though `conflicts` then lists it.
   - One manager can do it by postponing. With an empty period on days 15 to 55 and the batch's
     harvest on day 10, a move to another fjord on day 5 was approved. Postponing it to day 30 got
     200, with no conflict and no breach, where rule 11 asks for 409.
   - The wait escapes the source's weight limit too. At 1% feed and a conversion of 1, `a` has 180,000
     fish of 4,000 g until day 5. A new plan for day 60 got `pen_limit` from day 9. Two moves of 90,000
     to another site on day 60, at 7,267 g, were approved. By then `a` would hold 1,308 t, but its
     outlook peaked at 756,728 kg, with no `first_over`.
   - The pen is also promised to others meanwhile. `a` has 150,000 fish of 4,000 g, of year class 2026,
     until day 10, and their approved move is postponed from day 5 to day 30. Then 200,000 fish of
     1,000 g, of 2027, were approved to enter `a` on day 15. On that day their departure was refused,
     with `pen_limit` and `mixed_year_classes`.
2. **Smaller: a write that's repeated more than a day later is done twice.**
   - Input: a batch has 1,000 fish. Record 100 as `died` with an `Idempotency-Key`, and send the same
     request 25 hours later, as a boat that lost the reply and its signal might.
   - Right answer: 900 fish, or a README.md that gives the time limit. It says, with no limit, that
     such a write "is done once".
   - What it did: after 23 hours it gave the first reply, and after 25 it left 800 fish. No route takes
     a removal back (gap 11 above).

### Gaps for the owner to decide
All were tried. README.md or NOTES.md names the first four.
1. **Should an emergency's wrong weight stay with its fish?** 150,000 fish of 5,000 g were sent as
   500 g, which an emergency may do, and arrived as a batch of 500 g. An ordinary transfer of 700 t
   into that pen was then approved. It would hold 1,450 t, and the outlook showed 775 t.
2. **Should the 20% margin add up from move to move?** Three ordinary moves of a whole batch, each at
   80%, took it from 5,000 g to 2,560 g with no weighing. The outlook showed 384 t for 750 t.
3. **Should a clearance have a longest term, or end with its veterinarian's job?** One through the year
   9999 was taken, and fish left on it after that veterinarian had been dismissed.
4. **Does data from earlier releases need checking by hand?** An emergency whose pen had been repaired
   and damaged anew before the upgrade was still sent after it. And a `sent` that was mistyped as
   1,000,000 before the upgrade, and put right after it, left 900,000 fish in a tank that has 20,000.
5. **Should two emergencies from one pen block each other?** Each was approved for 50,000 of a torn
   pen's 100,000 fish, and then 50,000 escaped. Neither could send even one fish until the other was
   canceled, and the reply says only `not_enough_fish`.
6. **Who signed, once they've left?** Signatures and records show only an account's id. After a
   dismissal `/staff` no longer has that id, and no other list gives its name.

### What was tried, and held
- Data from five earlier releases, upgraded straight to this one and through each in turn. Every list
  and record read the same afterward. Around the upgrades there were 40,000 random steps and 6,400
  more recounts, with no 500, and each batch's and transfer's books added up. An earlier release
  refuses upgraded data, and leaves it whole.
- A key that's used after a refusal, with another body, by another person, or after a dismissal. A
  signer who's dismissed before approval. Misspelled, doubled and null fields, and too many decimals.
- A disk that refuses to grow the journal. The write got 507, and a restart had just the earlier ones.
- A site with 986 approved transfers and 200 empty periods. With eight requests for room and five
  approvals under way, an emergency left in 0.9 s. Room for 490 tanks took 3 s, and transfers with 60
  long postponements each were paged in full. The largest tables fit in a request as compact JSON,
  but get 413 if they're indented.
- Cases that need days to pass ran as scenes on the simulated clock, which weren't committed.
