# Notes

## Rules that must always hold
1. No ordinary transfer is approved if its fish would take the pen or the site over its weight limit
   on any day of their stay, counting the fish that are there and those already promised a place.
   For the site, that's so whether all of its approved moves between pens are made or none is.
2. No ordinary transfer is approved if its fish would be in the fjord on any day of a shared empty
   period, or would be mixed with another age group.
3. No ordinary transfer is approved until a veterinarian, a production planner and the receiving
   site's manager have signed it, and they are three different people.
4. Fish sent equal fish received plus recorded losses and any open discrepancy. No fish appears or
   vanishes without a record, or changes pens without a transfer. That's so after any recount too,
   and no record is changed or removed.
5. A health clearance lapses when new fish join the pen, and no ordinary transfer leaves a pen
   without a valid one.
6. The emergency path is only for fish that leave a damaged pen. No emergency is signed or sent once
   its pen has been repaired, or after its last day.
7. Fish arrive in the approved pen, with the approved year class, weight and harvest plan. Their
   harvest is only put off after a projection that passes rules 1 and 2, unless they're overdue and
   are all to be harvested today. After a postponement, the weight and plan are the new ones.
8. No ordinary transfer is approved or sent at less than 80% of its batch's weight, or 95% if it
   takes more than three quarters of the batch's fish. That's so however late it leaves.
9. Unless the room shown for a pen is 0, proposing that count at once with the plan given is blocked
   by nothing but a missing clearance. One fish more is blocked, even with a clearance.
10. If an outlook's projection takes a pen or the site over its limit, `first_over` gives the first
    such day.
11. A postponement never changes which fish go, how many, to which pen, or the days between the move
    and each harvest. An approved transfer is only postponed if it still meets rules 1, 2, 8
    and 13.
12. Every postponement stays on its transfer, and none is edited or removed.
13. No ordinary transfer is approved, or postponed once approved, for fish that are to be harvested
    before they move.

## Other rules
People
- The service serves one company, whose staff all see everything. Its administrator enters the empty
  periods that the fjord's farms have agreed on.
- The administrator may hold a job and sign, and a planner may both supply tables and sign. Earlier
  tables and limits aren't kept.

Projections
- A day's gain is the day's feed divided by the feed conversion ratio. No fish are assumed to die,
  so a projection errs on the heavy side.
- A site at sea holds one year class at a time, in all of its pens. A hatchery on land only keeps
  them apart pen by pen.
- A day is a date in UTC. An empty period includes its first and last days, and fish count on the
  days of their move and their harvest. A weight that's exactly at its limit is allowed.
- A row or a column of the feeding table applies up to and including its bound, with no
  interpolation. Each day's gain is rounded up to a milligram.
- A site with no tables, or any fish there that outgrow the last row during the newcomers' stay,
  blocks an ordinary transfer. A last row with no feed says that fish stop growing.
- Such fish still count toward the limits, at the last weight that's known. A breach's weight is
  then only the least that it can be.
- A proposal's average weight is for the day of the move, which is the day in the proposal or its
  latest postponement, even if the fish leave later. When it's compared with the batch's, each is
  rounded up to a gram, and fish that would have outgrown their tables have the weight they reached.
- Fish that die or leave are taken from a batch's earliest harvests. Fish that an arrival or a
  recount adds join the last harvest, unless the harvests from today on already cover them.
- If a recount of the same transfer shows that such fish aren't there, they're taken back out of the
  latest harvests. That leaves out any that a recount added under an earlier release.
- Fish with no plan, or whose harvest is overdue, are taken to stay for good, until they're removed
  or get a new plan. So they cover a late move, but they're also the first to leave. Once an earlier
  move has taken them, the late one may have `harvested_before_move`, and it stays approved.
- For a pen's limit and for year classes, fish take up room at their destination from approval, and
  at their source until they leave.
- For a site's limit, a move within it that's on its way is made in both totals. One that has
  expired or missed a harvest is still among the approved moves, until it's canceled.
- A site is only checked on the days of the newcomers' stay. So postponing or canceling a move that
  would have made the site lighter isn't refused for the days that it gives up.
- A new harvest plan has to pass a transfer's projection, unless it's the batch's first, harvests
  every fish today, or harvests no fish later than the old one did. A batch that was stocked with a
  plan or came by a transfer has had its first, even if it has no harvests left.
- A new empty period or a lower limit is always accepted. It doesn't undo an approval, but can stop
  the fish from leaving.

Transfers
- A proposal is saved even if it's blocked, and holds no room or fish. It can't be edited, only
  postponed or canceled, which is possible until its fish leave.
- Each signature, and the departure, is refused while the transfer is blocked.
- Too few fish or a damaged destination doesn't stop a postponement. Any breach on the new days
  stops an approved transfer's, even one that the old days had too.
- A postponement's five years for harvests count from the day that it's asked for.
- Postponing an emergency that has left or been canceled gets `wrong_status`, not `is_emergency`.
- Until approval, a signature counts only while its signer has that job. A manager of both sites may
  propose a transfer and sign for receiving it.
- The three quarters are of the fish that the batch has now, including any promised to others. So if
  a batch leaves in two halves, the second needs 95% once the first has gone.
- An approved transfer that's late is taken to leave today, so it waits for no harvest.
- Fish may leave on the day of the move or later, but no more of them than the harvests from today
  on cover. Fewer may be sent than were approved, and the rest of the approval then ends.
- A damaged pen can't be a destination, even in an emergency.
- An ordinary approval doesn't expire. One whose harvests have all passed can't be sent, but holds
  its room until it's canceled.
- An arrival is recorded whatever it breaks, and always in the approved pen.
- A discrepancy is negative if more fish arrived than were sent. A new loss has to bring it nearer
  to zero without passing it. If a recount shows that more fish left a batch than it had, the rest
  are recorded as found.
- A recount that lowers `sent` first takes back the fish that the same transfer's recounts recorded
  as found, and only the rest return to the batch. That leaves out any that were found under an
  earlier release.
- A recount can't take more fish from the new batch than it still has.
- A clearance also ends after its last day, or when a veterinarian withdraws it. A recount that adds
  fish to a pen lapses it too. It outlasts the job of the veterinarian who gave it.
- Stocking is checked against no limit or year class, even in a tank. At sea it's for entering fish
  that were already there.

Room and outlook
- Room ignores the quota of batches, so a proposal that has room may still be refused by that.
- Within the batch's own site, the room shown is the most that the pen and the batch allow, if the
  site can take that. Otherwise a larger count than the one shown may pass too, even if that's 0.
- If a batch would weigh over 50 kg a fish on the day of the move, which no proposal can say, asking
  for room without an `average_g` gets 400.
- In an outlook, fish that are to leave a batch come out of its earliest harvests from the day of
  the move on. So if 30,000 leave before two harvests of 50,000, it has 70,000 and then 50,000.
  Overdue fish, and those with no plan, leave first.
- An outlook counts all of an approved transfer's fish at the destination, even if their batch no
  longer has that many. Whether it has expired or missed a harvest is judged as of today.

Emergencies
- One veterinarian approves an emergency. It needs no health clearance, and may break a weight
  limit, an empty period, the rule on age groups or rule 8. What it broke is saved with it, in
  `waived` when it's approved and in `departure.waived` when its fish leave.
- A period that's entered twice is two breaches. `mixed_year_classes` names just one of the pens.
- An emergency may take fish that were promised to an ordinary transfer.
- One that has expired still holds any fish and room that it was approved for, until it's canceled.
- If an earlier release left an emergency open after a repair, the pen's next report of damage or
  repair cancels it.

Sizes
- A site can't change its fjord, nor a pen its site, and none of them can be removed.
- Nothing can be stocked at a site, or proposed to it, once it has 500 batches, counting the open
  transfers to it. Against an emergency, ordinary proposals only count once they're approved. Those
  can still be approved afterward, so a site may come to have up to 1,000.
- A batch can have 10 million fish of up to 50 kg, and 24 harvests within five years. A fjord can
  have 200 empty periods, and a feeding table 100 rows and 50 columns.
