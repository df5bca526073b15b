# Notes

## Rules that must always hold
1. No ordinary transfer is approved if its fish would take the pen or the site over its weight limit
   on any day of their stay, counting the fish that are there and those already promised a place.
   For the site, that's so whether all of its approved moves between pens are made or none is.
2. No ordinary transfer is approved if its fish would be in the fjord on any day of a shared empty
   period, or would be mixed with another age group.
3. No ordinary transfer is approved until a veterinarian, a production planner and the receiving
   site's manager have signed it, and they are three different people.
4. Fish sent equal fish received plus recorded losses and any open discrepancy. No fish appears or
   vanishes without a record, or changes pens without a transfer. That's so after any recount too,
   and no record is changed or removed.
5. A health clearance lapses when new fish join the pen, and no ordinary transfer leaves a pen
   without a valid one.
6. The emergency path is only for fish that leave a damaged pen. No emergency is signed or sent once
   its pen has been repaired, or after its last day.
7. Fish arrive in the approved pen, with the approved year class, weight and harvest plan. Their
   harvest is only put off after a projection that passes rules 1 and 2, unless they're overdue and
   are all to be harvested today.
8. No ordinary transfer is approved or sent at less than 80% of its batch's weight, or 95% if it
   takes more than three quarters of the batch's fish. That's so however late it leaves.
9. Unless the room shown for a pen is 0, proposing that count at once with the plan given is blocked
   by nothing but a missing clearance. One fish more is blocked, even with a clearance.
10. If an outlook's projection takes a pen or the site over its limit, `first_over` gives the first
    such day.
11. No ordinary transfer is approved for fish that are to be harvested before they move.
12. A postponement never changes which fish go, how many, to which pen, or the days between the move
    and each harvest. An approved transfer is only postponed if it still meets rules 1, 2, 8 and 11,
    and rule 7 then goes by its new weight and plan. Every postponement stays on its transfer, and
    none is edited or removed.

## Other rules
### People
- The service serves one company. Its administrator enters the empty periods that the fjord's farms
  have agreed on.
- The administrator may hold a job and sign, and a planner may both supply tables and sign. A
  manager of both sites may propose a transfer and sign for receiving it.
- Until approval, a signature counts only while its signer has that job.
- Signatures and records show only an account's id, so a dismissed signer's name can't be looked up.

### Projections
- A day is a date in UTC. An empty period includes its first and last days, and fish count on the
  days of their move and their harvest. A weight that's exactly at its limit is allowed.
- A day's gain is the day's feed divided by the feed conversion ratio, rounded up to a milligram. No
  fish are assumed to die, so a projection errs on the heavy side.
- A row or a column of the feeding table applies up to and including its bound, with no
  interpolation. A last row with no feed says that fish stop growing.
- Fish that have no tables, or outgrow them, still count toward the limits at the last weight that's
  known. A breach's weight is then only the least that it can be.
- For a pen's limit and for year classes, fish take up room at their destination from approval, and
  at their source until they leave.
- For a site's limit and `site_kg`, a day's weight is the greater of the two totals in rule 1. The
  transfer being judged is made in both, and so is one that's on its way. Fish that are approved to
  leave the site count until they go.
- A site is only checked on the days of the newcomers' stay. So postponing or canceling a move that
  would have made the site lighter isn't refused for the days that it gives up.
- A new empty period or a lower limit is always accepted. It doesn't undo an approval, but can stop
  the fish from leaving. Earlier tables and limits aren't kept.
- An empty period that's entered twice is two breaches. A fjord's `conflicts` list each batch or
  transfer once, with the earliest period that it breaks.

### Harvest plans
- Fish with no plan, or whose harvest is overdue, are taken to stay for good, until they're removed
  or get a new plan.
- Fish that die or leave are taken from those first, and then from the earliest harvests. For a move
  that's still to come, that means the earliest from its day on. So if 30,000 leave before two
  harvests of 50,000, the batch has 70,000 and then 50,000.
- For rule 11, on each day up to the move, the batch's plan has to leave the fish that are still to
  go by this transfer and by approved ones, counting no more than the batch has. Fish may leave on
  their harvest day, and a move that's late is taken to be today.
- So overdue fish cover a late move, until an earlier move takes them. The late one may then have
  `harvested_before_move`, and it stays approved.
- Fish that an arrival or a recount adds join the last harvest, unless the harvests from today on
  already cover them.
- A batch that was stocked with a plan or came by a transfer has had its first plan, even if it has
  no harvests left.

### Weights
- A batch's weight is its last weighing, grown to the day of the move by its own site's tables. If
  that day has passed, it's grown to today, and so is the proposal's `average_g`, by the
  destination's tables. Each is rounded up to a gram before rule 8 compares them.
- The three quarters in rule 8 are of the fish that the batch has now, including any promised to
  others, and a departure goes by the count sent. So if a batch leaves in two halves, the second
  needs 95% once the first has gone.
- Fish arrive with the weight in their proposal, dated the day of the move even if they leave later.
  So an emergency's wrong weight stays with its fish until they're weighed, and the margins add up
  from move to move.

### Transfers
- A proposal holds no room or fish. It can't be edited, only postponed or canceled, which is
  possible until its fish leave.
- A postponement can't lower the count, so a transfer that fills its pen may need a new proposal.
  Any breach on the new days stops an approved transfer's postponement, even one that the old days
  had too. Its five years for harvests count from the day that it's asked for.
- An ordinary approval doesn't expire. One that has missed a harvest, like an emergency that has
  expired, holds its fish and its room until it's canceled.
- Fewer fish may be sent than were approved, and the rest of the approval then ends.
- A boat can't turn back. Its arrival is recorded whatever it breaks, always in the approved pen,
  and at any size that a batch can have.
- A clearance has no longest term, and outlasts the job of the veterinarian who gave it. A recount
  that adds fish to the pen lapses it.

### Emergencies
- An emergency may take fish that were promised to an ordinary transfer, but not to another
  emergency. So an approved one that has expired, or whose fish have escaped, blocks another with
  `not_enough_fish` until it's canceled.
- If an earlier release left an emergency open after a repair, the pen's next report of damage or
  repair cancels it.

### Counts
- A discrepancy is negative if more fish arrived than were sent. A new loss has to bring it nearer
  to zero without passing it.
- A recount can't take more fish from the new batch than it still has.
- A recount only takes back what its own transfer found or added to a plan, so found fish aren't
  taken back across transfers.
- A mistyped removal can't be taken back. The fish can only be stocked again.
- Stocking is checked against no limit or year class, even in a tank. At sea it's for entering fish
  that were already there.

### Room and outlook
- Room ignores the quota of batches, so a proposal that has room may still be refused by that.
- Within the batch's own site, the room shown is the most that the pen and the batch allow, if the
  site can take that.
- If a batch would weigh over 50 kg a fish on the day of the move, which no proposal can say, asking
  for room without an `average_g` gets 400.
- An outlook counts all of an approved transfer's fish at the destination, even if their batch no
  longer has that many. Whether it has expired or missed a harvest is judged as of today.

### Sizes
- Nothing can be stocked at a site, or proposed to it, once it has 500 batches, counting the open
  transfers to it. Against an emergency, ordinary proposals only count once they're approved. Those
  can still be approved afterward, so a site may come to have up to 1,000.
- A batch can have 10 million fish of up to 50 kg, and 24 harvests within five years. A fjord can
  have 200 empty periods, and a feeding table 100 rows and 50 columns.
- A request's body can have 64 KiB, so the largest tables only fit if their JSON isn't indented.
