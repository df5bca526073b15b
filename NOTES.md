# Notes

## Open questions
SPEC.md is a short brief. These are the guesses that the owner should look at first.

1. **Who approves an emergency, and what may it break?** Here one veterinarian does, for fish that
   leave a pen which is reported damaged. It needs no health clearance, and may break a weight
   limit, an empty period or the rule on age groups. What it broke is saved with it.
2. **How far must age groups be kept apart?** Here a site at sea holds one year class at a time, in
   all of its pens. A hatchery on land only keeps them apart pen by pen.
3. **Which growth model?** Here a day's gain is the day's feed divided by the feed conversion
   ratio. No fish are assumed to die, so a projection errs on the heavy side.
4. **Do neighboring companies share one service?** Here it serves one company, whose staff all see
   everything. Its administrator enters the empty periods that the fjord's farms have agreed on.

## Rules that must always hold
1. No ordinary transfer is approved if its fish would take the pen or the site over its weight limit
   on any day of their stay, counting the fish that are there and those already promised a place.
2. No ordinary transfer is approved if its fish would be in the fjord on any day of a shared empty
   period, or would be mixed with another age group.
3. No ordinary transfer is approved until a veterinarian, a production planner and the receiving
   site's manager have signed it, and they are three different people.
4. Fish sent equal fish received plus recorded losses and any open discrepancy. No fish appears or
   vanishes without a record.
5. A health clearance lapses when new fish join the pen, and no ordinary transfer leaves a pen
   without a valid one.
6. The emergency path is only for fish that leave a damaged pen.
