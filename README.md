# Salmon pen transfer approval

Moving young salmon into a pen commits a farming company for many months. This HTTP service helps
its staff to decide whether a move is safe, and keeps the record of what happened.

A site manager proposes a *transfer* of some fish from a *batch*, which is a group of fish that came
into a pen together. The service projects their growth at the destination, day by day until their
last harvest. It checks that the pen and its site stay within their weight limits, that the fish
meet no other year class, and that they're gone whenever the whole fjord has to stand empty. If
nothing stands in the way, a veterinarian, a planner and the receiving site's manager sign. Fish in
a damaged pen can take a shorter path, as an emergency.

NOTES.md lists the rules that must always hold, and the finer ones that this page leaves out.

## Running it

    stet build
    ADMIN_NAME=admin ADMIN_PASSWORD='admin password' tmp/main

The service listens on `HOST` and `PORT`, which default to 127.0.0.1 and 8080. It keeps its data in
the folder that `DATA` names, which defaults to `data`.

## From proposal to arrival
This example needs bash, curl, jq and GNU date. Start a new server as above, and run each block in
turn in another shell.

**1. The administrator sets up the company.** It has a hatchery on land, and one site in a fjord.
Anyone can open an account, but it gives them nothing until the administrator gives them a job.

```bash
call() { curl -s -X "$2" "127.0.0.1:8080$3" ${1:+-H "Authorization: Bearer $1"} ${4:+--json "$4"}; echo; }
day() { date -u -d "+$1 days" +%F; }
hire() {
  member=$(call '' POST /join '{"name":"'$1'","password":"'$1' password"}')
  call $admin PUT /staff/$(jq -r .id <<<$member) "$2" >&2
  jq -r .token <<<$member
}

admin=$(call '' POST /login '{"name":"admin","password":"admin password"}' | jq -r .token)
call $admin PUT /fjords/long-fjord '{"empty_periods":[{"first_day":"'$(day 600)'","last_day":"'$(day 655)'"}]}'
call $admin PUT /sites/hatchery '{"fjord":null,"limit_kg":100000}'
call $admin PUT /sites/north '{"fjord":"long-fjord","limit_kg":3120000}'
call $admin PUT /pens/tank-1 '{"site":"hatchery","limit_kg":30000}'
call $admin PUT /pens/north-1 '{"site":"north","limit_kg":780000}'
hanna=$(hire hanna '{"job":"site_manager","sites":["hatchery"]}')
nils=$(hire nils '{"job":"site_manager","sites":["north"]}')
vera=$(hire vera '{"job":"veterinarian"}')
paul=$(hire paul '{"job":"planner"}')
```

**2. The planner supplies the site's growth tables.** They give the water's temperature in each
month, and how much fish of each weight eat in a day at that temperature.

```bash
call $paul PUT /sites/north/growth-tables '{
  "monthly_temperature_c": [6, 5, 5, 6, 8, 11, 13, 14, 13, 11, 9, 7],
  "columns_up_to_c": [6, 10, 16],
  "rows": [
    {"up_to_g": 500,  "feed_percent": [0.8, 1.3, 1.8],  "feed_conversion": 1.0},
    {"up_to_g": 2000, "feed_percent": [0.5, 0.8, 1.1],  "feed_conversion": 1.1},
    {"up_to_g": 9000, "feed_percent": [0.25, 0.4, 0.6], "feed_conversion": 1.25}]}'
```

**3. The hatchery's manager enters a batch, and the veterinarian clears its tank.** The clearance
lapses if any more fish join the tank.

```bash
batch=$(call $hanna POST /pens/tank-1/batches '{"count":120000,"year_class":2027,"average_g":100}' | jq -r .id)
call $vera PUT /pens/tank-1/clearance '{"arrivals":1,"valid_through":"'$(day 21)'"}'
```

**4. The manager proposes a transfer, and anyone with a job can read its assessment.** The proposal
gives the number of fish, their average weight on the day of the move, and a plan that harvests all
of them. The assessment says what stands in the way now, and its `days` have the projection.

```bash
transfer=/transfers/$(call $hanna POST /transfers '{
  "batch": "'$batch'", "to_pen": "north-1", "move_on": "'$(day 0)'", "count": 100000, "average_g": 100,
  "harvests": [{"on": "'$(day 480)'", "count": 40000}, {"on": "'$(day 540)'", "count": 60000}]}' | jq -r .id)
call $vera GET $transfer/assessment | jq -c '{is_blocked, obstacles, breaches}'
# {"is_blocked":false,"obstacles":[],"breaches":[]}
```

**5. Three people sign, in any order.** The transfer is assessed again at each signature. The last
one approves it, and from then on it holds its fish and their room in the pen.

```bash
for signer in $vera $paul $nils; do call $signer POST $transfer/signatures | jq -r .status; done
# proposed
# proposed
# approved
```

**6. The sending manager records the departure,** on the day of the move or later. The transfer is
assessed once more, since weeks may have passed.

```bash
call $hanna POST $transfer/departure '{"count":100000}' | jq -r .status
# in_transit
```

**7. The receiving manager records the arrival,** and the fish become a new batch in the pen. Any
that nobody has accounted for stay open as a discrepancy, until a loss or a recount explains them.

```bash
call $nils POST $transfer/arrival '{"count":99900,"died":60}' | jq -c '{status, tally}'
# {"status":"discrepancy","tally":{"sent":100000,"received":99900,"lost":60,"discrepancy":40}}
call $nils POST $transfer/losses '{"cause":"escaped","count":40,"note":"A hose came off"}' | jq -c '{status, tally}'
# {"status":"completed","tally":{"sent":100000,"received":99900,"lost":100,"discrepancy":0}}
```

## What can block a transfer
An assessment lists `obstacles` and `breaches`. While an ordinary transfer has any of either, each
signature and the departure get 409 `blocked`. A blocked proposal is still saved, and can go ahead
once the cause is put right.

An *obstacle* is something wrong with the fish, the pens or the dates.

| Obstacle | What it means |
|-|-|
| `no_clearance` | The source pen has no valid health clearance. It never had one, or its clearance has expired, lapsed or been withdrawn. |
| `not_enough_fish` | The batch has too few fish, apart from those that other approved transfers are to take. |
| `destination_damaged` | The destination pen is reported damaged. |
| `weight_below_batch` | The proposal's `average_g` is under 80% of the batch's weight, or under 95% if it takes more than three quarters of the batch. The margin is there because fish may be graded. The assessment shows the batch's weight as `batch_average_g`. |
| `harvested_before_move` | The batch's plan harvests fish that would have to wait for this move, or for another approved one. |
| `harvest_date_passed` | The move is so late that the harvests still to come don't cover all of its fish. There's then no projection, so no breaches are shown. |
| `emergency_expired` | It's an emergency, and more than three days have passed since the day that it was proposed. |
| `source_not_damaged` | It's an emergency, and its pen isn't reported damaged. A repair cancels its pen's emergencies, so this only arises for one that an earlier release left open. |

A *breach* is a rule that the fish would break at their destination. Each has a `kind`.

| Breach | What it means |
|-|-|
| `pen_limit` | The pen would be over its `limit_kg`. The first such day is `on`, and `projected_kg` is the weight on that day. |
| `site_limit` | The whole site would be over its limit. It has the same fields. |
| `empty_period` | The fish would be in the fjord when it has to stand empty. There's one breach for each period that's broken, in order of `first_day` and then `last_day`. |
| `mixed_year_classes` | The fish would meet another year class. At sea that means anywhere at the site, and on land only in the same pen. The breach names one such `pen` and its `year_class`. |
| `no_growth_tables` | The site has no growth tables, so the fish's growth can't be projected. |
| `outgrows_tables` | During the stay, some fish at the site would grow past the last row of its tables. |

## Emergencies
Once a site's manager has reported a pen as damaged, they can propose an emergency transfer from it.
It's always for today, and one veterinarian's signature approves it. It can be signed and sent on
the day that it's proposed and the three days after.

An emergency overrides `no_clearance`, `weight_below_batch` and every breach. The other obstacles
still block it. What it overrides is saved with it, in `waived` when it's approved and in
`departure.waived` when its fish leave.

Reporting a repair cancels every emergency from that pen whose fish haven't left, in the reporter's
name, with the reason `pen repaired`. A new note on the same damage cancels nothing.

## Routes
Everyone with a job can read everything. In these tables, a field with a `?` may be left out.

| Write | Who | Body |
|-|-|-|
| `POST /join`, `POST /login` | anyone | `name`, `password` |
| `POST /password` | its owner | `password`, `new_password` |
| `POST /logout` | its owner | |
| `PUT`, `DELETE /staff/:id` | administrator | `job` (`site_manager`, `veterinarian` or `planner`), `sites?` |
| `PUT /fjords/:id` | administrator | `empty_periods` |
| `PUT /sites/:id` | administrator | `fjord` (null for a hatchery on land), `limit_kg` |
| `PUT /pens/:id` | administrator | `site`, `limit_kg` |
| `PUT /sites/:id/growth-tables` | planner | as above |
| `PUT`, `DELETE /pens/:id/clearance` | veterinarian | `arrivals` (as the pen showed it when examined), `valid_through` |
| `PUT`, `DELETE /pens/:id/damage` | site's manager | `note` |
| `POST /pens/:id/batches` | site's manager on land, administrator at sea | `count`, `year_class`, `average_g`, `harvests?` |
| `POST /batches/:id/weighings` | site's manager | `average_g` |
| `POST /batches/:id/removals` | site's manager | `cause` (`harvested`, `died`, `escaped` or `missing`), `count` |
| `PUT /batches/:id/harvests` | planner | `harvests` |
| `POST /transfers` | sending manager | `batch`, `to_pen`, `move_on`, `count`, `average_g`, `harvests` |
| `POST /emergency-transfers` | sending manager | the same, with `reason` in place of `move_on` |
| `POST /transfers/:id/signatures` | each signer | |
| `POST /transfers/:id/postponement` | sending manager | `move_on`, `average_g` (on that day), `reason` |
| `POST /transfers/:id/cancellation` | either manager, veterinarian or planner | `reason` |
| `POST /transfers/:id/departure` | sending manager | `count` |
| `POST /transfers/:id/arrival` | receiving manager | `count` (alive), `died?` |
| `POST /transfers/:id/losses` | receiving manager | `cause` (`died`, `escaped` or `missing`), `count`, `note` |
| `POST /transfers/:id/recounts` | sending manager for `sent`, and otherwise receiving | `of` (`sent`, `received`, `died`, `escaped` or `missing`), `count`, `note` |

| `GET` | Gives |
|-|-|
| `/staff`, `/fjords`, `/sites`, `/sites/:id/pens`, `/pens/:id/batches` | Lists |
| `/sites/:id/growth-tables`, `/pens/:id`, `/batches/:id`, `/transfers/:id` | One of each |
| `/sites/:id/outlook?days=` | Where the site's weight is heading (below) |
| `/transfers?status=` | All, or those `proposed`, `approved`, `in_transit`, `discrepancy`, `completed` or `canceled` |
| `/transfers/:id/assessment` | What stands in its way now, and its projection |
| `/batches/:id/records`, `/transfers/:id/records` | Who recorded what, and when |
| `/fjords/:id/conflicts` | Fish that are on course to be there in an empty period |
| `/healthz` | Whether it's up, to anyone |

A list has `items` and `next`, and takes `from` (the last `next`) and `limit`. An error has `error`
and `message`, and a 409 `blocked` also has `obstacles` and `breaches`.

A write that's repeated with the same `Idempotency-Key` header is done once. This lasts a day, and
after that the same request is done again.

### Recounts
A recount gives the right total, which may be zero, and adds a record such as `recounted_died`. It's
taken whichever way it moves the discrepancy, and reopens a completed transfer that no longer
balances. One that changes nothing, or leaves more fish lost than sent, gets 409 `does_not_explain`.
A higher `sent` than the source batch can cover adds a `found` record to that batch, and a lower one
takes those fish back by a `found_in_error` record.

### Postponing
`POST /transfers/:id/postponement` puts off an ordinary transfer that's `proposed` or `approved`.
Any other status gets 409 `wrong_status`, and an emergency that's still waiting gets 409
`is_emergency`. The new day has to be later than the present one, not in the past, and at most 60
days after the one first proposed. A proposal's limits on weights and harvest dates apply.

The transfer takes the new day and weight, and each harvest moves by as many days as the move did.
It keeps its status and its signatures. But if it's approved, and the new days or weight have a
breach, `weight_below_batch` or `harvested_before_move`, the reply is 409 `blocked` and nothing
changes. A missing clearance, too few fish or a damaged destination doesn't stop it.

Every transfer shows its `postponements`, oldest first. Each has `from` and `to` (the days of the
move), `from_average_g`, `reason`, `by` and `at`.

### Room
`POST /sites/:id/room` says how many of a batch's fish each pen could take. It's for everyone with a
job, and saves nothing. It takes `batch`, `move_on`, `harvests` and `average_g?`, which defaults to
an assessment's `batch_average_g`. Each harvest has `on` and a whole `percent`. The days have to
differ, the percents have to add up to 100, and a proposal's other limits apply.

This asks about the 20,000 fish that the example left in the tank.

```bash
call $hanna POST /sites/north/room '{"batch": "'$batch'", "move_on": "'$(day 0)'",
  "harvests": [{"on": "'$(day 480)'", "percent": 40}, {"on": "'$(day 540)'", "percent": 60}]}' |
  jq -c '.pens[] | {pen, max_count, limited_by}'
# {"pen":"north-1","max_count":20000,"limited_by":["not_enough_fish"]}
```

The reply has the `average_g` used, and `pens`, in order of id and without the batch's own. Each is
judged alone, and has these fields:
- `pen` and `max_count`: the most that an ordinary proposal could have now with no breach and no
  obstacle but `no_clearance`, or 0. Within the batch's own site, a larger count may pass too,
  even if this is 0.
- `harvests`: the plan for that count. The fish left after each harvest are rounded up, and a harvest
  that gets none is dropped.
- `limited_by`: the obstacles and kinds of breach that one more fish would meet, alphabetically
  and each once.

### Outlook
`GET /sites/:id/outlook?days=` says where a site's weight is heading, for 1 to 1,831 days starting
today, or 730 by default. Fish count as in an assessment, except that approved transfers are taken to
go ahead: from the day of the move, or today if that has passed, their fish count at the destination
and not in their batch. One with `emergency_expired` or `harvest_date_passed` is taken not to go.
- `days` has each day's `on` and `site_kg`.
- `site` is a summary, and `pens` has one for each `pen`, in order of id. A summary has `limit_kg`,
  `peak_kg`, `peak_on` (the earliest such day) and `first_over`, which is null or has `on` and
  `projected_kg`. Weights are compared exactly, and shown rounded up.
- `is_lower_bound` is true if any fish there on those days have no tables or have outgrown them. They
  then count at their last known weight.

## What's proved
`stet prove` shows that these hold for every input and every route. Most are checked again whenever
a change is saved.

### Approvals
- An ordinary transfer is approved or sent only if it passes its projection. That means that on
  every day of its fish's planned stay, the pen and the site are within their weight limits, the
  fjord needn't be empty, and the fish meet no other year class. The projection goes by the
  destination's stored limits, periods and tables. It counts every batch there, and every transfer
  that's approved to come or on its way. The site is within its limit both with all of its other
  approved moves between pens made and with none. src/fit.stet has the exact rule.
- An ordinary transfer is approved only if, on every day up to its move, its batch's plan leaves the
  fish that are still to go by it and by approved transfers, as far as the batch has them.
- An ordinary transfer is approved or sent only if its source pen has a valid clearance, and its
  `average_g` is at least 80% of its batch's weight, or 95% for more than three quarters of the
  batch. If it's late, both weights are grown to today.
- An ordinary approval has the signatures of three different people. At the time of approval they're
  a veterinarian, a planner and the receiving site's manager. Nobody signs for someone else.
- An emergency is approved only with a veterinarian's signature, and is approved or sent only while
  its source pen is reported damaged.
- An emergency saves what it overrides, at approval and at departure. What's proved is that it saves
  its assessment, and that a projection names every empty period that it breaks and no other. Their
  order is only tested, and so is naming the other broken rules, with one example of each.
- No emergency is approved or sent after its last day, and none stays open when its pen is repaired.
- A transfer has its batch's year class, its terms only change by a postponement, and no stage is
  skipped. Fish don't leave before the day of the move, and the count at departure is at most what
  was approved.
- Approvals, departures, postponed approvals and revised plans are saved one at a time, so each
  one's projection counts those before it.

### Postponements
- A postponement changes only the transfer's days and weight. It keeps its batch, count, pens,
  status and signatures, and each harvest keeps its count and its days from the move.
- An approved transfer is only postponed if its new days and weight pass the projection, the margin
  on weight and the rule on waiting past a harvest.
- Only an ordinary transfer that's proposed or approved is postponed, and only to a later day that
  hasn't passed and is at most 60 days after the first.
- Each postponement is saved with its two days, the earlier weight, and who made it and when. None is
  edited or removed.

### After an approval
- Fish arrive as a new batch in the approved pen, with the approved year class, and the weight and
  harvest plan as approved or last postponed. Any extra fish that the plan doesn't cover join its
  last harvest, unless that has passed.
- A batch never changes its pen or its year class. A new weight is dated that day, and has a record.
- If a transfer's count added fish to a harvest plan, and a recount shows that they aren't there,
  they're taken back out of the plan's latest harvests.
- Apart from recounts, only a planner changes a harvest plan, and the new plan harvests every fish.
- A new plan has to pass the same projection as a transfer. Three kinds needn't, and are never
  blocked by it: a batch's first plan, one that harvests every fish today, and one that harvests no
  fish later than before.

### Counts
- A batch's count changes only by its own records, and by the fish that transfers send from it or
  receive into it. A transfer's losses match its own records. No record is edited or removed.
- A transfer's fish sent equal those received, plus its losses and its discrepancy. So across the
  company too, the fish in pens, in transit and in open discrepancies change only by what's
  recorded.
- A recount that lowers `sent` first takes back the fish that the transfer's recounts found, and the
  source batch gains only the rest.
- A new batch at sea comes from a transfer, unless the administrator enters it.
- A clearance lapses whenever fish join its pen, and only a veterinarian gives one.

### Setting up
- Only the administrator sets jobs, limits and empty periods, and only a planner the growth tables.
  No fjord, site or pen is moved or removed.

### Room and outlook
These save nothing, so what's proved is about the code that works out their answers.
- Room agrees with an assessment. Unless a pen's `max_count` is 0, that count with the plan given is
  blocked by nothing but a missing clearance. One fish more is blocked by something else, or is over
  the 10 million that a proposal can have.
- So room is never shown for more fish than the batch has, in a damaged pen, or where the fish would
  break a weight limit or an empty period, or meet another year class.
- An outlook lists every pen of the site. For each, and for the site, `first_over` is the first day
  on which the fish that it counts are over the stored limit, and is null only if there's no such
  day. That's so for a lower bound too. Which fish it counts on which days is only tested.

### Projections
The parts of a projection are proved exact. A day's gain is what the table gives for the fish's
weight and the month's water, and a day's count is what the harvests before it leave. A move
takes no fish from its batch before its day, and no more than it moves. That they come out of the
earliest harvests is compared with a model that follows each fish.

### Where the proofs stop
- They trust the library's store, calendar and sign-in, and that it never gives a batch and a
  transfer the same id. They say nothing about a request that panics, which saves nothing.
- They assume that each saved batch and transfer names its pen's site. Every change is proved to
  keep that true, but data that's already on disk isn't checked for it.
- They're about what's saved. They don't say that it's what the caller sent, or what a reply shows.
- They don't say that a blocked transfer is unsafe, or that the room shown is all there is.
- A site is weighed with all of its approved moves made and with none. If only some are made, it may
  weigh more than either, and a departure that would take it over its limit is then refused.
- A projection starts from the weight in the proposal or its latest postponement, which may be 20%
  under the batch's, or 5% for most of a batch. The batch's is only as good as its last weighing, or
  the transfer that it arrived by, and it isn't grown at a site with no tables.
- A new plan may harvest fish that are approved to move later. The transfer stays approved, and only
  its assessment shows `harvested_before_move`. Approvals from earlier releases may have it too.
- Signatures that were given before a postponement were for the earlier days and weight.
- The proof of `max_count` is for a proposal that has valid dates and isn't saved yet. That the
  route checks the dates, and that the saved proposal gets the same assessment, are only tested.
- If an earlier release saw a pen repaired and damaged anew, that looks like a changed note. An
  emergency from before the repair is then only stopped by its last day.
- Fish that a recount found, or added to a plan, under an earlier release may not be taken back.
- Three different people means three accounts. The administrator decides whose they are.
- A projection holds for the day that it's made. A heavier sample, new tables, a new limit or empty
  period, extra fish, an emergency or a missed harvest can still put a pen over afterward.
  An outlook shows that, but only to someone who asks for it.

## What's only tested
The tests compare these with a plain model or with trying every count, on generated cases.
- A safe transfer is accepted. Its breaches are the right ones, and it has `harvested_before_move`
  only when it should.
- Fish that move within a site aren't counted twice, in a day's `site_kg` or in a transfer's or a
  plan's `site_limit`.
- The right recounts are taken, and each cause of loss then has the right total.
- At another site than the batch's, no count over `max_count` would pass, even if that's 0.
  `limited_by` names the right things, and percents are rounded as described.
- An outlook moves approved fish as described, and has the right peaks and `is_lower_bound`.

The tests try these on chosen examples.
- A safe plan is accepted. So is a safe postponement, even with no clearance, and it puts no harvest
  more than five years away.
- Two approvals don't share the same fish, and a damaged pen can't be a destination.
- A repair cancels nothing but its pen's emergencies, and gives the reporter's name and its reason.
  Abandoned proposals don't stop an emergency.
- The figures in an assessment and the list of conflicts are right.
- Only people with a job may read, and only the right people may make the changes that no proved
  rule reserves to someone.
- A repeated write is done once for a day, and logging out ends just that session.
- Room and an outlook come within ten seconds, for 20 pens and 500 batches, or 200 batches and 300
  approved moves.
- The service survives crashes, full disks and races.
