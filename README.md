# Salmon pen transfer approval

An HTTP service that approves moving farmed salmon between pens. It projects the fish's growth at
the destination, day by day until their last harvest, and checks the pen's and the site's weight
limits, the mixing of year classes, and the periods when the whole fjord has to stand empty. A
veterinarian, a planner and the receiving manager sign. Damaged pens have an emergency path.
NOTES.md has the open questions and the finer rules.

An assessment shows `batch_average_g`, which is the batch's last weighing, grown to the day of the
move by its own site's tables. A proposal's `average_g` may be as low as 80% of that, since fish may
be graded. But a transfer of more than three quarters of the batch's present fish needs 95%, and at
departure that goes by the count sent. Below its margin a transfer has the obstacle
`weight_below_batch`, which only an emergency overrides. Once the day of the move has passed,
`batch_average_g` is for today, and the margin applies to `average_g` grown to today by the
destination's tables.

For a site's limit and an assessment's `site_kg`, a day's weight is the greater of two totals: with
all the approved moves between the site's pens made, and with none made. The transfer being judged
is made in both. Moved fish come out of their batch's earliest harvests from the day of the move on.
Fish that are approved to leave the site count until they go.

Fish can't wait past their harvest for a move. A transfer has the obstacle `harvested_before_move`
if, on any day up to its move, its batch's plan leaves fewer fish than are still to go by it and by
approved transfers, counting no more than the batch has. Fish may leave on their harvest day, and
overdue or unplanned ones count as staying. The obstacle stops no new plan.

There's one `empty_period` breach for each period broken, in order of first day and then last.

An emergency can be signed and sent on the day that it's proposed and the three days after, and then
has the obstacle `emergency_expired`. Reporting a repair cancels every emergency from that pen whose
fish haven't left, in the reporter's name, with the reason `pen repaired`. A new note on the same
damage cancels nothing.

## Running it

    stet build
    ADMIN_NAME=admin ADMIN_PASSWORD='admin password' tmp/main

It listens on `HOST` and `PORT` (127.0.0.1:8080), and keeps its data in the folder `DATA` (data).

## A first transfer
This uses bash, curl, jq and GNU date, on a new server.

```bash
call() { curl -s -X "$2" "127.0.0.1:8080$3" ${1:+-H "Authorization: Bearer $1"} ${4:+--json "$4"}; echo; }
day() { date -u -d "+$1 days" +%F; }
hire() {
  member=$(call '' POST /join '{"name":"'$1'","password":"'$1' password"}')
  call $admin PUT /staff/$(jq -r .id <<<$member) "$2" >&2
  jq -r .token <<<$member
}

admin=$(call '' POST /login '{"name":"admin","password":"admin password"}' | jq -r .token)
call $admin PUT /fjords/long-fjord '{"empty_periods":[{"first_day":"'$(day 600)'","last_day":"'$(day 655)'"}]}'
call $admin PUT /sites/hatchery '{"fjord":null,"limit_kg":100000}'
call $admin PUT /sites/north '{"fjord":"long-fjord","limit_kg":3120000}'
call $admin PUT /pens/tank-1 '{"site":"hatchery","limit_kg":30000}'
call $admin PUT /pens/north-1 '{"site":"north","limit_kg":780000}'
hanna=$(hire hanna '{"job":"site_manager","sites":["hatchery"]}')
nils=$(hire nils '{"job":"site_manager","sites":["north"]}')
vera=$(hire vera '{"job":"veterinarian"}')
paul=$(hire paul '{"job":"planner"}')

call $paul PUT /sites/north/growth-tables '{
  "monthly_temperature_c": [6, 5, 5, 6, 8, 11, 13, 14, 13, 11, 9, 7],
  "columns_up_to_c": [6, 10, 16],
  "rows": [
    {"up_to_g": 500,  "feed_percent": [0.8, 1.3, 1.8],  "feed_conversion": 1.0},
    {"up_to_g": 2000, "feed_percent": [0.5, 0.8, 1.1],  "feed_conversion": 1.1},
    {"up_to_g": 9000, "feed_percent": [0.25, 0.4, 0.6], "feed_conversion": 1.25}]}'

batch=$(call $hanna POST /pens/tank-1/batches '{"count":120000,"year_class":2027,"average_g":100}' | jq -r .id)
call $vera PUT /pens/tank-1/clearance '{"arrivals":1,"valid_through":"'$(day 21)'"}'
transfer=/transfers/$(call $hanna POST /transfers '{
  "batch": "'$batch'", "to_pen": "north-1", "move_on": "'$(day 0)'", "count": 100000, "average_g": 100,
  "harvests": [{"on": "'$(day 480)'", "count": 40000}, {"on": "'$(day 540)'", "count": 60000}]}' | jq -r .id)

call $vera GET $transfer/assessment | jq -c '{is_blocked, obstacles, breaches, last_day: .days[-1]}'
for signer in $vera $paul $nils; do call $signer POST $transfer/signatures | jq .status; done
call $hanna POST $transfer/departure '{"count":100000}' | jq .status
call $nils POST $transfer/arrival '{"count":99900,"died":60}' | jq -c '{status, tally}'
call $nils POST $transfer/losses '{"cause":"escaped","count":40,"note":"A hose came off"}' | jq -c '{status, tally}'
```

## Routes
Anyone can open an account, which gives them nothing until the administrator gives them a job.
Everyone with a job can read everything. A field with a `?` may be left out.

| Write | Who | Body |
|-|-|-|
| `POST /join`, `POST /login` | anyone | `name`, `password` |
| `POST /password` | its owner | `password`, `new_password` |
| `POST /logout` | its owner | |
| `PUT`, `DELETE /staff/:id` | administrator | `job` (`site_manager`, `veterinarian` or `planner`), `sites?` |
| `PUT /fjords/:id` | administrator | `empty_periods` |
| `PUT /sites/:id` | administrator | `fjord` (null for a hatchery on land), `limit_kg` |
| `PUT /pens/:id` | administrator | `site`, `limit_kg` |
| `PUT /sites/:id/growth-tables` | planner | as above |
| `PUT`, `DELETE /pens/:id/clearance` | veterinarian | `arrivals` (as the pen showed it when examined), `valid_through` |
| `PUT`, `DELETE /pens/:id/damage` | site's manager | `note` |
| `POST /pens/:id/batches` | site's manager on land, administrator at sea | `count`, `year_class`, `average_g`, `harvests?` |
| `POST /batches/:id/weighings` | site's manager | `average_g` |
| `POST /batches/:id/removals` | site's manager | `cause` (`harvested`, `died`, `escaped` or `missing`), `count` |
| `PUT /batches/:id/harvests` | planner | `harvests` |
| `POST /transfers` | sending manager | `batch`, `to_pen`, `move_on`, `count`, `average_g`, `harvests` |
| `POST /emergency-transfers` | sending manager | the same, with `reason` in place of `move_on` |
| `POST /transfers/:id/signatures` | each signer | |
| `POST /transfers/:id/postponement` | sending manager | `move_on`, `average_g` (on that day), `reason` |
| `POST /transfers/:id/cancellation` | either manager, veterinarian or planner | `reason` |
| `POST /transfers/:id/departure` | sending manager | `count` |
| `POST /transfers/:id/arrival` | receiving manager | `count` (alive), `died?` |
| `POST /transfers/:id/losses` | receiving manager | `cause` (`died`, `escaped` or `missing`), `count`, `note` |
| `POST /transfers/:id/recounts` | sending manager for `sent`, and otherwise receiving | `of` (`sent`, `received`, `died`, `escaped` or `missing`), `count`, `note` |

| `GET` | Gives |
|-|-|
| `/staff`, `/fjords`, `/sites`, `/sites/:id/pens`, `/pens/:id/batches` | Lists |
| `/sites/:id/growth-tables`, `/pens/:id`, `/batches/:id`, `/transfers/:id` | One of each |
| `/sites/:id/outlook?days=` | Where the site's weight is heading (below) |
| `/transfers?status=` | All, or those `proposed`, `approved`, `in_transit`, `discrepancy`, `completed` or `canceled` |
| `/transfers/:id/assessment` | What stands in its way now, and its projection |
| `/batches/:id/records`, `/transfers/:id/records` | Who recorded what, and when |
| `/fjords/:id/conflicts` | Fish that are on course to be there in an empty period |
| `/healthz` | Whether it's up, to anyone |

A recount gives the right total, which may be zero, and adds a record such as `recounted_died`. It's
taken whichever way it moves the discrepancy, and reopens a completed transfer that no longer
balances. One that changes nothing, or leaves more fish lost than sent, gets 409 `does_not_explain`.
A higher `sent` than the source batch can cover adds a `found` record to that batch, and a lower one
takes those fish back by a `found_in_error` record.

A list has `items` and `next`, and takes `from` (the last `next`) and `limit`. An error has `error`
and `message`, and a 409 `blocked` also has `obstacles` and `breaches`. A write that's repeated with
the same `Idempotency-Key` header is done once.

### Postponing
`POST /transfers/:id/postponement` puts off an ordinary transfer that's `proposed` or `approved`.
Any other status gets 409 `wrong_status`, and an emergency gets 409 `is_emergency`. The new day has
to be later than the present one, not in the past, and at most 60 days after the one first proposed.
A proposal's limits on weights and harvest dates apply.

The transfer takes the new day and weight, and each harvest moves by as many days as the move did.
It keeps its status and its signatures, and needs no clearance. But if it's approved, and the new
days or weight have a breach, `weight_below_batch` or `harvested_before_move`, the reply is 409
`blocked` and nothing changes.

Every transfer shows its `postponements`, oldest first. Each has `from` and `to` (the days of the
move), `from_average_g`, `reason`, `by` and `at`.

### Room
`POST /sites/:id/room` says how many of a batch's fish each pen could take. It's for everyone with a
job, and saves nothing. It takes `batch`, `move_on`, `harvests` and `average_g?`, which defaults to
an assessment's `batch_average_g`. Each harvest has `on` and a whole `percent`. The days have to
differ, the percents have to add up to 100, and a proposal's other limits apply.

```bash
call $hanna POST /sites/north/room '{"batch": "'$batch'", "move_on": "'$(day 0)'",
  "harvests": [{"on": "'$(day 480)'", "percent": 40}, {"on": "'$(day 540)'", "percent": 60}]}'
```

The reply has the `average_g` used, and `pens`, in order of id and without the batch's own. Each is
judged alone, and has:
- `pen` and `max_count`: the most that an ordinary proposal could have now with no breach and no
  obstacle but `no_clearance`, or 0. Within the batch's own site, a larger count may pass too.
- `harvests`: the plan for that count. The fish left after each harvest are rounded up, and a harvest
  that gets none is dropped.
- `limited_by`: the obstacles and kinds of breach that one more fish would meet, alphabetically
  and each once.

### Outlook
`GET /sites/:id/outlook?days=` says where a site's weight is heading, for 1 to 1,831 days starting
today, or 730 by default. Fish count as in an assessment, except that approved transfers are taken to
go ahead: from the day of the move, or today if that has passed, their fish count at the destination
and not in their batch. One with `emergency_expired` or `harvest_date_passed` is taken not to go.
- `days` has each day's `on` and `site_kg`.
- `site` is a summary, and `pens` has one for each `pen`, in order of id. A summary has `limit_kg`,
  `peak_kg`, `peak_on` (the earliest such day) and `first_over`, which is null or has `on` and
  `projected_kg`. Weights are compared exactly, and shown rounded up.
- `is_lower_bound` is true if any fish there on those days have no tables or have outgrown them. They
  then count at their last known weight.

## What's proved
These are proved for every route, and most are checked again whenever a change is saved.

Approvals
- An ordinary transfer is approved or sent only if it passes its projection. That means that on
  every day of its fish's planned stay, the pen and the site are within their weight limits, the
  fjord needn't be empty, and the fish meet no other year class. The projection goes by the
  destination's stored limits, periods and tables. It counts every batch there, and every transfer
  that's approved to come or on its way. The site is within its limit both with all of its other
  approved moves between pens made and with none. src/fit.stet has the exact rule.
- An ordinary transfer is approved only if, on every day up to its move, its batch's plan leaves the
  fish that are still to go by it and by approved transfers, as far as the batch has them.
- An ordinary transfer is approved or sent only if its source pen has a valid clearance, and its
  `average_g` is at least 80% of its batch's weight, or 95% for more than three quarters of the
  batch. If it's late, both weights are grown to today.
- An ordinary approval has the signatures of three different people. At the time of approval they're
  a veterinarian, a planner and the receiving site's manager. Nobody signs for someone else.
- An emergency is approved only with a veterinarian's signature, and is approved or sent only while
  its source pen is reported damaged.
- An emergency saves what it overrides, at approval and at departure. What's proved is that it saves
  its assessment, and that a projection names every empty period that it breaks and no other. Their
  order is only tested, and so is naming the other broken rules, with one example of each.
- No emergency is approved or sent after its last day, and none stays open when its pen is repaired.
- A transfer has its batch's year class, its terms only change by a postponement, and no stage is
  skipped. Fish don't leave before the day of the move, and the count at departure is at most what
  was approved.
- Approvals, departures, postponed approvals and revised plans are saved one at a time, so each
  one's projection counts those before it.

Postponements
- A postponement changes only the transfer's days and weight. It keeps its batch, count, pens,
  status and signatures, and each harvest keeps its count and its days from the move.
- An approved transfer is only postponed if its new days and weight pass the projection, the margin
  on weight and the rule on waiting past a harvest.
- Only an ordinary transfer that's proposed or approved is postponed, and only to a later day that
  hasn't passed and is at most 60 days after the first.
- Each postponement is saved with its two days, the earlier weight, and who made it and when. None is
  edited or removed.

After an approval
- Fish arrive as a new batch in the approved pen, with the approved year class, and the weight and
  harvest plan as approved or last postponed. Any extra fish that the plan doesn't cover join its
  last harvest, unless that has passed.
- A batch never changes its pen or its year class. A new weight is dated that day, and has a record.
- If a transfer's count added fish to a harvest plan, and a recount shows that they aren't there,
  they're taken back out of the plan's latest harvests.
- Apart from recounts, only a planner changes a harvest plan, and the new plan harvests every fish.
- A new plan has to pass the same projection as a transfer. Three kinds needn't, and are never
  blocked by it: a batch's first plan, one that harvests every fish today, and one that harvests no
  fish later than before.

Counts
- A batch's count changes only by its own records, and by the fish that transfers send from it or
  receive into it. A transfer's losses match its own records. No record is edited or removed.
- A transfer's fish sent equal those received, plus its losses and its discrepancy. So across the
  company too, the fish in pens, in transit and in open discrepancies change only by what's
  recorded.
- A recount that lowers `sent` first takes back the fish that the transfer's recounts found, and the
  source batch gains only the rest.
- A new batch at sea comes from a transfer, unless the administrator enters it.
- A clearance lapses whenever fish join its pen, and only a veterinarian gives one.

Setting up
- Only the administrator sets jobs, limits and empty periods, and only a planner the growth tables.
  No fjord, site or pen is moved or removed.

Room and outlook (which save nothing, so these are proved of the code that works out their answers)
- Room agrees with an assessment. Unless a pen's `max_count` is 0, that count with the plan given is
  blocked by nothing but a missing clearance. One fish more is blocked by something else, or is over
  the 10 million that a proposal can have.
- So room is never shown for more fish than the batch has, in a damaged pen, or where the fish would
  break a weight limit or an empty period, or meet another year class.
- An outlook lists every pen of the site. For each, and for the site, `first_over` is the first day
  on which the fish that it counts are over the stored limit, and is null only if there's no such
  day. That's so for a lower bound too. Which fish it counts on which days is only tested.

The parts of a projection are proved exact. A day's gain is what the table gives for the fish's
weight and the month's water, and a day's count is what the harvests before it leave. A move
takes no fish from its batch before its day, and no more than it moves. That they come out of the
earliest harvests is compared with a model that follows each fish.

### Where the proofs stop
- They trust the library's store, calendar and sign-in, and that it never gives a batch and a
  transfer the same id. They say nothing about a request that panics, which saves nothing.
- They assume that each saved batch and transfer names its pen's site. Every change is proved to
  keep that true, but data that's already on disk isn't checked for it.
- They're about what's saved. They don't say that it's what the caller sent, or what a reply shows.
- They don't say that a blocked transfer is unsafe, or that the room shown is all there is.
- A site is weighed with all of its approved moves made and with none. If only some are made, it may
  weigh more than either, and a departure that would take it over its limit is then refused.
- A projection starts from the weight in the proposal or its latest postponement, which may be 20%
  under the batch's, or 5% for most of a batch. The batch's is only as good as its last weighing, or
  the transfer that it arrived by, and it isn't grown at a site with no tables.
- A new plan may harvest fish that are approved to move later. The transfer stays approved, and only
  its assessment shows `harvested_before_move`. Approvals from earlier releases may have it too.
- Signatures that were given before a postponement were for the earlier days and weight.
- The proof of `max_count` is for a proposal that has valid dates and isn't saved yet. That the
  route checks the dates, and that the saved proposal gets the same assessment, are only tested.
- If an earlier release saw a pen repaired and damaged anew, that looks like a changed note. An
  emergency from before the repair is then only stopped by its last day.
- Fish that a recount found, or added to a plan, under an earlier release may not be taken back.
- Three different people means three accounts. The administrator decides whose they are.
- A projection holds for the day that it's made. A heavier sample, new tables, a new limit or empty
  period, extra fish, an emergency or a missed harvest can still put a pen over afterward.
  An outlook shows that, but only to someone who asks for it.

## What's only tested
- That a safe transfer or plan is accepted. A transfer's breaches are compared with a plain model of
  a farm, on generated cases, and so is `harvested_before_move`.
- That fish moving within a site aren't counted twice. Each day's `site_kg`, and a transfer's or a
  plan's `site_limit`, are compared with a model that follows each fish, on generated cases.
- That a safe postponement is accepted, even with no clearance, and that it puts no harvest more than
  five years away.
- That two approvals don't share the same fish, and that a damaged pen can't be a destination.
- That a repair cancels nothing else, and gives the reporter's name and its reason. That abandoned
  proposals don't stop an emergency.
- Which recounts are taken, and that each cause of loss then has the right total. Both are compared
  with a plain model, on generated cases.
- That no larger count would pass at another site than the batch's, that a `max_count` of 0 is right,
  and what `limited_by` names. They're compared with trying every count, on generated cases. How
  percents are rounded is tested on generated cases too.
- How an outlook moves approved fish, its peaks and `is_lower_bound`. They're compared with a model
  that follows each fish.
- That room and an outlook come within ten seconds, for 20 pens and 500 batches, or 200 batches and
  300 approved moves.
- Who may read, and who may make the changes that no rule above reserves to someone.
- The figures in an assessment, and the list of conflicts.
- Surviving crashes, full disks and races.
