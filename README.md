# Salmon pen transfer approval

An HTTP service that approves moving farmed salmon between pens. It projects the fish's growth at
the destination, day by day until their last harvest, and checks the pen's and the site's weight
limits, the mixing of year classes, and the periods when the whole fjord has to stand empty. A
veterinarian, a planner and the receiving manager sign. Damaged pens have an emergency path.
NOTES.md has the open questions and the finer rules.

## Running it

    stet build
    ADMIN_NAME=admin ADMIN_PASSWORD='admin password' tmp/main

It listens on `HOST` and `PORT` (127.0.0.1:8080), and keeps its data in the folder `DATA` (data).

## A first transfer
This uses bash, curl, jq and GNU date, on a new server.

```bash
call() { curl -s -X "$2" "127.0.0.1:8080$3" ${1:+-H "Authorization: Bearer $1"} ${4:+--json "$4"}; echo; }
day() { date -u -d "+$1 days" +%F; }
hire() {
  member=$(call '' POST /join '{"name":"'$1'","password":"'$1' password"}')
  call $admin PUT /staff/$(jq -r .id <<<$member) "$2" >&2
  jq -r .token <<<$member
}

admin=$(call '' POST /login '{"name":"admin","password":"admin password"}' | jq -r .token)
call $admin PUT /fjords/long-fjord '{"empty_periods":[{"first_day":"'$(day 600)'","last_day":"'$(day 655)'"}]}'
call $admin PUT /sites/hatchery '{"fjord":null,"limit_kg":100000}'
call $admin PUT /sites/north '{"fjord":"long-fjord","limit_kg":3120000}'
call $admin PUT /pens/tank-1 '{"site":"hatchery","limit_kg":30000}'
call $admin PUT /pens/north-1 '{"site":"north","limit_kg":780000}'
hanna=$(hire hanna '{"job":"site_manager","sites":["hatchery"]}')
nils=$(hire nils '{"job":"site_manager","sites":["north"]}')
vera=$(hire vera '{"job":"veterinarian"}')
paul=$(hire paul '{"job":"planner"}')

call $paul PUT /sites/north/growth-tables '{
  "monthly_temperature_c": [6, 5, 5, 6, 8, 11, 13, 14, 13, 11, 9, 7],
  "columns_up_to_c": [6, 10, 16],
  "rows": [
    {"up_to_g": 500,  "feed_percent": [0.8, 1.3, 1.8],  "feed_conversion": 1.0},
    {"up_to_g": 2000, "feed_percent": [0.5, 0.8, 1.1],  "feed_conversion": 1.1},
    {"up_to_g": 9000, "feed_percent": [0.25, 0.4, 0.6], "feed_conversion": 1.25}]}'

batch=$(call $hanna POST /pens/tank-1/batches '{"count":120000,"year_class":2027,"average_g":100}' | jq -r .id)
call $vera PUT /pens/tank-1/clearance '{"arrivals":1,"valid_through":"'$(day 21)'"}'
transfer=/transfers/$(call $hanna POST /transfers '{
  "batch": "'$batch'", "to_pen": "north-1", "move_on": "'$(day 0)'", "count": 100000, "average_g": 100,
  "harvests": [{"on": "'$(day 480)'", "count": 40000}, {"on": "'$(day 540)'", "count": 60000}]}' | jq -r .id)

call $vera GET $transfer/assessment | jq -c '{is_blocked, obstacles, breaches, last_day: .days[-1]}'
for signer in $vera $paul $nils; do call $signer POST $transfer/signatures | jq .status; done
call $hanna POST $transfer/departure '{"count":100000}' | jq .status
call $nils POST $transfer/arrival '{"count":99900,"died":60}' | jq -c '{status, tally}'
call $nils POST $transfer/losses '{"cause":"escaped","count":40,"note":"A hose came off"}' | jq -c '{status, tally}'
```

## Routes
Anyone can open an account, which gives them nothing until the administrator gives them a job.
Everyone with a job can read everything. A field with a `?` may be left out.

| Write | Who | Body |
|-|-|-|
| `POST /join`, `POST /login` | anyone | `name`, `password` |
| `POST /password` | its owner | `password`, `new_password` |
| `POST /logout` | its owner | |
| `PUT`, `DELETE /staff/:id` | administrator | `job` (`site_manager`, `veterinarian` or `planner`), `sites?` |
| `PUT /fjords/:id` | administrator | `empty_periods` |
| `PUT /sites/:id` | administrator | `fjord` (null for a hatchery on land), `limit_kg` |
| `PUT /pens/:id` | administrator | `site`, `limit_kg` |
| `PUT /sites/:id/growth-tables` | planner | as above |
| `PUT`, `DELETE /pens/:id/clearance` | veterinarian | `arrivals` (as the pen showed it when examined), `valid_through` |
| `PUT`, `DELETE /pens/:id/damage` | site's manager | `note` |
| `POST /pens/:id/batches` | site's manager on land, administrator at sea | `count`, `year_class`, `average_g`, `harvests?` |
| `POST /batches/:id/weighings` | site's manager | `average_g` |
| `POST /batches/:id/removals` | site's manager | `cause` (`harvested`, `died`, `escaped` or `missing`), `count` |
| `PUT /batches/:id/harvests` | planner | `harvests` |
| `POST /transfers` | sending manager | `batch`, `to_pen`, `move_on`, `count`, `average_g`, `harvests` |
| `POST /emergency-transfers` | sending manager | the same, with `reason` in place of `move_on` |
| `POST /transfers/:id/signatures` | each signer | |
| `POST /transfers/:id/cancellation` | either manager, veterinarian or planner | `reason` |
| `POST /transfers/:id/departure` | sending manager | `count` |
| `POST /transfers/:id/arrival` | receiving manager | `count` (alive), `died?` |
| `POST /transfers/:id/losses` | receiving manager | `cause` (`died`, `escaped` or `missing`), `count`, `note` |
| `POST /transfers/:id/recounts` | manager at that end | `of` (`sent` or `received`), `count`, `note` |

| `GET` | Gives |
|-|-|
| `/staff`, `/fjords`, `/sites`, `/sites/:id/pens`, `/pens/:id/batches` | Lists |
| `/sites/:id/growth-tables`, `/pens/:id`, `/batches/:id`, `/transfers/:id` | One of each |
| `/transfers?status=` | All, or those `proposed`, `approved`, `in_transit`, `discrepancy`, `completed` or `canceled` |
| `/transfers/:id/assessment` | What stands in its way now, and its projection |
| `/batches/:id/records`, `/transfers/:id/records` | Who recorded what, and when |
| `/fjords/:id/conflicts` | Fish that are on course to be there in an empty period |
| `/healthz` | Whether it's up, to anyone |

A list has `items` and `next`, and takes `from` (the last `next`) and `limit`. An error has `error`
and `message`, and a 409 `blocked` also has `obstacles` and `breaches`. A write that's repeated with
the same `Idempotency-Key` header is done once.

## What's proved
These are proved for every route, and are also checked whenever a change is saved. The proofs trust
the server library's store, and judge each transfer by the data from just before its change.
- An ordinary transfer is approved, and its fish leave, only if on every day of their stay the
  projected pen and site weights are within their limits, the fjord needn't be empty, and they meet
  no other year class. Its source pen has a valid clearance at both times.
- An ordinary approval has the signatures of three different people, who are then a veterinarian, a
  planner and the receiving site's manager. Nobody signs for someone else.
- An emergency is approved only with a veterinarian's signature, and is approved or sent only while
  its source pen is reported damaged.
- A transfer's terms never change, no stage is skipped, and the count at departure is at most what
  was approved.
- Across the company, the fish in pens, in transit and in open discrepancies change only by what's
  recorded, and no record is edited or removed.
- A clearance lapses when a pen gains fish, and only a veterinarian gives one.

It's also proved that a transfer's fish sent equal those received, plus its losses and its
discrepancy, and that the search for a site's fish finds every batch there and every transfer that's
approved to come or on its way.

## What's only tested or checked
- The parts that feed a projection are tested: which row and column of the tables apply, exactly how
  many fish remain after each harvest, looking up a destination's limits, periods and tables, and
  leaving out the moving fish themselves when a site's fish are added up.
- So are these: that a safe transfer is accepted, that two approvals don't share the same fish, that
  fish move between the right batches, revised harvest plans, the list of conflicts, which manager
  may do what, and surviving crashes, full disks and races.
- That only the administrator sets jobs, limits and empty periods, and only a planner the growth
  tables, is checked whenever a change is saved.
