// These tests break each rule in `State.rules` on purpose. The routes never do, so nothing else
// would notice if a rule were weakened or removed.
import ./access
import ./assessment { Assessment }
import ./farm { Clearance, Damage }
import ./fixtures/basics { date, fast_tables, fish }
import ./growth { FeedRow }
import ./staff { Job }
import ./stock { Harvest }
import ./tally { Tally }
import ./transfers { AddedToPlans, Cancellation, Delivery, Departure, Signature, Signatures, Stage }

// Returns the name of the first rule that the edit breaks, or "" if it's allowed.
fn broken_rule(before: State, user_id: Str, make_edit: fn(edit State)) -> Text {
  role = if user_id == "admin" { access.admin_role } else { 0 }
  var after = copy before, tx = saved_state.fake_tx(user_id, Moment.epoch(), role)
  make_edit(edit after)
  saved_state.run_rules(before, after, edit tx)
  if tx.broken_rule is some(rule) { "{rule.text()}" } else { "" }
}

test "only the administrator gives out jobs" {
  vera = Person { name: "vera", job: :veterinarian }
  expect broken_rule(State {}, "admin", state => state.staff.put("vera", vera)) == ""
  expect broken_rule(State {}, "vera", state => state.staff.put("vera", vera))
    == "only the administrator gives out jobs"
}

test "only the administrator sets limits and empty periods" {
  rule = "only the administrator sets limits and empty periods"
  user = each("admin", "paul")
  expected = if user == "admin" { "" } else { rule }
  (fjord, site) = (Fjord { empty_periods: [] }, Site { fjord: none, limit_kg: 1 })
  pen = Pen { site: "north", limit_kg: 1 }
  expect broken_rule(State {}, user, state => state.fjords.put("long-fjord", fjord)) == expected
  expect broken_rule(State {}, user, state => state.sites.put("north", site)) == expected
  expect broken_rule(State {}, user, state => state.pens.put("north-1", pen)) == expected
}

fn with_staff() -> State {
  var state = State {}
  state.staff.put("vera", Person { name: "vera", job: :veterinarian })
  state.staff.put("paul", Person { name: "paul", job: :planner })
  state.staff.put("nils", Person { name: "nils", job: :site_manager, sites: ["north"] })
  state
}

fn no_growth() -> GrowthTables {
  row = FeedRow { up_to_g: 9000, feed_percent: [0], feed_conversion: 1 }
  GrowthTables { monthly_temperature_c: [8; 12], columns_up_to_c: [20], rows: [row] }
}

test "only a planner supplies growth tables" {
  tables = no_growth()
  expect broken_rule(with_staff(), "paul", state => state.growth_tables.put("north", tables)) == ""
  expect broken_rule(with_staff(), "nils", state => state.growth_tables.put("north", tables))
    == "only a planner supplies growth tables"
}

fn record(kind: RecordKind, count: Count) -> Record {
  Record { kind, count, average_g: 100, by: "nils", at: Moment.epoch() }
}

// The pen north-1 has a batch called "smolt", of 100 fish.
fn with_fish() -> State {
  var state = with_staff()
  state.sites.put("north", Site { fjord: none, limit_kg: 1000 })
  for pen in ["north-1", "north-2"] { state.pens.put(pen, Pen { site: "north", limit_kg: 1000 }) }
  state.batches.put("smolt", Batch { site: "north", pen: "north-1", fish: fish(100, 100, []) })
  state.records.put(("smolt", "1"), record(:stocked, 100))
  state
}

test "no fjord, site or pen is moved or removed" {
  var before = with_fish()
  before.fjords.put("long-fjord", Fjord { empty_periods: [] })
  before.sites.put("south", Site { fjord: "long-fjord", limit_kg: 1000 })
  mistake = each(0..5)
  broken = broken_rule(before, "admin", state => match mistake {
    0 => state.sites.put("south", Site { fjord: none, limit_kg: 1000 })
    1 => state.pens.put("north-2", Pen { site: "south", limit_kg: 1000 })
    2 => state.fjords.remove("long-fjord")
    3 => state.sites.remove("south")
    else => state.pens.remove("north-2")
  })

  expect broken == "no fjord, site or pen is moved or removed"
}

fn State.edit_batch(edit self, id: Str, change: fn(edit Batch)) {
  expect @batches.update(id, batch => change(edit batch))
}

test "a batch keeps its pen and its year class" {
  mistake = each(0..4)
  broken = broken_rule(with_fish(), "nils", state => match mistake {
    0 => state.edit_batch("smolt", batch => { batch.pen = "north-2" })
    1 => state.edit_batch("smolt", batch => { batch.site = "south" })
    2 => state.edit_batch("smolt", batch => { batch.fish.year_class = 2026 })
    else => state.batches.remove("smolt")
  })

  expect broken == "a batch keeps its pen and its year class"
}

fn State.set_count(edit self, count: Count, id: Str = "smolt") {
  expect @batches.update(id, batch => { batch.fish.count = count })
}

test "no fish appears or vanishes without a record" {
  count = each(89, 90, 91)
  broken = broken_rule(with_fish(), "nils", state => {
    state.set_count(count)
    state.records.put(("smolt", "2"), record(:died, 10))
  })

  expect broken == if count == 90 { "" } else { "no fish appears or vanishes without a record" }
}

test "a record is never edited or removed" {
  broken = broken_rule(with_fish(), "nils", state => {
    state.set_count(90)
    state.records.put(("smolt", "1"), record(:stocked, 90))
  })

  expect broken == "a record is never edited or removed"
}

fn State.clear(edit self, pen_id: Str) {
  clearance = Clearance { valid_through: date(0), by: "vera", at: Moment.epoch() }
  expect @pens.update(pen_id, pen => { pen.clearance = clearance })
}

test "a clearance lapses when new fish join" {
  var cleared = with_fish()
  cleared.clear("north-1")
  lapses = each(false, true)
  broken = broken_rule(cleared, "nils", state => {
    state.set_count(101)
    state.records.put(("smolt", "2"), record(:stocked, 1))
    if lapses { state.note_arrival("north-1") }
  })

  expect broken == if lapses { "" } else { "a clearance lapses when new fish join" }
}

test "only a veterinarian clears a pen" {
  expect broken_rule(with_fish(), "vera", state => state.clear("north-1")) == ""
  expect broken_rule(with_fish(), "nils", state => state.clear("north-1"))
    == "only a veterinarian clears a pen"
}

fn signature(by: Str) -> Signature { Signature { by, at: Moment.epoch() } }

// The transfer "move" takes 60 of the smolt to north-2. Everyone has signed it.
fn with_transfer(stage: Stage) -> State {
  var state = with_fish()
  state.clear("north-1")
  state.growth_tables.put("north", no_growth())
  transfer = Transfer {
    batch: "smolt",
    from_site: "north",
    from_pen: "north-1",
    to_site: "north",
    to_pen: "north-2",
    fish: fish(60, 100, [(0, 60)]),
    proposed_by: "nils",
    proposed_at: Moment.epoch(),
    signatures: Signatures {
      veterinarian: signature("vera"),
      planner: signature("paul"),
      receiving_manager: signature("nils"),
    },
    stage,
  }

  state.transfers.put("move", transfer)
  state
}

fn State.edit_move(edit self, change: fn(edit Transfer)) {
  expect @transfers.update("move", transfer => change(edit transfer))
}

fn broken_by_approving(before: State) -> Text {
  broken_rule(before, "nils", state => state.edit_move(move => { move.stage = :approved }))
}

test "a transfer keeps its terms and goes in order" {
  rule = "a transfer keeps its terms and goes in order"
  (proposed, approved) = (with_transfer(:proposed), with_transfer(:approved))
  expect broken_by_approving(proposed) == ""
  expect broken_rule(proposed, "nils", state => state.edit_move(move => { move.fish.count = 1 }))
    == rule
  expect broken_rule(approved, "nils", state => state.edit_move(move => { move.stage = :proposed }))
    == rule
  expect broken_rule(approved, "nils", state => state.transfers.remove("move")) == rule
}

test "a proposal is true to its batch and its pens" {
  before = with_transfer(:proposed)
  var proposal = before.transfers.get("move") else panic("it's there")
  proposal.signatures = Signatures {}
  expect broken_rule(before, "nils", state => state.transfers.put("new", proposal)) == ""
  match each(0..5) {
    0 => proposal.from_pen = "north-2"
    1 => proposal.from_site = "south"
    2 => proposal.to_site = "south"
    3 => proposal.batch = "nothing"
    else => proposal.fish.year_class = 2026
  }

  expect broken_rule(before, "nils", state => state.transfers.put("new", proposal))
    == "a proposal is true to its batch and its pens"
}

test "nobody signs for someone else" {
  job = each(Job.all)
  broken = broken_rule(with_transfer(:proposed), "nils", state => {
    state.edit_move(move => move.signatures.set(job, signature("hanna")))
  })

  expect broken == "nobody signs for someone else"
}

test "an approval has the signatures it needs" {
  var before = with_transfer(:proposed)
  match each(0..4) {
    0 => before.edit_move(move => { move.signatures.planner = none })
    1 => before.edit_move(move => { move.signatures.planner = signature("vera") })
    2 => before.staff.remove("vera")
    else => before.staff.put("nils", Person { name: "nils", job: :site_manager, sites: ["south"] })
  }

  expect broken_by_approving(before) == "an approval has the signatures it needs"
}

test "an ordinary transfer is cleared and fits" {
  var before = with_transfer(:proposed)
  if each(false, true) {
    before.note_arrival("north-1")
  } else {
    before.pens.put("north-2", Pen { site: "north", limit_kg: 5 })
  }

  expect broken_by_approving(before) == "an ordinary transfer is cleared and fits"
}

fn broken_by_sending(before: State, sent: stock.PositiveCount, left: Count) -> Text {
  broken_rule(before, "nils", state => {
    state.set_count(left)
    departure = Departure { count: sent, by: "nils", at: Moment.epoch() }
    state.edit_move(move => { move.stage = :in_transit(departure) })
  })
}

test "only approved fish from a cleared pen are sent, and they leave their batch" {
  var approved = with_transfer(:approved)
  out_of_order = "a transfer keeps its terms and goes in order"
  expect broken_by_sending(approved, 60, 40) == ""
  expect broken_by_sending(approved, 60, 41) == "no fish appears or vanishes without a record"
  expect broken_by_sending(approved, 61, 39) == out_of_order
  expect broken_by_sending(with_transfer(:proposed), 60, 40) == out_of_order
  approved.note_arrival("north-1")
  expect broken_by_sending(approved, 60, 40) == "an ordinary transfer is cleared and fits"
}

test "an ordinary transfer is true to weight, when it's approved and when it's sent" {
  (is_sent, batch_g) = (each(false, true), each(1, 125, 126))
  var before = with_transfer(if is_sent { :approved } else { :proposed })
  before.edit_batch("smolt", batch => { batch.fish.average_g = batch_g })
  broken = if is_sent { broken_by_sending(before, 60, 40) } else { broken_by_approving(before) }
  expect broken == if batch_g <= 125 { "" } else { "an ordinary transfer is true to weight" }
}

test "more than three quarters of a batch has less of a margin, by the count that's sent" {
  (sent, batch_g) = (each(none, some(59), some(60)), each(105, 106))
  var before = with_transfer(if sent is none { :proposed } else { :approved })
  before.set_count(79)
  before.edit_batch("smolt", batch => { batch.fish.average_g = batch_g })
  broken = if sent is some(count) {
    broken_by_sending(before, count, 79 - count)
  } else {
    broken_by_approving(before)
  }

  expect broken
    == if batch_g == 105 or sent == 59 { "" } else { "an ordinary transfer is true to weight" }
}

test "late fish are true to today's weight, by the tables at each end" {
  (days_late, grows_at_north) = (each(2, 3), each(false, true))
  var before = with_transfer(:approved)
  before.growth_tables.put("hatchery", fast_tables())
  if grows_at_north { before.growth_tables.put("north", fast_tables()) }
  before.edit_move(move => { move.fish.weighed_on = date(-days_late) })
  before.edit_batch("smolt", batch => {
    batch.site = "hatchery"
    batch.fish.weighed_on = date(-days_late)
  })

  // The batch weighs 121 g after two days, and 134 g after three.
  expect broken_by_sending(before, 60, 40)
    == if days_late == 2 or grows_at_north { "" } else { "an ordinary transfer is true to weight" }
}

test "an emergency leaves a damaged pen, with a veterinarian's signature" {
  var before = with_transfer(:proposed)
  before.note_arrival("north-1")
  before.edit_move(move => {
    move.emergency = "Torn net"
    move.waived = Assessment { obstacles: [:no_clearance], breaches: [] }
    move.signatures = Signatures { veterinarian: signature("vera") }
  })

  expect broken_by_approving(before) == "an emergency leaves a damaged pen"
  before.set_damage("Torn net")
  expect broken_by_approving(before) == ""
  before.staff.remove("vera")
  expect broken_by_approving(before) == "an approval has the signatures it needs"
}

test "an emergency saves what it overrides, when it's approved and when it's sent" {
  is_sent = each(false, true)
  var before = with_transfer(if is_sent { :approved } else { :proposed })
  before.note_arrival("north-1")
  before.edit_move(move => { move.emergency = "Torn net" })
  before.set_damage("Torn net")
  before.growth_tables.remove("north")

  var waived = Assessment { obstacles: [:no_clearance], breaches: [:no_growth_tables] }
  mistake = each(0..3)
  if mistake == 1 { waived.obstacles.clear() }
  if mistake == 2 { waived.breaches.clear() }
  broken = broken_rule(before, "nils", state => if is_sent {
    state.set_count(40)
    departure = Departure { count: 60, by: "nils", at: Moment.epoch(), waived }
    state.edit_move(move => { move.stage = :in_transit(departure) })
  } else {
    state.edit_move(move => {
      move.waived = waived
      move.stage = :approved
    })
  })

  expect broken == if mistake == 0 { "" } else { "an emergency saves what it overrides" }
}

fn State.set_damage(edit self, note: Note?) {
  damage = note.map(text => Damage { note: text, by: "nils", at: Moment.epoch() })
  expect @pens.update("north-1", pen => { pen.damage = damage })
}

test "no emergency outlasts a repair" {
  var before = with_transfer(each(Stage.proposed, Stage.approved))
  before.edit_move(move => { move.emergency = "Torn net" })
  (was_damaged, is_damaged, cancels) = (each(false, true), each(false, true), each(false, true))
  if was_damaged { before.set_damage("Torn net") }
  broken = broken_rule(before, "nils", state => {
    state.set_damage(if is_damaged { "Storm" } else { none })
    cancellation = Cancellation { reason: "pen repaired", by: "nils", at: Moment.epoch() }
    if cancels {
      state.edit_move(move => { move.stage = :canceled(cancellation) })
    }
  })

  expect broken
    == if cancels or was_damaged == is_damaged { "" } else { "no emergency outlasts a repair" }
}

test "no emergency is approved or sent after its last day" {
  (is_sent, age) = (each(false, true), each(72h, 72h + 1s))
  var before = with_transfer(if is_sent { :approved } else { :proposed })
  before.set_damage("Torn net")
  nothing = Assessment { obstacles: [], breaches: [] }
  before.edit_move(move => {
    move.emergency = "Torn net"
    move.proposed_at = Moment.epoch() - age
    move.waived = nothing
  })

  broken = broken_rule(before, "nils", state => if is_sent {
    state.set_count(40)
    departure = Departure { count: 60, by: "nils", at: Moment.epoch(), waived: nothing }
    state.edit_move(move => { move.stage = :in_transit(departure) })
  } else {
    state.edit_move(move => { move.stage = :approved })
  })

  expect broken == if age == 72h { "" } else { "no emergency goes ahead after its last day" }
}

test "no fish leave before the day of their move" {
  var approved = with_transfer(:approved)
  approved.edit_move(move => {
    move.fish.weighed_on = date(1)
    move.fish.harvests[0].on = date(1)
  })

  expect broken_by_sending(approved, 60, 40) == "no fish leave before the day of their move"
}

fn State.postpone(edit self, day: Int, average_g: Grams = 100, id: Str = "move") {
  expect @transfers.update(id, move => {
    move.postpone(date(day), average_g, "Gale", "nils", Moment.epoch())
  })
}

test "a postponement changes only the days and the weight" {
  (before, mistake) = (with_transfer(each(Stage.proposed, Stage.approved)), each(0..11))
  broken = broken_rule(before, "nils", state => {
    state.postpone(7, average_g: 110)
    state.edit_move(move => match mistake {
      0 => {}
      1 => move.batch = "others"
      2 => move.to_pen = "north-1"
      3 => move.fish.count = 59
      4 => move.fish.year_class = 2026
      5 => move.fish.harvests = []
      6 => move.fish.harvests[0].count = 61
      7 => move.fish.harvests[0].on = date(8)
      8 => move.signatures.planner = none
      9 => move.stage = if move.stage is :approved { :proposed } else { :approved }
      else => move.postponements = []
    })
  })

  expect broken == if mistake == 0 { "" } else { "a transfer keeps its terms and goes in order" }
}

test "a new transfer hasn't been postponed" {
  var before = with_transfer(:proposed)
  before.postpone(7)
  move = before.transfers.get("move") else panic("it's there")
  proposal = Transfer { ..move, signatures: Signatures {} }
  expect broken_rule(before, "nils", state => state.transfers.put("new", proposal))
    == "a transfer keeps its terms and goes in order"
}

test "a postponement is never edited or removed" {
  var before = with_transfer(:approved)
  before.postpone(7)
  expect broken_rule(before, "nils", state => state.edit_move(move => move.postponements.clear()))
    == "a transfer keeps its terms and goes in order"

  is_postponed_again = each(false, true)
  broken = broken_rule(before, "nils", state => {
    if is_postponed_again { state.postpone(14) }
    state.edit_move(move => { move.postponements[0].reason = "No boat" })
  })

  expect broken
    == if is_postponed_again {
      "a postponement is never edited or removed"
    } else {
      "a transfer keeps its terms and goes in order"
    }
}

test "a postponement says what happened" {
  mistake = each(0..6)
  broken = broken_rule(with_transfer(:approved), "nils", state => {
    state.postpone(7, average_g: 110)
    state.edit_move(move => match mistake {
      0 => move.postponements[0].from = date(1)
      1 => move.postponements[0].to = date(6)
      2 => move.postponements[0].from_average_g = 110
      3 => move.postponements[0].by = "paul"
      4 => move.postponements[0].at += 1s
      else => move.postponements.push(move.postponements[0])
    })
  })

  expect broken == "a postponement says what happened"
}

const put_off_in_time = "only a waiting transfer is put off, by up to 60 days"

test "a move is put off to a later day that hasn't passed, within 60 of the first" {
  var before = with_transfer(:approved)
  before.edit_move(move => { move.fish.weighed_on = date(-5) })
  (is_second, day) = (each(false, true), each(-1, 0, 7, 8, 55, 56))
  if is_second { before.postpone(7) }
  earliest = if is_second { 8 } else { 0 }
  expect broken_rule(before, "nils", state => state.postpone(day))
    == if earliest <= day <= 55 { "" } else { put_off_in_time }
}

test "no emergency is postponed, nor a transfer that has left or been canceled" {
  var before = with_transfer(:approved)
  (by, at, kind) = ("nils", Moment.epoch(), each(0..3))
  before.edit_move(move => match kind {
    0 => move.emergency = "Torn net"
    1 => move.stage = :in_transit(Departure { count: 60, by, at })
    else => move.stage = :canceled(Cancellation { reason: "Storm", by, at })
  })

  expect broken_rule(before, "nils", state => state.postpone(7)) == put_off_in_time
}

test "a postponed approval has to fit and be true to weight, but needs no clearance" {
  stage = each(Stage.proposed, Stage.approved)
  var before = with_transfer(stage)
  before.note_arrival("north-1")
  before.pens.put("north-2", Pen { site: "north", limit_kg: 6 })
  (average_g, rule) = each(
    (79, "an ordinary transfer is true to weight"),
    (80, ""),
    (100, ""),
    (101, "an ordinary transfer is cleared and fits"),
  )

  expect broken_rule(before, "nils", state => state.postpone(7, average_g))
    == if stage is :approved { rule } else { "" }
}

test "no fish are harvested before their move, when it's approved or postponed" {
  // The harvest on day 3 leaves 70 fish, and the move takes 60.
  var before = with_transfer(:approved)
  before.edit_batch("smolt", batch => {
    batch.fish.harvests = [Harvest { on: date(3), count: 30 }]
  })

  (move_day, other_day, other_count) = (each(3, 4), each(3, 4), each(10, 11))
  var other = before.transfers.get("move") else panic("it's there")
  other.fish.count = other_count
  before.transfers.put("other", other)
  before.postpone(other_day, id: "other")

  broken = if each(false, true) {
    broken_rule(before, "nils", state => state.postpone(move_day))
  } else {
    before.postpone(move_day)
    before.edit_move(move => { move.stage = :proposed })
    broken_by_approving(before)
  }

  is_short = (move_day, other_day, other_count) == (4, 4, 11)
  expect broken == if is_short { "no fish are harvested before their move" } else { "" }
}

// All 60 fish are on their way, to be harvested on days 20 and 10.
fn with_fish_in_transit() -> State {
  var state = with_transfer(:in_transit(Departure { count: 60, by: "nils", at: Moment.epoch() }))
  state.set_count(40)
  state.edit_move(move => {
    move.fish.harvests = [Harvest { on: date(20), count: 35 }, Harvest { on: date(10), count: 25 }]
  })

  state
}

// The fish become the batch "arrived".
fn State.receive(edit self, count: Count) {
  move = @transfers.get("move") else panic("it's there")
  :in_transit(departure) = move.stage else panic("it's on its way")
  var batch = Batch { site: "north", pen: "north-2", fish: move.fish }
  batch.fish.recount(count, date(0))
  @batches.put("arrived", batch)
  tally = Tally(departure.count, count, 0)
  delivery = Delivery { departure, batch: "arrived", tally, by: "nils", at: Moment.epoch() }
  @transfers.put("move", Transfer { ..move, stage: :received(delivery) })
}

test "fish arrive as they were approved" {
  (before, count) = (with_fish_in_transit(), each(50, 60, 70))
  expect broken_rule(before, "nils", state => state.receive(count)) == ""

  mistake = each(0..9)
  broken = broken_rule(before, "nils", state => {
    state.receive(count)
    state.note_arrival("north-1")
    state.edit_batch("arrived", batch => match mistake {
      0 => batch.pen = "north-1"
      1 => batch.site = "south"
      2 => batch.fish.year_class = 2026
      3 => batch.fish.average_g = 99
      4 => batch.fish.weighed_on = date(1)
      5 => batch.fish.harvests = []
      6 => batch.fish.harvests[0].on = date(21)
      7 => batch.fish.harvests[0].count += 1
      else => batch.fish.harvests[1].count += 1
    })
  })

  expect broken == "fish arrive as they were approved"
}

test "a weight changes only by a recorded sample" {
  (is_recorded, day) = (each(false, true), each(0, 1))
  broken = broken_rule(with_fish(), "nils", state => {
    state.edit_batch("smolt", batch => {
      batch.fish.average_g = 90
      batch.fish.weighed_on = date(day)
    })

    if is_recorded { state.records.put(("smolt", "2"), record(:weighed, 100)) }
  })

  expect broken
    == if is_recorded and day == 0 { "" } else { "a weight changes only by a recorded sample" }
}

test "only a planner revises a harvest plan" {
  var before = with_fish_in_transit()
  before.receive(60)
  (user, change) = (each("paul", "nils"), each(0..4))
  broken = broken_rule(before, user, state => {
    state.edit_batch("arrived", batch => match change {
      0 => batch.fish.harvests = []
      1 => batch.fish.harvests[1].on = date(11)
      2 => batch.fish.harvests[0].count += 1
      else => batch.fish.harvests.push(Harvest { on: date(30), count: 1 })
    })
  })

  expect broken == if user == "paul" { "" } else { "only a planner revises a harvest plan" }
}

// The batch "smolt" has 40 fish, "arrived" has 50, and the transfer between them is 10 short.
fn with_shortfall() -> State {
  var state = with_fish_in_transit()
  state.receive(50)
  state.note_arrival("north-1")
  state
}

fn State.set_tally(edit self, sent: Count, received: Count, lost: Count) {
  @edit_move(move => {
    if edit move.stage is :received(delivery) { delivery.tally = Tally(sent, received, lost) }
  })
}

test "fish that never came leave the plan" {
  var before = with_fish_in_transit()
  before.receive(70)
  (last, first) = (each(41..=45), each(22, 25))
  broken = broken_rule(before, "nils", state => {
    state.set_tally(60, 67, 0)
    state.edit_batch("arrived", batch => {
      batch.fish.count = 67
      batch.fish.harvests[0].count = last
      batch.fish.harvests[1].count = first
    })
  })

  expect broken
    == if (last, first) == (42, 25) { "" } else { "fish that never came leave the plan" }
}

fn State.set_added(edit self, source: Size, destination: Size) {
  @edit_move(move => {
    if edit move.stage is :received(delivery) {
      delivery.added_to_plans = AddedToPlans { source, destination }
    }
  })
}

fn State.plan_smolt(edit self, count: stock.PositiveCount) {
  @edit_batch("smolt", batch => { batch.fish.harvests = [Harvest { on: date(30), count }] })
}

test "a recount keeps count of the fish that it adds to a plan, or takes back" {
  var before = with_shortfall()
  before.plan_smolt(40)
  before.set_added(5, 0)
  (sent, right_plan, right_added) = each((57, 43, 8), (63, 37, 2), (68, 35, 0))
  mistake = each(0..4)
  broken = broken_rule(before, "nils", state => {
    state.set_tally(sent, 50, 0)
    state.set_count(100 - sent)
    state.plan_smolt(if mistake == 1 { 40 } else { right_plan })
    state.set_added(if mistake == 2 { 5 } else { right_added }, if mistake == 3 { 1 } else { 0 })
  })

  expect broken == if mistake == 0 { "" } else { "fish that never came leave the plan" }
}

test "fish that die don't leave the last harvest" {
  var before = with_fish_in_transit()
  before.receive(70)
  broken = broken_rule(before, "nils", state => {
    state.records.put(("arrived", "2"), record(:died, 3))
    state.edit_batch("arrived", batch => {
      batch.fish.count = 67
      batch.fish.harvests[0].count = 42
    })
  })

  expect broken == "only a planner revises a harvest plan"
}

// The company's total is right in every case of the next three tests.
fn unless_right(is_right: Bool) -> Str {
  if is_right { "" } else { "each batch's and transfer's books add up" }
}

test "fish don't go from one pen to another without a transfer" {
  broken = broken_rule(with_shortfall(), "nils", state => {
    state.set_count(39)
    state.set_count(51, "arrived")
  })

  expect broken == unless_right(false)
}

test "a transfer's counts are what its own batches lost and gained" {
  before = with_shortfall()
  (is_source, is_of_sent) = (each(false, true), each(false, true))
  recounted = broken_rule(before, "nils", state => {
    if is_of_sent { state.set_tally(59, 50, 0) } else { state.set_tally(60, 51, 0) }
    if is_source { state.set_count(41) } else { state.set_count(51, "arrived") }
  })

  expect recounted == unless_right(is_source == is_of_sent)

  expect broken_rule(before, "nils", state => state.set_tally(59, 49, 0)) == unless_right(false)

  overstated = broken_rule(with_fish_in_transit(), "nils", state => {
    state.receive(50)
    state.set_tally(60, 60, 0)
    state.set_count(50)
    state.note_arrival("north-1")
  })

  expect overstated == unless_right(false)
}

test "a loss is recorded for the batch or the transfer that had it" {
  subjects = ["smolt", "arrived", "move"]
  (loser, subject) = (subjects[each(0..3)], subjects[each(0..3)])
  broken = broken_rule(with_shortfall(), "nils", state => {
    match loser {
      "smolt" => state.set_count(39)
      "arrived" => state.set_count(49, "arrived")
      else => state.set_tally(60, 50, 1)
    }

    state.records.put((subject, "2"), record(:died, 1))
  })

  expect broken == unless_right(loser == subject)
}

fn State.set_found(edit self, found: Size) {
  @edit_move(move => {
    if edit move.stage is :received(delivery) { delivery.found = found }
  })
}

test "found fish are taken back first" {
  var before = with_shortfall()
  before.set_found(4)
  (sent, count, found, is_right) = each(
    (57, 40, 1, true),
    (57, 43, 4, false),
    (57, 40, 4, false),
    (54, 42, 0, true),
    (54, 43, 1, false),
    (54, 40, 0, false),
    (105, 0, 9, true),
    (105, 0, 4, false),
    (60, 40, 0, false),
  )

  broken = broken_rule(before, "nils", state => {
    state.set_tally(sent, 50, 0)
    state.set_count(count)
    state.set_found(found)
    recorded = count + sent - 100
    kind: RecordKind = if recorded > 0 { :found } else { :found_in_error }
    state.records.put(("smolt", "2"), record(kind, recorded.abs()))
  })

  expect broken == if is_right { "" } else { "found fish are taken back first" }
}

test "no fish have been found when a transfer arrives" {
  broken = broken_rule(with_fish_in_transit(), "nils", state => {
    state.receive(60)
    state.set_found(1)
  })

  expect broken == "a transfer keeps its terms and goes in order"
}

test "only the administrator stocks a pen at sea" {
  var before = with_fish()
  (user, is_at_sea) = (each("admin", "nils"), each(false, true))
  if is_at_sea {
    before.sites.put("north", Site { fjord: "long-fjord", limit_kg: 1000 })
  }

  broken = broken_rule(before, user, state => {
    state.batches.put("new", Batch { site: "north", pen: "north-2", fish: fish(5, 100, []) })
    state.records.put(("new", "1"), record(:stocked, 5))
  })

  expect broken
    == if is_at_sea and user == "nils" { "only the administrator stocks a pen at sea" } else { "" }
}

test "room is given out one change at a time" {
  rule = "room is given out one change at a time"
  var proposed = with_transfer(:proposed)
  twin = proposed.transfers.get("move") else panic("it's there")
  proposed.transfers.put("twin", twin)
  both_approved = broken_rule(proposed, "nils", state => {
    for id in ["move", "twin"] {
      state.transfers.put(id, Transfer { ..twin, stage: :approved })
    }
  })

  expect both_approved == rule

  var approved = with_transfer(:approved)
  approved.transfers.put("twin", Transfer { ..twin, stage: :approved })
  both_postponed = broken_rule(approved, "nils", state => {
    for id in ["move", "twin"] { state.postpone(7, id: id) }
  })

  expect both_postponed == rule

  both_replanned = broken_rule(with_shortfall(), "paul", state => {
    for id in ["smolt", "arrived"] {
      state.edit_batch(id, batch => { batch.fish.harvests = [Harvest { on: date(30), count: 50 }] })
    }
  })

  expect both_replanned == rule
}
