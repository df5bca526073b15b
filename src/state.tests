// Helpers for the tests in rules/, which break each of the store's rules on purpose. The routes
// never do, so nothing else would notice if a rule were weakened or removed.
import ./fixtures/basics { date, fish }
import ./growth { FeedRow }
import ./stock { Harvest, PositiveCount }
import ./tally { Tally }
import ./transfers { Departure, Signatures, Stage }

// ## Trying a change

// Returns the name of the first rule that the edit breaks, or "" if it's allowed.
fn broken_rule(before: State, user_id: Str, make_edit: fn(edit State)) -> Text {
  role = if user_id == "admin" { access.admin_role } else { 0 }
  var after = copy before, tx = saved_state.fake_tx(user_id, Moment.epoch(), role)
  make_edit(edit after)
  saved_state.run_rules(before, after, edit tx)
  if tx.broken_rule is some(rule) { "{rule.text()}" } else { "" }
}

fn broken_by_approving(before: State) -> Text {
  broken_rule(before, "nils", state => state.edit_move(move => { move.stage = :approved }))
}

fn broken_by_sending(before: State, sent: PositiveCount, left: Count) -> Text {
  broken_rule(before, "nils", state => {
    state.set_count(left)
    departure = Departure { count: sent, by: "nils", at: Moment.epoch() }
    state.edit_move(move => { move.stage = :in_transit(departure) })
  })
}

// ## States to start from, each built on the one before

fn with_staff() -> State {
  var state = State {}
  state.staff.put("vera", Person { name: "vera", job: :veterinarian })
  state.staff.put("paul", Person { name: "paul", job: :planner })
  state.staff.put("nils", Person { name: "nils", job: :site_manager, sites: ["north"] })
  state
}

// The pen north-1 has a batch called "smolt", of 100 fish.
fn with_fish() -> State {
  var state = with_staff()
  state.sites.put("north", Site { fjord: none, limit_kg: 1000 })
  for pen in ["north-1", "north-2"] { state.pens.put(pen, Pen { site: "north", limit_kg: 1000 }) }
  state.batches.put("smolt", Batch { site: "north", pen: "north-1", fish: fish(100, 100, []) })
  state.records.put(("smolt", "1"), record(:stocked, 100))
  state
}

// The transfer "move" takes 60 of the smolt to north-2. Everyone has signed it.
fn with_transfer(stage: Stage) -> State {
  var state = with_fish()
  state.clear("north-1")
  state.growth_tables.put("north", no_growth())
  transfer = Transfer {
    batch: "smolt",
    from_site: "north",
    from_pen: "north-1",
    to_site: "north",
    to_pen: "north-2",
    fish: fish(60, 100, [(0, 60)]),
    proposed_by: "nils",
    proposed_at: Moment.epoch(),
    signatures: Signatures {
      veterinarian: signature("vera"),
      planner: signature("paul"),
      receiving_manager: signature("nils"),
    },
    stage,
  }

  state.transfers.put("move", transfer)
  state
}

// All 60 fish are on their way, to be harvested on days 20 and 10.
fn with_fish_in_transit() -> State {
  var state = with_transfer(:in_transit(Departure { count: 60, by: "nils", at: Moment.epoch() }))
  state.set_count(40)
  state.edit_move(move => {
    move.fish.harvests = [Harvest { on: date(20), count: 35 }, Harvest { on: date(10), count: 25 }]
  })

  state
}

// The batch "smolt" has 40 fish, "arrived" has 50, and the transfer between them is 10 short.
fn with_shortfall() -> State {
  var state = with_fish_in_transit()
  state.receive(50)
  state.note_arrival("north-1")
  state
}

// ## Rows

fn no_growth() -> GrowthTables {
  row = FeedRow { up_to_g: 9000, feed_percent: [0], feed_conversion: 1 }
  GrowthTables { monthly_temperature_c: [8; 12], columns_up_to_c: [20], rows: [row] }
}

fn record(kind: RecordKind, count: Count) -> Record {
  Record { kind, count, average_g: 100, by: "nils", at: Moment.epoch() }
}

fn signature(by: Str) -> Signature { Signature { by, at: Moment.epoch() } }

// ## Edits

fn State.edit_batch(edit self, id: Str, change: fn(edit Batch)) {
  expect @batches.update(id, batch => change(edit batch))
}

fn State.set_count(edit self, count: Count, id: Str = "smolt") {
  expect @batches.update(id, batch => { batch.fish.count = count })
}

fn State.clear(edit self, pen_id: Str) {
  clearance = Clearance { valid_through: date(0), by: "vera", at: Moment.epoch() }
  expect @pens.update(pen_id, pen => { pen.clearance = clearance })
}

fn State.edit_move(edit self, change: fn(edit Transfer)) {
  expect @transfers.update("move", transfer => change(edit transfer))
}

fn State.postpone(edit self, day: Int, average_g: Grams = 100, id: Str = "move") {
  expect @transfers.update(id, move => {
    move.postpone(date(day), average_g, "Gale", "nils", Moment.epoch())
  })
}

// The fish become the batch "arrived".
fn State.receive(edit self, count: Count) {
  move = @transfers.get("move") else panic("it's there")
  :in_transit(departure) = move.stage else panic("it's on its way")
  var batch = Batch { site: "north", pen: "north-2", fish: move.fish }
  batch.fish.recount(count, date(0))
  @batches.put("arrived", batch)
  tally = Tally(departure.count, count, 0)
  delivery = Delivery { departure, batch: "arrived", tally, by: "nils", at: Moment.epoch() }
  @transfers.put("move", Transfer { ..move, stage: :received(delivery) })
}

fn State.set_tally(edit self, sent: Count, received: Count, lost: Count) {
  @edit_move(move => {
    if edit move.stage is :received(delivery) { delivery.tally = Tally(sent, received, lost) }
  })
}

fn State.set_found(edit self, found: Size) {
  @edit_move(move => {
    if edit move.stage is :received(delivery) { delivery.found = found }
  })
}
