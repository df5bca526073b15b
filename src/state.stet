// The stored data, and the rules that every change to it has to follow.
import time { Date }
import server/saved_state { Tx }
import server/store
import ./access
import ./batch_rules
import ./farm { Clearance, Fjord, Note, Pen, Site }
import ./fit
import ./growth { Grams, GrowthTables }
import ./ledger
import ./staff { Person }
import ./stock { Batch, Count, Record, RecordKind }
import ./transfer_rules
import ./transfers { Transfer }

pub data PenIndexes { site: store.Index<Text> }

pub PenIndexes is store.Indexes<Text, Pen> {
  fn add_keys(edit self, _id: Text, pen: Pen) { @site.add(pen.site) }
}

// These leave out the batches that have no fish left.
pub data BatchIndexes { in_pen: store.Index<Text>, at_site: store.Index<Text> }

pub BatchIndexes is store.Indexes<Text, Batch> {
  fn add_keys(edit self, _id: Text, batch: Batch) {
    if batch.fish.count > 0 {
      @in_pen.add(batch.pen)
      @at_site.add(batch.site)
    }
  }
}

// `bound_for` has the transfers whose fish may yet come to a site, and `proposed_for` has those of
// them that are ordinary and not yet approved. `approved_from` has the transfers that have been
// promised some of a batch's fish, and `emergencies_from` the emergencies that may yet leave a pen.
pub data TransferIndexes {
  status: store.Index<Text>,
  bound_for: store.Index<Text>,
  proposed_for: store.Index<Text>,
  approved_from: store.Index<Text>,
  emergencies_from: store.Index<Text>,
}

pub TransferIndexes is store.Indexes<Text, Transfer> {
  fn add_keys(edit self, _id: Text, transfer: Transfer) {
    @status.add(transfer.status().name)
    if transfer.is_waiting() or transfer.holds_room() { @bound_for.add(transfer.to_site) }
    if transfer.stage is :proposed and not transfer.is_emergency() {
      @proposed_for.add(transfer.to_site)
    }

    if transfer.stage is :approved { @approved_from.add(transfer.batch) }
    if transfer.is_emergency() and transfer.is_waiting() {
      @emergencies_from.add(transfer.from_pen)
    }
  }
}

pub type State {
  pub staff: store.Table<Text, Person> = store.Table(),  // by account id
  pub fjords: store.Table<Text, Fjord> = store.Table(),
  pub sites: store.Table<Text, Site> = store.Table(),
  pub growth_tables: store.Table<Text, GrowthTables> = store.Table(),  // by site
  pub pens: store.Table<Text, Pen, store.InMemory, PenIndexes> = store.Table(),
  pub batches: store.Table<Text, Batch, store.InMemory, BatchIndexes> = store.Table(),
  // These are by the id of their batch or transfer, and then in order.
  pub records: store.Table<(Text, Text), Record> = store.Table(),
  pub transfers: store.Table<Text, Transfer, store.InMemory, TransferIndexes> = store.Table(),
}

pub State is store.Tables

pub const database = saved_state.Database<State>.new()

// Use these for an id that came from another row.
pub fn State.fjord(self, id: Str) -> Fjord {
  @fjords.get(id) else panic("no fjord is ever removed")
}

pub fn State.site(self, id: Str) -> Site { @sites.get(id) else panic("no site is ever removed") }
pub fn State.pen(self, id: Str) -> Pen { @pens.get(id) else panic("no pen is ever removed") }

pub fn State.batch(self, id: Str) -> Batch {
  @batches.get(id) else panic("no batch is ever removed")
}

// A batch and a transfer keep copies of where they are, which the indexes and the rules go by. This
// says that the copies are right.
pub spec fn State.is_valid(self) -> Bool {
  (every id: Text {
    if @batches.row(id) is some(batch) { @pens.row(batch.pen)?.site == batch.site }
  })
    and every id: Text {
      if @transfers.row(id) is some(transfer) {
        @pens.row(transfer.to_pen)?.site == transfer.to_site
          and @batches.row(transfer.batch) is some(source)
          and source.pen == transfer.from_pen
          and source.fish.year_class == transfer.fish.year_class
      }
    }
}

pub proof fn new_state_is_valid() { claim State {}.is_valid() }

// Call this whenever a pen gains fish.
pub fn State.note_arrival(edit self, pen_id: Str) {
  var pen = @pen(pen_id)
  pen.note_arrival()
  @pens.put(pen_id, pen)
}

pub fn State.add_record(
  edit self,
  edit tx: Tx,
  subject: Str,
  kind: RecordKind,
  count: Count,
  average_g: Grams,
  note: Note? = none,
  replaces: Count = 0,
) {
  record = Record { kind, count, average_g, note, by: tx.user_id, at: tx.now, replaces }
  @records.insert((subject, tx.new_id()), record)
}

pub State is saved_state.Stored {
  keeps_members = true

  // This runs after every change, whichever route made it. If a rule is broken, nothing is saved.
  fn rules(before: State, after: State, edit tx: Tx) {
    // A new table won't compile until it's listed here.
    State {
      staff: _,
      fjords: _,
      sites: _,
      growth_tables: _,
      pens: _,
      batches: _,
      records: _,
      transfers: _,
    } = after

    rules_on_setting_up(before, after, edit tx)
    rules_on_stock(before, after, edit tx)
    rules_on_transfers(before, after, edit tx)
    rules_on_ordinary(before, after, edit tx)
    rules_on_emergencies(before, after, edit tx)
    rules_on_shipping(before, after, edit tx)
    rules_on_postponing(before, after, edit tx)
    rules_on_books(before, after, edit tx)
    rules_on_projected_growth(before, after, edit tx)

    // This is only proved, since testing it would read every row.
    if not tx.skips_proof {
      proved require if before.is_valid() { after.is_valid() }
    }
  }
}

fn rules_on_setting_up(before: State, after: State, edit tx: Tx) {
  State { staff, fjords, sites, growth_tables, pens, .. } = after

  is_admin = tx.role >= access.admin_role
  only_admin_appoints = staff.all_changes(before.staff, (_, _, _) => is_admin)
  kept_only_admin_appoints =
    tx.keeps_rule("only the administrator gives out jobs", only_admin_appoints)
  proved require kept_only_admin_appoints

  only_admin_sets_limits = fjords.all_changes(before.fjords, (_, _, _) => is_admin)
    and sites.all_changes(before.sites, (_, _, _) => is_admin)
    and pens.all_new_values(before.pens, pen => pen.limit_kg, _ => is_admin)
  kept_only_admin_sets_limits =
    tx.keeps_rule("only the administrator sets limits and empty periods", only_admin_sets_limits)
  proved require kept_only_admin_sets_limits

  job = before.staff.get(tx.user_id)?.job
  only_planners = growth_tables.all_changes(before.growth_tables, (_, _, _) => job == :planner)
  kept_only_planners = tx.keeps_rule("only a planner supplies growth tables", only_planners)
  proved require kept_only_planners

  places_stay = fjords.all_changes(before.fjords, (_, _, now) => now is not none)
    and sites.all_changes(before.sites, (_, was, now) => {
      now is some(site) and (was is none or was?.fjord == site.fjord)
    })
    and pens.all_changes(before.pens, (_, was, now) => {
      now is some(pen) and (was is none or was?.site == pen.site)
    })

  kept_places_stay = tx.keeps_rule("no fjord, site or pen is moved or removed", places_stay)
  proved require kept_places_stay
}

fn rules_on_stock(before: State, after: State, edit tx: Tx) {
  State { pens, batches, records, transfers, .. } = after
  job = before.staff.get(tx.user_id)?.job

  batches_stay = batches.all_changes(before.batches, (_, was, now) => {
    batch = now else return false
    earlier = was else return true
    (batch.site, batch.pen, batch.fish.year_class)
      == (earlier.site, earlier.pen, earlier.fish.year_class)
  })

  kept_batches_stay = tx.keeps_rule("a batch keeps its pen and its year class", batches_stay)
  proved require kept_batches_stay

  fish_add_up = batches.total_change(before.batches, batch => batch.fish.count)
      + transfers.total_change(before.transfers, transfer => transfer.fish_between_pens())
    == records.total_change(before.records, record => record.change_in_fish())
  kept_fish_add_up = tx.keeps_rule("no fish appears or vanishes without a record", fish_add_up)
  proved require kept_fish_add_up

  records_stay = records.all_old_rows(before.records, _ => false)
  kept_records_stay = tx.keeps_rule("a record is never edited or removed", records_stay)
  proved require kept_records_stay

  clearances_lapse = batches.all_changes(before.batches, (_, old_batch, new_batch) => {
    batch = new_batch else return true
    had = if old_batch is some(was) and was.pen == batch.pen { was.fish.count } else { 0 }
    batch.fish.count <= had
      or (pens.get(batch.pen) is some(pen) and not has_standing(pen.clearance))
  })

  kept_clearances_lapse = tx.keeps_rule("a clearance lapses when new fish join", clearances_lapse)
  proved require kept_clearances_lapse

  only_vets_clear = pens.all_new_values(
    before.pens,
    pen => pen.clearance,
    clearance => { not has_standing(clearance) or job == :veterinarian },
  )

  kept_only_vets_clear = tx.keeps_rule("only a veterinarian clears a pen", only_vets_clear)
  proved require kept_only_vets_clear
}

fn rules_on_transfers(before: State, after: State, edit tx: Tx) {
  State { transfers, .. } = after

  in_order = transfers.all_changes(before.transfers, (_, was, now) => {
    now is some(transfer) and transfer_rules.goes_in_order(was, transfer)
  })

  kept_in_order = tx.keeps_rule("a transfer keeps its terms and goes in order", in_order)
  proved require kept_in_order

  true_to_life = transfers.all_changes(before.transfers, (_, was, now) => {
    was is not none or transfer_rules.names_its_ends(before, now else return true)
  })

  kept_true_to_life = tx.keeps_rule("a proposal is true to its batch and its pens", true_to_life)
  proved require kept_true_to_life

  own_signatures = transfers.all_changes(before.transfers, (_, was, now) => {
    transfer_rules.is_signed_only_by(tx.user_id, was, now else return true)
  })

  kept_own_signatures = tx.keeps_rule("nobody signs for someone else", own_signatures)
  proved require kept_own_signatures

  fully_signed = transfers.all_changes(before.transfers, (_, was, now) => {
    transfer = now else return true
    not transfer_rules.is_being_approved(was, transfer)
      or transfer_rules.has_its_signers(before, transfer)
  })

  kept_fully_signed = tx.keeps_rule("an approval has the signatures it needs", fully_signed)
  proved require kept_fully_signed
}

fn rules_on_ordinary(before: State, after: State, edit tx: Tx) {
  today = time.date(tx.now)

  is_safe = all_taking_room(before, after, (id, was, transfer) => {
    needs_clearance = transfer_rules.is_going_ahead(was, transfer)
    (not needs_clearance or transfer_rules.is_cleared(before, transfer, today))
      and transfer_rules.fits(before, id, transfer, today)
  })

  kept_is_safe = tx.keeps_rule("an ordinary transfer is cleared and fits", is_safe)
  proved require kept_is_safe

  true_to_weight = all_taking_room(before, after, (_, _, transfer) => {
    transfer_rules.is_true_to_weight(before, transfer, today)
  })

  kept_true_to_weight = tx.keeps_rule("an ordinary transfer is true to weight", true_to_weight)
  proved require kept_true_to_weight

  unharvested = all_taking_room(before, after, (id, _, transfer) => {
    move = transfer.stay(today).as_leaving()
    transfer_rules.outlasts_harvests(before, id, transfer.batch, move, today)
  })

  kept_unharvested = tx.keeps_rule("no fish are harvested before their move", unharvested)
  proved require kept_unharvested
}

// Whether each ordinary transfer that takes room in this change passes. `passes` is given its id,
// what it was and what it is now.
fn all_taking_room(
  before: State,
  after: State,
  passes: fn(Str, Transfer?, Transfer) -> Bool,
) -> Bool {
  after.transfers.all_changes(before.transfers, (id, was, now) => {
    transfer = now else return true
    transfer.emergency is not none
      or not transfer_rules.takes_room(was, transfer)
      or passes(id, was, transfer)
  })
}

// An emergency may go ahead for this many days after the one that it's proposed on. The code that
// this rule checks has a constant of its own.
const term_days = 3

fn rules_on_emergencies(before: State, after: State, edit tx: Tx) {
  State { pens, .. } = after
  today = time.date(tx.now)

  only_if_damaged = all_going_ahead(before, after, (_, emergency) => {
    before.pens.get(emergency.from_pen)?.damage is not none
  })

  kept_only_if_damaged = tx.keeps_rule("an emergency leaves a damaged pen", only_if_damaged)
  proved require kept_only_if_damaged

  // So an emergency is only ever used for the damage that it was proposed for.
  ends_with_damage = pens.all_changes(before.pens, (id, was, now) => {
    (was?.damage is none) == (now?.damage is none) or transfer_rules.has_no_emergency(after, id)
  })

  kept_ends_with_damage = tx.keeps_rule("no emergency outlasts a repair", ends_with_damage)
  proved require kept_ends_with_damage

  is_recent = all_going_ahead(before, after, (_, emergency) => {
    today.day_number() <= time.date(emergency.proposed_at).day_number() + term_days
  })

  kept_is_recent = tx.keeps_rule("no emergency goes ahead after its last day", is_recent)
  proved require kept_is_recent

  on_record = all_going_ahead(before, after, (id, emergency) => {
    transfer_rules.saves_what_it_overrides(before, id, emergency, today)
  })

  kept_on_record = tx.keeps_rule("an emergency saves what it overrides", on_record)
  proved require kept_on_record
}

// Whether each emergency that's approved or sent in this change passes.
fn all_going_ahead(before: State, after: State, passes: fn(Str, Transfer) -> Bool) -> Bool {
  after.transfers.all_changes(before.transfers, (id, was, now) => {
    transfer = now else return true
    transfer.emergency is none
      or not transfer_rules.is_going_ahead(was, transfer)
      or passes(id, transfer)
  })
}

fn rules_on_shipping(before: State, after: State, edit tx: Tx) {
  State { batches, transfers, .. } = after
  today = time.date(tx.now)

  leave_in_time = transfers.all_changes(before.transfers, (_, was, now) => {
    transfer = now else return true
    was?.stage is not some(:approved)
      or transfer.stage is not :in_transit(_)
      or transfer.fish.weighed_on <= today
  })

  kept_leave_in_time = tx.keeps_rule("no fish leave before the day of their move", leave_in_time)
  proved require kept_leave_in_time

  as_approved = transfers.all_changes(before.transfers, (_, was, now) => {
    transfer = now else return true
    :received(delivery) = transfer.stage else return true
    if was?.stage is some(:received(_)) { return true }
    not before.batches.has(delivery.batch)
      and batches.get(delivery.batch) is some(batch)
      and batch_rules.is_as_approved(batch, transfer, delivery.tally.sent, today)
  })

  kept_as_approved = tx.keeps_rule("fish arrive as they were approved", as_approved)
  proved require kept_as_approved
}

fn rules_on_postponing(before: State, after: State, edit tx: Tx) {
  State { transfers, .. } = after

  all_stay = transfers.all_changes(before.transfers, (_, was, now) => {
    transfer_rules.keeps_its_postponements(was else return true, now else return false)
  })

  kept_all_stay = tx.keeps_rule("a postponement is never edited or removed", all_stay)
  proved require kept_all_stay

  on_record = transfers.all_changes(before.transfers, (_, was, now) => {
    (earlier, later) = (was else return true, now else return true)
    not transfer_rules.is_being_postponed(was, later)
      or transfer_rules.records_its_postponement(tx.user_id, tx.now, earlier, later)
  })

  kept_on_record = tx.keeps_rule("a postponement says what happened", on_record)
  proved require kept_on_record

  today = time.date(tx.now)
  in_time = transfers.all_changes(before.transfers, (_, was, now) => {
    (earlier, later) = (was else return true, now else return true)
    not transfer_rules.is_being_postponed(was, later)
      or transfer_rules.may_be_postponed_to(later.fish.weighed_on, earlier, today)
  })

  kept_in_time = tx.keeps_rule("only a waiting transfer is put off, by up to 60 days", in_time)
  proved require kept_in_time
}

fn rules_on_books(before: State, after: State, edit tx: Tx) {
  State { sites, batches, transfers, .. } = after
  is_admin = tx.role >= access.admin_role

  books_add_up = ledger.all_add_up(before, after)
  kept_books_add_up = tx.keeps_rule("each batch's and transfer's books add up", books_add_up)
  proved require kept_books_add_up

  found_go_first = transfers.all_changes(before.transfers, (_, was, now) => {
    ledger.takes_back_found(before, after, was else return true, now else return true)
  })

  kept_found_go_first = tx.keeps_rule("found fish are taken back first", found_go_first)
  proved require kept_found_go_first

  by_transfer = batches.all_changes(before.batches, (id, was, now) => {
    batch = now else return true
    is_on_land = sites.get(batch.site) is some(site) and site.fjord is none
    was is not none
      or is_on_land
      or is_admin
      or ledger.transferred(before, after, id) == batch.fish.count
  })

  kept_by_transfer = tx.keeps_rule("only the administrator stocks a pen at sea", by_transfer)
  proved require kept_by_transfer
}

// An approval rests on a projection, so nothing may quietly change what that went by.
fn rules_on_projected_growth(before: State, after: State, edit tx: Tx) {
  State { batches, records, transfers, .. } = after
  today = time.date(tx.now)
  job = before.staff.get(tx.user_id)?.job

  only_by_sample = batches.all_changes(before.batches, (id, was, now) => {
    is_recorded = records.count_under(id) > before.records.count_under(id)
    batch_rules.keeps_its_weight(
      was?.fish else return true,
      now?.fish else return true,
      today,
      is_recorded,
    )
  })

  kept_only_by_sample = tx.keeps_rule("a weight changes only by a recorded sample", only_by_sample)
  proved require kept_only_by_sample

  // If they stayed in the last harvest, fish from an earlier one could take their place.
  miscounts_leave = transfers.all_changes(before.transfers, (_, was, now) => {
    transfer = was else return true
    :received(earlier) = transfer.stage else return true
    some(:received(later)) = now?.stage else return true
    had = batch_rules.added_to_plans(transfer, earlier)
    has = batch_rules.added_to_plans(transfer, later)
    source_follows = if later.tally.sent == earlier.tally.sent {
      has.source == had.source
    } else {
      plan_follows_recount(before, after, transfer.batch, had.source, has.source, today)
    }

    source_follows
      and if later.tally.received == earlier.tally.received {
        has.destination == had.destination
      } else {
        plan_follows_recount(before, after, earlier.batch, had.destination, has.destination, today)
      }
  })

  kept_miscounts_leave = tx.keeps_rule("fish that never came leave the plan", miscounts_leave)
  proved require kept_miscounts_leave

  planners_replan = batches.all_changes(before.batches, (id, was, now) => {
    job == :planner
      or not batch_rules.is_replanned(was?.fish else return true, now?.fish else return true, today)
      or ledger.is_recounted_down(before, after, id)  // The rule above covers its plan.
  })

  kept_planners_replan = tx.keeps_rule("only a planner revises a harvest plan", planners_replan)
  proved require kept_planners_replan

  // This is only proved, since testing it would repeat the route's projection.
  if not tx.skips_proof {
    proved require every id: Text {
      if before.is_valid()
          and job == :planner
          and before.batches.row(id) is some(was)
          and batches.row(id) is some(now)
          and batch_rules.is_replanned(was.fish, now.fish, today) {
        fit.allows_plan(before, id, now, today)
      }
    }
  }

  // A projection goes by `before`, so two in one change could each count on the same room.
  one_at_a_time = transfers.all_changes(before.transfers, (id, was, now) => {
    not transfer_rules.takes_room(was, now else return true)
      or (transfers.all_changes(before.transfers, (other, _, _) => other == id)
        and batches.all_changes(before.batches, (other, _, _) => other == now?.batch))
  })
    and batches.all_changes(before.batches, (id, was, now) => {
      not batch_rules.is_replanned(was?.fish else return true, now?.fish else return true, today)
        or job != :planner
        or (transfers.all_changes(before.transfers, (_, _, _) => false)
          and batches.all_changes(before.batches, (other, _, _) => other == id))
    })

  kept_one_at_a_time = tx.keeps_rule("room is given out one change at a time", one_at_a_time)
  proved require kept_one_at_a_time
}

fn plan_follows_recount(
  before: State,
  after: State,
  batch: Str,
  had: Int,
  has: Int,
  today: Date,
) -> Bool {
  was = before.batches.get(batch) else return false
  now = after.batches.get(batch) else return false
  batch_rules.follows_recount(was.fish, now.fish, had, has, today)
}

fn has_standing(clearance: Clearance?) -> Bool { clearance is some(given) and not given.has_lapsed }
