// Each batch's and each transfer's own books. The company's total alone would let fish go from one
// pen to another with no transfer.
part of state

fn rules_on_books(before: State, after: State, edit tx: Tx) {
  State { sites, batches, transfers, .. } = after
  is_admin = tx.role >= access.admin_role

  books_add_up = all_add_up(before, after)
  kept_books_add_up = tx.keeps_rule("each batch's and transfer's books add up", books_add_up)
  proved require kept_books_add_up

  found_go_first = transfers.all_changes(before.transfers, (_, was, now) => {
    takes_back_found(before, after, was else return true, now else return true)
  })

  kept_found_go_first = tx.keeps_rule("found fish are taken back first", found_go_first)
  proved require kept_found_go_first

  by_transfer = batches.all_changes(before.batches, (id, was, now) => {
    batch = now else return true
    is_on_land = sites.get(batch.site) is some(site) and site.fjord is none
    was is not none or is_on_land or is_admin or transferred(before, after, id) == batch.fish.count
  })

  kept_by_transfer = tx.keeps_rule("only the administrator stocks a pen at sea", by_transfer)
  proved require kept_by_transfer
}

// Whether the books of every batch and transfer that a change touches still add up.
fn all_add_up(before: State, after: State) -> Bool {
  after.batches.all_changes(before.batches, (id, _, _) => adds_up(before, after, id))
    and after.records.all_changes(before.records, ((id, _), _, _) => adds_up(before, after, id))
    and after.transfers.all_changes(before.transfers, (id, was, now) => {
      transfer = now else return true

      // A repair may cancel hundreds of these at once, and they have nothing in the books.
      if not has_left(was) and not has_left(now) { return true }
      adds_up(before, after, id)
        and adds_up(before, after, transfer.batch)
        and (transfer.stage is not :received(delivery) or adds_up(before, after, delivery.batch))
    })
}

fn has_left(transfer: Transfer?) -> Bool { transfer?.stage is some(:in_transit(_) | :received(_)) }

// `id` is a batch's or a transfer's. A batch changes by its own records, and by what transfers take
// from it or bring to it. A transfer's losses change by its own records.
fn adds_up(before: State, after: State, id: Str) -> Bool {
  gained = count_in(after, id) - count_in(before, id)
  lost = lost_on(after, id) - lost_on(before, id)
  recorded(before, after, id) == i128(gained - lost) - transferred(before, after, id)
}

fn count_in(state: State, id: Str) -> Int { state.batches.get(id)?.fish.count else 0 }

fn lost_on(state: State, id: Str) -> Int {
  if state.transfers.get(id)?.stage is some(:received(delivery)) { delivery.tally.lost } else { 0 }
}

// How many fish a change's transfers bring to a batch, less those that they take from it.
fn transferred(before: State, after: State, batch: Str) -> i128 {
  after.transfers.total_change(before.transfers, transfer => {
    received_by(batch, transfer) - sent_from(batch, transfer)
  })
}

// Whether a change has a recount which shows that fewer fish came to the batch, or more left it.
fn is_recounted_down(before: State, after: State, batch: Str) -> Bool {
  not after.transfers.all_changes(before.transfers, (_, was, now) => {
    (earlier, later) = (was else return true, now else return true)
    earlier.stage is not :received(_)
      or (received_by(batch, later) >= received_by(batch, earlier)
        and sent_from(batch, later) <= sent_from(batch, earlier))
  })
}

// Whether a recount keeps count of the fish that it finds at the source. If it lowers `sent`, those
// have to be taken back before the batch gains any.
fn takes_back_found(before: State, after: State, was: Transfer, now: Transfer) -> Bool {
  :received(earlier) = was.stage else return true
  :received(later) = now.stage else return true
  (more_sent, more_found) = (later.tally.sent - earlier.tally.sent, later.found - earlier.found)
  if more_sent == 0 { return more_found == 0 }

  gained = count_in(after, was.batch) - count_in(before, was.batch)
  more_found == more_sent + gained
    and (more_sent > 0 or gained == max(-more_sent - earlier.found, 0))
}

fn received_by(batch: Str, transfer: Transfer) -> Int {
  :received(delivery) = transfer.stage else return 0
  if delivery.batch == batch { delivery.tally.received } else { 0 }
}

fn sent_from(batch: Str, transfer: Transfer) -> Int {
  if transfer.batch != batch { return 0 }
  match transfer.stage {
    :in_transit(departure) => departure.count
    :received(delivery) => delivery.tally.sent
    :proposed | :approved | :canceled(_) => 0
  }
}

// How many fish a change's records add under that id. `total_change` can't see a record's key, so
// this is none, and the change is refused, if it records fish under another id as well.
fn recorded(before: State, after: State, id: Str) -> i128? {
  if records_fish_only(before, after, subject => subject != id) { return 0 }
  if not records_fish_only(before, after, subject => subject == id) { return none }
  after.records.total_change(before.records, record => record.change_in_fish())
}

fn records_fish_only(before: State, after: State, is_allowed: fn(Str) -> Bool) -> Bool {
  after.records.all_changes(before.records, ((subject, _), _, now) => {
    is_allowed(subject) or now?.change_in_fish() == 0
  })
}
