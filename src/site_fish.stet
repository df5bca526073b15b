// The fish that are at a site or have been promised a place there, gathered from what's stored.
import time { Date }
import ./fit
import ./projection { Destination }
import ./site_weight { Resident }
import ./state { State }
import ./stay { Leaving, Stay }
import ./transfers { Transfer }

// The batch or the transfer that a resident is.
pub type ResidentId = batch(Text) | transfer(Text)

// Fish that are approved to leave still count, since they may never go.
pub fn stays_at(state: State, site: Str, today: Date) -> Map<ResidentId, Stay> {
  // No fish at the site are overlooked, and nor are any that are approved to come or on their way.
  claim every id: Text {
    if state.batches.row(id) is some(batch) and batch.site == site and batch.fish.count > 0 {
      result.get(:batch(id)) == Stay.of_batch(batch, today)
    }
  }

  claim every id: Text {
    if state.transfers.row(id) is some(transfer)
        and transfer.to_site == site
        and transfer.stage is :approved | :in_transit(_) {
      result.get(:transfer(id)) == transfer.stay(today)
    }
  }

  claim every id: Text {
    if result.has(:transfer(id)) { state.transfers.has(id) }
  }

  var stays = Map<ResidentId, Stay>()
  for row in state.batches.all_with_key(it => it.at_site, site) {
    stays[:batch(row.key())] = Stay.of_batch(row.value(), today)
  }

  for row in state.transfers.all_with_key(it => it.bound_for, site) {
    if row.value().holds_room() { stays[:transfer(row.key())] = row.value().stay(today) }
  }

  stays
}

// All the fish at a site but `own`, which are to leave the batch `source` if they're a transfer.
pub fn residents_at(
  state: State,
  site: Str,
  own: ResidentId,
  source: Text?,
  today: Date,
) -> Map<ResidentId, Resident> {
  claim if state.is_valid() {
    fit.has_all_residents(state, site, own, source, today, result)
  }

  var stays = stays_at(state, site, today)
  _ = stays.swap_remove(own)
  var residents = Map<ResidentId, Resident>()
  for who, its_stay in stays {
    invariant every done: ResidentId {
      if stays.get(done) is some(fish) and not _rest.has(done) {
        residents.get(done) is some(resident)
          and resident.stay == fish
          and fit.has_its_moves(state, site, own, source, today, done, resident)
      }
    }

    residents[who] = match who {
      :batch(id) => Resident {
        stay: its_stay,
        leaving: leaving_from(state, id, own, site, today),
        is_source: source == id,
      }
      :transfer(id) => Resident { stay: its_stay, is_move: is_approved_from(state, id, site) }
    }
  }

  residents
}

// Fish that are on their way have already left their batch, so there's no doubt about that move.
fn is_approved_from(state: State, id: Str, site: Str) -> Bool {
  transfer = state.transfers.get(id) else panic("no transfer is ever removed")
  transfer.stage is :approved and state.batch(transfer.batch).site == site
}

// The fish that approved transfers other than `own` are to take from a batch, to the site `to` or
// else to anywhere.
pub fn leaving_from(
  state: State,
  batch: Str,
  own: ResidentId,
  to: Text?,
  today: Date,
) -> List<Leaving> {
  claim result == fit.leaving_from(state, batch, own, to, today)

  leaving_by(state, batch, today, (id, transfer) => {
    own != :transfer(id) and (to is none or to == transfer.to_site)
  })
}

// The fish that are to leave a batch by those of its approved transfers that are wanted.
pub fn leaving_by(
  state: State,
  batch: Str,
  today: Date,
  is_wanted: fn(Str, Transfer) -> Bool,
) -> List<Leaving> {
  ids = state.transfers.all_with_key(it => it.approved_from, batch).keys()
  proof fit.are_the_approved(state, batch, ids)
  ids.filter_map(id => {
    transfer = try state.transfers.get(id)
    if is_wanted(id, transfer) { transfer.stay(today).as_leaving() } else { none }
  })
}

// The pen as the fish `own` would find it, whatever their count and days. If they're a transfer,
// `source` is the batch that they're to leave.
pub fn destination_of(
  state: State,
  pen_id: Str,
  own: ResidentId,
  source: Text?,
  today: Date,
) -> Destination {
  spec site_id = state.pen(pen_id).site
  claim fit.has_terms_of(state, pen_id, result)
  claim identical(result.residents, residents_at(state, site_id, own, source, today).values())
  claim result.own_leaving == match own {
    :batch(id) => fit.leaving_from(state, id, own, site_id, today)
    :transfer(_) => []
  }

  pen = state.pen(pen_id)
  site = state.site(pen.site)
  Destination {
    pen_limit_kg: pen.limit_kg,
    site_limit_kg: site.limit_kg,
    is_at_sea: site.fjord is not none,
    empty_periods: if site.fjord is some(fjord) { state.fjord(fjord).empty_periods } else { [] },
    tables: state.growth_tables.get(pen.site),
    residents: residents_at(state, pen.site, own, source, today).values(),
    own_leaving: match own {
      :batch(id) => leaving_from(state, id, own, pen.site, today)
      :transfer(_) => []
    },
  }
}
