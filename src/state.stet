// The stored data. The parts in rules/ say how it may change. They're parts of this module since
// the prover only follows a rule from the routes through its own module's private functions.
part rules/all, rules/setting_up, rules/stock, rules/transfers, rules/ordinary, rules/emergencies
part rules/shipping, rules/postponing, rules/books, rules/projected_growth

import time { Date }
import server/saved_state { Tx }
import server/store
import ./access
import ./assessment
import ./farm { Clearance, Fjord, Note, Pen, Site }
import ./fit { Newcomers }
import ./growth { Grams, GrowthTables }
import ./site_fish
import ./staff { Job, Person }
import ./stay { Leaving, Stay }
import ./stock { Batch, Count, Fish, Record, RecordKind }
import ./transfers { AddedToPlans, Delivery, Postponement, Signature, Transfer }

pub data PenIndexes { site: store.Index<Text> }

pub PenIndexes is store.Indexes<Text, Pen> {
  fn add_keys(edit self, _id: Text, pen: Pen) { @site.add(pen.site) }
}

// These leave out the batches that have no fish left.
pub data BatchIndexes { in_pen: store.Index<Text>, at_site: store.Index<Text> }

pub BatchIndexes is store.Indexes<Text, Batch> {
  fn add_keys(edit self, _id: Text, batch: Batch) {
    if batch.fish.count > 0 {
      @in_pen.add(batch.pen)
      @at_site.add(batch.site)
    }
  }
}

// `bound_for` has the transfers whose fish may yet come to a site, and `proposed_for` has those of
// them that are ordinary and not yet approved. `approved_from` has the transfers that have been
// promised some of a batch's fish, and `emergencies_from` the emergencies that may yet leave a pen.
pub data TransferIndexes {
  status: store.Index<Text>,
  bound_for: store.Index<Text>,
  proposed_for: store.Index<Text>,
  approved_from: store.Index<Text>,
  emergencies_from: store.Index<Text>,
}

pub TransferIndexes is store.Indexes<Text, Transfer> {
  fn add_keys(edit self, _id: Text, transfer: Transfer) {
    @status.add(transfer.status().name)
    if transfer.is_waiting() or transfer.holds_room() { @bound_for.add(transfer.to_site) }
    if transfer.stage is :proposed and not transfer.is_emergency() {
      @proposed_for.add(transfer.to_site)
    }

    if transfer.stage is :approved { @approved_from.add(transfer.batch) }
    if transfer.is_emergency() and transfer.is_waiting() {
      @emergencies_from.add(transfer.from_pen)
    }
  }
}

pub type State {
  pub staff: store.Table<Text, Person> = store.Table(),  // by account id
  pub fjords: store.Table<Text, Fjord> = store.Table(),
  pub sites: store.Table<Text, Site> = store.Table(),
  pub growth_tables: store.Table<Text, GrowthTables> = store.Table(),  // by site
  pub pens: store.Table<Text, Pen, store.InMemory, PenIndexes> = store.Table(),
  pub batches: store.Table<Text, Batch, store.InMemory, BatchIndexes> = store.Table(),
  // These are by the id of their batch or transfer, and then in order.
  pub records: store.Table<(Text, Text), Record> = store.Table(),
  pub transfers: store.Table<Text, Transfer, store.InMemory, TransferIndexes> = store.Table(),
}

pub State is store.Tables

pub const database = saved_state.Database<State>.new()

// Use these for an id that came from another row.
pub fn State.fjord(self, id: Str) -> Fjord {
  @fjords.get(id) else panic("no fjord is ever removed")
}

pub fn State.site(self, id: Str) -> Site { @sites.get(id) else panic("no site is ever removed") }
pub fn State.pen(self, id: Str) -> Pen { @pens.get(id) else panic("no pen is ever removed") }

pub fn State.batch(self, id: Str) -> Batch {
  @batches.get(id) else panic("no batch is ever removed")
}

// A batch and a transfer keep copies of where they are, which the indexes and the rules go by. This
// says that the copies are right.
pub spec fn State.is_valid(self) -> Bool {
  (every id: Text {
    if @batches.row(id) is some(batch) { @pens.row(batch.pen)?.site == batch.site }
  })
    and every id: Text {
      if @transfers.row(id) is some(transfer) {
        @pens.row(transfer.to_pen)?.site == transfer.to_site
          and @batches.row(transfer.batch) is some(source)
          and source.pen == transfer.from_pen
          and source.fish.year_class == transfer.fish.year_class
      }
    }
}

pub proof fn new_state_is_valid() { claim State {}.is_valid() }

// Call this whenever a pen gains fish.
pub fn State.note_arrival(edit self, pen_id: Str) {
  var pen = @pen(pen_id)
  pen.note_arrival()
  @pens.put(pen_id, pen)
}

pub fn State.add_record(
  edit self,
  edit tx: Tx,
  subject: Str,
  kind: RecordKind,
  count: Count,
  average_g: Grams,
  note: Note? = none,
  replaces: Count = 0,
) {
  record = Record { kind, count, average_g, note, by: tx.user_id, at: tx.now, replaces }
  @records.insert((subject, tx.new_id()), record)
}
