// The history of a batch, and of the fish on a transfer.
import error
import json { Json }
import server/http { Request }
import server/verbs { Verbs }
import ../access { Reader }
import ../state { State, database }
import ../stock { Record, RecordKind }
import ./paging { Page, PageWanted }

pub fn add_routes(edit router: http.Router<Text>) {
  router.read("GET /batches/:id/records", of_batch)
  router.read("GET /transfers/:id/records", of_transfer)
}

data RecordView is Json {
  kind: RecordKind,
  count: Int,
  average_g: Int,
  note: Text?,
  by: Text,
  at: Moment,
}

fn of_batch(_: Reader, request: Request, id: Str, wanted: PageWanted) -> Page<RecordView> {
  database.read(request, state => {
    if not state.batches.has(id) { fail error.not_found() }
    records_of(state, id, wanted)
  })
}

fn of_transfer(_: Reader, request: Request, id: Str, wanted: PageWanted) -> Page<RecordView> {
  database.read(request, state => {
    if not state.transfers.has(id) { fail error.not_found() }
    records_of(state, id, wanted)
  })
}

fn records_of(state: State, subject: Str, wanted: PageWanted) -> Page<RecordView> {
  page = state.records.all().under(subject).page(wanted.from, wanted.limit, (_, record) => {
    Record { kind, count, average_g, note, by, at, replaces: _ } = record
    RecordView { kind, count, average_g, note, by, at }
  })

  Page { items: page.items, next: page.next }
}
