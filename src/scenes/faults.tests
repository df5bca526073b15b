import tasks
import server/scenarios { Reply }
import ./company {
  Company, Proposal, approve, cleared_smolt, count_of, receive, send, with_company,
}

with scenarios

// Sends one transfer's fish and receives another's, at the same time.
fn ship(farm: Company, leaving: Str, arriving: Str) -> List<Reply> {
  tasks.map_index(2, i => if i == 0 {
    send(farm.hanna.with_header("idempotency-key", "send"), leaving, 1000)
  } else {
    receive(farm.nils.with_header("idempotency-key", "receive"), arriving, 990, died: 10)
  })
}

// This runs many times, each with a different fault: a crash, a power loss, a full disk or a failed
// sync, at each write in turn.
test "whatever fails, an acknowledged move is kept and a retry doesn't move fish twice" {
  with_company(farm => {
    smolt = Proposal { ..cleared_smolt(farm), count: 1000 }
    (leaving, arriving) = (approve(farm, farm.hanna, smolt), approve(farm, farm.hanna, smolt))
    expect send(farm.hanna, arriving, 1000).status() == 200

    replies = simulate(() => ship(farm, leaving, arriving))
    if replies[0].end is :status(200) { expect count_of(farm, smolt.batch) == 48_000 }
    if replies[1].end is :status(200) {
      expect farm.vera.get(arriving).text_at("status") == "completed"
    }

    expect ship(farm, leaving, arriving).all(reply => reply.status() == 200)
    expect count_of(farm, smolt.batch) == 48_000
    in_pen = farm.vera.get("/pens/north-1/batches")
    expect in_pen.int_at("items.size") == 1 and in_pen.int_at("items.0.count") == 990
    expect farm.vera.get("{arriving}/records").int_at("items.size") == 1
  })
}
