// Whatever was entered before, a recount can put it right. This follows any series of recounts and
// losses in a plain model of one transfer's books.
import json
import server/scenarios
import ./company {
  Proposal, approve, clear_pen, count_of, receive, recount, send, stock, with_company,
}

with scenarios

type Figure = sent | received | died | escaped | missing
type Cause = died | escaped | missing
type Few = Int where 0 <= it <= 16
type Entry = recount(Figure, Few) | loss(Cause, Few)

// `figures` are by name.
data Books { figures: Map<Text, Int> }

// The source batch began with 14 fish. What it has now doesn't depend on any earlier miscount.
fn Books.at_source(self) -> Int { max(14 - @figures["sent"], 0) }

fn Books.lost(self) -> Int { @figures["died"] + @figures["escaped"] + @figures["missing"] }
fn Books.discrepancy(self) -> Int { @figures["sent"] - @figures["received"] - @lost() }

// Returns none if the entry has to be refused.
fn Books.after(self, entry: Entry) -> Books? {
  var next = copy self
  match entry {
    :recount(figure, count) => next.figures[figure.name] = count
    :loss(cause, count) => next.figures[cause.name] += count
  }

  if next.figures == @figures or next.lost() > next.figures["sent"] { return none }
  if entry is :loss(_, _) and next.discrepancy() < 0 { return none }
  next
}

test "any recount is taken, unless it changes nothing or loses more fish than were sent" (
  alive: Few,
  died: Few,
  entries: [Entry; 12],
) {
  with_company(farm => {
    source = stock(farm.hanna, "hatchery-1", 14, 100)
    clear_pen(farm, "hatchery-1")
    path = approve(farm, farm.hanna, Proposal { batch: source, count: 12 })
    expect send(farm.hanna, path, 12).status() == 200
    dead = min(died, 12)
    destination = receive(farm.nils, path, alive, dead).text_at("arrival.batch")
    figures: [(Text, Int)] = [
      ("sent", 12),
      ("received", alive),
      ("died", dead),
      ("escaped", 0),
      ("missing", 0),
    ]
    var books = Books { figures: Map.of_pairs(figures) }

    for entry in entries {
      earlier = farm.paul.get("{path}/records")
      reply = match entry {
        :recount(figure, count) =>
          recount(if figure is :sent { farm.hanna } else { farm.nils }, path, figure.name, count)
        :loss(cause, count) => {
          loss = json.object().put("cause", cause.name).put("count", count).put("note", "Seen")
          farm.nils.post("{path}/losses", loss.finish())
        }
      }

      next = books.after(entry)
      refused = if entry is :loss(_, 0) { 400 } else { 409 }
      expect reply.status() == if next is none { refused } else { 200 }
      if next is some(changed) { books = changed }

      transfer = farm.paul.get(path)
      (sent, received) = (books.figures["sent"], books.figures["received"])
      tally = json.object().put("sent", sent).put("received", received).put("lost", books.lost())
      expect transfer.json_at("tally") == tally.put("discrepancy", books.discrepancy()).finish()
      expect (transfer.text_at("status") == "completed") == (books.discrepancy() == 0)
      expect count_of(farm, source) == books.at_source() and count_of(farm, destination) == received
      expect farm.paul.get("/batches/{destination}").int_at("harvests.0.count") == max(received, 12)

      (records, had) = (farm.paul.get("{path}/records"), earlier.int_at("items.size"))
      expect records.int_at("items.size") == if next is none { had } else { had + 1 }
      for at in 0..had {
        expect records.json_at("items.{at}") == earlier.json_at("items.{at}")
      }
    }
  })
}
