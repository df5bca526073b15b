// What became of the fish that were sent on a transfer.
import json { Json }
import server/store
import ./stock { Count, PositiveCount }

// `discrepancy` is the fish that nobody has accounted for. It's negative if more were counted in
// than were counted out.
pub type Tally {
  pub readonly sent: Count,
  pub readonly received: Count,
  pub readonly lost: Count,
  pub readonly discrepancy: Int,
}
  claim @sent == @received + @lost + @discrepancy

pub Tally is Json, Equal, store.Row

pub fn Tally.new(sent: Count, received: Count, lost: Count) -> Tally {
  Tally { sent, received, lost, discrepancy: sent - received - lost }
}

// Returns none unless the loss explains some or all of the discrepancy, and no more than that.
pub fn Tally.with_loss(self, count: PositiveCount) -> Tally? {
  claim (result is not none) == (count <= @discrepancy)
  claim if result is some(new) {
    new.sent == @sent and new.received == @received and new.lost == @lost + count
  }

  if count <= @discrepancy { Tally(@sent, @received, @lost + count) } else { none }
}

// A recount may move the discrepancy either way, but it has to change something.
pub fn Tally.with_counts(self, sent: Count, received: Count, lost: Size) -> Tally? {
  claim (result is none) == (lost > sent or (sent, received, lost) == (@sent, @received, @lost))
  claim if result is some(new) {
    new.sent == sent and new.received == received and new.lost == lost
  }

  if lost > sent { return none }
  new = Tally(sent, received, lost)
  if new == self { none } else { new }
}
