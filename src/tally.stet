// What became of the fish that were sent on a transfer.
import json { Json }
import server/store
import ./stock { Count, PositiveCount }

// `discrepancy` is the fish that nobody has accounted for. It's negative if more were counted in
// than were counted out.
pub type Tally {
  pub readonly sent: Count,
  pub readonly received: Count,
  pub readonly lost: Count,
  pub readonly discrepancy: Int,
}
  claim @sent == @received + @lost + @discrepancy

pub Tally is Json, Equal, store.Row

pub fn Tally.new(sent: Count, received: Count, lost: Count) -> Tally {
  Tally { sent, received, lost, discrepancy: sent - received - lost }
}

// These return none unless they explain some or all of the discrepancy, and no more than that.

pub fn Tally.with_loss(self, count: PositiveCount) -> Tally? {
  claim (result is not none) == (count <= @discrepancy)
  claim if result is some(new) {
    new.sent == @sent and new.received == @received and new.lost == @lost + count
  }

  if count <= @discrepancy { Tally(@sent, @received, @lost + count) } else { none }
}

pub fn Tally.with_counts(self, sent: Count, received: Count) -> Tally? {
  claim if result is some(new) {
    new.sent == sent
      and new.received == received
      and new.lost == @lost
      and new.discrepancy.abs() < @discrepancy.abs()
  }

  new = Tally(sent, received, @lost)
  is_closer = 0 <= new.discrepancy < @discrepancy or @discrepancy < new.discrepancy <= 0
  if is_closer { new } else { none }
}
