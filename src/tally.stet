// What became of the fish that were sent on a transfer.
import json { Json }
import server/store
import ./stock { Count }

// `discrepancy` is the fish that nobody has accounted for. It's negative if more were counted in
// than were counted out.
pub type Tally {
  pub readonly sent: Count,
  pub readonly received: Count,
  pub readonly lost: Count,
  pub readonly discrepancy: Int,
}
  claim @sent == @received + @lost + @discrepancy

pub Tally is Json, Equal, store.Row

pub fn Tally.new(sent: Count, received: Count, lost: Count) -> Tally {
  Tally { sent, received, lost, discrepancy: sent - received - lost }
}
