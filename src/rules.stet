// The rules that every change to the stored data has to follow, whichever route made it. They don't
// share the routes' helpers, so that a slip in one of those can't excuse itself.
part rules/setting_up, rules/stock, rules/transfers, rules/ordinary, rules/emergencies
part rules/shipping, rules/postponing, rules/books, rules/projected_growth

import time { Date }
import server/saved_state { Tx }
import ./access
import ./batch_rules
import ./farm { Clearance }
import ./fit
import ./ledger
import ./state { State }
import ./transfer_rules
import ./transfers { Transfer }

// The first rule that's broken is the one that the log names.
pub fn keep_all(before: State, after: State, edit tx: Tx) {
  rules_on_setting_up(before, after, edit tx)
  rules_on_stock(before, after, edit tx)
  rules_on_transfers(before, after, edit tx)
  rules_on_ordinary(before, after, edit tx)
  rules_on_emergencies(before, after, edit tx)
  rules_on_shipping(before, after, edit tx)
  rules_on_postponing(before, after, edit tx)
  rules_on_books(before, after, edit tx)
  rules_on_projected_growth(before, after, edit tx)
}
