// The fish that are on course to be in a fjord when it has to stand empty.
import json { Json }
import time { Date }
import ./farm { EmptyPeriod }
import ./projection
import ./site_fish { ResidentId }
import ./state { State }

// Fish that are projected to be in a pen during an empty period. `period` is the first such.
pub data Conflict { fish: ResidentId, pen: Text, period: EmptyPeriod }
pub Conflict is Json

// No ordinary approval causes one of these, but a new period, an emergency or a late harvest can.
pub fn at_site(state: State, site: Str, periods: [EmptyPeriod], today: Date) -> List<Conflict> {
  in_order = periods.sorted_by(period => period.first_day)
  site_fish.stays_at(state, site, today).filter_map((fish, its_stay) => {
    period = try in_order.first_where(period => projection.overlaps(its_stay, period))
    Conflict { fish, pen: its_stay.pen, period }
  })
}
