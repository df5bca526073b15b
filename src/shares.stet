// A harvest plan in percents, which can be applied to any number of fish.
import json { Json }
import time { Date }
import ./stock { Count, Harvest, HarvestPlan }

pub type Percent = Int where 1 <= it <= 100

pub data Share { on: Date, percent: Percent }
pub Share is Json

pub type Shares = List<Share>
  where it.size <= 24, "can have at most 24 harvests",
    it.sum(share => Int(share.percent)) == 100, "must add up to 100 percent",
    every i in 0..it.size {
      every j in 0..i { it[i].on != it[j].on }
    }, "must be on different days"

// Returns the plan for that many fish, in date order. The fish that each harvest leaves are rounded
// up, so the last harvest always gets some, and an earlier one is dropped if it gets none.
pub fn plan(shares: Shares, count: Count) -> HarvestPlan {
  claim result.sum(harvest => harvest.count) == count
  claim every harvest in result { shares.any(share => share.on == harvest.on) }
  claim every share in shares { count == 0 or result.any(harvest => share.on <= harvest.on) }

  var harvests = List<Harvest>(), left: Int = count, to_come = 100
  in_order = shares.sorted_by(share => share.on)
  for at, share in in_order {
    invariant to_come == in_order[at..].sum(later => later.percent)
    invariant left == (count * to_come).ceil_div(100)
    invariant harvests.sum(harvest => harvest.count) == count - left
    invariant every harvest in harvests { shares.any(given => given.on == harvest.on) }
    invariant count == 0 or at < in_order.size or harvests.last()?.on == in_order.last()?.on

    to_come -= share.percent
    taken = left - (count * to_come).ceil_div(100)
    if taken > 0 { harvests.push(Harvest { on: share.on, count: taken }) }
    left -= taken
  }

  harvests
}
