// How fast salmon grow at a site, by its temperature and feeding tables. All of the arithmetic is
// in whole numbers, so a projection is the same wherever and whenever it's worked out.
import json { Json }
import time { Date, DayNumber }

// One fish's weight, as people give it.
pub type Grams = Int where 1 <= it <= 50_000

// One fish's weight in a projection. It leaves room for a day's growth past the heaviest row.
pub type Milligrams = Int where 1 <= it <= 100_000_000

pub type Tenths = Decimal(1)
pub type Hundredths = Decimal(2)
pub type Celsius = Tenths where -5 <= it <= 40
pub type FeedPercent = Hundredths where 0 <= it <= 20
pub type FeedConversion = Hundredths where 0.5 <= it <= 5

// A row applies to fish that weigh up to `up_to_g`, and more than the row before. For each column
// it has a day's feed, as a percentage of body weight. `feed_conversion` is the kilograms of feed
// that make one kilogram of fish.
pub data FeedRow {
  up_to_g: Grams,
  feed_percent: List<FeedPercent>,
  feed_conversion: FeedConversion,
}

// A column applies to water up to its temperature, and warmer than the column before.
pub data GrowthTables {
  monthly_temperature_c: [Celsius; 12],
  columns_up_to_c: List<Celsius>,
  rows: List<FeedRow>,
}
  where 1 <= columns_up_to_c.size <= 50 and 1 <= rows.size <= 100,
    "must have 1 to 50 columns and 1 to 100 rows",
    every i in 1..columns_up_to_c.size { columns_up_to_c[i - 1] < columns_up_to_c[i] },
    "must have its columns in order of temperature",
    every i in 1..rows.size { rows[i - 1].up_to_g < rows[i].up_to_g },
    "must have its rows in order of weight",
    every row in rows { row.feed_percent.size == columns_up_to_c.size },
    "must have a feed_percent in each row for each column",
    every month in monthly_temperature_c { month <= columns_up_to_c[columns_up_to_c.size - 1] },
    "must have a column for each month's temperature"

pub GrowthTables is Json

// Fish of any size keep the weight that they have.
pub const no_growth = GrowthTables {
  monthly_temperature_c: [0; 12],
  columns_up_to_c: [0],
  rows: [FeedRow { up_to_g: 50_000, feed_percent: [0], feed_conversion: 1 }],
}

// What it means for a row or a column to apply. `grow` finds them by a binary search.
spec fn GrowthTables.is_row_for(self, at: Int, weight: Int) -> Bool {
  0 <= at < @rows.size
    and weight <= @rows[at].up_to_g * 1000
    and (at == 0 or @rows[at - 1].up_to_g * 1000 < weight)
}

spec fn GrowthTables.is_column_for(self, at: Int, day: DayNumber) -> Bool {
  water = @monthly_temperature_c[Date.from_day_number(day).month - 1]
  0 <= at < @columns_up_to_c.size
    and water <= @columns_up_to_c[at]
    and (at == 0 or @columns_up_to_c[at - 1] < water)
}

// Returns what a fish weighs after feeding on `day`, or none if it's too heavy for the last row.
pub fn GrowthTables.grow(self, weight: Milligrams, day: DayNumber) -> Milligrams? {
  // A projection never has fish losing weight.
  claim if result is some(grown) { grown >= weight }
  claim (result is none) == every row in @rows { weight > row.up_to_g * 1000 }

  // Fish that are always fed always grow, however small they are.
  claim if result is some(grown) and @rows.all(row => row.feed_percent.all(fed => fed > 0)) {
    grown > weight
  }

  // The fish gains just what the tables say, for its weight and that month's water.
  claim if result is some(grown) {
    any r, row in @rows {
      @is_row_for(r, weight) and any c, percent in row.feed_percent {
        @is_column_for(c, day) and is_gain(grown - weight, weight, percent, row.feed_conversion)
      }
    }
  }

  row = try @rows.get(@rows.partition_point(row => row.up_to_g * 1000 < weight))
  temperature = @monthly_temperature_c[Date.from_day_number(day).month - 1]
  column = @columns_up_to_c.partition_point(up_to => up_to < temperature)
  weight + daily_gain(weight, row.feed_percent[column], row.feed_conversion)
}

// A day's feed divided by the conversion ratio. It's rounded up, so that rounding can't hide a
// broken limit.
spec fn is_gain(gain: Int, weight: Int, percent: FeedPercent, conversion: FeedConversion) -> Bool {
  gain * conversion.units * 100 >= weight * percent.units
    and (gain - 1) * conversion.units * 100 < weight * percent.units
}

fn daily_gain(weight: Milligrams, percent: FeedPercent, conversion: FeedConversion) -> Int {
  claim is_gain(result, weight, percent, conversion)
  claim 0 <= result <= weight

  (weight * percent.units).ceil_div(conversion.units * 100)
}
