import time

// The water is 5 °C from November to April, 8 °C in May, and 12 °C from June to October.
const tables_json = `
  {
    "monthly_temperature_c": [5, 5, 5, 5, 8, 12, 12, 12, 12, 12, 5, 5],
    "columns_up_to_c": [8, 14],
    "rows": [
      {"up_to_g": 500, "feed_percent": [1, 2], "feed_conversion": 1},
      {"up_to_g": 6000, "feed_percent": [0, 0.9], "feed_conversion": 1.2}
    ]
  }
  `

fn grown(weight: Milligrams, date: Str) -> Int? {
  day = Date.read(date) else panic("that's a date")
  try json.decode<GrowthTables>(tables_json).grow(weight, day.day_number())
}

test "a day's growth comes from the fish's row and the month's column" {
  expect grown(100_000, "2027-01-15") == 101_000
  expect grown(100_000, "2027-06-01") == 102_000
  expect grown(1_000_000, "2027-10-31") == 1_007_500
  expect grown(1_000_000, "2027-11-01") == 1_000_000
}

test "a weight or a temperature on a boundary belongs to the lower row or column" {
  expect grown(100_000, "2027-05-31") == 101_000
  expect grown(500_000, "2027-06-01") == 510_000
  expect grown(500_001, "2027-06-01") == 503_752  // The gain of 3750.0075 mg is rounded up.
}

test "fish that are heavier than the last row can't be projected" {
  expect grown(6_000_000, "2027-06-01") == 6_045_000
  expect grown(6_000_001, "2027-06-01") is none
}

test "tables with a gap, or out of order, are refused" {
  (good, bad) = each(
    ("[8, 14]", "[14, 14]"),
    ("[8, 14]", "[8, 11.9]"),
    ("[8, 14]", "[]"),
    ("[1, 2]", "[1]"),
    ("[1, 2]", "[1, -2]"),
    ("6000", "500"),
    ("1.2", "0"),
    ("12, 5, 5]", "12, 5]"),
  )
  expect json.decode<GrowthTables>(tables_json.replace(good, bad)) fails json.Error { .. }
}
