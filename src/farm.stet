// The places where fish are kept: pens, which make up sites, which lie in fjords or on land.
import json { Json }
import time { Date }

// The administrator chooses the id of each fjord, site and pen.
pub type PlaceId = Text
  where 1 <= it.size <= 64 and it.bytes.all(byte => id_bytes.has(byte)),
    "must have 1 to 64 lower-case letters, digits or hyphens"

const id_bytes = ascii_set("abcdefghijklmnopqrstuvwxyz0123456789-")

// A limit on the total weight of live fish.
pub type Kilograms = Int where 1 <= it <= 1_000_000_000

// Days on which every pen in a fjord has to stand empty. It includes both of its ends.
pub data EmptyPeriod { first_day: Date, last_day: Date }
  where first_day <= last_day, "can't end before it begins"

pub EmptyPeriod is Json

pub type EmptyPeriods = List<EmptyPeriod> where it.size <= 200, "can have at most 200 periods"

pub data Fjord { empty_periods: EmptyPeriods }

// A site with no fjord is a hatchery on land.
pub data Site { fjord: PlaceId?, limit_kg: Kilograms }

pub data Pen { site: PlaceId, limit_kg: Kilograms }
