// The places where fish are kept: pens, which make up sites, which lie in fjords or on land.
import json { Json }
import time { Date }

// The administrator chooses the id of each fjord, site and pen.
pub type PlaceId = Text
  where 1 <= it.size <= 64 and it.bytes.all(byte => id_bytes.has(byte)),
    "must have 1 to 64 lower-case letters, digits or hyphens"

const id_bytes = ascii_set("abcdefghijklmnopqrstuvwxyz0123456789-")

// A limit on the total weight of live fish.
pub type Kilograms = Int where 1 <= it <= 1_000_000_000

// Days on which every pen in a fjord has to stand empty. It includes both of its ends.
pub data EmptyPeriod { first_day: Date, last_day: Date }
  where first_day <= last_day, "can't end before it begins"

pub EmptyPeriod is Json

pub type EmptyPeriods = List<EmptyPeriod> where it.size <= 200, "can have at most 200 periods"

pub data Fjord { empty_periods: EmptyPeriods }

// A site with no fjord is a hatchery on land.
pub data Site { fjord: PlaceId?, limit_kg: Kilograms }

// A person's own words, such as a reason.
pub type Note = Text where not it.is_blank() and it.size <= 1000, "must have 1 to 1000 bytes"

// A veterinarian's word that the fish in a pen are fit to be moved.
pub data Clearance { valid_through: Date, has_lapsed: Bool = false, by: Text, at: Moment }

pub data Damage { note: Note, by: Text, at: Moment }
pub Damage is Json

// `arrivals` is how many times fish have joined the pen.
pub data Pen {
  site: PlaceId,
  limit_kg: Kilograms,
  arrivals: Size = 0,
  clearance: Clearance? = none,
  damage: Damage? = none,
}

pub fn Pen.is_cleared_on(self, day: Date) -> Bool {
  @clearance is some(clearance) and not clearance.has_lapsed and day <= clearance.valid_through
}

pub fn Pen.note_arrival(edit self) {
  claim every day: Date { not @is_cleared_on(day) }

  @arrivals += 1
  if edit @clearance is some(clearance) { clearance.has_lapsed = true }
}
