import json
import ./farm { Damage, Kilograms, Pen, Site }
import ./fixtures/basics { date, fast_tables, fish, shares_of }
import ./fixtures/small_farm { Days, Few, Group, Place, Source, empty_farm }
import ./shares { Percent }
import ./stock { Batch }

type Trouble = damage | no_tables | too_light

data Wanted { from: Days, days: Days, first_percent: Percent, extra_g: Few }

fn farm_with(source: Source, others: [Group]) -> State {
  var state = empty_farm()
  state.batches.put("source", source.batch())
  for at, other in others { other.add_to(edit state, "{at}", source.place) }
  state
}

fn Wanted.move(self, state: State) -> Move {
  last = (@from + @days + 1, 100 - @first_percent)
  shares = if last.1 == 0 {
    shares_of([(@from + @days, 100)])
  } else {
    shares_of([(last.0, last.1), (@from, @first_percent)])
  }

  batch_g = stay.known_grams_on(state.batch("source").fish, fast_tables(), @from)
  average_g = (batch_g * 4).ceil_div(5) + @extra_g
  Move { batch: "source", move_on: date(@from), average_g, shares, today: date(0) }
}

// Saves the proposal, and returns what its assessment names, apart from the missing clearance.
fn problems(take state: State, pen: PlaceId, move: Move, count: Count) -> List<Text> {
  transfer = proposal(state, pen, move, count)
  state.transfers.put("saved", transfer)
  found = json.parse(json.encode(assessment.assess(state, "saved", transfer, move.today)))
  obstacles = found.at("obstacles").items().map(obstacle => Text(obstacle.text()))
  breaches = found.at("breaches").items().map(breach => Text(breach.at("kind").text()))
  (obstacles + breaches).filter(name => name != "no_clearance").sorted()
}

test "the room is what trying every count finds" (
  source: Source,
  others: [Group; 2],
  wanted: Wanted,
  trouble: Trouble?,
) {
  var state = farm_with(source, others), move = wanted.move(state)
  match trouble {
    some(:damage) => {
      damage = Damage { note: "Torn net", by: "nils", at: Moment.epoch() }
      state.pens.put("north1", Pen { ..state.pen("north1"), damage })
    }
    some(:no_tables) => state.growth_tables.remove("south")
    some(:too_light) => move.average_g -= 1
    none => {}
  }

  for site in ["north", "south", "hatchery"] {
    rooms = room_at(state, site, move)
    pens = Place.all.filter(place => place.site == site and place != source.place)
    expect rooms.map(room => Text(room.pen)) == pens.map(place => Text(place.name))
    for room in rooms {
      PenRoom { pen, max_count: count, harvests, limited_by } = room
      expect count == 0 or problems(copy state, pen, move, count) == []
      expect limited_by != [] and limited_by == problems(copy state, pen, move, count + 1)
      expect harvests == shares.plan(move.shares, count)
      if site == source.place.site { continue }
      for more in count + 1..=state.batch("source").fish.count {
        found = assessment.assess(state, unsaved, proposal(state, pen, move, more), move.today)
        expect found != Assessment { obstacles: [:no_clearance], breaches: [] }
      }
    }
  }
}

// The fish don't grow, and the batch "source" is in the pen `a` of a site that also has `b`.
fn one_site(count: Count, site_limit_kg: Kilograms, pen_limit_kg: Kilograms) -> State {
  var state = State {}
  state.sites.put("site", Site { fjord: none, limit_kg: site_limit_kg })
  state.growth_tables.put("site", growth.no_growth)
  for pen in ["a", "b"] {
    state.pens.put(pen, Pen { site: "site", limit_kg: pen_limit_kg })
  }

  state.batches.put("source", Batch { site: "site", pen: "a", fish: fish(count, 1000, []) })
  state
}

fn room_in_b(state: State, average_g: Grams) -> (Int, Text) {
  shares = shares_of([(1, 33), (2, 67)])
  move = Move { batch: "source", move_on: date(0), average_g, shares, today: date(0) }
  room = room_at(state, "site", move)[0]
  (room.max_count, room.limited_by.join(" "))
}

test "within a site, a large count is found where the small ones fail" {
  // Each fish that moves takes 0.2 kg off the site, which is 150 kg over.
  expect room_in_b(one_site(1000, 850, 720), 800) == (750, "weight_below_batch")
  expect room_in_b(one_site(1000, 850, 600), 800) == (750, "pen_limit weight_below_batch")
  expect room_in_b(one_site(1000, 850, 599), 800) == (0, "site_limit")
  expect room_in_b(one_site(1000, 870, 560), 800) == (700, "pen_limit")
  expect room_in_b(one_site(1000, 1100, 2000), 1200) == (500, "site_limit")
}

test "one fish more than the largest batch meets the weight limits too" {
  (most, more) = (10_000_000, 10_000_001)
  expect room_in_b(one_site(most, more, more), 1000) == (most, "not_enough_fish")
  expect room_in_b(one_site(most, more, most), 1000) == (most, "not_enough_fish pen_limit")
  expect room_in_b(one_site(most, most, more), 1000) == (most, "not_enough_fish site_limit")
}

type Probe = Int where -1 <= it <= 12

test "a search ends just before a fault, whatever counts it's told are likely" (
  passes: [Bool; 10],
  likely: List<Probe>,
) {
  (count, fault) = search(10, likely, tried => if passes[tried - 1] { none } else { some(tried) })
  expect count == 0 or passes[count - 1]
  expect if count == 10 { fault is none } else { not passes[count] and fault == count + 1 }
}
