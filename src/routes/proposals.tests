import ../farm { Damage, Pen }
import ../fixtures/basics { date, fish }
import ../staff { Person }
import ../stock { Batch }
import ../transfers { Departure, Signature, Stage }

// Something that's at the site north, or may come there.
table Kind           | stops_ordinary: Bool | stops_emergency: Bool {
  batch              | true                 | true
  unsigned           | true                 | false
  partly_signed      | true                 | false
  approved           | true                 | true
  in_transit         | true                 | true
  canceled           | false                | false
  unsigned_emergency | true                 | true
  approved_emergency | true                 | true
}

const one_fish = fish(1, 100, [(0, 1)])

fn State.put_one(edit self, id: Str, kind: Kind) {
  if kind is :batch {
    return @batches.put(id, Batch { site: "north", pen: "north-1", fish: one_fish })
  }

  (by, at) = ("hanna", Moment.epoch())
  stage: Stage = match kind {
    :approved | :approved_emergency => :approved
    :in_transit => :in_transit(Departure { count: 1, by, at })
    :canceled => :canceled(Cancellation { reason: "Storm", by, at })
    else => :proposed
  }

  var transfer = Transfer {
    batch: "smolt",
    from_site: "hatchery",
    from_pen: "tank",
    to_site: "north",
    to_pen: "north-1",
    fish: one_fish,
    proposed_by: by,
    proposed_at: at,
    stage,
  }

  if kind is :partly_signed { transfer.signatures.planner = Signature { by: "paul", at } }
  if kind is :unsigned_emergency | :approved_emergency { transfer.emergency = "Cracked tank" }
  @transfers.put(id, transfer)
}

fn with_damaged_tank() -> State {
  var state = State {}
  damage = Damage { note: "Cracked tank", by: "hanna", at: Moment.epoch() }
  state.staff.put("hanna", Person { name: "hanna", job: :site_manager, sites: ["hatchery"] })
  state.pens.put("tank", Pen { site: "hatchery", limit_kg: 1, damage })
  state.pens.put("north-1", Pen { site: "north", limit_kg: 1 })
  state.batches.put("smolt", Batch { site: "hatchery", pen: "tank", fish: one_fish })
  state
}

fn is_refused(take state: State, emergency: Note?) -> Bool {
  Fish { average_g, harvests, .. } = one_fish
  proposal = Proposal {
    batch: "smolt",
    to_pen: "north-1",
    move_on: date(0),
    count: 1,
    average_g,
    harvests,
  }

  var tx = saved_state.fake_tx("hanna", Moment.epoch())
  _ = add(edit state, edit tx, proposal, emergency) catch error.Error { status: 409, .. } {
    return true
  }

  false
}

test "a site has 500 places, and unapproved ordinary proposals take none from an emergency" (
  most: Kind,
  others: [Kind; 4],
) {
  var state = with_damaged_tank()
  kinds = List.filled(497, most) + others
  for at, kind in kinds { state.put_one("{at}", kind) }
  expect is_refused(copy state, none) == (kinds.count(kind => kind.stops_ordinary) >= 500)
  expect is_refused(state, "Cracked tank") == (kinds.count(kind => kind.stops_emergency) >= 500)
}
