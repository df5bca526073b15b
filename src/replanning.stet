// Whether a batch may have a new harvest plan.
import time { Date, DayNumber }
import ./fit { Newcomers }
import ./projection { Breach }
import ./site_fish
import ./state { State }
import ./stay { Stay }
import ./stock { Batch }

// Returns what a batch would break by following a new plan, which has to harvest all of its fish.
// A first plan, harvesting today and harvesting sooner than was planned are always allowed, since
// that's how a breach is put right.
pub fn breaches_of_plan(state: State, id: Str, revised: Batch, today: Date) -> List<Breach> {
  require Stay.of_batch(revised, today).unplanned() == 0
  claim if result.is_empty() and state.is_valid() { fit.allows_plan(state, id, revised, today) }
  claim if fit.needs_no_projection(state, id, revised, today) { result.is_empty() }

  (current, planned) = (state.batch(id).fish, Stay.of_batch(revised, today))
  is_no_later = every day in planned.first_day..=planned.last_day() {
    stay.planned_from(revised.fish, day) <= stay.planned_from(current, day)
  }

  // The new plan harvests nothing after its last day, so later days needn't be compared.
  prove every day: DayNumber {
    if day > planned.last_day() { stay.due_from(revised.fish, day) == 0 }
  }

  is_for_today = revised.fish.harvests.all(harvest => harvest.on <= today)
  if is_no_later or is_for_today or is_first_plan(state, id) { return [] }

  destination = site_fish.destination_of(state, revised.pen, :batch(id), none, today)
  found = destination.breaches(planned)
  proof if found.is_empty() and state.is_valid() {
    residents = site_fish.residents_at(state, state.pen(revised.pen).site, :batch(id), none, today)
    fit.fit_follows(state, Newcomers.of_batch(id, revised, today), residents, destination)
  }

  found
}

// A batch with no harvests may have had them replaced while it was empty, and since been recounted.
fn is_first_plan(state: State, id: Str) -> Bool {
  claim result == fit.has_had_no_plan(state, id)

  state.batch(id).fish.harvests.is_empty()
    and state.records.all().under(id).values().all(record => record.kind != :replanned)
}
