// Which transfers may be put off, and the record that's kept of it.
part of state

fn rules_on_postponing(before: State, after: State, edit tx: Tx) {
  State { transfers, .. } = after

  all_stay = transfers.all_changes(before.transfers, (_, was, now) => {
    keeps_its_postponements(was else return true, now else return false)
  })

  kept_all_stay = tx.keeps_rule("a postponement is never edited or removed", all_stay)
  proved require kept_all_stay

  on_record = transfers.all_changes(before.transfers, (_, was, now) => {
    (earlier, later) = (was else return true, now else return true)
    not is_being_postponed(was, later)
      or records_its_postponement(tx.user_id, tx.now, earlier, later)
  })

  kept_on_record = tx.keeps_rule("a postponement says what happened", on_record)
  proved require kept_on_record

  today = time.date(tx.now)
  in_time = transfers.all_changes(before.transfers, (_, was, now) => {
    (earlier, later) = (was else return true, now else return true)
    not is_being_postponed(was, later) or may_be_postponed_to(later.fish.weighed_on, earlier, today)
  })

  kept_in_time = tx.keeps_rule("only a waiting transfer is put off, by up to 60 days", in_time)
  proved require kept_in_time
}

// Whether the postponements that it had are all still there, in their places.
fn keeps_its_postponements(was: Transfer, now: Transfer) -> Bool {
  every at, earlier in was.postponements { now.postponements.get(at) == earlier }
}

// Whether there's one new postponement, which says what changed, who changed it and when.
fn records_its_postponement(user_id: Str, at: Moment, was: Transfer, now: Transfer) -> Bool {
  latest = now.postponements.last() else return false
  now.postponements.size == was.postponements.size + 1
    and latest == Postponement {
      from: was.fish.weighed_on,
      to: now.fish.weighed_on,
      from_average_g: was.fish.average_g,
      reason: latest.reason,
      by: user_id,
      at,
    }
}

fn may_be_postponed_to(move_on: Date, was: Transfer, today: Date) -> Bool {
  first_proposed = was.postponements.first()?.from else was.fish.weighed_on
  was.emergency is none
    and was.stage is :proposed | :approved
    and was.fish.weighed_on < move_on
    and today <= move_on
    and time.days_between(first_proposed, move_on) <= 60
}
