// Who may set up the company, and what stays as it was set up.
part of state

fn rules_on_setting_up(before: State, after: State, edit tx: Tx) {
  State { staff, fjords, sites, growth_tables, pens, .. } = after

  is_admin = tx.role >= access.admin_role
  only_admin_appoints = staff.all_changes(before.staff, (_, _, _) => is_admin)
  kept_only_admin_appoints =
    tx.keeps_rule("only the administrator gives out jobs", only_admin_appoints)
  proved require kept_only_admin_appoints

  only_admin_sets_limits = fjords.all_changes(before.fjords, (_, _, _) => is_admin)
    and sites.all_changes(before.sites, (_, _, _) => is_admin)
    and pens.all_new_values(before.pens, pen => pen.limit_kg, _ => is_admin)
  kept_only_admin_sets_limits =
    tx.keeps_rule("only the administrator sets limits and empty periods", only_admin_sets_limits)
  proved require kept_only_admin_sets_limits

  job = before.staff.get(tx.user_id)?.job
  only_planners = growth_tables.all_changes(before.growth_tables, (_, _, _) => job == :planner)
  kept_only_planners = tx.keeps_rule("only a planner supplies growth tables", only_planners)
  proved require kept_only_planners

  places_stay = fjords.all_changes(before.fjords, (_, _, now) => now is not none)
    and sites.all_changes(before.sites, (_, was, now) => {
      now is some(site) and (was is none or was?.fjord == site.fjord)
    })
    and pens.all_changes(before.pens, (_, was, now) => {
      now is some(pen) and (was is none or was?.site == pen.site)
    })

  kept_places_stay = tx.keeps_rule("no fjord, site or pen is moved or removed", places_stay)
  proved require kept_places_stay
}
