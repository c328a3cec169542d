// What one call of a controller may do, for the claims in controller.stet. Nothing here runs in the
// program.
import ./controller { Action, Controller }
import ./ticket { Time }
import ./token { owner }

spec fn valve_reports(actions: [Action]) -> [Action] {
  actions.filter(action => action is :valve_opened(_, _) | :valve_shut(_, _))
}

// The valve opens or shuts exactly when the controller reports that it does. It opens for one
// lease, in a turn that's this block's and later than any that it has had.
pub spec fn reports_its_valve(before: Controller, after: Controller, now: Time) -> Bool {
  earlier = valve_reports(before.actions)
  reports = valve_reports(after.actions)
  is_one_more = reports.size == earlier.size + 1 and reports[..earlier.size] == earlier
  match (before.valve.lease_end, after.valve.lease_end) {
    (none, some(end)) => is_one_more
      and reports.last() is some(:valve_opened(turn, at))
      and at == now
      and end == now + (before.ring.blocks.get(before.place)?.lease else 0)
      and owner(before.ring, turn) == before.place
      and turn > before.last_opened
      and after.last_opened == turn
    (some(end), none) => is_one_more
      and reports.last() is some(:valve_shut(_, at))
      and at == min(now, end)
      and after.last_opened == before.last_opened
    (was, is_now) =>
      is_now == was and reports == earlier and after.last_opened == before.last_opened
  }
}
