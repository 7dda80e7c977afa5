// Moves a finished plan's waits to the mooring. The search never looks at the mooring, so that it
// changes only where the boat waits.
import ./day { Day, Mooring }
import ./plan { Layover, Plan, Stop }

// They differ only in where the boat waits before each transfer.
spec fn is_same_work(before: Plan, after: Plan) -> Bool {
  after == Plan { ..before, stops: after.stops }
    and after.stops.size == before.stops.size
    and every at, stop in after.stops {
      stop == Stop { ..before.stops[at], layover: stop.layover, arrives: stop.arrives }
    }
}

pub fn add(day: Day, take plan: Plan) -> Plan {
  claim is_same_work(old plan, result)
  claim if day.mooring is none { result == old plan }

  mooring = day.mooring else return plan
  for at in 0..plan.stops.size {
    layover = layover_before(day, mooring, plan, at) else continue
    edit stop = plan.stops[at]
    stop.layover = layover
    stop.arrives = stop.starts
  }

  plan
}

// The longest stay that there's time for before this stop, if it's worth making and is safe.
fn layover_before(day: Day, mooring: Mooring, plan: Plan, at: Size) -> Layover? {
  (place, time) = plan.start_of_leg(day, at)
  stop = plan.stops[at]
  arrives = time + day.sailing_minutes(place, mooring.site.position)
  leaves = stop.starts - day.sailing_minutes(mooring.site.position, stop.turbine.position)

  // The least stay is what makes the trip worthwhile, and a boat that's already there makes none.
  is_there = at == 0 and day.so_far?.boat_at == mooring.site
  shortest = if is_there { 1 } else { mooring.min_stay_minutes }
  if leaves - arrives < shortest or strands_a_team(day, mooring, plan.stops[at..]) { return none }
  Layover { arrives, leaves }
}

// Whether a team that's out is beyond the return time of the mooring. A team is out if its pickup
// is still to come, and its drop-off isn't.
fn strands_a_team(day: Day, mooring: Mooring, to_come: [Stop]) -> Bool {
  any at, stop in to_come {
    stop.action is :pick_up
      and not day.is_within_return_time(mooring.site.position, stop.turbine.position)
      and not to_come[..at].any(earlier => earlier.job == stop.job)
  }
}
