// What the boat and the technicians do in a day. Anyone can make a Plan, so it needn't be safe.
import ./clock { Minute }
import ./day { Day, JobId, PersonId, Site }
import ./sailing { Position }

pub type Action = drop_off | pick_up

// One team's transfer. The boat waits at the turbine from `arrives` to `starts`, and sails straight
// to the next stop at `ends`.
pub data Stop {
  action: Action,
  job: JobId,
  turbine: Site,
  team: List<PersonId>,
  arrives: Minute,
  starts: Minute,
  ends: Minute,
  head_count: Size,  // technicians aboard after the transfer
}

pub data Plan {
  passengers: List<PersonId>,
  leaves: Minute,
  stops: List<Stop>,
  returns: Minute,
  jobs_left: List<JobId>,
}

// Whether these are the two ends of one team's stay on a turbine.
pub fn is_stay(drop_off: Stop, pick_up: Stop) -> Bool {
  drop_off.job == pick_up.job
    and drop_off.action is :drop_off
    and pick_up.action is :pick_up
    and drop_off.turbine == pick_up.turbine
    and drop_off.team == pick_up.team
}

// A passenger is aboard after these stops, unless the last that they took part in was a drop-off.
pub fn is_aboard(person: PersonId, stops: [Stop]) -> Bool {
  last = stops.find_last_where(stop => stop.team.has(person)) else return true
  stops[last].action is :pick_up
}

// Where and when the boat sets off for the stop with this index, or after the last, for the
// harbour.
pub fn Plan.start_of_leg(self, day: Day, leg: Size) -> (Position, Minute) {
  require leg <= @stops.size

  if leg == 0 { return (day.harbour.position, @leaves) }
  (@stops[leg - 1].turbine.position, @stops[leg - 1].ends)
}
