// What the boat and the technicians do in a day. Anyone can make a Plan, so it needn't be safe.
import ./clock { Minute }
import ./day { Day, JobId, PersonId, Site }
import ./sailing { Position }

pub type Action = drop_off | pick_up

// A stay at the day's mooring.
pub data Layover { arrives: Minute, leaves: Minute }

// One team's transfer. The boat sails straight here, or by way of the mooring if there's a layover.
// It waits at the turbine from `arrives` to `starts`, and sails on at `ends`.
pub data Stop {
  action: Action,
  job: JobId,
  turbine: Site,
  team: List<PersonId>,
  layover: Layover? = none,
  arrives: Minute,
  starts: Minute,
  ends: Minute,
  head_count: Size,  // technicians aboard after the transfer
}

pub data Plan {
  passengers: List<PersonId>,
  leaves: Minute,
  stops: List<Stop>,
  returns: Minute,
  jobs_left: List<JobId>,  // including those that are cut short
}

// Whether these are the two ends of one team's stay on a turbine.
pub fn is_stay(drop_off: Stop, pick_up: Stop) -> Bool {
  drop_off.job == pick_up.job
    and drop_off.action is :drop_off
    and pick_up.action is :pick_up
    and drop_off.turbine == pick_up.turbine
    and drop_off.team == pick_up.team
}

// Whether this is the pickup of a team that was already out when the plan began.
pub fn is_fetch(day: Day, stop: Stop) -> Bool {
  stop.action is :pick_up
    and day.team_out(stop.job) is some(out)
    and stop.team == out.team
    and day.jobs.get(stop.job) is some(job)
    and stop.turbine == job.turbine
}

// After these stops, a passenger is where the last that they took part in left them, or else where
// they began.
pub fn is_aboard(day: Day, person: PersonId, stops: [Stop]) -> Bool {
  last = stops.find_last_where(stop => stop.team.has(person)) else return not day.starts_out(person)
  stops[last].action is :pick_up
}

// Where and when the boat sets off for the stop with this index, or after the last, for the
// harbour.
pub fn Plan.start_of_leg(self, day: Day, leg: Size) -> (Position, Minute) {
  require leg <= @stops.size

  if leg == 0 { return (day.start().position, @leaves) }
  (@stops[leg - 1].turbine.position, @stops[leg - 1].ends)
}
