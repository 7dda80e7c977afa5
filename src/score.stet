// What makes one plan better than another. NOTES.md gives the same order of plans in words.
import ./clock { Minute }
import ./day { Day, JobId }
import ./route { Route }

pub data Score {
  priority_lost: Size,  // of the jobs that were already out, and are cut short
  priority_done: Int,
  work_done: Int,  // in person-minutes
  returns: Minute,
  passengers: Size,
  different_teams: Size,
  sailing_minutes: Size,
  lateness: Size,  // the sum of the calls' times, which only counts with `so_far`
}

// The first measure on which they differ decides.
pub fn Score.beats(self, other: Score) -> Bool {
  if @priority_lost != other.priority_lost { return @priority_lost < other.priority_lost }
  if @priority_done != other.priority_done { return @priority_done > other.priority_done }
  if @work_done != other.work_done { return @work_done > other.work_done }
  if @returns != other.returns { return @returns < other.returns }
  if @passengers != other.passengers { return @passengers < other.passengers }
  if @different_teams != other.different_teams { return @different_teams < other.different_teams }
  if @sailing_minutes != other.sailing_minutes { return @sailing_minutes < other.sailing_minutes }
  @lateness < other.lateness
}

pub fn Score.of(day: Day, route: Route) -> Score {
  planned = route.teams.keys()
  timing = route.timing
  Score {
    priority_lost: timing.priority_lost,
    priority_done: planned.sum(job => day.jobs[job].priority) - timing.priority_lost,
    work_done: planned.sum(job => person_minutes(day, job)) - timing.work_lost,
    returns: timing.returns,
    passengers: route.passengers(day).size,
    different_teams: Set.of(route.teams.values()).size,
    sailing_minutes: timing.sailing_minutes,
    lateness: timing.lateness,
  }
}

// The work that's still to be done.
pub fn person_minutes(day: Day, job: JobId) -> Int {
  out = day.team_out(job) else return day.jobs[job].people * day.jobs[job].minutes
  out.team.size * max(out.ready_at - day.start().time, 0)
}
