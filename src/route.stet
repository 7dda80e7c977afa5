// An order of drop-offs and pickups, with their times and their teams.
import ./clock { Minute }
import ./day { Day, JobId, PersonId }
import ./plan { Action, Plan, Stop }
import ./sailing { Position }

part timing, prompt_pickups

// `starts` is only ever a result. `schedule` sets it, whatever it was before.
pub data Call { action: Action, job: JobId, starts: Minute = 0 }

// Calls that fit in the day, with their times, and the team for each of their jobs.
pub type Route {
  pub readonly calls: List<Call>,
  pub readonly teams: Map<JobId, List<PersonId>>,
  pub readonly timing: Timing,
}

// Where a job's drop-off and pickup go, each as the number of the route's calls that come before
// it.
pub data Slot { drop_off: Size, pick_up: Size } where drop_off <= pick_up

// The boat stays in the harbour, or sails straight there. No team may be out.
pub fn Route.empty(day: Day) -> Route {
  Route.fetching(day, []) else panic("the boat can get home")
}

// Fetches the teams that are out, in this order of their jobs, and does nothing else.
pub fn Route.fetching(day: Day, order: [JobId]) -> Route? {
  teams = Map.of(order, job => (job, day.team_out(job)?.team else panic("its team is out")))
  Route.of(day, order.map(job => Call { action: :pick_up, job }), teams)
}

// Returns none if the calls don't fit in the day.
pub fn Route.of(day: Day, take calls: List<Call>, teams: Map<JobId, List<PersonId>>) -> Route? {
  timing = try schedule(day, edit calls)
  Route { calls, teams, timing }
}

// Returns the route's timing with a job added, or none if it wouldn't fit. It leaves the calls in
// `scratch`, which the caller keeps to save allocating it each time.
pub fn Route.timing_with(
  self,
  day: Day,
  job: JobId,
  slot: Slot,
  edit scratch: List<Call>,
) -> Timing? {
  scratch.clear()
  scratch.extend(@calls[..slot.drop_off])
  scratch.push(Call { action: :drop_off, job })
  scratch.extend(@calls[slot.drop_off..slot.pick_up])
  scratch.push(Call { action: :pick_up, job })
  scratch.extend(@calls[slot.pick_up..])
  schedule(day, edit scratch)
}

pub fn Route.add(edit self, day: Day, job: JobId, slot: Slot, take team: List<PersonId>) {
  var calls = List<Call>()
  @timing = @timing_with(day, job, slot, edit calls) else panic("the caller has tried this slot")
  @calls = calls
  @teams[job] = team
}

pub fn Route.remove(edit self, day: Day, jobs: [JobId]) {
  @calls.retain(call => not jobs.has(call.job))
  @teams.retain((job, _) => not jobs.has(job))
  @timing = schedule(day, edit @calls) else panic("fewer calls never take longer")
}

// Makes the same calls in another order, unless that doesn't fit or would lose priority.
pub fn Route.reorder(edit self, day: Day, take calls: List<Call>) {
  timing = schedule(day, edit calls) else return
  if timing.priority_lost > @timing.priority_lost { return }
  @calls = calls
  @timing = timing
}

// Gives all of a passenger's jobs to someone who was ashore.
pub fn Route.hand_over(edit self, leaver: PersonId, joiner: PersonId) {
  for _, edit team in @teams {
    at = team.find(leaver) else continue
    team[at] = joiner
    team.sort()
  }
}

// Everyone who is in a team or already at sea, in the order of the day's list.
pub fn Route.passengers(self, day: Day) -> List<PersonId> {
  if day.so_far is some(so_far) { return so_far.passengers() }
  var people = List<PersonId>()
  for _, team in @teams { people.extend(team) }
  people.sort()
  people.dedup()
  people
}

pub fn Route.jobs_left(self, day: Day) -> List<JobId> {
  List.filled_by(day.jobs.size, job => JobId(job)).filter(job => match day.team_out(job) {
    some(out) => @calls.any(call => call.job == job and call.starts < out.ready_at)
    none => not @teams.has(job) and not day.is_done(job)
  })
}

pub fn Route.to_plan(self, day: Day) -> Plan {
  passengers = @passengers(day)
  var plan = Plan {
    passengers,
    leaves: @departure(day),
    stops: [],
    returns: @timing.returns,
    jobs_left: @jobs_left(day),
  }

  var head_count = day.so_far?.aboard.size else passengers.size
  for call in @calls {
    team = @teams[call.job]
    turbine = day.jobs[call.job].turbine
    (place, time) = plan.start_of_leg(day, plan.stops.size)
    head_count += match call.action {
      :drop_off => -team.size
      :pick_up => team.size
    }

    plan.stops.push(Stop {
      action: call.action,
      job: call.job,
      turbine,
      team,
      arrives: time + day.sailing_minutes(place, turbine.position),
      starts: call.starts,
      ends: call.starts + day.boat.transfer_minutes,
      head_count,
    })
  }

  plan
}

// If the first drop-off has to wait for the sea, the boat waits in the harbour.
fn Route.departure(self, day: Day) -> Minute {
  if day.so_far is some(so_far) { return so_far.now }
  first = @calls.first() else return day.leave_after
  first.starts - day.sailing_minutes(day.harbour.position, day.jobs[first.job].turbine.position)
}
