// An order of drop-offs and pickups, and the earliest times at which the boat can make them.
import ./clock { Minute }
import ./day { Day, JobId, PersonId }
import ./plan { Action, Plan, Stop }

part prompt_pickups

pub data Call { action: Action, job: JobId, starts: Minute = 0 }

// What an order of calls costs. Less is better, and each field outranks all that follow it.
pub data Timing {
  priority_lost: Size = 0,  // of the jobs that are cut short
  work_lost: Size = 0,      // in person-minutes, likewise
  returns: Minute,
  sailing_minutes: Size,
  lateness: Size = 0,  // the sum of the calls' times, which only counts with `so_far`
}

pub Timing is Ordered

// Sets each call's time, or returns none if the calls don't fit in the day. Each job's drop-off has
// to come before its pickup, and each team that's already out has to have a pickup, its *fetch*.
//
// Such a team is left to work for as long as this order allows, and all else is as early as it can
// be.
pub fn schedule(day: Day, edit calls: [Call]) -> Timing? {
  so_far = day.so_far else return set_earliest_times(day, edit calls, 0)
  if not set_latest_times(day, edit calls, so_far.now) { return none }
  fetch_when_ready(day, edit calls)
  var timing = try set_earliest_times(day, edit calls, so_far.out.size)
  for call in calls {
    timing.lateness += call.starts
    if so_far.out.get(call.job) is some(out) and call.starts < out.ready_at {
      timing.priority_lost += day.jobs[call.job].priority
      timing.work_lost += out.team.size * (out.ready_at - call.starts)
    }
  }

  timing
}

// Brings forward each fetch whose time is after its team is ready.
fn fetch_when_ready(day: Day, edit calls: [Call]) {
  for edit call in calls {
    if day.team_out(call.job) is some(out) { call.starts = min(call.starts, out.ready_at) }
  }
}

// A fetch is made no earlier than the time that it already has.
//
// An outing lasts from a drop-off with everyone aboard until everyone is aboard again. All of it
// has to be calm, and it takes equally long whenever it starts. So it's timed first, and then put
// off as a whole until a calm spell that's long enough. If teams are already out, the first outing
// is under way, and can't be put off.
//
// It's inline so that a day from the harbour, which spends most of its time here, skips those
// tests.
inline fn set_earliest_times(day: Day, edit calls: [Call], already_out: Size) -> Timing? {
  (origin, began) = day.start()
  var now: Size = began, place = origin, sailing_minutes: Size = 0
  var teams_out: Int = already_out, outing_start = 0
  for at in 0..calls.size {
    job = day.jobs[calls[at].job]
    leg = day.sailing_minutes(place, job.turbine.position)
    place = job.turbine.position
    sailing_minutes += leg
    now += leg
    match calls[at].action {
      :drop_off => teams_out += 1
      :pick_up => {
        teams_out -= 1
        is_fetch = already_out > 0 and day.team_out(calls[at].job) is not none
        now = max(
          now,
          if is_fetch { calls[at].starts } else { work_ends(day, calls[..at], calls[at].job) },
        )
      }
    }

    if now + day.boat.transfer_minutes > day.back_by { return none }
    calls[at].starts = now
    now += day.boat.transfer_minutes
    if teams_out == 0 {
      if outing_start == 0 and already_out > 0 {
        if not day.sea.is_calm(began, now) { return none }
      } else {
        now += try wait_for_calm(day, edit calls[outing_start..at + 1], now)
      }

      outing_start = at + 1
    }
  }

  leg_home = day.sailing_minutes(place, day.harbour.position)
  if now + leg_home > day.back_by { return none }
  Timing { returns: now + leg_home, sailing_minutes: sailing_minutes + leg_home }
}

fn work_ends(day: Day, earlier: [Call], job: JobId) -> Size {
  drop_off =
    earlier.last_where(call => call.job == job) else panic("a drop-off comes before its pickup")
  drop_off.starts + day.boat.transfer_minutes + day.jobs[job].minutes
}

// Puts an outing off until it's calm throughout, and returns by how long.
fn wait_for_calm(day: Day, edit outing: [Call], ends: Size) -> Size? {
  starts = outing[0].starts
  delay = (try day.sea.next_calm_spell(starts, ends - starts)) - starts
  for edit call in outing { call.starts += delay }
  delay
}

// This mirrors `set_earliest_times`: it works back from `back_by`, and brings each outing forward
// to a calm spell. Returns false if a call would have to be made before `now`.
fn set_latest_times(day: Day, edit calls: [Call], now: Minute) -> Bool {
  transfer = day.boat.transfer_minutes
  var by: Int = day.back_by, place = day.harbour.position, teams_out = 0, outing_end = calls.size
  for at in reverse 0..calls.size {
    id = calls[at].job
    job = day.jobs[id]
    by -= day.sailing_minutes(job.turbine.position, place)
    place = job.turbine.position
    match calls[at].action {
      :pick_up => teams_out += 1
      :drop_off => {
        teams_out -= 1
        pick_up = calls[at + 1..].first_where(call => call.job == id)
          else panic("a drop-off comes before its pickup")
        by = min(by, pick_up.starts - job.minutes)
      }
    }

    by -= transfer
    if by < now { return false }
    calls[at].starts = by
    if teams_out == 0 {
      calm =
        day.sea.last_calm_spell(by, calls[outing_end - 1].starts + transfer - by) else return false
      for edit call in calls[at..outing_end] { call.starts -= by - calm }
      by = calm
      outing_end = at
    }
  }

  // What's left is the outing that's under way, which has to end before the sea gets rough.
  last = calls[..outing_end].last() else return true
  overrun = max(last.starts + transfer - day.sea.first_rough_minute(now), 0)
  if by - overrun < now { return false }
  for edit call in calls[..outing_end] { call.starts -= overrun }
  true
}

// Calls that fit in the day, with their times, and the team for each of their jobs.
pub type Route {
  pub readonly calls: List<Call>,
  pub readonly teams: Map<JobId, List<PersonId>>,
  pub readonly timing: Timing,
}

// Where a job's drop-off and pickup go, each as the number of the route's calls that come before
// it.
pub data Slot { drop_off: Size, pick_up: Size } where drop_off <= pick_up

// The boat stays in the harbour, or sails straight there. No team may be out.
pub fn Route.empty(day: Day) -> Route {
  Route.fetching(day, []) else panic("the boat can get home")
}

// Fetches the teams that are out, in this order of their jobs, and does nothing else.
pub fn Route.fetching(day: Day, order: [JobId]) -> Route? {
  teams = Map.of(order, job => (job, day.team_out(job)?.team else panic("its team is out")))
  Route.of(day, order.map(job => Call { action: :pick_up, job }), teams)
}

// Returns none if the calls don't fit in the day.
pub fn Route.of(day: Day, take calls: List<Call>, teams: Map<JobId, List<PersonId>>) -> Route? {
  timing = try schedule(day, edit calls)
  Route { calls, teams, timing }
}

// Returns the route's timing with a job added, or none if it wouldn't fit. It leaves the calls in
// `scratch`, which the caller keeps to save allocating it each time.
pub fn Route.timing_with(
  self,
  day: Day,
  job: JobId,
  slot: Slot,
  edit scratch: List<Call>,
) -> Timing? {
  scratch.clear()
  scratch.extend(@calls[..slot.drop_off])
  scratch.push(Call { action: :drop_off, job })
  scratch.extend(@calls[slot.drop_off..slot.pick_up])
  scratch.push(Call { action: :pick_up, job })
  scratch.extend(@calls[slot.pick_up..])
  schedule(day, edit scratch)
}

pub fn Route.add(edit self, day: Day, job: JobId, slot: Slot, take team: List<PersonId>) {
  var calls = List<Call>()
  @timing = @timing_with(day, job, slot, edit calls) else panic("the caller has tried this slot")
  @calls = calls
  @teams[job] = team
}

pub fn Route.remove(edit self, day: Day, jobs: [JobId]) {
  @calls.retain(call => not jobs.has(call.job))
  @teams.retain((job, _) => not jobs.has(job))
  @timing = schedule(day, edit @calls) else panic("fewer calls never take longer")
}

// Makes the same calls in another order, unless that doesn't fit or would lose priority.
pub fn Route.reorder(edit self, day: Day, take calls: List<Call>) {
  timing = schedule(day, edit calls) else return
  if timing.priority_lost > @timing.priority_lost { return }
  @calls = calls
  @timing = timing
}

// Gives all of a passenger's jobs to someone who was ashore.
pub fn Route.hand_over(edit self, leaver: PersonId, joiner: PersonId) {
  for _, edit team in @teams {
    at = team.find(leaver) else continue
    team[at] = joiner
    team.sort()
  }
}

// Everyone who is in a team or already at sea, in the order of the day's list.
pub fn Route.passengers(self, day: Day) -> List<PersonId> {
  if day.so_far is some(so_far) { return so_far.passengers() }
  var people = List<PersonId>()
  for _, team in @teams { people.extend(team) }
  people.sort()
  people.dedup()
  people
}

pub fn Route.jobs_left(self, day: Day) -> List<JobId> {
  List.filled_by(day.jobs.size, job => JobId(job)).filter(job => match day.team_out(job) {
    some(out) => @calls.any(call => call.job == job and call.starts < out.ready_at)
    none => not @teams.has(job) and not day.is_done(job)
  })
}

pub fn Route.to_plan(self, day: Day) -> Plan {
  passengers = @passengers(day)
  var plan = Plan {
    passengers,
    leaves: @departure(day),
    stops: [],
    returns: @timing.returns,
    jobs_left: @jobs_left(day),
  }

  var head_count = day.so_far?.aboard.size else passengers.size
  for call in @calls {
    team = @teams[call.job]
    turbine = day.jobs[call.job].turbine
    (place, time) = plan.start_of_leg(day, plan.stops.size)
    head_count += match call.action {
      :drop_off => -team.size
      :pick_up => team.size
    }

    plan.stops.push(Stop {
      action: call.action,
      job: call.job,
      turbine,
      team,
      arrives: time + day.sailing_minutes(place, turbine.position),
      starts: call.starts,
      ends: call.starts + day.boat.transfer_minutes,
      head_count,
    })
  }

  plan
}

// If the first drop-off has to wait for the sea, the boat waits in the harbour.
fn Route.departure(self, day: Day) -> Minute {
  if day.so_far is some(so_far) { return so_far.now }
  first = @calls.first() else return day.leave_after
  first.starts - day.sailing_minutes(day.harbour.position, day.jobs[first.job].turbine.position)
}
