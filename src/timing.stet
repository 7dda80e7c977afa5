// Works out when the boat makes each of an order's calls.
//
// A *fetch* is the pickup of a team that was already out when the plan began. An *outing* lasts
// until everyone is aboard again, from a drop-off with everyone aboard, or from the start of the
// plan if teams are already out. All of an outing has to be calm.
part of route

// What an order of calls costs. Less is better, and each field outranks all that follow it.
pub data Timing {
  priority_lost: Size = 0,  // of the jobs that are cut short
  work_lost: Size = 0,      // in person-minutes, likewise
  returns: Minute,
  sailing_minutes: Size,
  lateness: Size = 0,  // the sum of the calls' times, which only counts with `so_far`
}

pub Timing is Ordered

// Sets each call's time, or returns none if the calls don't fit in the day. Each job's drop-off has
// to come before its pickup, and each team that's already out has to have a fetch.
//
// Such a team is left to work for as long as this order allows, and all else is as early as it can
// be.
pub fn schedule(day: Day, edit calls: [Call]) -> Timing? {
  so_far = day.so_far else return set_earliest_times(day, edit calls, cutoffs: [])
  cutoffs = try latest_times(day, calls, so_far.now)
  var timing = try set_earliest_times(day, edit calls, cutoffs)
  for call in calls {
    timing.lateness += call.starts
    if so_far.out.get(call.job) is some(out) and call.starts < out.ready_at {
      timing.priority_lost += day.jobs[call.job].priority
      timing.work_lost += out.team.size * (out.ready_at - call.starts)
    }
  }

  timing
}

// Makes each call as early as it can be made. A team that's already out works until it's ready, or
// until the time that `cutoffs` has at the index of its fetch, whichever comes first.
//
// This and the steps below are inline, since the search spends most of its time here.
inline fn set_earliest_times(day: Day, edit calls: [Call], cutoffs: [Minute]) -> Timing? {
  start = day.start()
  var boat = Progress { place: start.position, now: start.time }

  // An outing that's under way can't be put off.
  if day.so_far is some(so_far) and not so_far.out.is_empty() {
    _ = try boat.make_outing(day, edit calls, cutoffs, so_far.out.size)
    if not day.sea.is_calm(start.time, boat.now) { return none }
  }

  // Any other takes equally long whenever it starts. So it's timed first, and then put off whole.
  while boat.calls_made < calls.size {
    first = try boat.make_outing(day, edit calls, cutoffs, 0)
    boat.now += try wait_for_calm(day, edit calls[first..boat.calls_made], boat.now)
  }

  boat.sail_to(day, day.harbour.position)
  if boat.now > day.back_by { return none }
  Timing { returns: boat.now, sailing_minutes: boat.sailing_minutes }
}

// How far the boat has got through an order of calls.
type Progress { place: Position, now: Size, sailing_minutes: Size = 0, calls_made: Size = 0 }

inline fn Progress.sail_to(edit self, day: Day, place: Position) {
  leg = day.sailing_minutes(@place, place)
  @place = place
  @now += leg
  @sailing_minutes += leg
}

// Makes calls, whatever the sea, until everyone is aboard. Returns the index of the first, or none
// if the day ends before the last does.
inline fn Progress.make_outing(
  edit self,
  day: Day,
  edit calls: [Call],
  cutoffs: [Minute],
  already_out: Size,
) -> Size? {
  first = @calls_made
  var teams_out: Int = already_out
  for at in first..calls.size {
    job = calls[at].job
    @sail_to(day, day.jobs[job].turbine.position)
    match calls[at].action {
      :drop_off => teams_out += 1
      :pick_up => {
        teams_out -= 1
        @now = max(@now, stops_work(day, calls[..at], job, cutoffs))
      }
    }

    if @now + day.boat.transfer_minutes > day.back_by { return none }
    calls[at].starts = @now
    @now += day.boat.transfer_minutes
    if teams_out == 0 {
      @calls_made = at + 1
      return first
    }
  }

  panic("every team has a pickup")
}

// When a job's team may be picked up, if that's the next call after these.
inline fn stops_work(day: Day, earlier: [Call], job: JobId, cutoffs: [Minute]) -> Size {
  out = day.team_out(job) else return work_ends(day, earlier, job)
  min(out.ready_at, cutoffs[earlier.size])
}

fn work_ends(day: Day, earlier: [Call], job: JobId) -> Size {
  drop_off =
    earlier.last_where(call => call.job == job) else panic("a drop-off comes before its pickup")
  drop_off.starts + day.boat.transfer_minutes + day.jobs[job].minutes
}

// Puts an outing off until it's calm throughout, and returns by how long.
fn wait_for_calm(day: Day, edit outing: [Call], ends: Size) -> Size? {
  starts = outing[0].starts
  delay = (try day.sea.next_calm_spell(starts, ends - starts)) - starts
  for edit call in outing { call.starts += delay }
  delay
}

// Returns the latest time at which each call could be made, or none if one would be before `now`.
// It works back from `back_by`, and brings each outing forward to a calm spell.
fn latest_times(day: Day, calls: [Call], now: Minute) -> List<Minute>? {
  transfer = day.boat.transfer_minutes
  var latest = List.filled(calls.size, Minute(0))
  var by: Int = day.back_by, place = day.harbour.position, teams_out = 0, outing_end = calls.size
  for at in reverse 0..calls.size {
    id = calls[at].job
    job = day.jobs[id]
    by -= day.sailing_minutes(job.turbine.position, place)
    place = job.turbine.position
    match calls[at].action {
      :pick_up => teams_out += 1
      :drop_off => {
        teams_out -= 1
        calls_between = calls[at + 1..].find_where(call => call.job == id)
          else panic("a drop-off comes before its pickup")
        by = min(by, latest[at + 1 + calls_between] - job.minutes)
      }
    }

    by -= transfer
    if by < now { return none }
    latest[at] = by
    if teams_out == 0 {
      calm = try day.sea.last_calm_spell(by, latest[outing_end - 1] + transfer - by)
      for edit time in latest[at..outing_end] { time -= by - calm }
      by = calm
      outing_end = at
    }
  }

  // What's left is the outing that's under way, which has to end before the sea gets rough.
  if outing_end > 0 {
    overrun = max(latest[outing_end - 1] + transfer - day.sea.first_rough_minute(now), 0)
    if by - overrun < now { return none }
    for edit time in latest[..outing_end] { time -= overrun }
  }

  latest
}
