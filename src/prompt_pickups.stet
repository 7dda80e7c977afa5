// Picks up a team that has finished at an earlier point of the route, where that delays nothing.
//
// Such a move only shortens that team's stay, so it can't break a safety rule or take anyone from a
// later job. All that it can cost is sailing.
part of route

pub fn Route.keeps_a_team_waiting(self, day: Day) -> Bool {
  any at in 0..@calls.size { with_earlier_pickup(day, @calls, at) is not none }
}

// Makes each such move that it finds, and returns whether there was any. One move can make room for
// another, so no team is kept waiting only once this has returned false.
pub fn Route.hasten_pickups(edit self, day: Day) -> Bool {
  var has_moved = false
  for at in 0..@calls.size {
    @calls = with_earlier_pickup(day, @calls, at) else continue

    // A team that's cut short may now have longer to work.
    @timing = schedule(day, edit @calls) else panic("the move delays nothing")
    has_moved = true
  }

  has_moved
}

// If the call at `from` is a pickup, moves it to the first earlier point where it delays nothing.
fn with_earlier_pickup(day: Day, calls: [Call], from: Size) -> List<Call>? {
  if calls[from].action is :drop_off { return none }
  job = calls[from].job
  after_drop_off = calls[..from].find_last_where(call => call.job == job).map(at => at + 1) else 0
  ready = day.team_out(job)?.ready_at else work_ends(day, calls[..from], job)
  transfer = day.boat.transfer_minutes
  may_start_sooner = may_fit_an_earlier_spell(day, calls[..from], ready + transfer)
  for to in after_drop_off..from {
    // Timing every move in full would be too slow for a long route. Unless the whole outing could
    // start sooner, the pickup has to fit between two calls as they're timed now.
    ends = max(arrival(day, calls[..to], job), ready) + transfer
    way_on =
      day.sailing_minutes(day.jobs[job].turbine.position, day.jobs[calls[to].job].turbine.position)
    if not may_start_sooner and ends + way_on > calls[to].starts { continue }

    moved = calls[..to] + [calls[from]] + calls[to..from] + calls[from + 1..]
    if delays_nothing(day, moved) { return moved }
  }

  none
}

// Whether the last outing that was put off for the sea could start sooner, if it were over at
// `ends`.
fn may_fit_an_earlier_spell(day: Day, calls: [Call], ends: Size) -> Bool {
  for at, call in reverse calls {
    if call.action is :pick_up { continue }
    arrives = arrival(day, calls[..at], call.job)
    if arrives == call.starts { continue }
    return day.sea.next_calm_spell(arrives, ends - call.starts) is some(calm) and calm < call.starts
  }

  false
}

// How soon the boat could be at a job's turbine, after making these calls.
fn arrival(day: Day, calls: [Call], job: JobId) -> Size {
  turbine = day.jobs[job].turbine.position
  last =
    calls.last() else return day.start().time + day.sailing_minutes(day.start().position, turbine)
  last.starts
    + day.boat.transfer_minutes
    + day.sailing_minutes(day.jobs[last.job].turbine.position, turbine)
}

// Whether these calls could be made in this order, each by the time that it has, and with nobody
// losing any work. The return is then no later either, since no detour is quicker.
fn delays_nothing(day: Day, calls: [Call]) -> Bool {
  var retimed = copy calls
  set_earliest_times(day, edit retimed, cutoffs: calls.map(call => call.starts)) is not none
    and every at, call in retimed { call.starts <= calls[at].starts }
}
