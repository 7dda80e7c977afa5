// Proves that "no safe plan" is true, by showing that no timetable beats the times in the table.
part of refusal

// No way of fetching `last` straight after the set `before`, whose times are `row`, ends sooner
// than this.
spec fn beats_every_way_after(
  day: Day,
  turbines: [Position],
  row: [Size],
  before: Int,
  last: Size,
  end: Int,
) -> Bool {
  spec start = day.start()
  spec arrives = end - day.boat.transfer_minutes

  last < turbines.size
    and row.size == turbines.size
    and (before != 0 or arrives <= start.time + day.sailing_minutes(start.position, turbines[last]))
    and every previous in 0..turbines.size {
      not is_member(before, previous)
        or arrives <= row[previous] + day.sailing_minutes(turbines[previous], turbines[last])
    }
}

spec fn beats_every_way(
  day: Day,
  turbines: [Position],
  soonest: [List<Size>],
  set: Size,
  last: Size,
  end: Int,
) -> Bool {
  not is_member(set, last)
    or (0 <= without(set, last) < min(set, soonest.size)
      and beats_every_way_after(
        day,
        turbines,
        soonest[without(set, last)],
        without(set, last),
        last,
        end,
      ))
}

spec fn is_never_late(day: Day, turbines: [Position], soonest: [List<Size>]) -> Bool {
  every set, row in soonest {
    row.size == turbines.size
      and every last, end in row { beats_every_way(day, turbines, soonest, set, last, end) }
  }
}

spec fn is_member(set: Int, team: Int) -> Bool {
  0 <= set < 4096 and 0 <= team < 12 and has_team(set, team)
}

spec fn without(set: Int, team: Int) -> Int { set - bit(team) }

spec fn bit(team: Int) -> Int {
  if 0 <= team < 12 { 1 << team } else { 0 }
}

proof fn adding_a_team(set: Int, team: Int, count: Int) {
  require 0 <= team < count <= 12, 0 <= set < 1 << count, not is_member(set, team)
  claim 0 < set + bit(team) < 1 << count
  claim every other in 0..12 {
    is_member(set + bit(team), other) == (other == team or is_member(set, other))
  }
}

proof fn only_one_set_has_all(set: Int, count: Int) {
  require 0 <= count <= 12, 0 <= set < 1 << count
  require every team in 0..12 { team >= count or is_member(set, team) }
  claim set == (1 << count) - 1
}

// The place in `jobs_out` of the team that this stop fetches, if it fetches one.
spec fn team_of(day: Day, stop: Stop) -> Int? {
  if is_fetch(day, stop) { day.jobs_out().find(stop.job) } else { none }
}

// The set of teams that the first so many stops fetch.
spec fn fetched(day: Day, stops: [Stop], count: Int) -> Int {
  decreases count

  if not (0 < count <= stops.size) { return 0 }
  fetched(day, stops, count - 1)
    + if team_of(day, stops[count - 1]) is some(team) { bit(team) } else { 0 }
}

proof fn fetched_has_just_those(possible: Timetable, count: Size) {
  spec (day, stops) = (possible.day, possible.plan.stops)
  spec set = fetched(day, stops, count)

  require count <= stops.size, day.jobs_out().size <= most_teams_for_exact
  decreases count

  claim 0 <= set < 1 << day.jobs_out().size
  claim every team in 0..12 {
    is_member(set, team) == any at in 0..count { team_of(day, stops[at]) == team }
  }

  if count > 0 {
    fetched_has_just_those(possible, count - 1)
    if team_of(day, stops[count - 1]) is some(team) {
      prove every at in 0..count - 1 { team_of(day, stops[at]) != team } by {
        no_team_is_fetched_twice(possible, at, count - 1)
      }

      adding_a_team(fetched(day, stops, count - 1), team, day.jobs_out().size)
    }
  }
}

proof fn no_team_is_fetched_twice(possible: Timetable, first: Size, second: Size) {
  spec (day, stops) = (possible.day, possible.plan.stops)

  require first < second < stops.size

  claim if is_fetch(day, stops[first]) and is_fetch(day, stops[second]) {
    stops[first].job != stops[second].job
  }

  if is_fetch(day, stops[second]) { prove stops[second].team.has(stops[second].team[0]) }
}

// The index of the last fetch among the first so many stops.
spec fn last_fetch(day: Day, stops: [Stop], count: Int) -> Int? {
  decreases count

  claim match result {
    some(at) => 0 <= at < count <= stops.size
      and team_of(day, stops[at]) is not none
      and fetched(day, stops, count) == fetched(day, stops, at + 1)
    none => fetched(day, stops, count) == 0
  }

  if not (0 < count <= stops.size) { return none }
  if team_of(day, stops[count - 1]) is not none {
    count - 1
  } else {
    last_fetch(day, stops, count - 1)
  }
}

// No plan has a set of teams aboard sooner than the table says.
proof fn no_plan_beats_the_table(
  possible: Timetable,
  turbines: [Position],
  soonest: [List<Size>],
  at: Size,
  team: Size,
) {
  spec (day, stops) = (possible.day, possible.plan.stops)
  spec set = fetched(day, stops, at + 1)

  require day.jobs_out().size == turbines.size <= most_teams_for_exact
  require every other in 0..stops.size {
    if team_of(day, stops[other]) is some(its) {
      turbines.get(its) == stops[other].turbine.position
    }
  }

  require soonest.size == 1 << turbines.size, is_never_late(day, turbines, soonest)
  require at < stops.size, team_of(day, stops[at]) == team
  decreases at

  claim 0 <= set < soonest.size
    and team < soonest[set].size
    and soonest[set][team] <= stops[at].ends

  spec (before, stop) = (fetched(day, stops, at), stops[at])
  fetched_has_just_those(possible, at)
  fetched_has_just_those(possible, at + 1)
  prove is_member(set, team) and without(set, team) == before
  prove beats_every_way_after(day, turbines, soonest[before], before, team, soonest[set][team])
  timetable.every_stop_can_be_made(possible, at)
  if last_fetch(day, stops, at) is some(earlier)
      and team_of(day, stops[earlier]) is some(previous) {
    no_plan_beats_the_table(possible, turbines, soonest, earlier, previous)
    timetable.no_way_between_is_quicker(possible, earlier, at)
    sailing.enough_time(
      day.boat.speed,
      stop.arrives - stops[earlier].ends,
      turbines[previous],
      turbines[team],
    )
  } else {
    timetable.no_way_out_is_quicker(possible, at)
    timetable.the_boat_is_home_in_time(possible)
    sailing.enough_time(
      day.boat.speed,
      stop.arrives - day.start().time,
      day.start().position,
      turbines[team],
    )
  }
}

// Every team has a stop that fetches it, at its turbine.
proof fn every_team_has_its_stop(possible: Timetable, turbines: [Position]) {
  spec (day, stops) = (possible.day, possible.plan.stops)

  require are_occupied(day, turbines)

  claim every team in 0..turbines.size {
    any at in 0..stops.size { team_of(day, stops[at]) == team }
  }

  claim every at in 0..stops.size {
    if team_of(day, stops[at]) is some(team) { turbines.get(team) == stops[at].turbine.position }
  }

  prove every team, job in day.jobs_out() { day.jobs_out().find(job) == team }
  prove every job in day.jobs_out() {
    any stop in stops { stop.job == job and is_fetch(day, stop) }
  }
}

spec fn are_occupied(day: Day, turbines: [Position]) -> Bool {
  turbines.size == day.jobs_out().size and every team, job in day.jobs_out() {
    job < day.jobs.size and turbines[team] == day.jobs[job].turbine.position
  }
}

proof fn no_plan_is_too_spread(possible: Timetable, turbines: [Position], one: Size, other: Size) {
  spec day = possible.day

  require are_occupied(day, turbines), one < turbines.size, other < turbines.size

  claim day.is_within_return_time(day.start().position, turbines[one])
  claim day.is_within_return_time(turbines[other], turbines[one])

  every_team_has_its_stop(possible, turbines)
  prove Rule.return_time.holds(day, possible.plan)

  // Whichever is fetched first, the boat is then within the return time of the other.
  prove day.is_within_return_time(turbines[other], turbines[one])
    or day.is_within_return_time(turbines[one], turbines[other])
  sailing.either_way_is_as_far(day.boat.speed, day.return_minutes, turbines[one], turbines[other])
}

// Some team could be the last, early enough for the sea and for `back_by`.
proof fn some_order_is_in_time(possible: Timetable, turbines: [Position], soonest: [List<Size>]) {
  spec (day, stops) = (possible.day, possible.plan.stops)
  spec ends = soonest[(1 << turbines.size) - 1]

  require are_occupied(day, turbines), 1 <= turbines.size <= most_teams_for_exact
  require soonest.size == 1 << turbines.size, is_never_late(day, turbines, soonest)

  claim any last in 0..turbines.size {
    ends[last] <= day.sea.first_rough_minute(day.start().time)
      and ends[last] + day.sailing_minutes(turbines[last], day.harbour.position) <= day.back_by
  }

  every_team_has_its_stop(possible, turbines)
  fetched_has_just_those(possible, stops.size)
  only_one_set_has_all(fetched(day, stops, stops.size), turbines.size)
  if last_fetch(day, stops, stops.size) is some(at) and team_of(day, stops[at]) is some(last) {
    no_plan_beats_the_table(possible, turbines, soonest, at, last)
    prove day.sea.stays_calm(day.start().time, stops[at].ends)
    timetable.no_way_home_is_quicker(possible, at)
    timetable.the_boat_is_home_in_time(possible)
    sailing.enough_time(
      day.boat.speed,
      possible.plan.returns - stops[at].ends,
      turbines[last],
      day.harbour.position,
    )
  }
}

// If any plan at all keeps the rules, no cause is given.
pub proof fn no_possible_day_is_refused(possible: Timetable) {
  spec day = possible.day

  require day.jobs_out().size <= most_teams_for_exact

  claim if find(day) returns cause { cause is none }

  timetable.no_way_at_all_is_quicker(possible)
  if occupied(day) returns turbines {
    prove every one in 0..turbines.size {
      day.is_within_return_time(day.start().position, turbines[one])
        and every other in 0..turbines.size {
          day.is_within_return_time(turbines[other], turbines[one])
        }
    } by {
      no_plan_is_too_spread(possible, turbines, one, one)
      prove every other in 0..turbines.size {
        day.is_within_return_time(turbines[other], turbines[one])
      } by {
        no_plan_is_too_spread(possible, turbines, one, other)
      }
    }

    if turbines.size > 0 and soonest_ends(day, turbines) returns soonest {
      some_order_is_in_time(possible, turbines, soonest)
    }
  }
}
