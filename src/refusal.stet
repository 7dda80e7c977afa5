// Decides whether the teams that are out can all be brought home safely, and says why not.
import ./day { Day }
import ./plan { Stop, is_fetch }
import ./rules { Rule }
import ./sailing { Position }
import ./timetable { Timetable }

part refusal_is_true

// The exact searches take twice the time and memory for each team more.
pub const most_teams_for_exact = 12

pub type Cause =
  | return_time
  | too_rough(all_aboard: Size)  // when everyone could be aboard, if the sea allowed
  | back_by
  | not_found  // There are too many teams out to be sure.

// Returns the first cause that rules out every plan. Any team may be cut short, and a new job never
// helps, so this only asks how soon the boat could go round.
pub fn find(day: Day) -> Cause? {
  require day.jobs_out().size <= most_teams_for_exact

  claim result is not some(:not_found)

  start = day.start()
  turbines = occupied(day)
  if is_too_spread(day, turbines) { return :return_time }
  if turbines.is_empty() {
    return if is_home_in_time(day, start.position, start.time) { none } else { :back_by }
  }

  rough = day.sea.first_rough_minute(start.time)
  ends = soonest_ends(day, turbines)[(1 << turbines.size) - 1]
  all_aboard = ends.min() else panic("a team is out")
  if all_aboard > rough { return :too_rough(all_aboard) }
  for last, end in ends {
    if end <= rough and is_home_in_time(day, turbines[last], end) { return none }
  }

  :back_by
}

// Where each team is, in the order of `jobs_out`.
pub fn occupied(day: Day) -> List<Position> {
  claim are_occupied(day, result)

  day.jobs_out().map(job => day.jobs[job].turbine.position)
}

// Whichever of two turbines is visited first, the other is still occupied.
pub fn is_too_spread(day: Day, turbines: [Position]) -> Bool {
  turbines.any(turbine => {
    not day.is_within_return_time(day.start().position, turbine)
      or turbines.any(other => not day.is_within_return_time(other, turbine))
  })
}

fn is_home_in_time(day: Day, from: Position, leaves: Size) -> Bool {
  leaves + day.sailing_minutes(from, day.harbour.position) <= day.back_by
}

// A set of teams is a bit mask, by their places in `jobs_out`.
fn has_team(set: Size, team: Size) -> Bool {
  team < most_teams_for_exact and ((set >> team) & 1) == 1
}

// For each set of teams, and each of its members, this is how soon all of the set could be aboard
// if that one were the last. It's Held and Karp's method, which builds on the sets of one fewer.
fn soonest_ends(day: Day, turbines: [Position]) -> List<List<Size>> {
  require turbines.size <= most_teams_for_exact

  claim result.size == 1 << turbines.size and is_never_late(day, turbines, result)

  var soonest = List<List<Size>>()
  for set in 0..1 << turbines.size {
    // A set's row rests only on smaller sets, whose rows are already there.
    invariant soonest.size == set and is_never_late(day, turbines, soonest)

    var row = List<Size>()
    for last in 0..turbines.size {
      invariant row.size == last
      invariant every team in 0..last {
        beats_every_way(day, turbines, soonest, set, team, row[team])
      }

      row.push(
        if has_team(set, last) {
          soonest_end(day, turbines, soonest, set - (1 << last), last)
        } else {
          0
        }
      )
    }

    soonest.push(row)
  }

  soonest
}

// When `last` could be aboard, if it's fetched after the set `before`.
fn soonest_end(
  day: Day,
  turbines: [Position],
  soonest: [List<Size>],
  before: Size,
  last: Size,
) -> Size {
  require last < turbines.size, before < soonest.size, soonest[before].size == turbines.size

  claim beats_every_way_after(day, turbines, soonest[before], before, last, result)

  start = day.start()
  var arrives: Size? = if before == 0 {
    start.time + day.sailing_minutes(start.position, turbines[last])
  } else {
    none
  }

  for previous, end in soonest[before] {
    invariant before != 0
      or arrives == start.time + day.sailing_minutes(start.position, turbines[last])
    invariant every earlier in 0..previous {
      if is_member(before, earlier) {
        arrives is some(time)
          and time
            <= soonest[before][earlier] + day.sailing_minutes(turbines[earlier], turbines[last])
      }
    }

    if not has_team(before, previous) { continue }
    this_way = end + day.sailing_minutes(turbines[previous], turbines[last])
    arrives = min(this_way, arrives else this_way)
  }

  (arrives else panic("a set that isn't empty has a member")) + day.boat.transfer_minutes
}
