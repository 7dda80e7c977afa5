// Decides whether the teams that are out can all be brought home safely, and says why not.
import ./day { Day }
import ./sailing { Position }

// The exact searches take twice the time and memory for each team more.
pub const most_teams_for_exact = 12

pub type Cause =
  | return_time
  | too_rough(all_aboard: Size)  // when everyone could be aboard, if the sea allowed
  | back_by
  | not_found  // There are too many teams out to be sure.

// Returns the first cause that rules out every plan. Any team may be cut short, and a new job never
// helps, so this only asks how soon the boat could go round.
pub fn find(day: Day) -> Cause? {
  require day.jobs_out().size <= most_teams_for_exact

  (boat, now) = day.start()
  turbines = occupied(day)
  if is_too_spread(day, turbines) { return :return_time }
  if turbines.is_empty() {
    return if is_home_in_time(day, boat, now) { none } else { :back_by }
  }

  rough = day.sea.first_rough_minute(now)
  ends = soonest_ends(day, turbines)
  all_aboard = ends.min() else panic("a team is out")
  if all_aboard > rough { return :too_rough(all_aboard) }
  for last, end in ends {
    if end <= rough and is_home_in_time(day, turbines[last], end) { return none }
  }

  :back_by
}

// Where each team is, in the order of `jobs_out`.
pub fn occupied(day: Day) -> List<Position> {
  day.jobs_out().map(job => day.jobs[job].turbine.position)
}

// Whichever of two turbines is visited first, the other is still occupied.
pub fn is_too_spread(day: Day, turbines: [Position]) -> Bool {
  turbines.any(turbine => {
    not day.is_within_return_time(day.start().0, turbine)
      or turbines.any(other => not day.is_within_return_time(other, turbine))
  })
}

fn is_home_in_time(day: Day, from: Position, leaves: Size) -> Bool {
  leaves + day.sailing_minutes(from, day.harbour.position) <= day.back_by
}

// For each team, returns how soon everyone could be aboard if it were the last. This is Held and
// Karp's method, which finds the same for every set of teams from the sets of one fewer.
fn soonest_ends(day: Day, turbines: [Position]) -> List<Size> {
  (boat, now) = day.start()
  count = turbines.size

  // A set of teams is a bit mask, and has an entry for each member.
  var soonest = List<List<Size?>>()
  for set in 0..1 << count {
    soonest.push(List.filled_by(count, last => {
      if (set >> last) & 1 == 0 { return none }
      before = set - (1 << last)
      var arrivals = List<Size>()
      if before == 0 {
        arrivals.push(now + day.sailing_minutes(boat, turbines[last]))
      }

      for previous, time in soonest[before] {
        end = time else continue
        arrivals.push(end + day.sailing_minutes(turbines[previous], turbines[last]))
      }

      (try arrivals.min()) + day.boat.transfer_minutes
    }))
  }

  soonest[(1 << count) - 1].filter_map(end => end)
}
