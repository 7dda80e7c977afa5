// The rules that a plan has to keep, which are 1 to 7 in NOTES.md. They judge a finished plan, and
// share nothing with the search for one but the sailing times and the forecast.
import ./day { Day, Job }
import ./plan { Plan, Stop, is_aboard, is_fetch, is_stay }

pub table Rule | text: Str {
  pickups      | "everyone on a turbine is picked up"
  head_count   | "the head count is exact"
  waves        | "nobody is out in waves above the limit"
  return_time  | "the boat stays within the return time"
  sailing      | "the boat can keep the timetable"
  teams        | "each job gets its team and its time"
  jobs         | "each job is done once or left"
}

pub fn Rule.holds(self, day: Day, plan: Plan) -> Bool {
  match self {
    :pickups => stops_pair_up(day, plan.stops) and teams_out_are_fetched(day, plan.stops)
    :head_count => everyone_has_a_seat(day, plan)
      and passengers_are_those_at_sea(day, plan)
      and nobody_is_in_two_places(plan.stops)
      and nobody_moves_until_fetched(day, plan.stops)
      and head_counts_match(day, plan)
    :waves => stays_are_calm(day, plan.stops) and is_calm_until_fetched(day, plan.stops)
    :return_time => boat_stays_near(day, plan.stops)
      and boat_is_near_until_fetched(day, plan.stops)
      and layovers_are_near(day, plan.stops)
      and layovers_are_near_until_fetched(day, plan.stops)
    :sailing => legs_can_be_sailed(day, plan) and layovers_can_be_sailed(day, plan)
    :teams => jobs_are_staffed(day, plan.stops) and jobs_get_their_time(day, plan.stops)
    :jobs => jobs_are_accounted_for(day, plan)
  }
}

fn stops_pair_up(day: Day, stops: [Stop]) -> Bool {
  every at, stop in stops {
    match stop.action {
      :drop_off => any later in at + 1..stops.size { is_stay(stop, stops[later]) }
      :pick_up => is_fetch(day, stop) or any earlier in 0..at { is_stay(stops[earlier], stop) }
    }
  }
}

fn teams_out_are_fetched(day: Day, stops: [Stop]) -> Bool {
  so_far = day.so_far else return true
  every job, _ in so_far.out { stops.any(stop => stop.job == job and is_fetch(day, stop)) }
}

// Asks `holds` about each stay, by the indexes of its drop-off and its pickup.
inline fn every_stay(stops: [Stop], holds: fn(Int, Int) -> Bool) -> Bool {
  every off in 0..stops.size {
    every on in off + 1..stops.size { not is_stay(stops[off], stops[on]) or holds(off, on) }
  }
}

// Asks `holds` about each team that was already out, by the index of its pickup.
inline fn every_fetch(day: Day, stops: [Stop], holds: fn(Int) -> Bool) -> Bool {
  every on in 0..stops.size { not is_fetch(day, stops[on]) or holds(on) }
}

fn has_no_repeats(ids: [Size]) -> Bool {
  every i in 0..ids.size {
    every j in 0..i { ids[i] != ids[j] }
  }
}

fn everyone_has_a_seat(day: Day, plan: Plan) -> Bool {
  plan.passengers.size <= day.boat.seats
    and has_no_repeats(plan.passengers)
    and plan.passengers.all(person => person < day.technicians.size)
    and plan.stops.all(stop => stop.team.all(person => plan.passengers.has(person)))
}

// Those who are out are in a stop's team, so they're known to be passengers.
fn passengers_are_those_at_sea(day: Day, plan: Plan) -> Bool {
  so_far = day.so_far else return true
  has_no_repeats(so_far.aboard)
    and so_far.aboard.all(person => plan.passengers.has(person))
    and plan.passengers.all(person => so_far.aboard.has(person) != day.starts_out(person))
}

fn nobody_is_in_two_places(stops: [Stop]) -> Bool {
  claim if result {
    every off in 0..stops.size {
      every on in off + 1..stops.size {
        if is_stay(stops[off], stops[on]) {
          every between in off + 1..on {
            every person in stops[off].team { not stops[between].team.has(person) }
          }
        }
      }
    }
  }

  every_stay(stops, (off, on) => {
    every between in off + 1..on {
      not stops[off].team.any(person => stops[between].team.has(person))
    }
  })
}

fn nobody_moves_until_fetched(day: Day, stops: [Stop]) -> Bool {
  claim if result {
    every on in 0..stops.size {
      if is_fetch(day, stops[on]) {
        every earlier in 0..on {
          every person in stops[on].team { not stops[earlier].team.has(person) }
        }
      }
    }
  }

  every_fetch(day, stops, on => {
    every earlier in 0..on {
      not stops[on].team.any(person => stops[earlier].team.has(person))
    }
  })
}

// This calls the roll at each stop, where the planner only adds and subtracts.
fn head_counts_match(day: Day, plan: Plan) -> Bool {
  every at, stop in plan.stops {
    stop.head_count == plan.passengers.count(person => is_aboard(day, person, plan.stops[..at + 1]))
  }
}

fn stays_are_calm(day: Day, stops: [Stop]) -> Bool {
  every_stay(stops, (off, on) => day.sea.is_calm(stops[off].starts, stops[on].ends))
}

fn is_calm_until_fetched(day: Day, stops: [Stop]) -> Bool {
  every_fetch(day, stops, on => day.sea.is_calm(day.start().time, stops[on].ends))
}

fn boat_stays_near(day: Day, stops: [Stop]) -> Bool {
  claim if result {
    every off in 0..stops.size {
      every on in off + 1..stops.size {
        if is_stay(stops[off], stops[on]) {
          every at in off..on + 1 {
            day.is_within_return_time(stops[at].turbine.position, stops[off].turbine.position)
          }
        }
      }
    }
  }

  every_stay(stops, (off, on) => {
    every at in off..on + 1 {
      day.is_within_return_time(stops[at].turbine.position, stops[off].turbine.position)
    }
  })
}

fn boat_is_near_until_fetched(day: Day, stops: [Stop]) -> Bool {
  claim if result {
    every on in 0..stops.size {
      if is_fetch(day, stops[on]) {
        day.is_within_return_time(day.start().position, stops[on].turbine.position)
          and every at in 0..on + 1 {
            day.is_within_return_time(stops[at].turbine.position, stops[on].turbine.position)
          }
      }
    }
  }

  every_fetch(day, stops, on => {
    occupied = stops[on].turbine.position
    day.is_within_return_time(day.start().position, occupied) and every at in 0..on + 1 {
      day.is_within_return_time(stops[at].turbine.position, occupied)
    }
  })
}

// A stop's layover comes before its transfer, so a team is out during its pickup's, and not during
// its drop-off's.
fn layovers_are_near(day: Day, stops: [Stop]) -> Bool {
  claim if result {
    every off in 0..stops.size {
      every on in off + 1..stops.size {
        if is_stay(stops[off], stops[on]) {
          every at in off + 1..on + 1 { layover_is_near(day, stops[at], stops[off]) }
        }
      }
    }
  }

  every_stay(stops, (off, on) => {
    every at in off + 1..on + 1 { layover_is_near(day, stops[at], stops[off]) }
  })
}

fn layovers_are_near_until_fetched(day: Day, stops: [Stop]) -> Bool {
  claim if result {
    every on in 0..stops.size {
      if is_fetch(day, stops[on]) {
        every at in 0..on + 1 { layover_is_near(day, stops[at], stops[on]) }
      }
    }
  }

  every_fetch(day, stops, on => {
    every at in 0..on + 1 { layover_is_near(day, stops[at], stops[on]) }
  })
}

// A layover on a day with no mooring breaks the rule about sailing.
fn layover_is_near(day: Day, stop: Stop, occupied: Stop) -> Bool {
  stop.layover is none
    or day.mooring is not some(mooring)
    or day.is_within_return_time(mooring.site.position, occupied.turbine.position)
}

fn legs_can_be_sailed(day: Day, plan: Plan) -> Bool {
  (last_place, last_time) = plan.start_of_leg(day, plan.stops.size)
  leaves_in_time = match day.so_far {
    some(so_far) => plan.leaves == so_far.now
    none => day.leave_after <= plan.leaves
  }

  leaves_in_time
    and plan.returns <= day.back_by
    and last_time + day.sailing_minutes(last_place, day.harbour.position) <= plan.returns
    and every at, stop in plan.stops {
      (place, time) = plan.start_of_leg(day, at)
      time + day.sailing_minutes(place, stop.turbine.position) <= stop.arrives <= stop.starts
        and stop.ends == stop.starts + day.boat.transfer_minutes
    }
}

fn layovers_can_be_sailed(day: Day, plan: Plan) -> Bool {
  every at, stop in plan.stops {
    (place, time) = plan.start_of_leg(day, at)
    stop.layover is not some(layover)
      or (day.mooring?.site.position is some(buoy)
        and time + day.sailing_minutes(place, buoy) <= layover.arrives < layover.leaves
        and layover.leaves + day.sailing_minutes(buoy, stop.turbine.position) <= stop.arrives)
  }
}

fn jobs_are_staffed(day: Day, stops: [Stop]) -> Bool {
  stops.all(stop => {
    day.jobs.get(stop.job) is some(job)
      and stop.turbine == job.turbine
      and has_no_repeats(stop.team)
      and (is_fetch(day, stop) or team_suits(day, stop.team, job))
  })
}

fn team_suits(day: Day, team: [Size], job: Job) -> Bool {
  team.size == job.people and job.skills.all(skill => {
    team.any(person => {
      day.technicians.get(person) is some(technician) and technician.skills.has(skill)
    })
  })
}

fn jobs_get_their_time(day: Day, stops: [Stop]) -> Bool {
  every_stay(stops, (off, on) => {
    day.jobs.get(stops[off].job) is some(job) and stops[off].ends + job.minutes <= stops[on].starts
  })
}

fn jobs_are_accounted_for(day: Day, plan: Plan) -> Bool {
  plan.jobs_left.all(job => job < day.jobs.size) and every job in 0..day.jobs.size {
    drop_offs = plan.stops.count(stop => stop.job == job and stop.action is :drop_off)
    pick_ups = plan.stops.count(stop => stop.job == job and stop.action is :pick_up)
    times_left = plan.jobs_left.count(left => left == job)
    if day.team_out(job) is some(out) {
      is_cut_short = plan.stops.any(stop => stop.job == job and stop.starts < out.ready_at)
      drop_offs == 0 and pick_ups == 1 and times_left == Int(is_cut_short)
    } else {
      drop_offs == pick_ups and drop_offs + times_left == Int(not day.is_done(job))
    }
  }
}
