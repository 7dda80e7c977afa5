// The rules that a plan has to keep, one for each in NOTES.md. They judge a finished plan, and
// share nothing with the search for one but the sailing times and the forecast.
import ./day { Day }
import ./plan { Plan, Stop, is_aboard, is_stay }

pub table Rule | text: Str {
  pickups      | "everyone dropped off is picked up"
  head_count   | "the head count is exact"
  waves        | "nobody is out in waves above the limit"
  return_time  | "the boat stays within the return time"
  sailing      | "the boat can keep the timetable"
  teams        | "each job gets its team and its time"
  jobs         | "each job is done once or left"
}

pub fn Rule.holds(self, day: Day, plan: Plan) -> Bool {
  match self {
    :pickups => stops_pair_up(plan.stops)
    :head_count => everyone_has_a_seat(day, plan)
      and nobody_is_in_two_places(plan.stops)
      and head_counts_match(plan)
    :waves => stays_are_calm(day, plan.stops)
    :return_time => boat_stays_near(day, plan.stops)
    :sailing => legs_can_be_sailed(day, plan)
    :teams => jobs_are_staffed(day, plan.stops) and jobs_get_their_time(day, plan.stops)
    :jobs => jobs_are_accounted_for(day, plan)
  }
}

fn stops_pair_up(stops: [Stop]) -> Bool {
  every at, stop in stops {
    match stop.action {
      :drop_off => any later in at + 1..stops.size { is_stay(stop, stops[later]) }
      :pick_up => any earlier in 0..at { is_stay(stops[earlier], stop) }
    }
  }
}

// Asks `holds` about each stay, by the indexes of its drop-off and its pickup.
inline fn every_stay(stops: [Stop], holds: fn(Int, Int) -> Bool) -> Bool {
  every off in 0..stops.size {
    every on in off + 1..stops.size { not is_stay(stops[off], stops[on]) or holds(off, on) }
  }
}

fn has_no_repeats(ids: [Size]) -> Bool {
  every i in 0..ids.size {
    every j in 0..i { ids[i] != ids[j] }
  }
}

fn everyone_has_a_seat(day: Day, plan: Plan) -> Bool {
  plan.passengers.size <= day.boat.seats
    and has_no_repeats(plan.passengers)
    and plan.passengers.all(person => person < day.technicians.size)
    and plan.stops.all(stop => stop.team.all(person => plan.passengers.has(person)))
}

fn nobody_is_in_two_places(stops: [Stop]) -> Bool {
  claim if result {
    every off in 0..stops.size {
      every on in off + 1..stops.size {
        if is_stay(stops[off], stops[on]) {
          every between in off + 1..on {
            every person in stops[off].team { not stops[between].team.has(person) }
          }
        }
      }
    }
  }

  every_stay(stops, (off, on) => {
    every between in off + 1..on {
      not stops[off].team.any(person => stops[between].team.has(person))
    }
  })
}

// This calls the roll at each stop, where the planner only adds and subtracts.
fn head_counts_match(plan: Plan) -> Bool {
  every at, stop in plan.stops {
    stop.head_count == plan.passengers.count(person => is_aboard(person, plan.stops[..at + 1]))
  }
}

fn stays_are_calm(day: Day, stops: [Stop]) -> Bool {
  every_stay(stops, (off, on) => day.sea.is_calm(stops[off].starts, stops[on].ends))
}

fn boat_stays_near(day: Day, stops: [Stop]) -> Bool {
  claim if result {
    every off in 0..stops.size {
      every on in off + 1..stops.size {
        if is_stay(stops[off], stops[on]) {
          every at in off..on + 1 {
            day.is_within_return_time(stops[at].turbine.position, stops[off].turbine.position)
          }
        }
      }
    }
  }

  every_stay(stops, (off, on) => {
    every at in off..on + 1 {
      day.is_within_return_time(stops[at].turbine.position, stops[off].turbine.position)
    }
  })
}

fn legs_can_be_sailed(day: Day, plan: Plan) -> Bool {
  (last_place, last_time) = plan.start_of_leg(day, plan.stops.size)
  day.leave_after <= plan.leaves
    and plan.returns <= day.back_by
    and last_time + day.sailing_minutes(last_place, day.harbour.position) <= plan.returns
    and every at, stop in plan.stops {
      (place, time) = plan.start_of_leg(day, at)
      time + day.sailing_minutes(place, stop.turbine.position) <= stop.arrives <= stop.starts
        and stop.ends == stop.starts + day.boat.transfer_minutes
    }
}

fn jobs_are_staffed(day: Day, stops: [Stop]) -> Bool {
  stops.all(stop => {
    day.jobs.get(stop.job) is some(job)
      and stop.turbine == job.turbine
      and stop.team.size == job.people
      and has_no_repeats(stop.team)
      and job.skills.all(skill => {
        stop.team.any(person => {
          day.technicians.get(person) is some(technician) and technician.skills.has(skill)
        })
      })
  })
}

fn jobs_get_their_time(day: Day, stops: [Stop]) -> Bool {
  every_stay(stops, (off, on) => {
    day.jobs.get(stops[off].job) is some(job) and stops[off].ends + job.minutes <= stops[on].starts
  })
}

fn jobs_are_accounted_for(day: Day, plan: Plan) -> Bool {
  plan.jobs_left.all(job => job < day.jobs.size) and every job in 0..day.jobs.size {
    drop_offs = plan.stops.count(stop => stop.job == job and stop.action is :drop_off)
    pick_ups = plan.stops.count(stop => stop.job == job and stop.action is :pick_up)
    drop_offs == pick_ups and drop_offs + plan.jobs_left.count(left => left == job) == 1
  }
}
