// Searches for a good plan. The same day always gives the same one.
import random
import ./day { Day, JobId, PersonId }
import ./insertion
import ./route { Route }
import ./timetable { Timetable }

// Fails only if the search has a bug, with the rule that its plan broke.
pub fn plan_day(day: Day) -> Timetable {
  claim if succeeds { result.day == day }

  var rng = random.new(0)
  timetable.approve(day, first_route(day, edit rng).to_plan(day))
}

// Takes the jobs by priority, and the short ones first, since they leave room for more.
fn first_route(day: Day, edit rng: random.Rng) -> Route {
  var route = Route.empty(day)
  roster = least_skilled_first(day)
  for job in route.jobs_left(day)
      .sorted_by(id => (-day.jobs[id].priority, person_minutes(day, id))) {
    insertion.add_if_it_fits(day, edit route, job, roster, edit rng)
  }

  route
}

fn person_minutes(day: Day, job: JobId) -> Int { day.jobs[job].people * day.jobs[job].minutes }

// This order keeps specialists free for the jobs that need them.
fn least_skilled_first(day: Day) -> List<PersonId> {
  List
    .filled_by(day.technicians.size, person => PersonId(person))
    .sorted_by(person => day.technicians[person].skills.size)
}
