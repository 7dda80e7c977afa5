// Finds a seat for a specialist, by having them take over all the jobs of one passenger.
import ./day { Day, Job, PersonId }
import ./route { Route }

// Returns one of the `free` passengers whom `joiner` could stand in for, so that those who are free
// would suit the job better.
pub fn who_gives_way(
  day: Day,
  route: Route,
  job: Job,
  free: [PersonId],
  joiner: PersonId,
) -> PersonId? {
  if skills_held(day, job, [joiner]) == 0 { return none }
  before = suitability(day, job, free)
  free.first_where(leaver => {
    can_stand_in(day, route, leaver, joiner)
      and suitability(day, job, swapped(free, leaver, joiner)) > before
  })
}

// Every team that `leaver` is in would still have its job's skills.
fn can_stand_in(day: Day, route: Route, leaver: PersonId, joiner: PersonId) -> Bool {
  route.teams.all((id, team) => {
    not team.has(leaver)
      or skills_held(day, day.jobs[id], swapped(team, leaver, joiner)) == day.jobs[id].skills.size
  })
}

// A group is better for having more of the job's skills between them, and then for having more
// each, since a small team has to cover them all.
fn suitability(day: Day, job: Job, group: [PersonId]) -> (Int, Int) {
  (skills_held(day, job, group), group.sum(person => skills_held(day, job, [person])))
}

fn skills_held(day: Day, job: Job, group: [PersonId]) -> Int {
  job.skills.count(skill => group.any(person => day.technicians[person].skills.has(skill)))
}

fn swapped(group: [PersonId], leaver: PersonId, joiner: PersonId) -> List<PersonId> {
  group.map(person => if person == leaver { joiner } else { person })
}
