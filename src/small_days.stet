// Lists all the ways to plan a small day, so that the best of them can be taken.
//
// An order of calls has only one timing worth having, which `route.schedule` gives. Who can do its
// jobs depends only on which of them overlap.
import ./day { Day, JobId, PersonId }
import ./route { Call, Route }

// At these limits there are nearly 3,000 orders, and up to 70 teams for each job.
const most_jobs = 4
const most_technicians = 8

// A set of technicians, as a bit mask.
type People = u8

// One of an order's jobs. Those that it `overlaps` are given by their places in the same list, and
// come before it.
data Need { job: JobId, overlaps: List<Size> }

// Less is better. These are the two measures of a Score that the choice of teams decides.
data Cost { passengers: Int, different_teams: Int }

Cost is Ordered

// A team for each of the first few needs.
data Staffing { teams: List<People>, cost: Cost }

pub fn is_small(day: Day) -> Bool {
  day.jobs_to_do().size <= most_jobs and day.technicians.size <= most_technicians
}

// Returns a route, with its best teams, for each order of calls that's safe and can be staffed.
pub fn every_route(day: Day) -> List<Route> {
  require is_small(day)

  jobs = day.jobs_to_do()
  choices = Map.of(jobs, job => (job, possible_teams(day, job)))
  var routes = List<Route>(), known = Map<List<Need>, Map<JobId, List<PersonId>>?>()
  for calls in orders(day, day.jobs_out(), jobs.filter(job => day.is_new(job))) {
    needs = needs_of(calls)
    teams = known.get_or_insert_by(needs, () => best_teams(day, needs, choices)) else continue
    if Route.of(day, calls, teams) is some(found) { routes.push(found) }
  }

  routes
}

// Every order that picks up the teams that are `out`, and does any of the `new` jobs, without
// occupying two turbines that are too far apart.
fn orders(day: Day, out: [JobId], new: [JobId]) -> List<List<Call>> {
  var found = List<List<Call>>()
  if out.is_empty() { found.push([]) }
  for job in out {
    for rest in orders(day, out.filter(other => other != job), new) {
      found.push([Call { action: :pick_up, job }] + rest)
    }
  }

  for job in new {
    if not out.all(other => day.can_overlap(job, other)) { continue }
    for rest in orders(day, out + [job], new.filter(other => other != job)) {
      found.push([Call { action: :drop_off, job }] + rest)
    }
  }

  found
}

fn needs_of(calls: [Call]) -> List<Need> {
  jobs = calls.filter(call => call.action is :pick_up).map(call => call.job).sorted()
  List.filled_by(jobs.size, at => Need {
    job: jobs[at],
    overlaps: List.filled_by(at, other => Size(other)).filter(other => {
      not follows(calls, jobs[at], jobs[other]) and not follows(calls, jobs[other], jobs[at])
    }),
  })
}

// Whether a job has a drop-off, and it comes after the other's pickup.
fn follows(calls: [Call], job: JobId, other: JobId) -> Bool {
  calls.find(Call { action: :drop_off, job }) is some(drop_off)
    and calls[..drop_off].has(Call { action: :pick_up, job: other })
}

// These have the fewest passengers, and then are the fewest different teams.
fn best_teams(
  day: Day,
  needs: [Need],
  choices: Map<JobId, List<People>>,
) -> Map<JobId, List<PersonId>>? {
  var search = Search {
    seats: day.boat.seats,
    needs,
    choices: needs.map(need => choices[need.job]),
  }

  search.add_teams(mask_of(day.so_far?.passengers() else []), 0)
  best = try search.best
  Map.of_pairs(List.filled_by(needs.size, at => (needs[at].job, members(best.teams[at]))))
}

// `choices` has the possible teams for each need, and `teams` those that are being tried.
type Search {
  seats: Int,
  needs: [Need],
  choices: List<List<People>>,
  teams: List<People> = [],
  best: Staffing? = none,
}

// Tries every team for the needs that are left. One more team never lowers the cost.
fn Search.add_teams(edit self, passengers: People, different_teams: Int) {
  cost = Cost { passengers: passengers.count_ones(), different_teams }
  if cost.passengers > @seats or (@best is some(rival) and rival.cost <= cost) { return }
  next = @teams.size
  if next == @needs.size {
    @best = Staffing { teams: @teams, cost }
    return
  }

  var busy: People = 0
  for other in @needs[next].overlaps { busy |= @teams[other] }
  for team in @choices[next].filter(team => (team & busy) == 0) {
    is_new = not @teams.has(team)
    @teams.push(team)
    @add_teams(passengers | team, different_teams + Int(is_new))
    _ = @teams.pop()
  }
}

fn possible_teams(day: Day, id: JobId) -> List<People> {
  if day.team_out(id) is some(out) { return [mask_of(out.team)] }
  job = day.jobs[id]
  List.filled_by(1 << day.technicians.size, team => People(team)).filter(team => {
    people = members(team)
    people.size == job.people
      and (day.so_far is not some(so_far) or people.all(person => so_far.passengers().has(person)))
      and job.skills.all(skill => people.any(person => day.technicians[person].skills.has(skill)))
  })
}

fn mask_of(people: [PersonId]) -> People { People(people.sum(person => 1 << person)) }

fn members(people: People) -> List<PersonId> {
  List.filled_by(most_technicians, one => PersonId(one)).filter(one => ((people >> one) & 1) == 1)
}
