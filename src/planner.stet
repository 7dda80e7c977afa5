// Searches for a good plan: it fills the day greedily, and then over and over takes some jobs out
// and fills the room again. The seed is fixed, so the same day always gives the same plan. On a
// small day, it also tries every plan there is.
import random { Rng }
import ./day { Day, JobId, PersonId }
import ./fetching
import ./insertion
import ./layovers
import ./obstacles
import ./refusal { Cause }
import ./route { Route }
import ./score { Score, person_minutes }
import ./small_days
import ./timetable { Timetable }

pub const default_rounds = 3000

// These keep a round quick, however long the list of jobs is.
const most_removed = 20
const most_newcomers = 15

// Going on from a worse route now and then gets the search out of a dead end.
const chance_of_worse = 0.05

// Fails with the cause if there's no safe plan, or if the search has a bug, with the rule that its
// plan broke.
pub fn plan_day(day: Day, rounds: Size) -> Timetable {
  claim if succeeds { result.day == day }
  claim if fails Cause and day.jobs_out().size <= 12 { refusal.find(day) is not none }

  var best = search(day, rounds)
  if small_days.is_small(day) { try_every_route(day, edit best) }
  timetable.approve(day, layovers.add(day, best.to_plan(day)))
}

fn try_every_route(day: Day, edit best: Route) {
  for rival in small_days.every_route(day) {
    if not Score.of(day, rival).beats(Score.of(day, best)) { continue }

    // One that keeps a team waiting is passed over, since the one without that wait is listed too.
    if not rival.keeps_a_team_waiting(day) { best = rival }
  }
}

fn search(day: Day, rounds: Size) -> Route {
  var rng = random.new(0)
  jobs = possible_jobs(day)
  var best = fetching.first_route(day)
  if not jobs.is_empty() { add_jobs(day, edit best, jobs, rounds, edit rng) }

  // A team that's picked up sooner may be free for another job.
  //
  // This stops, because `fill` only ever adds jobs, and the day has only so many. Between those,
  // each move either gives a team that's cut short more time to work, or else makes a pickup
  // earlier and nothing later. No move takes work away, so neither can go on for ever.
  while best.hasten_pickups(day) {
    fill(day, edit best, jobs, least_skilled_first(day), edit rng)
  }

  best
}

fn add_jobs(day: Day, edit best: Route, jobs: [JobId], rounds: Size, edit rng: Rng) {
  fill(day, edit best, jobs, least_skilled_first(day), edit rng)
  var current = copy best
  for _ in 0..rounds {
    changed = shaken(day, current, jobs, edit rng)
    new_score = Score.of(day, changed)
    if new_score.beats(Score.of(day, best)) { best = changed }
    if not Score.of(day, current).beats(new_score) or rng.chance(chance_of_worse) {
      current = changed
    }
  }

  // A round offers room to only some of the jobs, so this offers it to them all.
  fill(day, edit best, jobs, least_skilled_first(day), edit rng)
  if day.so_far is none { seat_specialists(day, edit best, jobs, edit rng) }
}

// The new jobs that could be done if there were no others. The highest priority comes first, and
// then the smallest job, which leaves room for more.
fn possible_jobs(day: Day) -> List<JobId> {
  List
    .filled_by(day.jobs.size, job => JobId(job))
    .filter(job => day.is_new(job) and obstacles.find(day, job) is :no_room)
    .sorted_by(job => (-day.jobs[job].priority, person_minutes(day, job)))
}

fn fill(day: Day, edit route: Route, jobs: [JobId], roster: [PersonId], edit rng: Rng) {
  for job in jobs {
    if not route.teams.has(job) {
      insertion.add_if_it_fits(day, edit route, job, roster, edit rng)
    }
  }
}

// A round only frees a seat by taking out all of a passenger's jobs, which seldom happens if they
// have many. So this hands such seats to specialists, wherever that gets another job done.
fn seat_specialists(day: Day, edit route: Route, jobs: [JobId], edit rng: Rng) {
  roster = least_skilled_first(day)
  for job in jobs {
    if route.teams.has(job) { continue }
    insertion.add_with_stand_ins(day, edit route, job, roster, edit rng)

    // Whoever has joined may be able to do other jobs too.
    if route.teams.has(job) { fill(day, edit route, jobs, roster, edit rng) }
  }
}

// Takes a few jobs out, and offers their room to them and to others, in a new order.
fn shaken(day: Day, take route: Route, jobs: [JobId], edit rng: Rng) -> Route {
  newcomers = rng.sample(jobs.filter(job => not route.teams.has(job)), most_newcomers)

  // Drawing twice favours small changes. The route may be empty, if the search for a team gave up.
  added = route.teams.keys().filter(job => day.team_out(job) is none)
  upper = rng.between(1, added.size.clamp(1, most_removed))
  removed = rng.sample(added, rng.between(1, upper))
  route.remove(day, removed)
  if not day.jobs_out().is_empty() and rng.chance(0.5) { fetching.shake(day, edit route, edit rng) }

  var offered = removed + newcomers, roster = least_skilled_first(day)
  rng.shuffle(edit offered)
  if rng.chance(0.5) { offered.sort_by(job => -day.jobs[job].priority) }
  if rng.chance(0.5) { rng.shuffle(edit roster) }

  // At sea, a job's best slot is often one that spares a team that's out and blocks the next job.
  if day.so_far is not none and offered.first() is some(job) and rng.chance(0.3) {
    insertion.add_if_it_fits(day, edit route, job, roster, edit rng, is_hasty: true)
  }

  fill(day, edit route, offered, roster, edit rng)
  route
}

// This order keeps specialists free for the jobs that need them.
fn least_skilled_first(day: Day) -> List<PersonId> {
  List
    .filled_by(day.technicians.size, person => PersonId(person))
    .sorted_by(person => day.technicians[person].skills.size)
}
