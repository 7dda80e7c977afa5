// Fits one more job into a route, without changing the order of the others.
import random { Rng }
import ./day { Day, JobId, PersonId }
import ./route { Call, Route, Slot, Timing }
import ./stand_ins
import ./teams { Candidate }

// Every pair of gaps is timed on a route of up to 40 calls. On a longer one, only a sample is, so
// that the work stays about the same.
const work_per_job = 41 * 41 * 41

// A place between two calls when the job's team could be out. The team could stay out from one gap
// to another of the same stretch.
data Gap { index: Size, stretch: Size }

data Choice<T> { slot: Slot, timing: Timing, staffing: T }

// Adds the job where it has the best timing, or leaves the route alone if it doesn't fit.
// Its team is drawn from those who already sail, and then from the rest, each in the order of
// `roster`. If `is_hasty`, it looks at only about half of the gaps.
pub fn add_if_it_fits(
  day: Day,
  edit route: Route,
  job: JobId,
  roster: [PersonId],
  edit rng: Rng,
  is_hasty: Bool = false,
) {
  choice = best_choice(
    day,
    route,
    job,
    is_hasty,
    edit rng,
    slot => team_for(day, route, job, slot, roster),
  ) else return
  route.add(day, job, choice.slot, choice.staffing)
}

// Adds a job whose specialists have no seats, if they can stand in for passengers in the other
// jobs.
pub fn add_with_stand_ins(
  day: Day,
  edit route: Route,
  job: JobId,
  roster: [PersonId],
  edit rng: Rng,
) {
  choice = best_choice(
    day,
    route,
    job,
    false,
    edit rng,
    slot => with_stand_ins(day, copy route, job, slot, roster),
  ) else return
  route = choice.staffing
}

// Of the slots that fit in the day and that `staff` finds people for, this has the best timing. A
// new job is never worth the priority of one that's already out.
fn best_choice<T>(
  day: Day,
  route: Route,
  job: JobId,
  is_hasty: Bool,
  edit rng: Rng,
  staff: fn(Slot) -> T?,
) -> Choice<T>? {
  var gaps = gaps_to_try(open_gaps(day, route, job), route.calls.size, edit rng)
  if is_hasty { gaps.retain(_ => rng.chance(0.5)) }
  var best: Choice<T>? = none, scratch = List<Call>()
  for first, from in gaps {
    for to in gaps[first..] {
      if to.stretch != from.stretch { break }
      slot = Slot { drop_off: from.index, pick_up: to.index }
      timing = route.timing_with(day, job, slot, edit scratch) else continue
      if timing.priority_lost > route.timing.priority_lost { continue }
      if best is some(rival) and rival.timing <= timing { continue }

      // A later pickup can only leave fewer people free.
      staffing = staff(slot) else break
      best = Choice { slot, timing, staffing }
    }
  }

  best
}

// A gap is open if enough people could be aboard, and no occupied turbine is too far from the
// job's. The boat only goes between occupied turbines, so that keeps it within the return time of
// them all.
fn open_gaps(day: Day, route: Route, id: JobId) -> List<Gap> {
  job = day.jobs[id]
  var aboard: Int = min(day.boat.seats, day.technicians.size), far_teams = 0, stretch = 0
  if day.so_far is some(so_far) {
    aboard = so_far.aboard.size
    far_teams = so_far.out.count((other, _) => not day.can_overlap(id, other))
  }

  var gaps = List<Gap>()
  for index in 0..=route.calls.size {
    if far_teams == 0 and aboard >= job.people {
      gaps.push(Gap { index, stretch })
    } else {
      stretch += 1
    }

    call = route.calls.get(index) else break
    change = match call.action {
      :drop_off => 1
      :pick_up => -1
    }

    aboard -= change * route.teams[call.job].size
    if not day.can_overlap(id, call.job) { far_teams += change }
  }

  gaps
}

// The last gap is always kept, so that a job can go at the end of the day.
fn gaps_to_try(take gaps: List<Gap>, calls: Size, edit rng: Rng) -> List<Gap> {
  affordable = (work_per_job / (calls + 1)).isqrt()
  if gaps.size <= affordable + 1 { return gaps }
  last = gaps.size - 1
  rng.sample(gaps[..last], affordable).sorted_by(gap => gap.index) + [gaps[last]]
}

// Swaps people in from ashore until the job has a team, and returns the route with the job added.
fn with_stand_ins(
  day: Day,
  take route: Route,
  job: JobId,
  slot: Slot,
  roster: [PersonId],
) -> Route? {
  candidates = candidates_for(day, route, slot, roster)
  var free = candidates.filter(one => not one.needs_seat).map(one => one.person)
  for joiner in candidates.filter(one => one.needs_seat).map(one => one.person) {
    leaver = stand_ins.who_gives_way(day, route, day.jobs[job], free, joiner) else continue
    route.hand_over(leaver, joiner)
    free.retain(person => person != leaver)
    free.push(joiner)

    team = team_for(day, route, job, slot, roster) else continue
    route.add(day, job, slot, team)
    return route
  }

  none
}

fn team_for(day: Day, route: Route, job: JobId, slot: Slot, roster: [PersonId]) -> List<PersonId>? {
  candidates = candidates_for(day, route, slot, roster)
  seats_taken = day.technicians.size - candidates.count(one => one.needs_seat)
  spare_seats = if day.so_far is none { day.boat.seats - seats_taken } else { 0 }
  :formed(team) = teams.form(day, day.jobs[job], candidates, spare_seats) else return none
  team
}

// The passengers who are free throughout the slot, and then everyone who is ashore.
fn candidates_for(day: Day, route: Route, slot: Slot, roster: [PersonId]) -> List<Candidate> {
  require roster.size == day.technicians.size

  var is_busy = List.filled(day.technicians.size, false)
  var has_seat = List.filled(day.technicians.size, false)
  if day.so_far is some(so_far) {
    for person in so_far.aboard { has_seat[person] = true }
    for _, out in so_far.out {
      for person in out.team { is_busy[person] = true }
    }
  }

  for index, call in route.calls {
    for person in route.teams[call.job] {
      has_seat[person] = true
      match call.action {
        :drop_off => if index < slot.pick_up { is_busy[person] = true }
        :pick_up => if index < slot.drop_off { is_busy[person] = false }
      }
    }
  }

  var candidates = List<Candidate>()
  for needs_seat in [false, true] {
    for person in roster {
      if not is_busy[person] and has_seat[person] != needs_seat {
        candidates.push(Candidate { person, needs_seat })
      }
    }
  }

  candidates
}
