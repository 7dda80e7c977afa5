// A slow model of the best plan, which tries every order, every team and every hour to wait for. It
// judges the whole planner here, and the search alone in src/planner.tests.
//
// It must share nothing with src/route.stet or src/small_days.stet, or one slip would change both.
// So it reads the day's own fields, and has its own timing and choice of teams.
import random { Rng }
import ./day { Day, JobId, PersonId, SoFar, TeamOut }
import ./plan { Plan }
import ./planner
import ./refusal { Cause }
import ./sailing { Position }
import ./samples { is_calm_hour, minutes_between, random_day }

// The priority that's finished of the jobs that are out, then of the new ones, and then the
// person-minutes of both.
data Worth { out: Int = 0, new: Int = 0, work: Int = 0 }

Worth is Ordered

// From the harbour, it's as if the boat resumed there with the whole roster to choose from.
fn state_of(day: Day) -> SoFar {
  day.so_far else SoFar {
    now: day.leave_after,
    boat_at: day.harbour,
    aboard: List.filled_by(day.technicians.size, person => PersonId(person)),
    out: Map(),
    done: [],
  }
}

// Adds a job whose team is picked up at this time.
fn Worth.add(edit self, day: Day, id: JobId, fetched: Int) {
  job = day.jobs[id]
  state = state_of(day)
  if state.out.get(id) is some(out) {
    if fetched >= out.ready_at { @out += job.priority }
    @work += out.team.size * max(min(fetched, out.ready_at) - state.now, 0)
  } else {
    @new += job.priority
    @work += job.people * job.minutes
  }
}

fn worth_of(day: Day, made: Plan) -> Worth {
  var worth = Worth {}
  for stop in made.stops {
    if stop.action is :pick_up { worth.add(day, stop.job, stop.starts) }
  }

  worth
}

// An order lists the job of each stop. A job's team is picked up if it's out, and else dropped off.
fn every_order(out: [JobId], new: [JobId]) -> List<List<JobId>> {
  var orders = List<List<JobId>>()
  if out.is_empty() { orders.push([]) }
  for id in out {
    for rest in every_order(out.filter(other => other != id), new) { orders.push([id] + rest) }
  }

  for id in new {
    for rest in every_order(out + [id], new.filter(other => other != id)) {
      orders.push([id] + rest)
    }
  }

  orders
}

data Stay { job: JobId, since: Int, until: Int }

// Whether the boat could make these stops safely, and leave each team that's out until its time.
fn fits(day: Day, order: [JobId], place: Position, now: Int, out: [Stay]) -> Bool {
  is_far = out.any(
    stay => minutes_between(day, place, day.jobs[stay.job].turbine.position) > day.return_minutes
  )
  if is_far or now + minutes_between(day, place, day.harbour.position) > day.back_by {
    return false
  }

  id = order.first() else return true
  turbine = day.jobs[id].turbine.position
  arrives = now + minutes_between(day, place, turbine)
  transfer = day.boat.transfer_minutes
  if out.first_where(stay => stay.job == id) is some(stay) {
    ends = max(arrives, stay.until) + transfer
    return (every hour in stay.since / 60..=(ends - 1) / 60 { is_calm_hour(day, hour) })
      and fits(day, order[1..], turbine, ends, out.filter(other => other.job != id))
  }

  var times: List<Int> = [arrives]
  for hour in arrives / 60 + 1..24 {
    if out.is_empty() and not is_calm_hour(day, hour - 1) { times.push(hour * 60) }
  }

  times.any(since => {
    stay = Stay { job: id, since, until: since + transfer + day.jobs[id].minutes }
    fits(day, order[1..], turbine, since + transfer, out + [stay])
  })
}

// No timing of this order is worth more, since each team that's out is taken to work for as long as
// it could if the others didn't matter.
fn most_worth(day: Day, order: [JobId]) -> Worth? {
  state = state_of(day)
  (place, now) = (state.boat_at.position, state.now)
  out = state.out.keys().map(job => Stay { job, since: now, until: now })
  if not fits(day, order, place, now, out) { return none }
  var worth = Worth {}
  for id in Set.of(order) {
    minutes =
      List.filled_by(max((state.out.get(id)?.ready_at else now) - now, 0), at => now + at + 1)
    worked = minutes.partition_point(until => {
      fits(day, order, place, now, out.map(stay => if stay.job == id {
        Stay { ..stay, until }
      } else {
        stay
      }))
    })

    worth.add(day, id, now + worked)
  }

  worth
}

// Sets of people are bit masks.
fn mask_of(people: [PersonId]) -> Int { people.sum(person => 1 << person) }

fn teams_for(day: Day, id: JobId) -> List<Int> {
  job = day.jobs[id]
  state = state_of(day)
  allowed = state.aboard + state.out.values().flat_map(out => out.team)
  List.filled_by(1 << day.technicians.size, team => team).filter(team => {
    members = allowed.filter(person => ((team >> person) & 1) == 1)
    mask_of(members) == team
      and members.size == job.people
      and job.skills.all(skill => members.any(person => day.technicians[person].skills.has(skill)))
  })
}

// `out` has each job's team while it's on its turbine, and otherwise 0.
fn can_be_staffed(
  day: Day,
  order: [JobId],
  teams: [List<Int>],
  edit out: [Int],
  sailing: Int,
) -> Bool {
  if sailing.count_ones() > day.boat.seats { return false }
  id = order.first() else return true
  before = out[id]
  busy = out.sum()
  var is_possible = false
  if before != 0 {
    out[id] = 0
    is_possible = can_be_staffed(day, order[1..], teams, edit out, sailing)
  } else {
    for team in teams[id] {
      if is_possible or (team & busy) != 0 { continue }
      out[id] = team
      is_possible = can_be_staffed(day, order[1..], teams, edit out, sailing | team)
    }
  }

  out[id] = before
  is_possible
}

// Returns an order that's worth more than `planned`, or if that's none, any that's safe.
fn better_order(day: Day, planned: Worth?) -> List<JobId>? {
  state = state_of(day)
  teams = List.filled_by(day.jobs.size, id => teams_for(day, id))
  new = List
    .filled_by(day.jobs.size, id => JobId(id))
    .filter(id => not state.out.has(id) and not state.done.has(id) and not teams[id].is_empty())
  var out = List.filled_by(day.jobs.size, id => mask_of(state.out.get(id)?.team else []))
  for order in every_order(state.out.keys(), new) {
    worth = most_worth(day, order) else continue
    if planned is some(rival) and worth <= rival { continue }
    if can_be_staffed(day, order, teams, edit out, 0) { return order }
  }

  none
}

pub fn check_has_no_plan(day: Day) { expect better_order(day, none) is none }

// The model mustn't pass for want of finding anything, so it has to match the plan as well.
pub fn check_has_best_priority(day: Day, made: Plan) {
  worth = worth_of(day, made)
  expect better_order(day, Worth { ..worth, work: -1 }) is not none
  expect better_order(day, Worth { ..worth, work: Int.max_value() }) is none
}

// The same, for priority and then for work.
fn check_is_best(day: Day, made: Plan) {
  worth = worth_of(day, made)
  expect better_order(day, Worth { ..worth, work: worth.work - 1 }) is not none
  expect better_order(day, worth) is none
}

// Three or four jobs are to be done, and time, seats and skills are all short. Half of these days
// are taken up at sea.
fn tight_day(seed: Int) -> Day {
  var rng = random.new(seed + 3)
  var tight = random_day(seed, rng.between(3, 4), rng.between(2, 8))
  tight.boat.seats = rng.between(tight.technicians.size / 2, tight.technicians.size)
  if rng.chance(0.7) { tight.return_minutes += 20 }
  for edit job in tight.jobs { job.people = rng.between(1, min(tight.boat.seats, 3)) }
  rough_from = tight.leave_after / 60 + rng.between(4, 10)
  for hour in rough_from..rough_from + rng.between(0, 5) { tight.sea.forecast[hour] = none }
  if rng.chance(0.5) { tight } else { taken_up_at_sea(tight, edit rng) }
}

fn taken_up_at_sea(take tight: Day, edit rng: Rng) -> Day {
  tight.boat.seats = tight.technicians.size
  now = tight.leave_after + rng.between(0, 180)
  var people = List.filled_by(tight.technicians.size, person => PersonId(person))
  rng.shuffle(edit people)
  var out = Map<JobId, TeamOut>()
  for id in 0..rng.between(0, tight.jobs.size) {
    if people.is_empty() { break }
    team = people.split_off(people.size - rng.between(1, min(people.size, 2))).sorted()
    out[id] = TeamOut { team, ready_at: now + rng.between(-30, 400) }
  }

  // A job that's done doesn't count toward the limit.
  tight.jobs.push(tight.jobs[0])
  tight.so_far = SoFar {
    now,
    boat_at: tight.jobs[rng.below(tight.jobs.size)].turbine,
    aboard: rng.sample(people, rng.between(0, 3)).sorted(),
    out,
    done: [tight.jobs.size - 1],
  }

  tight
}

fn check_planner(small: Day, rounds: Size) {
  found = planner.plan_day(small, rounds).plan catch Cause(_) { return check_has_no_plan(small) }
  check_is_best(small, found)
}

test "a day of up to four jobs and eight technicians loses no priority and no work" (seed: u32) {
  set_time_limit(120s)
  check_planner(tight_day(seed), seed % 50)
}

test "such a day loses neither, even with no search at all" {
  set_time_limit(120s)
  check_planner(tight_day(each(0..500)), 0)
}
