// Chooses the order in which to fetch the teams that are out.
import random { Rng }
import ./best_order
import ./day { Day, JobId }
import ./refusal { Cause }
import ./route { Call, Route, Timing }

// Improving an order stops once this many calls have been timed, which takes a second or two.
const most_calls_timed = 10_000_000

// A shake that moves more teams than this seldom fits.
const most_moved = 3

// An order that doesn't fit is judged only by the minutes that it's over.
data Cost { overrun: Int = 0, timing: Timing = Timing { returns: 0, sailing_minutes: 0 } }

Cost is Ordered

// Returns the route that the search starts from, which has no new job, or fails with the cause if
// there's no safe plan. None of this depends on `--rounds`.
pub fn first_route(day: Day) -> Route {
  // With few enough teams, it only fails with the cause that src/refusal.stet proves to be true.
  claim if day.jobs_out().size <= refusal.most_teams_for_exact {
    fails == (refusal.find(day) is not none)
  }

  teams_out = day.jobs_out().size
  if teams_out > refusal.most_teams_for_exact {
    return guessed_route(day) else fail Cause.not_found
  }

  if refusal.find(day) is some(cause) { fail cause }
  if teams_out == 0 { return Route.empty(day) }

  // All that's left to improve in the best order is how early its transfers are.
  order = best_order.find(day) else panic("nothing rules out every order")
  Route.fetching(day, improved(day, order)) else panic("it's no worse than an order that fits")
}

// Starts once from an order that's quick, and once from one that lets teams finish.
fn guessed_route(day: Day) -> Route? {
  jobs = day.jobs_out()
  if jobs.size * day.boat.transfer_minutes > day.back_by { return none }
  if refusal.is_too_spread(day, refusal.occupied(day)) { return none }
  readiest_first = jobs.sorted_by(job => day.team_out(job)?.ready_at else panic("its team is out"))
  [nearest_first(day), readiest_first]
    .filter_map(order => Route.fetching(day, improved(day, order)))
    .min_by(found => found.timing)
}

fn nearest_first(day: Day) -> List<JobId> {
  var waiting = day.jobs_out(), order = List<JobId>(), place = day.start().position
  while waiting.find_min_by(job => day.sailing_minutes(place, day.jobs[job].turbine.position))
      is some(at) {
    place = day.jobs[waiting[at]].turbine.position
    order.push(waiting.remove(at))
  }

  order
}

// Returns an order that's no worse. A change is kept if it beats the order that it was made to, or
// the one of a while ago, which gets the search out of most dead ends.
fn improved(day: Day, take order: List<JobId>) -> List<JobId> {
  tries = min(20 * order.size.pow(3), most_calls_timed / order.size)
  var rng = random.new(0), least = cost(day, order)
  var current = copy order, current_cost = least
  var earlier = List.filled(1 + tries / order.size.pow(2) / 4, least)
  for attempt in 0..tries {
    changed = rearranged(current, edit rng)
    new_cost = cost(day, changed)
    if new_cost < least {
      order = changed
      least = new_cost
    }

    if new_cost <= current_cost or new_cost < earlier[attempt % earlier.size] {
      current = changed
      current_cost = new_cost
    }

    earlier[attempt % earlier.size] = current_cost
  }

  order
}

// Moves one job, swaps two, or turns a stretch around.
fn rearranged(take order: List<JobId>, edit rng: Rng) -> List<JobId> {
  (from, to) = (rng.below(order.size), rng.below(order.size))
  match rng.below(3) {
    0 => {
      job = order.remove(from)
      order.insert(to, job)
    }
    1 => order.swap(from, to)
    else => order[min(from, to)..max(from, to) + 1].reverse()
  }

  order
}

fn cost(day: Day, order: [JobId]) -> Cost {
  var calls = order.map(job => Call { action: :pick_up, job })
  if route.schedule(day, edit calls) is some(timing) { return Cost { timing } }

  start = day.start()
  var place = start.position, time: Int = start.time
  for job in order {
    time += day.sailing_minutes(place, day.jobs[job].turbine.position) + day.boat.transfer_minutes
    place = day.jobs[job].turbine.position
  }

  must_leave = day.back_by - day.sailing_minutes(place, day.harbour.position)
  Cost { overrun: time - min(day.sea.first_rough_minute(start.time), must_leave) }
}

// Tries fetching a few teams at other points of the route, which may make room for a new job.
pub fn shake(day: Day, edit shaken: Route, edit rng: Rng) {
  var calls = copy shaken.calls
  for job in rng.sample(day.jobs_out(), rng.between(1, most_moved)) {
    fetch = calls.remove(calls.find_where(call => call.job == job) else panic("it's in the route"))
    last = calls.find_where(call => has_to_wait_for(day, shaken, call, job)) else calls.size
    calls.insert(rng.between(0, last), fetch)
  }

  shaken.reorder(day, calls)
}

// A drop-off waits for a fetch if it needs one of that team, or is too far from them.
fn has_to_wait_for(day: Day, planned: Route, call: Call, fetched: JobId) -> Bool {
  call.action is :drop_off
    and (not day.can_overlap(call.job, fetched)
      or planned.teams[call.job].any(person => planned.teams[fetched].has(person)))
}
