import random
import ./day { PersonId }
import ./samples { calm_day, job, minutes_between, orders, random_day_at_sea, resumed, technician }
import ./timetable

// That the transfers are as early as they can be isn't promised, so these days are fixed.
test "with a few teams out, the first route is the best there is" {
  set_time_limit(120s)
  seed = each(0..200)
  at_sea = random_day_at_sea(seed, seed % 7, 0)
  if refusal.find(at_sea) is not none {
    expect first_route(at_sea) fails Cause
    return
  }

  found = first_route(at_sea)
  _ = timetable.approve(at_sea, found.to_plan(at_sea))
  expect found.timing
    == orders(at_sea.jobs_out()).filter_map(order => Route.fetching(at_sea, order)?.timing).min()
}

// One team is on each of the turbines that are 1, 2, 3 and more miles out, and is ready at once.
// They're listed out of order. The boat is at the farthest, and the sea is rough from 12:00.
fn in_a_line(teams: Size, now: Str) -> Day {
  var line = calm_day(List.filled_by(teams, id => job(1 + id * 5 % teams, 60)))
  line.technicians = List.filled(teams, technician("Any"))
  line.boat.seats = teams
  line.sea.forecast[12] = 2
  out = List.filled_by(teams, id => (JobId(id), List.filled(1, PersonId(id)), now))
  resumed(line, now, teams, [], out)
}

test "with 12 teams out the verdict is exact, and with 13 it's only that none was found" {
  set_time_limit(120s)
  expect first_route(in_a_line(12, "09:49")).timing.returns == samples.at("12:01")
  expect first_route(in_a_line(12, "09:50")) fails Cause.too_rough(721)
  expect first_route(in_a_line(13, "09:38")).timing.returns == samples.at("12:01")
  expect first_route(in_a_line(13, "09:39")) fails Cause.not_found
  expect first_route(Day { ..in_a_line(13, "08:00"), return_minutes: 11 }) fails Cause.not_found
}

test "12 teams all finish if one order lets them, with no minute to spare" {
  set_time_limit(120s)
  seed = each(0..20)
  var rng = random.new(seed), tight = Day { ..random_day_at_sea(seed, 12, 0), return_minutes: 100 }
  var so_far = tight.so_far else panic("it's at sea")
  var order = tight.jobs_out(), place = so_far.boat_at.position, time = 600
  so_far.now = time
  rng.shuffle(edit order)
  for id in order {
    time += minutes_between(tight, place, tight.jobs[id].turbine.position)
    so_far.out[id].ready_at = time
    time += tight.boat.transfer_minutes
    place = tight.jobs[id].turbine.position
  }

  tight.so_far = so_far
  tight.sea.forecast = [some(0); 24]
  tight.back_by = time + minutes_between(tight, place, tight.harbour.position)
  expect timetable.approve(tight, first_route(tight).to_plan(tight)).plan.jobs_left == []
}

// The guess doesn't promise this, so these days are fixed. Where some job has to be cut short, it
// now and then finishes less than the exact search does.
test "the search for many teams finds a plan, and lets all finish, whenever the exact one does" {
  set_time_limit(120s)
  at_sea = Day { ..random_day_at_sea(each(0..60), 12, 0), return_minutes: 100 }
  guessed = guessed_route(at_sea)
  order = best_order.find(at_sea) else {
    expect guessed is none
    return
  }

  exact = Route.fetching(at_sea, order) else panic("the best order fits")
  expect guessed is some(found)
    and (found.timing.priority_lost == 0) == (exact.timing.priority_lost == 0)
}
