import ./samples { calm_day, job, random_day, random_day_at_sea, resumed, technician }
import ./refusal
import ./timetable

test "a small day has up to four jobs that aren't done, and up to eight technicians" {
  var small = calm_day(List.filled(4, job(30, 60)))
  small.technicians = List.filled(8, technician("Any"))
  expect is_small(small)
  expect not is_small(Day { ..small, technicians: small.technicians + [technician("Ninth")] })

  small.jobs.push(job(30, 60))
  expect not is_small(small)
  expect not is_small(resumed(small, "09:00", 30, [], [(0, [0], "10:00")]))
  expect is_small(resumed(small, "09:00", 30, [], [(0, [0], "10:00")], done: [1]))
}

test "every order of any of the jobs is listed, if nothing rules it out" {
  var easy = calm_day(List.filled(4, job(30, 10)))
  easy.technicians = List.filled(8, technician("Any"))
  easy.boat.seats = 8
  expect every_route(easy).size == 1 + 4 * 1 + 6 * 6 + 4 * 90 + 2520
}

test "every route that's listed keeps the rules" (seed: u32) {
  set_time_limit(120s)
  small = if seed % 2 == 0 { random_day(seed, 3, 5) } else { random_day_at_sea(seed, seed % 3, 2) }
  if small.so_far is not none and refusal.find(small) is not none { return }
  for found in every_route(small) { _ = timetable.approve(small, found.to_plan(small)) }
}
