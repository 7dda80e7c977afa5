import ./samples { calm_day, job }
import ./timetable

// Adds the jobs in order, and describes the route. A drop-off is "+", the job and its team.
fn filled(day: Day) -> Text {
  var route = Route.empty(day), rng = random.new(0)
  for id in 0..day.jobs.size { add_if_it_fits(day, edit route, id, [0, 1, 2], edit rng) }
  stops = timetable.approve(day, route.to_plan(day)).plan.stops
  stops
    .map(stop => match stop.action {
      :drop_off => "+{stop.job}{stop.team}"
      :pick_up => "-{stop.job}"
    })
    .join(" ")
}

test "a short job is done while a long one goes on" {
  expect filled(calm_day([job(30, 200), job(35, 30)])) == "+0[0] +1[1] -1 -0"
}

test "a team that finishes early is carried to a second job" {
  jobs = [job(30, 400), job(31, 150, 2), job(32, 150, 2)]
  expect filled(calm_day(jobs)) == "+0[0] +2[1, 2] -2 +1[1, 2] -1 -0"
}

test "turbines that are too far apart aren't occupied together" {
  expect filled(calm_day([job(30, 200), job(45, 30)])) == "+0[0] +1[1] -1 -0"
  expect filled(calm_day([job(30, 200), job(46, 30)])) == "+1[0] -1 +0[0] -0"
}

test "two jobs that need the same specialist take turns" {
  jobs = [job(30, 200, skills: "gears"), job(35, 30, skills: "gears")]
  expect filled(calm_day(jobs)) == "+1[1] -1 +0[1] -0"
}

test "a specialist with no seat stays ashore" {
  var small = calm_day([job(30, 60, skills: "gears"), job(30, 60, skills: "wiring")])
  small.boat.seats = 1
  expect filled(small) == "+0[1] -0"
}

test "a long route still takes jobs" {
  var quick = calm_day(List.filled(50, job(1, 1)))
  quick.boat.transfer_minutes = 1
  expect filled(quick).count("+") == 50
}
