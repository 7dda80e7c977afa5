import ./planner
import ./samples { at, calm_day, job, random_day, technician }

test "a job that can't be staffed" {
  expect find(calm_day([job(5, 60, skills: "gears diving")]), 0) == :missing_skill("diving")
  expect find(calm_day([job(5, 60, 4)]), 0) == :too_few_technicians
  expect find(calm_day([job(5, 60, skills: "gears wiring")]), 0) == :skills_too_spread

  var small = calm_day([job(5, 60, 3)])
  small.boat.seats = 2
  expect find(small, 0) == :too_few_seats
}

test "a job whose team is too hard to find isn't called impossible" {
  var puzzle = calm_day([job(5, 60, 7, List.filled_by(16, skill => "s{skill}").join(" "))])
  puzzle.boat.seats = 12
  for a in 0..16 {
    for b in 0..a { puzzle.technicians.push(technician("Any", "s{a} s{b}")) }
  }

  expect find(puzzle, 0) == :team_not_found
}

test "a job that's a minute too long for the day" {
  expect find(calm_day([job(30, 580)]), 0) == :no_room
  expect find(calm_day([job(30, 581)]), 0) == :day_too_short
}

test "a calm spell has to be long enough, and end in time to get home" {
  var rough = calm_day([job(30, 250), job(30, 251)])
  rough.sea.forecast[11] = 2
  rough.back_by = at("17:00")
  expect find(rough, 0) == :no_room
  expect find(rough, 1) == :sea_too_rough
}

test "a job on its own is left just when something stands in its way" (seed: u16) {
  alone = random_day(seed, 1, 3)
  expect planner.plan_day(alone, 0).plan.jobs_left.is_empty() == (find(alone, 0) is :no_room)
}
