import random
import ./planner
import ./samples { at, calm_day, job, random_day, random_day_at_sea, resumed, technician }

test "a job that can't be staffed" {
  expect find(calm_day([job(5, 60, skills: "gears diving")]), 0) == :missing_skill("diving")
  expect find(calm_day([job(5, 60, 4)]), 0) == :too_few_technicians
  expect find(calm_day([job(5, 60, skills: "gears wiring")]), 0) == :skills_too_spread

  var small = calm_day([job(5, 60, 3)])
  small.boat.seats = 2
  expect find(small, 0) == :too_few_seats
}

test "a job whose team is too hard to find isn't called impossible" {
  var puzzle = calm_day([job(5, 60, 7, List.filled_by(16, skill => "s{skill}").join(" "))])
  puzzle.boat.seats = 12
  for a in 0..16 {
    for b in 0..a { puzzle.technicians.push(technician("Any", "s{a} s{b}")) }
  }

  expect find(puzzle, 0) == :team_not_found
}

test "a job that's a minute too long for the day" {
  expect find(calm_day([job(30, 580)]), 0) == :no_room
  expect find(calm_day([job(30, 581)]), 0) == :day_too_short
}

test "a calm spell has to be long enough, and end in time to get home" {
  var rough = calm_day([job(30, 250), job(30, 251)])
  rough.sea.forecast[11] = 2
  rough.back_by = at("17:00")
  expect find(rough, 0) == :no_room
  expect find(rough, 1) == :sea_too_rough
}

test "a job on its own is left just when something stands in its way" (seed: u16) {
  alone = random_day(seed, 1, 3)
  expect planner.plan_day(alone, 0).plan.jobs_left.is_empty() == (find(alone, 0) is :no_room)
}

test "each reason has its own words" {
  pair = job(5, 60, 2)
  expect Obstacle.missing_skill("diving").text(pair) == `nobody has the skill "diving"`
  expect Obstacle.too_few_technicians.text(pair) == "it needs more technicians than there are"
  expect Obstacle.too_few_seats.text(pair) == "it needs more people than the boat seats"
  expect Obstacle.skills_too_spread.text(pair) == "no team of 2 has all of its skills"
  expect Obstacle.team_not_found.text(pair)
    == "no team with all of its skills was found, though there may be one"
  expect Obstacle.someone_ashore.text(pair) == "it needs someone who is ashore"
  expect Obstacle.day_too_short.text(pair) == "the boat couldn't be back in time"
  expect Obstacle.sea_too_rough.text(pair) == "no calm spell is long enough"
  expect Obstacle.no_room.text(pair) == "no room was found for it in this plan"
}

test "the skills are too spread just when no group of the right size has them all" (seed: u32) {
  staffed = random_day(seed, 8, 4)
  for id, work in staffed.jobs {
    var has_a_team = false
    for mask in 0..16 {
      group = [0, 1, 2, 3].filter(person => ((mask >> person) & 1) == 1)
      skills = group.flat_map(person => staffed.technicians[person].skills)
      if group.size == work.people and work.skills.all(skill => skills.has(skill)) {
        has_a_team = true
      }
    }

    match find(staffed, id) {
      :too_few_technicians | :too_few_seats => {}
      :missing_skill(_) | :skills_too_spread => { expect not has_a_team }
      :day_too_short | :sea_too_rough | :no_room => { expect has_a_team }
      :team_not_found => panic("four people take few steps")
      :someone_ashore => panic("the boat hasn't left")
    }
  }
}

test "four specialists who are a job's only team are found on a long roster" {
  var large = calm_day([job(5, 60, 4, "s0 s1 s2 s3 s4 s5 s6 s7 rare0 rare1 rare2 rare3")])
  large.boat.seats = 12
  for a in 0..8 {
    for b in 0..a {
      for c in 0..b { large.technicians.push(technician("Any", "s{a} s{b} s{c}")) }
    }
  }

  for id in 0..4 {
    large.technicians.push(technician("Any", "s{id} s{id + 4} rare{id}"))
  }

  expect planner.plan_day(large, 0).plan.jobs_left == []
}

// The search for a team has a limit, so these days are fixed.
test "a job with a dozen skills is planned if any team on a roster of 60 has them" {
  var rng = random.new(each(0..300)), large = calm_day([job(5, 60, rng.between(2, 6))])
  large.boat.seats = 12
  large.technicians = List.filled(60, technician("Any"))
  team = rng.sample(List.filled_by(60, person => person), large.jobs[0].people)
  for skill in 0..12 {
    share = if rng.chance(0.3) { 0.05 } else { 0.5 }
    member = team[rng.below(team.size)]
    large.jobs[0].skills.push("s{skill}")
    for person, edit one in large.technicians {
      if person == member or rng.chance(share) { one.skills.push("s{skill}") }
    }
  }

  expect planner.plan_day(large, 0).plan.jobs_left == []
}

// At 10:00 the boat is 30 miles out. Ann is on a turbine there, Cai is aboard and Bo is ashore.
fn at_sea_with(new_job: Job) -> Day {
  resumed(calm_day([job(30, 60), new_job]), "10:00", 30, [2], [(0, [0], "11:00")])
}

test "someone is needed from ashore only if the roster has a team, and before time is judged" {
  expect find(at_sea_with(job(30, 60, 2, "wiring")), 1) == :no_room
  expect find(at_sea_with(job(30, each(60, 900), 1, "gears")), 1) == :someone_ashore
  expect find(at_sea_with(job(30, 60, 3)), 1) == :someone_ashore
  expect find(at_sea_with(job(30, 60, 1, "gears wiring")), 1) == :skills_too_spread
  expect find(at_sea_with(job(30, 60, 1, "diving")), 1) == :missing_skill("diving")
  expect find(at_sea_with(job(30, 60, 4)), 1) == :too_few_technicians
}

test "time and sea are judged from now, and from where the boat is" {
  expect find(Day { ..at_sea_with(job(35, 420)), leave_after: at("17:00") }, 1) == :no_room
  expect find(at_sea_with(job(35, 421)), 1) == :day_too_short

  var rough = at_sea_with(job(35, 215))
  rough.sea.forecast[14] = 2
  expect find(rough, 1) == :no_room
  rough.jobs[1].minutes += 1
  expect find(rough, 1) == :sea_too_rough
}

test "someone is needed from ashore just when every team has such a member" (seed: u32) {
  at_sea = random_day_at_sea(seed, 1, 6)
  passengers = at_sea.so_far?.passengers() else []
  for id, work in at_sea.jobs {
    var groups = List<List<Size>>()
    for mask in 0..32 {
      group = List.filled_by(5, one => Size(one)).filter(one => ((mask >> one) & 1) == 1)
      skills = group.flat_map(person => at_sea.technicians[person].skills)
      if group.size == work.people and work.skills.all(skill => skills.has(skill)) {
        groups.push(group)
      }
    }

    expect (find(at_sea, id) is :someone_ashore)
      == (groups != [] and groups.all(group => group.any(person => not passengers.has(person))))
  }
}
