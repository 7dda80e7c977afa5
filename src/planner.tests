import ./best_plan
import ./day { Count }
import ./plan
import ./route { Slot }
import ./samples {
  at, calm_day, job, minutes_between, random_day, random_day_at_sea, resumed, technician,
}

// What the search finds by itself, which is all that a larger day gets.
fn searched(day: Day, rounds: Size) -> plan.Plan {
  timetable.approve(day, search(day, rounds).to_plan(day)).plan
}

// A test of a small day holds both for that, and for trying every route after no search at all.
fn planned(day: Day, rounds: Size) -> plan.Plan {
  if each(true, false) { searched(day, rounds) } else { plan_day(day, 0).plan }
}

test "a job that needs everyone gives way to two that fit together, unless it matters more" {
  var crowded = calm_day([job(10, 150, 3), job(10, 500, 2), job(12, 510)])
  expect searched(crowded, 0).jobs_left == [1, 2]
  expect planned(crowded, 100).jobs_left == [0]
  crowded.jobs[0].priority = 3
  expect planned(crowded, 100).jobs_left == [1, 2]
}

test "the only seat goes to whoever can do the most jobs" {
  var small = calm_day([job(10, 60, skills: "wiring"), job(10, 60, skills: "gears")])
  small.technicians.push(technician("Dee", "wiring gears"))
  small.boat.seats = 1
  expect planned(small, 100).passengers == [3]
}

test "a specialist sails in place of someone whose jobs they can do too" {
  var routine = calm_day(List.filled(21, job(10, 10, 2)) + [job(10, 15, 2, "wiring")])
  routine.technicians = [technician("Ann", "wiring"), technician("Bo"), technician("Cai")]
  routine.boat.seats = 2
  routine.boat.transfer_minutes = 3
  expect plan_day(routine, 100).plan.jobs_left == []
}

test "a crew that can do every job loses none when less skilled people join the roster" (
  seed: u32,
) {
  var rng = random.new(seed), easy = calm_day([])
  seats = rng.between(1, 4)
  easy.boat.seats = seats
  easy.boat.transfer_minutes = 2
  easy.technicians = List.filled_by(seats, id => technician("Any", "basic s{id}"))
  easy.jobs = List.filled_by(rng.between(0, 24), _ => job(10, 5, rng.between(1, seats), "basic"))
  for _ in 0..4 {
    people = rng.between(1, seats)
    skills = rng.sample(List.filled_by(seats, id => "s{id}"), rng.between(1, people))
    easy.jobs.push(job(10, 30, people, skills.join(" ")))
  }

  easy.technicians.grow_by(rng.between(0, 6), technician("Any", "basic"))
  rng.shuffle(edit easy.technicians)
  expect plan_day(easy, rng.between(0, 2)).plan.jobs_left == []
}

test "stand-ins break no rule, and cost no job" (seed: u32) {
  var cramped = random_day(seed, 12, 10), rng = random.new(0)
  cramped.boat.seats = 1 + seed % 3
  jobs = possible_jobs(cramped)
  var made = Route.empty(cramped)
  fill(cramped, edit made, jobs, least_skilled_first(cramped), edit rng)
  before = made.teams.keys()

  seat_specialists(cramped, edit made, jobs, edit rng)
  expect before.all(id => made.teams.has(id))
  _ = timetable.approve(cramped, made.to_plan(cramped))
}

// The next tests follow the order in NOTES.md for plans of equal priority. In each, the better plan
// is the worse one by the measure that comes next.
test "more person-minutes of work count before an earlier return" {
  expect planned(calm_day([job(10, 400, 2), job(10, 500, 2)]), 100).jobs_left == [0]

  // Neither the minutes alone nor the people alone decide.
  expect planned(calm_day([job(10, 500, 1), job(10, 300, 3)]), 100).jobs_left == [0]
  expect planned(calm_day([job(10, 300, 3), job(10, 500, 2)]), 100).jobs_left == [0]
}

test "an earlier return counts before fewer passengers" {
  // One person could do both in turn, and be back at 14:40.
  found = planned(calm_day([job(10, 200), job(10, 200)]), 100)
  expect found.passengers.size == 2 and found.returns == at("11:10")
}

// The turbines are too far apart to be occupied together, so the teams don't change the times.
fn spread_out(skills: [Str; 3], people: [Count; 3]) -> Day {
  calm_day([0, 1, 2].map(id => job(20 * (id + 1), 60, people[id], skills[id])))
}

fn teams_by_job(day: Day) -> List<List<PersonId>> {
  stops = planned(day, 100).stops.filter(stop => stop.action is :drop_off)
  stops.sorted_by(stop => stop.job).map(stop => stop.team)
}

test "fewer passengers count before fewer different teams" {
  // Cai could do the first two jobs, but Ann and Bo have to sail for the third.
  var spread = spread_out(["wiring", "gears", "ropes paint"], [1, 1, 2])
  spread.technicians = [
    technician("Ann", "wiring ropes"),
    technician("Bo", "gears paint"),
    technician("Cai", "wiring gears"),
  ]
  expect teams_by_job(spread) == [[0], [1], [0, 1]]
}

test "a team is kept together where that costs nothing" {
  // All three sail. Whoever has the fewest skills would otherwise be taken for the first job.
  expect teams_by_job(spread_out(["", "wiring gears", ""], [2, 2, 3]))
    == [[0, 1], [0, 1], [0, 1, 2]]
}

// Does the first two jobs in the given order, and then the third, which has to wait for the sea.
fn score_of(order: [JobId; 2], people: [PersonId; 2]) -> Score {
  var waiting = calm_day([job(30, 20), job(40, 20), job(50, 200, 2)])
  waiting.sea.forecast[12] = 2
  var made = Route.empty(waiting)
  made.add(waiting, order[0], Slot { drop_off: 0, pick_up: 0 }, [people[0]])
  made.add(waiting, order[1], Slot { drop_off: 2, pick_up: 2 }, [people[1]])
  made.add(waiting, 2, Slot { drop_off: 4, pick_up: 4 }, [0, 1])
  expect made.timing.returns == at("17:30")
  Score.of(waiting, made)
}

test "fewer different teams count before less sailing, which comes last" {
  expect score_of([1, 0], [0, 0]).beats(score_of([0, 1], [0, 1]))
  expect score_of([0, 1], [0, 0]).beats(score_of([1, 0], [0, 0]))
}

test "a route's score is that of the plan that it becomes" (seed: u32) {
  busy = random_day(seed, 8, 5)
  found = search(busy, 3)
  made = found.to_plan(busy)
  done = made.stops.filter(stop => stop.action is :drop_off)
  places = [busy.harbour] + made.stops.map(stop => stop.turbine) + [busy.harbour]
  var under_way = 0
  for leg in 1..places.size {
    under_way += minutes_between(busy, places[leg - 1].position, places[leg].position)
  }

  expect Score.of(busy, found) == Score {
    priority_lost: 0,
    priority_done: done.sum(stop => busy.jobs[stop.job].priority),
    work_done: done.sum(stop => stop.team.size * busy.jobs[stop.job].minutes),
    returns: made.returns,
    passengers: made.passengers.size,
    different_teams: Set.of(done.map(stop => stop.team.sorted())).size,
    sailing_minutes: under_way,
    lateness: 0,
  }
}

// There are more jobs here than one round offers room to.
test "no job is left that the finished route has room for" (seed: u32) {
  set_time_limit(120s)
  backlog = random_day(seed, 60, 4)
  found = search(backlog, 5)
  var fuller = copy found, rng = random.new(0)
  fill(backlog, edit fuller, found.jobs_left(backlog), [0, 1, 2, 3], edit rng)
  expect fuller.calls == found.calls
}

test "when a long job gives way, its room goes to all the jobs that fit" {
  var quick = calm_day([job(1, 655, 3)] + List.filled(40, job(1, 1)))
  quick.boat.transfer_minutes = 1
  quick.jobs[0].priority = 2

  // However soon the search stops, it's the long job or all of the short ones.
  left = [0, 1, 2, 3, 4, 5].map(rounds => plan_day(quick, rounds).plan.jobs_left.size)
  expect Set.of(left).keys() == [40, 1]
}

test "any day at all gets a plan that keeps the rules, unless it's at sea and has none" (
  any_day: Day,
) {
  _ = plan_day(any_day, 5) catch Cause(cause) {
    expect any_day.so_far is not none and refusal.find(any_day) == cause
    return
  }
}

test "a job that's out is finished, whatever new job that costs" {
  var rough = calm_day([job(30, 60), job(30, 100)])
  rough.sea.forecast[12] = 2
  rough.back_by = at("13:00")
  rough.jobs[1].priority = 100
  expect planned(resumed(rough, "09:00", 30, [], [(0, [0], "09:50")]), 100).jobs_left == []
  expect planned(resumed(rough, "09:00", 30, [], [(0, [0], "09:51")]), 100).jobs_left == [1]

  // If it can't be finished anyway, its team is fetched just in time for the new one.
  found = planned(resumed(rough, "09:00", 30, [], [(0, [0], "11:51")]), 100)
  expect found.jobs_left == [0] and found.stops[0].starts == at("09:50")
}

test "a team is fetched out of turn, if that gets a new job done" {
  // Both are ready. Ann is on the way home, so the boat would fetch Bo first.
  var rough = calm_day([job(30, 60), job(35, 60), job(30, 140, skills: "wiring")])
  rough.sea.forecast[12] = 2
  rough.back_by = at("13:00")
  at_sea = resumed(rough, "09:00", 35, [], [(0, [0], "09:00"), (1, [1], "09:00")])
  expect searched(at_sea, 0).stops.map(stop => stop.job) == [1, 0]
  expect planned(at_sea, 100).stops.map(stop => stop.job) == [0, 2, 1, 2]
}

test "a team that can't finish is fetched early, if two new jobs then fit" {
  // Either job alone is best done by Bo, while Ann works to the end.
  var rough = calm_day([job(30, 60), job(30, 100), job(30, 100)])
  rough.sea.forecast[12] = 2
  rough.back_by = at("13:00")
  at_sea = resumed(rough, "09:00", 30, [1], [(0, [0], "14:00")])
  expect searched(at_sea, 0).jobs_left == [0, 2]
  expect planned(at_sea, 300).jobs_left == [0]
}

test "nobody joins at sea, even if there are seats to spare" {
  found = planned(resumed(calm_day([job(30, 60), job(30, 60)]), "09:00", 30, [2], []), 100)
  expect found.passengers == [2] and found.jobs_left == []
}

test "new jobs break no rule at sea, and cost nothing of the jobs that are out" (seed: u32) {
  set_time_limit(120s)
  at_sea = random_day_at_sea(seed, seed % 6, 8)
  if refusal.find(at_sea) is not none { return }
  left = plan_day(at_sea, seed % 30).plan.jobs_left.filter(id => not at_sea.is_new(id))
  expect left.sum(id => at_sea.jobs[id].priority)
    == fetching.first_route(at_sea).timing.priority_lost
}

// The search doesn't promise the best plan, so these days are fixed.
test "on small days, no plan has more priority than the search's" {
  set_time_limit(120s)
  small = random_day(each(0..150), 4, 3)
  best_plan.check_has_best_priority(small, searched(small, 300))
}

test "at sea, no plan has more priority than the search's, and it refuses just if there's none" {
  set_time_limit(120s)
  seed = each(0..300)
  small = random_day_at_sea(seed, seed % 4, 2)
  found = searched(small, 300) catch Cause(_) { return best_plan.check_has_no_plan(small) }
  best_plan.check_has_best_priority(small, found)
}
