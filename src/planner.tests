import ./sailing { Position }
import ./samples { calm_day, job, random_day, technician }

test "a job that needs everyone gives way to two that fit together, unless it matters more" {
  var crowded = calm_day([job(10, 150, 3), job(10, 500, 2), job(12, 510)])
  expect plan_day(crowded, 0).plan.jobs_left == [1, 2]
  expect plan_day(crowded, 100).plan.jobs_left == [0]
  crowded.jobs[0].priority = 3
  expect plan_day(crowded, 100).plan.jobs_left == [1, 2]
}

test "the only seat goes to whoever can do the most jobs" {
  var small = calm_day([job(10, 60, skills: "wiring"), job(10, 60, skills: "gears")])
  small.technicians.push(technician("Dee", "wiring gears"))
  small.boat.seats = 1
  expect plan_day(small, 100).plan.passengers == [3]
}

test "any day at all gets a plan that keeps the rules" (any_day: Day) { _ = plan_day(any_day, 5) }

// The search doesn't promise the best plan, so these days are fixed.
test "on small days, no plan is better" {
  set_time_limit(120s)
  small = random_day(each(0..150), 4, 3)
  found = plan_day(small, 300).plan
  priority =
    found.stops.filter(stop => stop.action is :pick_up).sum(stop => small.jobs[stop.job].priority)
  expect priority
    == best_priority(small, Model { now: small.leave_after, place: small.harbour.position })
}

// The rest is a slow model, which tries every order, every team and every hour to wait for.
data Out { job: Int, team: Int, since: Int }

// Sets of jobs and of people are bit masks.
data Model { now: Int, place: Position, out: List<Out> = [], begun: Int = 0, sailing: Int = 0 }

fn members(mask: Int) -> List<Int> { [0, 1, 2, 3].filter(bit => ((mask >> bit) & 1) == 1) }

fn minutes_between(day: Day, a: Position, b: Position) -> Int {
  metres = F64(a.east - b.east).hypot(F64(a.north - b.north)).ceil()
  (metres * 60.0 / (1852.0 * F64(day.boat.speed))).ceil().to_int() else panic("it's finite")
}

// Returns the most priority that can be had from here, or none if the boat can't get everyone home.
fn best_priority(day: Day, model: Model) -> Int? {
  if model.now + minutes_between(day, model.place, day.harbour.position) > day.back_by {
    return none
  }

  var totals = List<Int>()
  if model.out.is_empty() {
    totals.push(members(model.begun).sum(id => day.jobs[id].priority))
  }

  for next in pickups(day, model) + drop_offs(day, model) {
    if best_priority(day, next) is some(total) { totals.push(total) }
  }

  totals.max()
}

fn pickups(day: Day, model: Model) -> List<Model> {
  model.out.filter_map(out => {
    work = day.jobs[out.job]
    arrives = model.now + minutes_between(day, model.place, work.turbine.position)
    now = max(arrives, out.since + day.boat.transfer_minutes + work.minutes)
      + day.boat.transfer_minutes
    for hour in out.since / 60..=(now - 1) / 60 {
      if hour >= 24 or (try day.sea.forecast[hour]) > day.sea.limit { return none }
    }

    Model {
      ..model,
      now,
      place: work.turbine.position,
      out: model.out.filter(other => other != out),
    }
  })
}

fn drop_offs(day: Day, model: Model) -> List<Model> {
  var models = List<Model>()
  for id, work in day.jobs {
    place = work.turbine.position
    is_far = model.out.any(
      out => minutes_between(day, place, day.jobs[out.job].turbine.position) > day.return_minutes
    )
    if is_far or members(model.begun).has(id) { continue }
    arrives = model.now + minutes_between(day, model.place, place)
    var starts: List<Int> = [arrives]
    for hour in arrives / 60 + 1..24 {
      was_calm = day.sea.forecast[hour - 1] is some(height) and height <= day.sea.limit
      if model.out.is_empty() and not was_calm { starts.push(hour * 60) }
    }

    for team in 1..1 << day.technicians.size {
      if members(team).size != work.people or model.out.any(out => (out.team & team) != 0) {
        continue
      }

      if members(model.sailing | team).size > day.boat.seats { continue }
      if not work.skills.all(
        skill => members(team).any(person => day.technicians[person].skills.has(skill))
      ) {
        continue
      }

      for since in starts {
        models.push(Model {
          now: since + day.boat.transfer_minutes,
          place,
          out: model.out + [Out { job: id, team, since }],
          begun: model.begun | (1 << id),
          sailing: model.sailing | team,
        })
      }
    }
  }

  models
}
