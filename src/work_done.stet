// What a timetable guarantees about the jobs.
part of timetable

spec fn was_out(day: Day, job: Size) -> Bool { day.so_far is some(so_far) and so_far.out.has(job) }

spec fn was_done(day: Day, job: Size) -> Bool {
  day.so_far is some(so_far) and so_far.done.has(job)
}

// A team of different technicians goes to its job's turbine. Unless it was already out, it has as
// many as the job needs, and somebody with each of its skills.
pub proof fn every_team_suits_its_job(timetable: Timetable, at: Size) {
  spec day = timetable.day
  spec stop = timetable.plan.stops[at]

  require at < timetable.plan.stops.size

  claim stop.job < day.jobs.size and stop.turbine == day.jobs[stop.job].turbine
  claim stop.team.all_distinct(person => person)
  claim every person in stop.team { person < day.technicians.size }
  claim if stop.action is :drop_off or not was_out(day, stop.job) {
    stop.team.size == day.jobs[stop.job].people and every skill in day.jobs[stop.job].skills {
      any person in stop.team { day.technicians[person].skills.has(skill) }
    }
  }

  prove Rule.teams.holds(day, timetable.plan)
  prove Rule.head_count.holds(day, timetable.plan)
}

// Once someone is dropped off, they take part in no transfer until their job has had all its time.
pub proof fn nobody_is_called_away_early(
  timetable: Timetable,
  off: Size,
  later: Size,
  person: Size,
) {
  spec day = timetable.day
  spec stops = timetable.plan.stops

  require off < later < stops.size, stops[off].action is :drop_off
  require stops[off].team.has(person), stops[later].team.has(person)

  claim stops[later].starts - stops[off].ends >= day.jobs[stops[off].job].minutes

  prove Rule.pickups.holds(day, timetable.plan)
  prove Rule.head_count.holds(day, timetable.plan)
  prove Rule.teams.holds(day, timetable.plan)
  prove every on in off + 1..stops.size {
    if is_stay(stops[off], stops[on]) { stops[on].starts <= stops[later].starts }
  } by {
    prove on <= later
    if on < later { stops_are_in_order(timetable, on, later) }
  }
}

// A new job has one drop-off and one pickup, or else it has no stop and is listed once for another
// day. One that was out has just a pickup, and is listed once just if that's before `ready_at`.
// Nothing else is visited or on that list.
pub proof fn every_job_is_done_once_or_left(timetable: Timetable, job: Size) {
  spec (day, plan) = (timetable.day, timetable.plan)
  spec drop_offs = plan.stops.count(stop => stop.job == job and stop.action is :drop_off)
  spec pick_ups = plan.stops.count(stop => stop.job == job and stop.action is :pick_up)
  spec times_left = plan.jobs_left.count(left => left == job)
  spec is_passed_over = every stop in plan.stops { stop.job != job }

  claim if job >= day.jobs.size {
    times_left == 0 and is_passed_over
  } else if day.so_far is some(so_far) and so_far.out.get(job) is some(out) {
    drop_offs == 0
      and pick_ups == 1
      and times_left
        == Int(any stop in plan.stops { stop.job == job and stop.starts < out.ready_at })
  } else if was_done(day, job) {
    times_left == 0 and is_passed_over
  } else {
    (drop_offs == 1 and pick_ups == 1 and times_left == 0) or (times_left == 1 and is_passed_over)
  }

  prove Rule.jobs.holds(day, plan)
  prove Rule.teams.holds(day, plan)
  prove if job < day.jobs.size and not was_out(day, job) {
    drop_offs == pick_ups and drop_offs + times_left == Int(not was_done(day, job))
  }
}
