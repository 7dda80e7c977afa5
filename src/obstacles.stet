// Explains why a job was left for another day.
import ./clock { Minute }
import ./day { Day, Job, JobId, PersonId }
import ./sailing
import ./teams { Candidate }
import ./timetable { Timetable }

// All but the last would stop the job even if it were the only one.
pub type Obstacle =
  | missing_skill(Text)
  | too_few_technicians
  | too_few_seats
  | skills_too_spread
  | team_not_found
  | someone_ashore
  | day_too_short
  | sea_too_rough
  | no_room

// The boat could sail straight out for a drop-off at this time, and be home in time after the
// pickup.
spec fn fits_the_day(day: Day, job: Job, starts: Int) -> Bool {
  start = day.start()
  start.time + day.sailing_minutes(start.position, job.turbine.position) <= starts
    and stay_ends(day, job, starts)
        + day.sailing_minutes(day.harbour.position, job.turbine.position)
      <= day.back_by
}

spec fn stay_ends(day: Day, job: Job, starts: Int) -> Int {
  starts + day.boat.transfer_minutes + job.minutes + day.boat.transfer_minutes
}

spec fn fits_the_sea(day: Day, job: Job, starts: Int) -> Bool {
  fits_the_day(day, job, starts) and day.sea.stays_calm(starts, stay_ends(day, job, starts))
}

// This is for a new job.
pub fn find(day: Day, id: JobId) -> Obstacle {
  spec work = day.jobs[id]

  // The coordinator is told these as facts.
  claim match result {
    :missing_skill(skill) => work.skills.has(skill)
      and every one in day.technicians { not one.skills.has(skill) }
    :too_few_technicians => work.people > day.technicians.size
    :too_few_seats => work.people > day.boat.seats
    :day_too_short => every starts: Minute { not fits_the_day(day, work, starts) }
    :sea_too_rough => every starts: Minute { not fits_the_sea(day, work, starts) }
    :no_room => any starts: Minute { fits_the_sea(day, work, starts) }
    :someone_ashore => day.so_far is not none
    :skills_too_spread | :team_not_found => true
  }

  job = day.jobs[id]
  for skill in job.skills {
    if not day.technicians.any(one => one.skills.has(skill)) { return :missing_skill(skill) }
  }

  if job.people > day.technicians.size { return :too_few_technicians }
  if job.people > day.boat.seats { return :too_few_seats }
  roster = List.filled_by(day.technicians.size, person => PersonId(person))
  match team_from(day, job, day.so_far?.passengers() else roster) {
    :formed(_) => {}
    :gave_up => return :team_not_found
    :impossible if day.so_far is none => return :skills_too_spread
    :impossible => return match team_from(day, job, roster) {
      :formed(_) => :someone_ashore
      :impossible => :skills_too_spread
      :gave_up => :team_not_found
    }
  }

  start = day.start()
  arrives = start.time + day.sailing_minutes(start.position, job.turbine.position)
  way_home = day.sailing_minutes(day.harbour.position, job.turbine.position)
  stay = 2 * day.boat.transfer_minutes + job.minutes
  if arrives + stay + way_home > day.back_by { return :day_too_short }
  starts = day.sea.next_calm_spell(arrives, stay) else return :sea_too_rough
  if starts + stay + way_home > day.back_by { :sea_too_rough } else { :no_room }
}

fn team_from(day: Day, job: Job, people: [PersonId]) -> teams.Outcome {
  teams.form(day, job, people.map(person => Candidate { person, needs_seat: true }), day.boat.seats)
}

pub fn Obstacle.text(self, job: Job) -> Text {
  match self {
    :missing_skill(skill) => "nobody has the skill \"{skill}\""
    :too_few_technicians => "it needs more technicians than there are"
    :too_few_seats => "it needs more people than the boat seats"
    :skills_too_spread => "no team of {job.people} has all of its skills"
    :team_not_found => "no team with all of its skills was found, though there may be one"
    :someone_ashore => "it needs someone who is ashore"
    :day_too_short => "the boat couldn't be back in time"
    :sea_too_rough => "no calm spell is long enough"
    :no_room => "no room was found for it in this plan"
  }
}

// A job isn't written off for want of a skill, technicians, seats, time or calm, if any plan at all
// that keeps the rules could do it.
pub proof fn no_possible_job_is_written_off(possible: Timetable, off: Size) {
  spec (day, stops) = (possible.day, possible.plan.stops)
  spec job = day.jobs[stops[off].job]

  require off < stops.size, stops[off].action is :drop_off

  claim if find(day, stops[off].job) returns obstacle {
    obstacle is :no_room | :skills_too_spread | :team_not_found
      or (obstacle is :someone_ashore and day.so_far is not none)
  }

  timetable.every_team_suits_its_job(possible, off)
  timetable.every_team_fits_the_boat(possible, off)
  pigeonhole_in_range(stops[off].team, person => person, 0, day.technicians.size)

  // The plan's own drop-off time would do for the job alone, since no route beats a straight line.
  spec person = stops[off].team[0]
  timetable.everyone_is_fetched_safely(possible, off, person)
  prove every on in off + 1..stops.size {
    if stops[on].team.has(person)
        and stops[on].turbine == stops[off].turbine
        and day.sea.stays_calm(stops[off].starts, stops[on].ends) {
      fits_the_sea(day, job, stops[off].starts)
    }
  } by {
    timetable.nobody_is_called_away_early(possible, off, on, person)
    timetable.every_stop_can_be_made(possible, off)
    timetable.every_stop_can_be_made(possible, on)
    timetable.the_boat_is_home_in_time(possible)
    timetable.no_way_out_is_quicker(possible, off)
    timetable.no_way_home_is_quicker(possible, on)
    sailing.enough_time(
      day.boat.speed,
      stops[off].arrives - possible.plan.leaves,
      day.start().position,
      job.turbine.position,
    )
    sailing.enough_time(
      day.boat.speed,
      possible.plan.returns - stops[on].ends,
      day.harbour.position,
      job.turbine.position,
    )
  }
}
