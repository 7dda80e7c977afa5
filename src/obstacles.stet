// Explains why a job was left for another day.
import ./day { Day, Job, JobId }
import ./teams { Candidate }

// All but the last would stop the job even if it were the only one.
pub type Obstacle =
  | missing_skill(Text)
  | too_few_technicians
  | too_few_seats
  | skills_too_spread
  | team_not_found
  | day_too_short
  | sea_too_rough
  | no_room

pub fn find(day: Day, id: JobId) -> Obstacle {
  job = day.jobs[id]
  for skill in job.skills {
    if not day.technicians.any(one => one.skills.has(skill)) { return :missing_skill(skill) }
  }

  if job.people > day.technicians.size { return :too_few_technicians }
  if job.people > day.boat.seats { return :too_few_seats }
  everyone = List.filled_by(day.technicians.size, person => Candidate { person, needs_seat: true })
  match teams.form(day, job, everyone, day.boat.seats) {
    :formed(_) => {}
    :impossible => return :skills_too_spread
    :gave_up => return :team_not_found
  }

  passage = day.sailing_minutes(day.harbour.position, job.turbine.position)
  stay = 2 * day.boat.transfer_minutes + job.minutes
  if day.leave_after + passage + stay + passage > day.back_by { return :day_too_short }
  starts = day.sea.next_calm_spell(day.leave_after + passage, stay) else return :sea_too_rough
  if starts + stay + passage > day.back_by { :sea_too_rough } else { :no_room }
}

pub fn Obstacle.text(self, job: Job) -> Text {
  match self {
    :missing_skill(skill) => "nobody has the skill \"{skill}\""
    :too_few_technicians => "it needs more technicians than there are"
    :too_few_seats => "it needs more people than the boat seats"
    :skills_too_spread => "no team of {job.people} has all of its skills"
    :team_not_found => "no team with all of its skills was found, though there may be one"
    :day_too_short => "the boat couldn't be back in time"
    :sea_too_rough => "no calm spell is long enough"
    :no_room => "no room was found for it in this plan"
  }
}
