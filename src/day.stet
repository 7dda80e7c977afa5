// What the coordinator knows before the day is planned.
import ./clock { Minute }
import ./sailing { Knots, Position }
import ./waves { Sea }

// The upper limit is far beyond any real day's, and keeps totals from overflowing.
pub type Count = Int where 1 <= it <= 1_000_000

// These are positions in a Day's lists.
pub type JobId = Size
pub type PersonId = Size

pub data Site { name: Text, position: Position }
pub data Technician { name: Text, skills: List<Text> }

pub data Job {
  name: Text,
  turbine: Site,
  minutes: Count,
  people: Count,
  skills: List<Text>,  // Somebody in the team has to have each of these.
  priority: Count,
}

pub data Boat {
  speed: Knots,
  seats: Count,             // for technicians
  transfer_minutes: Count,  // for one team, in either direction
}

pub type StayMinutes = Int where it >= 1

// A buoy where the boat can wait with its engines off.
pub data Mooring { site: Site, min_stay_minutes: StayMinutes }

// A team that's on its job's turbine. It needn't have the size or the skills that the job asks for.
pub data TeamOut { team: List<PersonId>, ready_at: Minute } where not team.is_empty()

// Where things stand, if the day is replanned from sea.
pub data SoFar {
  now: Minute,
  boat_at: Site,  // a turbine or the mooring
  aboard: List<PersonId>,
  out: Map<JobId, TeamOut>,
  done: List<JobId>,
}

// Those who are aboard or out, in the order of the day's list.
pub fn SoFar.passengers(self) -> List<PersonId> {
  var people = copy @aboard
  for _, out in @out { people.extend(out.team) }
  people.sort()
  people
}

// It names only people and jobs that there are, none of them twice, and everyone has a seat.
fn SoFar.is_possible(self, seats: Count, technicians: Size, jobs: Size) -> Bool {
  people = @passengers()
  named = @out.keys() + @done
  people.size <= seats and are_distinct_ids(people, technicians) and are_distinct_ids(named, jobs)
}

fn are_distinct_ids(ids: [Size], count: Size) -> Bool {
  ids.all(id => id < count) and Set.of(ids).size == ids.size
}

pub data Day {
  harbour: Site,
  boat: Boat,
  leave_after: Minute,
  back_by: Minute,
  return_minutes: Size,
  sea: Sea,
  technicians: List<Technician>,
  jobs: List<Job>,
  mooring: Mooring? = none,
  so_far: SoFar? = none,
}
  where leave_after < back_by,
    so_far is not some(state) or state.is_possible(boat.seats, technicians.size, jobs.size)

// Where the plan begins, and the earliest time that the boat may leave there.
pub data Start { position: Position, time: Minute }

pub fn Day.start(self) -> Start {
  so_far = @so_far else return Start { position: @harbour.position, time: @leave_after }
  Start { position: so_far.boat_at.position, time: so_far.now }
}

// The team that's already out for this job, if there is one.
pub fn Day.team_out(self, job: JobId) -> read TeamOut? { (try @so_far).out.get(job) }

// The jobs whose teams are already out.
pub fn Day.jobs_out(self) -> List<JobId> { @so_far?.out.keys() else [] }

pub fn Day.is_done(self, job: JobId) -> Bool { @so_far is some(so_far) and so_far.done.has(job) }
pub fn Day.is_new(self, job: JobId) -> Bool { @team_out(job) is none and not @is_done(job) }

// The jobs that are new or out.
pub fn Day.jobs_to_do(self) -> List<JobId> {
  List.filled_by(@jobs.size, job => JobId(job)).filter(job => not @is_done(job))
}

// Whether this person is on a turbine when the plan begins.
pub fn Day.starts_out(self, person: PersonId) -> Bool {
  @so_far is some(so_far) and so_far.out.any((_, out) => out.team.has(person))
}

pub fn Day.sailing_minutes(self, from: Position, to: Position) -> Size {
  sailing.sailing_minutes(@boat.speed, from, to)
}

pub fn Day.is_within_return_time(self, boat: Position, turbine: Position) -> Bool {
  claim if result {
    sailing.can_reach(@boat.speed, @return_minutes, boat, turbine)
  }

  // It only says no if the boat would be late, or have less than a metre to spare.
  claim result == sailing.can_reach_rounded(@boat.speed, @return_minutes, boat, turbine)

  proof sailing.enough_time(@boat.speed, @return_minutes, boat, turbine)
  @sailing_minutes(boat, turbine) <= @return_minutes
}

// Whether two jobs' turbines are near enough to be occupied together.
pub fn Day.can_overlap(self, one: JobId, other: JobId) -> Bool {
  @is_within_return_time(@jobs[one].turbine.position, @jobs[other].turbine.position)
}
