// Chooses a team for one job.
import ./day { Day, Job, PersonId }

// Covering many skills with few people can take exponential time, so the search stops here.
const max_steps = 10_000

pub data Candidate { person: PersonId, needs_seat: Bool }
pub type Outcome = formed(List<PersonId>) | impossible | gave_up

// A candidate who has some of the job's skills. `has_skill` follows the job's list.
data Specialist { candidate: Candidate, has_skill: List<Bool> }

type Search { people: Size, spare_seats: Size, team: List<Candidate> = [], steps_left: Int }

// Forms a team that has all of the job's skills, and takes at most `spare_seats` new seats. It
// prefers the candidates who come first.
pub fn form(
  day: Day,
  job: Job,
  candidates: [Candidate],
  spare_seats: Size,
  steps: Size = max_steps,
) -> Outcome {
  unseated = candidates.count(candidate => candidate.needs_seat)
  if candidates.size - unseated + min(unseated, spare_seats) < job.people { return :impossible }

  specialists = specialists_for(day, job, candidates)

  // The rarest skills come first, since those who have them often bring the common ones too.
  holders = List.filled_by(job.skills.size, skill => specialists.count(one => one.has_skill[skill]))
  skills = List.filled_by(job.skills.size, skill => skill).sorted_by(skill => holders[skill])

  var search = Search { people: job.people, spare_seats, steps_left: steps }
  if not search.cover(skills, specialists) {
    return if search.steps_left > 0 { :impossible } else { :gave_up }
  }

  for candidate in candidates {
    if search.has_room_for(candidate) and not search.team.has(candidate) { search.join(candidate) }
  }

  :formed(search.team.map(member => member.person).sorted())
}

// Of those who are alike in skills and seat, only the first is worth trying.
fn specialists_for(day: Day, job: Job, candidates: [Candidate]) -> List<Specialist> {
  var specialists = List<Specialist>()
  for candidate in candidates {
    skills = day.technicians[candidate.person].skills
    if not job.skills.any(skill => skills.has(skill)) { continue }
    has_skill = job.skills.map(skill => skills.has(skill))
    is_new = not specialists.any(
      other => other.has_skill == has_skill and other.candidate.needs_seat == candidate.needs_seat
    )
    if is_new { specialists.push(Specialist { candidate, has_skill }) }
  }

  specialists
}

// Adds specialists until no skill is missing. If it can't, it leaves the team as it was.
fn Search.cover(edit self, missing: [Int], specialists: [Specialist]) -> Bool {
  skill = missing.first() else return true
  for specialist in specialists {
    if not specialist.has_skill[skill] or not @has_room_for(specialist.candidate) { continue }
    if @steps_left == 0 { return false }
    @steps_left -= 1
    @join(specialist.candidate)
    if @cover(missing.filter(other => not specialist.has_skill[other]), specialists) { return true }
    _ = @team.pop()
    @spare_seats += Int(specialist.candidate.needs_seat)
  }

  false
}

fn Search.has_room_for(self, candidate: Candidate) -> Bool {
  @team.size < @people and (@spare_seats > 0 or not candidate.needs_seat)
}

fn Search.join(edit self, candidate: Candidate) {
  @team.push(candidate)
  @spare_seats -= Int(candidate.needs_seat)
}
