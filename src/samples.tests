// Small days that tests change to suit them.
import random { Rng }
import ./clock { Minute }
import ./day { Boat, Count, Day, Job, JobId, PersonId, Site, SoFar, TeamOut, Technician }
import ./sailing { Position, Tenths }
import ./waves { Metres, Sea }

pub fn at(time: Str) -> Minute { clock.parse(time) else panic("that's a time") }

// The sites lie on a line, and at 60 knots each mile takes a minute.
pub fn site(miles: Int) -> Site {
  Site { name: "T{miles}", position: Position { east: miles * 1852, north: 0 } }
}

pub fn job(miles: Int, minutes: Count, people: Count = 1, skills: Str = "") -> Job {
  Job {
    name: "Work",
    turbine: site(miles),
    minutes,
    people,
    skills: skills.words().map(word => copy word),
    priority: 1,
  }
}

pub fn technician(name: Str, skills: Str = "") -> Technician {
  Technician { name, skills: skills.words().map(word => copy word) }
}

pub fn calm_day(take jobs: List<Job>) -> Day {
  Day {
    harbour: Site { ..site(0), name: "Harbour" },
    boat: Boat { speed: 60, seats: 3, transfer_minutes: 10 },
    leave_after: at("07:00"),
    back_by: at("18:00"),
    return_minutes: 15,
    sea: Sea { forecast: [some(1); 24], limit: 1.5 },
    technicians: [technician("Ann", "wiring"), technician("Bo", "gears"), technician("Cai")],
    jobs,
  }
}

// Each team that's out is given as its job, its people and when it's ready.
pub fn resumed(
  take day: Day,
  now: Str,
  miles: Int,
  take aboard: List<PersonId>,
  out: [(JobId, List<PersonId>, Str)],
  take done: List<JobId> = [],
) -> Day {
  teams = Map.of(out, ((id, team, ready)) => (id, TeamOut { team, ready_at: at(ready) }))
  day.so_far = SoFar { now: at(now), boat_at: site(miles), aboard, out: teams, done }
  day
}

// A day on which the sea, the seats, the skills and the return time all tend to get in the way.
pub fn random_day(seed: Int, jobs: Size, technicians: Size) -> Day {
  var rng = random.new(seed), made = calm_day([])
  made.boat = Boat {
    speed: Tenths.units(rng.between(120, 250)),
    seats: rng.between(1, technicians + 1),
    transfer_minutes: rng.between(1, 20),
  }

  made.leave_after = rng.between(at("05:00"), at("09:00"))
  made.back_by = rng.between(at("14:00"), at("24:00"))
  made.return_minutes = rng.between(0, 20)
  for edit height in made.sea.forecast {
    height = match rng.below(24) {
      0 => none
      1 | 2 => 1.51
      3..=9 => 1.5
      else => 0.7
    }
  }

  made.technicians = List.filled_by(technicians, id => Technician {
    name: "P{id}",
    skills: random_skills(0.5, edit rng),
  })

  turbines = List.filled_by(5, id => Site {
    name: "T{id}",
    position: Position { east: rng.between(8000, 16_000), north: rng.between(-4000, 4000) },
  })

  made.jobs = List.filled_by(jobs, id => Job {
    name: "J{id}",
    turbine: turbines[rng.below(turbines.size)],
    minutes: rng.between(1, 240),
    people: rng.between(1, 2),
    skills: random_skills(0.3, edit rng),
    priority: rng.between(1, 3),
  })

  // The limit and the waves move together, so an hour that was rough or at the limit still is.
  swell = Metres.units(rng.between(-70, 150))
  made.sea.limit += swell
  for edit forecast in made.sea.forecast {
    if edit forecast is some(height) { height += swell }
  }

  made
}

fn random_skills(chance: F64, edit rng: Rng) -> List<Text> {
  var skills = List<Text>()
  for skill in ["wiring", "gears", "ropes"] {
    if rng.chance(chance) { skills.push(skill) }
  }

  skills
}

// Writes a day as README.md describes its file, with none of the reader's types. Jobs at turbines
// of one name have to agree on where that is.
pub fn file_for(day: Day) -> Text {
  var waves = List<Text>()
  for hour, forecast in day.sea.forecast {
    if forecast is some(height) { waves.push("\"{hour.zero_pad(2)}:00\": {height}") }
  }

  turbines = Set.of(day.jobs.map(work => site_json(work.turbine))).keys()
  technicians =
    day.technicians.map(one => "\{\"name\": \"{one.name}\", \"skills\": {skills_json(one.skills)}}")
  """
    \{
      "harbour": {site_json(day.harbour)},
      "boat": \{
        "speed_knots": {day.boat.speed},
        "seats": {day.boat.seats},
        "transfer_minutes": {day.boat.transfer_minutes}
      },
      "leave_after": "{clock.format(day.leave_after)}",
      "back_by": "{clock.format(day.back_by)}",
      "return_minutes": {day.return_minutes},
      "wave_limit_m": {day.sea.limit},
      "waves_m": \{{waves.reversed().join(", ")}},
      "turbines": [{turbines.sorted().join(", ")}],
      "technicians": [{technicians.join(", ")}],
      "jobs": [{day.jobs.map(job_json).join(", ")}]
    }
    """
}

fn site_json(place: Site) -> Text {
  Position { east, north } = place.position
  "\{\"name\": \"{place.name}\", \"east_m\": {east}, \"north_m\": {north}}"
}

fn job_json(work: Job) -> Text {
  """
    \{
      "name": "{work.name}",
      "turbine": "{work.turbine.name}",
      "minutes": {work.minutes},
      "people": {work.people},
      "skills": {skills_json(work.skills)},
      "priority": {work.priority}
    }
    """
}

fn skills_json(skills: [Text]) -> Text { "[" + skills.map(skill => "\"{skill}\"").join(", ") + "]" }
