// Small days that tests change to suit them.
import random { Rng }
import ./clock { Minute }
import ./day {
  Boat, Count, Day, Job, JobId, Mooring, PersonId, Site, SoFar, StayMinutes, TeamOut, Technician,
}
import ./sailing { Position, Tenths }
import ./waves { Metres, Sea }

pub fn at(time: Str) -> Minute { clock.parse(time) else panic("that's a time") }

// The sites lie on a line, and at 60 knots each mile takes a minute.
pub fn site(miles: Int) -> Site {
  Site { name: "T{miles}", position: Position { east: miles * 1852, north: 0 } }
}

pub fn job(miles: Int, minutes: Count, people: Count = 1, skills: Str = "") -> Job {
  Job {
    name: "Work",
    turbine: site(miles),
    minutes,
    people,
    skills: skills.words().map(word => copy word),
    priority: 1,
  }
}

pub fn technician(name: Str, skills: Str = "") -> Technician {
  Technician { name, skills: skills.words().map(word => copy word) }
}

pub fn calm_day(take jobs: List<Job>) -> Day {
  Day {
    harbour: Site { ..site(0), name: "Harbour" },
    boat: Boat { speed: 60, seats: 3, transfer_minutes: 10 },
    leave_after: at("07:00"),
    back_by: at("18:00"),
    return_minutes: 15,
    sea: Sea { forecast: [some(1); 24], limit: 1.5 },
    technicians: [technician("Ann", "wiring"), technician("Bo", "gears"), technician("Cai")],
    jobs,
  }
}

// Each team that's out is given as its job, its people and when it's ready.
pub fn resumed_at(
  take day: Day,
  now: Str,
  take boat_at: Site,
  take aboard: List<PersonId>,
  out: [(JobId, List<PersonId>, Str)],
  take done: List<JobId> = [],
) -> Day {
  teams = Map.of(out, ((id, team, ready)) => (id, TeamOut { team, ready_at: at(ready) }))
  day.so_far = SoFar { now: at(now), boat_at, aboard, out: teams, done }
  day
}

// The same, with the boat at the site that's this many miles out.
pub fn resumed(
  take day: Day,
  now: Str,
  miles: Int,
  take aboard: List<PersonId>,
  out: [(JobId, List<PersonId>, Str)],
  take done: List<JobId> = [],
) -> Day {
  resumed_at(day, now, site(miles), aboard, out, done)
}

pub fn with_mooring(take day: Day, miles: Int, min_stay_minutes: StayMinutes = 30) -> Day {
  day.mooring = Mooring { site: Site { ..site(miles), name: "Buoy" }, min_stay_minutes }
  day
}

// The mooring is in or near a random day's farm, and a boat at sea may be there already.
pub fn with_random_mooring(take day: Day, seed: Int) -> Day {
  var rng = random.new(seed + 2)
  position = Position { east: rng.between(4000, 20_000), north: rng.between(-6000, 6000) }
  buoy = Site { name: "Buoy", position }
  day.mooring = Mooring { site: buoy, min_stay_minutes: rng.between(1, 60) }
  if day.so_far is some(so_far) and rng.chance(0.4) {
    day.so_far = SoFar { ..so_far, boat_at: buoy }
  }

  day
}

// A day on which the sea, the seats, the skills and the return time all tend to get in the way.
pub fn random_day(seed: Int, jobs: Size, technicians: Size) -> Day {
  var rng = random.new(seed), made = calm_day([])
  made.boat = Boat {
    speed: Tenths.units(rng.between(120, 250)),
    seats: rng.between(1, technicians + 1),
    transfer_minutes: rng.between(1, 20),
  }

  made.leave_after = rng.between(at("05:00"), at("09:00"))
  made.back_by = rng.between(at("14:00"), at("24:00"))
  made.return_minutes = rng.between(0, 20)
  for edit height in made.sea.forecast {
    height = match rng.below(24) {
      0 => none
      1 | 2 => 1.51
      3..=9 => 1.5
      else => 0.7
    }
  }

  made.technicians = List.filled_by(technicians, id => Technician {
    name: "P{id}",
    skills: random_skills(0.5, edit rng),
  })

  turbines = List.filled_by(5, id => Site {
    name: "T{id}",
    position: Position { east: rng.between(8000, 16_000), north: rng.between(-4000, 4000) },
  })

  made.jobs = List.filled_by(jobs, id => Job {
    name: "J{id}",
    turbine: turbines[rng.below(turbines.size)],
    minutes: rng.between(1, 240),
    people: rng.between(1, 2),
    skills: random_skills(0.3, edit rng),
    priority: rng.between(1, 3),
  })

  // The limit and the waves move together, so an hour that was rough or at the limit still is.
  swell = Metres.units(rng.between(-70, 150))
  made.sea.limit += swell
  for edit forecast in made.sea.forecast {
    if edit forecast is some(height) { height += swell }
  }

  made
}

// A random day, taken up when this many teams are out. They're often ready about when the sea gets
// rough or the boat has to leave, and any of the causes may rule out a plan.
pub fn random_day_at_sea(seed: Int, teams_out: Size, new_jobs: Size) -> Day {
  var rng = random.new(seed + 1)
  var made = random_day(seed, teams_out + new_jobs + 1, 2 * teams_out + 3)
  made.boat.seats = made.technicians.size
  made.boat.transfer_minutes = rng.between(1, 4 + 40 / (teams_out + 1))
  if rng.chance(0.8) { made.return_minutes += 20 }

  var now = rng.between(at("08:00"), made.back_by)
  if rng.chance(0.5) {
    now = max(made.sea.first_rough_minute(now) - rng.between(0, 240), 0)
  }

  var ids = List.filled_by(made.jobs.size, id => JobId(id))
  var people = List.filled_by(made.technicians.size, id => PersonId(id))
  rng.shuffle(edit ids)
  rng.shuffle(edit people)

  var out = Map<JobId, TeamOut>()
  spread = rng.between(0, 300)
  for id in ids[..teams_out] {
    team = people.split_off(people.size - rng.between(1, 2)).sorted()
    ready_at = (now + rng.between(-30, spread)).clamp(0, clock.minutes_per_day)
    out[id] = TeamOut { team, ready_at }
  }

  made.so_far = SoFar {
    now,
    boat_at: made.jobs[rng.below(made.jobs.size)].turbine,
    aboard: rng.sample(people, rng.between(0, 2)).sorted(),
    out,
    done: [ids[teams_out]],
  }

  made
}

// Every order of these jobs.
pub fn orders(jobs: [JobId]) -> List<List<JobId>> {
  if jobs.is_empty() { return [[]] }
  jobs.flat_map(first => orders(jobs.filter(id => id != first)).map(rest => [first] + rest))
}

// This works out a leg's time without the program's own arithmetic.
pub fn minutes_between(day: Day, a: Position, b: Position) -> Int {
  metres = F64(a.east - b.east).hypot(F64(a.north - b.north)).ceil()
  (metres * 60.0 / (1852.0 * F64(day.boat.speed))).ceil().to_int() else panic("it's finite")
}

// Likewise, this reads the forecast without the program's own functions.
pub fn is_calm_hour(day: Day, hour: Int) -> Bool {
  hour < 24 and day.sea.forecast[hour] is some(height) and height <= day.sea.limit
}

fn random_skills(chance: F64, edit rng: Rng) -> List<Text> {
  var skills = List<Text>()
  for skill in ["wiring", "gears", "ropes"] {
    if rng.chance(chance) { skills.push(skill) }
  }

  skills
}

// Writes a day as README.md describes its file, with none of the reader's types. Jobs at turbines
// of one name have to agree on where that is.
pub fn file_for(day: Day, other_turbines: [Site] = []) -> Text {
  var waves = List<Text>()
  for hour, forecast in day.sea.forecast {
    if forecast is some(height) { waves.push("\"{hour.zero_pad(2)}:00\": {height}") }
  }

  var sites = day.jobs.map(work => work.turbine) + other_turbines, rest = ""
  if day.so_far is some(so_far) {
    if day.mooring?.site != so_far.boat_at { sites.push(so_far.boat_at) }
    rest = ", \"so_far\": {so_far_json(day, so_far)}"
  }

  if day.mooring is some(mooring) {
    stay = "\"min_stay_minutes\": {mooring.min_stay_minutes}"
    rest += ", \"mooring\": \{{site_fields(mooring.site)}, {stay}}"
  }

  turbines = Set.of(sites.map(site_json)).keys()
  technicians =
    day.technicians.map(one => "\{\"name\": \"{one.name}\", \"skills\": {texts_json(one.skills)}}")
  """
    \{
      "harbour": {site_json(day.harbour)},
      "boat": \{
        "speed_knots": {day.boat.speed},
        "seats": {day.boat.seats},
        "transfer_minutes": {day.boat.transfer_minutes}
      },
      "leave_after": "{clock.format(day.leave_after)}",
      "back_by": "{clock.format(day.back_by)}",
      "return_minutes": {day.return_minutes},
      "wave_limit_m": {day.sea.limit},
      "waves_m": \{{waves.reversed().join(", ")}},
      "turbines": [{turbines.sorted().join(", ")}],
      "technicians": [{technicians.join(", ")}],
      "jobs": [{day.jobs.map(job_json).join(", ")}]{rest}
    }
    """
}

fn so_far_json(day: Day, so_far: SoFar) -> Text {
  out = so_far.out.map((id, one) => {
    ready_at = clock.format(one.ready_at)
    "\{{job_fields(day, id)}, \"team\": {people_json(day, one.team)}, \"ready_at\": \"{ready_at}\"}"
  })

  done = so_far.done.map(id => "\{{job_fields(day, id)}}")
  """
    \{
      "now": "{clock.format(so_far.now)}",
      "boat_at": "{so_far.boat_at.name}",
      "aboard": {people_json(day, so_far.aboard)},
      "out": [{out.join(", ")}],
      "done": [{done.join(", ")}]
    }
    """
}

fn job_fields(day: Day, id: JobId) -> Text {
  "\"job\": \"{day.jobs[id].name}\", \"turbine\": \"{day.jobs[id].turbine.name}\""
}

fn people_json(day: Day, people: [PersonId]) -> Text {
  texts_json(people.reversed().map(person => day.technicians[person].name))
}

fn site_json(place: Site) -> Text { "\{{site_fields(place)}}" }

fn site_fields(place: Site) -> Text {
  Position { east, north } = place.position
  "\"name\": \"{place.name}\", \"east_m\": {east}, \"north_m\": {north}"
}

fn job_json(work: Job) -> Text {
  """
    \{
      "name": "{work.name}",
      "turbine": "{work.turbine.name}",
      "minutes": {work.minutes},
      "people": {work.people},
      "skills": {texts_json(work.skills)},
      "priority": {work.priority}
    }
    """
}

fn texts_json(texts: [Text]) -> Text { "[" + texts.map(text => "\"{text}\"").join(", ") + "]" }
