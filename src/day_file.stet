// Reads a Day from the coordinator's JSON file.
import json { Json }
import unicode
import ./clock { Minute }
import ./day {
  Boat, Count, Day, Job, JobId, Mooring, PersonId, Site, SoFar, StayMinutes, TeamOut, Technician,
}
import ./names { Name, key_of }
import ./sailing { Coordinate, Knots, Position }
import ./waves { Height, Sea }

part so_far_file

// `field` is a path such as jobs[2].turbine.
pub data Mistake { field: Text, problem: Text }

Mistake is Shown {
  fn text(self) -> Text { "{@field}: {@problem}" }
}

data DayEntry is Json {
  harbour: SiteEntry,
  boat: BoatEntry,
  leave_after: Text,
  back_by: Text,
  return_minutes: Size,
  wave_limit_m: Height,
  waves_m: Map<Text, Height>,
  turbines: List<SiteEntry>,
  technicians: List<TechnicianEntry>,
  jobs: List<JobEntry>,
  mooring: MooringEntry? = none,
  so_far: SoFarEntry? = none,
}

data SiteEntry { name: Name, east_m: Coordinate, north_m: Coordinate }

data MooringEntry {
  name: Name,
  east_m: Coordinate,
  north_m: Coordinate,
  min_stay_minutes: StayMinutes,
}

data BoatEntry { speed_knots: Knots, seats: Count, transfer_minutes: Count }
data TechnicianEntry { name: Name, skills: List<Name> }

data JobEntry {
  name: Name,
  turbine: Name,
  minutes: Count,
  people: Count,
  skills: List<Name>,
  priority: Count = 1,
}

// The check of a plan trusts the Day, so it has to have the file's own limits, times and places.
spec fn DayEntry.describes(self, day: Day) -> Bool {
  day.sea.limit == @wave_limit_m
    and day.return_minutes == @return_minutes
    and is_forecast(@waves_m, day.sea)
    and day.boat.speed == @boat.speed_knots
    and day.boat.seats == @boat.seats
    and day.boat.transfer_minutes == @boat.transfer_minutes
    and clock.parse(@leave_after) == day.leave_after
    and clock.parse(@back_by) == day.back_by
    and @harbour.describes(day.harbour)
    and day.technicians.size == @technicians.size
    and day.jobs.size == @jobs.size
    and match @mooring {
      some(given) => day.mooring is some(mooring) and given.describes(mooring)
      none => day.mooring is none
    }
    and match @so_far {
      some(given) => day.so_far is some(so_far)
        and given.describes(so_far, @keys())
        and (is_listed(@turbines, given.boat_at.key(), so_far.boat_at)
          or mooring_named(given.boat_at, day.mooring) == so_far.boat_at)
      none => day.so_far is none
    }
    and (every id, technician in @technicians { technician.describes(day.technicians[id]) })
    and every id, job in @jobs {
      job.describes(day.jobs[id]) and is_listed(@turbines, job.turbine.key(), day.jobs[id].turbine)
    }
}

// An hour has a forecast just if the file gives it one, and the height is the file's.
spec fn is_forecast(heights: Map<Text, Height>, sea: Sea) -> Bool {
  every hour in 0..24 {
    match sea.forecast[hour] {
      some(height) => any time, given in heights {
        clock.parse(time) == hour * 60 and given == height
      }
      none => every time, _ in heights { clock.parse(time) != hour * 60 }
    }
  }
}

spec fn SiteEntry.describes(self, site: Site) -> Bool {
  site.name == @name.text and site.position.east == @east_m and site.position.north == @north_m
}

spec fn MooringEntry.describes(self, mooring: Mooring) -> Bool {
  mooring.site.name == @name.text
    and mooring.site.position.east == @east_m
    and mooring.site.position.north == @north_m
    and mooring.min_stay_minutes == @min_stay_minutes
}

spec fn are_keys(keys: [Text], names: [Name]) -> Bool {
  keys.size == names.size and every at, name in names { keys[at] == name.key() }
}

spec fn TechnicianEntry.describes(self, technician: Technician) -> Bool {
  technician.name == @name.text and are_keys(technician.skills, @skills)
}

spec fn JobEntry.describes(self, job: Job) -> Bool {
  job.name == @name.text
    and job.minutes == @minutes
    and job.people == @people
    and job.priority == @priority
    and are_keys(job.skills, @skills)
}

spec fn is_listed(turbines: [SiteEntry], key: Str, site: Site) -> Bool {
  any turbine in turbines { turbine.name.key() == key and turbine.describes(site) }
}

fn decode(source: [u8]) -> DayEntry {
  json.decode_strict<DayEntry>(source) catch e {
    fail Mistake {
      field: if e.path.is_empty() { "the day" } else { e.path },
      problem: "{e.reason}",
    }
  }
}

pub fn parse(source: [u8]) -> Day {
  claim if succeeds { decode(source).describes(result) }

  entry = decode(source)
  leave_after = parse_time("leave_after", entry.leave_after)
  back_by = parse_time("back_by", entry.back_by)
  if back_by <= leave_after {
    fail Mistake { field: "back_by", problem: "must be later than leave_after, on the same day" }
  }

  sea = parse_sea(entry.waves_m, entry.wave_limit_m)
  technicians = parse_technicians(entry.technicians)
  sites = parse_turbines(entry.turbines)
  mooring: Mooring? = match entry.mooring {
    some(given) => parse_mooring(given, sites, entry.jobs)
    none => none
  }

  jobs = parse_jobs(entry.jobs, sites)
  Day {
    harbour: entry.harbour.site(),
    boat: Boat {
      speed: entry.boat.speed_knots,
      seats: entry.boat.seats,
      transfer_minutes: entry.boat.transfer_minutes,
    },
    leave_after,
    back_by,
    return_minutes: entry.return_minutes,
    sea,
    technicians,
    jobs,
    mooring,
    so_far: match entry.so_far {
      some(given) => parse_so_far(given, entry.keys(), sites, mooring, entry.boat.seats)
      none => none
    },
  }
}

fn SiteEntry.site(self) -> Site {
  Site { name: @name.text, position: Position { east: @east_m, north: @north_m } }
}

fn parse_time(field: Str, text: Str) -> Minute {
  clock.parse(text)
    else fail Mistake { field, problem: "{json.quote(text)} isn't a time such as 07:30" }
}

fn parse_sea(heights: Map<Text, Height>, limit: Height) -> Sea {
  claim if succeeds { result.limit == limit and is_forecast(heights, result) }

  var sea = Sea { forecast: [none; 24], limit }
  for text, height in heights {
    time = parse_time("waves_m", text)
    if time % 60 != 0 or time == clock.minutes_per_day {
      fail Mistake { field: "waves_m", problem: "{text} isn't a whole hour from 00:00 to 23:00" }
    }

    sea.forecast[time / 60] = height
  }

  sea
}

fn listed_twice(field: Str, name: Str) -> Mistake {
  Mistake { field, problem: "{json.quote(name)} is listed twice" }
}

// Returns each name's key. No two may be the same.
fn distinct_keys(field: Str, names: [Name]) -> List<Text> {
  claim if succeeds { are_keys(result, names) }

  var keys = Set<Text>()
  for index, name in names {
    // A Set keeps its keys in the order that they were added.
    invariant are_keys(keys.keys(), names[..index])

    if not keys.add(name.key()) { fail listed_twice("{field}[{index}]", name.text) }
  }

  keys.keys()
}

fn parse_technicians(entries: [TechnicianEntry]) -> List<Technician> {
  claim if succeeds {
    result.size == entries.size and every id, entry in entries { entry.describes(result[id]) }
  }

  _ = distinct_keys("technicians", entries.map(entry => entry.name))
  var technicians = List<Technician>()
  for index, entry in entries {
    skills = distinct_keys("technicians[{index}].skills", entry.skills)
    technicians.push(Technician { name: entry.name.text, skills })
  }

  technicians
}

// A job is known by its name and its turbine together, since many turbines get the same service.
data JobKey { name: Text, turbine: Text }

fn job_key(name: Name, turbine: Name) -> JobKey {
  JobKey { name: name.key(), turbine: turbine.key() }
}

fn check_jobs_differ(entries: [JobEntry]) {
  var keys = Set<JobKey>()
  for index, entry in entries {
    if not keys.add(job_key(entry.name, entry.turbine)) {
      fail listed_twice("jobs[{index}]", job_title(entry.name, entry.turbine))
    }
  }
}

fn job_title(name: Name, turbine: Name) -> Text {
  "{unicode.trim(name.text)} at {unicode.trim(turbine.text)}"
}

// Returns each turbine by its name's key.
fn parse_turbines(turbines: [SiteEntry]) -> Map<Text, Site> {
  claim if succeeds {
    every known, site in result { is_listed(turbines, known, site) }
  }

  var sites = Map<Text, Site>()
  for index, key in distinct_keys("turbines", turbines.map(turbine => turbine.name)) {
    // Each key is that of the turbine at the same index.
    invariant every known, site in sites { is_listed(turbines, known, site) }

    sites[key] = turbines[index].site()
  }

  sites
}

fn find_turbine(field: Str, name: Name, sites: Map<Text, Site>) -> Site {
  sites.get(name.key())
    else fail Mistake { field, problem: "{json.quote(name.text)} isn't one of the turbines" }
}

fn parse_mooring(entry: MooringEntry, sites: Map<Text, Site>, jobs: [JobEntry]) -> Mooring {
  claim if succeeds { entry.describes(result) and not sites.has(entry.name.key()) }

  key = entry.name.key()
  if sites.has(key) {
    fail Mistake {
      field: "mooring.name",
      problem: "{json.quote(entry.name.text)} is a turbine's name",
    }
  }

  if jobs.find_where(job => job.turbine.key() == key) is some(index) {
    problem = "{json.quote(jobs[index].turbine.text)} is the mooring, where no job can be"
    fail Mistake { field: "jobs[{index}].turbine", problem }
  }

  site = SiteEntry { name: entry.name, east_m: entry.east_m, north_m: entry.north_m }.site()
  Mooring { site, min_stay_minutes: entry.min_stay_minutes }
}

fn parse_jobs(entries: [JobEntry], sites: Map<Text, Site>) -> List<Job> {
  claim if succeeds {
    result.size == entries.size and every id, entry in entries {
      entry.describes(result[id]) and sites.get(entry.turbine.key()) == result[id].turbine
    }
  }

  check_jobs_differ(entries)
  var jobs = List<Job>()
  for index, entry in entries {
    invariant jobs.size == index
    invariant every id in 0..index {
      entries[id].describes(jobs[id]) and sites.get(entries[id].turbine.key()) == jobs[id].turbine
    }

    turbine = find_turbine("jobs[{index}].turbine", entry.turbine, sites)
    jobs.push(Job {
      name: entry.name.text,
      turbine,
      minutes: entry.minutes,
      people: entry.people,
      skills: distinct_keys("jobs[{index}].skills", entry.skills),
      priority: entry.priority,
    })
  }

  jobs
}
