// Reads `so_far`, the part of the file that says where things stand.
part of day_file

data SoFarEntry {
  now: Text,
  boat_at: Name,
  aboard: List<Name>,
  out: List<OutEntry>,
  done: List<DoneEntry>,
}

data OutEntry { job: Name, turbine: Name, team: List<Name>, ready_at: Text }
data DoneEntry { job: Name, turbine: Name }

// What `so_far` may name, each in the order of the file's own list.
data Keys { people: List<Text>, jobs: List<(Text, Text)> }

fn DayEntry.keys(self) -> Keys {
  Keys {
    people: @technicians.map(technician => name_key(technician.name)),
    jobs: @jobs.map(job => (name_key(job.name), name_key(job.turbine))),
  }
}

fn parse_so_far(entry: SoFarEntry, keys: Keys, sites: Map<Text, Site>, seats: Count) -> SoFar {
  now = parse_time("so_far.now", entry.now)
  boat_at = find_turbine("so_far.boat_at", entry.boat_at, sites)
  var passengers = Set<PersonId>(), named = Set<JobId>()
  aboard = find_people("so_far.aboard", entry.aboard, keys, edit passengers)

  var out = Map<JobId, TeamOut>()
  for index, given in entry.out {
    field = "so_far.out[{index}]"
    job = find_job(field, given.job, given.turbine, keys, sites, edit named)
    team = find_people("{field}.team", given.team, keys, edit passengers)
    if team.is_empty() {
      fail Mistake { field: "{field}.team", problem: "{json.quote(given.job)} has an empty team" }
    }

    out[job] = TeamOut { team, ready_at: parse_time("{field}.ready_at", given.ready_at) }
  }

  var done = List<JobId>()
  for index, given in entry.done {
    done.push(find_job("so_far.done[{index}]", given.job, given.turbine, keys, sites, edit named))
  }

  if passengers.size > seats {
    problem = "has {passengers.size} passengers, which is more than the boat's seats ({seats})"
    fail Mistake { field: "so_far", problem }
  }

  SoFar { now, boat_at, aboard, out, done }
}

// Returns them in the order of the day's list. None may have been `named` before.
fn find_people(field: Str, names: [Text], keys: Keys, edit named: Set<PersonId>) -> List<PersonId> {
  var people = List<PersonId>()
  for index, name in names {
    person = keys.people.find(name_key(name)) else fail Mistake {
      field: "{field}[{index}]",
      problem: "{json.quote(name)} isn't one of the technicians",
    }

    if not named.add(person) { fail listed_twice(field, index, name) }
    people.push(person)
  }

  people.sort()
  people
}

fn find_job(
  field: Str,
  name: Str,
  turbine: Str,
  keys: Keys,
  sites: Map<Text, Site>,
  edit named: Set<JobId>,
) -> JobId {
  _ = find_turbine("{field}.turbine", turbine, sites)
  title = json.quote(job_title(name, turbine))
  job = keys.jobs.find((name_key(name), name_key(turbine)))
    else fail Mistake { field, problem: "{title} isn't one of the jobs" }
  if not named.add(job) { fail Mistake { field, problem: "{title} is listed twice" } }
  job
}
