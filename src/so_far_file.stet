// Reads `so_far`, the part of the file that says where things stand.
part of day_file

data SoFarEntry {
  now: Text,
  boat_at: Name,
  aboard: List<Name>,
  out: List<OutEntry>,
  done: List<DoneEntry>,
}

data OutEntry { job: Name, turbine: Name, team: List<Name>, ready_at: Text }
data DoneEntry { job: Name, turbine: Name }

// What `so_far` may name, each in the order of the file's own list.
data Keys { people: List<Text>, jobs: List<JobKey> }

// No team is lost or added, and each has the file's own job, people and time.
spec fn SoFarEntry.describes(self, so_far: SoFar, keys: Keys) -> Bool {
  clock.parse(@now) == so_far.now
    and are_people(so_far.aboard, @aboard, keys)
    and so_far.out.size == @out.size
    and so_far.done.size == @done.size
    and (every given in @out { given.is_in(so_far.out, keys) })
    and every at, given in @done { keys.job(given.job, given.turbine) == so_far.done[at] }
}

spec fn OutEntry.is_in(self, teams: Map<JobId, TeamOut>, keys: Keys) -> Bool {
  keys.job(@job, @turbine) is some(job)
    and teams.get(job) is some(out)
    and are_people(out.team, @team, keys)
    and clock.parse(@ready_at) == out.ready_at
}

spec fn are_people(people: [PersonId], names: [Name], keys: Keys) -> Bool {
  people.size == names.size
    and (every name in names { keys.person(name) is some(person) and people.has(person) })
    and every person in people {
      any name in names { keys.person(name) == person }
    }
}

spec fn JobKey.stands_for(self, name: Name, turbine: Name) -> Bool {
  @name == name.key() and @turbine == turbine.key()
}

fn Keys.person(self, name: Name) -> PersonId? {
  claim if result is some(person) { @people.get(person) == name.key() }

  try @people.find(name.key())
}

fn Keys.job(self, name: Name, turbine: Name) -> JobId? {
  claim if result is some(job) {
    @jobs.get(job) is some(key) and key.stands_for(name, turbine)
  }

  try @jobs.find(job_key(name, turbine))
}

fn DayEntry.keys(self) -> Keys {
  claim result.people.size == @technicians.size and result.jobs.size == @jobs.size
  claim every id, technician in @technicians { result.people[id] == technician.name.key() }
  claim every id, job in @jobs { result.jobs[id].stands_for(job.name, job.turbine) }

  Keys {
    people: @technicians.map(technician => technician.name.key()),
    jobs: @jobs.map(job => job_key(job.name, job.turbine)),
  }
}

fn mooring_named(name: Name, mooring: Mooring?) -> Site? {
  claim if result is some(found) { mooring?.site == found and key_of(found.name) == name.key() }

  site = (try mooring).site
  if key_of(site.name) == name.key() { site } else { none }
}

fn parse_so_far(
  entry: SoFarEntry,
  keys: Keys,
  sites: Map<Text, Site>,
  mooring: Mooring?,
  seats: Count,
) -> SoFar {
  claim if succeeds {
    entry.describes(result, keys)
      and (sites.get(entry.boat_at.key()) == result.boat_at
        or mooring_named(entry.boat_at, mooring) == result.boat_at)
  }

  now = parse_time("so_far.now", entry.now)
  boat_at =
    mooring_named(entry.boat_at, mooring) else find_turbine("so_far.boat_at", entry.boat_at, sites)
  var passengers = Set<PersonId>(), named = Set<JobId>()
  aboard = find_people("so_far.aboard", entry.aboard, keys, edit passengers)

  var out = Map<JobId, TeamOut>()
  for index, given in entry.out {
    invariant out.size == index and every job, _ in out { named.has(job) }
    invariant every earlier in entry.out[..index] { earlier.is_in(out, keys) }

    field = "so_far.out[{index}]"
    job = find_job(field, given.job, given.turbine, keys, sites, edit named)
    team = find_people("{field}.team", given.team, keys, edit passengers)
    if team.is_empty() {
      fail Mistake {
        field: "{field}.team",
        problem: "{json.quote(given.job.text)} has an empty team",
      }
    }

    out[job] = TeamOut { team, ready_at: parse_time("{field}.ready_at", given.ready_at) }
  }

  var done = List<JobId>()
  for index, given in entry.done {
    done.push(find_job("so_far.done[{index}]", given.job, given.turbine, keys, sites, edit named))
  }

  if passengers.size > seats {
    problem = "has {passengers.size} passengers, which is more than the boat's seats ({seats})"
    fail Mistake { field: "so_far", problem }
  }

  SoFar { now, boat_at, aboard, out, done }
}

// Returns them in the order of the day's list. None may have been `named` before.
fn find_people(field: Str, names: [Name], keys: Keys, edit named: Set<PersonId>) -> List<PersonId> {
  claim if succeeds { are_people(result, names, keys) }

  var people = List<PersonId>()
  for index, name in names {
    invariant people.size == index and every at in 0..index { keys.person(names[at]) == people[at] }

    person = keys.person(name) else fail Mistake {
      field: "{field}[{index}]",
      problem: "{json.quote(name.text)} isn't one of the technicians",
    }

    if not named.add(person) { fail listed_twice("{field}[{index}]", name.text) }
    people.push(person)
  }

  people.sort()
  people
}

fn find_job(
  field: Str,
  name: Name,
  turbine: Name,
  keys: Keys,
  sites: Map<Text, Site>,
  edit named: Set<JobId>,
) -> JobId {
  claim if succeeds {
    keys.job(name, turbine) == result and not (old named).has(result)
  }

  claim if succeeds { named.has(result) and named.has_all(old named) }

  _ = find_turbine("{field}.turbine", turbine, sites)
  title = job_title(name, turbine)
  job = keys.job(name, turbine)
    else fail Mistake { field, problem: "{json.quote(title)} isn't one of the jobs" }
  if not named.add(job) { fail listed_twice(field, title) }
  job
}
