import ./day { Technician }
import ./samples { calm_day, job, technician }

fn workshop() -> Day {
  Day {
    ..calm_day([]),
    technicians: [
      technician("Ann", "wiring"),
      technician("Bo", "gears"),
      technician("Cai"),
      technician("Dee", "gears wiring"),
    ],
  }
}

// Ann and Cai have seats already.
const everyone = List.filled_by(4, person => Candidate { person, needs_seat: person % 2 == 1 })

test "specialists come first, and then the earliest of the others" {
  expect form(workshop(), job(1, 60, 2, "wiring gears"), everyone, 2) == :formed([0, 1])
  expect form(workshop(), job(1, 60, 2, "gears"), everyone, 2) == :formed([0, 1])
  expect form(workshop(), job(1, 60, 2), everyone, 0) == :formed([0, 2])
}

test "a first choice is undone if it leaves a skill missing" {
  expect form(workshop(), job(1, 60, 1, "wiring gears"), everyone, 1) == :formed([3])
  expect form(workshop(), job(1, 60, 1, "wiring gears"), everyone, 0) == :impossible
}

test "a search that's cut short doesn't call the job impossible" {
  expect form(workshop(), job(1, 60, 1, "wiring gears"), everyone, 1, steps: 1) == :gave_up
}

data Person { skills: [Bool; 3], needs_seat: Bool }
type Few = Int where 0 <= it <= 3

fn skill_names(flags: [Bool; 3]) -> Text {
  [0, 1, 2].filter(skill => flags[skill]).map(skill => "s{skill}").join(" ")
}

test "a team is found whenever some group would do" (
  people: [Person; 5],
  needed: [Bool; 3],
  extra: Few,
  seats: Few,
) {
  var groups = List<List<Size>>()
  for mask in 0..32 {
    group = List.filled_by(5, id => Size(id)).filter(id => ((mask >> id) & 1) == 1)
    is_skilled = every skill in 0..3 {
      not needed[skill] or group.any(id => people[id].skills[skill])
    }

    if is_skilled
        and group.size == extra + 1
        and group.count(id => people[id].needs_seat) <= seats {
      groups.push(group)
    }
  }

  technicians = people.map(person => technician("Any", skill_names(person.skills)))
  candidates =
    List.filled_by(5, person => Candidate { person, needs_seat: people[person].needs_seat })
  match form(
    Day { ..calm_day([]), technicians },
    job(1, 60, extra + 1, skill_names(needed)),
    candidates,
    seats,
  ) {
    :formed(team) => { expect groups.has(team) }
    :impossible => { expect groups == [] }
    :gave_up => panic("five people take few steps")
  }
}
