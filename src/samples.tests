// Small days that tests change to suit them.
import ./clock { Minute }
import ./day { Boat, Count, Day, Job, Site, Technician }
import ./sailing { Position }
import ./waves { Sea }

pub fn at(time: Str) -> Minute { clock.parse(time) else panic("that's a time") }

// The sites lie on a line, and at 60 knots each mile takes a minute.
pub fn site(miles: Int) -> Site {
  Site { name: "T{miles}", position: Position { east: miles * 1852, north: 0 } }
}

pub fn job(miles: Int, minutes: Count, people: Count = 1, skills: Str = "") -> Job {
  Job {
    name: "Work",
    turbine: site(miles),
    minutes,
    people,
    skills: skills.words().map(word => copy word),
    priority: 1,
  }
}

pub fn technician(name: Str, skills: Str = "") -> Technician {
  Technician { name, skills: skills.words().map(word => copy word) }
}

pub fn calm_day(take jobs: List<Job>) -> Day {
  Day {
    harbour: Site { ..site(0), name: "Harbour" },
    boat: Boat { speed: 60, seats: 3, transfer_minutes: 10 },
    leave_after: at("07:00"),
    back_by: at("18:00"),
    return_minutes: 15,
    sea: Sea { forecast: [some(1); 24], limit: 1.5 },
    technicians: [technician("Ann", "wiring"), technician("Bo", "gears"), technician("Cai")],
    jobs,
  }
}
