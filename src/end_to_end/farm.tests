// The farm of examples/day.json, for tests that run the real main on a simulated machine.
//
// Such a test builds a Day, from these or from src/samples.tests, and passes it to `run_day`.
import server/scenarios { CommandResult, run_command }
import ../day { Boat, Count, Day, Job, Mooring, PersonId, Site, StayMinutes, Technician }
import ../day_file
import ../main
import ../sailing { Coordinate, Position }
import ../samples { at, file_for }
import ../waves { Height, Sea }

pub const example: Str = embed "../../examples/day.json"

// The machine has the example as day.json.
pub fn with_tool(scene: fn()) {
  scenarios.run(main.main, autostart: false, files: [("day.json", example)], scene)
}

pub fn run_day(day: Day, options: Str = "") -> CommandResult {
  run_command("- {options}", input: farm_file(day))
}

// It lists all of the farm's turbines, even those that have no job.
pub fn farm_file(day: Day) -> Text { file_for(day, [a1, a2, b1, b3, f9]) }

pub fn place(name: Str, east: Coordinate, north: Coordinate) -> Site {
  Site { name, position: Position { east, north } }
}

pub const a1 = place("A1", 24_000, 6000)
pub const a2 = place("A2", 25_200, 6400)
pub const b1 = place("B1", 24_400, 7800)
pub const b3 = place("B3", 26_800, 8600)
pub const f9 = place("F9", 36_000, 14_000)
pub const buoy = place("Buoy", 25_000, 7000)

pub const ann: PersonId = 0
pub const bo: PersonId = 1
pub const cai: PersonId = 2
pub const dee: PersonId = 3
pub const eli: PersonId = 4
pub const fay: PersonId = 5
pub const gus: PersonId = 6

// The job needs two people.
pub fn job_at(name: Str, turbine: Site, minutes: Count, take skills: List<Text> = []) -> Job {
  Job { name, turbine, minutes, people: 2, skills, priority: 1 }
}

pub const converter_fault = Job {
  ..job_at("Converter fault", a1, 150, ["high voltage"]),
  priority: 5,
}

pub const gearbox_oil = job_at("Gearbox oil", a2, 330, ["hydraulics"])
pub const blade_repair = job_at("Blade repair", b1, 300, ["rope access", "blade repair"])
pub const yaw_sensor = job_at("Yaw sensor", b3, 120, ["electrical", "mechanical"])
pub const bolt_check = job_at("Bolt check", f9, 180, ["mechanical"])
pub const annual_service = Job { ..job_at("Annual service", b3, 480, ["mechanical"]), people: 3 }
pub const scour_survey = job_at("Scour survey", a2, 90, ["diving"])

// The forecast has just these heights, an hour apart, and the limit is 1.5 m.
pub fn waves_from(time: Str, heights: [Height?]) -> Sea {
  var sea = Sea { forecast: [none; 24], limit: 1.5 }
  for later, height in heights { sea.forecast[at(time) / 60 + later] = height }
  sea
}

pub const rising_sea = waves_from("07:00", [0.8, 0.8, 0.9, 1.0, 1.1, 1.2, 1.4, 1.5, 1.8, 2.1])

// A day with the example's boat and hours, and the first so many of its technicians.
pub fn farm_day(sea: Sea, take jobs: List<Job>, technicians: Size = 7) -> Day {
  roster = [
    Technician { name: "Ann", skills: ["electrical", "high voltage"] },
    Technician { name: "Bo", skills: ["mechanical"] },
    Technician { name: "Cai", skills: ["mechanical", "hydraulics"] },
    Technician { name: "Dee", skills: ["electrical"] },
    Technician { name: "Eli", skills: ["rope access"] },
    Technician { name: "Fay", skills: ["rope access", "blade repair"] },
    Technician { name: "Gus", skills: ["mechanical"] },
  ]
  Day {
    harbour: place("Harbour", 0, 0),
    boat: Boat { speed: 20, seats: 6, transfer_minutes: 10 },
    leave_after: at("06:30"),
    back_by: at("18:00"),
    return_minutes: 10,
    sea,
    technicians: roster[..technicians],
    jobs,
  }
}

pub fn with_buoy(take day: Day, min_stay_minutes: StayMinutes = 30) -> Day {
  day.mooring = Mooring { site: buoy, min_stay_minutes }
  day
}

pub fn example_day() -> Day {
  farm_day(rising_sea, [
    converter_fault,
    gearbox_oil,
    blade_repair,
    yaw_sensor,
    bolt_check,
    annual_service,
    scour_survey,
  ])
}

test "this farm is the example's" { expect day_file.parse(example) == example_day() }
