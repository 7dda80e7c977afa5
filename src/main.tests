// These tests run the real main on a simulated machine.
import server/scenarios { CommandResult, run_command, start_command }
import ./day { Count, Day, Job, Site, SoFar }
import ./end_to_end/farm { example, with_tool }
import ./sailing { Position }
import ./samples { calm_day, file_for, job, resumed, technician }

const example_plan: Str = embed "../examples/plan.txt"
const replan: Str = embed "../examples/replan.json"

test "the example is planned, from a file or from standard input" with scenarios {
  with_tool(() => {
    expect run_command("day.json") == CommandResult { stdout: example_plan }
    expect run_command("-", input: example) == CommandResult { stdout: example_plan }
  })
}

test "lower limits in the file change the plan" with scenarios {
  with_tool(() => {
    // The waves reach 1.4 m at 13:00, which is before the gearbox oil could be done.
    calmer = run_command("- --rounds 50", input: example.replace(`_m": 1.5`, `_m": 1.2`)).stdout
    expect calmer.contains("Gearbox oil     A2  no calm spell is long enough")
    expect not calmer.contains("1.40 m")

    // No two turbines are within two minutes of each other, so only one team is out at a time.
    nearer = example.replace(`"return_minutes": 10`, `"return_minutes": 2`)
    actions = run_command("- --rounds 50", input: nearer).stdout
      .lines()
      .filter_map(line => ["drop off", "pick up"].find_where(action => line.contains(action)))
    expect actions == [0, 1, 0, 1]
  })
}

test "--rounds sets how long to search" with scenarios {
  // The first plan has the job that needs everyone, and only a search finds the other two. With
  // nine technicians, the day isn't small enough to try every plan.
  var larger = calm_day([job(10, 150, 3), job(11, 500, 2), job(12, 510)])
  larger.technicians = List.filled_by(9, id => technician("P{id}"))
  crowded = file_for(larger)
  with_tool(() => {
    expect run_command("- --rounds 0", input: crowded).stdout.starts_with("Jobs planned: 1 of 3.")
    expect run_command("-", input: crowded).stdout.starts_with("Jobs planned: 2 of 3.")
    expect run_command("--help").stdout.contains("(3000 by default)")
  })
}

test "a bad file or command line exits with 2, and prints no plan" with scenarios {
  with_tool(() => {
    expect run_command("x")
      == CommandResult { exit_code: 2, stderr: "crewboat: \"x\": no such file or folder\n" }
    expect run_command("-", input: example.replace(`"name": "F9"`, `"name": "F8"`))
      == CommandResult {
        exit_code: 2,
        stderr: "crewboat: jobs[4].turbine: \"F9\" isn't one of the turbines\n",
      }

    expect run_command("").exit_code == 2
  })
}

test "a plan that can't be written exits with 3" with scenarios {
  with_tool(() => {
    process = start_command("day.json")
    process.close_output()
    expect process.wait_for_exit(1m) == 3
  })
}

// The next tests replan from sea, at the example's farm. Here only Gus can lift.
fn replanned(waves: Str, jobs: [Str], so_far: Str) -> CommandResult {
  (start, some(_)) = example.cut_text(`"waves_m"`) else panic("it has a forecast")
  (_, some(rest)) = example.cut_text(`"turbines"`) else panic("it has turbines")
  farm = rest.cut_text(`"jobs"`).0
    .replace(`Gus", "skills": ["mechanical"]`, `Gus", "skills": ["lifting"]`)
  file = """
    {start}"waves_m": \{{waves}}, "turbines"{farm}"jobs": [{jobs.join(", ")}], "so_far": \{{so_far}}}
    """
  run_command("-", input: file)
}

const converter_fault = `{"name": "Converter fault", "turbine": "A1", "minutes": 150, "people": 2, "skills": ["high voltage"], "priority": 5}`

const gearbox_oil =
  `{"name": "Gearbox oil", "turbine": "A2", "minutes": 330, "people": 2, "skills": ["hydraulics"]}`

const yaw_sensor =
  `{"name": "Yaw sensor", "turbine": "B3", "minutes": 120, "people": 2, "skills": ["electrical"]}`

test "someone who is both aboard and out is a mistake" with scenarios {
  waves = `"10:00": 1.0, "11:00": 1.1, "12:00": 1.2, "13:00": 1.4`
  jobs: List<Str> = [gearbox_oil]
  so_far = """
    "now": "10:30", "boat_at": "A2", "aboard": ["Ann", "Eli"],
    "out": [
      \{"job": "Gearbox oil", "turbine": "A2", "team": ["Cai", "Eli"], "ready_at": "12:53"}
    ],
    "done": []
    """
  stderr = """
    crewboat: so_far.out[0].team[1]: "Eli" is listed twice

    """
  with_tool(() => {
    expect replanned(waves, jobs, so_far) == CommandResult { exit_code: 2, stderr }
  })
}

// The rest have a mooring at the example's farm. They take its first few technicians, and give
// their own forecast and jobs.
fn moored(
  waves: Str,
  technicians: Size,
  jobs: [Str],
  mooring: Str,
  so_far: Str = "",
) -> CommandResult {
  start = example.cut_text(`"waves_m"`).0
  (_, some(rest)) = example.cut_text(`"turbines"`) else panic("it has turbines")
  (turbines, some(roster)) = rest.cut_text(`"technicians": [`) else panic("it has technicians")
  people = roster.trim().lines()[..technicians].join("").trim_suffix(",")
  at_sea = if so_far.is_empty() { "" } else { ", \"so_far\": \{{so_far}}" }
  file = """
    {start}"waves_m": \{{waves}}, "turbines"{turbines}"technicians": [{people}],
    "jobs": [{jobs.join(", ")}], "mooring": {mooring}{at_sea}}
    """
  run_command("-", input: file)
}

fn buoy(min_stay_minutes: Int, name: Str = "Buoy") -> Text {
  """
    \{"name": "{name}", "east_m": 25000, "north_m": 7000, "min_stay_minutes": {min_stay_minutes}}
    """
}

const rising_sea = `"07:00": 0.8, "08:00": 0.8, "09:00": 0.9, "10:00": 1.0, "11:00": 1.1, "12:00": 1.2, "13:00": 1.4, "14:00": 1.5, "15:00": 1.8, "16:00": 2.1`

const yaw_sensor_for_two = `{"name": "Yaw sensor", "turbine": "B3", "minutes": 120, "people": 2, "skills": ["electrical", "mechanical"]}`

test "a mooring with a turbine's name, or with no least stay, is a mistake" with scenarios {
  with_tool(() => {
    expect moored(rising_sea, 2, [yaw_sensor_for_two], buoy(30, "B1")) == CommandResult {
      exit_code: 2,
      stderr: "crewboat: mooring.name: \"B1\" is a turbine's name\n",
    }

    expect moored(rising_sea, 2, [yaw_sensor_for_two], buoy(0)) == CommandResult {
      exit_code: 2,
      stderr: "crewboat: mooring.min_stay_minutes: must be at least 1\n",
    }
  })
}

// The next two days have a farm of their own, and four technicians. Each job is given as its name,
// its minutes and its skills, and needs two people at the turbine in the same place of the list.
fn small_day(turbines: [(Int, Int)], jobs: [(Str, Count, Str)]) -> Day {
  var small =
    calm_day(jobs.map(((name, minutes, skills)) => Job { ..job(0, minutes, 2, skills), name }))
  for at, (east, north) in turbines {
    small.jobs[at].turbine = Site { name: "T{at + 1}", position: Position { east, north } }
  }

  small.harbour.name = "H"
  small.boat.speed = 20
  small.return_minutes = 30
  small.technicians = [
    technician("Ann", "gearbox"),
    technician("Bo", "hydraulics"),
    technician("Cai"),
    technician("Dee"),
  ]
  small
}

test "three jobs that only just fit are all done" with scenarios {
  var tight = small_day(
    [(22_000, 5000), (15_000, 6000), (15_000, 2000)],
    [("A", 240, "gearbox hydraulics"), ("B", 180, ""), ("C", 150, "")],
  )
  tight.boat.seats = 6
  tight.leave_after = samples.at("07:18")
  for hour in 14..24 { tight.sea.forecast[hour] = none }
  with_tool(() => {
    printed = run_command(each("-", "- --rounds 0"), input: file_for(tight)).stdout
    expect printed.cut_text("\nWHO IS WHERE").0 == """
      Jobs planned: 3 of 3. Technicians sailing: 4 of 4.

      TIMETABLE
      Arrive  Transfer  Leave  Place  Waves   Aboard  Action    Job  Who
      -       -         07:18  H      -       4       board     -    Ann, Bo, Cai, Dee
      07:43   07:43     07:53  T3     1.00 m  2       drop off  C    Cai, Dee
      08:06   08:06     08:16  T1     1.00 m  0       drop off  A    Ann, Bo
      08:29   10:23     10:33  T3     1.00 m  2       pick up   C    Cai, Dee
      10:40   10:40     10:50  T2     1.00 m  0       drop off  B    Cai, Dee
      11:02   12:16     12:26  T1     1.00 m  2       pick up   A    Ann, Bo
      12:38   13:50     14:00  T2     1.00 m  4       pick up   B    Cai, Dee
      14:27   -         -      H      -       0       land      -    Ann, Bo, Cai, Dee

      """
  })
}

test "a team is cut short no sooner than the new jobs need" with scenarios {
  var rough = small_day(
    [(20_000, 1500), (24_500, 2000), (21_500, 2000), (23_000, 2500)],
    [("A", 360, ""), ("B", 90, ""), ("C", 120, ""), ("D", 30, "")],
  )
  for edit one in rough.technicians { one.skills = [] }
  rough.boat.seats = 4
  rough.back_by = samples.at("19:00")
  for hour in 13..24 { rough.sea.forecast[hour] = 2 }
  rough = resumed(rough, "10:00", 0, [], [(0, [0, 2], "14:00"), (1, [1, 3], "10:10")])
  rough.so_far = SoFar { ..rough.so_far else panic("it's at sea"), boat_at: rough.jobs[0].turbine }
  with_tool(() => {
    printed = run_command(each("-", "- --rounds 0"), input: file_for(rough)).stdout
    expect printed.ends_with("LEFT FOR ANOTHER DAY\nA  T1  cut short with 126 min left\n")
    expect printed.cut_text("\nWHO IS WHERE").0 == """
      Jobs planned: 3 of 4. Technicians sailing: 4 of 4.

      TIMETABLE
      Arrive  Transfer  Leave  Place  Waves   Aboard  Action    Job  Who
      -       -         10:00  T1     -       0       resume    -    -
      10:08   10:10     10:20  T2     1.00 m  2       pick up   B    Bo, Dee
      10:25   10:25     10:35  T3     1.00 m  0       drop off  C    Bo, Dee
      10:38   11:54     12:04  T1     1.00 m  2       pick up   A    Ann, Cai
      12:10   12:10     12:20  T4     1.00 m  0       drop off  D    Ann, Cai
      12:23   12:35     12:45  T3     1.00 m  2       pick up   C    Bo, Dee
      12:48   12:50     13:00  T4     1.00 m  4       pick up   D    Ann, Cai
      13:38   -         -      H      -       0       land      -    Ann, Bo, Cai, Dee

      """
  })
}

// The next tests leave hours out of the forecast.
test "a missing hour still cuts teams short, and is named" with scenarios {
  waves = `"10:00": 1, "11:00": 1, "13:00": 1, "14:00": 1, "15:00": 1, "16:00": 1, "17:00": 1`
  so_far = """
    "now": "10:30", "boat_at": "B3", "aboard": ["Dee", "Fay"],
    "out": [
      \{"job": "Converter fault", "turbine": "A1", "team": ["Ann", "Bo"], "ready_at": "12:20"},
      \{"job": "Gearbox oil", "turbine": "A2", "team": ["Cai", "Eli"], "ready_at": "14:00"}
    ],
    "done": [\{"job": "Yaw sensor", "turbine": "B3"}]
    """
  with_tool(() => {
    printed = replanned(waves, [converter_fault, gearbox_oil, yaw_sensor], so_far).stdout
    expect printed.cut_text("\nWHO IS WHERE").0 == """
      Jobs planned: 0 of 2. Technicians sailing: 6 of 7.
      No forecast for 12:00-13:00, so that counts as too rough.

      TIMETABLE
      Arrive  Transfer  Leave  Place    Waves   Aboard  Action   Job              Who
      -       -         10:30  B3       -       2       resume   -                Dee, Fay
      10:35   11:37     11:47  A2       1.00 m  4       pick up  Gearbox oil      Cai, Eli
      11:50   11:50     12:00  A1       1.00 m  6       pick up  Converter fault  Ann, Bo
      12:41   -         -      Harbour  -       0       land     -                Ann, Bo, Cai, Dee, Eli, Fay

      """
  })
}

test "a forecast in three-hour steps has each gap named that's in the boat's day" with scenarios {
  waves =
    `"00:00": 1, "03:00": 1, "06:00": 1, "09:00": 1, "12:00": 1, "15:00": 1, "18:00": 1, "21:00": 1`
  stdout = """
    Jobs planned: 0 of 1. Technicians sailing: 0 of 2.
    No forecast for 07:00-09:00, so that counts as too rough.
    No forecast for 10:00-12:00, so that counts as too rough.
    No forecast for 13:00-15:00, so that counts as too rough.
    No forecast for 16:00-18:00, so that counts as too rough.

    TIMETABLE
    The boat stays in the harbour.

    WHO IS WHERE
    Ann  all day  ashore
    Bo   all day  ashore

    LEFT FOR ANOTHER DAY
    Converter fault  A1  no calm spell is long enough

    """
  with_tool(() => {
    expect moored(waves, 2, [converter_fault], "null") == CommandResult { stdout }
  })
}

test "names that were pasted with direction marks and tabs are read" with scenarios {
  pasted = replan
    .replace(`"name": "A2"`, `"name": "\u2066A2\u2069"`)
    .replace(`["electrical", "high`, `["electrical\u200f", "high`)
    .replace(`"name": "Dee"`, `"name": "Dee\u200e"`)
    .replace(`"name": "Gearbox oil"`, `"name": "Gearbox\toil"`)
    .replace(`["Dee", "Fay"]`, `["Dee", "Fay\t"]`)
    .replace(`["Ann", "Bo"]`, `["\u202aAnn\u202c", "Bo"]`)
  with_tool(() => {
    stdout = run_command("-", input: replan).stdout
    expect stdout.contains("Gearbox oil     A2  cut short with 70 min left\n")
    expect run_command("-", input: pasted) == CommandResult { stdout }
  })
}

test "a name with a line break is refused, and the error gives its code" with scenarios {
  with_tool(() => {
    expect run_command("-", input: example.replace(`"Bo"`, `"Bo\nLee"`)) == CommandResult {
      exit_code: 2,
      stderr: "crewboat: technicians[1].name: must be one line of text, but has the character U+000A\n",
    }
  })
}
