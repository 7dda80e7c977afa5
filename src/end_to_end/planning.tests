// Planning a day from the harbour.
import server/scenarios { CommandResult }
import ../day { Day, Job }
import ../samples { technician }
import ./farm {
  a1, a2, b1, example_day, f9, farm_day, job_at, rising_sea, run_day, waves_from, with_tool,
  yaw_sensor,
}

test "lower limits in the file change the plan" with scenarios {
  var stricter = example_day()
  stricter.sea.limit = 1.2
  with_tool(() => {
    // The waves reach 1.4 m at 13:00, which is before the gearbox oil could be done.
    calmer = run_day(stricter, "--rounds 50").stdout
    expect calmer.contains("Gearbox oil     A2  no calm spell is long enough")
    expect not calmer.contains("1.40 m")

    // No two turbines are within two minutes of each other, so only one team is out at a time.
    actions = run_day(Day { ..example_day(), return_minutes: 2 }, "--rounds 50").stdout
      .lines()
      .filter_map(line => ["drop off", "pick up"].find_where(action => line.contains(action)))
    expect actions == [0, 1, 0, 1]
  })
}

test "a job that can't be staffed is left with its reason, and a name with a comma is quoted"
    with scenarios {
  jobs: List<Job> = [
    yaw_sensor,
    Job { ..job_at("Gearbox swap", a1, 60), people: 4 },
    Job { ..job_at("Annual service", a2, 60), people: 3 },
    Job { ..job_at("Pitch check", b1, 60, ["electrical", "hydraulics"]), people: 1 },
  ]
  var day = farm_day(rising_sea, jobs)
  day.boat.seats = 2
  day.technicians = [
    technician("Lee, Ann", "electrical"),
    technician("Bo", "mechanical"),
    technician("Cai", "hydraulics"),
  ]
  stdout = """
    Jobs planned: 1 of 4. Technicians sailing: 2 of 3.

    TIMETABLE
    Arrive  Transfer  Leave  Place    Waves   Aboard  Action    Job         Who
    -       -         06:30  Harbour  -       2       board     -           "Lee, Ann", Bo
    07:16   07:16     07:26  B3       0.80 m  0       drop off  Yaw sensor  "Lee, Ann", Bo
    07:26   09:26     09:36  B3       0.90 m  2       pick up   Yaw sensor  "Lee, Ann", Bo
    10:22   -         -      Harbour  -       0       land      -           "Lee, Ann", Bo

    WHO IS WHERE
    Lee, Ann  06:30-07:16  aboard
    Lee, Ann  07:16-07:26  crossing to B3
    Lee, Ann  07:26-09:26  on B3 for Yaw sensor
    Lee, Ann  09:26-09:36  crossing from B3
    Lee, Ann  09:36-10:22  aboard
    Bo        06:30-07:16  aboard
    Bo        07:16-07:26  crossing to B3
    Bo        07:26-09:26  on B3 for Yaw sensor
    Bo        09:26-09:36  crossing from B3
    Bo        09:36-10:22  aboard
    Cai       all day      ashore

    LEFT FOR ANOTHER DAY
    Gearbox swap    A1  it needs more technicians than there are
    Annual service  A2  it needs more people than the boat seats
    Pitch check     B1  no team of 1 has all of its skills

    """
  with_tool(() => {
    expect run_day(day, "--rounds 0") == CommandResult { stdout }
  })
}

test "jobs of one name at far turbines are done in turn, up to the last calm minute"
    with scenarios {
  jobs: List<Job> = [
    Job { ..job_at("Service", f9, 105, ["mechanical"]), people: 1 },
    Job { ..job_at("Service", a1, 120, ["electrical"]), people: 1 },
  ]
  var day = farm_day(waves_from("07:00", [1, 1, 1, 1, 1.5]), jobs)
  day.technicians = [technician("Ann", "electrical"), technician("Bo", "mechanical")]
  stdout = """
    Jobs planned: 2 of 2. Technicians sailing: 2 of 2.

    TIMETABLE
    Arrive  Transfer  Leave  Place    Waves   Aboard  Action    Job      Who
    -       -         06:30  Harbour  -       2       board     -        Ann, Bo
    07:11   07:11     07:21  A1       1.00 m  1       drop off  Service  Ann
    07:21   09:21     09:31  A1       1.00 m  2       pick up   Service  Ann
    09:55   09:55     10:05  F9       1.00 m  1       drop off  Service  Bo
    10:05   11:50     12:00  F9       1.50 m  2       pick up   Service  Bo
    13:03   -         -      Harbour  -       0       land      -        Ann, Bo

    WHO IS WHERE
    Ann  06:30-07:11  aboard
    Ann  07:11-07:21  crossing to A1
    Ann  07:21-09:21  on A1 for Service
    Ann  09:21-09:31  crossing from A1
    Ann  09:31-13:03  aboard
    Bo   06:30-09:55  aboard
    Bo   09:55-10:05  crossing to F9
    Bo   10:05-11:50  on F9 for Service
    Bo   11:50-12:00  crossing from F9
    Bo   12:00-13:03  aboard

    LEFT FOR ANOTHER DAY
    Nothing.

    """
  with_tool(() => { expect run_day(day) == CommandResult { stdout } })
}
