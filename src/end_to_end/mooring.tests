// Waiting at the mooring.
import server/scenarios { CommandResult, run_command }
import ../day { Day, Job, Mooring, Site }
import ../samples { resumed_at }
import ./farm {
  ann, b3, bo, buoy, cai, converter_fault, dee, eli, farm_day, farm_file, fay, gearbox_oil, job_at,
  place, rising_sea, run_day, waves_from, with_buoy, with_tool, yaw_sensor,
}

test "a stay of just min_stay_minutes is made, and a shorter one isn't" with scenarios {
  day = farm_day(rising_sea, [yaw_sensor], technicians: 2)
  stdout = """
    Jobs planned: 1 of 1. Technicians sailing: 2 of 2.

    TIMETABLE
    Arrive  Transfer  Leave  Place    Waves   Aboard  Action    Job         Who
    -       -         06:30  Harbour  -       2       board     -           Ann, Bo
    07:16   07:16     07:26  B3       0.80 m  0       drop off  Yaw sensor  Ann, Bo
    07:30   -         09:22  Buoy     -       0       moor      -           -
    09:26   09:26     09:36  B3       0.90 m  2       pick up   Yaw sensor  Ann, Bo
    10:22   -         -      Harbour  -       0       land      -           Ann, Bo

    WHO IS WHERE
    Ann  06:30-07:16  aboard
    Ann  07:16-07:26  crossing to B3
    Ann  07:26-09:26  on B3 for Yaw sensor
    Ann  09:26-09:36  crossing from B3
    Ann  09:36-10:22  aboard
    Bo   06:30-07:16  aboard
    Bo   07:16-07:26  crossing to B3
    Bo   07:26-09:26  on B3 for Yaw sensor
    Bo   09:26-09:36  crossing from B3
    Bo   09:36-10:22  aboard

    LEFT FOR ANOTHER DAY
    Nothing.

    """
  at_the_turbine = stdout
    .replace("07:30   -         09:22  Buoy     -       0       moor      -           -\n", "")
    .replace("09:26   09:26", "07:26   09:26")
  with_tool(() => {
    expect run_day(with_buoy(day, 112)) == CommandResult { stdout }
    expect run_day(with_buoy(day, 113)) == CommandResult { stdout: at_the_turbine }
  })
}

test "a long wait is at the mooring, and a short one at the next turbine" with scenarios {
  jobs: List<Job> = [
    Job { ..gearbox_oil, skills: ["hydraulics", "mechanical"] },
    Job { ..job_at("Converter fault", b3, 290, ["high voltage"]), people: 1 },
  ]
  day = with_buoy(farm_day(rising_sea, jobs, technicians: 3))
  stdout = """
    Jobs planned: 2 of 2. Technicians sailing: 3 of 3.

    TIMETABLE
    Arrive  Transfer  Leave  Place    Waves   Aboard  Action    Job              Who
    -       -         06:30  Harbour  -       3       board     -                Ann, Bo, Cai
    07:13   07:13     07:23  A2       0.80 m  1       drop off  Gearbox oil      Bo, Cai
    07:28   07:28     07:38  B3       0.80 m  0       drop off  Converter fault  Ann
    07:42   -         12:24  Buoy     -       0       moor      -                -
    12:28   12:28     12:38  B3       1.20 m  1       pick up   Converter fault  Ann
    12:43   12:53     13:03  A2       1.40 m  3       pick up   Gearbox oil      Bo, Cai
    13:46   -         -      Harbour  -       0       land      -                Ann, Bo, Cai

    WHO IS WHERE
    Ann  06:30-07:28  aboard
    Ann  07:28-07:38  crossing to B3
    Ann  07:38-12:28  on B3 for Converter fault
    Ann  12:28-12:38  crossing from B3
    Ann  12:38-13:46  aboard
    Bo   06:30-07:13  aboard
    Bo   07:13-07:23  crossing to A2
    Bo   07:23-12:53  on A2 for Gearbox oil
    Bo   12:53-13:03  crossing from A2
    Bo   13:03-13:46  aboard
    Cai  06:30-07:13  aboard
    Cai  07:13-07:23  crossing to A2
    Cai  07:23-12:53  on A2 for Gearbox oil
    Cai  12:53-13:03  crossing from A2
    Cai  13:03-13:46  aboard

    LEFT FOR ANOTHER DAY
    Nothing.

    """
  with_tool(() => { expect run_day(day) == CommandResult { stdout } })
}

test "a rough spell is waited out at the mooring" with scenarios {
  sea = waves_from("08:00", [1.0, 1.2, 1.7, 1.8, 1.4, 1.3, 1.2, 1.9])
  jobs: List<Job> = [Job { ..yaw_sensor, minutes: 95 }, Job { ..converter_fault, priority: 1 }]
  day = with_buoy(farm_day(sea, jobs, technicians: 2))
  stdout = """
    Jobs planned: 2 of 2. Technicians sailing: 2 of 2.

    TIMETABLE
    Arrive  Transfer  Leave  Place    Waves   Aboard  Action    Job              Who
    -       -         07:14  Harbour  -       2       board     -                Ann, Bo
    08:00   08:00     08:10  B3       1.00 m  0       drop off  Yaw sensor       Ann, Bo
    08:14   -         09:41  Buoy     -       0       moor      -                -
    09:45   09:45     09:55  B3       1.20 m  2       pick up   Yaw sensor       Ann, Bo
    09:59   -         11:57  Buoy     -       2       moor      -                Ann, Bo
    12:00   12:00     12:10  A1       1.40 m  0       drop off  Converter fault  Ann, Bo
    12:13   -         14:37  Buoy     -       0       moor      -                -
    14:40   14:40     14:50  A1       1.20 m  2       pick up   Converter fault  Ann, Bo
    15:31   -         -      Harbour  -       0       land      -                Ann, Bo

    WHO IS WHERE
    Ann  07:14-08:00  aboard
    Ann  08:00-08:10  crossing to B3
    Ann  08:10-09:45  on B3 for Yaw sensor
    Ann  09:45-09:55  crossing from B3
    Ann  09:55-12:00  aboard
    Ann  12:00-12:10  crossing to A1
    Ann  12:10-14:40  on A1 for Converter fault
    Ann  14:40-14:50  crossing from A1
    Ann  14:50-15:31  aboard
    Bo   07:14-08:00  aboard
    Bo   08:00-08:10  crossing to B3
    Bo   08:10-09:45  on B3 for Yaw sensor
    Bo   09:45-09:55  crossing from B3
    Bo   09:55-12:00  aboard
    Bo   12:00-12:10  crossing to A1
    Bo   12:10-14:40  on A1 for Converter fault
    Bo   14:40-14:50  crossing from A1
    Bo   14:50-15:31  aboard

    LEFT FOR ANOTHER DAY
    Nothing.

    """
  with_tool(() => { expect run_day(day) == CommandResult { stdout } })
}

test "a mooring that's beyond the return time is used only while everyone is aboard"
    with scenarios {
  sea = waves_from("08:00", [1, 1, 1.7, 1.8, 1, 1, 1])
  jobs: List<Job> = [Job { ..yaw_sensor, minutes: 95 }, Job { ..converter_fault, priority: 1 }]
  far = Mooring { site: place("Buoy", 17_000, 4000), min_stay_minutes: 30 }
  day = Day { ..farm_day(sea, jobs, technicians: 2), mooring: far }
  stdout = """
    Jobs planned: 2 of 2. Technicians sailing: 2 of 2.

    TIMETABLE
    Arrive  Transfer  Leave  Place    Waves   Aboard  Action    Job              Who
    -       -         07:14  Harbour  -       2       board     -                Ann, Bo
    08:00   08:00     08:10  B3       1.00 m  0       drop off  Yaw sensor       Ann, Bo
    08:10   09:45     09:55  B3       1.00 m  2       pick up   Yaw sensor       Ann, Bo
    10:13   -         11:48  Buoy     -       2       moor      -                Ann, Bo
    12:00   12:00     12:10  A1       1.00 m  0       drop off  Converter fault  Ann, Bo
    12:10   14:40     14:50  A1       1.00 m  2       pick up   Converter fault  Ann, Bo
    15:31   -         -      Harbour  -       0       land      -                Ann, Bo

    WHO IS WHERE
    Ann  07:14-08:00  aboard
    Ann  08:00-08:10  crossing to B3
    Ann  08:10-09:45  on B3 for Yaw sensor
    Ann  09:45-09:55  crossing from B3
    Ann  09:55-12:00  aboard
    Ann  12:00-12:10  crossing to A1
    Ann  12:10-14:40  on A1 for Converter fault
    Ann  14:40-14:50  crossing from A1
    Ann  14:50-15:31  aboard
    Bo   07:14-08:00  aboard
    Bo   08:00-08:10  crossing to B3
    Bo   08:10-09:45  on B3 for Yaw sensor
    Bo   09:45-09:55  crossing from B3
    Bo   09:55-12:00  aboard
    Bo   12:00-12:10  crossing to A1
    Bo   12:10-14:40  on A1 for Converter fault
    Bo   14:40-14:50  crossing from A1
    Bo   14:50-15:31  aboard

    LEFT FOR ANOTHER DAY
    Nothing.

    """
  with_tool(() => { expect run_day(day) == CommandResult { stdout } })
}

fn two_teams_out(now: Str, take boat_at: Site, gearbox_ready_at: Str) -> Day {
  resumed_at(
    with_buoy(farm_day(rising_sea, [converter_fault, gearbox_oil, yaw_sensor])),
    now,
    boat_at,
    aboard: [dee, fay],
    out: [(0, [ann, bo], "12:20"), (1, [cai, eli], gearbox_ready_at)],
    done: [2],
  )
}

test "a boat that resumes sails to the mooring at now" with scenarios {
  stdout = """
    Jobs planned: 1 of 2. Technicians sailing: 6 of 7.

    TIMETABLE
    Arrive  Transfer  Leave  Place    Waves   Aboard  Action   Job              Who
    -       -         10:30  B3       -       2       resume   -                Dee, Fay
    10:34   -         12:17  Buoy     -       2       moor     -                Dee, Fay
    12:20   12:20     12:30  A1       1.20 m  4       pick up  Converter fault  Ann, Bo
    12:33   -         14:48  Buoy     -       4       moor     -                Ann, Bo, Dee, Fay
    14:50   14:50     15:00  A2       1.50 m  6       pick up  Gearbox oil      Cai, Eli
    15:43   -         -      Harbour  -       0       land     -                Ann, Bo, Cai, Dee, Eli, Fay

    WHO IS WHERE
    Ann  10:30-12:20  on A1 for Converter fault
    Ann  12:20-12:30  crossing from A1
    Ann  12:30-15:43  aboard
    Bo   10:30-12:20  on A1 for Converter fault
    Bo   12:20-12:30  crossing from A1
    Bo   12:30-15:43  aboard
    Cai  10:30-14:50  on A2 for Gearbox oil
    Cai  14:50-15:00  crossing from A2
    Cai  15:00-15:43  aboard
    Dee  10:30-15:43  aboard
    Eli  10:30-14:50  on A2 for Gearbox oil
    Eli  14:50-15:00  crossing from A2
    Eli  15:00-15:43  aboard
    Fay  10:30-15:43  aboard
    Gus  all day      ashore

    LEFT FOR ANOTHER DAY
    Gearbox oil  A2  cut short with 40 min left

    """
  with_tool(() => {
    expect run_day(two_teams_out("10:30", b3, "15:30")) == CommandResult { stdout }
  })
}

test "a boat may resume at the mooring, and stay there" with scenarios {
  file = farm_file(two_teams_out("11:15", buoy, "12:55"))
  in_lower_case = file.replace(`"boat_at": "Buoy"`, `"boat_at": "buoy"`)
  stdout = """
    Jobs planned: 2 of 2. Technicians sailing: 6 of 7.

    TIMETABLE
    Arrive  Transfer  Leave  Place    Waves   Aboard  Action   Job              Who
    -       -         11:15  Buoy     -       2       resume   -                Dee, Fay
    11:15   -         12:17  Buoy     -       2       moor     -                Dee, Fay
    12:20   12:20     12:30  A1       1.20 m  4       pick up  Converter fault  Ann, Bo
    12:33   12:55     13:05  A2       1.40 m  6       pick up  Gearbox oil      Cai, Eli
    13:48   -         -      Harbour  -       0       land     -                Ann, Bo, Cai, Dee, Eli, Fay

    WHO IS WHERE
    Ann  11:15-12:20  on A1 for Converter fault
    Ann  12:20-12:30  crossing from A1
    Ann  12:30-13:48  aboard
    Bo   11:15-12:20  on A1 for Converter fault
    Bo   12:20-12:30  crossing from A1
    Bo   12:30-13:48  aboard
    Cai  11:15-12:55  on A2 for Gearbox oil
    Cai  12:55-13:05  crossing from A2
    Cai  13:05-13:48  aboard
    Dee  11:15-13:48  aboard
    Eli  11:15-12:55  on A2 for Gearbox oil
    Eli  12:55-13:05  crossing from A2
    Eli  13:05-13:48  aboard
    Fay  11:15-13:48  aboard
    Gus  all day      ashore

    LEFT FOR ANOTHER DAY
    Nothing.

    """
  with_tool(() => {
    expect run_command("-", input: file) == CommandResult { stdout }
    expect run_command("-", input: in_lower_case) == CommandResult { stdout }
  })
}

test "a boat that's at the mooring stays there for less than min_stay_minutes" with scenarios {
  day = resumed_at(
    with_buoy(farm_day(rising_sea, [converter_fault], technicians: 3)),
    now: "12:12",
    boat_at: buoy,
    aboard: [cai],
    out: [(0, [ann, bo], "12:20")],
  )
  stdout = """
    Jobs planned: 1 of 1. Technicians sailing: 3 of 3.

    TIMETABLE
    Arrive  Transfer  Leave  Place    Waves   Aboard  Action   Job              Who
    -       -         12:12  Buoy     -       1       resume   -                Cai
    12:12   -         12:17  Buoy     -       1       moor     -                Cai
    12:20   12:20     12:30  A1       1.20 m  3       pick up  Converter fault  Ann, Bo
    13:11   -         -      Harbour  -       0       land     -                Ann, Bo, Cai

    WHO IS WHERE
    Ann  12:12-12:20  on A1 for Converter fault
    Ann  12:20-12:30  crossing from A1
    Ann  12:30-13:11  aboard
    Bo   12:12-12:20  on A1 for Converter fault
    Bo   12:20-12:30  crossing from A1
    Bo   12:30-13:11  aboard
    Cai  12:12-13:11  aboard

    LEFT FOR ANOTHER DAY
    Nothing.

    """
  with_tool(() => { expect run_day(day) == CommandResult { stdout } })
}
