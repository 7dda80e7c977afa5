// Replanning from sea, with teams already out.
import server/scenarios { CommandResult }
import ../day { Job }
import ../samples { resumed_at }
import ./farm {
  a1, ann, annual_service, b1, b3, blade_repair, bo, bolt_check, cai, converter_fault, dee, eli,
  farm_day, fay, gearbox_oil, gus, job_at, run_day, scour_survey, waves_from, with_buoy, with_tool,
  yaw_sensor,
}

test "teams are fetched as they finish, whatever their size" with scenarios {
  day = resumed_at(
    farm_day(waves_from("10:00", [1.0, 1.1, 1.2, 1.4, 1.5, 1.8]), [
      converter_fault,
      gearbox_oil,
      blade_repair,
      yaw_sensor,
    ]),
    now: "11:00",
    boat_at: a1,
    aboard: [],
    out: [(0, [ann, bo], "14:10"), (1, [cai, dee, eli], "13:55"), (2, [fay], "10:45")],
    done: [3],
  )
  stdout = """
    Jobs planned: 3 of 3. Technicians sailing: 6 of 7.

    TIMETABLE
    Arrive  Transfer  Leave  Place    Waves   Aboard  Action   Job              Who
    -       -         11:00  A1       -       0       resume   -                -
    11:03   11:03     11:13  B1       1.10 m  1       pick up  Blade repair     Fay
    11:16   13:55     14:05  A2       1.50 m  4       pick up  Gearbox oil      Cai, Dee, Eli
    14:08   14:10     14:20  A1       1.50 m  6       pick up  Converter fault  Ann, Bo
    15:01   -         -      Harbour  -       0       land     -                Ann, Bo, Cai, Dee, Eli, Fay

    WHO IS WHERE
    Ann  11:00-14:10  on A1 for Converter fault
    Ann  14:10-14:20  crossing from A1
    Ann  14:20-15:01  aboard
    Bo   11:00-14:10  on A1 for Converter fault
    Bo   14:10-14:20  crossing from A1
    Bo   14:20-15:01  aboard
    Cai  11:00-13:55  on A2 for Gearbox oil
    Cai  13:55-14:05  crossing from A2
    Cai  14:05-15:01  aboard
    Dee  11:00-13:55  on A2 for Gearbox oil
    Dee  13:55-14:05  crossing from A2
    Dee  14:05-15:01  aboard
    Eli  11:00-13:55  on A2 for Gearbox oil
    Eli  13:55-14:05  crossing from A2
    Eli  14:05-15:01  aboard
    Fay  11:00-11:03  on B1 for Blade repair
    Fay  11:03-11:13  crossing from B1
    Fay  11:13-15:01  aboard
    Gus  all day      ashore

    LEFT FOR ANOTHER DAY
    Nothing.

    """
  with_tool(() => { expect run_day(day) == CommandResult { stdout } })
}

test "a team is cut short when the sea gets rough" with scenarios {
  day = resumed_at(
    farm_day(waves_from("10:00", [1.0, 1.2, 1.5, 1.8, 2.1]), [
      converter_fault,
      gearbox_oil,
      blade_repair,
    ]),
    now: "10:30",
    boat_at: b3,
    aboard: [dee, fay],
    out: [(0, [ann, bo], "12:20"), (1, [cai, eli], "14:00")],
    done: [2],
  )
  stdout = """
    Jobs planned: 1 of 2. Technicians sailing: 6 of 7.

    TIMETABLE
    Arrive  Transfer  Leave  Place    Waves   Aboard  Action   Job              Who
    -       -         10:30  B3       -       2       resume   -                Dee, Fay
    10:37   12:20     12:30  A1       1.50 m  4       pick up  Converter fault  Ann, Bo
    12:33   12:50     13:00  A2       1.50 m  6       pick up  Gearbox oil      Cai, Eli
    13:43   -         -      Harbour  -       0       land     -                Ann, Bo, Cai, Dee, Eli, Fay

    WHO IS WHERE
    Ann  10:30-12:20  on A1 for Converter fault
    Ann  12:20-12:30  crossing from A1
    Ann  12:30-13:43  aboard
    Bo   10:30-12:20  on A1 for Converter fault
    Bo   12:20-12:30  crossing from A1
    Bo   12:30-13:43  aboard
    Cai  10:30-12:50  on A2 for Gearbox oil
    Cai  12:50-13:00  crossing from A2
    Cai  13:00-13:43  aboard
    Dee  10:30-13:43  aboard
    Eli  10:30-12:50  on A2 for Gearbox oil
    Eli  12:50-13:00  crossing from A2
    Eli  13:00-13:43  aboard
    Fay  10:30-13:43  aboard
    Gus  all day      ashore

    LEFT FOR ANOTHER DAY
    Gearbox oil  A2  cut short with 70 min left

    """
  with_tool(() => { expect run_day(day) == CommandResult { stdout } })
}

test "a new job is done while a team is out" with scenarios {
  jobs: List<Job> = [
    gearbox_oil,
    yaw_sensor,
    converter_fault,
    job_at("Hoist test", b1, 30, ["lifting"]),
    scour_survey,
    bolt_check,
    Job { ..annual_service, minutes: 400, people: 2 },
  ]
  var day = resumed_at(
    farm_day(waves_from("10:00", [1.0, 1.1, 1.2, 1.4, 1.8]), jobs),
    now: "10:20",
    boat_at: b3,
    aboard: [ann, bo],
    out: [(0, [cai, eli], "13:30")],
    done: [1],
  )

  // Only Gus can lift, and he's ashore.
  day.technicians[gus].skills = ["lifting"]
  stdout = """
    Jobs planned: 2 of 6. Technicians sailing: 4 of 7.

    TIMETABLE
    Arrive  Transfer  Leave  Place    Waves   Aboard  Action    Job              Who
    -       -         10:20  B3       -       2       resume    -                Ann, Bo
    10:27   10:27     10:37  A1       1.00 m  0       drop off  Converter fault  Ann, Bo
    10:37   13:07     13:17  A1       1.40 m  2       pick up   Converter fault  Ann, Bo
    13:20   13:30     13:40  A2       1.40 m  4       pick up   Gearbox oil      Cai, Eli
    14:23   -         -      Harbour  -       0       land      -                Ann, Bo, Cai, Eli

    WHO IS WHERE
    Ann  10:20-10:27  aboard
    Ann  10:27-10:37  crossing to A1
    Ann  10:37-13:07  on A1 for Converter fault
    Ann  13:07-13:17  crossing from A1
    Ann  13:17-14:23  aboard
    Bo   10:20-10:27  aboard
    Bo   10:27-10:37  crossing to A1
    Bo   10:37-13:07  on A1 for Converter fault
    Bo   13:07-13:17  crossing from A1
    Bo   13:17-14:23  aboard
    Cai  10:20-13:30  on A2 for Gearbox oil
    Cai  13:30-13:40  crossing from A2
    Cai  13:40-14:23  aboard
    Dee  all day      ashore
    Eli  10:20-13:30  on A2 for Gearbox oil
    Eli  13:30-13:40  crossing from A2
    Eli  13:40-14:23  aboard
    Fay  all day      ashore
    Gus  all day      ashore

    LEFT FOR ANOTHER DAY
    Hoist test      B1  it needs someone who is ashore
    Scour survey    A2  nobody has the skill "diving"
    Bolt check      F9  no room was found for it in this plan
    Annual service  B3  the boat couldn't be back in time

    """
  with_tool(() => { expect run_day(day) == CommandResult { stdout } })
}

test "a team isn't cut short for a new job of more priority" with scenarios {
  day = resumed_at(
    farm_day(waves_from("10:00", [1.0, 1.1, 1.2, 1.4, 1.8]), [yaw_sensor, converter_fault]),
    now: "10:00",
    boat_at: b3,
    aboard: [],
    out: [(0, [ann, bo], "12:00")],
  )
  stdout = """
    Jobs planned: 1 of 2. Technicians sailing: 2 of 7.

    TIMETABLE
    Arrive  Transfer  Leave  Place    Waves   Aboard  Action   Job         Who
    -       -         10:00  B3       -       0       resume   -           -
    10:00   12:00     12:10  B3       1.20 m  2       pick up  Yaw sensor  Ann, Bo
    12:56   -         -      Harbour  -       0       land     -           Ann, Bo

    WHO IS WHERE
    Ann  10:00-12:00  on B3 for Yaw sensor
    Ann  12:00-12:10  crossing from B3
    Ann  12:10-12:56  aboard
    Bo   10:00-12:00  on B3 for Yaw sensor
    Bo   12:00-12:10  crossing from B3
    Bo   12:10-12:56  aboard
    Cai  all day      ashore
    Dee  all day      ashore
    Eli  all day      ashore
    Fay  all day      ashore
    Gus  all day      ashore

    LEFT FOR ANOTHER DAY
    Converter fault  A1  no room was found for it in this plan

    """
  with_tool(() => { expect run_day(day) == CommandResult { stdout } })
}

test "of two teams that can't both finish, the greater priority does" with scenarios {
  day = resumed_at(
    farm_day(waves_from("10:00", [1.0, 1.2, 1.7]), [converter_fault, gearbox_oil]),
    now: "11:00",
    boat_at: b1,
    aboard: [fay],
    out: [(0, [ann, bo], "11:48"), (1, [cai, dee, eli], "11:45")],
  )
  stdout = """
    Jobs planned: 1 of 2. Technicians sailing: 6 of 7.

    TIMETABLE
    Arrive  Transfer  Leave  Place    Waves   Aboard  Action   Job              Who
    -       -         11:00  B1       -       1       resume   -                Fay
    11:03   11:37     11:47  A2       1.20 m  4       pick up  Gearbox oil      Cai, Dee, Eli
    11:50   11:50     12:00  A1       1.20 m  6       pick up  Converter fault  Ann, Bo
    12:41   -         -      Harbour  -       0       land     -                Ann, Bo, Cai, Dee, Eli, Fay

    WHO IS WHERE
    Ann  11:00-11:50  on A1 for Converter fault
    Ann  11:50-12:00  crossing from A1
    Ann  12:00-12:41  aboard
    Bo   11:00-11:50  on A1 for Converter fault
    Bo   11:50-12:00  crossing from A1
    Bo   12:00-12:41  aboard
    Cai  11:00-11:37  on A2 for Gearbox oil
    Cai  11:37-11:47  crossing from A2
    Cai  11:47-12:41  aboard
    Dee  11:00-11:37  on A2 for Gearbox oil
    Dee  11:37-11:47  crossing from A2
    Dee  11:47-12:41  aboard
    Eli  11:00-11:37  on A2 for Gearbox oil
    Eli  11:37-11:47  crossing from A2
    Eli  11:47-12:41  aboard
    Fay  11:00-12:41  aboard
    Gus  all day      ashore

    LEFT FOR ANOTHER DAY
    Gearbox oil  A2  cut short with 8 min left

    """
  with_tool(() => { expect run_day(day) == CommandResult { stdout } })
}

test "a team that has finished is fetched at once, though that means more sailing" with scenarios {
  day = resumed_at(
    farm_day(waves_from("10:00", [1, 1, 1, 1, 1]), [converter_fault, gearbox_oil, yaw_sensor]),
    now: "10:30",
    boat_at: b3,
    aboard: [],
    out: [(1, [cai, eli], "10:00"), (2, [dee, fay], "14:00"), (0, [ann, bo], "14:40")],
  )
  stdout = """
    Jobs planned: 3 of 3. Technicians sailing: 6 of 7.

    TIMETABLE
    Arrive  Transfer  Leave  Place    Waves   Aboard  Action   Job              Who
    -       -         10:30  B3       -       0       resume   -                -
    10:35   10:35     10:45  A2       1.00 m  2       pick up  Gearbox oil      Cai, Eli
    10:47   -         13:56  Buoy     -       2       moor     -                Cai, Eli
    14:00   14:00     14:10  B3       1.00 m  4       pick up  Yaw sensor       Dee, Fay
    14:17   14:40     14:50  A1       1.00 m  6       pick up  Converter fault  Ann, Bo
    15:31   -         -      Harbour  -       0       land     -                Ann, Bo, Cai, Dee, Eli, Fay

    WHO IS WHERE
    Ann  10:30-14:40  on A1 for Converter fault
    Ann  14:40-14:50  crossing from A1
    Ann  14:50-15:31  aboard
    Bo   10:30-14:40  on A1 for Converter fault
    Bo   14:40-14:50  crossing from A1
    Bo   14:50-15:31  aboard
    Cai  10:30-10:35  on A2 for Gearbox oil
    Cai  10:35-10:45  crossing from A2
    Cai  10:45-15:31  aboard
    Dee  10:30-14:00  on B3 for Yaw sensor
    Dee  14:00-14:10  crossing from B3
    Dee  14:10-15:31  aboard
    Eli  10:30-10:35  on A2 for Gearbox oil
    Eli  10:35-10:45  crossing from A2
    Eli  10:45-15:31  aboard
    Fay  10:30-14:00  on B3 for Yaw sensor
    Fay  14:00-14:10  crossing from B3
    Fay  14:10-15:31  aboard
    Gus  all day      ashore

    LEFT FOR ANOTHER DAY
    Nothing.

    """
  with_no_mooring = stdout
    .replace(
      "10:47   -         13:56  Buoy     -       2       moor     -                Cai, Eli\n",
      "",
    )
    .replace("14:00   14:00", "10:50   14:00")
  with_tool(() => {
    expect run_day(day) == CommandResult { stdout: with_no_mooring }
    expect run_day(with_buoy(day)) == CommandResult { stdout }
  })
}
