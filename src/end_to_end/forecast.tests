// Hours that the forecast leaves out.
import server/scenarios { CommandResult }
import ../samples { resumed_at }
import ./farm {
  a1, ann, b3, bo, cai, converter_fault, dee, eli, farm_day, fay, gearbox_oil, run_day, waves_from,
  with_tool, yaw_sensor,
}

test "a missing hour still cuts teams short, and is named" with scenarios {
  day = resumed_at(
    farm_day(waves_from("10:00", [1, 1, none, 1, 1, 1, 1, 1]), [
      converter_fault,
      gearbox_oil,
      yaw_sensor,
    ]),
    now: "10:30",
    boat_at: b3,
    aboard: [dee, fay],
    out: [(0, [ann, bo], "12:20"), (1, [cai, eli], "14:00")],
    done: [2],
  )
  with_tool(() => {
    printed = run_day(day).stdout
    expect printed.cut_text("\nWHO IS WHERE").0 == """
      Jobs planned: 0 of 2. Technicians sailing: 6 of 7.
      No forecast for 12:00-13:00, so that counts as too rough.

      TIMETABLE
      Arrive  Transfer  Leave  Place    Waves   Aboard  Action   Job              Who
      -       -         10:30  B3       -       2       resume   -                Dee, Fay
      10:35   11:37     11:47  A2       1.00 m  4       pick up  Gearbox oil      Cai, Eli
      11:50   11:50     12:00  A1       1.00 m  6       pick up  Converter fault  Ann, Bo
      12:41   -         -      Harbour  -       0       land     -                Ann, Bo, Cai, Dee, Eli, Fay

      """
  })
}

test "a forecast in three-hour steps has each gap named that's in the boat's day" with scenarios {
  var day = farm_day(waves_from("00:00", []), [converter_fault], technicians: 2)
  for hour in 0..24 by 3 { day.sea.forecast[hour] = 1 }
  stdout = """
    Jobs planned: 0 of 1. Technicians sailing: 0 of 2.
    No forecast for 07:00-09:00, so that counts as too rough.
    No forecast for 10:00-12:00, so that counts as too rough.
    No forecast for 13:00-15:00, so that counts as too rough.
    No forecast for 16:00-18:00, so that counts as too rough.

    TIMETABLE
    The boat stays in the harbour.

    WHO IS WHERE
    Ann  all day  ashore
    Bo   all day  ashore

    LEFT FOR ANOTHER DAY
    Converter fault  A1  no calm spell is long enough

    """
  with_tool(() => { expect run_day(day) == CommandResult { stdout } })
}

test "a gap that ends at now, or begins at back_by, isn't named" with scenarios {
  day = resumed_at(
    farm_day(
      waves_from("07:00", [1, 1, none, 1, 1, 1, 1, 1, 1, 1, 1, none, 1, 1]),
      [converter_fault],
      technicians: 3,
    ),
    now: "10:00",
    boat_at: a1,
    aboard: [ann, bo],
    out: [],
    done: [0],
  )
  stdout = """
    Jobs planned: 0 of 0. Technicians sailing: 2 of 3.

    TIMETABLE
    Arrive  Transfer  Leave  Place    Waves  Aboard  Action  Job  Who
    -       -         10:00  A1       -      2       resume  -    Ann, Bo
    10:41   -         -      Harbour  -      0       land    -    Ann, Bo

    WHO IS WHERE
    Ann  10:00-10:41  aboard
    Bo   10:00-10:41  aboard
    Cai  all day      ashore

    LEFT FOR ANOTHER DAY
    Nothing.

    """
  with_tool(() => { expect run_day(day) == CommandResult { stdout } })
}
