// Small days whose best plan is easy to miss. They get it at any `--rounds`.
import server/scenarios
import ../day { Day, Job }
import ../samples { at, calm_day, resumed_at, technician }
import ./farm { ann, bo, cai, dee, job_at, place, run_day, with_tool }

fn day_for_four(take jobs: List<Job>) -> Day {
  var day = calm_day(jobs)
  day.harbour.name = "H"
  day.boat.speed = 20
  day.boat.seats = 4
  day.return_minutes = 30
  day.technicians = [technician("Ann"), technician("Bo"), technician("Cai"), technician("Dee")]
  day
}

test "three jobs that only just fit are all done" with scenarios {
  var tight = day_for_four([
    job_at("A", place("T1", 22_000, 5000), 240, ["gearbox", "hydraulics"]),
    job_at("B", place("T2", 15_000, 6000), 180),
    job_at("C", place("T3", 15_000, 2000), 150),
  ])
  tight.technicians[ann].skills = ["gearbox"]
  tight.technicians[bo].skills = ["hydraulics"]
  tight.boat.seats = 6
  tight.leave_after = at("07:18")
  for hour in 14..24 { tight.sea.forecast[hour] = none }
  with_tool(() => {
    printed = run_day(tight, each("", "--rounds 0")).stdout
    expect printed.cut_text("\nWHO IS WHERE").0 == """
      Jobs planned: 3 of 3. Technicians sailing: 4 of 4.

      TIMETABLE
      Arrive  Transfer  Leave  Place  Waves   Aboard  Action    Job  Who
      -       -         07:18  H      -       4       board     -    Ann, Bo, Cai, Dee
      07:43   07:43     07:53  T3     1.00 m  2       drop off  C    Cai, Dee
      08:06   08:06     08:16  T1     1.00 m  0       drop off  A    Ann, Bo
      08:29   10:23     10:33  T3     1.00 m  2       pick up   C    Cai, Dee
      10:40   10:40     10:50  T2     1.00 m  0       drop off  B    Cai, Dee
      11:02   12:16     12:26  T1     1.00 m  2       pick up   A    Ann, Bo
      12:38   13:50     14:00  T2     1.00 m  4       pick up   B    Cai, Dee
      14:27   -         -      H      -       0       land      -    Ann, Bo, Cai, Dee

      """
  })
}

test "a team is cut short no sooner than the new jobs need" with scenarios {
  t1 = place("T1", 20_000, 1500)
  var rough = resumed_at(
    day_for_four([
      job_at("A", t1, 360),
      job_at("B", place("T2", 24_500, 2000), 90),
      job_at("C", place("T3", 21_500, 2000), 120),
      job_at("D", place("T4", 23_000, 2500), 30),
    ]),
    now: "10:00",
    boat_at: t1,
    aboard: [],
    out: [(0, [ann, cai], "14:00"), (1, [bo, dee], "10:10")],
  )
  rough.back_by = at("19:00")
  for hour in 13..24 { rough.sea.forecast[hour] = 2 }
  with_tool(() => {
    printed = run_day(rough, each("", "--rounds 0")).stdout
    expect printed.ends_with("LEFT FOR ANOTHER DAY\nA  T1  cut short with 126 min left\n")
    expect printed.cut_text("\nWHO IS WHERE").0 == """
      Jobs planned: 3 of 4. Technicians sailing: 4 of 4.

      TIMETABLE
      Arrive  Transfer  Leave  Place  Waves   Aboard  Action    Job  Who
      -       -         10:00  T1     -       0       resume    -    -
      10:08   10:10     10:20  T2     1.00 m  2       pick up   B    Bo, Dee
      10:25   10:25     10:35  T3     1.00 m  0       drop off  C    Bo, Dee
      10:38   11:54     12:04  T1     1.00 m  2       pick up   A    Ann, Cai
      12:10   12:10     12:20  T4     1.00 m  0       drop off  D    Ann, Cai
      12:23   12:35     12:45  T3     1.00 m  2       pick up   C    Bo, Dee
      12:48   12:50     13:00  T4     1.00 m  4       pick up   D    Ann, Cai
      13:38   -         -      H      -       0       land      -    Ann, Bo, Cai, Dee

      """
  })
}
