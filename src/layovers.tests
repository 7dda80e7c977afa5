import ./clock
import ./day { SoFar, StayMinutes }
import ./planner
import ./samples { calm_day, job, resumed, with_mooring }

fn stays(day: Day) -> List<Text> {
  planner.plan_day(day, 0).plan.stops.filter_map(stop => {
    layover = try stop.layover
    "{clock.format(layover.arrives)}-{clock.format(layover.leaves)}"
  })
}

// The team is out from 07:40 to 09:40.
fn one_job() -> Day { calm_day([job(30, 120)]) }

test "a wait is spent at the mooring if the stay is long enough" {
  expect stays(with_mooring(one_job(), 25, 110)) == ["07:45-09:35"]
  expect stays(with_mooring(one_job(), 25, each(111, Int.max_value()))) == []
  expect stays(one_job()) == []
}

test "and only if the mooring is within the return time of the team" {
  expect stays(with_mooring(one_job(), each(15, 45))) == ["07:55-09:25"]
  expect stays(with_mooring(one_job(), each(14, 46))) == []
}

test "that's every team that's out, until it has been fetched" {
  day = resumed(
    calm_day([job(30, 60), job(35, 60), job(40, 60)]),
    "09:00",
    30,
    [],
    [(0, [0], "10:00"), (1, [1], "12:00"), (2, [2], "14:00")],
  )
  expect stays(with_mooring(day, 24)) == []
  expect stays(with_mooring(day, 25)) == ["09:05-09:55", "10:15-11:50", "12:20-13:45"]
  expect stays(with_mooring(day, 50)) == ["10:30-11:45", "12:25-13:50"]
}

test "with everyone aboard, the mooring may be at any distance, and in any sea" {
  var rough = calm_day([job(30, 60, 3), job(30, 60, 3)])
  for hour in 9..12 { rough.sea.forecast[hour] = each(none, some(3)) }
  expect stays(with_mooring(rough, 90)) == ["09:50-11:00"]
}

test "a boat that waits for the sea in the harbour doesn't moor on its way out" {
  var rough = one_job()
  for hour in 7..12 { rough.sea.forecast[hour] = 3 }
  expect stays(with_mooring(rough, 25)) == ["12:15-14:05"]
}

// A team at T30 is ready at 10:00, and the boat is five minutes away, where the mooring is.
fn nearly_ready(now: Str, min_stay_minutes: StayMinutes) -> Day {
  with_mooring(resumed(one_job(), now, 25, [], [(0, [0], "10:00")]), 25, min_stay_minutes)
}

fn at_the_mooring(take day: Day) -> Day {
  (some(so_far), some(mooring)) = (copy day.so_far, copy day.mooring) else panic("it has both")
  day.so_far = SoFar { ..so_far, boat_at: mooring.site }
  day
}

test "a boat that's already at the mooring stays for any wait at all" {
  expect stays(nearly_ready("09:54", 2)) == []
  expect stays(nearly_ready("09:54", 1)) == ["09:54-09:55"]
  expect stays(at_the_mooring(nearly_ready("09:54", 30))) == ["09:54-09:55"]
  expect stays(at_the_mooring(nearly_ready("09:55", 30))) == []
}
