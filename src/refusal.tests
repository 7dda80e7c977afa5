import ./samples { at, calm_day, job, minutes_between, orders, random_day_at_sea, resumed }

// Ann is 30 miles out and Bo 40, and the sea is rough from 12:00. Neither is ready before then.
fn two_out(now: Str, miles: Int) -> Day {
  var rough = calm_day([job(30, 60), job(40, 60)])
  rough.sea.forecast[12] = 2
  resumed(rough, now, miles, [], [(0, [0], "15:00"), (1, [1], "15:00")])
}

test "the boat has to be near every team, and the teams near each other" {
  expect find(two_out("09:00", 45)) is none
  expect find(two_out("09:00", 46)) == :return_time
  expect find(Day { ..two_out("09:00", 35), return_minutes: 9 }) == :return_time
}

test "everyone has to be aboard by the first rough minute, even if it's calm again later" {
  expect find(two_out("11:28", 38)) is none
  expect find(two_out("11:29", 38)) == :too_rough(at("12:01"))
  expect find(two_out("12:30", 38)) == :too_rough(at("13:02"))
  expect find(two_out("23:50", 38)) == :too_rough(at("24:00") + 22)
}

test "the order that beats the sea has to get the boat home in time too" {
  // Fetching Ann first takes until 12:00, and the boat is home at 12:40. Fetching Bo first takes
  // until 12:06, and it would be home at 12:36.
  expect find(Day { ..two_out("11:28", 32), back_by: at("12:40") }) is none
  expect find(Day { ..two_out("11:28", 32), back_by: at("12:39") }) == :back_by
}

test "the first cause that applies is given" {
  late = Day { ..two_out("12:30", 46), back_by: at("12:00") }
  expect find(late) == :return_time
  expect find(Day { ..late, return_minutes: 16 }) == :too_rough(at("13:06"))
}

test "with nobody out, the boat only has to get home" {
  var rough = calm_day([])
  rough.sea.forecast[17] = 2
  expect find(resumed(rough, "17:30", 30, [0], [])) is none
  expect find(resumed(rough, "17:31", 30, [0], [])) == :back_by
}

// A slow model of the three causes that README.md lists. It sails every order.
fn cause_by_trying_all(day: Day) -> Cause? {
  so_far = day.so_far else panic("the boat is at sea")
  var is_near = false, is_calm = false, is_home = false, soonest = Int.max_value()
  for order in orders(so_far.out.keys()) {
    var time: Int = so_far.now, place = so_far.boat_at.position, stays_near = true
    for done, id in order {
      for waiting in order[done..] {
        away = minutes_between(day, place, day.jobs[waiting].turbine.position)
        if away > day.return_minutes { stays_near = false }
      }

      time += minutes_between(day, place, day.jobs[id].turbine.position) + day.boat.transfer_minutes
      place = day.jobs[id].turbine.position
    }

    stays_calm = every minute in so_far.now..time {
      day.sea.forecast.get(minute / 60) is some(some(height)) and height <= day.sea.limit
    }

    gets_home = time + minutes_between(day, place, day.harbour.position) <= day.back_by
    soonest = min(soonest, time)
    is_near = is_near or stays_near
    is_calm = is_calm or stays_calm
    is_home = is_home or (stays_calm and gets_home)
  }

  if not is_near { return :return_time }
  if not is_calm { return :too_rough(soonest) }
  if is_home { none } else { :back_by }
}

test "the cause and the time are those found by trying every order" (seed: u32) {
  at_sea = random_day_at_sea(seed, seed % 7, 0)
  expect find(at_sea) == cause_by_trying_all(at_sea)
}

test "the random days meet every cause, and mostly none" {
  causes = List.filled_by(200, seed => find(random_day_at_sea(seed, 4, 0)))
  expect causes.count(cause => cause is none) >= 100
  expect causes.count(cause => cause is some(:return_time)) >= 10
  expect causes.count(cause => cause is some(:too_rough(_))) >= 10
  expect causes.count(cause => cause is some(:back_by)) >= 10
}
