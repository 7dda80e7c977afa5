import random
import ./samples { at, calm_day, job, random_day_at_sea, resumed }
import ./timetable

fn two_jobs() -> Day { calm_day([job(30, 60), job(35, 30)]) }

// The second job is dropped off and picked up after this many of the first one's calls.
fn route_with(day: Day, drop_off: Size, pick_up: Size) -> Route {
  var route = Route.empty(day)
  route.add(day, 0, Slot { drop_off: 0, pick_up: 0 }, [0])
  route.add(day, 1, Slot { drop_off, pick_up }, [2])
  route
}

fn times(route: Route) -> Text { route.calls.map(call => clock.format(call.starts)).join(" ") }

test "a pickup waits for the work, and for the boat" {
  expect times(route_with(two_jobs(), 1, 1)) == "07:30 07:45 08:25 08:40"
  expect times(route_with(two_jobs(), 1, 2)) == "07:30 07:45 08:40 08:55"
  expect route_with(two_jobs(), 1, 2).timing == Timing { returns: at("09:40"), sailing_minutes: 80 }
}

test "a rough hour puts off every stay that overlaps one that it touches" {
  var rough = two_jobs()
  rough.sea.forecast[9] = 2
  expect times(route_with(rough, 1, 2)) == "10:00 10:15 11:10 11:25"
  expect times(route_with(rough, 2, 2)) == "07:30 08:40 10:00 10:40"
}

test "the boat has to be back in time" {
  var short = two_jobs()
  var calls = [Call { action: :drop_off, job: 0 }, Call { action: :pick_up, job: 0 }]
  short.back_by = at("09:20")
  expect schedule(short, edit calls) is not none
  short.back_by -= 1
  expect schedule(short, edit calls) is none
}

test "the last transfer may end with the day, if there's no way to sail home" {
  var calls = [Call { action: :drop_off, job: 0 }, Call { action: :pick_up, job: 0 }]
  expect schedule(calm_day([job(0, 640)]), edit calls)?.returns == at("18:00")
  expect schedule(calm_day([job(0, 641)]), edit calls) is none
}

test "the boat waits for the sea in the harbour, and for a team at its turbine" {
  var rough = two_jobs()
  rough.sea.forecast[7] = 2
  made = route_with(rough, 1, 1).to_plan(rough)
  expect made.leaves == at("07:30") and made.passengers == [0, 2]
  expect made.stops.map(stop => stop.starts - stop.arrives) == [0, 0, 30, 0]
  expect made.stops.map(stop => stop.head_count) == [1, 0, 1, 2]
}

test "every order of two jobs makes a plan that keeps the rules" {
  drop_off = each(0..3)
  _ = timetable.approve(
    two_jobs(),
    route_with(two_jobs(), drop_off, each(drop_off..3)).to_plan(two_jobs()),
  )
}

// At 09:00 the boat is at the first job, where Ann is. Bo and Cai are at the second, and the third
// is new.
fn two_out(first_ready: Str, second_ready: Str) -> Day {
  var rough = calm_day([job(30, 60), job(35, 30), job(30, 100)])
  rough.sea.forecast[12] = 2
  resumed(rough, "09:00", 30, [], [(0, [0], first_ready), (1, [1, 2], second_ready)])
}

fn fetched(day: Day) -> Route { Route.fetching(day, [0, 1]) else panic("they fit") }

test "a team that's out is fetched as soon as it's ready" {
  expect times(fetched(two_out("08:00", "08:00"))) == "09:00 09:15"
  expect times(fetched(two_out("10:00", "11:50"))) == "10:00 11:50"
  expect fetched(two_out("10:00", "11:50")).timing.priority_lost == 0
}

test "a team that's cut short works as long as it can" {
  expect times(fetched(two_out("10:00", "14:00"))) == "10:00 11:50"
  expect times(fetched(two_out("14:00", "10:00"))) == "11:35 11:50"
  timing = fetched(two_out("11:36", "11:55")).timing
  expect timing.priority_lost == 2 and timing.work_lost == 1 + 2 * 5

  expect times(fetched(Day { ..two_out("10:00", "14:00"), back_by: at("11:30") })) == "10:00 10:45"
}

test "it leaves time for a new job, before the rough hour or after it" {
  var late = two_out("14:00", "14:00")
  var before = fetched(late), after = fetched(late)
  before.add(late, 2, Slot { drop_off: 1, pick_up: 2 }, [0])
  expect times(before) == "09:50 10:00 11:35 11:50"

  after.add(late, 2, Slot { drop_off: 2, pick_up: 2 }, [0])
  expect times(after) == "11:35 11:50 13:00 14:50"

  late.back_by = at("15:29")
  after.remove(late, [2])
  after.add(late, 2, Slot { drop_off: 2, pick_up: 2 }, [0])
  expect times(after) == "09:30 09:45 10:00 11:50"
  expect timetable.approve(late, after.to_plan(late)).plan.jobs_left == [0, 1]
}

test "teams that are out don't wait through a rough hour" {
  var rough = two_out("14:00", "14:00")
  rough.sea.forecast[9] = 2
  expect Route.fetching(rough, [0, 1]) is none

  out = [(JobId(0), List.filled(1, PersonId(0)), "14:00")]
  expect Route.fetching(resumed(rough, "11:45", 35, [], out), [0]) is not none
  expect Route.fetching(resumed(rough, "11:46", 35, [], out), [0]) is none
}

// This checks the pass that works backward against the one that works forward.
test "an order is timed whenever it fits, and nobody who's cut short could have a minute more" (
  seed: u32,
) {
  at_sea = random_day_at_sea(seed, 2, 2)
  var rng = random.new(seed)
  var calls = at_sea.jobs_out().map(id => Call { action: :pick_up, job: id })
  for id in 0..at_sea.jobs.size {
    if not at_sea.is_new(id) { continue }
    off = rng.between(0, calls.size)
    calls.insert(off, Call { action: :drop_off, job: id })
    calls.insert(rng.between(off + 1, calls.size), Call { action: :pick_up, job: id })
  }

  at_once = calls.map(_ => Minute(0))
  fits = set_earliest_times(at_sea, edit calls, at_once) is not none
  expect (schedule(at_sea, edit calls) is not none) == fits
  for index, call in calls {
    if fits and at_sea.team_out(call.job) is some(out) and call.starts < out.ready_at {
      var retimed = copy calls, cutoffs = calls.map(one => one.starts)
      cutoffs[index] += 1
      expect set_earliest_times(at_sea, edit retimed, cutoffs) is none
    }
  }
}

test "a pickup is moved up just if no other call is then later" {
  // Ann finishes at 08:40, and is picked up last.
  var waiting = calm_day([job(30, 60), job(35, 60)])
  var made = route_with(waiting, 1, 1)
  expect times(made) == "07:30 07:45 08:55 09:10"
  expect made.hasten_pickups(waiting) and times(made) == "07:30 07:45 08:40 08:55"
  expect not made.hasten_pickups(waiting)

  waiting.jobs[1].minutes = 59
  made = route_with(waiting, 1, 1)
  expect not made.hasten_pickups(waiting) and times(made) == "07:30 07:45 08:54 09:09"
}

test "a move may let a job be done before a rough spell" {
  // There's no room for Ann's pickup before Cai's drop-off at 10:15, unless Ann starts earlier.
  var rough = calm_day([job(30, 60), job(35, 60)])
  rough.sea.forecast[9] = 2
  var made = route_with(rough, 1, 1)
  expect times(made) == "10:00 10:15 11:25 11:40"
  expect made.hasten_pickups(rough) and times(made) == "07:30 08:40 10:00 11:10"
}

test "a team that's cut short gets the time that a move frees" {
  late = two_out("14:00", "11:20")
  var made = fetched(late)
  expect times(made) == "11:35 11:50"
  expect made.hasten_pickups(late) and times(made) == "11:20 11:50"
}
