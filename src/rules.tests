// Each test spoils a good plan in one way, and expects just the rules about that to notice.
import ./plan { Action, Layover }
import ./samples { at, calm_day, job, resumed, site, technician, with_mooring }
import ./timetable

fn sample_day() -> Day {
  calm_day([job(30, 60, 2, "wiring"), job(45, 30, 1, "gears"), job(90, 60)])
}

fn stop(action: Action, id: Size, take team: List<Size>, time: Str, head_count: Size) -> Stop {
  starts = at(time)
  Stop {
    action,
    job: id,
    turbine: sample_day().jobs[id].turbine,
    team,
    arrives: starts,
    starts,
    ends: starts + 10,
    head_count,
  }
}

fn good_plan() -> Plan {
  Plan {
    passengers: [0, 1, 2],
    leaves: at("07:00"),
    stops: [
      stop(:drop_off, 0, [0, 2], "07:30", 1),
      stop(:drop_off, 1, [1], "07:55", 0),
      stop(:pick_up, 1, [1], "08:35", 1),
      stop(:pick_up, 0, [0, 2], "09:00", 3),
    ],
    returns: at("09:40"),
    jobs_left: [2],
  }
}

fn broken_by(spoil: fn(edit Day, edit Plan)) -> List<Rule> {
  var spoiled_day = sample_day(), spoiled_plan = good_plan()
  spoil(edit spoiled_day, edit spoiled_plan)
  Rule.all.filter(rule => not rule.holds(spoiled_day, spoiled_plan))
}

test "a good plan keeps every rule" {
  expect broken_by((_, _) => {}) == []
}

test "a team that's forgotten, or only partly fetched" {
  expect broken_by((_, p) => p.stops.truncate(3)) == [:pickups, :jobs]
  expect broken_by((_, p) => p.stops[3].team = [0]) == [:pickups, :head_count, :teams]
  expect broken_by((_, p) => p.stops[3].turbine = site(31)).has(:pickups)
}

test "a wrong head count, a missing seat or a stowaway" {
  expect broken_by((_, p) => p.stops[each(0..4)].head_count += 1) == [:head_count]
  expect broken_by((d, _) => d.boat.seats = 2) == [:head_count]
  expect broken_by((_, p) => p.passengers = [0, 2, 2]) == [:head_count]
}

test "one person can't be two of a team" {
  expect broken_by((_, p) => {
    p.passengers = [0, 1]
    for index in [0, 3] { p.stops[index].team = [0, 0] }
    p.stops[3].head_count = 2
  }) == [:teams]
}

test "a passenger who isn't a technician, or who boards twice" {
  expect broken_by((d, _) => d.technicians.truncate(2)) == [:head_count]
  expect broken_by((d, p) => {
    d.boat.seats = 4
    p.passengers.push(1)
    for index, count in [2, 0, 2, 4] { p.stops[index].head_count = count }
  }) == [:head_count]
}

test "a team member who never boarded" {
  expect broken_by((_, p) => {
    p.passengers = [0, 1]
    p.stops[3].head_count = 2
  }) == [:head_count]
}

test "one person on two turbines" {
  expect broken_by((d, p) => {
    d.technicians[2].skills = ["gears"]
    for index in [1, 2] { p.stops[index].team = [2] }
    p.stops[1].head_count = 1
    p.stops[2].head_count = 2
  }) == [:head_count]
}

test "a rough or unknown hour, at a transfer or between two" {
  expect broken_by((d, _) => d.sea.forecast[each(7, 8, 9)] = 1.51) == [:waves]
  expect broken_by((d, _) => d.sea.forecast[each(7, 8, 9)] = none) == [:waves]
  expect broken_by((d, _) => d.sea.forecast[each(6, 10)] = 3) == []
}

test "a stop that's too far from an occupied turbine" {
  expect broken_by((d, _) => d.return_minutes = 14) == [:return_time]
}

test "a leg or a transfer that's too quick, or a day that's too long" {
  expect broken_by((_, p) => p.stops[each(0, 1, 3)].arrives -= 1) == [:sailing]
  expect broken_by((_, p) => p.stops[0].ends -= 1) == [:sailing]
  expect broken_by((_, p) => p.stops[2].arrives += 1) == [:sailing]
  expect broken_by((_, p) => p.returns -= 1) == [:sailing]
  expect broken_by((d, _) => d.leave_after += 1) == [:sailing]
  expect broken_by((d, _) => d.back_by = at("09:39")) == [:sailing]
}

test "a team that lacks a skill, a member or a minute" {
  expect broken_by((d, _) => d.jobs[0].skills.push("gears")) == [:teams]
  expect broken_by((d, _) => d.jobs[0].people = 3) == [:teams]
  expect broken_by((d, _) => d.jobs[1].minutes = 31) == [:teams]
  expect broken_by((d, _) => d.jobs[1].turbine = site(46)) == [:teams]
}

test "a job that's lost, or both done and left" {
  expect broken_by((_, p) => p.jobs_left = []) == [:jobs]
  expect broken_by((_, p) => p.jobs_left.push(each(0, 2, 3))) == [:jobs]
}

test "a job that's done twice, or that the day doesn't have" {
  expect broken_by((d, p) => {
    d.technicians[2].skills = ["gears"]
    p.stops += [stop(:drop_off, 1, [2], "09:25", 2), stop(:pick_up, 1, [2], "10:05", 3)]
    p.returns = at("11:00")
  }) == [:jobs]

  expect broken_by((d, p) => {
    d.jobs.truncate(1)
    p.jobs_left = []
  }) == [:teams]
}

test "only a plan that keeps the rules becomes a timetable" {
  expect timetable.approve(sample_day(), good_plan()).plan == good_plan()
  expect timetable.approve(
    Day { ..sample_day(), return_minutes: 14 },
    good_plan(),
  ) fails Rule.return_time
}

// At 09:00, Ann is alone on a job for two, and Bo is aboard. The third job has been done.
fn day_at_sea(ready_at: Str = "09:30", miles: Int = 32) -> Day {
  resumed(sample_day(), "09:00", miles, [1], [(0, [0], ready_at)], done: [2])
}

fn broken_at_sea_by(spoil: fn(edit Day, edit Plan)) -> List<Rule> {
  var spoiled_day = day_at_sea()
  var spoiled_plan = Plan {
    passengers: [0, 1],
    leaves: at("09:00"),
    stops: [
      stop(:drop_off, 1, [1], "09:35", 0),
      stop(:pick_up, 0, [0], "10:00", 1),
      stop(:pick_up, 1, [1], "10:25", 2),
    ],
    returns: at("11:20"),
    jobs_left: [],
  }

  spoil(edit spoiled_day, edit spoiled_plan)
  Rule.all.filter(rule => not rule.holds(spoiled_day, spoiled_plan))
}

test "a team that's out is taken as given, and what came before now doesn't matter" {
  expect broken_at_sea_by((_, _) => {}) == []
  expect broken_at_sea_by((d, _) => d.jobs[0].skills.push("diving")) == []
  expect broken_at_sea_by((d, _) => d.leave_after = at("12:00")) == []
  expect broken_at_sea_by((d, _) => d.sea.forecast[8] = 3) == []
}

test "a team that's out and is forgotten, or looked for in the wrong place" {
  expect broken_at_sea_by((_, p) => {
    _ = p.stops.remove(1)
    p.stops[1].head_count = 1
  }) == [:pickups, :jobs]

  expect broken_at_sea_by((_, p) => p.stops[1].turbine = site(31)) == [:pickups, :teams]
  expect broken_at_sea_by((d, _) => {
    d = resumed(sample_day(), "09:00", 32, [1], [(0, [0, 2], "09:30")], done: [2])
  }).has(:pickups)
}

test "someone who joins at sea, or is aboard and isn't counted" {
  expect broken_at_sea_by((_, p) => p.stops[each(0..3)].head_count += 1) == [:head_count]
  expect broken_at_sea_by((_, p) => {
    p.passengers.push(2)
    for edit one in p.stops { one.head_count += 1 }
  }) == [:head_count]

  expect broken_at_sea_by((d, _) => {
    d = resumed(sample_day(), "09:00", 32, [1, 2], [(0, [0], "09:30")], done: [2])
  }) == [:head_count]
}

test "someone who is dropped off before they've been fetched" {
  expect broken_at_sea_by((d, p) => {
    d.technicians[0] = technician("Ann", "gears")
    p.stops = [
      stop(:drop_off, 1, [0], "09:15", 1),
      stop(:pick_up, 1, [0], "09:55", 2),
      stop(:pick_up, 0, [0], "10:20", 2),
    ]
  }) == [:head_count]
}

test "a rough hour or a far stop before a team that's out is fetched" {
  expect broken_at_sea_by((d, p) => {
    d.sea.forecast[9] = each(none, some(1.51))
    p.stops = [stop(:pick_up, 0, [0], "10:00", 2)]
    p.jobs_left = [1]
  }) == [:waves]

  expect broken_at_sea_by((d, _) => d = day_at_sea(miles: 45)) == []
  expect broken_at_sea_by((d, _) => d = day_at_sea(miles: 46)) == [:return_time]
  expect broken_at_sea_by((d, p) => {
    d.return_minutes = 14
    p.stops = [
      stop(:drop_off, 1, [1], "09:15", 0),
      stop(:pick_up, 1, [1], "09:55", 1),
      stop(:pick_up, 0, [0], "10:20", 2),
    ]
  }) == [:return_time]
}

test "the boat resumes at now, from where it is" {
  expect broken_at_sea_by((_, p) => p.leaves += each(-1, 1)) == [:sailing]
  expect broken_at_sea_by((_, p) => p.stops[0].arrives = at("09:13")) == []
  expect broken_at_sea_by((_, p) => p.stops[0].arrives = at("09:12")) == [:sailing]
}

test "a job that's out is left just if it's cut short, and one that's done isn't mentioned" {
  expect broken_at_sea_by((d, _) => d = day_at_sea("10:00")) == []
  expect broken_at_sea_by((d, _) => d = day_at_sea("10:01")) == [:jobs]
  expect broken_at_sea_by((_, p) => p.jobs_left = [each(0, 2)]) == [:jobs]
  expect broken_at_sea_by((d, p) => {
    d = day_at_sea("10:01")
    p.jobs_left = [0]
  }) == []

  expect broken_at_sea_by((d, _) => {
    d = resumed(sample_day(), "09:00", 32, [1], [(0, [0], "09:30")], done: [1, 2])
  }) == [:jobs]
}

fn layover(arrives: Str, leaves: Str) -> Layover {
  Layover { arrives: at(arrives), leaves: at(leaves) }
}

// Between the stops at T45, from 08:05 to 08:35, the boat lies at a mooring this many miles out.
fn broken_by_layover(miles: Int, arrives: Str, leaves: Str) -> List<Rule> {
  broken_by((d, p) => {
    d = with_mooring(d, miles)
    p.stops[2].layover = layover(arrives, leaves)
  })
}

test "a layover needs a mooring, and the time to sail there and on again" {
  expect broken_by_layover(40, "08:10", "08:30") == []
  expect broken_by_layover(40, "08:09", "08:30") == [:sailing]
  expect broken_by_layover(40, "08:10", "08:31") == [:sailing]
  expect broken_by_layover(40, "08:20", each("08:19", "08:20")) == [:sailing]
  expect broken_by((_, p) => p.stops[2].layover = layover("08:10", "08:30")) == [:sailing]
}

test "a layover that's too far from a team, even one that neither stop is for" {
  expect broken_by_layover(45, "08:10", "08:30") == []
  expect broken_by_layover(46, "08:10", "08:30") == [:return_time]
}

// Bo is out at T45 from the first of these stops to the second, and then Ann at T30.
test "a layover only has to be near the teams that are out during it" {
  (before, miles, arrives, leaves, broken) = each(
    (1, 29, "08:20", "08:30", true),
    (2, 29, "09:40", "09:50", false),
    (2, 46, "09:40", "09:50", false),
    (3, 46, "11:00", "11:10", true),
  )
  expect broken_by((d, p) => {
    d = with_mooring(d, miles)
    p.stops = [
      stop(:drop_off, 1, [1], "07:50", 2),
      stop(:pick_up, 1, [1], "09:00", 3),
      stop(:drop_off, 0, [0, 2], "10:20", 1),
      stop(:pick_up, 0, [0, 2], "11:30", 3),
    ]
    p.stops[before].layover = layover(arrives, leaves)
    p.returns = at("12:10")
  }) == if broken { [Rule.return_time] } else { [] }
}

test "a layover that's too far from a team that's already out" {
  miles = each(45, 46)
  expect broken_at_sea_by((d, p) => {
    d = with_mooring(d, miles)
    p.stops = [stop(:pick_up, 0, [0], "10:00", 2)]
    p.stops[0].layover = layover("09:20", "09:40")
    p.jobs_left = [1]
  }) == if miles == 46 { [Rule.return_time] } else { [] }
}
