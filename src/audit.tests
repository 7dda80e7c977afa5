// Follows a printed plan minute by minute, as a coordinator would, and checks it against the spec.
// It uses none of the program's rules, so it also covers them, the reading and the printing.
import random
import ./clock
import ./day { Day, Site, TeamOut }
import ./day_file
import ./planner
import ./refusal
import ./report
import ./samples {
  file_for, is_calm_hour, minutes_between, random_day, random_day_at_sea, with_random_mooring,
}

// A line of the timetable. A harbour's line has one time, which stands for all three, and the
// mooring's `starts` as it `leaves`.
data Row {
  arrives: Int,
  starts: Int,
  leaves: Int,
  site: Site,
  waves: Text,
  aboard: Int,
  action: Text,
  job: Text,
  who: List<Text>,
}

// A line of "who is where".
data Spell { name: Text, from: Int, to: Int, place: Text }

fn cells_under(title: Str, printed: Str) -> List<List<Text>> {
  body = printed.cut_text("{title}\n").1 else panic("every section is printed")
  body.cut_text("\n\n").0.lines().map(line => {
    line.split_text("  ").filter(cell => not cell.is_blank()).map(cell => copy cell.trim())
  })
}

fn number(text: Str) -> Int { text.to_int() else panic("that's a number") }
fn minutes(time: Str) -> Int { number(time[..2]) * 60 + number(time[3..]) }

fn site_named(day: Day, name: Str) -> Site {
  if day.mooring is some(mooring) and mooring.site.name == name { return mooring.site }
  day.jobs.first_where(job => job.turbine.name == name)?.turbine else day.harbour
}

fn read_rows(day: Day, printed: Str) -> List<Row> {
  cells_under("TIMETABLE", printed)[1..].map(cells => {
    times = cells[..3].filter(cell => cell != "-").map(cell => minutes(cell))
    Row {
      arrives: times[0],
      starts: times[times.size / 2],
      leaves: times[times.size - 1],
      site: site_named(day, cells[3]),
      waves: cells[4],
      aboard: number(cells[5]),
      action: cells[6],
      job: cells[7],
      who: cells[8].split_text(", ").filter(name => name != "-").map(name => copy name),
    }
  })
}

fn read_spells(printed: Str) -> List<Spell> {
  cells_under("WHO IS WHERE", printed).filter(cells => cells[2] != "ashore").map(cells => {
    Spell {
      name: cells[0],
      from: minutes(cells[1][..5]),
      to: minutes(cells[1][6..]),
      place: cells[2],
    }
  })
}

fn point(site: Site) -> (F64, F64) { (F64(site.position.east), F64(site.position.north)) }

// A nanosecond is taken off, for the rounding of floats.
fn minutes_apart(day: Day, a: (F64, F64), b: (F64, F64)) -> F64 {
  (a.0 - b.0).hypot(a.1 - b.1) / 1852.0 / F64(day.boat.speed) * 60.0 - 1e-9 / 60.0
}

fn boat_at(rows: [Row], minute: Int) -> (F64, F64) {
  at = rows.find_last_where(row => row.arrives <= minute) else panic("the boat has left")
  from = point(rows[at].site)
  if minute <= rows[at].leaves { return from }
  to = point(rows[at + 1].site)
  share = F64(minute - rows[at].leaves) / F64(rows[at + 1].arrives - rows[at].leaves)
  (from.0 + (to.0 - from.0) * share, from.1 + (to.1 - from.1) * share)
}

fn names(day: Day, people: [Size]) -> List<Text> { people.map(id => day.technicians[id].name) }

// The drop-offs that came before the timetable, as if each had just ended.
fn earlier_rows(day: Day) -> List<Row> {
  so_far = day.so_far else return []
  so_far.out.map((id, out) => Row {
    arrives: so_far.now,
    starts: so_far.now,
    leaves: so_far.now,
    site: day.jobs[id].turbine,
    waves: "",
    aboard: 0,
    action: "drop off",
    job: day.jobs[id].name,
    who: names(day, out.team),
  })
}

fn check_legs(day: Day, rows: [Row]) {
  last = rows[rows.size - 1]
  if day.so_far is some(so_far) {
    expect rows[0].action == "resume" and rows[0].who == names(day, so_far.aboard)
    expect rows[0].leaves == so_far.now and rows[0].site == so_far.boat_at
  } else {
    expect day.leave_after <= rows[0].leaves and rows[0].site == day.harbour
  }

  expect last.who.sorted() == (rows[0].who + earlier_rows(day).flat_map(row => row.who)).sorted()
  expect day.so_far is not none or last.who == rows[0].who
  expect rows[0].aboard == rows[0].who.size and last.who.size <= day.boat.seats
  expect last.site == day.harbour and last.aboard == 0 and last.arrives <= day.back_by
  for at in 1..rows.size {
    needed = minutes_apart(day, point(rows[at - 1].site), point(rows[at].site))
    expect needed <= F64(rows[at].arrives - rows[at - 1].leaves)
    expect rows[at].arrives <= rows[at].starts
  }
}

fn check_transfers(day: Day, rows: [Row]) {
  var aboard = Set.of(rows[0].who), left_at = Map<Text, Text>()
  for row in earlier_rows(day) {
    for name in row.who { left_at[name] = row.site.name }
  }

  for row in rows[1..rows.size - 1] {
    if row.action == "moor" {
      expect row.who == day.technicians.map(one => one.name).filter(name => aboard.has(name))
      expect row.aboard == aboard.size and row.waves == "-" and row.job == "-"
      continue
    }

    expect row.leaves - row.starts == day.boat.transfer_minutes
    hours = day.sea.forecast[row.starts / 60..(row.leaves - 1) / 60 + 1]
    expect hours.filter_map(height => height).max() is some(most) and row.waves == "{most} m"
    for name in row.who {
      if row.action == "drop off" {
        expect aboard.swap_remove(name)
        left_at[name] = row.site.name
      } else {
        expect left_at.swap_remove(name) == row.site.name
        _ = aboard.add(name)
      }
    }

    expect row.aboard == aboard.size
  }

  expect left_at.is_empty()
}

// Each wait is at the mooring if it can be, for as long as it can be, and otherwise at the next
// turbine.
fn check_waits(day: Day, rows: [Row]) {
  var from = rows[0], occupied = earlier_rows(day), expected = List<(Site, Int, Int)>()
  for row in rows.filter(row => row.action == "drop off" or row.action == "pick up") {
    var arrives = from.leaves + minutes_between(day, from.site.position, row.site.position)
    if day.mooring is some(mooring) {
      buoy = mooring.site.position
      moors = from.leaves + minutes_between(day, from.site.position, buoy)
      leaves = row.starts - minutes_between(day, buoy, row.site.position)
      is_worth_it =
        leaves - moors >= mooring.min_stay_minutes or (from.site == mooring.site and leaves > moors)
      if is_worth_it
          and occupied.all(
            team => minutes_between(day, buoy, team.site.position) <= day.return_minutes
          ) {
        expected.push((mooring.site, moors, leaves))
        arrives = row.starts
      }
    }

    expect row.arrives == arrives
    occupied.retain(team => team.job != row.job)
    if row.action == "drop off" { occupied.push(row) }
    from = row
  }

  expect rows.filter(row => row.action == "moor").map(row => (row.site, row.arrives, row.leaves))
    == expected
}

// No pickup could be moved before an earlier transfer without making something later.
fn check_pickups_are_prompt(day: Day, rows: [Row]) {
  transfers = rows.filter(row => row.action == "drop off" or row.action == "pick up")
  began = Row { ..rows[0], leaves: day.so_far?.now else day.leave_after }
  landing = rows[rows.size - 1]
  expect can_be_made(day, began, earlier_rows(day), transfers + [landing])
  for from, pickup in transfers {
    if pickup.action != "pick up" { continue }
    for to in 0..from {
      moved = transfers[..to] + [pickup] + transfers[to..from] + transfers[from + 1..] + [landing]
      expect not can_be_made(day, began, earlier_rows(day), moved)
    }
  }
}

// Whether the boat could go on from `last` to these lines in this order, and be no later for any of
// them, with nobody losing a minute's work. `out` has the drop-offs of the teams that are out.
fn can_be_made(day: Day, last: Row, out: [Row], to_come: [Row]) -> Bool {
  row = to_come[0]
  arrives = last.leaves + minutes_between(day, last.site.position, row.site.position)
  if row.action == "land" { return arrives <= row.arrives }
  if row.action == "drop off" {
    var times: List<Int> = [arrives]
    for hour in arrives / 60 + 1..24 {
      if out.is_empty() and not is_calm_hour(day, hour - 1) { times.push(hour * 60) }
    }

    return times.any(starts => {
      made = Row { ..row, starts, leaves: starts + day.boat.transfer_minutes }
      starts <= row.starts and can_be_made(day, made, out + [made], to_come[1..])
    })
  }

  drop_off = out.first_where(team => team.job == row.job) else return false
  id = day.jobs.find_where(job => job.name == row.job) else panic("it's one of the jobs")
  stops_work = match day.team_out(id) {
    some(team) => min(team.ready_at, row.starts)
    none => drop_off.leaves + day.jobs[id].minutes
  }

  starts = max(arrives, stops_work)
  made = Row { ..row, starts, leaves: starts + day.boat.transfer_minutes }
  starts <= row.starts
    and (every hour in drop_off.starts / 60..=(made.leaves - 1) / 60 { is_calm_hour(day, hour) })
    and can_be_made(day, made, out.filter(team => team.job != row.job), to_come[1..])
}

fn check_jobs(day: Day, rows: [Row], left: [List<Text>]) {
  for id, job in day.jobs {
    calls = rows.filter(row => row.job == job.name)
    listed = left.filter(cells => cells[0] == job.name)
    if day.so_far is some(so_far) and so_far.done.has(id) {
      expect calls.is_empty() and listed.is_empty()
      continue
    }

    if day.so_far is some(so_far) and so_far.out.get(id) is some(out) {
      check_job_out(day, out, calls, listed)
      continue
    }

    expect left.count(cells => cells[0] == job.name) == Int(calls.is_empty())
    expect left.all(cells => cells[0] != job.name or cells[1] == job.turbine.name)
    if calls.is_empty() { continue }
    expect calls.map(row => row.action) == ["drop off", "pick up"]
    expect calls[0].site == job.turbine and calls[1].starts - calls[0].leaves >= job.minutes
    team = day.technicians.filter(technician => calls[0].who.has(technician.name))
    expect team.size == job.people
    expect job.skills.all(skill => team.any(member => member.skills.has(skill)))
  }
}

fn check_job_out(day: Day, out: TeamOut, calls: [Row], listed: [List<Text>]) {
  expect calls.map(row => (row.action, row.who)) == [("pick up", names(day, out.team))]
  if calls[0].starts >= out.ready_at {
    expect listed.is_empty()
  } else {
    reason = "cut short with {out.ready_at - calls[0].starts} min left"
    expect listed == [[calls[0].job, calls[0].site.name, reason]]
  }
}

// Just those who have a job or are already at sea sail, the rest are listed as ashore, and the
// first line adds up.
fn check_totals(day: Day, rows: [Row], printed: Str) {
  drop_offs = rows.filter(row => row.action == "drop off")
  var working = Set.of(drop_offs.flat_map(row => row.who))
  var planned = drop_offs.size, to_do = day.jobs.size
  if day.so_far is some(so_far) {
    working = Set.of(names(day, so_far.aboard) + earlier_rows(day).flat_map(row => row.who))
    planned += so_far.out.size - printed.count("cut short")
    to_do -= so_far.done.size
  }

  expect Set.of(rows.last()?.who else []) == working
  expect cells_under("WHO IS WHERE", printed)
      .filter(cells => cells[2] == "ashore")
      .map(cells => cells[0])
    == day.technicians.map(technician => technician.name).filter(name => not working.has(name))
  expect printed.starts_with("Jobs planned: {planned} of {to_do}. ")
  expect printed.contains(". Technicians sailing: {working.size} of {day.technicians.size}.\n")
}

// After the first line comes one for each stretch between two hours of the forecast, unless the
// boat may be out in none of its minutes.
fn check_missing_hours(day: Day, printed: Str) {
  given = List.filled_by(24, hour => hour).filter(hour => day.sea.forecast[hour] is not none)
  began = day.so_far?.now else day.leave_after
  var expected = List<Text>()
  for at in 1..given.size {
    (from, to) = (given[at - 1] + 1, given[at])
    if any minute in began..day.back_by { from <= minute / 60 < to } {
      hours = "{from.zero_pad(2)}:00-{to.zero_pad(2)}:00"
      expected.push("No forecast for {hours}, so that counts as too rough.")
    }
  }

  expect printed.cut_text("\n\nTIMETABLE").0.lines()[1..].map(line => copy line) == expected
}

fn check_minute(day: Day, rows: [Row], history: [Row], spells: [Spell], name: Text, minute: Int) {
  var place = "aboard"
  if history.last_where(row => row.starts <= minute and row.who.has(name)) is some(row) {
    if row.action == "drop off" {
      place = if minute < row.leaves {
        "crossing to {row.site.name}"
      } else {
        "on {row.site.name} for {row.job}"
      }
    } else if minute < row.leaves {
      place = "crossing from {row.site.name}"
    }

    if place != "aboard" {
      expect day.sea.forecast[minute / 60] is some(height) and height <= day.sea.limit
      expect minutes_apart(day, boat_at(rows, minute), point(row.site)) <= F64(day.return_minutes)
    }
  }

  listed = spells.filter(spell => spell.name == name and spell.from <= minute < spell.to)
  expect listed.map(spell => spell.place) == [place]
}

fn printed_plan(day: Day, rounds: Size = 20) -> Text {
  report.text(planner.plan_day(day_file.parse(file_for(day)), rounds))
}

fn check_printed_plan(planned: Day) {
  printed = printed_plan(planned)
  rows = read_rows(planned, printed)
  check_jobs(planned, rows, cells_under("LEFT FOR ANOTHER DAY", printed))
  check_totals(planned, rows, printed)
  check_missing_hours(planned, printed)
  if rows.is_empty() { return }
  check_legs(planned, rows)
  check_transfers(planned, rows)
  check_waits(planned, rows)
  check_pickups_are_prompt(planned, rows)
  spells = read_spells(printed)
  passengers = rows[rows.size - 1].who
  expect spells.all(spell => passengers.has(spell.name))
  history = earlier_rows(planned) + rows[1..].filter(row => row.action != "moor")
  for name in passengers {
    for minute in rows[0].leaves..rows[rows.size - 1].arrives {
      check_minute(planned, rows, history, spells, name, minute)
    }
  }
}

test "a printed plan is safe and true in every minute" (seed: u32) {
  set_time_limit(120s)
  check_printed_plan(random_day(seed, 12, 6))
}

test "a printed plan that starts at sea is safe and true in every minute" (seed: u32) {
  set_time_limit(120s)
  at_sea = random_day_at_sea(seed, seed % 5, 8)
  if refusal.find(at_sea) is none { check_printed_plan(at_sea) }
}

// Half of these start at sea.
fn random_day_with_mooring(seed: u32) -> Day {
  day = if seed % 2 == 0 { random_day(seed, 8, 4) } else { random_day_at_sea(seed, seed % 5, 4) }
  with_random_mooring(day, seed)
}

test "a printed plan with a mooring is safe and true in every minute" (seed: u32) {
  set_time_limit(120s)
  moored = random_day_with_mooring(seed)
  if moored.so_far is none or refusal.find(moored) is none { check_printed_plan(moored) }
}

test "no team that has finished is kept waiting, on a day of any size, at any rounds" (seed: u32) {
  set_time_limit(120s)
  var rng = random.new(seed)
  drawn = match rng.below(2) {
    0 => random_day(seed, rng.between(2, 30), rng.between(2, 12))
    else => random_day_at_sea(seed, rng.between(1, 15), rng.between(0, 6))
  }

  printed = printed_plan(drawn, rng.between(0, 5)) catch refusal.Cause(_) { return }
  rows = read_rows(drawn, printed)
  if not rows.is_empty() { check_pickups_are_prompt(drawn, rows) }
}

test "just the missing hours that matter are named, whatever the forecast" (seed: u32) {
  var rng = random.new(seed), patchy = samples.calm_day([])
  share = rng.float()
  for edit height in patchy.sea.forecast {
    height = if rng.chance(share) { none } else if rng.chance(0.5) { 1 } else { 2 }
  }

  // These are on the hour, or a minute to either side.
  times =
    List.filled_by(3, _ => (60 * rng.between(0, 24) + rng.between(-1, 1)).clamp(0, 1440)).sorted()
  if times[0] == times[2] { return }
  patchy = Day { ..patchy, leave_after: times[0], back_by: times[2] }
  check_missing_hours(patchy, printed_plan(patchy))

  // At sea, it's `now` that counts, whether it's before `leave_after` or after it.
  for (now, leave_after) in [(times[0], times[1]), (times[1], times[0])] {
    if leave_after == patchy.back_by { continue }
    at_sea = samples.resumed(Day { ..patchy, leave_after }, clock.format(now), 0, [], [])
    check_missing_hours(at_sea, printed_plan(at_sea))
  }
}

// All of the report, or of the refusal, but for the stays and the arrivals before a transfer.
fn apart_from_waits(day: Day) -> List<List<Text>> {
  printed = printed_plan(day) catch refusal.Cause(cause) {
    return [[report.no_safe_plan(day, cause)]]
  }

  timetable = cells_under("TIMETABLE", printed)
    .filter(cells => not cells.has("moor"))
    .map(cells => copy cells[Int(cells.has("drop off") or cells.has("pick up"))..])
  timetable + [[printed.lines()[0], printed.cut_text("WHO IS WHERE").1 else panic("it's printed")]]
}

test "the mooring changes only where the boat waits" (seed: u32) {
  set_time_limit(120s)

  // Without the mooring, the file lists `boat_at` as a turbine.
  moored = random_day_with_mooring(seed)
  expect apart_from_waits(moored) == apart_from_waits(Day { ..moored, mooring: none })
}
