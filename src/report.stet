// Writes a timetable out for the coordinator.
import json
import unicode
import ./clock
import ./day { Day, JobId, PersonId }
import ./obstacles
import ./plan { Layover, Plan, Stop, is_aboard }
import ./refusal { Cause }
import ./timetable { Timetable }
import ./whereabouts { Place }

pub fn text(timetable: Timetable) -> Text {
  day = timetable.day
  plan = timetable.plan
  [
    summary(day, plan) + missing_hours(day),
    section("TIMETABLE", timetable_rows(day, plan), "The boat stays in the harbour."),
    section("WHO IS WHERE", whereabouts_rows(day, plan), "There are no technicians."),
    section("LEFT FOR ANOTHER DAY", job_rows(day, plan), "Nothing."),
  ].join("\n")
}

// What's said in place of a plan: the cause, and then a line for each team that's out.
pub fn no_safe_plan(day: Day, cause: Cause) -> Text {
  var lines: List<Text> = [
    match cause {
      :return_time =>
        "no safe plan: return time: an occupied turbine is too far from the boat, or from another"
      :too_rough(all_aboard) => {
        soonest = clock.format(all_aboard)
        rough = clock.format(day.sea.first_rough_minute(day.start().time))
        "no safe plan: too rough: everyone could be aboard by {soonest} at the earliest, but the sea is over the limit, or has no forecast, from {rough}"
      }
      :back_by => "no safe plan: back_by: the boat can't be home by {clock.format(day.back_by)}"
      :not_found => "no safe plan was found, though with more than {refusal.most_teams_for_exact} teams out there may be one"
    },
  ]
  for id, job in day.jobs {
    out = day.team_out(id) else continue
    lines.push("  {names(day, out.team)}: on {job.turbine.name} for {job.name}")
  }

  lines.join("\n")
}

fn summary(day: Day, plan: Plan) -> Text {
  to_do = day.jobs_to_do().size
  "Jobs planned: {to_do - plan.jobs_left.size} of {to_do}. Technicians sailing: {plan.passengers.size} of {day.technicians.size}.\n"
}

// A line for each gap in the forecast that has a minute when the boat may be out.
fn missing_hours(day: Day) -> Text {
  var lines = ""
  for (from, to) in day.sea.gaps() {
    if max(from, day.start().time) >= min(to, day.back_by) { continue }
    hours = "{clock.format(from)}-{clock.format(to)}"
    lines.add("No forecast for {hours}, so that counts as too rough.\n")
  }

  lines
}

fn section(title: Str, rows: [List<Text>], if_empty: Str) -> Text {
  if rows.is_empty() {
    "{title}\n{if_empty}\n"
  } else {
    "{title}\n{unicode.format_table(rows, [])}"
  }
}

// A line of the timetable. A column that doesn't apply to it has a dash.
data Row {
  arrive: Text = "-",
  transfer: Text = "-",
  leave: Text = "-",
  place: Text,
  waves: Text = "-",
  aboard: Text,
  action: Text,
  job: Text = "-",
  who: Text,
}

// This alone gives the columns their order.
fn Row.cells(take self) -> List<Text> {
  [@arrive, @transfer, @leave, @place, @waves, @aboard, @action, @job, @who]
}

fn heading_row() -> Row {
  Row {
    arrive: "Arrive",
    transfer: "Transfer",
    leave: "Leave",
    place: "Place",
    waves: "Waves",
    aboard: "Aboard",
    action: "Action",
    job: "Job",
    who: "Who",
  }
}

fn timetable_rows(day: Day, plan: Plan) -> List<List<Text>> {
  if plan.stops.is_empty() and day.so_far is none { return [] }
  var rows: List<List<Text>> = [heading_row().cells(), first_row(day, plan).cells()]
  for at, stop in plan.stops {
    if stop.layover is some(layover) {
      rows.push(layover_row(day, layover, aboard_before(day, plan, at)).cells())
    }

    rows.push(stop_row(day, stop).cells())
  }

  rows.push(landing_row(day, plan).cells())
  rows
}

// Who is aboard on the way to the stop with this index.
fn aboard_before(day: Day, plan: Plan, stop: Size) -> List<PersonId> {
  plan.passengers.filter(person => is_aboard(day, person, plan.stops[..stop]))
}

fn first_row(day: Day, plan: Plan) -> Row {
  aboard = aboard_before(day, plan, 0)
  Row {
    leave: clock.format(plan.leaves),
    place: (day.so_far?.boat_at else day.harbour).name,
    aboard: "{aboard.size}",
    action: if day.so_far is none { "board" } else { "resume" },
    who: names(day, aboard),
  }
}

fn layover_row(day: Day, layover: Layover, aboard: [PersonId]) -> Row {
  mooring = day.mooring else panic("only a day with a mooring has layovers")
  Row {
    arrive: clock.format(layover.arrives),
    leave: clock.format(layover.leaves),
    place: mooring.site.name,
    aboard: "{aboard.size}",
    action: "moor",
    who: names(day, aboard),
  }
}

fn stop_row(day: Day, stop: Stop) -> Row {
  waves = day.sea.highest(stop.starts, stop.ends) else panic("every transfer has a forecast")
  Row {
    arrive: clock.format(stop.arrives),
    transfer: clock.format(stop.starts),
    leave: clock.format(stop.ends),
    place: stop.turbine.name,
    waves: "{waves} m",
    aboard: "{stop.head_count}",
    action: match stop.action {
      :drop_off => "drop off"
      :pick_up => "pick up"
    },
    job: day.jobs[stop.job].name,
    who: names(day, stop.team),
  }
}

fn landing_row(day: Day, plan: Plan) -> Row {
  Row {
    arrive: clock.format(plan.returns),
    place: day.harbour.name,
    aboard: "0",
    action: "land",
    who: names(day, plan.passengers),
  }
}

fn whereabouts_rows(day: Day, plan: Plan) -> List<List<Text>> {
  var rows = List<List<Text>>()
  for person, technician in day.technicians {
    if not plan.passengers.has(person) {
      rows.push([technician.name, "all day", "ashore"])
      continue
    }

    var from = plan.leaves
    for spell in whereabouts.spells(plan, person) {
      // A boat that resumes beside the harbour may be home at once, and its passengers still get a
      // line.
      if spell.until == from and plan.leaves < plan.returns { continue }
      times = "{clock.format(from)}-{clock.format(spell.until)}"
      rows.push([technician.name, times, describe(day, spell.place)])
      from = spell.until
    }
  }

  rows
}

fn describe(day: Day, place: Place) -> Text {
  match place {
    :aboard => "aboard"
    :stepping_off(job) => "crossing to {day.jobs[job].turbine.name}"
    :on_turbine(job) => "on {day.jobs[job].turbine.name} for {day.jobs[job].name}"
    :stepping_aboard(job) => "crossing from {day.jobs[job].turbine.name}"
  }
}

fn job_rows(day: Day, plan: Plan) -> List<List<Text>> {
  plan.jobs_left.map(id => {
    job = day.jobs[id]
    [job.name, job.turbine.name, reason_left(day, plan, id)]
  })
}

fn reason_left(day: Day, plan: Plan, id: JobId) -> Text {
  out = day.team_out(id) else return obstacles.find(day, id).text(day.jobs[id])
  pick_up = plan.stops.first_where(stop => stop.job == id) else panic("every team is fetched")
  "cut short with {out.ready_at - pick_up.starts} min left"
}

fn names(day: Day, people: [PersonId]) -> Text {
  if people.is_empty() { return "-" }
  people.map(person => as_list_item(day.technicians[person].name)).join(", ")
}

// Without quotes, "Lee, Ann" would read as two people.
fn as_list_item(name: Str) -> Text {
  if name.has(',') or name.has('"') { json.quote(name) } else { name }
}
