import ./samples { calm_day, file_for, random_day, random_day_at_sea, with_random_mooring }

const example: Str = embed "../examples/day.json"

test "the example is read" {
  read = parse(example)
  expect read.boat == Boat { speed: 20, seats: 6, transfer_minutes: 10 }
  expect (read.leave_after, read.back_by, read.return_minutes) == (6 * 60 + 30, 18 * 60, 10)
  expect read.sea.limit == 1.5 and read.sea.forecast[6] is none and read.sea.forecast[7] == 0.8
  expect read.technicians[2] == Technician { name: "Cai", skills: ["mechanical", "hydraulics"] }
  expect read.jobs.map(job => job.priority) == [5, 1, 1, 1, 1, 1, 1]
  expect read.jobs[1] == Job {
    name: "Gearbox oil",
    turbine: Site { name: "A2", position: Position { east: 25_200, north: 6400 } },
    minutes: 330,
    people: 2,
    skills: ["hydraulics"],
    priority: 1,
  }
}

test "a likely day is read just as it was written" (seed: u32) {
  written = random_day(seed, 6, 4)
  expect parse(file_for(written)) == written
}

test "a day with any numbers at all is read just as it was written" (numbers: Day) {
  // Generated names are seldom valid or distinct, so these take their place.
  var written = copy numbers
  written.harbour.name = "Harbour"
  if edit written.mooring is some(mooring) { mooring.site.name = "Buoy" }
  for id, edit technician in written.technicians {
    technician = Technician { name: "P{id}", skills: ["s{id}", "first aid"] }
  }

  for id, edit job in written.jobs {
    job.name = "Service"
    job.turbine.name = "T{id}"
    job.skills = ["s{id}"]
  }

  // People are read into the order of the day's list.
  if written.so_far is some(given) {
    var so_far = copy given
    so_far.boat_at.name = "Here"
    so_far.aboard.sort()
    for _, edit out in so_far.out { out.team = out.team.sorted() }
    written.so_far = so_far
  }

  expect parse(file_for(written)) == written
}

test "case and outer spaces don't matter in a skill or a job's turbine" {
  changed = example
    .replace(`["hydraulics"]`, `[" Hydraulics"]`)
    .replace(`"turbine": "A2"`, `"turbine": "a2 "`)
  expect parse(changed) == parse(example)
}

// The day that's read, or else what's wrong with the file.
data Outcome { day: Day? = none, complaint: Text = "nothing" }

fn outcome(file: Str) -> Outcome {
  read = parse(file) catch e { return Outcome { complaint: "{e}" } }
  Outcome { day: read }
}

fn complaint(file: Str) -> Text { outcome(file).complaint }

test "times have to be of one day, and forecasts on the hour" {
  expect complaint(example.replace("06:30", "6.30"))
    == `leave_after: "6.30" isn't a time such as 07:30`
  expect complaint(example.replace("18:00", "06:30"))
    == "back_by: must be later than leave_after, on the same day"
  expect complaint(example.replace("09:00", "09:30"))
    == "waves_m: 09:30 isn't a whole hour from 00:00 to 23:00"
  expect complaint(example.replace("09:00", "24:00"))
    == "waves_m: 24:00 isn't a whole hour from 00:00 to 23:00"
  expect complaint(example.replace("09:00", "08:00")) == "waves_m.08:00: appears twice"
}

test "a name stands for one thing" {
  expect complaint(example.replace(`"Gus"`, `"ann"`)) == `technicians[6]: "ann" is listed twice`
  expect complaint(example.replace(`"name": "F9"`, `"name": "A1"`))
    == `turbines[4]: "A1" is listed twice`
  expect complaint(example.replace(`"name": "F9"`, `"name": "F8"`))
    == `jobs[4].turbine: "F9" isn't one of the turbines`
  expect complaint(example.replace("Scour survey", "Gearbox oil"))
    == `jobs[6]: "Gearbox oil at A2" is listed twice`
  expect complaint(example.replace("Scour survey", "gearbox OIL "))
    == `jobs[6]: "gearbox OIL at A2" is listed twice`
  expect complaint(example.replace("Bolt check", "Gearbox oil")) == "nothing"
  expect complaint(example.replace(`"diving"`, `"diving", "diving"`))
    == `jobs[6].skills[1]: "diving" is listed twice`
  expect complaint(example.replace("Gus", each(" ", `\t`, `\u200e`)))
    == "technicians[6].name: must be one line of text that isn't blank"
}

test "a number has to be in range, and is never rounded" {
  expect complaint(example.replace(`"speed_knots": 20`, `"speed_knots": 0`))
    == "boat.speed_knots: must be more than 0 and at most 1000"
  expect complaint(example.replace(`"people": 3`, `"people": 0`))
    == "jobs[5].people: must be 1 to 1000000"
  expect complaint(example.replace("2.1", "-2.1")) == "waves_m.16:00: must be at least 0"
  expect complaint(example.replace(`_m": 1.5`, `_m": 1.495`))
    == "wave_limit_m: must have at most 2 digits after the point"
  expect complaint(example.replace(`"speed_knots": 20`, `"speed_knots": 19.95`))
    == "boat.speed_knots: must have at most 1 digits after the point"
  expect complaint(example.replace("2.1", "1.504"))
    == "waves_m.16:00: must have at most 2 digits after the point"
}

test "no field has a default but a job's priority" {
  field = each(
    `"harbour": {"name": "Harbour", "east_m": 0, "north_m": 0},`,
    `"speed_knots": 20,`,
    `"seats": 6,`,
    `, "transfer_minutes": 10`,
    `"leave_after": "06:30",`,
    `"back_by": "18:00",`,
    `"return_minutes": 10,`,
    `"wave_limit_m": 1.5,`,
    `"east_m": 24000,`,
    `, "north_m": 6000`,
    `"minutes": 150,`,
    `"people": 3,`,
    `, "skills": ["diving"]`,
    `, "skills": ["rope access"]`,
  )
  expect complaint(example.replace(field, "")).ends_with(": is needed")
}

test "a misspelled field or broken JSON is refused" {
  expect complaint(example.replace("priority", "priorty"))
    == "jobs[0].priorty: line 29: priorty isn't allowed here. Did you mean priority?"
  expect complaint(example.replace("2.1", "2.1,"))
    == "the day: must be JSON, but has a syntax error at line 11, column 3"
}

test "two jobs are different if their names and turbines only run together alike" {
  changed = example
    .replace(`"B3"`, `"B"`)
    .replace(`"F9"`, `"A at B"`)
    .replace("Yaw sensor", "Check at A")
    .replace("Bolt check", "Check")
  expect parse(changed).jobs.size == 7
}

test "two jobs are refused just if they share both a name and a turbine" {
  // The names are made of whatever might be used to join two into one key.
  joint = each("", " ", " at ", ", ", "/", ":")
  names: List<Text> = ["A", "A{joint}A", "A{joint}A{joint}A"]
  var written = calm_day([samples.job(1, 60), samples.job(1, 60)])
  for edit job in written.jobs {
    job.name = names[each(0..3)]
    job.turbine.name = names[each(0..3)]
  }

  if written.jobs[0] == written.jobs[1] {
    expect parse(file_for(written)) fails Mistake { field: "jobs[1]", .. }
  } else {
    expect parse(file_for(written)) == written
  }
}

test "a character that can't be seen doesn't make a new name" {
  expect complaint(example.replace("Gus", `Ann\u200b`))
    == "technicians[6]: \"Ann\u{200b}\" is listed twice"
  expect complaint(example.replace("Gus", `\u200b`))
    == "technicians[6].name: must be one line of text that isn't blank"
  expect parse(example.replace(`["high voltage"]`, `["high\u00a0voltage"]`)) == parse(example)
}

// A line break or another control character, apart from the tab.
fn is_control(c: Char) -> Bool {
  c is '\u{0}'..='\u{8}' | '\u{a}'..='\u{1f}' | '\u{7f}'..='\u{9f}' | '\u{2028}' | '\u{2029}'
}

test "every kind of space is a space, and what's invisible is nothing" {
  for code in u32(0)..0x11_0000 {
    c = Char.of(code) else continue
    if not (c.is_space() or unicode.is_default_ignorable(c)) { continue }
    if is_control(c) { continue }
    looks_like = if c.is_space() { " " } else { "" }
    expect complaint(example.replace(`"Gus"`, json.quote("{c} {c}"))).ends_with("isn't blank")

    twins = example
      .replace(`"Ann"`, json.quote("Jo{looks_like}Ann"))
      .replace(`"Gus"`, json.quote("{c}Jo{c}{c}Ann{c}"))
    expect parse(twins) fails Mistake { field: "technicians[6]", .. }
    expect complaint(example.replace(`"Scour survey"`, json.quote("Gearbox {c}oil")))
      .ends_with("is listed twice")
    pasted = example
      .replace(`["high voltage"]`, "[{json.quote("high {c}voltage")}]")
      .replace(`"turbine": "A2"`, "\"turbine\": {json.quote("{c}A2")}")
    expect parse(pasted) == parse(example)
  }
}

test "a day at sea is read just as it was written" (seed: u32) {
  written = random_day_at_sea(seed, seed % 5, 3)
  expect parse(file_for(written)) == written
}

const replan: Str = embed "../examples/replan.json"

// The example of a replan, with `from` replaced by `to` only in its `so_far`.
fn changed_so_far(from: Str, to: Str) -> Text {
  (before, some(so_far)) = replan.cut_text(`"so_far"`) else panic("it has one")
  before + `"so_far"` + so_far.replace(from, to)
}

test "so_far names only people, turbines and jobs that the day has" {
  expect complaint(changed_so_far("Fay", "Flo"))
    == `so_far.aboard[1]: "Flo" isn't one of the technicians`
  expect complaint(changed_so_far("Eli", "Ed"))
    == `so_far.out[1].team[1]: "Ed" isn't one of the technicians`
  expect complaint(changed_so_far(`at": "B3"`, `at": "Harbour"`))
    == `so_far.boat_at: "Harbour" isn't one of the turbines`
  expect complaint(changed_so_far("A2", "A9"))
    == `so_far.out[1].turbine: "A9" isn't one of the turbines`
  expect complaint(changed_so_far("A2", "B1"))
    == `so_far.out[1]: "Gearbox oil at B1" isn't one of the jobs`
  expect complaint(changed_so_far("Yaw", "Pitch"))
    == `so_far.done[0]: "Pitch sensor at B3" isn't one of the jobs`
  expect complaint(changed_so_far(each("Gearbox oil", "Fay", "A2"), each("", " ")))
    .ends_with("isn't blank")
}

test "its names are compared like any others" {
  changed = replan
    .replace(`["Dee", "Fay"]`, `["FAY", " dee"]`)
    .replace(`"job": "Gearbox oil", "turbine": "A2"`, `"job": "gearbox  oil", "turbine": "a2"`)
    .replace(`"boat_at": "B3"`, `"boat_at": "b\u200b3"`)
  expect changed != replan and parse(changed) == parse(replan)
}

test "it names nobody and no job twice" {
  expect complaint(changed_so_far("Fay", "dee")) == `so_far.aboard[1]: "dee" is listed twice`
  for twin in ["Dee", "Ann", "Cai"] {
    expect complaint(changed_so_far("Eli", twin))
      == "so_far.out[1].team[1]: \"{twin}\" is listed twice"
  }

  gearbox = `"Gearbox oil", "turbine": "A2"`
  expect complaint(changed_so_far(`"Converter fault", "turbine": "A1"`, gearbox))
    == `so_far.out[1]: "Gearbox oil at A2" is listed twice`
  expect complaint(changed_so_far(`"Yaw sensor", "turbine": "B3"`, gearbox))
    == `so_far.done[0]: "Gearbox oil at A2" is listed twice`
  expect complaint(changed_so_far(`"done": [`, `"done": [{"job": "Yaw sensor", "turbine": "B3"}, `))
    == `so_far.done[1]: "Yaw sensor at B3" is listed twice`
}

test "no team is empty, and everyone has a seat" {
  expect complaint(changed_so_far(`"Cai", "Eli"`, ""))
    == `so_far.out[1].team: "Gearbox oil" has an empty team`
  expect complaint(changed_so_far(`"Eli"`, `"Eli", "Gus"`))
    == "so_far: has 7 passengers, which is more than the boat's seats (6)"
}

test "its fields are all required, and its times are HH:MM" {
  field = each(
    `"now": "10:30",`,
    `"boat_at": "B3",`,
    `"aboard": ["Dee", "Fay"],`,
    `, "team": ["Cai", "Eli"]`,
    `, "ready_at": "14:00"`,
    `, "turbine": "B3"`,
    ",\n    " + `"done": [{"job": "Yaw sensor", "turbine": "B3"}]`,
  )
  expect complaint(changed_so_far(field, "")).ends_with(": is needed")
  expect complaint(changed_so_far("10:30", "10.30"))
    == `so_far.now: "10.30" isn't a time such as 07:30`
  expect complaint(changed_so_far("14:00", "2pm"))
    == `so_far.out[1].ready_at: "2pm" isn't a time such as 07:30`
}

test "a day with a mooring is read just as it was written" (seed: u32) {
  written = with_random_mooring(random_day_at_sea(seed, seed % 5, 3), seed)
  expect parse(file_for(written)) == written
}

const buoy = `{"name": "Buoy", "east_m": 25000, "north_m": 7000, "min_stay_minutes": 30}`

fn moored_replan() -> Text {
  replan.replace(`"so_far"`, "\"mooring\": {buoy}, \"so_far\"")
}

test "boat_at may name the mooring, if there is one" {
  read = parse(moored_replan().replace(`at": "B3"`, `at": " buoy"`))
  site = Site { name: "Buoy", position: Position { east: 25_000, north: 7000 } }
  expect read.mooring == Mooring { site, min_stay_minutes: 30 } and read.so_far?.boat_at == site
  expect complaint(changed_so_far(`at": "B3"`, `at": "Buoy"`))
    == `so_far.boat_at: "Buoy" isn't one of the turbines`
}

test "a mooring of null is the same as none" {
  expect parse(moored_replan().replace(buoy, "null")) == parse(replan)
}

test "the mooring isn't a turbine" {
  expect complaint(moored_replan().replace("Buoy", "b1 "))
    == `mooring.name: "b1 " is a turbine's name`
  expect complaint(moored_replan().replace("Buoy", "Harbour")) == "nothing"
  expect complaint(moored_replan().replace(`"turbine": "F9"`, `"turbine": "BUOY"`))
    == `jobs[4].turbine: "BUOY" is the mooring, where no job can be`
  expect complaint(moored_replan().replace(`"A2", "team"`, `"Buoy", "team"`))
    == `so_far.out[1].turbine: "Buoy" isn't one of the turbines`
}

test "the least stay is a whole number of at least 1" {
  expect complaint(moored_replan().replace(": 30}", ": {each("0", "-1", "1.5", `"30"`, "null")}}"))
    .starts_with("mooring.min_stay_minutes: ")
  expect complaint(moored_replan().replace(": 30}", ": {each(1, 1441, Int.max_value())}}"))
    == "nothing"
}

test "the mooring's fields are all required" {
  field =
    each(`"name": "Buoy",`, `"east_m": 25000,`, `"north_m": 7000,`, `, "min_stay_minutes": 30`)
  expect complaint(moored_replan().replace(field, "")).ends_with(": is needed")
}

// Writes the file once for each name or skill in it, with `change` made to just that one.
fn with_each_name_changed(file: Str, change: fn(Str) -> Text) -> List<Text> {
  pieces = file.split('"').map(piece => copy piece)
  var files = List<Text>()
  for at in 1..pieces.size by 2 {
    if pieces[at + 1].starts_with(":") or clock.parse(pieces[at]) is not none { continue }
    quoted = json.quote(change(pieces[at]))
    files.push(pieces[..at].join(`"`) + quoted + pieces[at + 1..].join(`"`))
  }

  files
}

// One of these is right, and each of the others has a mistake that's told by a name.
fn files_with_names() -> List<Text> {
  [
    ("", ""),
    ("Gus", "Ann"),
    ("Scour survey", "Gearbox oil"),
    (`"name": "F9"`, `"name": "F8"`),
    ("Buoy", "B1"),
    (`["Dee", "Fay"]`, `["Flo"]`),
    (`"job": "Yaw sensor"`, `"job": "Pitch sensor"`),
  ].map(((from, to)) => if from.is_empty() {
    moored_replan()
  } else {
    moored_replan().replace(from, to)
  })
}

test "a direction mark in any name or skill changes neither the day nor an error" {
  set_time_limit(120s)
  file = files_with_names()[each(0..files_with_names().size)]
  ranges = unicode.property_ranges("Bidi_Control") else panic("Unicode has that property")
  for range in ranges.chunks(2) {
    for code in range[0]..=range[1] {
      mark = Char.of(u32(code)) else panic("it's a character")
      marked = with_each_name_changed(file, name => "{mark}{name[..1]}{mark}{name[1..]}{mark}")
      expect not marked.is_empty() and marked.all(one => outcome(one) == outcome(file))
    }
  }
}

test "a tab in any name or skill is read and quoted as a space" {
  file = files_with_names()[each(0..files_with_names().size)]
  expect with_each_name_changed(file, name => "\t{name.replace(" ", "\t")}\t").map(outcome)
    == with_each_name_changed(file, name => " {name} ").map(outcome)
}

test "any other control character is refused in any name or skill, by its code" {
  set_time_limit(120s)
  for code in u32(0)..0x3000 {
    c = Char.of(code) else continue
    if not is_control(c) { continue }
    ending = ": must be one line of text, but has the character U+{Int(code).hex(4).upper_ascii()}"
    expect complaint(example.replace(`"Gus"`, json.quote("{c}"))) == "technicians[6].name{ending}"
    for file in with_each_name_changed(moored_replan(), name => "\u{200e}{name}{c}\u{1}") {
      expect complaint(file).ends_with(ending)
    }
  }
}

test "the code is found past quotes in the name, and in a file with a byte-order mark" {
  file = each("", "\u{feff}") + example.replace("Gus", `\"G\\\"\r\\`)
  expect complaint(file).ends_with("U+000D")
}
