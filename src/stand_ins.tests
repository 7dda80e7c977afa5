import ./route { Slot }
import ./samples { calm_day, job, technician }

// Ann, who has "wiring", and Bo, who has "gears", do a first job together. Dee is ashore.
fn leaver_for(first_job: Str, next_job: Str, dee: Str) -> PersonId? {
  var full = calm_day([job(5, 60, 2, first_job)])
  full.technicians.push(technician("Dee", dee))
  var made = Route.empty(full)
  made.add(full, 0, Slot { drop_off: 0, pick_up: 0 }, [0, 1])
  who_gives_way(full, made, job(5, 60, 1, next_job), [0, 1], 3)
}

test "nobody gives way if their team would lose a skill that it needs" {
  expect leaver_for("wiring", "ropes", "ropes") == 1
  expect leaver_for("wiring gears", "ropes", "ropes") is none
  expect leaver_for("wiring gears", "ropes", "ropes wiring") == 0
}

test "someone gives way only if that helps the next job" {
  expect leaver_for("", "wiring ropes", "ropes") == 1
  expect leaver_for("", "wiring gears", each("ropes", "gears")) is none
  expect leaver_for("", "wiring gears", "wiring gears") == 0
}
