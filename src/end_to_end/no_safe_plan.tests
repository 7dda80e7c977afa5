// What's said in place of a plan, when the teams that are out can't be brought home safely.
import server/scenarios { CommandResult }
import ../day { Job, JobId, PersonId }
import ../samples { resumed_at, technician }
import ./farm {
  a1, ann, blade_repair, bo, cai, converter_fault, dee, eli, f9, farm_day, fay, gearbox_oil, job_at,
  rising_sea, run_day, waves_from, with_tool,
}

test "if not all can be fetched in time, the error says when they could be" with scenarios {
  day = resumed_at(
    farm_day(waves_from("10:00", [1.4, 1.9, 2.2, 1.2, 1.0]), [
      converter_fault,
      gearbox_oil,
      blade_repair,
    ]),
    now: "10:30",
    boat_at: a1,
    aboard: [],
    out: [(0, [ann, bo], "12:48"), (1, [cai, eli], "12:53"), (2, [dee, fay], "12:36")],
  )
  stderr = """
    crewboat: no safe plan: too rough: everyone could be aboard by 11:06 at the earliest, but the sea is over the limit, or has no forecast, from 11:00
      Ann, Bo: on A1 for Converter fault
      Cai, Eli: on A2 for Gearbox oil
      Dee, Fay: on B1 for Blade repair

    """
  with_tool(() => {
    expect run_day(day) == CommandResult { exit_code: 1, stderr }
  })
}

test "a boat that's too far from a team has no safe plan" with scenarios {
  day = resumed_at(
    farm_day(waves_from("10:00", [1.0, 1.1, 1.2, 1.4]), [gearbox_oil]),
    now: "10:30",
    boat_at: f9,
    aboard: [ann, bo],
    out: [(0, [cai, eli], "12:53")],
  )
  stderr = """
    crewboat: no safe plan: return time: an occupied turbine is too far from the boat, or from another
      Cai, Eli: on A2 for Gearbox oil

    """
  with_tool(() => {
    expect run_day(day) == CommandResult { exit_code: 1, stderr }
  })
}

test "a boat that would be home a minute late has no safe plan" with scenarios {
  day = resumed_at(
    farm_day(waves_from("07:00", [some(1); 12]), [converter_fault], technicians: 2),
    now: "17:10",
    boat_at: a1,
    aboard: [],
    out: [(0, [ann, bo], "17:00")],
  )
  stderr = """
    crewboat: no safe plan: back_by: the boat can't be home by 18:00
      Ann, Bo: on A1 for Converter fault

    """
  with_tool(() => {
    expect run_day(day) == CommandResult { exit_code: 1, stderr }
  })
}

test "with 13 teams out, the error names them all but gives no cause" with scenarios {
  var crowded = farm_day(rising_sea, List.filled_by(13, id => Job {
    ..job_at("Check {id}", a1, 60),
    people: 1,
  }))

  crowded.technicians = List.filled_by(13, id => technician("P{id}"))
  crowded.boat.seats = 13
  out = List.filled_by(13, id => (JobId(id), List.filled(1, PersonId(id)), "13:00"))
  day = resumed_at(crowded, now: "13:00", boat_at: a1, aboard: [], out: out)
  stderr = "crewboat: no safe plan was found, though with more than 12 teams out there may be one\n"
    + List.filled_by(13, id => "  P{id}: on A1 for Check {id}\n").join("")
  with_tool(() => {
    expect run_day(day) == CommandResult { exit_code: 1, stderr }
  })
}
