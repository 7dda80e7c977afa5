// These tests run the real main on a simulated machine, and cover the command line and mistakes in
// the file. Those in src/end_to_end/ cover the plans, with a file for each subject.
import server/scenarios { CommandResult, run_command, start_command }
import ./day { Day, Mooring, Site }
import ./end_to_end/farm {
  buoy, converter_fault, example, farm_day, farm_file, gearbox_oil, rising_sea, run_day,
  scour_survey, with_buoy, with_tool, yaw_sensor,
}
import ./samples { calm_day, job, technician }

const example_plan: Str = embed "../examples/plan.txt"
const replan: Str = embed "../examples/replan.json"

test "the example is planned, from a file or from standard input" with scenarios {
  with_tool(() => {
    expect run_command("day.json") == CommandResult { stdout: example_plan }
    expect run_command("-", input: example) == CommandResult { stdout: example_plan }
  })
}

test "--rounds sets how long to search" with scenarios {
  // The first plan has the job that needs everyone, and only a search finds the other two. With
  // nine technicians, the day isn't small enough to try every plan.
  var larger = calm_day([job(10, 150, 3), job(11, 500, 2), job(12, 510)])
  larger.technicians = List.filled_by(9, id => technician("P{id}"))
  with_tool(() => {
    expect run_day(larger, "--rounds 0").stdout.starts_with("Jobs planned: 1 of 3.")
    expect run_day(larger).stdout.starts_with("Jobs planned: 2 of 3.")
    expect run_command("--help").stdout.contains("(3000 by default)")
  })
}

test "a plan that can't be written exits with 3" with scenarios {
  with_tool(() => {
    process = start_command("day.json")
    process.close_output()
    expect process.wait_for_exit(1m) == 3
  })
}

test "a bad file or command line exits with 2, and prints no plan" with scenarios {
  with_tool(() => {
    expect run_command("x")
      == CommandResult { exit_code: 2, stderr: "crewboat: \"x\": no such file or folder\n" }
    expect run_command("-", input: example.replace(`"name": "F9"`, `"name": "F8"`))
      == CommandResult {
        exit_code: 2,
        stderr: "crewboat: jobs[4].turbine: \"F9\" isn't one of the turbines\n",
      }

    expect run_command("").exit_code == 2
  })
}

test "a job that's listed twice is a mistake, however it's spelled" with scenarios {
  file = farm_file(farm_day(rising_sea, [converter_fault, gearbox_oil, scour_survey]))
    .replace(`"Scour survey"`, `"gearbox  OIL"`)
    .replace(`"turbine": "A2"`, `"turbine": "a2"`)
  with_tool(() => {
    expect run_command("-", input: file) == CommandResult {
      exit_code: 2,
      stderr: "crewboat: jobs[2]: \"gearbox  OIL at a2\" is listed twice\n",
    }
  })
}

test "someone who is both aboard and out is a mistake" with scenarios {
  with_tool(() => {
    expect run_command("-", input: replan.replace(`["Dee", "Fay"]`, `["Dee", "Eli"]`))
      == CommandResult {
        exit_code: 2,
        stderr: "crewboat: so_far.out[1].team[1]: \"Eli\" is listed twice\n",
      }
  })
}

test "a mooring with a turbine's name, or with no least stay, is a mistake" with scenarios {
  day = farm_day(rising_sea, [yaw_sensor], technicians: 2)
  named_b1 = Mooring { site: Site { ..buoy, name: "B1" }, min_stay_minutes: 30 }
  no_stay = farm_file(with_buoy(day, 30)).replace(`stay_minutes": 30`, `stay_minutes": 0`)
  with_tool(() => {
    expect run_day(Day { ..day, mooring: named_b1 }) == CommandResult {
      exit_code: 2,
      stderr: "crewboat: mooring.name: \"B1\" is a turbine's name\n",
    }

    expect run_command("-", input: no_stay) == CommandResult {
      exit_code: 2,
      stderr: "crewboat: mooring.min_stay_minutes: must be at least 1\n",
    }
  })
}

test "a name with a line break is refused, and the error gives its code" with scenarios {
  with_tool(() => {
    expect run_command("-", input: example.replace(`"Bo"`, `"Bo\nLee"`)) == CommandResult {
      exit_code: 2,
      stderr: "crewboat: technicians[1].name: must be one line of text, but has the character U+000A\n",
    }
  })
}

test "names that were pasted with direction marks and tabs are read" with scenarios {
  pasted = replan
    .replace(`"name": "A2"`, `"name": "\u2066A2\u2069"`)
    .replace(`["electrical", "high`, `["electrical\u200f", "high`)
    .replace(`"name": "Dee"`, `"name": "Dee\u200e"`)
    .replace(`"name": "Gearbox oil"`, `"name": "Gearbox\toil"`)
    .replace(`["Dee", "Fay"]`, `["Dee", "Fay\t"]`)
    .replace(`["Ann", "Bo"]`, `["\u202aAnn\u202c", "Bo"]`)
  with_tool(() => {
    stdout = run_command("-", input: replan).stdout
    expect stdout.contains("Gearbox oil     A2  cut short with 70 min left\n")
    expect run_command("-", input: pasted) == CommandResult { stdout }
  })
}
