// These tests run the real main on a simulated machine.
import server/scenarios { CommandResult, run_command, start_command }
import ./samples { calm_day, file_for, job }

const example: Str = embed "../examples/day.json"
const example_plan: Str = embed "../examples/plan.txt"

fn with_tool(scene: fn()) {
  scenarios.run(main, autostart: false, files: [("day.json", example)], scene)
}

test "the example is planned, from a file or from standard input" with scenarios {
  with_tool(() => {
    expect run_command("day.json") == CommandResult { stdout: example_plan }
    expect run_command("-", input: example) == CommandResult { stdout: example_plan }
  })
}

test "lower limits in the file change the plan" with scenarios {
  with_tool(() => {
    // The waves reach 1.4 m at 13:00, which is before the gearbox oil could be done.
    calmer = run_command("- --rounds 50", input: example.replace(`_m": 1.5`, `_m": 1.2`)).stdout
    expect calmer.contains("Gearbox oil     A2  no calm spell is long enough")
    expect not calmer.contains("1.40 m")

    // No two turbines are within two minutes of each other, so only one team is out at a time.
    nearer = example.replace(`"return_minutes": 10`, `"return_minutes": 2`)
    actions = run_command("- --rounds 50", input: nearer).stdout
      .lines()
      .filter_map(line => ["drop off", "pick up"].find_where(action => line.contains(action)))
    expect actions == [0, 1, 0, 1]
  })
}

test "--rounds sets how long to search" with scenarios {
  // The first plan has the job that needs everyone, and only a search finds the other two.
  crowded = file_for(calm_day([job(10, 150, 3), job(11, 500, 2), job(12, 510)]))
  with_tool(() => {
    expect run_command("- --rounds 0", input: crowded).stdout.starts_with("Jobs planned: 1 of 3.")
    expect run_command("-", input: crowded).stdout.starts_with("Jobs planned: 2 of 3.")
    expect run_command("--help").stdout.contains("(3000 by default)")
  })
}

test "a bad file or command line exits with 2, and prints no plan" with scenarios {
  with_tool(() => {
    expect run_command("x")
      == CommandResult { exit_code: 2, stderr: "crewboat: \"x\": no such file or folder\n" }
    expect run_command("-", input: example.replace(`"name": "F9"`, `"name": "F8"`))
      == CommandResult {
        exit_code: 2,
        stderr: "crewboat: jobs[4].turbine: \"F9\" isn't one of the turbines\n",
      }

    expect run_command("").exit_code == 2
  })
}

test "a plan that can't be written exits with 3" with scenarios {
  with_tool(() => {
    process = start_command("day.json")
    process.close_output()
    expect process.wait_for_exit(1m) == 3
  })
}
