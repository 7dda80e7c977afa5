// These tests run the real main on a simulated machine.
import server/scenarios { CommandResult, run_command, start_command }

const example: Str = embed "../examples/day.json"
const example_plan: Str = embed "../examples/plan.txt"

fn with_tool(scene: fn()) {
  scenarios.run(main, autostart: false, files: [("day.json", example)], scene)
}

test "the example is planned, from a file or from standard input" with scenarios {
  with_tool(() => {
    expect run_command("day.json") == CommandResult { stdout: example_plan }
    expect run_command("-", input: example) == CommandResult { stdout: example_plan }
  })
}

test "a bad file or command line exits with 2, and prints no plan" with scenarios {
  with_tool(() => {
    expect run_command("x")
      == CommandResult { exit_code: 2, stderr: "crewboat: \"x\": no such file or folder\n" }
    expect run_command("-", input: example.replace(`"name": "F9"`, `"name": "F8"`))
      == CommandResult {
        exit_code: 2,
        stderr: "crewboat: jobs[4].turbine: \"F9\" isn't one of the turbines\n",
      }

    expect run_command("").exit_code == 2
  })
}

test "a plan that can't be written exits with 3" with scenarios {
  with_tool(() => {
    process = start_command("day.json")
    process.close_output()
    expect process.wait_for_exit(1m) == 3
  })
}
