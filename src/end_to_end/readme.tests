// The examples in README.md run as they're shown.
import server/scenarios { run_command }
import ./farm { with_tool }

const readme: Str = embed "../../README.md"
const examples = embed "../../examples/"

test "each command in README.md prints the lines that follow it" with scenarios {
  commands = readme.split_text("    ./crewboat examples/").list()[1..]
  expect commands.size == 3
  with_tool(() => {
    for command in commands {
      name = command.cut('\n').0
      (_, file) = examples.first_where(((one, _)) => one == name) else panic("it's an example")
      shown = command.split_text("```\n").get(1) else panic("its output is shown")
      expect run_command("-", input: file).stdout.starts_with(shown)
    }
  })
}
