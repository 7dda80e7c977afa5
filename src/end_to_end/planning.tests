// Planning a day from the harbour.
import server/scenarios
import ../day { Day }
import ./farm { example_day, run_day, with_tool }

test "lower limits in the file change the plan" with scenarios {
  var stricter = example_day()
  stricter.sea.limit = 1.2
  with_tool(() => {
    // The waves reach 1.4 m at 13:00, which is before the gearbox oil could be done.
    calmer = run_day(stricter, "--rounds 50").stdout
    expect calmer.contains("Gearbox oil     A2  no calm spell is long enough")
    expect not calmer.contains("1.40 m")

    // No two turbines are within two minutes of each other, so only one team is out at a time.
    actions = run_day(Day { ..example_day(), return_minutes: 2 }, "--rounds 50").stdout
      .lines()
      .filter_map(line => ["drop off", "pick up"].find_where(action => line.contains(action)))
    expect actions == [0, 1, 0, 1]
  })
}
