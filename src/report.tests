import ./planner
import ./samples { calm_day, job, resumed, technician, with_mooring }

fn report_for(day: Day) -> Text { text(planner.plan_day(day, 0)) }

test "a day with nothing to do" {
  expect report_for(Day { ..calm_day([]), technicians: [] }) == """
    Jobs planned: 0 of 0. Technicians sailing: 0 of 0.

    TIMETABLE
    The boat stays in the harbour.

    WHO IS WHERE
    There are no technicians.

    LEFT FOR ANOTHER DAY
    Nothing.

    """
}

test "a moment aboard between two jobs at one turbine isn't listed" {
  expect report_for(calm_day([job(5, 60, skills: "gears"), job(5, 60, skills: "gears")]))
    .contains("""
      WHO IS WHERE
      Ann  all day      ashore
      Bo   07:00-07:05  aboard
      Bo   07:05-07:15  crossing to T5
      Bo   07:15-08:15  on T5 for Work
      Bo   08:15-08:25  crossing from T5
      Bo   08:25-08:35  crossing to T5
      Bo   08:35-09:35  on T5 for Work
      Bo   09:35-09:45  crossing from T5
      Bo   09:45-09:50  aboard
      Cai  all day      ashore
      """)
}

test "a name with a comma isn't taken for two people" {
  var pair = calm_day([job(5, 60, 2, "wiring gears")])
  pair.technicians[0].name = "Lee, Ann"
  expect report_for(pair).contains("drop off  Work  \"Lee, Ann\", Bo\n")
}

test "no two lists of people are printed alike" {
  var crew = calm_day([])
  crew.technicians = [technician("A")]
  for start in ["A", `"A`, `\"A`, "A,", "A, A", `"A, A`, "A; A"] {
    for end in ["", `"`, `\`, `""`] { crew.technicians.push_unique(technician(start + end)) }
  }

  var printed = Set<Text>()
  for first in 0..crew.technicians.size {
    expect printed.add(names(crew, [first]))
    for second in 0..crew.technicians.size {
      expect printed.add(names(crew, [first, second]))
      for third in 0..crew.technicians.size {
        expect printed.add(names(crew, [first, second, third]))
      }
    }
  }
}

test "no safe plan gives its cause, and says who is out and where" {
  var rough = calm_day([job(30, 60), job(35, 60)])
  rough.sea.forecast[12] = 2
  at_sea = resumed(rough, "11:50", 30, [], [(1, [0, 2], "13:00"), (0, [1], "13:00")])
  teams = "\n  Bo: on T30 for Work\n  Ann, Cai: on T35 for Work"
  expect no_safe_plan(at_sea, :return_time)
    == "no safe plan: return time: an occupied turbine is too far from the boat, or from another"
      + teams
  expect no_safe_plan(at_sea, :too_rough(24 * 60 + 6))
    == "no safe plan: too rough: everyone could be aboard by 24:06 at the earliest, but the sea is over the limit, or has no forecast, from 12:00"
      + teams
  expect no_safe_plan(at_sea, :back_by)
    == "no safe plan: back_by: the boat can't be home by 18:00" + teams
  expect no_safe_plan(at_sea, :not_found)
    == "no safe plan was found, though with more than 12 teams out there may be one" + teams
}

test "a report from sea starts at now, and leaves out what's done" {
  var rough = calm_day([job(30, 60), job(35, 60), job(30, 60, skills: "gears")])
  rough.sea.forecast[12] = 2
  expect report_for(resumed(rough, "11:00", 32, [2], [(1, [0], "13:00")], done: [0])) == """
    Jobs planned: 0 of 2. Technicians sailing: 2 of 3.

    TIMETABLE
    Arrive  Transfer  Leave  Place    Waves   Aboard  Action   Job   Who
    -       -         11:00  T32      -       1       resume   -     Cai
    11:03   11:50     12:00  T35      1.00 m  2       pick up  Work  Ann
    12:35   -         -      Harbour  -       0       land     -     Ann, Cai

    WHO IS WHERE
    Ann  11:00-11:50  on T35 for Work
    Ann  11:50-12:00  crossing from T35
    Ann  12:00-12:35  aboard
    Bo   all day      ashore
    Cai  11:00-12:35  aboard

    LEFT FOR ANOTHER DAY
    Work  T35  cut short with 70 min left
    Work  T30  it needs someone who is ashore

    """
}

test "a boat at sea comes home, even with nothing to do and nobody aboard" {
  expect report_for(resumed(calm_day([]), "11:00", 30, [], [])).contains("""
    -       -         11:00  T30      -      0       resume  -    -
    11:30   -         -      Harbour  -      0       land    -    -
    """)
}

test "a passenger is listed even if the way home takes no time" {
  expect report_for(resumed(calm_day([]), "11:00", 0, [1], [])).contains("Bo   11:00-11:00  aboard")
}

test "a stay at the mooring has its own line, which names those aboard" {
  at_sea = resumed(calm_day([job(35, 60)]), "11:00", 32, [0, 2], [(0, [1], "13:00")])
  expect report_for(with_mooring(at_sea, 30)).contains("""
    -       -         11:00  T32      -       2       resume   -     Ann, Cai
    11:02   -         12:55  Buoy     -       2       moor     -     Ann, Cai
    13:00   13:00     13:10  T35      1.00 m  3       pick up  Work  Bo
    """)
}
