import ./planner
import ./samples { calm_day, job, technician }

fn report_for(day: Day) -> Text { text(planner.plan_day(day, 0)) }

test "a day with nothing to do" {
  expect report_for(Day { ..calm_day([]), technicians: [] }) == """
    Jobs planned: 0 of 0. Technicians sailing: 0 of 0.

    TIMETABLE
    The boat stays in the harbour.

    WHO IS WHERE
    There are no technicians.

    LEFT FOR ANOTHER DAY
    Nothing.

    """
}

test "a moment aboard between two jobs at one turbine isn't listed" {
  expect report_for(calm_day([job(5, 60, skills: "gears"), job(5, 60, skills: "gears")]))
    .contains("""
      WHO IS WHERE
      Ann  all day      ashore
      Bo   07:00-07:05  aboard
      Bo   07:05-07:15  crossing to T5
      Bo   07:15-08:15  on T5 for Work
      Bo   08:15-08:25  crossing from T5
      Bo   08:25-08:35  crossing to T5
      Bo   08:35-09:35  on T5 for Work
      Bo   09:35-09:45  crossing from T5
      Bo   09:45-09:50  aboard
      Cai  all day      ashore
      """)
}

test "a name with a comma isn't taken for two people" {
  var pair = calm_day([job(5, 60, 2, "wiring gears")])
  pair.technicians[0].name = "Lee, Ann"
  expect report_for(pair).contains("drop off  Work  \"Lee, Ann\", Bo\n")
}

test "no two lists of people are printed alike" {
  var crew = calm_day([])
  crew.technicians = [technician("A")]
  for start in ["A", `"A`, `\"A`, "A,", "A, A", `"A, A`, "A; A"] {
    for end in ["", `"`, `\`, `""`] { crew.technicians.push_unique(technician(start + end)) }
  }

  var printed = Set<Text>()
  for first in 0..crew.technicians.size {
    expect printed.add(names(crew, [first]))
    for second in 0..crew.technicians.size {
      expect printed.add(names(crew, [first, second]))
      for third in 0..crew.technicians.size {
        expect printed.add(names(crew, [first, second, third]))
      }
    }
  }
}
