# Reviews

## 2027-01-08, second review, at ff277db (the same code)
This looked where the review below didn't. One new bug, which loses work and isn't unsafe. The bug below
is still there. I saw no panic.

### Bug: a team that's cut short is fetched 87 minutes sooner than it need be, and no job is gained
```json
{"harbour": {"name": "H", "east_m": 0, "north_m": 0},
 "boat": {"speed_knots": 20, "seats": 4, "transfer_minutes": 10},
 "leave_after": "07:00", "back_by": "19:00", "return_minutes": 30, "wave_limit_m": 1.5,
 "waves_m": {"10:00": 1, "11:00": 1, "12:00": 1, "13:00": 2},
 "turbines": [{"name": "T1", "east_m": 20000, "north_m": 1500}, {"name": "T2", "east_m": 24500, "north_m": 2000},
              {"name": "T3", "east_m": 21500, "north_m": 2000}, {"name": "T4", "east_m": 23000, "north_m": 2500}],
 "technicians": [{"name": "Ann", "skills": []}, {"name": "Bo", "skills": []},
                 {"name": "Cai", "skills": []}, {"name": "Dee", "skills": []}],
 "jobs": [{"name": "A", "turbine": "T1", "minutes": 360, "people": 2, "skills": []},
          {"name": "B", "turbine": "T2", "minutes": 90, "people": 2, "skills": []},
          {"name": "C", "turbine": "T3", "minutes": 120, "people": 2, "skills": []},
          {"name": "D", "turbine": "T4", "minutes": 30, "people": 2, "skills": []}],
 "so_far": {"now": "10:00", "boat_at": "T1", "aboard": [], "done": [],
   "out": [{"job": "A", "turbine": "T1", "team": ["Ann", "Cai"], "ready_at": "14:00"},
           {"job": "B", "turbine": "T2", "team": ["Bo", "Dee"], "ready_at": "10:10"}]}}
```
- **Right answer:** A is `cut short with 126 min left`. Pick up B at 10:10 and drop that team at C at
  10:25. Pick up A at 11:54 and drop that team at D at 12:10. Pick up C at 12:35 and D at 12:50. The
  program prints this very plan with `--rounds 10000`.
- **Why:** README.md says that such a team "works as long as it can, unless fetching it sooner gets a new
  job done", and NOTES.md ranks person-minutes above an earlier return. Both plans finish B, C and D.
  README.md does warn that the plan isn't always the best, but it gives this as a rule, and there are only four jobs.
- **What it did:** at the default `--rounds`, it fetches Ann and Cai at 10:27, and A is `cut short with
  213 min left`. Bo and Dee, who finish at 10:10, wait on their turbine until 10:55. Keep the teams as
  they are to see it: if Bo and Cai swap places, it finds the right answer.
- **How often:** rarely on days this small, where 40 of 16,000 fell short of the best priority or work.
  But I drew 500 days with 3 to 5 teams out and 3 to 8 new jobs, and 328 had a job cut short. On 43 of
  those (13%), `--rounds 30000` did the same new jobs and let the teams work longer. On 10, it gained a
  person-hour or more, and at most about three.

### For the owner to decide
These follow the tickets or NOTES.md, so I don't count them as bugs.
- **An hour that's missing from the forecast cuts teams short, and the report doesn't say so.** Give
  examples/replan.json 1 m waves from 10:00 to 17:00, but leave out 12:00. Both teams are fetched by noon,
  with 30 and 143 minutes left, and the exit code is 0. With that hour, both finish. From the harbour, a
  flat forecast in three-hour steps plans nothing, with `no calm spell is long enough`. Should a gap be named?
- **A team that has finished may wait on its turbine for hours, while the boat lies idle.** Give
  examples/replan.json 1 m waves from 10:00 to 14:00, nobody aboard, and Bolt check as the one job done.
  Put Gearbox oil out until 10:00, Yaw sensor until 14:00, and Converter fault until 14:40. The boat waits
  at B3 from 10:30, five minutes from the first team, and fetches them at 14:15, with the calm ending at
  15:00. Fetching them at once would cost only 9 minutes of sailing. Should that come before less sailing?
- **With more than 12 teams out, a safe plan can be missed, and more `--rounds` don't help.** I drew 400
  days with 13 to 17 teams out that could just be fetched before the rough hour. On 41, it said that no
  safe plan was found, and gave no order in which to fetch them. With three minutes to spare, it found
  them all. README.md gives the limit. Should it print the quickest order that it found?

### What I tried
- 1,500 random days against builds from before each of the last two tickets, which promise the same plan
  without `so_far` and the same output without `mooring`. Every output was the same, byte for byte.
- 8,000 days of up to five jobs where skills and seats are scarce, against an exhaustive search that also
  ranks work, the return and passengers. Four lost priority, and three were home a minute or two late.
  Three of the four stayed so at `--rounds 300000`, and look like the last review's bug.
- 6,700 days at sea with up to four teams out and three new jobs, likewise. None lost the priority of a
  job that's out. Six lost work, and one lost a new job. A longer search mended all seven.
- 3,400 days built around a crew who can do every job, most of them hidden in a longer roster. One lost a job.
- 580 days at several `--rounds`. One, with 200 technicians, had a point less at 3000 than at 100.
- 12 teams out with clashing finishing times (0.2 s), and jobs that need up to 12 of 30 skills (46 s at most).
- Nulls, decimals and gaps in the forecast, empty lists, Turkish, Persian and Chinese names, Latin-1, a
  byte-order mark, CRLF, a link, a slow pipe, a folder, a closed output and bad options.

## 2027-01-08, at 85063af (after the mooring)
One bug, which loses work. I saw no unsafe plan, no wrong head count, no false "no safe plan" and no panic.

### Bug: from the harbour, a day of three jobs that all fit gets only two, at any `--rounds`
```json
{"harbour": {"name": "H", "east_m": 0, "north_m": 0},
 "boat": {"speed_knots": 20, "seats": 6, "transfer_minutes": 10},
 "leave_after": "07:00", "back_by": "18:00", "return_minutes": 30, "wave_limit_m": 1.5,
 "waves_m": {"07:00": 1, "08:00": 1, "09:00": 1, "10:00": 1, "11:00": 1, "12:00": 1, "13:00": 1},
 "turbines": [{"name": "T1", "east_m": 22000, "north_m": 5000},
              {"name": "T2", "east_m": 15000, "north_m": 6000},
              {"name": "T3", "east_m": 15000, "north_m": 2000}],
 "technicians": [{"name": "Ann", "skills": []}, {"name": "Bo", "skills": []},
                 {"name": "Cai", "skills": []}, {"name": "Dee", "skills": []}],
 "jobs": [{"name": "A", "turbine": "T1", "minutes": 240, "people": 2, "skills": []},
          {"name": "B", "turbine": "T2", "minutes": 180, "people": 2, "skills": []},
          {"name": "C", "turbine": "T3", "minutes": 150, "people": 2, "skills": []}]}
```
- **Right answer:** all three jobs. Drop off C at 07:25 and A at 07:48, pick up C at 10:05 and carry
  that team to B at 10:22, then pick up A at 11:58 and B at 13:32. Everyone is aboard with 18 minutes of
  calm to spare, and home at 14:09. The program prints this very plan if the day is given as `so_far`,
  at 07:00, with everyone aboard at a turbine that's placed on the harbour.
- **Why:** SPEC.md says that a team that finishes early can be carried to a second job, and NOTES.md
  leaves jobs by priority "when not all jobs fit". README.md does warn that the plan isn't always the
  best, but this is the smallest day on which two teams share the work, and searching longer doesn't help.
- **What it did:** `Jobs planned: 2 of 3`, home at 12:34, and C is left with `no room was found for it
  in this plan`. It's still 2 of 3 with `--rounds 1000000`.
- **How often:** I drew 6,000 days like this one, with jobs of 1 to 4 hours and a calm that ends at 11:00
  to 14:00. All three jobs fit on 3,629 of them, and the program left one on 141 of those (4%).

### For the owner to decide
These follow the tickets or NOTES.md, or are small, so I don't count them as bugs.
- **A team that's left out of `so_far` is left on its turbine, with no warning.** Take the Gearbox oil
  entry out of examples/replan.json. The boat sails home, Cai and Eli are `all day ashore`, and the exit
  code is 0. Nothing in the file could reveal the slip. Should `so_far` also say how many sailed, or who is ashore?
- **The boat may lie at the mooring, engines off, in any sea.** Give examples/day.json the ticket's
  mooring, 6 m waves at 10:00 and 11:00, and 1 m at 15:00 and 16:00. Ann and Bo are at the buoy from 09:40
  to 11:57, and Waves shows `-`. Should there be a limit for the boat, or a warning?
- **Some invisible characters are refused, with a puzzling message.** NOTES.md says that they're ignored
  in names. But `"Dee\u200e"`, with the direction mark that pasted text can have, exits 2 with `must be
  one line of text that isn't blank`, though it looks like just that. So do U+202C and a trailing tab.

### What I tried
- 11,000 random days of up to 22 jobs, from the harbour and from sea, with and without a mooring. A
  separate model followed each printed plan: legs, waves, return time, teams, head counts, who is where,
  and that each possible stay at the mooring is made in full. With up to seven teams out, it checked each
  "no safe plan", its cause and its time. Each day with a mooring was also run with it as a turbine. All agreed.
- About 7,000 days of up to five jobs against an exhaustive search. No priority of a job that's out was
  lost needlessly. Eight plans had less priority than the best, all of them from the harbour.
- 300 days on which 9 to 16 teams can only just all finish, at `--rounds 0`. All finished.
- 500 plans replanned from one of their own stops, with nothing changed. None was refused or cut short.
  Two gained priority, and two lost a point.
- Files that are cut short, doubled, in UTF-16 or have a repeated key, extreme numbers, odd names,
  midnight, each mistake in `min_stay_minutes`, the program's own output as input, and a full disk.
- Up to 1,000 jobs, 300 technicians and 30 teams out. The slowest took 49 s, at sea, where 51 of 60 jobs
  fit. A day where 28 of 60 fit took 25 s, which is more than README.md would lead one to expect.
