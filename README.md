# crewboat

Plans one day for a wind farm's crew boat. From the jobs, the technicians' skills, the boat and an
hourly wave forecast, it forms teams and interleaves their drop-offs and pickups. It prints the
boat's timetable, where each technician is throughout, and the jobs left for another day, with why.

    stet build -o crewboat
    ./crewboat examples/day.json

```
Jobs planned: 4 of 7. Technicians sailing: 6 of 7.

TIMETABLE
Arrive  Transfer  Leave  Place    Waves   Aboard  Action    Job              Who
-       -         06:30  Harbour  -       6       board     -                Ann, Bo, Cai, Dee, Eli, Fay
07:13   07:13     07:23  A2       0.80 m  4       drop off  Gearbox oil      Cai, Eli
07:26   07:26     07:36  B1       0.80 m  2       drop off  Blade repair     Dee, Fay
07:41   07:41     07:51  B3       0.80 m  0       drop off  Yaw sensor       Ann, Bo
07:51   09:51     10:01  B3       1.00 m  2       pick up   Yaw sensor       Ann, Bo
10:08   10:08     10:18  A1       1.00 m  0       drop off  Converter fault  Ann, Bo
...
```

[examples/plan.txt](examples/plan.txt) has the rest. The boat waits at a turbine from *Arrive* until
the *Transfer* begins. *Aboard* counts the technicians on the boat after that line's action. A team
that has finished is never left waiting if the boat could fetch it before an earlier stop without
making anything else later, even if that means more sailing.

The file may be `-`, for standard input. `--rounds N` sets how long to search (3000 by default). The
time depends most on how many jobs fit in the day: a few seconds if 20 of 60 do, and half a minute if
50 do. A backlog of 1,000, of which 25 fit, also takes about half a minute. The exit code is 0 for a
plan, even an empty one, 1 for no safe plan, 2 for a mistake in the input, and 3 if the plan couldn't
be written.

## The day's file
Start from [examples/day.json](examples/day.json). Every field but `priority`, `mooring` and `so_far`
is required.

| Field | Meaning |
|-|-|
| `harbour`, `turbines` | Each has a `name`, and `east_m` and `north_m` in whole metres on one flat grid, such as UTM |
| `boat` | `speed_knots`, `seats` for technicians, and the `transfer_minutes` for one team to get on or off |
| `leave_after`, `back_by` | The earliest that the boat may leave and the latest that it may be back, as HH:MM |
| `return_minutes` | The longest that the boat may need to sail back to an occupied turbine |
| `wave_limit_m` | The highest waves in which people may be out |
| `waves_m` | The highest waves in each hour. `"07:00": 0.8` covers 07:00 to 08:00 |
| `technicians` | Each has a `name` and a list of `skills` |
| `jobs` | Each has a `name`, a `turbine`, the `minutes` of work, how many `people`, the `skills` that they need between them, and a `priority`, which is 1 if it's left out |

An hour that's left out of `waves_m` counts as too rough. If there's a gap in the forecast while the boat
may be out, the report says so after its first line:

    No forecast for 12:00-13:00, so that counts as too rough.

The search aims for the greatest total priority, so a job of priority 5 is worth five ordinary ones.
[NOTES.md](NOTES.md) has the finer rules.

**A small day gets the best plan there is,** for priority and then for person-minutes of work, at any
`--rounds`. The limit is four jobs that aren't already done, and eight technicians in the file. A
larger day gets a good plan, though not always the best.

## Waiting at the mooring
If the farm has a buoy where the boat can lie with its engines off, add `mooring`, with all of these fields:

    "mooring": {"name": "Buoy", "east_m": 25000, "north_m": 7000, "min_stay_minutes": 30}

Each stay there gets a line, which counts and names those aboard. The jobs, the teams and the times of
the transfers, the departure and the return don't change.

```
07:16   07:16     07:26  B3       0.80 m  0       drop off  Yaw sensor  Ann, Bo
07:30   -         09:22  Buoy     -       0       moor      -           -
09:26   09:26     09:36  B3       0.90 m  2       pick up   Yaw sensor  Ann, Bo
```

The boat still waits at the next turbine if the trip would give it less than `min_stay_minutes` at the
mooring, or if the mooring is beyond the return time of a team that's out.

## Replanning from sea
To replan with teams already out, add `so_far`, as in [examples/replan.json](examples/replan.json).
All of its fields are required.

| Field | Meaning |
|-|-|
| `now`, `boat_at` | When the boat is free, and at which turbine, or the mooring. `leave_after` and earlier waves no longer matter |
| `aboard` | The names of the technicians on the boat |
| `out` | Each has a `job`, its `turbine`, the names of its `team`, and when it's finished, as `ready_at`, which may be past |
| `done` | Each has a `job` and its `turbine`. The report leaves these out |

The timetable then begins with `resume`. The passengers are those aboard or out, and nobody joins
them. The other jobs are new, and are planned in full or not at all. A team that's out is fetched
before `ready_at` only if they can't all finish safely. It then works as long as it can, unless
fetching it sooner gets a new job done, and its job is left as `cut short with 70 min left`. Beyond the
limit for a small day, another order of the new jobs may have let it work longer. Finishing the
greatest priority of the jobs that are out comes before any new job.

If the rules can't be kept, no plan is printed. The error says `no safe plan`, names each team that's
out and its turbine, and gives the first of these causes that applies:

1. `return time`: an occupied turbine is too far from the boat, or from another occupied one.
2. `too rough`: not everyone can be fetched before the first rough minute from `now`. It gives the
   earliest time at which everyone could be aboard if the sea allowed.
3. `back_by`: the boat can't be home in time.

**The limit is 12 teams.** With up to 12 out, that verdict, that time and whether all can finish are
exact, at any `--rounds`. With more, it still plans, but it may miss a safe plan, or cut a job short
needlessly. If it finds none, it says only that none was found.

## How far to trust it
**Checked on every run.** The search isn't proved. Its plan is checked against the seven rules below
(src/rules.stet), and if it broke one, the program would stop and print no plan. It's proved that the
report is only printed for a plan that has passed, for the day that was read. The proofs are about that
plan, and turning it into the printed text is only tested. They also take the file's word: someone
who is out, but missing from `so_far`, counts as ashore and isn't fetched.

**Proved** of any plan that passes that check (src/timetable.stet and its parts), rule by rule:
1. Everyone dropped off is later picked up from the same turbine, and everyone out at `now` from their
   job's. The boat sails home with all of its passengers.
2. After every drop-off and pickup, the head count is the number of passengers who aren't on a turbine,
   and it has changed by just the size of the team. Only someone aboard steps off, and only someone
   who's out steps on. The passengers are all different technicians, and are no more than the seats.
   With `so_far`, they're just those who are aboard or out.
3. Every minute of every transfer, and of every stay on a turbine, has a forecast within the limit.
   For a team that's already out, the stay counts from `now`. The limit doesn't cover people who are
   aboard, whether the boat is under way, waiting or at the mooring.
4. From a drop-off, or from `now`, to the pickup, the boat is within the return time of that turbine at
   every point of every straight leg, and not just at the stops. That includes the mooring and the legs
   to and from it. It's sailing time, with no transfer counted.
5. Every leg can be sailed at the boat's speed, including those to and from the mooring. Each transfer
   begins once the boat is there, and gets its time. The boat leaves within the hours given, or from
   `boat_at` at `now`, and is back in time.
6. Each team that's dropped off goes to its job's turbine, has as many different people as the job
   needs, and has each of its skills. None of them is fetched before the job has had all its minutes.
7. Each new job has one drop-off and one pickup, or has no stop and is listed once for another day.
   One that's out has just a pickup, and is listed just if that starts before `ready_at`. One that's
   done has no stop and isn't listed.

**Also proved:**
- The day that's planned has the file's own wave limit, forecast, return time, hours, boat, places,
  technicians, jobs, `mooring` and `so_far` (src/day_file.stet). Decoding the JSON, reading a time such
  as 07:30, tidying a pasted name, which names count as the same, and which files are accepted are only
  tested.
- Moving the search's waits to the mooring changes no job, team, head count or transfer time, nor the
  departure or the return (src/layovers.stet). That the search itself ignores the mooring is only tested.
- With up to 12 teams out, the planner only answers "no safe plan" if no plan at all could pass the
  check (src/refusal_is_true.stet). Which cause it gives, and the time, are only tested.
- If a job is left because nobody has a skill, there are too few technicians or seats, the boat couldn't
  be back in time, or no calm spell is long enough, that reason is true. No plan that passes the check
  could have done the job (src/obstacles.stet). "No team of 2 has all of its skills" and "it needs
  someone who is ashore" are only tested. After "no room was found", the job may still fit in another plan.
- The return time has no hidden margin: a place only counts as too far if it is, once the distance is
  rounded up to a whole metre.

**Only tested:**
- The printed text, including who is where, the gaps in the forecast, and the head counts on the
  `board`, `resume` and `moor` lines. A test writes random days as files, and follows their printed plans
  minute by minute.
- That each wait is at the mooring whenever it can be, for as long as it can be, and that no trip is
  made for less than `min_stay_minutes`.
- That no team that has finished is kept waiting. A test tries every pickup of random days' printed
  plans at every earlier point.
- That the search's plan passes the check, and that the check refuses no good plan.
- That no job is cut short if all that are out could finish, that the greatest priority of them is
  finished, and that a team that's cut short works as long as it can. Tests try every order of up to six
  teams, and days on which 12 can only just finish.
- That a small day gets the best plan. Tests compare its priority and person-minutes with those of every
  order and every team, on tight days from the harbour and from sea.
- How good the plans of larger days are. A job that would fit may be left. Tests cover finding a team on
  a long roster, finding seats for specialists, and each step of the order in NOTES.md for plans of
  equal priority.
