# crewboat

crewboat plans one day for the crew boat of an offshore wind farm. You give it the jobs, the
technicians' skills, the boat and an hourly wave forecast. It forms teams, and works out when to leave
each one on a turbine and when to collect it. It prints the boat's timetable, where each technician is
throughout, and which jobs are left for another day and why.

## Plan a day
Run these commands in this folder. The first builds the program, and the second plans the example day.

    stet build -o crewboat
    ./crewboat examples/day.json

The report begins like this, and [examples/plan.txt](examples/plan.txt) has all of it.

```
Jobs planned: 4 of 7. Technicians sailing: 6 of 7.

TIMETABLE
Arrive  Transfer  Leave  Place    Waves   Aboard  Action    Job              Who
-       -         06:30  Harbour  -       6       board     -                Ann, Bo, Cai, Dee, Eli, Fay
07:13   07:13     07:23  A2       0.80 m  4       drop off  Gearbox oil      Cai, Eli
07:26   07:26     07:36  B1       0.80 m  2       drop off  Blade repair     Dee, Fay
07:41   07:41     07:51  B3       0.80 m  0       drop off  Yaw sensor       Ann, Bo
07:51   09:51     10:01  B3       1.00 m  2       pick up   Yaw sensor       Ann, Bo
10:08   10:08     10:18  A1       1.00 m  0       drop off  Converter fault  Ann, Bo
```

The boat waits at a turbine from *Arrive* until the *Transfer* begins. *Aboard* counts the technicians
on the boat after that line's action.

To plan your own day, copy [examples/day.json](examples/day.json), change it as
[The day's file](#the-days-file) describes, and run crewboat on your copy.

## How far to trust it
What is *proved* holds for every possible day. What is *only tested* has been tried on many days.

The search for a plan isn't proved, so its plan is checked on every run. If the check failed, the
program would stop and print no plan. **It's proved that a plan that passes keeps these rules:**

1. Everyone who is left on a turbine is picked up from it, and comes home.
2. The head count is exact after every drop-off and pickup. Everyone has a seat, and nobody is in two
   places or joins at sea.
3. Nobody steps across, or is left on a turbine, in a minute whose forecast is missing or above the limit.
4. The boat is within the return time of every occupied turbine, all along its way and at the mooring.
5. The boat can sail every leg at its speed, has time for every transfer, and keeps to the day's hours.
6. Every team that's dropped off has its job's size and skills, and gets all of the job's minutes.
7. Every job that's still to do is either finished once or listed once for another day.

**Those rules have limits.**
- The wave limit doesn't cover people who are aboard, whether the boat is under way, waiting or moored.
- The return time is sailing time alone, and counts no transfer.
- The program takes the file's word. Someone who is out, but missing from `so_far`, counts as ashore and
  isn't picked up. A team that's already out is taken as given, and the rules cover it from `now`.

**It's only tested** that the file's text is read rightly, that the printed report matches the plan that
was checked, and that the plan gets as much done as this page says. A job that would fit may be left on
a larger day. [The last section](#what-else-is-proved-and-what-is-only-tested) has the full lists.

## The day's file
The file is JSON. Every field but `priority`, `mooring` and `so_far` is required.

| Field | Meaning |
|-|-|
| `harbour`, `turbines` | Each has a `name`, and `east_m` and `north_m` in whole metres on one flat grid, such as UTM. |
| `boat` | It has `speed_knots`, `seats` for technicians, and the `transfer_minutes` for one team to get on or off. |
| `leave_after`, `back_by` | These are the earliest that the boat may leave and the latest that it may be back, as HH:MM. |
| `return_minutes` | This is the longest that the boat may need to sail back to an occupied turbine. |
| `wave_limit_m` | People may be out in waves up to and including this height. |
| `waves_m` | This gives the highest waves in each hour, so `"07:00": 0.8` covers 07:00 to 08:00. |
| `technicians` | Each has a `name` and a list of `skills`. |
| `jobs` | Each has a `name`, a `turbine`, the `minutes` of work, how many `people` it needs, the `skills` that they need between them, and a `priority`, which is 1 if it's left out. |

An hour that's left out of `waves_m` counts as too rough. If there's a gap in the forecast while the boat
may be out, the report says so after its first line, as in `No forecast for 12:00-13:00, so that counts
as too rough.`

## Which plan you get
The program aims for the greatest total priority, so a job of priority 5 is worth five ordinary ones. A
job that can't be done, as when nobody has its skill, is left for another day. A team that has finished
is never left waiting if the boat could pick it up before an earlier stop without making anything else
later, even if that means more sailing. [NOTES.md](NOTES.md) has the finer rules.

**A small day gets the best plan there is,** for priority and then for person-minutes of work, at any
`--rounds`. A day is small if it has at most four jobs that aren't already done, and at most eight
technicians in the file. A larger day gets a good plan, though not always the best.

The option `--rounds N` sets how long to search, and is 3000 by default. The time depends most on how
many jobs fit in the day. It's a few seconds if 20 of 60 do, and half a minute if 50 do. A backlog of
1,000, of which 25 fit, also takes about half a minute.

You can give `-` in place of the file, to read standard input. The exit code is 0 for a plan, even an
empty one, 1 for no safe plan, 2 for a mistake in the input, and 3 if the plan couldn't be written.

## Waiting at the mooring
If the farm has a buoy where the boat can lie with its engines off, add `mooring` to the file, as
[examples/mooring.json](examples/mooring.json) does. It needs a `name`, `east_m`, `north_m` and
`min_stay_minutes`. The boat then waits there, and each stay gets a line that counts and names those aboard.

    ./crewboat examples/mooring.json

```
Jobs planned: 1 of 1. Technicians sailing: 2 of 2.

TIMETABLE
Arrive  Transfer  Leave  Place    Waves   Aboard  Action    Job         Who
-       -         06:30  Harbour  -       2       board     -           Ann, Bo
07:16   07:16     07:26  B3       0.80 m  0       drop off  Yaw sensor  Ann, Bo
07:30   -         09:22  Buoy     -       0       moor      -           -
09:26   09:26     09:36  B3       0.90 m  2       pick up   Yaw sensor  Ann, Bo
10:22   -         -      Harbour  -       0       land      -           Ann, Bo
```

The jobs, the teams and the times of the transfers, the departure and the return don't change. The boat
still waits at the next turbine if the trip would give it less than `min_stay_minutes` at the mooring, or
if the mooring is beyond the return time of a team that's out.

## Replanning from sea
To replan with teams already out, add `so_far` to the file, as
[examples/replan.json](examples/replan.json) does. The timetable then begins with `resume`.

    ./crewboat examples/replan.json

```
Jobs planned: 1 of 6. Technicians sailing: 6 of 7.

TIMETABLE
Arrive  Transfer  Leave  Place    Waves   Aboard  Action   Job              Who
-       -         10:30  B3       -       2       resume   -                Dee, Fay
10:37   12:20     12:30  A1       1.50 m  4       pick up  Converter fault  Ann, Bo
12:33   12:50     13:00  A2       1.50 m  6       pick up  Gearbox oil      Cai, Eli
13:43   -         -      Harbour  -       0       land     -                Ann, Bo, Cai, Dee, Eli, Fay
```

All of the fields of `so_far` are required.

| Field | Meaning |
|-|-|
| `now`, `boat_at` | The boat is free at this time, at this turbine or the mooring. `leave_after` and earlier waves no longer matter. |
| `aboard` | This lists the names of the technicians on the boat. |
| `out` | Each has a `job`, its `turbine`, the names of its `team`, and when it's finished, as `ready_at`, which may be past. |
| `done` | Each has a `job` and its `turbine`. The report leaves these out. |

The passengers are those who are aboard or out, and nobody joins them. The other jobs are new, and are
planned in full or not at all. Finishing the greatest priority of the jobs that are out comes before any
new job.

A team that's out is fetched before `ready_at` only if the teams can't all finish safely. It then works as
long as it can, unless fetching it sooner gets a new job done, and its job is left with a reason such as
`cut short with 70 min left`. On a day that isn't small, another order of the new jobs may have let it
work longer.

If the rules can't be kept, no plan is printed. The error says `no safe plan`, names the people, the
turbine and the job of each team that's out, and gives the first of these causes that applies:

- `return time` means that an occupied turbine is too far from the boat, or from another occupied one.
- `too rough` means that not everyone can be fetched before the first rough minute from `now`. The error
  gives the earliest time at which everyone could be aboard if the sea allowed.
- `back_by` means that the boat can't be home in time.

**The limit is 12 teams.** With up to 12 out, that verdict, that time and whether all can finish are
exact, at any `--rounds`. With more, the program still plans, but it may miss a safe plan, or cut a job
short needlessly. If it finds none, it says that none was found and names the teams, but gives no cause.

## What else is proved, and what is only tested
The check is src/rules.stet, and the proofs of the seven rules are in src/timetable.stet and its parts.
`stet prove` checks the proofs, and `stet test --scripts` runs the tests.

| Subject | What is proved | What is only tested |
|-|-|-|
| The file (src/day_file.stet) | The day that's planned has the file's own wave limit, forecast, return time, hours, boat, places, technicians, jobs, `mooring` and `so_far`. | Tests cover decoding the JSON, reading a time, tidying a pasted name, which names count as the same, and which files are accepted. |
| The report (src/main.stet) | It's printed only for a plan that has passed the check, for the day that was read. | Tests follow the printed plans of random days minute by minute. That covers who is where, the gaps in the forecast, and the head counts on the `board`, `resume` and `moor` lines. |
| The check (src/day.stet) | The return time has no hidden margin. A place is too far only if it really is, once the distance is rounded up to a whole metre. | The search's plan passes the check, and the check refuses no good plan. |
| The mooring (src/layovers.stet) | Moving the waits there changes no job, team, head count or transfer time, nor the departure or the return. | The search itself ignores the mooring. Each wait is there whenever it can be, for as long as it can be, and no trip is made for less than `min_stay_minutes`. |
| "No safe plan" (src/refusal_is_true.stet) | With up to 12 teams out, the planner gives that answer only if no plan at all could pass the check. | The cause and the time that it gives are right. |
| Why a job is left (src/obstacles.stet) | If the reason is a skill that nobody has, too few technicians or seats, the boat being back late or no calm spell, then no plan that passes the check could have done the job. | "No team of 2 has all of its skills" and "it needs someone who is ashore" are true. After "no room was found", the job may still fit in another plan. |

Nothing is proved about how good a plan is. The tests check these things:
- No team that has finished is kept waiting. They try every pickup of random days at every earlier point.
- No job is cut short if all that are out could finish. Otherwise the greatest priority is finished, and
  a team that's cut short works as long as it can. They try every order of up to six teams, and days on
  which 12 can only just finish.
- A small day gets the best plan. They compare it with every order and every team, on tight days from the
  harbour and from sea.
- On larger days, the search finds a team on a long roster and seats for specialists, and it follows the
  order of plans in NOTES.md.
