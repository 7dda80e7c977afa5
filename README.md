# crewboat

Plans one day for a wind farm's crew boat. From the jobs, the technicians' skills, the boat and an
hourly wave forecast, it forms teams and interleaves their drop-offs and pickups. It prints the
boat's timetable, where each technician is throughout, and the jobs left for another day, with why.

    stet build -o crewboat
    ./crewboat examples/day.json

```
Jobs planned: 4 of 7. Technicians sailing: 6 of 7.

TIMETABLE
Arrive  Transfer  Leave  Place    Waves   Aboard  Action    Job              Who
-       -         06:30  Harbour  -       6       board     -                Ann, Bo, Cai, Dee, Eli, Fay
07:13   07:13     07:23  A2       0.80 m  4       drop off  Gearbox oil      Cai, Eli
07:26   07:26     07:36  B1       0.80 m  2       drop off  Blade repair     Dee, Fay
07:41   07:41     07:51  B3       0.80 m  0       drop off  Yaw sensor       Ann, Bo
07:51   09:51     10:01  B3       1.00 m  2       pick up   Yaw sensor       Ann, Bo
10:08   10:08     10:18  A1       1.00 m  0       drop off  Converter fault  Ann, Bo
...
```

[examples/plan.txt](examples/plan.txt) has the rest. The boat waits at a turbine from *Arrive* until
the *Transfer* begins. *Aboard* counts the technicians on the boat after that line's action.

The file may be `-`, for standard input. `--rounds N` sets how long to search (3000 by default). The
time depends most on how many jobs fit in the day: a few seconds if 20 of 60 do, and half a minute if
50 do. A backlog of 1,000, of which 25 fit, also takes about half a minute. The exit code is 0 for a
plan, even an empty one, 2 for a mistake in the input, and 3 if the plan couldn't be written.

## The day's file
Start from [examples/day.json](examples/day.json). Every field but `priority` is required.

| Field | Meaning |
|-|-|
| `harbour`, `turbines` | Each has a `name`, and `east_m` and `north_m` in whole metres on one flat grid, such as UTM |
| `boat` | `speed_knots`, `seats` for technicians, and the `transfer_minutes` for one team to get on or off |
| `leave_after`, `back_by` | The earliest that the boat may leave and the latest that it may be back, as HH:MM |
| `return_minutes` | The longest that the boat may need to sail back to an occupied turbine |
| `wave_limit_m` | The highest waves in which people may be out |
| `waves_m` | The highest waves in each hour. `"07:00": 0.8` covers 07:00 to 08:00 |
| `technicians` | Each has a `name` and a list of `skills` |
| `jobs` | Each has a `name`, a `turbine`, the `minutes` of work, how many `people`, the `skills` that they need between them, and a `priority`, which is 1 if it's left out |

The search aims for the greatest total priority, so a job of priority 5 is worth five ordinary ones.
It finds a good plan, though not always the best. [NOTES.md](NOTES.md) has the finer rules.

## How far to trust it
**Checked on every run.** The search isn't proved. Its plan is checked against the seven rules of
NOTES.md (src/rules.stet), and if it broke one, the program would stop and print no plan. It's proved
that the report is only printed for a plan that has passed, for the day that was read.

**Proved** of any plan that passes that check (src/timetable.stet and its parts), rule by rule:
1. Everyone dropped off is later picked up from the same turbine, and the boat sails home with as many
   as it took out.
2. At every stop, the head count is the number of passengers who aren't on a turbine, and it changes
   by just the size of the team. Only someone aboard steps off, and only someone who's out steps on.
   The passengers are all different technicians, and are no more than the seats.
3. Every minute of every transfer, and of every stay on a turbine, has a forecast within the limit.
4. From a drop-off to its pickup, the boat is within the return time of that turbine at every point of
   every straight leg, and not just at the stops. That's sailing time, with no transfer counted.
5. Every leg can be sailed at the boat's speed. Each transfer begins once the boat is there, and gets
   its time. The boat leaves and returns within the hours given.
6. Each team goes to its job's turbine, has as many different people as the job needs, and has each
   of its skills. None of them is fetched before the job has had all its minutes.
7. Each job has one drop-off and one pickup, or has no stop and is listed once for another day.

**Also proved:**
- The day that's planned has the file's own wave limit, forecast, return time, hours, boat, places,
  technicians and jobs (src/day_file.stet). Decoding the JSON, reading a time such as 07:30, which
  names count as the same, and which files are accepted are only tested.
- If a job is left for want of a skill, technicians, seats, time or a calm spell, that reason is true,
  and no plan that passes the check could have done the job (src/obstacles.stet). "No team of 2 has
  all of its skills" is only tested, and "no room was found" doesn't say that there's none.
- The search for a calm spell finds the first that there is. A turbine only counts as beyond the
  return time if it is, once the distance is rounded up to a whole metre.

**Only tested:**
- The printed text, including who is where. A test writes random days as files, and follows their
  printed plans minute by minute.
- That the search's plan passes the check, and that the check refuses no good plan.
- How good the plans are. One test compares their total priority with an exhaustive search's on days
  of four jobs. Others cover finding a team on a long roster, finding seats for specialists, and each
  step of the order in NOTES.md for plans of equal priority.
