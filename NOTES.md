# Notes

## Open questions about the spec
None.

## Rules that must always hold
1. Everyone who is dropped off, or is out at `now`, is picked up from the turbine where they are.
2. The head count is exact at every stop, nobody is in two places, and everyone has a seat. With
   `so_far`, the passengers are just those who are aboard or out.
3. Nobody steps across, or is left on a turbine, in waves above the limit. Waves before `now` don't count.
4. The boat is never farther than the return time from any occupied turbine, even at the mooring.
5. The boat can really keep the timetable, from `leave_after` or from `boat_at` at `now`, to `back_by`.
   That includes sailing to the mooring and on again.
6. A new job gets a team of the right size and skills, and all the time that it needs. A team that's
   out is taken as given.
7. Every job is either done once or listed for another day. One that's out is listed just if its
   pickup starts before `ready_at`, and one that's already done is neither visited nor listed.
8. With up to 12 teams out, and at any `--rounds`, "no safe plan" is true, its cause and time are
   exact, and no job is cut short if all that are out could safely finish.
9. The mooring changes only where the boat waits. Jobs, teams, transfer times, the departure and the
   return are just what they'd be if it were a turbine with no jobs.
10. On any day, and at any `--rounds`, no pickup could be moved before an earlier stop, with its job
    finished, and with no other transfer nor the return made later.
11. With up to four jobs that aren't already done, and up to eight technicians, and at any `--rounds`,
    no safe plan has more priority, or as much and more person-minutes, by the order of plans below.

## Other rules

### The order of plans
The first of these measures on which two plans differ decides which is better.
- More priority is finished of the jobs that were already out.
- More priority is finished in all.
- More person-minutes of work are done. A team that was already out counts by its own size, from `now`
  until `ready_at` or an earlier pickup.
- The boat is home earlier.
- There are fewer passengers.
- There are fewer different teams.
- There is less sailing. Rule 10 comes before this, but asks for no move that takes work from another team.
- With `so_far`, the sum of the transfers' starting times is smaller.

The same file and `--rounds` always give the same plan.

### The boat and the teams
- The boat makes one trip, within one calendar day, so `leave_after` has to be before `back_by`, even
  with `so_far`. Only technicians who have a job leave the harbour.
- The boat sails in straight lines, with nothing in its way. Distances are rounded up to a whole metre,
  and each leg up to a whole minute. One forecast covers the whole farm.
- If the first drop-off has to wait for the sea, the boat leaves the harbour later. The `resume` line
  always leaves at `now`.
- A pickup leaves no margin, so the last transfer may end in the very minute that a rough hour begins.
- A team is formed for each job from whoever is aboard, so people may regroup between jobs. Once the
  job's skills are covered, anyone may make up the numbers.
- Jobs may be done in any order, each in one stay. Several teams may be on one turbine at once.
- Each team takes a transfer of its own, even if several are on one turbine. One with a second job on
  the same turbine is picked up and dropped off again.

### The file
- Names and skills are compared without regard to case, outer spaces or invisible characters, and any
  run of spaces of any kind counts as one. None may be listed twice, but two jobs may share a name if
  they're at different turbines, and the harbour may share a turbine's or the mooring's. The mooring may
  not share a turbine's, and no job may be at it.
- In a name or a skill, a mark that sets the direction of text is dropped, and a tab becomes a space, in
  errors too. A line break or another control character is an error that gives its code. JSON itself
  allows a tab only as `\t`.
- An unknown turbine or field is an error.
- Wave heights have at most two decimal places and the speed one. More are refused, and not rounded.
- `now` may be before `leave_after` or after `back_by`, and neither is a mistake.

### The report
- A gap in the forecast is named whole, and only if it lies between two hours that are given. One that
  begins at `back_by` isn't named, and "no safe plan" names none.
- The timetable shows the waves of each transfer, and never those of a wait.
- In the timetable's *Who* column, a name that has a comma or a double quote is put in quotes. A skill is
  printed in lower case.
- "No calm spell is long enough" counts only the time in which the boat could be at that turbine,
  given `leave_after` (or `now` and `boat_at`), `back_by` and the passage each way. The spell has to
  cover both transfers too.
- "It needs someone who is ashore" also covers a job that needs more people than there are passengers.
- The time in "no safe plan" counts on past midnight, as in 24:06, and midnight is a rough minute, since
  no forecast covers it. With nobody out, the only cause is `back_by`.

### The mooring
- The boat sails there straight after a transfer, or at `now`, and leaves just in time to arrive as the
  next transfer begins.
- `min_stay_minutes` doesn't apply to a boat that's already at the mooring, since there's no trip to
  make. If `boat_at` is the mooring, the boat stays for any wait of a minute or more. That stay gets its
  own `moor` line, arriving at `now`. With no transfer left to make, the boat sails straight home.
