# Notes

## Open questions about the spec
None.

## Rules that must always hold
1. Everyone who is dropped off, or is out at `now`, is picked up from the turbine where they are.
2. The head count is exact at every stop, nobody is in two places, and everyone has a seat. With
   `so_far`, the passengers are just those who are aboard or out.
3. Nobody steps across, or is left on a turbine, in waves above the limit. Waves before `now` don't count.
4. The boat is never farther than the return time from any occupied turbine, even at the mooring.
5. The boat can really keep the timetable, from `leave_after` or from `boat_at` at `now`, to `back_by`.
   That includes sailing to the mooring and on again.
6. A new job gets a team of the right size and skills, and all the time that it needs. A team that's
   out is taken as given.
7. Every job is either done once or listed for another day. One that's out is listed just if its
   pickup starts before `ready_at`, and one that's already done is neither visited nor listed.
8. With up to 12 teams out, and at any `--rounds`, "no safe plan" is true, its cause and time are
   exact, and no job is cut short if all that are out could safely finish.
9. The mooring changes only where the boat waits. Jobs, teams, transfer times, the departure and the
   return are just what they'd be if it were a turbine with no jobs.
10. On any day, and at any `--rounds`, no pickup could be moved before an earlier stop, with its job
    finished, and with no other transfer nor the return made later.
11. With up to four jobs that aren't already done, and up to eight technicians, and at any `--rounds`,
    no safe plan has more priority, or as much and more person-minutes, by the order below.

## Other rules
- No team stays on a turbine through a rough spell, even if its drop-off and pickup are both calm.
- The return time is sailing time alone, in a straight line at the boat's speed. It includes neither
  a transfer that's under way nor the one on arrival.
- A pickup leaves no margin, so the last transfer may end in the very minute that a rough hour begins.
- The wave limit doesn't apply at the quay, at the mooring or under way. Between two calm spells the
  boat may wait at sea in waves of any height, with everyone aboard, and the timetable doesn't show
  those waves.
- A team with a second job on the same turbine is fetched and dropped off again.
- Each of a job's skills needs one member of the team who has it, and anyone may make up the numbers.
- When not all jobs fit, their `priority` decides.
- An hour that the forecast leaves out counts as too rough. Waves exactly at the limit are allowed.
- The report names a run of missing hours, whole, if it lies between two hours that are given, and has a
  minute from `leave_after` (or `now`) up to `back_by`. One that begins at `back_by` isn't named, and
  "no safe plan" names none.
- Distances are rounded up to a whole metre, and each leg up to a whole minute.
- The boat makes one trip, within one calendar day. Only technicians who have a job leave the harbour.
- The boat sails in straight lines, with nothing in its way. One forecast covers the whole farm.
- If the first drop-off has to wait for the sea, the boat leaves the harbour later. Any other wait is
  at the mooring, or else at the turbine of its next stop. The `resume` line always leaves at `now`.
- A team is formed for each job from whoever is aboard, so people may regroup between jobs.
- A job is done in one stay. Several teams may be on one turbine at once. Jobs may be done in any order.
- Of two plans with the same total priority, the better has more person-minutes of work, then an
  earlier return, then fewer passengers, then fewer different teams, and then less sailing.
  Rule 10 comes before less sailing. It doesn't ask for a move that would take work from another team.
- The same file and `--rounds` always give the same plan.
- Names and skills are compared without regard to case, outer spaces or invisible characters, and any
  run of spaces of any kind counts as one. None may be listed twice, but two jobs may share a name if
  they're at different turbines, and the harbour may share a turbine's. A skill is printed in lower case.
- In a name or a skill, a mark that sets the direction of text is dropped, and a tab becomes a space, in
  errors too. A line break or another control character is an error that gives its code. JSON itself
  allows a tab only as `\t`.
- In the timetable's *Who* column, a name that has a comma or a double quote is put in quotes.
- A job that can't be done, as when nobody has its skill, is left for another day and isn't an error.
  An unknown turbine or field is an error.
- "No calm spell is long enough" counts only the time in which the boat could be at that turbine,
  given `leave_after` (or `now` and `boat_at`), `back_by` and the passage each way. The spell has to
  cover both transfers too.
- Wave heights have at most two decimal places and the speed one. More are refused, and not rounded.

### With `so_far`
- The priority of the jobs that are out and get finished counts before all else. The order above
  follows, with a team's person-minutes counted from `now` to `ready_at` or an earlier pickup, by the
  team's own size. Last, the better plan has the smaller sum of its transfers' starting times.
- By that order, a team that can't finish is fetched early if it can then do a new job.
- "No safe plan" gives no order in which to fetch the teams, even if the boat is only a minute beyond
  the return time, or would be home a minute after `back_by`.
- Each team that's out takes a transfer of its own, even if several are on one turbine.
- "It needs someone who is ashore" also covers a job that needs more people than there are passengers.
- "No safe plan" names each team by its people, its turbine and its job. Its time counts on past
  midnight, as in 24:06, and midnight is a rough minute, since no forecast covers it.
- With nobody out, the only cause of "no safe plan" is `back_by`. A `now` after `back_by` isn't a mistake.
- With more than 12 teams out, the error names the teams but no cause, not even the return time.
- `leave_after` is still required, and still has to be before `back_by`. It may be after `now`.

### With `mooring`
- A wait at sea is spent at the mooring if the stay would last at least `min_stay_minutes`, and the
  mooring is within the return time of every turbine that's occupied during that wait.
- The boat sails there straight after a transfer, or at `now`, and leaves just in time to arrive as the
  next transfer begins.
- `min_stay_minutes` doesn't apply to a boat that's already at the mooring, since there's no trip to
  make. If `boat_at` is the mooring, the boat stays for any wait of a minute or more. That stay gets its
  own `moor` line, arriving at `now`. With no transfer left to make, the boat sails straight home.
- The mooring may share the harbour's name, but not a turbine's, and no job may be at it.
