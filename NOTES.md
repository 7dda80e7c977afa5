# Notes

## Open questions about the spec
- **May a team stay on a turbine through a rough spell, if its drop-off and pickup are both calm?**
  We say no. The spec has them collected "before the sea gets too rough", and a boat that's near but
  can't take anyone off is no help.
- **Does the return time include the transfer?** We take it as sailing time alone, in a straight
  line at the boat's speed. It includes neither a transfer that's under way nor the one on arrival.
  So in the example, whose limit is 10 minutes, the boat begins a transfer at B3 at 07:41, and if it
  finishes that, can't be at A2 for 15. Counting the transfer would allow fewer teams out at once.
- **Should a pickup leave a margin before the sea gets rough?** We leave none, so the last transfer
  may end in the very minute that a rough hour begins.
- **Does the wave limit apply at the quay, or under way?** We say no: the port is sheltered, and the
  limit is for stepping between boat and turbine. `leave_after` and `back_by` bound the passage.
  So between two calm spells the boat may wait at sea in waves of any height, with everyone aboard,
  and the timetable doesn't show those waves. A second limit, for the boat itself, would stop that.
- **Should a team stay on its turbine for a second job there?** We fetch it and drop it off again,
  which takes two more transfers. To avoid that, list the two jobs as one.
- **Does every member of a team need the job's skills?** We say that each skill needs one member who
  has it, and that anyone may make up the numbers. So a skill can't stand for a ticket that all need.
- **Which jobs come first, when not all fit?** The spec doesn't say, so a job may have a `priority`.

## Rules that must always hold
1. Everyone who is dropped off is picked up again, from the turbine where they were left.
2. The head count is exact at every stop, nobody is in two places, and everyone has a seat.
3. Nobody steps across, or is left on a turbine, in waves above the limit.
4. The boat is never farther than the return time from any occupied turbine.
5. The boat can really keep the timetable, within the hours of the day.
6. A job gets a team of the right size and skills, and all the time that it needs.
7. Every job is either done once or listed for another day.

## Other rules
- An hour that the forecast leaves out counts as too rough. Waves exactly at the limit are allowed.
- Distances are rounded up to a whole metre, and each leg up to a whole minute.
- The boat makes one trip, within one calendar day. Only technicians who have a job sail.
- The boat sails in straight lines, with nothing in its way. One forecast covers the whole farm.
- If the first drop-off has to wait for the sea, the boat leaves later. Any other wait is at the
  turbine of its next stop.
- A team is formed for each job from whoever is aboard, so people may regroup between jobs.
- A job is done in one stay. Several teams may be on one turbine at once. Jobs may be done in any order.
- Of two plans with the same total priority, the better has more person-minutes of work, then an
  earlier return, then fewer passengers, then fewer different teams, and then less sailing.
- The same file and `--rounds` always give the same plan.
- Names and skills are compared without regard to case, outer spaces or invisible characters, and any
  run of spaces of any kind counts as one. None may be listed twice, but two jobs may share a name if
  they're at different turbines, and the harbour may share a turbine's. A skill is printed in lower case.
- In the timetable's *Who* column, a name that has a comma or a double quote is put in quotes.
- A job that can't be done, as when nobody has its skill, is left for another day and isn't an error.
  An unknown turbine or field is an error.
- "No calm spell is long enough" counts only the time in which the boat could be at that turbine,
  given `leave_after`, `back_by` and the passage each way. The spell has to cover both transfers too.
- Wave heights have at most two decimal places and the speed one. More are refused, and not rounded.
