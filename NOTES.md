# Notes

## Open questions about the spec
- **May a team stay on a turbine through a rough spell, if its drop-off and pickup are both calm?**
  We say no. The spec has them collected "before the sea gets too rough", and a boat that's near but
  can't take anyone off is no help.
- **Does the return time include the transfer?** We take it as sailing time alone, in a straight
  line at the boat's speed. It includes neither a transfer that's under way nor the one on arrival.
- **Does the wave limit apply at the quay, or under way?** We say no: the port is sheltered, and the
  limit is for stepping between boat and turbine. `leave_after` and `back_by` bound the passage.
- **Which jobs come first, when not all fit?** The spec doesn't say, so a job may have a `priority`.

## Rules that must always hold
1. Everyone who is dropped off is picked up again, from the turbine where they were left.
2. The head count is exact at every stop, nobody is in two places, and everyone has a seat.
3. Nobody steps across, or is left on a turbine, in waves above the limit.
4. The boat is never farther than the return time from any occupied turbine.
5. The boat can really keep the timetable, within the hours of the day.
6. A job gets a team of the right size and skills, and all the time that it needs.
7. Every job is either done once or listed for another day.

## Other rules
- An hour that the forecast leaves out counts as too rough. Waves exactly at the limit are allowed.
- Distances are rounded up to a whole metre, and each leg up to a whole minute.
