// A plan that has passed every rule, and what that means for the people who sail.
import ./day { Day, Site, SoFar }
import ./plan { Plan, Stop, is_aboard, is_fetch, is_stay }
import ./rules { Rule }
import ./sailing { Position }

part passage, roll_call, work_done

// Only `approve` makes one, and nothing can change it afterward.
pub type Timetable { pub readonly day: Day, pub readonly plan: Plan }
  claim every rule: Rule { rule.holds(@day, @plan) }

// Fails with the first rule that the plan breaks.
pub fn approve(take day: Day, take plan: Plan) -> Timetable {
  claim succeeds == every rule: Rule { rule.holds(old day, old plan) }
  claim if succeeds { result.day == old day and result.plan == old plan }

  for rule in Rule.all {
    if not rule.holds(day, plan) { fail rule }
  }

  Timetable { day, plan }
}

// From the start of one stop's transfer to the end of a later one's, every minute is calm, and the
// boat is within the return time of the first stop's turbine all along each leg.
spec fn stay_is_safe(day: Day, stops: [Stop], off: Size, on: Size) -> Bool {
  require off < on < stops.size

  day.sea.stays_calm(stops[off].starts, stops[on].ends)
    and every leg in off..on { leg_is_near(day, stops[leg], stops[leg + 1], stops[off]) }
}

spec fn leg_is_near(day: Day, from: Stop, to: Stop, occupied: Stop) -> Bool {
  way_is_near(day, from.turbine.position, to, occupied.turbine.position)
}

// The way to a stop is one straight line, or two if the boat calls at the mooring.
spec fn way_is_near(day: Day, from: Position, to: Stop, target: Position) -> Bool {
  (speed, minutes) = (day.boat.speed, day.return_minutes)
  if to.layover is none {
    sailing.can_reach_throughout(speed, minutes, from, to.turbine.position, target)
  } else {
    day.mooring is some(mooring)
      and sailing.can_reach_throughout(speed, minutes, from, mooring.site.position, target)
      and sailing.can_reach_throughout(
        speed, minutes, mooring.site.position, to.turbine.position, target,
      )
  }
}

proof fn ends_cover_the_way(day: Day, from: Position, to: Stop, target: Position) {
  require day.is_within_return_time(from, target)
  require day.is_within_return_time(to.turbine.position, target)
  require to.layover is none
    or (day.mooring is some(mooring) and day.is_within_return_time(mooring.site.position, target))

  claim way_is_near(day, from, to, target)

  spec (speed, minutes) = (day.boat.speed, day.return_minutes)
  sailing.ends_cover_the_leg(speed, minutes, from, to.turbine.position, target)

  // The mooring splits the way into two legs, and each has both of its ends in range.
  if to.layover is not none and day.mooring is some(mooring) {
    sailing.ends_cover_the_leg(speed, minutes, from, mooring.site.position, target)
    sailing.ends_cover_the_leg(speed, minutes, mooring.site.position, to.turbine.position, target)
  }
}

// Whoever is dropped off is later picked up from that turbine, and is safe until then.
pub proof fn everyone_is_fetched_safely(timetable: Timetable, off: Size, person: Size) {
  spec stops = timetable.plan.stops

  require off < stops.size, stops[off].action is :drop_off, stops[off].team.has(person)

  claim any on in off + 1..stops.size {
    stops[on].action is :pick_up
      and stops[on].team.has(person)
      and stops[on].turbine == stops[off].turbine
      and stay_is_safe(timetable.day, stops, off, on)
  }

  prove every on in off + 1..stops.size {
    if is_stay(stops[off], stops[on]) { stay_is_safe(timetable.day, stops, off, on) }
  } by {
    stays_are_safe(timetable, off, on)
  }
}

proof fn stays_are_safe(timetable: Timetable, off: Size, on: Size) {
  spec day = timetable.day
  spec stops = timetable.plan.stops

  require off < on < stops.size, is_stay(stops[off], stops[on])

  claim stay_is_safe(day, stops, off, on)

  prove Rule.return_time.holds(day, timetable.plan)
  prove Rule.sailing.holds(day, timetable.plan)
  prove every leg in off..on { leg_is_near(day, stops[leg], stops[leg + 1], stops[off]) } by {
    ends_cover_the_way(
      day,
      stops[leg].turbine.position,
      stops[leg + 1],
      stops[off].turbine.position,
    )
  }
}

// From `now` to the end of this stop's transfer, every minute is calm, and the boat is within the
// return time of its turbine all along each leg, beginning with the one from `boat_at`.
spec fn wait_is_safe(day: Day, so_far: SoFar, stops: [Stop], on: Size) -> Bool {
  require on < stops.size

  day.sea.stays_calm(so_far.now, stops[on].ends)
    and way_is_near(day, so_far.boat_at.position, stops[0], stops[on].turbine.position)
    and every leg in 0..on { leg_is_near(day, stops[leg], stops[leg + 1], stops[on]) }
}

// A team that's out at `now` is picked up from its job's turbine, and is safe until then. None of
// it takes part in an earlier transfer.
pub proof fn everyone_out_is_fetched_safely(timetable: Timetable, so_far: SoFar, job: Size) {
  spec (day, stops) = (timetable.day, timetable.plan.stops)

  require day.so_far is some(given) and identical(given, so_far), so_far.out.has(job)

  claim any on in 0..stops.size {
    stops[on].action is :pick_up
      and stops[on].job == job
      and stops[on].team == so_far.out[job].team
      and day.jobs.get(job)?.turbine == stops[on].turbine
      and wait_is_safe(day, so_far, stops, on)
      and every earlier in 0..on {
        every person in stops[on].team { not stops[earlier].team.has(person) }
      }
  }

  prove every on in 0..stops.size {
    if is_fetch(day, stops[on]) { wait_is_safe(day, so_far, stops, on) }
  } by {
    waits_are_safe(timetable, so_far, on)
  }
}

proof fn waits_are_safe(timetable: Timetable, so_far: SoFar, on: Size) {
  spec (day, stops) = (timetable.day, timetable.plan.stops)

  require day.so_far is some(given) and identical(given, so_far)
  require on < stops.size, is_fetch(day, stops[on])

  claim wait_is_safe(day, so_far, stops, on)

  spec target = stops[on].turbine.position
  prove Rule.return_time.holds(day, timetable.plan)
  prove Rule.sailing.holds(day, timetable.plan)

  // The rule covers both ends of each leg, and the first begins at `boat_at`.
  ends_cover_the_way(day, so_far.boat_at.position, stops[0], target)
  prove every leg in 0..on { leg_is_near(day, stops[leg], stops[leg + 1], stops[on]) } by {
    ends_cover_the_way(day, stops[leg].turbine.position, stops[leg + 1], target)
  }
}

pub proof fn no_transfer_is_rough(timetable: Timetable, at: Size) {
  spec stops = timetable.plan.stops

  require at < stops.size

  claim timetable.day.sea.stays_calm(stops[at].starts, stops[at].ends)

  // Every stop is a fetch or one end of a stay, and times only go forward, so its transfer lies
  // within that wait or stay.
  prove Rule.pickups.holds(timetable.day, timetable.plan)
  prove if is_fetch(timetable.day, stops[at]) {
    timetable.day.sea.stays_calm(stops[at].starts, stops[at].ends)
  } by {
    prove Rule.waves.holds(timetable.day, timetable.plan)
    no_way_out_is_quicker(timetable, at)
    every_stop_can_be_made(timetable, at)
    the_boat_is_home_in_time(timetable)
  }

  prove every off in 0..stops.size {
    every on in off + 1..stops.size {
      if is_stay(stops[off], stops[on]) and (at == off or at == on) {
        timetable.day.sea.stays_calm(stops[at].starts, stops[at].ends)
      }
    }
  } by {
    stays_are_safe(timetable, off, on)
    stops_are_in_order(timetable, off, on)
  }
}

// Every transfer takes time, and no two overlap.
pub proof fn stops_are_in_order(timetable: Timetable, earlier: Size, later: Size) {
  spec stops = timetable.plan.stops

  require earlier < later < stops.size
  decreases later

  claim stops[earlier].starts < stops[earlier].ends <= stops[later].starts < stops[later].ends

  if earlier + 1 < later { stops_are_in_order(timetable, earlier, later - 1) }
}

// Only someone who is aboard steps off, and only someone who isn't steps on.
pub proof fn nobody_crosses_from_elsewhere(timetable: Timetable, at: Size, person: Size) {
  spec stops = timetable.plan.stops

  require at < stops.size, stops[at].team.has(person)

  claim timetable.plan.passengers.has(person)
  claim is_aboard(timetable.day, person, stops[..at]) == (stops[at].action is :drop_off)

  prove Rule.pickups.holds(timetable.day, timetable.plan)
  prove Rule.head_count.holds(timetable.day, timetable.plan)
  prove if is_fetch(timetable.day, stops[at]) { timetable.day.starts_out(person) }
}

// The boat sails home with all of its passengers.
pub proof fn everyone_comes_home(timetable: Timetable) {
  spec plan = timetable.plan
  claim every person in plan.passengers { is_aboard(timetable.day, person, plan.stops) }
  claim if plan.stops.last() is some(last) { last.head_count == plan.passengers.size }
}
