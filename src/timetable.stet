// A plan that has passed every rule, and what that means for the people who sail.
import ./day { Day, Site }
import ./plan { Plan, Stop, is_aboard, is_stay }
import ./rules { Rule }
import ./sailing

part passage, roll_call, work_done

// Only `approve` makes one, and nothing can change it afterward.
pub type Timetable { pub readonly day: Day, pub readonly plan: Plan }
  claim every rule: Rule { rule.holds(@day, @plan) }

// Fails with the first rule that the plan breaks.
pub fn approve(take day: Day, take plan: Plan) -> Timetable {
  claim succeeds == every rule: Rule { rule.holds(old day, old plan) }
  claim if succeeds { result.day == old day and result.plan == old plan }

  for rule in Rule.all {
    if not rule.holds(day, plan) { fail rule }
  }

  Timetable { day, plan }
}

// From the start of one stop's transfer to the end of a later one's, every minute is calm, and the
// boat is within the return time of the first stop's turbine all along each leg.
spec fn stay_is_safe(day: Day, stops: [Stop], off: Size, on: Size) -> Bool {
  require off < on < stops.size

  day.sea.stays_calm(stops[off].starts, stops[on].ends)
    and every leg in off..on { leg_is_near(day, stops[leg], stops[leg + 1], stops[off]) }
}

spec fn leg_is_near(day: Day, from: Stop, to: Stop, occupied: Stop) -> Bool {
  (a, b, target) = (from.turbine.position, to.turbine.position, occupied.turbine.position)
  sailing.can_reach_throughout(day.boat.speed, day.return_minutes, a, b, target)
}

// Whoever is dropped off is later picked up from that turbine, and is safe until then.
pub proof fn everyone_is_fetched_safely(timetable: Timetable, off: Size, person: Size) {
  spec stops = timetable.plan.stops

  require off < stops.size, stops[off].action is :drop_off, stops[off].team.has(person)

  claim any on in off + 1..stops.size {
    stops[on].action is :pick_up
      and stops[on].team.has(person)
      and stops[on].turbine == stops[off].turbine
      and stay_is_safe(timetable.day, stops, off, on)
  }

  prove Rule.pickups.holds(timetable.day, timetable.plan)
  prove every on in off + 1..stops.size {
    if is_stay(stops[off], stops[on]) { stay_is_safe(timetable.day, stops, off, on) }
  } by {
    stays_are_safe(timetable, off, on)
  }
}

proof fn stays_are_safe(timetable: Timetable, off: Size, on: Size) {
  spec day = timetable.day
  spec stops = timetable.plan.stops

  require off < on < stops.size, is_stay(stops[off], stops[on])

  claim stay_is_safe(day, stops, off, on)

  prove Rule.return_time.holds(day, timetable.plan)
  prove every leg in off..on { leg_is_near(day, stops[leg], stops[leg + 1], stops[off]) } by {
    spec (a, b) = (stops[leg].turbine.position, stops[leg + 1].turbine.position)
    sailing.ends_cover_the_leg(
      day.boat.speed,
      day.return_minutes,
      a,
      b,
      stops[off].turbine.position,
    )
  }
}

pub proof fn no_transfer_is_rough(timetable: Timetable, at: Size) {
  spec stops = timetable.plan.stops

  require at < stops.size

  claim timetable.day.sea.stays_calm(stops[at].starts, stops[at].ends)

  // Every stop is one end of a stay, and times only go forward, so its transfer lies within that
  // stay.
  prove Rule.pickups.holds(timetable.day, timetable.plan)
  prove every off in 0..stops.size {
    every on in off + 1..stops.size {
      if is_stay(stops[off], stops[on]) and (at == off or at == on) {
        timetable.day.sea.stays_calm(stops[at].starts, stops[at].ends)
      }
    }
  } by {
    stays_are_safe(timetable, off, on)
    stops_are_in_order(timetable, off, on)
  }
}

// Every transfer takes time, and no two overlap.
pub proof fn stops_are_in_order(timetable: Timetable, earlier: Size, later: Size) {
  spec stops = timetable.plan.stops

  require earlier < later < stops.size
  decreases later

  claim stops[earlier].starts < stops[earlier].ends <= stops[later].starts < stops[later].ends

  if earlier + 1 < later { stops_are_in_order(timetable, earlier, later - 1) }
}

// Only someone who is aboard steps off, and only someone who isn't steps on.
pub proof fn nobody_crosses_from_elsewhere(timetable: Timetable, at: Size, person: Size) {
  spec stops = timetable.plan.stops

  require at < stops.size, stops[at].team.has(person)

  claim timetable.plan.passengers.has(person)
  claim is_aboard(timetable.day, person, stops[..at]) == (stops[at].action is :drop_off)

  prove Rule.pickups.holds(timetable.day, timetable.plan)
}

// The boat sails home with as many as it took out.
pub proof fn everyone_comes_home(timetable: Timetable) {
  spec plan = timetable.plan
  claim every person in plan.passengers { is_aboard(timetable.day, person, plan.stops) }
  claim if plan.stops.last() is some(last) { last.head_count == plan.passengers.size }
}
