// What a timetable guarantees about the boat's passage.
part of timetable

spec fn can_sail(day: Day, from: Site, leaves: Int, to: Site, arrives: Int) -> Bool {
  sailing.can_reach_rounded(day.boat.speed, arrives - leaves, from.position, to.position)
    and sailing.can_reach(day.boat.speed, arrives - leaves, from.position, to.position)
}

// The boat is quick enough for the leg to each stop, and the transfer waits for it and gets its
// time.
pub proof fn every_stop_can_be_made(timetable: Timetable, at: Size) {
  spec (day, plan) = (timetable.day, timetable.plan)
  spec stop = plan.stops[at]
  spec from = if at == 0 { day.harbour } else { plan.stops[at - 1].turbine }
  spec leaves = if at == 0 { plan.leaves } else { plan.stops[at - 1].ends }

  require at < plan.stops.size

  claim can_sail(day, from, leaves, stop.turbine, stop.arrives)
  claim stop.arrives <= stop.starts and stop.ends - stop.starts == day.boat.transfer_minutes

  prove Rule.sailing.holds(day, plan)
  sailing.enough_time(day.boat.speed, stop.arrives - leaves, from.position, stop.turbine.position)
}

pub proof fn the_boat_is_home_in_time(timetable: Timetable) {
  spec (day, plan) = (timetable.day, timetable.plan)

  claim day.leave_after <= plan.leaves and plan.returns <= day.back_by
  claim if plan.stops.last() is some(last) {
    can_sail(day, last.turbine, last.ends, day.harbour, plan.returns)
  }

  if plan.stops.last() is some(last) {
    sailing.enough_time(
      day.boat.speed,
      plan.returns - last.ends,
      last.turbine.position,
      day.harbour.position,
    )
  }
}

// No route gets to a stop sooner than sailing straight from the harbour would.
pub proof fn no_way_out_is_quicker(timetable: Timetable, at: Size) {
  spec (day, plan) = (timetable.day, timetable.plan)
  spec (harbour, stop) = (day.harbour.position, plan.stops[at])

  require at < plan.stops.size
  decreases at

  claim sailing.can_reach_rounded(
    day.boat.speed,
    stop.arrives - plan.leaves,
    harbour,
    stop.turbine.position,
  )

  every_stop_can_be_made(timetable, at)
  if at > 0 {
    spec last = plan.stops[at - 1]
    no_way_out_is_quicker(timetable, at - 1)
    every_stop_can_be_made(timetable, at - 1)
    sailing.no_detour_is_quicker(
      day.boat.speed,
      harbour,
      last.arrives - plan.leaves,
      last.turbine.position,
      stop.arrives - last.ends,
      stop.turbine.position,
      stop.arrives - plan.leaves,
    )
  }
}

// Nor does any get home from a stop sooner than sailing straight there would.
pub proof fn no_way_home_is_quicker(timetable: Timetable, at: Size) {
  spec (day, plan) = (timetable.day, timetable.plan)
  spec (harbour, stop) = (day.harbour.position, plan.stops[at])

  require at < plan.stops.size
  decreases plan.stops.size - at

  claim sailing.can_reach_rounded(
    day.boat.speed,
    plan.returns - stop.ends,
    stop.turbine.position,
    harbour,
  )

  the_boat_is_home_in_time(timetable)
  if at + 1 < plan.stops.size {
    spec next = plan.stops[at + 1]
    no_way_home_is_quicker(timetable, at + 1)
    every_stop_can_be_made(timetable, at + 1)
    sailing.no_detour_is_quicker(
      day.boat.speed,
      stop.turbine.position,
      next.arrives - stop.ends,
      next.turbine.position,
      plan.returns - next.ends,
      harbour,
      plan.returns - stop.ends,
    )
  }
}
