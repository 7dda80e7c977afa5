// What a timetable guarantees about the boat's passage.
part of timetable

spec fn can_sail(day: Day, from: Site, leaves: Int, to: Site, arrives: Int) -> Bool {
  sailing.can_reach_rounded(day.boat.speed, arrives - leaves, from.position, to.position)
    and sailing.can_reach(day.boat.speed, arrives - leaves, from.position, to.position)
}

spec fn origin(day: Day) -> Site {
  if day.so_far is some(so_far) { so_far.boat_at } else { day.harbour }
}

// The boat is quick enough for the leg to each stop, and the transfer waits for it and gets its
// time.
pub proof fn every_stop_can_be_made(timetable: Timetable, at: Size) {
  spec (day, plan) = (timetable.day, timetable.plan)
  spec stop = plan.stops[at]
  spec from = if at == 0 { origin(day) } else { plan.stops[at - 1].turbine }
  spec leaves = if at == 0 { plan.leaves } else { plan.stops[at - 1].ends }

  require at < plan.stops.size

  claim can_sail(day, from, leaves, stop.turbine, stop.arrives)
  claim stop.arrives <= stop.starts and stop.ends - stop.starts == day.boat.transfer_minutes

  prove Rule.sailing.holds(day, plan)
  sailing.enough_time(day.boat.speed, stop.arrives - leaves, from.position, stop.turbine.position)
}

// It's also quick enough to sail to the mooring, stay there, and sail on to the stop.
pub proof fn every_layover_can_be_made(timetable: Timetable, at: Size) {
  spec (day, plan) = (timetable.day, timetable.plan)
  spec stop = plan.stops[at]
  spec from = if at == 0 { origin(day) } else { plan.stops[at - 1].turbine }
  spec leaves = if at == 0 { plan.leaves } else { plan.stops[at - 1].ends }

  require at < plan.stops.size

  claim if stop.layover is some(layover) {
    day.mooring is some(mooring)
      and can_sail(day, from, leaves, mooring.site, layover.arrives)
      and layover.arrives < layover.leaves
      and can_sail(day, mooring.site, layover.leaves, stop.turbine, stop.arrives)
  }

  prove Rule.sailing.holds(day, plan)
  if stop.layover is some(layover) and day.mooring is some(mooring) {
    spec buoy = mooring.site.position
    sailing.enough_time(day.boat.speed, layover.arrives - leaves, from.position, buoy)
    sailing.enough_time(day.boat.speed, stop.arrives - layover.leaves, buoy, stop.turbine.position)
  }
}

pub proof fn the_boat_is_home_in_time(timetable: Timetable) {
  spec (day, plan) = (timetable.day, timetable.plan)

  spec from = if plan.stops.last() is some(last) { last.turbine } else { origin(day) }
  spec leaves = if plan.stops.last() is some(last) { last.ends } else { plan.leaves }

  claim if day.so_far is some(so_far) {
    plan.leaves == so_far.now
  } else {
    day.leave_after <= plan.leaves
  }

  claim can_sail(day, from, leaves, day.harbour, plan.returns) and plan.returns <= day.back_by

  sailing.enough_time(day.boat.speed, plan.returns - leaves, from.position, day.harbour.position)
}

// No route gets to a stop sooner than sailing straight from the start would.
pub proof fn no_way_out_is_quicker(timetable: Timetable, at: Size) {
  spec (day, plan) = (timetable.day, timetable.plan)
  spec (start, stop) = (origin(day).position, plan.stops[at])

  require at < plan.stops.size
  decreases at

  claim sailing.can_reach_rounded(
    day.boat.speed,
    stop.arrives - plan.leaves,
    start,
    stop.turbine.position,
  )

  every_stop_can_be_made(timetable, at)
  if at > 0 {
    spec last = plan.stops[at - 1]
    no_way_out_is_quicker(timetable, at - 1)
    every_stop_can_be_made(timetable, at - 1)
    sailing.no_detour_is_quicker(
      day.boat.speed,
      start,
      last.arrives - plan.leaves,
      last.turbine.position,
      stop.arrives - last.ends,
      stop.turbine.position,
      stop.arrives - plan.leaves,
    )
  }
}

// Nor does any get home from a stop sooner than sailing straight there would.
pub proof fn no_way_home_is_quicker(timetable: Timetable, at: Size) {
  spec (day, plan) = (timetable.day, timetable.plan)
  spec (harbour, stop) = (day.harbour.position, plan.stops[at])

  require at < plan.stops.size
  decreases plan.stops.size - at

  claim sailing.can_reach_rounded(
    day.boat.speed,
    plan.returns - stop.ends,
    stop.turbine.position,
    harbour,
  )

  the_boat_is_home_in_time(timetable)
  if at + 1 < plan.stops.size {
    spec next = plan.stops[at + 1]
    no_way_home_is_quicker(timetable, at + 1)
    every_stop_can_be_made(timetable, at + 1)
    sailing.no_detour_is_quicker(
      day.boat.speed,
      stop.turbine.position,
      next.arrives - stop.ends,
      next.turbine.position,
      plan.returns - next.ends,
      harbour,
      plan.returns - stop.ends,
    )
  }
}

// Nor from one stop to a later one.
pub proof fn no_way_between_is_quicker(timetable: Timetable, from: Size, to: Size) {
  spec (day, stops) = (timetable.day, timetable.plan.stops)
  spec (start, leaves) = (stops[from].turbine.position, stops[from].ends)

  require from < to < stops.size
  decreases to

  claim sailing.can_reach_rounded(
    day.boat.speed,
    stops[to].arrives - leaves,
    start,
    stops[to].turbine.position,
  )

  every_stop_can_be_made(timetable, to)
  if from + 1 < to {
    spec last = stops[to - 1]
    no_way_between_is_quicker(timetable, from, to - 1)
    every_stop_can_be_made(timetable, to - 1)
    sailing.no_detour_is_quicker(
      day.boat.speed,
      start,
      last.arrives - leaves,
      last.turbine.position,
      stops[to].arrives - last.ends,
      stops[to].turbine.position,
      stops[to].arrives - leaves,
    )
  }
}

// So there's time to sail straight from the start to the harbour.
pub proof fn no_way_at_all_is_quicker(timetable: Timetable) {
  spec (day, plan) = (timetable.day, timetable.plan)
  spec (start, harbour) = (day.start().position, day.harbour.position)

  claim day.start().time + day.sailing_minutes(start, harbour) <= day.back_by

  the_boat_is_home_in_time(timetable)
  sailing.enough_time(day.boat.speed, plan.returns - plan.leaves, start, harbour)
  if plan.stops.first() is some(stop) {
    every_stop_can_be_made(timetable, 0)
    no_way_home_is_quicker(timetable, 0)
    sailing.no_detour_is_quicker(
      day.boat.speed,
      start,
      stop.arrives - plan.leaves,
      stop.turbine.position,
      plan.returns - stop.ends,
      harbour,
      plan.returns - plan.leaves,
    )
  }
}
