// What a timetable guarantees about seats and the head count. These claims don't name the helpers
// that the rules use, so a slip in one of those can't change them too.
part of timetable

// This person began on a turbine, or one of these stops dropped them off, and none has picked them
// up since.
spec fn is_out(day: Day, person: Size, stops: [Stop]) -> Bool {
  (began_out(day, person) and is_passed_by(person, stops, 0)) or any off in 0..stops.size {
    stops[off].action is :drop_off
      and stops[off].team.has(person)
      and is_passed_by(person, stops, off + 1)
  }
}

spec fn began_out(day: Day, person: Size) -> Bool {
  day.so_far is some(so_far) and any _, out in so_far.out { out.team.has(person) }
}

spec fn is_passed_by(person: Size, stops: [Stop], from: Size) -> Bool {
  every later in from..stops.size {
    not (stops[later].action is :pick_up and stops[later].team.has(person))
  }
}

// The passengers are so many different technicians, and the boat seats them all.
pub proof fn everyone_is_seated(timetable: Timetable) {
  spec passengers = timetable.plan.passengers

  claim passengers.all_distinct(person => person)
  claim every person in passengers { person < timetable.day.technicians.size }
  claim passengers.size <= timetable.day.boat.seats
  claim every stop in timetable.plan.stops { stop.head_count <= timetable.day.boat.seats }
}

// At sea, the passengers are just those who are aboard or out.
pub proof fn nobody_joins_at_sea(timetable: Timetable, person: Size) {
  spec day = timetable.day

  claim if day.so_far is some(so_far) {
    timetable.plan.passengers.has(person) == (so_far.aboard.has(person) or began_out(day, person))
  }

  prove Rule.pickups.holds(day, timetable.plan)
  prove Rule.head_count.holds(day, timetable.plan)
}

pub proof fn every_team_fits_the_boat(timetable: Timetable, at: Size) {
  spec plan = timetable.plan

  require at < plan.stops.size

  claim plan.stops[at].team.size <= timetable.day.boat.seats

  every_team_suits_its_job(timetable, at)
  pigeonhole(plan.stops[at].team, person => person, plan.passengers)
}

// After each stop, the count is that of the passengers who aren't on a turbine. It's also the count
// before the stop, with the team taken off or added.
pub proof fn head_count_is_exact(timetable: Timetable, at: Size) {
  spec plan = timetable.plan
  spec stop = plan.stops[at]
  spec at_first = if timetable.day.so_far is some(so_far) {
    so_far.aboard.size
  } else {
    plan.passengers.size
  }

  spec before = if at == 0 { at_first } else { plan.stops[at - 1].head_count }

  require at < plan.stops.size

  claim stop.head_count
    == plan.passengers.count(person => not is_out(timetable.day, person, plan.stops[..at + 1]))
  claim stop.head_count == match stop.action {
    :drop_off => before - stop.team.size
    :pick_up => before + stop.team.size
  }

  spec (earlier, through, team) = (plan.stops[..at], plan.stops[..at + 1], stop.team)
  prove Rule.head_count.holds(timetable.day, plan)
  prove Rule.teams.holds(timetable.day, plan)
  prove every person in plan.passengers {
    is_aboard(timetable.day, person, through) == not is_out(timetable.day, person, through)
  } by {
    aboard_unless_out(timetable.day, person, through)
  }

  count_same(
    plan.passengers,
    person => is_aboard(timetable.day, person, through),
    person => not is_out(timetable.day, person, through),
  )

  // The whole team changes sides, and nobody else does.
  prove every person in team {
    is_aboard(timetable.day, person, earlier) == (stop.action is :drop_off)
  } by {
    nobody_crosses_from_elsewhere(timetable, at, person)
  }

  prove every person in plan.passengers {
    is_aboard(timetable.day, person, through)
      == if team.has(person) {
        stop.action is :pick_up
      } else {
        is_aboard(timetable.day, person, earlier)
      }
  } by {
    stop_moves_its_team(timetable.day, person, plan.stops, at)
  }

  everyone_is_seated(timetable)
  every_team_suits_its_job(timetable, at)
  members_are_counted_once(plan.passengers, team)
  if timetable.day.so_far is some(so_far) {
    nobody_is_aboard_twice(timetable)
    members_are_counted_once(plan.passengers, so_far.aboard)
    count_same(
      plan.passengers,
      person => so_far.aboard.has(person),
      person => is_aboard(timetable.day, person, plan.stops[..0]),
    )
  }

  prove before == plan.passengers.count(person => is_aboard(timetable.day, person, earlier))
  spec (fuller, emptier) = if stop.action is :drop_off {
    (earlier, through)
  } else {
    (through, earlier)
  }

  counts_add(
    plan.passengers,
    person => is_aboard(timetable.day, person, fuller),
    person => is_aboard(timetable.day, person, emptier),
    person => team.has(person),
  )
}

proof fn nobody_is_aboard_twice(timetable: Timetable) {
  claim if timetable.day.so_far is some(so_far) { so_far.aboard.all_distinct(person => person) }
}

proof fn aboard_unless_out(day: Day, person: Size, stops: [Stop]) {
  require stops.size <= 1 << 48
  claim is_aboard(day, person, stops) == not is_out(day, person, stops)
}

proof fn stop_moves_its_team(day: Day, person: Size, stops: [Stop], at: Size) {
  require at < stops.size <= 1 << 48
  claim is_aboard(day, person, stops[..at + 1])
    == if stops[at].team.has(person) {
      stops[at].action is :pick_up
    } else {
      is_aboard(day, person, stops[..at])
    }
}

proof fn counts_add(
  people: [Size],
  whole: fn(Size) -> Bool,
  one: fn(Size) -> Bool,
  other: fn(Size) -> Bool,
) {
  require every person in people { Int(whole(person)) == Int(one(person)) + Int(other(person)) }
  claim people.count(whole) == people.count(one) + people.count(other)
}

proof fn members_are_counted_once(people: [Size], team: [Size]) {
  require people.all_distinct(person => person), team.all_distinct(person => person)
  require every person in team { people.has(person) }
  claim people.count(person => team.has(person)) == team.size

  spec members = people.filter(person => team.has(person))
  pigeonhole(members, person => person, team)
  pigeonhole(team, person => person, members)
}

// Nobody is dropped off again until they have been fetched from where they were left.
pub proof fn nobody_is_out_twice(timetable: Timetable, first: Size, second: Size, person: Size) {
  spec stops = timetable.plan.stops

  require first < second < stops.size
  require stops[first].action is :drop_off, stops[first].team.has(person)
  require stops[second].action is :drop_off, stops[second].team.has(person)

  claim any on in first + 1..second {
    stops[on].action is :pick_up
      and stops[on].team.has(person)
      and stops[on].turbine == stops[first].turbine
  }
}
