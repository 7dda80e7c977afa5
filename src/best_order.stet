// Finds the best order in which to fetch a few teams that are out, if the boat does nothing else.
//
// It works back from the last pickup, since how long a team can be left to work depends only on the
// pickups that follow its own.
import ./day { Day, JobId }
import ./refusal

// Of the jobs that are cut short. Less is better, and priority outranks work.
data Loss {
  priority: Int = 0,
  work: Int = 0,  // in person-minutes
}

Loss is Ordered

// The last few pickups of an order, each put off for as long as the sea and `back_by` allow.
data Ending {
  order: List<JobId>,
  latest: Int,  // when the first of them has to start
  lost: Loss,
  way_home: Int,  // minutes from the start of the first to the harbour, with no waiting
  returns: Int,   // the soonest that the boat is home, given the waits for these teams
}

// Whichever pickups go before it, this makes as good a plan as the other would.
fn Ending.is_as_good_as(self, other: Ending) -> Bool {
  @latest >= other.latest
    and (@lost < other.lost
      or (@lost == other.lost and @way_home <= other.way_home and @returns <= other.returns))
}

// Of the orders that fit the sea and the day, this loses the least priority, then the least work,
// then is home soonest, and then sails least. At least one team has to be out.
pub fn find(day: Day) -> List<JobId>? {
  require 1 <= day.jobs_out().size <= refusal.most_teams_for_exact

  jobs = day.jobs_out()
  turbines = refusal.occupied(day)
  start = day.start()
  rough = day.sea.first_rough_minute(start.time)
  transfer = day.boat.transfer_minutes

  // For each set of teams, as a bit mask, these are the endings worth keeping that fetch just them,
  // by which comes first.
  var endings = List<List<List<Ending>>>()
  for set in 0..1 << jobs.size {
    endings.push(List.filled_by(jobs.size, first => {
      var kept = List<Ending>()
      if (set >> first) & 1 == 0 { return kept }
      rest = set - (1 << first)
      others = jobs.size - set.count_ones()
      reached =
        start.time + day.sailing_minutes(start.position, turbines[first]) + others * transfer
      if rest == 0 {
        leg = day.sailing_minutes(turbines[first], day.harbour.position)
        home = Ending {
          order: [],
          latest: min(day.back_by, rough + leg),
          lost: Loss {},
          way_home: 0,
          returns: 0,
        }

        extend(day, edit kept, jobs[first], transfer + leg, home, reached)
      }

      for next, options in endings[rest] {
        step = transfer + day.sailing_minutes(turbines[first], turbines[next])
        for ending in options { extend(day, edit kept, jobs[first], step, ending, reached) }
      }

      kept
    }))
  }

  whole = endings[endings.size - 1].flat_map(options => options)
  best = try whole.min_by(ending => {
    leg = day.sailing_minutes(start.position, day.jobs[ending.order[0]].turbine.position)
    (ending.lost, ending.returns, leg + ending.way_home)
  })

  best.order
}

// Puts a job's pickup `step` minutes ahead of an ending, and keeps that if it's worth keeping. The
// boat can't start this pickup before `reached`.
fn extend(day: Day, edit kept: List<Ending>, job: JobId, step: Int, rest: Ending, reached: Int) {
  latest = rest.latest - step
  if latest < reached { return }
  out = day.team_out(job) else panic("its team is out")
  minutes_left = max(out.ready_at - latest, 0)
  priority_lost = if minutes_left > 0 { day.jobs[job].priority } else { 0 }
  way_home = step + rest.way_home
  var longer = Ending {
    order: [],
    latest,
    lost: Loss {
      priority: rest.lost.priority + priority_lost,
      work: rest.lost.work + out.team.size * minutes_left,
    },
    way_home,
    returns: max(rest.returns, max(reached, out.ready_at - minutes_left) + way_home),
  }

  if kept.any(other => other.is_as_good_as(longer)) { return }
  kept.retain(other => not longer.is_as_good_as(other))
  longer.order = [job] + rest.order
  kept.push(longer)
}
