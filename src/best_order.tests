import ./route { Route, Timing }
import ./samples { calm_day, job, orders, random_day_at_sea, resumed }

// The sea is rough from 12:00, and only the team that's fetched last can finish.
fn one_can_finish(ann_priority: Int, bo_priority: Int) -> Day {
  var rough = calm_day([job(30, 60), job(31, 60)])
  rough.sea.forecast[12] = 2
  rough.jobs[0].priority = ann_priority
  rough.jobs[1].priority = bo_priority
  resumed(rough, "11:00", 30, [], [(0, [0], "11:50"), (1, [1, 2], "11:45")])
}

test "priority decides which job is finished, and then person-minutes do" {
  expect find(one_can_finish(1, 2)) == [0, 1]
  expect find(one_can_finish(2, 1)) == [1, 0]

  // Ann would lose 11 minutes, and Bo and Cai 6 each.
  expect find(one_can_finish(1, 1)) == [0, 1]
}

fn cost(day: Day, order: [JobId]) -> Timing? {
  Timing { ..(try Route.fetching(day, order)).timing, lateness: 0 }
}

test "no order is better" (seed: u32) {
  set_time_limit(120s)
  at_sea = random_day_at_sea(seed, 1 + seed % 6, 0)
  best = orders(at_sea.jobs_out()).filter_map(order => cost(at_sea, order)).min()
  match find(at_sea) {
    some(order) => { expect best is not none and cost(at_sea, order) == best }
    none => { expect best is none }
  }
}

// These are too many to try every order, but the two searches share nothing.
test "with 12 teams, there's an order just if the sea and the day allow one" {
  set_time_limit(120s)
  at_sea = Day { ..random_day_at_sea(each(0..12), 12, 0), return_minutes: 100 }
  expect (find(at_sea) is none) == (refusal.find(at_sea) is not none)
}
