// What the coordinator knows before the day is planned.
import ./clock { Minute }
import ./sailing { Knots, Position }
import ./waves { Sea }

// The upper limit is far beyond any real day's, and keeps totals from overflowing.
pub type Count = Int where 1 <= it <= 1_000_000

// These are positions in a Day's lists.
pub type JobId = Size
pub type PersonId = Size

pub data Site { name: Text, position: Position }
pub data Technician { name: Text, skills: List<Text> }

pub data Job {
  name: Text,
  turbine: Site,
  minutes: Count,
  people: Count,
  skills: List<Text>,  // Somebody in the team has to have each of these.
  priority: Count,
}

pub data Boat {
  speed: Knots,
  seats: Count,             // for technicians
  transfer_minutes: Count,  // for one team, in either direction
}

pub data Day {
  harbour: Site,
  boat: Boat,
  leave_after: Minute,
  back_by: Minute,
  return_minutes: Size,
  sea: Sea,
  technicians: List<Technician>,
  jobs: List<Job>,
} where leave_after < back_by

pub fn Day.sailing_minutes(self, from: Position, to: Position) -> Size {
  sailing.sailing_minutes(@boat.speed, from, to)
}

pub fn Day.is_within_return_time(self, boat: Position, turbine: Position) -> Bool {
  claim if result {
    sailing.can_reach(@boat.speed, @return_minutes, boat, turbine)
  }

  // It only says no if the boat would be late, or have less than a metre to spare.
  claim result == sailing.can_reach_rounded(@boat.speed, @return_minutes, boat, turbine)

  proof sailing.enough_time(@boat.speed, @return_minutes, boat, turbine)
  @sailing_minutes(boat, turbine) <= @return_minutes
}
