// Follows one technician through the day.
import ./clock { Minute }
import ./day { JobId, PersonId }
import ./plan { Plan }

pub type Place = aboard | stepping_off(JobId) | on_turbine(JobId) | stepping_aboard(JobId)

// A spell lasts from the end of the one before it, or for the first, from when the boat leaves.
pub data Spell { place: Place, until: Minute }

// Returns a passenger's spells, from the start of the plan to the harbour. Some may take no time.
pub fn spells(plan: Plan, person: PersonId) -> List<Spell> {
  var found = List<Spell>()
  for stop in plan.stops {
    if not stop.team.has(person) { continue }
    (before, during) = match stop.action {
      :drop_off => (Place.aboard, Place.stepping_off(stop.job))
      :pick_up => (Place.on_turbine(stop.job), Place.stepping_aboard(stop.job))
    }

    found.push(Spell { place: before, until: stop.starts })
    found.push(Spell { place: during, until: stop.ends })
  }

  found + [Spell { place: :aboard, until: plan.returns }]
}
