// A plan as a file, which someone may have edited by hand before it's opened again.
import json
import ./plan { Plan }

pub data Damaged { reason: Text }

pub fn write(plan: Plan) -> Text { json.pretty(json.encode(plan)) }

// An unknown field is refused. If it were skipped, a misspelt `has_stairs` would make stairs
// step-free.
pub fn read(text: Str) -> Plan {
  claim if succeeds { result.is_unambiguous() }

  plan = json.decode_strict<Plan>(text) catch problem { fail Damaged { reason: "{problem}" } }
  refuse_clashes(plan)
  plan
}

// What the page's forms would refuse is refused in a file too.
fn refuse_clashes(plan: Plan) {
  claim succeeds == plan.is_unambiguous()

  for id, junction in plan.junctions {
    if plan.is_crowded(id, junction) {
      fail Damaged {
        reason: "junction {Int(id)} is at the same point as another on level {junction.level}",
      }
    }
  }

  for id, destination in plan.destinations {
    names = destination.wording
    if plan.is_name_taken(id, names) {
      fail Damaged {
        reason: "{names.english} / {names.french} shares a name with another destination",
      }
    }
  }
}
