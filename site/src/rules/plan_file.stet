// A plan as a file, which someone may have edited by hand before it's opened again.
import json
import ./plan { Plan }

pub fn write(plan: Plan) -> Text { json.pretty(json.encode(plan)) }

// An unknown field is refused. If it were skipped, a misspelt `has_stairs` would make stairs
// step-free.
pub fn read(text: Str) -> Plan { json.decode_strict<Plan>(text) }
