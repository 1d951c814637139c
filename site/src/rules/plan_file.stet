// A plan as a file, which someone may have edited by hand before it's opened again.
import json { Json }
import ./parts { DestinationId, as_read }
import ./plan { Plan }

pub data Damaged { reason: Text }

pub fn write(plan: Plan) -> Text { json.pretty(json.encode(plan)) }

// What a file has to spell out, although a Corridor has a default for it.
data StatedCorridors is Json { corridors: List<StatedStairs> = [] }
data StatedStairs is Json { has_stairs: Bool }

// An unknown field is refused, and so is a corridor with no `has_stairs`. Otherwise a slip in
// typing that field would make stairs step-free.
pub fn read(text: Str) -> Plan {
  claim if succeeds { result.is_unambiguous() }

  plan = json.decode_strict<Plan>(text) catch problem { fail Damaged { reason: "{problem}" } }
  _ = json.decode<StatedCorridors>(text) catch problem { fail Damaged { reason: "{problem}" } }

  // What the page's forms would refuse is refused in a file too.
  refuse_crowding(plan)
  refuse_shared_names(plan)
  plan
}

fn refuse_crowding(plan: Plan) {
  claim succeeds == plan.has_junctions_apart()

  for id, junction in plan.junctions {
    if plan.is_crowded(id, junction) {
      fail Damaged {
        reason: "junction {Int(id)} is at the same point as another on level {junction.level}",
      }
    }
  }
}

// `Plan.is_name_taken` would do, but asking it of each destination compares every pair, which took
// 0.7 s for 200 of them. This makes one pass, and names the later of the two.
fn refuse_shared_names(plan: Plan) {
  claim if succeeds { plan.has_distinct_names() }
  claim if fails {
    any id, it in plan.destinations {
      any other_id, other in plan.destinations {
        id != other_id
          and (as_read(it.wording.english) == as_read(other.wording.english)
            or as_read(it.wording.french) == as_read(other.wording.french))
      }
    }
  }

  var english = Map<Text, DestinationId>(), french = Map<Text, DestinationId>()
  for id, destination in plan.destinations {
    invariant every key, owner in english {
      not _rest.has(owner)
        and plan.destinations.get(owner) is some(it)
        and as_read(it.wording.english) == key
    }

    invariant every key, owner in french {
      not _rest.has(owner)
        and plan.destinations.get(owner) is some(it)
        and as_read(it.wording.french) == key
    }

    invariant every owner, it in plan.destinations {
      _rest.has(owner)
        or (english.get(as_read(it.wording.english)) == owner
          and french.get(as_read(it.wording.french)) == owner)
    }

    names = destination.wording
    namesake = english.get(as_read(names.english)) else french.get(as_read(names.french))
    if namesake is some(other) {
      prove other != id and plan.destinations[other].wording.shares_a_name(names)
      fail Damaged {
        reason: "{names.english} / {names.french} shares a name with another destination",
      }
    }

    english[as_read(names.english)] = id
    french[as_read(names.french)] = id
  }
}
