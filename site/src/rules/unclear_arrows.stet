// The lines whose arrow fits two corridors, whether or not any trail follows them.
import ./atlas { Atlas }
import ./compass { heading_for }
import ./panels { Line }
import ./parts { Placement, Spot }
import ./plan { Plan }
import ./signage { Signage }
import ./ways { Way, is_in_plan }

// Whether two corridors, stairs or not, leave a junction by this side.
spec fn is_shared(plan: Plan, exit: Spot) -> Bool {
  opaque

  any one: Way {
    is_in_plan(plan, one) and one.ride() is none and one.from == exit and any other: Way {
      is_in_plan(plan, other) and other.ride() is none and other.from == exit and other != one
    }
  }
}

pub spec fn fits_two_corridors(plan: Plan, spot: Spot, line: Line) -> Bool {
  line.pointer.arrow() is some(arrow)
    and is_shared(plan, Spot { ..spot, side: heading_for(spot.side, arrow) })
}

// The sides of junctions that two corridors leave by.
fn shared_exits(atlas: Atlas) -> Set<Spot> {
  claim every plan: Plan {
    every exit: Spot {
      if atlas.is_of(plan) and is_shared(plan, exit) { result.has(exit) }
    }
  }

  var first = Map<Spot, Way>(), shared = Set<Spot>()
  for at, way in atlas.ways {
    invariant every it in atlas.ways[..at] {
      it.ride() is not none or first.get(it.from) == it or shared.has(it.from)
    }

    if way.ride() is not none { continue }
    if first.has(way.from) { shared.add(way.from) } else { first[way.from] = way }
  }

  shared
}

pub fn unclear_lines(signage: Signage) -> List<Placement> {
  claim every spot, panel in signage.panels {
    every line in panel.lines() {
      if fits_two_corridors(signage.plan, spot, line) { result.has(line.block.at(spot)) }
    }
  }

  shared = shared_exits(signage.atlas)
  var unclear = List<Placement>()
  for spot, panel in signage.panels {
    invariant every done, it in signage.panels {
      _rest.has(done) or every line in it.lines() {
        unclear.has(line.block.at(done)) or not points_at(line, done, shared)
      }
    }

    lines = panel.lines().filter(line => points_at(line, spot, shared))
    unclear.append(lines.map(line => line.block.at(spot)))
  }

  unclear
}

fn points_at(line: Line, spot: Spot, exits: Set<Spot>) -> Bool {
  arrow = line.pointer.arrow() else return false
  exits.has(Spot { ..spot, side: heading_for(spot.side, arrow) })
}
