// What's unclear in a plan, although its trails may all arrive. The visitor in visitor.stet goes by
// ids, but a real one has only the words on the signs, and a planner goes by the map.
import ./atlas { Atlas, subjects_of }
import ./compass { heading_for }
import ./following { can_come_back, undone_lines }
import ./geometry { End, place_of, spans_of }
import ./panels { Line, Panels, wording_of }
import ./parts { Corridor, Junction, JunctionId, Placement, Spot, Subject, as_read }
import ./plan { Plan }
import ./survey { Survey }
import ./trails { Visit, is_due }
import ./ways { Way, is_in_plan }

pub type Clash =
  | namesakes(Subject, Subject)
  | blank(Subject)
  | crowded(JunctionId)
  | unjoined(JunctionId, Corridor)
  | crossing(Corridor, Corridor)
  | undone(Placement)
  | unclear(Placement)

// Both of a subject's names, as keys to compare.
data Reading { subject: Subject, english: Text, french: Text }

fn reading_of(plan: Plan, subject: Subject) -> Reading {
  wording = wording_of(plan, subject)
  Reading { subject, english: as_read(wording.english), french: as_read(wording.french) }
}

fn Reading.has(self, name: Str) -> Bool { @english == name or @french == name }

// These are reported and not refused. A planner may mean to name a zone after its one ward, and a
// plan that was saved with a clash mustn't be lost.
pub fn clashes_in(plan: Plan, survey: Survey) -> List<Clash> {
  require survey.atlas.ways.all(way => plan.junctions.has(way.to.junction))

  // If there's none, no two things in the building share a name, and no two junctions a point.
  claim if result.is_empty() {
    plan.has_junctions_apart() and every one in subjects_of(plan) {
      every other in subjects_of(plan) {
        one == other or not wording_of(plan, one).shares_a_name(wording_of(plan, other))
      }
    }
  }

  // Whichever elevators are picked, nobody comes back from a chosen corridor without a warning.
  claim every visit: Visit {
    every line: Placement {
      if is_due(plan, visit) and can_come_back(plan, survey.atlas, survey.panels, visit, line) {
        result.has(:undone(line))
      }
    }
  }

  // Nor does any arrow fit two corridors without one.
  claim every spot, panel in survey.panels {
    every line in panel.lines() {
      if survey.atlas.is_of(plan) and fits_two_corridors(plan, spot, line) {
        result.has(:unclear(Placement { spot, block: line.block }))
      }
    }
  }

  readings = subjects_of(plan).map(subject => reading_of(plan, subject))
  namesakes_among(readings)
    + readings.filter(it => it.has("")).map(it => Clash.blank(it.subject))
    + plan.junctions.keys()
      .filter(id => plan.is_crowded(id, plan.junctions[id]))
      .map(id => Clash.crowded(id))
    + unjoined_in(plan)
    + crossings_in(plan)
    + undone_lines(plan, survey.atlas, survey.panels).keys().map(line => Clash.undone(line))
    + unclear_lines(survey.atlas, survey.panels).map(line => Clash.unclear(line))
}

// Whether two corridors, stairs or not, leave a junction by this side.
spec fn is_shared(plan: Plan, exit: Spot) -> Bool {
  opaque

  any one: Way {
    is_in_plan(plan, one) and one.ride() is none and one.from == exit and any other: Way {
      is_in_plan(plan, other) and other.ride() is none and other.from == exit and other != one
    }
  }
}

spec fn fits_two_corridors(plan: Plan, spot: Spot, line: Line) -> Bool {
  line.pointer.arrow() is some(arrow)
    and is_shared(plan, Spot { ..spot, side: heading_for(spot.side, arrow) })
}

// The sides of junctions that two corridors leave by.
fn shared_exits(atlas: Atlas) -> Set<Spot> {
  claim every plan: Plan {
    every exit: Spot {
      if atlas.is_of(plan) and is_shared(plan, exit) { result.has(exit) }
    }
  }

  var first = Map<Spot, Way>(), shared = Set<Spot>()
  for at, way in atlas.ways {
    invariant every it in atlas.ways[..at] {
      it.ride() is not none or first.get(it.from) == it or shared.has(it.from)
    }

    if way.ride() is not none { continue }
    if first.has(way.from) { shared.add(way.from) } else { first[way.from] = way }
  }

  shared
}

// The lines whose arrows fit two corridors.
fn unclear_lines(atlas: Atlas, panels: Panels) -> List<Placement> {
  claim every plan: Plan {
    every spot, panel in panels {
      every line in panel.lines() {
        if atlas.is_of(plan) and fits_two_corridors(plan, spot, line) {
          result.has(Placement { spot, block: line.block })
        }
      }
    }
  }

  shared = shared_exits(atlas)
  var unclear = List<Placement>()
  for spot, panel in panels {
    invariant every at, it in panels {
      _rest.has(at) or every line in it.lines() {
        unclear.has(Placement { spot: at, block: line.block }) or not points_at(line, at, shared)
      }
    }

    lines = panel.lines().filter(line => points_at(line, spot, shared))
    unclear.append(lines.map(line => Placement { spot, block: line.block }))
  }

  unclear
}

fn points_at(line: Line, spot: Spot, exits: Set<Spot>) -> Bool {
  arrow = line.pointer.arrow() else return false
  exits.has(Spot { ..spot, side: heading_for(spot.side, arrow) })
}

// The junctions that lie on a corridor which runs past them. On the map they look joined to it.
fn unjoined_in(plan: Plan) -> List<Clash> {
  spans_of(plan).flat_map(span => {
    corridor = span.corridor
    plan.junctions
      .filter((id, it) => {
        if corridor.touches(id) or not span.is_drawn_on(it.level) { return false }
        span.covers(place_of(it.point), :drawn)
          or is_at_a_joint(plan, id, it, span.from)
          or is_at_a_joint(plan, id, it, span.to)
      })
      .map((id, _) => Clash.unjoined(id, corridor))
  })
}

// Whether a junction lies where two corridors meet, and isn't joined there.
fn is_at_a_joint(plan: Plan, id: JunctionId, junction: Junction, end: End) -> Bool {
  end.covers(junction) and plan.far_ends(end.id).size > 1 and not plan.are_joined(id, end.id)
}

// The pairs of corridors that cross. Someone standing there has a choice that no trail knows of.
fn crossings_in(plan: Plan) -> List<Clash> {
  spans = spans_of(plan)
  var clashes = List<Clash>()
  for at, one in spans {
    for other in spans[at + 1..] {
      if one.crosses(other) { clashes.push(:crossing(one.corridor, other.corridor)) }
    }
  }

  clashes
}

fn namesakes_among(readings: [Reading]) -> List<Clash> {
  claim result.is_empty() == every later in 0..readings.size {
    every earlier in 0..later {
      not (readings[earlier].has(readings[later].english)
        or readings[earlier].has(readings[later].french))
    }
  }

  var clashes = List<Clash>()
  for at, later in readings {
    for earlier in readings[..at] {
      if earlier.has(later.english) or earlier.has(later.french) {
        clashes.push(:namesakes(earlier.subject, later.subject))
      }
    }
  }

  clashes
}
