// Gathers what's unclear in a plan, although its trails may all arrive.
import ./atlas { subjects_of }
import ./namesakes { namesakes_among, reading_of }
import ./overlaps { crossings_in, crowded_in, unjoined_in }
import ./panels { wording_of }
import ./parts { Corridor, JunctionId, Placement, Subject }
import ./round_trips { can_come_back, round_trips_in }
import ./signage { Signage }
import ./trails { Visit, is_due }
import ./unclear_arrows { fits_two_corridors, unclear_lines }

pub type Clash =
  | namesakes(Subject, Subject)
  | blank(Subject)
  | crowded(JunctionId)
  | unjoined(JunctionId, Corridor)
  | crossing(Corridor, Corridor)
  | round_trip(Placement)  // Its visitors set off along its chosen corridor, and come back.
  | unclear(Placement)

// These are reported and not refused. A planner may mean to name a zone after its one ward, and a
// plan that was saved with a clash mustn't be lost.
pub fn clashes_in(signage: Signage) -> List<Clash> {
  // If there's none, no two things in the building share a name, and no two junctions a point.
  claim if result.is_empty() {
    signage.plan.has_junctions_apart() and every one in subjects_of(signage.plan) {
      every other in subjects_of(signage.plan) {
        one == other
          or not wording_of(signage.plan, one).shares_a_name(wording_of(signage.plan, other))
      }
    }
  }

  // Whichever elevators are picked, nobody comes back from a chosen corridor without a warning.
  claim every visit: Visit {
    every placement: Placement {
      if is_due(signage.plan, visit) and can_come_back(signage, visit, placement) {
        result.has(:round_trip(placement))
      }
    }
  }

  // Nor does any arrow fit two corridors without one.
  claim every spot, panel in signage.panels {
    every line in panel.lines() {
      if fits_two_corridors(signage.plan, spot, line) { result.has(:unclear(line.block.at(spot))) }
    }
  }

  plan = signage.plan
  readings = subjects_of(plan).map(subject => reading_of(plan, subject))
  namesakes_among(readings).map(((one, other)) => Clash.namesakes(one, other))
    + readings.filter(it => it.is_blank()).map(it => Clash.blank(it.subject))
    + crowded_in(plan).map(id => Clash.crowded(id))
    + unjoined_in(plan).map(((id, corridor)) => Clash.unjoined(id, corridor))
    + crossings_in(plan).map(((one, other)) => Clash.crossing(one, other))
    + round_trips_in(signage).keys().map(it => Clash.round_trip(it))
    + unclear_lines(signage).map(it => Clash.unclear(it))
}
