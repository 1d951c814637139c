// A plan's signs as its visitors meet them, which is all that it takes to follow a trail.
import ./atlas { Atlas }
import ./panels { Panel, Panels, panel_at, panels_of }
import ./parts { Placement }
import ./plan { Plan }

// The atlas is always the plan's own. So are the panels, unless shortening is trying out others.
pub type Signage { pub readonly plan: Plan, pub readonly atlas: Atlas, pub readonly panels: Panels }
  claim @atlas.is_of(@plan) and stays_in(@plan, @atlas)

// Whether every way that a visitor could take ends at one of the plan's junctions.
spec fn stays_in(plan: Plan, atlas: Atlas) -> Bool {
  every way in atlas.ways { plan.junctions.has(way.to.junction) }
}

pub fn Signage.new(plan: Plan) -> Signage {
  claim identical(result.plan, plan)
  claim result.atlas == Atlas(plan) and result.panels == panels_of(plan, result.atlas)

  atlas = Atlas(plan)
  Signage { plan, atlas, panels: panels_of(plan, atlas) }
}

// A new block has no chosen corridor, so the atlas still serves, and only its own panel changes.
pub fn Signage.add_block(edit self, placement: Placement) {
  claim @plan.has_the_same_building(old @plan) and @plan.has_the_same_choices(old @plan)

  @plan.add_block(placement)
  @panels[placement.spot] = panel_at(@plan, @atlas, placement.spot)
}

// Hangs a panel in another's place, and returns that one. The plan's own sign stays as it was.
pub fn Signage.hang(edit self, take panel: Panel) -> ignorable Panel {
  claim identical(@plan, old @plan)

  spot = panel.spot
  replace(edit @panels[spot], panel)
}
