// Compares the lines of generated hospitals with a plain search of their corridors and elevators.
// It shares no code with ways.stet, routes.stet or atlas.stet.
import ./atlas { Atlas }
import ./compass { arrow_for, bearing, distance }
import ./generated { elevator_maze, hospital, with_choices }
import ./panels { Pointer, line_for, panels_of }
import ./parts { Block, JunctionId, Placement, Subject }
import ./plan { Plan }

fn has_subject(plan: Plan, id: JunctionId, subject: Subject) -> Bool {
  match subject {
    :destination(it) => plan.destinations[it].junction == id
    :zone(zone) => plan.junctions[id].zone == zone
    :elevator(elevator) => plan.junctions[id].stop?.elevator == elevator
  }
}

fn walking(plan: Plan, a: JunctionId, b: JunctionId, block: Block) -> Int? {
  corridor = try plan.corridors.first_where(it => it.joins(a, b))
  if corridor.has_stairs and (block.is_step_free or block.subject is :elevator(_)) { return none }
  (from, to) = (plan.junctions[a], plan.junctions[b])
  Int(distance(from.point, to.point)) + 10 * (to.level - from.level).abs()
}

fn riding(plan: Plan, a: JunctionId, b: JunctionId) -> Int? {
  (from, to) = (plan.junctions[a], plan.junctions[b])
  if (try from.stop).elevator == (try to.stop).elevator and from.level != to.level {
    30
  } else {
    none
  }
}

// The least effort along a corridor and on to a block's subject, without coming back.
fn effort_along(plan: Plan, placement: Placement, far_end: JunctionId) -> Int? {
  var waiting: List<(Int, JunctionId)> = [
    (try walking(plan, placement.spot.junction, far_end, placement.block), far_end),
  ]
  var done: List<JunctionId> = [placement.spot.junction]
  loop {
    waiting.retain(it => not done.has(it.1))
    (effort, at) = copy (try waiting.min_by(it => it.0))
    if has_subject(plan, at, placement.block.subject) { return effort }
    done.push(at)
    for next, _ in plan.junctions {
      for step in [walking(plan, at, next, placement.block), riding(plan, at, next)] {
        if step is some(more) { waiting.push((effort + more, next)) }
      }
    }
  }
}

test "a chosen line points along its corridor by the easiest way on, and no other changes" (
  seed: u64,
) {
  before = if seed % 2 == 0 { hospital(seed) } else { elevator_maze(seed) }
  plan = with_choices(before, seed)
  (old_atlas, atlas) = (Atlas(before), Atlas(plan))
  for spot, panel in panels_of(plan, atlas) {
    for block in plan.blocks_at(spot) {
      line = panel.lines().first_where(it => it.block == block)
      expect panel.left_off.has(block) == (line is none)
      if plan.chosen_corridor(block.at(spot)) is some(far_end)
          and not has_subject(plan, spot.junction, block.subject) {
        effort = effort_along(plan, Placement { spot, block }, far_end)
        expect atlas.line_route(block.at(spot))?.effort == effort
        heading = bearing(plan.junctions[spot.junction].point, plan.junctions[far_end].point)
        expect line?.pointer == effort.map(_ => Pointer.go(arrow_for(spot.side, heading)))
      } else {
        expect line == line_for(before, old_atlas, block.at(spot))
      }
    }
  }
}
