// A slow visitor, who tries every run of picks one by one. They read the panels and walk the
// atlas's ways, and share no code with visitor.stet or trails.stet.
import ./compass { arrow_for }
import ./panels { Line }
import ./parts { Elevator, Placement, Spot }
import ./plan { Plan }
import ./survey { Survey }
import ./trails { Visit }
import ./ways { Way }

pub type Ending = arrives | stops(Spot) | circles(Spot)

// A way that was taken, and the last elevator that the visitor had followed by then.
pub data Move { way: Way, elevator: Elevator? }

// `followed` has the block whose line was followed for each move, if one was.
pub data Run { moves: List<Move>, followed: List<Placement?>, ending: Ending }

fn elevator_of(line: Line) -> Elevator? {
  if line.block.subject is :elevator(elevator) { elevator } else { none }
}

fn lines_to_pick(
  plan: Plan,
  survey: Survey,
  visit: Visit,
  at: Spot,
  kept: Elevator?,
) -> List<Line> {
  here = plan.junctions[at.junction]
  goal = plan.junctions[plan.destinations[visit.destination].junction]
  lines = (survey.signage.panels.get(at)?.lines() else [])
    .filter(line => not (visit.is_step_free and line.has_stairs))
    .sorted_by(line => line.block.is_step_free != visit.is_step_free)
  by_name = lines.filter(line => line.block.subject == :destination(visit.destination))
  by_zone = lines.filter(line => {
    line.block.subject is :zone(zone) and goal.zone == zone and here.zone != zone
  })

  if (by_name + by_zone).first() is some(line) { return [line] }
  useful = lines.filter(line => {
    here.level != goal.level and line.levels.has(here.level) and line.levels.has(goal.level)
  })

  // Of two lines for one elevator, theirs is the first.
  theirs = Elevator.all.filter_map(it => useful.first_where(line => elevator_of(line) == it))
  same = theirs.filter(line => elevator_of(line) == kept)
  if same.is_empty() { theirs } else { same }
}

// Where someone who does the lap from `moves[start]` for ever first begins to repeat themselves.
fn where_it_closes(moves: [Move], start: Int) -> Spot {
  lap = moves.size - start
  for count in lap..moves.size {
    if moves[count..].map(it => it.way) == moves[count - lap..start].map(it => it.way) {
      return moves[count - 1].way.to
    }
  }

  moves[moves.size - 1].way.to
}

// Each run of picks that begins with these moves.
pub fn runs_of(
  plan: Plan,
  survey: Survey,
  visit: Visit,
  moves: List<Move> = [],
  followed: List<Placement?> = [],
) -> List<Run> {
  (at, kept) = (moves.last()?.way.to else visit.entrance, moves.last()?.elevator)
  goal = plan.destinations[visit.destination].junction
  if at.junction == goal { return [Run { moves, followed, ending: :arrives }] }

  // For each line that they may pick, the moves that it could mean.
  exits = survey.signage.atlas.ways.filter(way => way.from.junction == at.junction)
  offered = lines_to_pick(plan, survey, visit, at, kept)
  var meanings = offered.map(line => {
    elevator = elevator_of(line)
    is_at_doors = elevator is not none and elevator == plan.junctions[at.junction].stop?.elevator
    ride = if is_at_doors { some(plan.junctions[goal].level) } else { line.pointer.level() }
    exits
      .filter(
        way => way.ride() == ride and line.pointer.arrow() == arrow_for(at.side, way.from.side)
      )
      .map(way => Move { way, elevator: if elevator is none { kept } else { elevator } })
  })

  if meanings.is_empty() {
    onward = exits.filter(way => match moves.last()?.way {
      none => true
      some(last) if last.ride() is none =>
        way.ride() is not none or way.to.junction != last.from.junction
      some(_) => way.ride() is none
    })

    if onward.any(way => way.ride() is not none) {
      return [Run { moves, followed, ending: :stops(at) }]
    }

    meanings.push(onward.map(way => Move { way, elevator: kept }))
  }

  var found = List<Run>()
  for i, meaning in meanings {
    if meaning is [move] and not (visit.is_step_free and move.way.means == :stairs) {
      further = moves + [move]
      longer = followed + [offered.get(i).map(line => Placement { spot: at, block: line.block })]
      match moves.find(move) {
        some(start) => found.push(Run {
          moves: further,
          followed: longer,
          ending: :circles(where_it_closes(moves, start)),
        })
        none => found.append(runs_of(plan, survey, visit, moves: further, followed: longer))
      }
    } else {
      found.push(Run { moves, followed, ending: :stops(at) })
    }
  }

  found
}
