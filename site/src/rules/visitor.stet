// How a visitor decides where to go next. They know what an appointment letter would tell them,
// which is their destination's name, zone and level. They never see the atlas's routes.
import ./compass { arrow_for, heading_for }
import ./panels { Line, Panels }
import ./parts { DestinationId, Elevator, Junction, Level, Placement, Spot }
import ./ways { Way }

pub data Visitor { destination: DestinationId, goal: Junction, is_step_free: Bool }

// Where a visitor stands, and all that they remember. `came_by` is the way that brought them, or
// none if they've come from the street. `elevator` is the last one whose line they followed.
pub data Stance { at: Spot, came_by: Way? = none, elevator: Elevator? = none }

// `line` is what the visitor followed, or none if there was only one way to go. `elevator` is the
// one that they keep to afterwards.
pub data Step { at: Spot, line: Line?, way: Way, elevator: Elevator? }

pub fn Step.after(self) -> Stance { Stance { at: @way.to, came_by: @way, elevator: @elevator } }

// The block that was followed, on its sign.
pub fn Step.placement(self) -> Placement? { (try @line).block.at(@at) }

pub type Trouble = no_sign | not_listed | only_by_stairs | unclear_arrow | unclear_stop | circle

pub type Decision = go(Step) | lost(Trouble)

// How useful a line is to this visitor, with 0 for the best, or none if it's no use.
fn Visitor.rank(self, line: Line, here: Junction) -> Int? {
  // Nobody follows a line for somewhere else, or passes over their own destination's name.
  claim if line.block.subject is :destination(id) { (result is not none) == (id == @destination) }
  claim if line.block.subject is :zone(zone) {
    (result is not none) == (@goal.zone == zone and here.zone != @goal.zone)
  }

  claim if line.block.subject is :elevator(_) {
    (result is not none)
      == (here.level != @goal.level
        and [here.level, @goal.level].all(level => line.levels.has(level)))
  }

  match line.block.subject {
    :destination(id) if id == @destination => 0
    :zone(zone) if @goal.zone == zone and here.zone != zone => 1
    :elevator(_)
      if here.level != @goal.level
        and line.levels.has(here.level)
        and line.levels.has(@goal.level) => 2
    else => none
  }
}

pub fn Visitor.has_use_for(self, line: Line, here: Junction) -> Bool {
  @rank(line, here) is not none
}

fn Visitor.can_follow(self, line: Line, here: Junction) -> Bool {
  @rank(line, here) is not none and not (@is_step_free and line.has_stairs)
}

// Of two lines for the same place, each visitor takes the one that's meant for them. `kept` is the
// elevator that they last followed, and `pick` is the one that they'd choose, if they mind.
pub fn Visitor.best_line(
  self,
  lines: [Line],
  here: Junction,
  kept: Elevator?,
  pick: Elevator?,
) -> Line? {
  claim (result is none) == not lines.any(line => @can_follow(line, here))
  claim if result is some(line) { lines.has(line) and @can_follow(line, here) }

  // A name counts for more than a zone, and a zone for more than an elevator.
  claim if result is some(line) {
    every other in lines.filter(it => @can_follow(it, here)) {
      match other.block.subject {
        :destination(_) => line.block.subject is :destination(_)
        :zone(_) => line.block.subject is not :elevator(_)
        :elevator(_) => true
      }
    }
  }

  // Among elevators, they keep to their own if it's listed and of use. If not, any may be picked.
  claim if result is some(line) and line.block.subject is :elevator(taken) {
    every other in lines.filter(it => @can_follow(it, here)) {
      (other.elevator() != kept or kept == taken)
        and (other.elevator() != pick or pick == taken or kept == taken)
    }
  }

  usable = lines.filter(line => @can_follow(line, here))
  best = try usable.min_by(line => {
    (@rank(line, here) else 0, line.block.is_step_free != @is_step_free)
  })

  if best.elevator() is none { return best }
  picked = usable.first_where(line => line.elevator() == kept)
    else usable.first_where(line => line.elevator() == pick)
    else best

  // A file can list one elevator twice.
  usable.first_where(line => {
    line.elevator() == picked.elevator() and line.block.is_step_free == @is_step_free
  }) else picked
}

// A pick for each line that they might follow, ending with that of someone who doesn't mind.
pub fn Visitor.picks_among(
  self,
  lines: [Line],
  here: Junction,
  kept: Elevator?,
) -> List<Elevator?> {
  claim result.has(none)
  claim every pick: Elevator? {
    result.has(pick) or @best_line(lines, here, kept, pick) == @best_line(lines, here, kept, none)
  }

  listed = lines.filter_map(line => line.elevator())
  if listed.size < 2 { return [none] }
  usual = @best_line(lines, here, kept, none)
  listed.map(it => some(it)).filter(pick => @best_line(lines, here, kept, pick) != usual) + [none]
}

// The level that a line has this visitor ride to from here, or none if it has them walk.
fn Visitor.ride_for(self, line: Line, here: Junction) -> Level? {
  if line.block.subject is :elevator(elevator) and here.stop?.elevator == elevator {
    return @goal.level
  }

  line.pointer.level()
}

pub fn Visitor.can_take(self, way: Way) -> Bool { not (@is_step_free and way.means == :stairs) }

fn Visitor.is_shown(self, way: Way, line: Line, at: Spot, here: Junction) -> Bool {
  arrow = line.pointer.arrow() else return false
  way.from.side == heading_for(at.side, arrow) and way.ride() == @ride_for(line, here)
}

// Whether an exit goes back the way that the visitor came, or into the elevator that they've left.
// Its side doesn't tell, since a corridor can share one with another, or with doors.
pub fn leads_back(exit: Way, came_by: Way?) -> Bool {
  last = came_by else return false
  if last.ride() is not none { return exit.ride() is not none }
  exit.ride() is none and exit.to.junction == last.from.junction
}

// Whether a reason for being lost is true. None is if there's one clear way that they can take.
pub spec fn Visitor.is_true_trouble(
  self,
  trouble: Trouble,
  stance: Stance,
  pick: Elevator?,
  here: Junction,
  exits: [Way],
  panels: Panels,
) -> Bool {
  at = stance.at
  facing = panels.get(at)?.lines() else []
  if @best_line(facing, here, stance.elevator, pick) is some(line) {
    shown = exits.filter(way => @is_shown(way, line, at, here))
    return match trouble {
      :unclear_arrow => shown.size != 1 and @ride_for(line, here) is none
      :unclear_stop => shown.size != 1 and @ride_for(line, here) is not none
      :only_by_stairs => @is_step_free and shown.size == 1 and shown[0].means == :stairs
      else => false
    }
  }

  onward = exits.filter(way => not leads_back(way, stance.came_by))
  if onward.size == 1 and onward[0].ride() is none {
    return trouble == :only_by_stairs and @is_step_free and onward[0].means == :stairs
  }

  useful = facing.filter(line => @rank(line, here) is not none)
  match trouble {
    :no_sign => not panels.has(at)
    :not_listed => panels.has(at) and useful.is_empty()
    :only_by_stairs =>
      @is_step_free and not useful.is_empty() and useful.all(line => line.has_stairs)
    else => false
  }
}

// `exits` are the ways out of the junction `here`, which is where the visitor stands.
pub fn Visitor.decide(
  self,
  stance: Stance,
  pick: Elevator?,
  here: Junction,
  exits: [Way],
  panels: Panels,
) -> Decision {
  claim if result is :go(step) {
    step.at == stance.at and exits.has(step.way) and @can_take(step.way)
  }

  // Only following another elevator's line makes them forget their own.
  claim if result is :go(step) {
    step.elevator
      == if step.line?.block.subject is some(:elevator(it)) { some(it) } else { stance.elevator }
  }

  // A visitor never guesses. They take the one way that a line facing them points to, or else the
  // only way on that there is.
  claim if result is :go(step) {
    match step.line {
      some(line) => panels.has(step.at)
        and panels[step.at].lines().has(line)
        and @can_follow(line, here)
        and every way in exits { @is_shown(way, line, step.at, here) == (way == step.way) }
      none => every way in exits { leads_back(way, stance.came_by) == (way != step.way) }
    }
  }

  // They go where the arrow points, and not by a line marked for stairs if they can't use those.
  // This doesn't go through the helpers that the code uses.
  claim if result is :go(step) and step.line is some(line) {
    line.pointer.arrow() == arrow_for(step.at.side, step.way.from.side)
      and not (@is_step_free and line.has_stairs)
  }

  // They don't pass up a line, and nobody gets into an elevator without being told to.
  spec facing = panels.get(stance.at)?.lines() else []
  claim if result is :go(step) {
    step.line == @best_line(facing, here, stance.elevator, pick)
      and (step.line is not none or step.way.ride() is none)
  }

  claim if result is :lost(trouble) { @is_true_trouble(trouble, stance, pick, here, exits, panels) }

  (at, kept) = (stance.at, stance.elevator)
  lines = panels.get(at)?.lines() else []
  if @best_line(lines, here, kept, pick) is some(line) {
    [way] = exits.filter(exit => @is_shown(exit, line, at, here))
      else return :lost(if @ride_for(line, here) is none { :unclear_arrow } else { :unclear_stop })

    if not @can_take(way) { return :lost(:only_by_stairs) }
    return :go(Step { at, line, way, elevator: line.elevator() else kept })
  }

  // Nobody gets into an elevator without being told to.
  if exits.filter(exit => not leads_back(exit, stance.came_by)) is [way] and way.ride() is none {
    if not @can_take(way) { return :lost(:only_by_stairs) }
    return :go(Step { at, line: none, way, elevator: kept })
  }

  if lines.any(line => @rank(line, here) is not none) { return :lost(:only_by_stairs) }
  :lost(if panels.has(at) { :not_listed } else { :no_sign })
}
