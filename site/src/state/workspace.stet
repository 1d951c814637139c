// What the planner is looking at. A choice can outlive what it names, as after an Undo, so the
// live values here give only what's still in the plan.
import ../rules/compass { Heading }
import ../rules/parts { Junction, JunctionId, Level, Spot }
import ../rules/plan { Plan, Refusal }
import ./project

pub table Tab  | label: Str {
  corridors    | "Corridors"
  destinations | "Destinations"
  signs        | "Signs"
  trails       | "Trails"
  drawings     | "Drawings"
}

pub var tab = Tab.signs
pub var plans_opened = 0

// The example's atrium shows most of what a sign can do.
var chosen_junction: JunctionId? = JunctionId(3)
var chosen_side: Heading? = :south
var chosen_level: Level = 1

// Once anything is entered in its form, the Destinations tab holds a junction of its own, or none,
// whatever other tabs choose. `seen` is that junction as it was after the last change to the plan.
type Hold = free | nothing | at(id: JunctionId, seen: Junction)

var hold = Hold.free

live wanted_junction: JunctionId? = match (@tab, @hold) {
  (:destinations, :at(id, _)) => id
  (:destinations, :nothing) => none
  else => @chosen_junction
}

pub live junction: JunctionId? = if @wanted_junction is some(id)
    and project.plan.junctions.has(id) {
  id
} else {
  none
}

pub live levels: List<Level> = project.plan.levels()

// The map stays with the chosen junction, even if that's moved to another level.
pub live level: Level = if @junction is some(id) {
  project.plan.junctions[id].level
} else if @levels.has(@chosen_level) {
  @chosen_level
} else {
  @levels.first() else 1
}

pub live spot: Spot? = if @junction is some(id) { spot_at(id) } else { none }

// The sides of a junction that people come in by, or that a sign faces.
pub fn sides_of(id: JunctionId) -> List<Heading> {
  Heading.all.filter(side => {
    place = Spot { junction: id, side }
    project.plan.signs.has(place) or project.survey.approaches.has(place)
  })
}

fn spot_at(id: JunctionId) -> Spot? {
  spots = sides_of(id).map(side => Spot { junction: id, side })
  spots.first_where(it => @chosen_side == it.side)
    else spots.first_where(it => project.plan.signs.has(it))
    else spots.first()
}

pub fn open(chosen: Tab) { @tab = chosen }

pub fn show_level(chosen: Level) {
  if chosen != @level {
    @chosen_junction = none
    if @tab == :destinations and @hold != :free { @hold = :nothing }
  }

  @chosen_level = chosen
}

pub fn choose_junction(id: JunctionId) {
  chosen = project.plan.junctions.get(id) else return
  (@chosen_junction, @chosen_side, @chosen_level) = (id, none, chosen.level)
  if @tab == :destinations { @hold = :at(id, chosen) }
}

pub fn hold_junction() {
  @hold = if @junction is some(id) { :at(id, project.plan.junctions[id]) } else { :nothing }
}

// The junction that was held stays chosen, until any tab chooses another.
pub fn release_junction() {
  if @hold == :free { return }
  (@chosen_junction, @chosen_level) = (@junction, @level)
  @hold = :free
}

// A junction's number can pass to another, after a removal or when Undo brings back another plan.
// No one edit both renames and moves a junction, so one that differs in both ways is another.
task follow_held_junction {
  restart on project.plan.junctions

  :at(id, seen) = copy @hold else return
  @hold = if project.plan.junctions.get(id) is some(now)
      and (now.name == seen.name or (now.level, now.point) == (seen.level, seen.point)) {
    :at(id, now)
  } else {
    :nothing
  }
}

pub fn choose_spot(chosen: Spot) {
  choose_junction(chosen.junction)
  @chosen_side = chosen.side
}

pub fn open_sign(chosen: Spot) {
  @tab = :signs  // This comes first, so that the sign's junction isn't chosen for a destination.
  choose_spot(chosen)
}

// Makes a change that adds a junction, and then chooses that one.
pub fn build(add: fn(edit Plan) -> JunctionId fails Refusal) {
  var added: JunctionId? = none
  project.change(plan => added = add(edit plan))
  if added is some(id) { choose_junction(id) }
}

// Forgets what was chosen in another plan.
pub fn start_over(first: Tab) {
  @plans_opened += 1
  (@tab, @chosen_junction, @chosen_level, @hold) = (first, none, 1, :free)
  if project.plan.corridors.first() is some(corridor) { choose_junction(corridor.to) }
}
