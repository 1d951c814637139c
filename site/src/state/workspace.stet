// What the planner is looking at. A choice can outlive what it names, as after an Undo, so the
// live values here give only what's still in the plan.
import ../rules/compass { Heading }
import ../rules/parts { JunctionId, Level, Spot }
import ../rules/plan { Plan, Refusal }
import ./project

pub table Tab  | label: Str {
  corridors    | "Corridors"
  destinations | "Destinations"
  signs        | "Signs"
  trails       | "Trails"
  drawings     | "Drawings"
}

pub var tab = Tab.signs
pub var plans_opened = 0

// The example's atrium shows most of what a sign can do.
var chosen_junction: JunctionId? = JunctionId(3)
var chosen_side: Heading? = :south
var chosen_level: Level = 1

pub live junction: JunctionId? = if_in_plan(@chosen_junction)
pub live levels: List<Level> = project.plan.levels()
pub live level: Level = level_showing(@junction)

pub live spot: Spot? = if @junction is some(id) { spot_at(id) } else { none }

pub fn if_in_plan(wanted: JunctionId?) -> JunctionId? {
  if wanted is some(id) and project.plan.junctions.has(id) { id } else { none }
}

// A map stays with its chosen junction, even if that's moved to another level.
pub fn level_showing(chosen: JunctionId?) -> Level {
  if chosen is some(id) and project.plan.junctions.get(id) is some(it) { return it.level }
  if @levels.has(@chosen_level) { @chosen_level } else { @levels.first() else 1 }
}

// The sides of a junction that people come in by, or that a sign faces.
pub fn sides_of(id: JunctionId) -> List<Heading> {
  Heading.all.filter(side => {
    place = Spot { junction: id, side }
    project.plan.signs.has(place) or project.survey.approaches.has(place)
  })
}

fn spot_at(id: JunctionId) -> Spot? {
  spots = sides_of(id).map(side => Spot { junction: id, side })
  spots.first_where(it => @chosen_side == it.side)
    else spots.first_where(it => project.plan.signs.has(it))
    else spots.first()
}

pub fn open(chosen: Tab) { @tab = chosen }

// Turns a map from one level to another, which lets go of the chosen junction.
pub fn turn_map(from: Level, to: Level) {
  if to != from { @chosen_junction = none }
  @chosen_level = to
}

pub fn show_level(chosen: Level) { turn_map(@level, chosen) }

// Carries on from where another map was left. Unlike a new choice, it keeps the side of a sign.
pub fn carry_on_from(id: JunctionId?, shown: Level) {
  (@chosen_junction, @chosen_level) = (id, shown)
}

pub fn choose_junction(id: JunctionId) {
  chosen = project.plan.junctions.get(id) else return
  (@chosen_junction, @chosen_side, @chosen_level) = (id, none, chosen.level)
}

pub fn choose_spot(chosen: Spot) {
  choose_junction(chosen.junction)
  @chosen_side = chosen.side
}

pub fn open_sign(chosen: Spot) {
  @tab = :signs
  choose_spot(chosen)
}

// Makes a change that adds a junction, and then chooses that one.
pub fn build(add: fn(edit Plan) -> JunctionId fails Refusal) {
  var added: JunctionId? = none
  project.change(plan => added = add(edit plan))
  if added is some(id) { choose_junction(id) }
}

// Forgets what was chosen in another plan.
pub fn start_over(first: Tab) {
  @plans_opened += 1
  (@tab, @chosen_junction, @chosen_level) = (first, none, 1)
  if project.plan.corridors.first() is some(corridor) { choose_junction(corridor.to) }
}
