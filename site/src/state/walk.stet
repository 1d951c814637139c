// The trail that's being walked through, a junction at a time.
import ../rules/parts { Spot }
import ../rules/trails { Picks, Trail, Visit }
import ./project
import ./workspace

const time_at_each_sign = 1400ms

var chosen: (Visit, Picks)? = none
var steps_taken = 0

// Until the planner chooses, it's the first trail that breaks.
pub live trail: Trail? = trail_for(@chosen)

// An edit can shorten the trail under the visitor's feet.
pub live position = min(@steps_taken, @trail?.steps.size else 0)
pub live spot: Spot? = @trail.map(it => it.spot_at(@position))
pub live is_at_end = @position == (@trail?.steps.size else 0)

// The visitor makes the same picks after an edit, so a trail that's mended goes on from its break.
fn trail_for(wanted: (Visit, Picks)?) -> Trail? {
  if wanted is some((visit, picks)) and project.survey.retrace(visit, picks) is some(found) {
    return found
  }

  trails = project.survey.trails
  copy trails.get(trails.find_where(it => it.trouble is not none) else 0)
}

fn stand_at(count: Int) {
  walked = copy (@trail else return)
  (@chosen, @steps_taken) = ((walked.visit, walked.picks), count.clamp(0, walked.steps.size))
  workspace.choose_spot(walked.spot_at(@steps_taken))
}

pub fn go_to(count: Int) {
  play.stop()
  stand_at(count)
}

// A trail that breaks is opened at the break, and any other at its entrance.
pub fn open(shown: Trail) {
  @chosen = (shown.visit, shown.picks)
  workspace.open(:trails)
  go_to(if @trail?.trouble is none { 0 } else { Int.max_value() })
}

pub action play() {
  restart if running

  stand_at(if @is_at_end { 0 } else { @position })
  while not @is_at_end {
    await sleep(time_at_each_sign)
    if workspace.tab != :trails { return }
    stand_at(@position + 1)
  }
}
