// The list of places where a destination drops out of its trail.
import icons { Icon }
import widgets/toasts
import ../rules/gaps { Gap, mend_all }
import ../rules/parts { Placement, Spot }
import ../rules/trails { Visit }
import ../sentences
import ../state/project
import ../state/walk
import ../state/workspace

fn add_missing_lines() {
  (lines, signs) = (project.plan.block_count(), project.plan.signs.size)
  project.change(plan => mend_all(edit plan))
  new_lines = (project.plan.block_count() - lines).with_noun("line", "lines")
  new_signs = (project.plan.signs.size - signs).with_noun("new sign", "new signs")
  toasts.show("Added {new_lines}, and hung {new_signs}.", kind: :success)
}

pub view GapList() {
  live gaps = project.survey.gaps.keys().sorted_by(gap => gap.at.order())

  <section class="gaps" aria-label="Where trails break" tabindex="-1">
    <header class="title-row">
      <h2>"Where trails break"</h2>
      if @gaps.any(gap => gap.remedy is :add(_)) {
        <button class="primary screen-only" on.click={add_missing_lines()}>
          <Icon name={icons.wand_sparkles}/>"Add every missing line"
        </button>
      }
    </header>
    if @gaps.is_empty() {
      <p class="alert" class.success={not project.survey.trails.is_empty()}>
        {sentences.why_no_gaps(project.plan)}
      </p>
    } else {
      <ul>
        for gap in @gaps key gap {
          <GapRow gap={gap} visits={project.survey.gaps.get(gap) else []}/>
        }
      </ul>
    }
  </section>
}

view GapRow(gap: Gap, visits: List<Visit>) {
  live title = sentences.gap_title(project.plan, gap)

  fn show_trail() {
    walk.open(project.survey.trail_to(gap) else return)
    Window.focus("side")
  }

  <li>
    <span class="code">{gap.at.code()}</span>
    <div class="words">
      <strong>{@title}</strong>
      <span>{sentences.gap_reason(gap)}</span>
      <small>{sentences.who_is_lost(project.plan, visits)}</small>
    </div>
    <div class="buttons screen-only">
      <button class="small ghost" aria-label="Show the trail: {@title}" on.click={show_trail()}>
        "Show the trail"
      </button>
      <MendButton gap={gap} on.mend={workspace.choose_spot(value)}/>
    </div>
  </li>
}

// It's drawn for a gap whose sign lacks a line. Adding that may not mend it, since the new arrow
// could fit two corridors.
pub view MendButton(gap: Gap, on.mend: Spot) {
  fn mend(placement: Placement) {
    on.mend(placement.spot)
    project.change(plan => plan.add_block(placement))
  }

  if gap.remedy is :add(placement) {
    <button
      class="small"
      aria-label="Add {sentences.block_label(project.plan, placement.block)} to {placement.spot.code()}"
      on.click={mend(placement)}
    >
      <Icon name={icons.plus}/>"Add the line"
    </button>
  }
}
