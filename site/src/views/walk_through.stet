// Shows one trail as its visitor meets it, a sign at a time.
import icons { Icon }
import ../rules/gaps { gap_in }
import ../rules/trails { Trail }
import ../sentences
import ../state/project
import ../state/walk
import ../state/workspace
import ./gap_list { MendButton }
import ./hallway { Hallway }

pub view WalkThrough(trail: Trail) {
  live visit = trail.visit

  <header>
    <hgroup>
      <h2>
        "{project.plan.junctions[@visit.entrance.junction].name} to {sentences.destination_name(project.plan, @visit.destination)}"
      </h2>
      <p>
        if @visit.is_step_free {
          "For a visitor who can't use stairs"
        } else {
          "For a visitor who can take any route"
        }
      </p>
    </hgroup>
    <Controls/>
  </header>
  <div class="halves">
    <Hallway spot={trail.spot_at(walk.position)} step={copy trail.steps.get(walk.position)}/>
    <div class="stack">
      <ol class="stops">
        for index in 0..=trail.steps.size { <Stop trail={trail} index={index}/> }
      </ol>
      <Outcome trail={trail}/>
    </div>
  </div>
}

view Controls() {
  <div class="row">
    <button
      class="icon"
      aria-label="Previous junction"
      disabled={walk.position == 0}
      on.click={walk.go_to(walk.position - 1)}
    >
      <Icon name={icons.chevron_left}/>
    </button>
    <button on.click={if walk.play.running { walk.play.stop() } else { walk.play() }}>
      if walk.play.running {
        <Icon name={icons.pause}/>"Pause"
      } else {
        <Icon name={icons.footprints}/>"Walk it"
      }
    </button>
    <button
      class="icon"
      aria-label="Next junction"
      disabled={walk.is_at_end}
      on.click={walk.go_to(walk.position + 1)}
    >
      <Icon name={icons.chevron_right}/>
    </button>
  </div>
}

view Stop(trail: Trail, index: Int) {
  live step = trail.steps.get(index)

  <li
    class.lost={@step is none and trail.trouble is not none}
    class.arrived={@step is none and trail.trouble is none}
  >
    <button
      class="plain"
      aria-current={if index == walk.position { "step" } else { none }}
      on.click={walk.go_to(index)}
    >
      <strong>{project.plan.junctions[trail.spot_at(index).junction].name}</strong>
      <small>
        if @step is some(step) {
          "{sentences.step_label(step)}"
        } else if trail.trouble is none {
          "Arrives"
        } else {
          "The trail breaks here"
        }
      </small>
    </button>
  </li>
}

view Outcome(trail: Trail) {
  if gap_in(project.survey.signage, trail) is some(gap) {
    <div class="alert danger outcome">
      <p>{sentences.gap_reason(gap)}</p>
      <div class="row">
        <MendButton gap={gap} on.mend={walk.go_to(trail.steps.size)}/>
        <button class="small ghost" on.click={workspace.open_sign(gap.at)}>"Edit the sign"</button>
      </div>
    </div>
  }
}
