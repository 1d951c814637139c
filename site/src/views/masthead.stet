// The bar along the top, with the hospital's name, its tally of trails, Undo and the plan's menu.
import icons { Icon }
import uploads
import widgets/menus
import ../sentences
import ../state/files
import ../state/project
import ./help { Help }
import ./panel_drawing { Pictogram }
import ./settings { Settings }

pub view Masthead() {
  var shows_settings = false
  var shows_help = false

  <header class="masthead">
    <span class="logo"><Pictogram symbol={:ahead_right}/></span>
    <hgroup>
      <h1>{project.plan.name}</h1>
      <p>
        "Direction Sign Builder"
        <span class="wide-only">
          ": you choose the words, and it works out the arrows and walks every trail"
        </span>
      </p>
    </hgroup>
    <p
      class="tally"
      class.has-gaps={not project.survey.gaps.is_empty()}
      class.is-empty={project.survey.trails.is_empty()}
      role="status"
    >
      {sentences.tally(project.survey)}
    </p>
    <div class="tools dark">
      <button
        class="ghost icon"
        aria-label="Undo"
        data-tip="Undo"
        disabled={not project.can_undo}
        on.click={project.undo_change()}
      >
        <Icon name={icons.undo_2}/>
      </button>
      <button
        class="ghost icon"
        aria-label="Redo"
        data-tip="Redo"
        disabled={not project.can_redo}
        on.click={project.redo_change()}
      >
        <Icon name={icons.redo_2}/>
      </button>
      <uploads.FileButton
        class="ghost icon"
        aria-label="Open a file"
        data-tip="Open a file"
        accept=".json,application/json"
        multiple={false}
        on.files={for file in value { files.open_file(file) }}
      >
        <Icon name={icons.folder_open}/>
      </uploads.FileButton>
      <button
        class="ghost icon"
        aria-label="How it works"
        data-tip="How it works"
        on.click={@shows_help = true}
      >
        <Icon name={icons.circle_question_mark}/>
      </button>
      <menus.Menu class="ghost">
        view label() { "Plan" <Icon name={icons.chevron_down}/> }
        <menus.MenuItem on.click={@shows_settings = true}>"Hospital settings…"</menus.MenuItem>
        <menus.MenuItem on.click={files.save_file()}>"Save to a file"</menus.MenuItem>
        <menus.MenuItem on.click={files.start_new()}>"Start a new plan…"</menus.MenuItem>
        <menus.MenuItem on.click={files.open_example()}>"Open the example…"</menus.MenuItem>
      </menus.Menu>
    </div>
  </header>
  if @shows_help { <Help on.close={@shows_help = false}/> }
  if @shows_settings { <Settings on.close={@shows_settings = false}/> }
}
