// The dialog for the hospital's name, its order of languages, its longest panel and its zones'
// names.
import widgets/dialog
import ../artwork/symbols { zone_ink, zone_symbol }
import ../rules/parts { LineLimit, Wording, Zone, max_name_length, name_from }
import ../state/project
import ./panel_drawing { Pictogram }

data ZoneDraft { zone: Zone, english: Text, french: Text }

fn draft_of(zone: Zone) -> ZoneDraft {
  wording = project.plan.zone_wording(zone)
  ZoneDraft { zone, english: wording.english, french: wording.french }
}

// Returns none if a zone lacks either language.
fn wordings_of(drafts: [ZoneDraft]) -> Map<Zone, Wording>? {
  var wordings = Map<Zone, Wording>()
  for draft in drafts {
    wordings[draft.zone] = Wording {
      english: try name_from(draft.english),
      french: try name_from(draft.french),
    }
  }

  wordings
}

fn limit_from(typed: Str) -> LineLimit? { LineLimit.of(try typed.trim().to_int()) }

// A field that was left alone keeps whatever another tab has put there since the dialog opened.
fn merged<T: Equal + Copy>(entered: T, opened: T, now: T) -> T {
  if entered == opened { now } else { entered }
}

pub view Settings(on.close) {
  var opened = project.plan
  var name: Text = project.plan.name
  var is_french_first = project.plan.is_french_first
  var most_lines = "{project.plan.most_lines}"
  var zones = Zone.all.map(draft_of)
  var problem: Text? = none

  fn refuse(reason: Str) { @problem = copy reason }

  fn save() {
    hospital = name_from(@name) else return refuse("Give the hospital a name.")
    limit = limit_from(@most_lines)
      else return refuse("The most lines on a panel must be a whole number from 3 to 20.")
    wordings = wordings_of(@zones) else return refuse("Give each zone a name in both languages.")
    project.change(plan => {
      plan.name = merged(hospital, @opened.name, plan.name)
      plan.is_french_first = merged(@is_french_first, @opened.is_french_first, plan.is_french_first)
      plan.most_lines = merged(limit, @opened.most_lines, plan.most_lines)
      for zone, entered in wordings {
        (before, now) = (@opened.zone_wording(zone), plan.zone_wording(zone))
        plan.zone_wordings[zone] = Wording {
          english: merged(entered.english, before.english, now.english),
          french: merged(entered.french, before.french, now.french),
        }
      }
    })

    on.close()
  }

  <dialog.AlertDialog aria-label="Hospital settings" on.close={on.close()}>
    <form on.submit={save()}>
      <h2>"Hospital settings"</h2>
      <label>"Hospital name" <input maxlength={max_name_length} value={edit @name}/></label>
      <label>
        <input type="checkbox" role="switch" checked={edit @is_french_first}/>"French above English"
      </label>
      <label>"Most lines on a panel" <input inputmode="numeric" value={edit @most_lines}/></label>
      <fieldset class="zones">
        <legend>"Zone names, in English and French"</legend>
        for i, draft in @zones key i {
          <span class="swatch" style.background-color={zone_ink(draft.zone).colour}>
            <Pictogram symbol={zone_symbol(draft.zone)}/>
          </span>
          <input
            aria-label="{draft.zone.english} in English"
            maxlength={max_name_length}
            value={edit @zones[i].english}
          />
          <input
            aria-label="{draft.zone.english} in French"
            lang="fr-CA"
            maxlength={max_name_length}
            value={edit @zones[i].french}
          />
        }
      </fieldset>
      if @problem is some(reason) { <p class="alert danger" role="alert">{reason}</p> }
      <footer>
        <button type="button" on.click={on.close()}>"Cancel"</button>
        <button class="primary">"Save"</button>
      </footer>
    </form>
  </dialog.AlertDialog>
}
