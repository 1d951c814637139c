import json
import test_tabs { BrowserTab, css, open_tab }
import ../rules/builders { hall, mended, past_the_lobby }
import ../rules/fixtures { lone_store, two_storeys }
import ../rules/parts { Junction }
import ../rules/plan { Plan }
import ./page_helpers {
  add_destination, lettering_at, open_file, open_plan, open_step, set_field, tally,
}

with test_tabs

fn row(tab: BrowserTab, name: Str) -> List<Text> {
  tab.texts(css("tr:has([aria-label='Edit {name}']) :is(td, th)"))
}

test "a new destination is listed, and is checked before any sign has it" {
  tab = open_step("Destinations")
  tab.click("Junction 5, West Crossing")
  add_destination(tab, " Gift  Shop", "Boutique")
  expect row(tab, "Gift Shop") == ["Gift Shop", "Boutique", "West Crossing", "1", "Green Zone"]
  expect tab.value("English name") == ""

  // Signs for the green zone already lead there from all three entrances.
  expect tally(tab) == "59 of 66 trails arrive"
}

test "a destination needs both languages, a junction and names of its own" {
  tab = open_step("Destinations")
  add_destination(tab, "Chapel", " ")
  expect tab.texts(css(".side [role=alert]"))
    == ["Give its name in French too. Every line has both."]
  add_destination(tab, "", "Chapelle")
  expect tab.is_visible("Give its name in English.")
  add_destination(tab, "Drugstore", "PHARMACIE")
  expect tab.has_text(css(".toasts"), "Another destination has that name")
  tab.click("Level 2")
  add_destination(tab, "Chapel", "Chapelle")
  expect tab.is_visible("Choose the junction that it's at.")
  expect tally(tab) == "53 of 60 trails arrive"
}

test "characters that can't be seen don't make a name, or make it another" {
  tab = open_step("Destinations")
  add_destination(tab, "Chapel", "\u{200b}")
  expect tab.is_visible("Give its name in French too. Every line has both.")
  add_destination(tab, "Medical\u{a0}Imaging", "Radiologie")
  add_destination(tab, "Outpatients", "Chirurgie d'un jour")
  expect tally(tab) == "53 of 60 trails arrive"
}

test "a destination that's renamed and moved changes on its signs" {
  tab = open_step("Destinations")
  tab.click("Edit Cafeteria")
  tab.type("French name", "Casse-croûte")
  tab.type("At junction", "4. Dispensary, level 1")
  tab.click("Save changes")
  tab.click(css("[data-code=J3-S]"))
  expect lettering_at(tab, "back") == ["Cafeteria", "Casse-croûte"]
    and lettering_at(tab, "right") == []
}

test "a half-filled form waits while another tab is open, and Cancel drops it" {
  tab = open_step("Destinations")
  tab.click("Edit Maternity")
  tab.type("English name", "Birthing Centre")
  tab.click("Trails")
  tab.click("Destinations")
  expect tab.value("English name") == "Birthing Centre"
  expect tab.value("At junction") == "23"
  tab.click("Cancel")
  expect row(tab, "Maternity") == ["Maternity", "Maternité", "Birthing Wing", "3", "Purple Zone"]
}

test "a destination that's removed leaves the signs and the report" {
  tab = open_step("Destinations")
  tab.click("Edit Cafeteria")
  tab.click("Remove")
  expect tally(tab) == "51 of 54 trails arrive"
  tab.click(css("[data-code=J3-S]"))
  expect tab.count(css(".block")) == 5 and lettering_at(tab, "right") == []
}

test "whatever another tab does to the destination in the form, this tab's save leaves it so" {
  set_time_limit(120s)
  (first, second) = (open_step("Destinations"), open_step("Destinations"))
  first.click("Edit Pediatrics")
  first.type("English name", "Children")
  first.type("French name", "Enfants")

  second.click("Edit Pediatrics")
  change = each("rename", "move", "remove", "replace")
  if change == "rename" { second.type("English name", "Child Health") }
  if change == "move" { second.type("At junction", "4. Dispensary, level 1") }
  second.click(if change is "rename" | "move" { "Save changes" } else { "Remove" })
  if change == "replace" { add_destination(second, "Chapel", "Chapelle") }

  theirs = second.texts(css("tbody tr"))
  first.press_in("French name", "enter")
  expect second.texts(css("tbody tr"))[..theirs.size] == theirs
  expect row(second, "Children") == ["Children", "Enfants", "Playroom", "3", "Purple Zone"]
}

// J2-S has all three names.
fn three_wings() -> Plan {
  mended(
    past_the_lobby(
      [
        hall(0, 60),
        Junction { ..hall(-20, 20), name: "West Wing" },
        Junction { ..hall(30, 20), name: "East Wing" },
      ],
      [(2, 3), (2, 4), (2, 5)],
      [("Pharmacy", 3), ("Lab", 4), ("Cafe", 5)],
    )
  )
}

fn type_mri(tab: BrowserTab, junction: Str) {
  tab.click("Destinations")
  tab.type("English name", "MRI")
  tab.type("French name", "IRM")
  tab.type("At junction", junction)
}

test "a new destination keeps its junction through a look at other tabs" {
  tab = open_plan(three_wings())
  type_mri(tab, "3. Hall, level 1")
  for step in ["Trails", "Corridors", "Edit East Wing", "Destinations", "Add destination"] {
    tab.click(step)
  }

  expect row(tab, "MRI") == ["MRI", "IRM", "Hall", "1", ""] and tally(tab) == "6 of 8 trails arrive"
  tab.click("Signs")
  expect tab.texts(css(".gaps .code, .gaps strong")) == ["J2-S", "MRI drops out at Lobby, level 1"]
}

test "a destination's move outlasts a look at another tab" {
  tab = open_plan(three_wings())
  for step in ["Destinations", "Edit Lab"] { tab.click(step) }
  tab.type("At junction", "3. Hall, level 1")
  tab.type("French name", "Labo")
  for step in ["Corridors", "Destinations", "Save changes"] { tab.click(step) }
  expect row(tab, "Lab") == ["Lab", "Labo", "Hall", "1", ""]
    and tally(tab) == "6 of 6 trails arrive"
  tab.click(css("[data-code=J2-S]"))
  expect lettering_at(tab, "ahead") == ["Pharmacy", "Pharmacy (fr)", "Lab", "Labo"]

  // Nothing is at the west wing now, so it can be removed from under the form.
  type_mri(tab, "4. West Wing, level 1")
  for step in ["Corridors", "Edit West Wing", "Remove junction", "Edit Door", "Destinations"] {
    tab.click(step)
  }

  expect ["English name", "French name", "At junction"].map(it => tab.value(it))
    == ["MRI", "IRM", ""]
  tab.click("Add destination")
  expect tab.is_visible("Choose the junction that it's at.") and row(tab, "MRI") == []
  tab.type("At junction", "2. Lobby, level 1")
  tab.click("Add destination")
  expect row(tab, "MRI") == ["MRI", "IRM", "Lobby", "1", ""]
}

// Each starts from Destinations, and looks at or chooses another junction of the example.
const errands: List<List<Text>> = [
  ["Trails"],
  ["Trails", "Main Entrance to Maternity, any route: arrives"],
  ["Corridors", "Edit Gallery"],
  ["Corridors", "Level 3"],
  ["Corridors", "New junction"],
  ["Signs", "Add Pharmacy to J3-E"],
  ["Drawings", "Edit J12-E"],
]

fn form(tab: BrowserTab) -> (List<Text>, Bool) {
  fields: List<Text> = ["English name", "French name", "At junction"]
  (fields.map(it => tab.value(it)), tab.is_checked("Show it in emergency red"))
}

test "whatever has been entered in the form, no errand under another tab changes it" {
  set_time_limit(120s)
  tab = open_step("Destinations")
  match each("English", "French", "red", "list", "map", "the junction on show", "edit") {
    "English" => tab.type("English name", "MRI")
    "French" => tab.type("French name", "IRM")
    "red" => tab.click("Show it in emergency red")
    "list" => tab.type("At junction", "4. Dispensary, level 1")
    "map" => tab.click("Junction 5, West Crossing")
    "the junction on show" => tab.click(css(".junction[aria-pressed=true]"))
    else => tab.click("Edit Pharmacy")
  }

  entered = form(tab)
  tab.click(css("[data-code=J2-S]"))
  tab.click("Destinations")
  expect form(tab) == entered
  for errand in errands {
    for step in errand { tab.click(step) }
    tab.click("Destinations")
    expect form(tab) == entered
  }
}

test "however the form's junction goes, another that takes its number doesn't stand in for it" {
  set_time_limit(120s)
  tab = open_plan(three_wings())
  how = each("removed", "undone", "removed in another window", "its plan is undone")
  if how == "its plan is undone" {
    open_file(tab, json.encode(two_storeys()))
    tab.click("Replace")
    type_mri(tab, "5. Hall, level 2")
    tab.click("Undo")
  } else {
    for step in ["Corridors", "New junction"] { tab.click(step) }
    type_mri(tab, "6. Junction 6, level 1")
    window = if how == "removed in another window" { open_tab("/") } else { copy tab }
    for step in ["Corridors", "Edit Junction 6"] { window.click(step) }
    window.click(if how == "undone" { "Undo" } else { "Remove junction" })
    window.click("New junction")
    tab.click("Destinations")
  }

  tab.click("Add destination")
  expect form(tab) == (["MRI", "IRM", ""], false) and row(tab, "MRI") == []
}

test "the form keeps a junction that's renamed and moved, and lets go once it's saved" {
  tab = open_plan(three_wings())
  type_mri(tab, "5. East Wing, level 1")
  tab.click("Corridors")
  for (field, text) in [("Name", "Annex"), ("East (m)", "45"), ("Level", "2")] {
    set_field(tab, field, text)
  }

  for step in ["Edit Door", "Destinations", "Add destination"] { tab.click(step) }
  expect row(tab, "MRI") == ["MRI", "IRM", "Annex", "2", ""] and tab.value("At junction") == "5"
  for step in ["Corridors", "Edit Lobby", "Destinations"] { tab.click(step) }
  expect tab.value("At junction") == "2"
}

test "undoing the removal of the form's junction doesn't put it back in the form" {
  tab = open_plan(lone_store())
  type_mri(tab, "3. Store, level 1")
  for step in ["Corridors", "Edit Store", "Remove junction", "Undo"] { tab.click(step) }
  expect tab.is_visible("Edit Store")
  tab.click("Destinations")
  expect form(tab) == (["MRI", "IRM", ""], false)
  tab.click("Add destination")
  expect tab.is_visible("Choose the junction that it's at.")
}

// The level that the map shows, and then the number of any junction that's chosen on it.
fn on_map(tab: BrowserTab) -> List<Text> {
  tab.texts(css("[aria-label=Level] [aria-pressed=true], .junction[aria-pressed=true]"))
}

test "the map beside the form shows the form's junction, while other tabs keep their own" {
  tab = open_tab("/")
  type_mri(tab, "4. Dispensary, level 1")
  for step in ["Corridors", "Edit Gallery", "Destinations", "Level 1"] { tab.click(step) }
  expect on_map(tab) == ["Level 1", "4"] and tab.value("At junction") == "4"
  tab.click("Corridors")
  expect on_map(tab) == ["Level 2", "16"]

  // Another level has the form let go, even if it's the level that the other tabs show.
  for step in ["Destinations", "Level 2"] { tab.click(step) }
  expect on_map(tab) == ["Level 2"] and tab.value("At junction") == ""
  tab.click("Corridors")
  expect on_map(tab) == ["Level 2"]
}
