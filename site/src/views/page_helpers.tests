// Steps and questions that several of the page's tests share.
import json
import test_tabs { BrowserTab, css, open_tab }
import ../rules/plan { Plan }

// Opens the example under one of the five steps, such as "Corridors".
pub fn open_step(step: Str) -> BrowserTab {
  tab = open_tab("/")
  tab.click(step)
  tab
}

pub fn open_plan(plan: Plan) -> BrowserTab {
  tab = open_tab("/")
  tab.store(:unsent, "plan", json.encode(plan))
  tab
}

// Opens a plan, or else the example, under Corridors and in a window that shows the whole map.
pub fn open_map(plan: Plan? = none) -> BrowserTab {
  tab = if plan is some(it) { open_plan(it) } else { open_tab("/") }
  tab.resize(1400, 900)
  tab.click("Corridors")
  tab
}

pub fn choose_from_menu(tab: BrowserTab, item: Str) {
  tab.click("Plan")
  tab.click(item)
}

pub fn open_file(tab: BrowserTab, contents: [u8]) {
  tab.add_file("plan.json", "application/json", contents)
  tab.type(css("input[type=file]"), "plan.json")
}

// Saves a tab's plan to a file, and opens that in another browser.
pub fn carry_by_file(tab: BrowserTab) -> BrowserTab {
  choose_from_menu(tab, "Save to a file")
  other = open_tab("/", browser: "laptop")
  open_file(other, tab.downloads()[0].body)
  other.click("Replace")
  other
}

// Changes one of a junction's fields, which are each saved by Enter.
pub fn set_field(tab: BrowserTab, field: Str, text: Str) {
  tab.type(field, text)
  tab.press("enter")
}

// The map has 5 units to the metre, and they run down.
pub fn point_at(tab: BrowserTab, east: F64, north: F64) {
  tab.point_at(css("#map"), east * 5.0, north * -5.0)
}

pub fn click_at(tab: BrowserTab, east: F64, north: F64) {
  point_at(tab, east, north)
  tab.pointer_down()
  tab.pointer_up()
}

pub fn add_destination(tab: BrowserTab, english: Str, french: Str) {
  tab.type("English name", english)
  tab.type("French name", french)
  tab.click("Add destination")
}

pub fn add_block(tab: BrowserTab, typed: Str) {
  tab.type("Add a block", typed)
  tab.press("enter")
}

// The words beside one arrow, on the panel that's hanging in the hallway.
pub fn lettering_at(tab: BrowserTab, arrow: Str) -> List<Text> {
  tab.texts(css(".hallway .band:has([data-symbol={arrow}]) text"))
}

pub fn tally(tab: BrowserTab) -> Text { tab.texts(css(".tally")).join("") }

pub fn clashes(tab: BrowserTab) -> List<Text> { tab.texts(css(".clashes li")) }

pub fn unjoined_warning(junction: Int, from: Int, to: Int) -> Text {
  "Junction {junction} is on the corridor from {from} to {to}, but isn't joined to it. Move it, or end the corridor there."
}

// Each gap's code, title and reason.
pub fn gaps(tab: BrowserTab) -> List<Text> {
  tab.texts(css(".gaps .code, .gaps .words > :not(small)"))
}

// The code of each panel that's too long, and then its number of lines.
pub fn too_long(tab: BrowserTab) -> List<Text> { tab.texts(css(".long-panels li > :not(div)")) }

// The blocks of the sign that's being edited.
pub fn blocks(tab: BrowserTab) -> List<Text> { tab.texts(css(".block .name")) }

// The east and north of the junction that's chosen.
pub fn position(tab: BrowserTab) -> (Text, Text) { (tab.value("East (m)"), tab.value("North (m)")) }

// The junctions that it's joined to, clockwise.
pub fn far_ends(tab: BrowserTab) -> List<Text> { tab.texts(css(".far-end button")) }
