// Steps and questions that several of the page's tests share.
import json
import test_tabs { BrowserTab, css, open_tab }
import ../rules/plan { Plan }

pub fn open_plan(plan: Plan) -> BrowserTab {
  tab = open_tab("/")
  tab.store(:unsent, "plan", json.encode(plan))
  tab
}

pub fn open_file(tab: BrowserTab, contents: [u8]) {
  tab.add_file("plan.json", "application/json", contents)
  tab.type(css("input[type=file]"), "plan.json")
}

pub fn add_block(tab: BrowserTab, typed: Str) {
  tab.type("Add a block", typed)
  tab.press("enter")
}

// The words beside one arrow, on the panel that's hanging in the hallway.
pub fn lettering_at(tab: BrowserTab, arrow: Str) -> List<Text> {
  tab.texts(css(".hallway .band:has([data-symbol={arrow}]) text"))
}

pub fn tally(tab: BrowserTab) -> Text { tab.texts(css(".tally")).join("") }

pub fn clashes(tab: BrowserTab) -> List<Text> { tab.texts(css(".clashes li")) }

pub fn add_destination(tab: BrowserTab, english: Str, french: Str) {
  tab.type("English name", english)
  tab.type("French name", french)
  tab.click("Add destination")
}
