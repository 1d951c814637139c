import test_tabs { BrowserTab, css, open_tab, wait }
import ../rules/fixtures { towers }
import ./page_helpers { open_plan, open_step, tally }

with test_tabs

fn current_stop(tab: BrowserTab) -> List<Text> { tab.texts(css(".stops [aria-current] strong")) }

test "the table marks just the trails that break" {
  tab = open_step("Trails")
  expect tab.count(css(".verdict")) == 60 and tab.count(css(".verdict.lost")) == 7
  expect tab.count(css("tbody tr:nth-child(1 of :has(.verdict.lost)) td:last-child .lost")) == 2
  expect tab.is_visible("Main Entrance to Day Surgery, any route: arrives")
  expect tab.is_visible("Main Entrance to Day Surgery, step-free: breaks at Atrium")
}

test "each verdict shows whose trail it is, with a cross if it breaks and only then" {
  tab = open_tab("/")
  cross =
    tab.attribute(css("[aria-label='Remove Emergency'] path"), "d") else panic("it has an icon")
  tab.click("Trails")
  expect tab.count(css(".verdict[aria-label*=step-free] [data-symbol=wheelchair]")) == 30
  expect tab.count(css(".verdict [data-symbol=wheelchair]")) == 30
  expect tab.count(css(".verdict.lost path[d='{cross}']")) == 7
  expect tab.count(css(".verdict path[d='{cross}']")) == 7
}

test "the two visitors to one destination go different ways" {
  tab = open_step("Trails")
  tab.click("Main Entrance to Cardiology, step-free: arrives")
  expect tab.texts(css(".stops button > *")) == [
    "Main Entrance",
    "Takes the only way on",
    "Main Lobby",
    "Follows “Elevator A”: straight ahead",
    "Atrium",
    "Follows “Cardiology”: left",
    "West Crossing",
    "Follows “Elevator A”: right",
    "West Lobby",
    "Follows “Elevator A”: straight ahead, and rides to level 2",
    "West Landing",
    "Follows “Cardiology”: right",
    "Heart Wing",
    "Arrives",
  ]

  tab.click("Main Entrance to Day Surgery, any route: arrives")
  expect tab.texts(css(".stops small"))[2] == "Follows “Blue Zone”: straight ahead, by the stairs"
}

test "walking a trail moves through its signs, and the map follows it upstairs" {
  tab = open_step("Trails")
  tab.click("West Entrance to Maternity, step-free: arrives")
  tab.click("Walk it")
  wait(1500ms)
  expect current_stop(tab) == ["Triage Hall"]
  expect tab.count(css(".band:has([data-symbol=ahead]) .followed")) == 1
  expect tab.attribute(css(".exits .taken"), "transform") == "rotate(0)"
  expect tab.count(css(".trail line")) == 3 and tab.attribute(css(".trail .walked"), "x2") == "-300"

  wait(20s)
  expect current_stop(tab) == ["Birthing Wing"] and tab.is_visible("Walk it")
  expect tab.texts(css("[aria-label=Level] [aria-pressed=true]")) == ["Level 3"]
}

test "a walk stops when it's paused, stepped or left" {
  tab = open_step("Trails")
  tab.click("West Entrance to Maternity, step-free: arrives")
  for interruption in ["Pause", "Next junction", "Signs"] {
    tab.click("Walk it")
    tab.click(interruption)
    wait(10s)
  }

  tab.click("Trails")
  expect current_stop(tab) == ["Triage Hall"]
}

test "a gap opens its trail at the break, and the trail goes on once that's mended" {
  tab = open_tab("/")
  tab.click("Show the trail: Pharmacy drops out at Atrium, level 1")
  expect tab.texts(css(".side h2")) == ["Parkade Entrance to Pharmacy"]
  expect current_stop(tab) == ["Atrium"] and tab.is_visible("The trail breaks here")

  tab.click("Add Pharmacy to J3-E")
  expect tab.texts(css(".stops strong"))[2..] == ["Atrium", "Main Lobby", "Dispensary"]
  expect current_stop(tab) == ["Atrium"] and tally(tab) == "55 of 60 trails arrive"
}

test "mending the trail that the tab opened with doesn't swap it for another" {
  tab = open_step("Trails")
  tab.click("Add Cafeteria to J12-W")
  expect tab.texts(css(".side h2")) == ["Main Entrance to Cafeteria"] and tab.is_visible("Arrives")
}

test "the table has one trail for all its picks, and opens one that breaks, which goes on once mended" {
  tab = open_plan(towers())
  tab.click("Trails")
  expect tab.count(css(".verdict")) == 2 and tab.count(css(".verdict.lost")) == 2
  tab.click("Door to Maternity, step-free: breaks at East Landing")
  expect tab.texts(css(".stops strong")) == ["Door", "Lobby", "East Hall", "East Landing"]

  tab.click("Add Maternity to J6-N")
  expect tab.texts(css(".stops strong"))[3..] == ["East Landing", "East Hall", "Lobby"]
  expect current_stop(tab) == ["East Landing"]
}
