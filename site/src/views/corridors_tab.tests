import test_tabs { BrowserTab, css }
import ../rules/builders { past_the_lobby }
import ../rules/fixtures { lone_store }
import ./page_helpers {
  clashes, far_ends, lettering_at, open_plan, open_step, position, set_field, tally,
  unjoined_warning,
}

with test_tabs

fn corridors(tab: BrowserTab) -> List<Text> { tab.texts(css(".corridors .heading, .far-end")) }

test "a junction lists its corridors clockwise, with their headings and lengths" {
  tab = open_step("Corridors")
  expect corridors(tab) == [
    "N",
    "Gallery 25 m, to level 2",
    "E",
    "East Crossing 35 m",
    "S",
    "Main Lobby 25 m",
    "W",
    "West Crossing 30 m",
  ]
  expect tab.is_checked("Stairs to Gallery") and not tab.is_checked("Stairs to Main Lobby")
  expect tab.texts(css("tr:has([aria-label='Edit West Crossing']) :is(td, th)"))
    == ["West Crossing", "5", "1", "N, E, S, W, NW", "E, W"]
}

test "moving a junction changes the arrows that point to it" {
  tab = open_step("Corridors")
  tab.click("Edit Dispensary")
  set_field(tab, "East (m)", "-20")
  tab.click(css("[data-code=J2-S]"))
  expect lettering_at(tab, "left") == ["Pharmacy", "Pharmacie"]
}

test "stairs on the only way to a destination break its step-free trails" {
  tab = open_step("Corridors")
  tab.click("Edit Triage")
  tab.click("Stairs to Triage Hall")
  expect tally(tab) == "50 of 60 trails arrive"
  tab.click("Signs")
  expect tab.count(css(".gaps li"), showing: "It needs an elevator or a ramp.") == 3
}

test "a change that's refused says why, and the field goes back" {
  tab = open_step("Corridors")
  set_field(tab, "North (m)", "15")
  expect tab.is_visible("There's already a junction at that point.")
    and tab.value("North (m)") == "40"
  set_field(tab, "Name", "  ")
  expect tab.is_visible("A junction needs a name.") and tab.value("Name") == "Atrium"
  set_field(tab, "Level", "500")
  expect tab.texts(css("[aria-label=Level] button")) == ["Level 1", "Level 2", "Level 3"]
}

test "a name that's being typed goes to its own junction when another is chosen" {
  tab = open_step("Corridors")
  tab.type("Name", "Winter Garden")
  tab.click("Junction 1, Main Entrance")
  expect tab.value("Name") == "Main Entrance" and tab.is_visible("Edit Winter Garden")
}

test "a corridor to another level has stairs unless it's said to be a ramp" {
  tab = open_step("Corridors")
  tab.type("Heading", "south-east")
  tab.type("Ends on", "One down")
  expect tab.is_checked("It has stairs")
  tab.click("Add corridor")
  expect corridors(tab) == ["NW", "Atrium 20 m, to level 1"] and tab.value("Level") == "0"

  tab.type("Add a corridor to", "4. Dispensary, level 1")
  tab.click("It has stairs")
  tab.click("Add corridor")
  expect corridors(tab)[..2] == ["SE", "Dispensary 16 m, ramp to level 1"]
}

test "joining a junction on another level makes stairs, which aren't a step-free route" {
  tab = open_step("Corridors")
  tab.type("Add a corridor to", "20. Surgical Wing, level 2")
  tab.click("Add corridor")
  expect tab.is_checked("Stairs to Surgical Wing")
  tab.click("Trails")
  expect tab.is_visible("Main Entrance to Day Surgery, step-free: breaks at Atrium")
}

test "moving a junction to another level doesn't make up a ramp to it" {
  tab = open_step("Corridors")
  tab.click("Edit Triage")
  set_field(tab, "Level", "5")
  expect corridors(tab) == ["N", "Triage Hall 25 m, to level 1"]
  expect tally(tab) == "50 of 60 trails arrive" and tab.has_text(css(".toasts"), "marked as stairs")

  tab.click("Stairs to Triage Hall")
  expect corridors(tab) == ["N", "Triage Hall 25 m, ramp to level 1"]
  expect tally(tab) == "53 of 60 trails arrive"
}

test "however a junction comes to lie on a corridor, that's reported" {
  tab = open_step("Corridors")
  how = each("join", "extend", "move it", "move the corridor", "change its level")
  match how {
    "join" => {
      tab.type("Add a corridor to", "1. Main Entrance, level 1")
      tab.click("Add corridor")
    }
    "extend" => {
      tab.type("Heading", "east")
      tab.type("Length (m)", "50")
      tab.click("Add corridor")
    }
    "move it" => {
      tab.click("Edit Dispensary")
      set_field(tab, "North (m)", "40")
    }
    "move the corridor" => {
      tab.click("Edit Dispensary")
      set_field(tab, "East (m)", "-45")
      set_field(tab, "North (m)", "22")
    }
    else => {
      tab.click("Edit Gallery")
      set_field(tab, "North (m)", "55")
      set_field(tab, "East (m)", "35")
      set_field(tab, "Level", "1")
    }
  }

  expect tab.count(css(".clashes li"), showing: "but isn't joined to it") == 1
}

test "a corridor needs a length" {
  tab = open_step("Corridors")
  tab.type("Length (m)", "")
  tab.click("Add corridor")
  expect tab.count(css(".junction")) == 15
  expect tab.is_visible("Give a length and a level that stay on the plan.")
}

test "a double click removes one corridor, and not the next as well" {
  tab = open_step("Corridors")
  tab.double_click("Remove the corridor to Gallery")
  expect tab.count(css(".corridors li")) == 3
}

test "an elevator's new landing is listed on the signs for it" {
  tab = open_step("Corridors")
  tab.click("Edit West Lobby")
  tab.click("Add a landing on top")
  expect tab.value("Level") == "4" and tab.texts(css("#map .elevator")) == ["A"]
  tab.click("Level 1")
  tab.click(css("[data-code=J8-S]"))
  expect lettering_at(tab, "ahead") == ["Elevator A · Levels 1 to 4", "Ascenseur A · Niveaux 1 à 4"]
}

test "a junction can't be removed while a destination is there" {
  tab = open_step("Corridors")
  tab.click("Edit Triage")
  tab.click("Remove junction")
  expect tab.is_visible("Move or remove this junction's destinations first.")
  tab.click("Edit Parkade Entrance")
  tab.click("Remove junction")
  expect tally(tab) == "35 of 40 trails arrive" and tab.count(css(".junction")) == 14
}

test "a typed corridor splits one that it ends within 2 m of, and is warned of up to the wall" {
  (metres, east) = each(("28", "2"), ("27", "3"), ("26", "4"))
  tab = open_plan(lone_store())
  for step in ["Corridors", "Edit Store"] { tab.click(step) }
  tab.type("Heading", "west")
  tab.type("Length (m)", metres)
  tab.click("Add corridor")
  expect tab.value("Name") == "Junction 4" and position(tab) == (east, "10")
  expect far_ends(tab) == if east == "2" { ["Lobby", "Store", "Door"] } else { ["Store"] }
  expect clashes(tab) == if east == "3" { [unjoined_warning(4, 1, 2)] } else { [] }
}

test "an elevator's doors start on a clear side and stay put, and no landing goes above level 99" {
  tab = open_plan(past_the_lobby([], [], []))
  for step in ["Corridors", "Edit Door"] { tab.click(step) }
  tab.type("Elevator", "A")
  expect tab.value("Elevator doors") == "east"

  tab.click("Edit Lobby")
  for (field, text) in [("Elevator", "B"), ("Elevator doors", "west"), ("Elevator", "C")] {
    tab.type(field, text)
  }

  expect tab.value("Elevator") == "c" and tab.value("Elevator doors") == "west"

  set_field(tab, "Level", "99")
  tab.click("Add a landing on top")
  expect tab.is_visible("That would be off the edge of the plan.")
  expect tab.texts(css(".row-link")) == ["Door", "Lobby"]
}
