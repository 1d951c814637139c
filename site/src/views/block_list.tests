import csv
import test_tabs { BrowserTab, css }
import ../rules/builders { mended, named, side_of }
import ../rules/building { extend, place_junction }
import ../rules/compass { Point }
import ../rules/fixtures { loop_clinic, to_pharmacy, two_storeys }
import ../rules/parts { Junction }
import ../rules/plan { Plan }
import ./page_helpers {
  add_block, blocks, carry_by_file, clashes, gaps, lettering_at, open_plan, tally, too_long,
}

with test_tabs

const choice = "Pharmacy points along"

fn open_lobby(plan: Plan) -> BrowserTab {
  tab = open_plan(plan)
  tab.click(css("[data-code=J2-S]"))
  tab
}

// Pharmacy's visitors are sent by the main hall, whose sign has been given its line.
fn by_the_main_hall() -> Plan {
  var plan = loop_clinic()
  plan.choose_corridor(named(plan, "Pharmacy").at(side_of(2, :south)), JunctionId(3))
  mended(plan)
}

// The names beside an arrow, each of which has to have its French beside it too.
fn names_beside(tab: BrowserTab, arrow: Str) -> List<Text> {
  lettering = lettering_at(tab, arrow)
  names = lettering.filter(it => not it.ends_with("(fr)"))
  expect lettering == names.flat_map(name => [copy name, "{name} (fr)"])
  names
}

fn options(tab: BrowserTab) -> List<Text> { tab.texts(css("[aria-label='{choice}'] option")) }

test "a line takes the corridor that's chosen for it, as one step for Undo" {
  tab = open_lobby(loop_clinic())
  expect options(tab) == ["Easiest route", "Door", "Main Hall", "Corner", "Triage"]
  expect tab.value(choice) == "" and tally(tab) == "8 of 8 trails arrive"
  tab.type(choice, "Main Hall")
  expect names_beside(tab, "ahead") == ["Imaging", "Pharmacy"]
  expect names_beside(tab, "ahead_right") == ["Laboratory"] and tally(tab) == "6 of 8 trails arrive"
  expect gaps(tab) == [
    "J3-S",
    "Pharmacy drops out at Main Hall, level 1",
    "The sign that faces south has nothing that leads there.",
  ]

  tab.press("ctrl+z")
  expect names_beside(tab, "ahead_right") == ["Pharmacy", "Laboratory"] and tab.value(choice) == ""
  expect tally(tab) == "8 of 8 trails arrive" and tab.is_disabled("Undo")
}

test "the drawing, the sign maker's file and the schedule have the chosen arrow" {
  tab = open_plan(by_the_main_hall())
  for step in ["Drawings", "Download the schedule", "Download J2-S"] { tab.click(step) }
  expect tab.texts(css("#sheet-2-south .band:has([data-symbol=ahead]) text"))
    == ["Imaging", "Imaging (fr)", "Pharmacy", "Pharmacy (fr)"]
  rows = csv.rows(tab.downloads()[0].text(), ',').map(row => "{row[0]} {row[4]} {row[5]}")
  expect rows[1..] == [
    "J2-S straight ahead Imaging",
    "J2-S straight ahead Pharmacy",
    "J2-S left Emergency",
    "J2-S bear right Laboratory",
    "J3-S left Imaging",
    "J3-S right Pharmacy",
    "J4-SW bear right Laboratory",
  ]

  // The first arrow's lettering runs up to the next shape.
  first_group = copy tab.downloads()[1].text().split_text("<path").list()[1]
  expect first_group.contains(">Imaging<") and first_group.contains(">Pharmacy (fr)<")
}

test "adding every missing line takes visitors on from the chosen corridor" {
  tab = open_lobby(loop_clinic())
  tab.type(choice, "Main Hall")
  tab.click("Add every missing line")
  expect tab.is_visible("Added 1 line, and hung 0 new signs.") and tab.value(choice) == "3"
  tab.click(css("[data-code=J3-S]"))
  expect names_beside(tab, "right") == ["Pharmacy"] and tab.value(choice) == ""
  expect tally(tab) == "8 of 8 trails arrive"
  tab.click("Trails")
  tab.click("Door to Pharmacy, any route: arrives")
  expect tab.texts(css(".stops strong")) == ["Door", "Lobby", "Main Hall", "Corner"]
}

test "a choice is kept in a file, and when its sign is turned" {
  tab = carry_by_file(open_plan(by_the_main_hall()))
  tab.reload()
  tab.click(css("[data-code=J2-S]"))
  expect tab.value(choice) == "3"

  tab.type("Sign J2-S faces", "west")
  expect names_beside(tab, "left") == ["Imaging", "Pharmacy"]
  expect names_beside(tab, "ahead_left") == ["Laboratory"]
    and names_beside(tab, "back") == ["Emergency"]
  tab.type(choice, "Easiest route")
  expect names_beside(tab, "ahead_left") == ["Pharmacy", "Laboratory"]
}

test "a choice keeps to the near half of a split corridor, and goes with one that's removed" {
  tab = open_plan(by_the_main_hall())
  for step in ["Corridors", "Edit Lobby", "Add corridor"] { tab.click(step) }
  tab.click(css("[data-code=J2-S]"))
  expect options(tab) == ["Easiest route", "Door", "Corner", "Triage", "Junction 8"]
  expect tab.value(choice) == "8" and names_beside(tab, "ahead") == ["Imaging", "Pharmacy"]
  expect tally(tab) == "8 of 8 trails arrive"

  tab.click("Undo")
  expect tab.value(choice) == "3"
  for step in ["Corridors", "Edit Lobby", "Remove the corridor to Main Hall"] { tab.click(step) }
  tab.click(css("[data-code=J2-S]"))
  expect tab.value(choice) == "" and names_beside(tab, "ahead_right").has("Pharmacy")
}

test "a chosen line isn't swapped for its zone until it's back on its easiest route" {
  var plan = by_the_main_hall()
  plan.most_lines = 3
  tab = open_lobby(plan)
  tab.click("Shorten the panels")
  expect tab.is_visible("Nothing can be shortened.")
  tab.click("Cancel")
  expect too_long(tab) == ["J2-S", "4 lines"]

  tab.type(choice, "Easiest route")
  for step in ["Shorten the panels", "Apply"] { tab.click(step) }
  expect blocks(tab) == ["Emergency", "Imaging", "Blue Zone"]
}

test "chosen lines that lead in a circle are reported, and no line is offered" {
  tab = open_plan(by_the_main_hall())
  tab.click(css("[data-code=J3-S]"))
  tab.type(choice, "Lobby")
  expect names_beside(tab, "back") == ["Pharmacy"]
  tab.click(css("[data-code=J2-S]"))
  for step in ["Facing north", "Hang a sign here"] { tab.click(step) }
  add_block(tab, "Pharmacy")
  tab.type(choice, "Main Hall")
  expect names_beside(tab, "back") == ["Pharmacy"] and tally(tab) == "6 of 8 trails arrive"
  expect gaps(tab) == [
    "J2-N",
    "Pharmacy drops out at Lobby, level 1",
    "The signs lead round in a circle. Check the corridor that's chosen for its line on J3-S.",
  ]
  expect tab.texts(css(".gaps button")) == ["Show the trail"]
}

test "a block is left off until its corridor has a way on" {
  tab = open_lobby(loop_clinic())
  tab.type(choice, "Triage")
  expect tab.is_visible("No route by way of Triage, so left off")
  expect not tab.has_text(css(".hallway .panel-drawing"), "Pharmacy")
  expect tally(tab) == "6 of 8 trails arrive" and tab.texts(css(".gaps .code")) == ["J2-S"]

  for step in ["Corridors", "Edit Triage"] { tab.click(step) }
  tab.type("Add a corridor to", "6. Scan, level 1")
  tab.click("Add corridor")
  tab.click(css("[data-code=J2-S]"))
  expect names_beside(tab, "left") == ["Emergency", "Pharmacy"]
}

test "far ends that share a name are told apart, and a choice with no effect says so" {
  var plan = two_storeys()
  plan.add_block(to_pharmacy.at(side_of(2, :south)))
  plan.add_block(to_pharmacy.at(side_of(4, :west)))
  tab = open_lobby(plan)
  expect options(tab)[1..] == [1, 3, 4, 5].map(it => "Hall (junction {it})")
  tab.click(css("[data-code=J4-W]"))
  expect tab.count(css(".along small")) == 0
  tab.type(choice, "Hall")
  expect tab.texts(css(".along small")) == ["No effect while it's at this junction"]
}

test "a step-free block is offered beside a line whose chosen route has stairs" {
  var plan = by_the_main_hall()
  plan.set_stairs(JunctionId(2), JunctionId(3), true)
  tab = open_lobby(plan)
  add_block(tab, "Pharmacy")
  expect tab.value("Pharmacy (step-free) points along") == "" and tab.value(choice) == "3"
  expect names_beside(tab, "ahead_right") == ["Laboratory", "Pharmacy"]
}

fn stops_to_pharmacy(tab: BrowserTab) -> List<Text> {
  for step in ["Trails", "Door to Pharmacy, any route: arrives"] { tab.click(step) }
  tab.texts(css(".stops strong"))
}

test "visitors who are sent back from a chosen corridor get a warning, until they're sent on" {
  var plan = loop_clinic()
  nook = place_junction(edit plan, 1, Point { east: 0, north: 28 })
  plan.replace_junction(nook, Junction { ..plan.junctions[nook], name: "Nook" })
  _ = extend(edit plan, nook, 1, Point { east: -20, north: 28 }, false)
  tab = open_lobby(mended(plan))
  tab.type(choice, "Nook")
  expect clashes(tab) == []
  tab.click("Add every missing line")
  expect stops_to_pharmacy(tab) == ["Door", "Lobby", "Nook", "Lobby", "Corner"]
  expect tally(tab) == "8 of 8 trails arrive"
    and clashes(tab) == [
      "Visitors who follow Pharmacy on J2-S along its chosen corridor come back to that junction. Choose a corridor on the later signs too.",
    ]

  tab.click(css("[data-code=J8-S]"))
  expect names_beside(tab, "back") == ["Pharmacy"]
  tab.type(choice, "Main Hall")
  tab.click("Add every missing line")
  expect stops_to_pharmacy(tab) == ["Door", "Lobby", "Nook", "Main Hall", "Corner"]
  expect tally(tab) == "8 of 8 trails arrive" and clashes(tab) == []
}

test "a block keeps its mark and its choice through every edit, and its mark when the corridor goes" {
  first = open_lobby(loop_clinic())
  first.type(choice, "Main Hall")
  for step in ["Keep Pharmacy", "Step-free route for Pharmacy"] { first.click(step) }
  first.type("Sign J2-S faces", "west")

  tab = carry_by_file(first)
  (keep, along) = ("Keep Pharmacy (step-free)", "Pharmacy (step-free) points along")
  tab.click(css("[data-code=J2-W]"))
  expect tab.attribute(keep, "aria-pressed") == "true" and tab.value(along) == "3"
  expect names_beside(tab, "left") == ["Imaging", "Pharmacy"]

  for step in ["Corridors", "Edit Lobby", "Remove the corridor to Main Hall"] { tab.click(step) }
  tab.click(css("[data-code=J2-W]"))
  expect tab.attribute(keep, "aria-pressed") == "true" and tab.value(along) == ""
  expect names_beside(tab, "ahead_left") == ["Imaging", "Pharmacy", "Laboratory"]
}
