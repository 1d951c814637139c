import json
import test_tabs { TabStorageArea, css, open_tab }
import ./rules/fixtures { old_example, two_storeys }
import ./views/page_helpers {
  add_block, add_destination, carry_by_file, choose_from_menu, clashes, lettering_at, open_file,
  open_step, position, tally,
}

with test_tabs

test "a hospital is signed from scratch" {
  tab = open_tab("/")
  choose_from_menu(tab, "Start a new plan…")
  tab.click("Replace")
  expect tally(tab) == "No trails yet"
  for heading in ["west", "east"] {
    tab.click("Edit Lobby")
    tab.type("Heading", heading)
    tab.click("Add corridor")
  }

  tab.click("Destinations")
  add_destination(tab, "Dialysis", "Dialyse")
  tab.click("Signs")
  expect tab.texts(css(".gaps strong")) == ["Dialysis drops out at Lobby, level 1"]
  tab.click("Add Dialysis to J2-S")
  expect lettering_at(tab, "right") == ["Dialysis", "Dialyse"]
    and tally(tab) == "2 of 2 trails arrive"
}

test "README.md's first plan runs as shown, from a new plan to a printed drawing" {
  tab = open_tab("/")
  choose_from_menu(tab, "Start a new plan…")
  tab.click("Replace")
  expect tab.texts(css(".row-link")) == ["Main Entrance", "Lobby"] and tab.value("Name") == "Lobby"
  expect tally(tab) == "No trails yet"

  tab.type("Heading", "west")
  tab.click("Add corridor")
  expect tab.value("Name") == "Junction 3" and position(tab) == ("-20", "20")
  tab.click("Edit Lobby")
  tab.type("Heading", "east")
  tab.click("Add corridor")
  expect tab.value("Name") == "Junction 4" and position(tab) == ("20", "20")

  tab.click("Destinations")
  tab.type("At junction", "3. Junction 3, level 1")
  add_destination(tab, "Pharmacy", "Pharmacie")
  tab.type("At junction", "4. Junction 4, level 1")
  add_destination(tab, "Dialysis", "Dialyse")
  expect tally(tab) == "0 of 4 trails arrive"

  tab.click("Signs")
  expect tab.texts(css(".gaps strong"))
    == ["Pharmacy drops out at Lobby, level 1", "Dialysis drops out at Lobby, level 1"]
  for step in ["Junction 2, Lobby, where a trail breaks", "Facing south", "Hang a sign here"] {
    tab.click(step)
  }

  add_block(tab, "Pharmacy")
  expect lettering_at(tab, "left") == ["Pharmacy", "Pharmacie"]
  expect tally(tab) == "2 of 4 trails arrive"

  tab.click(css(".gaps button", text: "Add the line"))
  expect lettering_at(tab, "right") == ["Dialysis", "Dialyse"]
  expect tally(tab) == "4 of 4 trails arrive"

  tab.click("Trails")
  expect tab.texts(css(".stops small"))
    == ["Takes the only way on", "Follows “Pharmacy”: left", "Arrives"]

  for step in ["Drawings", "Print"] { tab.click(step) }
  tab.set_printing(true)
  expect tab.texts(css(".sheet :is(h3, .dimension)")) == ["J2-S", "900 mm", "374 mm"]
  expect tab.is_visible(
    "Every destination is reached from every entrance, by any route and step-free."
  )
}

test "a plan with nothing in it isn't called a success, and can be built up again" {
  tab = open_tab("/")
  open_file(tab, `{"name":"Bare"}`)
  tab.click("Replace")
  expect tab.has_text(css(".gaps"), "There are no trails to follow yet")
  for step in ["Trails", "Drawings", "Destinations", "Corridors", "New junction", "New junction"] {
    tab.click(step)
  }

  expect tab.texts(css(".junction")) == ["1", "2"]
}

test "a plan whose file has the highest possible numbers can be added to" {
  tab = open_tab("/")
  open_file(tab, `
    {"name":"High",
    "junctions":[[9223372036854775807,{"name":"Hall","level":1,"point":{"east":0,"north":0}}]],
    "destinations":[[9223372036854775807,
      {"wording":{"english":"Chapel","french":"Chapelle"},"junction":9223372036854775807}]]}
    `)
  for step in ["Replace", "Corridors", "New junction", "New junction", "Destinations"] {
    tab.click(step)
  }

  add_destination(tab, "Dialysis", "Dialyse")
  expect tab.texts(css(".junction")) == ["9223372036854775807", "1", "2"]
  expect tab.texts(css(".row-link")) == ["Chapel", "Dialysis"]
}

test "a change is undone and redone as one step, by the buttons or the keys" {
  tab = open_tab("/")
  expect tab.is_disabled("Undo")
  tab.click("Add every missing line")
  tab.click("Undo")
  expect tally(tab) == "53 of 60 trails arrive" and tab.is_disabled("Undo")
  tab.press("ctrl+shift+z")
  expect tally(tab) == "60 of 60 trails arrive"
  tab.press("ctrl+z")
  tab.reload()
  expect tally(tab) == "53 of 60 trails arrive"
}

test "two tabs add to each other's work, and neither can undo the other's" {
  (first, second) = (open_tab("/"), open_tab("/"))
  first.click("Add Pharmacy to J3-E")
  second.click("Add Cafeteria to J12-W")
  expect tally(first) == "59 of 60 trails arrive" and tally(second) == tally(first)
  expect first.is_disabled("Undo") and not second.is_disabled("Undo")
}

test "a plan that's saved to a file opens in another browser" {
  tab = open_tab("/")
  tab.click("Add Pharmacy to J3-E")
  expect tally(carry_by_file(tab)) == "55 of 60 trails arrive"
}

test "a plan isn't replaced by a damaged file, or without a yes" {
  tab = open_tab("/")
  open_file(tab, `{"name":"Bad","corridors":[{"from":1,"to":2}]}`)
  expect tab.has_text(css(".toasts"), "That file isn't a sign plan")
  choose_from_menu(tab, "Start a new plan…")
  tab.click("Cancel")
  expect tally(tab) == "53 of 60 trails arrive" and tab.is_disabled("Undo")
}

test "a file that misspells has_stairs is refused, and the planner is told where" {
  tab = open_tab("/")
  choose_from_menu(tab, "Save to a file")
  open_file(tab, tab.downloads()[0].text().replace(`"has_stairs": true`, `"has_stair": true`))
  expect tab.has_text(css(".toasts"), "has_stair isn't allowed here. Did you mean has_stairs?")
  expect tab.count(css("dialog")) == 0 and tab.is_disabled("Undo")
}

test "two destinations with one name aren't opened from a file, but aren't lost from the browser" {
  tab = open_tab("/")
  choose_from_menu(tab, "Save to a file")
  twins = tab.downloads()[0].text().replace("Cafétéria", "Pharmacie")
  open_file(tab, twins)
  expect tab.has_text(
    css(".toasts"),
    "Cafeteria / Pharmacie shares a name with another destination",
  )
  expect tab.count(css("dialog")) == 0 and tab.is_disabled("Undo")

  // An earlier version of the page would have opened that file, and saved it.
  tab.store(:local, "plan", twins)
  tab.reload()
  expect lettering_at(tab, "right") == ["Cafeteria", "Pharmacie"]
}

test "the planner is told if the file that they've saved won't open again" {
  tab = open_tab("/")
  choose_from_menu(tab, "Save to a file")
  expect tab.count(css(".toasts"), showing: "won't open") == 0

  (before, after) =
    each(("Maternity", "Pharmacy"), (`{"east":20,"north":20}`, `{"east":-20,"north":20}`))
  tab.store(:unsent, "plan", json.encode(two_storeys()).replace(before, after))
  choose_from_menu(tab, "Save to a file")
  expect tab.downloads().size == 2 and tab.count(css(".toasts"), showing: "won't open") == 1
}

// A test can't kill its browser, so this looks in the one area that Stet brings back after that.
test "a change is saved where it outlasts a crash, on top of what an earlier version had saved" {
  tab = open_tab("/")
  tab.store(:local, "plan", json.encode(two_storeys()))
  tab.reload()
  tab.click("Add every missing line")
  expect (tab.stored(:unsent, "plan") else "").contains("Two storeys")
  tab.reload()
  expect tally(tab) == "4 of 4 trails arrive"
}

test "a saved plan that can't be read is reported" {
  tab = open_tab("/")
  area = each(TabStorageArea.local, TabStorageArea.unsent)
  tab.store(area, "plan", "[oops")
  tab.reload()
  expect tab.has_text(css("main > .alert"), "couldn't be read")

  // Its text isn't lost when work goes on.
  tab.click("Add Pharmacy to J3-E")
  expect tab.count(css("main > .alert")) == 0
  expect tab.stored(area, if area == :local { "plan" } else { "plan.unread" }) == "[oops"
}

test "French goes first on every line, and a zone takes its new names" {
  tab = open_tab("/")
  choose_from_menu(tab, "Hospital settings…")
  tab.click("French above English")
  tab.type("Blue Zone in English", "Laurier Pavilion")
  tab.type("Blue Zone in French", "")
  tab.click("Save")
  expect tab.is_visible("Give each zone a name in both languages.")
  tab.type("Blue Zone in French", "Pavillon Laurier")
  tab.click("Save")
  expect lettering_at(tab, "ahead") == ["Pavillon Laurier", "Laurier Pavilion"]
  expect lettering_at(tab, "right") == ["Cafétéria", "Cafeteria"]
}

test "the limit on a panel's lines is from 3 to 20, and decides which get the warning" {
  tab = open_tab("/")
  tab.click(css("[data-code=J12-E]"))
  choose_from_menu(tab, "Hospital settings…")
  expect tab.value("Most lines on a panel") == "9"
  for refused in ["2", "21", "4.5", ""] {
    tab.type("Most lines on a panel", refused)
    tab.click("Save")
    expect tab.is_visible("The most lines on a panel must be a whole number from 3 to 20.")
  }

  tab.click("Cancel")
  expect tab.is_disabled("Undo")
  for (limit, warnings) in [("3", 1), ("20", 0), ("7", 1), ("8", 0)] {
    choose_from_menu(tab, "Hospital settings…")
    tab.type("Most lines on a panel", limit)
    tab.click("Save")
    expect tab.count(css(".side .alert"), showing: "8 lines are a lot to read") == warnings
  }
}

test "two zones that read the same are reported, on the page and on paper, until that's mended" {
  tab = open_tab("/")
  choose_from_menu(tab, "Hospital settings…")
  tab.type("Green Zone in French", "Zone bleue")
  tab.click("Save")
  warning = "“Blue Zone / Zone bleue” and “Green Zone / Zone bleue” share a name. Rename one."
  expect clashes(tab) == [warning]

  tab.resize(360, 740)
  expect tab.bounding_box(css(".clashes ul")).width > 250.0
  tab.click("Drawings")
  tab.set_printing(true)
  expect tab.is_visible(warning)
  tab.set_printing(false)
  tab.click("Undo")
  expect clashes(tab) == []
}

test "whatever is unclear in a saved plan is reported, however it got there" {
  (before, after, warning) = each(
    (
      "Maternity",
      "PHARMACY",
      "“Pharmacy / Pharmacie” and “PHARMACY / Maternité” share a name. Rename one.",
    ),
    (
      "Maternité",
      "Pharmacy",
      "“Pharmacy / Pharmacie” and “Maternity / Pharmacy” share a name. Rename one.",
    ),
    (
      "Pharmacy",
      "Blue Zone",
      "“Blue Zone / Pharmacie” and “Blue Zone / Zone bleue” share a name. Rename one.",
    ),
    (
      "Pharmacie",
      "Ascenseur A",
      "“Pharmacy / Ascenseur A” and “Elevator A / Ascenseur A” share a name. Rename one.",
    ),
    (
      `"zone_wordings":[]`,
      `"zone_wordings":[["blue",{"english":"Elevator A","french":"Aile"}]]`,
      "“Elevator A / Aile” and “Elevator A / Ascenseur A” share a name. Rename one.",
    ),
    ("Pharmacie", "\u{200b}", "“Pharmacy / \u{200b}” is blank in one language."),
    (
      `{"east":20,"north":20}`,
      `{"east":-20,"north":20}`,
      "Junction 3 is at the same point as another. Move one.",
    ),
  )

  tab = open_tab("/")
  tab.store(:unsent, "plan", json.encode(two_storeys()).replace(before, after))
  expect clashes(tab).first() == warning
}

test "a destination that was being changed is forgotten when another plan opens" {
  tab = open_step("Destinations")
  tab.click("Edit Maternity")
  choose_from_menu(tab, "Open the example…")
  tab.click("Replace")
  tab.click("Destinations")
  expect tab.value("English name") == "" and tab.is_visible("New destination")
}

test "undoing the opening of a plan doesn't aim the form at the other plan's destination" {
  tab = open_tab("/")
  open_file(tab, json.encode(two_storeys()))
  for step in ["Replace", "Destinations", "Edit Maternity"] { tab.click(step) }
  tab.type("English name", "Birthing Centre")
  tab.type("French name", "Naissances")
  tab.click("Undo")
  expect tab.value("At junction") == ""
  tab.type("At junction", "4. Dispensary, level 1")
  tab.press_in("French name", "enter")
  expect tab.is_visible("Edit Admitting") and tab.is_visible("Edit Birthing Centre")
}

test "saving the settings doesn't undo what another tab has changed meanwhile" {
  (first, second) = (open_tab("/"), open_tab("/"))
  choose_from_menu(first, "Hospital settings…")
  choose_from_menu(second, "Hospital settings…")
  second.type("Blue Zone in French", "Pavillon Laurier")
  second.type("Most lines on a panel", "5")
  second.click("Save")
  first.click("French above English")
  first.click("Save")
  expect lettering_at(first, "ahead") == ["Pavillon Laurier", "Blue Zone"]
  expect first.has_text(css(".side .alert"), "6 lines are a lot to read")
}

test "whichever settings two tabs change at once, both changes are kept" {
  set_time_limit(120s)
  fields = ["Hospital name", "Blue Zone in English", "Blue Zone in French"]
  (mine, theirs) = (each(fields), each(fields))
  if mine == theirs { return }
  (first, second) = (open_tab("/"), open_tab("/"))
  choose_from_menu(first, "Hospital settings…")
  choose_from_menu(second, "Hospital settings…")
  second.type(theirs, "Laurier")
  second.click("French above English")
  second.click("Save")
  first.type(mine, "Cartier")
  first.click("Save")

  choose_from_menu(second, "Hospital settings…")
  expect second.value(mine) == "Cartier" and second.value(theirs) == "Laurier"
  expect second.is_checked("French above English")
}

test "every tab fits a phone" {
  tab = open_tab("/")
  tab.resize(360, 740)
  tab.click(each("Corridors", "Destinations", "Signs", "Trails", "Drawings"))
  expect not tab.overflows_horizontally(css("html"))
    and not tab.overflows_horizontally(css(".steps"))
}

test "the help opens and closes" {
  tab = open_tab("/")
  tab.click("How it works")
  expect tab.is_visible("reads only the sign that faces them")
  tab.click("Got it")
  expect not tab.is_visible("reads only the sign that faces them")
}

test "the planner is told when a change can't be saved" {
  tab = open_tab("/")
  tab.set_storage_full(true)
  tab.click("Add Pharmacy to J3-E")
  expect tab.screen().contains("couldn't")
  expect tally(tab) == "55 of 60 trails arrive"
}

test "no run of clicks and typing breaks the page" {
  set_time_limit(120s)
  tab = open_tab("/")
  tab.click(each("Corridors", "Destinations", "Signs", "Trails"))
  tab.run_random_steps(40)
}

// The builder wrote this at the same time as `old_example`.
const old_schedule: [u8] = embed "golden/example_schedule.csv"

test "the example and an old file of it have the schedule that they had, and 53 arrivals" {
  tab = open_tab("/")
  if each(false, true) {
    choose_from_menu(tab, "Start a new plan…")
    tab.click("Replace")
    open_file(tab, old_example)
    tab.click("Replace")
  }

  expect tally(tab) == "53 of 60 trails arrive"
  tab.click(css("[data-code=J3-S]"))
  expect tab.texts(css(".along option:checked")) == List.filled(6, "Easiest route")
  tab.click("Drawings")
  tab.click("Download the schedule")
  expect tab.downloads()[0].body == old_schedule
}
