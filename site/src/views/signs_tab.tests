import test_tabs { css, open_tab }
import ./page_helpers { add_block, lettering_at, tally }

with test_tabs

test "a block gets its arrow from the corridors, in both languages" {
  tab = open_tab("/")
  add_block(tab, "pharmacie")
  expect lettering_at(tab, "back") == ["Pharmacy", "Pharmacie"]
  expect tab.value("Add a block") == ""

  tab.click("Remove Pharmacy")
  expect lettering_at(tab, "back") == []
}

test "the hallway is drawn as its reader sees it" {
  tab = open_tab("/")
  expect tab.texts(css(".exits [data-arrow=left]")) == ["West Crossing"]
  expect tab.texts(css(".exits [data-arrow=ahead]")) == ["Stairs"]
  tab.click("Facing west")
  expect tab.texts(css(".exits [data-arrow=left]")) == ["Stairs"]
  expect tab.texts(css(".exits [data-arrow=right]")) == ["Main Lobby"]
  expect tab.is_visible("As seen walking east")
}

test "the hallway's stairs and labels are on the reader's own left and right" {
  tab = open_tab("/")
  tab.click("Facing west")
  expect tab.attribute(css(".exits .treads"), "transform") == "rotate(270)"
  expect tab.attribute(css(".exits [data-arrow=left]"), "x") == "-144"
  expect tab.attribute(css(".exits [data-arrow=right]"), "x") == "144"
}

test "the list of blocks and the panel's spoken label have the panel's arrows" {
  tab = open_tab("/")
  for (name, arrow) in [("Blue Zone", "ahead"), ("Emergency", "left"), ("Cafeteria", "right")] {
    pointer = css(".block:has([aria-label='Remove {name}']) .pointer path")
    expect tab.attribute(pointer, "data-symbol") == arrow
  }

  expect tab.attribute(css(".hallway .panel-drawing"), "aria-label")
    == [
      "Sign J3-S, straight ahead: Blue Zone / Zone bleue (stairs); left: Emergency / Urgence,",
      "Cardiology / Cardiologie (step-free), Green Zone / Zone verte, Purple Zone / Zone violette;",
      "right: Cafeteria / Cafétéria",
    ].join(" ")
}

test "turning a sign turns its arrows" {
  tab = open_tab("/")
  expect lettering_at(tab, "right") == ["Cafeteria", "Cafétéria"]
  tab.type("Sign J3-S faces", "north")
  expect lettering_at(tab, "left") == ["Cafeteria", "Cafétéria"]
  expect lettering_at(tab, "back") == ["Blue Zone", "Zone bleue"]
  expect tab.count(css(".side .alert")) == 0

  tab.type("Sign J3-N faces", "south-east")
  expect tab.has_text(css(".side .alert"), "nobody reads this sign")
}

test "a step-free block points away from the stairs" {
  tab = open_tab("/")
  expect tab.count(css(".hallway [data-symbol=stairs]")) == 1
  tab.click("Step-free route for Blue Zone")
  expect lettering_at(tab, "ahead") == []
  expect lettering_at(tab, "left")[..2] == ["Blue Zone", "Zone bleue"]
  expect tab.count(css(".hallway [data-symbol=stairs]")) == 0
}

test "blocks can be put in order with the keys" {
  tab = open_tab("/")
  tab.focus(css(".blocks li:nth-child(2) button:not(.ghost)"))
  for key in ["space", "down", "space"] { tab.press(key) }
  expect lettering_at(tab, "left")[..4] == ["Cardiology", "Cardiologie", "Emergency", "Urgence"]
}

test "a sign is hung, kept after a reload, and taken down" {
  tab = open_tab("/")
  tab.click("Facing north")
  tab.click("Hang a sign here")
  add_block(tab, "admit")
  tab.reload()
  tab.click(css("[data-code=J3-N]"))
  expect lettering_at(tab, "ahead") == ["Admitting", "Admission"]

  tab.click("Take down")
  expect tab.is_visible("No sign faces this way") and tab.count(css("[data-code=J3-N]")) == 0
}

test "half-typed text doesn't follow the planner to another sign" {
  tab = open_tab("/")
  tab.type("Add a block", "nothing like it")
  tab.press("enter")
  expect tab.count(css(".block")) == 6
  tab.click(css("[data-code=J9-E]"))
  expect tab.value("Add a block") == "" and tab.count(css(".block")) == 1
}

test "a tenth line brings a warning that the panel is long" {
  tab = open_tab("/")
  tab.click(css("[data-code=J12-E]"))
  add_block(tab, "Maternity")
  expect tab.count(css(".side .alert")) == 0
  add_block(tab, "Pediatrics")
  expect tab.has_text(css(".side .alert"), "10 lines are a lot to read")
}

test "a Keep mark is on one block of one sign, is saved, and changes no drawing or trail" {
  tab = open_tab("/")
  (panel, marks) = (css(".hallway .panel-drawing"), css(".keep[aria-pressed=true]"))
  drawn = tab.attribute(panel, "aria-label")
  expect tab.count(marks) == 0
  tab.click("Keep Emergency")
  tab.reload()
  expect tab.count(marks) == 1 and tab.attribute(marks, "aria-label") == "Keep Emergency"
  expect tab.attribute(panel, "aria-label") == drawn and tally(tab) == "53 of 60 trails arrive"

  tab.click("Facing east")
  expect tab.is_visible("Keep Emergency") and tab.count(marks) == 0
  tab.click("Facing south")
  tab.click("Step-free route for Emergency")
  tab.click("Keep Emergency (step-free)")
  expect tab.count(marks) == 0
}
