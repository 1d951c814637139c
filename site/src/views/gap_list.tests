import test_tabs { css, open_tab }
import ./page_helpers { lettering_at, tally }

with test_tabs

test "each gap names its destination, its junction, its reason and who is lost" {
  tab = open_tab("/")
  expect tally(tab) == "53 of 60 trails arrive"
  expect tab.texts(css(".gaps .code, .gaps .words > *")) == [
    "J3-E",
    "Pharmacy drops out at Atrium, level 1",
    "The sign that faces east has nothing that leads there.",
    "2 trails, from Parkade Entrance",
    "J3-S",
    "Day Surgery drops out at Atrium, level 1",
    "People who come from the south are shown only a way with stairs.",
    "1 trail, from Main Entrance (step-free)",
    "J12-W",
    "Cafeteria drops out at East Crossing, level 1",
    "No sign faces people who come from the west.",
    "4 trails, from Main Entrance, West Entrance",
  ]
}

test "mending a gap shows the sign that changed, and the next gap along that trail" {
  tab = open_tab("/")
  tab.click("Add Pharmacy to J3-E")
  expect lettering_at(tab, "left") == ["Admitting", "Admission", "Pharmacy", "Pharmacie"]
  expect tally(tab) == "55 of 60 trails arrive"

  // A name counts for more than a zone, so those who took the stairs now follow this line too.
  tab.click("Add Day Surgery (step-free) to J3-S")
  expect tab.texts(css(".gaps small")).last() == "2 trails, from Main Entrance"
  expect tally(tab) == "54 of 60 trails arrive"
  expect tab.texts(css(".gaps strong")) == [
    "Cafeteria drops out at East Crossing, level 1",
    "Day Surgery drops out at East Crossing, level 1",
  ]
}

test "one button mends every gap, and taking a line off opens one again" {
  tab = open_tab("/")
  tab.click("Add every missing line")
  expect tab.is_visible("Added 4 lines, and hung 1 new sign.")
  expect tally(tab) == "60 of 60 trails arrive" and tab.count(css(".junction.has-gap")) == 0
  expect tab.has_text(css(".gaps .alert"), "Every destination is reached")

  tab.click("Remove Emergency")
  expect tab.texts(css(".gaps strong")) == ["Emergency drops out at Atrium, level 1"]
}
