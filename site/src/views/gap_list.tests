import test_tabs { css, open_tab }
import ../rules/builders { between, elevators, side_of }
import ../rules/fixtures { to_maternity, towers }
import ./page_helpers { lettering_at, open_plan, tally }

with test_tabs

test "each gap names its destination, its junction, its reason and who is lost" {
  tab = open_tab("/")
  expect tally(tab) == "53 of 60 trails arrive"
  expect tab.texts(css(".gaps .code, .gaps .words > *")) == [
    "J3-E",
    "Pharmacy drops out at Atrium, level 1",
    "The sign that faces east has nothing that leads there.",
    "2 trails, from Parkade Entrance",
    "J3-S",
    "Day Surgery drops out at Atrium, level 1",
    "People who come from the south are shown only a way with stairs.",
    "1 trail, from Main Entrance (step-free)",
    "J12-W",
    "Cafeteria drops out at East Crossing, level 1",
    "No sign faces people who come from the west.",
    "4 trails, from Main Entrance, West Entrance",
  ]
}

test "mending a gap shows the sign that changed, and the next gap along that trail" {
  tab = open_tab("/")
  tab.click("Add Pharmacy to J3-E")
  expect lettering_at(tab, "left") == ["Admitting", "Admission", "Pharmacy", "Pharmacie"]
  expect tally(tab) == "55 of 60 trails arrive"

  // A name counts for more than a zone, so those who took the stairs now follow this line too.
  tab.click("Add Day Surgery (step-free) to J3-S")
  expect tab.texts(css(".gaps small")).last() == "2 trails, from Main Entrance"
  expect tally(tab) == "54 of 60 trails arrive"
  expect tab.texts(css(".gaps strong")) == [
    "Cafeteria drops out at East Crossing, level 1",
    "Day Surgery drops out at East Crossing, level 1",
  ]
}

test "one button mends every gap, and taking a line off opens one again" {
  tab = open_tab("/")
  tab.click("Add every missing line")
  expect tab.is_visible("Added 4 lines, and hung 1 new sign.")
  expect tally(tab) == "60 of 60 trails arrive" and tab.count(css(".junction.has-gap")) == 0
  expect tab.has_text(css(".gaps .alert"), "Every destination is reached")

  tab.click("Remove Emergency")
  expect tab.texts(css(".gaps strong")) == ["Emergency drops out at Atrium, level 1"]
}

test "a trail doesn't arrive if the second elevator on a panel strands its visitor" {
  tab = open_plan(towers())
  expect tally(tab) == "0 of 2 trails arrive"
  expect tab.texts(css(".gaps .code, .gaps .words > *")) == [
    "J6-N",
    "Maternity drops out at East Landing, level 2",
    "No sign faces people who come from the north.",
    "2 trails, from Door",
  ]

  tab.click("Show the trail: Maternity drops out at East Landing, level 2")
  expect tab.texts(css(".stops small")) == [
    "Takes the only way on",
    "Follows “Elevator B”: right",
    "Follows “Elevator B”: left, and rides to level 2",
    "The trail breaks here",
  ]

  tab.click("Signs")
  tab.click("Add every missing line")
  expect tally(tab) == "2 of 2 trails arrive"
}

test "each place where a pick breaks is a gap, which shows its own trail and is printed" {
  var plan = towers()
  plan.remove_sign(side_of(3, :east))
  plan.remove_sign(side_of(4, :west))
  tab = open_plan(plan)
  expect tally(tab) == "0 of 2 trails arrive"
  expect tab.texts(css(".gaps .code, .gaps small"))
    == ["J3-E", "2 trails, from Door", "J4-W", "2 trails, from Door"]

  for hall in ["East Hall", "West Hall"] {
    tab.click("Signs")
    tab.click("Show the trail: Maternity drops out at {hall}, level 1")
    expect tab.texts(css(".stops strong")) == ["Door", "Lobby", hall]
  }

  tab.click("Drawings")
  tab.set_printing(true)
  expect tab.is_visible("Maternity drops out at East Hall, level 1")
  expect tab.is_visible("Maternity drops out at West Hall, level 1")
}

test "a destination's name comes before either elevator" {
  var plan = towers()
  plan.add_block(to_maternity.at(side_of(2, :south)))
  tab = open_plan(plan)
  expect tally(tab) == "2 of 2 trails arrive" and tab.count(css(".gaps li")) == 0
}

test "nobody turns back for the other elevator" {
  var plan = towers()
  plan.join(between(6, 7))
  for hall in [side_of(3, :east), side_of(4, :west)] { plan.put_sign(hall, elevators([:a, :b])) }
  expect tally(open_plan(plan)) == "2 of 2 trails arrive"
}

test "visitors keep to the elevator that they last followed" {
  var plan = towers()
  plan.put_sign(side_of(2, :south), elevators([:a]))
  for hall in [side_of(3, :east), side_of(4, :west)] { plan.put_sign(hall, elevators([:a, :b])) }
  expect tally(open_plan(plan)) == "2 of 2 trails arrive"
}
