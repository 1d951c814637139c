import test_tabs { css, open_tab }
import ../rules/fixtures { crossed_corridors }
import ./page_helpers { open_plan, tally }

with test_tabs

const warning = "The corridor from 1 to 2 crosses the corridor from 3 to 4. Put a junction there."

test "corridors that cross get one warning, above every tab and on paper" {
  tab = open_plan(crossed_corridors())
  for step in ["Corridors", "Destinations", "Signs", "Trails", "Drawings"] {
    tab.click(step)
    expect tab.texts(css(".clashes li")) == [warning] and tally(tab) == "2 of 2 trails arrive"
  }

  tab.set_printing(true)
  expect tab.is_visible(warning)
}

test "a junction at the crossing ends the warning, and needs a sign" {
  tab = open_plan(crossed_corridors())
  tab.resize(1400, 900)
  tab.click("Corridors")
  tab.click("Draw corridors")
  tab.point_at(css("#map"), 0.0, -100.0)  // The map has 5 units to the metre, and they run down.
  tab.pointer_down()
  tab.pointer_up()
  expect tab.count(css(".clashes")) == 0 and tally(tab) == "0 of 2 trails arrive"
  tab.click("Signs")
  expect tab.texts(css(".gaps .code")) == ["J5-S"]
}

test "a corridor on another level, or on its way to one, crosses nothing" {
  tab = open_plan(crossed_corridors(west_level: each(1, 2), east_level: 2))
  expect tab.count(css(".clashes")) == 0 and tally(tab) == "2 of 2 trails arrive"
}

test "the example has no clash" { expect open_tab("/").count(css(".clashes")) == 0 }
