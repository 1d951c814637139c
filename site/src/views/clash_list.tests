import json
import test_tabs { css, open_tab }
import ../rules/builders { between, hall, named, past_the_lobby, side_of }
import ../rules/fixtures { crossed_corridors, to_blue_zone }
import ../rules/parts { Block, Corridor, Junction, JunctionId }
import ./page_helpers {
  clashes, click_at, open_file, open_map, open_plan, set_field, tally, unjoined_warning,
}

with test_tabs

const warning = "The corridor from 1 to 2 crosses the corridor from 3 to 4. Put a junction there."

test "corridors that cross get one warning, above every tab and on paper" {
  tab = open_plan(crossed_corridors())
  for step in ["Corridors", "Destinations", "Signs", "Trails", "Drawings"] {
    tab.click(step)
    expect clashes(tab) == [warning] and tally(tab) == "2 of 2 trails arrive"
  }

  tab.set_printing(true)
  expect tab.is_visible(warning)
}

test "a junction at the crossing ends the warning, and needs a sign" {
  tab = open_map(plan: crossed_corridors())
  tab.click("Draw corridors")
  click_at(tab, 0.0, 20.0)
  expect tab.count(css(".clashes")) == 0 and tally(tab) == "0 of 2 trails arrive"
  tab.click("Signs")
  expect tab.texts(css(".gaps .code")) == ["J5-S"]
}

test "a corridor on another level, or on its way to one, crosses nothing" {
  tab = open_plan(crossed_corridors(west_level: each(1, 2), east_level: 2))
  expect tab.count(css(".clashes")) == 0 and tally(tab) == "2 of 2 trails arrive"
}

test "the example has no clash" { expect open_tab("/").count(css(".clashes")) == 0 }

test "a wheelchair arrow that also fits the stairs gets a warning, though no trail follows it" {
  var plan = past_the_lobby(
    [hall(0, 60, zone: :blue), Junction { ..hall(10, 60), name: "Stairhead" }, hall(-20, 20)],
    [(2, 3), (2, 5)],
    [("Pharmacy", 5)],
  )
  plan.join(Corridor { ..between(2, 4), has_stairs: true })
  (spot, step_free) = (side_of(2, :south), Block { ..to_blue_zone, is_step_free: true })
  plan.put_sign(spot, [named(plan, "Pharmacy"), step_free])
  plan.choose_corridor(step_free.at(spot), each(none, some(JunctionId(3))))

  tab = open_plan(plan)
  unclear = "The arrow for Blue Zone (step-free) on J2-S could mean two corridors. Move a junction so that they run apart."
  expect clashes(tab) == [unclear] and tally(tab) == "2 of 2 trails arrive"
  tab.click("Drawings")
  tab.set_printing(true)
  expect tab.is_visible(unclear)
  tab.set_printing(false)

  for step in ["Corridors", "Edit Stairhead"] { tab.click(step) }
  set_field(tab, "East (m)", "30")
  expect clashes(tab) == [] and tally(tab) == "2 of 2 trails arrive"
}

test "a junction that's drawn where two corridors meet is warned of for each, until it's joined" {
  corridors: List<(Int, Int)> = [(2, 4), (2, 3)]
  count = each(0..=2)
  tab = open_tab("/")
  open_file(tab, json.encode(past_the_lobby([hall(-1, 22), hall(30, 20)], corridors[..count], [])))
  tab.click("Replace")
  expect tab.count(css(".junction")) == 4
  expect clashes(tab)
    == if count == 1 { [unjoined_warning(3, 1, 2), unjoined_warning(3, 2, 4)] } else { [] }
}
