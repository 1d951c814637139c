import json
import test_tabs { BrowserTab, css, open_blank_tab, open_tab, wait }
import ../rules/builders { hall, past_the_lobby }
import ../rules/fixtures { lone_store }
import ./page_helpers {
  clashes, click_at, far_ends, open_file, open_map, point_at, position, tally, unjoined_warning,
}

with test_tabs

test "the map shows one level's junctions, signs and gaps" {
  tab = open_tab("/")
  expect tab.count(css(".junction")) == 15 and tab.count(css("#map .sign")) == 12
  expect tab.texts(css(".junction.has-gap")) == ["3", "12"]
  expect tab.texts(css(".landing")) == ["Stairs to level 2"]
  expect tab.attribute(css("[data-code=J9-E]"), "transform") == "rotate(90)"

  tab.click("Level 3")
  expect tab.texts(css("#map .label"))
    == ["Top Landing", "Family Lounge", "Maternity", "Pediatrics"]
  expect tab.attribute(css("#map .floor"), "d")
    == "M-150 -325L-150 -200M-150 -200L-300 -200M-150 -200L0 -200"
  expect tab.attribute(css("[data-code=J22-N]"), "transform") == "rotate(0)"
  expect tab.texts(css("#map .elevator")) == ["A"]
}

fn start_dragging_dispensary(tab: BrowserTab) {
  point_at(tab, 25.0, 15.0)
  tab.pointer_down()
  point_at(tab, 26.0, 14.0)
  point_at(tab, 31.0, 4.0)
}

test "a junction is dragged to the nearest grid point" {
  tab = open_map()
  start_dragging_dispensary(tab)
  expect tab.count(css("#map g[transform='translate(150 -25)'] .junction")) == 1
  tab.pointer_up()
  expect tab.value("Name") == "Dispensary" and position(tab) == ("30", "5")
}

test "a junction is dragged just as well on a map that's zoomed in" {
  tab = open_map()
  tab.click("Zoom in")
  wait(1s)
  start_dragging_dispensary(tab)
  tab.pointer_up()
  expect position(tab) == ("30", "5")
}

test "Escape drops a drag, and so does letting go on another junction" {
  tab = open_map()
  start_dragging_dispensary(tab)
  tab.press("escape")
  tab.pointer_up()
  expect position(tab) == ("25", "15")

  start_dragging_dispensary(tab)
  point_at(tab, 55.0, 20.0)
  tab.pointer_up()
  expect position(tab) == ("25", "15")
    and tab.is_visible("There's already a junction at that point.")
}

test "junctions stay put in the other tabs" {
  tab = open_map()
  tab.click("Signs")
  start_dragging_dispensary(tab)
  tab.pointer_up()
  expect tab.count(css("#map g[transform='translate(125 -75)'] .junction")) == 1
}

test "the pen draws a chain of corridors, until Escape" {
  tab = open_map()
  click_at(tab, 25.0, 15.0)
  tab.click("Draw corridors")
  click_at(tab, 41.0, 1.0)
  expect tab.value("Name") == "Junction 25" and position(tab) == ("40", "0")
  click_at(tab, 55.0, 20.0)
  tab.press("escape")
  click_at(tab, 60.0, 0.0)
  expect tab.count(css(".junction")) == 16
  expect far_ends(tab) == ["Junction 25", "East Crossing"]
}

test "panning with the pen in hand draws nothing" {
  tab = open_map()
  tab.click("Draw corridors")
  tab.click("Zoom in")
  wait(1s)
  point_at(tab, 15.0, 28.0)
  tab.pointer_down()
  point_at(tab, 5.0, 25.0)
  tab.pointer_up()
  expect tab.count(css(".junction")) == 15
}

test "a junction that's drawn on a corridor splits it, and visitors carry on through" {
  tab = open_map()
  tab.click("Draw corridors")
  click_at(tab, 15.0, 40.0)
  expect tab.texts(css(".far-end")) == ["East Crossing 20 m", "Atrium 15 m"]
  expect tally(tab) == "53 of 60 trails arrive"
}

test "a corridor that's drawn right through a junction is reported, since it only looks joined" {
  tab = open_map()
  click_at(tab, 0.0, 15.0)
  tab.click("Draw corridors")
  click_at(tab, 45.0, 15.0)
  expect clashes(tab) == [
    "Junction 4 is on the corridor from 2 to 25, but isn't joined to it. Move it, or end the corridor there.",
    "The arrow for Pharmacy on J2-S could mean two corridors. Move a junction so that they run apart.",
    "The arrow for Pharmacy on J2-N could mean two corridors. Move a junction so that they run apart.",
  ]
}

test "the map stays still under the pen, until a junction nears its edge" {
  tab = open_map()
  frame = tab.attribute(css("#map"), "viewBox")
  tab.click("Draw corridors")
  click_at(tab, 70.0, 10.0)
  expect tab.attribute(css("#map"), "viewBox") == frame
  click_at(tab, 80.0, 10.0)
  expect tab.attribute(css("#map"), "viewBox") != frame and tab.count(css(".junction")) == 17
}

fn draw_from_junction_4(plan: Plan, east: F64, north: F64) -> BrowserTab {
  tab = open_map(plan: plan)
  for step in ["Level 1", "Junction 4, Hall", "Draw corridors"] { tab.click(step) }
  click_at(tab, east, north)
  tab
}

test "a click on a slanting corridor splits it, and the fork's gap is reported" {
  plan = past_the_lobby([hall(60, 50), hall(25, 70)], [(2, 3)], [("Pharmacy", 3)])
  tab = draw_from_junction_4(plan, 26.0, 33.0)
  expect far_ends(tab) == ["Hall", "Hall", "Lobby"]
  expect clashes(tab) == [] and tally(tab) == "0 of 2 trails arrive"
  tab.click("Signs")
  expect tab.texts(css(".gaps .code, .gaps strong"))
    == ["J5-SW", "Pharmacy drops out at Junction 5, level 1"]
  tab.click("Undo")
  expect tally(tab) == "2 of 2 trails arrive" and tab.is_disabled("Undo")
}

test "a file's junction gets a warning if it's drawn on a slanting corridor" {
  north = each(35, 40)
  junctions = [hall(60, 50), hall(25, 70), hall(25, north)]
  tab = open_tab("/")
  open_file(tab, json.encode(past_the_lobby(junctions, [(2, 3), (4, 5)], [("Pharmacy", 3)])))
  tab.click("Replace")
  expect tally(tab) == "2 of 2 trails arrive"
  expect clashes(tab) == if north == 35 { [unjoined_warning(5, 2, 3)] } else { [] }
}

test "a click on a ramp doesn't split it, and gets a warning until that junction goes" {
  plan = past_the_lobby([hall(0, 80, level: 2), hall(30, 50)], [(2, 3)], [("Pharmacy", 3)])
  tab = draw_from_junction_4(plan, 0.0, 50.0)
  expect far_ends(tab) == ["Hall"] and clashes(tab) == [unjoined_warning(5, 2, 3)]
  for step in ["Edit Lobby", "Stairs to Hall"] { tab.click(step) }
  expect tally(tab) == "1 of 2 trails arrive" and clashes(tab) == [unjoined_warning(5, 2, 3)]
  for step in ["Edit Junction 5", "Remove junction"] { tab.click(step) }
  expect clashes(tab) == []
}

test "a click anywhere between a corridor's walls splits it, whichever way it runs" {
  set_time_limit(120s)
  (east, north) = each((60, 50), (-23, 71), (3, 75))
  plan = past_the_lobby([hall(east, north), hall(40, 90)], [(2, 3)], [("Pharmacy", 3)])
  tab = open_map(plan: plan)
  tab.click("Draw corridors")
  (run, rise) = (F64(east), F64(north - 20))
  length = run.hypot(rise)
  for along in [4.0, 17.5, 33.0] {
    for across in [-2.9, 0.0, 2.9] {
      click_at(
        tab,
        (along * run + across * rise) / length,
        20.0 + (along * rise - across * run) / length,
      )
      expect far_ends(tab).has("Lobby") and far_ends(tab).has("Hall") and clashes(tab) == []
      tab.click("Undo")
    }
  }
}

test "a finger's tap on a corridor splits it" {
  tab = open_blank_tab()
  tab.add_touch_screen()
  tab.visit("/")
  tab.resize(1400, 900)
  for step in ["Corridors", "Draw corridors"] { tab.click(step) }
  tab.finger_down(css("#map"), 75.0, -212.0)
  tab.finger_up()
  expect far_ends(tab) == ["East Crossing", "Atrium"]
}

test "a click splits a corridor from further off than a typed junction does" {
  tab = open_map(plan: lone_store())
  for step in ["Edit Store", "Draw corridors"] { tab.click(step) }
  click_at(tab, 2.8, 10.0)
  expect tab.value("Name") == "Junction 4" and position(tab) == ("0", "10")
  expect far_ends(tab) == ["Lobby", "Store", "Door"] and clashes(tab) == []
}
