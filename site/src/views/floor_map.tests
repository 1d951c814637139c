import test_tabs { css, open_tab }

with test_tabs

test "the map shows one level's junctions, signs and gaps" {
  tab = open_tab("/")
  expect tab.count(css(".junction")) == 15 and tab.count(css("#map .sign")) == 12
  expect tab.texts(css(".junction.has-gap")) == ["3", "12"]
  expect tab.texts(css(".landing")) == ["Stairs to level 2"]

  tab.click("Level 3")
  expect tab.texts(css("#map .label"))
    == ["Top Landing", "Family Lounge", "Maternity", "Pediatrics"]
  expect tab.attribute(css("#map .floor"), "d")
    == "M-150 -325L-150 -200M-150 -200L-300 -200M-150 -200L0 -200"
  expect tab.attribute(css("[data-code=J22-N]"), "transform") == "rotate(0)"
  expect tab.texts(css("#map .elevator")) == ["A"]
}
