import test_tabs { css, open_tab }
import ../rules/builders { mended, side_of }
import ../rules/fixtures { clinic }
import ../rules/parts { Block }
import ./page_helpers { choose_from_menu, open_plan, too_long }

with test_tabs

test "the long panels are listed, longest first, on screen and on paper" {
  tab = open_plan(mended(clinic(emergency_at: 7)))
  expect too_long(tab) == ["J2-S", "6 lines", "J4-W", "4 lines"]
  tab.click("Drawings")
  tab.set_printing(true)
  expect too_long(tab) == ["J2-S", "6 lines", "J4-W", "4 lines"] and tab.is_visible("4 lines")
}

test "panels of one length are listed in sign order, and a block that's left off doesn't count" {
  var plan = mended(clinic())
  names = plan.blocks_at(side_of(2, :south))
  for spot in [side_of(10, :east), side_of(2, :west), side_of(2, :north)] {
    plan.put_sign(spot, names[..4])
  }

  plan.add_block(Block { subject: :zone(:pink) }.at(side_of(4, :west)))
  expect too_long(open_plan(plan))
    == ["J2-S", "6 lines", "J2-N", "4 lines", "J2-W", "4 lines", "J10-E", "4 lines"]
}

test "the example has a long panel only if the limit is lowered" {
  tab = open_tab("/")
  expect too_long(tab) == [] and tab.is_visible("No panel has more than 9 lines.")
  choose_from_menu(tab, "Hospital settings…")
  tab.type("Most lines on a panel", "6")
  tab.click("Save")
  expect too_long(tab) == ["J12-E", "8 lines"]
  tab.click("Drawings")
  expect tab.count(css(".warning-note"), showing: "lines are a lot") == 1
  expect tab.has_text(css("#sheet-12-east"), "8 lines are a lot to read")
}
