import test_tabs { BrowserTab, css, open_tab }
import ../rules/builders { add_spur, between, hall, mended, named, past_the_lobby, side_of }
import ../rules/fixtures { clinic, lobby, to_blue_zone, tower_block, two_shafts }
import ../rules/parts { Block, Corridor, Junction }
import ./page_helpers { blocks, carry_by_file, clashes, gaps, open_plan, tally, too_long }

with test_tabs

fn changes(tab: BrowserTab) -> List<Text> { tab.texts(css(".changes strong, .changes p")) }
fn staying(tab: BrowserTab) -> List<Text> { tab.texts(css("dialog .lengths li > :not(div)")) }

test "the look changes nothing until it's applied, and one Undo takes that back" {
  tab = open_plan(mended(clinic()))
  tab.click(css("[data-code=J2-S]"))
  names: List<Text> = ["Emergency", "Laboratory", "Imaging", "Pharmacy", "Maternity", "Pediatrics"]
  expect too_long(tab) == ["J2-S", "6 lines"] and blocks(tab) == names

  tab.click("Shorten the panels")
  expect changes(tab) == [
    "J2-S",
    "Loses Laboratory, Imaging, Pharmacy, Maternity, Pediatrics",
    "Gains Blue Zone, Elevator A",
  ]
  expect tab.is_visible("No trail gets longer.") and tab.is_visible("No panel stays too long.")
  tab.click("Cancel")
  expect blocks(tab) == names and tab.is_disabled("Undo")

  tab.click("Shorten the panels")
  tab.click("Apply")
  expect blocks(tab) == ["Emergency", "Blue Zone", "Elevator A"] and too_long(tab) == []
  expect tally(tab) == "12 of 12 trails arrive" and tab.count(css("dialog")) == 0
  tab.press("ctrl+z")
  expect blocks(tab) == names and tab.is_disabled("Undo")
}

test "a limit and a mark are kept in a file, and a panel that can't fit stays on the list" {
  first = open_plan(mended(clinic()))
  first.click(css("[data-code=J2-S]"))
  first.click("Keep Pharmacy")
  tab = carry_by_file(first)
  tab.click("Shorten the panels")
  expect staying(tab) == ["J2-S", "4 lines"]
  tab.click("Apply")
  expect blocks(tab) == ["Emergency", "Blue Zone", "Pharmacy", "Elevator A"]
  expect too_long(tab) == ["J2-S", "4 lines"]
  expect tab.attribute("Keep Pharmacy", "aria-pressed") == "true"

  tab.click("Shorten the panels")
  expect tab.is_visible("Nothing can be shortened.") and not tab.is_visible("Apply")
}

test "a long panel that doesn't change is shown as staying too long" {
  tab = open_plan(mended(clinic(emergency_at: 7)))
  tab.click("Drawings")
  tab.click("Shorten the panels")
  expect tab.texts(css(".changes strong")) == ["J2-S"] and staying(tab) == ["J4-W", "4 lines"]
  tab.click("Apply")
  expect too_long(tab) == ["J4-W", "4 lines"]
  tab.set_printing(true)
  expect tab.is_visible("4 lines") and not tab.is_visible("Shorten the panels")
}

test "each trail that gets longer is shown with its metres" {
  tab = open_plan(two_shafts())
  tab.click("Shorten the panels")
  expect tab.is_visible("1 sign changes, 4 trails get longer, and 0 panels stay too long.")
  expect tab.texts(css(".detours li")) == [
    "Hall to Cardiology, any route: 50 m longer, from 80 to 130",
    "Hall to Cardiology, step-free: 50 m longer, from 80 to 130",
    "Hall to Dialysis, any route: 50 m longer, from 80 to 130",
    "Hall to Dialysis, step-free: 50 m longer, from 80 to 130",
  ]
}

test "no trail is shown as longer when its name stays" {
  tab = open_plan(two_shafts(west: -26))
  tab.click("Shorten the panels")
  expect tab.is_visible("No trail gets longer.") and staying(tab) == ["J2-S", "4 lines"]
}

test "the look follows what another tab changes, and Apply keeps that" {
  first = open_plan(mended(clinic()))
  second = open_tab("/")
  first.click("Shorten the panels")
  second.click(css("[data-code=J2-S]"))
  second.click("Keep Pharmacy")
  expect changes(first)[1] == "Loses Laboratory, Imaging, Maternity, Pediatrics"
  first.click("Apply")
  expect blocks(second) == ["Emergency", "Blue Zone", "Pharmacy", "Elevator A"]
}

test "a five-level hospital is signed and shortened" {
  set_time_limit(120s)
  tab = open_plan(tower_block())
  tab.click("Add every missing line")
  expect too_long(tab).size == 2 * 11 and too_long(tab)[1] == "34 lines"
  tab.click("Shorten the panels")
  tab.click("Apply")
  expect too_long(tab) == [] and tally(tab) == "204 of 204 trails arrive"
}

test "Apply is in sight on a phone, however much would change" {
  tab = open_plan(mended(tower_block(levels: 3)))
  tab.resize(360, 740)
  tab.click("Shorten the panels")
  button = tab.bounding_box("Apply")
  expect button.y + button.height < 740.0 and not tab.overflows_horizontally(css("dialog section"))
}

fn reasons(tab: BrowserTab) -> List<Text> { tab.texts(css("dialog .unfollowed")) }

test "a sign for those who leave a ward keeps its names, until trails start from there" {
  var plan = mended(
    past_the_lobby(
      [
        Junction { ..hall(0, 60), name: "Ward" },
        hall(-10, 20, lift: :a),
        hall(40, 20, lift: :b),
        hall(-10, 20, level: 2, lift: :a),
        hall(40, 20, level: 2, lift: :b),
      ],
      [(2, 3), (2, 4), (2, 5)],
      [("Ward", 3), ("Imaging", 7), ("Lab", 7), ("Admitting", 1)],
    )
  )
  plan.put_sign(
    side_of(2, :north),
    ["Imaging", "Lab", "Ward", "Admitting"].map(it => named(plan, it)),
  )
  tab = open_plan(plan)
  tab.click("Shorten the panels")
  expect changes(tab) == [] and staying(tab) == ["J2-N", "4 lines"]
  expect reasons(tab)
    == ["J2-N stays too long, with lines that no trail follows: Imaging, Lab, Ward, Admitting."]
  expect tally(tab) == "8 of 8 trails arrive"

  for step in ["Cancel", "Corridors", "Edit Ward"] { tab.click(step) }
  tab.type("Street doors", "north")
  tab.click(css("[data-code=J2-N]"))
  tab.click("Shorten the panels")
  expect reasons(tab) == []
  tab.click("Apply")
  expect blocks(tab) == ["Elevator B", "Ward", "Admitting"]
    and tally(tab) == "16 of 16 trails arrive"
}

test "a sign that no trail reads keeps its wheelchair lines" {
  var plan = past_the_lobby(
    [hall(0, 60), hall(20, 20, zone: :blue), hall(-20, 0), hall(20, -20)],
    [(2, 3), (2, 5), (5, 6), (6, 4)],
    [("Ward", 3), ("Imaging", 4), ("Lab", 4)],
  )
  plan.join(Corridor { ..between(2, 4), has_stairs: true })
  step_free = ["Imaging", "Lab"].map(it => Block { ..named(plan, it), is_step_free: true })
  plan.put_sign(side_of(2, :north), [named(plan, "Ward"), to_blue_zone] + step_free)
  tab = open_plan(plan)
  tab.click("Shorten the panels")
  expect changes(tab) == [] and staying(tab) == ["J2-N", "4 lines"]
  tab.click("Cancel")
  expect too_long(tab) == ["J2-N", "4 lines"]
}

test "lines that stop their visitors with an unclear arrow stay, and so do their gaps and warnings" {
  var plan = mended(clinic())
  add_spur(edit plan, lobby, 12, 24)
  tab = open_plan(plan)
  tab.click(css("[data-code=J2-S]"))
  unclear = ["Laboratory", "Imaging", "Pharmacy"]
  expected_gaps: List<Text> = unclear.flat_map(name => [
    "J2-S",
    "{name} drops out at Hall, level 1",
    "The arrow could mean two ways. Move a junction so that they run apart.",
  ])

  warnings = unclear.map(name => {
    "The arrow for {name} on J2-S could mean two corridors. Move a junction so that they run apart."
  })

  expect tally(tab) == "6 of 12 trails arrive"
  expect gaps(tab) == expected_gaps and clashes(tab) == warnings

  tab.click("Shorten the panels")
  expect reasons(tab)
    == ["J2-S stays too long, with lines that no trail follows: Laboratory, Imaging, Pharmacy."]
  tab.click("Apply")
  expect blocks(tab) == ["Emergency", "Laboratory", "Imaging", "Pharmacy", "Elevator A"]
  expect tally(tab) == "6 of 12 trails arrive"
  expect gaps(tab) == expected_gaps and clashes(tab) == warnings
}
