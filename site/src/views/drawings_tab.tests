import csv
import test_tabs { css, open_tab }
import ../artwork/symbols { Symbol }

with test_tabs

test "each sign has a dimensioned drawing, with both languages under each arrow" {
  tab = open_tab("/")
  tab.click("Drawings")
  expect tab.count(css(".sheet")) == 20
  expect tab.texts(css("#sheet-2-south header > *"))
    == ["J2-S", "Main Lobby, level 1, facing south"]
  expect tab.texts(css("#sheet-2-south .dimension")) == ["1050 mm", "946 mm"]
  expect tab.texts(css("#sheet-2-south .band:has([data-symbol=right]) text"))
    == ["Pharmacy", "Pharmacie"]
  expect tab.texts(css("#sheet-2-north .band:has([data-symbol=left]) text"))
    == ["Pharmacy", "Pharmacie"]
}

test "a drawing warns of trails that break at it, and of blocks that it leaves off" {
  tab = open_tab("/")
  tab.click("Corridors")
  tab.click("Edit Garden Court")
  tab.click("Remove the corridor to East Crossing")
  tab.click("Drawings")
  expect tab.texts(css("#sheet-3-south .warning-note"))
    == ["Cafeteria is left off, since there's no route.", "Day Surgery drops out here."]
  expect not tab.has_text(css("#sheet-3-south svg.panel-drawing"), "Cafeteria")
  expect tab.count(css("#sheet-16-south .warning-note")) == 0
}

test "the schedule has a row for each line, with one arrow for both languages" {
  tab = open_tab("/")
  tab.click("Drawings")
  tab.click("Download the schedule")
  rows = csv.rows(tab.downloads()[0].text(), ',').map(row => row.join("|"))
  expect rows.size == 1 + 63
  expect rows.filter(row => row.starts_with("J3-S"))[..3] == [
    "J3-S|Atrium|1|south|straight ahead|Blue Zone|Zone bleue|stairs",
    "J3-S|Atrium|1|south|left|Emergency|Urgence|step-free",
    "J3-S|Atrium|1|south|left|Cardiology|Cardiologie|step-free",
  ]
}

test "a panel's SVG file is at full size, with its arrow and its names escaped" {
  tab = open_tab("/")
  tab.click("Destinations")
  tab.click("Edit Emergency")
  tab.type("English name", "A&E <24 h>")
  tab.click("Save changes")
  tab.click("Drawings")
  tab.click("Download J9-E")
  file = tab.downloads()[0]
  expect file.name == "J9-E.svg" and file.text().contains(`width="900mm" height="222mm"`)
  expect file.text().contains(">A&amp;E &lt;24 h&gt;</text>")
    and file.text().contains(">Urgence</text>")
  expect file.text()
    .contains(`x="170" y="188" font-size="46" fill="#ffffff" text-anchor="start">Urg`)
  expect file.text().contains(`transform="translate(30 96) scale(4.16`)
  expect Symbol.all.filter(symbol => file.text().contains(symbol.path)) == [:left]
}

test "the longest names stay on their panel, clear of the pictograms" {
  tab = open_tab("/")
  tab.click("Destinations")
  tab.click("Edit Cardiology")
  tab.type(
    "French name",
    each("W".repeat(60), "Électrophysiologie et réadaptation du cœur (hôpital de jour)"),
  )
  tab.click("Save changes")
  tab.click("Drawings")
  words = tab.bounding_box(css("#sheet-14-south .band:last-child text:nth-of-type(3)"))
  tile = tab.bounding_box(css("#sheet-14-south .band:last-child rect:nth-of-type(3)"))
  expect words.width > 100.0 and words.x + words.width <= tile.x
}

test "the printout has the drawings and the report, and no buttons" {
  tab = open_tab("/")
  tab.click("Drawings")
  tab.set_printing(true)
  expect tab.is_visible("Pharmacy drops out at Atrium, level 1")
    and tab.is_visible(css("#sheet-3-east"))
  expect not tab.is_visible("Add Pharmacy to J3-E")
    and not tab.is_visible("Print")
    and not tab.is_visible("Corridors")
}
