import csv
import test_tabs { BrowserTab, css }
import ../artwork/strokes { pointing }
import ../artwork/symbols { Symbol }
import ../rules/builders { named, past_the_lobby, side_of }
import ../rules/fixtures { crossroads, lobby }
import ../rules/parts { Destination, Wording }
import ./page_helpers { open_plan, open_step }

with test_tabs

test "each sign has a dimensioned drawing, with both languages under each arrow" {
  tab = open_step("Drawings")
  expect tab.count(css(".sheet")) == 20
  expect tab.texts(css("#sheet-2-south header > *"))
    == ["J2-S", "Main Lobby, level 1, facing south"]
  expect tab.texts(css("#sheet-2-south .dimension")) == ["1050 mm", "946 mm"]
  expect tab.texts(css("#sheet-2-south .band:has([data-symbol=right]) text"))
    == ["Pharmacy", "Pharmacie"]
  expect tab.texts(css("#sheet-2-north .band:has([data-symbol=left]) text"))
    == ["Pharmacy", "Pharmacie"]
}

fn open_crossroads() -> BrowserTab {
  tab = open_plan(crossroads())
  tab.click("Drawings")
  tab
}

// The names that belong beside an arrow, for a reader who is looking along a bearing.
fn names_for(arrow_path: Str, looking: Int) -> List<Text> {
  bearing = (looking + pointing(arrow_path)) % 360
  ["Ward {bearing}", "Unité {bearing}"]
}

// The shape is only moved and enlarged, and is never turned or flipped.
fn keeps_shape(transform: Str) -> Bool {
  transform.words().list() is [move, _, scale]
    and move.starts_with("translate(")
    and scale.starts_with("scale(4.16")
}

test "each drawn arrow points at its corridor, as the reader of that sign stands" {
  tab = open_crossroads()
  for (side, looking) in [("south", 0), ("west", 90), ("north_east", 225)] {
    expect tab.count(css("#sheet-1-{side} .band")) == 1 + 8
    for position in 2..=9 {
      band = "#sheet-1-{side} .band:nth-of-type({position})"
      path = tab.attribute(css("{band} path"), "d") else panic("a group has an arrow")
      expect tab.texts(css("{band} text")) == names_for(path, looking)
      expect keeps_shape(tab.attribute(css("{band} g"), "transform") else "")
      expect tab.attribute(css("{band} path"), "transform") is none
    }
  }
}

fn text_between(text: Str, start: Str, end: Str) -> Str {
  (text.cut_text(start).1 else panic("there's no {start}")).cut_text(end).0
}

test "each arrow in the sign maker's file points at its corridor, as the sign's reader stands" {
  (code, looking) = each(("J1-S", 0), ("J1-NE", 225))
  tab = open_crossroads()
  tab.click("Download {code}")
  file = tab.downloads()[0].text()
  groups = file.split_text("<path").list()[1..]
  expect groups.size == 8
  for group in groups {
    names = group.split_text("<text").list()[1..].map(text => copy text_between(text, ">", "<"))
    expect names == names_for(text_between(group, ` d="`, `"`), looking)
    expect keeps_shape(text_between(group, `transform="`, `"`))
  }
}

test "a drawing warns of trails that break at it, and of blocks that it leaves off" {
  tab = open_step("Corridors")
  tab.click("Edit Garden Court")
  tab.click("Remove the corridor to East Crossing")
  tab.click("Drawings")
  expect tab.texts(css("#sheet-3-south .warning-note"))
    == ["Cafeteria is left off, since there's no route.", "Day Surgery drops out here."]
  expect not tab.has_text(css("#sheet-3-south svg.panel-drawing"), "Cafeteria")
  expect tab.count(css("#sheet-16-south .warning-note")) == 0
}

test "the schedule has a row for each line, with one arrow for both languages" {
  tab = open_step("Drawings")
  tab.click("Download the schedule")
  rows = csv.rows(tab.downloads()[0].text(), ',').map(row => row.join("|"))
  expect rows.size == 1 + 63
  expect rows.has(
    "J2-S|Main Lobby|1|south|straight ahead|Elevator A · Levels 1 to 3|Ascenseur A · Niveaux 1 à 3|step-free|elevator"
  )
  expect rows.filter(row => row.starts_with("J3-S"))[..3] == [
    "J3-S|Atrium|1|south|straight ahead|Blue Zone|Zone bleue|stairs|Blue Zone; stairs",
    "J3-S|Atrium|1|south|left|Emergency|Urgence|step-free|",
    "J3-S|Atrium|1|south|left|Cardiology|Cardiologie|step-free|Blue Zone; wheelchair",
  ]
}

test "a panel's SVG file is at full size, with its arrow and its names escaped" {
  tab = open_step("Destinations")
  tab.click("Edit Emergency")
  tab.type("English name", "A&E <24 h>")
  tab.click("Save changes")
  tab.click("Drawings")
  tab.click("Download J9-E")
  file = tab.downloads()[0]
  expect file.name == "J9-E.svg" and file.text().contains(`width="900mm" height="222mm"`)
  expect file.text().contains(">A&amp;E &lt;24 h&gt;</text>")
    and file.text().contains(">Urgence</text>")
  expect file.text()
    .contains(`x="170" y="188" font-size="46" fill="#ffffff" text-anchor="start">Urg`)
  expect file.text().contains(`transform="translate(30 96) scale(4.16`)
  expect Symbol.all.filter(symbol => file.text().contains(symbol.path)) == [:left]
}

test "in the file and on the page, words end before a right arrow, and arrows aren't filled in" {
  tab = open_step("Drawings")
  band = "#sheet-3-south .band:has([data-symbol=right])"
  expect tab.count(css("{band} text[x='730'][text-anchor=end]")) == 2
  expect tab.attribute(css("{band} path"), "fill") == "none"

  tab.click("Download J3-S")
  file = tab.downloads()[0].text()
  expect file.contains(`x="730" y="864" font-size="46" fill="#bfe0f2" text-anchor="end">Cafétéria<`)
  expect file.contains(
    "d=\"{Symbol.right.path}\" fill=\"none\" stroke=\"#ffffff\" stroke-width=\"3.4\""
  )
}

test "the longest names stay on their panel, clear of the pictograms" {
  tab = open_step("Destinations")
  tab.click("Edit Cardiology")
  tab.type(
    "French name",
    each("W".repeat(60), "Électrophysiologie et réadaptation du cœur (hôpital de jour)"),
  )
  tab.click("Save changes")
  tab.click("Drawings")
  words = tab.bounding_box(css("#sheet-14-south .band:last-child text:nth-of-type(3)"))
  tile = tab.bounding_box(css("#sheet-14-south .band:last-child rect:nth-of-type(3)"))
  expect words.width > 100.0 and words.x + words.width <= tile.x
}

test "the printout has the drawings and the report, and no buttons" {
  tab = open_step("Drawings")
  tab.set_printing(true)
  expect tab.is_visible("Pharmacy drops out at Atrium, level 1")
    and tab.is_visible(css("#sheet-3-east"))
  expect not tab.is_visible("Add Pharmacy to J3-E")
    and not tab.is_visible("Print")
    and not tab.is_visible("Corridors")
}

test "only the schedule marks a name that looks like a formula, and a blank sign has no row there" {
  var plan = past_the_lobby([], [], [])
  wording = Wording { english: "+15 Walkway", french: "Passerelle +15" }
  plan.put_destination(plan.next_destination_id(), Destination { wording, junction: lobby })
  plan.put_sign(side_of(1, :south), [named(plan, "+15 Walkway")])
  plan.put_sign(side_of(2, :east), [])
  tab = open_plan(plan)
  for step in ["Drawings", "Download the schedule"] { tab.click(step) }
  expect tab.texts(css("#sheet-1-south .band:has([data-symbol=ahead]) text"))
    == ["+15 Walkway", "Passerelle +15"]
  expect csv.rows(tab.downloads()[0].text(), ',').map(row => "{row[5]}|{row[6]}")
    == ["English|French", "'+15 Walkway|Passerelle +15"]
  expect tab.texts(css("#sheet-2-east :is(.dimension, .warning-note)"))
    == ["900 mm", "194 mm", "Nobody comes toward this sign.", "This panel is blank."]
}
