import ./builders { side_of }
import ./example { example_plan }
import ./fixtures { old_example, to_elevator, two_storeys }
import ./parts { JunctionId, Wording }

// The example, with something in each field that it leaves alone.
fn full_plan() -> Plan {
  var plan = example_plan()
  plan.is_french_first = true
  plan.most_lines = 5
  plan.set_kept(to_elevator.at(side_of(8, :south)), true)
  plan.choose_corridor(to_elevator.at(side_of(2, :south)), JunctionId(3))
  plan.zone_wordings[:blue] = Wording { english: "Laurier “A”", french: "Pavillon Laurier" }
  plan
}

test "a plan reads back from its file, in the same order" {
  opened = read(write(full_plan()))
  expect opened == full_plan() and write(opened) == write(full_plan())
}

test "a file from before limits and marks opens with a limit of 9 and no marks" {
  text = json.encode(example_plan())
    .replace(`"most_lines":9,`, "")
    .replace(`,"keep_marks":[],"chosen_corridors":[]`, "")
  expect not text.contains("most_lines") and not text.contains("keep_marks")
  opened = read(text)
  expect opened == example_plan() and opened.most_lines == 9 and opened.keep_marks.is_empty()
}

test "a file of the example from before corridors could be chosen opens with no choices" {
  opened = read(old_example.utf8() else panic("it's text"))
  expect opened == example_plan() and opened.chosen_corridors.is_empty()
}

test "a file is refused if any one of its fields is misspelt" {
  text = write(full_plan())
  fields = Set.of(text.lines().filter_map(line => {
    (field, value) = line.trim().cut(':')
    if value is none { none } else { copy field }
  }))

  expect fields.has(`"has_stairs"`) and fields.has(`"is_step_free"`) and fields.has(`"entrance"`)
  for field in fields {
    (before, some(after)) = text.cut_text("{field}:") else panic("it came from this text")
    expect read("{before}{field[..field.size - 1]}x\":{after}") fails Damaged { .. }
  }
}

test "a file is refused if it's unclear whether a corridor has stairs" {
  (text, stairs) = (write(full_plan()), `"has_stairs": true`)
  unclear =
    each(`"has_stairs": null`, `"has_stairs": "yes"`, `"has_stairs": true, "has_stairs": false`)
  expect text.contains(stairs)
  expect read(text.replace(stairs, unclear)) fails Damaged { .. }
}

test "a file is refused if it doesn't say whether a corridor has stairs" {
  reason = refusal(`,"has_stairs":true`, "") else "it was opened"
  expect reason.contains("corridors[5]") and reason.contains("has_stairs")
}

test "whichever line a file loses, it's refused or it has the same stairs and levels" {
  plan = two_storeys()
  lines = write(plan).lines().map(line => line.trim())
  for lost in 0..lines.size {
    text = (lines[..lost] + lines[lost + 1..]).join("").replace(`,}`, `}`)
    opened = read(text) catch _ { continue }
    expect opened.corridors == plan.corridors and opened.levels() == plan.levels()
  }
}

// Why a file is refused once one thing in it has been changed, or none if it's opened.
fn refusal(before: Str, after: Str) -> Text? {
  text = json.encode(two_storeys())
  if not text.contains(before) { panic("the file doesn't have {before}") }
  _ = read(text.replace(before, after)) catch problem { return problem.reason }
  none
}

test "a file is refused if two junctions are at one point, unless they're on different levels" {
  expect refusal(`{"east":20,"north":20}`, `{"east":-20,"north":20}`)
    == "junction 3 is at the same point as another on level 1"
  expect refusal(`{"east":20,"north":30}`, `{"east":20,"north":20}`) is none
}

test "a file is refused if two destinations share a name in either language, however it's typed" {
  expect refusal("Maternity", "Pharmacy")
    == "Pharmacy / Maternité shares a name with another destination"
  expect refusal("Maternité", " PHARMACIE")
    == "Maternity /  PHARMACIE shares a name with another destination"
  expect refusal("Maternity", "Pharmacy 2") is none
}

test "a file is refused unless its limit on lines is a whole number from 3 to 20" {
  for limit in ["2", "21", "4.5"] {
    expect refusal(`"most_lines":9`, "\"most_lines\":{limit}") is not none
  }

  for limit in ["3", "20"] {
    expect refusal(`"most_lines":9`, "\"most_lines\":{limit}") is none
  }
}
