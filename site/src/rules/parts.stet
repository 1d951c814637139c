// The things that a hospital's plan is made of.
import json { Json }
import unicode
import ./compass { Heading, Point }

pub type JunctionId = distinct Int
pub type DestinationId = distinct Int

pub const max_name_length = 60

pub type Name = Text where is_name(it), "must have 1 to 60 characters"
pub type Level = Int where -9 <= it <= 99, "must be from -9 to 99"
pub type LineLimit = Int where 3 <= it <= 20, "must be from 3 to 20"

fn is_name(text: Str) -> Bool {
  not unicode.trim(text).is_empty() and text.char_count() <= max_name_length
}

// Makes a name of what someone typed, or returns none if it's blank or too long.
pub fn name_from(typed: Str) -> Name? { Name.of(visible_words(typed)) }

// Drops what's invisible, and puts one plain space for each run of whatever else can't be lettered.
fn visible_words(text: Str) -> Text {
  var visible = ""
  for letter in text.chars {
    if unicode.is_default_ignorable(letter) { continue }
    visible.push_char(if unicode.is_printable(letter) { letter } else { ' ' })
  }

  visible.words().list().join(" ")
}

// Whatever goes on a sign has both languages, and neither can be left blank.
pub data Wording is Json { english: Name, french: Name }

pub fn Wording.shares_a_name(self, other: Wording) -> Bool {
  claim if @english == other.english or @french == other.french { result }

  as_read(@english) == as_read(other.english) or as_read(@french) == as_read(other.french)
}

// A key for comparing names. One from a file may have characters that a form would have dropped.
pub fn as_read(name: Str) -> Text { unicode.name_key(visible_words(name).replace("’", "'")) }

pub table Zone | english: Str  | french: Str {
  blue         | "Blue Zone"   | "Zone bleue"
  green        | "Green Zone"  | "Zone verte"
  orange       | "Orange Zone" | "Zone orange"
  purple       | "Purple Zone" | "Zone violette"
  yellow       | "Yellow Zone" | "Zone jaune"
  pink         | "Pink Zone"   | "Zone rose"
}

pub table Elevator | letter: Str {
  a                | "A"
  b                | "B"
  c                | "C"
  d                | "D"
  e                | "E"
  f                | "F"
  g                | "G"
  h                | "H"
}

pub Zone is Json
pub Elevator is Json

// Where an elevator opens onto a junction. `doors` is the side of the junction that it's on.
pub data Stop is Json { elevator: Elevator, doors: Heading }

pub data Junction is Json {
  name: Name,
  level: Level,
  point: Point,
  zone: Zone? = none,
  entrance: Heading? = none,  // The side that the street doors are on, if there are any.
  stop: Stop? = none,
}

// A corridor can be walked both ways. One that joins two levels without stairs is a ramp.
pub data Corridor is Json { from: JunctionId, to: JunctionId, has_stairs: Bool = false }

pub fn Corridor.touches(self, junction: JunctionId) -> Bool { @from == junction or @to == junction }

pub fn Corridor.joins(self, a: JunctionId, b: JunctionId) -> Bool {
  (@from == a and @to == b) or (@from == b and @to == a)
}

pub data Destination is Json { wording: Wording, junction: JunctionId, is_emergency: Bool = false }

// One side of a junction. A sign that hangs there faces that side, and is read by those who come
// in from it.
pub data Spot is Json { junction: JunctionId, side: Heading }

// The code that a sign is ordered and installed by, such as "J4-S".
pub fn Spot.code(self) -> Text { "J{Int(@junction)}-{@side.short}" }

// A key that sorts spots by junction, and then clockwise.
pub fn Spot.order(self) -> (Int, Int) { (Int(@junction), Int(@side)) }

pub type Subject = destination(DestinationId) | zone(Zone) | elevator(Elevator)
pub Subject is Json

// What a planner puts on a panel. It has no arrow, since that's worked out from the corridors. One
// that isn't step-free is called plain.
pub data Block is Json { subject: Subject, is_step_free: Bool = false }

// Whoever looks for an elevator may be unable to use stairs, so it's always signed step-free.
pub fn Block.avoids_stairs(self) -> Bool { @is_step_free or @subject is :elevator(_) }

// One block of one sign, which the planner may mark "Keep" or choose a corridor for. What it puts
// on the panel, with its words and its arrow, is a Line.
pub data Placement is Json { spot: Spot, block: Block }

pub fn Block.at(self, spot: Spot) -> Placement { Placement { spot, block: self } }

expect name_from("  Eye \t Clinic ") == "Eye Clinic"
expect name_from(" \u{a0} ") is none
expect name_from("é".repeat(60)) is not none and name_from("é".repeat(61)) is none

test "names that differ only in their spaces or in how an accent is typed are the same" {
  wording = Wording { english: "Eye Clinic", french: "Unité" }
  expect wording.shares_a_name(Wording { english: "Eye \n Clinic", french: "Œil" })
  expect wording.shares_a_name(Wording { english: "Unit", french: "Unite\u{301}" })
  expect not wording.shares_a_name(Wording { english: "EyeClinic", french: "Unite" })
}

test "whatever is typed, a name has only what can be lettered" (typed: Text) {
  name = name_from(typed) else return
  for letter in name.chars {
    expect unicode.is_printable(letter) and not unicode.is_default_ignorable(letter)
  }
}

test "no space of any kind, and nothing invisible, makes a name or tells two apart" {
  for code in 0..=0xffff {
    letter = Char.of(code) else continue
    if not (letter.is_space() or unicode.is_default_ignorable(letter)) { continue }
    expect name_from("{letter}") is none
    expect as_read("Eye {letter}Clinic") == as_read("Eye Clinic")
  }
}
