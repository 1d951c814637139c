// The words and pictograms on a panel, before they're given their places.
import ../rules/panels { Line, Pointer }
import ../rules/parts { Level, Zone }
import ../rules/plan { Plan }
import ./symbols { Ink, Symbol, zone_ink, zone_symbol }

// A phrase in both languages, in the order that the hospital prints them.
pub data Phrase { first: Text, second: Text }

fn phrase(plan: Plan, english: Str, french: Str) -> Phrase {
  if plan.is_french_first {
    Phrase { first: french, second: english }
  } else {
    Phrase { first: english, second: french }
  }
}

pub fn Phrase.in_one_row(self) -> Text { "{@first} · {@second}" }

pub fn level_phrase(plan: Plan, level: Level) -> Phrase {
  phrase(plan, "Level {level}", "Niveau {level}")
}

pub fn zone_phrase(plan: Plan, zone: Zone) -> Phrase {
  wording = plan.zone_wording(zone)
  phrase(plan, wording.english, wording.french)
}

// What's said above a group's lines, where an arrow alone wouldn't be enough.
pub fn caption_for(plan: Plan, pointer: Pointer) -> Phrase? {
  match pointer {
    :here => phrase(plan, "You are here", "Vous êtes ici")
    :ride(_, level) => phrase(plan, "Elevator to level {level}", "Ascenseur vers le niveau {level}")
    :go(_) => none
  }
}

// A pictogram on a square of colour.
pub data Tile { symbol: Symbol, ink: Ink, ground: Ink }

pub fn zone_tile(zone: Zone) -> Tile {
  Tile { symbol: zone_symbol(zone), ink: :header, ground: zone_ink(zone) }
}

// `ground` is the colour of a line that stands out from the panel.
pub data Legend { words: Phrase, tiles: List<Tile>, ground: Ink? }

pub fn legend_for(plan: Plan, line: Line) -> Legend {
  // Both names are lettered, in the hospital's order. An elevator's go on to give its levels.
  spec english = if plan.is_french_first { result.words.second } else { result.words.first }
  spec french = if plan.is_french_first { result.words.first } else { result.words.second }
  claim english.starts_with(line.wording.english) and french.starts_with(line.wording.french)
  claim line.block.subject is :elevator(_)
    or (english == line.wording.english and french == line.wording.french)

  // Stairs are always shown, and the wheelchair never stands for a route that has any.
  spec shows_wheelchair = result.tiles.any(tile => tile.symbol == :wheelchair)
  claim result.tiles.any(tile => tile.symbol == :stairs) == line.has_stairs
  claim shows_wheelchair == line.block.is_step_free and not (shows_wheelchair and line.has_stairs)

  var words = phrase(plan, line.wording.english, line.wording.french)
  var tiles = List<Tile>(), ground: Ink? = none
  match line.block.subject {
    :destination(id) => {
      destination = plan.destinations[id]
      if destination.is_emergency { ground = :emergency }
      if plan.junctions[destination.junction].zone is some(zone) { tiles.push(zone_tile(zone)) }
    }
    :zone(zone) => {
      ground = zone_ink(zone)
      tiles.push(zone_tile(zone))
    }
    :elevator(_) => {
      words = elevator_phrase(plan, line)
      tiles.push(Tile { symbol: :elevator, ink: :header, ground: :white })
    }
  }

  if line.has_stairs {
    tiles.push(Tile { symbol: :stairs, ink: :header, ground: :white })
  }

  if line.block.is_step_free {
    tiles.push(Tile { symbol: :wheelchair, ink: :white, ground: :access })
  }

  Legend { words, tiles, ground }
}

fn elevator_phrase(plan: Plan, line: Line) -> Phrase {
  (english, french) = if line.levels.size == 1 {
    ("Level", "Niveau")
  } else {
    ("Levels", "Niveaux")
  }

  phrase(
    plan,
    "{line.wording.english} · {english} {listed(line.levels, "to")}",
    "{line.wording.french} · {french} {listed(line.levels, "à")}",
  )
}

// A range is used only if the elevator stops at every level in it.
fn listed(levels: [Level], to: Str) -> Text {
  if levels is [lowest, _, .., highest] and highest - lowest + 1 == levels.size {
    return "{lowest} {to} {highest}"
  }

  levels.map(level => "{level}").join(", ")
}

expect listed([1, 2, 3], "to") == "1 to 3"
expect listed([1, 2], "to") == "1, 2"
expect listed([-1, 1, 2], "to") == "-1, 1, 2"
