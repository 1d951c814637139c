// Lays a panel out as marks, in millimetres from its top left corner. The screen, the printout and
// the SVG file all draw the same marks.
import ../rules/panels { Group, Panel }
import ../rules/parts { Block }
import ../rules/plan { Plan }
import ./legends { Legend, Tile, caption_for, legend_for, level_phrase, zone_phrase, zone_tile }
import ./lettering { width_of }
import ./symbols { Ink, Symbol, arrow_symbol }

// Panels come in stock widths.
const least_width = 900
const width_step = 150

const margin = 30
const header_height = 70
const group_padding = 14
const caption_height = 48
const line_height = 124
const line_gap = 6
const arrow_size = 100
const arrow_column = 150
const text_inset = 20
const tile_size = 72
const tile_pitch = 86

// Both languages are set in the same size and weight.
pub const type_size = 46
const small_type_size = 28

pub data Area { x: Int, y: Int, width: Int, height: Int }

pub type Mark =
  | box(area: Area, ink: Ink)
  | words(text: Text, x: Int, baseline: Int, size: Int, ink: Ink, ends_at_x: Bool)
  | symbol(symbol: Symbol, area: Area, ink: Ink)

// A band is the header or a group. `rows` says where each of its lines is.
pub data Band { marks: List<Mark>, rows: List<(Block, Area)> = [] }

pub data Drawing { width: Int, height: Int, bands: List<Band> }

pub fn drawing_of(plan: Plan, panel: Panel) -> Drawing {
  needed = panel.groups.map(group => width_needed(plan, group)).max() else 0
  width = max(max(needed, header_width(plan, panel)).ceil_div(width_step) * width_step, least_width)
  var bands: List<Band> = [header(plan, panel, width)], top = header_height
  for group in panel.groups {
    area = Area { x: 0, y: top, width, height: height_of(plan, group) }
    bands.push(band_for(plan, group, area))
    top += area.height
  }

  Drawing { width, height: max(top, header_height + line_height), bands }
}

fn width_needed(plan: Plan, group: Group) -> Int {
  var widest = width_of(caption_for(plan, group.pointer)?.in_one_row() else "", small_type_size)
  for line in group.lines {
    legend = legend_for(plan, line)
    lettering =
      max(width_of(legend.words.first, type_size), width_of(legend.words.second, type_size))
    widest = max(widest, lettering + legend.tiles.size * tile_pitch)
  }

  arrow_column + 2 * text_inset + widest + margin
}

fn height_of(plan: Plan, group: Group) -> Int {
  caption = if caption_for(plan, group.pointer) is none { 0 } else { caption_height }
  2 * group_padding + caption + group.lines.size * line_height
}

// The header tells people their level, and their zone if they're in one.
fn header_texts(plan: Plan, panel: Panel) -> (Text, Text) {
  junction = plan.junctions[panel.spot.junction]
  zone = junction.zone.map(zone => zone_phrase(plan, zone).in_one_row())
  (level_phrase(plan, junction.level).in_one_row(), zone else "")
}

fn header_width(plan: Plan, panel: Panel) -> Int {
  (level, zone) = header_texts(plan, panel)
  width_of(level + zone, small_type_size) + 3 * margin + header_height
}

fn header(plan: Plan, panel: Panel, width: Int) -> Band {
  (level, zone_name) = header_texts(plan, panel)
  var marks: List<Mark> = [
    :box(Area { x: 0, y: 0, width, height: header_height }, :header),
    :words(level, margin, 45, small_type_size, :second_language, false),
  ]

  if plan.junctions[panel.spot.junction].zone is some(zone) {
    tile = zone_tile(zone)
    corner = Area { x: width - header_height, y: 0, width: header_height, height: header_height }
    marks.push(:words(zone_name, corner.x - text_inset, 45, small_type_size, tile.ground, true))
    marks.append(tile_marks(tile, corner))
  }

  Band { marks }
}

// A group is laid out from the left, and is then mirrored if it points right. So an arrow is always
// at the edge that it points to, and leads away from its words.
fn band_for(plan: Plan, group: Group, area: Area) -> Band {
  var marks: List<Mark> = [:box(Area { ..area, height: 2 }, :divider)]
  var rows = List<(Block, Area)>(), top = area.y + group_padding
  if caption_for(plan, group.pointer) is some(caption) {
    marks.push(
      :words(
        caption.in_one_row(),
        arrow_column + text_inset,
        top + 34,
        small_type_size,
        :caption,
        false,
      )
    )
    top += caption_height
  }

  arrow = Area {
    x: margin,
    y: top + (line_height - arrow_size) / 2,
    width: arrow_size,
    height: arrow_size,
  }

  marks.push(:symbol(arrow_symbol(group.pointer.arrow()), arrow, :white))
  for line in group.lines {
    row = Area {
      x: arrow_column,
      y: top + line_gap / 2,
      width: area.width - arrow_column - margin,
      height: line_height - line_gap,
    }

    marks.append(line_marks(legend_for(plan, line), row))
    rows.push((line.block, row))
    top += line_height
  }

  if not (group.pointer.arrow()?.is_rightward() else false) { return Band { marks, rows } }
  Band {
    marks: marks.map(mark => mark.mirrored(area.width)),
    rows: rows.map(((block, row)) => (block, row.mirrored(area.width))),
  }
}

fn line_marks(legend: Legend, row: Area) -> List<Mark> {
  (first_ink, second_ink) = inks_on(legend.ground)
  var marks = List<Mark>()
  if legend.ground is some(ground) { marks.push(:box(row, ground)) }
  marks.push(
    :words(legend.words.first, row.x + text_inset, row.y + 49, type_size, first_ink, false)
  )
  marks.push(
    :words(legend.words.second, row.x + text_inset, row.y + 101, type_size, second_ink, false)
  )
  for index, tile in legend.tiles {
    x = row.x + row.width - (index + 1) * tile_pitch
    marks.append(tile_marks(tile, Area {
      x,
      y: row.y + (row.height - tile_size) / 2,
      width: tile_size,
      height: tile_size,
    }))
  }

  marks
}

table inks_on(ground: Ink?) -> (Ink, Ink) {
  none             => (:white, :second_language)
  some(:emergency) => (:white, :white)
  else             => (:header, :header)
}

fn tile_marks(tile: Tile, area: Area) -> List<Mark> {
  inset = 8
  inside = Area {
    x: area.x + inset,
    y: area.y + inset,
    width: area.width - 2 * inset,
    height: area.height - 2 * inset,
  }

  [:box(area, tile.ground), :symbol(tile.symbol, inside, tile.ink)]
}

fn Area.mirrored(self, panel_width: Int) -> Area { Area { ..self, x: panel_width - @x - @width } }

// This moves a mark to the other side of the panel. It doesn't flip it, so an arrow stays as it
// was.
fn Mark.mirrored(self, panel_width: Int) -> Mark {
  match self {
    :box(area, ink) => :box(area.mirrored(panel_width), ink)
    :words(text, x, baseline, size, ink, ends_at_x) =>
      :words(text, panel_width - x, baseline, size, ink, not ends_at_x)
    :symbol(symbol, area, ink) => :symbol(symbol, area.mirrored(panel_width), ink)
  }
}
