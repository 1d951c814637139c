// Writes a panel as an SVG file at its real size, for the sign maker.
import markup
import ./drawing { Drawing, Mark }
import ./lettering { typeface }
import ./symbols { Ink, symbol_units }

pub fn svg_file(drawing: Drawing) -> Text {
  (width, height) = (drawing.width, drawing.height)
  marks = drawing.bands.flat_map(band => band.marks.map(element))
  document: Html = """
    <svg xmlns="http://www.w3.org/2000/svg" width="{width}mm" height="{height}mm" viewBox="0 0 {width} {height}" font-family="{typeface}" font-weight="700">
    <rect width="{width}" height="{height}" fill="{Ink.panel.colour}"/>
    {marks}
    </svg>
    """

  document.xml()
}

fn element(mark: Mark) -> Html {
  match mark {
    :box(area, ink) => """
      <rect x="{area.x}" y="{area.y}" width="{area.width}" height="{area.height}" fill="{ink.colour}"/>
      """
    :words(text, x, baseline, size, ink, ends_at_x) => {
      anchor = if ends_at_x { "end" } else { "start" }
      """
        <text x="{x}" y="{baseline}" font-size="{size}" fill="{ink.colour}" text-anchor="{anchor}">{text}</text>
        """
    }
    :symbol(symbol, area, ink) => {
      fill: Literal = if symbol.is_filled() { ink.colour } else { "none" }
      scale = F64(area.width) / symbol_units
      """
        <path transform="translate({area.x} {area.y}) scale({scale})" d="{symbol.path}" fill="{fill}" stroke="{ink.colour}" stroke-width="{symbol.weight}"/>
        """
    }
  }
}
