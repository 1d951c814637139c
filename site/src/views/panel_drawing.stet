// Draws a panel on the screen and on paper.
import ../artwork/drawing { Area, Drawing, Mark }
import ../artwork/lettering { typeface }
import ../artwork/symbols { Ink, Symbol, symbol_units }
import ../rules/parts { Block }

// `followed` is a line to draw a ring round.
pub view PanelDrawing(drawing: Drawing, label: Str, followed: Block? = none) {
  <svg
    class="panel-drawing"
    viewBox="0 0 {drawing.width} {drawing.height}"
    role="img"
    aria-label={label}
    font-family={typeface}
    font-weight="700"
  >
    <rect width={drawing.width} height={drawing.height} fill={Ink.panel.colour}/>
    for i, band in drawing.bands key i {
      <g class="band">
        for j, mark in band.marks key j { <MarkDrawing mark={mark}/> }
        for j, (block, row) in band.rows key j {
          if followed == block { <Ring area={row}/> }
        }
      </g>
    }
  </svg>
}

view MarkDrawing(mark: Mark) {
  match mark {
    :box(area, ink) => <rect
      x={area.x}
      y={area.y}
      width={area.width}
      height={area.height}
      fill={ink.colour}
    />
    :words(text, x, baseline, size, ink, ends_at_x) => <text
      x={x}
      y={baseline}
      font-size={size}
      fill={ink.colour}
      text-anchor={if ends_at_x { "end" } else { "start" }}
    >
      {text}
    </text>
    :symbol(symbol, area, ink) => <g
      color={ink.colour}
      transform="translate({area.x} {area.y}) scale({F64(area.width) / symbol_units})"
    >
      <SymbolPath symbol={symbol}/>
    </g>
  }
}

view Ring(area: Area) {
  <rect
    class="followed"
    x={area.x - 6}
    y={area.y - 3}
    width={area.width + 12}
    height={area.height + 6}
    rx="10"
    fill="none"
    stroke={Ink.caption.colour}
    stroke-width="8"
  />
}

pub view SymbolPath(symbol: Symbol) {
  <path
    data-symbol={symbol.name}
    d={symbol.path}
    fill={if symbol.is_filled() { "currentColor" } else { "none" }}
    stroke="currentColor"
    stroke-width={symbol.weight}
  />
}

// A symbol at the size and in the colour of the text round it.
pub view Pictogram(symbol: Symbol) {
  <svg class="pictogram" viewBox="0 0 24 24" aria-hidden="true"><SymbolPath symbol={symbol}/></svg>
}
