.sheets {
  display: grid;
  grid-template-columns: repeat(auto-fill, minmax(min(21rem, 100%), 1fr));
  gap: 1rem;
}

.sheet {
  display: flex;
  flex-direction: column;
  gap: 0.75rem;
  padding: 1rem;
  border: 1px solid var(--border);
  border-radius: var(--radius);
  background: var(--card);
}

.sheet > header { display: flex; align-items: baseline; gap: 0.75rem }
.sheet > header h3 { margin: 0; white-space: nowrap }
.sheet > header p { margin: 0; color: var(--muted-foreground); font-size: 0.875rem }

.dimensioned {
  display: grid;
  grid-template: "across ." auto "panel down" auto / 1fr auto;
  gap: 0.25rem;
}

.dimensioned > :global(svg) { grid-area: panel }

/* A dimension is a line with a tick at each end, and its length in the middle. */
.dimension {
  display: flex;
  align-items: center;
  gap: 0.5em;
  border-inline: 1px solid;
  color: var(--muted-foreground);
  font-size: 0.75rem;
  line-height: 1;
  white-space: nowrap;
}

.dimension::before, .dimension::after { content: ""; flex: 1; border-block-start: 1px solid }
.across { grid-area: across }
.down { grid-area: down; writing-mode: vertical-rl }

.drawings { display: grid; grid-template-columns: minmax(0, 1fr); gap: 1.25rem }
h2, hgroup p { margin: 0; overflow-wrap: anywhere }
.warning-note { margin: 0; color: var(--lost); font-size: 0.875rem }
.sheet > footer { --gap: 0.25rem; justify-content: end; margin-block-start: auto }

@media print {
  .drawings, .sheets { display: block }
  .drawings > header { margin-block-end: 5mm }

  /* Inline blocks go on to the next page whole, where a grid's rows can be cut in two. */
  .sheet { display: inline-flex; width: 48%; margin: 0 2% 4mm 0; vertical-align: top; break-inside: avoid }
  .sheets { break-after: page }
  .drawings > :global(.long-panels) { margin-block-start: 8mm }
}
