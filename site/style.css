@import "stet/look";

@palette { color: #17628f; gray: cool }

:root {
  --font-size: 15px;
  --navy: #12324a;
  --chosen: #f5b400;
  --lost: light-dark(#c8102e, #ff7b87);
  --arrived: light-dark(#14804a, #5fd493);
  --map-ground: light-dark(#eaf0f4, #101b24);
  --map-floor: light-dark(#fff, #22333f);
  --map-wall: light-dark(#9fb3c2, #50687a);
  --map-ink: light-dark(#12324a, #dcebf5);
}

.steps { padding-inline: 1.25rem; background: var(--card) }

.step-number {
  display: inline-grid;
  place-items: center;
  width: 1.25rem;
  height: 1.25rem;
  border-radius: 50%;
  background: var(--muted);
  font-size: 0.75rem;
  font-weight: 700;
}

[aria-selected=true] > .step-number { background: var(--chosen); color: var(--navy) }

main > .alert { margin-block-end: 1rem }
main { max-width: 110rem; margin-inline: auto; padding: 1rem 1.25rem 3rem }
main > [role=tabpanel] { padding: 0 }

/* Each tab has the map and a list on the left, and whatever is chosen in them on the right. */
.workbench {
  display: grid;
  grid-template: "map side" auto "list side" 1fr / minmax(0, 1fr) minmax(0, var(--side-width, 0.9fr));
  align-items: start;
  gap: 1.25rem;
}

.floor-map { grid-area: map }
.listing { grid-area: list; display: grid; grid-template-columns: minmax(0, 1fr); gap: 0.625rem }
.reports { grid-area: list; display: grid; grid-template-columns: minmax(0, 1fr); gap: 1.25rem }

.workbench > .side {
  grid-area: side;
  display: grid;
  gap: 1rem;
  padding: 1rem;
  border: 1px solid var(--border);
  border-radius: var(--radius);
  background: var(--card);
  outline: none;
  scroll-margin-block-start: 9rem;
}

.workbench > .side > header, .workbench > .side > footer, .title-row {
  display: flex;
  flex-wrap: wrap;
  align-items: center;
  justify-content: space-between;
  gap: 0.5rem 1rem;
}

.workbench > .side > footer { padding-block-start: 0.75rem; border-block-start: 1px solid var(--border) }
.workbench h2, .workbench h3, .workbench p { margin: 0; overflow-wrap: anywhere }
.workbench hgroup { gap: 0 }
.workbench hgroup p { font-size: 0.875rem }

.halves {
  display: grid;
  grid-template-columns: repeat(auto-fit, minmax(min(15.5rem, 100%), 1fr));
  align-items: start;
  gap: 1rem;
}

.workbench.with-form { --side-width: 27rem }
.fields { display: grid; grid-template-columns: repeat(3, minmax(0, 1fr)); align-items: end; gap: 0.625rem }
.fields > .whole { grid-column: 1 / -1 }
.fields > .two-thirds { grid-column: span 2 }
.fields > label > :is(input:not([type=checkbox]), select) { width: 100%; min-width: 0 }

button.pen[aria-pressed=true] { background: var(--chosen); color: var(--navy) }

.segmented { flex-wrap: wrap }
label.inline { display: flex; align-items: center; gap: 0.5rem; white-space: nowrap }
label.inline select { width: auto }

.panel-drawing { display: block; width: 100%; print-color-adjust: exact }
.pictogram { width: 1.15em; height: 1.15em; flex: none; vertical-align: -0.2em }

@media (width > 60rem) {
  .workbench > .side { position: sticky; inset-block-start: 1rem }
}

@media (width <= 30rem) {
  .steps { justify-content: space-between; gap: 0.25rem; font-size: 0.875rem }
  .steps [role=tab] { font-size: inherit }
  .step-number { display: none }
}

@media (width <= 60rem) {
  .workbench { grid-template: "map" "side" "list" / minmax(0, 1fr) }
  .steps, main { padding-inline: 0.75rem }
}

@media print {
  .steps, .screen-only { display: none !important }
  main { padding: 0 }
}
