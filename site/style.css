@import "stet/look";

@palette { color: #17628f; gray: cool }

:root {
  --font-size: 15px;
  --navy: #12324a;
  --chosen: #f5b400;
  --lost: light-dark(#c8102e, #ff7b87);
  --arrived: light-dark(#14804a, #5fd493);
  --map-ground: light-dark(#eaf0f4, #101b24);
  --map-floor: light-dark(#fff, #22333f);
  --map-wall: light-dark(#9fb3c2, #50687a);
  --map-ink: light-dark(#12324a, #dcebf5);
}

.masthead {
  display: flex;
  flex-wrap: wrap;
  align-items: center;
  gap: 0.5rem 0.75rem;
  padding: 0.625rem 1.25rem;
  background: var(--navy);
  color: #fff;
}

.masthead hgroup { flex: 1 1 12rem; min-width: 0; gap: 0 }
.masthead h1 { margin: 0; font-size: 1.125rem; line-height: 1.25; overflow-wrap: anywhere }
.masthead hgroup p { margin: 0; color: #bfe0f2; font-size: 0.8125rem }

.logo {
  display: grid;
  place-items: center;
  width: 2.25rem;
  height: 2.25rem;
  border-radius: 6px;
  background: #ffd966;
  color: var(--navy);
  font-size: 1.125rem;
}

.tally {
  margin: 0;
  padding: 0.25rem 0.75rem;
  border-radius: 1rem;
  background: #14804a;
  font-size: 0.875rem;
  font-weight: 600;
  white-space: nowrap;
}

.tally.has-gaps { background: #c8102e }

.steps { padding-inline: 1.25rem; background: var(--card) }
main { max-width: 110rem; margin-inline: auto; padding: 1rem 1.25rem 3rem }
main > [role=tabpanel] { padding: 0 }

/* Each tab has the map and a list on the left, and whatever is chosen in them on the right. */
.workbench {
  display: grid;
  grid-template: "map side" auto "list side" 1fr / minmax(0, 1fr) minmax(0, var(--side-width, 0.9fr));
  align-items: start;
  gap: 1.25rem;
}

.floor-map { grid-area: map }
.listing { grid-area: list; display: grid; grid-template-columns: minmax(0, 1fr); gap: 0.625rem }

.workbench > .side {
  grid-area: side;
  display: grid;
  gap: 1rem;
  padding: 1rem;
  border: 1px solid var(--border);
  border-radius: var(--radius);
  background: var(--card);
  outline: none;
  scroll-margin-block-start: 9rem;
}

.workbench > .side > header, .workbench > .side > footer, .title-row {
  display: flex;
  flex-wrap: wrap;
  align-items: center;
  justify-content: space-between;
  gap: 0.5rem 1rem;
}

.workbench > .side > footer { padding-block-start: 0.75rem; border-block-start: 1px solid var(--border) }
.workbench h2, .workbench h3, .workbench p { margin: 0; overflow-wrap: anywhere }
.workbench hgroup { gap: 0 }
.workbench hgroup p { font-size: 0.875rem }

.halves {
  display: grid;
  grid-template-columns: repeat(auto-fit, minmax(min(15.5rem, 100%), 1fr));
  align-items: start;
  gap: 1rem;
}

.workbench.with-form { --side-width: 27rem }
.fields { display: grid; grid-template-columns: repeat(3, minmax(0, 1fr)); align-items: end; gap: 0.625rem }
.fields > .whole { grid-column: 1 / -1 }
.fields > .two-thirds { grid-column: span 2 }
.fields > label > :is(input:not([type=checkbox]), select) { width: 100%; min-width: 0 }

button.pen[aria-pressed=true] { background: var(--chosen); color: var(--navy) }

label.inline { display: flex; align-items: center; gap: 0.5rem; white-space: nowrap }
label.inline select { width: auto }

.panel-drawing { display: block; width: 100%; print-color-adjust: exact }
.pictogram { width: 1.15em; height: 1.15em; flex: none; vertical-align: -0.2em }

@media (max-width: 60rem) {
  .workbench { grid-template: "map" "side" "list" / minmax(0, 1fr) }
  .masthead, .steps, main { padding-inline: 0.75rem }
}
