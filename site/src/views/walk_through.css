.row { --gap: 0.375rem }
.stops { display: grid; gap: 0; margin: 0; padding: 0; list-style: none }
li { position: relative; margin: 0; padding-inline-start: 1.25rem }

/* The stops are beads on a line, as on a transit map. */
li:not(:last-child)::before, li::after { content: ""; position: absolute; inset-block-start: 0.625rem }
li:not(:last-child)::before { inset-inline-start: 5px; width: 3px; height: 100%; background: var(--map-wall) }
li::after { inset-inline-start: 0; width: 13px; height: 13px; border-radius: 50%; background: var(--primary-text) }
li.lost::after { background: var(--lost) }
li.arrived::after { background: var(--arrived) }

li button {
  display: grid;
  gap: 0;
  justify-content: stretch;
  width: 100%;
  padding: 0.375rem 0.5rem;
  border-radius: var(--radius);
  line-height: 1.3;
  text-align: start;
  overflow-wrap: anywhere;
}

li button[aria-current] { background: color-mix(in srgb, var(--chosen) 22%, transparent) }
li small { color: var(--muted-foreground) }
li.lost small { color: var(--lost) }
li.arrived small { color: var(--arrived) }
.outcome { display: grid; gap: 0.5rem }
